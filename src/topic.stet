// Topic names, and the filters that match them. In a filter, + stands for one level of a name, and
// a final # for any number of them.

const max_size = 255

pub type TopicName = Text where is_name(it)
pub type Filter = Text where is_filter(it)

fn has_wildcard(text: Str) -> Bool { text.has('+') or text.has('#') }

fn is_well_formed(text: Str) -> Bool { 1 <= text.size <= max_size and not text.has(0) }

fn is_name(text: Str) -> Bool { is_well_formed(text) and not has_wildcard(text) }

fn is_filter(text: Str) -> Bool {
  if not is_well_formed(text) { return false }
  levels = (text.strip_suffix("/#") else text).split('/')
  text == "#" or levels.all(level => level == "+" or not has_wildcard(level))
}

pub fn matches(filter: Filter, name: TopicName) -> Bool {
  claim every count in 0..=filter.parts('/').size {
    if result and are_literal(filter, count) {
      count <= name.parts('/').size and filter.parts('/')[..count] == name.parts('/')[..count]
    }
  }

  // MQTT keeps names that begin with $ out of the reach of a leading wildcard.
  if name.starts_with("$") and not filter.starts_with("$") { return false }

  wanted = filter.split('/').list()
  levels = name.split('/').list()
  for i, pattern in wanted {
    invariant i <= levels.size and every j in 0..i { wanted[j] == "+" or wanted[j] == levels[j] }

    if pattern == "#" { return true }
    level = levels.get(i) else return false
    if pattern != "+" and pattern != level { return false }
  }

  wanted.size == levels.size
}

// The levels before a filter's first wildcard, each with a slash after it. Subscriptions are
// indexed by this, so that a message isn't compared with all of them.
pub fn stem(filter: Filter) -> Text {
  claim any count in 0..=filter.parts('/').size {
    are_literal(filter, count) and result.bytes == path(filter.parts('/')[..count])
  }

  var text = ""
  spec var count = 0
  for level in filter.split('/') {
    invariant 0 <= count <= filter.parts('/').size
      and _rest.remaining() == filter.parts('/')[count..]
    invariant are_literal(filter, count) and text.bytes == path(filter.parts('/')[..count])

    if has_wildcard(level) { break }
    text.add("{level}/")
    spec count += 1
  }

  text
}

// Any filter that matches this name has one of these stems.
pub fn stems_for(name: TopicName) -> List<Text> {
  claim result.size == name.parts('/').size + 1
  claim every count, each in result { each.bytes == path(name.parts('/')[..count]) }

  var text = "", stems: List<Text> = [""]
  for level in name.split('/') {
    invariant 1 <= stems.size <= name.parts('/').size + 1
      and _rest.remaining() == name.parts('/')[stems.size - 1..]
    invariant text.bytes == path(name.parts('/')[..stems.size - 1])

    text.add("{level}/")
    stems.push(text)
  }

  stems
}

// **The index hides no subscription.**
pub proof fn stems_lead_to_every_match(filter: Filter, name: TopicName) {
  claim if matches(filter, name) { stems_for(name).has(stem(filter)) }
}

// Each level with a slash after it.
spec fn path(levels: [[u8]]) -> [u8] { levels.flat_map(level => level + ['/']) }

// None of the filter's first few levels is a wildcard.
spec fn are_literal(filter: Filter, count: Int) -> Bool {
  every i, level in filter.parts('/') { i >= count or (level != "+" and level != "#") }
}
