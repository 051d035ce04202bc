// Topic names, and the filters that match them. In a filter, + stands for one level of a name, and
// a final # for any number of them.

const max_size = 255

pub type TopicName = Text where is_name(it)
pub type Filter = Text where is_filter(it)

fn has_wildcard(text: Str) -> Bool { text.has('+') or text.has('#') }

fn is_well_formed(text: Str) -> Bool { 1 <= text.size <= max_size and not text.has(0) }

fn is_name(text: Str) -> Bool { is_well_formed(text) and not has_wildcard(text) }

fn is_filter(text: Str) -> Bool {
  if not is_well_formed(text) { return false }
  levels = (text.strip_suffix("/#") else text).split('/')
  text == "#" or levels.all(level => level == "+" or not has_wildcard(level))
}

pub fn matches(filter: Filter, name: TopicName) -> Bool {
  // MQTT keeps names that begin with $ out of the reach of a leading wildcard.
  if name.starts_with("$") and not filter.starts_with("$") { return false }

  wanted = filter.split('/').list()
  levels = name.split('/').list()
  for i, pattern in wanted {
    if pattern == "#" { return true }
    level = levels.get(i) else return false
    if pattern != "+" and pattern != level { return false }
  }

  wanted.size == levels.size
}

// The levels before a filter's first wildcard, each with a slash after it. Subscriptions are
// indexed by this, so that a message isn't compared with all of them.
pub fn stem(filter: Filter) -> Text {
  var text = ""
  for level in filter.split('/') {
    if has_wildcard(level) { break }
    text.add("{level}/")
  }

  text
}

// Any filter that matches this name has one of these stems.
pub fn stems_for(name: TopicName) -> List<Text> {
  var text = "", stems: List<Text> = [""]
  for level in name.split('/') {
    text.add("{level}/")
    stems.push(text)
  }

  stems
}
