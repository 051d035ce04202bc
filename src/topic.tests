test "a wildcard is a whole level of a filter, and # is the last" {
  expect Filter.of(each("a", "#", "+", "a/#", "+/+", "a/+/b", "/#", "+/#", "a//b")) is not none
  expect Filter.of(each("", "a#", "#/a", "#/#", "a+/b", "a/#/b", "a\0")) is none
}

test "a name has no wildcard, and 255 bytes at most" {
  expect TopicName.of("a".repeat(255)) is not none
  expect TopicName.of("a".repeat(256)) is none
  expect TopicName.of(each("", "a/+", "#")) is none
}

expect matches("bay/1", "bay/1")
expect matches("bay/+/heat", "bay/1/heat")
expect matches("bay/#", "bay/1/heat")
expect matches("bay/#", "bay")
expect matches("bay/+", "bay/")
expect matches("$gw/#", "$gw/load")
expect not matches("bay/1", "bay/10")
expect not matches("bay/+", "bay")
expect not matches("bay/+", "bay/1/heat")
expect not matches("#", "$gw/load")

fn paths(levels: [Str]) -> List<Text> {
  var all = List<Text>()
  for a in levels {
    all.push(a)
    for b in levels {
      all.push("{a}/{b}")
      for c in levels { all.push("{a}/{b}/{c}") }
    }
  }

  all
}

test "a name's stems lead to every filter that matches it" {
  for filter in paths(["a", "b", "", "+", "#"]).filter_map(text => Filter.of(text)) {
    for name in paths(["a", "b", ""]).filter_map(text => TopicName.of(text)) {
      if matches(filter, name) { expect stems_for(name).has(stem(filter)) }
    }
  }
}
