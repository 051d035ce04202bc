import ./bench { Bench }
import ./packet { Ack }

test "a name keeps its id, whoever registers it" {
  var gateway = Bench {}
  for client in ["a", "b"] { gateway.join(client) }
  expect gateway.register("a", "bay/heat") == 1
  expect gateway.register("b", "bay/vent") == 2
  expect gateway.register("b", "bay/heat") == 1
  expect not is_known(gateway.state, "a", 2)
}

test "only a clean CONNECT makes a client register again" {
  var gateway = Bench {}
  gateway.join("node")
  id = gateway.register("node", "bay/heat")
  is_clean = each(true, false)
  gateway.join("node", is_clean)
  expect is_known(gateway.state, "node", id) == not is_clean
}

test "a filter can't be registered" {
  var gateway = Bench {}
  gateway.join("node")
  expect gateway.send("node", :register(0, 5, "bay/#"))
    == [:regack(Ack { topic_id: 0, message_id: 5, outcome: :not_supported })]
}

test "when the ids run out, only a new name is refused" {
  var state = State {}, budget = Budget(1 << 30)
  for i in 1..=0xfffe {
    expect register(edit state, edit budget, "node", "t{i}") == i
  }

  expect register(edit state, edit budget, "node", "one more") fails :congestion
  expect register(edit state, edit budget, "other", "t9") == 9
}
