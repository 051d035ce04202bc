// A gateway that has no memory to spare. test/memory.sh has the real thing.
import ./bench { Bench, greenhouse, heat, setpoint, with_retain_flag, with_sleeper }
import ./packet { Ack, Packet, Qos }
import ./state { State }

// A sleeper has two setpoints waiting, on a topic whose id it hasn't been told.
fn with_full_memory() -> Bench {
  var gateway = with_sleeper("#")
  expect gateway.register("controller", "bay/heat") == heat
  unreleased = with_retain_flag(setpoint(1, :exactly_once, "20"))
  expect gateway.send("controller", :publish(unreleased)) == [:pubrec(1)]
  gateway.set_heat("21")
  gateway.spare_bytes = 0
  gateway
}

test "a new PUBLISH gets congestion, but a repeat is answered and the node collects its backlog" {
  var gateway = with_full_memory()
  request = setpoint(2, each(Qos.all), "22")
  expect gateway.send("controller", :publish(request)) == [request.puback(:congestion)]
  expect gateway.send("controller", :publish(setpoint(1, :exactly_once, "20"))) == [:pubrec(1)]
  expect gateway.send("controller", :pubrel(1)) == [:pubcomp(1)]
  expect gateway.drain("node") == ["20", "21"]
}

test "a REGISTER or a SUBSCRIBE only gets congestion if it would add something" {
  var gateway = with_full_memory()
  expect gateway.register("controller", "bay/heat") == heat
  _ = gateway.subscribe("node", "#", :at_least_once)

  refusal = Ack { topic_id: 0, message_id: 9, outcome: :congestion }
  expect gateway.send("controller", :register(0, 9, "bay/vent")) == [:regack(refusal)]
  expect gateway.send("node", :subscribe(9, :exactly_once, :filter("+")))
    == [:suback(:at_most_once, refusal)]
  expect gateway.send("node", :unsubscribe(10, :filter("#"))) == [:unsuback(10)]
}

test "a request that can't be remembered gets no answer, and does nothing" {
  var gateway = greenhouse(:exactly_once)
  gateway.wait(30s)
  gateway.spare_bytes = 0
  is_publish = each(true, false)
  for id in u16(1)..=2_001 {
    request: Packet = if is_publish {
      :publish(setpoint(id, :exactly_once, "21"))
    } else {
      :unsubscribe(id, :filter(if id <= 2_000 { "other" } else { "bay/heat" }))
    }

    expect gateway.send("node", request).size == if id <= 2_000 { 1 } else { 0 }
  }

  expect gateway.state.subscriptions.size() == 1
  gateway.wait(30s)
  expect gateway.send("node", :unsubscribe(1, :filter("bay/heat"))) == [:unsuback(1)]
}

fn lasting_rows(state: State) -> List<Int> {
  [
    state.held.size(),
    state.topics.size(),
    state.known_topics.size(),
    state.subscriptions.size(),
    state.setpoints.size(),
  ]
}

test "no other client's packets add to what's kept, or stop a node from collecting" (
  packets: List<Packet>,
) {
  var gateway = with_full_memory()
  before = lasting_rows(gateway.state)
  for packet in packets {
    // One that gives the node's id is the node's own.
    if packet == :pingreq("node") or (packet is :connect(request) and request.client == "node") {
      continue
    }

    gateway.post("controller", packet)
    for i, rows in lasting_rows(gateway.state) { expect rows <= before[i] }
  }

  expect gateway.drain("node") == ["20", "21"]
}
