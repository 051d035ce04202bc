import ./bench { Bench, greenhouse, heat, on_t1, setpoint }
import ./packet { ReturnCode }

fn nth(message_id: u16, payload: Str, is_repeat: Bool = false) -> Packet {
  :publish(setpoint(message_id, :at_least_once, payload, is_repeat))
}

fn puback(message_id: u16, outcome: ReturnCode = :accepted) -> Packet {
  :puback(Ack { topic_id: heat, message_id, outcome })
}

test "a message waits until the one before it is acknowledged" {
  var gateway = greenhouse(:at_least_once)
  for payload in ["21", "22"] { gateway.set_heat(payload) }
  expect gateway.read("node") == [nth(1, "21")]
  expect gateway.send("node", puback(2)) == []
  expect gateway.send("node", puback(1)) == [nth(2, "22")]
  expect gateway.send("node", puback(1)) == []
  expect gateway.send("node", puback(2)) == []
  expect gateway.backlog("node") == []
}

test "a QoS 0 message is sent once" {
  var gateway = greenhouse(:at_most_once)
  for payload in ["21", "22"] { gateway.set_heat(payload) }
  gateway.wait(1m)
  expect gateway.read("node")
    == [:publish(setpoint(0, :at_most_once, "21")), :publish(setpoint(0, :at_most_once, "22"))]
  expect gateway.backlog("node") == []
}

test "a message is sent again after five seconds, five times, and then once a minute" {
  var gateway = greenhouse(:at_least_once)
  gateway.set_heat("21")
  expect gateway.send("node", puback(1, :congestion)) == [nth(1, "21")]
  for interval in [5s, 5s, 5s, 5s, 5s, 1m, 1m] {
    gateway.wait(interval - 1ms)
    expect gateway.read("node") == []
    gateway.wait(1ms)
    expect gateway.read("node") == [nth(1, "21", is_repeat: true)]
  }
}

test "a client that connects again gets what was in flight, and then what it missed" {
  var gateway = greenhouse(:at_least_once)
  gateway.set_heat("21")
  expect gateway.send("node", :disconnect(none)) == [nth(1, "21"), :disconnect(none)]
  gateway.set_heat("22")
  gateway.wait(each(0s, 1m))
  expect gateway.send("node", bench.connect("node"))
    == [:connack(:accepted), nth(1, "21", is_repeat: true)]
  expect gateway.send("node", puback(1)) == [nth(2, "22")]
}

fn with_wildcard() -> Bench {
  var gateway = greenhouse(:at_least_once)
  gateway.join("node", is_clean: true)
  _ = gateway.subscribe("node", "#", :at_least_once)
  gateway
}

test "a wildcard subscriber is told a topic's id first, and only once" {
  var gateway = with_wildcard()
  for payload in ["21", "22"] { gateway.set_heat(payload) }
  gateway.wait(5s)
  expect gateway.read("node") == [:register(heat, 1, "bay/heat"), :register(heat, 1, "bay/heat")]
  expect gateway.send("node", :regack(Ack { topic_id: heat, message_id: 1 })) == [nth(1, "21")]
  expect gateway.send("node", puback(1)) == [nth(2, "22")]
}

test "a short name needs no id" {
  var gateway = with_wildcard()
  request = on_t1(1, :at_least_once, "21")
  _ = gateway.send("controller", :publish(request))
  expect gateway.read("node") == [:publish(request)]
  expect gateway.send("node", request.puback(:invalid_topic_id)) == []
  expect gateway.backlog("node") == []
}

test "a client that has forgotten an id is told it again" {
  var gateway = greenhouse(:at_least_once)
  gateway.set_heat("21")
  expect gateway.send("node", puback(1, :invalid_topic_id))
    == [nth(1, "21"), :register(heat, 1, "bay/heat")]
  expect gateway.send("node", puback(1, :invalid_topic_id)) == []
  expect gateway.send("node", :regack(Ack { topic_id: heat, message_id: 1 }))
    == [nth(1, "21", is_repeat: true)]
}

test "a QoS 0 message whose id was forgotten is gone, and the id is told again before the next" {
  var gateway = greenhouse(:at_most_once)
  gateway.set_heat("21")
  expect gateway.read("node") == [:publish(setpoint(0, :at_most_once, "21"))]
  expect gateway.send("node", puback(0, :invalid_topic_id)) == []

  gateway.set_heat("22")
  expect gateway.read("node") == [:register(heat, 2, "bay/heat")]
  expect gateway.send("node", :regack(Ack { topic_id: heat, message_id: 2 }))
    == [:publish(setpoint(0, :at_most_once, "22"))]
  gateway.wait(1m)
  expect gateway.read("node") == [] and gateway.backlog("node") == []
}

test "a REGISTER that gets congestion is sent again five seconds after it was first sent" {
  var gateway = with_wildcard()
  gateway.set_heat("21")
  expect gateway.read("node") == [:register(heat, 1, "bay/heat")]
  gateway.wait(1s)
  ack = Ack { topic_id: heat, message_id: 1 }
  expect gateway.send("node", :regack(Ack { ..ack, outcome: :congestion })) == []

  gateway.wait(4s - 1ms)
  expect gateway.read("node") == []
  gateway.wait(1ms)
  expect gateway.read("node") == [:register(heat, 1, "bay/heat")]
  expect gateway.send("node", :regack(ack)) == [nth(1, "21")]
}

test "a refused message doesn't hold up the next" {
  var gateway = with_wildcard()
  for payload in ["21", "22", "23"] { gateway.set_heat(payload) }
  _ = gateway.read("node")
  refusal = Ack { topic_id: heat, message_id: 1, outcome: :not_supported }
  expect gateway.send("node", :regack(refusal)) == [:register(heat, 2, "bay/heat")]
  expect gateway.send("node", :regack(Ack { topic_id: heat, message_id: 2 })) == [nth(2, "22")]
  expect gateway.send("node", puback(2, :not_supported)) == [nth(3, "23")]
}

test "once a QoS 2 message is received, only its PUBREL is ever repeated" {
  var gateway = greenhouse(:exactly_once)
  _ = gateway.send("controller", :publish(setpoint(7, :exactly_once, "21")))
  gateway.set_heat("22")
  expect gateway.read("node") == [:publish(setpoint(1, :exactly_once, "21"))]
  expect gateway.send("node", :pubrec(1)) == [:pubrel(1)]

  expect gateway.send("node", puback(1, each(ReturnCode.all))) == []
  gateway.wait(5s)
  expect gateway.read("node") == [:pubrel(1)]
  expect gateway.send("node", bench.connect("node")) == [:connack(:accepted), :pubrel(1)]
  expect gateway.send("node", :pubcomp(1)).size == 1
  expect gateway.backlog("node") == ["22"]
}

// ## Sleep

test "a sleeping node gets its backlog in order when it pings, and then a PINGRESP" {
  var gateway = greenhouse(:at_least_once, is_clean: each(true, false))
  gateway.sleep("node")
  for payload in ["21", "22"] { gateway.set_heat(payload) }
  gateway.wait(10m)
  expect gateway.read("node") == []

  expect gateway.send("node", :pingreq(each("node", ""))) == [nth(1, "21")]
  gateway.set_heat("23")
  expect gateway.send("node", puback(1)) == [nth(2, "22")]
  expect gateway.send("node", puback(2)) == [nth(3, "23")]
  expect gateway.send("node", puback(3)) == [:pingresp]

  gateway.set_heat("24")
  expect gateway.read("node") == []
  expect gateway.send("node", bench.connect("node")) == [:connack(:accepted), nth(4, "24")]
}

test "a QoS 0 message keeps its place in a sleeper's backlog" {
  var gateway = greenhouse(:at_least_once)
  gateway.sleep("node")
  gateway.set_heat("21")
  unconfirmed = Packet.publish(setpoint(0, :at_most_once, "22"))
  _ = gateway.send("controller", unconfirmed)
  expect gateway.send("node", :pingreq("node")) == [nth(1, "21")]
  expect gateway.send("node", puback(1)) == [unconfirmed, :pingresp]
  expect gateway.send("node", :pingreq("node")) == [:pingresp]
}

test "a node that dozes off in a QoS 2 exchange goes on from where it stopped" {
  var gateway = greenhouse(:exactly_once)
  gateway.sleep("node")
  _ = gateway.send("controller", :publish(setpoint(7, :exactly_once, "21")))
  expect gateway.send("node", :pingreq("node")) == [:publish(setpoint(1, :exactly_once, "21"))]

  repeat = Packet.publish(setpoint(1, :exactly_once, "21", is_repeat: true))
  for _ in 0..100 { gateway.wait(5s) }
  expect gateway.read("node") == List.filled(4, repeat)

  expect gateway.send("node", :pingreq("node")) == [repeat]
  expect gateway.send("node", :pubrec(1)) == [:pubrel(1)]
  gateway.sleep("node")
  gateway.wait(10m)
  expect gateway.send("node", :pingreq("node")) == [:pubrel(1)]
  expect gateway.send("node", :pubcomp(1)) == [:pingresp]
}

test "an acknowledgment that comes after a node's DISCONNECT counts, but doesn't wake it" {
  var gateway = greenhouse(:at_least_once)
  for payload in ["21", "22"] { gateway.set_heat(payload) }
  _ = gateway.read("node")
  gateway.sleep("node")
  expect gateway.send("node", puback(1)) == []
  expect gateway.send("node", :pingreq("node")) == [nth(2, "22")]
}

test "a node may wake at a new address, even if another client has its old one" {
  var gateway = greenhouse(:at_least_once)
  gateway.sleep("node")
  expect gateway.send("node", bench.connect("other")) == [:connack(:accepted)]
  gateway.set_heat("21")
  expect gateway.send("new port", :pingreq("node")) == [nth(1, "21")]
  expect gateway.send("node", puback(1)) == []
  expect gateway.send("new port", puback(1)) == [:pingresp]
}

test "a node whose DISCONNECT was lost still gets its backlog before the PINGRESP" {
  var gateway = greenhouse(:at_least_once)
  gateway.set_heat("21")
  _ = gateway.read("node")
  expect gateway.send("node", :pingreq("")) == [:pingresp]
  expect gateway.send("node", :pingreq("node")) == [nth(1, "21", is_repeat: true)]
  expect gateway.send("node", puback(1)) == [:pingresp]
}

test "a gap in a backlog is skipped, wherever it is" {
  var gateway = greenhouse(:at_least_once)
  gateway.sleep("node")
  for payload in ["20", "21", "22"] { gateway.set_heat(payload) }
  (gap, first, second) = each((0, "21", "22"), (1, "20", "22"), (2, "20", "21"))
  gateway.state.held.remove(("node", gap))
  expect backlog.room(gateway.state, "node") == 498

  expect gateway.send("node", :pingreq("node")) == [nth(1, first)]
  expect backlog.room(gateway.state, "node") == 499
  expect gateway.send("node", puback(1)) == [nth(2, second)]
  expect gateway.send("node", puback(2)) == [:pingresp]
}
