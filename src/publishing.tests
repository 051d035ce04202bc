import ./bench { greenhouse, on_t1, setpoint }
import ./link { max_delay }
import ./packet { Qos, TopicRef }
import ./recent { max_forgotten_per_turn, max_released }
import ./state { Mark }

test "a message is held at the lower of its own QoS and the subscription's" {
  var gateway = greenhouse(:at_most_once)
  gateway.join("careful")
  _ = gateway.subscribe("careful", "bay/heat", :exactly_once)
  _ = gateway.send("node", :disconnect(none))
  request = setpoint(7, :at_least_once, "21")
  expect gateway.send("controller", :publish(request)) == [request.puback(:accepted)]
  expect gateway.state.held.get(("careful", 0))?.qos == Qos.at_least_once
  expect gateway.state.held.get(("node", 0))?.qos == Qos.at_most_once
}

test "an id that the publisher wasn't told is refused" {
  var gateway = greenhouse(:at_least_once)
  others = gateway.register("node", "bay/vent")
  topic = each(TopicRef.registered(99), :registered(others), :predefined(1))
  request = Publish { ..setpoint(7, each(Qos.at_most_once, :at_least_once), "21"), topic }
  expect gateway.send("controller", :publish(request)) == [request.puback(:invalid_topic_id)]
}

test "a payload may have 512 bytes" {
  var gateway = greenhouse(:at_least_once)
  (size, outcome) = each((512, ReturnCode.accepted), (513, ReturnCode.not_supported))
  request = setpoint(7, :at_least_once, "x".repeat(size))
  expect gateway.send("controller", :publish(request)) == [request.puback(outcome)]
}

test "a full backlog refuses a QoS 1 message for everyone, but a QoS 0 one only for itself" {
  var gateway = greenhouse(:at_least_once)
  request = setpoint(7, :at_least_once, "21")
  while backlog.room(gateway.state, "node") > 0 {
    expect gateway.send("controller", :publish(request)) == [request.puback(:accepted)]
  }

  full = gateway.backlog("node")
  expect full.size >= backlog.capacity
  gateway.join("other")
  _ = gateway.subscribe("other", "bay/heat", :at_least_once)
  _ = gateway.send("other", :disconnect(none))

  expect gateway.send("controller", :publish(request)) == [request.puback(:congestion)]
  expect gateway.send("controller", :publish(setpoint(0, :at_most_once, "22"))) == []
  expect gateway.backlog("other") == ["22"]
  expect gateway.backlog("node") == full
}

test "a QoS 2 message takes effect once, however often its packets are repeated" {
  var gateway = greenhouse(:exactly_once)
  request = setpoint(7, :exactly_once, "21")
  expect gateway.send("controller", :publish(request)) == [:pubrec(7)]
  gateway.join("controller")
  expect gateway.send("controller", :publish(Publish { ..request, is_repeat: true }))
    == [:pubrec(7)]
  for _ in 0..2 {
    expect gateway.send("controller", :pubrel(7)) == [:pubcomp(7)]
  }

  expect gateway.backlog("node") == ["21"]
}

test "a copy that arrives after the PUBREL is ignored, but its id is free for other messages" {
  var gateway = greenhouse(:exactly_once)
  for payload in ["21", "22"] {
    expect gateway.send("controller", :publish(setpoint(7, :exactly_once, payload))) == [:pubrec(7)]
    expect gateway.send("controller", :pubrel(7)) == [:pubcomp(7)]
  }

  gateway.wait(max_delay - 1ms)
  late = setpoint(7, :exactly_once, "21", is_repeat: each(true, false))
  expect gateway.send("controller", :publish(late)) == []
  expect gateway.backlog("node") == ["21", "22"]
}

test "a released id is free at once for the same payload on another topic" {
  var gateway = greenhouse(:exactly_once)
  request = setpoint(7, :exactly_once, "21")
  _ = gateway.send("controller", :publish(request))
  _ = gateway.send("controller", :pubrel(7))
  topic = TopicRef.registered(gateway.register("controller", "bay/vent"))
  expect gateway.send("controller", :publish(Publish { ..request, topic })) == [:pubrec(7)]
}

test "the very same message is new again after half a minute, even in a clean session" {
  var gateway = greenhouse(:exactly_once)
  request = setpoint(7, :exactly_once, "21")
  _ = gateway.send("controller", :publish(request))
  _ = gateway.send("controller", :pubrel(7))
  if each(true, false) {
    gateway.join("controller", is_clean: true)
    _ = gateway.register("controller", "bay/heat")
  }

  expect gateway.send("controller", :publish(request)) == []
  gateway.wait(30s)
  expect gateway.send("controller", :publish(request)) == [:pubrec(7)]
  expect gateway.backlog("node") == ["21", "21"]
}

test "a refused QoS 2 message can be sent again with the same id, half a minute later" {
  var gateway = greenhouse(:exactly_once)
  for id in 1..=inbox.capacity {
    _ = gateway.send("controller", :publish(setpoint(u16(id), :exactly_once, "21")))
  }

  request = setpoint(999, :exactly_once, "22")
  expect gateway.send("controller", :publish(request)) == [request.puback(:congestion)]
  _ = gateway.send("controller", :pubrel(1))
  unknown = Publish { ..request, topic: :registered(99) }
  expect gateway.send("controller", :publish(unknown)) == [unknown.puback(:invalid_topic_id)]
  gateway.wait(30s - 1ms)
  expect gateway.send("controller", :publish(request)) == []
  gateway.wait(1ms)
  expect gateway.send("controller", :publish(request)) == [:pubrec(999)]
  expect gateway.backlog("node").count(payload => payload == "22") == 1
}

test "while too many released messages are remembered, only a new QoS 2 one is refused" {
  set_time_limit(120s)
  var gateway = greenhouse(:exactly_once)
  (unreleased, request) = (setpoint(7, :exactly_once, "21"), setpoint(8, :exactly_once, "22"))
  for i in 1..max_released { gateway.state.released.put(("c{i}", 1, [0; 32]), Mark {}) }
  gateway.restart()
  expect gateway.send("controller", :publish(unreleased)) == [:pubrec(7)]
  expect gateway.send("controller", :publish(setpoint(6, :exactly_once, "20"))) == [:pubrec(6)]
  expect gateway.send("controller", :pubrel(6)) == [:pubcomp(6)]

  expect gateway.send("controller", :publish(request)) == [request.puback(:congestion)]
  expect gateway.send("controller", :publish(unreleased)) == [:pubrec(7)]
  gateway.set_heat("23")

  gateway.wait(max_delay)
  expect gateway.state.released.size() == max_released - max_forgotten_per_turn
  expect gateway.send("controller", :publish(request)) == [:pubrec(8)]
}

test "a copy is still ignored once its sender has begun a clean session" {
  var gateway = greenhouse(:exactly_once)
  first = on_t1(1, :exactly_once, "21")
  _ = gateway.subscribe("node", "t1", :exactly_once)
  expect gateway.send("controller", :publish(first)) == [:pubrec(1)]
  expect gateway.send("controller", :pubrel(1)) == [:pubcomp(1)]
  gateway.join("controller", is_clean: true)

  _ = gateway.send("controller", :publish(first))
  expect gateway.send("controller", :publish(Publish { ..first, payload: "22".bytes }))
    == [:pubrec(1)]
  expect gateway.backlog("node") == ["21", "22"]
}
