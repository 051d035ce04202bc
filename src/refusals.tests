// A controller tries a QoS 2 message again after it's refused, and the network repeats its packets.
import ./bench { Bench }
import ./packet { Packet, Publish }

fn on_t1(message_id: u16, payload: Str) -> Publish {
  Publish { ..bench.setpoint(message_id, :exactly_once, payload), topic: :short(['t', '1']) }
}

fn with_sleeper(filter: Str) -> Bench {
  var gateway = Bench {}
  gateway.join("node")
  _ = gateway.subscribe("node", filter, :exactly_once)
  gateway.sleep("node")
  gateway.join("grower")
  gateway
}

fn Bench.publish(edit self, request: Publish) {
  id = request.message_id
  expect @send("grower", :publish(request)) == [:pubrec(id)]
  expect @send("grower", :pubrel(id)) == [:pubcomp(id)]
}

fn Bench.fill(edit self) {
  for id in u16(1_000)..1_500 { @publish(on_t1(id, "filler")) }
}

test "a late copy of a PUBLISH that got congestion isn't accepted, and doesn't take its id" {
  var gateway = with_sleeper("t1")
  gateway.fill()
  refused = on_t1(7, "dose")
  expect gateway.send("grower", :publish(refused)) == [refused.puback(:congestion)]
  expect gateway.drain("node").size == 500
  gateway.publish(on_t1(8, "dose"))

  if each(false, true) { gateway.restart() }
  expect gateway.send("grower", :publish(refused)) == []
  expect gateway.drain("node") == ["dose"]
  gateway.publish(on_t1(7, "other"))
  expect gateway.drain("node") == ["other"]
}

test "after an invalid topic id, a retry waits for 30 s unless it has a new message id" {
  var gateway = with_sleeper("bay/feed")
  refused = bench.setpoint(7, :exactly_once, "dose")
  expect gateway.send("grower", :publish(refused)) == [refused.puback(:invalid_topic_id)]
  expect gateway.register("grower", "bay/feed") == 1
  if each(false, true) {
    gateway.publish(Publish { ..refused, message_id: 8 })
    expect gateway.send("grower", :publish(refused)) == []
  } else {
    for _ in 0..30 {
      expect gateway.send("grower", :publish(refused)) == []
      gateway.wait(1s)
    }

    gateway.publish(refused)
  }

  expect gateway.drain("node") == ["dose"]
}
