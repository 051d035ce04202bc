// A controller tries a QoS 2 message again after it's refused, and the network repeats its packets.
import ./bench { Bench, on_t1, with_sleeper }
import ./packet { Packet, Publish }

fn Bench.fill(edit self) {
  for id in u16(1_000)..1_500 { @publish("controller", on_t1(id, :exactly_once, "filler")) }
}

test "a late copy of a PUBLISH that got congestion isn't accepted, and doesn't take its id" {
  var gateway = with_sleeper("t1")
  gateway.fill()
  refused = on_t1(7, :exactly_once, "dose")
  expect gateway.send("controller", :publish(refused)) == [refused.puback(:congestion)]
  expect gateway.drain("node").size == 500
  gateway.publish("controller", on_t1(8, :exactly_once, "dose"))

  if each(false, true) { gateway.restart() }
  expect gateway.send("controller", :publish(refused)) == []
  expect gateway.drain("node") == ["dose"]
  gateway.publish("controller", on_t1(7, :exactly_once, "other"))
  expect gateway.drain("node") == ["other"]
}

test "after an invalid topic id, a retry waits for 30 s unless it has a new message id" {
  var gateway = with_sleeper("bay/feed")
  refused = bench.setpoint(7, :exactly_once, "dose")
  expect gateway.send("controller", :publish(refused)) == [refused.puback(:invalid_topic_id)]
  expect gateway.register("controller", "bay/feed") == 1
  if each(false, true) {
    gateway.publish("controller", Publish { ..refused, message_id: 8 })
    expect gateway.send("controller", :publish(refused)) == []
  } else {
    for _ in 0..30 {
      expect gateway.send("controller", :publish(refused)) == []
      gateway.wait(1s)
    }

    gateway.publish("controller", refused)
  }

  expect gateway.drain("node") == ["dose"]
}

test "a retry is refused again while there's no room, and its 30 s count from the last refusal" {
  var gateway = with_sleeper("t1")
  gateway.fill()
  refused = on_t1(7, :exactly_once, "dose")
  for _ in 0..2 {
    expect gateway.send("controller", :publish(refused)) == [refused.puback(:congestion)]
    gateway.wait(20s)
  }

  _ = gateway.drain("node")
  expect gateway.send("controller", :publish(refused)) == []
  gateway.wait(10s)
  gateway.publish("controller", refused)
}

test "a refusal holds up no other client, topic or payload" {
  var gateway = with_sleeper("bay/feed")
  refused = bench.setpoint(7, :exactly_once, "dose")
  expect gateway.send("controller", :publish(refused)) == [refused.puback(:invalid_topic_id)]
  _ = gateway.register("controller", "bay/feed")
  expect gateway.send("node", :publish(refused)) == [:pubrec(7)]
  gateway.publish("controller", Publish { ..refused, payload: "other".bytes })
  gateway.publish("controller", on_t1(7, :exactly_once, "dose"))
}

test "a late copy of a refused message isn't taken for a repeat of the one that now has its id" {
  var gateway = with_sleeper("bay/feed")
  (dose, other) =
    (bench.setpoint(7, :exactly_once, "dose"), bench.setpoint(7, :exactly_once, "other"))
  expect gateway.try_publish("controller", dose) == :invalid_topic_id
  expect gateway.register("controller", "bay/feed") == 1
  expect gateway.send("controller", :publish(other)) == [:pubrec(7)]

  expect gateway.send("controller", :publish(dose)) == []
  expect gateway.send("controller", :publish(other)) == [:pubrec(7)]
  expect gateway.drain("node") == ["other"]
}

test "refusals that are due together are forgotten a part at a time" {
  var gateway = with_sleeper("t1")
  for id in u16(1)..=10_001 {
    _ = gateway.send("controller", :publish(bench.setpoint(id, :exactly_once, "")))
  }

  for (time, left) in [(30s - 1ms, 10_001), (1ms, 1), (0s, 0)] {
    gateway.wait(time)
    expect gateway.state.refused.size() == left
  }
}

// ## Any refusals and any copies
// The controller gives one dose after another, and has just three message ids.

type Step =
  | dose(has_new_id: Bool)  // It tries its next dose, or the one that was refused.
  | block                   // A node with a full backlog subscribes, or unsubscribes.
  | register
  | reconnect          // It begins a clean session, where its topic id is invalid.
  | repeat(which: u8)  // The network delivers a copy of an earlier PUBLISH.
  | pause
  | restart

data World { gateway: Bench, message_id: u16 = 1, given: List<Text> = [], is_blocked: Bool = false }

fn World.dose(edit self) {
  payload = "{@given.size}"
  request = Packet.publish(bench.setpoint(@message_id, :exactly_once, payload))
  is_retry = @gateway.has_tried(request)
  replies = @gateway.insist("controller", request, _ => { expect is_retry })
  if replies[..] is [:puback(_)] { return }
  expect replies == [:pubrec(@message_id)]
  expect @gateway.send("controller", :pubrel(@message_id)) == [:pubcomp(@message_id)]
  @given.push(payload)
}

fn World.take_step(edit self, step: Step) {
  match step {
    :dose(has_new_id) => {
      if has_new_id { @message_id = @message_id % 3 + 1 }
      @dose()
    }
    :block => {
      @is_blocked = not @is_blocked
      id = @gateway.new_id()
      request: Packet = if @is_blocked {
        :subscribe(id, :exactly_once, :filter("bay/feed"))
      } else {
        :unsubscribe(id, :filter("bay/feed"))
      }

      expect @gateway.send("blocker", request).size == 1
    }
    :register => expect @gateway.register("controller", "bay/feed") == bench.heat
    :reconnect => {
      request = bench.connect("controller", is_clean: true, keep_alive: 0)
      expect @gateway.send("controller", request) == [:connack(:accepted)]
    }
    :repeat(which) => if @gateway.late_copy(which) is some(late) {
      _ = @gateway.send("controller", late)
    }
    :pause => @gateway.wait(10s)
    :restart => @gateway.restart()
  }
}

test "whatever is refused and repeated, a node gets just the doses that were acknowledged, once" (
  steps: List<Step>,
) {
  set_time_limit(120s)
  var gateway = with_sleeper("bay/feed")
  gateway.add_sleeper("blocker", "t1", :exactly_once)
  for _ in 0..500 { gateway.publish("controller", on_t1(1, :at_most_once, "")) }

  _ = gateway.send("controller", bench.connect("controller", keep_alive: 0))

  var world = World { gateway }
  for step in steps {
    world.take_step(step)
    expect world.gateway.backlog("node") == world.given
  }
}
