// A controller with clean sessions publishes at QoS 2, while the network repeats what it has sent.
// It has only one message id, and each of its setpoints is different. It also subscribes to alarms.
import ./bench { Bench, on_t1 }
import ./packet { Packet }

type Step =
  | publish  // It sends its setpoint, or sends it again because the PUBREC was lost.
  | release
  | subscribe
  | reconnect(says_goodbye: Bool)  // It forgets any exchange that it had begun.
  | repeat(which: u8)              // The network delivers a copy of an earlier packet.
  | pause
  | restart

data World {
  gateway: Bench = Bench {},
  acknowledged: List<Text> = [],
  is_in_exchange: Bool = false,
  is_subscribed: Bool = false,
  // What the network may repeat, and when it was sent.
  sent: List<(Duration, Packet)> = [],
}

// Sends a packet every 5 s until it's answered, which mustn't take longer than a copy can live.
fn World.insist(edit self, request: Packet, reply: Packet) {
  for _ in 0..7 {
    if request is :publish(_) | :connect(_) { @sent.push((@gateway.now, request)) }
    replies = @gateway.send("controller", request)
    if replies == [reply] { return }
    expect replies == []
    @gateway.wait(5s)
  }

  panic("{request} was never answered")
}

fn World.connect(edit self) {
  @insist(bench.connect("controller", is_clean: true, keep_alive: 0), :connack(:accepted))
}

fn World.take_step(edit self, step: Step) {
  match step {
    :publish => {
      if not @is_in_exchange { @acknowledged.push("{@acknowledged.size}") }
      @is_in_exchange = true
      @insist(:publish(on_t1(1, :exactly_once, "{@acknowledged.size - 1}")), :pubrec(1))
    }
    :release => {
      @insist(:pubrel(1), :pubcomp(1))
      @is_in_exchange = false
    }
    :subscribe => {
      _ = @gateway.subscribe("controller", "alarms/#", :exactly_once)
      @is_subscribed = true
    }
    :reconnect(says_goodbye) => {
      if says_goodbye { @insist(:disconnect(none), :disconnect(none)) }
      @connect()
      (@is_in_exchange, @is_subscribed) = (false, false)
    }
    :repeat(which) => {
      now = @gateway.now
      @sent.retain(each => now - each.0 < 30s)
      if not @sent.is_empty() { _ = @gateway.send("controller", @sent[which % @sent.size].1) }
    }
    :pause => @gateway.wait(10s)
    :restart => @gateway.restart()
  }
}

test "whatever the network repeats, each setpoint is held once and in order, and no session is lost" (
  steps: List<Step>,
) {
  var world = World {}
  world.gateway.add_sleeper("node", "t1", :exactly_once)
  world.connect()
  for step in steps {
    world.take_step(step)
    expect world.gateway.state.subscriptions.has(("controller", "alarms/#")) == world.is_subscribed
  }

  expect world.gateway.backlog("node") == world.acknowledged
}
