// A controller with clean sessions publishes at QoS 2, while the network repeats what it has sent.
// It has only one message id, and each of its setpoints is different. It also subscribes to alarms.
import ./bench { Bench, on_t1 }
import ./packet { Packet }

type Step =
  | publish  // It sends its setpoint, or sends it again because the PUBREC was lost.
  | release
  | subscribe
  | reconnect(says_goodbye: Bool)  // It forgets any exchange that it had begun.
  | repeat(which: u8)              // The network delivers a copy of an earlier packet.
  | pause
  | restart

data World {
  gateway: Bench = Bench {},
  acknowledged: List<Text> = [],
  is_in_exchange: Bool = false,
  is_subscribed: Bool = false,
}

// Any of its PUBLISHes and CONNECTs may look like a copy, and have to wait.
fn World.insist(edit self, request: Packet, reply: Packet) {
  expect @gateway.insist("controller", request, _ => {}) == [reply]
}

fn World.connect(edit self) {
  @insist(bench.connect("controller", is_clean: true, keep_alive: 0), :connack(:accepted))
}

fn World.take_step(edit self, step: Step) {
  match step {
    :publish => {
      if not @is_in_exchange { @acknowledged.push("{@acknowledged.size}") }
      @is_in_exchange = true
      @insist(:publish(on_t1(1, :exactly_once, "{@acknowledged.size - 1}")), :pubrec(1))
    }
    :release => {
      expect @gateway.send("controller", :pubrel(1)) == [:pubcomp(1)]
      @is_in_exchange = false
    }
    :subscribe => {
      _ = @gateway.subscribe("controller", "alarms/#", :exactly_once)
      @is_subscribed = true
    }
    :reconnect(says_goodbye) => {
      if says_goodbye { @gateway.leave("controller") }
      @connect()
      (@is_in_exchange, @is_subscribed) = (false, false)
    }
    :repeat(which) => if @gateway.late_copy(which) is some(late) {
      _ = @gateway.send("controller", late)
    }
    :pause => @gateway.wait(10s)
    :restart => @gateway.restart()
  }
}

test "whatever the network repeats, each setpoint is held once and in order, and no session is lost" (
  steps: List<Step>,
) {
  var world = World {}
  world.gateway.add_sleeper("node", "t1", :exactly_once)
  world.connect()
  for step in steps {
    world.take_step(step)
    expect world.gateway.state.subscriptions.has(("controller", "alarms/#")) == world.is_subscribed
  }

  expect world.gateway.backlog("node") == world.acknowledged
}
