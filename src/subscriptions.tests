import ./bench { Bench, on_t1, t1, with_clients, with_retain_flag }
import ./packet { Ack, Packet }

fn refusal(outcome: ReturnCode) -> List<Packet> {
  [:suback(:at_most_once, Ack { topic_id: 0, message_id: 4, outcome })]
}

test "a SUBACK gives an id for a name, but not for a wildcard or a short name" {
  var gateway = Bench {}
  gateway.join("node")
  expect gateway.subscribe("node", "bay/heat", :exactly_once) == 1
  expect gateway.subscribe("node", "bay/+", :exactly_once) == 0
  expect gateway.send("node", :subscribe(4, :at_least_once, :short(t1)))
    == [:suback(:at_least_once, Ack { topic_id: 0, message_id: 4 })]
  expect subscribers(gateway.state, "t1").keys() == ["node"]
}

test "overlapping filters count once, at their highest QoS, until they're dropped" {
  var gateway = Bench {}
  gateway.join("node")
  _ = gateway.subscribe("node", "#", :at_most_once)
  _ = gateway.subscribe("node", "bay/+", :exactly_once)
  _ = gateway.subscribe("node", "bay/heat", :at_least_once)
  expect subscribers(gateway.state, "bay/heat").values() == [:exactly_once]

  expect gateway.send("node", :unsubscribe(4, :filter("bay/+"))) == [:unsuback(4)]
  expect subscribers(gateway.state, "bay/heat").values() == [:at_least_once]

  gateway.join("node", is_clean: true)
  expect subscribers(gateway.state, "bay/heat").is_empty()
}

test "a bad filter or a predefined id is refused" {
  var gateway = Bench {}
  gateway.join("node")
  selector = each(Selector.filter("a/#/b"), :filter(""), :short(['/', '#']), :short([0xff, 0]))
  expect gateway.send("node", :subscribe(4, :exactly_once, selector)) == refusal(:not_supported)
  expect gateway.send("node", :subscribe(4, :exactly_once, :predefined(1)))
    == refusal(:invalid_topic_id)
}

test "a client at its limit can still change a subscription's QoS" {
  var gateway = Bench {}
  gateway.join("node")
  for i in 0..max_per_client { _ = gateway.subscribe("node", "bay/{i}", :at_most_once) }
  expect gateway.send("node", :subscribe(4, :at_most_once, :filter("#"))) == refusal(:congestion)
  _ = gateway.subscribe("node", "bay/0", :exactly_once)
  expect subscribers(gateway.state, "bay/0").values() == [:exactly_once]
}

// ## Late copies

fn granted(message_id: u16, qos: Qos) -> List<Packet> {
  [:suback(qos, Ack { topic_id: 0, message_id })]
}

fn dose(payload: Str) -> Packet { :publish(on_t1(1, :exactly_once, payload)) }

test "a late UNSUBSCRIBE doesn't undo a newer SUBSCRIBE, but is new again after half a minute" {
  var gateway = with_clients(["controller", "node"])
  expect gateway.send("node", :subscribe(1, :exactly_once, :short(t1))) == granted(1, :exactly_once)
  expect gateway.send("node", :unsubscribe(2, :short(t1))) == [:unsuback(2)]
  expect gateway.send("node", :subscribe(3, :exactly_once, :short(t1))) == granted(3, :exactly_once)
  gateway.sleep("node")
  if each(false, true) { gateway.restart() }

  expect gateway.send("node", :unsubscribe(2, :short(t1))) == []
  expect gateway.send("controller", dose("21")) == [:pubrec(1)]
  expect gateway.drain("node") == ["21"]

  gateway.wait(31s)
  expect gateway.send("node", :unsubscribe(2, :short(t1))) == [:unsuback(2)]
  expect subscribers(gateway.state, "t1").is_empty()
}

test "a late SUBSCRIBE doesn't lower the QoS, and one that undoes nothing is answered" {
  var gateway = with_clients(["controller", "node"])
  expect gateway.send("node", :subscribe(1, :at_least_once, :short(t1)))
    == granted(1, :at_least_once)
  expect gateway.send("node", :subscribe(2, :exactly_once, :short(t1))) == granted(2, :exactly_once)
  gateway.sleep("node")

  expect gateway.send("node", :subscribe(1, :at_least_once, :short(t1))) == []
  if each(false, true) {
    expect gateway.send("node", :subscribe(2, :exactly_once, :short(t1)))
      == granted(2, :exactly_once)
  }

  expect gateway.send("controller", dose("dose")) == [:pubrec(1)]
  expect gateway.send("node", :pingreq("node")) == [dose("dose")]
}

test "a late SUBSCRIBE is known whether its filter is a short name or not, and brings no setpoint" {
  var gateway = with_clients(["controller", "node"])
  expect gateway.send("node", :subscribe(1, :exactly_once, :short(t1))) == granted(1, :exactly_once)
  expect gateway.send("node", :unsubscribe(2, :filter("t1"))) == [:unsuback(2)]
  current = with_retain_flag(on_t1(1, :at_least_once, "21"))
  gateway.publish("controller", current)

  selector = each(Selector.short(t1), :filter("t1"))
  expect gateway.send("node", :subscribe(1, :exactly_once, selector)) == []
  expect gateway.backlog("node") == []
  expect gateway.send("node", :subscribe(3, :exactly_once, :short(t1)))
    == granted(3, :exactly_once) + [:publish(current)]
}

test "a SUBSCRIBE that was refused can be retried at once, but not after an UNSUBSCRIBE" {
  var gateway = with_clients(["controller", "node"])
  for i in 0..max_per_client { _ = gateway.subscribe("node", "bay/{i}", :at_most_once) }
  expect gateway.send("node", :subscribe(4, :exactly_once, :short(t1))) == refusal(:congestion)
  expect gateway.send("node", :unsubscribe(5, :filter("bay/0"))) == [:unsuback(5)]
  has_given_up = each(false, true)
  if has_given_up {
    expect gateway.send("node", :unsubscribe(6, :short(t1))) == [:unsuback(6)]
  }

  expect gateway.send("node", :subscribe(4, :exactly_once, :short(t1)))
    == if has_given_up { [] } else { granted(4, :exactly_once) }
}

test "a new session can make the same requests again at once, and nothing is kept for good" {
  var gateway = with_clients(["controller", "node"])
  for _ in 0..2 {
    expect gateway.send("node", :subscribe(1, :exactly_once, :short(t1)))
      == granted(1, :exactly_once)
    expect gateway.send("node", :unsubscribe(2, :short(t1))) == [:unsuback(2)]
    gateway.join("node", is_clean: true)
  }

  gateway.wait(30s)
  expect gateway.state.requests.size() == 0 and gateway.state.settled.size() == 0
}

// A node changes its mind about two filters, and has just two message ids. None is an UNSUBSCRIBE.
data Wish { is_wild: Bool, has_odd_id: Bool, qos: Qos? }

fn Wish.filter(self) -> Filter {
  if @is_wild { "#" } else { "t1" }
}

fn Wish.packet(self) -> Packet {
  message_id: u16 = if @has_odd_id { 1 } else { 2 }
  selector = Selector.filter(@filter())
  if @qos is some(qos) {
    :subscribe(message_id, qos, selector)
  } else {
    :unsubscribe(message_id, selector)
  }
}

type Step =
  | ask(Wish)
  | repeat(which: u8)  // The network delivers a copy of an earlier request.
  | crowd  // It fills its 64 subscriptions, so that a new one is refused, or drops them.
  | pause
  | restart

data World {
  gateway: Bench,
  asked: List<Wish> = [],
  // Those that were refused, with nothing accepted on their filters since. They may yet succeed.
  pending: List<Wish> = [],
  is_crowded: Bool = false,
}

// The QoS at which the node is subscribed to this wish's filter.
fn qos_now(gateway: Bench, wish: Wish) -> Qos? {
  gateway.state.subscriptions.get(("node", wish.filter()))?.qos
}

// Only a repeat that would change the subscription may have to wait.
fn World.ask(edit self, wish: Wish) {
  is_repeat = @gateway.has_tried(wish.packet())
  @asked.push(wish)
  before = qos_now(@gateway, wish)
  replies = @gateway.insist("node", wish.packet(), gateway => {
    expect is_repeat and before != wish.qos and qos_now(gateway, wish) == before
  })

  if replies[..] is [:suback(_, ack)] and ack.outcome is :congestion { return @pending.push(wish) }
  expect qos_now(@gateway, wish) == wish.qos
  @pending.retain(each => each.filter() != wish.filter())
}

fn World.repeat(edit self, late: Packet) {
  wish = @asked.first_where(each => each.packet() == late) else panic("{late} was never sent")
  before = qos_now(@gateway, wish)
  replies = @gateway.send("node", late)
  if before == wish.qos { expect replies.size == 1 }
  expect qos_now(@gateway, wish) == before or @pending.has(wish)
}

fn World.crowd(edit self) {
  @is_crowded = not @is_crowded
  for i in 0..max_per_client {
    (filter, id) = (Selector.filter("other/{i}"), @gateway.new_id())
    @gateway.post(
      "node",
      if @is_crowded { :subscribe(id, :at_most_once, filter) } else { :unsubscribe(id, filter) },
    )
  }

  expect @gateway.read("node").size == max_per_client
}

test "whatever the network repeats, a node is subscribed as it last asked to be" (
  steps: List<Step>,
) {
  set_time_limit(120s)
  var world = World { gateway: Bench {} }
  _ = world.gateway.send("node", bench.connect("node", keep_alive: 0))
  for step in steps {
    match step {
      :ask(wish) => world.ask(wish)
      :repeat(which) => if world.gateway.late_copy(which) is some(late) { world.repeat(late) }
      :crowd => world.crowd()
      :pause => world.gateway.wait(10s)
      :restart => world.gateway.restart()
    }
  }
}
