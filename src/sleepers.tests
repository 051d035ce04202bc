// Nodes connect, sleep, wake, oversleep and leave, while the network holds back their CONNECTs and
// DISCONNECTs. Each node judges the gateway by what it knows itself. Pings aren't delayed here,
// since a late one can't be told from a real one (gateway.tests has those).
import random
import ./bench { Bench, heat, setpoint }
import ./packet { Packet }

const tries_before_reconnecting = 10

type Phase = connecting | active | announcing | asleep | waking | leaving

data Node {
  name: Text,
  keep_alive: u16,
  phase: Phase = :active,
  since: Duration = 0s,  // when this phase began
  sleep: u16 = 1,
  unreleased: Set<u16> = Set(),
  applied: List<Text> = [],
  // The gateway answered its latest announcement, and hasn't lost it since.
  is_sleep_accepted: Bool = false,
  times_lost: Int = 0,
}

fn Node.enter(edit self, phase: Phase, now: Duration) { (@phase, @since) = (phase, now) }

// A node can take the answer to another packet for the answer to its announcement. And once it's
// lost, its CONNECT is taken at its word, even a late copy. In neither case is it owed any quiet.
fn Node.is_owed_quiet(self) -> Bool { @phase is :asleep and @is_sleep_accepted }

// What it sends every second, until its phase ends.
fn Node.request(self) -> Packet? {
  match @phase {
    :connecting => bench.connect(@name, keep_alive: @keep_alive)
    :active => :pingreq("")
    :announcing => :disconnect(@sleep)
    :asleep => none
    :waking => :pingreq(@name)
    :leaving => :disconnect(none)
  }
}

fn Node.handle(edit self, packet: Packet, now: Duration) -> Packet? {
  match (@phase, packet) {
    (:asleep, _) => {}
    (:connecting, :connack(:accepted)) => @enter(:active, now)
    (:active, :pingreq(_)) => return :pingresp
    (:announcing, :disconnect(_)) | (:waking, :pingresp) => @enter(:asleep, now)
    (_, :disconnect(_)) => @enter(:connecting, now)
    (_, :publish(message)) => {
      if @unreleased.add(message.message_id) { @applied.push(message.payload.utf8_lossy()) }
      return :pubrec(message.message_id)
    }
    (_, :pubrel(message_id)) => {
      @unreleased.swap_remove(message_id)
      return :pubcomp(message_id)
    }
    else => {}
  }

  none
}

data World {
  rng: random.Rng,
  gateway: Bench = Bench {},
  nodes: List<Node> = [],
  accepted: List<Text> = [],
  // The copies that the network is holding back, with the times that they'll arrive.
  late: List<(Duration, Text, Packet)> = [],
}

fn new_world(seed: u64) -> World {
  var world = World { rng: random.new(seed) }
  _ = world.gateway.send("controller", bench.connect("controller", keep_alive: 0))
  expect world.gateway.register("controller", "bay/heat") == heat
  for (name, keep_alive) in [("hasty", u16(2)), ("patient", 30)] {
    world.gateway.join(name)
    _ = world.gateway.subscribe(name, "bay/heat", :exactly_once)
    world.nodes.push(Node { name, keep_alive })
  }

  world
}

fn World.one_in(edit self, count: Int) -> Bool { @rng.below(count) == 0 }

fn World.publish(edit self) {
  (payload, id) = ("{@accepted.size}", u16(@accepted.size + 1))
  expect @gateway.send("controller", :publish(setpoint(id, :exactly_once, payload)))
    == [:pubrec(id)]
  expect @gateway.send("controller", :pubrel(id)) == [:pubcomp(id)]
  @accepted.push(payload)
  @deliver()
}

fn World.post(edit self, from: Str, packet: Packet) {
  if not @one_in(4) { @gateway.post(from, packet) }
  if packet is :connect(_) | :disconnect(_) and @one_in(2) {
    @late.push((@gateway.now + Duration.from_seconds(1 + @rng.below(29)), from, packet))
  }
}

// Hands out what the gateway has sent, and what that leads to.
fn World.deliver(edit self) {
  while not @gateway.unread.is_empty() {
    datagram = @gateway.unread.remove(0)
    i = @nodes.find_where(node => node.name == datagram.address) else panic("it's for no node")
    if @nodes[i].is_owed_quiet() { expect not bench.is_part_of_delivery(datagram.packet) }

    if @one_in(4) { continue }
    if @nodes[i].handle(datagram.packet, @gateway.now) is some(reply) {
      @post(datagram.address, reply)
    }
  }
}

fn World.deliver_late_copies(edit self) {
  now = @gateway.now
  for (_, from, packet) in @late.filter(each => each.0 <= now) { @gateway.post(from, packet) }
  @late.retain(each => each.0 > now)
  @deliver()
}

fn World.change_plans(edit self, i: Int) {
  (node, now) = (@nodes[i], @gateway.now)
  next: Phase = match copy node.phase {
    :active if @one_in(3) => if @one_in(4) { :leaving } else { :announcing }
    :asleep if @one_in(25) => if @one_in(2) { :waking } else { :connecting }
    :announcing | :leaving if now - node.since > 1s * tries_before_reconnecting => :connecting
    else => return
  }

  if next is :announcing {
    @nodes[i].sleep = [u16(1), 8, 60][@rng.below(3)]
    @nodes[i].is_sleep_accepted = false
  }

  @nodes[i].enter(next, now)
}

fn World.pass_a_second(edit self) {
  for i in 0..@nodes.size {
    if @nodes[i].request() is some(packet) { @post(@nodes[i].name, packet) }
    if @nodes[i].phase is :announcing and not @gateway.unread.is_empty() {
      @nodes[i].is_sleep_accepted = true
    }

    @deliver()
  }

  @deliver_late_copies()
  if @one_in(200) { @gateway.restart() }
  @gateway.wait(1s)
  @deliver()

  for edit node in @nodes {
    presence = @gateway.state.session(node.name).presence
    if node.is_owed_quiet() and @gateway.now <= node.since + Duration.from_seconds(node.sleep) {
      expect presence is :asleep(_)
    }

    if presence is :away and node.is_sleep_accepted {
      node.is_sleep_accepted = false
      if node.phase is :asleep { node.times_lost += 1 }
    }
  }
}

fn run(seed: u64) -> World {
  var world = new_world(seed)
  for _ in 0..600 {
    if world.one_in(10) { world.publish() }
    for i in 0..world.nodes.size { world.change_plans(i) }
    world.pass_a_second()
  }

  for edit node in world.nodes { node.enter(:connecting, world.gateway.now) }
  while world.nodes.any(node => node.applied.size < world.accepted.size) {
    expect world.gateway.now < 2h
    world.pass_a_second()
  }

  world
}

test "a sleeping node is left alone and kept, and even a lost one gets each setpoint once" (
  seed: u64,
) {
  set_time_limit(120s)
  world = run(seed)
  for node in world.nodes { expect node.applied == world.accepted }
}

test "nodes do get lost in these runs" {
  set_time_limit(120s)
  expect [u64(1), 2, 3].sum(seed => run(seed).nodes.sum(node => node.times_lost)) >= 3
}
