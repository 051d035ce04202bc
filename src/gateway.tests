// Two controllers and three drowsy nodes use the gateway at once, over a bad network. The clients
// are written from the protocol's rules, and share nothing with the gateway but its packet types.
import random
import ./bench { Bench, heat, setpoint }

const setpoints_each = 15

// Publishes its setpoints at QoS 2, one after another. It only ever uses two message ids.
data Controller { name: Text, done: Int = 0, has_pubrec: Bool = false }

fn Controller.message_id(self) -> u16 { u16(1 + @done % 2) }

fn Controller.payload(self) -> Text { "{@name}:{@done}" }

fn Controller.next_packet(self) -> Packet? {
  if @done == setpoints_each { return none }
  if @has_pubrec { return :pubrel(@message_id()) }
  :publish(setpoint(@message_id(), :exactly_once, @payload()))
}

fn Controller.handle(edit self, packet: Packet) {
  if packet == :pubrec(@message_id()) { @has_pubrec = true }
  if packet == :pubcomp(@message_id()) and @has_pubrec {
    @done += 1
    @has_pubrec = false
  }
}

data Node {
  name: Text,
  is_radio_on: Bool = false,
  last_heard: Duration = 0s,  // when a packet of its last reached the gateway
  unreleased: Set<u16> = Set(),
  applied: List<Text> = [],
}

fn Node.handle(edit self, packet: Packet) -> Packet? {
  match packet {
    :register(topic_id, message_id, _) => :regack(Ack { topic_id, message_id })
    :publish(message) if message.qos is :exactly_once => {
      if @unreleased.add(message.message_id) { @applied.push(message.payload.utf8_lossy()) }
      :pubrec(message.message_id)
    }
    :publish(message) => {
      @applied.push(message.payload.utf8_lossy())
      message.puback(:accepted)
    }
    :pubrel(message_id) => {
      @unreleased.swap_remove(message_id)
      :pubcomp(message_id)
    }
    :pingresp => {
      @is_radio_on = false
      none
    }
    else => panic("{@name} was sent {packet}")
  }
}

data World {
  rng: random.Rng,
  gateway: Bench,
  controllers: List<Controller>,
  nodes: List<Node>,
  loss_percent: Int = 30,
  // The datagrams that are on their way to the gateway, with the times that they'll arrive.
  uplink: List<(Duration, Text, Packet)> = [],
}

fn new_world(seed: u64) -> World {
  var gateway = Bench {}
  controllers = ["north", "south"].map(name => Controller { name })
  for controller in controllers {
    gateway.join(controller.name)
    expect gateway.register(controller.name, "bay/heat") == heat
  }

  var nodes = List<Node>()
  for (name, filter, qos) in [
    ("exact", "bay/heat", packet.Qos.exactly_once),
    ("wildcard", "bay/#", :exactly_once),
    ("careless", "bay/heat", :at_least_once),
  ] {
    gateway.join(name)
    _ = gateway.subscribe(name, filter, qos)
    gateway.sleep(name, 3_600)
    nodes.push(Node { name })
  }

  // This one never wakes, so its backlog is a record of what was accepted.
  gateway.add_sleeper("witness", "#", :exactly_once)
  World { rng: random.new(seed), gateway, controllers, nodes }
}

// How many copies of a datagram arrive.
fn World.copies(edit self) -> Int {
  if @rng.below(100) < @loss_percent { 0 } else if @rng.below(5) == 0 { 2 } else { 1 }
}

// A PUBLISH or a node's packet may be overtaken by many others. A PUBREL isn't delayed, since one
// that arrived after its id was used again would release the wrong message.
fn World.post(edit self, from: Str, packet: Packet) {
  for _ in 0..@copies() {
    is_late = packet is not :pubrel(_) and @rng.below(4) == 0
    delay = if is_late { Duration.from_seconds(@rng.below(25)) } else { 0s }
    @uplink.push((@gateway.now + delay, from, packet))
  }
}

fn World.pass_a_second(edit self) {
  for i in 0..@controllers.size {
    if @controllers[i].next_packet() is some(packet) { @post(@controllers[i].name, packet) }
  }

  for i in 0..@nodes.size {
    if @rng.below(10) == 0 { @nodes[i].is_radio_on = false }
    if @rng.below(10) == 0 {
      @nodes[i].is_radio_on = true
      @post(@nodes[i].name, :pingreq(@nodes[i].name))
    }
  }

  now = @gateway.now
  arrivals = @uplink.filter(each => each.0 <= now)
  @uplink.retain(each => each.0 > now)
  for (_, from, packet) in arrivals {
    if edit @nodes.first_where(node => node.name == from) is some(node) { node.last_heard = now }
    @gateway.post(from, packet)
  }

  if @rng.below(100) == 0 { @gateway.restart() }
  @gateway.wait(1s)
  for datagram in replace(edit @gateway.unread, []) {
    // A node that has dozed off gets five tries, 5 s apart, and is then left alone.
    if @nodes.first_where(node => node.name == datagram.address) is some(node) {
      expect @gateway.now <= node.last_heard + 20s
    }

    for _ in 0..@copies() { @deliver(datagram.address, datagram.packet) }
  }
}

fn World.deliver(edit self, to: Str, packet: Packet) {
  if @controllers.find_where(each => each.name == to) is some(i) {
    return @controllers[i].handle(packet)
  }

  i = @nodes.find_where(each => each.name == to) else panic("{to} is asleep, but was sent {packet}")
  if not @nodes[i].is_radio_on { return }
  if @nodes[i].handle(packet) is some(reply) { @post(to, reply) }
}

fn World.is_finished(self) -> Bool {
  @uplink.is_empty()
    and @controllers.all(controller => controller.done == setpoints_each)
    and @nodes.all(node => @gateway.backlog(node.name).is_empty())
}

test "whatever is lost, repeated or late, each node applies each setpoint once and in order" {
  set_time_limit(120s)
  var world = new_world(u64(each(0..20)))
  while not world.is_finished() {
    expect world.gateway.now < 2h
    world.pass_a_second()
  }

  accepted = world.gateway.backlog("witness")
  for controller in world.controllers {
    expect accepted.filter(payload => payload.starts_with(controller.name))
      == List.filled_by(setpoints_each, i => "{controller.name}:{i}")
  }

  for edit node in world.nodes {
    if node.name == "careless" { node.applied.dedup() }  // QoS 1 may repeat, but not reorder.
    expect node.applied == accepted
  }
}

// ## Clients that follow no rules

type Small = u16 where it <= 2
type Name = ann | bob
type Topic = ab | long | wild

table Pause   | length: Duration {
  instant     | 0s
  second      | 1s
  retry       | 5s
  half_minute | 30s
}

type Step =
  | connect(Name, is_clean: Bool)
  | register(Topic)
  | subscribe(Topic, packet.Qos)
  | publish(topic: Small, id: Small, qos: packet.Qos)
  | respond(kind: Small, id: Small)
  | refuse(is_regack: Bool, topic: Small, id: Small, outcome: packet.ReturnCode)
  | ping(Name?)
  | disconnect(Small)
  | confirm
  | restart
  | other(Packet)

table text_of(topic: Topic) -> Str {
  :ab   => "ab"
  :long => "a/b"
  :wild => "#"
}

fn Step.packet(self) -> Packet? {
  match self {
    :connect(name, is_clean) => bench.connect(name.name, is_clean, keep_alive: 30)
    :register(topic) => :register(0, 1, text_of(topic))
    :subscribe(topic, qos) => :subscribe(1, qos, :filter(text_of(topic)))
    :publish(topic, message_id, qos) => :publish(packet.Publish {
      topic: if topic == 0 { :short(['a', 'b']) } else { :registered(topic) },
      message_id,
      qos,
      payload: [],
    })
    :respond(0, id) => :pubrec(id)
    :respond(1, id) => :pubrel(id)
    :respond(_, id) => :pubcomp(id)
    :refuse(is_regack, topic_id, message_id, outcome) => {
      ack = Ack { topic_id, message_id, outcome }
      if is_regack { :regack(ack) } else { :puback(ack) }
    }
    :ping(name) => :pingreq(name?.name else "")
    :disconnect(seconds) => :disconnect(seconds)
    :confirm => :pingresp
    :restart => none
    :other(packet) => packet
  }
}

test "no packets make the gateway panic, mislay a message, or send one to a sleeper" (
  steps: List<(Name, Step, Pause)>,
  starts_asleep: Bool,
) {
  var gateway = Bench {}
  for name in Name.all {
    gateway.join(name.name)
    _ = gateway.subscribe(name.name, "#", :exactly_once)
  }

  topic = gateway.register("ann", "a/b")
  if starts_asleep {
    // Random steps seldom leave a sleeper with a message in flight, where a retry could go wrong.
    gateway.post("ann", :publish(packet.Publish {
      ..setpoint(1, :exactly_once, ""),
      topic: :registered(topic),
    }))

    gateway.post("bob", :disconnect(600))
    gateway.unread.clear()
  }

  for (from, step, pause) in steps {
    sleepers = gateway.state.sessions.all().keys().filter(client => {
      gateway.state.session(client).presence is :asleep(_)
        and not gateway.state.link(client).is_awake
    })

    if step.packet() is some(request) {
      _ = gateway.send(from.name, request)
    } else {
      gateway.restart()
    }

    gateway.wait(pause.length)
    for client in sleepers {
      address = gateway.state.sessions.get(client)?.address else continue
      if address != from.name { expect gateway.read(address) == [] }
    }

    gateway.unread.clear()
    expect_consistent(gateway.state)
  }
}

fn expect_consistent(state: State) {
  expect state.links.all().keys() == state.sessions.all().keys()
  for row in state.sessions.all() {
    expect row.value().resumes_asking == (state.link(row.key()).asking_until is not none)
    if row.value().outbox.flight is some(flight) {
      expect state.held.has((row.key(), flight.number))
    }
  }

  for (client, number) in state.held.all().keys() {
    outbox = state.session(client).outbox
    expect outbox.flight?.number == number or outbox.first_waiting <= number < outbox.next_number
  }
}
