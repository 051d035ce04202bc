// The gateway against a slow, plain model of the rules for retained messages. The model remembers
// every message that a session was ever sent, and shares no code with the gateway.
import random
import ./bench { Bench }
import ./packet { Ack, Packet, Publish, Qos, ReturnCode }

type Name = ann | bob

table Topic | text: Str {
  temp      | "bay/temp"
  vent      | "bay/vent"
  short     | "t1"
}

table Filter | text: Str  | topics: List<Topic> {
  temp       | "bay/temp" | [:temp]
  bay        | "bay/+"    | [:temp, :vent]
  everything | "#"        | [:temp, :vent, :short]
}

type Kind = plain | retained | empty

// Each accepted PUBLISH has an id of its own, which is also its payload unless that's empty.
data Message { id: Int, topic: Topic, qos: Qos, kind: Kind, has_flag: Bool = false }

fn Message.payload(self) -> Text {
  if @kind is :empty { "" } else { "{@id}" }
}

fn Message.at_most(self, qos: Qos) -> Message {
  Message { ..self, qos: Qos.all[min(Int(@qos), Int(qos))] }
}

data Node {
  filters: List<(Filter, Qos)> = [],
  in_flight: Message? = none,
  waiting: List<Message> = [],
  sent: List<Int> = [],
  is_away: Bool = false,
}

// What would be waiting if this message were held, however many that is.
fn joined(waiting: [Message], new: Message) -> List<Message> {
  waiting.filter(
    each => each.kind is :plain
      or new.kind is :plain
      or each.topic != new.topic
      or Int(each.qos) > Int(new.qos)
  ) + [new]
}

data Model { nodes: List<Node> = [Node {}, Node {}], current: List<Message> = [] }

fn Model.publish(edit self, message: Message) -> ReturnCode {
  var nodes = copy @nodes
  for edit node in nodes {
    levels = node.filters.filter(each => each.0.topics.has(message.topic)).map(each => Int(each.1))
    highest = levels.max() else continue
    var waiting = joined(node.waiting, message.at_most(Qos.all[highest]))
    if waiting.size > 500 and node.is_away { _ = waiting.remove(0) }
    if waiting.size <= 500 {
      node.waiting = waiting
    } else if message.qos is not :at_most_once {
      return :congestion
    }
  }

  @nodes = nodes
  if message.kind is not :plain { @current.retain(each => each.topic != message.topic) }
  if message.kind is :retained { @current.push(message) }
  :accepted
}

fn Node.subscribe(edit self, current: [Message], filter: Filter, qos: Qos) -> ReturnCode {
  var waiting = copy @waiting
  for message in current {
    is_old = @sent.has(message.id) or @waiting.any(each => each.id == message.id)
    if filter.topics.has(message.topic) and not is_old {
      waiting = joined(waiting, Message { ..message.at_most(qos), has_flag: true })
    }
  }

  if waiting.size > 500 { return :congestion }
  @waiting = waiting
  @filters = @filters.filter(each => each.0 != filter) + [(filter, qos)]
  :accepted
}

// Returns the next message that a node is sent while it's awake.
fn Node.next(edit self) -> Message? {
  if @in_flight is none and not @waiting.is_empty() {
    message = @waiting.remove(0)
    expect not @sent.has(message.id)
    @sent.push(message.id)
    @in_flight = message
  }

  @in_flight
}

// ## The same steps in both
// A node is asleep or away between steps.

type Few = u8 where it <= 3

type Step =
  | publish(Topic, Qos, Kind)
  | retain(Topic, Qos)  // This makes retained messages the commonest kind.
  | subscribe(Name, Filter, Qos)
  | unsubscribe(Name, Filter)
  | wake(Name, answers: Few)  // It dozes off once it has finished this many exchanges.
  | leave(Name)
  | start_over(Name)
  | restart

data World { gateway: Bench = Bench {}, model: Model = Model {}, published: Int = 0 }

fn World.publish(edit self, topic: Topic, qos: Qos, kind: Kind) {
  @published += 1
  message = Message { id: @published, topic, qos, kind }
  request = Publish {
    topic: match topic {
      :short => :short(bench.t1)
      else => :registered(@gateway.register("controller", topic.text))
    },
    message_id: u16(@published),
    qos,
    payload: message.payload().bytes,
    is_retained: kind is not :plain,
  }

  expected: List<Packet> = match (qos, @model.publish(message)) {
    (:at_most_once, _) => []
    (:exactly_once, :accepted) => [:pubrec(request.message_id)]
    (_, outcome) => [request.puback(outcome)]
  }

  expect @gateway.send("controller", :publish(request)) == expected
  if qos is :exactly_once { _ = @gateway.send("controller", :pubrel(request.message_id)) }
}

// Returns the next packet for a node, after any REGISTER.
fn World.receive(edit self, name: Name) -> Packet {
  packet = @gateway.unread.remove(0).packet
  :register(topic_id, message_id, _) = packet else return packet
  @gateway.post(name.name, :regack(Ack { topic_id, message_id }))
  @receive(name)
}

// Plays a node that has pinged or connected.
fn World.listen(edit self, name: Name, answers: Int) {
  var answered = 0
  while @model.nodes[Int(name)].next() is some(message) {
    :publish(sent) = @receive(name) else panic("{message} wasn't sent")
    topic = @gateway.state.topics.get(sent.topic.number())?.name else "t1"
    expect topic == message.topic.text and sent.payload.utf8_lossy() == message.payload()
    expect sent.qos == message.qos and sent.is_retained == message.has_flag

    if sent.qos is not :at_most_once and answered == answers { break }
    @model.nodes[Int(name)].in_flight = none
    if sent.qos is :at_most_once { continue }
    answered += 1
    if sent.qos is :at_least_once {
      @gateway.post(name.name, sent.puback(:accepted))
    } else {
      expect @gateway.send(name.name, :pubrec(sent.message_id)) == [:pubrel(sent.message_id)]
      @gateway.post(name.name, :pubcomp(sent.message_id))
    }
  }

  expect @gateway.read(name.name).all(each => each is :pingresp)
  @gateway.sleep(name.name, 0xffff)
}

fn World.wake(edit self, name: Name, answers: Int) {
  is_away = replace(edit @model.nodes[Int(name)].is_away, false)
  @gateway.post(name.name, if is_away { bench.connect(name.name) } else { :pingreq(name.name) })
  if is_away { expect @receive(name) == :connack(:accepted) }
  @listen(name, answers)
}

fn World.take_step(edit self, step: Step) {
  match step {
    :publish(topic, qos, kind) => @publish(topic, qos, kind)
    :retain(topic, qos) => @publish(topic, qos, :retained)
    :subscribe(name, _, _) | :unsubscribe(name, _) | :leave(name)
      if @model.nodes[Int(name)].is_away => @wake(name, 0)
    :subscribe(name, filter, qos) => {
      id = @gateway.new_id()
      replies = @gateway.send(name.name, :subscribe(id, qos, :filter(filter.text)))
      [:suback(_, ack)] = replies[..] else panic("a sleeper was sent {replies}")
      current = copy @model.current
      expect ack.outcome == @model.nodes[Int(name)].subscribe(current, filter, qos)
    }
    :unsubscribe(name, filter) => {
      id = @gateway.new_id()
      expect @gateway.send(name.name, :unsubscribe(id, :filter(filter.text))) == [:unsuback(id)]
      @model.nodes[Int(name)].filters.retain(each => each.0 != filter)
    }
    :wake(name, answers) => @wake(name, answers)
    :leave(name) => {
      @gateway.wait(30s)
      expect @gateway.send(name.name, :disconnect(none)) == [:disconnect(none)]
      @model.nodes[Int(name)].is_away = true
    }
    :start_over(name) => {
      @gateway.wait(30s)
      @gateway.join(name.name, is_clean: true)
      @gateway.join(name.name)  // The new session is to last.
      @gateway.sleep(name.name, 0xffff)
      @model.nodes[Int(name)] = Node {}
    }
    :restart => @gateway.restart()
  }

  expect @gateway.unread == []
  for name in Name.all {
    node = @model.nodes[Int(name)]
    held = [node.in_flight].filter_map(each => each) + node.waiting
    expect @gateway.backlog(name.name) == held.map(message => message.payload())
  }
}

fn new_world() -> World {
  var world = World {}
  _ = world.gateway.send("controller", bench.connect("controller", keep_alive: 0))
  for name in Name.all {
    world.take_step(:start_over(name))
    world.take_step(:subscribe(name, :bay, :exactly_once))
  }

  world
}

test "each node gets what the model says" (steps: List<Step>) {
  var world = new_world()
  for step in steps { world.take_step(step) }
  for name in Name.all { world.wake(name, answers: 501) }
}

test "each node gets what the model says from a backlog that's nearly full" {
  set_time_limit(120s)
  var start = new_world()
  start.take_step(:unsubscribe(:bob, :bay))
  for _ in 0..497 { start.publish(:vent, :at_least_once, :plain) }
  for seed in 0..20 {
    var world = copy start, rng = random.new(u64(seed))
    for _ in 0..60 { world.take_step(random_step(edit rng)) }
  }
}

// Ann keeps her session, so that her backlog stays nearly full.
fn random_step(edit rng: random.Rng) -> Step {
  (name, qos) = (Name.all[rng.below(2)], Qos.all[rng.below(3)])
  (topic, filter) = (Topic.all[rng.below(3)], Filter.all[rng.below(3)])
  match rng.below(12) {
    0 => :publish(topic, qos, Kind.all[rng.below(3)])
    1..=3 => :subscribe(name, filter, qos)
    4 | 5 => :unsubscribe(name, filter)
    6 => :wake(name, u8(rng.below(2)))
    7 => if name is :ann { :leave(name) } else { :start_over(name) }
    else => :retain(topic, qos)
  }
}
