import ./bench { Bench }
import ./packet { Ack, Packet, Publish, ReturnCode }

// A gateway with a controller, and a sleeper N that has subscribed to bay/+.
fn with_sleeper() -> Bench {
  var gateway = with_controller()
  gateway.add_sleeper("N", "bay/+", :exactly_once)
  gateway
}

fn with_controller() -> Bench {
  var gateway = Bench {}
  gateway.join("controller")
  gateway
}

fn Bench.add_sleeper(edit self, client: Str, filter: Str, qos: Qos) {
  @join(client)
  _ = @subscribe(client, filter, qos)
  @sleep(client, 0xffff)
}

// Reads a message as the ticket writes it. "temp=20*" is a retained 20 on bay/temp, and a name that
// has a slash is taken as it is.
fn Bench.request(edit self, text: Str, qos: Qos, message_id: u16) -> Publish {
  (name, some(value)) = text.cut('=') else panic("{text} has no value")
  id = @register("controller", if name.has('/') { name } else { "bay/{name}" })
  payload = value.trim_suffix("*").bytes
  Publish { topic: :registered(id), message_id, qos, payload, is_retained: value.ends_with("*") }
}

// Has the controller publish a message and finish the exchange. Its id is one that won't be taken
// for a late copy's.
fn Bench.try_publish(edit self, text: Str, qos: Qos = :exactly_once) -> ReturnCode {
  message_id = u16(@state.released.size() + 1)
  request = @request(text, qos, message_id)
  replies = @send("controller", :publish(request))
  if replies[..] is [:puback(ack)] { return ack.outcome }
  if qos is :at_most_once {
    expect replies == []
  } else {
    expect replies == [:pubrec(message_id)]
    expect @send("controller", :pubrel(message_id)) == [:pubcomp(message_id)]
  }

  :accepted
}

fn Bench.publish(edit self, text: Str, qos: Qos = :exactly_once) {
  expect @try_publish(text, qos) == :accepted
}

fn Bench.current(self, topic: TopicName) -> Text? {
  (try @state.setpoints.get(topic)).payload.utf8_lossy()
}

// Sends a client's packet, and answers all that follows. Returns what the client was sent. A
// message has a star if it had the retain flag, and its QoS unless that was 2.
fn Bench.follow(edit self, client: Str, first: Packet) -> List<Text> {
  var seen = List<Text>()
  @post(client, first)
  while @unread.find_where(each => each.address == client) is some(at) {
    match @unread.remove(at).packet {
      :register(topic_id, message_id, name) => {
        seen.push("REGISTER {name.trim_prefix("bay/")}")
        @post(client, :regack(Ack { topic_id, message_id }))
      }
      :publish(message) => {
        seen.push(@describe(message))
        if message.qos is :exactly_once { @post(client, :pubrec(message.message_id)) }
        if message.qos is :at_least_once { @post(client, message.puback(:accepted)) }
      }
      :pubrel(message_id) => @post(client, :pubcomp(message_id))
      :suback(_, ack) => seen.push("SUBACK {ack.outcome.name}")
      :pingresp => seen.push("PINGRESP")
      other => panic("{client} was sent {other}")
    }
  }

  seen
}

fn Bench.describe(self, message: Publish) -> Text {
  name: Text = match message.topic {
    :short(bytes) => bytes.utf8_lossy()
    else => @state.topics.get(message.topic.number())?.name else panic("the id is unknown")
  }

  star = if message.is_retained { "*" } else { "" }
  level = if message.qos is :exactly_once { "" } else { " at {Int(message.qos)}" }
  "{name.trim_prefix("bay/")}={message.payload.utf8_lossy()}{star}{level}"
}

// Returns the messages that a sleeper gets between its ping and the PINGRESP.
fn Bench.wake(edit self, client: Str) -> List<Text> {
  expect @read(client) == []
  var seen = @follow(client, :pingreq(client))
  expect seen.pop() == "PINGRESP"
  seen.filter(each => not each.starts_with("REGISTER"))
}

// ## Storing

test "the last retained message is current, at any QoS and with no subscriber, until an empty one" {
  var gateway = with_controller()
  qos = each(Qos.all)
  for text in ["temp=20*", "vent=40*"] { gateway.publish(text) }
  for text in ["temp=21*", "temp=19", "temp="] { gateway.publish(text, qos) }
  expect gateway.current("bay/temp") == "21"

  gateway.publish("temp=*", qos)
  expect gateway.current("bay/temp") is none and gateway.current("bay/vent") == "40"
}

test "a refused message or a QoS 2 repeat doesn't become current" {
  var gateway = with_sleeper()
  first = gateway.request("temp=20*", :exactly_once, 7)
  expect gateway.send("controller", :publish(first)) == [:pubrec(7)]
  gateway.publish("temp=21*")

  expect gateway.send("controller", :publish(first)) == [:pubrec(7)]
  expect gateway.try_publish("temp={"9".repeat(513)}*", each(Qos.all)) == :not_supported
  expect gateway.current("bay/temp") == "21"
}

// ## Replacing

test "a retained message replaces a retained one, and the rest keep their order" {
  var gateway = with_sleeper()
  for text in ["temp=20*", "feed=1", "vent=40*", "temp=19", "feed=1", "temp=22*"] {
    gateway.publish(text)
  }

  expect gateway.wake("N") == ["feed=1", "vent=40", "temp=19", "feed=1", "temp=22"]
}

test "600 rounds of three setpoints cost a sleeper three messages" {
  set_time_limit(120s)
  var gateway = with_sleeper()
  for round in 1..=600 {
    for name in ["temp", "vent", "mist"] { gateway.publish("{name}={round}*") }
  }

  expect gateway.wake("N") == ["temp=600", "vent=600", "mist=600"]
}

test "a message isn't replaced once its REGISTER or its PUBLISH has been sent" {
  var gateway = with_sleeper()
  is_known = each(true, false)
  if is_known { _ = gateway.register("N", "bay/temp") }
  gateway.publish("temp=20*")
  sent = gateway.send("N", :pingreq("N"))
  expect if is_known { sent[..] is [:publish(_)] } else { sent == [:register(1, 1, "bay/temp")] }

  for text in ["temp=21*", "temp=22*"] { gateway.publish(text) }
  expect gateway.wake("N") == ["temp=20", "temp=22"]
}

test "a message only replaces those that the client would get at no higher a QoS" {
  var gateway = with_sleeper()
  gateway.add_sleeper("M", "bay/temp", :at_most_once)
  gateway.publish("temp=20*")
  gateway.publish("temp=21*", :at_most_once)
  gateway.publish("temp=22*", :at_least_once)
  expect gateway.wake("N") == ["temp=20", "temp=22 at 1"]
  expect gateway.wake("M") == ["temp=22 at 0"]
}

test "an empty retained message replaces several, and is delivered" {
  var gateway = with_sleeper()
  for qos in Qos.all.reversed() { gateway.publish("temp=20*", qos) }
  expect gateway.backlog("N").size == 3
  gateway.publish("temp=*")
  expect gateway.wake("N") == ["temp="]
}

// ## Room

fn Bench.feed(edit self, times: Int) {
  for _ in 0..times { @publish("feed=1") }
}

fn feeds(times: Size) -> List<Text> { List.filled(times, "feed=1") }

test "a refusal replaces nothing for anyone" {
  var gateway = with_sleeper()
  other = each("A", "Z")
  gateway.add_sleeper(other, "bay/temp", :exactly_once)
  gateway.publish("temp=20*")
  expect gateway.wake("N") == ["temp=20"]
  gateway.feed(500)

  expect gateway.try_publish("temp=21*") == :congestion
  expect gateway.wake(other) == ["temp=20"]
  expect gateway.current("bay/temp") == "20"
}

test "a retained QoS 0 message that replaces nothing skips a full client, but becomes current" {
  var gateway = with_sleeper()
  gateway.publish("temp=20*")
  gateway.publish("vent=40*", :at_most_once)
  gateway.feed(498)
  for text in ["temp=21*", "vent=41*"] { gateway.publish(text, :at_most_once) }
  expect gateway.current("bay/temp") == "21"
  expect gateway.wake("N") == ["temp=20"] + feeds(498) + ["vent=41 at 0"]
}

test "nothing else makes way in a lost node's full backlog for a message that replaces one" {
  var gateway = with_sleeper()
  for text in ["mist=on", "mist=off", "temp=20*"] { gateway.publish(text) }
  gateway.feed(497)
  gateway.wait(48h)
  expect gateway.state.session("N").presence is :away
  gateway.join("controller")

  gateway.publish("temp=21*")
  expect gateway.backlog("N") == ["on", "off"] + List<Text>.filled(497, "1") + ["21"]
  gateway.publish("vent=40*")
  expect gateway.backlog("N") == ["off"] + List<Text>.filled(497, "1") + ["21", "40"]
}

test "a full backlog has room for a message that replaces one, and for no other" {
  var gateway = with_sleeper()
  gateway.add_sleeper("M", "bay/vent", :exactly_once)
  gateway.publish("temp=20*")
  gateway.feed(499)
  gateway.publish("temp=21*")
  expect gateway.try_publish("vent=40*") == :congestion

  expect gateway.wake("M") == []
  expect gateway.newcomer_gets("bay/vent") == []
  expect gateway.wake("N") == feeds(499) + ["temp=21"]
}

// ## Subscribing

fn Bench.ask(edit self, client: Str, filter: Str, qos: Qos = :exactly_once) -> List<Text> {
  id = @new_id()
  @follow(client, :subscribe(id, qos, :filter(filter)))
}

fn Bench.unsubscribe(edit self, client: Str, filter: Str) {
  id = @new_id()
  expect @send(client, :unsubscribe(id, :filter(filter))) == [:unsuback(id)]
}

// Returns what a new session is sent after its SUBACK.
fn Bench.newcomer_gets(edit self, filter: Str, qos: Qos = :exactly_once) -> List<Text> {
  @join("newcomer", is_clean: true)
  var seen = @ask("newcomer", filter, qos)
  expect seen.remove(0) == "SUBACK accepted"
  expect @send("newcomer", :disconnect(none)) == [:disconnect(none)]
  seen
}

test "a late copy of a QoS 2 message replaces nothing, and doesn't become current" {
  var gateway = with_sleeper()
  for text in ["temp=20*", "temp=21*"] { gateway.publish(text) }
  gateway.wait(1s)
  late = gateway.request("temp=20*", :exactly_once, 1)
  expect gateway.send("controller", :publish(late)) == []
  expect gateway.wake("N") == ["temp=21"]
  expect gateway.newcomer_gets("bay/temp") == ["temp=21*"]
}

test "each session gets the current setpoints once, in the order that they were accepted" {
  var gateway = with_controller()
  gateway.publish("temp=20*")
  gateway.publish("vent=40*", :at_least_once)
  for text in ["temp=21*", "mist=on*", "mist=*"] { gateway.publish(text) }
  gateway.restart()

  both: List<Text> = [
    "SUBACK accepted", "REGISTER vent", "vent=40* at 1", "REGISTER temp", "temp=21*",
  ]
  gateway.join("new", is_clean: each(true, false))
  expect gateway.ask("new", "bay/#") == both
  for filter in ["bay/#", "bay/temp"] { expect gateway.ask("new", filter) == ["SUBACK accepted"] }
  for filter in ["bay/#", "bay/temp"] { gateway.unsubscribe("new", filter) }
  if each(true, false) { gateway.restart() }
  expect gateway.ask("new", "bay/#") == ["SUBACK accepted"]

  expect gateway.send("new", :disconnect(none)) == [:disconnect(none)]
  gateway.join("new", is_clean: true)
  expect gateway.ask("new", "bay/#") == both
}

test "a SUBSCRIBE whose setpoints won't all fit is refused" {
  var gateway = with_sleeper()
  for i in 1..=501 { gateway.publish("big/{i}=on*") }
  expect gateway.ask("N", "big/#") == ["SUBACK congestion"]
  gateway.publish("big/1=*")
  expect gateway.ask("N", "big/#") == ["SUBACK accepted"]
  expect gateway.wake("N") == List.filled_by(500, i => "big/{i + 2}=on*")
}

test "a full backlog takes a SUBSCRIBE's setpoints if they replace as many, and else is unchanged" {
  var gateway = with_sleeper()
  gateway.publish("temp=20*")
  gateway.publish("temp=21*", :at_least_once)
  gateway.feed(498)
  gateway.unsubscribe("N", "bay/+")
  for text in ["vent=40*", "temp=22*"] { gateway.publish(text) }

  expect gateway.ask("N", "bay/+", :at_least_once) == ["SUBACK congestion"]
  expect gateway.ask("N", "bay/vent") == ["SUBACK congestion"]
  expect gateway.state.subscriptions.count_under("N") == 0
  expect gateway.state.known_topics.count_under("N") == 0

  for _ in 0..2 { expect gateway.ask("N", "bay/+") == ["SUBACK accepted"] }
  expect gateway.wake("N") == feeds(498) + ["vent=40*", "temp=22*"]
}

test "a SUBSCRIBE finds just the topics that its filter matches" {
  var gateway = with_controller()
  for name in ["bay", "bay/", "bay/temp", "bay/temper", "bays/temp", "/temp", "$bay/temp"] {
    topic = packet.TopicRef.registered(gateway.register("controller", name))
    gateway.post("controller", :publish(Publish {
      topic,
      message_id: 0,
      qos: :at_most_once,
      payload: name.bytes,
      is_retained: true,
    }))
  }

  (filter, names) = each<(Text, List<Text>)>(
    ("bay", ["bay"]),
    ("bay/", ["bay/"]),
    ("bay/temp", ["bay/temp"]),
    ("bay/#", ["bay", "bay/", "bay/temp", "bay/temper"]),
    ("+/temp", ["bay/temp", "bays/temp", "/temp"]),
    ("/#", ["/temp"]),
    ("$bay/+", ["$bay/temp"]),
  )
  gateway.add_sleeper("N", "other", :exactly_once)
  _ = gateway.subscribe("N", filter, :exactly_once)
  expect gateway.backlog("N") == names
}

test "a short name has a current setpoint, which keeps its flag when it's sent again" {
  var gateway = with_controller()
  request = Publish {
    ..bench.setpoint(1, :at_least_once, "21"),
    topic: :short(['t', '1']),
    is_retained: true,
  }

  expect gateway.send("controller", :publish(request)) == [request.puback(:accepted)]

  gateway.join("node")
  expect gateway.send("node", :subscribe(4, :exactly_once, :short(['t', '1'])))
    == [:suback(:exactly_once, Ack { topic_id: 0, message_id: 4 }), :publish(request)]
  gateway.wait(5s)
  expect gateway.read("node") == [:publish(Publish { ..request, is_repeat: true })]
}

test "a setpoint that was published to a client isn't held again by its SUBSCRIBE" {
  var gateway = with_sleeper()
  gateway.publish("temp=20*", each(Qos.all))
  if each(true, false) { expect gateway.wake("N").size == 1 }
  before = gateway.backlog("N")
  expect gateway.ask("N", "#") == ["SUBACK accepted"]
  expect gateway.backlog("N") == before
}

test "a setpoint whose REGISTER was refused hasn't been sent, but one whose PUBLISH was has" {
  var gateway = with_sleeper()
  is_known = each(true, false)
  if is_known { _ = gateway.register("N", "bay/temp") }
  gateway.publish("temp=20*")
  _ = gateway.send("N", :pingreq("N"))
  expect gateway.ask("N", "bay/#") == ["SUBACK accepted"]
  refusal = Ack { topic_id: 1, message_id: 1, outcome: :not_supported }
  expect gateway.send("N", if is_known { :puback(refusal) } else { :regack(refusal) })
    == [:pingresp]

  expect gateway.ask("N", "bay/temp") == ["SUBACK accepted"]
  expect gateway.wake("N") == if is_known { [] } else { ["temp=20*"] }
}

test "a setpoint that made way in a lost node's backlog is held again by its SUBSCRIBE" {
  var gateway = with_sleeper()
  gateway.publish("temp=20*")
  gateway.wait(48h)
  gateway.join("controller")
  gateway.feed(500)
  _ = gateway.send("N", bench.connect("N"))
  expect gateway.wake("N") == feeds(500)
  expect gateway.ask("N", "bay/temp") == ["SUBACK accepted", "temp=20*"]
}

test "a copy of a clean CONNECT doesn't make the gateway forget which setpoints it has sent" {
  var gateway = with_controller()
  gateway.publish("temp=20*")
  gateway.join("node", is_clean: true)
  expect gateway.ask("node", "bay/temp") == ["SUBACK accepted", "temp=20*"]
  gateway.unsubscribe("node", "bay/temp")

  expect gateway.send("node", bench.connect("node", is_clean: true)) == []
  expect gateway.ask("node", "bay/temp") == ["SUBACK accepted"]

  gateway.wait(30s)
  gateway.join("node", is_clean: true)
  expect gateway.ask("node", "bay/temp") == ["SUBACK accepted", "temp=20*"]
}
