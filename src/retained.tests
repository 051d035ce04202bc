import ./bench { Bench, on_t1, t1, with_clients, with_retain_flag, with_sleeper }
import ./packet { Ack, Packet, Publish, ReturnCode }

// Reads this file's shorthand for a message. "temp=20*" is a retained 20 on bay/temp, and a name
// that has a slash is taken as it is.
fn Bench.request(edit self, text: Str, qos: Qos, message_id: u16) -> Publish {
  (name, some(value)) = text.cut('=') else panic("{text} has no value")
  id = @register("controller", if name.has('/') { name } else { "bay/{name}" })
  payload = value.trim_suffix("*").bytes
  Publish { topic: :registered(id), message_id, qos, payload, is_retained: value.ends_with("*") }
}

// Has the controller publish a message in that shorthand. Its id is one that won't be taken for a
// late copy's.
fn Bench.try_set(edit self, text: Str, qos: Qos = :exactly_once) -> ReturnCode {
  request = @request(text, qos, message_id: u16(@state.released.size() + 1))
  @try_publish("controller", request)
}

fn Bench.set(edit self, text: Str, qos: Qos = :exactly_once) {
  expect @try_set(text, qos) == :accepted
}

fn Bench.current(self, topic: TopicName) -> Text? {
  (try @state.setpoints.get(topic)).payload.utf8_lossy()
}

// Writes a message in that shorthand, with its QoS unless that's 2.
fn Bench.describe(self, message: Publish) -> Text {
  name: Text = match message.topic {
    :short(bytes) => bytes.utf8_lossy()
    else => @state.topics.get(message.topic.number())?.name else panic("the id is unknown")
  }

  star = if message.is_retained { "*" } else { "" }
  level = if message.qos is :exactly_once { "" } else { " at {Int(message.qos)}" }
  "{name.trim_prefix("bay/")}={message.payload.utf8_lossy()}{star}{level}"
}

// Returns the messages that a sleeper gets between its ping and the PINGRESP.
fn Bench.sleeper_gets(edit self, client: Str) -> List<Text> {
  expect @read(client) == []
  messages = @wake(client)
  messages.map(message => @describe(message))
}

// ## Storing

test "the last retained message is current, at any QoS and with no subscriber, until an empty one" {
  var gateway = with_clients(["controller"])
  qos = each(Qos.all)
  for text in ["temp=20*", "vent=40*"] { gateway.set(text) }
  for text in ["temp=21*", "temp=19", "temp="] { gateway.set(text, qos) }
  expect gateway.current("bay/temp") == "21"

  gateway.set("temp=*", qos)
  expect gateway.current("bay/temp") is none and gateway.current("bay/vent") == "40"
}

test "a refused message or a QoS 2 repeat doesn't become current" {
  var gateway = with_sleeper("bay/+")
  first = gateway.request("temp=20*", :exactly_once, 7)
  expect gateway.send("controller", :publish(first)) == [:pubrec(7)]
  gateway.set("temp=21*")

  expect gateway.send("controller", :publish(first)) == [:pubrec(7)]
  expect gateway.try_set("temp={"9".repeat(513)}*", each(Qos.all)) == :not_supported
  expect gateway.current("bay/temp") == "21"
}

// ## Replacing

test "a retained message replaces a retained one, and the rest keep their order" {
  var gateway = with_sleeper("bay/+")
  for text in ["temp=20*", "feed=1", "vent=40*", "temp=19", "feed=1", "temp=22*"] {
    gateway.set(text)
  }

  expect gateway.sleeper_gets("node") == ["feed=1", "vent=40", "temp=19", "feed=1", "temp=22"]
}

test "600 rounds of three setpoints cost a sleeper three messages" {
  set_time_limit(120s)
  var gateway = with_sleeper("bay/+")
  for round in 1..=600 {
    for name in ["temp", "vent", "mist"] { gateway.set("{name}={round}*") }
  }

  expect gateway.sleeper_gets("node") == ["temp=600", "vent=600", "mist=600"]
}

test "a message isn't replaced once its REGISTER or its PUBLISH has been sent" {
  var gateway = with_sleeper("bay/+")
  is_known = each(true, false)
  if is_known { _ = gateway.register("node", "bay/temp") }
  gateway.set("temp=20*")
  sent = gateway.send("node", :pingreq("node"))
  expect if is_known { sent[..] is [:publish(_)] } else { sent == [:register(1, 1, "bay/temp")] }

  for text in ["temp=21*", "temp=22*"] { gateway.set(text) }
  expect gateway.sleeper_gets("node") == ["temp=20", "temp=22"]
}

test "a message only replaces those that the client would get at no higher a QoS" {
  var gateway = with_sleeper("bay/+")
  gateway.add_sleeper("neighbor", "bay/temp", :at_most_once)
  gateway.set("temp=20*")
  gateway.set("temp=21*", :at_most_once)
  gateway.set("temp=22*", :at_least_once)
  expect gateway.sleeper_gets("node") == ["temp=20", "temp=22 at 1"]
  expect gateway.sleeper_gets("neighbor") == ["temp=22 at 0"]
}

test "an empty retained message replaces several, and is delivered" {
  var gateway = with_sleeper("bay/+")
  for qos in Qos.all.reversed() { gateway.set("temp=20*", qos) }
  expect gateway.backlog("node").size == 3
  gateway.set("temp=*")
  expect gateway.sleeper_gets("node") == ["temp="]
}

// ## Room

fn Bench.feed(edit self, times: Int) {
  for _ in 0..times { @set("feed=1") }
}

fn feeds(times: Size) -> List<Text> { List.filled(times, "feed=1") }

test "a refusal replaces nothing for anyone" {
  var gateway = with_sleeper("bay/+")
  other = each("a", "z")  // Its id comes before the full node's, or after it.
  gateway.add_sleeper(other, "bay/temp", :exactly_once)
  gateway.set("temp=20*")
  expect gateway.sleeper_gets("node") == ["temp=20"]
  gateway.feed(500)

  expect gateway.try_set("temp=21*") == :congestion
  expect gateway.sleeper_gets(other) == ["temp=20"]
  expect gateway.current("bay/temp") == "20"
}

test "a retained QoS 0 message that replaces nothing skips a full client, but becomes current" {
  var gateway = with_sleeper("bay/+")
  gateway.set("temp=20*")
  gateway.set("vent=40*", :at_most_once)
  gateway.feed(498)
  for text in ["temp=21*", "vent=41*"] { gateway.set(text, :at_most_once) }
  expect gateway.current("bay/temp") == "21"
  expect gateway.sleeper_gets("node") == ["temp=20"] + feeds(498) + ["vent=41 at 0"]
}

test "nothing else makes way in a lost node's full backlog for a message that replaces one" {
  var gateway = with_sleeper("bay/+")
  for text in ["mist=on", "mist=off", "temp=20*"] { gateway.set(text) }
  gateway.feed(497)
  gateway.wait(48h)
  expect gateway.state.session("node").presence is :away
  gateway.join("controller")

  gateway.set("temp=21*")
  expect gateway.backlog("node") == ["on", "off"] + List<Text>.filled(497, "1") + ["21"]
  gateway.set("vent=40*")
  expect gateway.backlog("node") == ["off"] + List<Text>.filled(497, "1") + ["21", "40"]
}

test "a full backlog has room for a message that replaces one, and for no other" {
  var gateway = with_sleeper("bay/+")
  gateway.add_sleeper("neighbor", "bay/vent", :exactly_once)
  gateway.set("temp=20*")
  gateway.feed(499)
  gateway.set("temp=21*")
  expect gateway.try_set("vent=40*") == :congestion

  expect gateway.sleeper_gets("neighbor") == []
  expect gateway.newcomer_gets("bay/vent") == []
  expect gateway.sleeper_gets("node") == feeds(499) + ["temp=21"]
}

// ## Subscribing

// Subscribes, and returns all that the client is then sent, apart from any PUBREL.
fn Bench.ask(edit self, client: Str, filter: Str, qos: Qos = :exactly_once) -> List<Text> {
  id = @new_id()
  var seen = List<Text>()
  for sent in @follow(client, :subscribe(id, qos, :filter(filter))) {
    match sent {
      :suback(_, ack) => seen.push("SUBACK {ack.outcome.name}")
      :register(_, _, name) => seen.push("REGISTER {name.trim_prefix("bay/")}")
      :publish(message) => seen.push(@describe(message))
      :pubrel(_) => {}
      other => panic("{client} was sent {other}")
    }
  }

  seen
}

// Returns what a new session is sent after its SUBACK.
fn Bench.newcomer_gets(edit self, filter: Str, qos: Qos = :exactly_once) -> List<Text> {
  @join("newcomer", is_clean: true)
  var seen = @ask("newcomer", filter, qos)
  expect seen.remove(0) == "SUBACK accepted"
  @leave("newcomer")
  seen
}

test "a late copy of a QoS 2 message replaces nothing, and doesn't become current" {
  var gateway = with_sleeper("bay/+")
  for text in ["temp=20*", "temp=21*"] { gateway.set(text) }
  gateway.wait(1s)
  late = gateway.request("temp=20*", :exactly_once, 1)
  expect gateway.send("controller", :publish(late)) == []
  expect gateway.sleeper_gets("node") == ["temp=21"]
  expect gateway.newcomer_gets("bay/temp") == ["temp=21*"]
}

test "a late copy of a refused message doesn't become current" {
  var gateway = with_clients(["controller", "node"])
  refused = with_retain_flag(bench.setpoint(7, :exactly_once, "20"))
  expect gateway.try_publish("controller", refused) == :invalid_topic_id
  expect gateway.register("controller", "bay/temp") == 1
  gateway.publish("controller", with_retain_flag(bench.setpoint(8, :exactly_once, "21")))

  expect gateway.send("controller", :publish(refused)) == []
  expect gateway.ask("node", "bay/temp") == ["SUBACK accepted", "temp=21*"]
}

test "each session gets the current setpoints once, in the order that they were accepted" {
  var gateway = with_clients(["controller"])
  gateway.set("temp=20*")
  gateway.set("vent=40*", :at_least_once)
  for text in ["temp=21*", "mist=on*", "mist=*"] { gateway.set(text) }
  gateway.restart()

  both: List<Text> = [
    "SUBACK accepted", "REGISTER vent", "vent=40* at 1", "REGISTER temp", "temp=21*",
  ]
  gateway.join("new", is_clean: each(true, false))
  expect gateway.ask("new", "bay/#") == both
  for filter in ["bay/#", "bay/temp"] { expect gateway.ask("new", filter) == ["SUBACK accepted"] }
  for filter in ["bay/#", "bay/temp"] { gateway.unsubscribe("new", filter) }
  if each(true, false) { gateway.restart() }
  expect gateway.ask("new", "bay/#") == ["SUBACK accepted"]

  gateway.leave("new")
  gateway.join("new", is_clean: true)
  expect gateway.ask("new", "bay/#") == both
}

test "a SUBSCRIBE whose setpoints won't all fit is refused" {
  var gateway = with_sleeper("bay/+")
  for i in 1..=501 { gateway.set("big/{i}=on*") }
  expect gateway.ask("node", "big/#") == ["SUBACK congestion"]
  gateway.set("big/1=*")
  expect gateway.ask("node", "big/#") == ["SUBACK accepted"]
  expect gateway.sleeper_gets("node") == List.filled_by(500, i => "big/{i + 2}=on*")
}

test "a full backlog takes a SUBSCRIBE's setpoints if they replace as many, and else is unchanged" {
  var gateway = with_sleeper("bay/+")
  gateway.set("temp=20*")
  gateway.set("temp=21*", :at_least_once)
  gateway.feed(498)
  gateway.unsubscribe("node", "bay/+")
  for text in ["vent=40*", "temp=22*"] { gateway.set(text) }

  expect gateway.ask("node", "bay/+", :at_least_once) == ["SUBACK congestion"]
  expect gateway.ask("node", "bay/vent") == ["SUBACK congestion"]
  expect gateway.state.subscriptions.count_under("node") == 0
  expect gateway.state.known_topics.count_under("node") == 0

  for _ in 0..2 { expect gateway.ask("node", "bay/+") == ["SUBACK accepted"] }
  expect gateway.sleeper_gets("node") == feeds(498) + ["vent=40*", "temp=22*"]
}

test "a SUBSCRIBE finds just the topics that its filter matches" {
  var gateway = with_clients(["controller"])
  for name in ["bay", "bay/", "bay/temp", "bay/temper", "bays/temp", "/temp", "$bay/temp"] {
    topic = packet.TopicRef.registered(gateway.register("controller", name))
    gateway.post("controller", :publish(Publish {
      topic,
      message_id: 0,
      qos: :at_most_once,
      payload: name.bytes,
      is_retained: true,
    }))
  }

  (filter, names) = each<(Text, List<Text>)>(
    ("bay", ["bay"]),
    ("bay/", ["bay/"]),
    ("bay/temp", ["bay/temp"]),
    ("bay/#", ["bay", "bay/", "bay/temp", "bay/temper"]),
    ("+/temp", ["bay/temp", "bays/temp", "/temp"]),
    ("/#", ["/temp"]),
    ("$bay/+", ["$bay/temp"]),
  )
  gateway.add_sleeper("node", "other", :exactly_once)
  _ = gateway.subscribe("node", filter, :exactly_once)
  expect gateway.backlog("node") == names
}

test "a short name has a current setpoint, which keeps its flag when it's sent again" {
  var gateway = with_clients(["controller"])
  request = with_retain_flag(on_t1(1, :at_least_once, "21"))
  gateway.publish("controller", request)

  gateway.join("node")
  expect gateway.send("node", :subscribe(4, :exactly_once, :short(t1)))
    == [:suback(:exactly_once, Ack { topic_id: 0, message_id: 4 }), :publish(request)]
  gateway.wait(5s)
  expect gateway.read("node") == [:publish(Publish { ..request, is_repeat: true })]
}

test "a setpoint that was published to a client isn't held again by its SUBSCRIBE" {
  var gateway = with_sleeper("bay/+")
  gateway.set("temp=20*", each(Qos.all))
  if each(true, false) { expect gateway.sleeper_gets("node").size == 1 }
  before = gateway.backlog("node")
  expect gateway.ask("node", "#") == ["SUBACK accepted"]
  expect gateway.backlog("node") == before
}

test "a setpoint whose REGISTER was refused hasn't been sent, but one whose PUBLISH was has" {
  var gateway = with_sleeper("bay/+")
  is_known = each(true, false)
  if is_known { _ = gateway.register("node", "bay/temp") }
  gateway.set("temp=20*")
  _ = gateway.send("node", :pingreq("node"))
  expect gateway.ask("node", "bay/#") == ["SUBACK accepted"]
  refusal = Ack { topic_id: 1, message_id: 1, outcome: :not_supported }
  expect gateway.send("node", if is_known { :puback(refusal) } else { :regack(refusal) })
    == [:pingresp]

  expect gateway.ask("node", "bay/temp") == ["SUBACK accepted"]
  expect gateway.sleeper_gets("node") == if is_known { [] } else { ["temp=20*"] }
}

test "a setpoint that made way in a lost node's backlog is held again by its SUBSCRIBE" {
  var gateway = with_sleeper("bay/+")
  gateway.set("temp=20*")
  gateway.wait(48h)
  gateway.join("controller")
  gateway.feed(500)
  _ = gateway.send("node", bench.connect("node"))
  expect gateway.sleeper_gets("node") == feeds(500)
  expect gateway.ask("node", "bay/temp") == ["SUBACK accepted", "temp=20*"]
}

test "a copy of a clean CONNECT doesn't make the gateway forget which setpoints it has sent" {
  var gateway = with_clients(["controller"])
  gateway.set("temp=20*")
  gateway.join("node", is_clean: true)
  expect gateway.ask("node", "bay/temp") == ["SUBACK accepted", "temp=20*"]
  gateway.unsubscribe("node", "bay/temp")

  expect gateway.send("node", bench.connect("node", is_clean: true)) == []
  expect gateway.ask("node", "bay/temp") == ["SUBACK accepted"]

  gateway.wait(30s)
  gateway.join("node", is_clean: true)
  expect gateway.ask("node", "bay/temp") == ["SUBACK accepted", "temp=20*"]
}
