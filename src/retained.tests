import ./bench { Bench }
import ./packet { Packet, Publish, ReturnCode }

// A gateway with a controller, and a sleeper N that has subscribed to bay/+.
fn with_sleeper() -> Bench {
  var gateway = with_controller()
  gateway.add_sleeper("N", "bay/+", :exactly_once)
  gateway
}

fn with_controller() -> Bench {
  var gateway = Bench {}
  gateway.join("controller")
  gateway
}

fn Bench.add_sleeper(edit self, client: Str, filter: Str, qos: Qos) {
  @join(client)
  _ = @subscribe(client, filter, qos)
  @sleep(client, 0xffff)
}

// Reads a message as the ticket writes it. "temp=20*" is a retained 20 on bay/temp, and a name that
// has a slash is taken as it is.
fn Bench.request(edit self, text: Str, qos: Qos, message_id: u16) -> Publish {
  (name, some(value)) = text.cut('=') else panic("{text} has no value")
  id = @register("controller", if name.has('/') { name } else { "bay/{name}" })
  payload = value.trim_suffix("*").bytes
  Publish { topic: :registered(id), message_id, qos, payload, is_retained: value.ends_with("*") }
}

// Has the controller publish a message and finish the exchange. Its id is one that won't be taken
// for a late copy's.
fn Bench.try_publish(edit self, text: Str, qos: Qos = :exactly_once) -> ReturnCode {
  message_id = u16(@state.released.size() + 1)
  request = @request(text, qos, message_id)
  replies = @send("controller", :publish(request))
  if replies[..] is [:puback(ack)] { return ack.outcome }
  if qos is :at_most_once {
    expect replies == []
  } else {
    expect replies == [:pubrec(message_id)]
    expect @send("controller", :pubrel(message_id)) == [:pubcomp(message_id)]
  }

  :accepted
}

fn Bench.publish(edit self, text: Str, qos: Qos = :exactly_once) {
  expect @try_publish(text, qos) == :accepted
}

fn Bench.current(self, topic: TopicName) -> Text? {
  (try @state.setpoints.get(topic)).payload.utf8_lossy()
}

// ## Storing

test "the last retained message is current, at any QoS and with no subscriber, until an empty one" {
  var gateway = with_controller()
  qos = each(Qos.all)
  for text in ["temp=20*", "vent=40*"] { gateway.publish(text) }
  for text in ["temp=21*", "temp=19", "temp="] { gateway.publish(text, qos) }
  expect gateway.current("bay/temp") == "21"

  gateway.publish("temp=*", qos)
  expect gateway.current("bay/temp") is none and gateway.current("bay/vent") == "40"
}

test "a refused message or a QoS 2 repeat doesn't become current" {
  var gateway = with_sleeper()
  first = gateway.request("temp=20*", :exactly_once, 7)
  expect gateway.send("controller", :publish(first)) == [:pubrec(7)]
  gateway.publish("temp=21*")

  expect gateway.send("controller", :publish(first)) == [:pubrec(7)]
  expect gateway.try_publish("temp={"9".repeat(513)}*", each(Qos.all)) == :not_supported
  expect gateway.current("bay/temp") == "21"
}
