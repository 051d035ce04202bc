// The MQTT-SN 1.2 wire format (section 5 of its specification). A datagram holds one packet.
must not panic

import cursor { Cursor }

const protocol_id: u8 = 1
const long_form: u8 = 1  // A first byte that says that the length is in the next two.

const repeat_flag: u8 = 0x80  // DUP
const retain_flag: u8 = 0x10
const will_flag: u8 = 0x08
const clean_flag: u8 = 0x04
const qos_mask: u8 = 0x60

// The lowest two flags say how a packet gives its topic.
const topic_form_mask: u8 = 0x03
const normal_form: u8 = 0
const predefined_form: u8 = 1
const short_form: u8 = 2

table Kind    | code: u8 {
  connect     | 0x04
  connack     | 0x05
  register    | 0x0a
  regack      | 0x0b
  publish     | 0x0c
  puback      | 0x0d
  pubcomp     | 0x0e
  pubrec      | 0x0f
  pubrel      | 0x10
  subscribe   | 0x12
  suback      | 0x13
  unsubscribe | 0x14
  unsuback    | 0x15
  pingreq     | 0x16
  pingresp    | 0x17
  disconnect  | 0x18
}

pub table ReturnCode | code: u8 {
  accepted           | 0
  congestion         | 1
  invalid_topic_id   | 2
  not_supported      | 3
}

pub table Qos   | flags: u8 {
  at_most_once  | 0x00
  at_least_once | 0x20
  exactly_once  | 0x40
}

pub fn Qos.lower(self, other: Qos) -> Qos {
  if Int(self) < Int(other) { self } else { other }
}

pub fn Qos.higher(self, other: Qos) -> Qos {
  if Int(self) > Int(other) { self } else { other }
}

// What a client subscribes to. A short name is one of exactly two bytes, which needs no id.
pub type Selector = filter(Text) | predefined(u16) | short([u8; 2])

pub data Connect {
  client: Text,
  keep_alive: u16,  // in seconds
  is_clean: Bool,
  has_will: Bool = false,
  protocol: u8 = protocol_id,
}

pub fn Connect.is_supported(self) -> Bool { @protocol == protocol_id and not @has_will }

// The body of a REGACK or a PUBACK, and most of a SUBACK.
pub data Ack { topic_id: u16, message_id: u16, outcome: ReturnCode = :accepted }

pub type TopicRef = registered(u16) | predefined(u16) | short([u8; 2])

// The two bytes that stand for the topic, which a PUBACK repeats.
pub fn TopicRef.number(self) -> u16 {
  match self {
    :registered(id) | :predefined(id) => id
    :short(name) => u16(name[0]) * 256 + name[1]
  }
}

pub data Publish {
  topic: TopicRef,
  message_id: u16,
  qos: Qos,
  payload: List<u8>,
  is_repeat: Bool = false,
  is_retained: Bool = false,
}

pub fn Publish.puback(self, outcome: ReturnCode) -> Packet {
  :puback(Ack { topic_id: @topic.number(), message_id: @message_id, outcome })
}

pub type Packet =
  | connect(Connect)
  | connack(ReturnCode)
  | register(topic_id: u16, message_id: u16, name: Text)
  | regack(Ack)
  | publish(Publish)
  | puback(Ack)
  | pubrec(message_id: u16)
  | pubrel(message_id: u16)
  | pubcomp(message_id: u16)
  | subscribe(message_id: u16, qos: Qos, selector: Selector)
  | suback(granted: Qos, ack: Ack)
  | unsubscribe(message_id: u16, selector: Selector)
  | unsuback(message_id: u16)
  | pingreq(client: Text)  // The client's id is empty unless it's waking from sleep.
  | pingresp
  | disconnect(sleep_seconds: u16?)

// ## Reading

type Malformed {}

// Returns none for a datagram that's malformed, or is a kind of packet that the gateway leaves out.
pub fn decode(datagram: [u8]) -> Packet? {
  var input = cursor.new(datagram)
  read_packet(edit input) catch _ { return none }
}

fn read_packet(edit input: Cursor) -> Packet {
  size = input.remaining()
  first = input.u8()
  length = if first == long_form { Int(input.be16()) } else { Int(first) }
  if length != size { fail Malformed {} }

  code = input.u8()
  kind = Kind.all.first_where(each => each.code == code) else fail Malformed {}
  packet = read_body(edit input, kind)
  if not input.is_at_end() { fail Malformed {} }
  packet
}

fn read_body(edit input: Cursor, kind: Kind) -> Packet {
  match kind {
    :connect => {
      (flags, protocol, keep_alive) = (input.u8(), input.u8(), input.be16())
      :connect(Connect {
        client: read_text(edit input),
        keep_alive,
        is_clean: (flags & clean_flag) != 0,
        has_will: (flags & will_flag) != 0,
        protocol,
      })
    }
    :connack => :connack(read_return_code(edit input))
    :register => :register(input.be16(), input.be16(), read_text(edit input))
    :regack => :regack(read_ack(edit input))
    :publish => {
      flags = input.u8()
      :publish(Publish {
        topic: read_topic(edit input, flags),
        message_id: input.be16(),
        qos: qos_in(flags),
        payload: input.bytes(input.remaining()),
        is_repeat: (flags & repeat_flag) != 0,
        is_retained: (flags & retain_flag) != 0,
      })
    }
    :puback => :puback(read_ack(edit input))
    :pubrec => :pubrec(input.be16())
    :pubrel => :pubrel(input.be16())
    :pubcomp => :pubcomp(input.be16())
    :subscribe => {
      flags = input.u8()
      :subscribe(input.be16(), qos_in(flags), read_selector(edit input, flags))
    }
    :suback => :suback(qos_in(input.u8()), read_ack(edit input))
    :unsubscribe => {
      flags = input.u8()
      :unsubscribe(input.be16(), read_selector(edit input, flags))
    }
    :unsuback => :unsuback(input.be16())
    :pingreq => :pingreq(read_text(edit input))
    :pingresp => :pingresp
    :disconnect => :disconnect(if input.is_at_end() { none } else { input.be16() })
  }
}

// The fourth level, QoS -1, is left out.
fn qos_in(flags: u8) -> Qos {
  Qos.all.first_where(each => each.flags == (flags & qos_mask)) else fail Malformed {}
}

fn read_topic(edit input: Cursor, flags: u8) -> TopicRef {
  match flags & topic_form_mask {
    packet.normal_form => :registered(input.be16())
    packet.predefined_form => :predefined(input.be16())
    packet.short_form => :short([input.u8(), input.u8()])
    else => fail Malformed {}
  }
}

fn read_selector(edit input: Cursor, flags: u8) -> Selector {
  match flags & topic_form_mask {
    packet.normal_form => :filter(read_text(edit input))
    packet.predefined_form => :predefined(input.be16())
    packet.short_form => :short([input.u8(), input.u8()])
    else => fail Malformed {}
  }
}

fn read_ack(edit input: Cursor) -> Ack {
  Ack { topic_id: input.be16(), message_id: input.be16(), outcome: read_return_code(edit input) }
}

fn read_return_code(edit input: Cursor) -> ReturnCode {
  code = input.u8()
  ReturnCode.all.first_where(each => each.code == code) else fail Malformed {}
}

// A text runs to the end of its packet.
fn read_text(edit input: Cursor) -> Text {
  input.bytes(input.remaining()).utf8() else fail Malformed {}
}

// ## Writing

// Returns none if the packet is longer than the format allows.
pub fn encode(packet: Packet) -> List<u8>? {
  (kind, body) = kind_and_body(packet)
  if u8.of(body.size + 2) is some(length) { return concat([[length, kind.code], body]) }
  length = try u16.of(body.size + 4)
  concat([[long_form], length.be_bytes(), [kind.code], body])
}

fn kind_and_body(packet: Packet) -> (Kind, List<u8>) {
  match packet {
    :connect(request) => {
      flags = flag(clean_flag, request.is_clean) | flag(will_flag, request.has_will)
      (:connect, concat([[flags, request.protocol], request.keep_alive.be_bytes(), request.client]))
    }
    :connack(outcome) => (:connack, [outcome.code])
    :register(topic_id, message_id, name) => {
      (:register, concat([topic_id.be_bytes(), message_id.be_bytes(), name]))
    }
    :regack(ack) => (:regack, ack_bytes(ack))
    :publish(message) => (:publish, publish_bytes(message))
    :puback(ack) => (:puback, ack_bytes(ack))
    :pubrec(message_id) => (:pubrec, concat([message_id.be_bytes()]))
    :pubrel(message_id) => (:pubrel, concat([message_id.be_bytes()]))
    :pubcomp(message_id) => (:pubcomp, concat([message_id.be_bytes()]))
    :subscribe(message_id, qos, selector) => {
      (:subscribe, selection_bytes(qos.flags, message_id, selector))
    }
    :suback(granted, ack) => (:suback, concat([[granted.flags], ack_bytes(ack)]))
    :unsubscribe(message_id, selector) => (:unsubscribe, selection_bytes(0, message_id, selector))
    :unsuback(message_id) => (:unsuback, concat([message_id.be_bytes()]))
    :pingreq(client) => (:pingreq, copy client.bytes)
    :pingresp => (:pingresp, [])
    :disconnect(none) => (:disconnect, [])
    :disconnect(some(seconds)) => (:disconnect, concat([seconds.be_bytes()]))
  }
}

fn publish_bytes(message: Publish) -> List<u8> {
  form = match message.topic {
    :registered(_) => normal_form
    :predefined(_) => predefined_form
    :short(_) => short_form
  }

  flags = flag(repeat_flag, message.is_repeat) | flag(retain_flag, message.is_retained)
  concat([
    [flags | message.qos.flags | form],
    message.topic.number().be_bytes(),
    message.message_id.be_bytes(),
    message.payload,
  ])
}

fn selection_bytes(flags: u8, message_id: u16, selector: Selector) -> List<u8> {
  match selector {
    :filter(text) => concat([[flags | normal_form], message_id.be_bytes(), text])
    :predefined(id) => concat([[flags | predefined_form], message_id.be_bytes(), id.be_bytes()])
    :short(name) => concat([[flags | short_form], message_id.be_bytes(), name])
  }
}

fn ack_bytes(ack: Ack) -> List<u8> {
  concat([ack.topic_id.be_bytes(), ack.message_id.be_bytes(), [ack.outcome.code]])
}

fn flag(bit: u8, is_set: Bool) -> u8 {
  if is_set { bit } else { 0 }
}
