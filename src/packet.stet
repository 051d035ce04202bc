// The MQTT-SN 1.2 wire format (section 5 of its specification). A datagram holds one packet.
must not panic

import cursor { Cursor }

const protocol_id: u8 = 1
const long_form: u8 = 1  // A first byte that says that the length is in the next two.

const will_flag: u8 = 0x08
const clean_flag: u8 = 0x04

table Kind   | code: u8 {
  connect    | 0x04
  connack    | 0x05
  register   | 0x0a
  regack     | 0x0b
  pingreq    | 0x16
  pingresp   | 0x17
  disconnect | 0x18
}

pub table ReturnCode | code: u8 {
  accepted           | 0
  congestion         | 1
  invalid_topic_id   | 2
  not_supported      | 3
}

pub data Connect {
  client: Text,
  keep_alive: u16,  // in seconds
  is_clean: Bool,
  has_will: Bool = false,
  protocol: u8 = protocol_id,
}

pub fn Connect.is_supported(self) -> Bool { @protocol == protocol_id and not @has_will }

// The body of a REGACK.
pub data Ack { topic_id: u16, message_id: u16, outcome: ReturnCode = :accepted }

pub type Packet =
  | connect(Connect)
  | connack(ReturnCode)
  | register(topic_id: u16, message_id: u16, name: Text)
  | regack(Ack)
  | pingreq(client: Text)  // The client's id is empty unless it's waking from sleep.
  | pingresp
  | disconnect(sleep_seconds: u16?)

// ## Reading

type Malformed {}

// Returns none for a datagram that's malformed, or is a kind of packet that the gateway leaves out.
pub fn decode(datagram: [u8]) -> Packet? {
  var input = cursor.new(datagram)
  read_packet(edit input) catch _ { return none }
}

fn read_packet(edit input: Cursor) -> Packet {
  size = input.remaining()
  first = input.u8()
  length = if first == long_form { Int(input.be16()) } else { Int(first) }
  if length != size { fail Malformed {} }

  code = input.u8()
  kind = Kind.all.first_where(each => each.code == code) else fail Malformed {}
  packet = read_body(edit input, kind)
  if not input.is_at_end() { fail Malformed {} }
  packet
}

fn read_body(edit input: Cursor, kind: Kind) -> Packet {
  match kind {
    :connect => {
      (flags, protocol, keep_alive) = (input.u8(), input.u8(), input.be16())
      :connect(Connect {
        client: read_text(edit input),
        keep_alive,
        is_clean: (flags & clean_flag) != 0,
        has_will: (flags & will_flag) != 0,
        protocol,
      })
    }
    :connack => :connack(read_return_code(edit input))
    :register => :register(input.be16(), input.be16(), read_text(edit input))
    :regack => :regack(read_ack(edit input))
    :pingreq => :pingreq(read_text(edit input))
    :pingresp => :pingresp
    :disconnect => :disconnect(if input.is_at_end() { none } else { input.be16() })
  }
}

fn read_ack(edit input: Cursor) -> Ack {
  Ack { topic_id: input.be16(), message_id: input.be16(), outcome: read_return_code(edit input) }
}

fn read_return_code(edit input: Cursor) -> ReturnCode {
  code = input.u8()
  ReturnCode.all.first_where(each => each.code == code) else fail Malformed {}
}

// A text runs to the end of its packet.
fn read_text(edit input: Cursor) -> Text {
  input.bytes(input.remaining()).utf8() else fail Malformed {}
}

// ## Writing

// Returns none if the packet is longer than the format allows.
pub fn encode(packet: Packet) -> List<u8>? {
  (kind, body) = kind_and_body(packet)
  if u8.of(body.size + 2) is some(length) { return concat([[length, kind.code], body]) }
  length = try u16.of(body.size + 4)
  concat([[long_form], length.be_bytes(), [kind.code], body])
}

fn kind_and_body(packet: Packet) -> (Kind, List<u8>) {
  match packet {
    :connect(request) => {
      flags = flag(clean_flag, request.is_clean) | flag(will_flag, request.has_will)
      (:connect, concat([[flags, request.protocol], request.keep_alive.be_bytes(), request.client]))
    }
    :connack(outcome) => (:connack, [outcome.code])
    :register(topic_id, message_id, name) => {
      (:register, concat([topic_id.be_bytes(), message_id.be_bytes(), name]))
    }
    :regack(ack) => (:regack, ack_bytes(ack))
    :pingreq(client) => (:pingreq, copy client.bytes)
    :pingresp => (:pingresp, [])
    :disconnect(none) => (:disconnect, [])
    :disconnect(some(seconds)) => (:disconnect, concat([seconds.be_bytes()]))
  }
}

fn ack_bytes(ack: Ack) -> List<u8> {
  concat([ack.topic_id.be_bytes(), ack.message_id.be_bytes(), [ack.outcome.code]])
}

fn flag(bit: u8, is_set: Bool) -> u8 {
  if is_set { bit } else { 0 }
}
