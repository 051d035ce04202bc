// The bytes in these tests are written out from the protocol's specification.
fn expect_format(packet: Packet, bytes: List<u8>) {
  expect encode(packet) == bytes
  expect decode(bytes) == packet
}

test "the packets for connecting have the protocol's bytes" {
  request = Connect { client: "n1", keep_alive: 300, is_clean: true }
  expect_format(:connect(request), [8, 0x04, 0x04, 1, 1, 44, 'n', '1'])
  expect_format(:connack(:not_supported), [3, 0x05, 3])
  expect_format(:pingreq(""), [2, 0x16])
  expect_format(:pingreq("n1"), [4, 0x16, 'n', '1'])
  expect_format(:pingresp, [2, 0x17])
  expect_format(:disconnect(none), [2, 0x18])
  expect_format(:disconnect(3_600), [4, 0x18, 0x0e, 0x10])
}

test "the packets for registering have the protocol's bytes" {
  expect_format(:register(0, 258, "a/b"), [9, 0x0a, 0, 0, 1, 2, 'a', '/', 'b'])
  expect_format(:regack(Ack { topic_id: 7, message_id: 258 }), [7, 0x0b, 0, 7, 1, 2, 0])
}

test "the packets for subscribing have the protocol's bytes" {
  expect_format(:subscribe(9, :exactly_once, :filter("a/#")), [8, 0x12, 0x40, 0, 9, 'a', '/', '#'])
  expect_format(:subscribe(9, :at_most_once, :predefined(3)), [7, 0x12, 0x01, 0, 9, 0, 3])
  ack = Ack { topic_id: 7, message_id: 9 }
  expect_format(:suback(:at_least_once, ack), [8, 0x13, 0x20, 0, 7, 0, 9, 0])
  expect_format(:unsubscribe(9, :short(['t', '1'])), [7, 0x14, 0x02, 0, 9, 't', '1'])
  expect_format(:unsuback(9), [4, 0x15, 0, 9])
}

test "the packets for publishing have the protocol's bytes" {
  message = Publish { topic: :registered(7), message_id: 9, qos: :exactly_once, payload: ['x'] }
  expect_format(:publish(message), [8, 0x0c, 0x40, 0, 7, 0, 9, 'x'])
  repeat = Publish { ..message, topic: :short(['t', '1']), is_repeat: true }
  expect_format(:publish(repeat), [8, 0x0c, 0xc2, 't', '1', 0, 9, 'x'])
  retained = Publish { ..message, is_retained: true }
  expect_format(:publish(retained), [8, 0x0c, 0x50, 0, 7, 0, 9, 'x'])
  expect_format(message.puback(:congestion), [7, 0x0d, 0, 7, 0, 9, 1])
  expect_format(:pubcomp(9), [4, 0x0e, 0, 9])
  expect_format(:pubrec(9), [4, 0x0f, 0, 9])
  expect_format(:pubrel(9), [4, 0x10, 0, 9])
}

test "QoS -1 is left out" { expect decode([7, 0x0c, 0x62, 't', '1', 0, 0]) is none }

test "a packet of over 255 bytes has a three-byte length, and any packet may" {
  expect_format(:pingreq("a".repeat(253)), concat([[255, 0x16], "a".repeat(253)]))
  expect_format(:pingreq("a".repeat(254)), concat([[1, 1, 2, 0x16], "a".repeat(254)]))
  expect decode([1, 0, 4, 0x17]) == :pingresp
  expect encode(:pingreq("a".repeat(65_532))) is none
}

test "a malformed datagram isn't a packet" {
  expect decode([]) is none
  expect decode([2]) is none
  expect decode([3, 0x17]) is none
  expect decode([2, 0x17, 0]) is none
  expect decode([3, 0x18, 5]) is none
  expect decode([3, 0x16, 0xff]) is none
  expect decode([2, 0xfe]) is none
}

test "every packet reads back as it was written" (packet: Packet) {
  if encode(packet) is some(bytes) { expect decode(bytes) == packet }
}
