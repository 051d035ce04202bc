"""MQTT-SN packets, written from the protocol's specification. They share no code with the gateway.

A packet is its kind and its body. A topic is given by its id, or by the bytes of a short name.
"""
import struct

CONNECT, CONNACK, REGISTER, REGACK = 0x04, 0x05, 0x0A, 0x0B
PUBLISH, PUBACK, PUBCOMP, PUBREC, PUBREL = 0x0C, 0x0D, 0x0E, 0x0F, 0x10
SUBSCRIBE, SUBACK, UNSUBSCRIBE, UNSUBACK = 0x12, 0x13, 0x14, 0x15
PINGREQ, PINGRESP, DISCONNECT = 0x16, 0x17, 0x18

# Flags
QOS_0, QOS_1, QOS_2 = 0x00, 0x20, 0x40
DUP, RETAIN, CLEAN, SHORT_NAME = 0x80, 0x10, 0x04, 0x02

# Return codes
ACCEPTED, CONGESTION, INVALID_TOPIC_ID = 0, 1, 2

PROTOCOL_ID = 1
LONG_FORM = 1  # A first byte that says that the length is in the next two.


def u16(number):
    return struct.pack(">H", number)


def encode(packet):
    kind, body = packet
    length = bytes([len(body) + 2]) if len(body) < 254 else bytes([LONG_FORM]) + u16(len(body) + 4)
    return length + bytes([kind]) + body


def decode(datagram):
    rest = datagram[3:] if datagram[0] == LONG_FORM else datagram[1:]
    return rest[0], rest[1:]


def return_code(packet, kind):
    """That of a packet which has to be this kind of acknowledgment."""
    assert packet[0] == kind, packet
    return packet[1][-1]


def topic_bytes(topic):
    return topic if isinstance(topic, bytes) else u16(topic)


def connect(name, flags=0, keep_alive=3600):
    return CONNECT, bytes([flags, PROTOCOL_ID]) + u16(keep_alive) + name


def connack(code):
    return CONNACK, bytes([code])


def register(name):
    return REGISTER, u16(0) + u16(1) + name


def publish(flags, topic, message_id, payload):
    form = SHORT_NAME if isinstance(topic, bytes) else 0
    return PUBLISH, bytes([flags | form]) + topic_bytes(topic) + u16(message_id) + payload


def puback(topic, message_id, code):
    return PUBACK, topic_bytes(topic) + u16(message_id) + bytes([code])


def pubrec(message_id):
    return PUBREC, u16(message_id)


def pubrel(message_id):
    return PUBREL, u16(message_id)


def pubcomp(message_id):
    return PUBCOMP, u16(message_id)


def subscribe(flags, pattern, message_id=1):
    return SUBSCRIBE, bytes([flags]) + u16(message_id) + pattern


def unsubscribe(flags, pattern, message_id=1):
    return UNSUBSCRIBE, bytes([flags]) + u16(message_id) + pattern


def pingreq(name=b""):
    return PINGREQ, name


def pingresp():
    return PINGRESP, b""


def disconnect(sleep_seconds=None):
    return DISCONNECT, b"" if sleep_seconds is None else u16(sleep_seconds)
