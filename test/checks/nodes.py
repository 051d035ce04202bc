"""Plays nodes that go to sleep, and wake to collect their messages."""
import collections, select

from .client import *

# The name is the one in the REGISTER that came just before the PUBLISH, if there was one.
Message = collections.namedtuple("Message", "flags topic_id payload name", defaults=[None])


def put_to_sleep(names, filters=(), flags=QOS_2):
    """Each node subscribes to these filters, and sleeps. Returns the socket that they all used."""
    radio = Client()  # A sleeper is known by its id, so they can share it.
    for name in names:
        radio.connect(name)
        for each in filters:
            radio.subscribe(flags, each)
        radio.disconnect(sleep_seconds=3600)
    return radio


def wake(radio, name):
    """Returns the messages that were held for a node. It's too quick to be sent a retry."""
    [packets] = play_wakes([radio], [name])
    return messages_in(packets)


def wake_crowd(names):
    """Wakes the nodes 64 at a time, and yields each one's messages."""
    for packets in play_wakes([Client() for _ in range(64)], names):
        yield messages_in(without_retries(packets))


def play_wakes(radios, names):
    """Each node pings, and answers all that it's sent. Yields what came before each PINGRESP."""
    waiting, awake = list(names), {}

    def wake_next(radio):
        if waiting:
            awake[radio.socket] = (radio, [])
            radio.send(pingreq(waiting.pop()))

    for radio in radios:
        wake_next(radio)
    while awake:
        ready = select.select(list(awake), [], [], 30)[0]
        assert ready, "the nodes got no answer"
        for each in ready:
            radio, packets = awake[each]
            packet = radio.receive()
            if packet == pingresp():
                del awake[each]
                wake_next(radio)
                yield packets
            else:
                packets.append(packet)
                radio.send(response_to(*packet))


def response_to(kind, body):
    if kind == REGISTER:
        return REGACK, body[:4] + bytes([ACCEPTED])
    if kind == PUBREL:
        return PUBCOMP, body
    assert kind == PUBLISH
    return (PUBREC, body[3:5]) if body[0] & QOS_2 else (PUBACK, body[1:5] + bytes([ACCEPTED]))


def without_retries(packets):
    return [each for i, each in enumerate(packets) if i == 0 or each != as_retry(*packets[i - 1])]


def as_retry(kind, body):
    return kind, bytes([body[0] | DUP]) + body[1:] if kind == PUBLISH else body


def messages_in(packets):
    """Each is a PUBLISH, which may follow a REGISTER, and at QoS 2 is followed by its PUBREL."""
    messages, packets = [], iter(packets)
    for kind, body in packets:
        name = None
        if kind == REGISTER:
            name = body[4:]
            kind, body = next(packets, pingresp())
        assert kind == PUBLISH
        if body[0] & QOS_2:
            assert next(packets, None) == (PUBREL, body[3:5])
        messages.append(Message(body[0], int.from_bytes(body[1:3], "big"), body[5:], name))
    return messages
