"""A gateway that runs out of memory."""
import itertools, tempfile

from .client import *
from .gateway import running
from .nodes import put_to_sleep, wake_crowd


def publish_until_refused(grower, burst):
    """Returns the payloads that were acknowledged. The topic's id is 1."""
    accepted = []
    for first in range(1, 501, burst):
        numbers = range(first, first + burst)
        for number in numbers:
            grower.send(publish(QOS_1, 1, number, largest_payload(number)))
        for number in numbers:
            reply = grower.receive()
            if reply == puback(1, number, ACCEPTED):
                accepted.append(largest_payload(number))
            else:
                assert reply == puback(1, number, CONGESTION)
        if len(accepted) < numbers[-1]:
            return accepted
    assert False, "memory didn't run out"


def expect_backlogs(nodes, payloads):
    for messages in wake_crowd(nodes):
        assert [message.payload for message in messages] == payloads


def check_full_memory(memory):
    """The controller is told when memory is full, and the nodes make room by collecting."""
    nodes = [b"node-%d" % i for i in range(1999)]
    with tempfile.TemporaryDirectory() as folder, running(folder, memory=memory):
        put_to_sleep(nodes, [b"#"])
        grower = Client()
        grower.connect(b"grower")
        register_all(grower, [LONGEST_TOPIC])
        accepted = publish_until_refused(grower, burst=1)
        print(f"{memory} held {len(accepted)} messages for each node")
        assert len(accepted) >= 10
        expect_backlogs(nodes, accepted)
        assert grower.ask(publish(QOS_1, 1, 1, largest_payload(1))) == puback(1, 1, ACCEPTED)


SERIALS = itertools.count()


def hoard_names():
    client = Client()
    client.connect(b"hoarder")
    pour(client, (register(long_name(n)) for n in range(60000)))


def hoard_subscriptions():
    client = Client()
    for i in range(900):
        client.connect(b"hoarder-%d" % i)
        pour(client, (subscribe(QOS_2, b"%0253d/#" % n) for n in range(64)))


def hoard_setpoints():
    for _ in range(200):
        client = put_to_sleep([b"hoarder-%d" % next(SERIALS)])
        assert client.ask(subscribe(QOS_2, b"$/+"))[0] == SUBACK


def hoard_at_qos_0():
    client = Client()
    client.connect(b"hoarder")
    pour(client, (publish(QOS_0, b"$0", 0, largest_payload(n)) for n in range(400)))


def hoard_refusals():
    client = Client()
    client.connect(b"hoarder")
    pour(client, (publish(QOS_2, 0, 1, b"%d" % n) for n in range(200_000)))


def hoard_requests():
    client = Client()
    client.connect(b"hoarder")
    pour(client, (unsubscribe(0, long_name(n)) for n in range(60000)))


HOARDS = [
    hoard_names, hoard_subscriptions, hoard_setpoints, hoard_at_qos_0, hoard_refusals,
    hoard_requests,
]


def check_hoarding(hoard):
    """Whatever a full gateway is asked to keep, it can still save, and each node can collect."""
    nodes = [b"node-%d" % i for i in range(200)]
    with tempfile.TemporaryDirectory() as folder, tempfile.TemporaryFile() as log:
        with running(folder, log, "64M"):
            put_to_sleep(nodes, [b"#"])
            grower = Client()
            grower.connect(b"grower")
            register_all(grower, [LONGEST_TOPIC] + [b"$/%d" % n for n in range(500)])
            retain_all(grower, range(2, 502), largest_payload(1))
            put_to_sleep([b"sleeper-%d" % i for i in range(200)], [b"$0"], QOS_0 | SHORT_NAME)
            accepted = publish_until_refused(grower, BURST)
            hoard()
            expect_backlogs(nodes[:10], accepted)
            hoard()

        with running(folder, log, "64M"):
            expect_backlogs(nodes[10:], accepted)

        log.seek(0)
        assert b"couldn't save" not in log.read(), hoard.__name__
