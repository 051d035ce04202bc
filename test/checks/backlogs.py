"""The most clients, subscriptions and waiting messages that the gateway allows."""
import random, tempfile

from .client import *
from .gateway import running, stopwatch
from .nodes import Message, put_to_sleep, wake


def send_noise():
    rng, stranger = random.Random(1), Client()
    stranger.socket.send(b"")
    stranger.socket.send(b"\x01" + u16(65507) + bytes([PUBLISH]) + bytes(65503))
    for _ in range(100):
        body = rng.randbytes(rng.randrange(1, 9))
        stranger.socket.send(bytes([len(body) + 1, body[0] % 32]) + body[1:])


def check_crowd():
    """Thousands of strangers don't make the gateway forget how to reach a subscriber."""
    subscriber, publisher = Client(), Client()
    subscriber.ask(CONNECT, b"\x04\x01" + u16(3600) + b"subscriber")
    publisher.ask(CONNECT, b"\x04\x01" + u16(3600) + b"publisher")
    assert subscriber.ask(SUBSCRIBE, b"\x02" + u16(1) + b"t1")[0] == SUBACK
    for _ in range(6000):
        assert Client().ask(PINGREQ, b"") == (DISCONNECT, b"")
    message = b"\x02t1" + u16(0) + b"21"
    publisher.send(PUBLISH, message)
    assert subscriber.receive() == (PUBLISH, message)
    for client in [subscriber, publisher]:
        assert client.ask(DISCONNECT, b"") == (DISCONNECT, b"")


def publish(messages):
    controller = Client()
    controller.connect(b"controller")
    kind, body = controller.ask(REGISTER, u16(0) + u16(1) + LONGEST_TOPIC)
    assert kind == REGACK and body[-1] == 0
    topic = body[:2]
    for first in range(1, messages + 1, BURST):
        burst = range(first, first + BURST)
        for number in burst:
            controller.send(PUBLISH, QOS_2 + topic + u16(number) + largest_payload(number))
        for number in burst:
            assert controller.receive() == (PUBREC, u16(number))
        for number in burst:
            assert controller.ask(PUBREL, u16(number)) == (PUBCOMP, u16(number))
    if messages == 500:
        congestion = (PUBACK, topic + u16(501) + b"\x01")
        assert controller.ask(PUBLISH, QOS_2 + topic + u16(501)) == congestion


def check_backlogs(node_count, messages, filters):
    """Each sleeper is held the largest messages, which it collects after the gateway is killed."""
    report = stopwatch(f"{node_count} nodes, {messages} messages")
    nodes = [b"node-%d" % i for i in range(node_count)]
    with tempfile.TemporaryDirectory() as folder:
        with running(folder):
            send_noise()
            check_crowd()
            put_to_sleep(nodes, [b"bay/+"] + [b"bay/+/%d" % i for i in range(filters - 1)])
            report("asleep")
            publish(messages)
            report("published")

        with running(folder) as gateway:
            report("restarted")
            expected = [Message(QOS_2, u16(1), largest_payload(1), LONGEST_TOPIC)]
            expected += [Message(QOS_2, u16(1), largest_payload(n)) for n in range(2, messages + 1)]
            for name in [nodes[0], nodes[-1]]:
                node = Client()
                assert wake(node, name) == expected
                assert wake(node, name) == []
            report("two nodes served")

            gateway.terminate()
            assert gateway.wait(60) == 0
