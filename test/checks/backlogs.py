"""The most clients, subscriptions and waiting messages that the gateway allows."""
import random, tempfile

from .client import *
from .gateway import running, stopwatch
from .nodes import Message, put_to_sleep, wake


def send_noise():
    rng, stranger = random.Random(1), Client()
    stranger.socket.send(b"")
    stranger.send((PUBLISH, bytes(65503)))  # the largest datagram that UDP carries
    for _ in range(100):
        body = rng.randbytes(rng.randrange(1, 9))
        stranger.socket.send(bytes([len(body) + 1, body[0] % 32]) + body[1:])


def check_crowd():
    """Thousands of strangers don't make the gateway forget how to reach a subscriber."""
    subscriber, publisher = Client(), Client()
    subscriber.connect(b"subscriber", CLEAN)
    publisher.connect(b"publisher", CLEAN)
    subscriber.subscribe(QOS_0 | SHORT_NAME, b"t1")
    for _ in range(6000):
        assert Client().ask(pingreq()) == disconnect()
    message = publish(QOS_0, b"t1", 0, b"21")
    publisher.send(message)
    assert subscriber.receive() == message
    for client in [subscriber, publisher]:
        client.disconnect()


def publish_largest(messages):
    controller = Client()
    controller.connect(b"controller")
    assert return_code(controller.ask(register(LONGEST_TOPIC)), REGACK) == ACCEPTED  # Its id is 1.
    for first in range(1, messages + 1, BURST):
        burst = range(first, first + BURST)
        for number in burst:
            controller.send(publish(QOS_2, 1, number, largest_payload(number)))
        for number in burst:
            assert controller.receive() == pubrec(number)
        for number in burst:
            assert controller.ask(pubrel(number)) == pubcomp(number)
    if messages == 500:
        assert controller.ask(publish(QOS_2, 1, 501, b"")) == puback(1, 501, CONGESTION)


def check_backlogs(node_count, messages, filters):
    """Each sleeper is held the largest messages, which it collects after the gateway is killed."""
    report = stopwatch(f"{node_count} nodes, {messages} messages")
    nodes = [b"node-%d" % i for i in range(node_count)]
    with tempfile.TemporaryDirectory() as folder:
        with running(folder):
            send_noise()
            check_crowd()
            put_to_sleep(nodes, [b"bay/+"] + [b"bay/+/%d" % i for i in range(filters - 1)])
            report("asleep")
            publish_largest(messages)
            report("published")

        with running(folder) as gateway:
            report("restarted")
            expected = [Message(QOS_2, 1, largest_payload(1), LONGEST_TOPIC)]
            expected += [Message(QOS_2, 1, largest_payload(n)) for n in range(2, messages + 1)]
            for name in [nodes[0], nodes[-1]]:
                node = Client()
                assert wake(node, name) == expected
                assert wake(node, name) == []
            report("two nodes served")

            gateway.terminate()
            assert gateway.wait(60) == 0
