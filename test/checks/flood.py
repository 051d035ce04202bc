"""QoS 2 messages as fast as the gateway will take them, and all the timed work that they leave."""
import signal, tempfile, time

from .client import *
from .gateway import running


def exchanges(count):
    for number in range(count):
        message_id = number % 60000 + 1
        yield publish(QOS_2, b"t1", message_id, b"%d" % number)
        yield pubrel(message_id)


def expect_service():
    """A new QoS 2 message is accepted, once the timers have had a minute to catch up."""
    time.sleep(60)
    client = Client()
    client.connect(b"c" * 23, CLEAN)
    assert client.ask(publish(QOS_2, b"t1", 1, b"after")) == pubrec(1)


def check_flood():
    with tempfile.TemporaryDirectory() as folder, running(folder):
        controller = Client()
        controller.connect(b"c" * 23)
        send_steadily(controller, exchanges(1_500_000))
        expect_service()


def check_pile_up(interruption):
    """However much clients leave for the timers or a restart to do at once, it gets done."""
    with tempfile.TemporaryDirectory() as folder:
        with running(folder) as gateway:
            hoarders = [Client() for _ in range(10)]
            for i, client in enumerate(hoarders):
                client.connect(b"h%022d" % i, CLEAN)
                register_all(client, (b"t%d" % n for n in range(65534)))

            # Every other client has as many unreleased messages as it may, and the longest id.
            radio, names = Client(), [b"n%022d" % i for i in range(1989)]
            ids = range(1, 257)
            for name in names:
                radio.connect(name)
                send_steadily(radio, (publish(QOS_2, b"t1", each, b"") for each in ids))

            # These go on until the last release, so the gateway never has a quiet moment.
            def releases():
                yield connect(b"c" * 23)
                yield from exchanges(1_500_000)
                for name in names:
                    yield connect(name)
                    yield from map(pubrel, ids)

            send_steadily(radio, releases())
            for client in hoarders:
                client.disconnect(sleep_seconds=10)
            if interruption == "freeze":
                gateway.send_signal(signal.SIGSTOP)
                time.sleep(31)
                gateway.send_signal(signal.SIGCONT)
                return expect_service()

        with running(folder):
            expect_service()
