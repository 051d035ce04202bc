"""QoS 2 messages as fast as the gateway will take them, and all the timed work that they leave."""
import signal, tempfile, time

from .client import *
from .gateway import running


def exchanges(count):
    for number in range(count):
        message_id = u16(number % 60000 + 1)
        yield PUBLISH, b"\x42t1" + message_id + b"%d" % number
        yield PUBREL, message_id


def expect_service():
    """A new QoS 2 message is accepted, once the timers have had a minute to catch up."""
    time.sleep(60)
    client = Client()
    assert client.ask(CONNECT, b"\x04\x01" + u16(3600) + b"c" * 23) == (CONNACK, b"\x00")
    assert client.ask(PUBLISH, b"\x42t1" + u16(1) + b"after") == (PUBREC, u16(1))


def check_flood():
    with tempfile.TemporaryDirectory() as folder, running(folder):
        controller = Client()
        controller.connect(b"c" * 23)
        send_steadily(controller, exchanges(1_500_000))
        expect_service()


def check_pile_up(interruption):
    """However much clients leave for the timers or a restart to do at once, it gets done."""
    with tempfile.TemporaryDirectory() as folder:
        with running(folder) as gateway:
            hoarders = [Client() for _ in range(10)]
            for i, client in enumerate(hoarders):
                client.ask(CONNECT, b"\x04\x01" + u16(3600) + b"h%022d" % i)
                send_steadily(client, ((REGISTER, bytes(4) + b"t%d" % n) for n in range(65534)))

            # Every other client has as many unreleased messages as it may, and the longest id.
            radio, names = Client(), [b"n%022d" % i for i in range(1989)]
            ids = [u16(n) for n in range(1, 257)]
            for name in names:
                radio.connect(name)
                send_steadily(radio, ((PUBLISH, b"\x42t1" + each) for each in ids))

            # These go on until the last release, so the gateway never has a quiet moment.
            def releases():
                yield CONNECT, b"\x00\x01" + u16(3600) + b"c" * 23
                yield from exchanges(1_500_000)
                for name in names:
                    yield CONNECT, b"\x00\x01" + u16(3600) + name
                    yield from ((PUBREL, each) for each in ids)

            send_steadily(radio, releases())
            for client in hoarders:
                assert client.ask(DISCONNECT, u16(10)) == (DISCONNECT, b"")
            if interruption == "freeze":
                gateway.send_signal(signal.SIGSTOP)
                time.sleep(31)
                gateway.send_signal(signal.SIGCONT)
                return expect_service()

        with running(folder):
            expect_service()
