"""The limits, reached with retained messages."""
import signal, tempfile, time

from .client import *
from .gateway import running, stopwatch
from .nodes import Message, put_to_sleep, wake


def check_setpoints(node_count, topics):
    """Each node subscribes to every topic's largest setpoint, and most of those are replaced."""
    report = stopwatch(f"{node_count} nodes, {topics} setpoints")
    nodes, ids = [b"%023d" % i for i in range(node_count)], range(1, topics + 1)
    with tempfile.TemporaryDirectory() as folder:
        with running(folder):
            controller = Client()
            controller.connect(b"controller")
            register_all(controller, map(long_name, ids))
            retain_all(controller, ids, largest_payload(1))
            for name in nodes:
                radio = put_to_sleep([name])  # first, so that its setpoints are held and not sent
                radio.subscribe(QOS_2, b"bay/+")
            report("subscribed")
            retain_all(controller, ids[:-1], largest_payload(2))
            report("replaced")

        with running(folder):
            report("restarted")
            expected = [Message(QOS_1 | RETAIN, topics, largest_payload(1), long_name(topics))]
            expected += [Message(QOS_1, n, largest_payload(2), long_name(n)) for n in ids[:-1]]
            for name in [nodes[0], nodes[-1]]:
                node = Client()
                assert wake(node, name) == expected
                node.subscribe(QOS_2, b"#", message_id=2)
                assert wake(node, name) == []
            report("two nodes served")


def check_search():
    """A whole batch of SUBSCRIBEs each go through every topic, whose names have the most levels."""
    with tempfile.TemporaryDirectory() as folder, running(folder):
        client, ids = Client(), range(1, 65535)
        client.connect(b"client")
        register_all(client, (b"a/" * 125 + b"%05d" % each for each in ids))
        retain_all(client, ids, largest_payload(1))
        for pattern, outcome in [(b"+/" * 125 + b"+/x", ACCEPTED), (b"#", CONGESTION)]:
            began = time.monotonic()
            for _ in range(17):
                client.send(subscribe(QOS_2, pattern))
            for _ in range(17):
                assert return_code(client.receive(), SUBACK) == outcome
            print(f"17 SUBSCRIBEs to {pattern[:6]} took {time.monotonic() - began:.1f} s")


def check_departures(how):
    """Sessions that have been sent every topic's setpoint can all end at once."""
    flags = 0 if how == "forgotten" else CLEAN  # The others need a clean session.
    with tempfile.TemporaryDirectory() as folder, running(folder) as gateway:
        controller, hoarders = Client(), [Client() for _ in range(17)]
        controller.connect(b"controller")
        names = [b"t/%d" % n for n in range(65534)]
        register_all(controller, names)
        for i, client in enumerate(hoarders):
            client.connect(b"h%022d" % i, flags)
            register_all(client, names)
            client.subscribe(QOS_0, b"#")

        retain_all(controller, range(1, 65535), b"1")
        pairs = (u16(n) for n in range(65536))
        short_names = (each for each in pairs if each.decode(errors="ignore").encode() == each)
        send_steadily(controller, (publish(QOS_1 | RETAIN, each, 1, b"1") for each in short_names))
        if how == "forgotten":
            return take_places(gateway, hoarders)

        gateway.send_signal(signal.SIGSTOP)
        for client in hoarders:
            client.discard_unread()
            client.send(disconnect(None if how == "disconnect" else 1))
        gateway.send_signal(signal.SIGCONT)
        began = time.monotonic()
        for client in hoarders:
            assert client.receive() == disconnect()
        print(f"17 DISCONNECTs took {time.monotonic() - began:.1f} s")
        time.sleep(30)
        for client in hoarders:
            assert client.ask(pingreq()) == disconnect()


def take_places(gateway, leavers):
    """These clients leave, the gateway fills up, and as many new ones connect all at once."""
    for client in leavers:
        client.discard_unread()
        client.disconnect()
    radio = Client()
    for i in range(1999 - len(leavers)):
        radio.connect(b"stayer-%d" % i)

    gateway.send_signal(signal.SIGSTOP)
    for i in range(len(leavers) + 1):
        radio.send(connect(b"new-%d" % i))
    gateway.send_signal(signal.SIGCONT)
    began = time.monotonic()
    for _ in leavers:
        assert radio.receive() == connack(ACCEPTED)
    assert radio.receive() == connack(CONGESTION)
    print(f"{len(leavers)} swaps took {time.monotonic() - began:.1f} s")
