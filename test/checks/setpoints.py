"""The limits, reached with retained messages."""
import signal, tempfile, time

from .client import *
from .gateway import running, stopwatch
from .nodes import Message, put_to_sleep, wake


def check_setpoints(node_count, topics):
    """Each node subscribes to every topic's largest setpoint, and most of those are replaced."""
    report = stopwatch(f"{node_count} nodes, {topics} setpoints")
    nodes, ids = [b"%023d" % i for i in range(node_count)], range(1, topics + 1)
    with tempfile.TemporaryDirectory() as folder:
        with running(folder):
            controller = Client()
            controller.connect(b"controller")
            register_all(controller, map(long_name, ids))
            retain_all(controller, ids, largest_payload(1))
            for name in nodes:
                radio = put_to_sleep([name])  # first, so that its setpoints are held and not sent
                assert radio.ask(SUBSCRIBE, QOS_2 + u16(1) + b"bay/+")[1][-1] == 0
            report("subscribed")
            retain_all(controller, ids[:-1], largest_payload(2))
            report("replaced")

        with running(folder):
            report("restarted")
            expected = [Message(RETAINED_QOS_1, u16(ids[-1]), largest_payload(1), long_name(ids[-1]))]
            expected += [Message(b"\x20", u16(each), largest_payload(2), long_name(each)) for each in ids[:-1]]
            for name in [nodes[0], nodes[-1]]:
                node = Client()
                assert wake(node, name) == expected
                assert node.ask(SUBSCRIBE, QOS_2 + u16(2) + b"#")[1][-1] == 0
                assert wake(node, name) == []
            report("two nodes served")


def check_search():
    """A whole batch of SUBSCRIBEs each go through every topic, whose names have the most levels."""
    with tempfile.TemporaryDirectory() as folder, running(folder):
        client, ids = Client(), range(1, 65535)
        client.connect(b"client")
        register_all(client, (b"a/" * 125 + b"%05d" % each for each in ids))
        retain_all(client, ids, largest_payload(1))
        for pattern, outcome in [(b"+/" * 125 + b"+/x", 0), (b"#", 1)]:
            began = time.monotonic()
            for _ in range(17):
                client.send(SUBSCRIBE, QOS_2 + u16(1) + pattern)
            for _ in range(17):
                assert client.receive()[1][-1] == outcome
            print(f"17 SUBSCRIBEs to {pattern[:6]} took {time.monotonic() - began:.1f} s")


def check_departures(how):
    """Sessions that have been sent every topic's setpoint can all end at once."""
    flags = b"\x00" if how == "forgotten" else b"\x04"  # The others need a clean session.
    with tempfile.TemporaryDirectory() as folder, running(folder) as gateway:
        controller, hoarders = Client(), [Client() for _ in range(17)]
        controller.connect(b"controller")
        names = [b"t/%d" % n for n in range(65534)]
        register_all(controller, names)
        for i, client in enumerate(hoarders):
            client.ask(CONNECT, flags + b"\x01" + u16(3600) + b"h%022d" % i)
            register_all(client, names)
            assert client.ask(SUBSCRIBE, b"\x00" + u16(1) + b"#")[1][-1] == 0

        retain_all(controller, range(1, 65535), b"1")
        pairs = (u16(n) for n in range(65536))
        short_names = (each for each in pairs if each.decode(errors="ignore").encode() == each)
        send_steadily(controller, ((PUBLISH, b"\x32" + each + u16(1) + b"1") for each in short_names))
        if how == "forgotten":
            return take_places(gateway, hoarders)

        gateway.send_signal(signal.SIGSTOP)
        for client in hoarders:
            client.discard_unread()
            client.send(DISCONNECT, b"" if how == "disconnect" else u16(1))
        gateway.send_signal(signal.SIGCONT)
        began = time.monotonic()
        for client in hoarders:
            assert client.receive() == (DISCONNECT, b"")
        print(f"17 DISCONNECTs took {time.monotonic() - began:.1f} s")
        time.sleep(30)
        for client in hoarders:
            assert client.ask(PINGREQ, b"") == (DISCONNECT, b"")


def take_places(gateway, leavers):
    """These clients leave, the gateway fills up, and as many new ones connect all at once."""
    for client in leavers:
        client.discard_unread()
        assert client.ask(DISCONNECT, b"") == (DISCONNECT, b"")
    radio = Client()
    for i in range(1999 - len(leavers)):
        radio.connect(b"stayer-%d" % i)

    gateway.send_signal(signal.SIGSTOP)
    for i in range(len(leavers) + 1):
        radio.send(CONNECT, b"\x00\x01" + u16(3600) + b"new-%d" % i)
    gateway.send_signal(signal.SIGCONT)
    began = time.monotonic()
    for _ in leavers:
        assert radio.receive() == (CONNACK, b"\x00")
    assert radio.receive() == (CONNACK, b"\x01")
    print(f"{len(leavers)} swaps took {time.monotonic() - began:.1f} s")
