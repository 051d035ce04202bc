"""Data that an earlier gateway saved."""
import os, tempfile, time, zipfile

from .client import *
from .gateway import running
from .nodes import Message, wake


def unpack(archive, folder):
    zipfile.ZipFile(os.path.join(os.path.dirname(__file__), "..", archive)).extractall(folder)


def check_old_data():
    """old-data.zip is from a gateway that ignored the retain flag. It was sent 18, 19 and 20 on
    bay/temp, all with that flag, and its sleeping subscriber has dozed off on the first."""
    with tempfile.TemporaryDirectory() as folder:
        unpack("old-data.zip", folder)
        with running(folder):
            controller, node = Client(), Client()
            controller.connect(b"controller")
            for payload in [b"21", b"22"]:
                retain_all(controller, [1], payload)
            expected = [Message(QOS_1 | DUP, 1, b"18")]
            expected += [Message(QOS_1, 1, payload) for payload in [b"19", b"20", b"22"]]
            assert wake(node, b"node") == expected


# The gateway knows a client by its address, so these are the ports in late-copies.zip.
NODE_PORT, GROWER_PORT, ASKED_PORT = 18841, 18842, 18843

UNSUBSCRIBED = unsubscribe(SHORT_NAME, b"t1", message_id=2)
REFUSED = publish(QOS_2, 1, 7, b"dose")
RELEASED = publish(QOS_2, b"t1", 8, b"21")
UNRELEASED = publish(QOS_2, b"t1", 9, b"22")


def leave_records(folder):
    """Leaves data with every kind of record by which a late copy is known."""
    with running(folder):
        node, grower, asked = Client(NODE_PORT), Client(GROWER_PORT), Client(ASKED_PORT)
        node.connect(b"node", keep_alive=600)
        node.subscribe(QOS_2 | SHORT_NAME, b"t1", message_id=1)
        assert node.ask(UNSUBSCRIBED) == (UNSUBACK, u16(2))
        node.subscribe(QOS_2 | SHORT_NAME, b"t1", message_id=3)
        node.disconnect(sleep_seconds=3600)

        grower.connect(b"grower", keep_alive=600)
        assert grower.ask(REFUSED) == puback(1, 7, INVALID_TOPIC_ID)
        assert return_code(grower.ask(register(b"bay/feed")), REGACK) == ACCEPTED
        assert grower.ask(RELEASED) == pubrec(8)
        assert grower.ask(pubrel(8)) == pubcomp(8)
        assert grower.ask(UNRELEASED) == pubrec(9)

        asked.connect(b"asked")
        asked.disconnect(sleep_seconds=3600)
        asked.connect(b"asked")
        assert asked.receive() == pingreq()


def check_late_copies():
    """late-copies.zip is what leave_records left on the gateway of commit 73e32ad."""
    with tempfile.TemporaryDirectory() as folder:
        unpack("late-copies.zip", folder)
        with running(folder):
            restarted = time.monotonic()
            node, grower, asked = Client(NODE_PORT), Client(GROWER_PORT), Client(ASKED_PORT)
            assert node.is_ignored(UNSUBSCRIBED)
            assert grower.is_ignored(REFUSED) and grower.is_ignored(RELEASED)
            assert grower.ask(UNRELEASED) == pubrec(9)
            assert [message.payload for message in wake(node, b"node")] == [b"21", b"22"]
            assert asked.ask(pingreq()) == pingreq()

            time.sleep(restarted + 31 - time.monotonic())
            assert grower.ask(REFUSED) == pubrec(7)
            assert node.ask(UNSUBSCRIBED) == (UNSUBACK, u16(2))
