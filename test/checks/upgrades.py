"""Data that an earlier gateway saved."""
import os, tempfile, zipfile

from .client import *
from .gateway import running
from .nodes import Message, wake


def unpack(archive, folder):
    zipfile.ZipFile(os.path.join(os.path.dirname(__file__), "..", archive)).extractall(folder)


def check_old_data():
    """old-data.zip is from a gateway that ignored the retain flag. It was sent 18, 19 and 20 on
    bay/temp, all with that flag, and its sleeping subscriber has dozed off on the first."""
    with tempfile.TemporaryDirectory() as folder:
        unpack("old-data.zip", folder)
        with running(folder):
            controller, node = Client(), Client()
            controller.connect(b"controller")
            for payload in [b"21", b"22"]:
                retain_all(controller, [1], payload)
            expected = [Message(QOS_1 | DUP, 1, b"18")]
            expected += [Message(QOS_1, 1, payload) for payload in [b"19", b"20", b"22"]]
            assert wake(node, b"node") == expected
