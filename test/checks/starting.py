"""A gateway that mustn't start."""
import os, subprocess, tempfile

from .client import *
from .gateway import command, running


def check_exit_codes():
    with tempfile.TemporaryDirectory() as folder, running(folder):
        client = Client()
        client.connect(b"node")
        assert subprocess.run(command(folder, ADDRESS[1] + 1), timeout=60).returncode == 3
        assert client.ask(pingreq()) == pingresp()
        assert subprocess.run([os.environ["PROGRAM"]], cwd=folder, timeout=60).returncode == 2
