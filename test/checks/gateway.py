"""Starts and stops the built gateway."""
import contextlib, os, subprocess

from .client import ADDRESS

ENOUGH_MEMORY = "2560M"  # README.md says that this is enough for a full gateway.


def start(folder, log=None, memory=ENOUGH_MEMORY):
    command = [os.environ["PROGRAM"], "--listen", "%s:%d" % ADDRESS, "--data", folder + "/data"]
    settings = dict(os.environ, STET_MEMORY=memory)
    # Python ignores SIGXFSZ, and the gateway has to as well for a limit on file size to fail a save.
    return subprocess.Popen(
        command, stdout=subprocess.PIPE, stderr=log, env=settings, restore_signals=False
    )


def wait_until_ready(gateway):
    assert gateway.stdout.readline().startswith(b"listening on ")


@contextlib.contextmanager
def running(folder, log=None, memory=ENOUGH_MEMORY):
    gateway = start(folder, log, memory)
    try:
        wait_until_ready(gateway)
        yield gateway
    finally:
        gateway.kill()
        gateway.wait()
