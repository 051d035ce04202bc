"""Starts and stops the built gateway."""
import contextlib, os, subprocess, time

from .client import ADDRESS

ENOUGH_MEMORY = "2560M"  # README.md says that this is enough for a full gateway.


def command(folder, port=ADDRESS[1]):
    return [os.environ["PROGRAM"], "--listen", f"{ADDRESS[0]}:{port}", "--data", folder + "/data"]


@contextlib.contextmanager
def running(folder, log=None, memory=ENOUGH_MEMORY):
    """Starts a gateway whose data is in this folder, and kills it at the end."""
    settings = dict(os.environ, STET_MEMORY=memory)
    # The gateway has to ignore SIGXFSZ, as Python does, for a limit on file size to fail a save.
    gateway = subprocess.Popen(
        command(folder), stdout=subprocess.PIPE, stderr=log, env=settings, restore_signals=False
    )
    try:
        assert gateway.stdout.readline().startswith(b"listening on ")
        yield gateway
    finally:
        gateway.kill()
        gateway.wait()


def stopwatch(title):
    """Returns a function that prints how long it has taken to reach a stage."""
    began = time.monotonic()
    return lambda stage: print(f"{title}: {stage} at {time.monotonic() - began:.1f} s")
