"""A save that fails at the end of a busy spell."""
import resource, signal, subprocess, tempfile, time

from .client import *
from .gateway import running
from .nodes import put_to_sleep


def check_busy_spell():
    """A node is answered late in a burst, the next save fails, and it pings after its 2 s."""
    with tempfile.TemporaryDirectory() as folder, running(folder, subprocess.PIPE) as gateway:
        put_to_sleep([b"sleeper-%d" % i for i in range(1500)], [b"t1"], b"\x42")
        grower, node = Client(), Client()
        grower.connect(b"grower")
        assert node.ask(CONNECT, b"\x04\x01" + u16(600) + b"node") == (CONNACK, b"\x00")
        assert node.ask(SUBSCRIBE, b"\x42" + u16(1) + b"t2")[1][-1] == 0
        assert node.ask(DISCONNECT, u16(2)) == (DISCONNECT, b"")

        def send_burst(count):
            for number in range(1, count + 1):
                grower.send(PUBLISH, b"\x22t1" + u16(number) + largest_payload(number))

        def limit_files(size):
            resource.prlimit(gateway.pid, resource.RLIMIT_FSIZE, (size, resource.RLIM_INFINITY))

        gateway.send_signal(signal.SIGSTOP)  # so that they're read in one go, with a known last batch
        send_burst(340)
        node.send(PINGREQ, b"node")
        grower.send(PUBLISH, b"\x42t2" + u16(1) + b"21")
        send_burst(16)
        gateway.send_signal(signal.SIGCONT)
        assert node.receive() == (PINGRESP, b"")
        answered = time.monotonic()
        limit_files(1)
        assert any(b"couldn't save" in line for line in gateway.stderr)
        limit_files(resource.RLIM_INFINITY)

        time.sleep(max(0, answered + 2 - time.monotonic()))
        assert node.ask(PINGREQ, b"node") == (PUBLISH, b"\x42t2" + u16(1) + b"21")
        gateway.kill()
        assert b"is lost" not in gateway.stderr.read()
