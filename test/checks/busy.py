"""A save that fails at the end of a busy spell."""
import resource, signal, subprocess, tempfile, time

from .client import *
from .gateway import running
from .nodes import put_to_sleep


def check_busy_spell():
    """A node is answered late in a burst, the next save fails, and it pings after its 2 s."""
    with tempfile.TemporaryDirectory() as folder, running(folder, subprocess.PIPE) as gateway:
        put_to_sleep([b"sleeper-%d" % i for i in range(1500)], [b"t1"], QOS_2 | SHORT_NAME)
        grower, node = Client(), Client()
        grower.connect(b"grower")
        node.connect(b"node", CLEAN, keep_alive=600)
        node.subscribe(QOS_2 | SHORT_NAME, b"t2")
        node.disconnect(sleep_seconds=2)

        def send_burst(count):
            for number in range(1, count + 1):
                grower.send(publish(QOS_1, b"t1", number, largest_payload(number)))

        def limit_files(size):
            resource.prlimit(gateway.pid, resource.RLIMIT_FSIZE, (size, resource.RLIM_INFINITY))

        gateway.send_signal(signal.SIGSTOP)  # They're read in one go, with a known last batch.
        send_burst(340)
        node.send(pingreq(b"node"))
        grower.send(publish(QOS_2, b"t2", 1, b"21"))
        send_burst(16)
        gateway.send_signal(signal.SIGCONT)
        assert node.receive() == pingresp()
        answered = time.monotonic()
        limit_files(1)
        assert any(b"couldn't save" in line for line in gateway.stderr)
        limit_files(resource.RLIM_INFINITY)

        time.sleep(max(0, answered + 2 - time.monotonic()))
        assert node.ask(pingreq(b"node")) == publish(QOS_2, b"t2", 1, b"21")
        gateway.kill()
        assert b"is lost" not in gateway.stderr.read()
