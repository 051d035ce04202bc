"""A full gateway that makes room for new clients."""
import tempfile

from .client import *
from .gateway import running


def check_turnover():
    """2,000 jobs give way in the order that they ran, or after a restart, in that of their ids."""
    jobs = [b"job%04d" % i for i in range(2000, 0, -1)]
    newcomers = [b"new%04d" % i for i in range(2000)]
    with tempfile.TemporaryDirectory() as folder, tempfile.TemporaryFile() as log:
        radio = Client()
        with running(folder, log):
            for name in jobs:
                radio.connect(name)
                radio.disconnect()
            for name in newcomers[:1000]:
                radio.connect(name)

        with running(folder, log):
            for name in newcomers[1000:]:
                radio.connect(name)
            assert radio.ask(connect(b"late")) == connack(CONGESTION)

        log.seek(0)
        swaps = zip(jobs[:1000] + sorted(jobs[1000:]), newcomers)
        expected = [b'"%s" was forgotten to make room for "%s"\n' % swap for swap in swaps]
        assert [line for line in log if b"forgotten" in line] == expected
