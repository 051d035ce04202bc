#!/usr/bin/env python3
"""Runs the built gateway on real sockets, with a client that shares no code with it.

PROGRAM is the gateway, and PORT is a free port. With --full, every limit is reached at once.
With --flood, it's sent QoS 2 messages as fast as it will take them, and then given all the timed
work that clients can leave it. With --retained, the limits are reached with retained messages.
With --memory, it runs out of 1 GB, and with --little-memory, of far less. With --busy, a save
fails at the end of a busy spell.
"""
import contextlib, itertools, os, random, resource, select, signal, socket, struct, subprocess
import sys, tempfile, time, zipfile

ADDRESS = ("127.0.0.1", int(os.environ["PORT"]))
CONNECT, CONNACK, REGISTER, REGACK = 0x04, 0x05, 0x0A, 0x0B
PUBLISH, PUBACK, PUBCOMP, PUBREC, PUBREL = 0x0C, 0x0D, 0x0E, 0x0F, 0x10
SUBSCRIBE, SUBACK, UNSUBSCRIBE = 0x12, 0x13, 0x14
PINGREQ, PINGRESP, DISCONNECT = 0x16, 0x17, 0x18
QOS_2, RETAINED_QOS_1 = b"\x40", b"\x30"
BURST = 50  # How many messages the controller sends without waiting.
LONGEST_TOPIC = b"bay/" + b"t" * 251
ENOUGH_MEMORY = "2560M"  # README.md says that this is enough for a full gateway.


def u16(number):
    return struct.pack(">H", number)


def largest_payload(number):
    return u16(number) * 256


class Client:
    def __init__(self):
        self.socket = socket.socket(socket.AF_INET, socket.SOCK_DGRAM)
        self.socket.connect(ADDRESS)
        self.socket.settimeout(30)

    def ask(self, kind, body):
        self.send(kind, body)
        return self.receive()

    def send(self, kind, body):
        length = bytes([len(body) + 2]) if len(body) < 254 else b"\x01" + u16(len(body) + 4)
        self.socket.send(length + bytes([kind]) + body)

    def receive(self):
        reply = self.socket.recv(65535)
        reply = reply[3:] if reply[0] == 1 else reply[1:]
        return reply[0], reply[1:]

    def discard_unread(self):
        while select.select([self.socket], [], [], 0)[0]:
            self.socket.recv(65535)

    def connect(self, name):
        assert self.ask(CONNECT, b"\x00\x01" + u16(3600) + name) == (CONNACK, b"\x00")

    def wake(self, name):
        """Returns the payloads that were held for this node."""
        payloads = []
        kind, body = self.ask(PINGREQ, name)
        while kind != PINGRESP:
            if kind == REGISTER:
                assert body[4:] == LONGEST_TOPIC
                kind, body = self.ask(REGACK, body[:4] + b"\x00")
            assert kind == PUBLISH and body[:1] == QOS_2
            message_id = body[3:5]
            payloads.append(body[5:])
            assert self.ask(PUBREC, message_id) == (PUBREL, message_id)
            kind, body = self.ask(PUBCOMP, message_id)
        return payloads


def start(folder, log=None, memory=ENOUGH_MEMORY):
    command = [os.environ["PROGRAM"], "--listen", "%s:%d" % ADDRESS, "--data", folder + "/data"]
    settings = dict(os.environ, STET_MEMORY=memory)
    # Python ignores SIGXFSZ, and the gateway has to as well for a limit on file size to fail a save.
    return subprocess.Popen(
        command, stdout=subprocess.PIPE, stderr=log, env=settings, restore_signals=False
    )


def wait_until_ready(gateway):
    assert gateway.stdout.readline().startswith(b"listening on ")


def send_noise():
    rng, stranger = random.Random(1), Client()
    stranger.socket.send(b"")
    stranger.socket.send(b"\x01" + u16(65507) + bytes([PUBLISH]) + bytes(65503))
    for _ in range(100):
        body = rng.randbytes(rng.randrange(1, 9))
        stranger.socket.send(bytes([len(body) + 1, body[0] % 32]) + body[1:])


def check_crowd():
    """Thousands of strangers don't make the gateway forget how to reach a subscriber."""
    subscriber, publisher = Client(), Client()
    subscriber.ask(CONNECT, b"\x04\x01" + u16(3600) + b"subscriber")
    publisher.ask(CONNECT, b"\x04\x01" + u16(3600) + b"publisher")
    assert subscriber.ask(SUBSCRIBE, b"\x02" + u16(1) + b"t1")[0] == SUBACK
    for _ in range(6000):
        assert Client().ask(PINGREQ, b"") == (DISCONNECT, b"")
    message = b"\x02t1" + u16(0) + b"21"
    publisher.send(PUBLISH, message)
    assert subscriber.receive() == (PUBLISH, message)
    for client in [subscriber, publisher]:
        assert client.ask(DISCONNECT, b"") == (DISCONNECT, b"")


def put_to_sleep(nodes, filters):
    radio = Client()  # A sleeper is known by its id, so they can all use one socket.
    for name in nodes:
        radio.connect(name)
        for pattern in [b"bay/+"] + [b"bay/+/%d" % i for i in range(filters - 1)]:
            kind, body = radio.ask(SUBSCRIBE, QOS_2 + u16(1) + pattern)
            assert kind == SUBACK and body[-1] == 0
        assert radio.ask(DISCONNECT, u16(3600)) == (DISCONNECT, b"")


def publish(messages):
    controller = Client()
    controller.connect(b"controller")
    kind, body = controller.ask(REGISTER, u16(0) + u16(1) + LONGEST_TOPIC)
    assert kind == REGACK and body[-1] == 0
    topic = body[:2]
    for first in range(1, messages + 1, BURST):
        burst = range(first, first + BURST)
        for number in burst:
            controller.send(PUBLISH, QOS_2 + topic + u16(number) + largest_payload(number))
        for number in burst:
            assert controller.receive() == (PUBREC, u16(number))
        for number in burst:
            assert controller.ask(PUBREL, u16(number)) == (PUBCOMP, u16(number))
    if messages == 500:
        congestion = (PUBACK, topic + u16(501) + b"\x01")
        assert controller.ask(PUBLISH, QOS_2 + topic + u16(501)) == congestion


def check(node_count, messages, filters):
    began = time.monotonic()

    def report(stage):
        print(f"{node_count} nodes, {messages} messages: {stage} at {time.monotonic() - began:.1f} s")

    nodes = [b"node-%d" % i for i in range(node_count)]
    with tempfile.TemporaryDirectory() as folder:
        gateway = start(folder)
        try:
            wait_until_ready(gateway)
            send_noise()
            check_crowd()
            put_to_sleep(nodes, filters)
            report("asleep")
            publish(messages)
            report("published")

            gateway.kill()
            gateway.wait()
            gateway = start(folder)
            wait_until_ready(gateway)
            report("restarted")

            expected = [largest_payload(number) for number in range(1, messages + 1)]
            for name in [nodes[0], nodes[-1]]:
                node = Client()
                assert node.wake(name) == expected
                assert node.wake(name) == []
            report("two nodes served")

            gateway.terminate()
            assert gateway.wait(60) == 0
        finally:
            gateway.kill()
            gateway.wait()


@contextlib.contextmanager
def running(folder, log=None, memory=ENOUGH_MEMORY):
    gateway = start(folder, log, memory)
    try:
        wait_until_ready(gateway)
        yield gateway
    finally:
        gateway.kill()
        gateway.wait()


def send_steadily(client, requests):
    """Keeps 200 requests unanswered, so that the gateway always has more waiting."""
    client.socket.setsockopt(socket.SOL_SOCKET, socket.SO_RCVBUF, 1 << 20)  # for all their replies
    unanswered = 0
    for kind, body in requests:
        client.send(kind, body)
        if unanswered < 200:
            unanswered += 1
        else:
            client.receive()
    for _ in range(unanswered):
        client.receive()


def exchanges(count):
    for number in range(count):
        message_id = u16(number % 60000 + 1)
        yield PUBLISH, b"\x42t1" + message_id + b"%d" % number
        yield PUBREL, message_id


def expect_service():
    """A new QoS 2 message is accepted, once the timers have had a minute to catch up."""
    time.sleep(60)
    client = Client()
    assert client.ask(CONNECT, b"\x04\x01" + u16(3600) + b"c" * 23) == (CONNACK, b"\x00")
    assert client.ask(PUBLISH, b"\x42t1" + u16(1) + b"after") == (PUBREC, u16(1))


def check_flood():
    with tempfile.TemporaryDirectory() as folder, running(folder):
        controller = Client()
        controller.connect(b"c" * 23)
        send_steadily(controller, exchanges(1_500_000))
        expect_service()


def check_pile_up(interruption):
    """However much clients leave for the timers or a restart to do at once, it gets done."""
    with tempfile.TemporaryDirectory() as folder:
        with running(folder) as gateway:
            hoarders = [Client() for _ in range(10)]
            for i, client in enumerate(hoarders):
                client.ask(CONNECT, b"\x04\x01" + u16(3600) + b"h%022d" % i)
                send_steadily(client, ((REGISTER, bytes(4) + b"t%d" % n) for n in range(65534)))

            # Every other client has as many unreleased messages as it may, and the longest id.
            radio, names = Client(), [b"n%022d" % i for i in range(1989)]
            ids = [u16(n) for n in range(1, 257)]
            for name in names:
                radio.connect(name)
                send_steadily(radio, ((PUBLISH, b"\x42t1" + each) for each in ids))

            # These go on until the last release, so the gateway never has a quiet moment.
            def releases():
                yield CONNECT, b"\x00\x01" + u16(3600) + b"c" * 23
                yield from exchanges(1_500_000)
                for name in names:
                    yield CONNECT, b"\x00\x01" + u16(3600) + name
                    yield from ((PUBREL, each) for each in ids)

            send_steadily(radio, releases())
            for client in hoarders:
                assert client.ask(DISCONNECT, u16(10)) == (DISCONNECT, b"")
            if interruption == "freeze":
                gateway.send_signal(signal.SIGSTOP)
                time.sleep(31)
                gateway.send_signal(signal.SIGCONT)
                return expect_service()

        with running(folder):
            expect_service()


def long_name(number):
    return b"bay/%0251d" % number


def register_all(client, names):
    """On a new gateway, their ids count from 1."""
    send_steadily(client, ((REGISTER, bytes(4) + name) for name in names))


def retain_all(controller, ids, payload):
    for first in range(0, len(ids), BURST):
        burst = ids[first : first + BURST]
        for each in burst:
            controller.send(PUBLISH, RETAINED_QOS_1 + u16(each) + u16(1) + payload)
        for each in burst:
            assert controller.receive() == (PUBACK, u16(each) + u16(1) + b"\x00")


def collect(node, name):
    """Wakes a node, and returns the flags, topic id and payload of each of its QoS 1 messages."""
    messages = []
    kind, body = node.ask(PINGREQ, name)
    while kind != PINGRESP:
        if kind == REGISTER:
            kind, body = node.ask(REGACK, body[:4] + b"\x00")
        assert kind == PUBLISH
        messages.append((body[:1], body[1:3], body[5:]))
        kind, body = node.ask(PUBACK, body[1:5] + b"\x00")
    return messages


def check_setpoints(node_count, topics):
    """Each node subscribes to every topic's largest setpoint, and most of those are replaced."""
    began = time.monotonic()

    def report(stage):
        print(f"{node_count} nodes, {topics} setpoints: {stage} at {time.monotonic() - began:.1f} s")

    nodes, ids = [b"%023d" % i for i in range(node_count)], range(1, topics + 1)
    with tempfile.TemporaryDirectory() as folder:
        with running(folder):
            controller, radio = Client(), Client()
            controller.connect(b"controller")
            register_all(controller, map(long_name, ids))
            retain_all(controller, ids, largest_payload(1))
            for name in nodes:
                radio.connect(name)
                assert radio.ask(DISCONNECT, u16(3600)) == (DISCONNECT, b"")
                assert radio.ask(SUBSCRIBE, QOS_2 + u16(1) + b"bay/+")[1][-1] == 0
            report("subscribed")
            retain_all(controller, ids[:-1], largest_payload(2))
            report("replaced")

        with running(folder):
            report("restarted")
            expected = [(RETAINED_QOS_1, u16(ids[-1]), largest_payload(1))]
            expected += [(b"\x20", u16(each), largest_payload(2)) for each in ids[:-1]]
            for name in [nodes[0], nodes[-1]]:
                node = Client()
                assert collect(node, name) == expected
                assert node.ask(SUBSCRIBE, QOS_2 + u16(2) + b"#")[1][-1] == 0
                assert collect(node, name) == []
            report("two nodes served")


def check_search():
    """A whole batch of SUBSCRIBEs each go through every topic, whose names have the most levels."""
    with tempfile.TemporaryDirectory() as folder, running(folder):
        client, ids = Client(), range(1, 65535)
        client.connect(b"client")
        register_all(client, (b"a/" * 125 + b"%05d" % each for each in ids))
        retain_all(client, ids, largest_payload(1))
        for pattern, outcome in [(b"+/" * 125 + b"+/x", 0), (b"#", 1)]:
            began = time.monotonic()
            for _ in range(17):
                client.send(SUBSCRIBE, QOS_2 + u16(1) + pattern)
            for _ in range(17):
                assert client.receive()[1][-1] == outcome
            print(f"17 SUBSCRIBEs to {pattern[:6]} took {time.monotonic() - began:.1f} s")


def check_departures(how):
    """Sessions that have been sent every topic's setpoint can all end at once."""
    flags = b"\x00" if how == "forgotten" else b"\x04"  # The others need a clean session.
    with tempfile.TemporaryDirectory() as folder, running(folder) as gateway:
        controller, hoarders = Client(), [Client() for _ in range(17)]
        controller.connect(b"controller")
        names = [b"t/%d" % n for n in range(65534)]
        register_all(controller, names)
        for i, client in enumerate(hoarders):
            client.ask(CONNECT, flags + b"\x01" + u16(3600) + b"h%022d" % i)
            register_all(client, names)
            assert client.ask(SUBSCRIBE, b"\x00" + u16(1) + b"#")[1][-1] == 0

        retain_all(controller, range(1, 65535), b"1")
        pairs = (u16(n) for n in range(65536))
        short_names = (each for each in pairs if each.decode(errors="ignore").encode() == each)
        send_steadily(controller, ((PUBLISH, b"\x32" + each + u16(1) + b"1") for each in short_names))
        if how == "forgotten":
            return take_places(gateway, hoarders)

        gateway.send_signal(signal.SIGSTOP)
        for client in hoarders:
            client.discard_unread()
            client.send(DISCONNECT, b"" if how == "disconnect" else u16(1))
        gateway.send_signal(signal.SIGCONT)
        began = time.monotonic()
        for client in hoarders:
            assert client.receive() == (DISCONNECT, b"")
        print(f"17 DISCONNECTs took {time.monotonic() - began:.1f} s")
        time.sleep(30)
        for client in hoarders:
            assert client.ask(PINGREQ, b"") == (DISCONNECT, b"")


def take_places(gateway, leavers):
    """These clients leave, the gateway fills up, and as many new ones connect all at once."""
    for client in leavers:
        client.discard_unread()
        assert client.ask(DISCONNECT, b"") == (DISCONNECT, b"")
    radio = Client()
    for i in range(1999 - len(leavers)):
        radio.connect(b"stayer-%d" % i)

    gateway.send_signal(signal.SIGSTOP)
    for i in range(len(leavers) + 1):
        radio.send(CONNECT, b"\x00\x01" + u16(3600) + b"new-%d" % i)
    gateway.send_signal(signal.SIGCONT)
    began = time.monotonic()
    for _ in leavers:
        assert radio.receive() == (CONNACK, b"\x00")
    assert radio.receive() == (CONNACK, b"\x01")
    print(f"{len(leavers)} swaps took {time.monotonic() - began:.1f} s")


def check_turnover():
    """2,000 jobs give way in the order that they ran, or after a restart, in that of their ids."""
    jobs = [b"job%04d" % i for i in range(2000, 0, -1)]
    newcomers = [b"new%04d" % i for i in range(2000)]
    with tempfile.TemporaryDirectory() as folder, tempfile.TemporaryFile() as log:
        radio = Client()
        with running(folder, log):
            for name in jobs:
                radio.connect(name)
                assert radio.ask(DISCONNECT, b"") == (DISCONNECT, b"")
            for name in newcomers[:1000]:
                radio.connect(name)

        with running(folder, log):
            for name in newcomers[1000:]:
                radio.connect(name)
            assert radio.ask(CONNECT, b"\x00\x01" + u16(3600) + b"late") == (CONNACK, b"\x01")

        log.seek(0)
        swaps = zip(jobs[:1000] + sorted(jobs[1000:]), newcomers)
        expected = [b'"%s" was forgotten to make room for "%s"\n' % swap for swap in swaps]
        assert [line for line in log if b"forgotten" in line] == expected


def check_old_data():
    """old-data.zip is from a gateway that ignored the retain flag. It was sent 18, 19 and 20 on
    bay/temp, all with that flag, and its sleeping subscriber has dozed off on the first."""
    with tempfile.TemporaryDirectory() as folder:
        zipfile.ZipFile(os.path.join(os.path.dirname(__file__), "old-data.zip")).extractall(folder)
        with running(folder):
            controller, node = Client(), Client()
            controller.connect(b"controller")
            for payload in [b"21", b"22"]:
                retain_all(controller, [1], payload)
            expected = [(b"\xa0", u16(1), b"18")]
            expected += [(b"\x20", u16(1), payload) for payload in [b"19", b"20", b"22"]]
            assert collect(node, b"node") == expected


def wake_all(nodes, expected):
    """The nodes wake 64 at a time. Each has to get these QoS 1 payloads, and then its PINGRESP."""
    waiting, awake = list(nodes), {}

    def wake_next(radio):
        if waiting:
            awake[radio.socket] = (radio, [])
            radio.send(PINGREQ, waiting.pop())

    for _ in range(64):
        wake_next(Client())
    while awake:
        ready = select.select(list(awake), [], [], 30)[0]
        assert ready, "the nodes got no answer"
        for each in ready:
            radio, payloads = awake[each]
            kind, body = radio.receive()
            if kind == REGISTER:
                radio.send(REGACK, body[:4] + b"\x00")
            elif kind == PUBLISH:
                if body[:1] != b"\xa0" or payloads[-1:] != [body[5:]]:  # A retry isn't a new one.
                    payloads.append(body[5:])
                radio.send(PUBACK, body[1:5] + b"\x00")
            else:
                assert kind == PINGRESP and payloads == expected
                del awake[each]
                wake_next(radio)


def sleep_on_everything(nodes):
    radio = Client()
    for name in nodes:
        radio.connect(name)
        assert radio.ask(SUBSCRIBE, QOS_2 + u16(1) + b"#")[1][-1] == 0
        assert radio.ask(DISCONNECT, u16(3600)) == (DISCONNECT, b"")


def publish_until_refused(grower, burst):
    """Returns the payloads that were acknowledged. The topic's id is 1."""
    accepted = []
    for first in range(1, 501, burst):
        numbers = range(first, first + burst)
        for number in numbers:
            grower.send(PUBLISH, b"\x20" + u16(1) + u16(number) + largest_payload(number))
        outcomes = [grower.receive() for _ in numbers]
        for number, (kind, body) in zip(numbers, outcomes):
            assert kind == PUBACK and body[:4] == u16(1) + u16(number) and body[4] in [0, 1]
            if body[4] == 0:
                accepted.append(largest_payload(number))
        if len(accepted) < numbers[-1]:
            return accepted
    assert False, "memory didn't run out"


def check_full_memory(memory):
    """The controller is told when memory is full, and the nodes make room by collecting."""
    nodes = [b"node-%d" % i for i in range(1999)]
    with tempfile.TemporaryDirectory() as folder, running(folder, memory=memory):
        sleep_on_everything(nodes)
        grower = Client()
        grower.connect(b"grower")
        register_all(grower, [LONGEST_TOPIC])
        accepted = publish_until_refused(grower, burst=1)
        print(f"{memory} held {len(accepted)} messages for each node")
        assert len(accepted) >= 10
        wake_all(nodes, accepted)
        assert grower.ask(PUBLISH, b"\x20" + u16(1) + u16(1) + largest_payload(1))[1][-1] == 0


def pour(client, requests):
    """Sends requests that may get no answer. After each burst, a ping has to get one."""
    requests = iter(requests)
    while burst := list(itertools.islice(requests, BURST)):
        for kind, body in burst + [(PINGREQ, b"")]:
            client.send(kind, body)
        while client.receive()[0] != PINGRESP:
            pass


SERIALS = itertools.count()


def hoard_names():
    client = Client()
    client.connect(b"hoarder")
    pour(client, ((REGISTER, bytes(4) + long_name(n)) for n in range(60000)))


def hoard_subscriptions():
    client = Client()
    for i in range(900):
        client.connect(b"hoarder-%d" % i)
        pour(client, ((SUBSCRIBE, QOS_2 + u16(1) + b"%0253d/#" % n) for n in range(64)))


def hoard_setpoints():
    client = Client()
    for _ in range(200):
        client.connect(b"hoarder-%d" % next(SERIALS))
        assert client.ask(DISCONNECT, u16(3600)) == (DISCONNECT, b"")
        assert client.ask(SUBSCRIBE, QOS_2 + u16(1) + b"$/+")[0] == SUBACK


def hoard_at_qos_0():
    client = Client()
    client.connect(b"hoarder")
    pour(client, ((PUBLISH, b"\x02$0" + u16(0) + largest_payload(n)) for n in range(400)))


def hoard_refusals():
    client = Client()
    client.connect(b"hoarder")
    pour(client, ((PUBLISH, QOS_2 + u16(0) + u16(1) + b"%d" % n) for n in range(200_000)))


def hoard_requests():
    client = Client()
    client.connect(b"hoarder")
    pour(client, ((UNSUBSCRIBE, b"\x00" + u16(1) + long_name(n)) for n in range(60000)))


HOARDS = [
    hoard_names, hoard_subscriptions, hoard_setpoints, hoard_at_qos_0, hoard_refusals, hoard_requests
]


def check_hoarding(hoard):
    """Whatever clients ask a full gateway to keep, it can still save, and every node can collect."""
    nodes = [b"node-%d" % i for i in range(200)]
    with tempfile.TemporaryDirectory() as folder, tempfile.TemporaryFile() as log:
        with running(folder, log, "64M"):
            sleep_on_everything(nodes)
            grower, radio = Client(), Client()
            grower.connect(b"grower")
            register_all(grower, [LONGEST_TOPIC] + [b"$/%d" % n for n in range(500)])
            retain_all(grower, range(2, 502), largest_payload(1))
            for i in range(200):
                radio.connect(b"sleeper-%d" % i)
                assert radio.ask(SUBSCRIBE, b"\x02" + u16(1) + b"$0")[1][-1] == 0
                assert radio.ask(DISCONNECT, u16(3600)) == (DISCONNECT, b"")
            accepted = publish_until_refused(grower, BURST)
            hoard()
            wake_all(nodes[:10], accepted)
            hoard()

        with running(folder, log, "64M"):
            wake_all(nodes[10:], accepted)

        log.seek(0)
        assert b"couldn't save" not in log.read(), hoard.__name__


def check_busy_spell():
    """A node is answered late in a burst, the next save fails, and it pings after its 2 s."""
    with tempfile.TemporaryDirectory() as folder, running(folder, subprocess.PIPE) as gateway:
        radio, grower, node = Client(), Client(), Client()
        for i in range(1500):
            radio.connect(b"sleeper-%d" % i)
            assert radio.ask(SUBSCRIBE, b"\x42" + u16(1) + b"t1")[1][-1] == 0
            assert radio.ask(DISCONNECT, u16(3600)) == (DISCONNECT, b"")
        grower.connect(b"grower")
        assert node.ask(CONNECT, b"\x04\x01" + u16(600) + b"node") == (CONNACK, b"\x00")
        assert node.ask(SUBSCRIBE, b"\x42" + u16(1) + b"t2")[1][-1] == 0
        assert node.ask(DISCONNECT, u16(2)) == (DISCONNECT, b"")

        def send_burst(count):
            for number in range(1, count + 1):
                grower.send(PUBLISH, b"\x22t1" + u16(number) + largest_payload(number))

        def limit_files(size):
            resource.prlimit(gateway.pid, resource.RLIMIT_FSIZE, (size, resource.RLIM_INFINITY))

        gateway.send_signal(signal.SIGSTOP)  # so that they're read in one go, with a known last batch
        send_burst(340)
        node.send(PINGREQ, b"node")
        grower.send(PUBLISH, b"\x42t2" + u16(1) + b"21")
        send_burst(16)
        gateway.send_signal(signal.SIGCONT)
        assert node.receive() == (PINGRESP, b"")
        answered = time.monotonic()
        limit_files(1)
        assert any(b"couldn't save" in line for line in gateway.stderr)
        limit_files(resource.RLIM_INFINITY)

        time.sleep(max(0, answered + 2 - time.monotonic()))
        assert node.ask(PINGREQ, b"node") == (PUBLISH, b"\x42t2" + u16(1) + b"21")
        gateway.kill()
        assert b"is lost" not in gateway.stderr.read()


if sys.argv[1:] == ["--memory"]:
    check_full_memory("1G")
elif sys.argv[1:] == ["--little-memory"]:
    check_full_memory("128M")
    for each in HOARDS:
        check_hoarding(each)
elif sys.argv[1:] == ["--busy"]:
    check_busy_spell()
elif sys.argv[1:] == ["--retained"]:
    check_search()
    check_departures("disconnect")
    check_departures("oversleep")
    check_departures("forgotten")
    check_setpoints(node_count=1999, topics=500)
elif sys.argv[1:] == ["--full"]:
    check(node_count=1999, messages=500, filters=64)
elif sys.argv[1:] == ["--flood"]:
    check_flood()
    check_pile_up("freeze")
    check_pile_up("restart")
else:
    check(node_count=1999, messages=BURST, filters=1)
    check(node_count=2, messages=500, filters=64)
    check_setpoints(node_count=1999, topics=10)
    check_setpoints(node_count=2, topics=500)
    check_turnover()
    check_old_data()
