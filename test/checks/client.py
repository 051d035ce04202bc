"""An MQTT-SN client for the checks. It shares no code with the gateway."""
import itertools, os, select, socket, struct

ADDRESS = ("127.0.0.1", int(os.environ["PORT"]))
CONNECT, CONNACK, REGISTER, REGACK = 0x04, 0x05, 0x0A, 0x0B
PUBLISH, PUBACK, PUBCOMP, PUBREC, PUBREL = 0x0C, 0x0D, 0x0E, 0x0F, 0x10
SUBSCRIBE, SUBACK, UNSUBSCRIBE = 0x12, 0x13, 0x14
PINGREQ, PINGRESP, DISCONNECT = 0x16, 0x17, 0x18
QOS_2, RETAINED_QOS_1 = b"\x40", b"\x30"
DUP = 0x80
BURST = 50  # How many messages the controller sends without waiting.
LONGEST_TOPIC = b"bay/" + b"t" * 251


def u16(number):
    return struct.pack(">H", number)


def largest_payload(number):
    return u16(number) * 256


def long_name(number):
    return b"bay/%0251d" % number


class Client:
    def __init__(self):
        self.socket = socket.socket(socket.AF_INET, socket.SOCK_DGRAM)
        self.socket.connect(ADDRESS)
        self.socket.settimeout(30)

    def ask(self, kind, body):
        self.send(kind, body)
        return self.receive()

    def send(self, kind, body):
        length = bytes([len(body) + 2]) if len(body) < 254 else b"\x01" + u16(len(body) + 4)
        self.socket.send(length + bytes([kind]) + body)

    def receive(self):
        reply = self.socket.recv(65535)
        reply = reply[3:] if reply[0] == 1 else reply[1:]
        return reply[0], reply[1:]

    def discard_unread(self):
        while select.select([self.socket], [], [], 0)[0]:
            self.socket.recv(65535)

    def connect(self, name):
        assert self.ask(CONNECT, b"\x00\x01" + u16(3600) + name) == (CONNACK, b"\x00")


def send_steadily(client, requests):
    """Keeps 200 requests unanswered, so that the gateway always has more waiting."""
    client.socket.setsockopt(socket.SOL_SOCKET, socket.SO_RCVBUF, 1 << 20)  # for all their replies
    unanswered = 0
    for kind, body in requests:
        client.send(kind, body)
        if unanswered < 200:
            unanswered += 1
        else:
            client.receive()
    for _ in range(unanswered):
        client.receive()


def pour(client, requests):
    """Sends requests that may get no answer. After each burst, a ping has to get one."""
    requests = iter(requests)
    while burst := list(itertools.islice(requests, BURST)):
        for kind, body in burst + [(PINGREQ, b"")]:
            client.send(kind, body)
        while client.receive()[0] != PINGRESP:
            pass


def register_all(client, names):
    """On a new gateway, their ids count from 1."""
    send_steadily(client, ((REGISTER, bytes(4) + name) for name in names))


def retain_all(controller, ids, payload):
    for first in range(0, len(ids), BURST):
        burst = ids[first : first + BURST]
        for each in burst:
            controller.send(PUBLISH, RETAINED_QOS_1 + u16(each) + u16(1) + payload)
        for each in burst:
            assert controller.receive() == (PUBACK, u16(each) + u16(1) + b"\x00")
