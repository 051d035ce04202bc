"""An MQTT-SN client for the checks. It shares no code with the gateway."""
import itertools, os, select, socket

from .packets import *

ADDRESS = ("127.0.0.1", int(os.environ["PORT"]))
BURST = 50  # How many messages the controller sends without waiting.
LONGEST_TOPIC = b"bay/" + b"t" * 251


def largest_payload(number):
    return u16(number) * 256


def long_name(number):
    return b"bay/%0251d" % number


class Client:
    def __init__(self, port=None):
        """The port is for a client whose address is in saved data."""
        self.socket = socket.socket(socket.AF_INET, socket.SOCK_DGRAM)
        if port:
            self.socket.setsockopt(socket.SOL_SOCKET, socket.SO_REUSEADDR, 1)
            self.socket.bind(("127.0.0.1", port))
        self.socket.connect(ADDRESS)
        self.socket.settimeout(30)

    def ask(self, packet):
        self.send(packet)
        return self.receive()

    def send(self, packet):
        self.socket.send(encode(packet))

    def receive(self):
        return decode(self.socket.recv(65535))

    def is_ignored(self, packet):
        self.send(packet)
        return not select.select([self.socket], [], [], 1)[0]

    def discard_unread(self):
        while select.select([self.socket], [], [], 0)[0]:
            self.socket.recv(65535)

    def connect(self, name, flags=0, keep_alive=3600):
        assert self.ask(connect(name, flags, keep_alive)) == connack(ACCEPTED)

    def subscribe(self, flags, pattern, message_id=1):
        assert return_code(self.ask(subscribe(flags, pattern, message_id)), SUBACK) == ACCEPTED

    def disconnect(self, sleep_seconds=None):
        assert self.ask(disconnect(sleep_seconds)) == disconnect()


def send_steadily(client, requests):
    """Keeps 200 requests unanswered, so that the gateway always has more waiting."""
    client.socket.setsockopt(socket.SOL_SOCKET, socket.SO_RCVBUF, 1 << 20)  # for all their replies
    unanswered = 0
    for packet in requests:
        client.send(packet)
        if unanswered < 200:
            unanswered += 1
        else:
            client.receive()
    for _ in range(unanswered):
        client.receive()


def pour(client, requests):
    """Sends requests that may get no answer. After each burst, a ping has to get one."""
    requests = iter(requests)
    while burst := list(itertools.islice(requests, BURST)):
        for packet in burst + [pingreq()]:
            client.send(packet)
        while client.receive() != pingresp():
            pass


def register_all(client, names):
    """On a new gateway, their ids count from 1."""
    send_steadily(client, map(register, names))


def retain_all(controller, ids, payload):
    for first in range(0, len(ids), BURST):
        burst = ids[first : first + BURST]
        for each in burst:
            controller.send(publish(QOS_1 | RETAIN, each, 1, payload))
        for each in burst:
            assert controller.receive() == puback(each, 1, ACCEPTED)
