# Sleeping Sensor Gateway

An MQTT-SN 1.2 gateway over UDP, for greenhouse nodes that sleep most of the day. It holds the
setpoints that a controller publishes, and delivers them in order when a node wakes and pings. It's
its own broker, and saves everything to disk before acknowledging it.

## Running it

    stet build
    tmp/main --listen 127.0.0.1:1884 --data data

SIGTERM stops it, and it logs lost nodes to standard error. MQTT-SN has no passwords, so anyone who
can reach the port can act as any client, or fill the gateway. Keep it on a network that you trust.

In another terminal, this puts a node to sleep, publishes a setpoint, and wakes the node:

```python
import socket

node, controller = (socket.socket(type=socket.SOCK_DGRAM) for _ in range(2))

def ask(client, packet):
    client.sendto(bytes([len(packet) + 1]) + packet, ("127.0.0.1", 1884))
    print(client.recv(1024)[1:])

ask(node, b"\x04\x04\x01\x00\x3cnode")            # CONNECT
ask(node, b"\x12\x22\x00\x01t1")                  # SUBSCRIBE to t1 at QoS 1
ask(node, b"\x18\x0e\x10")                        # DISCONNECT, to sleep for an hour
ask(controller, b"\x04\x04\x01\x00\x3cgrower")    # CONNECT
ask(controller, b"\x0c\x22t1\x00\x0121.5")        # PUBLISH 21.5
ask(node, b"\x16node")                            # PINGREQ, which gets the setpoint
ask(node, b"\x0dt1\x00\x01\x00")                  # PUBACK, which gets the PINGRESP
```

## What it covers

Connecting with a clean or a lasting session, keep-alives, REGISTER in both directions, short topic
names, subscribing with `+` and `#`, unsubscribing, QoS 0 to 2, and sleep.

It leaves out discovery, forwarders and QoS -1 (all ignored), wills (such a CONNECT is refused),
predefined topic ids (refused), retained messages (the flag is ignored), and any upstream broker.

| Choice | |
|-|-|
| Retries | Every 5 s. After five tries, a woken node is taken to be asleep again, and its next ping resumes the exchange. An active client is then retried once a minute. |
| Lost | After a silence of 1.5 times the announced sleep, or the keep-alive if it's active. Its pings then get DISCONNECT until it connects again. |
| A lost or disconnected client's backlog | Dropped with a clean session. Otherwise it's kept for 7 days, and when it's full, the oldest waiting message makes way. |
| Any other full backlog | A QoS 1 or 2 PUBLISH is refused with "congestion", and goes to nobody. A QoS 0 one skips that client. |
| Limits | 2,000 clients, each with 500 waiting messages, 64 subscriptions and 256 unreleased QoS 2 messages. 512 bytes in a payload, 255 in a topic name, and 65,534 topic names in all. |

With every backlog full of the largest messages, it uses about 800 MB and restarts in about 10 s.
NOTES.md has the finer rules, and what exactly-once assumes of the network.

## How sure it is

Proved:
- A client's outbox has one message in flight at a time, always starts the oldest waiting one, and
  never goes back. An acknowledgment counts only if it has the awaited kind and message id.
- A message in flight keeps its id, and once its PUBREC has counted, the packet built for it is
  always PUBREL.
- A QoS 2 PUBLISH is accepted only if its id isn't among its sender's unreleased ones. Recording or
  releasing one id leaves the others as they were.
- A sleeper's deadline is set to 1.5 times its sleep from that moment, and a client is given up only
  if its deadline has passed.
- Reading or writing a packet never panics.

Checked on every call: an old message only makes way in the backlog of a lost or disconnected client.

Only tested: that those parts are joined up and saved properly, which includes order and
exactly-once from controller to node, and renewing a deadline at each packet. So are topic matching,
the wire format, retries, and silence toward a sleeper. src/gateway.tests runs controllers and drowsy
nodes over a network that loses, repeats and delays datagrams. src/main.tests adds crashes, a bad
disk and a changed clock. test/run.py and slow/full.sh drive the built program at its limits. It
hasn't been tried with anyone else's MQTT-SN client.

## Where things are

In src/, udp.stet is the only loop, and gateway.stet passes each packet to sessions, registry,
subscriptions, publishing or delivery. They edit the tables in state.stet, and never wait. The rules
for one client are in outbox, inbox and link, and the formats are in packet and topic.
