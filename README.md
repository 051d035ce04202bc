# Sleeping Sensor Gateway

Greenhouse nodes save their batteries by sleeping most of the day, so they miss what's sent to them.
This gateway holds the setpoints that a grower's controller publishes, such as target temperatures,
and delivers them in order when a node wakes and pings. It speaks MQTT-SN 1.2 over UDP, and is its
own broker. It saves everything to disk before acknowledging it.

## Running it

    stet build
    tmp/main --listen 127.0.0.1:1884 --data data

It logs lost and forgotten clients to standard error, and SIGTERM stops it. It exits with code 2 if
an option is missing or wrong, and with 3 if another gateway is using its data.

MQTT-SN has no passwords, so anyone who can reach the port can act as any client, or fill the
gateway. Keep it on a network that you trust.

## Delivering a setpoint to a sleeping node

Start the gateway on a new data folder, and run this Python program in another terminal. It puts a
node to sleep, publishes a setpoint, and wakes the node. It prints each reply, and the last but one
is the PUBLISH that brings the node its 21.5.

```python
import socket

node, controller = (socket.socket(type=socket.SOCK_DGRAM) for _ in range(2))

def ask(client, packet):
    client.sendto(bytes([len(packet) + 1]) + packet, ("127.0.0.1", 1884))
    print(client.recv(1024)[1:])

ask(node, b"\x04\x04\x01\x00\x3cnode")            # CONNECT
ask(node, b"\x12\x22\x00\x01t1")                  # SUBSCRIBE to t1 at QoS 1
ask(node, b"\x18\x0e\x10")                        # DISCONNECT, to sleep for an hour
ask(controller, b"\x04\x04\x01\x00\x3cgrower")    # CONNECT
ask(controller, b"\x0c\x22t1\x00\x0121.5")        # PUBLISH 21.5
ask(node, b"\x16node")                            # PINGREQ, which gets the setpoint
ask(node, b"\x0dt1\x00\x01\x00")                  # PUBACK, which gets the PINGRESP
```

## Keeping a current setpoint

Publish a setpoint with the retain flag, and it becomes its topic's current one. It replaces the
older retained ones on that topic that are still waiting for a sleeper, and a node that subscribes
later gets it without waiting for the next publish. This goes on from the example above:

```python
ask(controller, b"\x0c\x32t1\x00\x0222")          # PUBLISH 22, with the retain flag (0x10)
ask(controller, b"\x0c\x32t1\x00\x0323")          # PUBLISH 23, which replaces it
ask(node, b"\x16node")                            # PINGREQ, which gets just 23
ask(node, b"\x0dt1\x00\x02\x00")                  # PUBACK, which gets the PINGRESP

newcomer = socket.socket(type=socket.SOCK_DGRAM)
ask(newcomer, b"\x04\x04\x01\x00\x3cnew")         # CONNECT
ask(newcomer, b"\x12\x22\x00\x01t1")              # SUBSCRIBE to t1 at QoS 1
print(newcomer.recv(1024)[1:])                    # 23, with the retain flag
```

- **Send one-off commands, such as a dose of feed, without the flag.** A retained one could be
  replaced before it arrives, and every new session that subscribes would get it again.
- **Publish each topic at one QoS.** A message doesn't replace one that a node would get at a higher
  QoS, or one whose delivery has begun.
- To leave a topic with no current setpoint, publish an empty retained message. Subscribers get that
  too.
- A SUBSCRIBE brings each matching topic's current setpoint, unless that session has it already.
  Only those copies have the retain flag, and a sleeper gets them when it pings.
- **A SUBSCRIBE's setpoints have to fit among the node's 500 waiting messages.** Otherwise the
  SUBACK says "congestion", and the node isn't subscribed. It can collect its backlog and try again,
  or use narrower filters.
- **A node with a small buffer should subscribe at QoS 1 or 2,** which go one at a time. At QoS 0
  they all come at once, and subscribing again won't bring back one that it dropped.

## Retrying

UDP can deliver a packet twice, and late. So for 30 s, the gateway may ignore a packet that looks
like a copy of an earlier one. NOTES.md has the exact rules, and a client that follows this advice
will seldom meet them.

- **After silence or a DISCONNECT, retry a QoS 2 message with the same id,** since it may have been
  accepted. **Straight after a refusal, give it a new id,** or it has to wait.
- **Give each SUBSCRIBE and UNSUBSCRIBE a new id.**
- **If a CONNECT gets no answer, retry it at least every 12 s.** Once connected, answer any PINGREQ.
- **A node that has been lost should connect clean and subscribe again,** since a CONNACK can't say
  whether its session was kept.
- **A script that uses a new client id each time should ask for a clean session,** which leaves
  nothing behind. It should use a new port each time too, or a late copy of one run's dose can count
  as the next's.

## When the gateway is full

It keeps 2,000 sessions at most. When a client with a new id connects to a full gateway, the gateway
forgets the lost or disconnected client that has been silent longest. It saves the swap before it
sends the CONNACK, and logs it:

    "job0001" was forgotten to make room for "new"

That client's subscriptions and backlog go with it, and it's a new client if it comes back. What it
published stays, both held messages and current setpoints.

A sleeping node keeps its place until it's lost. So does a client that left midway through
publishing at QoS 2, until it sends its PUBREL or its 7 days are over, since its retry could
otherwise take effect twice. If nobody can go, the CONNECT gets "congestion".

## How much memory it needs

**Give a full gateway a limit of 2.5 GB,** as in `STET_MEMORY=2560M`. Without that setting, the
limit is the container's or the machine's memory. Only 70% of it is used for data. With every
backlog full of the largest messages, that data is about 900 MB, or 1.3 GB if they're all retained,
and a restart takes about 10 s. Clients that each use tens of thousands of topics need more.

With less, it fills sooner: 1 GB holds about 385 of the largest messages for each of 1,999 nodes. A
new PUBLISH then gets "congestion" at any QoS, and so does a REGISTER or a SUBSCRIBE that would add
anything. Nodes still collect all that was acknowledged, which makes room.

## What it covers

The gateway supports clean and lasting sessions, keep-alives, REGISTER in both directions, short
topic names, subscribing with `+` and `#`, unsubscribing, QoS 0 to 2, retained messages, and sleep.

It leaves out discovery, forwarders and QoS -1 (all ignored), wills (such a CONNECT is refused),
predefined topic ids (refused), and any upstream broker.

The protocol leaves some choices open, and these are the gateway's.

| Choice | What the gateway does |
|-|-|
| Retries | It retries every 5 s. After five tries, a woken node is taken to be asleep again, and its next ping resumes the exchange. An active client is then retried once a minute. |
| Lost | A client is lost after a silence of 1.5 times the announced sleep, or the keep-alive if it's active, counting from the gateway's answer. Its pings then get DISCONNECT until it connects again. |
| A lost or disconnected client's backlog | It's dropped with a clean session. Otherwise it's kept for 7 days, unless a full gateway forgets the client first. When the backlog is full, the oldest waiting message makes way. |
| Any other full backlog | A QoS 1 or 2 PUBLISH is refused with "congestion", and goes to nobody. A QoS 0 one skips that client. But any backlog has room for a retained message that replaces something in it. |
| Limits | Each of the 2,000 clients may have 500 waiting messages, 64 subscriptions and 256 unreleased QoS 2 messages. A payload may have 512 bytes and a topic name 255, and there may be 65,534 topic names in all. After 100,000 QoS 2 messages in 30 s, new ones are refused with "congestion". |

NOTES.md has the rules that must always hold, with their limits, and the finer rules.

## What's proved, and what's only tested

Each proof is about what one packet or one run of the timers does to the gateway's state, whatever
that packet is. The proofs say what never happens, and nothing of the network or the node. That a
valid CONNECT, SUBSCRIBE or PUBLISH is accepted, that a held message is ever sent, and that the
timers run at all, are only tested. So is any rule that isn't called proved below.

**A setpoint is kept until its node has it.** It's proved that acknowledging a new QoS 1 or 2
PUBLISH adds one copy to each subscriber's backlog and to no other, and that refusing one adds none.
Until a node is lost or disconnected, a held message only goes if the node acknowledges it, refuses
it or connects clean, or if it's retained and still waiting, and a newer retained one on its topic
is held at no lower a QoS. One at QoS 0 is only proved to be kept while its node sleeps and sends
nothing. It's only tested that a change is on disk before it's acknowledged and survives a crash,
that a lost node's backlog is kept for 7 days, which names a filter matches, which name a topic id
stands for, and that a QoS 0 PUBLISH is held.

**Setpoints arrive in order, and a QoS 2 one takes effect once.** It's proved that messages only
join the end of a backlog, and that a PUBLISH that's sent is the oldest one held, with its topic,
payload and QoS. A held message keeps its id, and isn't published again once its PUBREC has counted.
A repeat of an unreleased QoS 2 id changes no backlog, and the id stays unreleased until its PUBREL
or its session's end. Each refusal of a QoS 2 PUBLISH is put on record, and none that's on record is
acknowledged. The whole journey from controller to node is only tested. So is that a delivered
message doesn't come back, that a copy is ignored after its PUBREL, which packets count as the same,
and that each record lasts for its 30 s.

**A sleeping node is left alone, and isn't given up early.** It's proved that a message is only sent
to a client that's connected or that its own ping has woken, and that a sleeper is only sent
PINGRESP when nothing is held for it. A sleep is recorded at no less than its announced length, and
starts again at a restart and at each of the node's packets, apart from a CONNECT that's refused.
Nobody else's packet ends or shortens it, and no timer does before it's over. Nor does a CONNECT or
a DISCONNECT from the node's address in its first 30 s, and a PINGRESP only does while the node is
on record as being asked. The timers only run after a read has found no datagram waiting. It's only
tested that a sleep counts from its answer however slow the disk is, that the timers start again
after a crash or a failed save, that the node's other packets don't cut its sleep short by mistake,
and that a connected client gets its whole keep-alive.

**A node that subscribes gets the current setpoints, and stays subscribed.** It's proved that a new
retained PUBLISH that's acknowledged becomes its topic's current setpoint, or leaves it with none if
it's empty. No other kind of packet changes one, and nor does a timer, a refused QoS 1 or 2 PUBLISH
or a QoS 2 repeat. A SUBSCRIBE only picks the current setpoints of matching topics, and none that's
held for that client or on record as sent to it. One that's refused leaves the subscriptions and
backlogs alone. A repeated SUBSCRIBE or UNSUBSCRIBE doesn't change a subscription while it's on
record in that session, along with a later request that was accepted. It's only tested that a
SUBSCRIBE brings every setpoint that it should and none twice, that a retained message replaces all
that it should, that one at QoS 0 becomes current, and that a copy of a clean CONNECT wipes nothing.

**A full gateway only forgets a client that has gone.** It's proved that no change takes the gateway
past 2,000 sessions. A packet only ends another client's session if it's a CONNECT with a new id,
the gateway was full, and the new client is then connected. It ends just one, whose client was lost
or disconnected and had no unreleased QoS 2 id, and a CONNECT only gets "congestion" if there's no
such client. With no memory to spare, no PUBLISH adds to a backlog. That a full backlog only makes
way if its client is lost or disconnected is checked on every call. It's only tested that the client
that goes is the longest silent, which messages fit among the 500, that the gateway refuses in time
when memory runs out, and that nodes can then collect.

**No datagram stops the gateway.** It's proved that reading or writing a packet never panics. That
acting on one doesn't is only tested, and so are the wire format and the retry times.

In all of these, "acknowledged" and "refused" mean what the gateway decided. That its reply says the
same, and goes to the right address, is only tested. A packet counts as a node's own if it gives the
node's id, or gives none and comes from its address. The proofs take the store's word for its
tables, and leave out a change that panics, which saves nothing. Several rely on each outbox
agreeing with the held messages, which is proved of a new gateway and kept by every change, but
isn't checked of the data that's read from disk.

The tests run clients over a network that loses, repeats and delays datagrams, compare the gateway
with plain models, and add crashes, a bad disk and a frozen process. Scripts drive the built program
at its limits, run it out of memory, and start it on data that earlier versions saved. It hasn't
been tried with anyone else's MQTT-SN client.

## Where things are

All that the gateway knows is in the tables of state.stet. Only main.stet and udp.stet ever wait or
read a clock.

| In src/ | What it's for |
|-|-|
| main.stet, udp.stet | They read the options, and run the one loop, which saves each turn and then sends its replies. |
| gateway.stet | It passes each packet to the modules below, and runs the timers. |
| turn.stet, memory.stet | They say what a turn may send, and how much memory it may use. |
| sessions.stet, asking.stet, eviction.stet | They connect clients and put them to sleep, ask a sleeper if it has really connected, and make room in a full gateway. |
| registry.stet, subscriptions.stet | They keep the topic ids, and who wants which topics. |
| publishing.stet, retained.stet, delivery.stet | They accept messages, keep the current setpoints, and send each client its backlog. |
| recent.stet | It's the record by which a late copy of a PUBLISH or a subscription request is known. |
| backlog.stet, outbox.stet, inbox.stet, link.stet | They have the rules for one client's messages and timers. |
| packet.stet, topic.stet | They have the wire format, and topic names and filters. |
| promises.stet | It defines the terms of the main claims, which are on `gateway.receive`, `gateway.run_timers`, `publishing.publish` and `Turn.deliver`. |

| Tests | What they do |
|-|-|
| src/bench.tests | It's a gateway with no network, disk or clock, and has the helpers that the tests share. Each module's own tests are beside it. |
| src/gateway.tests, sleepers.tests, copies.tests, refusals.tests | They play clients whose packets are lost, repeated or late. |
| src/model.tests, eviction.tests | They compare retained messages, and a full gateway, with plain models. |
| src/main.tests | It runs the real main on a simulated network, disk and clock. |
| test/run.py, test/checks/ | run.py lists the checks that each script in test/ and slow/ runs on the built program. They use a client of their own. |

`stet prove --thorough` proves the claims, and `stet test --thorough --scripts` runs all but the
scripts in slow/. Run one of those by hand, as in `PROGRAM=tmp/main PORT=1884 slow/full.sh`.
