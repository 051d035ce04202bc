# Sleeping Sensor Gateway

An MQTT-SN 1.2 gateway over UDP, for greenhouse nodes that sleep most of the day. It holds the
setpoints that a controller publishes, and delivers them in order when a node wakes and pings. It's
its own broker, and saves everything to disk before acknowledging it.

## Running it

    stet build
    tmp/main --listen 127.0.0.1:1884 --data data

SIGTERM stops it, and it logs lost and forgotten clients to standard error. MQTT-SN has no
passwords, so anyone who can reach the port can act as any client, or fill the gateway. Keep it on a
network that you trust.

In another terminal, this puts a node to sleep, publishes a setpoint, and wakes the node:

```python
import socket

node, controller = (socket.socket(type=socket.SOCK_DGRAM) for _ in range(2))

def ask(client, packet):
    client.sendto(bytes([len(packet) + 1]) + packet, ("127.0.0.1", 1884))
    print(client.recv(1024)[1:])

ask(node, b"\x04\x04\x01\x00\x3cnode")            # CONNECT
ask(node, b"\x12\x22\x00\x01t1")                  # SUBSCRIBE to t1 at QoS 1
ask(node, b"\x18\x0e\x10")                        # DISCONNECT, to sleep for an hour
ask(controller, b"\x04\x04\x01\x00\x3cgrower")    # CONNECT
ask(controller, b"\x0c\x22t1\x00\x0121.5")        # PUBLISH 21.5
ask(node, b"\x16node")                            # PINGREQ, which gets the setpoint
ask(node, b"\x0dt1\x00\x01\x00")                  # PUBACK, which gets the PINGRESP
```

## Keeping a current setpoint

Publish a setpoint with the retain flag, and it becomes its topic's current one. It replaces the
older retained ones on that topic that are still waiting for a sleeper, and a node that subscribes
later gets it without waiting for the next publish. This goes on from the example above:

```python
ask(controller, b"\x0c\x32t1\x00\x0222")          # PUBLISH 22, with the retain flag (0x10)
ask(controller, b"\x0c\x32t1\x00\x0323")          # PUBLISH 23, which replaces it
ask(node, b"\x16node")                            # PINGREQ, which gets just 23
ask(node, b"\x0dt1\x00\x02\x00")                  # PUBACK, which gets the PINGRESP

newcomer = socket.socket(type=socket.SOCK_DGRAM)
ask(newcomer, b"\x04\x04\x01\x00\x3cnew")         # CONNECT
ask(newcomer, b"\x12\x22\x00\x01t1")              # SUBSCRIBE to t1 at QoS 1
print(newcomer.recv(1024)[1:])                    # 23, with the retain flag
```

- **Send one-off commands, such as a dose of feed, without the flag.** A retained one could be
  replaced before it arrives, and every new session that subscribes would get it again.
- **Publish each topic at one QoS.** A message doesn't replace one that a node would get at a higher
  QoS, or one whose delivery has begun.
- To leave a topic with no current setpoint, publish an empty retained message. Subscribers get that
  too.
- A SUBSCRIBE brings each matching topic's current setpoint, unless that session has it already.
  Only those copies have the retain flag, and a sleeper gets them when it pings.
- **A SUBSCRIBE's setpoints have to fit among the node's 500 waiting messages.** Otherwise the SUBACK
  says "congestion", and the node isn't subscribed. It can collect its backlog and try again, or use
  narrower filters.
- **A node with a small buffer should subscribe at QoS 1 or 2,** which go one at a time. At QoS 0 they
  all come at once, and subscribing again won't bring back one that it dropped.

## When the gateway is full

It keeps 2,000 sessions at most. When a client with a new id connects to a full gateway, the gateway
forgets one that's lost or disconnected, saves the swap before it sends the CONNACK, and logs it:

    "job0001" was forgotten to make room for "new"

- **The one that has been silent longest goes,** counting from its last packet. Once it's lost or
  disconnected, only one that gives its id counts. A restart starts everyone's silence afresh, and
  of two that tie, the id that comes first by its bytes goes.
- Its subscriptions and backlog go with it, and it's a new client if it comes back, so it should
  connect clean and subscribe again. What it published stays, both held messages and current
  setpoints.
- **A sleeping node keeps its place** until it's lost.
- **So does a client that left midway through publishing at QoS 2,** until it sends its PUBREL or
  its 7 days are over. Otherwise its retry could take effect twice.
- If nobody can go, the CONNECT gets "congestion". Nobody is forgotten for a CONNECT that's refused,
  or that has a known id.

A script that uses a new id each time should ask for a clean session, which leaves nothing behind.
It should use a new port each time too, or a late copy of one run's dose can count as the next's.

## How much memory it needs

**Give a full gateway a limit of 2.5 GB,** as in `STET_MEMORY=2560M`. Without that setting, the
limit is the container's or the machine's memory. Only 70% of it is used for data. With every
backlog full of the largest messages, that data is about 900 MB, or 1.3 GB if they're all retained,
and a restart takes about 10 s. Clients that each use tens of thousands of topics need more.

With less, it fills sooner: 1 GB holds about 385 of the largest messages for each of 1,999 nodes. A
new PUBLISH then gets "congestion", and so does a REGISTER or a SUBSCRIBE that would add anything.
Nodes still collect all that was acknowledged, which makes room. A full disk is different: nothing
that has to be saved is answered until there's space.

## Late copies

UDP can deliver a packet twice, and late. The gateway guards against a copy for 30 s, and a restart
or a failed save may start those again. After that, a copy counts as a new packet.

- **To retry a refused QoS 2 message, give it a new id.** The same id, topic and payload aren't
  accepted until 30 s after their last refusal. But after silence or a DISCONNECT, keep the id,
  since the message may have been accepted.
- **Give each SUBSCRIBE and UNSUBSCRIBE a new id.** For 30 s, a repeat that would undo a later
  request on that filter gets no answer. A copy from an earlier session isn't recognized.
- **A CONNECT or a DISCONNECT leaves a node asleep,** for 30 s after it announces its sleep. One
  that has really connected shows it by answering a PINGREQ within 30 s of its CONNECT, or else gets
  its setpoints at its pings. A sleeper that wakes and answers in those 30 s is taken for connected.
- **A clean CONNECT has to wait out those 30 s.** So does a second one in a clean session's first
  30 s, if that would lose anything. Its client isn't lost meanwhile if it retries at least every
  12 s.

## What it covers

Connecting with a clean or a lasting session, keep-alives, REGISTER in both directions, short topic
names, subscribing with `+` and `#`, unsubscribing, QoS 0 to 2, retained messages, and sleep.

It leaves out discovery, forwarders and QoS -1 (all ignored), wills (such a CONNECT is refused),
predefined topic ids (refused), and any upstream broker.

| Choice | |
|-|-|
| Retries | Every 5 s. After five tries, a woken node is taken to be asleep again, and its next ping resumes the exchange. An active client is then retried once a minute. |
| Lost | After a silence of 1.5 times the announced sleep, or the keep-alive if it's active, counting from the gateway's answer. Its pings then get DISCONNECT until it connects again. |
| A lost or disconnected client's backlog | Dropped with a clean session. Otherwise it's kept for 7 days, unless a full gateway forgets the client first. When the backlog is full, the oldest waiting message makes way. |
| Any other full backlog | A QoS 1 or 2 PUBLISH is refused with "congestion", and goes to nobody. A QoS 0 one skips that client. But any backlog has room for a retained message that replaces something in it. |
| Limits | 2,000 clients, each with 500 waiting messages, 64 subscriptions and 256 unreleased QoS 2 messages. 512 bytes in a payload, 255 in a topic name, and 65,534 topic names in all. After 100,000 QoS 2 messages in 30 s, new ones are refused with "congestion". |

NOTES.md has the finer rules and the stated limits, such as what exactly-once assumes of the
network.

## How sure it is

Proved, for any packets at all:
- **Held once.** When a new QoS 1 or 2 PUBLISH is acknowledged, each client with a matching
  subscription has gained one copy at the end of its backlog, and nobody else has. One that's
  refused, or repeats an unreleased QoS 2 id, changes no backlog. An id stays unreleased until its
  PUBREL or its session's end.
- **Refused means refused.** Each refusal of a QoS 2 PUBLISH is put on record, and none that's on
  record is acknowledged. With no memory to spare, no PUBLISH adds to a backlog.
- **Kept.** Until a node is lost or disconnected, a message that's held for it only goes if it's
  replaced, or the node acknowledges it, refuses it or connects clean. One at QoS 0 is only proved
  to be kept while its node sleeps and sends nothing.
- **Replaced fairly.** Only a retained message that's still waiting is replaced, and only when
  another retained one on its topic has joined the end of that backlog, at no lower a QoS.
- **Current.** A new retained PUBLISH that's acknowledged becomes its topic's current setpoint, or
  leaves it with none if it's empty. No other kind of packet changes a current setpoint, and nor does
  a timer, a refused QoS 1 or 2 PUBLISH, or a repeat of an unreleased QoS 2 id.
- **Subscribing.** A SUBSCRIBE only picks the current setpoints of matching topics, and none that's
  already held for that client or on record as sent to it. A refused SUBSCRIBE leaves the
  subscriptions and the backlogs as they were.
- **Not undone.** Each SUBSCRIBE or UNSUBSCRIBE with a valid filter that's answered is put on
  record. A repeat doesn't change its subscription while it's on record in that session, along with
  a later request that was accepted.
- **In order.** A PUBLISH that's sent is the oldest message held for that client, with its topic,
  payload and QoS. Messages only join the end of a backlog. While one is held, it never changes, it
  keeps its message id, and once its PUBREC has counted, it isn't published again.
- **Never early.** A sleep is recorded at no less than its announced length. Nobody else's packet
  ends or shortens it, and no timer does before it's over. For 30 s after the announcement, nor does
  a CONNECT or a DISCONNECT from the node's address. The sleep that's on record starts again at a
  restart and at each of the node's packets, apart from a CONNECT that's refused. A PINGRESP only
  makes a sleeper active until the time on record for asking it.
- **Left alone.** A message is only sent to a client that's connected, or that its own ping has
  woken. A sleeper is only sent PINGRESP when nothing is held for it.
- **Never overfull.** No change takes the gateway past 2,000 sessions.
- **One for one.** A packet only ends another client's session if it's a CONNECT with a new id, the
  gateway was full, and the new client is then connected. It ends just one, whose client was lost or
  disconnected and had no unreleased QoS 2 id. A CONNECT only gets "congestion" if its id is new,
  the gateway is full, and there's no such client.
- **Longest silent.** The search for a client to forget finds the one with the longest silence on
  record, or the first id in a tie. That the record is right, and that this client is the one that
  goes, are only tested.
- The timers only run after a read has found no datagram waiting.
- Reading or writing a packet never panics.

Where the proofs stop:
- Each is about one packet or one run of the timers, as the gateway sees it. They say nothing of the
  network or the node, so NOTES.md's limits on late datagrams apply. A packet counts as a node's own
  if it gives the node's id, or gives none and comes from its address.
- They say what never happens. That a valid CONNECT or PUBLISH is accepted, that a held message is
  ever sent, and that the timers run at all, are only tested.
- "Acknowledged" and "refused" mean what the gateway decided. That its reply says the same is only
  tested.
- Several rely on the outboxes agreeing with the held messages. That's proved of a new gateway and
  kept by every change, but isn't checked of the data that's read from disk.
- They take the store's word for its tables, and leave out a change that panics, which saves
  nothing.

Checked on every call: a full backlog only makes way if its client is lost or disconnected.

Only tested:
- That each packet goes to the right address, and only once its change is on disk. That the state
  survives a crash, and that the loop restarts the timers after a crash or a failed save.
- Order and exactly-once from controller to node, including a copy that comes after its PUBREL or
  its session's end. That nothing but a PUBLISH or a SUBSCRIBE adds to a backlog, so that a
  delivered message doesn't come back.
- That a client's own packets don't cut its sleep short after the first 30 s, or make it count as
  connected or disconnected, unless it asks for that.
- That a connected client gets its whole keep-alive before it's lost, and that a lost or
  disconnected client's backlog is kept for its 7 days.
- That a SUBSCRIBE takes effect, and that a copy of the client's clean CONNECT doesn't undo it.
- That a retained message replaces all that it should, and which messages fit among the 500.
- That a SUBSCRIBE brings every setpoint that it should, in order, at the right QoS and with the
  retain flag. That the record of what a session was sent is right, so that nothing comes twice.
- That a retained QoS 0 PUBLISH becomes current, and that data from before retained messages opens.
- That a forgotten client's subscriptions and backlog go, and that the swap is logged.
- That a sleep counts from when its answer was sent, however slow the disk is, and that a client
  isn't lost while its CONNECT is kept waiting.
- That refusals and subscription requests stay on record for their 30 s, even across a restart, and
  no longer. Which packets count as the same. That a sleeper is only asked for 30 s.
- That the gateway refuses in time when memory runs out, and that nodes can then collect.
- That a late copy is still doubted if it had to wait for a stalled gateway.
- That a wake ends with its PINGRESP or after five tries, and that a late CONNECT or DISCONNECT
  leaves a sleeper's backlog alone.
- Which names a filter matches, which name a publisher's id stands for, holding a QoS 0 PUBLISH, the
  wire format, the retry times, and that no packet panics once it's decoded.

src/gateway.tests runs controllers and drowsy nodes over a network that loses, repeats and delays
datagrams. In src/sleepers.tests, nodes reconnect and get lost while their CONNECTs and DISCONNECTs
come late, and in src/copies.tests, a controller's packets are repeated across its clean sessions.
src/refusals.tests and src/subscriptions.tests repeat refused messages and subscription requests.
src/model.tests compares the handling of retained messages with a plain model, and
src/eviction.tests does the same for a full gateway.
src/main.tests adds crashes, a bad disk, a frozen process, steady traffic and a changed clock.
The scripts in test/ and slow/ drive the built program at its limits, and run it out of memory. It
hasn't been tried with anyone else's MQTT-SN client.

## Where things are

In src/, udp.stet is the only loop, and gateway.stet passes each packet to sessions, registry,
subscriptions, publishing or delivery. They edit the tables in state.stet, and never wait. The rules
for one client are in backlog, outbox, inbox and link, the current setpoints are in retained, a full
gateway makes room in eviction, the record of late copies expires in recent, and the formats are in
packet and topic.

The main claims are on `gateway.receive`, `gateway.run_timers`, `publishing.publish` and
`Turn.deliver`, and promises.stet defines their terms.
