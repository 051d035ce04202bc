# Reviews

## 2027-01-06, at 90d0fd1

All of this was seen on the built program, over UDP.

**Tried, with nothing wrong:** a full gateway with odd ids, sleepers, a restart and 20 CONNECTs at
once; 45,000 random publishes, subscribes, wakes and kills against a separate model, with odd topic
names and retained messages; 200,000 random packets; the longest names and payloads; 500 publishes
in a burst to 1,998 sleepers (4 s); 128,000 wildcard subscriptions; IPv6; data reached through a
link, opened twice, cut short or deleted while in use (any loss is logged, or it refuses to start).

### Bugs, worst first
Each needs one repeated datagram that's well under 30 s late. Neither is among NOTES.md's limits.

**1. A late copy of a refused QoS 2 PUBLISH is accepted, so a dose is given twice.**
- Input: `node` subscribes to `t1` at QoS 2 and sleeps, and `grower` fills its backlog with 500
  messages. `grower` publishes `dose` at QoS 2 with id 7, and gets "congestion". `node` collects its
  backlog. `grower` tries `dose` again with its next id, 8, and gets PUBREC and PUBCOMP. A copy of
  the PUBLISH with id 7 arrives, and `node` pings.
- Right: one `dose`. README.md says that a refused PUBLISH "goes to nobody", so it was safe to try
  again, and rule 2 covers copies that are up to 30 s late.
- Seen: the copy got a PUBREC, and `node` got `dose` twice. When `grower` next used id 7, for
  `other`, it got PUBREC and PUBCOMP, but **`node` never got `other`,** which breaks rule 4.
- It also happens with no full backlog. On a fresh gateway, `node` subscribes to `bay/feed`.
  `grower` publishes on topic id 1 and gets "invalid topic id", registers `bay/feed`, and publishes
  again with a new message id. Then the copy arrives. Only a retry with the same id came once.
- With the retain flag, a refused 20, an accepted 21 and then the copy of 20 left 20 current, and
  the sleeper got only 20.

**2. A late copy of an UNSUBSCRIBE or a SUBSCRIBE undoes a newer SUBSCRIBE.**
- Input: `node`, with a lasting session, unsubscribes from `t1` (id 2), subscribes to it again at
  QoS 2 (id 3), gets both answers and sleeps. A copy of the UNSUBSCRIBE with id 2 arrives. `grower`
  publishes 21 at QoS 2, and gets PUBREC and PUBCOMP. `node` pings.
- Right: 21, by rule 4. README.md says that none of a client's own packets undoes its SUBSCRIBE by
  mistake.
- Seen: just a PINGRESP. The node is unsubscribed without knowing it, and nothing is logged.
- Likewise, `node` subscribes at QoS 1 (id 1), then at QoS 2 (id 2), is granted 2 and sleeps. A copy
  of id 1 arrives. A QoS 2 `dose` was then sent at QoS 1, and sent again when no PUBACK came, so a
  lost PUBACK makes it take effect twice.

### For the owner to decide
- **Should a lost client's packets without an id end its silence?** `node` missed its keep-alive,
  and then 1,998 jobs ran. It sent a plain ping and a PUBLISH from its old address, and got
  DISCONNECT. Before it reconnected, `new` did, and `node` was forgotten with its backlog, ahead of
  every job. README.md says "counting from its last packet".
- **After a restart, a real node can go before week-old jobs.** `bay1` had just disconnected, and
  had a setpoint held. It went ahead of `job0001`, by its id, as the ticket asks.
- **A forgotten node's message ids start again,** now without 7 days' wait. One that left midway
  through receiving QoS 2 id 1 came back with a lasting session, and was sent a new setpoint as id 1,
  which it would take for a repeat. It can't tell that it should have connected clean.
- **2,000 jobs that each leave without their PUBREL keep a new client out,** across a restart too.
  This is NOTES.md's open question.
- **A lost clean session forgets its unreleased QoS 2 ids after 30 s.** A publisher that was lost
  before its PUBREL, and sent the same id and `dose` again 33 s later, had it delivered twice.
- **At QoS 0, a rebooted node loses a setpoint whose topic id it has forgotten.** It answered
  "invalid topic id", and neither got the message again nor the current setpoint by subscribing
  again. NOTES.md says that it gets "a REGISTER and the message again", as it did at QoS 1.
- **A stall that overflows the socket can lose a punctual node.** The gateway was frozen for 6.6 s
  and sent 6,000 datagrams. A node with a 4 s sleep then pinged in time, and was logged as lost. With
  2,000 datagrams it was served.
- **A data folder that's swapped while in use isn't noticed.** It was renamed, and a copy put in its
  place. The next setpoint was acknowledged with no warning, and was missing after a restart.

These stated limits can hurt too, and are as NOTES.md says. A late ping loses QoS 0 setpoints. A
late DISCONNECT ends an active clean session. A late PUBACK from before a clean CONNECT drops a new
message. A late PUBREL for a reused id lets a retry take effect twice. A late retained QoS 1 copy
replaces a newer value. A plain ping from a sleeper's address collects its setpoints. A node that
read late got 256 of 500 at QoS 0. One full backlog stops a topic for everyone, and one departed
client can use up the topic names for good.

Not tried: the 7 days, a PUBLISH that reaches a node after its PUBREL, and the scripts in slow/.
