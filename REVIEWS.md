# Reviews

The five bugs below have since been mended, and a sleep now counts from the gateway's answer. The
owner accepted the other points as limits, and NOTES.md states them.

## 2027-01-06, at 90d0fd1

All of this was seen on the built program, over UDP.

**Tried, with nothing wrong:** a full gateway with odd ids, sleepers, a restart and 20 CONNECTs at
once; 45,000 random publishes, subscribes, wakes and kills against a separate model, with odd topic
names and retained messages; 200,000 random packets; the longest names and payloads; 500 publishes
in a burst to 1,998 sleepers (4 s); 128,000 wildcard subscriptions; IPv6; data reached through a
link, opened twice, cut short or deleted while in use (any loss is logged, or it refuses to start).

### Bugs, worst first
Each needs one repeated datagram that's well under 30 s late. Neither is among NOTES.md's limits.

**1. A late copy of a refused QoS 2 PUBLISH is accepted, so a dose is given twice.**
- Input: `node` subscribes to `t1` at QoS 2 and sleeps, and `grower` fills its backlog with 500
  messages. `grower` publishes `dose` at QoS 2 with id 7, and gets "congestion". `node` collects its
  backlog. `grower` tries `dose` again with its next id, 8, and gets PUBREC and PUBCOMP. A copy of
  the PUBLISH with id 7 arrives, and `node` pings.
- Right: one `dose`. README.md says that a refused PUBLISH "goes to nobody", so it was safe to try
  again, and rule 2 covers copies that are up to 30 s late.
- Seen: the copy got a PUBREC, and `node` got `dose` twice. When `grower` next used id 7, for
  `other`, it got PUBREC and PUBCOMP, but **`node` never got `other`,** which breaks rule 4.
- It also happens with no full backlog. On a fresh gateway, `node` subscribes to `bay/feed`.
  `grower` publishes on topic id 1 and gets "invalid topic id", registers `bay/feed`, and publishes
  again with a new message id. Then the copy arrives. Only a retry with the same id came once.
- With the retain flag, a refused 20, an accepted 21 and then the copy of 20 left 20 current, and
  the sleeper got only 20.

**2. A late copy of an UNSUBSCRIBE or a SUBSCRIBE undoes a newer SUBSCRIBE.**
- Input: `node`, with a lasting session, unsubscribes from `t1` (id 2), subscribes to it again at
  QoS 2 (id 3), gets both answers and sleeps. A copy of the UNSUBSCRIBE with id 2 arrives. `grower`
  publishes 21 at QoS 2, and gets PUBREC and PUBCOMP. `node` pings.
- Right: 21, by rule 4. README.md says that none of a client's own packets undoes its SUBSCRIBE by
  mistake.
- Seen: just a PINGRESP. The node is unsubscribed without knowing it, and nothing is logged.
- Likewise, `node` subscribes at QoS 1 (id 1), then at QoS 2 (id 2), is granted 2 and sleeps. A copy
  of id 1 arrives. A QoS 2 `dose` was then sent at QoS 1, and sent again when no PUBACK came, so a
  lost PUBACK makes it take effect twice.

### For the owner to decide
- **Should a lost client's packets without an id end its silence?** `node` missed its keep-alive,
  and then 1,998 jobs ran. It sent a plain ping and a PUBLISH from its old address, and got
  DISCONNECT. Before it reconnected, `new` did, and `node` was forgotten with its backlog, ahead of
  every job. README.md says "counting from its last packet".
- **After a restart, a real node can go before week-old jobs.** `bay1` had just disconnected, and
  had a setpoint held. It went ahead of `job0001`, by its id, as the ticket asks.
- **A forgotten node's message ids start again,** now without 7 days' wait. One that left midway
  through receiving QoS 2 id 1 came back with a lasting session, and was sent a new setpoint as id 1,
  which it would take for a repeat. It can't tell that it should have connected clean.
- **2,000 jobs that each leave without their PUBREL keep a new client out,** across a restart too.
  This is NOTES.md's open question.
- **A lost clean session forgets its unreleased QoS 2 ids after 30 s.** A publisher that was lost
  before its PUBREL, and sent the same id and `dose` again 33 s later, had it delivered twice.
- **At QoS 0, a rebooted node loses a setpoint whose topic id it has forgotten.** It answered
  "invalid topic id", and neither got the message again nor the current setpoint by subscribing
  again. NOTES.md says that it gets "a REGISTER and the message again", as it did at QoS 1.
- **A stall that overflows the socket can lose a punctual node.** The gateway was frozen for 6.6 s
  and sent 6,000 datagrams. A node with a 4 s sleep then pinged in time, and was logged as lost. With
  2,000 datagrams it was served.
- **A data folder that's swapped while in use isn't noticed.** It was renamed, and a copy put in its
  place. The next setpoint was acknowledged with no warning, and was missing after a restart.

These stated limits can hurt too, and are as NOTES.md says. A late ping loses QoS 0 setpoints. A
late DISCONNECT ends an active clean session. A late PUBACK from before a clean CONNECT drops a new
message. A late PUBREL for a reused id lets a retry take effect twice. A late retained QoS 1 copy
replaces a newer value. A plain ping from a sleeper's address collects its setpoints. A node that
read late got 256 of 500 at QoS 0. One full backlog stops a topic for everyone, and one departed
client can use up the topic names for good.

Not tried: the 7 days, a PUBLISH that reaches a node after its PUBREL, and the scripts in slow/.

## 2027-01-07, at dbc99d3

This looked where the review above didn't, and its two bugs are still open. All of it was seen on
the built program, over UDP, apart from the 7 days.

**Tried, with nothing wrong:** the three scripts in slow/; the 7 days, on the real main with a
simulated clock; README.md's examples; a save that fails and recovers on a quiet, full gateway; 30
QoS 2 messages to 1,999 active subscribers (10 s, all in order and once); 1,600 publishes to 1,999
departed jobs (54 ms each once they're full); ids that are prefixes of each other or hold a zero
byte; listening on every interface; a second gateway on the same port.

### Bugs, worst first

**1. One failed save at the end of a busy spell loses a punctual node, and its setpoint.**
- Input: 1,500 sleepers subscribe to `t1` at QoS 2. `node`, with a clean session, subscribes to `t2`
  at QoS 2 and sleeps for 2 s at a time. These are sent without waiting: 340 QoS 1 publishes of 512
  bytes on `t1`, `node`'s ping, 21 on `t2` at QoS 2, and 16 more on `t1`. `node` gets its PINGRESP
  about 6 s later, and 21 gets its PUBREC. The burst's last save fails, and then the disk works
  again. (The file size limit was set to 1 at the PINGRESP, with SIGXFSZ ignored, and lifted at
  "couldn't save a change".) `node` pings 2 s after its PINGRESP.
- Right: 21. SPEC.md says that the gateway "never gives up early", and NOTES.md that after a failed
  save "every client gets its full time again".
- Seen, 4 times of 4: **0.3 to 0.4 s after the PINGRESP,** `"node" is lost: it overslept its 2 s`.
  Its ping got DISCONNECT, and the acknowledged 21 was gone with its session.
- It also happened with a sound disk, when `STET_MEMORY=512M` ran out and 60 publishes followed.
  With no failed save, `node` got 21.

**2. Once memory is full, sleepers can't collect their setpoints, so it stays full.**
- Input: `STET_MEMORY=1G`, which is more than README.md's "about 800 MB". 1,999 nodes subscribe to
  `#` at QoS 2 and sleep. `grower` publishes 512 bytes at a time at QoS 1, on a 255-byte name, and
  retries when it gets no answer. The 421st gets none in six tries. Then 20 nodes wake, one by one.
- Right: each gets its 420 acknowledged setpoints, as SPEC.md says, which would free the memory.
  By rule 4, `grower` is also told that there's no room.
- Seen: each got a REGISTER and sent its REGACK, and **none got a setpoint or a PINGRESP,** over
  two minutes. The log said "memory is full, so nothing was saved". After a restart, nodes were
  served. `grower` never got "congestion".
- It's the same with the name `bay/x`, at 256M and 512M. A node that needed no REGISTER was served.

**3. A late CONNECT can end a sleep at the node's next wake, with nothing else late.**
- Input: `node` subscribes to `t1` at QoS 2 and sleeps for an hour, and a copy of its CONNECT
  arrives at once. 35 s later it wakes and publishes a reading, as a sleeper may. It gets a PUBACK
  and a PINGREQ, and answers that. It pings with its id, gets PINGRESP and sleeps. `grower`
  publishes 21 at QoS 0, and `node` pings again.
- Right: 21 at that ping, by rule 5. NOTES.md says that a CONNECT that's under 30 s late can't end a
  sleep, and excepts only "a late PINGRESP".
- Seen: 21 was sent while `node` slept, and its ping got just a PINGRESP.
- A node that wakes with a plain ping is asked too. After it answered, a QoS 2 22 was sent while it
  slept, and **its next ping got PINGRESP with 22 still waiting.**
- This needs a node that answers any PINGREQ while its radio is on. NOTES.md's other rules describe
  the asking, but its limits don't give this result.

### For the owner to decide
- **Should a sleep count from the gateway's answer?** The gateway was frozen for 7 s while it worked
  on a ping and 15 publishes. It then sent the PINGRESP, and within 0.6 s logged the node as having
  overslept its 4 s. No save failed. NOTES.md counts from when the packet is read, but a node
  starts to sleep when it's answered.
- **Scripts that use a new id each time from one port can give a dose twice.** `job1` published
  `dose` at QoS 2 with id 1, finished and left. `job2` connected from the same port, and a copy of
  that PUBLISH arrived. The node got `dose` twice, and never got `job2`'s acknowledged id 1.
  NOTES.md says that nodes have to keep their addresses to themselves, but README.md's advice to
  such scripts doesn't mention it.
- **A CONNECT that a ping overtakes ends a sleep.** 32 s into an hour's sleep, a node's ping was
  answered, and then a CONNECT arrived, as if the node had given up on it and pinged. The node was
  lost by its 2 s keep-alive. NOTES.md's limits say that a CONNECT under 30 s late can't end a
  sleep, but its other rules only promise that for 30 s after the announcement.
- **A node with no room for one more topic gets nothing more, and stops its topics for everyone.**
  It answered each REGISTER with "congestion". The 499 messages behind that one waited, the next
  publish was refused, and nothing was logged. It pings on time, so it's never lost.
- **After a restart, an active subscriber with no keep-alive is sent nothing until it speaks,** and
  it has no reason to. The 501st publish on its topic was refused. By NOTES.md, it isn't lost for
  27 hours.

One more stated limit can hurt. A repeated ping gets a second copy of a QoS 2 PUBLISH at once, and
the PUBREL follows as soon as the first is answered. So a moment's reordering is enough for that
copy to reach the node after its PUBREL, when it would look new.

Not tried: a disk that's really full, a real power cut, and anyone else's MQTT-SN client.
