# Notes
There are no open questions. README.md has the gateway's timings and sizes, and advice on using it.

## Rules that must always hold
Under each rule are its limits, which the owner has settled.

1. **My node gets its setpoints in the order that the gateway accepted them.** A message is accepted
   at its first PUBLISH, and not at its PUBREL. Those that a SUBSCRIBE holds count as accepted at
   that SUBSCRIBE.
   - QoS 0 messages are held and sent in order, but the network can still lose or reorder them.
2. **A QoS 2 message never takes effect twice,** however many acknowledgments vanish and whenever a
   node dozes off. And however my node subscribes, it's never given the same message twice in one
   session.
   - A new session is given the current setpoints afresh.
   - Unreleased QoS 2 ids end with their session, whether that's a clean one that's lost or a
     lasting one whose 7 days are over. A retry that comes over 30 s later is a new message.
   - A node that has been lost or forgotten has to connect clean. If its session was dropped, the
     gateway's message ids start again from 1, and a CONNACK can't say so. A node that still holds
     an unreleased QoS 2 id then takes one new setpoint for a repeat.
3. **My node is never given up for lost before the sleep that it announced is over,** counting from
   the DISCONNECT or PINGRESP that sent it to sleep, however slow or faulty the disk is.
   - A sleep lasts 18 hours at most, since the protocol's duration stops at 65,535 s.
   - A long stall can overflow the socket. A ping that's dropped there is like one that the network
     lost, so its node may be given up once its time is over.
4. **A setpoint that the gateway acknowledged is kept for every subscriber that isn't lost or
   disconnected,** even through a power cut. It only goes undelivered if the node refuses it or asks
   for a clean session, or if a newer one on the same topic is held in its place, at no lower a QoS.
   When there's no room for more, my controller is told so, and my node can still collect.
   - "No room" means memory and backlogs, and not a full disk. A packet whose effect can't be saved
     gets no reply, so while the disk is full or broken, nodes can't collect. Nothing is lost, and
     they go on once it works.
   - One full backlog stops a QoS 1 or 2 setpoint for everyone, until that node wakes or is lost. It
     can fill unnoticed in two ways. A node that answers every REGISTER with "congestion" gets
     nothing more, and nothing is logged. And after a restart, an active subscriber is sent nothing
     until it speaks, which one with no keep-alive needn't do for 27 hours.
   - Full memory stops every setpoint until nodes collect theirs. If it's full of the backlogs of
     clients that are away, that can take their 7 days.
   - A QoS 0 setpoint is sent once, and isn't paced. A node that wakes or subscribes is sent up to
     500 at once, and loses the newest if they overflow its buffer. A rebooted node loses one whose
     topic id it has forgotten. Subscribing again brings neither back.
   - The data folder mustn't be moved or swapped while in use. That isn't noticed, and what's
     acknowledged afterward is missing after a restart.
5. **No setpoint is sent to my node while it's asleep,** and it isn't told to go back to sleep while
   one is still waiting.
   - Nodes have to keep their addresses to themselves, since most packets carry no client id. If a
     router gives a sleeper's address and port to another node, which goes on without connecting,
     its packets count as the sleeper's, and its ping collects the sleeper's setpoints.
6. **No datagram, however malformed, stops the gateway.**
7. **A topic's current setpoint is the last retained message that the gateway accepted for it,** or
   none if that was empty, even through a power cut. That goes for any QoS and for short names, and
   even if nobody subscribes or the message skips a full client.
8. **There are never more than 2,000 sessions.** A client is only forgotten to make room when the
   gateway is full and a new client is accepted in its place, one for one.
   - 2,000 clients that each leave without a PUBREL keep a new one out for their 7 days.
   - After a restart all silences tie, so a real node can go before week-old jobs.
9. **A copy that's under 30 s late undoes nothing.** It doesn't give a QoS 2 message a second
   effect, even if that was refused and then tried again. It doesn't undo a later request on the
   same filter in that session, end or shorten a sleep, or wipe the clean session that it began.
   - Some copies can't be recognized, as the next section says. This rule and rules 1 to 5 hold only
     that far.

### Late copies
A packet that looks like a copy may be a real one, so its client can be kept waiting for up to 30 s.
A retry after that counts as new. A restart begins each of these waits again, and so does a failed
save for each PUBLISH, SUBSCRIBE and UNSUBSCRIBE that's still remembered.

A QoS 2 PUBLISH looks like a copy if it has the same client, id, topic and payload, even in a new
session or with another retain flag.
- For 30 s after its PUBREL, or the end of a session that never sent one, it gets no answer.
- For 30 s after it's refused, it isn't accepted. It's refused again if there's still a reason,
  which starts the 30 s again, and otherwise gets no answer.

A SUBSCRIBE or an UNSUBSCRIBE looks like a copy if it has the same id, filter and QoS as one that
was answered in the last 30 s of that session, even with "congestion". It gets no answer if it would
change what a later accepted request left, and otherwise counts as a new request.

A CONNECT or a DISCONNECT looks like a copy if it comes from a sleeper's address within 30 s of its
announcement.
- Such a DISCONNECT is answered, but leaves the node asleep, for the longer of the two durations.
- Such a clean CONNECT gets no answer. Nor does one from a clean session's address in its first
  30 s, if the session has a subscription, a held message or an unreleased QoS 2 id, or has been
  sent a setpoint that's still current. Either way its client isn't lost until at least 12 s after
  the wait is over, though a restart forgets that it asked.
- Any other such CONNECT gets a CONNACK and a PINGREQ, and the node counts as asleep until it sends
  the PINGRESP. For 30 s it's asked again at each packet, unless it says that it's asleep. After
  that a PINGRESP does nothing, and it gets its setpoints at its pings. Either way it's allowed the
  longer of its sleep and its keep-alive.

While memory is full, only 2,000 refused QoS 2 messages and 2,000 subscription requests are sure to
be remembered at a time. One that can't be gets no answer and does nothing.

These can't be told from new packets, so they're believed:
- A copy that comes after its 30 s, or a request that arrives late for the first time.
- A copy of a PUBLISH that got DISCONNECT, since the gateway doesn't know who sent that.
- A copy of a request from an earlier session, even if the clean CONNECT that ended the session was
  a copy too. Otherwise a node that has started over would be kept waiting.
- A repeated QoS 1 PUBLISH. It can follow a newer setpoint, and if it's retained, replace that and
  become current.
- A PUBREL that arrives after its id has been used again, or an acknowledgment from before a clean
  CONNECT. Each counts for the new message with that id.
- A copy from an earlier client on the same port, which counts as the next one's. It can take effect
  twice, and use up the message id of a real one.
- A CONNECT that comes later in a sleep, or after the node has changed its address. It ends the
  sleep, even if a ping has just overtaken it, and the node can then be lost by its keep-alive.
- Any other CONNECT or DISCONNECT whose client is active or already lost. If that ends a clean
  session, or a clean CONNECT reaches a lasting one, the subscriptions, the backlog, the unreleased
  QoS 2 ids and the record of which current setpoints were sent go too.
- A late ping, which wakes a node for up to five tries. Or any PINGRESP within 30 s of a late
  CONNECT, which makes it active, whether that's late too or the node has woken and been asked. It
  may then be sent setpoints while asleep, and those at QoS 0 are gone.

A node can be misled too:
- It can take the answer to a late DISCONNECT for the answer to an announcement that was lost. The
  gateway then doesn't know of that sleep.
- If the gateway's PUBREL overtakes a retry or a copy of its PUBLISH, that looks new to the node. A
  repeated ping gets a retry at once, so a moment's reordering can do that.

## Other rules

### Clients
- A client id has 1 to 23 bytes. Ids and names are UTF-8, and a packet with anything else is
  ignored.
- A client is recognized by its address and port. Only a CONNECT, or a sleeper's ping that gives its
  id, moves it to another.
- A packet from an unknown address gets a DISCONNECT, unless it's a CONNECT or a DISCONNECT itself.
- Any packet from a client starts its time again, unless it's a CONNECT that's refused. After a
  restart or a failed save, every client gets its full time again, and its 7 days too.
- A DISCONNECT with a duration of 0 is an ordinary one. A keep-alive of 0 counts as 65,535 s.
- A sleeper may publish or subscribe without connecting. Any ping wakes it.
- A ping that gives a client's id is answered once its backlog is empty, even if it's active.
- When a full gateway compares silences, each counts from the client's last packet, or the last
  restart. A packet that's turned away only counts if it's a CONNECT or a ping that gives its id.
  Packets that are saved together tie, and of two clients that tie, the id that's first by its bytes
  goes. A client whose address has gone to another still counts as connected.

### Topics and messages
- A topic name keeps its id for good, and counts toward the 65,534 for good. A client may only
  publish with an id that it has been told in its session.
- A QoS 2 PUBLISH with an unreleased id is a repeat, whatever it holds. So a controller that has
  forgotten its exchanges must connect with a clean session.
- A client gets one copy of a message, at the highest QoS among its matching subscriptions, but no
  higher than the message's own. A leading wildcard doesn't match a name that begins with `$`.
- A message that a node refuses as not supported is dropped, and that's logged. So is one whose
  REGISTER or short name it calls invalid. After an invalid topic id, it gets a REGISTER and the
  message again, or at QoS 0, a REGISTER before the next message. After congestion, it gets a retry.
- Memory can count as full before 70% of the limit, for a packet that needs much of it. Connecting
  and sleeping go on while it's full.

### Retained messages
- A retained message that's held for a client replaces each retained one on its topic that's waiting
  for that client at the same QoS or a lower one, going by the QoS at which that client gets them.
  It joins the end of the backlog, and nothing else makes way for it. A message stops waiting once
  its REGISTER or PUBLISH is sent, and one that's replaced stops counting toward the 500 at once.
- A SUBSCRIBE's setpoints follow its SUBACK in the order that they were accepted, each at the lower
  of its own QoS and that SUBSCRIBE's. They replace and are replaced like other retained messages.
- A SUBSCRIBE leaves out a current setpoint that's held for the session or has been sent in it, even
  at a lower QoS. One that skipped the client, made way in its full backlog or had its REGISTER
  refused is neither. One whose PUBLISH went out has been sent, even if it was refused or lost.
- Messages that were held before the gateway honored the retain flag count as not retained.
