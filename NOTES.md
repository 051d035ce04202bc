# Notes

## Open questions
- **Does rule 13's "no room" include a full disk?** The gateway takes it to mean memory and
  backlogs. Each step of a delivery has to be saved for rule 2 to hold, so while the disk is full or
  broken, nodes can't collect. Nothing is lost, and they go on once it works.
- **Should rule 2 cover a PUBLISH that gets DISCONNECT, and rule 12 an earlier session's copies?**
  The gateway says no. It doesn't know who sent the first, and the second would keep a node that has
  started over waiting. See "Retries and requests" below.

## Rules that must always hold
1. My node gets its setpoints in the order that the gateway accepted them. Those that a SUBSCRIBE
   holds for it count as accepted at that SUBSCRIBE.
2. A QoS 2 message never takes effect twice, whichever acknowledgments vanish and whenever a node
   dozes off. Nor does one that was refused and then tried again, if its copies come within 30 s of
   the refusal. But a new session is given the current setpoints afresh.
3. My node is never given up for lost before the sleep that it announced is over, counting from the
   DISCONNECT or PINGRESP that sent it to sleep, however slow or faulty the disk is.
4. A setpoint that the gateway acknowledged is kept for every subscriber that isn't lost or
   disconnected, even through a power cut, unless it's replaced as rule 7 allows. If there's no room,
   my controller is told so. Only the node itself can throw it away, by refusing it or by asking for
   a clean session.
5. No setpoint is sent to my node while it's asleep, and it isn't told to go back to sleep while
   one is still waiting.
6. No datagram, however malformed, stops the gateway.
7. Replacing only ever takes a setpoint from my node when a newer one on the same topic is held for
   it, at no lower a QoS. What's left arrives in order.
8. However my node subscribes, it's never given the same message twice in one session.
9. A topic's current setpoint is the last retained message that the gateway accepted for it, or none
   if that was empty, even through a power cut.
10. There are never more than 2,000 sessions.
11. A client is only forgotten to make room when the gateway is full and a new client is accepted in
    its place, one for one.
12. For 30 s after a SUBSCRIBE or an UNSUBSCRIBE, a copy of it never undoes a later request on that
    filter in that session.
13. My node can always collect the setpoints that were acknowledged for it, even when the gateway has
    no room for more.

### Their limits
The owner has settled these, apart from the open questions.
- **Restarts.** Held setpoints survive one, since everything is on disk before it's acknowledged.
- **Late datagrams.** The protocol can't tell a very late QoS 2 PUBLISH from a new one. Rule 2
  assumes that none is over 30 s late, that a PUBREL doesn't arrive after its id has been used
  again, and that the network doesn't let the gateway's PUBREL overtake a retry or a copy of its
  PUBLISH on the way to a node. A repeated ping gets a retry at once, so a moment's reordering can
  do that. The rule holds however many datagrams are lost.
- **Retries and requests.** Rules 2 and 12 only cover a copy of a packet that was answered in the
  last 30 s. So a controller that gets silence or DISCONNECT should keep its message id, and only
  take a new one straight after a refusal. A request that arrives late for the first time counts as
  new, and so does a copy from before a clean CONNECT was accepted, even if that was a copy too.
- **Late packets that are believed.** A late CONNECT or DISCONNECT can't end or shorten a sleep, if
  it comes within 30 s of the announcement and the node hasn't changed its address meanwhile. Nor
  can a copy of a clean CONNECT wipe what's in the session that it began, in that session's first
  30 s. The ones below can't be told from real ones, so they're believed, and rules 2 to 5 and 8
  hold only that far:
  - A CONNECT that comes later in a sleep ends it, even if a ping has just overtaken it. The node
    can then be lost by its keep-alive.
  - A late ping wakes a node for up to five tries. Any PINGRESP within 30 s of a late CONNECT makes
    it active, whether that's late too or the node has woken and been asked. It may then be sent
    setpoints while asleep, and those at QoS 0 are gone.
  - Any other late CONNECT or DISCONNECT counts if its client is active or already lost. If that
    ends a clean session, or a clean CONNECT reaches a lasting one, the subscriptions, the backlog,
    the unreleased QoS 2 ids and the record of which current setpoints were sent go too.
  - A node can take the answer to a late DISCONNECT for the answer to an announcement that was lost.
    The gateway then doesn't know of that sleep.
  - A late acknowledgment from before a clean CONNECT counts for a new message with the same id.
- **A packet that looks like a late copy** may keep its client waiting for up to 30 s (see Other
  rules): if it connects just after announcing a sleep, starts a clean session over, sends the very
  same QoS 2 message again, or goes back to an earlier subscription request with the same id.
- **A node that has been lost has to connect clean.** If its session was dropped, the gateway's
  message ids start again from 1, and a CONNACK can't say so. A node that still holds an unreleased
  QoS 2 id then takes one new setpoint for a repeat. That goes for one that's forgotten to make room
  too, which can't tell that it has been.
- **Unreleased QoS 2 ids end with their session.** If a clean session is lost, a retry that comes
  over 30 s later is a new message. A lasting one keeps its place for its 7 days, so 2,000 clients
  that leave without a PUBREL keep a new one out. A retry after those 7 days is new too.
- **Who is forgotten first is rough.** A lost client's packets only end its silence if they give its
  id. After a restart all tie, so a real node can go before week-old jobs.
- **Nodes have to keep their addresses to themselves.** Most packets carry no client id. If a router
  gives a sleeper's address and port to another node, which goes on without connecting, its packets
  count as the sleeper's, and its ping collects the sleeper's setpoints. Likewise, if scripts with
  different ids use one port, a late copy from one counts as the next one's. It can take effect
  twice, and use up the message id of a real one.
- **QoS 0 setpoints aren't paced.** A node that wakes or subscribes is sent all of them at once, up
  to 500, and loses those that overflow its buffer, which are the newest. QoS 1 and 2 go one at a
  time.
- **A QoS 0 setpoint is only sent once.** A rebooted node that has forgotten its topic id loses it,
  and subscribing again won't bring it back.
- **A topic name counts toward the 65,534 for good.**
- **One full backlog stops a setpoint for everyone,** at QoS 1 and 2, until that node wakes or is
  lost. The exception is a retained one that replaces something in that backlog. A backlog can fill
  unnoticed in two ways:
  - A node that answers every REGISTER with "congestion" gets nothing more, and nothing is logged.
  - After a restart, an active subscriber is sent nothing until it speaks. With no keep-alive it
    needn't, and isn't lost for 27 hours.
- **Full memory stops every setpoint,** until nodes collect theirs. If it's full of the backlogs of
  clients that are away, that can take their 7 days. README.md says how much is enough.
- **A long stall can overflow the socket,** and a ping that's dropped there is like one that the
  network lost. Its node may be given up once its time is over.
- **The data folder mustn't be moved or swapped while in use.** That isn't noticed, and what's
  acknowledged afterward is missing after a restart.
- **A sleep lasts 18 hours at most.** The protocol's duration stops at 65,535 s.

## Other rules
- A message is accepted, and takes its place in the order, at its first PUBLISH and not its PUBREL.
- A QoS 2 PUBLISH with an unreleased id is a repeat, whatever it holds. So a controller that has
  forgotten its exchanges must connect with a clean session.
- For 30 s after a PUBREL, or the end of a session that never sent it, a PUBLISH from that client
  with the same id, topic and payload gets no answer, even in a new session or with another retain
  flag. If it's really a new message, a later retry is accepted.
- For 30 s after a QoS 2 PUBLISH is refused, or a restart in that time, none is accepted from that
  client with the same id, topic and payload, even in a new session. It's refused again if there's
  still a reason, which starts the 30 s again, and otherwise gets no answer. A new id doesn't wait.
- A repeated QoS 1 PUBLISH is accepted again as a new message, so a late one can follow a newer
  setpoint, and if it's retained, replace it and become current. QoS 0 messages are held and sent in
  order, but nothing stops the network from losing or reordering them.
- An accepted retained PUBLISH becomes its topic's current setpoint at any QoS, on a short name too,
  and even if nobody subscribes or it skips a full client. An empty one leaves the topic with none,
  but is held like any other. A refused PUBLISH, a QoS 2 repeat and a late copy change nothing.
- A retained message that's held for a client replaces each retained one on its topic that's waiting
  for that client at the same QoS or a lower one, going by the QoS at which that client gets them.
  It joins the end of the backlog. A message stops waiting once its REGISTER or PUBLISH is sent.
- A replaced message stops counting toward the 500 at once. So a full backlog has room for a message
  that replaces something, and nothing else makes way for it.
- An accepted SUBSCRIBE holds each matching topic's current setpoint, in the order that they were
  accepted, at the lower of its own QoS and that SUBSCRIBE's. They follow the SUBACK, replace and are
  replaced like other retained messages, and are the only ones sent with the retain flag.
- A SUBSCRIBE leaves out a current setpoint that's held for the session or has been sent in it, even
  at a lower QoS. One that skipped the client, made way in its full backlog or had its REGISTER
  refused is neither. One whose PUBLISH went out has been sent, even if it was refused or lost.
- If a SUBSCRIBE's setpoints won't all fit among the 500, it gets "congestion" and changes nothing.
- Messages that were held before the gateway honored the retain flag count as not retained.
- For 30 s after a SUBSCRIBE or an UNSUBSCRIBE is answered, even with "congestion", or a restart in
  that time, a repeat with the same id, filter and QoS gets no answer if it would change what a later
  accepted request left. If it's really new, a later retry is accepted. Any other repeat counts as a
  new request.
- A client gets one copy of a message, at the highest QoS among its matching subscriptions, but no
  higher than the message's own. A leading wildcard doesn't match a name that begins with `$`.
- A message that a node refuses as not supported is dropped, and that's logged. So is one whose
  REGISTER or short name it calls invalid. After an invalid topic id, it gets a REGISTER and the
  message again unless that was at QoS 0, and after congestion, a retry.
- A topic name keeps its id for good, and names are never removed. A client may only publish with
  an id that it has been told in its session.
- Memory counts as full at 70% of the limit, or sooner for a packet that needs much of it. A new
  PUBLISH then gets "congestion" at any QoS, and so does a REGISTER or a SUBSCRIBE that would add
  something. Connecting, sleeping and collecting go on.
- While it's full, only 2,000 refused QoS 2 messages and 2,000 subscription requests are sure to be
  remembered at a time. One that can't be gets no answer and does nothing.
- A client id has 1 to 23 bytes. Ids and names are UTF-8, and a packet with anything else is
  ignored.
- With 2,000 sessions, a CONNECT with a new id that would otherwise be accepted makes the gateway
  forget one client that's lost or disconnected, and has no unreleased QoS 2 id. A sleeper counts as
  connected, by rules 3 and 4, and so does a client whose address has gone to another.
  - It's the one that has been silent longest, or of two that tie, the id that's first by its bytes.
    If none can go, the CONNECT gets "congestion".
  - A silence counts from the client's last packet, or the last restart. One that's turned away only
    counts if it's a CONNECT or a ping that gives its id. Packets that are saved together tie.
  - Its session is dropped as it would be after 7 days, so the limit on a node that has been lost
    applies to it. What it published stays. The swap is saved before the CONNACK, and logged.
- A client is recognized by its address and port. Only a CONNECT, or a sleeper's ping that gives its
  id, moves it to another.
- Any packet from a client starts its time again, unless it's a CONNECT that's refused. That time
  counts from when the packet has been saved and answered.
- A client whose clean CONNECT is kept waiting isn't lost until at least 12 s after the wait is over,
  which is 42 s after it announced its sleep or began its session. A restart forgets that it asked.
- A sleeper may publish or subscribe without connecting. Any ping wakes it.
- A ping that gives a client's id is answered once its backlog is empty, even if it's active.
- A DISCONNECT with a duration of 0 is an ordinary one. A keep-alive of 0 counts as 65,535 s.
- For 30 s after a node announces a sleep, or the gateway restarts, a CONNECT or a DISCONNECT from
  that sleeper's address may be a late copy. Any other is taken at its word.
  - Such a DISCONNECT is answered, but leaves it asleep, for the longer of the two durations.
  - Such a clean CONNECT gets no answer. If it's real, a later retry is accepted.
  - Any other such CONNECT gets a CONNACK and a PINGREQ, and the node counts as asleep until it
    sends the PINGRESP. For 30 s it's asked again at each packet, unless it says that it's asleep.
    After that a PINGRESP does nothing, and it gets its setpoints at its pings. Either way it's
    allowed the longer of its sleep and its keep-alive.
- For 30 s after a clean session begins, or the gateway restarts, another clean CONNECT from its
  address gets no answer if the session has a subscription, a held message or an unreleased QoS 2
  id, or has been sent a setpoint that's still current. If it's real, a later retry is accepted.
- A CONNACK can't say whether a session was kept, so a client that was told DISCONNECT should
  subscribe again.
- A packet from an unknown address gets a DISCONNECT, unless it's a CONNECT or a DISCONNECT itself.
- After a restart or a failed save, every client gets its full time again, and the 7 days too. The
  30 s start again for each PUBLISH, SUBSCRIBE and UNSUBSCRIBE that's still remembered. After a
  restart, an active client's messages are held until it has been heard from, and then sent.
- A packet whose effect can't be saved gets no reply.
