// The terms in which the gateway's claims compare the state before and after a packet or a timer.
// None of this runs, and it reads the tables directly, so it shares no helper with the code.
import ./link { Presence }
import ./outbox { Flight }
import ./packet { Packet }
import ./state { Address, ClientId, Message, State }
import ./topic { Filter }

// A packet is a client's own if it gives that client's id, or gives none and comes from its
// address.
pub spec fn is_own(state: State, from: Address, packet: Packet, client: ClientId) -> Bool {
  match packet {
    :connect(request) => request.client == client
    :pingreq(id) if id.size > 0 => id == client
    else => state.sessions.row(client) is some(session) and session.address == from
  }
}

pub spec fn presence_of(state: State, client: ClientId) -> Presence? {
  state.sessions.row(client)?.presence
}

// ## What one packet may do
// These are the claims of `gateway.receive`, and the later sections define their terms.

pub spec fn spares_other_clients(
  after: State,
  before: State,
  from: Address,
  packet: Packet,
) -> Bool {
  every client: ClientId {
    is_own(before, from, packet, client)
      or (is_undisturbed(after, before, client) and has_same_times(after, before, client))
      or has_made_way(after, before, packet, client)
  }
}

// A sleep is never recorded as shorter than it was announced.
pub spec fn records_announced_sleep(
  after: State,
  before: State,
  from: Address,
  packet: Packet,
  now: Duration,
) -> Bool {
  every client: ClientId {
    if packet is :disconnect(some(seconds))
        and seconds > 0
        and is_own(before, from, packet, client) {
      has_begun_sleep(after, client, seconds, now)
    }
  }
}

// A sleeper's own packet starts its whole sleep again, unless it's a CONNECT that does nothing.
pub spec fn starts_sleep_again(
  after: State,
  before: State,
  from: Address,
  packet: Packet,
  now: Duration,
) -> Bool {
  every client: ClientId {
    if is_own(before, from, packet, client) {
      has_whole_sleep(after, client, now)
        or (packet is :connect(_) and only_ends_silence(after, before))
    }
  }
}

// The sleeper is listed, so that its sleep can start again once the answer has been sent.
pub spec fn lists_sleeper(
  answered: Set<ClientId>,
  before: State,
  from: Address,
  packet: Packet,
) -> Bool {
  every client: ClientId {
    if is_own(before, from, packet, client) and presence_of(before, client) is some(:asleep(_)) {
      packet is :connect(_) or answered.has(client)
    }
  }
}

pub spec fn wakes_only_by_ping(after: State, before: State, from: Address, packet: Packet) -> Bool {
  every client: ClientId {
    if is_woken(after, client) and is_own(before, from, packet, client) {
      is_woken(before, client) or packet is :pingreq(_)
    }
  }
}

pub spec fn doubts_late_copy(
  after: State,
  before: State,
  from: Address,
  packet: Packet,
  arrived_after: Duration,
) -> Bool {
  every client: ClientId {
    if before.sessions.row(client)?.address == from and packet is not :pingresp {
      keeps_fresh_sleep(after, before, client, arrived_after)
    }
  }
}

pub spec fn keeps_held_messages(
  after: State,
  before: State,
  from: Address,
  packet: Packet,
) -> Bool {
  every client: ClientId {
    if before.is_in_step() and presence_of(before, client) is not some(:away) {
      keeps_or_replaces(after, before, client)
        or (is_own(before, from, packet, client)
          and loses_only_by_choice(after, before, packet, client))
    }
  }
}

pub spec fn keeps_exchanges(after: State, before: State, from: Address, packet: Packet) -> Bool {
  every client: ClientId {
    if before.is_in_step()
        and not (is_own(before, from, packet, client) and ends_session(before, packet, client)) {
      (only_moves_on(after, before, client) or has_made_way(after, before, packet, client))
        and keeps_receipts(after, before, packet, client)
    }
  }
}

// ## Sleep

// A client's session goes on as it was, and it isn't woken.
pub spec fn is_undisturbed(after: State, before: State, client: ClientId) -> Bool {
  if is_woken(after, client) and not is_woken(before, client) { return false }
  was = before.sessions.row(client) else return after.sessions.row(client) is none
  after.sessions.row(client) is some(now)
    and now.presence == was.presence
    and now.is_clean == was.is_clean
    and identical(now.inbox, was.inbox)
    and every filter: Filter {
      after.subscriptions.row((client, filter)) == before.subscriptions.row((client, filter))
    }
}

pub spec fn is_woken(state: State, client: ClientId) -> Bool {
  state.links.row(client) is some(link) and link.is_awake
}

pub spec fn has_same_times(after: State, before: State, client: ClientId) -> Bool {
  if before.links.row(client) is some(was) {
    after.links.row(client) is some(now)
      and now.give_up_at == was.give_up_at
      and now.doubt_until == was.doubt_until
  }
}

// If the client is asleep, its deadline is at least a whole sleep from now.
pub spec fn has_whole_sleep(state: State, client: ClientId, now: Duration) -> Bool {
  if presence_of(state, client) is some(:asleep(seconds)) {
    state.links.row(client) is some(link)
      and link.give_up_at >= now + Duration.from_seconds(seconds)
  }
}

// Its deadline is still to come. No sleep is 0 s long, since that's an ordinary DISCONNECT.
spec fn has_time(state: State, client: ClientId, now: Duration) -> Bool {
  state.links.row(client) is some(link)
    and now < link.give_up_at
    and presence_of(state, client) is not some(:asleep(0))
}

spec fn sleeps_at_least(state: State, client: ClientId, seconds: u16) -> Bool {
  presence_of(state, client) is some(:asleep(length)) and length >= seconds
}

// The gateway is on its guard against late copies at this time.
spec fn is_in_doubt(state: State, client: ClientId, now: Duration) -> Bool {
  state.links.row(client) is some(link) and now < link.doubt_until
}

// A packet other than a PINGRESP doesn't end or shorten a sleep that's in doubt.
pub spec fn keeps_fresh_sleep(
  after: State,
  before: State,
  client: ClientId,
  now: Duration,
) -> Bool {
  if presence_of(before, client) is some(:asleep(seconds)) and is_in_doubt(before, client, now) {
    sleeps_at_least(after, client, seconds) and every later: Duration {
      if is_in_doubt(before, client, later) and later < now + 30s {
        is_in_doubt(after, client, later)
      }
    }
  }
}

// The gateway has taken in an announcement, and doubts whatever comes in the next 30 s.
pub spec fn has_begun_sleep(state: State, client: ClientId, seconds: u16, now: Duration) -> Bool {
  sleeps_at_least(state, client, seconds)
    and not is_woken(state, client)
    and state.links.row(client)?.doubt_until == now + 30s
}

// A sleeper hasn't become active, unless this is a PINGRESP that came while it was being asked.
pub spec fn stays_a_sleeper(
  after: State,
  before: State,
  packet: Packet,
  client: ClientId,
  now: Duration,
) -> Bool {
  if presence_of(before, client) is some(:asleep(_))
      and presence_of(after, client) is some(:active(_)) {
    packet is :pingresp and before.links.row(client)?.asking_until is some(end) and now < end
  }
}

// Only this client's deadline has changed. It has its whole sleep again, and outlasts the doubt by
// long enough to try again.
pub spec fn is_kept_waiting(after: State, before: State, client: ClientId, now: Duration) -> Bool {
  identical(after, State { ..before, links: after.links })
    and after.links.differs_only_at(before.links, client)
    and has_whole_sleep(after, client, now)
    and before.links.row(client) is some(was)
    and after.links.row(client) is some(link)
    and link.is_awake == was.is_awake
    and link.doubt_until == was.doubt_until
    and link.give_up_at >= max(now, was.doubt_until) + 12s
}

// ## Backlogs

// A message that was held still is. One at QoS 0 goes as it's sent, so it's only safe while its
// client is asleep.
spec fn keeps(after: State, before: State, client: ClientId, number: Int) -> Bool {
  message = before.held.row((client, number)) else return true
  is_dormant = presence_of(before, client) is some(:asleep(_)) and not is_woken(before, client)
  identical(after.held.row((client, number)), some(message))
    or (message.qos is :at_most_once and not is_dormant)
}

pub spec fn keeps_backlog(after: State, before: State, client: ClientId) -> Bool {
  every number: Int { keeps(after, before, client, number) }
}

// Both are retained messages on one topic, and the newer is held at no lower a QoS.
pub spec fn may_replace(newer: Message, older: Message) -> Bool {
  newer.serial is not none
    and older.serial is not none
    and newer.topic == older.topic
    and Int(newer.qos) >= Int(older.qos)
}

// This message wasn't in flight, and one that may replace it has joined the backlog and is held.
spec fn is_replaced(after: State, before: State, client: ClientId, number: Int) -> Bool {
  before.held.row((client, number)) is some(older)
    and flight_of(before, client)?.number != number
    and any later: Int {
      later >= before.next_number(client)
        and after.held.row((client, later)) is some(newer)
        and may_replace(newer, older)
    }
}

pub spec fn keeps_or_replaces(after: State, before: State, client: ClientId) -> Bool {
  every number: Int {
    keeps(after, before, client, number) or is_replaced(after, before, client, number)
  }
}

// Whether this packet, if it's the client's own, throws away its whole session.
pub spec fn ends_session(state: State, packet: Packet, client: ClientId) -> Bool {
  match packet {
    :connect(request) => request.is_clean
    :disconnect(none) | :disconnect(some(0)) => state.sessions.row(client)?.is_clean == true
    else => false
  }
}

// Whether this packet, if it's the client's own, has finished with this message or refuses it.
spec fn is_done_with(state: State, packet: Packet, client: ClientId, number: Int) -> Bool {
  flight = flight_of(state, client) else return false
  flight.number == number and match packet {
    :puback(ack) => ack.message_id == flight.message_id and ack.outcome is not :congestion
    :regack(ack) =>
      ack.message_id == flight.message_id and ack.outcome is :invalid_topic_id | :not_supported
    :pubcomp(message_id) => message_id == flight.message_id and flight.stage is :received
    else => false
  }
}

spec fn flight_of(state: State, client: ClientId) -> Flight? {
  state.sessions.row(client)?.outbox.flight
}

// All that a client's own packet may take from its backlog. A QoS 0 message may be sent to it.
pub spec fn loses_only_by_choice(
  after: State,
  before: State,
  packet: Packet,
  client: ClientId,
) -> Bool {
  ends_session(before, packet, client) or every number: Int {
    keeps(after, before, client, number)
      or is_replaced(after, before, client, number)
      or is_done_with(before, packet, client, number)
      or before.held.row((client, number))?.qos is some(:at_most_once)
  }
}

// ## Exactly once

// New messages only join the end of a backlog, and none changes or comes back once it has gone. The
// one in flight keeps its place and its id until it goes, and once it's received, it stays
// received.
pub spec fn only_moves_on(after: State, before: State, client: ClientId) -> Bool {
  after.next_number(client) >= before.next_number(client)
    and every number: Int {
      if after.held.row((client, number)) is some(message) {
        identical(before.held.row((client, number)), some(message))
          or number >= before.next_number(client)
      }
    }
    and if flight_of(before, client) is some(was)
        and after.held.row((client, was.number)) is not none {
          flight_of(after, client) is some(now)
            and now.number == was.number
            and now.message_id == was.message_id
            and (was.stage is not :received or now.stage is :received)
        }
}

pub spec fn awaits_release(state: State, client: ClientId, message_id: u16) -> Bool {
  state.sessions.row(client) is some(session) and session.inbox.awaits_release(message_id)
}

// Each QoS 2 id that the client hadn't released is still on record, unless this is its PUBREL.
pub spec fn keeps_receipts(after: State, before: State, packet: Packet, client: ClientId) -> Bool {
  every id: u16 {
    if awaits_release(before, client, id) {
      awaits_release(after, client, id) or (packet is :pubrel(released) and released == id)
    }
  }
}

// ## Making room

// It's lost or disconnected, and has no QoS 2 message that it might publish again.
pub spec fn may_be_forgotten(state: State, client: ClientId) -> Bool {
  presence_of(state, client) is some(:away)
    and every id: u16 { not awaits_release(state, client, id) }
}

// This client has been forgotten, and nobody else has. The gateway was full, and the packet is a
// CONNECT with a new id, whose client is now connected.
pub spec fn has_made_way(after: State, before: State, packet: Packet, client: ClientId) -> Bool {
  is_only_one_forgotten(after, before, client)
    and before.sessions.size() >= 2_000
    and packet is :connect(request)
    and ClientId.of(request.client) is some(newcomer)
    and before.sessions.row(newcomer) is none
    and presence_of(after, newcomer) is some(:active(_))
}

pub spec fn is_only_one_forgotten(after: State, before: State, client: ClientId) -> Bool {
  may_be_forgotten(before, client)
    and after.sessions.row(client) is none
    and every other: ClientId {
      other == client or before.sessions.row(other) is none or after.sessions.row(other) is not none
    }
}

// Nothing has changed, except for how long a client has been silent.
pub spec fn only_ends_silence(after: State, before: State) -> Bool {
  identical(after, State { ..before, links: after.links }) and every client: ClientId {
    match before.links.row(client) {
      some(was) => after.links.row(client) is some(now) and now.differs_only_in_silence(was)
      none => after.links.row(client) is none
    }
  }
}

// ## For the helpers
// Each helper claims one of these, which is most of what its callers' proofs need.

pub spec fn stays_in_step(after: State, before: State) -> Bool {
  (if before.is_in_step() { after.is_in_step() })
    and if before.is_within_limit() { after.is_within_limit() }
}

pub spec fn carries_on(after: State, before: State, client: ClientId) -> Bool {
  if before.is_in_step() {
    keeps_backlog(after, before, client) and only_moves_on(after, before, client)
  }
}

pub spec fn is_unharmed(after: State, before: State, client: ClientId) -> Bool {
  is_undisturbed(after, before, client)
    and has_same_times(after, before, client)
    and carries_on(after, before, client)
}

pub spec fn harms_nobody(after: State, before: State) -> Bool {
  stays_in_step(after, before) and every client: ClientId { is_unharmed(after, before, client) }
}

pub spec fn affects_only(after: State, before: State, client: ClientId) -> Bool {
  stays_in_step(after, before)
    and every other: ClientId { other == client or is_unharmed(after, before, other) }
}

// Like `is_unharmed`, except that a message may be replaced, and a client that's away may lose one
// to make room.
pub spec fn only_gains(after: State, before: State, client: ClientId) -> Bool {
  is_undisturbed(after, before, client)
    and has_same_times(after, before, client)
    and only_gains_messages(after, before, client)
}

pub spec fn only_gains_messages(after: State, before: State, client: ClientId) -> Bool {
  if before.is_in_step() {
    only_moves_on(after, before, client)
      and (presence_of(before, client) is some(:away) or keeps_or_replaces(after, before, client))
  }
}

pub spec fn only_adds_messages(after: State, before: State) -> Bool {
  stays_in_step(after, before) and every client: ClientId { only_gains(after, before, client) }
}

// One addition after another is an addition, even if the second replaces the first.
pub proof fn additions_add_up(first: State, second: State, third: State) {
  require only_adds_messages(second, first), only_adds_messages(third, second)
  claim stays_in_step(third, first)
  claim every client: ClientId { only_gains(third, first, client) }
}

// The client's messages and its unreleased ids are as they were.
pub spec fn keeps_messages(after: State, before: State, client: ClientId) -> Bool {
  identical(after.held, before.held)
    and identical(after.sessions.row(client)?.outbox, before.sessions.row(client)?.outbox)
    and identical(after.sessions.row(client)?.inbox, before.sessions.row(client)?.inbox)
}

// If a client's deadline hadn't come, it still hasn't, and the client is unharmed. But a node that
// dozed off may have been given its whole sleep again.
pub spec fn survives_timers(after: State, before: State, client: ClientId, now: Duration) -> Bool {
  if has_time(before, client, now) {
    has_time(after, client, now)
      and is_undisturbed(after, before, client)
      and (has_same_times(after, before, client) or has_whole_sleep(after, client, now))
      and after.links.row(client)?.doubt_until == before.links.row(client)?.doubt_until
      and carries_on(after, before, client)
  }
}

// Even if the client is lost, its exchanges stay where they were for as long as its session lasts.
pub spec fn forgets_no_exchange(after: State, before: State, client: ClientId) -> Bool {
  if before.is_in_step() and after.sessions.row(client) is some(session) {
    identical(before.sessions.row(client)?.inbox, some(session.inbox))
      and only_moves_on(after, before, client)
  }
}

// A client isn't woken, and late copies are doubted for as long as they were. With no record of
// that, it's 30 s.
pub spec fn stays_on_guard(after: State, before: State, client: ClientId, now: Duration) -> Bool {
  if after.links.row(client) is some(link) {
    (is_woken(before, client) or not link.is_awake)
      and link.doubt_until == (before.links.row(client)?.doubt_until else now + 30s)
  }
}

// ## For the steps of `gateway.receive`

// The packet is this client's own, and nobody else's.
pub spec fn is_sole_owner(state: State, from: Address, packet: Packet, client: ClientId) -> Bool {
  every each: ClientId { is_own(state, from, packet, each) == (each == client) }
}

pub spec fn admission_spares_others(
  after: State,
  before: State,
  packet: Packet,
  client: ClientId,
) -> Bool {
  every other: ClientId {
    other == client
      or is_unharmed(after, before, other)
      or has_made_way(after, before, packet, other)
  }
}

pub spec fn admission_keeps_messages(
  after: State,
  before: State,
  packet: Packet,
  client: ClientId,
) -> Bool {
  if packet is :connect(request) {
    request.is_clean
      or (carries_on(after, before, client) and keeps_receipts(after, before, packet, client))
  } else {
    keeps_messages(after, before, client) and is_undisturbed(after, before, client)
  }
}

// What a client's own packet leaves of its messages, unless it ends its session.
pub spec fn keeps_own_messages(
  after: State,
  before: State,
  packet: Packet,
  client: ClientId,
) -> Bool {
  if before.is_in_step() and not ends_session(before, packet, client) {
    only_moves_on(after, before, client)
      and keeps_receipts(after, before, packet, client)
      and (presence_of(before, client) is some(:away)
        or loses_only_by_choice(after, before, packet, client))
  }
}

// Admitting a packet, answering it and sending what follows keep the messages as one step would.
pub proof fn steps_add_up(
  before: State,
  admitted: State,
  answered: State,
  after: State,
  from: Address,
  packet: Packet,
  client: ClientId,
) {
  require is_sole_owner(before, from, packet, client)
  require stays_in_step(admitted, before), admission_spares_others(admitted, before, packet, client)
  require admission_keeps_messages(admitted, before, packet, client)
  require stays_in_step(answered, admitted), keeps_own_messages(answered, admitted, packet, client)
  require every other: ClientId { other == client or only_gains(answered, admitted, other) }
  require if packet is :connect(_) { identical(answered, admitted) }
  require harms_nobody(after, answered)
  claim keeps_held_messages(after, before, from, packet)
  claim keeps_exchanges(after, before, from, packet)

  // What's known of the answer holds of the first two steps together.
  prove every other: ClientId {
    other == client
      or only_gains(answered, before, other)
      or has_made_way(answered, before, packet, other)
  }

  prove keeps_own_messages(answered, before, packet, client)

  // Sending undoes none of that.
  prove every each: ClientId {
    if before.is_in_step() and only_moves_on(answered, before, each) {
      only_moves_on(after, before, each)
    }
  }

  prove every each: ClientId {
    if has_made_way(answered, before, packet, each) { has_made_way(after, before, packet, each) }
  }
}
