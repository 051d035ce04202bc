// How a client comes and goes.
import ./asking
import ./eviction
import ./link { Link, Presence, keep_alive_seconds }
import ./packet { Connect, Packet, ReturnCode }
import ./promises
import ./state { Address, ClientId, Session, State }
import ./turn { Turn }

pub const max_sessions = 2_000

// Returns none if the CONNECT gets no answer.
pub fn connect(edit state: State, edit turn: Turn, from: Address, request: Connect) -> ReturnCode? {
  claim if result is some(:accepted) {
    ClientId.of(request.client) is some(client)
      and state.sessions.row(client)?.address == from
      and promises.stays_in_step(state, old state)
      and every other: ClientId {
        other == client
          or promises.is_unharmed(state, old state, other)
          or promises.has_made_way(state, old state, :connect(request), other)
      }
      and (promises.is_woken(old state, client) or not promises.is_woken(state, client))
      and (request.is_clean
        or (promises.carries_on(state, old state, client)
          and promises.keeps_receipts(state, old state, :connect(request), client)))
      and if (old state).sessions.row(client)?.address == from {
        promises.keeps_fresh_sleep(state, old state, client, turn.arrived_after)
      }
  } else if result is none {
    ClientId.of(request.client) is some(client)
      and promises.is_kept_waiting(state, old state, client, turn.now)
  } else {
    identical(state, old state)
  }

  // A client is only told that there's no room if it's new, and nobody can go.
  claim if result is some(:congestion) {
    state.sessions.size() >= 2_000 and every client: ClientId {
      not promises.may_be_forgotten(state, client)
        and (client != request.client or state.sessions.row(client) is none)
    }
  }

  client = ClientId.of(request.client) else return :not_supported
  if not request.is_supported() { return :not_supported }
  if not find_place(edit state, edit turn, client) { return :congestion }

  match judge_connect(state, turn, from, client, request) {
    :believe => open_session(edit state, turn.now, from, client, request)
    :ask(asleep_for) => connect_in_doubt(edit state, turn.now, client, request, asleep_for)
    :keep_waiting => {
      keep_waiting(edit state, turn.now, client)
      return none
    }
  }

  :accepted
}

// Whether a client has a session or can be given one, for which another may be forgotten.
fn find_place(edit state: State, edit turn: Turn, client: ClientId) -> Bool {
  // These are for the proof of `connect`.
  claim promises.stays_in_step(state, old state)
  claim if result and (old state).is_within_limit() { has_place(state, client) }
  claim promises.is_unharmed(state, old state, client)
  claim every other: ClientId {
    promises.is_unharmed(state, old state, other)
      or (not has_place(old state, client)
        and promises.is_only_one_forgotten(state, old state, other))
  }

  has_place(state, client) or eviction.make_room(edit state, edit turn, client)
}

fn has_place(state: State, client: ClientId) -> Bool {
  state.sessions.has(client) or state.sessions.size() < max_sessions
}

// Begins a session, or resumes the one that the client has.
fn open_session(
  edit state: State,
  now: Duration,
  from: Address,
  client: ClientId,
  request: Connect,
) {
  // These are for the proof of `connect`.
  claim every other: ClientId {
    other == client or promises.is_unharmed(state, old state, other)
  }

  claim if (old state).is_in_step() { state.is_in_step() }
  claim if has_place(old state, client) and (old state).is_within_limit() {
    state.is_within_limit()
  }

  claim state.sessions.row(client)?.address == from and not promises.is_woken(state, client)
  claim promises.presence_of(state, client) is some(:active(_))
  claim request.is_clean
    or (promises.carries_on(state, old state, client)
      and promises.keeps_receipts(state, old state, :connect(request), client))

  if request.is_clean { state.end_session(now, client) }
  if not state.sessions.has(client) {
    state.sessions.insert(client, Session { is_clean: false, first_stamp: state.next_stamp })
    state.links.put(client, Link(now, :active(request.keep_alive), resumes_asking: false))
  }

  state.edit_session(client, session => { session.is_clean = request.is_clean })
  set_presence(edit state, now, client, :active(request.keep_alive))
  move_to(edit state, client, from)
}

// Works out whose packet this is. A sleeper's ping gives its id, and may come from a new address.
pub fn identify(edit state: State, from: Address, packet: Packet) -> ClientId? {
  claim promises.harms_nobody(state, old state)
  claim every client: ClientId { promises.keeps_messages(state, old state, client) }
  claim result is not none or identical(state, old state)
  claim if packet is :pingreq(id) and id.size > 0 {
    if result is some(client) {
      client == id
    } else {
      every client: ClientId {
        client != id or promises.presence_of(state, client) is not some(:asleep(_))
      }
    }
  } else {
    every client: ClientId {
      (result == client) == ((old state).sessions.row(client)?.address == from)
    }
  }

  :pingreq(id) = packet else return state.client_at(from)
  if id.is_empty() { return state.client_at(from) }

  client = try ClientId.of(copy id)
  session = try state.sessions.get(client)
  if session.presence is not :asleep(_) and session.address != from { return none }
  move_to(edit state, client, from)
  client
}

// A packet that gives a client's id ends its silence, even if it's turned away.
pub fn hear_by_id(edit state: State, now: Duration, packet: Packet) {
  claim promises.only_ends_silence(state, old state) and promises.harms_nobody(state, old state)

  id = match packet {
    :connect(request) => request.client
    :pingreq(given) => given
    else => return
  }

  client = ClientId.of(copy id) else return
  if state.links.has(client) {
    state.edit_link(client, link => { link.silent_since = now })
  }
}

// Whatever was in flight stays there, and is sent again as soon as the client is listening.
fn set_presence(edit state: State, now: Duration, client: ClientId, presence: Presence) {
  claim promises.affects_only(state, old state, client)
  claim promises.keeps_messages(state, old state, client) and not promises.is_woken(state, client)
  claim promises.presence_of(state, client) == presence
  claim promises.has_whole_sleep(state, client, now)
    and promises.stays_on_guard(state, old state, client, now)

  state.edit_session(client, session => { session.presence = presence })
  state.edit_link(client, link => {
    link.extend(now, presence)
    link.end_wake()
  })

  asking.stop(edit state, client)
}

// Whoever had the address before keeps its session, since a router may have given its port away.
fn move_to(edit state: State, client: ClientId, address: Address) {
  claim state.sessions.row(client)?.address == address
  claim promises.harms_nobody(state, old state)
  claim every each: ClientId { promises.keeps_messages(state, old state, each) }

  if state.client_at(address) is some(previous) {
    if previous == client { return }
    state.edit_session(previous, session => { session.address = none })
  }

  state.edit_session(client, session => { session.address = address })
}

pub fn sleep(edit state: State, turn: Turn, client: ClientId, seconds: u16) {
  // These are for the proof of `gateway.answer`.
  claim promises.affects_only(state, old state, client)
    and promises.keeps_messages(state, old state, client)
  claim promises.has_begun_sleep(state, client, seconds, turn.now)
  claim promises.has_whole_sleep(state, client, turn.now)
  claim promises.keeps_fresh_sleep(state, old state, client, turn.arrived_after)

  longest = max(seconds, fresh_sleep(state, turn, client) else 0)
  set_presence(edit state, turn.now, client, :asleep(longest))
  state.edit_link(client, link => link.start_doubting(turn.now))
}

// Returns the reply to a keep-alive ping. A wake-up ping gets its own once the backlog is empty.
pub fn ping(edit state: State, client: ClientId, gives_id: Bool) -> Packet? {
  // A client that gives its id believes that it's asleep, even if its DISCONNECT never arrived.
  if not gives_id and state.session(client).presence is :active(_) { return :pingresp }
  if gives_id { asking.stop(edit state, client) }
  state.edit_link(client, link => link.wake())
  none
}

pub fn disconnect(edit state: State, turn: Turn, client: ClientId) {
  // These are for the proof of `gateway.answer`.
  claim promises.affects_only(state, old state, client) and not promises.is_woken(state, client)
  claim promises.has_whole_sleep(state, client, turn.now)
  claim promises.keeps_fresh_sleep(state, old state, client, turn.arrived_after)

  match fresh_sleep(state, turn, client) {
    some(seconds) => set_presence(edit state, turn.now, client, :asleep(seconds))
    none => leave(edit state, turn.now, client)
  }
}

fn leave(edit state: State, now: Duration, client: ClientId) {
  claim promises.affects_only(state, old state, client)
  claim not promises.is_woken(state, client)
  claim if (old state).sessions.row(client)?.is_clean == true {
    state.sessions.row(client) is none
  } else {
    promises.keeps_messages(state, old state, client)
  }

  if state.session(client).is_clean { return state.end_session(now, client) }
  set_presence(edit state, now, client, :away)
  state.edit_session(client, session => { session.address = none })
}

// Losing a client has the same effect as its own DISCONNECT.
pub fn give_up(edit state: State, edit turn: Turn, client: ClientId) {
  proved require state.link(client).is_overdue(turn.now)
  claim promises.affects_only(state, old state, client)
  claim promises.forgets_no_exchange(state, old state, client)

  match state.session(client).presence {
    :active(_) => turn.notices.push("{client} is lost: it missed its keep-alive")
    :asleep(seconds) => turn.notices.push("{client} is lost: it overslept its {seconds} s")
    :away => {
      turn.notices.push("{client} hasn't come back, so its session was dropped")
      return state.end_session(turn.now, client)
    }
  }

  leave(edit state, turn.now, client)
}

// ## Late copies
// A CONNECT or a DISCONNECT has no number, so one that comes soon after a node has announced its
// sleep may have been sent before that. It mustn't end the sleep or shorten it. Nor may a copy of a
// clean CONNECT wipe the session that it began.

// What to do about a CONNECT that there's no reason to refuse.
type Verdict =
  | believe
  | ask(asleep_for: u16)  // It gets a CONNACK, but the node is asked whether it's really there.
  // A CONNACK would say that the session was dropped. A real CONNECT will be sent again later.
  | keep_waiting

fn judge_connect(
  state: State,
  turn: Turn,
  from: Address,
  client: ClientId,
  request: Connect,
) -> Verdict {
  if state.sessions.get(client)?.address != from { return :believe }
  match fresh_sleep(state, turn, client) {
    some(_) if request.is_clean => :keep_waiting
    some(seconds) => :ask(asleep_for: seconds)
    none if request.is_clean and has_fresh_session(state, turn, client) => :keep_waiting
    none => :believe
  }
}

// The length of a client's sleep, if it was announced so recently that it may have overtaken
// others.
fn fresh_sleep(state: State, turn: Turn, client: ClientId) -> u16? {
  :asleep(seconds) = state.session(client).presence else return none
  if turn.arrived_after < state.link(client).doubt_until { seconds } else { none }
}

// Whether a clean session began so recently that a copy of its CONNECT may arrive, and has
// something to lose by that. Its topic ids don't count, since a client is told when one is invalid.
fn has_fresh_session(state: State, turn: Turn, client: ClientId) -> Bool {
  session = state.session(client)
  session.is_clean
    and turn.arrived_after < state.link(client).doubt_until
    and (not session.inbox.receipts.is_empty()
      or state.subscriptions.count_under(client) > 0
      or state.held.count_under(client) > 0
      or state.sent_setpoints.count_under(client) > 0)
}

// The node stays asleep until it answers a PINGREQ, as only a connected client does.
fn connect_in_doubt(
  edit state: State,
  now: Duration,
  client: ClientId,
  request: Connect,
  seconds: u16,
) {
  state.edit_session(client, session => {
    session.is_clean = false
    session.presence = :asleep(max(seconds, keep_alive_seconds(request.keep_alive)))
  })

  asking.start(edit state, now, client)
}

fn keep_waiting(edit state: State, now: Duration, client: ClientId) {
  presence = state.session(client).presence
  state.edit_link(client, link => link.keep_waiting(now, presence))
}
