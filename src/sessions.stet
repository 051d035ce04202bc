// How a client comes and goes.
import ./link { Presence }
import ./packet { Connect, Packet, ReturnCode }
import ./state { Address, ClientId, Session, State }
import ./turn { Turn }

pub const max_sessions = 2_000

pub fn connect(edit state: State, now: Duration, from: Address, request: Connect) -> ReturnCode {
  client = ClientId.of(request.client) else return :not_supported
  if not request.is_supported() { return :not_supported }
  if not state.sessions.has(client) and state.sessions.size() >= max_sessions { return :congestion }

  if request.is_clean { state.end_session(client) }
  if not state.sessions.has(client) { state.sessions.insert(client, Session { is_clean: false }) }
  state.edit_session(client, session => { session.is_clean = request.is_clean })
  set_presence(edit state, now, client, :active(request.keep_alive))
  move_to(edit state, client, from)
  :accepted
}

// Works out whose packet this is. A sleeper's ping gives its id, and may come from a new address.
pub fn identify(edit state: State, from: Address, packet: Packet) -> ClientId? {
  :pingreq(id) = packet else return state.client_at(from)
  if id.is_empty() { return state.client_at(from) }

  client = try ClientId.of(copy id)
  session = try state.sessions.get(client)
  if session.presence is not :asleep(_) and session.address != from { return none }
  move_to(edit state, client, from)
  client
}

// Whatever was in flight stays there, and is sent again as soon as the client is listening.
fn set_presence(edit state: State, now: Duration, client: ClientId, presence: Presence) {
  state.edit_session(client, session => { session.presence = presence })
  state.extend_deadline(client, now)
  state.edit_link(client, link => link.end_wake())
}

// Whoever had the address before keeps its session, since a router may have given its port away.
fn move_to(edit state: State, client: ClientId, address: Address) {
  if state.client_at(address) is some(previous) {
    if previous == client { return }
    state.edit_session(previous, session => { session.address = none })
  }

  state.edit_session(client, session => { session.address = address })
}

pub fn sleep(edit state: State, now: Duration, client: ClientId, seconds: u16) {
  set_presence(edit state, now, client, :asleep(seconds))
}

// Returns the reply to a keep-alive ping. A wake-up ping gets its own once the backlog is empty.
pub fn ping(edit state: State, client: ClientId, gives_id: Bool) -> Packet? {
  // A client that gives its id believes that it's asleep, even if its DISCONNECT never arrived.
  if not gives_id and state.session(client).presence is :active(_) { return :pingresp }
  state.edit_link(client, link => link.wake())
  none
}

pub fn disconnect(edit state: State, now: Duration, client: ClientId) {
  if state.session(client).is_clean { return state.end_session(client) }
  set_presence(edit state, now, client, :away)
  state.edit_session(client, session => { session.address = none })
}

// Losing a client has the same effect as its own DISCONNECT.
pub fn give_up(edit state: State, edit turn: Turn, client: ClientId) {
  proved require state.link(client).is_overdue(turn.now)

  match state.session(client).presence {
    :active(_) => turn.notices.push("{client} is lost: it missed its keep-alive")
    :asleep(seconds) => turn.notices.push("{client} is lost: it overslept its {seconds} s")
    :away => {
      turn.notices.push("{client} hasn't come back, so its session was dropped")
      return state.end_session(client)
    }
  }

  disconnect(edit state, turn.now, client)
}
