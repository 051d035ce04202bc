// How a client comes and goes.
import ./packet { Connect, ReturnCode }
import ./state { Address, ClientId, Session, State }

pub const max_sessions = 2_000

pub fn connect(edit state: State, from: Address, request: Connect) -> ReturnCode {
  client = ClientId.of(request.client) else return :not_supported
  if not request.is_supported() { return :not_supported }
  if not state.sessions.has(client) and state.sessions.size() >= max_sessions { return :congestion }

  if request.is_clean { state.end_session(client) }
  if not state.sessions.has(client) { state.sessions.insert(client, Session { is_clean: false }) }
  state.edit_session(client, session => { session.is_clean = request.is_clean })
  move_to(edit state, client, from)
  state.edit_link(client, link => link.stop_waiting())  // What was in flight is sent again now.
  :accepted
}

// Whoever had the address before keeps its session, since a router may have given its port away.
fn move_to(edit state: State, client: ClientId, address: Address) {
  if state.client_at(address) is some(previous) {
    if previous == client { return }
    state.edit_session(previous, session => { session.address = none })
  }

  state.edit_session(client, session => { session.address = address })
}

pub fn disconnect(edit state: State, client: ClientId) {
  if state.session(client).is_clean { return state.end_session(client) }
  state.edit_session(client, session => { session.address = none })
}
