// How a full gateway makes room for a new client.
import ./state { ClientId, Session, State }
import ./turn { Turn }

// Forgets one client. Returns false if there's none that can go.
pub fn make_room(edit state: State, edit turn: Turn, newcomer: ClientId) -> Bool {
  client = first_to_go(state) else return false
  state.end_session(turn.now, client)
  turn.notices.push("{client} was forgotten to make room for {quoted_line(newcomer)}")
  true
}

// Of the clients that can go, the one that has been silent longest.
fn first_to_go(state: State) -> ClientId? {
  var first: (Duration, ClientId)? = none
  for row in state.sessions.all() {
    if not row.read(can_go) { continue }
    rank = (state.link(row.key()).silent_since, row.key())
    if first is some(best) and best < rank { continue }
    first = rank
  }

  first?.1
}

// A client with an unreleased QoS 2 id may have missed its PUBREC. It would send that PUBLISH again
// when it came back, and only its session knows that the message has already taken effect.
fn can_go(session: Session) -> Bool {
  session.presence is :away and session.inbox.receipts.is_empty()
}
