// How a full gateway makes room for a new client.
import ./promises { may_be_forgotten }
import ./state { ClientId, Session, State }
import ./turn { Turn }

// Forgets one client. Returns false if there's none that can go.
pub fn make_room(edit state: State, edit turn: Turn, newcomer: ClientId) -> Bool {
  client = first_to_go(state) else return false
  state.end_session(turn.now, client)
  turn.notices.push("{client} was forgotten to make room for {quoted_line(newcomer)}")
  true
}

// Of the clients that can go, the one that has been silent longest.
fn first_to_go(state: State) -> ClientId? {
  claim if result is some(client) { may_be_forgotten(state, client) }
  claim every other: ClientId {
    if may_be_forgotten(state, other) {
      result is some(client) and goes_no_later(state, client, other)
    }
  }

  var first: (Duration, ClientId)? = none
  for row in state.sessions.all() {
    invariant if first is some((since, client)) {
      may_be_forgotten(state, client) and state.links.row(client)?.silent_since == since
    }

    invariant every other: ClientId {
      if may_be_forgotten(state, other) and not _rest.rows_left().has(other) {
        first is some((_, client)) and goes_no_later(state, client, other)
      }
    }

    if not row.read(can_go) { continue }
    rank = (state.link(row.key()).silent_since, row.key())
    if first is some(best) and best < rank { continue }
    first = rank
  }

  first?.1
}

spec fn goes_no_later(state: State, client: ClientId, other: ClientId) -> Bool {
  state.links.row(client) is some(ours)
    and state.links.row(other) is some(theirs)
    and (ours.silent_since < theirs.silent_since
      or (ours.silent_since == theirs.silent_since and client <= other))
}

// A client with an unreleased QoS 2 id may have missed its PUBREC. It would send that PUBLISH again
// when it came back, and only its session knows that the message has already taken effect.
fn can_go(session: Session) -> Bool {
  claim result
    == (session.presence is :away and every id: u16 { not session.inbox.awaits_release(id) })

  prove if session.inbox.receipts.first() is some(receipt) {
    session.inbox.awaits_release(receipt.message_id)
  }

  session.presence is :away and session.inbox.receipts.is_empty()
}
