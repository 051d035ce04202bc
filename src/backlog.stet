// The messages that are waiting for a client. They're all that are held for it, apart from the one
// in flight.
import ./state { ClientId, Message, State }

pub const capacity = 500

// How many more messages may wait.
pub fn room(state: State, client: ClientId) -> Int {
  in_flight = if state.session(client).outbox.flight is none { 0 } else { 1 }
  capacity - (state.held.count_under(client) - in_flight)
}

// Returns the number of the oldest waiting message.
pub fn oldest(state: State, client: ClientId) -> Int? {
  start = (client, state.session(client).outbox.first_waiting)
  for row in state.held.all().under(client).from(start) { return row.key().1 }
  none
}

pub fn push(edit state: State, client: ClientId, take message: Message) {
  number = state.edit_session(client, session => session.outbox.push())
  state.held.insert((client, number), message)
}
