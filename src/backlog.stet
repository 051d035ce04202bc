// The messages that are waiting for a client. They're all that are held for it, apart from the one
// in flight.
import ./state { ClientId, Message, State }

pub const capacity = 500

// How many more messages may wait.
pub fn room(state: State, client: ClientId) -> Int {
  in_flight = if state.session(client).outbox.flight is none { 0 } else { 1 }
  capacity - (state.held.count_under(client) - in_flight)
}

// Returns the number of the oldest waiting message.
pub fn oldest(state: State, client: ClientId) -> Int? {
  start = (client, state.session(client).outbox.first_waiting)
  for row in state.held.all().under(client).from(start) { return row.key().1 }
  none
}

// Returns the numbers of the waiting messages that this one would replace.
pub fn replaced_by(state: State, client: ClientId, message: Message) -> List<Int> {
  var numbers = List<Int>()
  if message.serial is none { return numbers }

  in_flight = state.session(client).outbox.flight?.number
  for row in state.held.all_with_key(it => it.retained, (client, message.topic)) {
    number = row.key().1
    if number != in_flight and Int(row.value().qos) <= Int(message.qos) { numbers.push(number) }
  }

  numbers
}

// Whether a message can be added with nothing making way, except what it replaces.
pub fn fits(state: State, client: ClientId, message: Message) -> Bool {
  // Counting is slow enough to matter when there are many subscribers, and is seldom needed.
  state.session(client).outbox.span() < capacity
    or room(state, client) > 0
    or not replaced_by(state, client, message).is_empty()
}

// The same for several messages, each on a topic of its own.
pub fn all_fit(state: State, client: ClientId, messages: [Message]) -> Bool {
  replaced = messages.sum(message => replaced_by(state, client, message).size)
  messages.size - replaced <= room(state, client)
}

// Adds a message at the end, and removes those that it replaces.
pub fn push(edit state: State, client: ClientId, take message: Message) {
  for number in replaced_by(state, client, message) { state.held.remove((client, number)) }
  number = state.edit_session(client, session => session.outbox.push())
  state.held.insert((client, number), message)
}
