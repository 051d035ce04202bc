// The messages that are waiting for a client. They're all that are held for it, apart from the one
// in flight.
import ./promises
import ./state { ClientId, Message, State }

pub const capacity = 500

spec fn is_waiting(state: State, client: ClientId, number: Int) -> Bool {
  state.held.row((client, number)) is not none
    and state.sessions.row(client) is some(session)
    and number >= session.outbox.first_waiting
}

// How many more messages may wait.
pub fn room(state: State, client: ClientId) -> Int {
  in_flight = if state.session(client).outbox.flight is none { 0 } else { 1 }
  capacity - (state.held.count_under(client) - in_flight)
}

// Returns the number of the oldest waiting message.
pub fn oldest(state: State, client: ClientId) -> Int? {
  claim if result is some(number) { is_waiting(state, client, number) }
  claim every number: Int {
    if is_waiting(state, client, number) { result is some(first) and first <= number }
  }

  start = (client, state.session(client).outbox.first_waiting)
  for row in state.held.all().under(client).from(start) { return row.key().1 }
  none
}

// Returns the numbers of the waiting messages that this one would replace.
pub fn replaced_by(state: State, client: ClientId, message: Message) -> List<Int> {
  claim every number in result {
    state.held.row((client, number)) is some(older)
      and promises.may_replace(message, older)
      and state.sessions.row(client)?.outbox.flight?.number != number
  }

  var numbers = List<Int>()
  if message.serial is none { return numbers }

  in_flight = state.session(client).outbox.flight?.number
  for row in state.held.all_with_key(it => it.retained, (client, message.topic)) {
    number = row.key().1
    if number != in_flight and Int(row.value().qos) <= Int(message.qos) { numbers.push(number) }
  }

  numbers
}

// Whether a message can be added with nothing making way, except what it replaces.
pub fn fits(state: State, client: ClientId, message: Message) -> Bool {
  // Counting is slow enough to matter when there are many subscribers, and is seldom needed.
  state.session(client).outbox.span() < capacity
    or room(state, client) > 0
    or not replaced_by(state, client, message).is_empty()
}

// The same for several messages, each on a topic of its own.
pub fn all_fit(state: State, client: ClientId, messages: [Message]) -> Bool {
  replaced = messages.sum(message => replaced_by(state, client, message).size)
  messages.size - replaced <= room(state, client)
}

// Adds a message at the end, and removes those that it replaces.
pub fn push(edit state: State, client: ClientId, take message: Message) {
  claim state.next_number(client) == (old state).next_number(client) + 1
  claim state.sessions.row(client) is some(session)
    and state.held.row((client, session.outbox.next_number - 1)) == some(message)
  claim state.sessions.differs_only_at(old state.sessions, client)
  claim every key: (ClientId, Int) {
    key.0 == client or identical(state.held.row(key), (old state).held.row(key))
  }

  claim promises.only_adds_messages(state, old state)

  spec newer = message
  for number in replaced_by(state, client, message) { state.held.remove((client, number)) }
  number = state.edit_session(client, session => session.outbox.push())
  state.held.insert((client, number), message)

  // This gives the prover the message that has taken the others' place.
  prove number == (old state).next_number(client)
    and state.held.row((client, number)) == some(newer)
  prove every earlier: Int {
    if (old state).held.row((client, earlier)) is some(older) {
      identical(state.held.row((client, earlier)), some(older))
        or (promises.may_replace(newer, older)
          and (old state).sessions.row(client)?.outbox.flight?.number != earlier)
    }
  }
}

pub fn push_all(edit state: State, client: ClientId, messages: [Message]) {
  claim promises.only_adds_messages(state, old state)

  for message in messages {
    spec earlier = state
    push(edit state, client, message)
    proof promises.additions_add_up(old state, earlier, state)
  }
}
