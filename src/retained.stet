// Each topic's current setpoint, which is the last retained message that was accepted for it.
import ./backlog
import ./packet { Qos, ReturnCode }
import ./promises
import ./state { ClientId, Mark, Message, Payload, Setpoint, State }
import ./topic { Filter, TopicName }

// Call this once for each retained message that's accepted, which uses up the next serial.
pub fn make_current(edit state: State, topic: TopicName, qos: Qos, payload: Payload) {
  claim identical(state, State {
    ..old state,
    setpoints: state.setpoints,
    sent_setpoints: state.sent_setpoints,
    next_serial: state.next_serial,
  })

  claim state.setpoints.differs_only_at(old state.setpoints, topic)
  claim match state.setpoints.row(topic) {
    some(current) => payload.size > 0 and current.payload == payload and current.qos == qos
    none => payload.size == 0
  }

  claim promises.only_adds_messages(state, old state)

  if state.setpoints.get(topic) is some(previous) {
    // An index by serial would save this search, but make a large session far slower to end.
    for client in state.sessions.all().keys() {
      state.sent_setpoints.remove((client, previous.serial))
    }
  }

  if payload.is_empty() {
    state.setpoints.remove(topic)
  } else {
    state.setpoints.put(topic, Setpoint { serial: state.next_serial, qos, payload })
  }

  state.next_serial += 1
}

// Returns the messages that a SUBSCRIBE has to hold, oldest first. Fails if they won't all fit.
pub fn due(state: State, client: ClientId, filter: Filter, granted: Qos) -> List<Message>
    fails ReturnCode {
  // **Never twice.** Each is a matching topic's current setpoint, which the client hasn't had.
  claim if succeeds {
    every message in result {
      is_news(state, client, message) and topic.matches(filter, message.topic)
    }
  }

  var messages = List<Message>()

  // The stem's last slash is dropped, since bay/# also matches bay.
  for row in state.setpoints.all().with_prefix(topic.stem(filter).trim_suffix("/")) {
    invariant every message in messages {
      is_news(state, client, message) and topic.matches(filter, message.topic)
    }

    name = row.key()
    if not topic.matches(filter, name) { continue }
    setpoint = row.value()
    if has_had(state, client, name, setpoint.serial) { continue }
    if messages.size == backlog.capacity { fail :congestion }
    messages.push(Message {
      topic: name,
      qos: setpoint.qos.lower(granted),
      payload: setpoint.payload,
      serial: setpoint.serial,
      is_from_subscribe: true,
    })
  }

  if not backlog.all_fit(state, client, messages) { fail :congestion }
  messages.sorted_by(message => message.serial else panic("each of them is retained"))
}

spec fn is_news(state: State, client: ClientId, message: Message) -> Bool {
  state.setpoints.row(message.topic) is some(current)
    and message.serial == current.serial
    and message.payload == current.payload
    and is_new_to(state, client, message.topic, current.serial)
}

spec fn is_new_to(state: State, client: ClientId, name: TopicName, serial: Int) -> Bool {
  state.sent_setpoints.row((client, serial)) is none and every number: Int {
    if state.held.row((client, number)) is some(held) {
      held.topic != name or held.serial != serial
    }
  }
}

// Whether this current setpoint is held for the client, or has been sent in its session.
fn has_had(state: State, client: ClientId, name: TopicName, serial: Int) -> Bool {
  claim result or is_new_to(state, client, name, serial)

  state.sent_setpoints.has((client, serial))
    or state.held
      .all_with_key(it => it.retained, (client, name))
      .values()
      .any(message => message.serial == serial)
}

// Call this as a message's PUBLISH is sent. One that's no longer current needs no record, since no
// SUBSCRIBE can hold it again.
pub fn mark_sent(edit state: State, client: ClientId, message: Message) {
  serial = message.serial else return
  if state.setpoints.get(message.topic)?.serial == serial
      and not state.sent_setpoints.has((client, serial)) {
    state.sent_setpoints.insert((client, serial), Mark {})
  }
}
