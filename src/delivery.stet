// Sends each client its backlog, one message at a time, and acts on its responses.
import ./backlog
import ./outbox { Flight, Outbox, Response }
import ./packet { Ack, Packet, Publish, TopicRef }
import ./promises
import ./registry
import ./retained
import ./state { ClientId, Message, State }
import ./turn { Turn }

// ## Sending

// Sends what comes next to each client that may have something new, unless the gateway is already
// waiting for its response.
pub fn serve(edit state: State, edit turn: Turn) {
  claim promises.harms_nobody(state, old state)

  for client in replace(edit turn.to_serve, Set()) {
    if state.link(client).retry_at is none { transmit(edit state, edit turn, client) }
  }
}

// A node that stops responding is taken to be asleep again, and its next ping resumes the exchange.
pub fn retry(edit state: State, edit turn: Turn, client: ClientId) {
  claim promises.affects_only(state, old state, client)
  claim promises.survives_timers(state, old state, client, turn.now)
  claim promises.forgets_no_exchange(state, old state, client)

  if state.link(client).has_dozed_off() {
    state.edit_link(client, link => link.end_wake())
    state.extend_deadline(client, turn.now)
  }

  transmit(edit state, edit turn, client)
}

fn is_listening(state: State, client: ClientId) -> Bool {
  session = state.session(client)
  session.address is not none and state.link(client).is_listening(session.presence)
}

// Sends packets until one needs a response, or the backlog is empty.
fn transmit(edit state: State, edit turn: Turn, client: ClientId) {
  claim promises.harms_nobody(state, old state)

  if not is_listening(state, client) { return state.edit_link(client, link => link.end_wake()) }

  while next_flight(edit state, client) is some(flight) {
    invariant promises.harms_nobody(state, old state) and state.is_listening(client)

    send_flight(edit state, edit turn, client, flight)
    if state.session(client).outbox.flight is not none {
      return state.edit_link(client, link => link.await_response(turn.now))
    }

    state.edit_link(client, link => link.stop_waiting())
  }

  if state.link(client).is_awake {
    turn.deliver(state, client, :pingresp)
    state.edit_link(client, link => link.end_wake())
  }
}

fn send_flight(edit state: State, edit turn: Turn, client: ClientId, flight: Flight) {
  proved require state.is_listening(client) and state.sessions.row(client)?.outbox.flight == flight
  claim promises.harms_nobody(state, old state) and state.is_listening(client)

  packet = packet_for(state, client, flight)
  is_publish = packet is :publish(_)
  turn.deliver(state, client, packet)
  if is_publish {
    retained.mark_sent(edit state, client, message(state, client, flight.number))
    edit_flight(edit state, client, outbox => outbox.mark_published())
  }
}

// Returns the message in flight, and starts one if need be.
fn next_flight(edit state: State, client: ClientId) -> Flight? {
  claim state.sessions.row(client) is some(session) and result == session.outbox.flight
  claim if result is none and state.is_in_step() {
    every number: Int { state.held.row((client, number)) is none }
  }

  claim promises.harms_nobody(state, old state)
    and state.is_listening(client) == (old state).is_listening(client)

  if state.session(client).outbox.flight is none {
    number = try backlog.oldest(state, client)
    qos = message(state, client, number).qos
    state.edit_session(client, session => session.outbox.start(number, qos))
  }

  state.session(client).outbox.flight
}

fn message(state: State, client: ClientId, number: Int) -> Message {
  state.held.get((client, number)) else panic("a message that's being sent is held")
}

fn packet_for(state: State, client: ClientId, flight: Flight) -> Packet {
  // **Exactly once.** After a client's PUBREC, another PUBLISH could count as a new message.
  claim (result is :pubrel(_)) == (flight.stage is :received)
  claim if result is :publish(sent) {
    sent.qos == flight.qos and (flight.qos is :at_most_once or sent.message_id == flight.message_id)
  }

  if flight.stage is :received { return :pubrel(flight.message_id) }
  held = message(state, client, flight.number)
  topic: TopicRef = match registry.id_of(state, held.topic) {
    some(id) if registry.is_known(state, client, id) => :registered(id)
    _ if held.topic.size == 2 => :short([held.topic[0], held.topic[1]])
    some(id) => return :register(id, flight.message_id, held.topic)
    none => panic("a longer name was registered before it was published")
  }

  :publish(Publish {
    topic,
    message_id: if flight.qos is :at_most_once { 0 } else { flight.message_id },
    qos: flight.qos,
    payload: held.payload,
    is_repeat: flight.stage is :published,
    is_retained: held.is_from_subscribe,
  })
}

// Lets go of the message in flight if the edit ends that flight.
fn edit_flight<R: Owned>(edit state: State, client: ClientId, f: fn(edit Outbox) -> R) -> R {
  before = state.session(client).outbox.flight
  outcome = state.edit_session(client, session => f(edit session.outbox))
  if before is some(flight) and state.session(client).outbox.flight is none {
    state.held.remove((client, flight.number))
  }

  outcome
}

// ## Responses
// One that moves the exchange on stops the wait, so that `serve` sends the next packet. A late or
// repeated one does nothing. After a congestion response, the packet is retried as if it were lost.

pub fn acknowledge(edit state: State, client: ClientId, response: Response, message_id: u16) {
  if edit_flight(edit state, client, outbox => outbox.acknowledge(response, message_id)) {
    state.edit_link(client, link => link.stop_waiting())
  }
}

pub fn take_puback(edit state: State, edit turn: Turn, client: ClientId, ack: Ack) {
  match ack.outcome {
    :accepted => acknowledge(edit state, client, :puback, ack.message_id)
    :congestion => {}
    :not_supported => abandon(edit state, edit turn, client, ack.message_id)
    :invalid_topic_id => match pending_packet(state, client) {
      some(:publish(sent)) if sent.topic.number() == ack.topic_id => {
        if sent.topic is :short(_) {
          return abandon(edit state, edit turn, client, ack.message_id)
        }

        // The client has forgotten the id, so it's sent a REGISTER and then the message again.
        registry.forget(edit state, client, ack.topic_id)
        state.edit_link(client, link => link.stop_waiting())
      }
      else => registry.forget(edit state, client, ack.topic_id)
    }
  }
}

pub fn take_regack(edit state: State, edit turn: Turn, client: ClientId, ack: Ack) {
  some(:register(topic_id, message_id, _)) = pending_packet(state, client) else return
  if ack.message_id != message_id { return }
  match ack.outcome {
    :accepted => {
      registry.mark_known(edit state, client, topic_id)
      state.edit_link(client, link => link.stop_waiting())
    }
    :congestion => {}
    :invalid_topic_id | :not_supported => abandon(edit state, edit turn, client, message_id)
  }
}

fn pending_packet(state: State, client: ClientId) -> Packet? {
  packet_for(state, client, try state.session(client).outbox.flight)
}

// A message that its client refuses mustn't hold up the ones behind it.
fn abandon(edit state: State, edit turn: Turn, client: ClientId, message_id: u16) {
  if edit_flight(edit state, client, outbox => outbox.abandon(message_id)) {
    state.edit_link(client, link => link.stop_waiting())
    turn.notices.push("{client} refused a message, which was dropped")
  }
}
