// A turn is one change to the state, for a batch of packets or a run of the timers. A datagram can
// only be queued here, so the rules for what may be sent cover all of them.
import ./memory { Budget }
import ./outbox { Flight }
import ./packet { Packet, TopicRef }
import ./state { Address, ClientId, Message, State }
import ./topic { TopicName }

pub data Datagram { address: Address, packet: Packet }

// When a turn happens, what it may add to memory, and what it has to send and log. None of that
// goes out until its change is saved.
pub type Turn {
  pub readonly now: Duration,  // since the gateway started
  // This turn's packets came no earlier than this, though they may have waited long to be read.
  pub readonly arrived_after: Duration,
  pub budget: Budget,
  pub readonly outgoing: List<Datagram> = [],
  pub notices: List<LogLine> = [],
  // The clients that may have something new to be sent, once the current packet has its reply.
  pub to_serve: Set<ClientId> = Set(),
  // The clients that may be waiting for this turn's datagrams before they start to sleep.
  pub answered: Set<ClientId> = Set(),
}
  claim @arrived_after <= @now

pub fn Turn.new(now: Duration, arrived_after: Duration, budget: Budget) -> Turn {
  require arrived_after <= now

  Turn { now, arrived_after, budget }
}

// Answers the packet that has just arrived.
pub fn Turn.reply(edit self, address: Address, take packet: Packet) {
  proved require packet is not :publish(_) | :register(_, _, _) | :pubrel(_)

  @outgoing.push(Datagram { address, packet })
}

// Sends a client the next packet of its backlog, or the PINGRESP that ends it.
pub fn Turn.deliver(edit self, state: State, client: ClientId, take packet: Packet) {
  // **A sleeper is left alone.**
  proved require state.is_listening(client)

  // **Order,** and nobody is sent back to sleep early.
  proved require if state.is_in_step() { comes_next(state, client, packet) }

  address = state.session(client).address else panic("a client that's listening has an address")
  if packet is :pingresp { @answered.add(client) }
  @outgoing.push(Datagram { address, packet })
}

spec fn comes_next(state: State, client: ClientId, packet: Packet) -> Bool {
  match state.sessions.row(client)?.outbox.flight {
    none => packet is :pingresp and every number: Int { state.held.row((client, number)) is none }
    some(flight) => state.held.row((client, flight.number)) is some(message)
      and is_step_of(state, packet, flight, message)
      and every number: Int {
        number >= flight.number or state.held.row((client, number)) is none
      }
  }
}

spec fn is_step_of(state: State, packet: Packet, flight: Flight, message: Message) -> Bool {
  match packet {
    :register(topic_id, _, name) =>
      name == message.topic and stands_for(state, :registered(topic_id), message.topic)
    // **Exactly once.** A message is never published again after its PUBREC.
    :publish(sent) => flight.stage is not :received
      and stands_for(state, sent.topic, message.topic)
      and sent.payload == message.payload
      and sent.qos == message.qos
      and (sent.qos is :at_most_once or sent.message_id == flight.message_id)
    :pubrel(message_id) => flight.stage is :received and message_id == flight.message_id
    else => false
  }
}

spec fn stands_for(state: State, topic: TopicRef, name: TopicName) -> Bool {
  match topic {
    :registered(id) => state.topics.row(id)?.name == name
    :short(bytes) => name.bytes == bytes
    :predefined(_) => false
  }
}
