// What the gateway knows. All of it is in the store, so a change is saved whole or not at all.
import server/saved_state
import server/store
import ./inbox { Inbox }
import ./link { Link, Presence }
import ./outbox { Outbox }
import ./packet { Qos }
import ./promises
import ./recent { Expiry, ExpiryIndexes, PublishKey, RequestKey, Stamp, StampIndexes }
import ./topic { Filter, TopicName }

pub type ClientId = Text where 1 <= it.size <= 23

// An IP address and a port. Most packets don't name their client, so this is how it's recognized.
pub type Address = Text

pub data Session {
  is_clean: Bool,  // A clean session ends with its connection.
  presence: Presence = :away,
  address: Address? = none,
  inbox: Inbox = Inbox(),
  outbox: Outbox = Outbox(),
  // Its link has a time to ask until. A link isn't saved, so a restart makes it again from this.
  resumes_asking: Bool = false,
  first_stamp: Int = 0,  // Its client's rows with lower stamps are from earlier sessions.
}

pub Session is store.Row { resumes_asking as "is_being_asked" }

pub data SessionIndexes { address: store.Index<Address> }

pub SessionIndexes is store.Indexes<ClientId, Session> {
  fn add_keys(edit self, _client: ClientId, session: Session) {
    if session.address is some(address) { @address.add_unique(address) }
  }
}

pub data LinkIndexes { due: store.Index<Int> }

pub LinkIndexes is store.Indexes<ClientId, Link> {
  fn add_keys(edit self, _client: ClientId, link: Link) { @due.add(link.next_timer().micros()) }
}

pub data Topic { name: TopicName }

pub data TopicIndexes { name: store.Index<Text> }

pub TopicIndexes is store.Indexes<u16, Topic> {
  fn add_keys(edit self, _id: u16, topic: Topic) { @name.add_unique(topic.name) }
}

pub type Subscriber = (ClientId, Filter)

pub data Subscription { qos: Qos }

pub data SubscriptionIndexes { stem: store.Index<Text> }

pub SubscriptionIndexes is store.Indexes<(ClientId, Filter), Subscription> {
  fn add_keys(edit self, key: (ClientId, Filter), _row: Subscription) {
    @stem.add(topic.stem(key.1))
  }
}

pub type Payload = List<u8> where it.size <= 512

pub data Message {
  topic: TopicName,
  qos: Qos,
  payload: Payload,
  // Only a retained message has a serial. They're given in the order that messages are accepted.
  serial: Int? = none,
  // It's a current setpoint that a SUBSCRIBE held, so it's sent with the retain flag.
  is_from_subscribe: Bool = false,
}

// The copy of a message for a subscription that was granted this QoS.
pub fn Message.at_most(self, granted: Qos) -> Message {
  Message { ..self, qos: @qos.lower(granted) }
}

pub fn Message.size(self) -> Int { @topic.size + @payload.size }

pub data HeldIndexes { retained: store.Index<(ClientId, Text)> }

pub HeldIndexes is store.Indexes<(ClientId, Int), Message> {
  fn add_keys(edit self, key: (ClientId, Int), message: Message) {
    if message.serial is not none { @retained.add((key.0, message.topic)) }
  }
}

// A topic's current setpoint.
pub data Setpoint { serial: Int, qos: Qos, payload: Payload }

// The row of a table that's only a set of keys.
pub data Mark {}

pub data State {
  sessions: store.Table<ClientId, Session, store.InMemory, SessionIndexes> = store.Table(),
  // One for each session. They aren't saved, so `gateway.restart_timers` makes them again.
  links: store.Table<ClientId, Link, store.Unsaved, LinkIndexes> = store.Table(),
  topics: store.Table<u16, Topic, store.InMemory, TopicIndexes> = store.Table(),
  // The topic ids that each client has been told.
  known_topics: store.Table<(ClientId, u16), Mark> = store.Table(),
  // Each client's backlog, by the numbers that its outbox gave.
  held: store.Table<(ClientId, Int), Message, store.InMemory, HeldIndexes> = store.Table(),
  subscriptions: store.Table<Subscriber, Subscription, store.InMemory, SubscriptionIndexes> =
    store.Table(),
  setpoints: store.Table<TopicName, Setpoint> = store.Table(),
  // The serials of the current setpoints that each client has been sent in its session.
  sent_setpoints: store.Table<(ClientId, Int), Mark> = store.Table(),
  next_serial: Int = 0,

  // The rest is the record of late copies, which recent.stet looks after. First come the QoS 2
  // messages that were lately released, by a PUBREL or the end of a session, or were refused.
  released: store.Table<PublishKey, Mark> = store.Table(),
  release_timers: store.Table<PublishKey, Expiry, store.Unsaved, ExpiryIndexes> = store.Table(),
  refused: store.Table<PublishKey, Stamp, store.InMemory, StampIndexes<PublishKey>> = store.Table(),
  // The requests that were lately answered, and the last to be accepted on each filter.
  requests: store.Table<RequestKey, Stamp, store.InMemory, StampIndexes<RequestKey>> =
    store.Table(),
  settled: store.Table<Subscriber, Stamp, store.InMemory, StampIndexes<Subscriber>> = store.Table(),
  next_stamp: Int = 0,
  // When the rows whose stamps are below each key can be forgotten.
  stamp_timers: store.Table<Int, Expiry, store.Unsaved> = store.Table(),
}

pub State is store.Tables

pub State is saved_state.Stored {
  fn rules(before: State, after: State, edit _tx: saved_state.Tx) {
    proved require if before.is_in_step() { after.is_in_step() }
    proved require if before.is_within_limit() { after.is_within_limit() }
  }
}

// **There are never more than 2,000 sessions.**
pub spec fn State.is_within_limit(self) -> Bool { @sessions.size() <= 2_000 }

// **Nothing is mislaid.** Each held message is listed by its client's outbox, and each flight has
// a held message with its QoS. A new gateway starts that way, and `rules` says that every change
// keeps it so.
pub spec fn State.is_in_step(self) -> Bool {
  opaque

  every client: ClientId {
    every number: Int {
      match @held.row((client, number)) {
        some(message) => @sessions.row(client) is some(session)
          and session.outbox.lists(number)
          and if session.outbox.flight is some(flight) and flight.number == number {
            flight.qos == message.qos
          }
        none => @sessions.row(client)?.outbox.flight?.number != number
      }
    }
  }
}

// The number that a client's next message will get. All that it has been given before are lower.
pub spec fn State.next_number(self, client: ClientId) -> Int {
  @sessions.row(client)?.outbox.next_number else 0
}

// It's connected and can be reached, or it's a sleeper that a ping has woken.
pub spec fn State.is_listening(self, client: ClientId) -> Bool {
  @sessions.row(client) is some(session)
    and session.address is not none
    and ((session.presence is :active(_) and @links.row(client)?.is_reachable == true)
      or (session.presence is :asleep(_) and @links.row(client)?.is_awake == true))
}

pub proof fn starts_in_step() { claim State {}.is_in_step() and State {}.is_within_limit() }

pub const database = saved_state.Database<State>.new()

pub fn State.client_at(self, address: Address) -> ClientId? {
  claim every client: ClientId {
    (result == client) == (@sessions.row(client)?.address == address)
  }

  (client, _) = try @sessions.find(it => it.address, address)
  client
}

pub fn State.addresses(self) -> Set<Address> {
  Set.of(@sessions.all().values().filter_map(session => session.address))
}

pub fn State.session(self, client: ClientId) -> Session {
  @sessions.get(client) else panic("the client has a session")
}

// Leaves the row alone if nothing changed, which saves a write to the disk.
pub fn State.edit_session<R: Owned>(edit self, client: ClientId, f: fn(edit Session) -> R) -> R {
  before = @session(client)
  var session = copy before
  outcome = f(edit session)
  if session != before { @sessions.put(client, session) }
  outcome
}

pub fn State.link(self, client: ClientId) -> Link {
  @links.get(client) else panic("each session has a link")
}

pub fn State.edit_link(edit self, client: ClientId, f: fn(edit Link)) {
  var link = @link(client)
  f(edit link)
  @links.put(client, link)
}

// Starts again the time that a client may be silent for.
pub fn State.extend_deadline(edit self, client: ClientId, now: Duration) {
  session = @session(client)
  var link = @links.get(client) else Link(now, session.presence, session.resumes_asking)
  link.extend(now, session.presence)
  @links.put(client, link)
}

// Removes all that's kept for a client, except what's needed to know a late copy of its messages.
pub fn State.end_session(edit self, now: Duration, client: ClientId) {
  claim promises.affects_only(self, old self, client) and @sessions.row(client) is none
  claim @sessions.differs_only_at(old @sessions, client)

  if @sessions.get(client) is some(session) {
    for receipt in session.inbox.receipts {
      recent.remember_release(edit self, now, recent.publish_key(client, receipt))
    }
  }

  @sessions.remove(client)
  @links.remove(client)
  _ = @known_topics.remove_range(:under(client))
  _ = @subscriptions.remove_range(:under(client))
  _ = @held.remove_range(:under(client))
  _ = @sent_setpoints.remove_range(:under(client))
}
