// Topic ids. A name has the same id for every client and for good, so a late datagram's id can't
// have come to mean another topic.
import ./memory { Budget, row_cost }
import ./packet { ReturnCode, TopicRef }
import ./state { ClientId, Mark, State, Topic }
import ./topic { TopicName }

const max_topics = 0xfffe  // The protocol reserves the ids 0 and 0xffff.

// Returns a name's id, which the caller has to tell the client.
pub fn register(edit state: State, edit budget: Budget, client: ClientId, text: Str) -> u16
    fails ReturnCode {
  name = TopicName.of(text) else fail :not_supported
  if id_of(state, name) is some(id) and is_known(state, client, id) { return id }
  if not budget.spend(row_cost(name.size)) { fail :congestion }
  id = id_of(state, name) else add(edit state, name)
  mark_known(edit state, client, id)
  id
}

fn add(edit state: State, name: TopicName) -> u16 fails ReturnCode {
  if state.topics.size() >= max_topics { fail :congestion }
  id = u16(state.topics.size() + 1)
  state.topics.insert(id, Topic { name })
  id
}

pub fn id_of(state: State, name: TopicName) -> u16? {
  (id, _) = try state.topics.find(it => it.name, name)
  id
}

// A client may only use an id that it has been told in this session.
pub fn name_of(state: State, client: ClientId, topic: TopicRef) -> TopicName fails ReturnCode {
  match topic {
    :registered(id) if is_known(state, client, id) => {
      state.topics.get(id)?.name else panic("a topic is never removed")
    }
    :registered(_) | :predefined(_) => fail :invalid_topic_id
    :short(bytes) => short_name(bytes)
  }
}

pub fn short_name(bytes: [u8; 2]) -> TopicName fails ReturnCode {
  text = bytes.utf8() else fail :not_supported
  TopicName.of(text) else fail :not_supported
}

pub fn is_known(state: State, client: ClientId, id: u16) -> Bool {
  state.known_topics.has((client, id))
}

pub fn mark_known(edit state: State, client: ClientId, id: u16) {
  if not is_known(state, client, id) { state.known_topics.insert((client, id), Mark {}) }
}

pub fn forget(edit state: State, client: ClientId, id: u16) {
  state.known_topics.remove((client, id))
}
