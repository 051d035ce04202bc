// Who wants which topics.
import ./backlog
import ./memory { Budget, row_cost }
import ./packet { Ack, Packet, Qos, ReturnCode, Selector }
import ./recent
import ./registry
import ./retained
import ./state { ClientId, Request, State, Subscription }
import ./topic { Filter, TopicName }

const max_per_client = 64

// Returns the SUBACK, or none if the client has to try again later.
pub fn subscribe(
  edit state: State,
  edit budget: Budget,
  client: ClientId,
  message_id: u16,
  selector: Selector,
  qos: Qos,
) -> Packet? {
  claim if filter_of(selector) returns asked {
    undoes_nothing(state, old state, client, asked, message_id, qos)
      and (result is none or is_on_record(state, old state, client, asked, message_id, qos))
  }

  filter = filter_of(selector) catch outcome { return refuse(message_id, outcome) }
  if may_undo(state, client, filter, message_id, qos) { return none }
  if not can_remember(state, edit budget, filter) { return none }

  needs_id = selector is :filter(_) and TopicName.of(filter) is not none
  topic_id = add(edit state, edit budget, client, filter, qos, needs_id) catch outcome {
    remember(edit state, client, filter, message_id, qos, is_accepted: false)
    return refuse(message_id, outcome)
  }

  remember(edit state, client, filter, message_id, qos, is_accepted: true)
  :suback(qos, Ack { topic_id, message_id })
}

fn refuse(message_id: u16, outcome: ReturnCode) -> Packet {
  :suback(:at_most_once, Ack { topic_id: 0, message_id, outcome })
}

// Also holds the current setpoints that the client lacks. Returns the topic's id for the SUBACK,
// which is 0 for a short name or a wildcard.
fn add(
  edit state: State,
  edit budget: Budget,
  client: ClientId,
  filter: Filter,
  qos: Qos,
  needs_id: Bool,
) -> u16 fails ReturnCode {
  // A SUBSCRIBE that's refused changes nothing.
  claim if fails { identical(state, old state) }

  is_new = not state.subscriptions.has((client, filter))
  if is_new and state.subscriptions.count_under(client) >= max_per_client { fail :congestion }
  setpoints = retained.due(state, client, filter, qos)
  own_cost = if is_new { row_cost(filter.size) } else { 0 }
  if not budget.spend(own_cost + setpoints.sum(each => row_cost(each.size()))) { fail :congestion }

  topic_id = if needs_id { registry.register(edit state, edit budget, client, filter) } else { 0 }
  state.subscriptions.put((client, filter), Subscription { qos })
  backlog.push_all(edit state, client, setpoints)
  topic_id
}

// Returns the UNSUBACK, or none if the client has to try again later.
pub fn unsubscribe(
  edit state: State,
  edit budget: Budget,
  client: ClientId,
  message_id: u16,
  selector: Selector,
) -> Packet? {
  claim if filter_of(selector) returns asked {
    undoes_nothing(state, old state, client, asked, message_id, none)
      and (result is none or is_on_record(state, old state, client, asked, message_id, none))
  }

  // Nobody can have subscribed to a bad filter.
  filter = filter_of(selector) catch _ { return :unsuback(message_id) }
  if may_undo(state, client, filter, message_id, none) { return none }
  if not can_remember(state, edit budget, filter) { return none }

  state.subscriptions.remove((client, filter))
  remember(edit state, client, filter, message_id, none, is_accepted: true)
  :unsuback(message_id)
}

fn filter_of(selector: Selector) -> Filter fails ReturnCode {
  match selector {
    :filter(text) => Filter.of(text) else fail :not_supported
    :short(bytes) => Filter.of(registry.short_name(bytes)) else panic("every name is a filter")
    :predefined(_) => fail :invalid_topic_id
  }
}

// ## Late copies
// Here `wanted` is the QoS that a request asks for, or none for an UNSUBSCRIBE.

// **A late copy undoes nothing.** If a request is on record in this session, and so is a later one
// that was accepted, the subscription stays as it was.
spec fn undoes_nothing(
  after: State,
  before: State,
  client: ClientId,
  filter: Filter,
  message_id: u16,
  wanted: Qos?,
) -> Bool {
  if before.requests.row(request(client, filter, message_id, wanted)) is some(earlier)
      and before.settled.row((client, filter)) is some(later)
      and before.sessions.row(client) is some(session)
      and session.first_stamp <= earlier.number < later.number {
    after.subscriptions.row((client, filter)) == before.subscriptions.row((client, filter))
  }
}

// The request has the newest stamp. If it changed the subscription, it's also the last accepted.
spec fn is_on_record(
  after: State,
  before: State,
  client: ClientId,
  filter: Filter,
  message_id: u16,
  wanted: Qos?,
) -> Bool {
  after.next_stamp > before.next_stamp
    and after.requests.row(request(client, filter, message_id, wanted))?.number == before.next_stamp
    and (after.settled.row((client, filter))?.number == before.next_stamp
      or after.subscriptions.row((client, filter)) == before.subscriptions.row((client, filter)))
}

// Whether this repeats a recent request, and would change what a later one settled.
fn may_undo(state: State, client: ClientId, filter: Filter, message_id: u16, wanted: Qos?) -> Bool {
  earlier = state.requests.get(request(client, filter, message_id, wanted)) else return false
  last = state.settled.get((client, filter)) else return false
  state.session(client).first_stamp <= earlier.number < last.number
    and state.subscriptions.get((client, filter))?.qos != wanted
}

// A request may add two rows, in `requests` and in `settled`, and its filter is in the key of each.
fn can_remember(state: State, edit budget: Budget, filter: Filter) -> Bool {
  recent.find_room(edit budget, state.requests.size(), 2 * filter.size)
}

// A request that's refused counts too, since there may be room for its copy.
fn remember(
  edit state: State,
  client: ClientId,
  filter: Filter,
  message_id: u16,
  wanted: Qos?,
  is_accepted: Bool,
) {
  stamp = recent.stamp(edit state)
  state.requests.put(request(client, filter, message_id, wanted), stamp)
  if is_accepted { state.settled.put((client, filter), stamp) }
}

fn request(client: ClientId, filter: Filter, message_id: u16, wanted: Qos?) -> Request {
  (client, filter, message_id, wanted?.name else "")
}

// ## Finding subscribers

// A client with several matching filters is listed once, with the highest QoS among them.
pub fn subscribers(state: State, name: TopicName) -> Map<ClientId, Qos> {
  // **Nobody is missed,** and nobody is listed who didn't ask.
  claim every key: (ClientId, Filter) { counts(result, state, key, name) } by {
    // This is why it's enough to look under the name's stems.
    topic.stems_lead_to_every_match(key.1, name)
  }

  claim every client, qos in result {
    any filter: Filter {
      state.subscriptions.row((client, filter))?.qos == qos and topic.matches(filter, name)
    }
  }

  var found = Map<ClientId, Qos>()
  stems = topic.stems_for(name)
  for done, stem in stems {
    invariant every key: (ClientId, Filter) {
      if stems[..done].has(topic.stem(key.1)) { counts(found, state, key, name) }
    }

    for row in state.subscriptions.all_with_key(it => it.stem, stem) {
      invariant every key: (ClientId, Filter) {
        if stems[..done].has(topic.stem(key.1))
            or (topic.stem(key.1) == stem and not _rest.rows_left().has(key)) {
          counts(found, state, key, name)
        }
      }

      (client, filter) = row.key()
      if not topic.matches(filter, name) { continue }
      qos = row.value().qos
      edit highest = found.get_or_insert(client, qos)
      highest = highest.higher(qos)
    }
  }

  found
}

// If there's such a subscription and it matches the name, its client was found, at its QoS or
// higher.
spec fn counts(
  found: Map<ClientId, Qos>,
  state: State,
  key: (ClientId, Filter),
  name: TopicName,
) -> Bool {
  if state.subscriptions.row(key) is some(row) and topic.matches(key.1, name) {
    found.get(key.0) is some(qos) and Int(qos) >= Int(row.qos)
  }
}
