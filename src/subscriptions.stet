// Who wants which topics.
import ./backlog
import ./memory { Budget, row_cost }
import ./packet { Ack, Packet, Qos, ReturnCode, Selector }
import ./promises
import ./recent { Action, Request }
import ./registry
import ./retained
import ./state { ClientId, State, Subscription }
import ./topic { Filter, TopicName }

const max_per_client = 64

// Acts on a SUBSCRIBE or an UNSUBSCRIBE. Returns its SUBACK or UNSUBACK, or none if the client has
// to try again later.
pub fn answer(
  edit state: State,
  edit budget: Budget,
  client: ClientId,
  message_id: u16,
  selector: Selector,
  action: Action,
) -> Packet? {
  claim if filter_of(selector) returns valid {
    asked = Request { client, filter: valid, message_id, action }
    undoes_nothing(state, old state, asked)
      and (result is none or is_on_record(state, old state, asked))
  }

  // These are for the proof of `gateway.answer`.
  claim promises.stays_in_step(state, old state) and identical(state.links, (old state).links)
  claim every other: ClientId {
    other == client or promises.only_gains(state, old state, other)
  }

  claim promises.presence_of(state, client) == promises.presence_of(old state, client)
  claim identical(state.sessions.row(client)?.inbox, (old state).sessions.row(client)?.inbox)
  claim promises.only_gains_messages(state, old state, client)

  filter = filter_of(selector) catch outcome {
    return reply(action, Ack { topic_id: 0, message_id, outcome })
  }

  request = Request { client, filter, message_id, action }
  if recent.was_superseded(state, request) and would_change(state, request) { return none }
  if not recent.find_room_for_request(state, edit budget, request) { return none }

  ack = carry_out(edit state, edit budget, request, is_short: selector is :short(_))
  recent.remember_request(edit state, request, is_accepted: ack.outcome is :accepted)
  reply(action, ack)
}

// **A late copy undoes nothing.** If a request is on record in this session, and so is a later one
// that was accepted, the subscription stays as it was.
spec fn undoes_nothing(after: State, before: State, request: Request) -> Bool {
  subscriber = (request.client, request.filter)
  if before.requests.row(request.key()) is some(earlier)
      and before.settled.row(subscriber) is some(later)
      and before.sessions.row(request.client) is some(session)
      and session.first_stamp <= earlier.number < later.number {
    after.subscriptions.row(subscriber) == before.subscriptions.row(subscriber)
  }
}

// The request has the newest stamp. If it changed the subscription, it's also the last accepted.
spec fn is_on_record(after: State, before: State, request: Request) -> Bool {
  subscriber = (request.client, request.filter)
  after.next_stamp > before.next_stamp
    and after.requests.row(request.key())?.number == before.next_stamp
    and (after.settled.row(subscriber)?.number == before.next_stamp
      or after.subscriptions.row(subscriber) == before.subscriptions.row(subscriber))
}

fn filter_of(selector: Selector) -> Filter fails ReturnCode {
  match selector {
    :filter(text) => Filter.of(text) else fail :not_supported
    :short(bytes) => Filter.of(registry.short_name(bytes)) else panic("every name is a filter")
    :predefined(_) => fail :invalid_topic_id
  }
}

fn would_change(state: State, request: Request) -> Bool {
  granted = state.subscriptions.get((request.client, request.filter))?.qos
  match request.action {
    :subscribe(qos) => granted != qos
    :unsubscribe => granted is not none
  }
}

fn carry_out(edit state: State, edit budget: Budget, request: Request, is_short: Bool) -> Ack {
  Request { client, filter, message_id, action } = request
  match action {
    :subscribe(qos) => {
      topic_id = add(edit state, edit budget, client, filter, qos, is_short) catch outcome {
        return Ack { topic_id: 0, message_id, outcome }
      }

      Ack { topic_id, message_id }
    }
    :unsubscribe => {
      state.subscriptions.remove((client, filter))
      Ack { topic_id: 0, message_id }
    }
  }
}

// Also holds the current setpoints that the client lacks. Returns the topic's id for the SUBACK,
// which is 0 for a short name or a wildcard.
fn add(
  edit state: State,
  edit budget: Budget,
  client: ClientId,
  filter: Filter,
  qos: Qos,
  is_short: Bool,
) -> u16 fails ReturnCode {
  // A SUBSCRIBE that's refused changes nothing.
  claim if fails { identical(state, old state) }

  is_new = not state.subscriptions.has((client, filter))
  if is_new and state.subscriptions.count_under(client) >= max_per_client { fail :congestion }
  setpoints = retained.due(state, client, filter, qos)
  own_cost = if is_new { row_cost(filter.size) } else { 0 }
  if not budget.spend(own_cost + setpoints.sum(each => row_cost(each.size()))) { fail :congestion }

  needs_id = not is_short and TopicName.of(filter) is not none
  topic_id = if needs_id { registry.register(edit state, edit budget, client, filter) } else { 0 }
  state.subscriptions.put((client, filter), Subscription { qos })
  backlog.push_all(edit state, client, setpoints)
  topic_id
}

fn reply(action: Action, ack: Ack) -> Packet {
  match action {
    :subscribe(qos) => :suback(if ack.outcome is :accepted { qos } else { :at_most_once }, ack)
    // This can't say no, and needn't, since nobody can have subscribed to a bad filter.
    :unsubscribe => :unsuback(ack.message_id)
  }
}

// ## Finding subscribers

// A client with several matching filters is listed once, with the highest QoS among them.
pub fn subscribers(state: State, name: TopicName) -> Map<ClientId, Qos> {
  // **Nobody is missed,** and nobody is listed who didn't ask.
  claim every key: (ClientId, Filter) { counts(result, state, key, name) } by {
    // This is why it's enough to look under the name's stems.
    topic.stems_lead_to_every_match(key.1, name)
  }

  claim every client, qos in result {
    any filter: Filter {
      state.subscriptions.row((client, filter))?.qos == qos and topic.matches(filter, name)
    }
  }

  var found = Map<ClientId, Qos>()
  stems = topic.stems_for(name)
  for done, stem in stems {
    invariant every key: (ClientId, Filter) {
      if stems[..done].has(topic.stem(key.1)) { counts(found, state, key, name) }
    }

    for row in state.subscriptions.all_with_key(it => it.stem, stem) {
      invariant every key: (ClientId, Filter) {
        if stems[..done].has(topic.stem(key.1))
            or (topic.stem(key.1) == stem and not _rest.rows_left().has(key)) {
          counts(found, state, key, name)
        }
      }

      (client, filter) = row.key()
      if not topic.matches(filter, name) { continue }
      qos = row.value().qos
      edit highest = found.get_or_insert(client, qos)
      highest = highest.higher(qos)
    }
  }

  found
}

// If there's such a subscription and it matches the name, its client was found, at its QoS or
// higher.
spec fn counts(
  found: Map<ClientId, Qos>,
  state: State,
  key: (ClientId, Filter),
  name: TopicName,
) -> Bool {
  if state.subscriptions.row(key) is some(row) and topic.matches(key.1, name) {
    found.get(key.0) is some(qos) and Int(qos) >= Int(row.qos)
  }
}
