// Who wants which topics.
import ./packet { Qos, ReturnCode, Selector }
import ./registry
import ./state { ClientId, State, Subscription }
import ./topic { Filter, TopicName }

const max_per_client = 64

// Returns the topic's id for the SUBACK, which is 0 for a short name or a wildcard.
pub fn subscribe(edit state: State, client: ClientId, selector: Selector, qos: Qos) -> u16
    fails ReturnCode {
  filter = filter_of(selector)
  is_new = not state.subscriptions.has((client, filter))
  if is_new and state.subscriptions.count_under(client) >= max_per_client { fail :congestion }

  needs_id = selector is :filter(_) and TopicName.of(filter) is not none
  topic_id = if needs_id { registry.register(edit state, client, filter) } else { 0 }
  state.subscriptions.put((client, filter), Subscription { qos })
  topic_id
}

pub fn unsubscribe(edit state: State, client: ClientId, selector: Selector) {
  filter = filter_of(selector) catch _ { return }  // Nobody can have subscribed to it.
  state.subscriptions.remove((client, filter))
}

fn filter_of(selector: Selector) -> Filter fails ReturnCode {
  match selector {
    :filter(text) => Filter.of(text) else fail :not_supported
    :short(bytes) => Filter.of(registry.short_name(bytes)) else panic("every name is a filter")
    :predefined(_) => fail :invalid_topic_id
  }
}

// A client with several matching filters is listed once, with the highest QoS among them.
pub fn subscribers(state: State, name: TopicName) -> Map<ClientId, Qos> {
  var found = Map<ClientId, Qos>()
  for stem in topic.stems_for(name) {
    for row in state.subscriptions.all_with_key(it => it.stem, stem) {
      (client, filter) = row.key()
      if not topic.matches(filter, name) { continue }
      qos = row.value().qos
      edit highest = found.get_or_insert(client, qos)
      highest = highest.higher(qos)
    }
  }

  found
}
