// Accepts the messages that clients publish, and holds a copy for each subscriber.
import ./packet { Packet, Publish, ReturnCode }
import ./registry
import ./state { ClientId, Message, Payload, State }
import ./subscriptions
import ./turn { Turn }

// Returns the reply to a PUBLISH.
pub fn publish(edit state: State, edit turn: Turn, client: ClientId, request: Publish) -> Packet? {
  if request.qos is :exactly_once { return request.puback(:not_supported) }
  accept(edit state, edit turn, client, request) catch refusal { return request.puback(refusal) }
  if request.qos is :at_least_once { request.puback(:accepted) } else { none }
}

// If this fails, no subscriber gets the message, so it's safe for the publisher to try again.
fn accept(edit state: State, edit turn: Turn, publisher: ClientId, request: Publish)
    fails ReturnCode {
  topic = registry.name_of(state, publisher, request.topic)
  payload = Payload.of(copy request.payload) else fail :not_supported
  var subscribers = subscriptions.subscribers(state, topic)

  if request.qos is :at_most_once {
    // The publisher won't try again, so a full backlog shouldn't cost the others their copies.
    subscribers.retain((client, _) => has_room(state, client))
  } else if subscribers.any((client, _) => not has_room(state, client)) {
    fail :congestion
  }

  for client, granted in subscribers {
    hold(edit state, client, Message { topic, qos: request.qos.lower(granted), payload })
    turn.to_serve.add(client)
  }
}

fn has_room(state: State, client: ClientId) -> Bool { not state.session(client).outbox.is_full() }

fn hold(edit state: State, client: ClientId, take message: Message) {
  number = state.edit_session(client, session => session.outbox.push())
  state.held.insert((client, number), message)
}
