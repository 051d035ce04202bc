// Accepts the messages that clients publish, and holds a copy for each subscriber.
import sha256
import ./backlog
import ./inbox { Inbox, Receipt }
import ./memory { Budget, row_cost }
import ./packet { Packet, Publish, Qos, ReturnCode }
import ./promises
import ./recent { PublishKey }
import ./registry
import ./retained
import ./state { ClientId, Message, Payload, State }
import ./subscriptions
import ./topic { TopicName }
import ./turn { Turn }

// Returns the reply to a PUBLISH.
pub fn publish(edit state: State, edit turn: Turn, client: ClientId, request: Publish) -> Packet? {
  // **An acknowledged message is held,** unless it's a repeat of one that was.
  claim if is_acknowledgment(result) and not is_repeat(old state, client, request) {
    has_accepted(state, old state, client, request)
  }

  // **Exactly once.** A repeat changes no backlog, and nor does a message that has to be sent
  // again.
  claim if is_repeat(old state, client, request)
      or (request.qos is not :at_most_once and not is_acknowledgment(result)) {
    identical(state, State { ..old state, refused: state.refused, next_stamp: state.next_stamp })
  }

  // **Refused means refused.** Each refusal of a QoS 2 message is put on record, and no message
  // that's on record is acknowledged.
  claim if request.qos is :exactly_once and result is some(:puback(_)) {
    was_refused(state, client, request)
  }

  claim if request.qos is :exactly_once and was_refused(old state, client, request) {
    not is_acknowledgment(result)
  }

  // With no memory to spare, no backlog grows.
  claim if (old turn).budget.spare_bytes == 0 { identical(state.held, (old state).held) }

  // The id is saved with the message, so from now until its PUBREL, a copy is a repeat.
  claim if request.qos is :exactly_once and is_acknowledgment(result) {
    is_repeat(state, client, request)
  }

  // **The last retained message is current.** One that's acknowledged becomes so, and nothing else
  // about the current setpoints changes.
  claim if request.is_retained
      and is_acknowledgment(result)
      and not is_repeat(old state, client, request) {
    has_become_current(state, old state, client, request)
  }

  claim identical(state.setpoints, (old state).setpoints)
    or (request.is_retained and has_become_current(state, old state, client, request))

  // These are for the proof of `gateway.answer`.
  claim if promises.is_woken(state, client) { promises.is_woken(old state, client) }
  claim promises.presence_of(state, client) == promises.presence_of(old state, client)

  if request.qos is :exactly_once {
    return publish_exactly_once(edit state, edit turn, client, request)
  }

  plan = plan_for(state, turn.budget, client, request) catch reason {
    return request.puback(reason)
  }

  accept(edit state, edit turn, client, request, plan)
  if request.qos is :at_least_once { request.puback(:accepted) } else { none }
}

spec fn is_acknowledgment(reply: Packet?) -> Bool {
  reply is some(:pubrec(_)) or (reply is some(:puback(ack)) and ack.outcome is :accepted)
}

spec fn is_repeat(state: State, client: ClientId, request: Publish) -> Bool {
  request.qos is :exactly_once and promises.awaits_release(state, client, request.message_id)
}

spec fn was_refused(state: State, client: ClientId, request: Publish) -> Bool {
  state.refused.row((client, request.message_id, digest(request))) is not none
}

// Each subscriber has one more message, which is this one, and nobody else has any more.
spec fn has_accepted(after: State, before: State, publisher: ClientId, request: Publish) -> Bool {
  registry.name_of(before, publisher, request.topic) returns topic and every client: ClientId {
    match subscriptions.subscribers(before, topic).get(client) {
      some(granted) => has_added(after, before, client, topic, request, granted)
      none => after.next_number(client) == before.next_number(client)
    }
  }
}

spec fn has_added(
  after: State,
  before: State,
  client: ClientId,
  topic: TopicName,
  request: Publish,
  granted: Qos,
) -> Bool {
  after.next_number(client) == before.next_number(client) + 1
    and after.sessions.row(client) is some(session)
    and after.held.row((client, session.outbox.next_number - 1)) is some(message)
    and message.topic == topic
    and message.payload == request.payload
    and (message.serial is not none) == request.is_retained
    and not message.is_from_subscribe
    and Int(message.qos) == min(Int(request.qos), Int(granted))
}

spec fn has_become_current(
  after: State,
  before: State,
  publisher: ClientId,
  request: Publish,
) -> Bool {
  registry.name_of(before, publisher, request.topic) returns topic
    and after.setpoints.differs_only_at(before.setpoints, topic)
    and match after.setpoints.row(topic) {
      some(current) => request.payload.size > 0
        and current.payload == request.payload
        and current.qos == request.qos
      none => request.payload.size == 0
    }
}

// ## QoS 2

// All that can become of a QoS 2 PUBLISH.
type Verdict =
  // It takes effect now, which fixes its place in the order.
  | fresh(Plan)
  // Its id is unreleased, so it has already taken effect.
  | repeat
  // It's either a late copy, or a new message that looks just like an earlier one. Silence suits
  // both, since a copy needs no answer, and a new message will be sent again later.
  | possible_copy
  | refused(ReturnCode)

fn publish_exactly_once(
  edit state: State,
  edit turn: Turn,
  client: ClientId,
  request: Publish,
) -> Packet? {
  // **Exactly once.** A message is only accepted under a fresh id, which is then recorded.
  claim before accept(_, _, _, _, _) {
    Inbox.admission(message_id: request.message_id) returned :fresh
  }

  claim after accept(_, _, _, _, _) returned _ { Inbox.record called }

  // These are for the proof of `publish`.
  claim if request.qos is :exactly_once
      and is_acknowledgment(result)
      and not is_repeat(old state, client, request) {
    has_accepted(state, old state, client, request)
  }

  claim if is_acknowledgment(result) { promises.awaits_release(state, client, request.message_id) }

  receipt = Receipt { message_id: request.message_id, digest: digest(request) }
  key = recent.publish_key(client, receipt)
  match judge(state, turn.budget, client, request, key) {
    :fresh(plan) => {
      accept(edit state, edit turn, client, request, plan)
      state.edit_session(client, session => session.inbox.record(receipt))
      :pubrec(request.message_id)
    }
    :repeat => :pubrec(request.message_id)
    :possible_copy => none
    :refused(reason) => {
      is_remembered = recent.remember_refusal(edit state, edit turn.budget, key)
      if is_remembered { request.puback(reason) } else { none }
    }
  }
}

fn judge(
  state: State,
  budget: Budget,
  client: ClientId,
  request: Publish,
  key: PublishKey,
) -> Verdict {
  if recent.was_released(state, key) { return :possible_copy }
  verdict: Verdict = match state.session(client).inbox.admission(request.message_id) {
    :repeat => :repeat
    :no_room => return :refused(:congestion)
    :fresh if not recent.has_room_for_release(state) => return :refused(:congestion)
    :fresh =>
      :fresh(plan_for(state, budget, client, request) catch reason { return :refused(reason) })
  }

  // A message that was refused may since have been accepted under another id. This comes last, so
  // that a retry is refused again for as long as there's a reason.
  if recent.was_refused(state, key) { :possible_copy } else { verdict }
}

fn digest(request: Publish) -> [u8; 32] {
  sha256.sha256(concat([request.topic.number().be_bytes(), request.payload]))
}

pub fn release(edit state: State, now: Duration, client: ClientId, message_id: u16) {
  receipt = state.edit_session(client, session => session.inbox.release(message_id)) else return
  recent.remember_release(edit state, now, recent.publish_key(client, receipt))
}

// ## Holding

// What accepting a PUBLISH would do.
data Plan {
  message: Message,
  subscribers: Map<ClientId, Qos>,  // who gets it, and the QoS that each was granted
  cost: Int,                        // in bytes of memory
}

// Fails if the PUBLISH has to be refused. Nobody gets it then, so it's safe to try it again.
fn plan_for(state: State, budget: Budget, publisher: ClientId, request: Publish) -> Plan
    fails ReturnCode {
  topic = registry.name_of(state, publisher, request.topic)
  payload = Payload.of(copy request.payload) else fail :not_supported
  serial = if request.is_retained { state.next_serial } else { none }
  message = Message { topic, qos: request.qos, payload, serial }
  var subscribers = subscriptions.subscribers(state, topic)

  if request.qos is :at_most_once {
    // The publisher won't try again, so a full backlog shouldn't cost the others their copies.
    subscribers.retain((client, granted) => has_room(state, client, message.at_most(granted)))
  } else if subscribers.any(
    (client, granted) => not has_room(state, client, message.at_most(granted))
  ) {
    fail :congestion
  }

  // One more row stands for its receipt, or for it as the current setpoint.
  cost = (subscribers.size + 1) * row_cost(message.size())
  if not budget.can_spend(cost) { fail :congestion }
  Plan { message, subscribers, cost }
}

spec fn is_plan_for(plan: Plan, state: State, publisher: ClientId, request: Publish) -> Bool {
  registry.name_of(state, publisher, request.topic) returns topic
    and plan.message.topic == topic
    and plan.message.qos == request.qos
    and plan.message.payload == request.payload
    and (plan.message.serial is not none) == request.is_retained
    and not plan.message.is_from_subscribe
    and (request.qos is :at_most_once
      or identical(plan.subscribers, subscriptions.subscribers(state, topic)))
}

fn accept(edit state: State, edit turn: Turn, publisher: ClientId, request: Publish, plan: Plan) {
  proved require is_plan_for(plan, state, publisher, request) and turn.budget.can_spend(plan.cost)
  claim if request.qos is not :at_most_once { has_accepted(state, old state, publisher, request) }
  claim if request.is_retained {
    has_become_current(state, old state, publisher, request)
  } else {
    identical(state.setpoints, (old state).setpoints)
  }

  claim promises.only_adds_messages(state, old state)

  Plan { message, subscribers, cost } = plan
  _ = turn.budget.spend(cost)
  for client, granted in subscribers {
    // Each copy that's held so far has harmed nobody.
    invariant promises.only_adds_messages(state, old state)
    invariant every each: ClientId {
      if subscribers.get(each) is some(qos) and not _rest.has(each) {
        has_added(state, old state, each, message.topic, request, qos)
      } else {
        state.next_number(each) == (old state).next_number(each)
      }
    }

    spec earlier = state

    // allow(slow-guard): checking for room only reads a few rows.
    hold(edit state, client, message.at_most(granted))
    proof promises.additions_add_up(old state, earlier, state)
    turn.to_serve.add(client)
  }

  if request.is_retained {
    spec earlier = state
    retained.make_current(edit state, message.topic, request.qos, message.payload)

    // That changes no backlog, so it counts as one more addition.
    proof promises.additions_add_up(old state, earlier, state)
  }
}

// A client that's away always has room, so that a dead node can't stop the others' setpoints.
fn has_room(state: State, client: ClientId, message: Message) -> Bool {
  backlog.fits(state, client, message) or state.session(client).presence is :away
}

fn hold(edit state: State, client: ClientId, take message: Message) {
  require has_room(state, client, message)
  claim state.next_number(client) == (old state).next_number(client) + 1
  claim state.sessions.row(client) is some(session)
    and state.held.row((client, session.outbox.next_number - 1)) == some(message)
  claim state.sessions.differs_only_at(old state.sessions, client)
  claim every key: (ClientId, Int) {
    key.0 == client or identical(state.held.row(key), (old state).held.row(key))
  }

  claim promises.only_adds_messages(state, old state)

  if not backlog.fits(state, client, message) {
    oldest = backlog.oldest(state, client) else panic("a full backlog has a message")
    state.held.remove((client, oldest))
  }

  backlog.push(edit state, client, message)
}
