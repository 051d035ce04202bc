// Decides what each packet does. Nothing here waits or reads a clock.
import ./asking
import ./delivery
import ./packet { Ack, Packet }
import ./promises {
  forgets_no_exchange, has_begun_sleep, has_whole_sleep, is_woken, keeps_fresh_sleep, only_gains,
  presence_of, stays_in_step, stays_on_guard, survives_timers,
}
import ./publishing
import ./recent
import ./registry
import ./sessions
import ./state { Address, ClientId, State }
import ./subscriptions
import ./turn { Turn }

// Dropping a session removes all of its rows, and one change may only write so much. The rest wait
// for the next turn.
const max_give_ups_per_turn = 10

// ## Packets

pub fn receive(edit state: State, edit turn: Turn, from: Address, packet: Packet) {
  // **Nobody else's packet ends a sleep,** or brings its deadline forward. It only ends a session
  // to make room, **one for one.**
  claim promises.spares_other_clients(state, old state, from, packet)

  // **A sleeper has all the sleep that it announced,** counting from its last packet and then from
  // the answer. Only a ping wakes it, and **a late CONNECT or DISCONNECT doesn't end its sleep.**
  claim promises.records_announced_sleep(state, old state, from, packet, turn.now)
  claim promises.starts_sleep_again(state, old state, from, packet, turn.now)
  claim promises.lists_sleeper(turn.answered, old state, from, packet)
  claim promises.wakes_only_by_ping(state, old state, from, packet)
  claim promises.doubts_late_copy(state, old state, from, packet, turn.arrived_after)

  // **Only a node itself can throw a setpoint away,** unless it's lost or disconnected, or a
  // newer one is held in its place.
  claim promises.keeps_held_messages(state, old state, from, packet)

  // **Order, and exactly once,** for as long as a session lasts.
  claim promises.keeps_exchanges(state, old state, from, packet)

  // Only a retained PUBLISH changes a current setpoint.
  claim identical(state.setpoints, (old state).setpoints)
    or (packet is :publish(request) and request.is_retained)

  // The only PINGRESP that's sent as a reply is the one that `answer` gives an active client.
  claim before Turn.reply(_, _, sent) {
    if sent is :pingresp { answer returned some(:pingresp) }
  }

  claim stays_in_step(state, old state)

  client = admit(edit state, edit turn, from, packet) else return
  spec admitted = state
  if answer(edit state, edit turn, client, packet) is some(reply) { turn.reply(from, reply) }
  spec answered = state
  follow_up(edit state, edit turn, from, client)
  proof promises.steps_add_up(old state, admitted, answered, state, from, packet, client)
}

// Returns the client whose packet this is, and starts its time again. It connects first if this is
// a CONNECT. Returns none if the packet goes no further.
fn admit(edit state: State, edit turn: Turn, from: Address, packet: Packet) -> ClientId? {
  // These are for the proof of `receive`.
  claim stays_in_step(state, old state)
  claim if result is some(client) {
    promises.is_sole_owner(old state, from, packet, client)
      and promises.admission_spares_others(state, old state, packet, client)
      and promises.admission_keeps_messages(state, old state, packet, client)
      and has_whole_sleep(state, client, turn.now)
      and (is_woken(old state, client) or not is_woken(state, client))
      and if (old state).sessions.row(client)?.address == from {
        keeps_fresh_sleep(state, old state, client, turn.arrived_after)
      }
  }

  sessions.hear_by_id(edit state, turn.now, packet)
  if packet is :connect(request) {
    outcome = try sessions.connect(edit state, edit turn, from, request)
    turn.reply(from, :connack(outcome))
    if outcome is not :accepted { return none }
  }

  client = sessions.identify(edit state, from, packet) else {
    turn_away(edit turn, from, packet)
    return none
  }

  presence = state.session(client).presence
  state.edit_link(client, link => {
    link.extend(turn.now, presence)
    link.is_reachable = true
    link.silent_since = turn.now
  })

  client
}

// Tells a stranger to connect first. Its DISCONNECT gets no answer, or two gateways could be set to
// answer each other forever.
fn turn_away(edit turn: Turn, from: Address, packet: Packet) {
  if packet is not :disconnect(_) { turn.reply(from, :disconnect(none)) }
}

// Acts on a packet from a connected client, and returns the reply if there is one.
fn answer(edit state: State, edit turn: Turn, client: ClientId, packet: Packet) -> Packet? {
  // A sleeper would take this as leave to go back to sleep, so its own only comes from `delivery`.
  claim if result is some(:pingresp) { presence_of(state, client) is some(:active(_)) }
  claim result is not some(:publish(_) | :register(_, _, _) | :pubrel(_))

  // **A PINGRESP is only believed while the asking lasts,** and nothing else here ends a sleep.
  claim promises.stays_a_sleeper(state, old state, packet, client, turn.now) by { cases packet }

  // The rest are for the proof of `receive`.
  claim stays_in_step(state, old state)
  claim every other: ClientId { other == client or only_gains(state, old state, other) }
  claim if packet is :connect(_) { identical(state, old state) }
  claim identical(state.setpoints, (old state).setpoints)
    or (packet is :publish(request) and request.is_retained)
  claim if packet is :disconnect(some(seconds)) and seconds > 0 {
    has_begun_sleep(state, client, seconds, turn.now)
  }

  claim packet is :pingresp or keeps_fresh_sleep(state, old state, client, turn.arrived_after)
  claim if is_woken(state, client) { is_woken(old state, client) or packet is :pingreq(_) }
  claim if has_whole_sleep(old state, client, turn.now) { has_whole_sleep(state, client, turn.now) }
  claim promises.keeps_own_messages(state, old state, packet, client)

  match packet {
    :register(_, message_id, name) => {
      topic_id = registry.register(edit state, edit turn.budget, client, name) catch outcome {
        return :regack(Ack { topic_id: 0, message_id, outcome })
      }

      :regack(Ack { topic_id, message_id })
    }
    :publish(request) => publishing.publish(edit state, edit turn, client, request)
    :subscribe(id, qos, selector) => {
      subscriptions.answer(edit state, edit turn.budget, client, id, selector, :subscribe(qos))
    }
    :unsubscribe(id, selector) => {
      subscriptions.answer(edit state, edit turn.budget, client, id, selector, :unsubscribe)
    }
    :pingreq(id) => sessions.ping(edit state, client, gives_id: not id.is_empty())
    :disconnect(some(seconds)) if seconds > 0 => {
      sessions.sleep(edit state, turn, client, seconds)
      :disconnect(none)
    }
    :disconnect(_) => {
      sessions.disconnect(edit state, turn, client)
      :disconnect(none)
    }
    :regack(ack) => {
      delivery.take_regack(edit state, edit turn, client, ack)
      none
    }
    :puback(ack) => {
      delivery.take_puback(edit state, edit turn, client, ack)
      none
    }
    :pubrel(message_id) => {
      publishing.release(edit state, turn.now, client, message_id)
      :pubcomp(message_id)
    }
    :pubrec(message_id) => {
      delivery.acknowledge(edit state, client, :pubrec, message_id)
      none
    }
    :pubcomp(message_id) => {
      delivery.acknowledge(edit state, client, :pubcomp, message_id)
      none
    }
    :pingresp => {
      asking.confirm(edit state, turn.now, client)
      none
    }
    :connect(_) | :connack(_) | :suback(_, _) | :unsuback(_) => none
  }
}

// Sends what comes after a client's reply, both to it and to those that its packet left a message.
fn follow_up(edit state: State, edit turn: Turn, from: Address, client: ClientId) {
  claim promises.harms_nobody(state, old state) and turn.answered.has(client)

  if state.sessions.has(client) {
    if state.link(client).is_being_asked(turn.now) { turn.reply(from, :pingreq("")) }
    turn.to_serve.add(client)
  }

  delivery.serve(edit state, edit turn)
  turn.answered.add(client)
}

// ## Timers

// Gives every client its full time again. Call this whenever the gateway may have missed pings, as
// it has after a restart.
pub fn restart_timers(edit state: State, now: Duration) {
  claim every client: ClientId { has_whole_sleep(state, client, now) }
  claim every client: ClientId { stays_on_guard(state, old state, client, now) }
  claim identical(state, State {
    ..old state,
    links: state.links,
    release_timers: state.release_timers,
    stamp_timers: state.stamp_timers,
  })

  claim stays_in_step(state, old state)

  for client in state.sessions.all().keys() { state.extend_deadline(client, now) }
  recent.restart_timers(edit state, now)
}

// A node can't start to sleep until it's answered, and a turn's answers wait for the disk. So call
// this once they've been sent, and before the timers run. A request's 30 s count from then too.
pub fn count_from_answers(edit state: State, answered: Set<ClientId>, now: Duration) {
  claim every client in answered { has_whole_sleep(state, client, now) }
  claim every client: ClientId { stays_on_guard(state, old state, client, now) }
  claim identical(state, State {
    ..old state,
    links: state.links,
    stamp_timers: state.stamp_timers,
  })

  claim stays_in_step(state, old state)

  for client in answered {
    if state.sessions.has(client) { state.extend_deadline(client, now) }
  }

  recent.start_stamp_timer(edit state, now)
}

// Does whatever has come due.
pub fn run_timers(edit state: State, edit turn: Turn) {
  // **Never early.** Until its deadline, no timer ends a client's sleep, cuts it short or removes
  // its backlog.
  claim every client: ClientId { survives_timers(state, old state, client, turn.now) }
  claim every client: ClientId { forgets_no_exchange(state, old state, client) }
  claim identical(state.setpoints, (old state).setpoints)
  claim stays_in_step(state, old state)

  recent.forget_old(edit state, turn.now)
  var give_ups = 0
  for client in state.links.all_by(it => it.due).through(turn.now.micros()).keys() {
    invariant every each: ClientId { survives_timers(state, old state, each, turn.now) }
    invariant every each: ClientId { forgets_no_exchange(state, old state, each) }
    invariant stays_in_step(state, old state)

    link = state.link(client)
    if not link.is_being_asked(turn.now) { asking.stop(edit state, client) }
    if link.is_overdue(turn.now) {
      if give_ups == max_give_ups_per_turn { continue }
      give_ups += 1
      sessions.give_up(edit state, edit turn, client)
    } else if link.is_retry_due(turn.now) {
      delivery.retry(edit state, edit turn, client)
    }
  }
}
