// A sleeper's CONNECT may be a late copy, so it's asked whether it has really connected. It's sent
// a PINGREQ, which only a connected client answers. But a sleeper may answer too when it next
// wakes, so the asking only lasts for 30 s.
//
// Its link says whether a client is being asked. `start` and `stop` also note that in its session,
// so that a restart neither drops the question nor brings it back.
import ./promises
import ./state { ClientId, State }

pub fn start(edit state: State, now: Duration, client: ClientId) {
  state.edit_link(client, link => link.start_asking(now))
  state.edit_session(client, session => { session.resumes_asking = true })
}

// Call this once the time is over, or the client has said that it's asleep, active or leaving.
pub fn stop(edit state: State, client: ClientId) {
  claim promises.harms_nobody(state, old state)
  claim every each: ClientId { promises.keeps_messages(state, old state, each) }

  if state.link(client).asking_until is none { return }
  state.edit_link(client, link => link.stop_asking())
  state.edit_session(client, session => { session.resumes_asking = false })
}

// Acts on a PINGRESP. That could be a late copy too, so the client keeps its sleep's length as its
// keep-alive.
pub fn confirm(edit state: State, now: Duration, client: ClientId) {
  :asleep(seconds) = state.session(client).presence else return
  if not state.link(client).is_being_asked(now) { return }
  state.edit_session(client, session => { session.presence = :active(seconds) })
  stop(edit state, client)
}
