// Each topic's current setpoint, which is the last retained message that was accepted for it.
import ./packet { Qos }
import ./state { Payload, Setpoint, State }
import ./topic { TopicName }

// Call this once for each retained message that's accepted, which uses up the next serial.
pub fn make_current(edit state: State, topic: TopicName, qos: Qos, payload: Payload) {
  if payload.is_empty() {
    state.setpoints.remove(topic)
  } else {
    state.setpoints.put(topic, Setpoint { serial: state.next_serial, qos, payload })
  }

  state.next_serial += 1
}
