// Decides what each packet does. Nothing here waits or reads a clock.
import ./packet { Packet }
import ./sessions
import ./state { Address, ClientId, State }
import ./turn { Turn }

pub fn receive(edit state: State, edit turn: Turn, from: Address, packet: Packet) {
  if packet is :connect(request) {
    return turn.send(from, :connack(sessions.connect(edit state, from, request)))
  }

  client = state.client_at(from) else return turn_away(edit turn, from, packet)
  if answer(edit state, client, packet) is some(reply) { turn.send(from, reply) }
}

// Tells a stranger to connect first. Its DISCONNECT gets no answer, or two gateways could be set to
// answer each other forever.
fn turn_away(edit turn: Turn, from: Address, packet: Packet) {
  if packet is not :disconnect(_) { turn.send(from, :disconnect(none)) }
}

// Acts on a packet from a connected client, and returns the reply if there is one.
fn answer(edit state: State, client: ClientId, packet: Packet) -> Packet? {
  match packet {
    :pingreq(_) => :pingresp
    :disconnect(_) => {
      sessions.disconnect(edit state, client)
      :disconnect(none)
    }
    :connect(_) | :connack(_) | :pingresp => none
  }
}
