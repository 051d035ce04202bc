import ./packet { Packet }
import ./state { Address }

pub data Datagram { address: Address, packet: Packet }

// Collects what one change to the state has to send. None of it goes out until the change is saved.
pub data Turn { outgoing: List<Datagram> = [] }

pub fn Turn.send(edit self, address: Address, take packet: Packet) {
  @outgoing.push(Datagram { address, packet })
}
