import ./packet { Packet }
import ./state { Address, ClientId }

pub data Datagram { address: Address, packet: Packet }

// Collects what one change to the state has to send and log. None of it goes out until the change
// is saved.
pub data Turn {
  now: Duration,  // since the gateway started
  outgoing: List<Datagram> = [],
  notices: List<LogLine> = [],
  // The clients that may have something new to be sent, once the current packet has its reply.
  to_serve: Set<ClientId> = Set(),
}

pub fn Turn.send(edit self, address: Address, take packet: Packet) {
  @outgoing.push(Datagram { address, packet })
}
