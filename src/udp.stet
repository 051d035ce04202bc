// The gateway's one loop. It takes the datagrams that have arrived, applies them in order as one
// change, and sends the replies once that's on disk.
import net
import tasks
import server/rules
import ./gateway
import ./packet
import ./sessions
import ./state { Address, database }
import ./turn { Datagram, Turn }

const max_datagram_size = 65_535
const tick = 250ms

// The largest PUBLISH, held for every client, writes about 2 MB, and a change may write 64 MiB.
const max_batch_size = 16

type Server {
  socket: net.Socket,
  // Only a datagram's sender can be replied to, and a Peer can't be saved. So after a restart,
  // nothing is sent to a client until it has been heard from.
  peers: Map<Address, net.Peer> = Map(),
}

data Batch { datagrams: List<Datagram>, is_caught_up: Bool }

data SocketFailed {}

// Runs until it's canceled, or fails if the socket does.
pub fn serve(address: net.Address) {
  var server = Server { socket: net.listen_udp(address.host, address.port) }
  Console.line("listening on {address}")
  started = Clock.monotonic()
  var may_have_missed_pings = true
  while not tasks.is_canceled() {
    batch = server.receive_batch()
    now = Clock.monotonic() - started
    turn = tasks.isolated(
      limits: tasks.request_limits,
      () => apply(batch, now, may_have_missed_pings),
    ) catch e {
      // Nothing is acknowledged, so the clients will send these again.
      if not tasks.is_canceled() { Log.line("couldn't save a change: {e}") }
      may_have_missed_pings = true
      continue
    }

    may_have_missed_pings = false
    for notice in turn.notices { Log.line(notice) }
    for datagram in turn.outgoing { server.send(datagram) }
  }
}

fn apply(batch: Batch, now: Duration, may_have_missed_pings: Bool) -> Turn {
  database.change(rules.no_caller(), (state, _) => {
    var turn = Turn { now }
    if may_have_missed_pings { gateway.restart_timers(edit state, now) }
    for datagram in batch.datagrams {
      gateway.receive(edit state, edit turn, datagram.address, datagram.packet)
    }

    // A client isn't timed out while its packet may still be waiting to be read.
    if batch.is_caught_up { gateway.run_timers(edit state, edit turn) }
    turn
  })
}

// Waits a tick at most for the first datagram, and not at all for the others.
fn Server.receive_batch(edit self) -> Batch {
  @forget_strangers()
  var datagrams = List<Datagram>(), bytes = List<u8>()
  for count in 0..max_batch_size {
    bytes.clear()
    peer = @receive(edit bytes, waits: count == 0)
      else return Batch { datagrams, is_caught_up: true }
    packet = packet.decode(bytes) else continue
    address = "{peer.endpoint() else panic("a UDP sender has an address")}%{peer.zone}"
    @peers[address] = peer
    datagrams.push(Datagram { address, packet })
  }

  Batch { datagrams, is_caught_up: false }
}

fn Server.receive(self, edit bytes: List<u8>, waits: Bool) -> net.Peer? {
  if not waits {
    :ok(_, peer) = Udp.receive_now(@socket, edit bytes, max_datagram_size) else return none
    return peer
  }

  match tasks.limit_waits(tick, () => Udp.receive(@socket, edit bytes, max_datagram_size)) {
    :ok(_, peer) => peer
    :refused | :timed_out | :canceled => none
    :closed | :malformed => fail SocketFailed {}
  }
}

fn Server.forget_strangers(edit self) {
  if @peers.size < 2 * sessions.max_sessions { return }

  // The store may refuse a read while it recovers from a disk error. Then this waits for next time.
  in_use = tasks.isolated(() => database.state().addresses()) catch _ { return }
  @peers.retain((address, _) => in_use.has(address))
}

// A datagram that can't be sent is like one that the network lost.
fn Server.send(self, datagram: Datagram) {
  peer = @peers.get(datagram.address) else return
  bytes = packet.encode(datagram.packet) else panic("the gateway's limits keep its packets short")
  _ = Udp.reply(@socket, peer, bytes)
}
