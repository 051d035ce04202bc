// The gateway's one loop. It reads all the datagrams that have arrived, applies them in order, and
// then runs the timers. Each batch is one change, and its replies are sent once that's on disk.
import net
import tasks
import server/rules
import ./gateway
import ./memory
import ./packet
import ./promises { stays_in_step }
import ./sessions
import ./state { Address, ClientId, State, database }
import ./turn { Datagram, Turn }

const max_datagram_size = 65_535
const tick = 250ms

// The largest PUBLISH, held for every client, writes about 2 MB, and a change may write 128 MiB.
const max_batch_size = 16

// Reading is far quicker than saving, so only a flood can outlast this, and hold off the timers.
const max_reads_per_round = 1_024

type Server {
  socket: net.Socket,
  started: MonotonicTime,
  // Only a datagram's sender can be replied to, and a Peer can't be saved. So after a restart,
  // nothing is sent to a client until it has been heard from.
  peers: Map<Address, net.Peer> = Map(),
  may_have_missed_pings: Bool = true,
  answered: Set<ClientId> = Set(),  // by the last turn
  done_through: Duration = 0s,  // Every datagram that had arrived by this time has had its turn.
}

data Arrivals {
  datagrams: List<Datagram>,
  caught_up_at: Duration?,  // Every datagram that had arrived by this time has been read.
}

type Work = batch(List<Datagram>) | timers

// The clients whose time starts again before a turn does its work.
data Handover {
  // All that earlier turns sent had gone by this time. The timers' own time may be well before it.
  at: Duration,
  answered: Set<ClientId>,
  may_have_missed_pings: Bool,  // Then it's everyone.
}

data SocketFailed {}

// Runs until it's canceled, or fails if the socket does.
pub fn serve(address: net.Address) {
  socket = net.listen_udp(address.host, address.port)
  var server = Server { socket, started: Clock.monotonic() }
  Console.line("listening on {address}")
  while not tasks.is_canceled() { server.run_round() }
}

fn Server.run_round(edit self) {
  // A client isn't timed out while its packet may still be waiting to be read.
  claim before Server.run(_, work, now) {
    if work is :timers {
      any Server.receive_all returned read { read.caught_up_at == now }
    }
  }

  arrivals = @receive_all()
  for batch in arrivals.datagrams.chunks(max_batch_size) { @run(:batch(copy batch), @now()) }
  if arrivals.caught_up_at is some(time) {
    @done_through = time
    @run(:timers, time)
  }
}

fn Server.run(edit self, work: Work, now: Duration) {
  handover = Handover {
    at: @now(),
    answered: @answered,
    may_have_missed_pings: @may_have_missed_pings,
  }

  turn = tasks.isolated(
    limits: tasks.request_limits,
    () => apply(
      work,
      Turn(now, arrived_after: @done_through, budget: memory.measure_budget()),
      handover,
    ),
  ) catch e {
    // Nothing is acknowledged, so the clients will send these again.
    if not tasks.is_canceled() { Log.line("couldn't save a change: {e}") }
    @may_have_missed_pings = true
    return
  }

  @may_have_missed_pings = false
  @answered = turn.answered
  for notice in turn.notices { Log.line(notice) }
  for datagram in turn.outgoing { @send(datagram) }
}

fn apply(work: Work, turn: Turn, handover: Handover) -> Turn {
  database.change(rules.no_caller(), (state, tx) => {
    // Such a turn adds next to nothing, and only by taking it can the nodes make room.
    if turn.budget.spare_bytes == 0 { tx.allow_when_full() }
    take_turn(edit state, work, turn, handover)
  })
}

fn take_turn(edit state: State, work: Work, take turn: Turn, handover: Handover) -> Turn {
  claim before gateway.run_timers(_, _) { work is :timers }
  claim stays_in_step(state, old state)

  if handover.may_have_missed_pings { gateway.restart_timers(edit state, handover.at) }
  gateway.count_from_answers(edit state, handover.answered, handover.at)
  match work {
    :batch(datagrams) => for datagram in datagrams {
      gateway.receive(edit state, edit turn, datagram.address, datagram.packet)
    }
    :timers => gateway.run_timers(edit state, edit turn)
  }

  turn
}

// Waits a tick at most for the first datagram, and not at all for the others.
fn Server.receive_all(edit self) -> Arrivals {
  // A wait that timed out doesn't show that nothing arrived, since the process may have been
  // frozen.
  claim if succeeds and result.caught_up_at is not none { last Udp.receive_now returned :empty }

  @forget_strangers()
  var datagrams = List<Datagram>(), bytes = List<u8>()
  if @wait_for_datagram(edit bytes) is some(peer) { @add_datagram(edit datagrams, peer, bytes) }
  for _ in 1..max_reads_per_round {
    bytes.clear()
    now = @now()  // This comes before the read, so that a ping can't arrive unseen in between.
    match Udp.receive_now(@socket, edit bytes, max_datagram_size) {
      :ok(_, peer) => @add_datagram(edit datagrams, peer, bytes)
      :empty => return Arrivals { datagrams, caught_up_at: now }
      :refused | :closed => break
    }
  }

  Arrivals { datagrams, caught_up_at: none }
}

fn Server.now(self) -> Duration { Clock.monotonic() - @started }

fn Server.wait_for_datagram(self, edit bytes: List<u8>) -> net.Peer? {
  match tasks.limit_waits(tick, () => Udp.receive(@socket, edit bytes, max_datagram_size)) {
    :ok(_, peer) => peer
    :refused | :timed_out | :canceled => none
    :closed | :malformed => fail SocketFailed {}
  }
}

fn Server.add_datagram(edit self, edit datagrams: List<Datagram>, peer: net.Peer, bytes: [u8]) {
  packet = packet.decode(bytes) else return
  address = "{peer.endpoint() else panic("a UDP sender has an address")}%{peer.zone}"
  @peers[address] = peer
  datagrams.push(Datagram { address, packet })
}

fn Server.forget_strangers(edit self) {
  if @peers.size < 2 * sessions.max_sessions { return }

  // The store may refuse a read while it recovers from a disk error. Then this waits for next time.
  in_use = tasks.isolated(() => database.state().addresses()) catch _ { return }
  @peers.retain((address, _) => in_use.has(address))
}

// A datagram that can't be sent is like one that the network lost.
fn Server.send(self, datagram: Datagram) {
  peer = @peers.get(datagram.address) else return
  bytes = packet.encode(datagram.packet) else panic("the gateway's limits keep its packets short")
  _ = Udp.reply(@socket, peer, bytes)
}
