// The gateway's one loop. It reads all the datagrams that have arrived, applies them in order, and
// then runs the timers. Each batch is one change, and its replies are sent once that's on disk.
import net
import tasks
import server/rules
import ./gateway
import ./memory { Budget }
import ./packet
import ./promises { stays_in_step }
import ./sessions
import ./state { Address, ClientId, State, database }
import ./turn { Datagram, Turn }

const max_datagram_size = 65_535
const tick = 250ms

// The largest PUBLISH, held for every client, writes about 2 MB, and a change may write 128 MiB.
const max_batch_size = 16

// Reading is far quicker than saving, so only a flood can outlast this, and hold off the timers.
const max_reads_per_round = 1_024

type Server {
  socket: net.Socket,
  started: MonotonicTime,
  // Only a datagram's sender can be replied to, and a Peer can't be saved. So after a restart,
  // nothing is sent to a client until it has been heard from.
  peers: Map<Address, net.Peer> = Map(),
  owed: Owed = :everyone,
  done_through: Duration = 0s,  // Every datagram that had arrived by this time has had its turn.
}

data Arrivals {
  datagrams: List<Datagram>,
  caught_up_at: Duration?,  // Every datagram that had arrived by this time has been read.
}

// Work may have waited long for the disk, so each kind has a time from before that wait.
type Work =
  // A packet may be a late copy if it could have arrived while copies were doubted.
  | batch(datagrams: List<Datagram>, arrived_after: Duration)
  // A deadline only counts if it had come when the socket was empty. A ping may have arrived since.
  | timers(due_by: Duration)

// The clients whose time has to start again before the next turn does its work.
type Owed =
  | answered(Set<ClientId>)  // The last turn answered them, but only once it had been saved.
  | everyone  // The gateway has just started or has failed to save, so it may have missed pings.

data SocketFailed {}

// Runs until it's canceled, or fails if the socket does.
pub fn serve(address: net.Address) {
  socket = net.listen_udp(address.host, address.port)
  var server = Server { socket, started: Clock.monotonic() }
  Console.line("listening on {address}")
  while not tasks.is_canceled() { server.run_round() }
}

fn Server.run_round(edit self) {
  // A client isn't timed out while its packet may still be waiting to be read.
  claim before Server.run(_, work) {
    if work is :timers(due_by) {
      any Server.receive_all returned read { read.caught_up_at == due_by }
    }
  }

  arrivals = @receive_all()
  for batch in arrivals.datagrams.chunks(max_batch_size) {
    @run(:batch(copy batch, arrived_after: @done_through))
  }

  if arrivals.caught_up_at is some(time) {
    @done_through = time
    @run(:timers(due_by: time))
  }
}

fn Server.run(edit self, work: Work) {
  now = @now()  // All that earlier turns sent has gone by now.
  turn = tasks.isolated(limits: tasks.request_limits, () => save_turn(work, @owed, now)) catch e {
    // Nothing is acknowledged, so the clients will send these again.
    if not tasks.is_canceled() { Log.line("couldn't save a change: {e}") }
    @owed = :everyone
    return
  }

  @owed = :answered(turn.answered)
  for notice in turn.notices { Log.line(notice) }
  for datagram in turn.outgoing { @send(datagram) }
}

fn save_turn(work: Work, owed: Owed, now: Duration) -> Turn {
  budget = memory.measure_budget()
  database.change(rules.no_caller(), (state, tx) => {
    // Such a turn adds next to nothing, and only by taking it can the nodes make room.
    if budget.spare_bytes == 0 { tx.allow_when_full() }
    take_turn(edit state, work, owed, now, budget)
  })
}

fn take_turn(edit state: State, work: Work, owed: Owed, now: Duration, budget: Budget) -> Turn {
  claim before gateway.run_timers(_, timed) { work is :timers(due_by) and timed.now == due_by }
  claim stays_in_step(state, old state)

  match owed {
    :answered(clients) => gateway.count_from_answers(edit state, clients, now)
    :everyone => gateway.restart_timers(edit state, now)
  }

  match work {
    :batch(datagrams, arrived_after) => {
      var turn = Turn(now, arrived_after, budget)
      for each in datagrams {
        gateway.receive(edit state, edit turn, each.address, each.packet)
      }

      turn
    }
    :timers(due_by) => {
      var turn = Turn(due_by, arrived_after: due_by, budget: budget)
      gateway.run_timers(edit state, edit turn)
      turn
    }
  }
}

// Waits a tick at most for the first datagram, and not at all for the others.
fn Server.receive_all(edit self) -> Arrivals {
  // A wait that timed out doesn't show that nothing arrived, since the process may have been
  // frozen.
  claim if succeeds and result.caught_up_at is not none { last Udp.receive_now returned :empty }

  @forget_strangers()
  var datagrams = List<Datagram>(), bytes = List<u8>()
  if @wait_for_datagram(edit bytes) is some(peer) { @add_datagram(edit datagrams, peer, bytes) }
  for _ in 1..max_reads_per_round {
    bytes.clear()
    now = @now()  // This comes before the read, so that a ping can't arrive unseen in between.
    match Udp.receive_now(@socket, edit bytes, max_datagram_size) {
      :ok(_, peer) => @add_datagram(edit datagrams, peer, bytes)
      :empty => return Arrivals { datagrams, caught_up_at: now }
      :refused | :closed => break
    }
  }

  Arrivals { datagrams, caught_up_at: none }
}

fn Server.now(self) -> Duration { Clock.monotonic() - @started }

fn Server.wait_for_datagram(self, edit bytes: List<u8>) -> net.Peer? {
  match tasks.limit_waits(tick, () => Udp.receive(@socket, edit bytes, max_datagram_size)) {
    :ok(_, peer) => peer
    :refused | :timed_out | :canceled => none
    :closed | :malformed => fail SocketFailed {}
  }
}

fn Server.add_datagram(edit self, edit datagrams: List<Datagram>, peer: net.Peer, bytes: [u8]) {
  packet = packet.decode(bytes) else return
  address = "{peer.endpoint() else panic("a UDP sender has an address")}%{peer.zone}"
  @peers[address] = peer
  datagrams.push(Datagram { address, packet })
}

fn Server.forget_strangers(edit self) {
  if @peers.size < 2 * sessions.max_sessions { return }

  // The store may refuse a read while it recovers from a disk error. Then this waits for next time.
  in_use = tasks.isolated(() => database.state().addresses()) catch _ { return }
  @peers.retain((address, _) => in_use.has(address))
}

// A datagram that can't be sent is like one that the network lost.
fn Server.send(self, datagram: Datagram) {
  peer = @peers.get(datagram.address) else return
  bytes = packet.encode(datagram.packet) else panic("the gateway's limits keep its packets short")
  _ = Udp.reply(@socket, peer, bytes)
}
