import random
import ./bench { Bench, connect, on_t1, t1, with_retain_flag }
import ./packet { Ack, Connect, Packet }

fn job(number: Int) -> Text { "job{number.zero_pad(4)}" }

fn Bench.run(edit self, client: Str) {
  @join(client)
  @leave(client)
}

fn Bench.run_jobs(edit self, count: Int) {
  for number in 1..=count { @run(job(number)) }
}

fn Bench.crowd_in(edit self, count: Int) {
  for number in 1..=count { @join("stayer{number}") }
}

// Takes the lines that have been logged since it was last called.
fn Bench.expect_forgotten(edit self, client: Str, newcomer: Str) {
  expect replace(edit @log, []) == ["\"{client}\" was forgotten to make room for \"{newcomer}\""]
  expect not @state.sessions.has(client) and @state.sessions.size() == 2_000
}

fn Bench.expect_no_room(edit self) {
  expect @send("new", connect("new")) == [:connack(:congestion)]
  expect @log == [] and @state.sessions.size() == 2_000
}

const subscribe_to_t1 = Packet.subscribe(1, :at_least_once, :short(t1))
const subscribed = Packet.suback(:at_least_once, Ack { topic_id: 0, message_id: 1 })

// ## Who is forgotten

test "a new client takes the first job's place, and that job is a new client if it comes back" {
  var gateway = Bench {}
  for number in 1..=2_000 {
    gateway.join(job(number))
    expect gateway.send(job(number), subscribe_to_t1) == [subscribed]
    gateway.leave(job(number))
  }

  gateway.join("new")
  gateway.expect_forgotten("job0001", "new")
  gateway.publish("new", on_t1(1, :at_least_once, "21"))
  expect gateway.send("job0002", connect("job0002"))
    == [:connack(:accepted), :publish(on_t1(1, :at_least_once, "21"))]
  expect gateway.log == []

  gateway.join("job0001")
  gateway.expect_forgotten("job0003", "job0001")
  expect gateway.backlog("job0003") == [] and gateway.state.subscriptions.size() == 1_998
}

test "a job that has run again isn't the longest silent" {
  var gateway = Bench {}
  gateway.run_jobs(2_000)
  gateway.wait(1s)
  gateway.run("job0001")
  gateway.join("new")
  gateway.expect_forgotten("job0002", "new")
}

test "a connected client isn't forgotten, however quiet it is" {
  var gateway = Bench {}
  gateway.join("quiet")
  gateway.wait(1s)
  gateway.run_jobs(1_999)
  gateway.join("new")
  gateway.expect_forgotten("job0001", "new")
  expect gateway.send("quiet", :pingreq("")) == [:pingresp]
}

test "there's no room while everyone is connected, until one of them leaves" {
  var gateway = Bench {}
  gateway.crowd_in(2_000)
  gateway.expect_no_room()
  gateway.leave("stayer777")
  gateway.join("new")
  gateway.expect_forgotten("stayer777", "new")
}

test "a lost client has been silent since its last packet, and not since it was lost" {
  var gateway = Bench {}
  gateway.crowd_in(1_998)
  expect gateway.send("unplugged", connect("unplugged", keep_alive: 2)) == [:connack(:accepted)]
  gateway.wait(1s)
  gateway.run("job0001")
  gateway.wait(2s)
  expect replace(edit gateway.log, []) == [`"unplugged" is lost: it missed its keep-alive`]
  gateway.join("new")
  gateway.expect_forgotten("unplugged", "new")
}

test "nobody is forgotten for a CONNECT that's refused or repeated, or when there's room" {
  var gateway = Bench {}
  gateway.run_jobs(2_000)
  good = Connect { client: "new", keep_alive: 600, is_clean: false }
  for bad in [
    Connect { ..good, has_will: true },
    Connect { ..good, protocol: 2 },
    Connect { ..good, client: "" },
    Connect { ..good, client: "n".repeat(24) },
  ] {
    expect gateway.send("new", :connect(bad)) == [:connack(:not_supported)]
    expect gateway.log == [] and gateway.state.sessions.size() == 2_000
  }

  for _ in 0..2 { gateway.join("new", is_clean: true) }
  gateway.expect_forgotten("job0001", "new")
  gateway.leave("new")
  gateway.join("other")
  expect gateway.log == [] and gateway.state.sessions.size() == 2_000
}

test "a forgotten client's setpoint stays current, and after a restart everyone ties" {
  var gateway = Bench {}
  current = with_retain_flag(on_t1(1, :at_least_once, "20"))
  gateway.join("job0001")
  gateway.publish("job0001", current)
  gateway.run_jobs(1_999)
  gateway.wait(1s)
  gateway.run("audit")
  gateway.join("new")
  gateway.expect_forgotten("job0001", "new")

  gateway.restart()
  expect gateway.send("new", subscribe_to_t1) == [subscribed, :publish(current)]
  gateway.join("other")
  gateway.expect_forgotten("audit", "other")
}

// ## Sleepers and QoS 2 publishers

test "a sleeper isn't forgotten until it's lost" {
  var gateway = Bench {}
  gateway.join("node")
  gateway.sleep("node", 60)
  gateway.crowd_in(1_999)
  if each(true, false) { _ = gateway.send("node", connect("stayer1")) }  // This takes its address.
  gateway.wait(90s - 1ms)
  gateway.expect_no_room()

  gateway.wait(1ms)
  gateway.log.clear()
  gateway.join("new")
  gateway.expect_forgotten("node", "new")
}

// The controller has published a dose at QoS 2 for a sleeping node, and is still connected.
fn with_dose(dose: Packet) -> Bench {
  var gateway = Bench {}
  gateway.join("node")
  expect gateway.send("node", subscribe_to_t1) == [subscribed]
  gateway.sleep("node")
  gateway.join("controller")
  expect gateway.send("controller", dose) == [:pubrec(1)]
  gateway
}

test "a client that may repeat a QoS 2 PUBLISH keeps its place until it has released it" {
  dose = Packet.publish(on_t1(1, :exactly_once, "dose"))
  var gateway = with_dose(dose)
  if each(true, false) { gateway.leave("controller") }
  gateway.wait(15m)  // If it hasn't left, it's now lost.
  gateway.log.clear()
  gateway.crowd_in(1_997)
  gateway.run("job0001")
  gateway.join("first")
  gateway.expect_forgotten("job0001", "first")
  gateway.expect_no_room()

  gateway.wait(1m)
  gateway.join("controller")
  expect gateway.send("controller", dose) == [:pubrec(1)]
  expect gateway.send("controller", :pubrel(1)) == [:pubcomp(1)]
  gateway.leave("controller")
  gateway.join("new")
  gateway.expect_forgotten("controller", "new")
  expect gateway.backlog("node") == ["dose"]
}

test "a late copy of a forgotten client's released message is still ignored" {
  dose = Packet.publish(on_t1(1, :exactly_once, "dose"))
  var gateway = with_dose(dose)
  expect gateway.send("controller", :pubrel(1)) == [:pubcomp(1)]
  gateway.leave("controller")
  gateway.run_jobs(1_998)
  gateway.join("new")
  gateway.expect_forgotten("controller", "new")

  gateway.join("controller")
  expect gateway.send("controller", dose) == []
  expect gateway.backlog("node") == ["dose"]
}

// ## Against a plain model
// Six clients come and go in the last four places. The model only sees their packets and the clock.

data Seat {
  client: Text,
  last_packet: Duration,
  patience: Duration? = none,  // how long it may be silent for, unless it's lost or disconnected
  has_unreleased: Bool = false,
}

data World { gateway: Bench, seats: List<Seat> = [] }

fn World.connect(edit self, client: Str) {
  now = @gateway.now
  if @seats.size == 4 and not @seats.any(seat => seat.client == client) {
    spare = @seats.filter(seat => seat.patience is none and not seat.has_unreleased)
    gone = spare.sorted_by(seat => (seat.last_packet, seat.client[..])).first() else {
      expect @gateway.send(client, connect(client)) == [:connack(:congestion)]
      return
    }

    expect @gateway.send(client, connect(client, keep_alive: 100)) == [:connack(:accepted)]
    @gateway.expect_forgotten(gone.client, client)
    @seats.retain(seat => seat.client != gone.client)
  } else {
    expect @gateway.send(client, connect(client, keep_alive: 100)) == [:connack(:accepted)]
  }

  has_unreleased = @seats.any(seat => seat.client == client and seat.has_unreleased)
  @seats.retain(seat => seat.client != client)
  @seats.push(Seat { client, last_packet: now, patience: 150s, has_unreleased })
}

fn World.send(edit self, client: Str, request: Packet) {
  _ = @gateway.send(client, request)
  edit seat = @seats.first_where(each => each.client == client) else return
  if seat.patience is not none or request is :pingreq(_) { seat.last_packet = @gateway.now }
  if seat.patience is none { return }
  match request {
    :disconnect(none) => seat.patience = none
    :disconnect(some(seconds)) => seat.patience = Duration.from_seconds(seconds) * 3 / 2
    :publish(_) => seat.has_unreleased = true
    :pubrel(_) => seat.has_unreleased = false
    else => {}
  }
}

// This is long enough that no packet after it could be a late copy.
fn World.pause(edit self) {
  @gateway.wait(30s)
  @gateway.log.clear()
  for edit seat in @seats {
    if seat.patience is some(patience) and @gateway.now >= seat.last_packet + patience {
      seat.patience = none
    }
  }
}

fn World.restart(edit self) {
  @gateway.restart()
  for edit seat in @seats { seat.last_packet = @gateway.now }
}

test "whoever comes and goes, the gateway forgets just the client that the model does" {
  set_time_limit(120s)
  var rng = random.new(u64(each(0..4))), world = World { gateway: Bench {} }
  for number in 1..=1_996 {
    world.gateway.post("{number}", connect("{number}", keep_alive: 0))
  }

  world.gateway.unread.clear()

  // Each client acts at most once between pauses, so that some tie and none looks like a copy.
  for _ in 0..300 {
    for client in ["é", "b", "a9", "a10", "a", "Z"] {
      match rng.below(14) {
        0..=2 => world.connect(client)
        3 | 4 => world.send(client, :disconnect(none))
        5 => world.send(client, :disconnect(200))
        6 => world.send(client, :pingreq(client))
        7 => world.send(client, :publish(on_t1(1, :exactly_once, "{world.gateway.now}")))
        8 | 9 => world.send(client, :pubrel(1))
        else => {}
      }

      expect world.gateway.log == []
        and world.gateway.state.sessions.size() == 1_996 + world.seats.size
    }

    if rng.below(30) == 0 { world.restart() }
    world.pause()
  }
}
