import ./bench { Bench, greenhouse, setpoint }
import ./packet { Publish }

test "a client is served from its CONNECT to its DISCONNECT" {
  var gateway = Bench {}
  expect gateway.send("node", :pingreq("")) == [:disconnect(none)]
  gateway.join("node", is_clean: each(true, false))
  expect gateway.send("node", :pingreq("")) == [:pingresp]
  expect gateway.send("node", :disconnect(none)) == [:disconnect(none)]
  expect gateway.send("node", :pingreq("")) == [:disconnect(none)]
  expect gateway.send("node", :disconnect(none)) == []
}

test "a will, another protocol or a bad id is refused" {
  var gateway = Bench {}
  good = Connect { client: "node", keep_alive: 60, is_clean: true }
  request = each(
    Connect { ..good, has_will: true },
    Connect { ..good, protocol: 2 },
    Connect { ..good, client: "" },
    Connect { ..good, client: "n".repeat(24) },
  )
  expect gateway.send("node", :connect(request)) == [:connack(:not_supported)]
  expect gateway.state.sessions.size() == 0
}

test "a client has one address, and an address has one client" {
  var gateway = Bench {}
  gateway.join("node")
  expect gateway.send("elsewhere", bench.connect("node")) == [:connack(:accepted)]
  expect gateway.send("node", :pingreq("")) == [:disconnect(none)]
  expect gateway.send("elsewhere", bench.connect("other")) == [:connack(:accepted)]
  expect gateway.state.client_at("elsewhere") == "other"
  expect gateway.state.session("node").address is none
}

test "a gateway that's full of connected clients takes them back, but no new one" {
  var gateway = Bench {}
  for i in 0..max_sessions { gateway.join("node-{i}") }
  expect gateway.send("late", bench.connect("late")) == [:connack(:congestion)]
  gateway.join("node-0", is_clean: true)
}

test "a ping can't take over a client that isn't asleep" {
  var gateway = Bench {}
  gateway.join("node")
  expect gateway.send("stranger", :pingreq(each("node", "nobody"))) == [:disconnect(none)]
  expect gateway.send("node", :disconnect(0)) == [:disconnect(none)]
  expect gateway.send("node", :pingreq("node")) == [:disconnect(none)]
}

// ## Lost clients

test "a sleeper is lost only after its sleep and half as much again, whatever its keep-alive" {
  var gateway = greenhouse(:at_least_once)
  seconds = each(u16(1), 60, 3_600, 0xffff)
  allowed = Duration.from_seconds(seconds) * 3 / 2
  gateway.sleep("node", seconds)
  for _ in 0..3 {
    gateway.wait(allowed - 1ms)
    expect gateway.send("node", :pingreq("node")) == [:pingresp]
  }

  gateway.wait(allowed)
  expect gateway.send("node", :pingreq("node")) == [:disconnect(none)]
}

test "a node that dozes off while it's being served gets a whole sleep afterward" {
  var gateway = greenhouse(:at_least_once)
  gateway.sleep("node", 2)
  gateway.set_heat("21")
  _ = gateway.send("node", :pingreq("node"))
  for _ in 0..25 { gateway.wait(1s) }
  gateway.wait(2_999ms)
  expect gateway.state.session("node").presence == :asleep(2)
  gateway.wait(1ms)
  expect gateway.state.session("node").presence == :away
}

test "an active client is lost by its keep-alive, and 0 counts as the longest" {
  var gateway = Bench {}
  (keep_alive, allowed) = each((u16(10), 15s), (u16(0), 98_302_500ms))
  _ = gateway.send("node", bench.connect("node", keep_alive: keep_alive))
  gateway.wait(allowed - 1ms)
  expect gateway.send("node", :pingreq("")) == [:pingresp]
  gateway.wait(allowed)
  expect gateway.send("node", :pingreq("")) == [:disconnect(none)]
}

test "a lost node's backlog is kept for a week, unless its session was clean" {
  (is_clean, absence, is_kept) =
    each((false, 168h - 1ms, true), (false, 168h, false), (true, 0s, false))
  var gateway = greenhouse(:at_least_once, is_clean)
  gateway.sleep("node", 10)
  gateway.set_heat("21")
  gateway.wait(15s)
  gateway.wait(absence)
  held = gateway.send("node", bench.connect("node"))[1..]
  expect held == if is_kept { [:publish(setpoint(1, :at_least_once, "21"))] } else { [] }
  expect gateway.state.held.size() == held.size
}

test "a lost node's full backlog gives up its oldest messages, and holds nobody up" {
  var gateway = greenhouse(:at_least_once)
  gateway.sleep("node", 10)
  gateway.wait(15s)
  for i in 0..502 { gateway.set_heat("{i}") }
  expect gateway.backlog("node") == List.filled_by(500, i => "{i + 2}")
  expect gateway.send("node", bench.connect("node"))
    == [:connack(:accepted), :publish(setpoint(1, :at_least_once, "2"))]
}

test "sessions that expire together are dropped a few at a time" {
  var gateway = Bench {}
  for i in 0..25 { gateway.join("node-{i}", is_clean: true) }
  gateway.wait(1h)
  expect gateway.state.sessions.size() == 15
  for _ in 0..2 { gateway.wait(0s) }
  expect gateway.state.sessions.size() == 0
}

// ## Silence

test "any packet from a connected client ends its silence, and no timer does" {
  var gateway = greenhouse(:at_least_once)
  gateway.sleep("node", 10)
  gateway.set_heat("21")
  gateway.wait(1s)
  gateway.post(
    "node",
    each(
      :pingreq("node"),
      :pingreq(""),
      :pubrel(9),
      :disconnect(none),
      bench.connect("node", is_clean: true),
    ),
  )

  for _ in 0..20 { gateway.wait(5s) }
  expect gateway.state.session("node").presence == :away
  expect gateway.state.link("node").silent_since == 1s
  expect gateway.state.link("controller").silent_since == 0s
}

test "a packet that's turned away ends a client's silence if it gives that client's id" {
  var gateway = Bench {}
  gateway.join("node")
  gateway.post("node", :disconnect(none))
  gateway.wait(1s)
  will = Connect { client: "node", keep_alive: 60, is_clean: false, has_will: true }
  (request, silent_since) = each<(Packet, Duration)>(
    (:pingreq("node"), 1s),
    (:connect(will), 1s),
    (:pingreq(""), 0s),
    (:connect(Connect { ..will, client: "other" }), 0s),
  )
  gateway.post("node", request)
  expect gateway.state.session("node").presence == :away
  expect gateway.state.link("node").silent_since == silent_since
}

test "a restart starts a silence afresh, but being given more time after a failed save doesn't" {
  var gateway = Bench { now: 1s }
  gateway.join("node")
  gateway.state.extend_deadline("node", 2s)
  expect gateway.state.link("node").silent_since == 1s
  gateway.restart()
  expect gateway.state.link("node").silent_since == 0s
}

// ## Late copies

const asked: List<Packet> = [:connack(:accepted), :pingreq("")]

// The node has a keep-alive of 2 s, has just announced an hour's sleep, and has a setpoint waiting.
fn with_new_sleeper(is_clean: Bool = false) -> Bench {
  var gateway = greenhouse(:at_least_once)
  _ = gateway.send("node", bench.connect("node", is_clean, keep_alive: 2))
  gateway.sleep("node", 3_600)
  _ = gateway.subscribe("node", "bay/heat", :at_least_once)
  gateway.set_heat("21")
  gateway
}

fn held_setpoint() -> Packet { :publish(setpoint(1, :at_least_once, "21")) }

test "a late CONNECT or DISCONNECT doesn't end a sleep, shorten it or drop its backlog" {
  var gateway = with_new_sleeper(is_clean: each(true, false))
  gateway.wait(each(0s, 30s - 1ms))
  if each(true, false) { gateway.restart() }
  (late, replies) = each(
    (bench.connect("node", keep_alive: 2), asked),
    (bench.connect("node", is_clean: true, keep_alive: 2), List<Packet>()),
    (:disconnect(none), [:disconnect(none)]),
    (:disconnect(2), [:disconnect(none)]),
  )
  for _ in 0..2 { expect gateway.send("node", late) == replies }

  gateway.set_heat("22")
  if each(true, false) { gateway.restart() }
  gateway.wait(1h)
  expect gateway.read("node") == []
  expect gateway.backlog("node") == ["21", "22"]
  expect gateway.send("node", :pingreq("node")) == [held_setpoint()]
}

test "a node that connects just after announcing a sleep is served once it answers a PINGREQ" {
  var gateway = with_new_sleeper()
  expect gateway.send("node", :pingresp) == []
  expect gateway.send("node", bench.connect("node", keep_alive: 2)) == asked
  expect gateway.send("node", :pingresp) == [held_setpoint()]
  expect gateway.state.session("node").presence == :active(3_600)

  expect gateway.send("node", :disconnect(none)) == [:disconnect(none)]
  expect gateway.state.session("node").presence == :away
}

test "a sleeper that misses the PINGREQ after its CONNACK is asked again for 30 s" {
  var gateway = with_new_sleeper()
  gateway.wait(20s)
  expect gateway.send("node", bench.connect("node")) == asked
  gateway.wait(30s - 1ms)
  expect gateway.send("node", :pingreq("")) == [:pingreq(""), held_setpoint()]
  expect gateway.send("node", :pingresp) == []
  expect gateway.state.session("node").presence == :active(3_600)
  expect gateway.send("node", setpoint(1, :at_least_once, "21").puback(:accepted)) == [:pingresp]
}

test "a sleeper that's no longer asked has its whole keep-alive, and is served at its pings" {
  var gateway = with_new_sleeper()
  expect gateway.send("node", bench.connect("node", keep_alive: each(u16(0), 0xffff))) == asked
  gateway.wait(each(30s, 18h))
  if each(true, false) { gateway.restart() }
  expect gateway.send("node", :pingresp) == []
  expect gateway.send("node", :pingreq("")) == [held_setpoint()]
  expect gateway.send("node", setpoint(1, :at_least_once, "21").puback(:accepted)) == [:pingresp]
}

test "a CONNECT is taken at its word after half a minute, or from another address" {
  var gateway = with_new_sleeper()
  (delay, from) = each((30s, "node"), (0s, "new port"))
  is_clean = each(true, false)
  gateway.wait(delay)
  expect gateway.send(from, bench.connect("node", is_clean, keep_alive: 2))
    == if is_clean { [:connack(:accepted)] } else { [:connack(:accepted), held_setpoint()] }
  expect gateway.state.session("node").presence == :active(2)
}

test "a DISCONNECT is taken at its word after half a minute" {
  var gateway = with_new_sleeper()
  (seconds, presence) = each((u16(2), Presence.asleep(2)), (0, :away))
  gateway.wait(30s)
  gateway.sleep("node", seconds)
  expect gateway.state.session("node").presence == presence
}

test "a node that goes back to sleep is asked no more, and a late PINGRESP doesn't wake it" {
  var gateway = with_new_sleeper()
  expect gateway.send("node", bench.connect("node")) == asked
  gateway.sleep("node")
  expect gateway.send("node", :pingresp) == []
}

test "a clean session becomes a lasting one at a CONNECT that isn't clean, however soon" {
  var gateway = with_new_sleeper(is_clean: true)
  gateway.wait(each(0s, 30s))
  _ = gateway.send("node", bench.connect("node"))
  _ = gateway.send("node", :pingresp)
  expect gateway.send("node", :disconnect(none)) == [:disconnect(none)]
  expect gateway.backlog("node") == ["21"]
}

test "a copy of a clean CONNECT doesn't undo what the client has done since" {
  var gateway = greenhouse(:exactly_once, is_clean: true)
  _ = gateway.send("node", bench.connect("node", is_clean: true))
  gateway.sleep("node")
  gateway.set_heat("21")
  expect gateway.backlog("node") == ["21"]
}

test "a copy of a clean CONNECT doesn't let a QoS 2 message take effect twice" {
  var gateway = greenhouse(:exactly_once)
  gateway.join("controller", is_clean: true)
  for _ in 0..2 {
    _ = gateway.register("controller", "bay/heat")
    expect gateway.send("controller", :publish(setpoint(7, :exactly_once, "21"))) == [:pubrec(7)]
    _ = gateway.send("controller", bench.connect("controller", is_clean: true))
    gateway.wait(30s)
  }

  expect gateway.backlog("node") == ["21"]
}

test "a clean CONNECT needn't wait if it can't be a copy, or if there's nothing to lose" {
  var gateway = greenhouse(:at_least_once, is_clean: true)
  again = bench.connect("node", is_clean: true)
  var from = "node"
  match each(0..3) {
    0 => {
      gateway.wait(30s - 1ms)
      expect gateway.send(from, again) == []
      gateway.wait(1ms)
    }
    1 => from = "new port"
    else => expect gateway.send(from, :unsubscribe(2, :filter("bay/heat"))) == [:unsuback(2)]
  }

  expect gateway.send(from, again) == [:connack(:accepted)]
  expect gateway.state.subscriptions.size() == 0
}

test "a copy of a clean CONNECT doesn't drop a message that's held from an old subscription" {
  var gateway = greenhouse(:at_least_once, is_clean: true)
  gateway.set_heat("21")
  _ = gateway.send("node", :unsubscribe(2, :filter("bay/heat")))
  expect gateway.send("node", bench.connect("node", is_clean: true)) == []
  expect gateway.backlog("node") == ["21"]
}

test "a node that has had its CONNACK is served, even if the gateway restarts before its PINGRESP" {
  var gateway = with_new_sleeper()
  expect gateway.send("node", bench.connect("node")) == asked
  gateway.restart()
  expect gateway.send("node", :pingresp) == [held_setpoint()]
}

// ## A PINGREQ that asks if a node is connected

// Sends a packet from a node that answers any PINGREQ, and returns all that it's sent.
fn Bench.speak(edit self, request: Packet) -> List<Packet> {
  replies = @send("node", request)
  if replies.has(:pingreq("")) { replies + @send("node", :pingresp) } else { replies }
}

fn reading() -> Publish {
  Publish { ..setpoint(5, :at_least_once, "19"), topic: :short(['r', '1']) }
}

test "a node that wakes 35 s after a late CONNECT isn't asked, and stays a sleeper" {
  var gateway = greenhouse(:exactly_once)
  gateway.sleep("node")
  expect gateway.send("node", bench.connect("node")) == asked
  gateway.wait(35s)
  if each(true, false) {
    expect gateway.speak(:publish(reading())) == [reading().puback(:accepted)]
    expect gateway.speak(:pingreq("node")) == [:pingresp]
  } else {
    expect gateway.speak(:pingreq("")) == [:pingresp]
  }

  held = Packet.publish(setpoint(0, :at_most_once, "21"))
  gateway.post("controller", held)
  expect gateway.read("node") == []
  expect gateway.speak(:pingreq("node")) == [held, :pingresp]
}

type Event =
  | late_connect
  | pause(Seconds)
  | stall(Seconds)  // Time passes, but the timers don't get to run.
  | restart
  | failed_save
  | speak(Packet)
  | publish
  | plain_ping
  | stray_answer

test "a node that's silent for 30 s after each late CONNECT is never taken for connected" (
  events: List<Event>,
) {
  var gateway = greenhouse(:exactly_once)
  gateway.sleep("node", 0xffff)
  var silent_until = 0s, has_timer_run = true
  for event in [Event.late_connect] + events {
    request: Packet = match event {
      :late_connect if gateway.now < 30s => {
        gateway.post("node", bench.connect("node"))
        (silent_until, has_timer_run) = (gateway.now + 30s, false)
        gateway.unread.clear()
        continue
      }
      :pause(seconds) => {
        gateway.wait(Duration.from_seconds(seconds))
        has_timer_run = gateway.now >= silent_until
        continue
      }
      :stall(seconds) => {
        gateway.now += Duration.from_seconds(seconds)
        continue
      }
      :restart => {
        gateway.restart()
        if not has_timer_run { silent_until = gateway.now + 30s }
        continue
      }
      :failed_save => {
        gateway.fail_to_save()
        continue
      }
      :late_connect | :speak(:connect(_) | :disconnect(_)) => continue
      :speak(packet) => packet
      :publish => :publish(reading())
      :plain_ping => :pingreq("")
      :stray_answer => :pingresp
    }

    if gateway.now < silent_until { continue }
    expect not gateway.speak(request).has(:pingreq(""))
    expect gateway.state.session("node").presence == :asleep(0xffff)
  }
}

// ## A CONNECT that's kept waiting

test "a sleeper that sends a clean CONNECT each second is accepted, and is never lost" {
  var gateway = Bench {}
  gateway.join("node", is_clean: true)
  gateway.sleep("node", 5)
  gateway.wait(5s)
  while gateway.send("node", bench.connect("node", is_clean: true)) == [] { gateway.wait(1s) }
  expect gateway.log == []
  expect gateway.now == 30s and gateway.state.session("node").presence == :active(600)
}

test "a sleeper that sends just one clean CONNECT is still lost" {
  var gateway = Bench {}
  gateway.join("node", is_clean: true)
  gateway.sleep("node", 5)
  gateway.wait(5s)
  expect gateway.send("node", bench.connect("node", is_clean: true)) == []
  gateway.wait(39s)
  expect gateway.log == [`"node" is lost: it overslept its 5 s`]
}

type Seconds = u16 where 1 <= it <= 40
type RetrySeconds = Int where 1 <= it <= 12

// What else may start its time again while it waits.
type Meanwhile = nothing | ping | failed_save

test "no client that asks to connect in time, and goes on asking, is lost" (
  is_asleep: Bool,
  seconds: Seconds,
  begins_after: Seconds,
  interval: RetrySeconds,
  meanwhile: Meanwhile,
) {
  var gateway = Bench {}
  request = bench.connect("node", is_clean: true, keep_alive: seconds)
  expect gateway.send("node", request) == [:connack(:accepted)]
  _ = gateway.subscribe("node", "t1", :exactly_once)
  if is_asleep { gateway.sleep("node", seconds) }
  gateway.wait(Duration.from_seconds(min(begins_after, seconds)))

  while gateway.send("node", request) != [:connack(:accepted)] {
    expect gateway.now < 30s
    match meanwhile {
      :nothing => {}
      :ping => expect gateway.send("node", :pingreq("")) == [:pingresp]
      :failed_save => gateway.fail_to_save()
    }

    gateway.wait(1s * interval)
  }

  expect gateway.log == []
}

// ## Restarts

type Move = connect | sleep | ping | wake | answer | leave

table packet_for(move: Move) -> Packet {
  :connect => bench.connect("node")
  :sleep   => :disconnect(60)
  :ping    => :pingreq("")
  :wake    => :pingreq("node")
  :answer  => :pingresp
  :leave   => :disconnect(none)
}

test "restarts don't change what a node is told, or whether it counts as connected" {
  var steady = greenhouse(:at_least_once), restarting = greenhouse(:at_least_once)
  for _ in 0..4 {
    request = packet_for(each(Move.all))
    restarting.restart()
    expect restarting.send("node", request) == steady.send("node", request)
    expect restarting.state.session("node") == steady.state.session("node")
  }
}
