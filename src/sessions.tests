import ./bench { Bench, greenhouse, setpoint }

test "a client is served from its CONNECT to its DISCONNECT" {
  var gateway = Bench {}
  expect gateway.send("node", :pingreq("")) == [:disconnect(none)]
  gateway.join("node", is_clean: each(true, false))
  expect gateway.send("node", :pingreq("")) == [:pingresp]
  expect gateway.send("node", :disconnect(none)) == [:disconnect(none)]
  expect gateway.send("node", :pingreq("")) == [:disconnect(none)]
  expect gateway.send("node", :disconnect(none)) == []
}

test "a will, another protocol or a bad id is refused" {
  var gateway = Bench {}
  good = Connect { client: "node", keep_alive: 60, is_clean: true }
  request = each(
    Connect { ..good, has_will: true },
    Connect { ..good, protocol: 2 },
    Connect { ..good, client: "" },
    Connect { ..good, client: "n".repeat(24) },
  )
  expect gateway.send("node", :connect(request)) == [:connack(:not_supported)]
  expect gateway.state.sessions.size() == 0
}

test "a client has one address, and an address has one client" {
  var gateway = Bench {}
  gateway.join("node")
  expect gateway.send("elsewhere", bench.connect("node")) == [:connack(:accepted)]
  expect gateway.send("node", :pingreq("")) == [:disconnect(none)]
  expect gateway.send("elsewhere", bench.connect("other")) == [:connack(:accepted)]
  expect gateway.state.client_at("elsewhere") == "other"
  expect gateway.state.session("node").address is none
}

test "a full gateway takes back its own clients, but no new one" {
  var gateway = Bench {}
  for i in 0..max_sessions { gateway.join("node-{i}") }
  expect gateway.send("late", bench.connect("late")) == [:connack(:congestion)]
  gateway.join("node-0", is_clean: true)
}

test "a ping can't take over a client that isn't asleep" {
  var gateway = Bench {}
  gateway.join("node")
  expect gateway.send("stranger", :pingreq(each("node", "nobody"))) == [:disconnect(none)]
  expect gateway.send("node", :disconnect(0)) == [:disconnect(none)]
  expect gateway.send("node", :pingreq("node")) == [:disconnect(none)]
}

// ## Lost clients

test "a sleeper is lost only after its sleep and half as much again, whatever its keep-alive" {
  var gateway = greenhouse(:at_least_once)
  seconds = each(u16(1), 60, 3_600, 0xffff)
  allowed = Duration.from_seconds(seconds) * 3 / 2
  gateway.sleep("node", seconds)
  for _ in 0..3 {
    gateway.wait(allowed - 1ms)
    expect gateway.send("node", :pingreq("node")) == [:pingresp]
  }

  gateway.wait(allowed)
  expect gateway.send("node", :pingreq("node")) == [:disconnect(none)]
}

test "a node that dozes off while it's being served gets a whole sleep afterward" {
  var gateway = greenhouse(:at_least_once)
  gateway.sleep("node", 2)
  gateway.set_heat("21")
  _ = gateway.send("node", :pingreq("node"))
  for _ in 0..25 { gateway.wait(1s) }
  gateway.wait(2_999ms)
  expect gateway.state.session("node").presence == :asleep(2)
  gateway.wait(1ms)
  expect gateway.state.session("node").presence == :away
}

test "an active client is lost by its keep-alive, and 0 counts as the longest" {
  var gateway = Bench {}
  (keep_alive, allowed) = each((u16(10), 15s), (u16(0), 98_302_500ms))
  _ = gateway.send("node", bench.connect("node", keep_alive: keep_alive))
  gateway.wait(allowed - 1ms)
  expect gateway.send("node", :pingreq("")) == [:pingresp]
  gateway.wait(allowed)
  expect gateway.send("node", :pingreq("")) == [:disconnect(none)]
}

test "a lost node's backlog is kept for a week, unless its session was clean" {
  (is_clean, absence, is_kept) =
    each((false, 168h - 1ms, true), (false, 168h, false), (true, 0s, false))
  var gateway = greenhouse(:at_least_once, is_clean)
  gateway.sleep("node", 10)
  gateway.set_heat("21")
  gateway.wait(15s)
  gateway.wait(absence)
  held = gateway.send("node", bench.connect("node"))[1..]
  expect held == if is_kept { [:publish(setpoint(1, :at_least_once, "21"))] } else { [] }
  expect gateway.state.held.size() == held.size
}

test "a lost node's full backlog gives up its oldest messages, and holds nobody up" {
  var gateway = greenhouse(:at_least_once)
  gateway.sleep("node", 10)
  gateway.wait(15s)
  for i in 0..502 { gateway.set_heat("{i}") }
  expect gateway.backlog("node") == List.filled_by(500, i => "{i + 2}")
  expect gateway.send("node", bench.connect("node"))
    == [:connack(:accepted), :publish(setpoint(1, :at_least_once, "2"))]
}

test "sessions that expire together are dropped a few at a time" {
  var gateway = Bench {}
  for i in 0..25 { gateway.join("node-{i}", is_clean: true) }
  gateway.wait(1h)
  expect gateway.state.sessions.size() == 15
  for _ in 0..2 { gateway.wait(0s) }
  expect gateway.state.sessions.size() == 0
}
