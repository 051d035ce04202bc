import ./bench { Bench }

test "a client is served from its CONNECT to its DISCONNECT" {
  var gateway = Bench {}
  expect gateway.send("node", :pingreq("")) == [:disconnect(none)]
  gateway.join("node", is_clean: each(true, false))
  expect gateway.send("node", :pingreq("")) == [:pingresp]
  expect gateway.send("node", :disconnect(none)) == [:disconnect(none)]
  expect gateway.send("node", :pingreq("")) == [:disconnect(none)]
  expect gateway.send("node", :disconnect(none)) == []
}

test "a will, another protocol or a bad id is refused" {
  var gateway = Bench {}
  good = Connect { client: "node", keep_alive: 60, is_clean: true }
  request = each(
    Connect { ..good, has_will: true },
    Connect { ..good, protocol: 2 },
    Connect { ..good, client: "" },
    Connect { ..good, client: "n".repeat(24) },
  )
  expect gateway.send("node", :connect(request)) == [:connack(:not_supported)]
  expect gateway.state.sessions.size() == 0
}

test "a client has one address, and an address has one client" {
  var gateway = Bench {}
  gateway.join("node")
  expect gateway.send("elsewhere", bench.connect("node")) == [:connack(:accepted)]
  expect gateway.send("node", :pingreq("")) == [:disconnect(none)]
  expect gateway.send("elsewhere", bench.connect("other")) == [:connack(:accepted)]
  expect gateway.state.client_at("elsewhere") == "other"
  expect gateway.state.session("node").address is none
}

test "a full gateway takes back its own clients, but no new one" {
  var gateway = Bench {}
  for i in 0..max_sessions { gateway.join("node-{i}") }
  expect gateway.send("late", bench.connect("late")) == [:connack(:congestion)]
  gateway.join("node-0", is_clean: true)
}

test "a ping can't take over a client that isn't asleep" {
  var gateway = Bench {}
  gateway.join("node")
  expect gateway.send("stranger", :pingreq(each("node", "nobody"))) == [:disconnect(none)]
  expect gateway.send("node", :disconnect(0)) == [:disconnect(none)]
  expect gateway.send("node", :pingreq("node")) == [:disconnect(none)]
}
