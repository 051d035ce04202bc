// These tests run the real main on a simulated network, disk and clock.
import tasks
import server/scenarios {
  checkpoint, kill, move_clock, power_loss, send_sigterm, set_disk_fault, start, udp_connect_to,
  wait, write_bytes,
}
import ./bench { connect, heat, setpoint, with_retain_flag }
import ./packet { Ack, Packet }

with scenarios

fn with_server(scenario: fn()) {
  scenarios.run(main, settings: ["--listen", "127.0.0.1:8090"], scenario)
}

// Sends a datagram, unless it's empty, and returns the next packet that arrives within a second.
fn send_bytes(client: Str, bytes: [u8]) -> Packet? {
  udp_connect_to(client, 8090)
  packet.decode(write_bytes(client, bytes, 1s).bytes())
}

fn send(client: Str, request: Packet) -> Packet? {
  send_bytes(client, packet.encode(request) else panic("the packet is too long"))
}

test "a connection survives a power failure" {
  with_server(() => {
    expect send("node", connect("node")) == :connack(:accepted)
    power_loss()
    start([])
    expect send("node", :pingreq("")) == :pingresp
    expect send("stranger", :pingreq("")) == :disconnect(none)
  })
}

test "a malformed datagram gets no reply, and does no harm" {
  with_server(() => {
    expect send_bytes("node", [9, 0x04, 0]) is none
    expect send_bytes("node", "GET / HTTP/1.1\r\n\r\n") is none
    expect send("node", connect("node")) == :connack(:accepted)
  })
}

test "a shutdown doesn't wait for clients" {
  with_server(() => {
    expect send("node", connect("node")) == :connack(:accepted)
    since = checkpoint()
    send_sigterm()
    expect since.exit_codes() == [0] and checkpoint().at - since.at < 1000
  })
}

// ## A sleeping node

fn registered() -> Ack { Ack { topic_id: heat, message_id: 1 } }

fn start_controller(name: Str) {
  expect send(name, connect(name)) == :connack(:accepted)
  expect send(name, :register(0, 1, "bay/heat")) == :regack(registered())
}

fn with_sleeper(seconds: u16, scenario: fn()) {
  with_server(() => {
    start_controller("controller")
    expect send("node", connect("node")) == :connack(:accepted)
    expect send("node", :subscribe(1, :exactly_once, :filter("bay/heat")))
      == :suback(:exactly_once, registered())
    expect send("node", :disconnect(seconds)) == :disconnect(none)
    scenario()
  })
}

fn once(message_id: u16, payload: Str) -> Packet {
  :publish(setpoint(message_id, :exactly_once, payload))
}

// Sends a packet until it gets this reply, as a client would.
fn insist(client: Str, request: Packet, reply: Packet) {
  expect [1, 2, 3, 4, 5].any(_ => send(client, request) == reply)
}

// Plays the node until it's sent back to sleep, and returns the payloads that it applied. It stops
// early if the gateway goes quiet.
fn wake(edit unreleased: Set<u16>) -> List<Text> {
  var applied = List<Text>(), request = Packet.pingreq("node")
  loop {
    match send("node", request) {
      some(:publish(message)) => {
        if unreleased.add(message.message_id) { applied.push(message.payload.utf8_lossy()) }
        request = :pubrec(message.message_id)
      }
      some(:pubrel(message_id)) => {
        unreleased.swap_remove(message_id)
        request = :pubcomp(message_id)
      }
      some(:pingresp) | none => return applied
      some(other) => panic("the node was sent {other}")
    }
  }
}

fn collect() -> List<Text> {
  var unreleased = Set<u16>()
  wake(edit unreleased)
}

test "whatever fails while a setpoint is published, it's held exactly once" {
  with_sleeper(3_600, () => {
    reply = simulate(() => send("controller", once(7, "21")))
    if reply != :pubrec(7) { insist("controller", once(7, "21"), :pubrec(7)) }
    power_loss()
    start([])
    insist("controller", :pubrel(7), :pubcomp(7))
    expect collect() == ["21"]
  })
}

test "whatever fails while a node is awake, it applies each setpoint once and in order" {
  with_sleeper(3_600, () => {
    expect send("controller", once(7, "21")) == :pubrec(7)
    expect send("controller", once(8, "22")) == :pubrec(8)
    var unreleased = Set<u16>()

    // Late and repeated datagrams are tried apart from the other faults. Together they can bring
    // the network's copy of a PUBLISH to the node after its PUBREL, which no gateway can prevent
    // (NOTES.md).
    var applied = if each(true, false) {
      simulate(only: [:late_request], () => wake(edit unreleased))
    } else {
      simulate(except: [:late_request], () => wake(edit unreleased))
    }

    for _ in 0..3 { applied += wake(edit unreleased) }
    expect applied == ["21", "22"]
  })
}

test "controllers that publish at the same time each keep their order" {
  with_sleeper(3_600, () => {
    names = ["a", "b", "c"]
    for name in names { start_controller(name) }
    _ = simulate(only: [], () => tasks.map(names, name => {
      for id in u16(1)..=2 { insist(name, once(id, "{name}{id}"), :pubrec(id)) }
    }))

    applied = collect()
    for name in names {
      expect applied.filter(payload => payload.starts_with(name)) == ["{name}1", "{name}2"]
    }
  })
}

test "a late copy of a released message is still ignored after a restart, for half a minute" {
  with_sleeper(3_600, () => {
    expect send("controller", once(7, "21")) == :pubrec(7)
    expect send("controller", :pubrel(7)) == :pubcomp(7)
    power_loss()
    start([])
    expect send("controller", once(7, "21")) is none
    expect collect() == ["21"]
    wait(30s)
    expect send("controller", once(7, "21")) == :pubrec(7)
  })
}

test "a late copy of a refused message is still ignored after a restart, for half a minute" {
  with_sleeper(3_600, () => {
    expect send("grower", connect("grower")) == :connack(:accepted)
    expect send("grower", once(7, "dose"))
      == setpoint(7, :exactly_once, "dose").puback(:invalid_topic_id)
    if each(true, false) { power_loss() } else { kill() }
    start([])
    expect send("grower", :register(0, 1, "bay/heat")) == :regack(registered())
    expect send("grower", once(8, "dose")) == :pubrec(8)
    expect send("grower", once(7, "dose")) is none
    expect collect() == ["dose"]
    wait(30s)
    expect send("grower", once(7, "dose")) == :pubrec(7)
  })
}

test "a late UNSUBSCRIBE doesn't undo a newer SUBSCRIBE after a restart, for half a minute" {
  with_sleeper(3_600, () => {
    late = Packet.unsubscribe(2, :filter("bay/heat"))
    expect send("node", late) == :unsuback(2)
    expect send("node", :subscribe(3, :exactly_once, :filter("bay/heat"))) is some(:suback(_, _))
    power_loss()
    start([])
    expect send("node", late) is none
    expect send("controller", once(7, "21")) == :pubrec(7)
    expect collect() == ["21"]
    wait(30s)
    expect send("node", late) == :unsuback(2)
  })
}

test "a lost PUBLISH is sent again" {
  with_sleeper(3_600, () => {
    expect send("controller", once(7, "21")) == :pubrec(7)
    expect send("node", :pingreq("node")) == once(1, "21")
    wait(5s)
    expect send_bytes("node", []) == :publish(setpoint(1, :exactly_once, "21", is_repeat: true))
  })
}

test "a node that oversleeps is logged as lost, but not because the date changed" {
  with_sleeper(60, () => {
    since = checkpoint()
    move_clock(scenarios.day)
    wait(88s)
    expect not since.was_logged("is lost")
    wait(3s)
    expect since.was_logged("is lost: it overslept its 60 s")
    expect send("node", :pingreq("node")) == :disconnect(none)
  })
}

test "the time that the gateway is down doesn't count against a node" {
  with_sleeper(60, () => {
    kill()
    wait(1h)
    start([])
    wait(80s)
    expect send("node", :pingreq("node")) == :pingresp
  })
}

test "with a full disk, nothing is acknowledged and no node is lost" {
  with_sleeper(20, () => {
    expect send("controller", once(7, "21")) == :pubrec(7)
    set_disk_fault(:full)
    expect send("controller", once(8, "22")) is none
    for _ in 0..3 {
      wait(20s)
      expect send("node", :pingreq("node")) is none
    }

    set_disk_fault(:ok)
    expect collect() == ["21"]
  })
}

test "a request that can't be forgotten for want of disk doesn't make every turn fail" {
  with_sleeper(3_600, () => {
    since = checkpoint()
    set_disk_fault(:full)
    wait(50s)
    expect since.log_lines().count(line => line.contains("couldn't save")) == 1
    expect send("node", :pingreq("node")) == :pingresp
  })
}

test "a node whose ping couldn't be saved has its whole sleep again once the disk works" {
  with_sleeper(60, () => {
    expect send("controller", once(7, "21")) == :pubrec(7)
    wait(55s)
    set_disk_fault(each(scenarios.DiskFault.full, :error))
    expect send("node", :pingreq("node")) is none
    set_disk_fault(:ok)
    wait(55s)
    expect collect() == ["21"]
  })
}

test "a sleeper is still being asked if its PINGRESP couldn't be saved, even after a restart" {
  with_sleeper(3_600, () => {
    expect send("controller", once(7, "21")) == :pubrec(7)
    expect send("node", connect("node")) == :connack(:accepted)
    expect send_bytes("node", []) == :pingreq("")
    set_disk_fault(each(scenarios.DiskFault.full, :error))
    expect send("node", :pingresp) is none
    set_disk_fault(:ok)
    wait(10s)
    if each(true, false) {
      kill()
      start([])
    }

    expect send("node", :pingresp) == once(1, "21")
  })
}

// ## A ping that's waiting to be read
// In each of these the node pings in time, and its deadline passes before the gateway reads that.

fn post(client: Str, request: Packet) {
  udp_connect_to(client, 8090)
  _ = write_bytes(client, packet.encode(request) else panic("the packet is too long"), 0s)
}

test "a node isn't lost while its ping is behind a crowd, waiting for a slow disk" {
  crowd = each(0, 15, 16, 40)  // A batch has 16 datagrams.
  with_sleeper(20, () => {
    since = checkpoint()
    wait(15s)
    set_disk_fault(:slow(20s))
    post("controller", :register(0, 2, "bay/vent"))
    wait(1s)
    set_disk_fault(:ok)
    for _ in 0..crowd { post("stranger", :pingreq("")) }
    post("node", :pingreq("node"))
    wait(15s)
    expect send_bytes("node", []) is none
    wait(10s)
    expect send_bytes("node", []) == :pingresp
    expect not since.was_logged("is lost")
  })
}

test "a node isn't lost because the gateway was frozen when it pinged" {
  with_sleeper(20, () => {
    since = checkpoint()
    wait(15s)
    simulate(only: [], () => {
      scenarios.main_host().pause(20s)
      wait(1s)
      post("node", :pingreq("node"))
      wait(20s)
    })

    expect send_bytes("node", []) == :pingresp
    expect not since.was_logged("is lost")
  })
}

// ## An answer that's waiting to be saved

fn next_packet(client: Str) -> Packet? { packet.decode(write_bytes(client, [], 10m).bytes()) }

// Has the disk take this long over each change. What's posted next waits behind the first, and is
// then read in one go.
fn begin_busy_spell(delay: Duration) {
  set_disk_fault(:slow(delay))
  post("controller", :register(0, 2, "bay/vent"))
  wait(100ms)
}

// Fills a batch that has this many datagrams so far, and gives the next one something to save.
fn post_another_batch(so_far: Int) {
  for _ in so_far..16 { post("stranger", :pingreq("")) }
  post("controller", :register(0, 3, "bay/light"))
}

test "a failed save at the end of a busy spell doesn't lose a punctual node" {
  with_server(() => {
    start_controller("controller")
    expect send("node", connect("node", is_clean: true)) == :connack(:accepted)
    expect send("node", subscribe_to_heat()) == :suback(:exactly_once, registered())
    expect send("node", :disconnect(2)) == :disconnect(none)

    since = checkpoint()
    begin_busy_spell(4s)
    post("node", :pingreq("node"))
    post("controller", once(7, "21"))
    post_another_batch(so_far: 2)
    wait(5s)
    set_disk_fault(:full)  // The ping's batch has been written, and is being synced.
    expect next_packet("node") == :pingresp
    wait(100ms)
    set_disk_fault(:ok)

    wait(1_900ms)
    expect since.was_logged("couldn't save") and not since.was_logged("is lost")
    expect collect() == ["21"]
  })
}

// What a node sends, and is then sent to sleep for.
type LastWord = announcement | ping | acknowledgment

// What comes right after that packet's batch.
type Sequel = nothing | slow_save | failed_save

test "however long its answer takes, a node has its whole sleep from then, and is then lost" {
  set_time_limit(120s)
  (last_word, sequel, delay) = (each(LastWord.all), each(Sequel.all), each(2s, 4s, 40s))
  with_sleeper(2, () => {
    if last_word is :acknowledgment {
      expect send("controller", once(7, "21")) == :pubrec(7)
      expect send("node", :pingreq("node")) == once(1, "21")
      expect send("node", :pubrec(1)) == :pubrel(1)
    }

    since = checkpoint()
    begin_busy_spell(1s)
    (request, answer) = match last_word {
      :announcement => (Packet.disconnect(2), Packet.disconnect(none))
      :ping => (Packet.pingreq("node"), Packet.pingresp)
      :acknowledgment => (Packet.pubcomp(1), Packet.pingresp)
    }

    post("node", request)
    post("controller", :register(0, 4, "bay/mist"))  // so that the batch has something to save
    if sequel is not :nothing { post_another_batch(so_far: 2) }
    set_disk_fault(:slow(delay))
    wait(1_500ms)  // The node's batch is now being synced.
    if sequel is not :slow_save {
      set_disk_fault(if sequel is :nothing { :ok } else { :full })
    }

    expect next_packet("node") == answer
    wait(100ms)
    set_disk_fault(:ok)

    wait(1_900ms)
    expect since.was_logged("couldn't save") == (sequel is :failed_save)
    expect not since.was_logged("is lost")
    wait(if sequel is :slow_save { delay + 2s } else { 2s })
    expect since.was_logged("is lost: it overslept its 2 s")
  })
}

test "a refusal's half a minute counts from when it's sent, however long it took to save" {
  with_sleeper(3_600, () => {
    expect send("grower", connect("grower")) == :connack(:accepted)
    set_disk_fault(:slow(20s))
    post("grower", once(7, "dose"))
    wait(1s)
    set_disk_fault(:ok)
    expect next_packet("grower") is some(:puback(_))
    expect send("grower", :register(0, 1, "bay/heat")) == :regack(registered())
    wait(28s)
    expect send("grower", once(7, "dose")) is none
    wait(2s)
    expect send("grower", once(7, "dose")) == :pubrec(7)
  })
}

// ## A gateway that's never idle

// Each change takes a second to save. A client sends a burst, and then 16 packets a second, which
// is all that the gateway can save.
fn keep_busy(burst: Int, seconds: Int) {
  expect send("busy", connect("busy")) == :connack(:accepted)
  set_disk_fault(:slow(1s))
  began = Clock.monotonic()
  for second in 1..=seconds {
    for i in 0..if second == 1 { burst } else { 16 } {
      post("busy", :register(0, 1, "busy/{second}/{i}"))
    }

    wait(began + 1s * second - Clock.monotonic())
  }
}

test "a lost PUBLISH is sent again while the gateway is busy" {
  with_sleeper(3_600, () => {
    expect send("controller", once(7, "21")) == :pubrec(7)
    expect send("node", :pingreq("node")) == once(1, "21")
    keep_busy(burst: 48, seconds: 15)
    expect send_bytes("node", []) == :publish(setpoint(1, :exactly_once, "21", is_repeat: true))
  })
}

test "every timer goes off, however many packets are always waiting" {
  set_time_limit(120s)
  burst = each(0, 16, 32, 64)
  with_sleeper(10, () => {
    since = checkpoint()
    expect send("controller", once(7, "21")) == :pubrec(7)
    expect send("controller", :pubrel(7)) == :pubcomp(7)
    expect send("node", :pingreq("node")) == once(1, "21")

    // The node has its five tries and then oversleeps, and the release is forgotten. Each of those
    // may wait for the whole queue, which takes many seconds on this disk.
    keep_busy(burst, seconds: 120)
    expect since.was_logged("is lost: it overslept its 10 s")
    post("controller", once(7, "21"))
    set_disk_fault(:ok)
    wait(2s)
    expect send_bytes("controller", []) == :pubrec(7)
  })
}

// ## A late copy that's waiting to be read

fn freeze_while_posting(client: Str, request: Packet) {
  simulate(only: [], () => {
    scenarios.main_host().pause(40s)
    wait(1s)
    post(client, request)
    wait(41s)
  })
}

test "a late CONNECT isn't believed because the gateway was frozen when it arrived" {
  with_sleeper(3_600, () => {
    expect send("controller", once(7, "21")) == :pubrec(7)
    freeze_while_posting("node", connect("node", is_clean: true))
    expect send_bytes("node", []) is none
    expect collect() == ["21"]
  })
}

fn stall_while_posting(client: Str, request: Packet) {
  if each(true, false) { return freeze_while_posting(client, request) }
  set_disk_fault(:slow(40s))
  post("controller", :register(0, 2, "bay/vent"))
  wait(1s)
  set_disk_fault(:ok)
  post(client, request)
  wait(41s)
  expect send_bytes("controller", []) is some(:regack(_))
}

test "however the gateway stalls, no copy that arrived in time does any harm" {
  set_time_limit(120s)
  (sender, late) = each(
    ("node", connect("node", is_clean: true, keep_alive: 2)),
    ("node", connect("node", keep_alive: 2)),
    ("node", :disconnect(none)),
    ("node", :disconnect(2)),
    ("grower", once(7, "21")),
    ("grower", connect("grower", is_clean: true)),
  )
  with_sleeper(3_600, () => {
    expect send("grower", connect("grower", is_clean: true)) == :connack(:accepted)
    expect send("grower", :register(0, 1, "bay/heat")) == :regack(registered())
    expect send("grower", once(7, "21")) == :pubrec(7)
    expect send("grower", :pubrel(7)) == :pubcomp(7)
    expect send("grower", once(8, "22")) == :pubrec(8)
    since = checkpoint()
    stall_while_posting(sender, late)
    wait(10s)
    while send_bytes(sender, []) is some(reply) {
      expect reply is :connack(:accepted) | :pingreq(_) | :disconnect(none)
    }

    expect send("grower", once(8, "22")) == :pubrec(8)
    expect not since.was_logged("is lost")
    expect collect() == ["21", "22"]
  })
}

// ## A connected client that hasn't been heard from since a restart

test "an acknowledged setpoint is kept until the gateway can reach its subscriber" {
  with_server(() => {
    start_controller("controller")
    expect send("node", connect("node")) == :connack(:accepted)
    expect send("node", :subscribe(1, :at_most_once, :filter("bay/heat")))
      == :suback(:at_most_once, registered())
    power_loss()
    start([])
    expect send("controller", once(7, "21")) == :pubrec(7)
    expect send("node", :pingreq("")) == :pingresp
    expect send_bytes("node", []) == :publish(setpoint(0, :at_most_once, "21"))
  })
}

// ## Retained messages

fn retained(message_id: u16, payload: Str) -> Packet {
  :publish(with_retain_flag(setpoint(message_id, :exactly_once, payload)))
}

fn subscribe_to_heat() -> Packet { :subscribe(1, :exactly_once, :filter("bay/heat")) }

fn expect_current(payload: Str) {
  expect send("newcomer", connect("newcomer")) == :connack(:accepted)
  expect send("newcomer", subscribe_to_heat()) == :suback(:exactly_once, registered())
  expect send_bytes("newcomer", []) == if payload.is_empty() { none } else { retained(1, payload) }
}

test "a message that a node dozed off on isn't replaced, even across a restart" {
  with_sleeper(3_600, () => {
    expect send("controller", retained(7, "20")) == :pubrec(7)
    expect send("node", :pingreq("node")) == once(1, "20")
    wait(1m)
    while send_bytes("node", []) is not none {}
    expect send("controller", retained(8, "21")) == :pubrec(8)
    expect send("controller", retained(9, "22")) == :pubrec(9)
    kill()
    start([])
    expect send("node", :pingreq("node"))
      == :publish(setpoint(1, :exactly_once, "20", is_repeat: true))
    expect collect() == ["20", "22"]
  })
}

test "whatever fails, a retained message that was acknowledged is current, and has replaced" {
  set_time_limit(120s)
  payload = each("21", "")
  with_sleeper(3_600, () => {
    expect send("controller", retained(7, "20")) == :pubrec(7)
    reply = simulate(() => send("controller", retained(8, payload)))
    if reply != :pubrec(8) { insist("controller", retained(8, payload), :pubrec(8)) }
    power_loss()
    start([])
    expect_current(payload)
    expect collect() == [payload]
  })
}

test "whatever fails while a node subscribes, it's given the current setpoint once" {
  set_time_limit(120s)
  with_server(() => {
    start_controller("controller")
    expect send("controller", retained(7, "20")) == :pubrec(7)
    expect send("node", connect("node")) == :connack(:accepted)
    expect send("node", :disconnect(3_600)) == :disconnect(none)
    _ = simulate(() => send("node", subscribe_to_heat()))

    for expected in [List<Text>.filled(1, "20"), []] {
      insist("node", subscribe_to_heat(), :suback(:exactly_once, registered()))
      while send_bytes("node", []) is some(late) { expect late is :suback(_, _) }
      expect collect() == expected
      power_loss()
      start([])
    }
  })
}

test "a node that subscribes while two controllers publish ends up with just the current setpoint" {
  with_server(() => {
    for name in ["a", "b"] { start_controller(name) }
    expect send("node", connect("node")) == :connack(:accepted)
    expect send("node", :disconnect(3_600)) == :disconnect(none)
    _ = simulate(only: [], () => tasks.map(["a", "b", "node"], name => {
      if name == "node" {
        insist(name, subscribe_to_heat(), :suback(:exactly_once, registered()))
      } else {
        for id in u16(1)..=2 { insist(name, retained(id, "{name}{id}"), :pubrec(id)) }
      }
    }))

    [last] = collect()[..] else panic("the node didn't get just one setpoint")
    expect last == "a2" or last == "b2"
    expect_current(last)
  })
}

// ## A full gateway

// The jobs have all left, "b" first and then "a" and "c". The other clients are connected.
fn with_full_gateway(scenario: fn()) {
  with_server(() => {
    for number in 1..=1_997 { post("crowd", connect("stayer{number}")) }
    for job in ["b", "a", "c"] {
      expect send(job, connect(job)) == :connack(:accepted)
      expect send(job, :disconnect(none)) == :disconnect(none)
    }

    scenario()
  })
}

fn forgotten(since: scenarios.Checkpoint) -> List<Text> {
  since.log_lines().filter(line => line.contains("was forgotten"))
}

test "whatever fails, a new client that's accepted has taken just one place" {
  set_time_limit(120s)
  with_full_gateway(() => {
    // After a restart "a" is the first to go, whether or not there's another.
    kill()
    start([])
    reply = simulate(() => send("new", connect("new")))
    if reply != :connack(:accepted) { insist("new", connect("new"), :connack(:accepted)) }
    power_loss()
    start([])
    insist("new", :pingreq(""), :pingresp)

    since = checkpoint()
    for name in ["x", "y"] { expect send(name, connect(name)) == :connack(:accepted) }
    expect send("z", connect("z")) == :connack(:congestion)
    expect forgotten(since)
      == [`"b" was forgotten to make room for "x"`, `"c" was forgotten to make room for "y"`]
  })
}

test "a swap that can't be saved forgets nobody, and doesn't start the silences afresh" {
  with_full_gateway(() => {
    since = checkpoint()
    set_disk_fault(each(scenarios.DiskFault.full, :error))
    expect send("new", connect("new")) is none
    expect forgotten(since) == []
    set_disk_fault(:ok)
    wait(1m)
    expect send("other", connect("other")) == :connack(:accepted)
    expect forgotten(since) == [`"b" was forgotten to make room for "other"`]
  })
}

test "four new clients that connect at once get the three places" {
  set_time_limit(120s)
  with_full_gateway(() => {
    since = checkpoint()
    names = ["w", "x", "y", "z"]
    replies = simulate(only: [], () => tasks.map(names, name => send(name, connect(name))))
    expect replies.count(reply => reply == :connack(:accepted)) == 3
    expect replies.count(reply => reply == :connack(:congestion)) == 1
    expect forgotten(since).map(line => line.first_bytes(3)) == [`"b"`, `"a"`, `"c"`]
    for i, name in names {
      is_accepted = replies[i] == :connack(:accepted)
      expect since.was_logged("room for \"{name}\"") == is_accepted
      expect send(name, :pingreq("")) == if is_accepted { :pingresp } else { :disconnect(none) }
    }
  })
}
