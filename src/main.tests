// These tests run the real main on a simulated network, disk and clock.
import server/scenarios { checkpoint, power_loss, send_sigterm, start, udp_connect_to, write_bytes }
import ./bench { connect }
import ./packet { Packet }

with scenarios

fn with_server(scenario: fn()) {
  scenarios.run(main, settings: ["--listen", "127.0.0.1:8090"], scenario)
}

// Sends a datagram, unless it's empty, and returns the next packet that arrives within a second.
fn send_bytes(client: Str, bytes: [u8]) -> Packet? {
  udp_connect_to(client, 8090)
  packet.decode(write_bytes(client, bytes, 1s).bytes())
}

fn send(client: Str, request: Packet) -> Packet? {
  send_bytes(client, packet.encode(request) else panic("the packet is too long"))
}

test "a connection survives a power failure" {
  with_server(() => {
    expect send("node", connect("node")) == :connack(:accepted)
    power_loss()
    start([])
    expect send("node", :pingreq("")) == :pingresp
    expect send("stranger", :pingreq("")) == :disconnect(none)
  })
}

test "a malformed datagram gets no reply, and does no harm" {
  with_server(() => {
    expect send_bytes("node", [9, 0x04, 0]) is none
    expect send_bytes("node", "GET / HTTP/1.1\r\n\r\n") is none
    expect send("node", connect("node")) == :connack(:accepted)
  })
}

test "a shutdown doesn't wait for clients" {
  with_server(() => {
    expect send("node", connect("node")) == :connack(:accepted)
    since = checkpoint()
    send_sigterm()
    expect since.exit_codes() == [0] and checkpoint().at - since.at < 1000
  })
}
