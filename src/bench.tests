// A gateway with no network, disk or clock, for tests. A client's address is the same as its id,
// unless a test says otherwise. Whatever the test, all that's sent to a sleeper is checked.
import ./gateway
import ./memory { Budget }
import ./packet { Ack, Connect, Packet, Publish, Qos, ReturnCode }
import ./state { State }
import ./turn { Datagram, Turn }

pub data Bench {
  state: State = State {},
  now: Duration = 0s,
  unread: List<Datagram> = [],
  log: List<Text> = [],
  // The addresses that have pinged, and haven't had a PINGRESP or sent a DISCONNECT since. This
  // comes from the packets alone, and not from what the gateway believes.
  woken: Set<Text> = Set(),
  // The addresses that have sent something since the last restart. No other can be sent to.
  reachable: Set<Text> = Set(),
  // What `insist` has sent, and when. The network may repeat these.
  tries: List<(Duration, Packet)> = [],
  last_id: u16 = 0,
  spare_bytes: Size = 1 << 30,  // for each turn
}

// A message id for a request that mustn't be taken for a late copy.
pub fn Bench.new_id(edit self) -> u16 {
  @last_id += 1
  @last_id
}

// Sends a packet, and returns all that has been sent to that address since it last looked.
pub fn Bench.send(edit self, from: Str, packet: Packet) -> List<Packet> {
  @post(from, packet)
  @read(from)
}

pub fn Bench.post(edit self, from: Str, packet: Packet) {
  @reachable.add(from)
  if packet is :pingreq(_) { @woken.add(from) }
  if packet is :disconnect(_) { @woken.swap_remove(from) }
  var turn = Turn(@now, arrived_after: @now, budget: Budget(@spare_bytes))
  gateway.receive(edit @state, edit turn, from, packet)
  @collect(turn)
}

// Jumps ahead, and then runs the timers once.
pub fn Bench.wait(edit self, time: Duration) {
  @now += time
  var turn = Turn(@now, arrived_after: @now, budget: Budget(@spare_bytes))
  gateway.run_timers(edit @state, edit turn)
  @collect(turn)
}

fn Bench.collect(edit self, turn: Turn) {
  gateway.count_from_answers(edit @state, turn.answered, @now)
  for notice in turn.notices { @log.push(notice.unquoted()) }
  for datagram in turn.outgoing {
    expect @reachable.has(datagram.address)
    expect packet.encode(datagram.packet) is not none
    if is_part_of_delivery(datagram.packet) or datagram.packet is :pingresp {
      @expect_listener(datagram)
    }

    if datagram.packet is :pingresp { @woken.swap_remove(datagram.address) }
    @unread.push(datagram)
  }
}

pub fn is_part_of_delivery(sent: Packet) -> Bool {
  sent is :publish(_) | :register(_, _, _) | :pubrel(_)
}

fn Bench.expect_listener(self, datagram: Datagram) {
  client = @state.client_at(datagram.address) else panic("nobody is at {datagram.address}")
  if @state.session(client).presence is :active(_) { return }
  expect @woken.has(datagram.address)
  if datagram.packet is :pingresp { expect @backlog(client) == [] }
}

// Loses all that isn't saved.
pub fn Bench.restart(edit self) {
  @state.links.clear()
  @state.release_timers.clear()
  @state.stamp_timers.clear()
  @woken.clear()
  @reachable.clear()
  gateway.restart_timers(edit @state, @now)
}

// Does what the gateway does after a change that it couldn't save.
pub fn Bench.fail_to_save(edit self) { gateway.restart_timers(edit @state, @now) }

pub fn Bench.read(edit self, address: Str) -> List<Packet> {
  packets = @unread.filter(each => each.address == address).map(each => each.packet)
  @unread.retain(each => each.address != address)
  packets
}

// The payloads that are held for a client, oldest first.
pub fn Bench.backlog(self, client: Str) -> List<Text> {
  @state.held.all().under(client).values().map(message => message.payload.utf8_lossy())
}

// ## What clients do

pub fn connect(client: Str, is_clean: Bool = false, keep_alive: u16 = 600) -> Packet {
  :connect(Connect { client, keep_alive, is_clean })
}

pub fn Bench.join(edit self, client: Str, is_clean: Bool = false) {
  expect @send(client, connect(client, is_clean)) == [:connack(:accepted)]
}

pub fn Bench.register(edit self, client: Str, name: Str) -> u16 {
  [:regack(ack)] = @send(client, :register(0, 1, name))[..] else panic("there was no REGACK")
  expect ack.outcome == :accepted and ack.message_id == 1
  ack.topic_id
}

// Returns the topic id in the SUBACK.
pub fn Bench.subscribe(edit self, client: Str, filter: Str, qos: Qos) -> u16 {
  id = @new_id()
  replies = @send(client, :subscribe(id, qos, :filter(filter)))
  [:suback(granted, ack)] = replies[..] else panic("there was no SUBACK")
  expect granted == qos and ack.outcome == :accepted and ack.message_id == id
  ack.topic_id
}

pub fn Bench.unsubscribe(edit self, client: Str, filter: Str) {
  id = @new_id()
  expect @send(client, :unsubscribe(id, :filter(filter))) == [:unsuback(id)]
}

// Takes a PUBLISH through its whole exchange, unless it's refused.
pub fn Bench.try_publish(edit self, client: Str, request: Publish) -> ReturnCode {
  replies = @send(client, :publish(request))
  if replies[..] is [:puback(ack)] and ack.outcome is not :accepted { return ack.outcome }
  id = request.message_id
  match request.qos {
    :at_most_once => expect replies == []
    :at_least_once => expect replies == [request.puback(:accepted)]
    :exactly_once => {
      expect replies == [:pubrec(id)]
      expect @send(client, :pubrel(id)) == [:pubcomp(id)]
    }
  }

  :accepted
}

pub fn Bench.publish(edit self, client: Str, request: Publish) {
  expect @try_publish(client, request) == :accepted
}

pub fn Bench.sleep(edit self, client: Str, seconds: u16 = 3_600) {
  expect @send(client, :disconnect(seconds)) == [:disconnect(none)]
}

pub fn Bench.leave(edit self, client: Str) {
  expect @send(client, :disconnect(none)) == [:disconnect(none)]
}

// ## A node that answers everything

// Sends a packet, and answers all that follows. Returns all that the client was sent.
pub fn Bench.follow(edit self, client: Str, first: Packet) -> List<Packet> {
  var sent = @send(client, first), seen = 0
  while seen < sent.size {
    if response_to(sent[seen]) is some(response) { sent += @send(client, response) }
    seen += 1
  }

  sent
}

fn response_to(sent: Packet) -> Packet? {
  match sent {
    :register(topic_id, message_id, _) => :regack(Ack { topic_id, message_id })
    :publish(message) => match message.qos {
      :at_most_once => none
      :at_least_once => message.puback(:accepted)
      :exactly_once => :pubrec(message.message_id)
    }
    :pubrel(message_id) => :pubcomp(message_id)
    else => none
  }
}

// Plays a sleeper from its ping to its PINGRESP, and returns the messages that it's sent.
pub fn Bench.wake(edit self, client: Str) -> List<Publish> {
  var sent = @follow(client, :pingreq(client))
  expect sent.pop() == :pingresp and sent.all(is_part_of_delivery)
  sent.filter_map(each => if each is :publish(message) { message } else { none })
}

// Wakes a sleeper, and returns just the payloads.
pub fn Bench.drain(edit self, client: Str) -> List<Text> {
  @wake(client).map(message => message.payload.utf8_lossy())
}

// ## Retries and late copies

// Sends a packet every 5 s until it's answered, which mustn't take longer than a copy can live.
// Returns the answer. `check_silence` is called after each try that gets none.
pub fn Bench.insist(
  edit self,
  client: Str,
  request: Packet,
  check_silence: fn(Bench),
) -> List<Packet> {
  for _ in 0..7 {
    @tries.push((@now, request))
    replies = @send(client, request)
    if not replies.is_empty() { return replies }
    check_silence(self)
    @wait(5s)
  }

  panic("{request} was never answered")
}

pub fn Bench.has_tried(self, request: Packet) -> Bool { @tries.any(each => each.1 == request) }

// Picks a packet that `insist` sent under 30 s ago, for the network to repeat.
pub fn Bench.late_copy(self, which: u8) -> Packet? {
  recent = @tries.filter(each => @now - each.0 < 30s)
  if recent.is_empty() { none } else { recent[which % recent.size].1 }
}

// ## Messages

// The id of "bay/heat", which is the first topic that `greenhouse` registers.
pub const heat: u16 = 1

// A short name, which needs no REGISTER.
pub const t1: [u8; 2] = ['t', '1']

pub fn setpoint(message_id: u16, qos: Qos, payload: Str, is_repeat: Bool = false) -> Publish {
  Publish { topic: :registered(heat), message_id, qos, payload: payload.bytes, is_repeat }
}

pub fn on_t1(message_id: u16, qos: Qos, payload: Str) -> Publish {
  Publish { ..setpoint(message_id, qos, payload), topic: :short(t1) }
}

pub fn with_retain_flag(request: Publish) -> Publish { Publish { ..request, is_retained: true } }

// Has the controller publish a setpoint at QoS 1.
pub fn Bench.set_heat(edit self, payload: Str) {
  @publish("controller", setpoint(99, :at_least_once, payload))
}

// ## Gateways to start from

pub fn with_clients(clients: [Str]) -> Bench {
  var bench = Bench {}
  for client in clients { bench.join(client) }
  bench
}

// A gateway with a controller, and a node that has subscribed to bay/heat.
pub fn greenhouse(qos: Qos, is_clean: Bool = false) -> Bench {
  var bench = with_clients(["controller"])
  expect bench.register("controller", "bay/heat") == heat
  bench.join("node", is_clean)
  expect bench.subscribe("node", "bay/heat", qos) == heat
  bench
}

// A gateway with a controller that has registered nothing, and a sleeping node.
pub fn with_sleeper(filter: Str) -> Bench {
  var bench = with_clients(["controller"])
  bench.add_sleeper("node", filter, :exactly_once)
  bench
}

// It subscribes, and then announces the longest sleep that there is.
pub fn Bench.add_sleeper(edit self, client: Str, filter: Str, qos: Qos) {
  @join(client)
  _ = @subscribe(client, filter, qos)
  @sleep(client, 0xffff)
}
