fn published(qos: Qos) -> Outbox {
  var outbox = Outbox()
  number = outbox.push()
  outbox.start(number, qos)
  outbox.mark_published()
  outbox
}

test "QoS 0 ends as it's sent, and QoS 1 with its own PUBACK" {
  expect published(:at_most_once).flight is none

  var outbox = published(:at_least_once)
  expect not outbox.acknowledge(:puback, 2)
  expect not outbox.acknowledge(:pubrec, 1)
  expect outbox.acknowledge(:puback, 1) and outbox.flight is none
}

test "QoS 2 takes a PUBREC and then a PUBCOMP" {
  var outbox = published(:exactly_once)
  expect not outbox.acknowledge(:pubcomp, 1)
  expect not outbox.acknowledge(:puback, 1)
  expect outbox.acknowledge(:pubrec, 1)
  expect not outbox.acknowledge(:pubrec, 1)
  expect outbox.acknowledge(:pubcomp, 1) and outbox.flight is none
}

test "message ids go from 65,535 back to 1" {
  var outbox = Outbox { last_message_id: 0xffff }
  number = outbox.push()
  outbox.start(number, :at_least_once)
  expect outbox.flight?.message_id == 1
}
