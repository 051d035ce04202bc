// The order of one client's held messages, and how far the first of them has got. Messages are
// numbered as they're accepted, and only one is in flight at a time, so none can overtake another.
import server/store
import ./packet { Qos }

pub type Stage =
  | unsent
  | published
  | received  // The client has sent PUBREC, so from now on it's only sent PUBREL.

pub data Flight { number: Int, message_id: u16, qos: Qos, stage: Stage = :unsent }

pub type Response = puback | pubrec | pubcomp

// The messages that are waiting behind the one in flight have numbers from `first_waiting` up to
// `next_number`. One that's removed while it waits leaves a gap.
pub type Outbox {
  pub readonly flight: Flight? = none,
  pub readonly first_waiting: Size = 0,
  pub readonly next_number: Size = 0,
  last_message_id: u16 = 0,
}
  claim @first_waiting <= @next_number
  claim if @flight is some(flight) { flight.number < @first_waiting }
  claim every method {
    // **Order.** The line never moves back, and a flight only starts with a waiting message.
    @first_waiting >= old @first_waiting
      and if @flight is some(now) {
        match old @flight {
          none => now.number >= old @first_waiting
          // **Exactly once.** A message keeps its id, and once it's received, it stays received.
          some(before) => now.number == before.number
            and now.message_id == before.message_id
            and now.qos == before.qos
            and (before.stage is not :received or now.stage is :received)
        }
      }
  }

pub Outbox is store.Row

pub fn Outbox.new() -> Outbox { Outbox {} }

// Whether this is the number of the message in flight, or may be that of a waiting one.
pub spec fn Outbox.lists(self, number: Int) -> Bool {
  (@flight is some(flight) and flight.number == number) or @first_waiting <= number < @next_number
}

// No more messages than this are waiting.
pub fn Outbox.span(self) -> Int { @next_number - @first_waiting }

// Returns the number for a newly accepted message.
pub fn Outbox.push(edit self) -> Int {
  claim result == old @next_number and @next_number == result + 1
  claim @first_waiting == old @first_waiting and @flight == old @flight

  @next_number += 1
  @next_number - 1
}

// Puts the oldest waiting message in flight, given its number and its QoS.
pub fn Outbox.start(edit self, number: Int, qos: Qos) {
  require @flight is none and @first_waiting <= number < @next_number
  claim @flight is some(flight)
    and flight.number == number
    and flight.qos == qos
    and flight.stage is :unsent
  claim @first_waiting == number + 1 and @next_number == old @next_number

  @last_message_id = if @last_message_id == 0xffff { 1 } else { @last_message_id + 1 }
  @flight = Flight { number, message_id: @last_message_id, qos }
  @first_waiting = number + 1
}

// Records that a PUBLISH is being sent. That's the end of a QoS 0 message.
pub fn Outbox.mark_published(edit self) {
  claim if old @flight is some(before) { (@flight is none) == (before.qos is :at_most_once) }

  flight = @flight else return
  if flight.qos is :at_most_once {
    @flight = none
  } else if flight.stage is :unsent {
    @flight = Flight { ..flight, stage: :published }
  }
}

// Returns false, and does nothing, unless this is the response that the flight is waiting for.
pub fn Outbox.acknowledge(edit self, response: Response, message_id: u16) -> Bool {
  claim result
    == (old @flight is some(before)
      and before.message_id == message_id
      and awaited(before) == response)
  claim if result {
    if response is :pubrec { @flight?.stage == :received } else { @flight is none }
  } else {
    @flight == old @flight
  }

  claim @first_waiting == old @first_waiting and @next_number == old @next_number

  flight = @flight else return false
  if flight.message_id != message_id { return false }
  match (flight.qos, flight.stage, response) {
    (:exactly_once, :published, :pubrec) => @flight = Flight { ..flight, stage: :received }
    (:exactly_once, :received, :pubcomp) | (:at_least_once, :published, :puback) => @flight = none
    else => return false
  }

  true
}

// Ends a flight that the client has refused. One that it has already received can't be refused.
pub fn Outbox.abandon(edit self, message_id: u16) -> Bool {
  claim result
    == (old @flight is some(before)
      and before.message_id == message_id
      and before.stage is not :received)
  claim if result { @flight is none } else { @flight == old @flight }
  claim @first_waiting == old @first_waiting and @next_number == old @next_number

  flight = @flight else return false
  if flight.message_id != message_id or flight.stage is :received { return false }
  @flight = none
  true
}

spec fn awaited(flight: Flight) -> Response? {
  match flight.qos {
    :at_most_once => none
    :at_least_once => if flight.stage is :published { :puback } else { none }
    :exactly_once => match flight.stage {
      :unsent => none
      :published => :pubrec
      :received => :pubcomp
    }
  }
}
