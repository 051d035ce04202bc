// Whether a client is listening, and its timers. A time here is how long the gateway has been
// running, so setting the machine's clock changes nothing.

const retry_interval = 5s
const quick_tries = 5
const slow_retry_interval = 60s

// How long the session of a client that's lost or disconnected is kept.
const retention = 24h * 7

// How long the network is assumed to be able to delay a datagram.
pub const max_delay = 30s

// How long a client that has been kept waiting has for its next try, once that would be accepted.
const time_to_retry = 12s

// What a client last said that it would do. One that has been lost is away.
pub type Presence = active(keep_alive_seconds: u16) | asleep(seconds: u16) | away

// A client turns its keep-alive off by giving 0, which counts as the longest.
pub fn keep_alive_seconds(given: u16) -> u16 {
  if given == 0 { 0xffff } else { given }
}

// How long a client may be silent before it's lost, or if it's away, forgotten. The extra half
// allows for a node's slow clock and for pings that don't arrive.
fn Presence.patience(self) -> Duration {
  match self {
    :active(given) => Duration.from_ms(Int(keep_alive_seconds(given)) * 1_500)
    :asleep(seconds) => Duration.from_ms(Int(seconds) * 1_500)
    :away => retention
  }
}

pub type Link {
  pub readonly give_up_at: Duration,
  // After a restart, nothing can be sent to a client until it has sent something itself.
  pub is_reachable: Bool = false,
  // This is true from a wake-up ping until its PINGRESP, which sends the client back to sleep.
  pub readonly is_awake: Bool = false,
  // This is set while the gateway is waiting for a response.
  pub readonly retry_at: Duration? = none,
  tries: Size = 0,
  // Until this time, a packet may arrive that the client sent before it began its session, or
  // announced its sleep.
  pub readonly doubt_until: Duration,
  // This is set while a sleeper is being asked whether it has really connected.
  pub readonly asking_until: Duration?,
  // Its CONNECT has been kept waiting, so however short its own time is, it isn't lost before this.
  pub readonly spared_until: Duration = 0s,
  // When its last packet was read. Until there has been one, it's when the gateway started.
  pub silent_since: Duration = 0s,
}

// After a restart, any client may have only just connected, or announced its sleep.
pub fn Link.new(now: Duration, presence: Presence, resumes_asking: Bool) -> Link {
  Link {
    give_up_at: now + presence.patience(),
    doubt_until: now + max_delay,
    asking_until: if resumes_asking { now + max_delay } else { none },
  }
}

pub spec fn Link.differs_only_in_silence(self, other: Link) -> Bool {
  identical(self, Link { ..other, silent_since: @silent_since })
}

pub fn Link.start_doubting(edit self, now: Duration) { @doubt_until = now + max_delay }

pub fn Link.start_asking(edit self, now: Duration) { @asking_until = now + max_delay }

pub fn Link.stop_asking(edit self) { @asking_until = none }

// The timers may be late, so the time can be over before the asking has been stopped.
pub fn Link.is_being_asked(self, now: Duration) -> Bool {
  @asking_until is some(time) and now < time
}

// ## Giving up

// Starts the time that a client may be silent for.
pub fn Link.extend(edit self, now: Duration, presence: Presence) {
  // **Never early.** A sleeper isn't overdue until it has had all of its sleep, and half as much
  // again.
  claim if presence is :asleep(seconds) {
    @give_up_at == max(now + Duration.from_ms(Int(seconds) * 1_500), @spared_until)
  }

  claim if presence is :asleep(seconds) {
    every later: Duration {
      if later < now + Duration.from_seconds(seconds) { not @is_overdue(later) }
    }
  }

  @give_up_at = max(now + presence.patience(), @spared_until)
}

// Call this when a CONNECT gets no answer because it may be a late copy.
pub fn Link.keep_waiting(edit self, now: Duration, presence: Presence) {
  @spared_until = max(now, @doubt_until) + time_to_retry
  @extend(now, presence)
}

// A node isn't overdue while it's being sent its backlog, since its sleep only starts afterward.
pub fn Link.is_overdue(self, now: Duration) -> Bool {
  claim if result { now >= @give_up_at }

  not @is_awake and now >= @give_up_at
}

// Nothing comes due for this client before this time.
pub fn Link.next_timer(self) -> Duration {
  min(@give_up_at, min(@retry_at else forever, @asking_until else forever))
}

// ## Waking and retrying

pub fn Link.is_listening(self, presence: Presence) -> Bool {
  match presence {
    :active(_) => @is_reachable
    :asleep(_) => @is_awake
    :away => false
  }
}

// A client that pings again hasn't had what was in flight, so that's sent again at once.
pub fn Link.wake(edit self) {
  @stop_waiting()
  @is_awake = true
}

pub fn Link.end_wake(edit self) {
  @stop_waiting()
  @is_awake = false
}

pub fn Link.has_dozed_off(self) -> Bool { @is_awake and @tries >= quick_tries }

pub fn Link.is_retry_due(self, now: Duration) -> Bool { @retry_at is some(time) and now >= time }

pub fn Link.await_response(edit self, now: Duration) {
  @tries += 1
  @retry_at = now + if @tries <= quick_tries { retry_interval } else { slow_retry_interval }
}

pub fn Link.stop_waiting(edit self) {
  @retry_at = none
  @tries = 0
}
