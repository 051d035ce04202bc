// Whether a client is listening, and its timers. A time here is how long the gateway has been
// running, so setting the machine's clock changes nothing.

pub const retry_interval = 5s
pub const quick_tries = 5
pub const slow_retry_interval = 60s

// What a client last said that it would do.
pub type Presence = active(keep_alive_seconds: u16) | asleep(seconds: u16) | away

pub type Link {
  // This is true from a wake-up ping until its PINGRESP, which sends the client back to sleep.
  pub readonly is_awake: Bool = false,
  // This is set while the gateway is waiting for a response.
  pub readonly retry_at: Duration? = none,
  tries: Size = 0,
}

pub fn Link.new() -> Link { Link {} }

pub fn Link.is_listening(self, presence: Presence) -> Bool {
  match presence {
    :active(_) => true
    :asleep(_) => @is_awake
    :away => false
  }
}

// A client that pings again hasn't had what was in flight, so that's sent again at once.
pub fn Link.wake(edit self) {
  @stop_waiting()
  @is_awake = true
}

pub fn Link.end_wake(edit self) {
  @stop_waiting()
  @is_awake = false
}

pub fn Link.has_dozed_off(self) -> Bool { @is_awake and @tries >= quick_tries }

pub fn Link.await_response(edit self, now: Duration) {
  @tries += 1
  @retry_at = now + if @tries <= quick_tries { retry_interval } else { slow_retry_interval }
}

pub fn Link.stop_waiting(edit self) {
  @retry_at = none
  @tries = 0
}
