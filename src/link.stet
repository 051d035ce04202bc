// One client's timers. A time here is how long the gateway has been running, so setting the
// machine's clock changes nothing.

pub const retry_interval = 5s
pub const quick_tries = 5
pub const slow_retry_interval = 60s

pub type Link {
  // This is set while the gateway is waiting for a response.
  pub readonly retry_at: Duration? = none,
  tries: Size = 0,
}

pub fn Link.new() -> Link { Link {} }

pub fn Link.await_response(edit self, now: Duration) {
  @tries += 1
  @retry_at = now + if @tries <= quick_tries { retry_interval } else { slow_retry_interval }
}

pub fn Link.stop_waiting(edit self) {
  @retry_at = none
  @tries = 0
}
