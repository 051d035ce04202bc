// The record by which a late copy of a PUBLISH, a SUBSCRIBE or an UNSUBSCRIBE is known. Each row is
// saved, and kept for 30 s. Its timer isn't saved, so those 30 s start again after a restart.
//
// The rows are timed in two ways, which can't be merged without changing a rule and the saved data:
// - A release's 30 s count from its PUBREL or its session's end. That time is known at once, so
//   each row has a timer of its own, and is saved with no stamp.
// - A refusal's or a request's 30 s count from its answer, which is only sent once the turn is on
//   disk. So its row is saved with a stamp, and one timer is then started for all of that turn's.
//   The stamps also say which of two requests came first.
import server/store
import ./inbox { Receipt }
import ./link { max_delay }
import ./memory { Budget, row_cost }
import ./packet { Qos }
import ./state { ClientId, Mark, State }
import ./topic { Filter }

pub data Expiry { at: Duration }

// ## Released messages

// A QoS 2 PUBLISH and its copies all have the same publisher, message id and digest.
pub type PublishKey = (ClientId, u16, [u8; 32])

pub fn publish_key(client: ClientId, receipt: Receipt) -> PublishKey {
  (client, receipt.message_id, receipt.digest)
}

pub data ExpiryIndexes { due: store.Index<Int> }

pub ExpiryIndexes is store.Indexes<PublishKey, Expiry> {
  fn add_keys(edit self, _key: PublishKey, expiry: Expiry) { @due.add(expiry.at.micros()) }
}

// A restart gives each release a timer in one change, which may only be so large. No new QoS 2
// message is accepted while there are this many, so only those in the inboxes can follow.
pub const max_released = 100_000

pub fn has_room_for_release(state: State) -> Bool { state.released.size() < max_released }

pub fn remember_release(edit state: State, now: Duration, key: PublishKey) {
  state.released.put(key, Mark {})
  state.release_timers.put(key, Expiry { at: now + max_delay })
}

pub fn was_released(state: State, key: PublishKey) -> Bool { state.released.has(key) }

// ## Stamped rows

// When a row was written, as a place in the order of all the stamped rows.
pub data Stamp { number: Int }

pub data StampIndexes<K: store.SavedKey> { number: store.Index<Int> }

pub StampIndexes<K> is store.Indexes<K, Stamp> {
  fn add_keys(edit self, _key: K, stamp: Stamp) { @number.add(stamp.number) }
}

fn stamp(edit state: State) -> Stamp {
  state.next_stamp += 1
  Stamp { number: state.next_stamp - 1 }
}

// A table may have this many rows even when memory is full, so that clients can be told so.
const rows_in_reserve = 2_000

// Whether a table with this many rows can have one more. If not, the packet mustn't be answered,
// since its copy wouldn't be known.
fn find_room(edit budget: Budget, rows: Int, data_bytes: Int) -> Bool {
  budget.spend(row_cost(data_bytes)) or rows < rows_in_reserve
}

// ## Refused messages

// Returns false if there's no room to remember it.
pub fn remember_refusal(edit state: State, edit budget: Budget, key: PublishKey) -> Bool {
  (_, _, digest) = key
  if not find_room(edit budget, state.refused.size(), digest.size) { return false }
  newest = stamp(edit state)
  state.refused.put(key, newest)
  true
}

pub fn was_refused(state: State, key: PublishKey) -> Bool { state.refused.has(key) }

// ## Subscription requests

pub type Action = subscribe(Qos) | unsubscribe

// A SUBSCRIBE or an UNSUBSCRIBE. Its copies are equal to it, whether or not its filter came as a
// short name.
pub data Request { client: ClientId, filter: Filter, message_id: u16, action: Action }

// A request as it's saved. A table's key can't hold a variant, so its action is spelled as text.
pub type RequestKey = (ClientId, Filter, u16, Text)

pub fn Request.key(self) -> RequestKey { (@client, @filter, @message_id, saved_spelling(@action)) }

// Earlier gateways saved these spellings, and their rows have to be found after an upgrade.
table saved_spelling(action: Action) -> Str {
  :subscribe(:at_most_once)  => "at_most_once"
  :subscribe(:at_least_once) => "at_least_once"
  :subscribe(:exactly_once)  => "exactly_once"
  :unsubscribe               => ""
}

// Call this before acting on a request. Returns false if there's no room to remember it.
pub fn find_room_for_request(state: State, edit budget: Budget, request: Request) -> Bool {
  // It may add two rows, one in `requests` and one in `settled`, and its filter is in both keys.
  find_room(edit budget, state.requests.size(), 2 * request.filter.size)
}

// A request that's refused counts too, since there may be room for its copy.
pub fn remember_request(edit state: State, request: Request, is_accepted: Bool) {
  newest = stamp(edit state)
  state.requests.put(request.key(), newest)
  if is_accepted { state.settled.put((request.client, request.filter), newest) }
}

// Whether this session has lately made this request, and then had another accepted on its filter.
pub fn was_superseded(state: State, request: Request) -> Bool {
  earlier = state.requests.get(request.key()) else return false
  last = state.settled.get((request.client, request.filter)) else return false
  state.session(request.client).first_stamp <= earlier.number < last.number
}

// ## Forgetting

// Forgetting is a change too, so a turn forgets this many releases and this many stamped rows at
// most. Any more that are due wait for the next.
pub const max_forgotten_per_turn = 10_000

// Starts the 30 s of the stamped rows that have no timer yet.
pub fn start_stamp_timer(edit state: State, now: Duration) {
  if not state.stamp_timers.has(state.next_stamp) {
    state.stamp_timers.insert(state.next_stamp, Expiry { at: now + max_delay })
  }
}

// Starts every row's 30 s again. Forgetting has to be saved, so while the disk is failing, this
// also means that it's only tried every 30 s.
pub fn restart_timers(edit state: State, now: Duration) {
  for key in state.released.all().keys() {
    state.release_timers.put(key, Expiry { at: now + max_delay })
  }

  state.stamp_timers.clear()
  start_stamp_timer(edit state, now)
}

pub fn forget_old(edit state: State, now: Duration) {
  forget_old_releases(edit state, now)
  forget_old_stamps(edit state, now)
}

fn forget_old_releases(edit state: State, now: Duration) {
  claim identical(state, State {
    ..old state,
    released: state.released,
    release_timers: state.release_timers,
  })

  due = state.release_timers.all_by(it => it.due).through(now.micros())
  for key in due.limit(max_forgotten_per_turn).keys() {
    state.released.remove(key)
    state.release_timers.remove(key)
  }
}

fn forget_old_stamps(edit state: State, now: Duration) {
  claim identical(state, State {
    ..old state,
    refused: state.refused,
    requests: state.requests,
    settled: state.settled,
    stamp_timers: state.stamp_timers,
  })

  end = first_to_keep(state, now) else return
  var left = max_forgotten_per_turn
  left -= state.refused.remove_range_by(it => it.number, :before(end), left).size
  left -= state.requests.remove_range_by(it => it.number, :before(end), left).size
  left -= state.settled.remove_range_by(it => it.number, :before(end), left).size
  if left > 0 { _ = state.stamp_timers.remove_range(:before(end + 1)) }
}

// Returns none if no timer is due.
fn first_to_keep(state: State, now: Duration) -> Int? {
  var end: Int? = none
  for timer in state.stamp_timers.all() {
    if timer.value().at > now { break }
    end = timer.key()
  }

  end
}
