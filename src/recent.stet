// How long the gateway remembers a request, so as to know a late copy of it. Each such row has a
// stamp, and they're forgotten in the order of those. There may be any number of rows, so one timer
// serves for all that a turn stamped, and after a restart, one serves for them all.
import ./link { max_delay }
import ./memory { Budget, row_cost }
import ./state { Expiry, Stamp, State }

// Forgetting is a change too, so any more that are due wait for the next turn.
const max_forgotten_per_turn = 10_000

// A table may have this many rows even when memory is full, so that clients can be told so.
const rows_in_reserve = 2_000

// Whether a table with this many rows can have one more. If not, the request mustn't be answered,
// since its copy wouldn't be known.
pub fn find_room(edit budget: Budget, rows: Int, data_bytes: Int) -> Bool {
  budget.spend(row_cost(data_bytes)) or rows < rows_in_reserve
}

pub fn stamp(edit state: State) -> Stamp {
  state.next_stamp += 1
  Stamp { number: state.next_stamp - 1 }
}

// Starts the 30 s of the rows that have no timer yet.
pub fn start_timer(edit state: State, now: Duration) {
  if not state.stamp_timers.has(state.next_stamp) {
    state.stamp_timers.insert(state.next_stamp, Expiry { at: now + max_delay })
  }
}

// Forgetting has to be saved, so while the disk is failing it's only tried every 30 s.
pub fn restart_timer(edit state: State, now: Duration) {
  state.stamp_timers.clear()
  start_timer(edit state, now)
}

pub fn forget_old(edit state: State, now: Duration) {
  claim identical(state, State {
    ..old state,
    refused: state.refused,
    requests: state.requests,
    settled: state.settled,
    stamp_timers: state.stamp_timers,
  })

  end = first_to_keep(state, now) else return
  var left = max_forgotten_per_turn
  left -= state.refused.remove_range_by(it => it.number, :before(end), left).size
  left -= state.requests.remove_range_by(it => it.number, :before(end), left).size
  left -= state.settled.remove_range_by(it => it.number, :before(end), left).size
  if left > 0 { _ = state.stamp_timers.remove_range(:before(end + 1)) }
}

// Returns none if no timer is due.
fn first_to_keep(state: State, now: Duration) -> Int? {
  var end: Int? = none
  for timer in state.stamp_timers.all() {
    if timer.value().at > now { break }
    end = timer.key()
  }

  end
}
