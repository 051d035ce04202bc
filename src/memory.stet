// How the gateway comes to refuse before its memory is full. Each turn is given a budget, and
// whatever adds a lasting row has to spend some of it first.
import server/config

// How many more bytes a turn's packets may add. What delivery needs isn't counted, since that frees
// more than it takes.
pub type Budget { pub readonly spare_bytes: Size }

pub fn Budget.new(spare_bytes: Size) -> Budget { Budget { spare_bytes } }

pub fn Budget.can_spend(self, bytes: Int) -> Bool { bytes <= @spare_bytes }

// Returns false, and spends nothing, if there isn't that much.
pub fn Budget.spend(edit self, bytes: Int) -> Bool {
  if not @can_spend(bytes) { return false }
  @spare_bytes -= bytes
  true
}

// What a row takes besides its data: its key, its other fields and its place in the table. A
// million held messages with 767 bytes of data each were measured at about 900 MB.
const row_overhead = 128

// A row's data may be in an index too, and there are more copies of it while it's being saved. This
// errs on the high side, since too much only makes a refusal come a little sooner, while too little
// could fail the whole turn. The next turn measures what was really used.
const copies_per_row = 4

// Roughly the most memory that a new row takes.
pub fn row_cost(data_bytes: Int) -> Int { copies_per_row * (data_bytes + row_overhead) }

// The budget is measured in powers of two, from 1 KB up to 512 MB. Less than 1 KB is too little to
// matter. Nor is there any need to look past 1 GB in all, since a turn can't spend that much: a
// whole batch of the largest PUBLISH, held for every client, costs about 115 MB.
const lowest_bit = 10
const highest_bit = 29

// How much may be added before 70% of the memory limit is in use. The store stops at about 75%.
// The runtime only says whether an amount would fit, so this is a binary search for the largest.
pub fn measure_budget() -> Budget {
  var bytes = 0
  for bit in reverse lowest_bit..=highest_bit {
    if config.has_memory_for_growth(bytes + (1 << bit)) { bytes += 1 << bit }
  }

  Budget(bytes)
}
