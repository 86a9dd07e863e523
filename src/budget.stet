// How much work a whole run of --fits may take. Finding fits and judging them draw on one budget,
// and the run stops when it's spent. A search never sees it, except as a limit on its positions.
// That's unlike a ration (src/ration.stet), which is for one search, and which has rates of its
// own.
//
// Work goes by what has been met, so it's the same on any machine and any number of cores. The
// rates were fitted to burrs, boxes and trays, so that a unit takes about a nanosecond on four
// cores. What's kept costs more than its time, so that memory doesn't run out first.

// An 18-piece burr uses this up in about ten seconds.
pub const fixed_work = 15_000_000_000

pub table Task   | work: Int {
  try_placement  | 10  // This is for each time that it's looked at, as is the next.
  try_run        | 2
  keep_placement | 500
  scan_cell      | 4   // A cell of the box, at each fork and for each symmetry of a fit
  turn_cell      | 30  // A cell of a piece, for each symmetry that's left at a fork
  keep_cell      | 30  // A cell of the box, for each new fit
  set_up_piece   | 20_000
  set_up_cell    | 100  // A cell of any piece, for each piece
  visit_position | 1000
}

// It may start with `no_limit`, which would last for centuries.
pub type Budget { left: Int }

pub fn Budget.new(work: Int) -> Budget { Budget { left: work } }

pub fn Budget.is_spent(self) -> Bool { @left <= 0 }

// Returns how many times the work that's left would cover the task.
pub fn Budget.covers(self, task: Task) -> Int { @left / task.work }

pub inline fn Budget.spend(edit self, task: Task, times: Int) { @left -= task.work * times }
