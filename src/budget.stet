// Limits the work of one edit, since everyone else's edits wait for it.
import ./problem { Problem }

// A step is about the time that it takes to look at one vertex or crease. This many take a few
// seconds.
const steps_per_edit = 20_000_000

pub const steps_per_search = 4
pub const steps_per_row = 50   // for writing a vertex or a crease
pub const steps_per_cell = 10  // for each cell that a crease is indexed by

pub type Budget { pub readonly steps_left: Size }

pub fn Budget.new(steps: Size = steps_per_edit) -> Budget { Budget { steps_left: steps } }

pub fn Budget.spend(edit self, steps: Int) {
  @steps_left = Size.of(@steps_left - steps) else fail Problem.too_large
}
