// Tries several breaths at once, since winding back for each of thousands would be slower than the
// tune.
//
// Tape only ever adds air and spills. So if each breath of a batch is still to blame once they're
// all gone, then one at a time would have chosen the same, even if some of them are then refused.
import ./breaths { Breath, Breaths }
import ./tails { Tails }
import ./trials { Shortage, Trial }

// Breaths that the trial now plays without, though they aren't taped yet. They're in the order that
// they were chosen, for the shortage in `row`.
pub type Batch { pub readonly breaths: List<Breath>, row: Size }

// Takes up to `count` breaths that are to blame for a shortage. Returns none if none qualifies.
pub fn take_next(
  edit breaths: Breaths,
  edit trial: Trial,
  tails: Tails,
  shortage: Shortage,
  count: Size,
) -> Batch? {
  var taken = List<Breath>()
  while taken.size < count {
    // One that doesn't qualify now never will.
    breath = breaths.pop() else break
    if tails.is_refused(breath.row, breath.track) { continue }
    if not trial.is_to_blame(breath.row, shortage) { continue }

    breaths.remove(breath)
    trial.save_air(breath.row, breath.air)
    taken.push(breath)
  }

  if taken.is_empty() { none } else { Batch { breaths: taken, row: shortage.row } }
}

// Returns true only if taking the breaths one at a time would have taken them all.
pub fn Batch.is_all_needed(self, edit trial: Trial) -> Bool {
  if @breaths.size == 1 { return true }
  shortage = trial.shortage_in(@row) else return false
  @breaths.all(breath => trial.is_to_blame(breath.row, shortage))
}

// Undoes `take_next`.
pub fn Batch.put_back(self, edit breaths: Breaths, edit trial: Trial) {
  for breath in reverse @breaths {
    breaths.add(breath.row, breath.track)
    trial.spend_air(breath.row, breath.air)
  }
}

// How many breaths to take next, which affects only the speed. It doubles until a batch is too
// large, and then halves down to one, which homes in on the last breath that's needed.
pub type Pace = growing(Size) | narrowing(Size)

pub fn Pace.count(self) -> Size {
  match self {
    :growing(count) | :narrowing(count) => count
  }
}

pub fn Pace.after_putting_back(batch: Batch) -> Pace { :narrowing(batch.breaths.size / 2) }

// `taped` of the batch's breaths were taped, and the rest were refused.
pub fn Pace.after_taping(self, batch: Batch, taped: Size) -> Pace {
  match self {
    :narrowing(_) if batch.breaths.size > 1 => :narrowing(batch.breaths.size / 2)
    :narrowing(_) | :growing(_) => :growing(max(2 * taped, 1))
  }
}
