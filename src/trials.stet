// Plays a book again as holes are taped over, to find its shortages and what's to blame for them.
import ./chests { Demand, Reading }
import ./cranks { Crank }
import ./organs { Organ }
import ./wind { Air, Reservoir }

// A hole that sounded more turns of the crank ago than this isn't blamed for a shortage. That keeps
// the tape near the sag that it mends, and the time in proportion to the book's length.
const turns_to_blame = 2

// A row that ran short, and all the air that had been spilled by the time that it first did.
pub data Shortage { row: Size, spilled: Air }

// The air as the book plays, with the tape so far. Each row's demand is kept, so that playing it
// again takes no longer on a large organ than on a small one.
pub type Trial {
  crank: Crank,
  demands: List<Demand>,
  reservoir_at: List<Reservoir>,  // As each row arrived, when it was last played.
  next_row: Size = 0,             // The rows before this have been played since they last changed.
  shortage: Shortage? = none,     // In the row that was played last.
}

// `readings` are from playing the book before any of this trial's tape.
pub fn Trial.new(organ: Organ, crank: Crank, readings: [Reading]) -> Trial {
  Trial {
    crank,
    demands: readings.map(reading => reading.demand),
    reservoir_at: List.filled(readings.size + 1, Reservoir.primed(organ.bellows.reservoir)),
  }
}

// Has a row ask for less air in each tick.
pub fn Trial.save_air(edit self, row: Size, air: Air) {
  @demands[row].steady -= air
  @next_row = min(@next_row, row)
}

// Undoes `save_air`.
pub fn Trial.spend_air(edit self, row: Size, air: Air) {
  @demands[row].steady += air
  @next_row = min(@next_row, row)
}

// Plays to the end of a row, from the earliest one that has changed, and returns none if that row
// has enough air. The rows have to be asked about in order.
pub fn Trial.shortage_in(edit self, row: Size) -> Shortage? {
  require row + 1 >= @next_row

  if row >= @next_row {
    @shortage = @play(@next_row, row).map(spilled => Shortage { row, spilled })
    @next_row = row + 1
  }

  @shortage
}

// If row `last` runs short, this returns all the air that had been spilled by then.
fn Trial.play(edit self, first: Size, last: Size) -> Air? {
  var reservoir = @reservoir_at[first], row = first
  loop {
    ebb = chests.blow_row(edit reservoir, @crank, row, @demands[row], _ => {})
    @reservoir_at[row + 1] = reservoir
    if row == last { return ebb.spilled_when_short }
    row += 1
  }
}

// The whole rule for blame, for both kinds of tape. Returns whether air that was taken in row
// `sounded` is to blame for a shortage, going by how the book last played. Once the reservoir has
// filled, saving that air would only spill more.
pub fn Trial.is_to_blame(self, sounded: Size, shortage: Shortage) -> Bool {
  after = @reservoir_at[sounded + 1]
  sounded == shortage.row
    or (shortage.row - sounded <= @reach()
      and after.stored < after.capacity()
      and after.spilled == shortage.spilled)
}

// Returns how many rows after a hole it can still be blamed. There's no use in looking further
// back.
pub fn Trial.reach(self) -> Size { turns_to_blame * @crank.rows_per_turn }
