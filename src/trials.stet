// Plays a book again as holes are taped over, to judge what that does for a short row.
import ./chests { Demand, Reading }
import ./cranks { Crank }
import ./organs { Organ }
import ./wind { Air, Reservoir }

// A note that last sounded more turns of the crank ago than this isn't blamed for a shortage. That
// keeps the tape near the sag that it mends, and the time in proportion to the book's length.
pub const turns_to_blame = 2

// The air as the book plays, with the tape so far. Each row's demand is kept, so that playing it
// again takes no longer on a large organ than on a small one.
pub type Trial {
  crank: Crank,
  demands: List<Demand>,
  reservoir_at: List<Reservoir>,  // As each row arrives.
}

// `readings` are from playing the book before any of this trial's tape.
pub fn Trial.new(organ: Organ, crank: Crank, readings: [Reading]) -> Trial {
  Trial {
    crank,
    demands: readings.map(reading => reading.demand),
    reservoir_at: List.filled(readings.size + 1, Reservoir.primed(organ.bellows.reservoir)),
  }
}

// Has a row ask for less air in each tick, from when it's next played.
pub fn Trial.save_air(edit self, row: Size, air: Air) { @demands[row].steady -= air }

// Undoes `save_air`.
pub fn Trial.spend_air(edit self, row: Size, air: Air) { @demands[row].steady += air }

// Plays from row `first` through row `last`. If that one runs short, this returns all the air that
// had been spilled by then.
pub fn Trial.play(edit self, first: Size, last: Size) -> Air? {
  var reservoir = @reservoir_at[first], row = first
  loop {
    ebb = chests.blow_row(edit reservoir, @crank, row, @demands[row], _ => {})
    @reservoir_at[row + 1] = reservoir
    if row == last { return ebb.spilled_when_short }
    row += 1
  }
}

// Whether air that was saved in row `sounded` would help row `short`, which ran short when
// `spilled` had been spilled in all.
pub fn Trial.would_help(self, sounded: Size, short: Size, spilled: Air) -> Bool {
  after = @reservoir_at[sounded + 1]
  sounded == short or (after.stored < after.capacity() and after.spilled == spilled)
}
