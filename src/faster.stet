// Finds how much faster the crank would have to turn for a book to have enough air.
import ./chests { Reading }
import ./cranks { Crank, Speed }
import ./organs { Organ }
import ./wind { Reservoir }

// Returns the slowest speed above `given` at which no row runs short. `readings` are from playing
// the book at any speed, since what a row asks for is the same at all of them.
pub fn slowest_enough(organ: Organ, given: Speed, readings: [Reading]) -> Speed? {
  // Each is tried in turn, since rows last whole ticks, and so a faster crank can leave less air.
  for speed in given + 1..cranks.max_speed + 1 {
    if has_enough_air(organ, Crank.of(organ, speed), readings) { return speed }
  }

  none
}

fn has_enough_air(organ: Organ, crank: Crank, readings: [Reading]) -> Bool {
  var reservoir = Reservoir.primed(organ.bellows.reservoir)
  for row, reading in readings {
    ebb = chests.blow_row(edit reservoir, crank, row, reading.demand, _ => {})
    if ebb.pressure < wind.enough_pressure { return false }
  }

  true
}
