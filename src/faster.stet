// Finds how much faster the crank would have to turn for a book to have enough air.
import ./airflow
import ./books { Row }
import ./chests { Reading }
import ./cranks { Crank, Speed }
import ./organs { Organ }
import ./rules
import ./wind { Reservoir }

// Returns the slowest speed above the given one at which no row runs short. `readings` are from
// playing the book at the given speed. What a row asks for is the same at any other.
pub fn slowest_enough(organ: Organ, given: Crank, book: [Row], readings: [Reading]) -> Speed? {
  proved require chests.are_readings_of(organ, given, book, readings)
  claim if result is some(speed) {
    speed > given.speed and rules.has_enough_air(organ, Crank.of(organ, speed), book)
  }

  claim every slower in given.speed + 1..301 {
    if result is none or (result is some(speed) and slower < speed) {
      not rules.has_enough_air(organ, Crank.of(organ, slower), book)
    }
  }

  // Each is tried in turn, since rows last whole ticks, and so a faster crank can leave less air.
  for speed in given.speed + 1..cranks.max_speed + 1 {
    if holds_pressure(organ, Crank.of(organ, speed), book, readings) { return speed }
  }

  none
}

fn holds_pressure(organ: Organ, crank: Crank, book: [Row], readings: [Reading]) -> Bool {
  proved require readings.size == book.size and every row in 0..book.size {
    load = airflow.load_of(organ, book, row)
    readings[row].demand.steady == load.steady and readings[row].demand.gulp == load.gulp
  }

  claim result == rules.has_enough_air(organ, crank, book)

  var reservoir = Reservoir.primed(organ.bellows.reservoir)
  for row in 0..book.size {
    invariant reservoir.capacity() == airflow.capacity_of(organ)
    invariant reservoir.stored == airflow.level_after_rows(organ, crank, book, row)

    ebb = chests.blow_row(edit reservoir, crank, row, readings[row].demand, _ => {})
    if ebb.pressure < wind.enough_pressure { return false }
  }

  true
}
