// The crank, which both draws the book through the reader and works the feeders.
//
// Both are worked out from the time since the start, so rounding never adds up to a drift.
import ./organs { Organ, RowsPerTurn }
import ./wind { Air, Milliliters }

// Turns a minute. At the most, and with the finest book, a row still lasts a whole tick.
pub const max_speed = 300
pub type Speed = Int where 1 <= it <= max_speed

const ticks_per_minute = 60 * wind.ticks_per_second

// An angle is in steps of 1/60,000 of a turn, so the crank moves by its speed in each tick. There
// are two feeders, and each makes its stroke in half a turn.
const stroke_angle = ticks_per_minute / 2

pub data Crank { speed: Speed, rows_per_turn: RowsPerTurn, pump: Milliliters }

pub fn Crank.of(organ: Organ, speed: Speed) -> Crank {
  Crank { speed, rows_per_turn: organ.reader.rows_per_turn, pump: organ.bellows.pump }
}

// These say the same as the code below, but for any row or tick, however late.
pub spec fn Crank.first_tick(self, row: Int) -> Int {
  (row * 60_000).ceil_div(@speed * @rows_per_turn)
}

pub spec fn Crank.ticks_in(self, row: Int) -> Int {
  claim result >= 1

  @first_tick(row + 1) - @first_tick(row)
}

pub spec fn Crank.air_before(self, tick: Int) -> Int {
  opaque

  (strokes, x) = (tick * @speed / 30_000, tick * @speed % 30_000)
  strokes * (500 * @pump) + (500 * @pump) * (x * x * (90_000 - 2 * x) / 27_000_000) / 1_000_000
}

pub spec fn Crank.air_in(self, row: Int) -> Int {
  @air_before(@first_tick(row + 1)) - @air_before(@first_tick(row))
}

// The reservoir refuses a supply that's below zero, and the tests show that there never is one.
pub spec fn Crank.supply(self, tick: Int) -> Int {
  max(@air_before(tick + 1) - @air_before(tick), 0)
}

// Returns the tick at which a row reaches the reader.
pub fn Crank.row_start(self, row: Size) -> Size {
  claim result == @first_tick(row)

  (row * ticks_per_minute).ceil_div(@speed * @rows_per_turn)
}

// Returns all the air that the feeders have delivered before a tick.
pub fn Crank.pumped_before(self, tick: Size) -> Air {
  claim result == @air_before(tick)

  angle = tick * @speed
  stroke_air = @pump * wind.units_per_milliliter / 2
  (angle / stroke_angle) * stroke_air + stroke_air * stroke_done(angle % stroke_angle) / million
}

const million = 1_000_000

// Returns the millionths of its air that a feeder has delivered. The curve is 3x² - 2x³, which
// starts and ends at rest as a crank's rod does, so the wind comes in puffs.
fn stroke_done(angle: Int) -> Int {
  require 0 <= angle < stroke_angle

  angle * angle * (3 * stroke_angle - 2 * angle) / (stroke_angle.pow(3) / million)
}

test "rows and air, worked by hand" {
  crank = Crank { speed: 60, rows_per_turn: 12, pump: 2000 }
  expect [0, 1, 2, 3, 12].map(row => crank.row_start(row)) == [0, 84, 167, 250, 1000]
  expect [0, 125, 250, 500, 1000].map(tick => crank.pumped_before(tick))
    == [0, 156_250, 500_000, 1_000_000, 2_000_000]
}

test "a minute has just the rows and the air of its turns" (crank: Crank) {
  expect crank.row_start(crank.speed * crank.rows_per_turn) == 60_000
  expect crank.pumped_before(60_000) == crank.speed * crank.pump * 1000
}

test "no row is skipped, and the feeders never suck" (crank: Crank, at: u32) {
  expect crank.row_start(Int(at) + 1) > crank.row_start(at)
  expect crank.pumped_before(Int(at) + 1) >= crank.pumped_before(at)
}
