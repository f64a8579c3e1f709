// The wind chest as it plays: the row in the reader, the latched stops and the reservoir.
//
// A Chest is a small plain value, so a copy of it is a point that a run can be resumed from.
import ./bits { Bit, Bits }
import ./books { Row }
import ./cranks { Crank }
import ./organs { Organ, Rank }
import ./wind { Air, Pressure, Reservoir }

pub type Chest {
  rows_played: Size,
  pub readonly holes: Bits,
  pub readonly new_holes: Bits,  // The holes that begin in this row.
  pub readonly ranks_on: Bits,
  pub readonly reservoir: Reservoir,
}

// The sets of pipes that were on in a row, and the lowest that the pressure and the air fell to.
pub data Reading { ranks_on: Bits, pressure: Pressure, stored: Air }

pub fn Reading.is_short(self) -> Bool { @pressure < wind.enough_pressure }

pub fn Chest.new(organ: Organ) -> Chest {
  Chest {
    rows_played: 0,
    holes: Bits.empty(),
    new_holes: Bits.empty(),
    ranks_on: Bits.empty(),
    reservoir: Reservoir.primed(organ.bellows.reservoir),
  }
}

// Whether a row with these holes takes the sets of pipes that are on from `before` to `after`.
spec fn is_latched(organ: Organ, before: Bits, holes: Bits, after: Bits) -> Bool {
  every k in 0..organ.ranks.size { after.has(k) == is_on(organ.ranks[k], before.has(k), holes) }
}

spec fn is_on(rank: Rank, was_on: Bool, holes: Bits) -> Bool {
  stop = rank.stop else return true
  holes.has(stop.on) or (was_on and not holes.has(stop.cancel))
}

// Brings the next row into the reader, and latches the stops. Follow it with `blow`.
pub fn Chest.read(edit self, organ: Organ, holes: Bits) {
  claim is_latched(organ, old @ranks_on, holes, @ranks_on)

  @new_holes = holes.difference(@holes)
  @holes = holes
  for k, rank in organ.ranks {
    invariant every j in 0..k {
      @ranks_on.has(j) == is_on(organ.ranks[j], (old @ranks_on).has(j), holes)
    }

    invariant every j in k..bits.width { @ranks_on.has(j) == (old @ranks_on).has(j) }

    match rank.stop {
      none => @ranks_on.add(k)
      some(stop) if holes.has(stop.on) => @ranks_on.add(k)
      some(stop) if holes.has(stop.cancel) => @ranks_on.remove(k)
      some(_) => {}
    }
  }
}

// Runs the bellows for as long as the row is in the reader, and passes on each tick's pressure.
pub fn Chest.blow<E>(
  edit self,
  organ: Organ,
  crank: Crank,
  each_tick: fn(Pressure) fails E,
) -> Reading fails E {
  claim @ranks_on == old @ranks_on
  claim if succeeds { result.ranks_on == @ranks_on }

  start = crank.row_start(@rows_played)
  steady = @steady_demand(organ)
  var demand = steady + @drum_demand(organ), pumped = crank.pumped_before(start)
  var lowest = Reading {
    ranks_on: @ranks_on,
    pressure: wind.full_pressure,
    stored: Int.max_value(),
  }

  for tick in start..crank.row_start(@rows_played + 1) {
    pumped_after = crank.pumped_before(tick + 1)
    @reservoir.step(supply: pumped_after - pumped, demand: demand)
    (pumped, demand) = (pumped_after, steady)

    pressure = @reservoir.pressure()
    lowest.pressure = min(lowest.pressure, pressure)
    lowest.stored = min(lowest.stored, @reservoir.stored)
    each_tick(pressure)
  }

  @rows_played += 1
  lowest
}

// Plays a row without making its sound.
pub fn Chest.play(edit self, organ: Organ, crank: Crank, holes: Bits) -> Reading {
  claim is_latched(organ, old @ranks_on, holes, @ranks_on) and result.ranks_on == @ranks_on

  @read(organ, holes)
  @blow(organ, crank, _ => {})
}

fn Chest.steady_demand(self, organ: Organ) -> Air {
  figures = organ.figures.sum(figure => if @holes.has(figure.track) { figure.air } else { 0 })
  figures + pipe_demand(organ, @ranks_on, @holes)
}

fn Chest.drum_demand(self, organ: Organ) -> Air {
  organ.drums.sum(drum => if @new_holes.has(drum.track) { drum.air } else { 0 })
}

// A pipe's valve is open when its set is on and its track has a hole.
pub fn pipe_demand(organ: Organ, ranks_on: Bits, holes: Bits) -> Air {
  var demand = 0
  for k in ranks_on.members() {
    rank = organ.ranks[k]
    for track in holes.intersection(rank.keys).members() { demand += rank.pipe(track).air }
  }

  demand
}

// A reading for each row of a book, and the reservoir as it was at the end.
pub data Performance { readings: List<Reading>, reservoir: Reservoir }

pub fn perform(organ: Organ, crank: Crank, rows: [Row]) -> Performance {
  claim result.readings.size == rows.size

  // A set of pipes comes on at its stop hole, and stays on until its cancel hole arrives.
  claim every i in 0..rows.size {
    is_latched(organ, on_before(result.readings, i), rows[i].holes, result.readings[i].ranks_on)
  }

  claim every i in 0..rows.size {
    every k in 0..organ.ranks.size {
      result.readings[i].ranks_on.has(k) == is_on_after(organ.ranks[k], rows, i + 1)
    }
  }

  var chest = Chest.new(organ), readings = List<Reading>()
  for at, row in rows {
    invariant readings.size == at and chest.ranks_on == on_before(readings, at)

    readings.push(chest.play(organ, crank, row.holes))
  }

  Performance { readings, reservoir: chest.reservoir }
}

spec fn on_before(readings: [Reading], row: Int) -> Bits {
  if row == 0 { Bits.empty() } else { readings[row - 1].ranks_on }
}

// Whether a set of pipes is on once the first `count` rows have been read.
pub spec fn is_on_after(rank: Rank, rows: [Row], count: Int) -> Bool {
  0 < count <= rows.size and is_on(rank, is_on_after(rank, rows, count - 1), rows[count - 1].holes)
}

// Returns each bar's lowest pressure.
pub fn Performance.bar_pressures(self, rows: [Row]) -> List<Pressure> {
  var lowest = List<Pressure>.filled(books.bar_count(rows), wind.full_pressure)
  for i, row in rows {
    lowest[row.bar] = min(lowest[row.bar], @readings[i].pressure)
  }

  lowest
}
