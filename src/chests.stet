// The wind chest as it plays: the row in the reader, the latched stops and the reservoir.
import ./airflow { Load, level_in_row, lowest_in_row }
import ./bits { Bit, Bits }
import ./books { Row }
import ./cranks { Crank }
import ./organs { Organ, Rank }
import ./wind { Air, Pressure, Reservoir }

pub type Chest {
  rows_played: Size,
  pub readonly holes: Bits,
  pub readonly new_holes: Bits,  // The holes that begin in this row.
  pub readonly ranks_on: Bits,
  pub readonly reservoir: Reservoir,
}

// The sets of pipes that were on in a row, what it asked for, and the lowest that the pressure and
// the air fell to.
pub data Reading { ranks_on: Bits, demand: Demand, pressure: Pressure, stored: Air }

pub fn Reading.is_short(self) -> Bool { @pressure < wind.enough_pressure }

pub fn Chest.new(organ: Organ) -> Chest {
  Chest {
    rows_played: 0,
    holes: Bits.empty(),
    new_holes: Bits.empty(),
    ranks_on: Bits.empty(),
    reservoir: Reservoir.primed(organ.bellows.reservoir),
  }
}

// Whether a row with these holes takes the sets of pipes that are on from `before` to `after`.
spec fn is_latched(organ: Organ, before: Bits, holes: Bits, after: Bits) -> Bool {
  every k in 0..organ.ranks.size { after.has(k) == is_on(organ.ranks[k], before.has(k), holes) }
}

spec fn is_on(rank: Rank, was_on: Bool, holes: Bits) -> Bool {
  stop = rank.stop else return true
  holes.has(stop.on) or (was_on and not holes.has(stop.cancel))
}

// Brings the next row into the reader, and latches the stops. Follow it with `blow`.
pub fn Chest.read(edit self, organ: Organ, holes: Bits) {
  claim is_latched(organ, old @ranks_on, holes, @ranks_on) and @holes == holes

  @new_holes = holes.difference(@holes)
  @holes = holes
  for k, rank in organ.ranks {
    invariant every j in 0..k {
      @ranks_on.has(j) == is_on(organ.ranks[j], (old @ranks_on).has(j), holes)
    }

    invariant every j in k..bits.width { @ranks_on.has(j) == (old @ranks_on).has(j) }

    match rank.stop {
      none => @ranks_on.add(k)
      some(stop) if holes.has(stop.on) => @ranks_on.add(k)
      some(stop) if holes.has(stop.cancel) => @ranks_on.remove(k)
      some(_) => {}
    }
  }
}

// Runs the bellows for as long as the row is in the reader, and passes on each tick's pressure.
pub fn Chest.blow<E>(
  edit self,
  organ: Organ,
  crank: Crank,
  each_tick: fn(Pressure) fails E,
) -> Reading fails E {
  claim @ranks_on == old @ranks_on
  claim if succeeds { result.ranks_on == @ranks_on }
  claim if succeeds { @has_blown(old self, crank, (old self).load(organ), result) }

  demand = @demand(organ)
  ebb = blow_row(edit @reservoir, crank, @rows_played, demand, each_tick)
  @rows_played += 1
  Reading { ranks_on: @ranks_on, demand, pressure: ebb.pressure, stored: ebb.stored }
}

// What a row asks for: `steady` in each of its ticks, and `gulp` as well in its first.
pub data Demand { steady: Air, gulp: Air }

// The lowest that the pressure and the air fell to in a row. If it ran short, this also has all the
// air that had been spilled by the time that it first did.
pub data Ebb { pressure: Pressure, stored: Air, spilled_when_short: Air? = none }

// Steps a reservoir through the ticks of one row.
pub fn blow_row<E>(
  edit reservoir: Reservoir,
  crank: Crank,
  row: Size,
  demand: Demand,
  each_tick: fn(Pressure) fails E,
) -> Ebb fails E {
  spec load = Load { row, steady: demand.steady, gulp: demand.gulp }
  spec capacity = (old reservoir).capacity()
  spec stored = (old reservoir).stored
  claim if succeeds {
    reservoir.capacity() == capacity
      and reservoir.pumped == (old reservoir).pumped + crank.air_in(row)
      and reservoir.stored == level_in_row(capacity, crank, load, stored, crank.ticks_in(row))
      and result.stored == lowest_in_row(capacity, crank, load, stored, crank.ticks_in(row))
      and result.pressure == wind.pressure_at(capacity, result.stored)
  }

  start = crank.row_start(row)
  var asked = demand.steady + demand.gulp, pumped = crank.pumped_before(start)
  var ebb = Ebb { pressure: wind.full_pressure, stored: Int.max_value() }
  for tick in start..crank.row_start(row + 1) {
    invariant reservoir.capacity() == capacity and pumped == crank.air_before(tick)
    invariant reservoir.pumped == (old reservoir).pumped + pumped - crank.air_before(start)
    invariant asked == if tick == start { load.steady + load.gulp } else { load.steady }
    invariant reservoir.stored == level_in_row(capacity, crank, load, stored, tick - start)
    invariant ebb.stored
      == if tick == start {
        Int.max_value()
      } else {
        lowest_in_row(capacity, crank, load, stored, tick - start)
      }

    invariant ebb.pressure == wind.pressure_at(capacity, ebb.stored)

    pumped_after = crank.pumped_before(tick + 1)
    reservoir.step(supply: pumped_after - pumped, demand: asked)
    (pumped, asked) = (pumped_after, demand.steady)

    pressure = reservoir.pressure()
    if pressure < wind.enough_pressure <= ebb.pressure {
      ebb.spilled_when_short = reservoir.spilled
    }

    ebb.pressure = min(ebb.pressure, pressure)
    ebb.stored = min(ebb.stored, reservoir.stored)
    each_tick(pressure)
  }

  ebb
}

// What the row that's in the reader asks for.
spec fn Chest.load(self, organ: Organ) -> Load {
  Load {
    row: @rows_played,
    steady: airflow.figure_air(organ, @holes) + pipe_air(organ, @ranks_on, @holes),
    gulp: organ.drums.sum(drum => if @new_holes.has(drum.track) { drum.air } else { 0 }),
  }
}

// What the open pipes ask for.
spec fn pipe_air(organ: Organ, ranks_on: Bits, holes: Bits) -> Int {
  range_list(0, organ.ranks.size)
    .sum(k => if ranks_on.has(k) { airflow.rank_air(organ.ranks[k], holes) } else { 0 })
}

// Whether this chest and this reading are what `before` comes to, after a row with this load.
spec fn Chest.has_blown(self, before: Chest, crank: Crank, load: Load, reading: Reading) -> Bool {
  (capacity, stored) = (before.reservoir.capacity(), before.reservoir.stored)
  ticks = crank.ticks_in(load.row)
  @rows_played == load.row + 1
    and reading.demand.steady == load.steady
    and reading.demand.gulp == load.gulp
    and @holes == before.holes
    and @reservoir.capacity() == capacity
    and @reservoir.pumped == before.reservoir.pumped + crank.air_in(load.row)
    and @reservoir.stored == level_in_row(capacity, crank, load, stored, ticks)
    and reading.stored == lowest_in_row(capacity, crank, load, stored, ticks)
    and reading.pressure == wind.pressure_at(capacity, reading.stored)
}

fn Chest.demand(self, organ: Organ) -> Demand {
  figures = organ.figures.sum(figure => if @holes.has(figure.track) { figure.air } else { 0 })
  Demand {
    steady: figures + pipe_demand(organ, @ranks_on, @holes),
    gulp: organ.drums.sum(drum => if @new_holes.has(drum.track) { drum.air } else { 0 }),
  }
}

// A pipe's valve is open when its set is on and its track has a hole.
pub fn pipe_demand(organ: Organ, ranks_on: Bits, holes: Bits) -> Air {
  claim result == pipe_air(organ, ranks_on, holes)

  var demand = 0, ranks = ranks_on.members()
  loop {
    invariant demand + pipe_air(organ, ranks.unvisited, holes) == pipe_air(organ, ranks_on, holes)

    spec before = ranks.unvisited
    k = ranks.next() else return demand
    demand += rank_demand(organ.ranks[k], holes)
    proof one_rank_fewer(organ, holes, before, ranks.unvisited, k)
  }
}

proof fn one_rank_fewer(organ: Organ, holes: Bits, ranks_on: Bits, fewer: Bits, gone: Bit) {
  require gone < organ.ranks.size, ranks_on.has(gone)
  require every k in 0..bits.width { fewer.has(k) == (ranks_on.has(k) and k != gone) }
  claim pipe_air(organ, ranks_on, holes)
    == pipe_air(organ, fewer, holes) + airflow.rank_air(organ.ranks[gone], holes)

  sum_differs_at(
    range_list(0, organ.ranks.size),
    gone,
    k => if ranks_on.has(k) { airflow.rank_air(organ.ranks[k], holes) } else { 0 },
    k => if fewer.has(k) { airflow.rank_air(organ.ranks[k], holes) } else { 0 },
  )
}

fn rank_demand(rank: Rank, holes: Bits) -> Air {
  claim result == airflow.rank_air(rank, holes)

  var demand = 0, tracks = holes.intersection(rank.keys).members()
  loop {
    invariant every left in 0..bits.width {
      if tracks.unvisited.has(left) { rank.is_keyed(holes, left) }
    }

    invariant demand + airflow.rank_air(rank, tracks.unvisited) == airflow.rank_air(rank, holes)

    spec before = tracks.unvisited
    track = tracks.next() else return demand
    proof airflow.one_hole_fewer(rank, before, tracks.unvisited, track)
    demand += rank.pipe(track).air
  }
}

// A reading for each row of a book, and the reservoir as it was at the end.
pub data Performance { readings: List<Reading>, reservoir: Reservoir }

pub fn perform(organ: Organ, crank: Crank, rows: [Row]) -> Performance {
  claim result.readings.size == rows.size

  // A set of pipes comes on at its stop hole, and stays on until its cancel hole arrives.
  claim every i in 0..rows.size {
    every k in 0..organ.ranks.size {
      result.readings[i].ranks_on.has(k) == is_on_after(organ.ranks[k], rows, i + 1)
    }
  }

  // Each reading has the least air, and so the lowest pressure, of any tick in its row.
  claim every i in 0..rows.size { is_reading_of(organ, crank, rows, i, result.readings[i]) }

  // The account of air is this book's: all that the feeders gave as it played, and what was left.
  claim result.reservoir.pumped
    == airflow.capacity_of(organ) + crank.air_before(crank.first_tick(rows.size))
  claim result.reservoir.stored == airflow.level_after_rows(organ, crank, rows, rows.size)

  var chest = Chest.new(organ), readings = List<Reading>()
  for at, row in rows {
    invariant readings.size == at
    invariant every k, rank in organ.ranks { chest.ranks_on.has(k) == is_on_after(rank, rows, at) }
    invariant chest.rows_played == at
      and chest.holes == if at == 0 { Bits.empty() } else { rows[at - 1].holes }

    // The prover can find some of these by itself. Together they say what's true after `at` rows.
    invariant chest.reservoir.capacity() == airflow.capacity_of(organ)
    invariant chest.reservoir.stored == airflow.level_after_rows(organ, crank, rows, at)
    invariant chest.reservoir.pumped
      == airflow.capacity_of(organ) + crank.air_before(crank.first_tick(at))
    invariant every i in 0..at { is_reading_of(organ, crank, rows, i, readings[i]) }

    chest.read(organ, row.holes)
    prove every k, rank in organ.ranks { chest.ranks_on.has(k) == is_on_after(rank, rows, at + 1) }
    prove chest.load(organ) == airflow.load_of(organ, rows, at)
    readings.push(chest.blow(organ, crank, _ => {}))
  }

  Performance { readings, reservoir: chest.reservoir }
}

pub spec fn is_reading_of(
  organ: Organ,
  crank: Crank,
  rows: [Row],
  row: Int,
  reading: Reading,
) -> Bool {
  0 <= row < rows.size
    and reading.demand.steady == airflow.load_of(organ, rows, row).steady
    and reading.demand.gulp == airflow.load_of(organ, rows, row).gulp
    and reading.stored == airflow.lowest_level(organ, crank, rows, row)
    and reading.pressure == wind.pressure_at(airflow.capacity_of(organ), reading.stored)
}

// Whether these are the readings that a book gives.
pub spec fn are_readings_of(organ: Organ, crank: Crank, rows: [Row], readings: [Reading]) -> Bool {
  opaque

  readings.size == rows.size and every i in 0..rows.size {
    is_reading_of(organ, crank, rows, i, readings[i]) and every k in 0..organ.ranks.size {
      readings[i].ranks_on.has(k) == is_on_after(organ.ranks[k], rows, i + 1)
    }
  }
}

// Whether a set of pipes is on once the first `count` rows have been read.
pub spec fn is_on_after(rank: Rank, rows: [Row], count: Int) -> Bool {
  0 < count <= rows.size and is_on(rank, is_on_after(rank, rows, count - 1), rows[count - 1].holes)
}

// Returns each bar's lowest pressure.
pub fn Performance.bar_pressures(self, rows: [Row]) -> List<Pressure> {
  var lowest = List<Pressure>.filled(books.bar_count(rows), wind.full_pressure)
  for i, row in rows {
    lowest[row.bar] = min(lowest[row.bar], @readings[i].pressure)
  }

  lowest
}
