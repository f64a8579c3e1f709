// How much air the reservoir has as a book plays, as terms for claims. None of this is compiled.
import ./bits { Bit, Bits }
import ./books { Row }
import ./chests { is_on_after }
import ./cranks { Crank }
import ./organs { Organ, Rank }
import ./wind

// What a row asks for: `steady` in each of its ticks, and `gulp` as well in its first.
pub spec data Load { row: Int, steady: Int, gulp: Int }

pub spec fn rank_air(rank: Rank, holes: Bits) -> Int {
  claim result >= 0

  range_list(0, bits.width).sum(track => track_air(rank, holes, track))
}

spec fn track_air(rank: Rank, holes: Bits, track: Int) -> Int {
  if rank.is_keyed(holes, track) { rank.pipes[track - rank.first_track].air } else { 0 }
}

pub proof fn one_hole_fewer(rank: Rank, holes: Bits, fewer: Bits, gone: Bit) {
  require rank.is_keyed(holes, gone)
  require every track in 0..bits.width { fewer.has(track) == (holes.has(track) and track != gone) }
  claim rank_air(rank, holes) == rank_air(rank, fewer) + rank.pipes[gone - rank.first_track].air

  sum_differs_at(
    range_list(0, bits.width),
    gone,
    track => track_air(rank, holes, track),
    track => track_air(rank, fewer, track),
  )
}

pub spec fn figure_air(organ: Organ, holes: Bits) -> Int {
  claim result >= 0

  organ.figures.sum(figure => if holes.has(figure.track) { figure.air } else { 0 })
}

pub spec fn load_of(organ: Organ, rows: [Row], row: Int) -> Load {
  require 0 <= row < rows.size
  claim result.steady >= 0 and result.gulp >= 0

  holes = rows[row].holes
  pipes = range_list(0, organ.ranks.size).sum(k => if is_on_after(organ.ranks[k], rows, row + 1) {
    rank_air(organ.ranks[k], holes)
  } else {
    0
  })

  gulp = organ.drums.sum(
    drum => if holes.has(drum.track) and not (row > 0 and rows[row - 1].holes.has(drum.track)) {
      drum.air
    } else {
      0
    }
  )
  Load { row, steady: figure_air(organ, holes) + pipes, gulp }
}

// The air that's stored after some of a row's ticks, if there was `stored` as it arrived.
pub spec fn level_in_row(capacity: Int, crank: Crank, load: Load, stored: Int, ticks: Int) -> Int {
  if ticks <= 0 { return stored }
  before = level_in_row(capacity, crank, load, stored, ticks - 1)
  supply = crank.supply(crank.first_tick(load.row) + ticks - 1)
  wind.level_after(
    capacity,
    before,
    supply,
    if ticks == 1 { load.steady + load.gulp } else { load.steady },
  )
}

// The least that's stored after any of those ticks.
pub spec fn lowest_in_row(capacity: Int, crank: Crank, load: Load, stored: Int, ticks: Int) -> Int {
  level = level_in_row(capacity, crank, load, stored, ticks)
  if ticks <= 1 {
    level
  } else {
    min(level, lowest_in_row(capacity, crank, load, stored, ticks - 1))
  }
}

pub spec fn capacity_of(organ: Organ) -> Int { 1000 * organ.bellows.reservoir }

// The air that's stored once the first `count` rows have been played. The reservoir starts full.
pub spec fn level_after_rows(organ: Organ, crank: Crank, rows: [Row], count: Int) -> Int {
  if not (0 < count <= rows.size) { return capacity_of(organ) }
  row = count - 1
  stored = level_after_rows(organ, crank, rows, row)
  level_in_row(capacity_of(organ), crank, load_of(organ, rows, row), stored, crank.ticks_in(row))
}

// The least air that's stored at any time in a row.
pub spec fn lowest_level(organ: Organ, crank: Crank, rows: [Row], row: Int) -> Int {
  require 0 <= row < rows.size

  stored = level_after_rows(organ, crank, rows, row)
  lowest_in_row(capacity_of(organ), crank, load_of(organ, rows, row), stored, crank.ticks_in(row))
}
