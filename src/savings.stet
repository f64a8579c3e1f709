// Proves that a suggestion never leaves the organ with less air, in any row.
import ./airflow {
  Load, capacity_of, level_after_rows, level_in_row, load_of, lowest_in_row, lowest_level,
}
import ./books { Row }
import ./chests { Reading }
import ./cranks { Crank }
import ./lemmas
import ./organs { Organ }
import ./rules { tape_is_allowed }
import ./wind { level_after, pressure_at }

pub proof fn tape_never_costs_air(
  organ: Organ,
  crank: Crank,
  book: [Row],
  given_readings: [Reading],
  taped: [Row],
) {
  require tape_is_allowed(organ, book, given_readings, taped)
  claim every row in 0..book.size {
    (before, after) =
      (lowest_level(organ, crank, book, row), lowest_level(organ, crank, taped, row))
    before <= after
      and pressure_at(capacity_of(organ), before) <= pressure_at(capacity_of(organ), after)
  } by {
    rows_leave_more(organ, crank, book, given_readings, taped, row)
    load_is_lighter(organ, book, given_readings, taped, row)
    ticks_leave_more(
      capacity_of(organ),
      crank,
      load_of(organ, book, row),
      load_of(organ, taped, row),
      level_after_rows(organ, crank, book, row),
      level_after_rows(organ, crank, taped, row),
      crank.ticks_in(row),
    )
  }
}

proof fn rows_leave_more(
  organ: Organ,
  crank: Crank,
  book: [Row],
  given_readings: [Reading],
  taped: [Row],
  count: Int,
) {
  require tape_is_allowed(organ, book, given_readings, taped), 0 <= count <= book.size
  claim 0
    <= level_after_rows(organ, crank, book, count)
    <= level_after_rows(organ, crank, taped, count)
  decreases count

  if count > 0 {
    row = count - 1
    rows_leave_more(organ, crank, book, given_readings, taped, row)
    load_is_lighter(organ, book, given_readings, taped, row)
    ticks_leave_more(
      capacity_of(organ),
      crank,
      load_of(organ, book, row),
      load_of(organ, taped, row),
      level_after_rows(organ, crank, book, row),
      level_after_rows(organ, crank, taped, row),
      crank.ticks_in(row),
    )
  }
}

spec fn is_lighter(light: Load, heavy: Load) -> Bool {
  light.row == heavy.row and 0 <= light.steady <= heavy.steady and 0 <= light.gulp <= heavy.gulp
}

// Tape on a drum's track could strike it again, and a taped cancel hole would leave pipes on.
proof fn load_is_lighter(
  organ: Organ,
  book: [Row],
  given_readings: [Reading],
  taped: [Row],
  row: Int,
) {
  require tape_is_allowed(organ, book, given_readings, taped), 0 <= row < book.size
  claim is_lighter(load_of(organ, taped, row), load_of(organ, book, row))

  lemmas.stops_are_kept(organ, book, given_readings, taped)
  prove every rank in organ.ranks {
    airflow.rank_air(rank, taped[row].holes) <= airflow.rank_air(rank, book[row].holes)
  }

  prove airflow.figure_air(organ, taped[row].holes) <= airflow.figure_air(organ, book[row].holes)
}

proof fn ticks_leave_more(
  capacity: Int,
  crank: Crank,
  heavy: Load,
  light: Load,
  less: Int,
  more: Int,
  ticks: Int,
) {
  require capacity >= 0, is_lighter(light, heavy), 0 <= less <= more
  claim 0
    <= level_in_row(capacity, crank, heavy, less, ticks)
    <= level_in_row(capacity, crank, light, more, ticks)
  claim 0
    <= lowest_in_row(capacity, crank, heavy, less, ticks)
    <= lowest_in_row(capacity, crank, light, more, ticks)
  decreases ticks

  if ticks > 0 {
    ticks_leave_more(capacity, crank, heavy, light, less, more, ticks - 1)
    tick_leaves_more(
      capacity,
      crank.supply(crank.first_tick(heavy.row) + ticks - 1),
      if ticks == 1 { heavy.steady + heavy.gulp } else { heavy.steady },
      if ticks == 1 { light.steady + light.gulp } else { light.steady },
      level_in_row(capacity, crank, heavy, less, ticks - 1),
      level_in_row(capacity, crank, light, more, ticks - 1),
    )
  }
}

// More air raises the pressure and so the flow, but never by as much as the air that was added.
proof fn tick_leaves_more(
  capacity: Int,
  supply: Int,
  heavy: Int,
  light: Int,
  less: Int,
  more: Int,
) {
  require capacity >= 0, supply >= 0, 0 <= light <= heavy, 0 <= less <= more
  claim 0
    <= level_after(capacity, less, supply, heavy)
    <= level_after(capacity, more, supply, light)

  half = max(capacity / 2, 1)
  (high, low, middle) = (min(heavy, half), min(light, half), min(more, half))
  if less < half {
    // The extra flow is at most the extra air, since the demand counts for no more than `half`.
    prove low * middle <= high * less + (middle - less) * half
    prove low * middle / half <= high * less / half + (middle - less)
  }
}
