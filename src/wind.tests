test "a liter reservoir, worked by hand" {
  var reservoir = Reservoir.primed(1000)

  reservoir.step(supply: 500, demand: 200)
  expect (reservoir.stored, reservoir.played, reservoir.spilled) == (1_000_000, 200, 300)

  reservoir.step(supply: 0, demand: 500_000)
  expect reservoir.pressure() == full_pressure

  reservoir.step(supply: 0, demand: 250_000)
  expect reservoir.pressure() == 500

  // At half pressure, the valves get half of what they ask for.
  reservoir.step(supply: 7, demand: 1000)
  expect reservoir.stored == 249_507
  expect (reservoir.pumped, reservoir.played, reservoir.spilled) == (1_000_507, 750_700, 300)
}

test "a huge demand takes only what's there" {
  var reservoir = Reservoir.primed(each(1, max_milliliters))
  reservoir.step(supply: 0, demand: Int.max_value())
  expect reservoir.stored == 0 and reservoir.pressure() == 0
  expect reservoir.played == reservoir.capacity()
}

test "the pressure settles where the valves get just what's pumped" {
  var reservoir = Reservoir.primed(1000)
  for _ in 0..10_000 { reservoir.step(supply: 3000, demand: 4000) }
  expect reservoir.pressure() == 750
}

test "asking for less never leaves less air" (size: u8, ticks: List<(u16, u16, u16)>) {
  var greedy = Reservoir.primed(Int(size) + 1), modest = Reservoir.primed(Int(size) + 1)
  for (supply, demand, extra) in ticks {
    greedy.step(supply, Int(demand) + extra)
    modest.step(supply, demand)
    expect modest.stored >= greedy.stored
  }
}
