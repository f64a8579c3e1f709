// The vector loops have no overflow checks, so this compares them with exact arithmetic.
test "a pipe's tick matches a plain version" (
  tone: Tone,
  phase: u32,
  step: u32,
  from: Level,
  to: Level,
) {
  cycle = waves.cycle(tone, pitches.middle_c)
  var mix = [i32(7); samples_per_tick]
  add_pipe(edit mix, cycle, phase, step, from, to)
  for i, mixed in mix {
    place = (Int(phase) + i * Int(step)) % (1 << 32) * cycle.size / (1 << 32)
    level = from + ((to - from) * i).floor_div(samples_per_tick)
    expect Int(mixed) == 7 + Int(cycle[place]) * level
  }
}

test "less pressure never makes a pipe sharper" (step: u32, one: Pressure, other: Pressure) {
  expect sagged(step, min(one, other)) <= sagged(step, max(one, other))
  expect sagged(step, wind.full_pressure) == step
}
