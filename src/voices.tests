import ./organ_file

// The vector loops have no overflow checks, so this compares them with exact arithmetic.
test "a pipe's tick matches a plain version" (
  tone: Tone,
  phase: u32,
  step: u32,
  from: Level,
  to: Level,
) {
  cycle = waves.cycle(tone, pitches.middle_c)
  var mix = [7; samples_per_tick]
  add_pipe(edit mix, cycle, phase, step, from, to)
  for i, mixed in mix {
    place = (Int(phase) + i * Int(step)) % (1 << 32) * cycle.size / (1 << 32)
    level = from + ((to - from) * i).floor_div(samples_per_tick)
    expect mixed == 7 + Int(cycle[place]) * level
  }
}

test "less pressure never makes a pipe sharper" (step: u32, one: Pressure, other: Pressure) {
  expect sagged(step, min(one, other)) <= sagged(step, max(one, other))
  expect sagged(step, wind.full_pressure) == step
}

test "a new pipe takes the phase of its tuning or else 0, whatever the scratch held" (junk: u32) {
  organ = organ_file.parse("""
    reader tracks=3 rows_per_turn=1
    bellows pump=1 reservoir=1
    pipes tone=flute track=1 air=1 notes=A4,A4,E5
    """)
  var pipes = [0, 1, 2].map(track => PipeVoice.new(organ, 0, track)), scratch = [junk; tuning_count]
  pipes[0].phase = 7
  join_waves(edit pipes, 1, edit scratch)
  expect pipes.map(pipe => pipe.phase) == [7, 7, 0]
}

type Count = Int where 1 <= it <= bits.width

// Plays an A4 on each pipe of `sets` sets of `width`, and strikes as many drums. The valves open at
// full pressure, and then there's one more tick.
fn unison(sets: Count, width: Count, last_pressure: Pressure) -> List<Int> {
  notes = List.filled(width, "A4").join(",")
  var organ = organ_file.parse("""
    reader tracks={width} rows_per_turn=1
    bellows pump=1 reservoir=1
    drum sound=snare track=1 air=1 volume=10
    pipes tone=violin track=1 air=1 notes={notes}
    """)
  organ.ranks = List.filled(sets, organ.ranks[0])
  organ.drums = List.filled(sets * width, organ.drums[0])

  var chest = Chest.new(organ), voices = Voices.new(), scratch = new_scratch(), loudest = 0
  chest.read(organ, Bits.of(List.filled_by(width, track => track)))
  voices.follow(organ, chest, edit scratch)
  for _ in 0..valve_travel { loudest = max(loudest, voices.advance(wind.full_pressure)) }
  _ = voices.advance(last_pressure)
  voices.mix(Gain.for_loudest(loudest)).map(mixed => Int(to_sample(mixed)))
}

test "any number of parts in unison sound just as one does" (
  sets: Count,
  width: Count,
  pressure: Pressure,
) {
  one = unison(1, 1, pressure)

  // Rounding may cost a step in the voices together, and another in the sample.
  for i, sample in unison(sets, width, pressure) { expect (sample - one[i]).abs() <= 2 }
}
