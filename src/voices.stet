// The pipes and drums that are sounding, stepped a tick at a time beside the chest.
import ./bits { Bit, Bits }
import ./chests { Chest }
import ./organs { DrumSound, Organ, Rank, Tone, Volume }
import ./pitches { Pitch }
import ./waves { samples_per_tick }
import ./wind { Pressure }

// A valve takes this many ticks to open or to close, which keeps the notes from clicking.
const valve_travel = 16

// A drum is over quickly, so it needs a higher peak than a pipe to seem as loud.
const drum_weight = 3

// Levels are scaled so that, at the loudest tick, they add up to 1 << level_bits.
const level_bits = 15
type Level = Int where 0 <= it <= 1 << level_bits

// A tick's samples, each with level_bits more bits than the file has.
pub type Mix = [i32; samples_per_tick]

type PipeVoice {
  rank: Bit,
  track: Bit,
  tone: Tone,
  pitch: Pitch,
  volume: Volume,
  tuned_step: Int,  // What's added to the phase for each sample, at full pressure.
  phase: u32 = 0,   // A whole cycle is 2^32, so this is meant to wrap.
  is_open: Bool = true,
  opening: Int = 0,  // From 0 to valve_travel.
  last_loudness: Size = 0,
  loudness: Size = 0,
}

// A stroke is as loud as the pressure at its first tick made it.
type DrumVoice { sound: DrumSound, volume: Volume, age: Int = -1, loudness: Size = 0 }

pub type Voices { pipes: List<PipeVoice>, drums: List<DrumVoice>, pressure: Pressure }

pub fn Voices.new() -> Voices {
  Voices { pipes: [], drums: [], pressure: wind.full_pressure }
}

// Opens and closes the valves, and strikes the drums, for the row that the chest has just read.
pub fn Voices.follow(edit self, organ: Organ, chest: Chest) {
  @pipes.retain(pipe => pipe.opening > 0)
  var has_voice = [Bits.empty(); bits.width]
  for edit pipe in @pipes {
    pipe.is_open = chest.ranks_on.has(pipe.rank) and chest.holes.has(pipe.track)
    has_voice[pipe.rank].add(pipe.track)
  }

  for k in chest.ranks_on.members() {
    rank = organ.ranks[k]
    opened = chest.holes.intersection(rank.keys).difference(has_voice[k])
    for track in opened.members() { @pipes.push(pipe_voice(rank, k, track)) }
  }

  @drums.retain(drum => drum.age < waves.stroke_ticks)
  for drum in organ.drums {
    if chest.new_holes.has(drum.track) {
      @drums.push(DrumVoice { sound: drum.sound, volume: drum.volume })
    }
  }
}

pub fn Voices.close_valves(edit self) {
  for edit pipe in @pipes { pipe.is_open = false }
}

fn pipe_voice(rank: Rank, k: Bit, track: Bit) -> PipeVoice {
  pitch = rank.pipe(track).pitch

  // A cent is 578 millionths, which is true to within a cent for up to 50 of them.
  microhertz = pitches.millihertz(pitch) * (1_000_000 + 578 * rank.cents) / 1000
  tuned_step = microhertz * (1 << 26) / (waves.sample_rate * 1_000_000 / 64)
  PipeVoice { rank: k, track, tone: rank.tone, pitch, volume: rank.volume, tuned_step }
}

// A pipe loses an eighth of its frequency between full pressure and none.
fn sagged(tuned_step: Int, pressure: Pressure) -> u32 {
  u32(tuned_step * (7 * wind.full_pressure + pressure) / (8 * wind.full_pressure))
}

// Moves on to the next tick, and returns a limit on how loud its voices are together.
pub fn Voices.advance(edit self, pressure: Pressure) -> Size {
  @pressure = pressure
  var total = 0
  for edit pipe in @pipes {
    pipe.opening = (pipe.opening + if pipe.is_open { 1 } else { -1 }).clamp(0, valve_travel)
    pipe.last_loudness = pipe.loudness
    pipe.loudness = pipe.volume * pressure * pipe.opening
    total += max(pipe.last_loudness, pipe.loudness)
  }

  for edit drum in @drums {
    drum.age += 1
    if drum.age == 0 {
      drum.loudness = drum_weight * drum.volume * pressure * valve_travel
    }

    if drum.age == waves.stroke_ticks { drum.loudness = 0 }
    total += drum.loudness
  }

  total
}

// Turns a loudness into a level, by a multiplication where a division would be slow.
pub type Gain { factor: Size }

const gain_bits = 32

// `loudest` is the most that `advance` will return.
pub fn Gain.for_loudest(loudest: Size) -> Gain {
  Gain { factor: (1 << (level_bits + gain_bits)) / max(loudest, 1) }
}

fn Gain.level(self, loudness: Size) -> Level { (loudness * @factor) >> gain_bits }

// Returns the samples of the tick that `advance` moved to.
pub simd fn Voices.mix(edit self, gain: Gain) -> Mix {
  var mix = [i32(0); samples_per_tick], total = 0
  for edit pipe in @pipes {
    if pipe.last_loudness == 0 and pipe.loudness == 0 { continue }
    from = gain.level(pipe.last_loudness)
    to = gain.level(pipe.loudness)
    total += max(from, to)

    step = sagged(pipe.tuned_step, @pressure)
    add_pipe(edit mix, waves.cycle(pipe.tone, pipe.pitch), pipe.phase, step, from, to)
    pipe.phase = pipe.phase +% step *% samples_per_tick
  }

  for drum in @drums {
    if drum.loudness == 0 { continue }
    level = gain.level(drum.loudness)
    total += level

    start = drum.age * samples_per_tick
    samples = waves.stroke(drum.sound)[start..start + samples_per_tick]
    for i in 0..samples_per_tick { mix[i] = mix[i] +% i32(samples[i]) * i32(level) }
  }

  // This keeps every sum within 2^30. It stands in for an overflow check on each sample, which
  // would stop the loops from running as vectors.
  if total > 1 << level_bits { panic("the gain was set for a quieter tick than this") }
  mix
}

// Adds a tick of a pipe's tone, while its level slides from one value to the next.
inline fn add_pipe(edit mix: Mix, cycle: [i16], phase: u32, step: u32, from: Level, to: Level) {
  require cycle.size == 1 << waves.cycle_bits

  var tone = [i16(0); samples_per_tick], at = phase
  for i in 0..samples_per_tick {
    tone[i] = cycle[at >> (32 - waves.cycle_bits)]
    at = at +% step
  }

  for i in 0..samples_per_tick {
    level = (u32(from) * u32(samples_per_tick - i) + u32(to) * u32(i)) / samples_per_tick
    mix[i] = mix[i] +% i32(tone[i]) * i32(level)
  }
}

pub fn to_sample(mixed: i32) -> i16 { i16(mixed >> level_bits) }
