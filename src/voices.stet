// The pipes and drums that are sounding, stepped a tick at a time beside the chest.
import ./bits { Bit, Bits }
import ./chests { Chest }
import ./organs { Cents, DrumSound, Organ, Rank, Tone, Volume, max_cents }
import ./pitches { Pitch }
import ./waves { samples_per_tick }
import ./wind { Pressure }

// A valve takes this many ticks to open or to close, which keeps the notes from clicking.
const valve_travel = 16

// A drum is over quickly, so it needs a higher peak than a pipe to seem as loud.
const drum_weight = 3

// Levels are scaled so that, at the loudest tick, they add up to 1 << level_bits. Each is rounded
// down, so they need far more bits than a sample has, or thousands of voices would all round to 0.
const level_bits = 30
type Level = Int where 0 <= it <= 1 << level_bits

// A tick's samples, each with level_bits more bits than the file has.
pub type Mix = [Int; samples_per_tick]

// A note and its cents, as one number. Each pitch has a run of them, from its flattest through the
// one that's in tune to its sharpest.
const tunings_per_pitch = 2 * max_cents + 1
const tuning_count = pitches.pitch_limit * tunings_per_pitch
type Tuning = Int where 0 <= it < tuning_count

fn tuning_of(pitch: Pitch, cents: Cents) -> Tuning { pitch * tunings_per_pitch + max_cents + cents }

// Room for `join_waves` to work in, with a phase for each tuning. What it holds beforehand doesn't
// matter. The caller lends it, since making one this large would take longer than a short row does.
pub type Scratch = [u32; tuning_count]

pub fn new_scratch() -> Scratch { [0; tuning_count] }

type PipeVoice {
  rank: Bit,
  track: Bit,
  tone: Tone,
  pitch: Pitch,
  volume: Volume,
  tuning: Tuning,
  tuned_step: Int,  // What's added to the phase for each sample, at full pressure.
  phase: u32,       // A whole cycle is 2^32, so this is meant to wrap.
  is_open: Bool = true,
  opening: Int = 0,  // From 0 to valve_travel.
  last_loudness: Size = 0,
  loudness: Size = 0,
}

// All the drums of one sound that were struck in one row, with their volumes added up. So there are
// only so many voices, however many drums. A stroke is as loud as its first tick's pressure made
// it.
type DrumVoice { sound: DrumSound, volume: Size, age: Int = -1, loudness: Size = 0 }

pub type Voices { pipes: List<PipeVoice>, drums: List<DrumVoice>, pressure: Pressure }
  claim move_together(@pipes)

// Whether the pipes of each tuning have one phase and one step.
spec fn move_together(pipes: [PipeVoice]) -> Bool {
  opaque

  every one in pipes {
    every other in pipes {
      if one.tuning == other.tuning {
        one.phase == other.phase and one.tuned_step == other.tuned_step
      }
    }
  }
}

// Whether a voice has the pitch of the pipe that it names, and the tone and volume of its set.
spec fn PipeVoice.is_from(self, organ: Organ) -> Bool {
  if @rank >= organ.ranks.size { return false }
  rank = organ.ranks[@rank]
  rank.first_track <= @track < rank.first_track + rank.pipes.size
    and @pitch == rank.pipes[@track - rank.first_track].pitch
    and @tuning == tuning_of(@pitch, rank.cents)
    and @tuned_step == step_of(@pitch, rank.cents)
    and is_in_tune(@tuned_step, @pitch, rank.cents)
    and @tone == rank.tone
    and @volume == rank.volume
}

// Whether a step gives a pitch's frequency, detuned by `cents`, to within a ten-thousandth of a
// hertz. Both sides are in billionths of a hertz, times 2^32.
spec fn is_in_tune(step: Int, pitch: Pitch, cents: Int) -> Bool {
  wanted = pitches.millihertz(pitch) * (1_000_000 + 578 * cents) * (1 << 32)
  (step * 32_000 * 1_000_000_000 - wanted).abs() < 100_000 * (1 << 32)
}

// Whether every voice is one of the organ's pipes, and no pipe has two.
pub spec fn Voices.is_from(self, organ: Organ) -> Bool { are_from(@pipes, organ) }

spec fn are_from(pipes: [PipeVoice], organ: Organ) -> Bool {
  (every pipe in pipes { pipe.is_from(organ) }) and every i in 0..pipes.size {
    every j in 0..i {
      pipes[i].rank != pipes[j].rank or pipes[i].track != pipes[j].track
    }
  }
}

// Whether the open valves are just those of the pipes whose set is on and whose track has a hole.
pub spec fn Voices.is_playing(self, organ: Organ, ranks_on: Bits, holes: Bits) -> Bool {
  (every pipe in @pipes {
    pipe.is_open == (ranks_on.has(pipe.rank) and holes.has(pipe.track))
  })
    and every k, rank in organ.ranks {
      every track in 0..bits.width {
        if ranks_on.has(k) and rank.is_keyed(holes, track) { has_voice(@pipes, k, track) }
      }
    }
}

spec fn has_voice(pipes: [PipeVoice], k: Int, track: Int) -> Bool {
  any pipe in pipes { pipe.rank == k and pipe.track == track }
}

// Whether pipes with the same note and tuning are at the same place in their cycles, and go through
// them as fast. Otherwise they could cancel each other.
pub spec fn Voices.are_in_step(self, organ: Organ) -> Bool {
  @is_from(organ) and every one in @pipes {
    every other in @pipes {
      if one.pitch == other.pitch and organ.ranks[one.rank].cents == organ.ranks[other.rank].cents {
        one.phase == other.phase and one.tuned_step == other.tuned_step
      }
    }
  }
}

// Whether the same pipes have voices, and the same ones are open.
pub spec fn Voices.has_valves_of(self, other: Voices) -> Bool {
  @pipes.size == other.pipes.size and every i, pipe in @pipes {
    was = other.pipes[i]
    pipe == PipeVoice {
      ..was,
      phase: pipe.phase,
      opening: pipe.opening,
      last_loudness: pipe.last_loudness,
      loudness: pipe.loudness,
    }
  }
}

pub fn Voices.new() -> Voices {
  Voices { pipes: [], drums: [], pressure: wind.full_pressure }
}

// Opens and closes the valves, and strikes the drums, for the row that the chest has just read.
pub fn Voices.follow(edit self, organ: Organ, chest: Chest, edit scratch: Scratch) {
  proved require @is_from(organ)
  claim @is_from(organ) and @is_playing(organ, chest.ranks_on, chest.holes)

  @drop_finished()
  voiced = @set_valves(chest)
  @start_pipes(organ, chest, voiced, edit scratch)
  @strike_drums(organ, chest.new_holes)
}

// Drops the pipes whose valves have shut, and the drums that have died away.
fn Voices.drop_finished(edit self) {
  @pipes.retain(pipe => pipe.opening > 0)
  @drums.retain(drum => drum.age < waves.stroke_ticks)
}

// For each set, the tracks whose pipes have voices.
type Voiced = [Bits; bits.width]

spec fn are_voiced(pipes: [PipeVoice], voiced: Voiced) -> Bool {
  every k in 0..bits.width {
    every track in 0..bits.width { voiced[k].has(track) == has_voice(pipes, k, track) }
  }
}

spec fn have_valves_set(pipes: [PipeVoice], chest: Chest) -> Bool {
  every pipe in pipes {
    pipe.is_open == (chest.ranks_on.has(pipe.rank) and chest.holes.has(pipe.track))
  }
}

// Opens or closes the valve of each pipe that has a voice, and returns which pipes those are.
fn Voices.set_valves(edit self, chest: Chest) -> Voiced {
  claim @pipes.size == (old @pipes).size and every i, pipe in @pipes {
    pipe == PipeVoice { ..(old @pipes)[i], is_open: pipe.is_open }
  }

  claim have_valves_set(@pipes, chest) and are_voiced(@pipes, result)

  var voiced = [Bits.empty(); bits.width]
  for i, edit pipe in @pipes {
    invariant every k in 0..bits.width {
      every track in 0..bits.width {
        voiced[k].has(track) == has_voice((old @pipes)[..i], k, track)
      }
    }

    pipe.is_open = chest.ranks_on.has(pipe.rank) and chest.holes.has(pipe.track)
    voiced[pipe.rank].add(pipe.track)
  }

  voiced
}

// Gives a voice to each pipe that the row calls for, if it has none.
fn Voices.start_pipes(
  edit self,
  organ: Organ,
  chest: Chest,
  voiced: Voiced,
  edit scratch: Scratch,
) {
  proved require @is_from(organ), have_valves_set(@pipes, chest), are_voiced(@pipes, voiced)
  claim @is_from(organ) and @is_playing(organ, chest.ranks_on, chest.holes)

  first_new = @pipes.size
  for k, rank in organ.ranks {
    // The voices from before are left as they were, and so are still in step.
    invariant first_new <= @pipes.size and every i in 0..first_new { @pipes[i] == (old @pipes)[i] }
    invariant every j in 0..organ.ranks.size {
      every track in 0..bits.width {
        has_voice(@pipes, j, track)
          == (voiced[j].has(track)
            or (j < k and chest.ranks_on.has(j) and organ.ranks[j].is_keyed(chest.holes, track)))
      }
    }

    if chest.ranks_on.has(k) {
      add_voices(edit @pipes, organ, k, chest.holes.intersection(rank.keys).difference(voiced[k]))
    }
  }

  if @pipes.size > first_new { join_waves(edit @pipes, first_new, edit scratch) }
}

// Gives voices to some pipes in one set, which have none yet.
fn add_voices(edit pipes: List<PipeVoice>, organ: Organ, k: Bit, tracks: Bits) {
  proved require are_from(pipes, organ), k < organ.ranks.size
  proved require every track in 0..bits.width {
    if tracks.has(track) {
      organ.ranks[k].keys.has(track) and not has_voice(pipes, k, track)
    }
  }

  claim are_from(pipes, organ)
  claim pipes.size >= (old pipes).size and every i, pipe in pipes {
    if i < (old pipes).size {
      pipe == (old pipes)[i]
    } else {
      pipe.is_open and pipe.rank == k and tracks.has(pipe.track)
    }
  }

  claim every j in 0..bits.width {
    every track in 0..bits.width {
      has_voice(pipes, j, track)
        == (has_voice(old pipes, j, track) or (j == k and tracks.has(track)))
    }
  }

  for track in tracks.members() {
    invariant every left in 0..bits.width {
      if _rest.unvisited.has(left) { tracks.has(left) }
    }

    invariant are_from(pipes, organ)

    invariant every j in 0..bits.width {
      every done in 0..bits.width {
        has_voice(pipes, j, done)
          == (has_voice(old pipes, j, done)
            or (j == k and tracks.has(done) and not _rest.unvisited.has(done)))
      }
    }

    pipes.push(PipeVoice.new(organ, k, track))
  }
}

fn PipeVoice.new(organ: Organ, k: Bit, track: Bit) -> PipeVoice {
  claim result.is_from(organ) and result.rank == k and result.track == track and result.is_open

  rank = organ.ranks[k]
  pitch = rank.pipe(track).pitch
  PipeVoice {
    rank: k,
    track,
    tone: rank.tone,
    pitch,
    volume: rank.volume,
    tuning: tuning_of(pitch, rank.cents),
    tuned_step: step_of(pitch, rank.cents),
    phase: 0,
  }
}

// Each pipe from `first_new` on takes the phase of the earlier ones of its tuning, or else 0.
fn join_waves(edit pipes: [PipeVoice], first_new: Size, edit phases: Scratch) {
  proved require first_new <= pipes.size, move_together(pipes[..first_new])
  claim every i, pipe in pipes {
    pipe == PipeVoice { ..(old pipes)[i], phase: phases[pipe.tuning] }
  }

  for pipe in pipes[first_new..] { phases[pipe.tuning] = 0 }
  for pipe in pipes[..first_new] { phases[pipe.tuning] = pipe.phase }
  for edit pipe in pipes[first_new..] { pipe.phase = phases[pipe.tuning] }
}

fn Voices.strike_drums(edit self, organ: Organ, new_holes: Bits) {
  for sound in DrumSound.all {
    volume = organ.drums.sum(drum => if drum.sound == sound and new_holes.has(drum.track) {
      drum.volume
    } else {
      0
    })

    if volume > 0 { @drums.push(DrumVoice { sound, volume }) }
  }
}

pub fn Voices.close_valves(edit self) {
  for edit pipe in @pipes { pipe.is_open = false }
}

// Returns how much of a cycle goes by in a sample, where the whole cycle is 2^32.
fn step_of(pitch: Pitch, cents: Cents) -> Int {
  // A cent is 578 millionths, which is true to within a cent for up to 50 of them.
  microhertz = pitches.millihertz(pitch) * (1_000_000 + 578 * cents) / 1000

  // A high note's microhertz times 2^32 wouldn't fit in an Int, so the fraction is reduced first.
  // Both of its sides are multiples of this, so nothing is lost.
  common_factor = 64
  microhertz * ((1 << 32) / common_factor) / (waves.sample_rate * 1_000_000 / common_factor)
}

// A pipe loses an eighth of its frequency between full pressure and none.
fn sagged(tuned_step: Int, pressure: Pressure) -> u32 {
  claim if pressure == 1000 { result == tuned_step }

  // Any loss of pressure makes a pipe flat, though never by more than an eighth.
  claim if pressure < 1000 and tuned_step > 0 { tuned_step * 7 / 8 <= result < tuned_step }

  u32(tuned_step * (7 * wind.full_pressure + pressure) / (8 * wind.full_pressure))
}

// Moves on to the next tick, and returns a limit on how loud its voices are together.
pub fn Voices.advance(edit self, pressure: Pressure) -> Size {
  claim @has_valves_of(old self) and @pressure == pressure

  // Each valve moves a step toward open or shut, and a pipe is as loud as its volume, the pressure
  // and its valve make it.
  claim every i, pipe in @pipes {
    was = (old @pipes)[i].opening
    pipe.opening == (if pipe.is_open { was + 1 } else { was - 1 }).clamp(0, valve_travel)
      and pipe.loudness == pipe.volume * pressure * pipe.opening
  }

  @pressure = pressure
  var total = 0
  for edit pipe in @pipes {
    pipe.opening = (pipe.opening + if pipe.is_open { 1 } else { -1 }).clamp(0, valve_travel)
    pipe.last_loudness = pipe.loudness
    pipe.loudness = pipe.volume * pressure * pipe.opening
    total += max(pipe.last_loudness, pipe.loudness)
  }

  for edit drum in @drums {
    drum.age += 1
    if drum.age == 0 {
      drum.loudness = drum_weight * drum.volume * pressure * valve_travel
    }

    if drum.age == waves.stroke_ticks { drum.loudness = 0 }
    total += drum.loudness
  }

  total
}

// Turns a loudness into a level, by a multiplication where a division would be slow.
pub type Gain { factor: Int } where factor >= 0

const gain_bits = 32

// `loudest` is the most that `advance` will return.
pub fn Gain.for_loudest(loudest: Size) -> Gain {
  Gain { factor: (1 << (level_bits + gain_bits)) / max(loudest, 1) }
}

fn Gain.level(self, loudness: Size) -> Level { (loudness * @factor) >> gain_bits }

// Returns the samples of the tick that `advance` moved to.
pub simd fn Voices.mix(edit self, gain: Gain) -> Mix {
  claim @has_valves_of(old self)

  var mix = [0; samples_per_tick], total = 0
  for edit pipe in @pipes {
    // A silent pipe moves on too, so that it stays in step through a loss of all pressure.
    (phase, step) = (pipe.phase, sagged(pipe.tuned_step, @pressure))
    pipe.phase = phase +% step *% samples_per_tick
    if pipe.last_loudness == 0 and pipe.loudness == 0 { continue }

    from = gain.level(pipe.last_loudness)
    to = gain.level(pipe.loudness)
    total += max(from, to)
    add_pipe(edit mix, waves.cycle(pipe.tone, pipe.pitch), phase, step, from, to)
  }

  for drum in @drums {
    if drum.loudness == 0 { continue }
    level = gain.level(drum.loudness)
    total += level

    start = drum.age * samples_per_tick
    samples = waves.stroke(drum.sound)[start..start + samples_per_tick]
    for i in 0..samples_per_tick { mix[i] = mix[i] +% Int(samples[i]) * level }
  }

  // This keeps every sum within 2^45. It stands in for an overflow check on each sample, which
  // would stop the loops from running as vectors.
  if total > 1 << level_bits { panic("the gain was set for a quieter tick than this") }
  mix
}

// Adds a tick of a pipe's tone, while its level slides from one value to the next.
inline fn add_pipe(edit mix: Mix, cycle: [i16], phase: u32, step: u32, from: Level, to: Level) {
  require cycle.size == 1 << waves.cycle_bits

  var tone = [i16(0); samples_per_tick], at = phase
  for i in 0..samples_per_tick {
    tone[i] = cycle[at >> (32 - waves.cycle_bits)]
    at = at +% step
  }

  // The slope is split into a whole part and a remainder, so that the level needs only 32 bits.
  slope = i32((to - from).floor_div(samples_per_tick))
  remainder = u32((to - from).floor_mod(samples_per_tick))
  for i in 0..samples_per_tick {
    level = i32(from) +% slope *% i32(i) +% i32(remainder * u32(i) / samples_per_tick)
    mix[i] = mix[i] +% Int(tone[i]) * Int(level)
  }
}

pub fn to_sample(mixed: Int) -> i16 { i16(mixed >> level_bits) }
