// One cycle of each pipe's tone, and one stroke of each drum. They're worked out when the program
// is built, so playing them takes only integers.
import math { tau }
import random
import ./organs { DrumSound, Tone }
import ./pitches { Pitch }
import ./wind

pub const samples_per_tick = 32
pub const sample_rate = samples_per_tick * wind.ticks_per_second

// No sample is further from zero than this.
pub const peak = 32_767

pub const cycle_bits = 11
const cycle_size = 1 << cycle_bits
const octave_count = 9

const sine: List<F64> = List.filled_by(cycle_size, i => (tau * F64(i) / F64(cycle_size)).sin())

// Each tone has a cycle for each octave, without the harmonics that are too high for the sample
// rate, which would come out as false notes.
const cycles: List<i16> = Tone.all.flat_map(
  tone => List
    .filled_by(octave_count, octave => make_cycle(tone, octave))
    .flat_map(samples => samples)
)

pub fn cycle(tone: Tone, pitch: Pitch) -> [i16] {
  claim result.size == cycle_size

  start = (Int(tone) * octave_count + pitch / 12 - 1) * cycle_size
  cycles[start..start + cycle_size]
}

// The strength of each harmonic, from the fundamental up.
fn harmonics(tone: Tone) -> List<Int> {
  match tone {
    :flute => [100, 32, 14, 5, 2]
    :bourdon => [100, 4, 34, 2, 12, 1, 4]  // A stopped pipe has little but the odd ones.
    :violin => [100, 72, 55, 42, 33, 26, 20, 15, 11, 8, 6, 4]
    :trumpet => [62, 85, 100, 90, 72, 58, 45, 34, 26, 19, 14, 10, 7, 5, 3, 2]
  }
}

fn make_cycle(tone: Tone, octave: Int) -> List<i16> {
  // The next octave's C is above every pipe in this one, however it's tuned.
  highest = 2 * pitches.millihertz(12 * (octave + 1))
  all = harmonics(tone)
  strengths = all.first_items(max(sample_rate * 1000 / 2 / highest, 1))

  // The harmonics start at different phases, which makes the wave less spiky and so louder.
  normalized(List.filled_by(cycle_size, i => {
    var sum = 0.0
    for k, strength in strengths {
      sum += F64(strength) * sine[((k + 1) * i + 130 * k * k) % cycle_size]
    }

    sum
  }))
}

// Every drum has died away after this long.
pub const stroke_ticks = 500
const stroke_size = stroke_ticks * samples_per_tick
const strokes: List<i16> = DrumSound.all.flat_map(sound => make_stroke(sound))

pub fn stroke(sound: DrumSound) -> [i16] {
  strokes[Int(sound) * stroke_size..(Int(sound) + 1) * stroke_size]
}

fn make_stroke(sound: DrumSound) -> List<i16> {
  var rng = random.new(1), last_noise = 0.0, samples = List<F64>()
  for i in 0..stroke_size {
    time = F64(i) / F64(sample_rate)
    noise = 2.0 * rng.float() - 1.0
    hiss = noise - last_noise
    last_noise = noise
    sample = match sound {
      // The skin is tightest as it's hit, so the note starts high and drops.
      :bass => (tau * (58.0 * time + 1.5 * (1.0 - decay(time, 0.025)))).sin() * decay(time, 0.09)
      :snare => noise * decay(time, 0.05) + 0.7 * ring(time, 190.0, 0.035)
      :cymbal =>
        hiss * decay(time, 0.17) + 0.2 * (ring(time, 3170.0, 0.2) + ring(time, 4730.0, 0.2))
      :block => ring(time, 880.0, 0.018) + 0.5 * ring(time, 2310.0, 0.008)
    }

    samples.push(sample * F64(stroke_size - i) / F64(stroke_size))
  }

  normalized(samples)
}

fn decay(time: F64, lifetime: F64) -> F64 { (-time / lifetime).exp() }

fn ring(time: F64, hertz: F64, lifetime: F64) -> F64 {
  (tau * hertz * time).sin() * decay(time, lifetime)
}

fn normalized(samples: [F64]) -> List<i16> {
  var largest = 0.0
  for sample in samples { largest = max(largest, sample.abs()) }
  samples.map(sample => {
    i16((sample / largest * F64(peak)).round().to_int(-peak, peak) else panic("a silent wave"))
  })
}

fn is_at_full_scale(samples: [i16]) -> Bool { samples.map(s => Int(s).abs()).max() == peak }

test "every cycle is at full scale, and is centered on zero" {
  for tone in Tone.all {
    for pitch in 12..120 by 12 {
      samples = cycle(tone, pitch)
      expect is_at_full_scale(samples)
      expect samples.sum(sample => Int(sample)).abs() < cycle_size
    }
  }
}

test "the top octave has no harmonics" { expect cycle(:trumpet, 119) == cycle(:flute, 108) }

test "every stroke is at full scale, and dies away" {
  samples = stroke(each(DrumSound.all))
  expect is_at_full_scale(samples)
  expect samples.last_items(samples_per_tick).all(sample => -20 < sample < 20)
}

test "any two tones that are in step add to each other" {
  pitch = 12 * each(1..10)
  (one, other) = (cycle(each(Tone.all), pitch), cycle(each(Tone.all), pitch))
  expect List.filled_by(cycle_size, i => Int(one[i]) * other[i]).sum() > 0
}
