// Records a book as a WAV file, with one channel of 16-bit samples.
import ./bits { Bits }
import ./books { Row }
import ./chests { Chest }
import ./cranks { Crank }
import ./organs { Organ }
import ./voices { Gain, Voices }
import ./waves { samples_per_tick }
import ./wind { Pressure }

const header_size = 44
const bytes_per_sample = 2
const bytes_per_tick = samples_per_tick * bytes_per_sample

// The recording goes on after the last row, until the drums have died away.
const ring_out_ticks = waves.stroke_ticks

// A WAV file gives its size in 32 bits, which comes to a little over 18 hours.
pub const max_book_ticks = ((1 << 32) - 1 - header_size) / bytes_per_tick - ring_out_ticks

// Passes the file to `add` in pieces, so a long tune needs no more memory than a short one.
pub fn record<E>(organ: Organ, crank: Crank, rows: [Row], add: fn([u8]) fails E) fails E {
  require crank.row_start(rows.size) <= max_book_ticks

  // A silent rehearsal finds the loudest moment, so that no sample ever has to be clipped.
  var loudest = 0
  play(organ, crank, rows, (edit sounding, pressure) => {
    loudest = max(loudest, sounding.advance(pressure))
  })

  gain = Gain.for_loudest(loudest)
  add(header(crank.row_start(rows.size) + ring_out_ticks))
  play(organ, crank, rows, (edit sounding, pressure) => {
    _ = sounding.advance(pressure)
    var bytes = [u8(0); bytes_per_tick]
    for i, mixed in sounding.mix(gain) {
      bytes.store_le16(bytes_per_sample * i, u16.wrap(voices.to_sample(mixed)))
    }

    add(bytes)
  })
}

// Steps the reader, the stops, the valves and the bellows together.
fn play<E>(organ: Organ, crank: Crank, rows: [Row], each_tick: fn(edit Voices, Pressure) fails E)
    fails E {
  var chest = Chest.new(organ), sounding = Voices.new(), scratch = voices.new_scratch()
  for i, row in rows {
    invariant sounding.is_from(organ)
    invariant every k, rank in organ.ranks {
      chest.ranks_on.has(k) == chests.is_on_after(rank, rows, i)
    }

    chest.read(organ, row.holes)
    sounding.follow(organ, chest, edit scratch)
    ranks_on = chest.ranks_on
    _ = chest.blow(organ, crank, pressure => {
      invariant sounding.is_from(organ) and sounding.is_playing(organ, ranks_on, row.holes)

      claim_right_pipes(sounding, organ, rows, i, ranks_on)
      each_tick(edit sounding, pressure)
    })
  }

  sounding.close_valves()
  for _ in 0..ring_out_ticks { each_tick(edit sounding, chest.reservoir.pressure()) }
}

// Nothing runs here. Its caller has to prove that the open pipes are just those that the book's
// holes and stops call for in row `i`, and that those in unison are in step.
fn claim_right_pipes(sounding: Voices, organ: Organ, rows: [Row], i: Size, ranks_on: Bits) {
  proved require i < rows.size, sounding.is_from(organ), sounding.are_in_step(organ)
  proved require sounding.is_playing(organ, ranks_on, rows[i].holes)
  proved require every k, rank in organ.ranks {
    ranks_on.has(k) == chests.is_on_after(rank, rows, i + 1)
  }
}

fn header(ticks: Size) -> List<u8> {
  data_size = ticks * bytes_per_tick
  var bytes = copy "RIFF".bytes
  bytes.put_le32(u32(header_size - 8 + data_size))
  bytes.extend("WAVEfmt ")
  bytes.put_le32(16)  // The size of the fields up to "data".
  bytes.put_le16(1)   // Plain samples.
  bytes.put_le16(1)   // One channel.
  bytes.put_le32(waves.sample_rate)
  bytes.put_le32(waves.sample_rate * bytes_per_sample)
  bytes.put_le16(bytes_per_sample)
  bytes.put_le16(8 * bytes_per_sample)
  bytes.extend("data")
  bytes.put_le32(u32(data_size))
  bytes
}
