// Keeps the last breath of each note that could be shortened, with the greediest first.
import ./bits { Bit, Bits }
import ./chests { Reading }
import ./organs { Organ }
import ./tails { Tails }
import ./wind { Air }

// A hole that takes air, and what it asks for in a tick at full pressure.
pub data Breath { row: Size, track: Bit, air: Air }

pub type Breaths {
  rows: List<BreathRow>,
  airs: List<List<Air>>,  // What each track asks for, for each choice of sets that's ever on.
  reach: Size,            // How many rows after a breath it can still be blamed.
  queue: Heap<Breath>,    // This also has breaths that are no longer last, which are passed over.
}

data BreathRow {
  choice: Size,  // Its place in `airs`.
  loose: Bits,   // The holes that are in a tail.
  last: Bits,    // Those of them that are their note's last breath.
}

pub fn Breaths.new(
  organ: Organ,
  readings_after_cuts: [Reading],
  tails: Tails,
  reach: Size,
) -> Breaths {
  var choices = Map<Bits, Size>(), airs = List<List<Air>>(), rows = List<BreathRow>()
  for i, reading in readings_after_cuts {
    choice = choices.get_or_insert(reading.ranks_on, airs.size)
    if choice == airs.size { airs.push(track_airs(organ, reading.ranks_on)) }
    rows.push(BreathRow { choice, loose: tails.rows[i].loose, last: Bits.empty() })
  }

  Breaths { rows, airs, reach, queue: Heap() }
}

fn track_airs(organ: Organ, ranks_on: Bits) -> List<Air> {
  var airs = List<Air>.filled(organ.reader.tracks, 0)
  for k in ranks_on.members() {
    rank = organ.ranks[k]
    for i, pipe in rank.pipes { airs[rank.first_track + i] += pipe.air }
  }

  airs
}

pub fn Breaths.air(self, row: Size, track: Bit) -> Air { @airs[@rows[row].choice][track] }

// Makes a hole its note's last breath, in place of the one before, if it takes air.
pub fn Breaths.add(edit self, row: Size, track: Bit) {
  if @air(row, track) == 0 { return }
  if @breath_before(row, track) is some(earlier) { @rows[earlier].last.remove(track) }
  @enqueue(row, track)
}

// Takes a last breath away, so that the one before it is the last.
pub fn Breaths.remove(edit self, breath: Breath) {
  @rows[breath.row].last.remove(breath.track)
  if @breath_before(breath.row, breath.track) is some(earlier) { @enqueue(earlier, breath.track) }
}

// Returns the greediest last breath, and takes it out of the queue.
pub fn Breaths.pop(edit self) -> Breath? {
  loop {
    breath = try @queue.pop(goes_before)
    if @rows[breath.row].last.has(breath.track) { return breath }
  }
}

// Old breaths are never to blame, so this only has to keep them from piling up.
pub fn Breaths.forget_old(edit self, row: Size) {
  first = row - @reach
  @queue.retain(breath => breath.row >= first, goes_before)
}

fn Breaths.enqueue(edit self, row: Size, track: Bit) {
  @rows[row].last.add(track)
  @queue.push(Breath { row, track, air: @air(row, track) }, goes_before)
}

// Looks back through the same tail, as far as a breath could still be blamed.
fn Breaths.breath_before(self, row: Size, track: Bit) -> Size? {
  for earlier in reverse max(row - @reach, 0)..row {
    if not @rows[earlier].loose.has(track) { break }
    if @air(earlier, track) > 0 { return earlier }
  }

  none
}

// Of two that are as greedy, the later one goes, and then the one on the lower track.
fn goes_before(one: Breath, other: Breath) -> Bool {
  (one.air, one.row, other.track) > (other.air, other.row, one.track)
}
