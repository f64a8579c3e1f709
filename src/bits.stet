// A set of small numbers as two words of bits. It holds a row's tracks, or an organ's sets of
// pipes. One word wouldn't do, since the large fairground organs read over a hundred tracks.

pub const width = 128
pub type Bit = Int where 0 <= it < width

pub type Bits { low: u64, high: u64 }

pub fn Bits.empty() -> Bits {
  claim every bit in 0..width { not result.has(bit) }

  Bits { low: 0, high: 0 }
}

pub fn Bits.of(members: [Bit]) -> Bits {
  var bits = Bits.empty()
  for bit in members { bits.add(bit) }
  bits
}

pub fn Bits.has(self, bit: Bit) -> Bool {
  if bit < 64 { (@low >> bit) & 1 == 1 } else { (@high >> (bit - 64)) & 1 == 1 }
}

pub fn Bits.is_empty(self) -> Bool {
  claim if result {
    every bit in 0..width { not @has(bit) }
  } by bits

  (@low | @high) == 0
}

pub fn Bits.add(edit self, added: Bit) {
  claim every bit in 0..width { @has(bit) == ((old self).has(bit) or bit == added) } by bits

  if added < 64 { @low |= u64(1) << added } else { @high |= u64(1) << (added - 64) }
}

pub fn Bits.remove(edit self, removed: Bit) {
  claim every bit in 0..width { @has(bit) == ((old self).has(bit) and bit != removed) } by bits

  if removed < 64 { @low &= ~(u64(1) << removed) } else { @high &= ~(u64(1) << (removed - 64)) }
}

pub fn Bits.including(self, added: Bit) -> Bits {
  var more = self
  more.add(added)
  more
}

pub fn Bits.without(self, removed: Bit) -> Bits {
  var rest = self
  rest.remove(removed)
  rest
}

pub fn Bits.union(self, other: Bits) -> Bits {
  claim every bit in 0..width { result.has(bit) == (@has(bit) or other.has(bit)) } by bits

  Bits { low: @low | other.low, high: @high | other.high }
}

pub fn Bits.intersection(self, other: Bits) -> Bits {
  claim every bit in 0..width { result.has(bit) == (@has(bit) and other.has(bit)) } by bits

  Bits { low: @low & other.low, high: @high & other.high }
}

pub fn Bits.difference(self, other: Bits) -> Bits {
  claim every bit in 0..width { result.has(bit) == (@has(bit) and not other.has(bit)) } by bits

  Bits { low: @low & ~other.low, high: @high & ~other.high }
}

// Returns none if the set is empty.
fn Bits.remove_lowest(edit self) -> Bit? {
  claim if result is some(lowest) {
    (old self).has(lowest) and every bit in 0..width {
      @has(bit) == ((old self).has(bit) and bit != lowest) and (bit >= lowest or not @has(bit))
    }
  } else {
    every bit in 0..width { not @has(bit) and not (old self).has(bit) }
  } by bits

  // `word & (word - 1)` clears the lowest bit that's set.
  if @low != 0 {
    lowest = @low.trailing_zeros()
    @low &= @low - 1
    lowest
  } else if @high != 0 {
    lowest = 64 + @high.trailing_zeros()
    @high &= @high - 1
    lowest
  } else {
    none
  }
}

// Visits the members from the lowest up, at a cost for each member and not for each bit.
pub fn Bits.members(self) -> Members { Members { unvisited: self } }

pub data Members { unvisited: Bits }

pub Members is Iterator {
  fn next(edit self) -> Bit? { @unvisited.remove_lowest() }
}

pub fn Bits.list(self) -> List<Bit> { @members().list() }

expect Bits.of([127, 64, 0, 63, 64]).list() == [0, 63, 64, 127]

test "a set of bits has and lists just what was added" (members: List<Bit>) {
  bits = Bits.of(members)
  expect bits.list() == Set.of(members).keys().sorted()
  expect bits.is_empty() == members.is_empty()
  for bit in 0..width { expect bits.has(bit) == members.has(bit) }
}
