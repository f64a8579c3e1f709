// Proves that a taped book reads back as the rows that were suggested. So whatever holds of those
// rows holds of suggested.book.
import ./bits { Bits }
import ./books { Row }
import ./notation {
  has_rows, is_taped_at, is_taped, line_at, line_end, marks, spells, starts_bar_line, starts_row,
}
import ./rules

pub proof fn reads_back(text: [u8], given: [Row], suggested: [Row], taped_text: [u8]) {
  require has_rows(text, text.size + 1, given),
    is_taped(text, given, suggested, given.size, taped_text)
  require rules.spares_melody(given, suggested)
  claim has_rows(taped_text, taped_text.size + 1, suggested)

  lines_are_alike(text, taped_text)
  prove every i in 0..given.size {
    spells(line_at(taped_text, given[i].offset), suggested[i].holes, given[i].melody)
  } by {
    only_own_tape(text, given, suggested, i)
    row_reads_back(text, given[i], suggested[i], taped_text)
  }

  prove every i in 0..given.size {
    notation.next_bar(taped_text, suggested[..i], given[i].offset)
      == notation.next_bar(text, given[..i], given[i].offset)
  }
}

// Whether all that differs is that some 1s have become xs.
spec fn is_alike(text: [u8], taped_text: [u8]) -> Bool {
  taped_text.size == text.size and every at in 0..text.size {
    taped_text[at] == text[at] or (text[at] == '1' and taped_text[at] == 'x')
  }
}

proof fn lines_are_alike(text: [u8], taped_text: [u8]) {
  require is_alike(text, taped_text)
  claim every at in 0..text.size + 1 {
    starts_row(taped_text, at) == starts_row(text, at)
      and starts_bar_line(taped_text, at) == starts_bar_line(text, at)
  }
}

// No two rows share a line.
proof fn only_own_tape(text: [u8], given: [Row], suggested: [Row], i: Int) {
  require has_rows(text, text.size + 1, given), suggested.size == given.size, 0 <= i < given.size
  claim every at in given[i].offset..line_end(text, given[i].offset) {
    every j in 0..given.size {
      if is_taped_at(text, given[j], suggested[j], at) { j == i }
    }
  }

  prove every j in i + 1..given.size { given[i].offset < given[j].offset }
  prove every back in 1..i + 1 { given[i - back].offset < given[i].offset }
}

proof fn row_reads_back(text: [u8], given: Row, suggested: Row, taped_text: [u8]) {
  require is_alike(text, taped_text), given.offset <= text.size
  require spells(line_at(text, given.offset), given.holes, given.melody)
  require every track in 0..bits.width {
    if suggested.holes.has(track) != given.holes.has(track) {
      given.holes.has(track) and not given.melody.has(track)
    }
  }

  require every at in given.offset..line_end(text, given.offset) {
    taped_text[at] == if is_taped_at(text, given, suggested, at) { 'x' } else { text[at] }
  }

  claim spells(line_at(taped_text, given.offset), suggested.holes, given.melody)

  marks_are_taped(text, given, suggested, taped_text, line_end(text, given.offset))
}

proof fn marks_are_taped(text: [u8], given: Row, suggested: Row, taped_text: [u8], end: Int) {
  require taped_text.size == text.size,
    given.offset <= text.size,
    given.offset <= end <= line_end(text, given.offset)
  require every at in given.offset..end {
    taped_text[at] == if is_taped_at(text, given, suggested, at) { 'x' } else { text[at] }
  }

  spec before = marks(text[given.offset..end])
  spec after = marks(taped_text[given.offset..end])
  claim after.size == before.size and every track, mark in before {
    is_taped_mark = mark == '1'
      and track < bits.width
      and given.holes.has(track)
      and not suggested.holes.has(track)
    after[track] == if is_taped_mark { 'x' } else { mark }
  }

  decreases end - given.offset

  if end > given.offset { marks_are_taped(text, given, suggested, taped_text, end - 1) }
}
