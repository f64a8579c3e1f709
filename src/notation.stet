// What a book's text means, as terms for claims. None of this is compiled.
import ./bits { Bits }
import ./books { Row }

// The first line begins after any byte order mark.
pub spec fn first_line(text: [u8]) -> Int {
  if text.size >= 3 and text[0] == 0xef and text[1] == 0xbb and text[2] == 0xbf { 3 } else { 0 }
}

pub spec fn is_line_start(text: [u8], at: Int) -> Bool {
  at == first_line(text) or (first_line(text) < at <= text.size and text[at - 1] == '\n')
}

// Where the next comment or line break is, or the text's size if there's none.
pub spec fn line_end(text: [u8], at: Int) -> Int {
  require 0 <= at <= text.size
  claim at <= result <= text.size
  claim every earlier in at..result { text[earlier] != '\n' }
  decreases text.size - at

  if at == text.size or text[at] == '\n' { return at }
  if text[at] == '/' and at + 1 < text.size and text[at + 1] == '/' { return at }
  line_end(text, at + 1)
}

// The line that begins at `start`, without its comment.
pub spec fn line_at(text: [u8], start: Int) -> [u8] {
  if 0 <= start <= text.size { text[start..line_end(text, start)] } else { [] }
}

// A line's symbols, one for each track.
pub spec fn marks(line: [u8]) -> [u8] { line.filter(byte => not byte.is_space()) }

// Whether a line has just these holes, and marks just these as melody.
pub spec fn spells(line: [u8], holes: Bits, melody: Bits) -> Bool {
  symbols = marks(line)
  symbols.size <= bits.width and every track in 0..bits.width {
    holes.has(track) == (track < symbols.size and symbols[track] is '1' | 'M')
      and melody.has(track) == (track < symbols.size and symbols[track] == 'M')
  }
}

pub spec fn starts_row(text: [u8], at: Int) -> Bool {
  is_line_start(text, at) and any byte in line_at(text, at) { byte != '-' and not byte.is_space() }
}

pub spec fn starts_bar_line(text: [u8], at: Int) -> Bool {
  is_line_start(text, at) and not starts_row(text, at) and line_at(text, at).has('-')
}

// The bar that a row at `offset` is in, if it comes next after `rows`.
pub spec fn next_bar(text: [u8], rows: [Row], offset: Int) -> Int {
  last = rows.last() else return 0
  if any at in last.offset..offset { starts_bar_line(text, at) } { last.bar + 1 } else { last.bar }
}

// Whether `rows` are all the rows that begin before `end`, in order, each in its own bar.
pub spec fn has_rows(text: [u8], end: Int, rows: [Row]) -> Bool {
  (every i, row in rows {
    row.offset < end
      and starts_row(text, row.offset)
      and spells(line_at(text, row.offset), row.holes, row.melody)
      and row.bar == next_bar(text, rows[..i], row.offset)
      and (i == 0 or rows[i - 1].offset < row.offset)
  })
    and every at in 0..end {
      if starts_row(text, at) {
        any row in rows { row.offset == at }
      }
    }
}

// Whether the byte at `at` is a 1 on the line of `given`, for a hole that `suggested` lacks.
pub spec fn is_taped_at(text: [u8], given: Row, suggested: Row, at: Int) -> Bool {
  if not (given.offset <= at < text.size and at < line_end(text, given.offset)) { return false }
  track = marks(text[given.offset..at]).size
  text[at] == '1'
    and track < bits.width
    and given.holes.has(track)
    and not suggested.holes.has(track)
}

// Whether `taped_text` is `text`, but for an x on each taped hole in the first `count` rows.
pub spec fn is_taped(
  text: [u8],
  given: [Row],
  suggested: [Row],
  count: Int,
  taped_text: [u8],
) -> Bool {
  count <= min(given.size, suggested.size)
    and taped_text.size == text.size
    and every at in 0..text.size {
      taped_text[at]
        == if any i in 0..count { is_taped_at(text, given[i], suggested[i], at) } {
          'x'
        } else {
          text[at]
        }
    }
}
