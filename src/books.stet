// Reads a punched book. Each line is a row of the card, with a symbol for each track:
//
//   0 or .   solid card
//   1        a hole
//   M        a hole that's part of the melody
//   x        a hole that has been taped over, which plays as solid card
//
// Spaces between symbols are ignored, a line of dashes is a bar line, and // begins a comment.
import ./bits { Bit, Bits }
import ./notation

pub type TrackCount = Int where 1 <= it <= bits.width

pub data Row {
  holes: Bits,
  melody: Bits,  // The holes that are marked M.
  bar: Size,     // The first bar is 0.
  offset: Size,  // Where the row's line begins in the book's text.
}

pub type BadBook =
  | unknown_symbol(line: Int, column: Int)
  | wrong_width(line: Int, found: Int, expected: Int)
  | lone_cr(line: Int)
  | no_rows

BadBook is Shown {
  fn text(self) -> LogLine {
    match self {
      :unknown_symbol(line, column) =>
        "line {line}, column {column}: a row can only have the symbols 0 . 1 M x"
      :wrong_width(line, found, expected) =>
        "line {line}: the row's width is {found}, but the reader's is {expected}"
      :lone_cr(line) => "line {line}: a line ends in CR alone, so save the file with LF or CR LF"
      :no_rows => "the book has no rows"
    }
  }
}

const byte_order_mark: [u8; 3] = [0xef, 0xbb, 0xbf]

pub fn parse(text: [u8], tracks: TrackCount) -> List<Row> fails BadBook {
  claim if succeeds { notation.has_rows(text, text.size + 1, result) }

  var rows = List<Row>(), bar = 0, line_number = 0
  var offset = if text.starts_with(byte_order_mark) { byte_order_mark.size } else { 0 }
  while offset <= text.size {
    invariant notation.first_line(text) <= offset <= text.size + 1
    invariant offset > text.size or notation.is_line_start(text, offset)
    invariant notation.has_rows(text, offset, rows)
    invariant bar == notation.next_bar(text, rows, offset)

    line_number += 1
    symbols = symbols_at(text, offset)
    next = offset + text[offset..].find_or_end('\n') + 1
    prove every at in offset + 1..next { not notation.is_line_start(text, at) }
    if has_lone_cr(text[offset..next - 1]) { fail :lone_cr(line_number) }
    if symbols.any(symbol => symbol != '-' and not symbol.is_space()) {
      (holes, melody) = parse_row(symbols, tracks, line_number)
      rows.push(Row { holes, melody, bar, offset })
    } else if symbols.has('-') {
      // Bar lines with no rows between them count as one.
      bar = bar_count(rows)
    }

    offset = next
  }

  if rows.is_empty() { fail :no_rows }
  rows
}

// An editor shows this as two lines. If it were read as one, a comment would hide the second.
pub fn has_lone_cr(line: [u8]) -> Bool { line.trim().has('\r') }

// Returns the line that begins at `start`, without its comment.
fn symbols_at(text: [u8], start: Size) -> [u8] {
  require start <= text.size
  claim result == notation.line_at(text, start)

  var end = start
  while end < text.size and text[end] != '\n' and not text[end..].starts_with("//") { end += 1 }

  text[start..end]
}

pub fn bar_count(rows: [Row]) -> Size {
  if rows.last() is some(last) { last.bar + 1 } else { 0 }
}

// Returns the row's holes, and those of them that are melody.
fn parse_row(symbols: [u8], tracks: TrackCount, line: Int) -> (Bits, Bits) fails BadBook {
  claim if succeeds { notation.spells(symbols, result.0, result.1) }

  var holes = Bits.empty(), melody = Bits.empty(), track = 0
  for at, symbol in symbols {
    invariant track == notation.marks(symbols[..at]).size
    invariant if track <= tracks { notation.spells(symbols[..at], holes, melody) }

    if symbol.is_space() { continue }
    if symbol is not '0' | '.' | '1' | 'M' | 'x' { fail :unknown_symbol(line, at + 1) }
    if track < tracks {
      if symbol is '1' | 'M' { holes.add(track) }
      if symbol == 'M' { melody.add(track) }
    }

    track += 1
  }

  if track != tracks { fail :wrong_width(line, track, tracks) }
  (holes, melody)
}

// Returns the text that `given` was read from, with an x for each hole that `suggested` lacks. The
// arranger's spacing and comments are kept, so the two can be compared line by line.
pub fn tape_over(text: [u8], given: [Row], suggested: [Row]) -> List<u8> {
  // All that changes is that a 1 becomes an x, just where a hole is taped.
  claim notation.is_taped(text, given, suggested, given.size, result)

  var taped_text = copy text
  for i, row in given {
    taped_holes = row.holes.difference(suggested[i].holes)
    if taped_holes.is_empty() { continue }

    spec before = taped_text
    var track = 0
    for at in row.offset..row.offset + symbols_at(text, row.offset).size {
      invariant track == notation.marks(text[row.offset..at]).size and taped_text.size == text.size
      invariant every j in 0..text.size {
        taped_text[j]
          == if j < at and notation.is_taped_at(text, row, suggested[i], j) {
            'x'
          } else {
            before[j]
          }
      }

      if text[at] == '1' and taped_holes.has(track) { taped_text[at] = 'x' }
      if not text[at].is_space() { track += 1 }
    }
  }

  taped_text
}
