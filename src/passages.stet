// The bars that a suggestion is confined to.
import ./books { Row }

// Both ends are included. They're numbered from 1, as in the summary, though a Row's bar is from 0.
pub data Passage { first: Size, last: Size } where 1 <= first <= last

pub Passage is Shown, FromText {
  misfit = "must be a bar or a run of bars, from 1 up, such as 13 or 13-16"

  fn text(self) -> Text { "{@first}-{@last}" }

  // A number that's too large for a Size is still past the end of any book, and is refused as that.
  fn read(text: Str) -> Passage? {
    (before, after) = text.cut('-')
    first = try before.parse_size_clamped()
    last = try (after else before).parse_size_clamped()
    if 1 <= first <= last { Passage { first, last } } else { none }
  }
}

pub fn Passage.whole(book: [Row]) -> Passage { Passage { first: 1, last: books.bar_count(book) } }

pub fn Passage.has(self, row: Row) -> Bool { @first <= row.bar + 1 <= @last }

// Returns how many of the book's rows have been played when the passage ends.
pub fn Passage.end_row(self, book: [Row]) -> Size { book.partition_point(row => row.bar < @last) }
