test "a passage is one number, or two that are joined by a hyphen" {
  expect Passage.read("13-16") == Passage { first: 13, last: 16 }
  expect Passage.read(each("13", "13-13", "013")) == Passage { first: 13, last: 13 }
}

test "a passage that isn't plain digits, with at most one hyphen between them, is refused" {
  text =
    each("", "-", "3-", "-3", "1-2-3", "1--2", "+1", "1-+2", " 1", "1 - 2", "1,000", "1.0", "a")
  expect Passage.read(text) is none
}

test "a passage is refused if it has a bar 0, or its first bar comes after its last" {
  expect Passage.read(each("0", "0-0", "0-2", "1-0", "3-2", "10-9")) is none
}

test "a passage has the rows of its bars, and no others" {
  book = books.parse("--\n.\n.\n--\n.\n--\n--\n.\n.\n--\n.\n--\n", 1)
  passage = Passage { first: 2, last: 3 }
  expect book.map(row => passage.has(row)) == [false, false, true, true, true, false]
  expect passage.end_row(book) == 5
  expect Passage.whole(book) == Passage { first: 1, last: 4 }
  expect Passage.whole(book).end_row(book) == 6
}
