const book_text = "1.1\n1M1\n.1x\n111"

test "any hole of a note gives all of it, up to the book's ends" {
  book = books.parse(book_text, 3)
  expect Note.around(book, each(0, 1), 0) == Note { track: 0, start: 0, end: 2 }
  expect Note.around(book, each(1, 2, 3), 1) == Note { track: 1, start: 1, end: 4 }
}

test "a note begins after solid card or tape, and not after a hole" {
  book = books.parse(book_text, 3)
  expect [0, 1, 2, 3].map(row => beginning_in(book, row, Bits.of([1, 2]))) == [
    [Note { track: 2, start: 0, end: 2 }],
    [Note { track: 1, start: 1, end: 4 }],
    [],
    [Note { track: 2, start: 3, end: 4 }],
  ]
}

test "a note's first half is rounded up" {
  expect [6, 7, 8, 9].map(end => Note { track: 0, start: 5, end }.first_half_end()) == [6, 6, 7, 7]
}
