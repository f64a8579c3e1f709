import ./line_ends { Ending }

test "each symbol, with spaces and comments" {
  [first, second] = parse("// A title\n1M. 0x1  // a chord\n\n......\n", 6) else panic("two rows")
  expect first == Row { holes: Bits.of([0, 1, 5]), melody: Bits.of([1]), bar: 0, offset: 11 }
  expect second.holes.is_empty() and second.offset == 32
}

test "only a bar with rows in it is counted" {
  rows = parse("--\n1\n1\n-\n--- // again\n.\n-\n1\n-", 1)
  expect rows.map(row => row.bar) == [0, 0, 1, 2]
  expect bar_count(rows) == 3
}

test "a file from a Windows editor" {
  rows = parse(concat([byte_order_mark, "1.\r\n--\r\n.1\r\n"]), 2)
  expect rows.map(row => (row.holes.list(), row.bar, row.offset)) == [([0], 0, 3), ([1], 1, 11)]
}

test "no row is lost, however the lines end" (endings: List<Ending>) {
  rows = parse("{line_ends.repeated("1M", endings)}1M", 2) catch _ {
    expect endings.any(ending => not ending.end.is_allowed)
    return
  }

  expect rows.size == endings.size + 1
}

test "the widest row" {
  expect parse("{".".repeat(127)}M", 128)[0].melody.list() == [127]
  expect parse("1".repeat(129), 128) fails :wrong_width(1, 129, 128)
}

test "a mistake says where it is" {
  expect parse("11\n1 o", 2) fails :unknown_symbol(2, 3)
  expect parse("-1", 2) fails :unknown_symbol(1, 1)
  expect parse("11\n\n1", 2) fails :wrong_width(3, 1, 2)
  expect parse(each("", "--\n// nothing"), 2) fails :no_rows
}

test "a book with any one byte changed is either read or refused" (position: u8, byte: u8) {
  var text = copy "1M. // a\n--\n0x1\n".bytes
  text[Int(position) % text.size] = byte
  rows = parse(text, 3) catch _ { return }
  expect rows.all(row => row.offset < text.size and row.melody.difference(row.holes).is_empty())
}

test "taping over keeps the spacing, the comments and earlier tape" {
  text = "// 111\r\n 1 1x M1 // 1\r\n--\n11111"
  given = parse(text, 5)
  suggested = parse("1..M.\n1111.", 5)
  expect tape_over(text, given, suggested) == "// 111\r\n 1 xx Mx // 1\r\n--\n1111x".bytes
}
