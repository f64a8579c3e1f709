// The ways that a line can end, for the tests of both parsers.

pub table LineEnd | written: Str | is_allowed: Bool {
  unix            | "\n"         | true
  windows         | "\r\n"       | true
  converted_twice | "\r\r\n"     | true
  old_mac         | "\r"         | false
}

pub data Ending { has_comment: Bool, end: LineEnd }

// Returns a copy of the line for each ending.
pub fn repeated(line: Str, endings: [Ending]) -> Text {
  endings.map(it => "{line}{if it.has_comment { " // so" } else { "" }}{it.end.written}").join("")
}
