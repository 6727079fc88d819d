// What `parse` has to return, as rules that are slow and plain. Only claims use this file, and it
// should share no code with parsing.stet, so that one slip can't change both.
part of ruby

// Whether the error's line and column are those of its offset.
pub spec fn is_placed_right(error: ParseError, source: Str) -> Bool {
  source.is_boundary(error.offset) and is_after(error, source[..error.offset].chars.remaining())
}

spec fn is_after(error: ParseError, before: [Char]) -> Bool {
  error.line == 1 + line_ends(before)
    and error.column == before.size - (before.find_last_where(c => c is '\n' | '\r') else -1)
}

// CR LF ends just one line.
spec fn line_ends(text: [Char]) -> Int {
  range_list(0, text.size)
    .count(i => text.get(i) == '\r' or (text.get(i) == '\n' and text.get(i - 1) != '\r'))
}
