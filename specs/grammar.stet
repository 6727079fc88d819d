// What `parse` has to return, as rules that are slow and plain. Only claims use this file, and it
// should share no code with parsing.stet, so that one slip can't change both.
part of ruby

// These stand for a Segment, a Span and a ParseError, and have no limits on their sizes.
pub spec data Piece { kind: Kind, text: [u8], reading: [u8] }
spec data Range { start: Int, end: Int }
pub spec data Fault { problem: Problem, offset: Int }

spec data WrittenNote { start: Int, end: Int, base: [u8], reading: [u8] }
spec data WrittenEscape { start: Int, bracket: Int, end: Int }

pub spec fn pieces_of(segments: [Segment]) -> List<Piece> {
  segments.map(each => Piece {
    kind: each.kind,
    text: each.text.bytes,
    reading: each.reading.bytes,
  })
}

// The pieces of source[done..], or its first faulty note.
pub spec fn parsed(source: [u8], done: Int, notation: Notation) -> List<Piece> fails Fault {
  require 0 <= done <= source.size
  decreases source.size - done

  if first_escape(source, done, notation) is some(escape) {
    text = source[done..escape.start] + source[escape.bracket..escape.end]
    return after_plain(text, parsed(source, escape.end, notation))
  }

  note = first_note(source, done, notation) else return as_plain(source[done..])
  as_plain(source[done..note.start])
    + [Piece { kind: :annotated, text: note.base, reading: note.reading }]
    + parsed(source, note.end, notation)
}

spec fn as_plain(text: [u8]) -> List<Piece> {
  if text.size == 0 { [] } else { [Piece { kind: :plain, text, reading: text }] }
}

// Puts plain text before some pieces, as part of the first if that's plain too.
spec fn after_plain(text: [u8], pieces: List<Piece>) -> List<Piece> {
  if pieces.size > 0 and pieces[0].kind == :plain {
    as_plain(text + pieces[0].text) + pieces[1..]
  } else {
    as_plain(text) + pieces
  }
}

// The first bracket in source[done..] that would start a note, if it's escaped.
spec fn first_escape(source: [u8], done: Int, notation: Notation) -> WrittenEscape? {
  require 0 <= done <= source.size
  claim if result is some(escape) {
    done <= escape.start < escape.bracket < escape.end <= source.size
  }

  if not notation.has_escapes { return none }

  at = try note_start(source, done, notation)
  pair = try note_pair(source, done, at, notation)
  marker = try base_marker(source, done, at, notation)
  if marker.end != at { return none }
  WrittenEscape { start: marker.start, bracket: at, end: at + pair.open.size }
}

spec fn first_note(source: [u8], done: Int, notation: Notation) -> WrittenNote? fails Fault {
  require 0 <= done <= source.size
  claim if succeeds and result is some(note) { done <= note.start < note.end <= source.size }

  at = try note_start(source, done, notation)
  pair = try note_pair(source, done, at, notation)
  note_at(source, done, base_marker(source, done, at, notation), at, pair)
}

// Where the first note in source[done..] has its opening bracket.
spec fn note_start(source: [u8], done: Int, notation: Notation) -> Int? {
  claim if result is some(at) {
    done <= at < source.size and note_pair(source, done, at, notation) is not none
  }

  claim every at in done..source.size {
    if note_pair(source, done, at, notation) is not none { result is some(first) and first <= at }
  }

  places = range_list(done, source.size)
  prove every at in done..source.size { places[at - done] == at }
  places.first_where(at => note_pair(source, done, at, notation) is not none)
}

// The first pair of brackets that opens a note at `at`.
spec fn note_pair(source: [u8], done: Int, at: Int, notation: Notation) -> Brackets? {
  if not (0 <= done <= at <= source.size) { return none }
  marker = base_marker(source, done, at, notation)
  notation.brackets.first_where(pair => is_note_at(source, done, marker, at, pair))
}

spec fn is_note_at(source: [u8], done: Int, marker: Range?, at: Int, pair: Brackets) -> Bool {
  if not (0 <= done <= at and appears_at(source, pair.open, at)) { return false }
  if not pair.is_also_prose { return true }

  after = source[at + pair.open.size..]
  close = closing_bracket(after, pair) else return false
  characters.is_phonetic(after[..close.start])
    and (marker is not none or ends_in_kanji(source[done..at]))
}

spec fn ends_in_kanji(text: [u8]) -> Bool {
  any start in 0..text.size { characters.is_word_from(text, start, :han) }
}

spec fn note_at(source: [u8], done: Int, marker: Range?, at: Int, pair: Brackets) -> WrittenNote
    fails Fault {
  require 0 <= done <= at, appears_at(source, pair.open, at)
  require if marker is some(range) { done <= range.start < at and range.start < range.end }
  claim if succeeds { done <= result.start < result.end <= source.size }

  after = source[at + pair.open.size..]
  close = closing_bracket(after, pair) else fail Fault { problem: :unclosed, offset: at }
  reading = after[..close.start]

  // Without a marker, the base is the longest word that ends at the bracket.
  lead = marker else {
    start =
      done + (longest_word(source[done..at]) else fail Fault { problem: :no_base, offset: at })
    Range { start, end: start }
  }

  if lead.end > at or is_all_blank(source[lead.end..at]) {
    fail Fault { problem: :no_base, offset: at }
  }

  if is_all_blank(reading) { fail Fault { problem: :no_reading, offset: at } }

  end = at + pair.open.size + close.end
  WrittenNote { start: lead.start, end, base: source[lead.end..at], reading }
}

// Where the longest word that the text ends with begins.
spec fn longest_word(text: [u8]) -> Int? {
  claim if result is some(start) {
    0 <= start < text.size and characters.starts_word(text, start)
  }

  claim every start in 0..text.size {
    if characters.starts_word(text, start) { result is some(first) and first <= start }
  }

  range_list(0, text.size).find_where(start => characters.starts_word(text, start))
}

// The marker that a note at `at` would use, which is the last that has no blank straight after it.
spec fn base_marker(source: [u8], done: Int, at: Int, notation: Notation) -> Range? {
  require 0 <= done, at <= source.size
  decreases max(at, 0)
  claim if result is some(marker) {
    done <= marker.start < at and marker.start < marker.end <= source.size
  }

  last = try last_marker(source, done, at, notation)
  if characters.is_blank_at(source, last.end) {
    base_marker(source, done, last.start, notation)
  } else {
    last
  }
}

// The last marker that starts in source[done..at], on the line of `at`, and isn't inside another.
spec fn last_marker(source: [u8], done: Int, at: Int, notation: Notation) -> Range? {
  require 0 <= done, at <= source.size
  claim if result is some(marker) {
    done <= marker.start < at and marker.start < marker.end <= source.size
  }

  // No marker is cut short, which would leave the rest of it in the base.
  claim if result is some(marker) {
    every start in marker.start..at {
      every symbol in notation.markers {
        if appears_at(source, symbol, start) { start + symbol.size <= marker.end }
      }
    }
  }

  if at <= done or source[at - 1] is '\n' | '\r' { return none }

  earlier = last_marker(source, done, at - 1, notation)
  found = notation.markers.filter(each => appears_at(source, each, at - 1))
  longest = found.max_by(each => each.size) else return earlier
  latest = Range { start: at - 1, end: at - 1 + longest.size }
  if earlier is some(outer) and latest.end <= outer.end { outer } else { latest }
}

// The first closing bracket of either form, unless a line break or an opening bracket comes first.
spec fn closing_bracket(text: [u8], pair: Brackets) -> Range? {
  claim if result is some(close) { 0 <= close.start < close.end <= text.size }

  start = try range_list(0, text.size).find_where(at => closes_at(text, pair, at))
  if any at in 0..start { cuts_off_at(text, pair, at) } { return none }

  close = if appears_at(text, pair.close, start) { pair.close.bytes } else { other_close(pair) }
  Range { start, end: start + close.size }
}

spec fn closes_at(text: [u8], pair: Brackets, at: Int) -> Bool {
  appears_at(text, pair.close, at) or appears_at(text, other_close(pair), at)
}

spec fn cuts_off_at(text: [u8], pair: Brackets, at: Int) -> Bool {
  appears_at(text, pair.open, at)
    or appears_at(text, other_open(pair), at)
    or text.get(at) is some('\n' | '\r')
}

pub spec fn is_report_of(error: ParseError, fault: Fault, source: Str) -> Bool {
  error.problem == fault.problem and error.offset == fault.offset and is_placed_right(error, source)
}

// Whether the error's line and column are those of its offset.
spec fn is_placed_right(error: ParseError, source: Str) -> Bool {
  source.is_boundary(error.offset) and is_after(error, source[..error.offset].chars.remaining())
}

spec fn is_after(error: ParseError, before: [Char]) -> Bool {
  error.line == 1 + line_ends(before)
    and error.column == before.size - (before.find_last_where(c => c is '\n' | '\r') else -1)
}

// CR LF ends just one line.
spec fn line_ends(text: [Char]) -> Int {
  range_list(0, text.size)
    .count(i => text.get(i) == '\r' or (text.get(i) == '\n' and text.get(i - 1) != '\r'))
}

// Giving a notation escapes changes the segments of no text that it already parses.
pub proof fn escapes_change_no_segment(
  source: [u8],
  done: Int,
  without: Notation,
  escaping: Notation,
) {
  require 0 <= done <= source.size, not without.has_escapes, are_alike(without, escaping)
  decreases source.size - done

  claim if parsed(source, done, without) succeeds {
    parsed(source, done, escaping) == parsed(source, done, without)
  }

  prove note_start(source, done, without) == note_start(source, done, escaping)

  if first_note(source, done, without) succeeds
      and first_note(source, done, without) is some(note) {
    escapes_change_no_segment(source, note.end, without, escaping)
  }
}

pub spec fn are_alike(a: Notation, b: Notation) -> Bool {
  a.brackets == b.brackets and a.markers == b.markers
}
