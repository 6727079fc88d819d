// Reading the notes in a text.
part of ruby

import ./characters { is_all_blank, is_one_line }
import ./spans { Span }

pub type Problem = no_base | no_reading | unclosed

Problem is Shown {
  fn text(self) -> Text {
    match self {
      :no_base => "the note has no base"
      :no_reading => "the note has no reading"
      :unclosed => "the note isn't closed"
    }
  }
}

// A faulty note, and where its opening bracket is. `offset` counts bytes from 0. `line` and
// `column` count from 1, and the column is in code points.
pub data ParseError { problem: Problem, offset: Int, line: Int, column: Int }

ParseError is Shown {
  fn text(self) -> Text { "line {@line}, column {@column}: {@problem}" }
}

// Splits a text into an annotated segment for each note, and plain ones for what's between them.
// An escaped bracket is part of the plain text around it. It fails at the first faulty note.
pub fn parse(source: Str, notation: Notation = aozora) -> List<Segment> fails ParseError {
  claim never panics
  claim terminates

  // It returns just what the rules in specs/grammar.stet say, and fails just where they do.
  claim if succeeds { pieces_of(result) == parsed(source, 0, notation) }
  claim if fails e {
    parsed(source, 0, notation) fails fault and is_report_of(e, fault, source)
  }

  claim if succeeds { spells(source, result, notation) }

  // Together, these leave no way to succeed on a note that has no base. Where there are escapes,
  // it's `spells` that rules out a bracket in plain text that had no marker before it.
  claim if succeeds {
    every segment in result {
      (notation.has_escapes and segment.kind == :plain) or has_no_note(segment.text, notation)
    }
  }

  claim if succeeds { are_notes_complete(result) }

  claim if succeeds { is_tidy(result) }

  // A slip on one line can't put another under a guide, or hide it in one.
  claim if succeeds {
    every segment in result {
      segment.kind == :plain or (is_one_line(segment.text) and is_one_line(segment.reading))
    }
  }

  // An error points at an opening bracket, so a text that has none is never refused.
  claim if fails e {
    any pair in notation.brackets { appears_at(source, pair.open, e.offset) }
  }

  // `text` is the plain text since the last note, which escapes break up in the source.
  var segments = List<Segment>(), text = "", done: Size = 0
  spec var text_start = 0
  while next_markup(source, done, notation) is some(markup) {
    // The segments so far and `text` account for every byte that has been read.
    invariant source.is_boundary(done) and 0 <= text_start <= done
    invariant spells(source.bytes[..text_start], segments, notation)
    invariant is_plain_so_far(source, text_start, done, text, notation)
    invariant (text.size == 0) == (text_start == done)
    invariant notation.has_escapes or text.size == 0

    invariant is_tidy(segments) and segments.last()?.kind != :plain

    spec whole = parsed(source, 0, notation)
    spec rest = parsed(source, done, notation)

    invariant if rest succeeds { whole == pieces_of(segments) + after_plain(text, rest) }
    invariant if rest fails fault { whole fails fault }

    match markup {
      :escape(escape) => {
        proof one_more_escape(source, text_start, done, text, escape, notation)
        text.add(source[done..escape.start])
        text.add(source[escape.bracket..escape.end])
        done = escape.end
      }
      :note(note) => {
        text.add(source[done..note.start])
        if text.size > 0 { segments.push(plain(text)) }

        // The text before the note is accounted for, whether or not there was any.
        prove spells(source.bytes[..note.start], segments, notation)
        segments.push(annotated(note.base, note.reading))
        text.clear()
        done = note.end
        spec text_start = done
      }
    }
  }

  text.add(source[done..])
  if text.size > 0 { segments.push(plain(text)) }
  segments
}

type Markup = note(Note) | escape(Escape)

// A marker from byte `start` of the source, and then an opening bracket from `bracket` up to `end`.
type Escape { start: Size, bracket: Size, end: Size }

// A base and its reading, which are written from byte `start` of the source up to `end`. That
// includes the brackets, and the marker if there is one.
type Note { start: Size, end: Size, base: Str, reading: Str }

// Returns the first note or escape in source[done..]. A base never reaches back before `done`.
fn next_markup(source: Str, done: Size, notation: Notation) -> Markup? fails ParseError {
  from source
  require source.is_boundary(done)

  claim if succeeds { is_next_markup(result, source, done, notation) }
  claim if fails e { is_next_fault(e, source, done, notation) }

  stop = scan(source, done, source.size, notation)
  pair = try stop.pair
  if escape_at(stop, notation) is some(escape) { return :escape(escape) }

  note = read_note(source, done, stop.marker, stop.at, pair)

  // Naming the pair saves the prover a long search.
  prove spells_note(
    source.bytes[note.start..note.end],
    note.base,
    note.reading,
    pair,
    notation.markers,
  )
  :note(note)
}

fn escape_at(stop: Stop, notation: Notation) -> Escape? {
  marker = try stop.marker
  pair = try stop.pair
  if not (notation.has_escapes and marker.end == stop.at) { return none }
  Escape { start: marker.start, bracket: stop.at, end: stop.at + pair.open.size }
}

// Where a scan stopped, the marker that a note there would use, and the brackets that open one.
type Stop { at: Size, marker: Span?, pair: read Brackets? }

// Stops at the first opening bracket in source[done..end] that would start a note, or else at
// `end`. What comes after `end` still helps to decide whether one would.
fn scan(source: Str, done: Size, end: Size, notation: Notation) -> Stop {
  from notation
  require source.is_boundary(done), done <= end <= source.size

  claim done <= result.at <= end and (result.pair is none) == (result.at == end)
  claim if result.pair is some(pair) { note_pair(source, done, result.at, notation) == pair }
  claim every passed in done..result.at { note_pair(source, done, passed, notation) is none }
  claim every pair in notation.brackets {
    pair.is_also_prose
      or every passed in done..result.at { not appears_at(source, pair.open, passed) }
  }

  claim as_range(result.marker) == base_marker(source, done, result.at, notation)
  claim if result.marker is some(span) {
    is_working_marker(source, done, span, result.at, notation)
  }

  var markers = PassedMarkers {}
  for at in done..end {
    invariant are_passed(markers, source, done, at, notation)

    // No bracket starts inside a character, so none is skipped.
    prove every pair in notation.brackets {
      if appears_at(source, pair.open, at) { source.is_boundary(at) }
    } by {
      utf8_match(source, pair.open, at)
    }

    if not source.is_boundary(at) { continue }

    if opening_pair(source, done, markers.working, at, notation) is some(pair) {
      return Stop { at, marker: markers.working, pair }
    }

    markers.pass(source, at, notation)
  }

  Stop { at: end, marker: markers.working, pair: none }
}

// What a scan remembers of the markers on its line. A note would use the `working` one. The
// `last_seen` one may be ordinary text, but a shorter marker inside it still doesn't count.
type PassedMarkers { working: Span? = none, last_seen: Span? = none }

// Takes account of the character at `at`, which may start a marker or end the line.
fn PassedMarkers.pass(edit self, source: Str, at: Size, notation: Notation) {
  require at < source.size

  claim every done in 0..=at {
    if are_passed(old self, source, done, at, notation) {
      are_passed(self, source, done, at + 1, notation)
    }
  }

  if is_line_break(source[at]) {
    self = PassedMarkers {}
  } else if longest_size_at(source, notation.markers, at) is some(size) {
    // The | inside a marker such as <|> isn't another one.
    end = at + size
    if @last_seen is some(outer) and end <= outer.end { return }
    @last_seen = Span { start: at, end }

    // A bar with a blank after it separates things, as in a title or a table.
    if not characters.starts_with_blank(source[end..]) { @working = @last_seen }
  }
}

// The first pair of brackets that opens a note at `at`.
fn opening_pair(
  source: Str,
  done: Size,
  marker: Span?,
  at: Size,
  notation: Notation,
) -> read Brackets? {
  from notation
  require at <= source.size
  proved require done <= at and source.is_boundary(done)

  claim result
    == notation.brackets.first_where(pair => is_note_at(source, done, as_range(marker), at, pair))

  for pair in notation.brackets {
    if is_at(source, pair.open, at) and opens_note(source, done, marker, at, pair) { return pair }
  }

  none
}

// Tells a note from an aside such as 東京(1964年), whose text would be lost if it became a reading.
fn opens_note(source: Str, done: Size, marker: Span?, at: Size, pair: Brackets) -> Bool {
  proved require done <= at and source.is_boundary(done) and appears_at(source, pair.open, at)

  claim result == is_note_at(source, done, as_range(marker), at, pair)

  if not pair.is_also_prose { return true }

  after = source[at + pair.open.size..]
  close = find_close(after, pair) else return false
  characters.is_phonetic_text(after[..close.start])
    and (marker is not none or characters.is_last_word_kanji(source[done..at]))
}

// Reads the note whose opening bracket is at `at`.
fn read_note(source: Str, done: Size, marker: Span?, at: Size, pair: Brackets) -> Note
    fails ParseError {
  from source
  proved require done <= at and source.is_boundary(done) and appears_at(source, pair.open, at)
  proved require if marker is some(span) { starts_on_line_before(source, done, span, at) }

  claim if succeeds {
    source.is_boundary(result.start) and source.is_boundary(result.end)
  }

  claim if succeeds { is_one_line(result.base) and is_one_line(result.reading) }
  claim if fails e { e.offset == at }

  claim if succeeds {
    as_written(result) == note_at(source, done, as_range(marker), at, pair)
  }

  claim if fails e {
    note_at(source, done, as_range(marker), at, pair) fails fault and is_report_of(e, fault, source)
  }

  proof utf8_match(source, pair.open, at)
  after = source[at + pair.open.size..]
  close = find_close(after, pair) else fail parse_error_at(source, at, :unclosed)
  reading = after[..close.start]

  // Without a marker, nothing comes between the start of the note and its base.
  lead = marker else {
    start = unmarked_base_start(source, done, at) else fail parse_error_at(source, at, :no_base)
    Span { start, end: start }
  }

  // A caller's long marker can overlap the bracket.
  if lead.end > at or source[lead.end..at].is_blank() { fail parse_error_at(source, at, :no_base) }
  if reading.is_blank() { fail parse_error_at(source, at, :no_reading) }

  end = at + pair.open.size + close.end
  Note { start: lead.start, end, base: source[lead.end..at], reading }
}

// Where the base of a note at `at` starts if it has no marker, which is where the last word does.
fn unmarked_base_start(source: Str, done: Size, at: Size) -> Size? {
  proved require done <= at and source.is_boundary(done) and source.is_boundary(at)

  claim if result is some(start) { done <= start < at and source.is_boundary(start) }
  claim if result is some(start) { is_one_line(source.bytes[start..at]) }
  claim (result is none) == (longest_word(source.bytes[done..at]) is none)
  claim if result is some(start) { longest_word(source.bytes[done..at]) == start - done }

  done + (try characters.last_word(source[done..at])).start
}

// Finds the closing bracket, in either form, given the text after an opening one. The search stops
// at the end of the line or another opening bracket, or one slip would hide pages of text.
fn find_close(text: Str, pair: Brackets) -> Span? {
  claim as_range(result) == closing_bracket(text, pair)
  claim if result is some(close) {
    text.is_boundary(close.start)
      and text.is_boundary(close.end)
      and (text.bytes[close.start..close.end] == pair.close.bytes
        or text.bytes[close.start..close.end] == other_close(pair))
      and lacks(text.bytes[..close.start], pair.close)
      and lacks(text.bytes[..close.start], other_close(pair))
      and is_one_line(text.bytes[..close.start])
  }

  for at in 0..text.size {
    invariant every passed in 0..at {
      not (closes_at(text, pair, passed) or cuts_off_at(text, pair, passed))
    }

    if is_at(text, pair.close, at) { return Span { start: at, end: at + pair.close.size } }
    if pair.other_form is some(other) {
      if is_at(text, other.close, at) { return Span { start: at, end: at + other.close.size } }
      if is_at(text, other.open, at) { break }
    }

    if is_at(text, pair.open, at) or is_line_break(text[at]) { break }
  }

  none
}

// The size of the longest of these symbols that's at `at`.
fn longest_size_at(text: Str, symbols: [Symbol], at: Size) -> Size? {
  require at <= text.size

  claim if result is some(size) {
    any symbol in symbols { appears_at(text, symbol, at) and symbol.size == size }
  }

  claim every symbol in symbols {
    if appears_at(text, symbol, at) { result is some(size) and symbol.size <= size }
  }

  var longest: Size? = none
  for symbol in symbols {
    if is_at(text, symbol, at) { longest = max(longest else 0, symbol.size) }
  }

  longest
}

fn is_at(text: Str, symbol: Symbol, at: Size) -> Bool {
  require at <= text.size

  claim result == appears_at(text, symbol, at)
  claim if result { text.is_boundary(at) and text.is_boundary(at + symbol.size) }

  // The first byte settles it nearly everywhere, and is much quicker to test.
  text.get(at) == symbol[0] and text.bytes[at..].starts_with(symbol)
}

fn is_line_break(byte: u8) -> Bool { byte is '\n' | '\r' }

// The error for a faulty note, with the line and the column of the byte at `offset`.
fn parse_error_at(source: Str, offset: Size, problem: Problem) -> ParseError {
  require source.is_boundary(offset)

  claim result.problem == problem and result.offset == offset and is_placed_right(result, source)

  spec before = source[..offset].chars.remaining()
  var line = 1, column = 1, previous: Char? = none
  for c in source[..offset].chars {
    spec seen = before[..before.size - _rest.chars.remaining().size]

    invariant before == seen + _rest.chars.remaining() and previous == seen.last()
    invariant line == 1 + line_ends(seen)
    invariant column == seen.size - (seen.find_last_where(each => each is '\n' | '\r') else -1)

    if c is '\n' | '\r' {
      if not (c == '\n' and previous == '\r') { line += 1 }
      column = 1
    } else {
      column += 1
    }

    previous = c
  }

  ParseError { problem, offset, line, column }
}
