// The text that `write` has so far, and how the parser would read it.
part of ruby

// A text, and where its markup is meant to be. It only ever grows, and it may have faults. A marker
// or a bracket that the notation lacks is left out, and is found with the other faults, since one
// of those may come before it.
type Draft { request: Request, text: Text = "", places: List<Place> = [] }
  claim every place in @places {
    is_of_segment(place, @request.segments) and is_within(place, @text)
  }
  claim every i in 1..@places.size { @places[i - 1].end <= @places[i].scan_end() }

// Where an escape or a note is in a draft, and which segment it's written for.
type Place { kind: PlaceKind, segment: Size, marker: Span?, end: Size }
type PlaceKind = escape | note(NoteSpans)
type NoteSpans { base: Span, reading: Span }

// Adds the plain segments from `first` up to `end`, as one text, and escapes each bracket that
// would start a note. What follows them helps to decide that.
fn Draft.add_plain(edit self, first: Size, end: Size, following: Str) {
  proved require first <= end <= @request.segments.size, are_plain(@request.segments[first..end])

  claim @request.segments == old @request.segments

  run = @request.segments[first..end]
  var source = base_text(run)
  size = source.size
  source.add(following)
  @text.reserve(source.size)

  var done: Size = 0, owner = SegmentCursor {}
  while bracket_to_escape(source, done, size, @request.notation) is some(bracket) {
    invariant owner.start <= done and is_cursor_in(owner, run)
    decreases size - done

    owner.advance(run, bracket.start)
    _ = @add(source[done..bracket.start])
    @add_escape(first + owner.position, source[bracket.start..bracket.end])
    done = bracket.end
  }

  _ = @add(source[done..size])
}

// The first opening bracket in source[done..end] that would start a note.
fn bracket_to_escape(source: Str, done: Size, end: Size, notation: Notation) -> Span? {
  require source.is_boundary(done), done <= end <= source.size

  claim if result is some(bracket) {
    done <= bracket.start < bracket.end <= end
      and source.is_boundary(bracket.start)
      and source.is_boundary(bracket.end)
  }

  stop = scan(source, done, end, notation)
  pair = try stop.pair
  proof utf8_match(source, pair.open, stop.at)

  // A bracket that runs on into the note is the note's fault.
  if stop.at + pair.open.size > end { return none }
  Span { start: stop.at, end: stop.at + pair.open.size }
}

// One of some segments, and the byte of their base text where it starts.
type SegmentCursor { position: Size = 0, start: Size = 0 }

// Moves on to the segment that has the byte `at` of the base text.
fn SegmentCursor.advance(edit self, segments: [Segment], at: Size) {
  proved require is_cursor_in(self, segments), @start <= at < joined_texts(segments).size

  claim is_cursor_in(self, segments) and @position < segments.size and @start <= at

  while @start + segments[@position].text.size <= at {
    invariant is_cursor_in(self, segments) and @position < segments.size and @start <= at

    @start += segments[@position].text.size
    @position += 1
  }
}

fn Draft.add_escape(edit self, position: Size, bracket: Str) {
  proved require position < @request.segments.size, @request.segments[position].kind == :plain

  claim @request.segments == old @request.segments

  marker = @add_marker()
  end = @add(bracket).end
  @places.push(Place { kind: :escape, segment: position, marker, end })
}

fn Draft.add_note(edit self, position: Size, is_marked: Bool) {
  proved require position < @request.segments.size, @request.segments[position].kind == :annotated

  claim @request.segments == old @request.segments

  segment = @request.segments[position]
  pair = @request.notation.brackets.first()

  marker = if is_marked { @add_marker() } else { none }
  base = @add(segment.text)
  if pair is some(brackets) { _ = @add(brackets.open) }
  reading = @add(segment.reading)
  if pair is some(brackets) { _ = @add(brackets.close) }

  kind = PlaceKind.note(NoteSpans { base, reading })
  @places.push(Place { kind, segment: position, marker, end: @text.size })
}

// Adds the notation's first marker, if it has any.
fn Draft.add_marker(edit self) -> Span? { @add(try @request.notation.markers.first()) }

// Adds to the text, and says where that went.
fn Draft.add(edit self, more: Str) -> Span {
  claim @text == old @text + more.bytes and @text.is_boundary(result.start)
  claim @places == old @places and @request.segments == old @request.segments
  claim result.start == (old @text).size and result.end == @text.size

  start = @text.size
  @text.add(more)
  Span { start, end: @text.size }
}

// Adds another draft's text, with its markup.
fn Draft.append(edit self, other: Draft) {
  proved require other.request.segments == @request.segments

  claim @request.segments == old @request.segments

  offset = @add(other.text).start
  for place in other.places { @places.push(place.moved(offset)) }
}

fn Place.moved(self, offset: Size) -> Place {
  kind: PlaceKind = match @kind {
    :escape => :escape
    :note(note) =>
      :note(NoteSpans { base: moved(note.base, offset), reading: moved(note.reading, offset) })
  }

  Place {
    kind,
    segment: @segment,
    marker: @marker.map(span => moved(span, offset)),
    end: @end + offset,
  }
}

fn moved(span: Span, offset: Size) -> Span {
  Span { start: span.start + offset, end: span.end + offset }
}

// The first place that wouldn't be read as it's meant to be.
fn Draft.first_fault(self) -> WriteError? {
  for i, place in @places {
    done = if i == 0 { 0 } else { @places[i - 1].end }
    if @problem_at(done, place) is some(problem) {
      return WriteError { problem, segment: place.segment }
    }
  }

  none
}

// `done` is where the markup before this place ends.
fn Draft.problem_at(self, done: Size, place: Place) -> WriteProblem? {
  proved require is_within(place, @text), @text.is_boundary(done), done <= place.scan_end()

  claim never panics

  match place.kind {
    :escape => if not @is_escape_read_back(done, place) { return :plain_text }
    :note(note) => {
      if not @is_base_read_back(done, place.marker, note.base) { return :base }
      if not @is_reading_read_back(note.reading) { return :reading }
    }
  }

  none
}

fn Draft.is_escape_read_back(self, done: Size, place: Place) -> Bool {
  marker = place.marker else return false
  escape_at(scan(@text, done, place.end, @request.notation), @request.notation)
    == Escape { start: marker.start, bracket: marker.end, end: place.end }
}

// This supposes that the reading is sound, so that a base is at fault whether or not that is.
fn Draft.is_base_read_back(self, done: Size, marker: Span?, base: Span) -> Bool {
  stop = scan(@text, done, base.end, @request.notation)
  if stop.pair is not none or stop.marker != marker { return false }
  if @text[base.start..base.end].is_blank() { return false }
  if marker is not none { return true }

  needs_kanji = @request.notation.brackets.first() is some(pair) and pair.is_also_prose
  not @request.marks_every_base
    and unmarked_base_start(@text, done, base.end) == base.start
    and (not needs_kanji or characters.is_last_word_kanji(@text[done..base.end]))
}

fn Draft.is_reading_read_back(self, span: Span) -> Bool {
  pair = @request.notation.brackets.first() else return false
  reading = @text[span.start..span.end]
  find_close(@text[span.start..], pair)?.start == reading.size
    and not reading.is_blank()
    and (not pair.is_also_prose or characters.is_phonetic_text(reading))
}

// Only claims use the rest of this file.

// An escape is in plain text, and a note is an annotated segment.
spec fn is_of_segment(place: Place, segments: [Segment]) -> Bool {
  place.segment < segments.size
    and (place.kind is :escape) == (segments[place.segment].kind == :plain)
}

// Whether the place's parts are whole characters of the text, in order.
spec fn is_within(place: Place, text: Str) -> Bool {
  text.is_boundary(place.end)
    and (if place.marker is some(marker) { marker.start <= marker.end <= place.end })
    and if place.kind is :note(note) {
      note.base.start <= note.base.end <= note.reading.start <= note.reading.end <= place.end
        and text.is_boundary(note.base.start)
        and text.is_boundary(note.base.end)
        and text.is_boundary(note.reading.start)
        and text.is_boundary(note.reading.end)
    }
}

// How far the text is scanned to check a place.
spec fn Place.scan_end(self) -> Int {
  if @kind is :note(note) { note.base.end } else { @end }
}

spec fn is_cursor_in(cursor: SegmentCursor, segments: [Segment]) -> Bool {
  cursor.position <= segments.size
    and cursor.start == joined_texts(segments[..cursor.position]).size
}

spec fn are_plain(segments: [Segment]) -> Bool {
  every segment in segments { segment.kind == :plain }
}
