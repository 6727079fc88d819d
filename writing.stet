// Writing segments back as text. A caller's symbols can run into their neighbors in many ways, so
// this writes a draft, and asks the parser how it would be read.
part of ruby

pub type WriteProblem = plain_text | base | reading

WriteProblem is Shown {
  fn text(self) -> Text {
    match self {
      :plain_text => "the plain text has a bracket that would start a note, and can't be escaped"
      :base => "the base wouldn't read back in this notation"
      :reading => "the reading wouldn't read back in this notation"
    }
  }
}

// The first segment that can't be written. `segment` is its position in the caller's list, from 0.
pub data WriteError { problem: WriteProblem, segment: Int }

WriteError is Shown {
  fn text(self) -> Text { "segment {@segment}: {@problem}" }
}

// Returns a text that parses back to the same base text, with the same guides over the same
// characters. It uses the notation's first pair of brackets and its first marker. A base gets the
// marker only if its note wouldn't read back without one, unless `marks_every_base` is set. If
// the notation has escapes, each bracket in plain text that would start a note is escaped.
pub fn write(
  segments: [Segment],
  notation: Notation = aozora,
  marks_every_base: Bool = false,
) -> Text fails WriteError {
  claim never panics except [draft_was_misread]
  claim terminates
  claim if succeeds {
    parse(result, notation) succeeds and is_same_ruby(parse(result, notation), segments)
  }

  // A refusal names one of the caller's segments, and a problem that its kind can have.
  claim if fails e {
    0 <= e.segment < segments.size
      and (e.problem == :plain_text) == (segments[e.segment].kind == :plain)
  }

  var draft = Draft { segments, notation, marks_every_base }, first: Size = 0

  // Each note is tried in a short draft, which starts where the note before it ended. Trying it in
  // the whole draft would take quadratic time as JavaScript, which copies a string that's read
  // after it has grown.
  var trial = Draft { segments, notation, marks_every_base }
  for i, segment in segments {
    if segment.kind == :plain { continue }
    trial.set_note(first, i)
    draft.append(trial)
    first = i + 1
  }

  draft.add_plain(first, segments.size, following: "")

  // Each note was tried before anything came after it, which could change how it's read.
  if draft.first_fault() is some(fault) { fail fault }

  // A slip in the draft would move a guide with no sign of it, so the whole text is read back.
  if not reads_back(draft.text, segments, notation) { draft_was_misread() }
  draft.text
}

fn draft_was_misread() -> never { panic("a draft with no fault didn't read back") }

fn reads_back(text: Str, segments: [Segment], notation: Notation) -> Bool {
  again = parse(text, notation) catch _ { return false }
  base_text(again) == base_text(segments) and placed_notes(again) == placed_notes(segments)
}

// Each note's base and reading, after the byte of the base text where it starts.
fn placed_notes(segments: [Segment]) -> List<(Int, Str, Str)> {
  claim result.map(((at, base, reading)) => (at, base.bytes, reading.bytes)) == notes_in(segments)

  var notes = List<(Int, Str, Str)>(), offset = 0
  for i, segment in segments {
    invariant offset == joined_texts(segments[..i]).size

    if segment.kind == :annotated { notes.push((offset, segment.text, segment.reading)) }
    offset += segment.text.size
  }

  notes
}

// Whether two lists have the same base text, with the same guides over the same characters.
pub spec fn is_same_ruby(a: [Segment], b: [Segment]) -> Bool {
  joined_texts(a) == joined_texts(b) and notes_in(a) == notes_in(b)
}

spec fn notes_in(segments: [Segment]) -> List<(Int, [u8], [u8])> {
  last = segments.last() else return []
  before = segments[..segments.size - 1]
  if last.kind == :plain { return notes_in(before) }
  notes_in(before) + [(joined_texts(before).size, last.text.bytes, last.reading.bytes)]
}

// The text so far, and where its markup is meant to be. It may have faults.
type Draft {
  segments: [Segment],
  notation: read Notation,
  marks_every_base: Bool,
  text: Text = "",
  places: List<Place> = [],
}
  claim every place in @places { place.segment < @segments.size and is_within(place, @text) }
  claim every i in 1..@places.size { @places[i - 1].end <= @places[i].bracket.start }

// Where a segment's note is in a draft, or an escape in its plain text. `lead` is the marker, or
// the empty place for one, and `bracket` is the opening one.
type Place { segment: Size, lead: Span, bracket: Span, end: Size }

spec fn is_within(place: Place, text: Str) -> Bool {
  place.lead.start <= place.lead.end <= place.bracket.start <= place.bracket.end <= place.end
    and text.is_boundary(place.bracket.start)
    and text.is_boundary(place.bracket.end)
    and text.is_boundary(place.end)
}

// Makes the draft just the plain segments from `first` on, and then the note at `position`.
fn Draft.set_note(edit self, first: Size, position: Size) {
  proved require first <= position < @segments.size

  if not @marks_every_base {
    @set_note_with("", first, position)

    // A marker can't mend a reading.
    if @first_fault()?.problem is none | some(:reading) { return }
  }

  @set_note_with(first_marker(@notation), first, position)
}

fn Draft.set_note_with(edit self, marker: Str, first: Size, position: Size) {
  proved require first <= position < @segments.size

  claim @segments == old @segments

  @places.clear()
  @text.clear()

  segment = @segments[position]
  pair = @notation.brackets.first()
  open = if pair is some(brackets) { brackets.open[..] } else { "" }
  close = if pair is some(brackets) { brackets.close[..] } else { "" }
  @add_plain(first, position, following: "{marker}{segment.text}{open}{segment.reading}{close}")

  lead = @add(marker)
  _ = @add(segment.text)
  bracket = @add(open)
  _ = @add(segment.reading)
  end = @add(close).end
  @places.push(Place { segment: position, lead, bracket, end })
}

// Adds the plain segments from `first` up to `end`, as one text, and escapes each bracket that
// would start a note. What follows them helps to decide that.
fn Draft.add_plain(edit self, first: Size, end: Size, following: Str) {
  proved require first <= end <= @segments.size

  claim @extends(old self)

  var source = base_text(@segments[first..end])
  size = source.size
  source.add(following)

  marker = first_marker(@notation)
  var done: Size = 0, position = first, segment_start: Size = 0
  loop {
    invariant first <= position <= end
      and segment_start <= done
      and segment_start == joined_texts(@segments[first..position]).size
    decreases size - done

    stop = scan(source, done, size, @notation)
    pair = stop.pair else break
    proof utf8_match(source, pair.open, stop.at)

    // A bracket that runs on into the note is the note's fault.
    if stop.at + pair.open.size > size { break }

    while segment_start + @segments[position].text.size <= stop.at {
      invariant first <= position < end
        and segment_start <= stop.at
        and segment_start == joined_texts(@segments[first..position]).size

      segment_start += @segments[position].text.size
      position += 1
    }

    _ = @add(source[done..stop.at])
    lead = @add(marker)
    bracket = @add(pair.open)
    @places.push(Place { segment: position, lead, bracket, end: bracket.end })
    done = stop.at + pair.open.size
  }

  _ = @add(source[done..size])
}

spec fn Draft.extends(self, earlier: Draft) -> Bool {
  appears_at(@text, earlier.text, 0)
    and @text.is_boundary(earlier.text.size)
    and earlier.places.size <= @places.size
    and @places[..earlier.places.size] == earlier.places
    and @segments == earlier.segments
    and @notation == earlier.notation
}

// Adds to the text, and says where that went.
fn Draft.add(edit self, more: Str) -> Span {
  claim @extends(old self) and @places == old @places
  claim result.start == (old @text).size and result.end == @text.size

  start = @text.size
  @text.add(more)
  Span { start, end: @text.size }
}

// Adds another draft's text, with its markup.
fn Draft.append(edit self, other: Draft) {
  proved require other.segments == @segments

  claim @segments == old @segments

  offset = @add(other.text).start
  for place in other.places {
    @places.push(Place {
      segment: place.segment,
      lead: moved(place.lead, offset),
      bracket: moved(place.bracket, offset),
      end: place.end + offset,
    })
  }
}

fn moved(span: Span, offset: Size) -> Span {
  Span { start: span.start + offset, end: span.end + offset }
}

// It's empty if the notation has none, and whatever needed it then doesn't read back.
fn first_marker(notation: Notation) -> Str {
  if notation.markers.first() is some(marker) { marker } else { "" }
}

// The first place that wouldn't be read as it's meant to be.
fn Draft.first_fault(self) -> WriteError? {
  for i, place in @places {
    done = if i == 0 { 0 } else { @places[i - 1].end }
    if @problem_at(done, place) is some(problem) {
      return WriteError { problem, segment: place.segment }
    }
  }

  none
}

// `done` is where the markup before this place ends.
fn Draft.problem_at(self, done: Size, place: Place) -> WriteProblem? {
  if @segments[place.segment].kind == :plain {
    return if @is_escape_read_back(done, place) { none } else { :plain_text }
  }

  if not @is_base_read_back(done, place) { return :base }
  if not @is_reading_read_back(place) { return :reading }
  none
}

fn Draft.is_escape_read_back(self, done: Size, place: Place) -> Bool {
  escape_at(scan(@text, done, place.end, @notation), @notation)
    == Escape { start: place.lead.start, bracket: place.bracket.start, end: place.end }
}

// This supposes that the reading is sound, so that a base is at fault whether or not that is.
fn Draft.is_base_read_back(self, done: Size, place: Place) -> Bool {
  stop = scan(@text, done, place.bracket.start, @notation)
  if stop.pair is not none or @segments[place.segment].text.is_blank() { return false }
  if stop.marker is some(marker) { return marker == place.lead }

  before = @text[done..place.bracket.start]
  needs_kanji = @notation.brackets.first() is some(pair) and pair.is_also_prose
  not @marks_every_base
    and place.lead.start == place.lead.end
    and unmarked_base_start(@text, done, place.bracket.start) == place.lead.start
    and (not needs_kanji or letters.is_last_word_kanji(before))
}

fn Draft.is_reading_read_back(self, place: Place) -> Bool {
  pair = @notation.brackets.first() else return false
  reading = @segments[place.segment].reading
  find_close(@text[place.bracket.end..], pair)?.start == reading.size
    and not reading.is_blank()
    and (not pair.is_also_prose or letters.is_phonetic_text(reading))
}
