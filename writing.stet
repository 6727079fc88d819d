// Writing segments back as text. A caller's symbols can run into their neighbors in many ways, so
// this writes a draft, and asks the parser how it would be read.
part of ruby

pub type WriteProblem = plain_text | base | reading

WriteProblem is Shown {
  fn text(self) -> Text {
    match self {
      :plain_text => "the plain text has a bracket that would start a note, and can't be escaped"
      :base => "the base wouldn't read back in this notation"
      :reading => "the reading wouldn't read back in this notation"
    }
  }
}

// The first segment that can't be written. `segment` is its position in the caller's list, from 0.
pub data WriteError { problem: WriteProblem, segment: Int }

WriteError is Shown {
  fn text(self) -> Text { "segment {@segment}: {@problem}" }
}

// Returns a text that parses back to the same base text, with the same guides over the same
// characters. It uses the notation's first pair of brackets and its first marker. A base gets the
// marker only if its note wouldn't read back without one, unless `marks_every_base` is set. If
// the notation has escapes, each bracket in plain text that would start a note is escaped.
pub fn write(
  segments: [Segment],
  notation: Notation = aozora,
  marks_every_base: Bool = false,
) -> Text fails WriteError {
  claim never panics except [draft_was_misread]
  claim terminates
  claim if succeeds {
    parse(result, notation) succeeds and is_same_ruby(parse(result, notation), segments)
  }

  // A refusal names one of the caller's segments, and a problem that its kind can have.
  claim if fails e {
    0 <= e.segment < segments.size
      and (e.problem == :plain_text) == (segments[e.segment].kind == :plain)
  }

  request = Request { segments, notation, marks_every_base }
  var draft = Draft { request }, first: Size = 0
  for i, segment in segments {
    if segment.kind == :plain { continue }
    draft.append(passage(request, first, i))
    first = i + 1
  }

  draft.add_plain(first, segments.size, following: "")

  // Each note was tried before anything came after it, which could change how it's read.
  if draft.first_fault() is some(fault) { fail fault }

  // A slip in the draft would move a guide with no sign of it, so the whole text is read back.
  if not reads_back(draft.text, segments, notation) { draft_was_misread() }
  draft.text
}

// What `write` was asked for.
type Request { segments: [Segment], notation: read Notation, marks_every_base: Bool }

// Returns a short draft of the plain segments from `first` on, and then the note at `position`,
// which has a marker if it needs one. Trying the note in the whole draft would take quadratic time
// as JavaScript, which copies a string that's read after it has grown.
fn passage(request: Request, first: Size, position: Size) -> Draft {
  proved require is_passage(request.segments, first, position)

  claim result.request.segments == request.segments

  if not request.marks_every_base {
    unmarked = passage_with(request, first, position, is_marked: false)

    // A marker can't mend a reading.
    if unmarked.first_fault()?.problem is none | some(:reading) { return unmarked }
  }

  passage_with(request, first, position, is_marked: true)
}

fn passage_with(request: Request, first: Size, position: Size, is_marked: Bool) -> Draft {
  proved require is_passage(request.segments, first, position)

  claim result.request.segments == request.segments

  var note = Draft { request }
  note.add_note(position, is_marked)
  if first == position { return note }

  var draft = Draft { request }
  draft.add_plain(first, position, following: note.text)
  draft.append(note)
  draft
}

spec fn is_passage(segments: [Segment], first: Int, position: Int) -> Bool {
  0 <= first <= position < segments.size
    and are_plain(segments[first..position])
    and segments[position].kind == :annotated
}

fn draft_was_misread() -> never { panic("a draft with no fault didn't read back") }

fn reads_back(text: Str, segments: [Segment], notation: Notation) -> Bool {
  again = parse(text, notation) catch _ { return false }
  base_text(again) == base_text(segments) and placed_notes(again) == placed_notes(segments)
}

// Each note's base and reading, after the byte of the base text where it starts.
fn placed_notes(segments: [Segment]) -> List<(Int, Str, Str)> {
  claim result.map(((at, base, reading)) => (at, base.bytes, reading.bytes)) == notes_in(segments)

  var notes = List<(Int, Str, Str)>(), offset = 0
  for i, segment in segments {
    invariant offset == joined_texts(segments[..i]).size

    if segment.kind == :annotated { notes.push((offset, segment.text, segment.reading)) }
    offset += segment.text.size
  }

  notes
}

// Whether two lists have the same base text, with the same guides over the same characters.
pub spec fn is_same_ruby(a: [Segment], b: [Segment]) -> Bool {
  joined_texts(a) == joined_texts(b) and notes_in(a) == notes_in(b)
}

spec fn notes_in(segments: [Segment]) -> List<(Int, [u8], [u8])> {
  last = segments.last() else return []
  before = segments[..segments.size - 1]
  if last.kind == :plain { return notes_in(before) }
  notes_in(before) + [(joined_texts(before).size, last.text.bytes, last.reading.bytes)]
}
