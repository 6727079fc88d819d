// Ruby is the small pronunciation guide above a word, which plain text keeps in brackets after it,
// as in 漢字《かんじ》. `parse` turns such text into plain and annotated segments, and `write`
// turns them back.

pub module

part notations, parsing, writing, drafts, aligning
part specs/grammar, specs/spelling, specs/aligning
part proofs/parsing, proofs/aligning

pub type Kind = plain | annotated

// A piece of the base text, and how it's read. Show the reading above the text only if the segment
// is annotated. A plain segment's reading is its text, except that `align` keeps the spelling of
// the reading that it was given, such as ごむ for ゴム, and its spaces. So where `align` has
// trimmed spaces at an end of the word, a plain segment's text or its reading may be empty.
pub data Segment { kind: Kind, text: Text, reading: Text }

// Text that has no guide, and is read as it's written.
pub fn plain(text: Str) -> Segment { Segment { kind: :plain, text, reading: text } }

// A base with a guide above it.
pub fn annotated(base: Str, reading: Str) -> Segment {
  Segment { kind: :annotated, text: base, reading }
}

// Returns the text without its guides.
pub fn base_text(segments: [Segment]) -> Text {
  claim result == joined_texts(segments)

  var joined = ""
  for segment in segments { joined.add(segment.text) }
  joined
}

// Returns the text with each base replaced by its reading.
pub fn full_reading(segments: [Segment]) -> Text {
  claim result == joined_readings(segments)

  var joined = ""
  for segment in segments { joined.add(segment.reading) }
  joined
}

pub spec fn joined_texts(segments: [Segment]) -> [u8] {
  segments.flat_map(segment => segment.text.bytes)
}

pub spec fn joined_readings(segments: [Segment]) -> [u8] {
  segments.flat_map(segment => segment.reading.bytes)
}

// Whether no segment is empty, and no two plain ones are neighbors.
pub spec fn is_tidy(segments: [Segment]) -> Bool {
  every segment in segments { segment.text.size > 0 and segment.reading.size > 0 }
    and every i in 1..segments.size { segments[i - 1].kind != :plain or segments[i].kind != :plain }
}

// Whether each guide has a base and a reading that aren't blank.
pub spec fn are_notes_complete(segments: [Segment]) -> Bool {
  every segment in segments {
    segment.kind == :plain or not (segment.text.is_blank() or segment.reading.is_blank())
  }
}
