// What it means to write segments in a notation. Only claims use this file.
part of ruby

// Whether `source` is these segments, written out one after another with nothing added or left out.
pub spec fn spells(source: [u8], segments: [Segment], notation: Notation) -> Bool {
  last = segments.last() else return source.size == 0
  any at in 0..source.size {
    spells(source[..at], segments[..segments.size - 1], notation)
      and spells_one(source[at..], last, notation)
  }
}

pub spec fn spells_one(written: [u8], segment: Segment, notation: Notation) -> Bool {
  match segment.kind {
    :plain => segment.text == segment.reading and spells_plain(written, segment.text, notation)
    :annotated => any pair in notation.brackets {
      spells_note(written, segment.text, segment.reading, pair, notation.markers)
    }
  }
}

// Whether `written` is the text with nothing added but the markers of escapes, and has no note.
pub spec fn spells_plain(written: [u8], text: [u8], notation: Notation) -> Bool {
  decreases written.size
  claim if result { written.size >= text.size }

  if written == text { return has_no_note(text, notation) }

  notation.has_escapes and any at in 0..written.size {
    any bracket in 0..text.size {
      spells_plain(written[..at], text[..bracket], notation)
        and spells_escape(written[at..], text[bracket..], notation)
    }
  }
}

// Whether `written` is a marker and then the text, which is an opening bracket and then no note.
pub spec fn spells_escape(written: [u8], text: [u8], notation: Notation) -> Bool {
  not characters.is_blank_at(text, 0)
    and any marker in notation.markers { written == marker.bytes + text }
    and any pair in notation.brackets {
      appears_at(text, pair.open, 0) and has_no_note(text[pair.open.size..], notation)
    }
}

pub spec fn spells_note(
  written: [u8],
  base: [u8],
  reading: [u8],
  pair: Brackets,
  markers: [Symbol],
) -> Bool {
  unclosed = base + pair.open.bytes + reading
  lacks(reading, pair.close)
    and lacks(reading, other_close(pair))
    and (is_written_as(written, unclosed + pair.close.bytes, base, markers)
      or is_written_as(written, unclosed + other_close(pair), base, markers))
}

// A pair with just one form has the same brackets in its other one.
pub spec fn other_open(pair: Brackets) -> [u8] {
  if pair.other_form is some(other) { other.open.bytes } else { pair.open.bytes }
}

pub spec fn other_close(pair: Brackets) -> [u8] {
  if pair.other_form is some(other) { other.close.bytes } else { pair.close.bytes }
}

// Whether `written` is the note, alone or after a marker.
pub spec fn is_written_as(written: [u8], note: [u8], base: [u8], markers: [Symbol]) -> Bool {
  // A bar with a space after it separates things, so it's never removed with a note.
  is_marked = not characters.is_blank_at(base, 0)
    and any marker in markers { written == marker.bytes + note }

  written == note or is_marked
}

// Whether the text has no opening bracket, apart from those that prose uses too.
pub spec fn has_no_note(text: [u8], notation: Notation) -> Bool {
  every pair in notation.brackets { pair.is_also_prose or lacks(text, pair.open) }
}

pub spec fn lacks(text: [u8], symbol: [u8]) -> Bool {
  every at in 0..text.size { not appears_at(text, symbol, at) }
}
