// What the helpers in parsing.stet claim, from which the claims on `parse` follow.
part of ruby

// Whether this is the first note or escape in source[done..], or there's none.
spec fn is_next_markup(markup: Markup?, source: Str, done: Int, notation: Notation) -> Bool {
  require 0 <= done <= source.size

  match markup {
    some(:escape(escape)) => first_escape(source, done, notation)
        == WrittenEscape { start: escape.start, bracket: escape.bracket, end: escape.end }
      and is_escape(source, done, escape, notation)
      and source.is_boundary(escape.start)
      and source.is_boundary(escape.bracket)
      and source.is_boundary(escape.end)
    some(:note(note)) => first_escape(source, done, notation) is none
      and first_note(source, done, notation) returns found
      and found == as_written(note)
      and is_note(source, done, note, notation)
    none => first_escape(source, done, notation) is none
      and first_note(source, done, notation) returns none
      and has_no_note(source.bytes[done..], notation)
  }
}

// Whether the first markup in source[done..] is a faulty note, and this reports it.
spec fn is_next_fault(error: ParseError, source: Str, done: Int, notation: Notation) -> Bool {
  require 0 <= done <= source.size

  first_escape(source, done, notation) is none
    and first_note(source, done, notation) fails fault
    and is_report_of(error, fault, source)
    and any pair in notation.brackets { appears_at(source, pair.open, error.offset) }
}

spec fn is_note(source: Str, done: Int, note: Note, notation: Notation) -> Bool {
  0 <= done <= note.start < note.end
    and source.is_boundary(note.start)
    and source.is_boundary(note.end)
    and not (note.base.is_blank() or note.reading.is_blank())
    and has_no_note(source.bytes[done..note.start], notation)
    and has_no_note(note.base, notation)
    and is_one_line(note.base)
    and is_one_line(note.reading)
    and any pair in notation.brackets {
      spells_note(
        source.bytes[note.start..note.end],
        note.base,
        note.reading,
        pair,
        notation.markers,
      )
    }
}

spec fn is_escape(source: [u8], done: Int, escape: Escape, notation: Notation) -> Bool {
  notation.has_escapes
    and 0 <= done <= escape.start < escape.bracket < escape.end <= source.size
    and has_no_note(source[done..escape.start], notation)
    and not characters.is_blank_at(source, escape.bracket)
    and any marker in notation.markers { marker == source[escape.start..escape.bracket] }
    and any pair in notation.brackets { pair.open == source[escape.bracket..escape.end] }
}

// Whether these are the markers that a scan from `done` remembers when it reaches `at`.
spec fn are_passed(
  markers: PassedMarkers,
  source: Str,
  done: Int,
  at: Int,
  notation: Notation,
) -> Bool {
  require 0 <= done, at <= source.size

  as_range(markers.working) == base_marker(source, done, at, notation)
    and as_range(markers.last_seen) == last_marker(source, done, at, notation)
}

spec fn is_working_marker(source: Str, done: Int, span: Span, at: Int, notation: Notation) -> Bool {
  starts_on_line_before(source, done, span, at)
    and not characters.is_blank_at(source, span.end)
    and any symbol in notation.markers { symbol == source.bytes[span.start..span.end] }
}

// Whether the span is whole characters that start in source[done..at], on the line of `at`.
spec fn starts_on_line_before(source: Str, done: Int, span: Span, at: Int) -> Bool {
  done <= span.start < span.end
    and span.start < at <= source.size
    and source.is_boundary(span.start)
    and source.is_boundary(span.end)
    and is_one_line(source.bytes[span.start..at])
}

spec fn as_written(note: Note) -> WrittenNote {
  WrittenNote {
    start: note.start,
    end: note.end,
    base: note.base.bytes,
    reading: note.reading.bytes,
  }
}

spec fn as_range(span: Span?) -> Range? { Range { start: (try span).start, end: (try span).end } }

// Whether source[start..done] is `text` with its escapes, whatever plain text comes after it.
spec fn is_plain_so_far(
  source: [u8],
  start: Int,
  done: Int,
  text: [u8],
  notation: Notation,
) -> Bool {
  0 <= start <= done and every end in done..=source.size {
    if has_no_note(source[done..end], notation) {
      spells_plain(source[start..end], text + source[done..end], notation)
    }
  }
}

proof fn one_more_escape(
  source: [u8],
  start: Int,
  done: Int,
  text: [u8],
  escape: Escape,
  notation: Notation,
) {
  require is_plain_so_far(source, start, done, text, notation),
    is_escape(source, done, escape, notation)

  spec before = text + source[done..escape.start]
  spec after = before + source[escape.bracket..escape.end]
  claim is_plain_so_far(source, start, escape.end, after, notation)
}
