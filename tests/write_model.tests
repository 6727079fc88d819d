// Compares `write` with slow models, which know the rules of reading only by calling `parse`.
import ruby { Brackets, Notation, Segment, WriteError }
import ./short_lists { lists_of }
import ./tokens { Markers, Pairs, Token, notation_of, style_of }

const notations: List<Notation> = [
  ruby.aozora,
  ruby.square_brackets,
  ruby.braces,
  ruby.parentheses,
  ruby.web_novel,
]

// The segments as `parse` would give them.
fn tidied(segments: [Segment]) -> List<Segment> {
  segments
    .filter(segment => segment.kind == :annotated or segment.text != "")
    .chunks_by(segment => segment.kind)
    .flat_map(run => if run[0].kind == :plain {
      [ruby.plain(ruby.base_text(run))]
    } else {
      copy run
    })
}

fn reads_as(text: Str, segments: [Segment], notation: Notation) -> Bool {
  (ruby.parse(text, notation) catch _ { return false }) == tidied(segments)
}

// The model for the package's own notations, in which each symbol is one character.
fn model(segments: [Segment], notation: Notation, marks_every_base: Bool) -> Text fails WriteError {
  var text = ""
  for i, segment in segments {
    if segment.kind == :plain {
      text = with_plain(text, segments, i, notation)
        else fail WriteError { problem: :plain_text, segment: i }
      continue
    }

    if with_note(
      text,
      segments[..i],
      ruby.annotated(segment.text, "ね"),
      notation,
      marks_every_base,
    ) is none {
      fail WriteError { problem: :base, segment: i }
    }

    text = with_note(text, segments[..i], segment, notation, marks_every_base)
      else fail WriteError { problem: :reading, segment: i }
  }

  text
}

fn with_note(
  text: Str,
  before: [Segment],
  note: Segment,
  notation: Notation,
  is_marked: Bool,
) -> Text? {
  pair = notation.brackets[0]
  markers: List<Text> = if is_marked { ["｜"] } else { ["", "｜"] }
  markers
    .map(marker => "{text}{marker}{note.text}{pair.open}{note.reading}{pair.close}")
    .first_where(written => reads_as(written, before + [note], notation))
}

fn with_plain(text: Str, segments: [Segment], position: Int, notation: Notation) -> Text? {
  end = position
    + (segments[position..].find_where(each => each.kind == :annotated)
      else (segments.size - position))
  rest = ruby.base_text(segments[position..end]).char_list()

  var written = copy text
  for i, c in segments[position].text.char_list() {
    if is_opening(c, notation) {
      // The bracket is tried with all that comes before the next one.
      next = i
        + 1
        + (rest[i + 1..].find_where(each => is_opening(each, notation)) else (rest.size - i - 1))
      meant = segments[..position] + [ruby.plain(Text.from_chars(rest[..next]))]
      if not reads_as(written + Text.from_chars(rest[i..next]), meant, notation) {
        if not notation.has_escapes { return none }
        written.add("｜")
      }
    }

    written.push_char(c)
  }

  written
}

fn is_opening(c: Char, notation: Notation) -> Bool {
  notation.brackets.any(pair => pair.open == "{c}")
}

type Outcome = written(Text) | refused(WriteError)

fn expect_same_as_model(segments: [Segment], notation: Notation, marks_every_base: Bool) {
  expected = Outcome.written(model(segments, notation, marks_every_base)) catch e { :refused(e) }
  actual = Outcome.written(ruby.write(segments, notation, marks_every_base)) catch e { :refused(e) }
  expect (segments, actual) == (segments, expected)
}

// The characters that matter most to a notation. Its last pair gives the full-width brackets.
fn alphabet(notation: Notation) -> List<Text> {
  first = notation.brackets[0]
  last = notation.brackets[notation.brackets.size - 1]
  Set<Text>.of(["猫", "ね", " ", "\n", "|", first.open, first.close, last.open, last.close]).keys()
}

test "every short text is written as the model does, wherever a base starts in it" {
  set_time_limit(120s)

  notation = each(ruby.aozora, ruby.parentheses, ruby.web_novel)
  for parts in lists_of(alphabet(notation), 4) {
    expect_same_as_model(parts.map(part => ruby.plain(part)), notation, false)
    for start in 0..parts.size {
      note = ruby.annotated(parts[start..].join(""), "ね")
      expect_same_as_model([ruby.plain(parts[..start].join("")), note], notation, false)
    }
  }
}

test "every short base and reading is written as the model does" {
  set_time_limit(120s)

  notation = notations[each(0..notations.size)]
  marks_every_base = each(false, true)
  for parts in lists_of(alphabet(notation), 3) {
    for start in 0..=parts.size {
      note = ruby.annotated(parts[..start].join(""), parts[start..].join(""))
      expect_same_as_model([note], notation, marks_every_base)
    }
  }
}

// Random parts would seldom make a sound note, so some have just a few.
type Few = List<Token> where it.size <= 3
type Piece = text(Few) | word(Token) | base(Few) | note(Few, Few)
type Pieces = List<Piece> where it.size <= 10

fn segment_of(piece: Piece) -> Segment {
  match piece {
    :text(parts) => Segment { kind: :plain, text: tokens.written(parts), reading: "《" }
    :word(part) => ruby.annotated(if part is :kana | :latin { part.text } else { "猫" }, "ねこ")
    :base(parts) => ruby.annotated("猫{tokens.written(parts)}", "ねこ")
    :note(base, reading) => ruby.annotated(tokens.written(base), tokens.written(reading))
  }
}

test "longer lists are written as the model does" (pieces: Pieces, marks_every_base: Bool) {
  set_time_limit(120s)

  // The first segment at fault hides the rest, so this tries the list from each one on.
  for notation in notations {
    for first in 0..=pieces.size {
      expect_same_as_model(pieces[first..].map(segment_of), notation, marks_every_base)
    }
  }
}

fn expect_written_if_parsed(source: Str, notation: Notation) {
  segments = ruby.parse(source, notation) catch _ { return }
  for marks_every_base in [false, true] {
    expect ruby.parse(ruby.write(segments, notation, marks_every_base), notation) == segments
  }
}

test "every short text that parses can be written in its notation" {
  set_time_limit(120s)

  notation = notations[each(0..notations.size)]
  pair = notation.brackets[notation.brackets.size - 1]
  for parts in lists_of(alphabet(notation) + ["{pair.open}ね{pair.close}"], 4) {
    expect_written_if_parsed(parts.join(""), notation)
    expect_written_if_parsed("{parts.join("")}猫{pair.open}ね{pair.close}", notation)
  }
}

// A part may have a note after it, and the number picks its brackets.
test "a longer text that parses can be written in its notation" (parts: List<(Token, u8?)>) {
  for notation in notations {
    var source = ""
    for (part, note) in parts {
      var longer = source + part.text
      if note is some(n) {
        pair = notation.brackets[n % notation.brackets.size]
        longer.add("{pair.open}ね{pair.close}")
      }

      _ = ruby.parse(longer, notation) catch _ { continue }
      expect_written_if_parsed(longer, notation)
      source = longer
    }
  }
}

test "any plain text can be written in web_novel" (parts: List<(Token, Text?)>) {
  segments = parts.map(((part, other)) => ruby.plain("{part.text}{other else ""}"))
  expect ruby.parse(ruby.write(segments, ruby.web_novel), ruby.web_novel) == tidied(segments)
}

// Every way to write some segments in a caller's notation, with or without its first marker before
// each base and each opening bracket in plain text. Each comes with the places that have the
// marker.
fn spellings(segments: [Segment], notation: Notation) -> List<(Text, List<Int>)> {
  var found: List<(Text, List<Int>)> = [("", [])]
  for i, (unit, may_be_marked) in segments.flat_map(segment => units(segment, notation)) {
    var longer = found.map(((text, marked)) => (text + unit, marked))
    if may_be_marked and notation.markers.first() is some(marker) {
      longer.append(found.map(((text, marked)) => ("{text}{marker}{unit}", marked + [i])))
    }

    found = longer
  }

  found
}

// A note or the characters of a plain text, and whether a marker may go before each.
fn units(segment: Segment, notation: Notation) -> List<(Text, Bool)> {
  pair = notation.brackets[0]
  if segment.kind == :annotated {
    return [("{segment.text}{pair.open}{segment.reading}{pair.close}", true)]
  }

  chars = segment.text.char_list()
  List.filled_by(chars.size, i => {
    rest = Text.from_chars(chars[i..])
    ("{chars[i]}", notation.brackets.any(each => rest.starts_with(each.open)))
  })
}

fn pair_of(open: ruby.Symbol, close: ruby.Symbol, is_also_prose: Bool = false) -> Brackets {
  Brackets { open, close, is_also_prose }
}

// In these, symbols repeat, overlap or hold one another.
const overlapping: List<Notation> = [
  Notation { brackets: [pair_of("((", "))")], markers: ["|"] },
  Notation { brackets: [pair_of("(", "(")], markers: ["|", "||"] },
  Notation { brackets: [pair_of("(", "(", true)], markers: ["||", "|"] },
  Notation { brackets: [pair_of("((", "))"), pair_of("(", ")", true)], markers: ["(|)", "|"] },
  Notation { brackets: [pair_of("(ね", ")")], markers: ["|", "|猫"] },
  Notation { brackets: [pair_of("(", ")", true)], markers: [] },
]

test "with symbols that overlap, a short text is written if it can be, with no marker to spare" {
  set_time_limit(120s)

  notation = Notation { ..overlapping[each(0..overlapping.size)], has_escapes: each(false, true) }
  for parts in lists_of<Text>(["猫", "ね", "|", "(", ")"], 4) {
    for start in 0..=parts.size {
      var segments: List<Segment> = [ruby.plain(parts[..start].join(""))]
      if start < parts.size { segments.push(ruby.annotated(parts[start..].join(""), "ね")) }

      sound =
        spellings(segments, notation).filter(((text, _)) => reads_as(text, segments, notation))
      written = ruby.write(segments, notation) catch _ {
        expect (segments, sound) == (segments, [])
        continue
      }

      (_, used) =
        sound.first_where(((text, _)) => text == written) else panic("{written} doesn't read back")
      expect (
        written,
        sound.filter(((_, marked)) => marked.size < used.size and marked.all(i => used.has(i))),
      ) == (written, [])
    }
  }
}

test "whatever is written in any notation reads back" (
  pairs: Pairs,
  markers: Markers,
  has_escapes: Bool,
  pieces: Pieces,
  marks_every_base: Bool,
) {
  notation = notation_of(style_of(pairs, markers, has_escapes))

  // Each segment is kept if it can be written, and the notation's own brackets are mixed in.
  var segments = List<Segment>()
  for i, piece in pieces {
    bracket = ruby.plain(notation.brackets[i % notation.brackets.size].open)
    for segment in [segment_of(piece), bracket] {
      written = ruby.write(segments + [segment], notation, marks_every_base) catch _ { continue }
      segments.push(segment)
      expect reads_as(written, segments, notation)
    }
  }
}
