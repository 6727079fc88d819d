// Trimming a guide, and cutting it at its signs, which are its spaces, punctuation and symbols.
import ./letters { Span }
import ./sounds { Letters }

// Returns some letters without the spaces at their start and their end.
pub fn trim(text: Letters, span: Span) -> Span {
  require span.start <= span.end <= text.count()

  claim never panics
  claim terminates
  claim span.start <= result.start <= result.end <= span.end
  claim are_spaces(text, span.start, result.start) and are_spaces(text, result.end, span.end)
  claim if result.start < result.end {
    not is_space_at(text, result.start) and not is_space_at(text, result.end - 1)
  }

  claim text.between(span.start, result.start).is_blank()
  claim text.between(result.end, span.end).is_blank()
  claim text.between(result.start, result.end).is_blank()
      == text.between(span.start, span.end).is_blank() by {
    blank_if_spaces(text, span.start, span.end)
    blank_if_spaces(text, result.start, result.end)
  }

  var start = span.start, end = span.end
  while start < end and is_space_at(text, start) { start += 1 }
  while start < end and is_space_at(text, end - 1) { end -= 1 }
  Span { start, end }
}

spec fn are_spaces(text: Letters, start: Int, end: Int) -> Bool {
  0 <= start <= end <= text.count() and every k in start..end { is_space_at(text, k) }
}

fn is_space_at(text: Letters, k: Int) -> Bool {
  require 0 <= k < text.count()

  claim never panics
  claim terminates

  text.between(k, k + 1).is_blank()
}

// Returns what's between the signs among some letters. There's one more piece than there are signs,
// so some may be empty, and each but the last ends at a sign.
pub fn split(text: Letters, span: Span) -> List<Span> {
  require span.start <= span.end <= text.count()

  claim never panics
  claim terminates
  claim are_pieces(result, text, span.start, span.end)

  var pieces: List<Span> = [Span { start: span.start, end: span.start }]
  for k in span.start..span.end {
    invariant are_pieces(pieces, text, span.start, k)

    if is_sign_at(text, k) {
      pieces.push(Span { start: k + 1, end: k + 1 })
    } else {
      pieces[pieces.size - 1].end = k + 1
    }
  }

  pieces
}

pub spec fn are_pieces(pieces: [Span], text: Letters, start: Int, end: Int) -> Bool {
  pieces.size > 0
    and pieces[0].start == start
    and pieces[pieces.size - 1].end == end
    and every piece in pieces { piece.end <= end and has_no_sign(text, piece) }
    and every i in 1..pieces.size {
      pieces[i].start == pieces[i - 1].end + 1 and is_sign_at(text, pieces[i - 1].end)
    }
}

pub spec fn has_no_sign(text: Letters, span: Span) -> Bool {
  span.start <= span.end <= text.count()
    and every k in span.start..span.end { not is_sign_at(text, k) }
}

fn is_sign_at(text: Letters, k: Int) -> Bool {
  require 0 <= k < text.count()

  claim never panics
  claim terminates

  letters.is_sign(text.between(k, k + 1))
}

// Whether a base and its reading, once they're split, have the same signs in the same order, and
// their empty pieces in the same places.
pub fn pair_off(word: Letters, bases: [Span], reading: Letters, guides: [Span]) -> Bool {
  proved require are_split(bases, word) and are_split(guides, reading)

  claim result == can_cut(word, bases, reading, guides)

  if bases.size != guides.size { return false }

  for i in 0..bases.size {
    if (bases[i].start == bases[i].end) != (guides[i].start == guides[i].end) { return false }
    if i == 0 { continue }

    written = word.between(bases[i - 1].end, bases[i].start)
    spoken = reading.between(guides[i - 1].end, guides[i].start)
    if written != spoken and not (written.is_blank() and spoken.is_blank()) { return false }
  }

  true
}

pub spec fn are_split(pieces: [Span], text: Letters) -> Bool {
  pieces.size > 0 and are_pieces(pieces, text, pieces[0].start, pieces[pieces.size - 1].end)
}

pub spec fn can_cut(word: Letters, bases: [Span], reading: Letters, guides: [Span]) -> Bool {
  require are_split(bases, word), are_split(guides, reading)

  bases.size == guides.size
    and every i in 0..bases.size - 1 {
      are_one_sign(
        word.between(bases[i].end, bases[i].end + 1),
        reading.between(guides[i].end, guides[i].end + 1),
      )
    }
    and every i in 0..bases.size {
      (bases[i].end > bases[i].start) == (guides[i].end > guides[i].start)
    }
}

// Any space matches any other, and other signs match only themselves.
spec fn are_one_sign(a: Str, b: Str) -> Bool {
  if a.is_blank() { b.is_blank() } else { a == b }
}

// Some letters are blank exactly when each of them is.
proof fn blank_if_spaces(text: Letters, start: Int, end: Int) {
  require 0 <= start <= end <= text.count()
  decreases end - start
  claim text.between(start, end).is_blank() == are_spaces(text, start, end)

  if start < end {
    blank_if_spaces(text, start, end - 1)
    utf8_chars_join(text.between(start, end - 1), text.between(end - 1, end))
  }
}

// Every blank letter is a sign, so a piece that has a letter isn't blank.
pub proof fn piece_is_not_blank(text: Letters, piece: Span) {
  require piece.start < piece.end, has_no_sign(text, piece)
  claim not text.between(piece.start, piece.end).is_blank()

  utf8_chars_join(
    text.between(piece.start, piece.start + 1),
    text.between(piece.start + 1, piece.end),
  )
}
