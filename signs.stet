// Cutting a guide at its signs, which are its spaces, punctuation and symbols.
import ./characters
import ./letters { Letters }
import ./spacing { are_spaces, is_space_at }
import ./spans { Span }

// Returns what's between the signs that a guide is compared by. There's one more piece than there
// are such signs, so some may be empty. The other spaces stay at the ends of the pieces.
pub fn split(text: Letters, span: Span) -> List<Span> {
  require span.start <= span.end <= text.count()

  claim never panics
  claim terminates
  claim are_pieces(result, text, span, span.end)

  var pieces: List<Span> = [Span { start: span.start, end: span.start }], are_compared = false
  for k in span.start..span.end {
    invariant are_pieces(pieces, text, span, k)
    invariant if span.start < k and is_space_at(text, k - 1) {
      are_compared == is_compared(text, span, k - 1)
    }

    // Each run of spaces is only measured once.
    is_sign = is_sign_at(text, k)
    is_space = is_sign and is_space_at(text, k)
    if is_space and (k == span.start or not is_space_at(text, k - 1)) {
      are_compared = is_between_words(text, span, k)
    }

    if is_sign and (are_compared or not is_space) {
      pieces.push(Span { start: k + 1, end: k + 1 })
    } else {
      pieces[pieces.size - 1].end = k + 1
    }
  }

  pieces
}

// Whether the run of spaces that begins at `start` has a letter that isn't a sign on each side.
fn is_between_words(text: Letters, span: Span, start: Size) -> Bool {
  proved require span.start <= start < span.end <= text.count(), is_space_at(text, start)
  proved require start == span.start or not is_space_at(text, start - 1)

  claim result == is_compared(text, span, start)

  var end = start
  while end < span.end and is_space_at(text, end) { end += 1 }

  span.start < start
    and end < span.end
    and not is_sign_at(text, start - 1)
    and not is_sign_at(text, end)
}

// Whether these are the pieces of the span, up to the letter `end`.
pub spec fn are_pieces(pieces: [Span], text: Letters, span: Span, end: Int) -> Bool {
  are_split(pieces, text)
    and pieces[0].start == span.start
    and pieces[pieces.size - 1].end == end
    and every piece in pieces {
      every k in piece.start..piece.end { not is_compared(text, span, k) }
    }
    and every i in 1..pieces.size { is_compared(text, span, pieces[i - 1].end) }
}

// Every sign is compared, except for the spaces at a guide's ends, which are trimmed, and those
// that go with a sign that isn't a space.
spec fn is_compared(text: Letters, span: Span, k: Int) -> Bool {
  if not (span.start <= k < span.end <= text.count()) { return false }
  if not is_space_at(text, k) { return is_sign_at(text, k) }

  not are_spaces(text, span.start, k)
    and not are_spaces(text, k, span.end)
    and every j in span.start..span.end {
      is_space_at(text, j)
        or not is_sign_at(text, j)
        or not are_spaces(text, min(j, k) + 1, max(j, k))
    }
}

fn is_sign_at(text: Letters, k: Int) -> Bool {
  require 0 <= k < text.count()

  claim never panics
  claim terminates

  characters.is_sign(text.between(k, k + 1))
}

// Whether a base and its reading, once they're split, have the same signs in the same order, and
// their blank pieces in the same places.
pub fn pair_off(
  word: Letters,
  word_pieces: [Span],
  reading: Letters,
  reading_pieces: [Span],
) -> Bool {
  proved require are_split(word_pieces, word) and are_split(reading_pieces, reading)

  claim result == can_cut(word, word_pieces, reading, reading_pieces)

  if word_pieces.size != reading_pieces.size { return false }

  for i in 0..word_pieces.size {
    if word.between(word_pieces[i].start, word_pieces[i].end).is_blank()
        != reading.between(reading_pieces[i].start, reading_pieces[i].end).is_blank() {
      return false
    }

    if i == 0 { continue }

    word_sign = word.between(word_pieces[i - 1].end, word_pieces[i].start)
    reading_sign = reading.between(reading_pieces[i - 1].end, reading_pieces[i].start)
    if word_sign != reading_sign and not (word_sign.is_blank() and reading_sign.is_blank()) {
      return false
    }
  }

  true
}

// Whether the pieces are in order, with one letter between each two.
pub spec fn are_split(pieces: [Span], text: Letters) -> Bool {
  pieces.size > 0
    and every piece in pieces { piece.start <= piece.end <= text.count() }
    and every i in 1..pieces.size { pieces[i].start == pieces[i - 1].end + 1 }
}

pub spec fn can_cut(
  word: Letters,
  word_pieces: [Span],
  reading: Letters,
  reading_pieces: [Span],
) -> Bool {
  require are_split(word_pieces, word), are_split(reading_pieces, reading)

  word_pieces.size == reading_pieces.size
    and every i in 0..word_pieces.size - 1 {
      are_one_sign(
        word.between(word_pieces[i].end, word_pieces[i].end + 1),
        reading.between(reading_pieces[i].end, reading_pieces[i].end + 1),
      )
    }
    and every i in 0..word_pieces.size {
      word.between(word_pieces[i].start, word_pieces[i].end).is_blank()
        == reading.between(reading_pieces[i].start, reading_pieces[i].end).is_blank()
    }
}

// Any space matches any other, and other signs match only themselves.
spec fn are_one_sign(a: Str, b: Str) -> Bool {
  if a.is_blank() { b.is_blank() } else { a == b }
}
