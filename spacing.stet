// The spaces among a text's letters: trimming them off its ends, and leaving them all out.
import ./characters
import ./letters { Letters }
import ./spans { Span }

// Returns some letters without the spaces at their start and their end.
pub fn trim(text: Letters, span: Span) -> Span {
  require span.start <= span.end <= text.count()

  claim never panics
  claim terminates
  claim span.start <= result.start <= result.end <= span.end
  claim are_spaces(text, span.start, result.start) and are_spaces(text, result.end, span.end)
  claim if result.start < result.end {
    not is_space_at(text, result.start) and not is_space_at(text, result.end - 1)
  }

  claim text.between(span.start, result.start).is_blank()
  claim text.between(result.end, span.end).is_blank()
  claim text.between(result.start, result.end).is_blank()
      == text.between(span.start, span.end).is_blank() by {
    blank_if_spaces(text, span.start, span.end)
    blank_if_spaces(text, result.start, result.end)
  }

  claim if text.between(span.start, span.end).is_blank() { result.start == result.end }

  var start = span.start, end = span.end
  while start < end and is_space_at(text, start) { start += 1 }
  while start < end and is_space_at(text, end - 1) { end -= 1 }
  Span { start, end }
}

pub spec fn are_spaces(text: Letters, start: Int, end: Int) -> Bool {
  0 <= start <= end <= text.count() and every k in start..end { is_space_at(text, k) }
}

pub fn is_space_at(text: Letters, k: Int) -> Bool {
  require 0 <= k < text.count()

  claim never panics
  claim terminates

  text.between(k, k + 1).is_blank()
}

// Some letters are blank exactly when each of them is.
pub proof fn blank_if_spaces(text: Letters, start: Int, end: Int) {
  require 0 <= start <= end <= text.count()
  decreases end - start
  claim text.between(start, end).is_blank() == are_spaces(text, start, end)

  if start < end {
    blank_if_spaces(text, start, end - 1)
    utf8_chars_join(text.between(start, end - 1), text.between(end - 1, end))
  }
}

// A text's letters, and just those that aren't spaces. Kept letter k stands for the letters of
// `all` from bounds[k] up to bounds[k + 1], which are any spaces before it and then itself.
pub type Unspaced {
  pub readonly all: read Letters,
  pub readonly kept: Letters,
  pub readonly bounds: List<Size>,
}
  claim are_kept(@all, @kept, @bounds) and are_spaces(@all, @bounds[@kept.count()], @all.count())
  claim every j in 0..@bounds.size {
    every i in 0..j { @bounds[i] < @bounds[j] }
  }

// Whether the kept letters are the text's first ones that aren't spaces.
spec fn are_kept(text: Letters, kept: Letters, bounds: [Size]) -> Bool {
  bounds.size == kept.count() + 1
    and bounds[0] == 0
    and every bound in bounds { bound <= text.count() }
    and every k in 0..kept.count() {
      are_spaces(text, bounds[k], bounds[k + 1] - 1)
        and not is_space_at(text, bounds[k + 1] - 1)
        and kept.between(k, k + 1) == text.between(bounds[k + 1] - 1, bounds[k + 1])
    }
}

pub fn has_space(text: Letters) -> Bool {
  claim never panics
  claim terminates
  claim result == any k in 0..text.count() { is_space_at(text, k) }

  for k in 0..text.count() {
    if is_space_at(text, k) { return true }
  }

  false
}

pub fn without_spaces(text: Letters) -> Unspaced {
  from text

  claim never panics
  claim terminates
  claim identical(result.all, text)

  var kept = letters.divide(""), bounds: List<Size> = [0]
  for k in 0..text.count() {
    invariant are_kept(text, kept, bounds) and are_spaces(text, bounds[kept.count()], k)

    if is_space_at(text, k) { continue }

    prove k == 0 or not characters.starts_with_mark(text.between(k, k + 1))
    kept.push(text.between(k, k + 1))
    bounds.push(k + 1)
  }

  Unspaced { all: text, kept, bounds }
}
