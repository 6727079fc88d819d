// The spaces among a text's letters: trimming them off its ends, and leaving them all out.
import ./characters
import ./letters { Letters }
import ./sounds { sounds_in }
import ./spans { Span }

// Returns some letters without the spaces at their start and their end.
pub fn trim(text: Letters, span: Span) -> Span {
  require span.start <= span.end <= text.count()

  claim never panics
  claim terminates
  claim span.start <= result.start <= result.end <= span.end
  claim are_spaces(text, span.start, result.start) and are_spaces(text, result.end, span.end)
  claim if result.start < result.end {
    not is_space_at(text, result.start) and not is_space_at(text, result.end - 1)
  }

  claim text.between(span.start, result.start).is_blank()
  claim text.between(result.end, span.end).is_blank()
  claim text.between(result.start, result.end).is_blank()
      == text.between(span.start, span.end).is_blank() by {
    blank_if_spaces(text, span.start, span.end)
    blank_if_spaces(text, result.start, result.end)
  }

  claim if text.between(span.start, span.end).is_blank() { result.start == result.end }

  var start = span.start, end = span.end
  while start < end and is_space_at(text, start) { start += 1 }
  while start < end and is_space_at(text, end - 1) { end -= 1 }
  Span { start, end }
}

pub spec fn are_spaces(text: Letters, start: Int, end: Int) -> Bool {
  0 <= start <= end <= text.count() and every k in start..end { is_space_at(text, k) }
}

pub fn is_space_at(text: Letters, k: Int) -> Bool {
  require 0 <= k < text.count()

  claim never panics
  claim terminates

  text.between(k, k + 1).is_blank()
}

// Some letters are blank exactly when each of them is.
pub proof fn blank_if_spaces(text: Letters, start: Int, end: Int) {
  require 0 <= start <= end <= text.count()
  decreases end - start
  claim text.between(start, end).is_blank() == are_spaces(text, start, end)

  if start < end {
    blank_if_spaces(text, start, end - 1)
    utf8_chars_join(text.between(start, end - 1), text.between(end - 1, end))
  }
}

// A text's letters, and just those that aren't spaces. Kept letter k stands for the letters of
// `all` from bounds[k] up to bounds[k + 1], which are any spaces before it and then itself.
pub type Unspaced {
  pub readonly all: read Letters,
  pub readonly kept: Letters,
  pub readonly bounds: List<Size>,
}
  claim are_kept(@all, @kept, @bounds) and are_spaces(@all, @bounds[@kept.count()], @all.count())
  claim every j in 0..@bounds.size {
    every i in 0..j { @bounds[i] < @bounds[j] }
  }

// Whether the kept letters are the text's first ones that aren't spaces.
spec fn are_kept(text: Letters, kept: Letters, bounds: [Size]) -> Bool {
  bounds.size == kept.count() + 1
    and bounds[0] == 0
    and every bound in bounds { bound <= text.count() }
    and every k in 0..kept.count() {
      are_spaces(text, bounds[k], bounds[k + 1] - 1)
        and not is_space_at(text, bounds[k + 1] - 1)
        and kept.between(k, k + 1) == text.between(bounds[k + 1] - 1, bounds[k + 1])
    }
}

pub fn has_space(text: Letters) -> Bool {
  claim never panics
  claim terminates
  claim result == any k in 0..text.count() { is_space_at(text, k) }

  for k in 0..text.count() {
    if is_space_at(text, k) { return true }
  }

  false
}

pub fn without_spaces(text: Letters) -> Unspaced {
  from text

  claim never panics
  claim terminates
  claim identical(result.all, text)

  var kept = letters.divide(""), bounds: List<Size> = [0]
  for k in 0..text.count() {
    invariant are_kept(text, kept, bounds) and are_spaces(text, bounds[kept.count()], k)

    if is_space_at(text, k) { continue }

    prove k == 0 or not characters.starts_with_mark(text.between(k, k + 1))
    kept.push(text.between(k, k + 1))
    bounds.push(k + 1)
  }

  Unspaced { all: text, kept, bounds }
}

// Where some kept letters are among all of them, with the spaces that come before each.
pub fn Unspaced.with_spaces(self, span: Span) -> Span {
  require span.start <= span.end <= @kept.count()

  claim never panics
  claim terminates

  Span { start: @bounds[span.start], end: @bounds[span.end] }
}

// The text of the kept letters from `start` up to `end`, with the spaces that come before each.
pub fn Unspaced.between(self, start: Int, end: Int) -> Str {
  from self
  require 0 <= start <= end <= @kept.count()

  @all.between(@bounds[start], @bounds[end])
}

// The spaces after the last kept letter.
pub fn Unspaced.last_spaces(self) -> Str {
  from self

  claim result == @all.text.bytes[@all.bounds[@bounds[@kept.count()]]..]
  claim result.is_blank()

  proof blank_if_spaces(@all, @bounds[@kept.count()], @all.count())
  @all.between(@bounds[@kept.count()], @all.count())
}

pub proof fn is_not_blank(text: Unspaced, span: Span) {
  require span.start < span.end <= text.kept.count()
  claim not text.between(span.start, span.end).is_blank()

  blank_if_spaces(text.all, text.bounds[span.start], text.bounds[span.end])
}

// A run sounds like the letters that it's matched with, whatever spaces are among them.
pub proof fn run_sounds_alike(word: Unspaced, run: Span, reading: Unspaced, start: Int) {
  spec end = start + run.end - run.start

  require run.start <= run.end <= word.kept.count(), 0 <= start, end <= reading.kept.count()
  require sounds_in(reading.kept)[start..end] == sounds_in(word.kept)[run.start..run.end]
  decreases run.end

  claim sounds.sound_alike(word.between(run.start, run.end), reading.between(start, end))

  if run.start < run.end {
    run_sounds_alike(word, Span { ..run, end: run.end - 1 }, reading, start)
    letter_sounds_alike(word, run.end - 1, reading, end - 1)
    sounds.both_sound_alike(
      word.between(run.start, run.end - 1),
      word.between(run.end - 1, run.end),
      reading.between(start, end - 1),
      reading.between(end - 1, end),
    )
  }
}

proof fn letter_sounds_alike(word: Unspaced, i: Int, reading: Unspaced, j: Int) {
  require 0 <= i < word.kept.count(), 0 <= j < reading.kept.count()
  require sounds_in(word.kept)[i] == sounds_in(reading.kept)[j]
  claim sounds.sound_alike(word.between(i, i + 1), reading.between(j, j + 1))

  spec spaces = word.all.between(word.bounds[i], word.bounds[i + 1] - 1)
  spec spoken_spaces = reading.all.between(reading.bounds[j], reading.bounds[j + 1] - 1)
  spec letter = word.kept.between(i, i + 1)
  spec spoken = reading.kept.between(j, j + 1)

  // The spaces before the two letters are both blank, so they sound alike too.
  blank_if_spaces(word.all, word.bounds[i], word.bounds[i + 1] - 1)
  blank_if_spaces(reading.all, reading.bounds[j], reading.bounds[j + 1] - 1)
  sounds.one_part_sounds_alike(spaces, spoken_spaces)
  sounds.one_part_sounds_alike(letter, spoken)
  sounds.both_sound_alike(spaces, letter, spoken_spaces, spoken)
}
