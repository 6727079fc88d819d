// Texts as aligning sees them, one letter at a time.
import unicode
import ./characters
import ./spans { Span }

// A text, divided into the characters that a person sees, which aligning calls letters. Letter k
// is text[bounds[k]..bounds[k + 1]].
pub type Letters { pub readonly text: Text, pub readonly bounds: List<Size> }
  claim @bounds.size > 0 and @bounds[0] == 0 and @bounds[@bounds.size - 1] == @text.size
  claim every bound in @bounds { @text.is_boundary(bound) }
  claim every j in 0..@bounds.size {
    every i in 0..j { @bounds[i] < @bounds[j] }
  }

  // No letter is parted from its marks.
  claim every bound in @bounds {
    bound == 0 or not characters.starts_with_mark(@text[bound..])
  }

pub fn divide(text: Str) -> Letters {
  claim never panics
  claim terminates
  claim result.text == text

  var bounds: List<Size> = [0], graphemes = unicode.graphemes(text)
  while graphemes.next() is not none and not graphemes.rest.is_empty() {
    invariant bounds.size > 0
      and bounds[0] == 0
      and bounds[bounds.size - 1] <= text.size - graphemes.rest.size

    // Unicode makes a grapheme of a few marks, such as the ゛ of は゛.
    start = text.size - graphemes.rest.size
    if not characters.starts_with_mark(text[start..]) { bounds.push(start) }
  }

  // The last bound is added here, since unicode doesn't claim that the graphemes reach the end.
  if not text.is_empty() { bounds.push(text.size) }
  Letters { text, bounds }
}

// Adds a letter, which stays apart from the one before it, even if `divide` would join them.
pub fn Letters.push(edit self, letter: Str) {
  require letter.size > 0, @count() == 0 or not characters.starts_with_mark(letter)

  claim @text == old @text + letter.bytes and @bounds == old @bounds + [@text.size]

  @text.add(letter)
  @bounds.push(@text.size)
}

pub fn Letters.count(self) -> Size {
  claim @bounds[result] == @text.size

  @bounds.size - 1
}

pub fn Letters.whole(self) -> Span { Span { start: 0, end: @count() } }

pub fn Letters.text_of(self, span: Span) -> Str {
  from self
  require span.start <= span.end <= @count()

  @between(span.start, span.end)
}

// The text of the letters from `start` up to `end`.
pub fn Letters.between(self, start: Int, end: Int) -> Str {
  from self
  require 0 <= start <= end < @bounds.size

  claim result == @text.bytes[@bounds[start]..@bounds[end]]

  @text[@bounds[start]..@bounds[end]]
}
