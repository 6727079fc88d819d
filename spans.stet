// A range of the bytes or the letters of a text.
pub data Span { start: Size, end: Size }

pub fn Span.is_empty(self) -> Bool { @start == @end }

// Some letters of a word, and the letters of its reading that go with them.
pub data Pairing { word: Span, reading: Span }

// What comes after one pairing and before another.
pub fn between(earlier: Pairing, later: Pairing) -> Pairing {
  Pairing {
    word: Span { start: earlier.word.end, end: later.word.start },
    reading: Span { start: earlier.reading.end, end: later.reading.start },
  }
}

// What `outer` has before `inner` starts.
pub fn before(inner: Pairing, outer: Pairing) -> Pairing {
  Pairing {
    word: Span { start: outer.word.start, end: inner.word.start },
    reading: Span { start: outer.reading.start, end: inner.reading.start },
  }
}

// What `outer` has after `inner` ends.
pub fn after(inner: Pairing, outer: Pairing) -> Pairing {
  Pairing {
    word: Span { start: inner.word.end, end: outer.word.end },
    reading: Span { start: inner.reading.end, end: outer.reading.end },
  }
}
