// Narrowing a word's reading to the parts of the word that need a guide.
part of ruby

import ./sounds { Letters }

pub type AlignError = no_base | no_reading

AlignError is Shown {
  fn text(self) -> Text {
    match self {
      :no_base => "the reading has no base"
      :no_reading => "the word has no reading"
    }
  }
}

// Splits a word so that the phonetic letters that it shares with its reading are plain, and guides
// sit only over the rest. 食べ物 and たべもの give 食 (た), べ and 物 (もの).
//
// If the letters line up in several ways, or in none, the reading stays over the whole word.
pub fn align(word: Str, reading: Str) -> List<Segment> fails AlignError {
  claim fails == (word.is_blank() or reading.is_blank())
  claim if word.is_blank() { fails :no_base }
  claim if succeeds {
    joined_texts(result) == word and joined_readings(result) == reading
  }

  claim if succeeds {
    spec written = sounds.divide(word)
    spec runs = sounds.phonetic_runs(written)

    if any starts: List<Size> {
      sounds.is_only_alignment(written, runs, sounds.divide(reading), starts)
    } {
      every segment in result {
        segment.kind == :plain
          or any i in 1..runs.size { is_text_at(segment, word, gap_before(written, runs, i)) }
      }
    } else {
      result == [annotated(word, reading)]
    }
  }

  if word.is_blank() { fail :no_base }
  if reading.is_blank() { fail :no_reading }

  written = sounds.divide(word)
  spoken = sounds.divide(reading)
  runs = sounds.phonetic_runs(written)
  starts = sounds.only_alignment(written, runs, spoken) else return [annotated(word, reading)]
  segments_around(guides(written, spoken, runs, starts), word, reading)
}

spec fn is_text_at(segment: Segment, word: [u8], span: Span) -> Bool {
  span.start <= span.end <= word.size and segment.text == word[span.start..span.end]
}

// The bytes of the word that are between run i and the one before it.
fn gap_before(word: Letters, runs: [Span], i: Int) -> Span {
  Span { start: word.bounds[runs[i - 1].end], end: word.bounds[runs[i].start] }
}

// A range of the word, and the range of the reading that goes above it.
type Guide { base: Span, reading: Span }

// Gives each gap the part of the reading that's between its two runs.
fn guides(word: Letters, reading: Letters, runs: [Span], starts: [Size]) -> List<Guide> {
  claim every guide in result {
    any i in 1..runs.size { guide.base == gap_before(word, runs, i) }
  }

  var found = List<Guide>()
  for i in 1..runs.size {
    base = gap_before(word, runs, i)
    start = reading.bounds[starts[i - 1] + runs[i - 1].end - runs[i - 1].start]
    end = reading.bounds[starts[i]]

    // A gap that the reading repeats needs no guide, like the T of Tシャツ.
    if word.text[base.start..base.end] != reading.text[start..end] {
      found.push(Guide { base, reading: Span { start, end } })
    }
  }

  found
}

// Makes an annotated segment of each guide, and plain ones of what's left between them.
fn segments_around(guides: [Guide], word: Str, reading: Str) -> List<Segment> {
  claim joined_texts(result) == word and joined_readings(result) == reading
  claim every segment in result {
    segment.kind == :plain or any guide in guides { is_text_at(segment, word, guide.base) }
  }

  var segments = List<Segment>(), word_done: Size = 0, reading_done: Size = 0
  for guide in guides {
    invariant word_done <= word.size and joined_texts(segments) == word.bytes[..word_done]
    invariant reading_done <= reading.size
      and joined_readings(segments) == reading.bytes[..reading_done]

    add_shared(
      edit segments,
      word[word_done..guide.base.start],
      reading[reading_done..guide.reading.start],
    )
    segments.push(
      annotated(
        word[guide.base.start..guide.base.end],
        reading[guide.reading.start..guide.reading.end],
      )
    )
    word_done = guide.base.end
    reading_done = guide.reading.end
  }

  add_shared(edit segments, word[word_done..], reading[reading_done..])
  segments
}

fn add_shared(edit segments: List<Segment>, text: Str, reading: Str) {
  if text.is_empty() and reading.is_empty() { return }
  segments.push(Segment { kind: :plain, text, reading })
}
