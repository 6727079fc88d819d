// Narrowing a word's reading to the parts of the word that need a guide.
part of ruby

import ./placement
import ./sounds

pub type AlignError = no_base | no_reading

AlignError is Shown {
  fn text(self) -> Text {
    match self {
      :no_base => "the reading has no base"
      :no_reading => "the word has no reading"
    }
  }
}

// Splits a word so that the phonetic letters that it shares with its reading are plain, and guides
// sit only over the rest. 食べ物 and たべもの give 食 (た), べ and 物 (もの).
//
// If the letters line up in several ways, or in none, the reading stays over the whole word.
pub fn align(word: Str, reading: Str) -> List<Segment> fails AlignError {
  claim fails == (word.is_blank() or reading.is_blank())
  claim if word.is_blank() { fails :no_base }
  claim if succeeds {
    joined_texts(result) == word and joined_readings(result) == reading
  }

  claim if succeeds {
    if has_one_alignment(sounds.pattern(word), sounds.spell(reading)) {
      every segment in result {
        segment.kind == :plain
          or any gap in sounds.pattern(word).gaps { is_text_at(segment, word, gap) }
      }
    } else {
      result == [annotated(word, reading)]
    }
  }

  if word.is_blank() { fail :no_base }
  if reading.is_blank() { fail :no_reading }

  pattern = sounds.pattern(word)
  spoken = sounds.spell(reading)
  starts = placement.only_fit(pattern.anchors, spoken.code) else return [annotated(word, reading)]
  segments_around(guides(word, reading, pattern, spoken, starts), word, reading)
}

spec fn has_one_alignment(pattern: sounds.Pattern, spoken: sounds.Spelling) -> Bool {
  any starts: List<Size> { placement.is_only_fit(pattern.anchors, spoken.code, starts) }
}

spec fn is_text_at(segment: Segment, word: [u8], span: Span) -> Bool {
  span.start <= span.end <= word.size and segment.text == word[span.start..span.end]
}

// A range of the word, and the range of the reading that goes above it.
type Guide { base: Span, reading: Span }

// Gives each gap the part of the reading that's between its two anchors.
fn guides(
  word: Str,
  reading: Str,
  pattern: sounds.Pattern,
  spoken: sounds.Spelling,
  starts: [Size],
) -> List<Guide> {
  claim every guide in result { pattern.gaps.has(guide.base) }

  var found = List<Guide>()
  for i, base in pattern.gaps {
    start = spoken.offset(starts[i] + pattern.anchors[i].size)
    end = spoken.offset(starts[i + 1])

    // A gap that the reading repeats needs no guide, like the T of Tシャツ.
    if word[base.start..base.end] != reading[start..end] {
      found.push(Guide { base, reading: Span { start, end } })
    }
  }

  found
}

// Makes an annotated segment of each guide, and plain ones of what's left between them.
fn segments_around(guides: [Guide], word: Str, reading: Str) -> List<Segment> {
  claim joined_texts(result) == word and joined_readings(result) == reading
  claim every segment in result {
    segment.kind == :plain or any guide in guides { is_text_at(segment, word, guide.base) }
  }

  var segments = List<Segment>(), word_done: Size = 0, reading_done: Size = 0
  for guide in guides {
    invariant word_done <= word.size and joined_texts(segments) == word.bytes[..word_done]
    invariant reading_done <= reading.size
      and joined_readings(segments) == reading.bytes[..reading_done]

    add_shared(
      edit segments,
      word[word_done..guide.base.start],
      reading[reading_done..guide.reading.start],
    )
    segments.push(
      annotated(
        word[guide.base.start..guide.base.end],
        reading[guide.reading.start..guide.reading.end],
      )
    )
    word_done = guide.base.end
    reading_done = guide.reading.end
  }

  add_shared(edit segments, word[word_done..], reading[reading_done..])
  segments
}

fn add_shared(edit segments: List<Segment>, text: Str, reading: Str) {
  if text.is_empty() and reading.is_empty() { return }
  segments.push(Segment { kind: :plain, text, reading })
}
