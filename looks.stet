// The two looks that aligning takes at a word and its reading. The first compares all of their
// letters, and the second only those that aren't spaces. They differ in nothing else.
part proofs/looks

import ./alignments { end_of, is_alignment }
import ./letters { Letters }
import ./placement { Fit }
import ./runs { are_runs, phonetic_runs }
import ./sounds { sounds_in }
import ./spacing { Unspaced }
import ./spans { Pairing, Span }

// `runs` are ranges of the word's compared letters.
pub type Look { pub readonly word: View, pub readonly reading: View, pub readonly runs: List<Span> }
  claim are_runs(@runs, @word.compared(), @word.compared().count())

// A text, as a look sees it.
pub type View = as_given(read Letters) | unspaced(Unspaced)

pub fn first(word: Letters, reading: Letters) -> Look {
  from word, reading

  claim never panics
  claim terminates
  claim result.word is :as_given(text) and identical(text, word)
  claim result.reading is :as_given(text) and identical(text, reading)

  Look { word: :as_given(word), reading: :as_given(reading), runs: phonetic_runs(word) }
}

pub fn second(word: Letters, reading: Letters) -> Look {
  from word, reading

  claim never panics
  claim terminates
  claim result.word is :unspaced(text) and identical(text.all, word)
  claim result.reading is :unspaced(text) and identical(text.all, reading)

  unspaced = spacing.without_spaces(word)
  word_runs = phonetic_runs(unspaced.kept)
  Look {
    word: :unspaced(unspaced),
    reading: :unspaced(spacing.without_spaces(reading)),
    runs: word_runs,
  }
}

// Whether the word's runs can start at these of the reading's compared letters.
pub spec fn Look.fits(self, starts: [Size]) -> Bool {
  is_alignment(@word.compared(), @runs, @reading.compared(), starts)
}

pub fn Look.find_alignment(self) -> Fit {
  alignments.find_alignment(@word.compared(), @runs, @reading.compared())
}

// Run `i` of an alignment, and the letters of the reading that it matches, with any ignored spaces.
pub inline fn Look.run(self, starts: [Size], i: Size) -> Pairing {
  proved require @fits(starts), i < @runs.size

  run = @runs[i]
  Pairing {
    word: @word.among_all(run),
    reading: @reading.among_all(Span { start: starts[i], end: starts[i] + (run.end - run.start) }),
  }
}

pub fn View.all(self) -> read Letters {
  from self

  match self {
    :as_given(text) => text
    :unspaced(text) => text.all
  }
}

pub fn View.compared(self) -> read Letters {
  from self

  match self {
    :as_given(text) => text
    :unspaced(text) => text.kept
  }
}

// Where some compared letters are among all of them. Each takes the ignored spaces before it.
pub fn View.among_all(self, span: Span) -> Span {
  proved require span.start <= span.end <= @compared().count()

  match self {
    :as_given(_) => span
    :unspaced(text) => Span { start: text.bounds[span.start], end: text.bounds[span.end] }
  }
}
