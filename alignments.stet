// What it means for a word's runs to line up with its reading, and finding the ways that they do.
part proofs/alignments

import ./letters { Letters }
import ./placement { Fit }
import ./runs { are_in_order }
import ./sounds { encoded, letter_at, place_of, sounds_in, spell }
import ./spans { Span }

// Whether the word's runs can start at these letters of the reading. Each has to sound like the
// letters that it's matched with, and each gap has to get one letter or more.
pub spec fn is_alignment(word: Letters, runs: [Span], reading: Letters, starts: [Size]) -> Bool {
  starts.size == runs.size and every i in 0..runs.size {
    is_matched(sounds_in(word), runs, sounds_in(reading), starts, i)
  }
}

spec fn is_matched(word: [[u8]], runs: [Span], reading: [[u8]], starts: [Size], i: Int) -> Bool {
  0 <= i < runs.size
    and i < starts.size
    and runs[i].start <= runs[i].end <= word.size
    and end_of(runs[i], starts[i]) <= reading.size
    and reading[starts[i]..end_of(runs[i], starts[i])] == word[runs[i].start..runs[i].end]
    and (if i == 0 { starts[i] == 0 } else { end_of(runs[i - 1], starts[i - 1]) < starts[i] })
    and (i < runs.size - 1 or end_of(runs[i], starts[i]) == reading.size)
}

// Where a run ends in the reading.
pub spec fn end_of(run: Span, start: Int) -> Int { start + run.end - run.start }

pub spec fn is_only_alignment(
  word: Letters,
  runs: [Span],
  reading: Letters,
  starts: [Size],
) -> Bool {
  is_alignment(word, runs, reading, starts) and every other: List<Size> {
    if is_alignment(word, runs, reading, other) { other == starts }
  }
}

// Says how many alignments fit, and if there's just one, the letter of the reading at which each
// run starts.
pub fn find_alignment(word: Letters, runs: [Span], reading: Letters) -> Fit {
  proved require are_in_order(runs, word.count())

  claim never panics
  claim terminates
  claim if result is :only(starts) { is_only_alignment(word, runs, reading, starts) }
  claim if result is not :only(_) {
    every starts: List<Size> { not is_only_alignment(word, runs, reading, starts) }
  }

  claim (result is :nowhere)
    == every starts: List<Size> { not is_alignment(word, runs, reading, starts) }

  anchors = runs.map(run => spell(word, run))
  code = spell(reading, reading.whole())
  fit = placement.find_fit(anchors, code)
  :only(places) = fit else {
    prove every starts: List<Size> { not is_only_alignment(word, runs, reading, starts) } by {
      only_alignment_is_only_fit(word, runs, reading, anchors, starts)
    }

    prove every starts: List<Size> {
      if is_alignment(word, runs, reading, starts) { fit is :several }
    } by {
      alignment_is_fit(word, runs, reading, anchors, starts)
    }

    prove every other: List<Size> {
      if placement.fits(anchors, code, other) {
        is_alignment(word, runs, reading, letters_at(sounds_in(reading), other))
      }
    } by {
      fit_is_alignment(word, runs, reading, anchors, other)
    }

    return fit
  }

  proof only_fit_is_only_alignment(word, runs, reading, anchors, places)
  starts = sounds.letters_before(code, places)
  prove every i in 0..places.size { starts[i] == letters_at(sounds_in(reading), places)[i] } by {
    sounds.letters_before_place(sounds_in(reading), letters_at(sounds_in(reading), places)[i])
  }

  :only(starts)
}
