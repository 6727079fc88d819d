// Why a search for bytes in the code finds just the alignments of letters.
part of alignments

spec fn are_anchors(anchors: [List<u8>], word: Letters, runs: [Span]) -> Bool {
  are_in_order(runs, word.count())
    and anchors.size == runs.size
    and every i, run in runs { anchors[i] == encoded(sounds_in(word)[run.start..run.end]) }
}

// These two turn places in the code into letters and back. The 0s are never used, since a real code
// is short enough for its places to be Sizes.
spec fn letters_at(reading_sounds: [[u8]], places: [Size]) -> List<Size> {
  claim result.size == places.size
  claim if reading_sounds.size <= 1 << 48 {
    every i, place in places { result[i] == letter_at(reading_sounds, place) }
  }

  places.map(place => Size.of(letter_at(reading_sounds, place)) else 0)
}

spec fn places_of(reading_sounds: [[u8]], starts: [Size]) -> List<Size> {
  claim result.size == starts.size
  claim every i, start in starts {
    if place_of(reading_sounds, start) <= 1 << 48 { result[i] == place_of(reading_sounds, start) }
  }

  starts.map(start => Size.of(place_of(reading_sounds, start)) else 0)
}

// Fits in the code and alignments of letters pair off, so if either kind has just one, both do.
proof fn fit_is_alignment(
  word: Letters,
  runs: [Span],
  reading: Letters,
  anchors: [List<u8>],
  places: [Size],
) {
  require are_anchors(anchors, word, runs),
    placement.fits(anchors, encoded(sounds_in(reading)), places)

  spec reading_sounds = sounds_in(reading)
  spec starts = letters_at(reading_sounds, places)
  claim is_alignment(word, runs, reading, starts)
  claim every i, place in places { place_of(reading_sounds, starts[i]) == place }

  prove every i in 0..runs.size {
    place_of(reading_sounds, starts[i]) == places[i]
      and end_of(runs[i], starts[i]) <= reading_sounds.size
      and reading_sounds[starts[i]..end_of(runs[i], starts[i])]
        == sounds_in(word)[runs[i].start..runs[i].end]
      and place_of(reading_sounds, end_of(runs[i], starts[i])) == places[i] + anchors[i].size
  } by {
    sounds.match_is_letters(reading_sounds, sounds_in(word)[runs[i].start..runs[i].end], places[i])
  }

  prove every i in 0..runs.size {
    is_matched(sounds_in(word), runs, reading_sounds, starts, i)
  } by {
    sounds.places_rise(reading_sounds, starts[i], 0)
    sounds.places_rise(reading_sounds, end_of(runs[i], starts[i]), reading_sounds.size)
    if i > 0 {
      sounds.places_rise(reading_sounds, end_of(runs[i - 1], starts[i - 1]), starts[i])
    }
  }
}

proof fn alignment_is_fit(
  word: Letters,
  runs: [Span],
  reading: Letters,
  anchors: [List<u8>],
  starts: [Size],
) {
  require are_anchors(anchors, word, runs), is_alignment(word, runs, reading, starts)
  require encoded(sounds_in(reading)).size <= 1 << 48

  spec reading_sounds = sounds_in(reading)
  spec places = places_of(reading_sounds, starts)
  claim placement.fits(anchors, encoded(reading_sounds), places)
  claim letters_at(reading_sounds, places) == starts

  prove every i in 0..runs.size {
    places[i] == place_of(reading_sounds, starts[i])
      and letter_at(reading_sounds, places[i]) == starts[i]
      and appears_at(encoded(reading_sounds), anchors[i], places[i])
      and place_of(reading_sounds, end_of(runs[i], starts[i])) == places[i] + anchors[i].size
  } by {
    sounds.code_splits(reading_sounds, starts[i], end_of(runs[i], starts[i]))
    sounds.letter_at_its_place(reading_sounds, starts[i])
  }
}

proof fn only_fit_is_only_alignment(
  word: Letters,
  runs: [Span],
  reading: Letters,
  anchors: [List<u8>],
  places: [Size],
) {
  require are_anchors(anchors, word, runs), encoded(sounds_in(reading)).size <= 1 << 48
  require placement.is_only_fit(anchors, encoded(sounds_in(reading)), places)

  spec starts = letters_at(sounds_in(reading), places)
  claim is_only_alignment(word, runs, reading, starts)
  claim every i, place in places {
    starts[i] <= reading.count() and place_of(sounds_in(reading), starts[i]) == place
  }

  fit_is_alignment(word, runs, reading, anchors, places)
  prove every other: List<Size> {
    if is_alignment(word, runs, reading, other) { other == starts }
  } by {
    alignment_is_fit(word, runs, reading, anchors, other)
  }
}

proof fn only_alignment_is_only_fit(
  word: Letters,
  runs: [Span],
  reading: Letters,
  anchors: [List<u8>],
  starts: [Size],
) {
  require are_anchors(anchors, word, runs), encoded(sounds_in(reading)).size <= 1 << 48

  spec code = encoded(sounds_in(reading))
  spec places = places_of(sounds_in(reading), starts)
  claim if is_only_alignment(word, runs, reading, starts) {
    placement.is_only_fit(anchors, code, places)
  }

  if is_only_alignment(word, runs, reading, starts) {
    alignment_is_fit(word, runs, reading, anchors, starts)
    prove every other: List<Size> {
      if placement.fits(anchors, code, other) { other == places }
    } by {
      fit_is_alignment(word, runs, reading, anchors, other)
    }
  }
}
