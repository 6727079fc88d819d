// Why a search for bytes in the code finds just the alignments of letters.
part of sounds

spec fn framed(sound: [u8]) -> [u8] { [letter_start] + sound + [letter_end] }

spec fn encoded(sounds: [[u8]]) -> [u8] { sounds.flat_map(sound => framed(sound)) }

spec fn is_unframed(sound: [u8]) -> Bool {
  every byte in sound { byte < letter_start }
}

spec fn are_unframed(sounds: [[u8]]) -> Bool {
  every sound in sounds { is_unframed(sound) }
}

proof fn utf8_is_unframed(text: [u8]) {
  require is_utf8(text)
  decreases text.size
  claim is_unframed(text)

  if text.size > 0 { utf8_is_unframed(text[utf8_width(text[0])..]) }
}

// Where letter k starts in the code.
spec fn place_of(sounds: [[u8]], k: Int) -> Int {
  if 0 <= k <= sounds.size { encoded(sounds[..k]).size } else { 0 }
}

// The first letter that starts at or after a place in the code.
spec fn letter_at(sounds: [[u8]], place: Int) -> Int {
  decreases sounds.size
  claim 0 <= result <= sounds.size

  if sounds.size == 0 or place > place_of(sounds, sounds.size - 1) { return sounds.size }
  letter_at(sounds[..sounds.size - 1], place)
}

proof fn code_splits(sounds: [[u8]], j: Int, k: Int) {
  require 0 <= j <= k <= sounds.size
  claim place_of(sounds, k) == place_of(sounds, j) + encoded(sounds[j..k]).size
  claim encoded(sounds) == encoded(sounds[..j]) + encoded(sounds[j..k]) + encoded(sounds[k..])
}

proof fn places_rise(sounds: [[u8]], j: Int, k: Int) {
  require 0 <= j <= sounds.size, 0 <= k <= sounds.size
  claim (j < k) == (place_of(sounds, j) < place_of(sounds, k))
  claim (j == k) == (place_of(sounds, j) == place_of(sounds, k))
}

// The byte that starts a letter is found nowhere else.
proof fn start_byte_starts_letter(sounds: [[u8]], place: Int) {
  require are_unframed(sounds), 0 <= place < encoded(sounds).size
  require encoded(sounds)[place] == letter_start
  decreases sounds.size
  claim place_of(sounds, letter_at(sounds, place)) == place

  before = sounds[..sounds.size - 1]
  if place < encoded(before).size { start_byte_starts_letter(before, place) }
}

// One code begins with another only if its letters do.
proof fn prefix_is_letters(sounds: [[u8]], run: [[u8]]) {
  require are_unframed(sounds), are_unframed(run), appears_at(encoded(sounds), encoded(run), 0)
  decreases run.size
  claim run.size <= sounds.size and sounds[..run.size] == run

  if run.size > 0 {
    first_letters_agree(sounds[0], encoded(sounds[1..]), run[0], encoded(run[1..]))
    prefix_is_letters(sounds[1..], run[1..])
  }
}

proof fn first_letters_agree(a: [u8], after_a: [u8], b: [u8], after_b: [u8]) {
  require is_unframed(a), is_unframed(b), appears_at(framed(a) + after_a, framed(b) + after_b, 0)
  claim a == b and appears_at(after_a, after_b, 0)

  // Both end at the first byte that ends a letter.
  prove a.size == b.size
}

// A match in the code is a match of whole letters.
proof fn match_is_letters(sounds: [[u8]], run: [[u8]], place: Int) {
  require are_unframed(sounds), are_unframed(run), appears_at(encoded(sounds), encoded(run), place)
  require run.size > 0 or place == 0 or place == encoded(sounds).size

  spec k = letter_at(sounds, place)
  claim place_of(sounds, k) == place
  claim k + run.size <= sounds.size and sounds[k..k + run.size] == run
  claim place_of(sounds, k + run.size) == place + encoded(run).size

  if run.size > 0 {
    prove encoded(run) == framed(run[0]) + encoded(run[1..])
    start_byte_starts_letter(sounds, place)
    code_splits(sounds, k, sounds.size)
    prefix_is_letters(sounds[k..], run)
  }
}

proof fn letter_at_its_place(sounds: [[u8]], k: Int) {
  require 0 <= k <= sounds.size
  decreases sounds.size
  claim letter_at(sounds, place_of(sounds, k)) == k

  if k < sounds.size { letter_at_its_place(sounds[..sounds.size - 1], k) }
}

spec fn are_anchors(anchors: [List<u8>], word: Letters, runs: [Span]) -> Bool {
  are_in_order(runs, word.count())
    and anchors.size == runs.size
    and every i, run in runs { anchors[i] == encoded(word.sounds()[run.start..run.end]) }
}

// These two turn places in the code into letters and back. The 0s are never used, since a real code
// is short enough for its places to be Sizes.
spec fn letters_at(sounds: [[u8]], places: [Size]) -> List<Size> {
  claim result.size == places.size
  claim if sounds.size <= 1 << 48 {
    every i, place in places { result[i] == letter_at(sounds, place) }
  }

  places.map(place => Size.of(letter_at(sounds, place)) else 0)
}

spec fn places_of(sounds: [[u8]], starts: [Size]) -> List<Size> {
  claim result.size == starts.size
  claim every i, start in starts {
    if place_of(sounds, start) <= 1 << 48 { result[i] == place_of(sounds, start) }
  }

  starts.map(start => Size.of(place_of(sounds, start)) else 0)
}

// Fits in the code and alignments of letters pair off, so if either kind has just one, both do.
proof fn fit_is_alignment(
  word: Letters,
  runs: [Span],
  reading: Letters,
  anchors: [List<u8>],
  places: [Size],
) {
  require are_anchors(anchors, word, runs),
    placement.fits(anchors, encoded(reading.sounds()), places)

  spec sounds = reading.sounds()
  spec starts = letters_at(sounds, places)
  claim is_alignment(word, runs, reading, starts)
  claim every i, place in places { place_of(sounds, starts[i]) == place }

  prove every i in 0..runs.size {
    place_of(sounds, starts[i]) == places[i]
      and end_of(runs[i], starts[i]) <= sounds.size
      and sounds[starts[i]..end_of(runs[i], starts[i])] == word.sounds()[runs[i].start..runs[i].end]
      and place_of(sounds, end_of(runs[i], starts[i])) == places[i] + anchors[i].size
  } by {
    match_is_letters(sounds, word.sounds()[runs[i].start..runs[i].end], places[i])
  }

  prove every i in 0..runs.size { is_matched(word.sounds(), runs, sounds, starts, i) } by {
    places_rise(sounds, starts[i], 0)
    places_rise(sounds, end_of(runs[i], starts[i]), sounds.size)
    if i > 0 {
      places_rise(sounds, end_of(runs[i - 1], starts[i - 1]), starts[i])
    }
  }
}

proof fn alignment_is_fit(
  word: Letters,
  runs: [Span],
  reading: Letters,
  anchors: [List<u8>],
  starts: [Size],
) {
  require are_anchors(anchors, word, runs), is_alignment(word, runs, reading, starts)
  require encoded(reading.sounds()).size <= 1 << 48

  spec sounds = reading.sounds()
  spec places = places_of(sounds, starts)
  claim placement.fits(anchors, encoded(sounds), places)
  claim letters_at(sounds, places) == starts

  prove every i in 0..runs.size {
    places[i] == place_of(sounds, starts[i])
      and letter_at(sounds, places[i]) == starts[i]
      and appears_at(encoded(sounds), anchors[i], places[i])
      and place_of(sounds, end_of(runs[i], starts[i])) == places[i] + anchors[i].size
  } by {
    code_splits(sounds, starts[i], end_of(runs[i], starts[i]))
    letter_at_its_place(sounds, starts[i])
  }
}

proof fn only_fit_is_only_alignment(
  word: Letters,
  runs: [Span],
  reading: Letters,
  anchors: [List<u8>],
  places: [Size],
) {
  require are_anchors(anchors, word, runs), encoded(reading.sounds()).size <= 1 << 48
  require placement.is_only_fit(anchors, encoded(reading.sounds()), places)

  spec starts = letters_at(reading.sounds(), places)
  claim is_only_alignment(word, runs, reading, starts)
  claim every i, place in places {
    starts[i] <= reading.count() and place_of(reading.sounds(), starts[i]) == place
  }

  fit_is_alignment(word, runs, reading, anchors, places)
  prove every other: List<Size> {
    if is_alignment(word, runs, reading, other) { other == starts }
  } by {
    alignment_is_fit(word, runs, reading, anchors, other)
  }
}

proof fn only_alignment_is_only_fit(
  word: Letters,
  runs: [Span],
  reading: Letters,
  anchors: [List<u8>],
  starts: [Size],
) {
  require are_anchors(anchors, word, runs), encoded(reading.sounds()).size <= 1 << 48

  spec code = encoded(reading.sounds())
  spec places = places_of(reading.sounds(), starts)
  claim if is_only_alignment(word, runs, reading, starts) {
    placement.is_only_fit(anchors, code, places)
  }

  if is_only_alignment(word, runs, reading, starts) {
    alignment_is_fit(word, runs, reading, anchors, starts)
    prove every other: List<Size> {
      if placement.fits(anchors, code, other) { other == places }
    } by {
      fit_is_alignment(word, runs, reading, anchors, other)
    }
  }
}

// Texts that sound alike still do after one more part.
proof fn joined_sound_alike(text: [u8], part: [u8], reading: [u8], spoken: [u8]) {
  require sound_alike(text, reading), are_one_sound(part, spoken)
  claim sound_alike(text + part, reading + spoken)

  prove (text + part)[..text.size] == text and (text + part)[text.size..] == part
}

pub proof fn one_part_sounds_alike(part: [u8], spoken: [u8]) {
  require are_one_sound(part, spoken)
  claim sound_alike(part, spoken)
}

// They also do after any other texts that sound alike.
pub proof fn both_sound_alike(text: [u8], more: [u8], reading: [u8], spoken: [u8]) {
  require sound_alike(text, reading), sound_alike(more, spoken)
  decreases more.size + spoken.size
  claim sound_alike(text + more, reading + spoken)

  if more != spoken {
    prove every i in 0..=more.size {
      every j in 0..=spoken.size {
        if i + j < more.size + spoken.size
            and sound_alike(more[..i], spoken[..j])
            and are_one_sound(more[i..], spoken[j..]) {
          sound_alike(text + more, reading + spoken)
        }
      }
    } by {
      both_sound_alike(text, more[..i], reading, spoken[..j])
      joined_sound_alike(text + more[..i], more[i..], reading + spoken[..j], spoken[j..])
    }
  }
}

// A run sounds like the letters that it's matched with, from letter `start` of the reading.
pub proof fn run_sounds_alike(word: Letters, run: Span, reading: Letters, start: Int) {
  spec end = end_of(run, start)

  require run.start <= run.end <= word.count(), 0 <= start, end <= reading.count()
  require reading.sounds()[start..end] == word.sounds()[run.start..run.end]
  decreases run.end

  claim sound_alike(word.between(run.start, run.end), reading.between(start, end))

  if run.start < run.end {
    run_sounds_alike(word, Span { ..run, end: run.end - 1 }, reading, start)
    joined_sound_alike(
      word.between(run.start, run.end - 1),
      word.between(run.end - 1, run.end),
      reading.between(start, end - 1),
      reading.between(end - 1, end),
    )
  }
}
