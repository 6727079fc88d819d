// Narrowing a word's reading to the parts of the word that need a guide.
part of ruby

import ./alignments { end_of, find_alignment, is_alignment, is_only_alignment }
import ./letters { Letters }
import ./runs { are_in_order, are_runs, phonetic_runs }
import ./signs
import ./sounds { sounds_in }
import ./spacing { Unspaced }

pub type AlignError = no_base | no_reading

AlignError is Shown {
  fn text(self) -> Text {
    match self {
      :no_base => "the reading has no base"
      :no_reading => "the word has no reading"
    }
  }
}

// Splits a word so that the phonetic letters that it shares with its reading are plain, and guides
// sit only over the rest. 食べ物 and たべもの give 食 (た), べ and 物 (もの).
//
// The spaces at a guide's ends are plain too, and those of its reading go in a plain segment's
// reading. The guide is then cut at the spaces, punctuation and symbols that its base and its
// reading share. 今日、東京 and きょう、とうきょう give 今日 (きょう), 、 and 東京 (とうきょう).
//
// If the letters line up in several ways, the reading stays over the whole word, spaces and all. If
// they line up in none, or a guide would be left with only spaces for its base or its reading,
// they're tried again with every space ignored. Unless they line up in just one way then, the
// reading stays over the whole word, and that one guide is trimmed but never cut.
pub fn align(word: Str, reading: Str) -> List<Segment> fails AlignError {
  claim never panics
  claim terminates
  claim fails == (word.is_blank() or reading.is_blank())
  claim if word.is_blank() { fails :no_base }
  claim if not word.is_blank() and reading.is_blank() { fails :no_reading }
  claim if succeeds {
    joined_texts(result) == word and joined_readings(result) == reading
  }

  claim if succeeds { is_tidy_but_for_spaces(result) }
  claim if succeeds { are_notes_complete(result) }

  spec base = letters.divide(word)
  spec guide = letters.divide(reading)
  claim if succeeds { is_aligned(result, base, phonetic_runs(base), guide) }
  claim if succeeds
      and has_spaces(base, guide)
      and needs_second_look(base, phonetic_runs(base), guide)
      and spacing.without_spaces(base) returns bare_word
      and spacing.without_spaces(guide) returns bare_reading {
    is_aligned_without_spaces(result, bare_word, phonetic_runs(bare_word.kept), bare_reading)
  }

  // A reader who says a plain segment as it's written never says the wrong thing.
  claim if succeeds { is_plain_read_as_written(result) }

  if word.is_blank() { fail :no_base }
  if reading.is_blank() { fail :no_reading }

  written = letters.divide(word)
  spoken = letters.divide(reading)
  runs = phonetic_runs(written)
  match find_alignment(written, runs, spoken) {
    :only(starts) => split_at_gaps(written, runs, spoken, starts) else look_again(written, spoken)
    :nowhere => look_again(written, spoken)
    :several => [annotated(word, reading)]
  }
}

// Splits the word if just one alignment fits when every space is ignored.
fn look_again(word: Letters, reading: Letters) -> List<Segment> {
  proved require not word.text.is_blank(), not reading.text.is_blank()

  claim joined_texts(result) == word.text and joined_readings(result) == reading.text
  claim is_well_formed(result)
  claim if has_spaces(word, reading) {
    is_aligned_without_spaces(
      result,
      spacing.without_spaces(word),
      phonetic_runs(spacing.without_spaces(word).kept),
      spacing.without_spaces(reading),
    )
  } else {
    guides_in(result) == unsplit_guides(word, reading)
  }

  if not (spacing.has_space(word) or spacing.has_space(reading)) { return unsplit(word, reading) }

  written = spacing.without_spaces(word)
  spoken = spacing.without_spaces(reading)
  runs = phonetic_runs(written.kept)
  match find_alignment(written.kept, runs, spoken.kept) {
    :only(starts) => split_with_spaces(written, runs, spoken, starts)
    :nowhere | :several => unsplit(word, reading)
  }
}

// Puts the reading over the word as one trimmed guide.
fn unsplit(word: Letters, reading: Letters) -> List<Segment> {
  proved require not word.text.is_blank(), not reading.text.is_blank()

  claim joined_texts(result) == word.text and joined_readings(result) == reading.text
  claim is_well_formed(result) and guides_in(result) == unsplit_guides(word, reading)

  var segments = List<Segment>()
  add_guide(edit segments, word, word.whole(), reading, reading.whole())
  segments
}

// Gives each gap the part of the reading that's between its two runs, and makes plain segments of
// what's left. Returns none if a gap is blank and its part isn't, or the other way around.
fn split_at_gaps(word: Letters, runs: [Span], reading: Letters, starts: [Size]) -> List<Segment>? {
  proved require are_in_order(runs, word.count()) and is_alignment(word, runs, reading, starts)

  claim never panics
  claim (result is none) == has_half_blank_gap(word, runs, reading, starts)
  claim if result is some(pieces) {
    joined_texts(pieces) == word.text
      and joined_readings(pieces) == reading.text
      and is_well_formed(pieces)
      and guides_in(pieces) == needed_guides(word, runs, reading, starts, runs.size)
  }

  var segments = List<Segment>()
  add_run(edit segments, word, runs[0], reading, starts[0])
  for i in 1..runs.size {
    invariant reaches(segments, word, runs[i - 1].end, reading, end_of(runs[i - 1], starts[i - 1]))
    invariant is_well_formed(segments)
    invariant guides_in(segments) == needed_guides(word, runs, reading, starts, i)
    invariant every j in 1..i {
      not is_half_blank(gap_before(word, runs, reading, starts, j))
    }

    gap = Span { start: runs[i - 1].end, end: runs[i].start }
    spoken = Span { start: starts[i - 1] + (gap.start - runs[i - 1].start), end: starts[i] }
    base = word.between(gap.start, gap.end)
    guide = reading.between(spoken.start, spoken.end)
    if base.is_blank() != guide.is_blank() { return none }

    // A gap that the reading repeats needs no guide, like the T of Tシャツ, and nor does a space.
    if base == guide or base.is_blank() {
      proof sounds.one_part_sounds_alike(base, guide)
      add_plain(edit segments, base, guide)
    } else {
      add_cut_guide(edit segments, word, gap, reading, spoken)
    }

    add_run(edit segments, word, runs[i], reading, starts[i])
  }

  segments
}

// Splits a word at the gaps of an alignment that was found without its spaces, and puts those back.
fn split_with_spaces(
  word: Unspaced,
  runs: [Span],
  reading: Unspaced,
  starts: [Size],
) -> List<Segment> {
  proved require are_in_order(runs, word.kept.count()),
    is_alignment(word.kept, runs, reading.kept, starts)

  claim joined_texts(result) == word.all.text and joined_readings(result) == reading.all.text
  claim is_well_formed(result)
  claim guides_in(result) == spaced_guides(word, runs, reading, starts, runs.size)

  var segments = List<Segment>()
  add_spaced_run(edit segments, word, runs[0], reading, starts[0])
  for i in 1..runs.size {
    invariant reaches(
      segments,
      word.all,
      word.bounds[runs[i - 1].end],
      reading.all,
      reading.bounds[end_of(runs[i - 1], starts[i - 1])],
    )
    invariant is_well_formed(segments)
    invariant guides_in(segments) == spaced_guides(word, runs, reading, starts, i)

    gap = Span { start: runs[i - 1].end, end: runs[i].start }
    spoken = Span { start: starts[i - 1] + (gap.start - runs[i - 1].start), end: starts[i] }
    proof spacing.is_not_blank(word, gap)
    proof spacing.is_not_blank(reading, spoken)
    add_cut_guide(
      edit segments,
      word.all,
      word.with_spaces(gap),
      reading.all,
      reading.with_spaces(spoken),
    )
    add_spaced_run(edit segments, word, runs[i], reading, starts[i])
  }

  add_spaces(edit segments, word.last_spaces(), reading.last_spaces())
  segments
}

// Adds a guide over a gap, cut at its signs if the two sides pair off.
fn add_cut_guide(
  edit segments: List<Segment>,
  word: Letters,
  gap: Span,
  reading: Letters,
  spoken: Span,
) {
  proved require gap.start < gap.end <= word.count(), spoken.start < spoken.end <= reading.count()
  proved require not word.between(gap.start, gap.end).is_blank(),
    not reading.between(spoken.start, spoken.end).is_blank()
  proved require is_well_formed(segments), reaches(segments, word, gap.start, reading, spoken.start)

  claim is_well_formed(segments) and reaches(segments, word, gap.end, reading, spoken.end)
  claim guides_in(segments) == guides_in(old segments) + cut_guides(word, gap, reading, spoken)

  bases = signs.split(word, gap)
  guides = signs.split(reading, spoken)
  if bases.size == 1
      or not signs.pair_off(word, bases, reading, guides)
      or is_repeated(word, gap, reading, spoken) {
    add_guide(edit segments, word, gap, reading, spoken)
    return
  }

  add_guide(edit segments, word, bases[0], reading, guides[0])
  for i in 1..bases.size {
    invariant is_well_formed(segments)
      and reaches(segments, word, bases[i - 1].end, reading, guides[i - 1].end)
    invariant guides_in(segments)
      == guides_in(old segments) + piece_guides(word, bases, reading, guides, i)

    sign = word.between(bases[i - 1].end, bases[i].start)
    spoken_sign = reading.between(guides[i - 1].end, guides[i].start)
    proof sounds.one_part_sounds_alike(sign, spoken_sign)
    add_plain(edit segments, sign, spoken_sign)
    add_guide(edit segments, word, bases[i], reading, guides[i])
  }
}

// Whether the reading just repeats a gap, once both are trimmed.
fn is_repeated(word: Letters, gap: Span, reading: Letters, spoken: Span) -> Bool {
  proved require gap.start <= gap.end <= word.count(), spoken.start <= spoken.end <= reading.count()

  inner = spacing.trim(word, gap)
  inner_spoken = spacing.trim(reading, spoken)
  word.between(inner.start, inner.end) == reading.between(inner_spoken.start, inner_spoken.end)
}

// Adds one guide, with the spaces at the ends of both sides as plain text. The rest is plain too,
// if the reading repeats it.
fn add_guide(
  edit segments: List<Segment>,
  word: Letters,
  gap: Span,
  reading: Letters,
  spoken: Span,
) {
  proved require gap.start <= gap.end <= word.count(), spoken.start <= spoken.end <= reading.count()
  proved require word.between(gap.start, gap.end).is_blank()
    == reading.between(spoken.start, spoken.end).is_blank()
  proved require is_well_formed(segments), reaches(segments, word, gap.start, reading, spoken.start)

  claim is_well_formed(segments) and reaches(segments, word, gap.end, reading, spoken.end)
  claim guides_in(segments) == guides_in(old segments) + trimmed_guides(word, gap, reading, spoken)

  inner = spacing.trim(word, gap)
  inner_spoken = spacing.trim(reading, spoken)
  add_spaces(
    edit segments,
    word.between(gap.start, inner.start),
    reading.between(spoken.start, inner_spoken.start),
  )

  base = word.between(inner.start, inner.end)
  guide = reading.between(inner_spoken.start, inner_spoken.end)
  if base == guide {
    add_plain(edit segments, base, guide)
  } else {
    segments.push(annotated(base, guide))
  }

  add_spaces(
    edit segments,
    word.between(inner.end, gap.end),
    reading.between(inner_spoken.end, spoken.end),
  )
}

// Adds a run of phonetic letters, which the reading has from its letter `start`.
fn add_run(edit segments: List<Segment>, word: Letters, run: Span, reading: Letters, start: Size) {
  spec end = end_of(run, start)

  proved require run.start <= run.end <= word.count(), end <= reading.count()
  proved require sounds_in(reading)[start..end] == sounds_in(word)[run.start..run.end]
  proved require is_well_formed(segments), reaches(segments, word, run.start, reading, start)

  claim is_well_formed(segments) and reaches(segments, word, run.end, reading, end)
  claim guides_in(segments) == guides_in(old segments)

  proof sounds.run_sounds_alike(word, run, reading, start)
  add_plain(
    edit segments,
    word.between(run.start, run.end),
    reading.between(start, start + (run.end - run.start)),
  )
}

// Adds a run that was matched without its spaces, along with those that come before each letter.
fn add_spaced_run(
  edit segments: List<Segment>,
  word: Unspaced,
  run: Span,
  reading: Unspaced,
  start: Size,
) {
  spec end = end_of(run, start)

  proved require run.start <= run.end <= word.kept.count(), end <= reading.kept.count()
  proved require sounds_in(reading.kept)[start..end] == sounds_in(word.kept)[run.start..run.end]
  proved require is_well_formed(segments),
    reaches(segments, word.all, word.bounds[run.start], reading.all, reading.bounds[start])

  claim is_well_formed(segments)
    and reaches(segments, word.all, word.bounds[run.end], reading.all, reading.bounds[end])
  claim guides_in(segments) == guides_in(old segments)

  proof spacing.run_sounds_alike(word, run, reading, start)
  add_plain(
    edit segments,
    word.between(run.start, run.end),
    reading.between(start, start + (run.end - run.start)),
  )
}

// Adds the spaces from one end of a guide or of the word. Either side may be empty.
fn add_spaces(edit segments: List<Segment>, text: Str, reading: Str) {
  proved require text.is_blank(), reading.is_blank(), is_well_formed(segments)

  claim is_well_formed(segments) and guides_in(segments) == guides_in(old segments)
  claim joined_texts(segments) == joined_texts(old segments) + text.bytes
  claim joined_readings(segments) == joined_readings(old segments) + reading.bytes

  // Any spaces sound like any others, and like none at all.
  proof sounds.one_part_sounds_alike(text, reading)
  add_plain(edit segments, text, reading)
}

// Adds text that has no guide, joining it to the last segment if that's plain too.
fn add_plain(edit segments: List<Segment>, text: Str, reading: Str) {
  proved require text.is_empty() == reading.is_empty() or (text.is_blank() and reading.is_blank())
  proved require sounds.sound_alike(text, reading)
  proved require is_well_formed(segments)

  claim is_well_formed(segments) and guides_in(segments) == guides_in(old segments)
  claim joined_texts(segments) == joined_texts(old segments) + text.bytes
  claim joined_readings(segments) == joined_readings(old segments) + reading.bytes

  if text.is_empty() and reading.is_empty() { return }

  if edit segments.last() is some(last) and last.kind == :plain {
    proof sounds.both_sound_alike(last.text, text, last.reading, reading)
    last.text += text
    last.reading += reading
  } else {
    segments.push(Segment { kind: :plain, text, reading })
  }
}
