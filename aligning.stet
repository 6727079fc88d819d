// Narrowing a word's reading to the parts of the word that need a guide.
part of ruby

import ./alignments { end_of, find_alignment, is_alignment, is_only_alignment }
import ./letters { Letters }
import ./runs { are_in_order, are_runs, phonetic_runs }
import ./signs
import ./sounds { sounds_in }
import ./spacing { Unspaced }

pub type AlignError = no_base | no_reading

AlignError is Shown {
  fn text(self) -> Text {
    match self {
      :no_base => "the reading has no base"
      :no_reading => "the word has no reading"
    }
  }
}

// Splits a word so that the phonetic letters that it shares with its reading are plain, and guides
// sit only over the rest. 食べ物 and たべもの give 食 (た), べ and 物 (もの).
//
// The spaces at a guide's ends are plain too, and those of its reading go in a plain segment's
// reading. The guide is then cut at the spaces, punctuation and symbols that its base and its
// reading share. 今日、東京 and きょう、とうきょう give 今日 (きょう), 、 and 東京 (とうきょう).
//
// If the letters line up in several ways, the reading stays over the whole word, spaces and all. If
// they line up in none, or a guide would be left with only spaces for its base or its reading,
// they're tried again with every space ignored. Unless they line up in just one way then, the
// reading stays over the whole word, and that one guide is trimmed but never cut.
pub fn align(word: Str, reading: Str) -> List<Segment> fails AlignError {
  claim never panics
  claim terminates
  claim fails == (word.is_blank() or reading.is_blank())
  claim if word.is_blank() { fails :no_base }
  claim if not word.is_blank() and reading.is_blank() { fails :no_reading }
  claim if succeeds {
    joined_texts(result) == word and joined_readings(result) == reading
  }

  claim if succeeds { is_tidy_but_for_spaces(result) }
  claim if succeeds { are_notes_complete(result) }

  spec base = letters.divide(word)
  spec guide = letters.divide(reading)
  claim if succeeds { is_aligned(result, base, phonetic_runs(base), guide) }
  claim if succeeds
      and has_spaces(base, guide)
      and needs_second_look(base, phonetic_runs(base), guide)
      and spacing.without_spaces(base) returns bare_word
      and spacing.without_spaces(guide) returns bare_reading {
    is_aligned_without_spaces(result, bare_word, phonetic_runs(bare_word.kept), bare_reading)
  }

  // A reader who says a plain segment as it's written never says the wrong thing.
  claim if succeeds { is_plain_read_as_written(result) }

  if word.is_blank() { fail :no_base }
  if reading.is_blank() { fail :no_reading }

  written = letters.divide(word)
  spoken = letters.divide(reading)
  runs = phonetic_runs(written)
  match find_alignment(written, runs, spoken) {
    :only(starts) => split_at_gaps(written, runs, spoken, starts) else look_again(written, spoken)
    :nowhere => look_again(written, spoken)
    :several => [annotated(word, reading)]
  }
}

// Splits the word if just one alignment fits when every space is ignored.
fn look_again(word: Letters, reading: Letters) -> List<Segment> {
  proved require not word.text.is_blank(), not reading.text.is_blank()

  claim joined_texts(result) == word.text and joined_readings(result) == reading.text
  claim is_well_formed(result)
  claim if has_spaces(word, reading) {
    is_aligned_without_spaces(
      result,
      spacing.without_spaces(word),
      phonetic_runs(spacing.without_spaces(word).kept),
      spacing.without_spaces(reading),
    )
  } else {
    guides_in(result) == unsplit_guides(word, reading)
  }

  if not (spacing.has_space(word) or spacing.has_space(reading)) { return unsplit(word, reading) }

  written = spacing.without_spaces(word)
  spoken = spacing.without_spaces(reading)
  runs = phonetic_runs(written.kept)
  match find_alignment(written.kept, runs, spoken.kept) {
    :only(starts) => split_with_spaces(written, runs, spoken, starts)
    :nowhere | :several => unsplit(word, reading)
  }
}

// Puts the reading over the word as one trimmed guide.
fn unsplit(word: Letters, reading: Letters) -> List<Segment> {
  proved require not word.text.is_blank(), not reading.text.is_blank()

  claim joined_texts(result) == word.text and joined_readings(result) == reading.text
  claim is_well_formed(result) and guides_in(result) == unsplit_guides(word, reading)

  var segments = List<Segment>()
  add_guide(edit segments, word, word.whole(), reading, reading.whole())
  segments
}

// Gives each gap the part of the reading that's between its two runs, and makes plain segments of
// what's left. Returns none if a gap is blank and its part isn't, or the other way around.
fn split_at_gaps(word: Letters, runs: [Span], reading: Letters, starts: [Size]) -> List<Segment>? {
  proved require are_in_order(runs, word.count()) and is_alignment(word, runs, reading, starts)

  claim never panics
  claim (result is none) == has_half_blank_gap(word, runs, reading, starts)
  claim if result is some(pieces) {
    joined_texts(pieces) == word.text
      and joined_readings(pieces) == reading.text
      and is_well_formed(pieces)
      and guides_in(pieces) == needed_guides(word, runs, reading, starts, runs.size)
  }

  var segments = List<Segment>()
  add_run(edit segments, word, runs[0], reading, starts[0])
  for i in 1..runs.size {
    invariant reaches(segments, word, runs[i - 1].end, reading, end_of(runs[i - 1], starts[i - 1]))
    invariant is_well_formed(segments)
    invariant guides_in(segments) == needed_guides(word, runs, reading, starts, i)
    invariant every j in 1..i {
      not is_half_blank(gap_before(word, runs, reading, starts, j))
    }

    gap = Span { start: runs[i - 1].end, end: runs[i].start }
    spoken = Span { start: starts[i - 1] + (gap.start - runs[i - 1].start), end: starts[i] }
    base = word.between(gap.start, gap.end)
    guide = reading.between(spoken.start, spoken.end)
    if base.is_blank() != guide.is_blank() { return none }

    // A gap that the reading repeats needs no guide, like the T of Tシャツ, and nor does a space.
    if base == guide or base.is_blank() {
      proof sounds.one_part_sounds_alike(base, guide)
      add_plain(edit segments, base, guide)
    } else {
      add_cut_guide(edit segments, word, gap, reading, spoken)
    }

    add_run(edit segments, word, runs[i], reading, starts[i])
  }

  segments
}

// Splits a word at the gaps of an alignment that was found without its spaces, and puts those back.
fn split_with_spaces(
  word: Unspaced,
  runs: [Span],
  reading: Unspaced,
  starts: [Size],
) -> List<Segment> {
  proved require are_in_order(runs, word.kept.count()),
    is_alignment(word.kept, runs, reading.kept, starts)

  claim joined_texts(result) == word.all.text and joined_readings(result) == reading.all.text
  claim is_well_formed(result)
  claim guides_in(result) == spaced_guides(word, runs, reading, starts, runs.size)

  var segments = List<Segment>()
  add_spaced_run(edit segments, word, runs[0], reading, starts[0])
  for i in 1..runs.size {
    invariant reaches(
      segments,
      word.all,
      word.bounds[runs[i - 1].end],
      reading.all,
      reading.bounds[end_of(runs[i - 1], starts[i - 1])],
    )
    invariant is_well_formed(segments)
    invariant guides_in(segments) == spaced_guides(word, runs, reading, starts, i)

    gap = Span { start: runs[i - 1].end, end: runs[i].start }
    spoken = Span { start: starts[i - 1] + (gap.start - runs[i - 1].start), end: starts[i] }
    proof spacing.is_not_blank(word, gap)
    proof spacing.is_not_blank(reading, spoken)
    add_cut_guide(
      edit segments,
      word.all,
      word.with_spaces(gap),
      reading.all,
      reading.with_spaces(spoken),
    )
    add_spaced_run(edit segments, word, runs[i], reading, starts[i])
  }

  add_spaces(edit segments, word.last_spaces(), reading.last_spaces())
  segments
}

// Adds a guide over a gap, cut at its signs if the two sides pair off.
fn add_cut_guide(
  edit segments: List<Segment>,
  word: Letters,
  gap: Span,
  reading: Letters,
  spoken: Span,
) {
  proved require gap.start < gap.end <= word.count(), spoken.start < spoken.end <= reading.count()
  proved require not word.between(gap.start, gap.end).is_blank(),
    not reading.between(spoken.start, spoken.end).is_blank()
  proved require is_well_formed(segments), reaches(segments, word, gap.start, reading, spoken.start)

  claim is_well_formed(segments) and reaches(segments, word, gap.end, reading, spoken.end)
  claim guides_in(segments) == guides_in(old segments) + cut_guides(word, gap, reading, spoken)

  bases = signs.split(word, gap)
  guides = signs.split(reading, spoken)
  if bases.size == 1
      or not signs.pair_off(word, bases, reading, guides)
      or is_repeated(word, gap, reading, spoken) {
    add_guide(edit segments, word, gap, reading, spoken)
    return
  }

  add_guide(edit segments, word, bases[0], reading, guides[0])
  for i in 1..bases.size {
    invariant is_well_formed(segments)
      and reaches(segments, word, bases[i - 1].end, reading, guides[i - 1].end)
    invariant guides_in(segments)
      == guides_in(old segments) + piece_guides(word, bases, reading, guides, i)

    sign = word.between(bases[i - 1].end, bases[i].start)
    spoken_sign = reading.between(guides[i - 1].end, guides[i].start)
    proof sounds.one_part_sounds_alike(sign, spoken_sign)
    add_plain(edit segments, sign, spoken_sign)
    add_guide(edit segments, word, bases[i], reading, guides[i])
  }
}

// Whether the reading just repeats a gap, once both are trimmed.
fn is_repeated(word: Letters, gap: Span, reading: Letters, spoken: Span) -> Bool {
  proved require gap.start <= gap.end <= word.count(), spoken.start <= spoken.end <= reading.count()

  inner = spacing.trim(word, gap)
  inner_spoken = spacing.trim(reading, spoken)
  word.between(inner.start, inner.end) == reading.between(inner_spoken.start, inner_spoken.end)
}

// Adds one guide, with the spaces at the ends of both sides as plain text. The rest is plain too,
// if the reading repeats it.
fn add_guide(
  edit segments: List<Segment>,
  word: Letters,
  gap: Span,
  reading: Letters,
  spoken: Span,
) {
  proved require gap.start <= gap.end <= word.count(), spoken.start <= spoken.end <= reading.count()
  proved require word.between(gap.start, gap.end).is_blank()
    == reading.between(spoken.start, spoken.end).is_blank()
  proved require is_well_formed(segments), reaches(segments, word, gap.start, reading, spoken.start)

  claim is_well_formed(segments) and reaches(segments, word, gap.end, reading, spoken.end)
  claim guides_in(segments) == guides_in(old segments) + trimmed_guides(word, gap, reading, spoken)

  inner = spacing.trim(word, gap)
  inner_spoken = spacing.trim(reading, spoken)
  add_spaces(
    edit segments,
    word.between(gap.start, inner.start),
    reading.between(spoken.start, inner_spoken.start),
  )

  base = word.between(inner.start, inner.end)
  guide = reading.between(inner_spoken.start, inner_spoken.end)
  if base == guide {
    add_plain(edit segments, base, guide)
  } else {
    segments.push(annotated(base, guide))
  }

  add_spaces(
    edit segments,
    word.between(inner.end, gap.end),
    reading.between(inner_spoken.end, spoken.end),
  )
}

// Adds a run of phonetic letters, which the reading has from its letter `start`.
fn add_run(edit segments: List<Segment>, word: Letters, run: Span, reading: Letters, start: Size) {
  spec end = end_of(run, start)

  proved require run.start <= run.end <= word.count(), end <= reading.count()
  proved require sounds_in(reading)[start..end] == sounds_in(word)[run.start..run.end]
  proved require is_well_formed(segments), reaches(segments, word, run.start, reading, start)

  claim is_well_formed(segments) and reaches(segments, word, run.end, reading, end)
  claim guides_in(segments) == guides_in(old segments)

  proof sounds.run_sounds_alike(word, run, reading, start)
  add_plain(
    edit segments,
    word.between(run.start, run.end),
    reading.between(start, start + (run.end - run.start)),
  )
}

// Adds a run that was matched without its spaces, along with those that come before each letter.
fn add_spaced_run(
  edit segments: List<Segment>,
  word: Unspaced,
  run: Span,
  reading: Unspaced,
  start: Size,
) {
  spec end = end_of(run, start)

  proved require run.start <= run.end <= word.kept.count(), end <= reading.kept.count()
  proved require sounds_in(reading.kept)[start..end] == sounds_in(word.kept)[run.start..run.end]
  proved require is_well_formed(segments),
    reaches(segments, word.all, word.bounds[run.start], reading.all, reading.bounds[start])

  claim is_well_formed(segments)
    and reaches(segments, word.all, word.bounds[run.end], reading.all, reading.bounds[end])
  claim guides_in(segments) == guides_in(old segments)

  proof spacing.run_sounds_alike(word, run, reading, start)
  add_plain(
    edit segments,
    word.between(run.start, run.end),
    reading.between(start, start + (run.end - run.start)),
  )
}

// Adds the spaces from one end of a guide or of the word. Either side may be empty.
fn add_spaces(edit segments: List<Segment>, text: Str, reading: Str) {
  proved require text.is_blank(), reading.is_blank(), is_well_formed(segments)

  claim is_well_formed(segments) and guides_in(segments) == guides_in(old segments)
  claim joined_texts(segments) == joined_texts(old segments) + text.bytes
  claim joined_readings(segments) == joined_readings(old segments) + reading.bytes

  // Any spaces sound like any others, and like none at all.
  proof sounds.one_part_sounds_alike(text, reading)
  add_plain(edit segments, text, reading)
}

// Adds text that has no guide, joining it to the last segment if that's plain too.
fn add_plain(edit segments: List<Segment>, text: Str, reading: Str) {
  proved require text.is_empty() == reading.is_empty() or (text.is_blank() and reading.is_blank())
  proved require sounds.sound_alike(text, reading)
  proved require is_well_formed(segments)

  claim is_well_formed(segments) and guides_in(segments) == guides_in(old segments)
  claim joined_texts(segments) == joined_texts(old segments) + text.bytes
  claim joined_readings(segments) == joined_readings(old segments) + reading.bytes

  if text.is_empty() and reading.is_empty() { return }

  if edit segments.last() is some(last) and last.kind == :plain {
    proof sounds.both_sound_alike(last.text, text, last.reading, reading)
    last.text += text
    last.reading += reading
  } else {
    segments.push(Segment { kind: :plain, text, reading })
  }
}

// What it means to be aligned. Only claims use the rest of this file.

// If just one alignment fits, and it pairs blanks only with blanks, the segments have exactly the
// guides that it needs. If several fit, the reading is over the whole word. Otherwise, unless there
// are spaces to ignore, it's over the whole word once both are trimmed.
spec fn is_aligned(segments: [Segment], word: Letters, runs: [Span], reading: Letters) -> Bool {
  if not are_runs(runs, word, word.count()) { return false }

  is_split = any starts: List<Size> {
    is_only_alignment(word, runs, reading, starts)
      and not has_half_blank_gap(word, runs, reading, starts)
  }

  has_several = any starts: List<Size> {
    is_alignment(word, runs, reading, starts) and not is_only_alignment(word, runs, reading, starts)
  }

  if is_split {
    every starts: List<Size> {
      if is_alignment(word, runs, reading, starts) {
        guides_in(segments) == needed_guides(word, runs, reading, starts, runs.size)
      }
    }
  } else if has_several {
    pieces_of(segments)
      == [Piece { kind: :annotated, text: word.text.bytes, reading: reading.text.bytes }]
  } else {
    has_spaces(word, reading) or guides_in(segments) == unsplit_guides(word, reading)
  }
}

spec fn has_spaces(word: Letters, reading: Letters) -> Bool {
  any k in 0..word.count() { spacing.is_space_at(word, k) }
    or any k in 0..reading.count() { spacing.is_space_at(reading, k) }
}

// Whether no alignment fits, or the only one pairs a blank with something else.
spec fn needs_second_look(word: Letters, runs: [Span], reading: Letters) -> Bool {
  require are_in_order(runs, word.count())

  every starts: List<Size> {
    if is_alignment(word, runs, reading, starts) {
      is_only_alignment(word, runs, reading, starts)
        and has_half_blank_gap(word, runs, reading, starts)
    }
  }
}

// If just one alignment fits without the spaces, the segments have exactly the guides that it
// needs. Otherwise the reading is over the whole word, once both are trimmed.
spec fn is_aligned_without_spaces(
  segments: [Segment],
  word: Unspaced,
  runs: [Span],
  reading: Unspaced,
) -> Bool {
  if not are_runs(runs, word.kept, word.kept.count()) { return false }

  is_split = any starts: List<Size> { is_only_alignment(word.kept, runs, reading.kept, starts) }

  if not is_split {
    return guides_in(segments) == unsplit_guides(word.all, reading.all)
  }

  every starts: List<Size> {
    if is_alignment(word.kept, runs, reading.kept, starts) {
      guides_in(segments) == spaced_guides(word, runs, reading, starts, runs.size)
    }
  }
}

// The guides for each gap between the first `count` runs, once the spaces are put back.
spec fn spaced_guides(
  word: Unspaced,
  runs: [Span],
  reading: Unspaced,
  starts: [Size],
  count: Int,
) -> List<Guide> {
  require are_in_order(runs, word.kept.count()),
    is_alignment(word.kept, runs, reading.kept, starts),
    count <= runs.size

  if count <= 1 { return [] }

  gap = word.with_spaces(gap_span(runs, count - 1))
  spoken = reading.with_spaces(spoken_span(runs, starts, count - 1))
  spaced_guides(word, runs, reading, starts, count - 1)
    + cut_guides(word.all, gap, reading.all, spoken)
}

spec fn unsplit_guides(word: Letters, reading: Letters) -> List<Guide> {
  trimmed_guides(word, word.whole(), reading, reading.whole())
}

spec fn is_well_formed(segments: [Segment]) -> Bool {
  is_tidy_but_for_spaces(segments)
    and are_notes_complete(segments)
    and is_plain_read_as_written(segments)
}

// Whether no two plain segments are neighbors, and a segment's text or reading is only empty if the
// other one is spaces.
spec fn is_tidy_but_for_spaces(segments: [Segment]) -> Bool {
  every segment in segments {
    (segment.text.size > 0 and segment.reading.size > 0)
      or (segment.text.size + segment.reading.size > 0
        and segment.text.is_blank()
        and segment.reading.is_blank())
  } and every i in 1..segments.size { segments[i - 1].kind != :plain or segments[i].kind != :plain }
}

// Whether the segments hold just the first letters of the word and of the reading, up to these.
spec fn reaches(
  segments: [Segment],
  word: Letters,
  word_end: Int,
  reading: Letters,
  reading_end: Int,
) -> Bool {
  0 <= word_end <= word.count()
    and 0 <= reading_end <= reading.count()
    and joined_texts(segments) == word.text.bytes[..word.bounds[word_end]]
    and joined_readings(segments) == reading.text.bytes[..reading.bounds[reading_end]]
}

spec fn is_plain_read_as_written(segments: [Segment]) -> Bool {
  every segment in segments {
    segment.kind != :plain or sounds.sound_alike(segment.text, segment.reading)
  }
}

// A base and its reading, and the byte at which each starts in the word and in the full reading.
spec data Guide { base: [u8], base_at: Int, reading: [u8], reading_at: Int }

spec fn guides_in(segments: [Segment]) -> List<Guide> {
  last = segments.last() else return []
  before = segments[..segments.size - 1]
  if last.kind == :plain { return guides_in(before) }

  guides_in(before) + [
    Guide {
      base: last.text.bytes,
      base_at: joined_texts(before).size,
      reading: last.reading.bytes,
      reading_at: joined_readings(before).size,
    },
  ]
}

// The guides for each gap between the first `count` runs, unless the reading just repeats it or
// it's blank.
spec fn needed_guides(
  word: Letters,
  runs: [Span],
  reading: Letters,
  starts: [Size],
  count: Int,
) -> List<Guide> {
  require are_in_order(runs, word.count()),
    is_alignment(word, runs, reading, starts),
    count <= runs.size

  if count <= 1 { return [] }

  gap = gap_before(word, runs, reading, starts, count - 1)
  needed_guides(word, runs, reading, starts, count - 1)
    + if gap.base == gap.reading or is_all_blank(gap.base) {
      []
    } else {
      cut_guides(word, gap_span(runs, count - 1), reading, spoken_span(runs, starts, count - 1))
    }
}

// The guide for some letters without the spaces at their ends, unless the reading then just repeats
// them.
spec fn trimmed_guides(word: Letters, gap: Span, reading: Letters, spoken: Span) -> List<Guide> {
  require gap.start <= gap.end <= word.count(), spoken.start <= spoken.end <= reading.count()

  guide = guide_over(word, spacing.trim(word, gap), reading, spacing.trim(reading, spoken))
  if guide.base == guide.reading { [] } else { [guide] }
}

// A guide for each piece between the gap's signs, or for the whole gap if it can't be cut.
spec fn cut_guides(word: Letters, gap: Span, reading: Letters, spoken: Span) -> List<Guide> {
  require gap.start <= gap.end <= word.count(), spoken.start <= spoken.end <= reading.count()

  uncut = trimmed_guides(word, gap, reading, spoken)
  bases = signs.split(word, gap)
  guides = signs.split(reading, spoken)
  if uncut.size > 0 and signs.can_cut(word, bases, reading, guides) {
    piece_guides(word, bases, reading, guides, bases.size)
  } else {
    uncut
  }
}

// The guides for the first `count` pieces.
spec fn piece_guides(
  word: Letters,
  bases: [Span],
  reading: Letters,
  guides: [Span],
  count: Int,
) -> List<Guide> {
  require signs.are_split(bases, word),
    signs.are_split(guides, reading),
    count <= min(bases.size, guides.size)

  if count <= 0 { return [] }
  piece_guides(word, bases, reading, guides, count - 1)
    + trimmed_guides(word, bases[count - 1], reading, guides[count - 1])
}

spec fn has_half_blank_gap(word: Letters, runs: [Span], reading: Letters, starts: [Size]) -> Bool {
  require are_in_order(runs, word.count()), is_alignment(word, runs, reading, starts)

  any i in 1..runs.size { is_half_blank(gap_before(word, runs, reading, starts, i)) }
}

spec fn is_half_blank(gap: Guide) -> Bool { is_all_blank(gap.base) != is_all_blank(gap.reading) }

// The gap before run `i`, with its part of the reading.
spec fn gap_before(word: Letters, runs: [Span], reading: Letters, starts: [Size], i: Int) -> Guide {
  require are_in_order(runs, word.count()),
    is_alignment(word, runs, reading, starts),
    1 <= i < runs.size

  guide_over(word, gap_span(runs, i), reading, spoken_span(runs, starts, i))
}

spec fn gap_span(runs: [Span], i: Int) -> Span {
  require 1 <= i < runs.size

  Span { start: runs[i - 1].end, end: runs[i].start }
}

spec fn spoken_span(runs: [Span], starts: [Size], i: Int) -> Span {
  require 1 <= i < min(runs.size, starts.size), 0 <= end_of(runs[i - 1], starts[i - 1]) <= starts[i]

  Span { start: end_of(runs[i - 1], starts[i - 1]), end: starts[i] }
}

spec fn guide_over(word: Letters, base: Span, reading: Letters, spoken: Span) -> Guide {
  require base.start <= base.end <= word.count(), spoken.start <= spoken.end <= reading.count()

  base_at = word.bounds[base.start]
  reading_at = reading.bounds[spoken.start]
  Guide {
    base: word.text.bytes[base_at..word.bounds[base.end]],
    base_at,
    reading: reading.text.bytes[reading_at..reading.bounds[spoken.end]],
    reading_at,
  }
}
