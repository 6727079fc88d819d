// What `align` has to return. Only claims use this file.
part of ruby

// If just one alignment fits, and it pairs blanks only with blanks, the segments have exactly the
// guides that it needs. If several fit, the reading is over the whole word. Otherwise, unless there
// are spaces to ignore, it's over the whole word once both are trimmed.
spec fn is_aligned(segments: [Segment], word: Letters, runs: [Span], reading: Letters) -> Bool {
  if not are_runs(runs, word, word.count()) { return false }

  is_split = any starts: List<Size> {
    is_only_alignment(word, runs, reading, starts)
      and not has_half_blank_gap(word, runs, reading, starts)
  }

  has_several = any starts: List<Size> {
    is_alignment(word, runs, reading, starts) and not is_only_alignment(word, runs, reading, starts)
  }

  if is_split {
    every starts: List<Size> {
      if is_alignment(word, runs, reading, starts) {
        guides_in(segments) == needed_guides(word, runs, reading, starts, runs.size)
      }
    }
  } else if has_several {
    pieces_of(segments)
      == [Piece { kind: :annotated, text: word.text.bytes, reading: reading.text.bytes }]
  } else {
    has_spaces(word, reading) or guides_in(segments) == unsplit_guides(word, reading)
  }
}

spec fn has_spaces(word: Letters, reading: Letters) -> Bool {
  any k in 0..word.count() { spacing.is_space_at(word, k) }
    or any k in 0..reading.count() { spacing.is_space_at(reading, k) }
}

// Whether no alignment fits, or the only one pairs a blank with something else.
spec fn needs_second_look(word: Letters, runs: [Span], reading: Letters) -> Bool {
  require are_in_order(runs, word.count())

  every starts: List<Size> {
    if is_alignment(word, runs, reading, starts) {
      is_only_alignment(word, runs, reading, starts)
        and has_half_blank_gap(word, runs, reading, starts)
    }
  }
}

// If just one alignment fits without the spaces, the segments have exactly the guides that it
// needs. Otherwise the reading is over the whole word, once both are trimmed.
spec fn is_aligned_without_spaces(
  segments: [Segment],
  word: Unspaced,
  runs: [Span],
  reading: Unspaced,
) -> Bool {
  if not are_runs(runs, word.kept, word.kept.count()) { return false }

  is_split = any starts: List<Size> { is_only_alignment(word.kept, runs, reading.kept, starts) }

  if not is_split {
    return guides_in(segments) == unsplit_guides(word.all, reading.all)
  }

  every starts: List<Size> {
    if is_alignment(word.kept, runs, reading.kept, starts) {
      guides_in(segments) == spaced_guides(word, runs, reading, starts, runs.size)
    }
  }
}

// The guides for each gap between the first `count` runs, once the spaces are put back.
spec fn spaced_guides(
  word: Unspaced,
  runs: [Span],
  reading: Unspaced,
  starts: [Size],
  count: Int,
) -> List<Guide> {
  require are_in_order(runs, word.kept.count()),
    is_alignment(word.kept, runs, reading.kept, starts),
    count <= runs.size

  if count <= 1 { return [] }

  gap = word.with_spaces(gap_span(runs, count - 1))
  spoken = reading.with_spaces(spoken_span(runs, starts, count - 1))
  spaced_guides(word, runs, reading, starts, count - 1)
    + cut_guides(word.all, gap, reading.all, spoken)
}

spec fn unsplit_guides(word: Letters, reading: Letters) -> List<Guide> {
  trimmed_guides(word, word.whole(), reading, reading.whole())
}

spec fn is_well_formed(segments: [Segment]) -> Bool {
  is_tidy_but_for_spaces(segments)
    and are_notes_complete(segments)
    and is_plain_read_as_written(segments)
}

// Whether no two plain segments are neighbors, and a segment's text or reading is only empty if the
// other one is spaces.
spec fn is_tidy_but_for_spaces(segments: [Segment]) -> Bool {
  every segment in segments {
    (segment.text.size > 0 and segment.reading.size > 0)
      or (segment.text.size + segment.reading.size > 0
        and segment.text.is_blank()
        and segment.reading.is_blank())
  } and every i in 1..segments.size { segments[i - 1].kind != :plain or segments[i].kind != :plain }
}

// Whether the segments hold just the first letters of the word and of the reading, up to these.
spec fn reaches(
  segments: [Segment],
  word: Letters,
  word_end: Int,
  reading: Letters,
  reading_end: Int,
) -> Bool {
  0 <= word_end <= word.count()
    and 0 <= reading_end <= reading.count()
    and joined_texts(segments) == word.text.bytes[..word.bounds[word_end]]
    and joined_readings(segments) == reading.text.bytes[..reading.bounds[reading_end]]
}

spec fn is_plain_read_as_written(segments: [Segment]) -> Bool {
  every segment in segments {
    segment.kind != :plain or sounds.sound_alike(segment.text, segment.reading)
  }
}

// A base and its reading, and the byte at which each starts in the word and in the full reading.
spec data Guide { base: [u8], base_at: Int, reading: [u8], reading_at: Int }

spec fn guides_in(segments: [Segment]) -> List<Guide> {
  last = segments.last() else return []
  before = segments[..segments.size - 1]
  if last.kind == :plain { return guides_in(before) }

  guides_in(before) + [
    Guide {
      base: last.text.bytes,
      base_at: joined_texts(before).size,
      reading: last.reading.bytes,
      reading_at: joined_readings(before).size,
    },
  ]
}

// The guides for each gap between the first `count` runs, unless the reading just repeats it or
// it's blank.
spec fn needed_guides(
  word: Letters,
  runs: [Span],
  reading: Letters,
  starts: [Size],
  count: Int,
) -> List<Guide> {
  require are_in_order(runs, word.count()),
    is_alignment(word, runs, reading, starts),
    count <= runs.size

  if count <= 1 { return [] }

  gap = gap_before(word, runs, reading, starts, count - 1)
  needed_guides(word, runs, reading, starts, count - 1)
    + if gap.base == gap.reading or is_all_blank(gap.base) {
      []
    } else {
      cut_guides(word, gap_span(runs, count - 1), reading, spoken_span(runs, starts, count - 1))
    }
}

// The guide for some letters without the spaces at their ends, unless the reading then just repeats
// them.
spec fn trimmed_guides(word: Letters, gap: Span, reading: Letters, spoken: Span) -> List<Guide> {
  require gap.start <= gap.end <= word.count(), spoken.start <= spoken.end <= reading.count()

  guide = guide_over(word, spacing.trim(word, gap), reading, spacing.trim(reading, spoken))
  if guide.base == guide.reading { [] } else { [guide] }
}

// A guide for each piece between the gap's signs, or for the whole gap if it can't be cut.
spec fn cut_guides(word: Letters, gap: Span, reading: Letters, spoken: Span) -> List<Guide> {
  require gap.start <= gap.end <= word.count(), spoken.start <= spoken.end <= reading.count()

  uncut = trimmed_guides(word, gap, reading, spoken)
  bases = signs.split(word, gap)
  guides = signs.split(reading, spoken)
  if uncut.size > 0 and signs.can_cut(word, bases, reading, guides) {
    piece_guides(word, bases, reading, guides, bases.size)
  } else {
    uncut
  }
}

// The guides for the first `count` pieces.
spec fn piece_guides(
  word: Letters,
  bases: [Span],
  reading: Letters,
  guides: [Span],
  count: Int,
) -> List<Guide> {
  require signs.are_split(bases, word),
    signs.are_split(guides, reading),
    count <= min(bases.size, guides.size)

  if count <= 0 { return [] }
  piece_guides(word, bases, reading, guides, count - 1)
    + trimmed_guides(word, bases[count - 1], reading, guides[count - 1])
}

spec fn has_half_blank_gap(word: Letters, runs: [Span], reading: Letters, starts: [Size]) -> Bool {
  require are_in_order(runs, word.count()), is_alignment(word, runs, reading, starts)

  any i in 1..runs.size { is_half_blank(gap_before(word, runs, reading, starts, i)) }
}

spec fn is_half_blank(gap: Guide) -> Bool { is_all_blank(gap.base) != is_all_blank(gap.reading) }

// The gap before run `i`, with its part of the reading.
spec fn gap_before(word: Letters, runs: [Span], reading: Letters, starts: [Size], i: Int) -> Guide {
  require are_in_order(runs, word.count()),
    is_alignment(word, runs, reading, starts),
    1 <= i < runs.size

  guide_over(word, gap_span(runs, i), reading, spoken_span(runs, starts, i))
}

spec fn gap_span(runs: [Span], i: Int) -> Span {
  require 1 <= i < runs.size

  Span { start: runs[i - 1].end, end: runs[i].start }
}

spec fn spoken_span(runs: [Span], starts: [Size], i: Int) -> Span {
  require 1 <= i < min(runs.size, starts.size), 0 <= end_of(runs[i - 1], starts[i - 1]) <= starts[i]

  Span { start: end_of(runs[i - 1], starts[i - 1]), end: starts[i] }
}

spec fn guide_over(word: Letters, base: Span, reading: Letters, spoken: Span) -> Guide {
  require base.start <= base.end <= word.count(), spoken.start <= spoken.end <= reading.count()

  base_at = word.bounds[base.start]
  reading_at = reading.bounds[spoken.start]
  Guide {
    base: word.text.bytes[base_at..word.bounds[base.end]],
    base_at,
    reading: reading.text.bytes[reading_at..reading.bounds[spoken.end]],
    reading_at,
  }
}
