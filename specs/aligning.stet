// What `align` has to return. Only claims use this file.
part of ruby

// The word is split if just one alignment fits in the first look, and that pairs blanks only with
// blanks. If several fit, the reading is over the whole word, spaces and all. Otherwise it's split
// if just one fits in the second look, and failing that it's under one trimmed guide.
spec fn is_aligned(segments: [Segment], first: Look, second: Look) -> Bool {
  word = first.word.all()
  reading = first.reading.all()

  if any starts: List<Size> {
    is_only_fit(first, starts) and not has_half_blank_gap(first, starts)
  } {
    is_split_by(segments, first)
  } else if any starts: List<Size> { first.fits(starts) and not is_only_fit(first, starts) } {
    pieces_of(segments)
      == [Piece { kind: :annotated, text: word.text.bytes, reading: reading.text.bytes }]
  } else if has_spaces(word, reading) and any starts: List<Size> { is_only_fit(second, starts) } {
    is_split_by(segments, second)
  } else {
    guides_in(segments) == whole_word_guides(word, reading)
  }
}

spec fn is_only_fit(look: Look, starts: [Size]) -> Bool {
  alignments.is_only_alignment(look.word.compared(), look.runs, look.reading.compared(), starts)
}

// Whether the segments have exactly the guides that the look's alignment needs.
spec fn is_split_by(segments: [Segment], look: Look) -> Bool {
  every starts: List<Size> {
    if look.fits(starts) {
      guides_in(segments) == needed_guides(look, starts, look.runs.size)
    }
  }
}

spec fn has_spaces(word: Letters, reading: Letters) -> Bool {
  any k in 0..word.count() { spacing.is_space_at(word, k) }
    or any k in 0..reading.count() { spacing.is_space_at(reading, k) }
}

// Whether no two plain segments are neighbors, and a segment's text or reading is only empty if the
// other one is spaces.
spec fn is_tidy_but_for_spaces(segments: [Segment]) -> Bool {
  every segment in segments {
    (segment.text.size > 0 and segment.reading.size > 0)
      or (segment.text.size + segment.reading.size > 0
        and segment.text.is_blank()
        and segment.reading.is_blank())
  } and every i in 1..segments.size { segments[i - 1].kind != :plain or segments[i].kind != :plain }
}

spec fn is_plain_read_as_written(segments: [Segment]) -> Bool {
  every segment in segments {
    segment.kind != :plain or sounds.sound_alike(segment.text, segment.reading)
  }
}

// A base and its reading, and the byte at which each starts in the word and in the full reading.
spec data Guide { base: [u8], base_at: Int, reading: [u8], reading_at: Int }

spec fn guides_in(segments: [Segment]) -> List<Guide> {
  last = segments.last() else return []
  before = segments[..segments.size - 1]
  if last.kind == :plain { return guides_in(before) }

  guides_in(before) + [
    Guide {
      base: last.text.bytes,
      base_at: joined_texts(before).size,
      reading: last.reading.bytes,
      reading_at: joined_readings(before).size,
    },
  ]
}

// The guides for each gap between the first `count` runs.
spec fn needed_guides(look: Look, starts: [Size], count: Int) -> List<Guide> {
  require look.fits(starts), count <= look.runs.size

  if count <= 1 { return [] }
  needed_guides(look, starts, count - 1)
    + cut_guides(look.word.all(), look.reading.all(), gap_at(look, starts, count - 1))
}

spec fn whole_word_guides(word: Letters, reading: Letters) -> List<Guide> {
  trimmed_guides(word, reading, Pairing { word: word.whole(), reading: reading.whole() })
}

// A guide for each piece between the gap's signs, or for the whole gap if it can't be cut.
spec fn cut_guides(word: Letters, reading: Letters, gap: Pairing) -> List<Guide> {
  require is_in_range(word, reading, gap)

  uncut = trimmed_guides(word, reading, gap)
  if uncut.size == 0 { return [] }

  word_pieces = signs.split(word, gap.word)
  if word_pieces.size == 1 { return uncut }

  reading_pieces = signs.split(reading, gap.reading)
  if signs.can_cut(word, word_pieces, reading, reading_pieces) {
    piece_guides(word, word_pieces, reading, reading_pieces, word_pieces.size)
  } else {
    uncut
  }
}

// The guides for the first `count` pieces.
spec fn piece_guides(
  word: Letters,
  word_pieces: [Span],
  reading: Letters,
  reading_pieces: [Span],
  count: Int,
) -> List<Guide> {
  require signs.are_split(word_pieces, word),
    signs.are_split(reading_pieces, reading),
    count <= min(word_pieces.size, reading_pieces.size)

  if count <= 0 { return [] }

  last = Pairing { word: word_pieces[count - 1], reading: reading_pieces[count - 1] }
  piece_guides(word, word_pieces, reading, reading_pieces, count - 1)
    + trimmed_guides(word, reading, last)
}

// The guide for a piece without the spaces at its ends, unless the reading just repeats it, with or
// without them.
spec fn trimmed_guides(word: Letters, reading: Letters, piece: Pairing) -> List<Guide> {
  require is_in_range(word, reading, piece)

  if word.text_of(piece.word) == reading.text_of(piece.reading) { return [] }

  trimmed = Pairing {
    word: spacing.trim(word, piece.word),
    reading: spacing.trim(reading, piece.reading),
  }

  guide = guide_over(word, reading, trimmed)
  if guide.base == guide.reading { [] } else { [guide] }
}

spec fn has_half_blank_gap(look: Look, starts: [Size]) -> Bool {
  require look.fits(starts)

  any i in 1..look.runs.size {
    is_half_blank(look.word.all(), look.reading.all(), gap_at(look, starts, i))
  }
}

spec fn is_half_blank(word: Letters, reading: Letters, piece: Pairing) -> Bool {
  require is_in_range(word, reading, piece)

  guide = guide_over(word, reading, piece)
  is_all_blank(guide.base) != is_all_blank(guide.reading)
}

// The gap before run `i` and its part of the reading, with any ignored spaces put back.
spec fn gap_at(look: Look, starts: [Size], i: Int) -> Pairing {
  require look.fits(starts), 1 <= i < look.runs.size

  claim is_in_range(look.word.all(), look.reading.all(), result)

  Pairing {
    word: look.word.among_all(Span { start: look.runs[i - 1].end, end: look.runs[i].start }),
    reading: look.reading.among_all(Span {
      start: end_of(look.runs[i - 1], starts[i - 1]),
      end: starts[i],
    }),
  }
}

spec fn guide_over(word: Letters, reading: Letters, piece: Pairing) -> Guide {
  require is_in_range(word, reading, piece)

  base_at = word.bounds[piece.word.start]
  reading_at = reading.bounds[piece.reading.start]
  Guide {
    base: word.text.bytes[base_at..word.bounds[piece.word.end]],
    base_at,
    reading: reading.text.bytes[reading_at..reading.bounds[piece.reading.end]],
    reading_at,
  }
}

spec fn is_in_range(word: Letters, reading: Letters, piece: Pairing) -> Bool {
  piece.word.start <= piece.word.end <= word.count()
    and piece.reading.start <= piece.reading.end <= reading.count()
}
