// What the helpers in aligning.stet require and claim, from which the claims on `align` follow.
part of ruby

spec fn is_well_formed(segments: [Segment]) -> Bool {
  is_tidy_but_for_spaces(segments)
    and are_notes_complete(segments)
    and is_plain_read_as_written(segments)
}

// Whether the segments are well formed, and hold just the letters of the word and of the reading up
// to these.
spec fn is_built_to(
  segments: [Segment],
  word: Letters,
  word_end: Int,
  reading: Letters,
  reading_end: Int,
) -> Bool {
  is_well_formed(segments)
    and 0 <= word_end <= word.count()
    and 0 <= reading_end <= reading.count()
    and joined_texts(segments) == word.text.bytes[..word.bounds[word_end]]
    and joined_readings(segments) == reading.text.bytes[..reading.bounds[reading_end]]
}

// Whether the piece starts where the segments end.
spec fn is_next(segments: [Segment], word: Letters, reading: Letters, piece: Pairing) -> Bool {
  is_in_range(word, reading, piece)
    and is_built_to(segments, word, piece.word.start, reading, piece.reading.start)
}

spec fn are_both_blank(word: Letters, reading: Letters, piece: Pairing) -> Bool {
  is_in_range(word, reading, piece)
    and word.text_of(piece.word).is_blank()
    and reading.text_of(piece.reading).is_blank()
}

spec fn can_be_plain(word: Letters, reading: Letters, piece: Pairing) -> Bool {
  is_in_range(word, reading, piece)
    and sounds.sound_alike(word.text_of(piece.word), reading.text_of(piece.reading))
    and (word.text_of(piece.word).is_empty() == reading.text_of(piece.reading).is_empty()
      or are_both_blank(word, reading, piece))
}

// Whether the piece has only spaces before `inner` and after it.
spec fn is_spaced_around(word: Letters, reading: Letters, piece: Pairing, inner: Pairing) -> Bool {
  is_in_range(word, reading, inner)
    and are_both_blank(word, reading, spans.before(inner, piece))
    and are_both_blank(word, reading, spans.after(inner, piece))
}

spec fn is_guide_within(word: Letters, reading: Letters, piece: Pairing, guide: Pairing) -> Bool {
  is_spaced_around(word, reading, piece, guide)
    and not word.text_of(guide.word).is_blank()
    and not reading.text_of(guide.reading).is_blank()
}

// A piece sounds like its reading if the two are the same but for the spaces at their ends.
proof fn repeat_sounds_alike(word: Letters, reading: Letters, piece: Pairing, inner: Pairing) {
  require is_spaced_around(word, reading, piece, inner)
  require word.text_of(inner.word) == reading.text_of(inner.reading)
  claim sounds.sound_alike(word.text_of(piece.word), reading.text_of(piece.reading))

  spec same = word.text_of(inner.word).bytes
  spec word_before = word.between(piece.word.start, inner.word.start).bytes
  spec reading_before = reading.between(piece.reading.start, inner.reading.start).bytes
  spec word_after = word.between(inner.word.end, piece.word.end).bytes
  spec reading_after = reading.between(inner.reading.end, piece.reading.end).bytes

  // Each of the three parts sounds alike, and so they do when they're joined.
  sounds.one_part_sounds_alike(word_before, reading_before)
  sounds.one_part_sounds_alike(same, same)
  sounds.one_part_sounds_alike(word_after, reading_after)
  sounds.both_sound_alike(word_before, same, reading_before, same)
  sounds.both_sound_alike(word_before + same, word_after, reading_before + same, reading_after)
}

// Each side of a gap has a letter that was compared, and so isn't a space.
proof fn second_look_has_no_blank_gap(look: Look, starts: [Size]) {
  require look.word is :unspaced(_), look.reading is :unspaced(_), look.fits(starts)
  claim not has_half_blank_gap(look, starts)

  prove every i in 1..look.runs.size {
    not is_half_blank(look.word.all(), look.reading.all(), gap_at(look, starts, i))
  } by {
    spec gap = gap_at(look, starts, i)
    spacing.blank_if_spaces(look.word.all(), gap.word.start, gap.word.end)
    spacing.blank_if_spaces(look.reading.all(), gap.reading.start, gap.reading.end)
  }
}
