// What holds of the runs and the gaps that a look finds, once any ignored spaces are put back.
part of looks

// The text of the compared letters from `start` up to `end`, with any ignored spaces before each.
pub spec fn text_of(view: View, start: Size, end: Size) -> Str {
  require start <= end <= view.compared().count()

  view.all().text_of(view.among_all(Span { start, end }))
}

// A run sounds like the letters that it's matched with, from letter `start` of the reading.
pub proof fn run_sounds_alike(word: View, run: Span, reading: View, start: Size) {
  spec end = end_of(run, start)

  require run.start <= run.end <= word.compared().count(), end <= reading.compared().count()
  require sounds_in(reading.compared())[start..end]
    == sounds_in(word.compared())[run.start..run.end]
  decreases run.end

  claim sounds.sound_alike(text_of(word, run.start, run.end), text_of(reading, start, end))

  if run.start < run.end {
    run_sounds_alike(word, Span { ..run, end: run.end - 1 }, reading, start)
    letter_sounds_alike(word, run.end - 1, reading, end - 1)
    sounds.both_sound_alike(
      text_of(word, run.start, run.end - 1),
      text_of(word, run.end - 1, run.end),
      text_of(reading, start, end - 1),
      text_of(reading, end - 1, end),
    )
  }
}

proof fn letter_sounds_alike(word: View, i: Size, reading: View, j: Size) {
  require i < word.compared().count(), j < reading.compared().count()
  require sounds_in(word.compared())[i] == sounds_in(reading.compared())[j]
  claim sounds.sound_alike(text_of(word, i, i + 1), text_of(reading, j, j + 1))

  spec word_letter = word.compared().between(i, i + 1)
  spec reading_letter = reading.compared().between(j, j + 1)

  // The spaces before the two letters are both blank, so they sound alike too.
  sounds.one_part_sounds_alike(spaces_before(word, i), spaces_before(reading, j))
  sounds.one_part_sounds_alike(word_letter, reading_letter)
  sounds.both_sound_alike(
    spaces_before(word, i),
    word_letter,
    spaces_before(reading, j),
    reading_letter,
  )
}

// The spaces that are ignored before compared letter k.
spec fn spaces_before(view: View, k: Size) -> Str {
  require k < view.compared().count()

  spec span = view.among_all(Span { start: k, end: k + 1 })
  claim result.is_blank() by {
    spacing.blank_if_spaces(view.all(), span.start, span.end - 1)
  }

  claim text_of(view, k, k + 1) == result.bytes + view.compared().between(k, k + 1).bytes

  letter = view.among_all(Span { start: k, end: k + 1 })
  view.all().between(letter.start, letter.end - 1)
}
