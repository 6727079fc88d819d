// Narrowing a word's reading to the parts of the word that need a guide.
part of ruby

import ./alignments { end_of }
import ./letters { Letters }
import ./looks { Look }
import ./signs
import ./sounds
import ./spacing
import ./spans { Pairing }

pub type AlignError = no_base | no_reading

AlignError is Shown {
  fn text(self) -> Text {
    match self {
      :no_base => "the reading has no base"
      :no_reading => "the word has no reading"
    }
  }
}

// Splits a word so that the phonetic letters that it shares with its reading are plain, and guides
// sit only over the rest. 食べ物 and たべもの give 食 (た), べ and 物 (もの).
//
// The spaces at a guide's ends are plain too, and those of its reading go in a plain segment's
// reading. The guide is then cut at the spaces, punctuation and symbols that its base and its
// reading share. 今日、東京 and きょう、とうきょう give 今日 (きょう), 、 and 東京 (とうきょう).
//
// If the letters line up in several ways, the reading stays over the whole word, spaces and all. If
// they line up in none, or a guide would be left with only spaces for its base or its reading,
// they're tried again with every space ignored. Unless they line up in just one way then, the
// reading stays over the whole word, and that one guide is trimmed but never cut.
pub fn align(word: Str, reading: Str) -> List<Segment> fails AlignError {
  claim never panics
  claim terminates
  claim fails == (word.is_blank() or reading.is_blank())
  claim if word.is_blank() { fails :no_base }
  claim if not word.is_blank() and reading.is_blank() { fails :no_reading }
  claim if succeeds {
    joined_texts(result) == word and joined_readings(result) == reading
  }

  claim if succeeds { is_tidy_but_for_spaces(result) }
  claim if succeeds { are_notes_complete(result) }

  // It has just the guides that specs/aligning.stet says.
  spec first_look = looks.first(letters.divide(word), letters.divide(reading))
  spec second_look = looks.second(letters.divide(word), letters.divide(reading))
  claim if succeeds { is_aligned(result, first_look, second_look) }

  // A reader who says a plain segment as it's written never says the wrong thing.
  claim if succeeds { is_plain_read_as_written(result) }

  if word.is_blank() { fail :no_base }
  if reading.is_blank() { fail :no_reading }

  word_letters = letters.divide(word)
  reading_letters = letters.divide(reading)
  first = looks.first(word_letters, reading_letters)
  match first.find_alignment() {
    :only(starts) => if split(first, starts) is some(segments) { return segments }
    :several => return [annotated(word, reading)]
    :nowhere => {}
  }

  if spacing.has_space(word_letters) or spacing.has_space(reading_letters) {
    second = looks.second(word_letters, reading_letters)
    if second.find_alignment() is :only(starts) {
      proof second_look_has_no_blank_gap(second, starts)
      return split(second, starts) else panic("the second look found a blank gap")
    }
  }

  under_one_guide(word_letters, reading_letters)
}

// Makes the runs of an alignment plain, and puts guides over the gaps between them. Returns none if
// a gap is blank and its part of the reading isn't, or the other way around.
fn split(look: Look, starts: [Size]) -> List<Segment>? {
  proved require look.fits(starts)

  claim (result is none) == has_half_blank_gap(look, starts)
  claim if result is some(pieces) {
    joined_texts(pieces) == look.word.all().text
      and joined_readings(pieces) == look.reading.all().text
      and is_well_formed(pieces)
      and guides_in(pieces) == needed_guides(look, starts, look.runs.size)
  }

  word = look.word.all()
  reading = look.reading.all()
  var segments = List<Segment>(), run = look.run(starts, 0)
  proof looks.run_sounds_alike(look.word, look.runs[0], look.reading, starts[0])
  add_plain(edit segments, word, reading, run)

  for i in 1..look.runs.size {
    invariant run == look.run(starts, i - 1)
    invariant is_built_to(segments, word, run.word.end, reading, run.reading.end)
    invariant guides_in(segments) == needed_guides(look, starts, i)
    invariant every j in 1..i { not is_half_blank(word, reading, gap_at(look, starts, j)) }

    next = look.run(starts, i)
    gap = spans.between(run, next)
    if word.text_of(gap.word).is_blank() != reading.text_of(gap.reading).is_blank() { return none }

    add_gap(edit segments, word, reading, gap)
    proof looks.run_sounds_alike(look.word, look.runs[i], look.reading, starts[i])
    add_plain(edit segments, word, reading, next)
    run = next
  }

  // The second look leaves any spaces that come after the last letter.
  proof spacing.blank_if_spaces(word, run.word.end, word.count())
  proof spacing.blank_if_spaces(reading, run.reading.end, reading.count())
  add_spaces(edit segments, word, reading, spans.after(run, whole(word, reading)))
  segments
}

// Puts the reading over the word as one trimmed guide, unless it just repeats the word.
fn under_one_guide(word: Letters, reading: Letters) -> List<Segment> {
  proved require not word.text.is_blank(), not reading.text.is_blank()

  claim joined_texts(result) == word.text and joined_readings(result) == reading.text
  claim is_well_formed(result) and guides_in(result) == whole_word_guides(word, reading)

  var segments = List<Segment>()
  add_piece(edit segments, word, reading, whole(word, reading))
  segments
}

fn whole(word: Letters, reading: Letters) -> Pairing {
  Pairing { word: word.whole(), reading: reading.whole() }
}

// Adds a gap, which is cut at its signs if it needs a guide and its two sides pair off.
fn add_gap(edit segments: List<Segment>, word: Letters, reading: Letters, gap: Pairing) {
  proved require is_next(segments, word, reading, gap), not is_half_blank(word, reading, gap)

  claim is_built_to(segments, word, gap.word.end, reading, gap.reading.end)
  claim guides_in(segments) == guides_in(old segments) + cut_guides(word, reading, gap)

  guide = guide_within(word, reading, gap) else return add_plain(edit segments, word, reading, gap)
  word_pieces = signs.split(word, gap.word)
  if word_pieces.size == 1 { return add_guide(edit segments, word, reading, gap, guide) }

  reading_pieces = signs.split(reading, gap.reading)
  if not signs.pair_off(word, word_pieces, reading, reading_pieces) {
    return add_guide(edit segments, word, reading, gap, guide)
  }

  var piece = Pairing { word: word_pieces[0], reading: reading_pieces[0] }
  add_piece(edit segments, word, reading, piece)
  for i in 1..word_pieces.size {
    invariant piece == Pairing { word: word_pieces[i - 1], reading: reading_pieces[i - 1] }
    invariant is_built_to(segments, word, piece.word.end, reading, piece.reading.end)
    invariant guides_in(segments)
      == guides_in(old segments) + piece_guides(word, word_pieces, reading, reading_pieces, i)

    next = Pairing { word: word_pieces[i], reading: reading_pieces[i] }
    sign = spans.between(piece, next)
    proof sounds.one_part_sounds_alike(word.text_of(sign.word), reading.text_of(sign.reading))
    add_plain(edit segments, word, reading, sign)
    add_piece(edit segments, word, reading, next)
    piece = next
  }
}

// Adds a piece that isn't to be cut, with a guide if it needs one.
fn add_piece(edit segments: List<Segment>, word: Letters, reading: Letters, piece: Pairing) {
  proved require is_next(segments, word, reading, piece), not is_half_blank(word, reading, piece)

  claim is_built_to(segments, word, piece.word.end, reading, piece.reading.end)
  claim guides_in(segments) == guides_in(old segments) + trimmed_guides(word, reading, piece)

  match guide_within(word, reading, piece) {
    some(guide) => add_guide(edit segments, word, reading, piece, guide)
    none => add_plain(edit segments, word, reading, piece)
  }
}

// Returns a piece without the spaces at its ends. Returns none if it needs no guide, because the
// reading just repeats it, with or without those spaces. The T of Tシャツ is such a piece, and so
// is one that's only spaces.
inline fn guide_within(word: Letters, reading: Letters, piece: Pairing) -> Pairing? {
  proved require is_in_range(word, reading, piece), not is_half_blank(word, reading, piece)

  claim match result {
    some(guide) => is_guide_within(word, reading, piece, guide)
      and trimmed_guides(word, reading, piece) == [guide_over(word, reading, guide)]
    none => can_be_plain(word, reading, piece) and trimmed_guides(word, reading, piece) == []
  }

  if word.text_of(piece.word) == reading.text_of(piece.reading) { return none }

  trimmed = Pairing {
    word: spacing.trim(word, piece.word),
    reading: spacing.trim(reading, piece.reading),
  }

  if word.text_of(trimmed.word) != reading.text_of(trimmed.reading) { return trimmed }

  proof repeat_sounds_alike(word, reading, piece, trimmed)
  none
}

// Adds a guide, and the spaces that the piece has on each side of it.
fn add_guide(
  edit segments: List<Segment>,
  word: Letters,
  reading: Letters,
  piece: Pairing,
  guide: Pairing,
) {
  proved require is_next(segments, word, reading, piece),
    is_guide_within(word, reading, piece, guide)

  claim is_built_to(segments, word, piece.word.end, reading, piece.reading.end)
  claim guides_in(segments) == guides_in(old segments) + [guide_over(word, reading, guide)]

  add_spaces(edit segments, word, reading, spans.before(guide, piece))
  segments.push(annotated(word.text_of(guide.word), reading.text_of(guide.reading)))
  add_spaces(edit segments, word, reading, spans.after(guide, piece))
}

// Adds the spaces from one end of a guide or of the word. Either side may be empty.
fn add_spaces(edit segments: List<Segment>, word: Letters, reading: Letters, spaces: Pairing) {
  proved require is_next(segments, word, reading, spaces), are_both_blank(word, reading, spaces)

  claim is_built_to(segments, word, spaces.word.end, reading, spaces.reading.end)
  claim guides_in(segments) == guides_in(old segments)

  // Any spaces sound like any others, and like none at all.
  proof sounds.one_part_sounds_alike(word.text_of(spaces.word), reading.text_of(spaces.reading))
  add_plain(edit segments, word, reading, spaces)
}

// Adds letters that have no guide.
fn add_plain(edit segments: List<Segment>, word: Letters, reading: Letters, piece: Pairing) {
  proved require is_next(segments, word, reading, piece), can_be_plain(word, reading, piece)

  claim is_built_to(segments, word, piece.word.end, reading, piece.reading.end)
  claim guides_in(segments) == guides_in(old segments)

  if piece.word.is_empty() and piece.reading.is_empty() { return }
  join_plain(edit segments, word.text_of(piece.word), reading.text_of(piece.reading))
}

// Adds a plain segment, or makes it a part of the last one if that's plain too.
fn join_plain(edit segments: List<Segment>, text: Str, reading: Str) {
  proved require text.is_empty() == reading.is_empty() or (text.is_blank() and reading.is_blank())
  proved require text.size + reading.size > 0, sounds.sound_alike(text, reading)
  proved require is_well_formed(segments)

  claim is_well_formed(segments) and guides_in(segments) == guides_in(old segments)
  claim joined_texts(segments) == joined_texts(old segments) + text.bytes
  claim joined_readings(segments) == joined_readings(old segments) + reading.bytes

  if edit segments.last() is some(last) and last.kind == :plain {
    proof sounds.both_sound_alike(last.text, text, last.reading, reading)
    last.text += text
    last.reading += reading
  } else {
    segments.push(Segment { kind: :plain, text, reading })
  }
}
