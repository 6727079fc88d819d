// Spells text in a code that has the same bytes for letters that sound the same, such as ご and ゴ,
// so that a search for bytes can find a word's phonetic letters in its reading.
part proofs/sounds

import unicode
import ./characters
import ./spans { Span }
import ./placement { Fit }

// Each character that a person sees is written between these. UTF-8 has neither, so a match can't
// start or end inside a character, and か isn't found in a が that's written as か and a mark.
const letter_start: u8 = 0xfe
const letter_end: u8 = 0xff

// A text, divided into the characters that a person sees, which this file calls letters. Letter k
// is text[bounds[k]..bounds[k + 1]].
pub type Letters { pub readonly text: Text, pub readonly bounds: List<Size> }
  claim @bounds.size > 0 and @bounds[0] == 0 and @bounds[@bounds.size - 1] == @text.size
  claim every bound in @bounds { @text.is_boundary(bound) }
  claim every j in 0..@bounds.size {
    every i in 0..j { @bounds[i] < @bounds[j] }
  }

  // No letter is parted from its marks.
  claim every bound in @bounds {
    bound == 0 or not characters.starts_with_mark(@text[bound..])
  }

pub fn divide(text: Str) -> Letters {
  claim never panics
  claim terminates
  claim result.text == text

  var bounds: List<Size> = [0], graphemes = unicode.graphemes(text)
  while graphemes.next() is not none and not graphemes.rest.is_empty() {
    invariant bounds.size > 0
      and bounds[0] == 0
      and bounds[bounds.size - 1] <= text.size - graphemes.rest.size

    // Unicode makes a grapheme of a few marks, such as the ゛ of は゛.
    start = text.size - graphemes.rest.size
    if not characters.starts_with_mark(text[start..]) { bounds.push(start) }
  }

  // The last bound is added here, since unicode doesn't claim that the graphemes reach the end.
  if not text.is_empty() { bounds.push(text.size) }
  Letters { text, bounds }
}

// Adds a letter, which stays apart from the one before it, even if `divide` would join them.
pub fn Letters.push(edit self, letter: Str) {
  require letter.size > 0, @count() == 0 or not characters.starts_with_mark(letter)

  claim @text == old @text + letter.bytes and @bounds == old @bounds + [@text.size]

  @text.add(letter)
  @bounds.push(@text.size)
}

pub fn Letters.count(self) -> Size {
  claim @bounds[result] == @text.size

  @bounds.size - 1
}

pub fn Letters.whole(self) -> Span { Span { start: 0, end: @count() } }

// The text of the letters from `start` up to `end`.
pub fn Letters.between(self, start: Int, end: Int) -> Str {
  from self
  require 0 <= start <= end < @bounds.size

  claim result == @text.bytes[@bounds[start]..@bounds[end]]

  @text[@bounds[start]..@bounds[end]]
}

// Returns the word's runs of phonetic letters, as ranges of letters. The list begins and ends with
// the word, so its first and last runs may be empty, and there's a gap between each two.
pub fn phonetic_runs(word: Letters) -> List<Span> {
  claim never panics
  claim terminates
  claim are_runs(result, word, word.count())

  var runs: List<Span> = [Span { start: 0, end: 0 }]
  for k in 0..word.count() {
    invariant are_runs(runs, word, k)

    last = runs[runs.size - 1]
    if characters.has_own_sound(word.between(k, k + 1)) and not is_ke_between_kanji(word, k) {
      runs[runs.size - 1].end = k + 1
    } else if last.start == k and k > 0 {
      // The letter before wasn't phonetic either, so the gap grows.
      runs[runs.size - 1] = Span { start: k + 1, end: k + 1 }
    } else {
      runs.push(Span { start: k + 1, end: k + 1 })
    }
  }

  runs
}

// Names such as 関ケ原 have a large ケ for ヶ, and it's seldom read as け there.
fn is_ke_between_kanji(word: Letters, k: Size) -> Bool {
  0 < k < word.count() - 1
    and word.between(k, k + 1) == "ケ"
    and characters.starts_with_kanji(word.between(k - 1, k))
    and characters.starts_with_kanji(word.between(k + 1, k + 2))
}

// Whether these are the runs of phonetic letters among the word's first `count` letters.
pub spec fn are_runs(runs: [Span], word: Letters, count: Int) -> Bool {
  are_in_order(runs, count)
    and every run in runs {
      every k in run.start..run.end { is_phonetic_at(word, k) }
    }
    and every i in 1..runs.size {
      every k in runs[i - 1].end..runs[i].start { not is_phonetic_at(word, k) }
    }
}

pub spec fn are_in_order(runs: [Span], count: Int) -> Bool {
  runs.size > 0
    and runs[0].start == 0
    and runs[runs.size - 1].end == count
    and every run in runs { run.start <= run.end <= count }
    and every i in 1..runs.size { runs[i - 1].end < runs[i].start }
    and every i in 1..runs.size - 1 { runs[i].start < runs[i].end }
}

spec fn is_phonetic_at(word: Letters, k: Int) -> Bool {
  0 <= k < word.count()
    and characters.has_own_sound(word.between(k, k + 1))
    and not (word.between(k, k + 1) == "ケ"
      and is_kanji_at(word, k - 1)
      and is_kanji_at(word, k + 1))
}

spec fn is_kanji_at(word: Letters, k: Int) -> Bool {
  0 <= k < word.count() and characters.starts_with_kanji(word.between(k, k + 1))
}

// Whether the word's runs can start at these letters of the reading. Each has to sound like the
// letters that it's matched with, and each gap has to get one letter or more.
pub spec fn is_alignment(word: Letters, runs: [Span], reading: Letters, starts: [Size]) -> Bool {
  starts.size == runs.size
    and every i in 0..runs.size { is_matched(word.sounds(), runs, reading.sounds(), starts, i) }
}

spec fn is_matched(word: [[u8]], runs: [Span], reading: [[u8]], starts: [Size], i: Int) -> Bool {
  0 <= i < runs.size
    and i < starts.size
    and runs[i].start <= runs[i].end <= word.size
    and end_of(runs[i], starts[i]) <= reading.size
    and reading[starts[i]..end_of(runs[i], starts[i])] == word[runs[i].start..runs[i].end]
    and (if i == 0 { starts[i] == 0 } else { end_of(runs[i - 1], starts[i - 1]) < starts[i] })
    and (i < runs.size - 1 or end_of(runs[i], starts[i]) == reading.size)
}

// Where a run ends in the reading.
pub spec fn end_of(run: Span, start: Int) -> Int { start + run.end - run.start }

pub spec fn is_only_alignment(
  word: Letters,
  runs: [Span],
  reading: Letters,
  starts: [Size],
) -> Bool {
  is_alignment(word, runs, reading, starts) and every other: List<Size> {
    if is_alignment(word, runs, reading, other) { other == starts }
  }
}

// The sound of each letter.
pub spec fn Letters.sounds(self) -> List<[u8]> {
  opaque

  claim result.size == @count()
  claim every k in 0..@count() { result[k] == sound(@between(k, k + 1)) }
  claim are_unframed(result)

  range_list(0, @count()).map(k => sound(@between(k, k + 1)))
}

// A letter that isn't phonetic only sounds like itself.
pub spec fn sound(letter: Str) -> [u8] {
  opaque

  claim is_unframed(result) by { utf8_is_unframed(result) }

  if sound_of(letter) is some(usual) { usual.bytes } else { letter.bytes }
}

// Whether two texts can be cut into parts that pair off, where the two of each pair are the same,
// are both blank or have the same sound. An empty part is blank.
pub spec fn sound_alike(text: [u8], reading: [u8]) -> Bool {
  opaque

  decreases text.size + reading.size

  text == reading or any i in 0..=text.size {
    any j in 0..=reading.size {
      i + j < text.size + reading.size
        and sound_alike(text[..i], reading[..j])
        and are_one_sound(text[i..], reading[j..])
    }
  }
}

spec fn are_one_sound(a: [u8], b: [u8]) -> Bool {
  a == b
    or (characters.is_all_blank(a) and characters.is_all_blank(b))
    or (min(a.size, b.size) > 0
      and is_utf8(a)
      and is_utf8(b)
      and max(a.size, b.size) <= Size.max_items()
      and sound(a) == sound(b))
}

// Says how many alignments fit, and if there's just one, the letter of the reading at which each
// run starts.
pub fn find_alignment(word: Letters, runs: [Span], reading: Letters) -> Fit {
  proved require are_in_order(runs, word.count())

  claim never panics
  claim terminates
  claim if result is :only(starts) { is_only_alignment(word, runs, reading, starts) }
  claim if result is not :only(_) {
    every starts: List<Size> { not is_only_alignment(word, runs, reading, starts) }
  }

  claim (result is :nowhere)
    == every starts: List<Size> { not is_alignment(word, runs, reading, starts) }

  anchors = runs.map(run => anchor(word, run))
  spelling = spell(reading)
  prove are_anchors(anchors, word, runs)
  fit = placement.find_fit(anchors, spelling.code)
  :only(places) = fit else {
    prove every starts: List<Size> { not is_only_alignment(word, runs, reading, starts) } by {
      only_alignment_is_only_fit(word, runs, reading, anchors, starts)
    }

    prove every starts: List<Size> {
      if is_alignment(word, runs, reading, starts) { fit is :several }
    } by {
      alignment_is_fit(word, runs, reading, anchors, starts)
    }

    prove every other: List<Size> {
      if placement.fits(anchors, spelling.code, other) {
        is_alignment(word, runs, reading, letters_at(reading.sounds(), other))
      }
    } by {
      fit_is_alignment(word, runs, reading, anchors, other)
    }

    return fit
  }

  proof only_fit_is_only_alignment(word, runs, reading, anchors, places)
  starts =
    places.map(place => spelling.indexes.get(place) else panic("a match starts between letters"))
  prove starts == letters_at(reading.sounds(), places)
  :only(starts)
}

// `indexes` gives the number of letters before each place in the code that's between two of them.
type Spelling { code: List<u8>, indexes: Map<Int, Size> }

fn spell(reading: Letters) -> Spelling {
  claim result.code == encoded(reading.sounds())
  claim every k in 0..=reading.count() { result.indexes.get(place_of(reading.sounds(), k)) == k }

  var code = List<u8>(), indexes = Map<Int, Size>()
  indexes[0] = 0
  for k in 0..reading.count() {
    invariant code == encoded(reading.sounds()[..k])

    add_letter(edit code, reading.between(k, k + 1))
    indexes[code.size] = k + 1
  }

  Spelling { code, indexes }
}

// Returns the code for a run of the word's letters.
fn anchor(word: Letters, run: Span) -> List<u8> {
  proved require run.start <= run.end <= word.count()

  claim result == encoded(word.sounds()[run.start..run.end])

  var code = List<u8>()
  for k in run.start..run.end { add_letter(edit code, word.between(k, k + 1)) }

  code
}

fn add_letter(edit code: List<u8>, letter: Str) {
  claim code == old code + framed(sound(letter))

  code.push(letter_start)
  if sound_of(letter) is some(usual) { code.extend(usual) } else { code.extend(letter) }
  code.push(letter_end)
}

// Returns one spelling for all the ways to write a phonetic letter. バ, ば, half-width ﾊﾞ, and は
// with a combining mark all give は and the mark. Letters are taken apart because ヷ has no
// hiragana of one character.
fn sound_of(letter: Str) -> Text? {
  claim never panics
  claim terminates

  if not characters.has_own_sound(letter) { return none }

  // Taking ゛ or ゜ apart gives a space and a combining mark.
  Text.from_chars(unicode.nfkd(letter).chars.filter(c => c != ' ').map(to_hiragana))
}

fn to_hiragana(c: Char) -> Char {
  if c is not 'ァ'..='ヴ' { return c }
  Char.of(u32(c) - u32('ァ') + u32('ぁ')) else panic("Unicode has both kinds of kana in one order")
}
