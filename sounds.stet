// Spells text in a code that has the same bytes for letters that sound the same, such as ご and ゴ,
// so that a search for bytes can find a word's phonetic letters in its reading.
import unicode
import ./letters { Span }

// Each character that a person sees is written between these. UTF-8 has neither, so a match can't
// start or end inside a character, and か isn't found in a が that's written as か and a mark.
const letter_start: u8 = 0xfe
const letter_end: u8 = 0xff

// A text, divided into the characters that a person sees, which this file calls letters. Letter k
// is text[bounds[k]..bounds[k + 1]].
pub type Letters { pub readonly text: Str, pub readonly bounds: List<Size> }
  claim @bounds.size > 0 and @bounds[0] == 0 and @bounds[@bounds.size - 1] == @text.size
  claim every bound in @bounds { @text.is_boundary(bound) }
  claim every j in 0..@bounds.size {
    every i in 0..j { @bounds[i] < @bounds[j] }
  }

pub fn divide(text: Str) -> Letters {
  from text

  claim never panics
  claim terminates
  claim result.text == text

  var bounds: List<Size> = [0], graphemes = unicode.graphemes(text)
  while graphemes.next() is not none and not graphemes.rest.is_empty() {
    invariant graphemes.rest.size <= text.size
      and graphemes.rest == text.bytes[text.size - graphemes.rest.size..]
    invariant bounds.size > 0
      and bounds[0] == 0
      and bounds[bounds.size - 1] == text.size - graphemes.rest.size
    invariant text.is_empty() or not graphemes.rest.is_empty()
    invariant every bound in bounds { text.is_boundary(bound) }
    invariant every j in 0..bounds.size {
      every i in 0..j { bounds[i] < bounds[j] }
    }

    bounds.push(text.size - graphemes.rest.size)
  }

  if not text.is_empty() { bounds.push(text.size) }
  Letters { text, bounds }
}

pub fn Letters.count(self) -> Size { @bounds.size - 1 }

// The text of the letters from `start` up to `end`.
pub fn Letters.between(self, start: Int, end: Int) -> Str {
  from self
  require 0 <= start <= end < @bounds.size

  @text[@bounds[start]..@bounds[end]]
}

// `indexes` gives the number of letters before each place in the code that's between two of them.
pub type Spelling { pub readonly code: List<u8>, indexes: Map<Int, Size> }

pub fn spell(reading: Letters) -> Spelling {
  var code = List<u8>(), indexes = Map<Int, Size>()
  indexes[0] = 0
  for k in 0..reading.count() {
    add_letter(edit code, reading.between(k, k + 1))
    indexes[code.size] = k + 1
  }

  Spelling { code, indexes }
}

// Returns the number of letters before the start or the end of a match in the code.
pub fn Spelling.index(self, position: Int) -> Size {
  @indexes.get(position) else panic("a match starts and ends between characters")
}

// Returns the word's runs of phonetic letters, as ranges of letters. The list begins and ends with
// the word, so its first and last runs may be empty, and there's a gap between each two.
pub fn phonetic_runs(word: Letters) -> List<Span> {
  claim never panics
  claim terminates
  claim are_runs(result, word, word.count())

  var runs: List<Span> = [Span { start: 0, end: 0 }]
  for k in 0..word.count() {
    invariant are_runs(runs, word, k)

    last = runs[runs.size - 1]
    if letters.has_own_sound(word.between(k, k + 1)) {
      runs[runs.size - 1].end = k + 1
    } else if last.start == k and k > 0 {
      runs[runs.size - 1] = Span { start: k + 1, end: k + 1 }
    } else {
      runs.push(Span { start: k + 1, end: k + 1 })
    }
  }

  runs
}

// Whether these are the runs of phonetic letters among the word's first `count` letters.
pub spec fn are_runs(runs: [Span], word: Letters, count: Int) -> Bool {
  are_in_order(runs, count)
    and every run in runs {
      every k in run.start..run.end { is_phonetic_at(word, k) }
    }
    and every i in 1..runs.size {
      every k in runs[i - 1].end..runs[i].start { not is_phonetic_at(word, k) }
    }
}

pub spec fn are_in_order(runs: [Span], count: Int) -> Bool {
  runs.size > 0
    and runs[0].start == 0
    and runs[runs.size - 1].end == count
    and every run in runs { run.start <= run.end <= count }
    and every i in 1..runs.size { runs[i - 1].end < runs[i].start }
    and every i in 1..runs.size - 1 { runs[i].start < runs[i].end }
}

spec fn is_phonetic_at(word: Letters, k: Int) -> Bool {
  0 <= k < word.count() and letters.has_own_sound(word.between(k, k + 1))
}

// Returns the code for a run of the word's letters.
pub fn anchor(word: Letters, run: Span) -> List<u8> {
  var code = List<u8>()
  for k in run.start..run.end { add_letter(edit code, word.between(k, k + 1)) }
  code
}

fn add_letter(edit code: List<u8>, letter: Str) {
  code.push(letter_start)
  if letters.has_own_sound(letter) { code.extend(sound_of(letter)) } else { code.extend(letter) }
  code.push(letter_end)
}

// Returns one spelling for all the ways to write a phonetic letter. バ, ば, half-width ﾊﾞ, and は
// with a combining mark all give は and the mark. Letters are taken apart because ヷ has no
// hiragana of one character.
fn sound_of(letter: Str) -> Text { Text.from_chars(unicode.nfkd(letter).chars.map(to_hiragana)) }

fn to_hiragana(c: Char) -> Char {
  if c is not 'ァ'..='ヴ' { return c }
  Char.of(u32(c) - u32('ァ') + u32('ぁ')) else panic("Unicode has both kinds of kana in one order")
}
