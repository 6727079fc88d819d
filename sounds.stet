// Spells text in a code that has the same bytes for letters that sound the same, such as ご and ゴ,
// so that a search for bytes can find a word's phonetic letters in its reading.
import unicode
import ./letters { Span }

// Each character that a person sees is written between these. UTF-8 has neither, so a match can't
// start or end inside a character, and か isn't found in a が that's written as か and a mark.
const letter_start: u8 = 0xfe
const letter_end: u8 = 0xff

// `offsets` gives the place in the text for each place in the code that's between two characters.
pub type Spelling { pub readonly code: List<u8>, offsets: Map<Int, Size> }

pub fn spell(text: Str) -> Spelling {
  var code = List<u8>(), offsets = Map<Int, Size>(), at: Size = 0
  offsets[0] = 0
  for letter in unicode.graphemes(text) {
    add_letter(edit code, letter)
    at += letter.size
    offsets[code.size] = at
  }

  Spelling { code, offsets }
}

// Returns the byte offset in the text for the start or the end of a match in the code.
pub fn Spelling.offset(self, position: Int) -> Size {
  @offsets.get(position) else panic("a match starts and ends between characters")
}

// A word, as the code for each run of phonetic letters and the range of each gap between them. It
// begins and ends with an anchor, which may be empty, so gaps[i] comes just after anchors[i].
pub data Pattern { anchors: List<List<u8>>, gaps: List<Span> }

pub fn pattern(word: Str) -> Pattern {
  var anchors = List<List<u8>>(), gaps = List<Span>(), anchor = List<u8>(), at: Size = 0
  for letter in unicode.graphemes(word) {
    end = at + letter.size
    if letters.has_own_sound(letter) {
      add_letter(edit anchor, letter)
    } else if edit gaps.last() is some(gap) and gap.end == at {
      gap.end = end
    } else {
      anchors.push(replace(edit anchor, []))
      gaps.push(Span { start: at, end })
    }

    at = end
  }

  anchors.push(anchor)
  Pattern { anchors, gaps }
}

fn add_letter(edit code: List<u8>, letter: Str) {
  code.push(letter_start)
  if letters.has_own_sound(letter) { code.extend(sound_of(letter)) } else { code.extend(letter) }
  code.push(letter_end)
}

// Returns one spelling for all the ways to write a phonetic letter. バ, ば, half-width ﾊﾞ, and は
// with a combining mark all give は and the mark. Letters are taken apart because ヷ has no
// hiragana of one character.
fn sound_of(letter: Str) -> Text { Text.from_chars(unicode.nfkd(letter).chars.map(to_hiragana)) }

fn to_hiragana(c: Char) -> Char {
  if c is not 'ァ'..='ヴ' { return c }
  Char.of(u32(c) - u32('ァ') + u32('ぁ')) else panic("Unicode has both kinds of kana in one order")
}
