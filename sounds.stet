// Spells text in a code that has the same bytes for letters that sound the same, such as ご and ゴ,
// so that a search for bytes can find a word's phonetic letters in its reading.
part proofs/sounds

import unicode
import ./characters
import ./letters { Letters }
import ./spans { Span }

// Each character that a person sees is written between these. UTF-8 has neither, so a match can't
// start or end inside a character, and か isn't found in a が that's written as か and a mark.
const letter_start: u8 = 0xfe
const letter_end: u8 = 0xff

// The sound of each letter.
pub spec fn sounds_in(text: Letters) -> List<[u8]> {
  opaque

  claim result.size == text.count()
  claim every k in 0..text.count() { result[k] == sound(text.between(k, k + 1)) }
  claim are_unframed(result)

  range_list(0, text.count()).map(k => sound(text.between(k, k + 1)))
}

// A letter that isn't phonetic only sounds like itself.
pub spec fn sound(letter: Str) -> [u8] {
  opaque

  claim is_unframed(result) by { utf8_is_unframed(result) }

  if sound_of(letter) is some(usual) { usual.bytes } else { letter.bytes }
}

// Whether two texts can be cut into parts that pair off, where the two of each pair are the same,
// are both blank or have the same sound. An empty part is blank.
pub spec fn sound_alike(text: [u8], reading: [u8]) -> Bool {
  opaque

  decreases text.size + reading.size

  text == reading or any i in 0..=text.size {
    any j in 0..=reading.size {
      i + j < text.size + reading.size
        and sound_alike(text[..i], reading[..j])
        and are_one_sound(text[i..], reading[j..])
    }
  }
}

spec fn are_one_sound(a: [u8], b: [u8]) -> Bool {
  a == b
    or (characters.is_all_blank(a) and characters.is_all_blank(b))
    or (min(a.size, b.size) > 0
      and is_utf8(a)
      and is_utf8(b)
      and max(a.size, b.size) <= Size.max_items()
      and sound(a) == sound(b))
}

// Returns the code for some of a text's letters.
pub fn spell(text: Letters, span: Span) -> List<u8> {
  proved require span.start <= span.end <= text.count()

  claim result == encoded(sounds_in(text)[span.start..span.end])

  var code = List<u8>()
  for k in span.start..span.end { add_letter(edit code, text.between(k, k + 1)) }

  code
}

// Returns the number of letters before each of these places in a code.
pub fn letters_before(code: [u8], take places: List<Size>) -> List<Size> {
  spec given = old places

  proved require every place in places { place <= code.size }
  proved require every i in 1..places.size { places[i - 1] <= places[i] }

  claim result.size == given.size
  claim every i, place in given { result[i] == letter_count(code[..place]) }

  // Each place is replaced by its count, which saves making a list.
  var count: Size = 0, done: Size = 0
  for i in 0..places.size {
    invariant done == if i == 0 { 0 } else { given[i - 1] }
    invariant count == letter_count(code[..done]) and count <= done

    count += code[done..places[i]].count(byte => byte == letter_start)
    done = replace(edit places[i], count)
  }

  places
}

fn add_letter(edit code: List<u8>, letter: Str) {
  claim code == old code + framed(sound(letter))

  code.push(letter_start)
  if sound_of(letter) is some(usual) { code.extend(usual) } else { code.extend(letter) }
  code.push(letter_end)
}

// Returns one spelling for all the ways to write a phonetic letter. バ, ば, half-width ﾊﾞ, and は
// with a combining mark all give は and the mark. Letters are taken apart because ヷ has no
// hiragana of one character.
fn sound_of(letter: Str) -> Text? {
  claim never panics
  claim terminates

  if not characters.has_own_sound(letter) { return none }

  // Taking ゛ or ゜ apart gives a space and a combining mark.
  var usual = ""
  for c in unicode.nfkd(letter).chars {
    if c != ' ' { usual.push_char(to_hiragana(c)) }
  }

  usual
}

fn to_hiragana(c: Char) -> Char {
  if c is not 'ァ'..='ヴ' { return c }
  Char.of(u32(c) - u32('ァ') + u32('ぁ')) else panic("Unicode has both kinds of kana in one order")
}
