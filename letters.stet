// What the package knows about characters: which of them make up one word, and which spell sounds.
import unicode { Script }

// A range of bytes in a text.
pub data Span { start: Size, end: Size }

// The part that a character plays in a word.
type Role =
  | letter(Script)
  | mark       // An accent, a variation selector or a joiner belongs to the letter before it.
  | kana_mark  // A long-vowel or voicing sign belongs to the kana before it.
  | separator

fn role(c: Char) -> Role {
  match c {
    // These are written as kanji are, as in 〆切 and 一ヶ月, whatever script Unicode gives them.
    '〆' | 'ヶ' | 'ヵ' => return :letter(:han)
    'ー' | 'ｰ' | '゛' | '゜' | 'ﾞ' | 'ﾟ' => return :kana_mark
    else => {}
  }

  category = unicode.category(c)
  if category is :nonspacing_mark | :spacing_mark | :enclosing_mark { return :mark }

  match unicode.script(c) {
    :inherited => :mark
    // Digits go with Latin letters, so that MP3 is one word.
    :common => if category is :decimal_number { :letter(:latin) } else { :separator }
    // Publishers keep the kanji that Unicode lacks in its private-use area.
    :unknown => if category is :private_use { :letter(:han) } else { :separator }
    script => if is_punctuation(category) { :separator } else { :letter(script) }
  }
}

// Some punctuation has a script, such as the dot between Tibetan syllables.
fn is_punctuation(category: unicode.Category) -> Bool {
  category.label.starts_with("P") or category.label.starts_with("Z") or category is :format
}

// A run of letters of one script. `start` is a byte offset.
pub data Word { start: Size, script: Script }

// Returns the word that `text` ends with, or none if it doesn't end with a letter.
pub fn last_word(text: Str) -> Word? {
  claim if result is some(found) { found.start < text.size and text.is_boundary(found.start) }

  var rest = text, word: Word? = none, needs_kana = false
  while rest.next_back() is some(c) {
    match role(c) {
      :letter(script) => {
        if word is some(found) and found.script != script { break }
        if needs_kana and script is not :hiragana | :katakana { break }
        word = Word { start: rest.size, script }
        needs_kana = false
      }
      :mark => {}
      :kana_mark => needs_kana = true
      :separator => break
    }
  }

  word
}

fn is_phonetic_script(script: Script) -> Bool {
  script is :hiragana | :katakana | :hangul | :bopomofo
}

// Whether the text has phonetic letters, and otherwise only the signs that are written among them.
pub fn is_phonetic_text(text: Str) -> Bool {
  var has_letter = false
  for c in text.chars {
    match role(c) {
      :letter(script) => if is_phonetic_script(script) { has_letter = true } else { return false }
      :mark | :kana_mark => {}
      // These part the words of a name, or are Bopomofo's tones.
      :separator => if c is not ' ' | '\u{3000}' | '・' | '･' | 'ˉ' | 'ˊ' | 'ˇ' | '\u{02cb}' | '˙' {
        return false
      }
    }
  }

  has_letter
}

// Whether a character, with any marks on it, is read as itself wherever it's written. The ゞ of
// いすゞ isn't, since it repeats the letter before it, and nor is a symbol such as ㌔.
pub fn has_own_sound(letter: Str) -> Bool {
  c = letter.chars.first() else return false
  match role(c) {
    :letter(script) => is_phonetic_script(script) and unicode.category(c) is :other_letter
    :kana_mark => true
    :mark | :separator => false
  }
}
