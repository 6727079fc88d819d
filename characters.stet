// What the package knows about characters: which of them make up one word, and which spell sounds.
import unicode { Script }

// The part that a character plays in a word.
type Role =
  | letter(Script)
  | mark       // An accent, a variation selector or a joiner belongs to the letter before it.
  | kana_mark  // A long-vowel, voicing or repeat sign belongs to the kana before it.
  | separator

fn role(c: Char) -> Role {
  match c {
    // These are written as kanji are, as in 〆切 and 一ヶ月, whatever script Unicode gives them.
    '〆' | 'ヶ' | 'ヵ' => return :letter(:han)
    'ー' | 'ｰ' | '゛' | '゜' | 'ﾞ' | 'ﾟ' | '〱'..='〵' => return :kana_mark
    else => {}
  }

  category = unicode.category(c)
  if category is :nonspacing_mark | :spacing_mark | :enclosing_mark { return :mark }

  match unicode.script(c) {
    :inherited => :mark
    // Digits go with Latin letters, so that MP3 is one word.
    :common => if category is :decimal_number { :letter(:latin) } else { :separator }
    // Publishers keep the kanji that Unicode lacks in its private-use area.
    :unknown => if category is :private_use { :letter(:han) } else { :separator }
    script => if is_written_in_words(category, script) { :letter(script) } else { :separator }
  }
}

// Some punctuation and symbols have a script, such as ㌔ and the dot between Tibetan syllables. The
// only symbols that spell words are Braille, and the radicals that some texts have for kanji.
fn is_written_in_words(category: unicode.Category, script: Script) -> Bool {
  if category.label.starts_with("S") { return script is :han | :braille }
  not (category.label.starts_with("P") or category.label.starts_with("Z") or category is :format)
}

// A run of letters of one script. `start` is a byte offset.
pub data Word { start: Size, script: Script }

// Returns the longest word that `text` ends with, or none if it doesn't end with one.
pub fn last_word(text: Str) -> Word? {
  claim never panics
  claim terminates
  claim if result is some(found) { is_word_from(text, found.start, found.script) }
  claim if result is some(found) { is_one_line(text.bytes[found.start..]) }

  claim every start in 0..text.size {
    every script: Script {
      if is_word_from(text, start, script) { result is some(found) and found.start <= start }
    }
  }

  var rest = text, word: Word? = none, needs_kana = false
  while rest.next_back() is some(c) {
    spec unclaimed = if word is some(found) { found.start } else { text.size }

    invariant rest.size <= text.size
      and rest == text.bytes[..rest.size]
      and text.is_boundary(rest.size)
    invariant if word is some(found) {
      rest.size <= found.start and is_word_from(text, found.start, found.script)
    }

    invariant every at in rest.size..unclaimed {
      role_at(text, at) is none | some(:mark | :kana_mark)
    }

    invariant needs_kana == any at in rest.size..unclaimed { role_at(text, at) is some(:kana_mark) }

    prove role_at(text, rest.size) == role(c)
    match role(c) {
      :letter(script) => {
        if word is some(found) and found.script != script { break }
        if needs_kana and script is not :hiragana | :katakana { break }
        word = Word { start: rest.size, script }
        needs_kana = false
      }
      :mark => {}
      :kana_mark => needs_kana = true
      :separator => break
    }
  }

  word
}

// This stops at the last letter. Finding the whole word would take too long if a caller's brackets
// were letters too, since each aside would then look back over all those before it.
pub fn is_last_word_kanji(text: Str) -> Bool {
  claim never panics
  claim terminates
  claim result == any start in 0..text.size { is_word_from(text, start, :han) }

  var rest = text
  while rest.next_back() is some(c) {
    invariant rest.size <= text.size
      and rest == text.bytes[..rest.size]
      and text.is_boundary(rest.size)
    invariant every at in rest.size..text.size { role_at(text, at) is none | some(:mark) }

    prove role_at(text, rest.size) == role(c)
    if role(c) is not :mark { return role(c) is :letter(:han) }
  }

  false
}

// Whether text[start..] is one word: a letter of the script, and then only such letters and the
// marks that go with them.
pub spec fn is_word_from(text: [u8], start: Int, script: Script) -> Bool {
  role_at(text, start) is some(:letter(first))
    and first == script
    and every at in start..text.size { goes_with(role_at(text, at), script) }
}

pub spec fn starts_word(text: [u8], start: Int) -> Bool {
  role_at(text, start) is some(:letter(script)) and is_word_from(text, start, script)
}

pub spec fn is_one_line(text: [u8]) -> Bool {
  every byte in text { byte is not '\n' | '\r' }
}

pub spec fn is_all_blank(text: [u8]) -> Bool {
  every c in utf8_chars(text) { is_blank_char(c) }
}

// Whether a blank character starts at a byte.
pub spec fn is_blank_at(text: [u8], at: Int) -> Bool {
  0 <= at < text.size and utf8_whole(text, at) and is_blank_char(utf8_point(text, at))
}

spec fn goes_with(role: Role?, script: Script) -> Bool {
  match role {
    some(:letter(own)) => own == script
    some(:kana_mark) => script is :hiragana | :katakana
    some(:separator) => false
    some(:mark) | none => true
  }
}

spec fn role_at(text: [u8], at: Int) -> Role? { role(try char_at(text, at)) }

// The character that starts at a byte, if one does.
spec fn char_at(text: [u8], at: Int) -> Char? {
  if not (0 <= at < text.size and utf8_whole(text, at)) { return none }
  Char.of(try u32.of(utf8_point(text, at)))
}

fn is_phonetic_script(script: Script) -> Bool {
  script is :hiragana | :katakana | :hangul | :bopomofo
}

// Whether the text has phonetic letters, and otherwise only the spaces and signs that are written
// among them.
pub fn is_phonetic_text(text: Str) -> Bool {
  claim never panics
  claim terminates
  claim result == is_phonetic(text)

  var has_letter = false
  for c in text.chars {
    spec seen = text.size - _rest.size

    invariant 0 <= seen and text.is_boundary(seen) and _rest == text.bytes[seen..]
    invariant has_letter == any at in 0..seen { is_phonetic_letter(char_at(text, at)) }
    invariant every at in 0..seen { may_be_in_reading(char_at(text, at)) }

    match role(c) {
      :letter(script) if is_phonetic_script(script) => has_letter = true
      :mark | :kana_mark => {}
      :letter(_) | :separator => if not (is_reading_separator(c) or is_inline_space(c)) {
        return false
      }
    }
  }

  has_letter
}

// These part the words of a name, or are Bopomofo's tones.
fn is_reading_separator(c: Char) -> Bool {
  c is '・' | '･' | 'ˉ' | 'ˊ' | 'ˇ' | '\u{02cb}' | '˙' | '˪' | '˫'
}

fn is_inline_space(c: Char) -> Bool { c is not '\n' | '\r' and "{c}".is_blank() }

pub spec fn is_phonetic(text: [u8]) -> Bool {
  any at in 0..text.size { is_phonetic_letter(char_at(text, at)) }
    and every at in 0..text.size { may_be_in_reading(char_at(text, at)) }
}

spec fn is_phonetic_letter(found: Char?) -> Bool {
  found is some(c) and role(c) is :letter(:hiragana | :katakana | :hangul | :bopomofo)
}

spec fn may_be_in_reading(found: Char?) -> Bool {
  c = found else return true
  is_phonetic_letter(c)
    or role(c) is :mark | :kana_mark
    or (is_blank_char(Int(c)) and c is not '\n' | '\r')
    or is_reading_separator(c)
}

// Whether a character, with any marks on it, is read as itself wherever it's written. The ゞ of
// いすゞ isn't, since it repeats the letter before it, and nor is the 〳〵 of いろ〳〵.
pub fn has_own_sound(letter: Str) -> Bool {
  claim never panics
  claim terminates

  c = letter.chars.first() else return false
  match role(c) {
    :letter(script) => is_phonetic_script(script) and unicode.category(c) is :other_letter
    :kana_mark => c is not '〱'..='〵'
    :mark | :separator => false
  }
}

// Whether a character, with any marks on it, is a space, punctuation or a symbol. The symbols that
// words are written with, such as radicals, aren't signs.
pub fn is_sign(letter: Str) -> Bool {
  claim never panics
  claim terminates
  claim if letter.is_blank() { result }

  c = letter.chars.first() else return true
  if letter.is_blank() or c.is_space() { return true }

  label = unicode.category(c).label
  (label.starts_with("P") or label.starts_with("S")) and role(c) is :separator
}

pub fn starts_with_blank(text: Str) -> Bool {
  claim never panics
  claim terminates
  claim result == is_blank_at(text, 0)

  c = text.chars.first() else return false
  text[..c.utf8_size()].is_blank()
}

pub fn starts_with_kanji(text: Str) -> Bool {
  claim never panics
  claim terminates

  text.chars.first() is some(c) and role(c) is :letter(:han)
}

// Whether the text starts with a mark or a voicing sign, which means nothing without the letter
// before it.
pub fn starts_with_mark(text: Str) -> Bool {
  claim never panics
  claim terminates

  c = text.chars.first() else return false
  role(c) is :mark or c is '゛' | '゜' | 'ﾞ' | 'ﾟ'
}
