// The proofs take it as given which script a character has, and which letters sound the same. These
// tests try whole blocks of characters, from the code charts, through the package's own calls.
import ruby { annotated, plain }
import unicode

fn block(first: Char, last: Char) -> List<Char> { numbered(Int(first), Int(last)) }

fn numbered(first: Int, last: Int) -> List<Char> {
  List.filled_by(last - first + 1, i => u32(first + i)).filter_map(n => Char.of(n))
}

// The characters that \p{name} matches in a regular expression.
fn having(name: Str) -> List<Char> {
  ranges = unicode.property_ranges(name) else panic("Unicode has no {name}")
  List.filled_by(ranges.size / 2, i => numbered(ranges[2 * i], ranges[2 * i + 1])).join([])
}

// Each row has a letter of one script, and then the characters that make one word with it.
fn scripts() -> List<(Char, List<Char>)> {
  kanji = block('\u{3400}', '\u{4dbf}') + block('\u{4e00}', '\u{9fff}')
  rare_kanji = block('\u{f900}', '\u{fa6d}') + block('\u{20000}', '\u{2a6df}')
  private_use = block('\u{e000}', '\u{f8ff}') + block('\u{f0000}', '\u{f00ff}')
  latin = block('a', 'z') + block('A', 'Z') + block('ａ', 'ｚ') + block('Ā', 'ž')

  [
    ('木', kanji + rare_kanji + radicals() + private_use + "々〆〇ヶヵ".char_list()),
    ('の', block('ぁ', 'ゖ') + block('ゝ', 'ゟ')),
    ('ノ', block('ァ', 'ヴ') + block('ヷ', 'ヺ') + block('ヽ', 'ヿ') + block('ｱ', 'ﾝ')),
    ('한', block('가', '힣')),
    ('ㄅ', block('ㄅ', 'ㄯ')),
    ('x', latin + block('0', '9') + block('０', '９')),
    ('я', block('А', 'я')),
    ('⠁', braille()),
  ]
}

// Unicode calls these symbols, but words are written with them.
fn radicals() -> List<Char> { block('⺀', '⺙') + block('⺛', '⻳') + block('⼀', '⿕') }
fn braille() -> List<Char> { block('\u{2800}', '\u{28ff}') }

test "a letter makes one base with its own script, and with no other" {
  set_time_limit(120s)

  rows = scripts()
  for (own, letters) in rows {
    for c in letters {
      for (other, _) in rows {
        last = ruby.parse("{other}{c}《よみ》").last()
        expect last == annotated(if other == own { "{other}{c}" } else { "{c}" }, "よみ")
      }
    }
  }
}

test "spaces, punctuation and symbols end a base" {
  ascii = block('\u{0}', '\u{7f}').filter(c => c is not 'a'..='z' | 'A'..='Z' | '0'..='9' | '|')
  others =
    "\u{85}\u{a0}\u{1680}\u{200b}\u{2028}\u{3000}\u{feff}’‐…、。「」・･！？〜☆😀\u{180e}\u{61c}"
  for c in ascii + others.char_list() {
    letter = "木"
    expect ruby.parse("{letter}{c}{letter}《よみ》") == [plain("木{c}"), annotated("木", "よみ")]
    expect ruby.parse("{c}《よみ》") fails ruby.ParseError { problem: :no_base, .. }
  }
}

test "no other space, punctuation or symbol in Unicode is a base or a reading" {
  in_words = Set.of(radicals() + braille() + "゛゜".char_list())
  notation = ruby.Notation { ..ruby.web_novel, markers: [] }
  for c in having("Z") + having("P") + having("S") {
    if in_words.has(c) or c == '《' { continue }
    expect ruby.parse("{c}《よみ》", notation) fails ruby.ParseError { problem: :no_base, .. }
    expect ruby.parse("木({c})", notation) == [plain("木({c})")]
  }
}

test "a bar is ordinary text before every blank character, and a marker before any other" {
  bar = each("|", "｜")
  for c in block('\u{0}', '\u{ffff}') {
    if c is '|' | '｜' | '《' { continue }
    kept = if "{c}".is_blank() { bar } else { "" }
    expect ruby.base_text(ruby.parse("{bar}{c}木《よみ》")) == "{kept}{c}木"
  }
}

test "each kind of mark goes with the letter before it" {
  mark = each(
    "\u{301}",
    "\u{3099}",
    "\u{fe00}",
    "\u{e0100}",
    "\u{200d}",
    "\u{93e}",
    "\u{20dd}",
    "\u{94d}",
  )
  expect ruby.parse("の木{mark}木{mark}《よみ》")
    == [plain("の"), annotated("木{mark}木{mark}", "よみ")]
}

test "a long-vowel or voicing sign goes only with kana" {
  sign = each("ー", "ｰ", "゛", "゜", "ﾞ", "ﾟ")
  kana = each("は", "ハ")
  expect ruby.parse("木{kana}{sign}《よみ》") == [plain("木"), annotated("{kana}{sign}", "よみ")]
  expect ruby.parse("木{sign}《よみ》") fails ruby.ParseError { problem: :no_base, .. }
}

test "every letter that Unicode gives to both kinds of kana goes with either" {
  kana = each("は", "ハ")
  letters = Set.of(having("L"))
  katakana = Set.of(having("scx=Katakana"))
  kanji = Set.of(having("scx=Han"))
  shared =
    having("scx=Hiragana").filter(c => letters.has(c) and katakana.has(c) and not kanji.has(c))
  expect shared.has('ー')

  for c in shared {
    word = "{kana}{c}{kana}"
    expect ruby.parse("木{word}《よみ》") == [plain("木"), annotated(word, "よみ")]
    expect ruby.parse("木({word})", ruby.parentheses) == [annotated("木", word)]
  }
}

test "parentheses may have spaces, dots and tone marks among their letters" {
  sign = each(" ", "\u{3000}", "・", "･", "ˉ", "ˊ", "ˇ", "\u{2cb}", "˙", "˪", "˫")
  expect ruby.parse("木(ㄇ{sign}ㄨ)", ruby.parentheses) == [annotated("木", "ㄇ{sign}ㄨ")]
  expect ruby.parse("木({sign})", ruby.parentheses) == [plain("木({sign})")]
}

test "in parentheses, every blank character but CR and LF is parsed and written as a space is" {
  for c in block('\u{0}', '\u{ffff}') {
    if not "{c}".is_blank() or c is '\n' | '\r' { continue }

    reading = "{c}よ{c}{c}み{c}"
    text = "木({reading})"
    expect ruby.parse(text, ruby.parentheses) == [annotated("木", reading)]
    expect ruby.write([annotated("木", reading)], ruby.parentheses) == text
    expect ruby.write([plain(text)], ruby.web_novel) == "木｜({reading})"
    expect ruby.parse("木({c})", ruby.parentheses) == [plain("木({c})")]
  }
}

// Whether a letter of a word is shared with this letter of its reading.
fn is_shared(written: Str, spoken: Str) -> Bool {
  ruby.align("木{written}", "き{spoken}")[0] == annotated("木", "き")
}

// Each item has all the ways to write one sound.
fn spellings() -> List<List<Text>> {
  var found = List<List<Text>>()
  add_columns(edit found, [
    "あいうえおかきくけこさしすせそたちつてとなにぬねのはひふへほまみむめもやゆよらりるれろわをんぁぃぅぇぉっゃゅょ",
    "アイウエオカキクケコサシスセソタチツテトナニヌネノハヒフヘホマミムメモヤユヨラリルレロワヲンァィゥェォッャュョ",
    "ｱｲｳｴｵｶｷｸｹｺｻｼｽｾｿﾀﾁﾂﾃﾄﾅﾆﾇﾈﾉﾊﾋﾌﾍﾎﾏﾐﾑﾒﾓﾔﾕﾖﾗﾘﾙﾚﾛﾜｦﾝｧｨｩｪｫｯｬｭｮ",
  ])
  add_columns(edit found, ["ゐゑゎ", "ヰヱヮ"])
  add_columns(edit found, ["ー", "ｰ"])
  add_columns(edit found, ["한하학ㄅㄆ"])

  // A voiced letter may be one character, or a plain letter and a mark.
  for (hiragana, katakana, base, half_width, mark) in [
    (
      "がぎぐげござじずぜぞだぢづでどばびぶべぼゔ",
      "ガギグゲゴザジズゼゾダヂヅデドバビブベボヴ",
      "かきくけこさしすせそたちつてとはひふへほう",
      "ｶｷｸｹｺｻｼｽｾｿﾀﾁﾂﾃﾄﾊﾋﾌﾍﾎｳ",
      "\u{3099}ﾞ゛",
    ),
    ("ぱぴぷぺぽ", "パピプペポ", "はひふへほ", "ﾊﾋﾌﾍﾎ", "\u{309a}ﾟ゜"),
  ] {
    for i, c in hiragana.char_list() {
      found.push([
        "{c}",
        "{katakana.char_list()[i]}",
        "{base.char_list()[i]}{mark.char_list()[0]}",
        "{half_width.char_list()[i]}{mark.char_list()[1]}",
        "{base.char_list()[i]}{mark.char_list()[2]}",
      ])
    }
  }

  // These have no hiragana of one character.
  found + [
    ["ヷ", "わ\u{3099}", "ワ\u{3099}", "ﾜﾞ"],
    ["ヸ", "ゐ\u{3099}"],
    ["ヹ", "ゑ\u{3099}"],
    ["ヺ", "を\u{3099}"],
  ]
}

fn add_columns(edit found: List<List<Text>>, rows: [Str]) {
  for i in 0..rows[0].char_count() { found.push(rows.map(row => "{row.char_list()[i]}")) }
}

test "two phonetic letters match exactly when they spell one sound" {
  set_time_limit(120s)

  sounds = spellings()
  for i, these in sounds {
    for j, those in sounds {
      for written in these {
        for spoken in those {
          expect (written, spoken, is_shared(written, spoken)) == (written, spoken, i == j)
        }
      }
    }
  }
}

test "no mark in Unicode is parted from its letter" {
  for mark in having("M") + "゛゜ﾞﾟ\u{200c}\u{200d}".char_list() {
    expect ruby.align("木か木", "きか{mark}き") == [annotated("木か木", "きか{mark}き")]
    expect ruby.align("か{mark}", "かき") == [annotated("か{mark}", "かき")]
  }
}

test "other characters aren't phonetic letters, so they join the kanji under a guide" {
  other = each(
    "ゝ",
    "ゞ",
    "ヽ",
    "ヾ",
    "〱",
    "〴〵",
    "々",
    "ヶ",
    "ヵ",
    "・",
    "。",
    "a",
    "1",
    "я",
    "㌔",
    "㋐",
  )

  // The reading has a sign that the word lacks, so the guide isn't cut at any of these.
  expect ruby.align("木{other}", "き！{other}") == [annotated("木{other}", "き！{other}")]
}

test "a space isn't a phonetic letter, so it joins the kanji on each side under a guide" {
  expect ruby.align("木 木", "き！ ぎ") == [annotated("木 木", "き！ ぎ")]
}

test "a large ケ stays under its guide between any kanji, and beside no other script" {
  set_time_limit(120s)

  for (own, letters) in scripts() {
    for c in letters {
      for word in ["{c}ケ木", "木ケ{c}"] {
        is_whole = ruby.align(word, word.replace("木", "き"))
          .any(each => { each.kind == :annotated and each.text == word })

        expect (word, is_whole) == (word, own == '木')
      }
    }
  }

  expect ruby.align("葛\u{e0100}ケ辻\u{e0100}", "くけつじ")
    == [annotated("葛\u{e0100}ケ辻\u{e0100}", "くけつじ")]
}

test "a guide is cut at every space, punctuation mark and symbol in Unicode" {
  in_words = Set.of(radicals() + braille() + "゛゜".char_list())

  // A skin tone is a part of the character before it.
  skin_tones = Set.of(block('\u{1f3fb}', '\u{1f3ff}'))
  for c in having("Z") + having("P") + having("S") + "\t\n\r\u{200b}\u{2060}\u{feff}".char_list() {
    expected: List<ruby.Segment> = if in_words.has(c) or skin_tones.has(c) {
      [annotated("木{c}木", "き{c}ぎ")]
    } else {
      [annotated("木", "き"), plain("{c}"), annotated("木", "ぎ")]
    }

    expect ruby.align("木{c}木", "き{c}ぎ") == expected
  }
}

test "every blank character is trimmed from a guide" {
  // The two joiners are marks, so they're a part of the letter before them.
  for c in block('\u{0}', '\u{ffff}') {
    if not "{c}".is_blank() or c is '\u{200c}' | '\u{200d}' { continue }
    expect ruby.align("{c}木{c}{c}", "{c}{c}き{c}") == [
      ruby.Segment { kind: :plain, text: "{c}", reading: "{c}{c}" },
      annotated("木", "き"),
      ruby.Segment { kind: :plain, text: "{c}{c}", reading: "{c}" },
    ]
  }
}

test "a guide isn't cut at other characters" {
  other = each(
    "ゝ",
    "ゞ",
    "ヽ",
    "ヾ",
    "〱",
    "〴〵",
    "々",
    "ヶ",
    "ヵ",
    "a",
    "1",
    "я",
    "〆",
    "①",
    "\u{2bb}",
    "\u{640}",
    "\u{ad}",
    "\u{e000}",
  )
  expect ruby.align("木{other}", "き{other}") == [annotated("木{other}", "き{other}")]
}
