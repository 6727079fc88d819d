// Compares `align` with a slow model that lists every alignment. The model knows only the letters
// below, and shares no logic with the package.
import ruby { Segment }
import ./short_lists { lists_of }

table Letter   | text: Str    | sound: Str {
  kanji        | "木"         | ""
  ka           | "か"         | "ka"
  no           | "の"         | "no"
  katakana_ka  | "カ"         | "ka"
  ga           | "が"         | "ga"
  ga_with_mark | "か\u{3099}" | "ga"
  ke           | "け"         | "ke"
  katakana_ke  | "ケ"         | "ke"
  space        | " "          | ""
  wide_space   | "\u{3000}"   | ""
  comma        | "、"         | ""
  star         | "☆"          | ""
}

fn is_blank(letters: [Letter]) -> Bool { letters.all(letter => letter is :space | :wide_space) }

fn written(letters: [Letter]) -> Text { letters.map(letter => letter.text).join("") }

data Part { is_plain: Bool, base: List<Letter>, reading: List<Letter>, is_gap: Bool = false }

// Whether each letter of a word is phonetic.
fn phonetic_letters(word: [Letter]) -> List<Bool> {
  List.filled_by(word.size, i => {
    is_in_name = i > 0 and word[i - 1..].first_items(3) == [:kanji, :katakana_ke, :kanji]
    word[i].sound != "" and not is_in_name
  })
}

// Every way to give each phonetic letter its own sound, and each run of others one letter or more.
fn alignments(word: [Letter], reading: [Letter]) -> List<List<Part>> {
  if word.is_empty() {
    return if reading.is_empty() { [[]] } else { [] }
  }

  phonetic = phonetic_letters(word)
  size = max(1, phonetic.find(true) else word.size)
  is_phonetic = phonetic[0]
  var found = List<List<Part>>()
  for taken in 1..=reading.size {
    if is_phonetic and (taken > 1 or reading[0].sound != word[0].sound) { break }

    is_plain = is_phonetic
      or word[..size] == reading[..taken]
      or (is_blank(word[..size]) and is_blank(reading[..taken]))
    first = Part {
      is_plain,
      base: word[..size],
      reading: reading[..taken],
      is_gap: not is_phonetic,
    }

    for rest in alignments(word[size..], reading[taken..]) { found.push([first] + rest) }
  }

  found
}

fn is_sign(letter: Letter) -> Bool { letter is :space | :wide_space | :comma | :star }

// Where the first sign starts and ends, with any spaces that go with it, and which it is. A space
// by itself is always given as :space.
fn first_sign(letters: [Letter]) -> (Int, Int, Letter?) {
  start = letters.find_where(is_sign) else return (letters.size, letters.size, none)
  at = after_spaces(letters, start)
  if at == letters.size or not is_sign(letters[at]) { return (start, start + 1, Letter.space) }
  (start, after_spaces(letters, at + 1), letters[at])
}

fn after_spaces(letters: [Letter], start: Int) -> Int {
  start
    + (letters[start..].find_where(letter => not is_blank([letter])) else (letters.size - start))
}

// Cuts a guide at its first sign, and then cuts the rest. Returns none if it has to stay whole.
fn cut(base: [Letter], reading: [Letter]) -> List<Part>? {
  (i, base_rest, sign) = first_sign(base)
  (j, rest, spoken_sign) = first_sign(reading)
  if (i == 0) != (j == 0) or sign != spoken_sign { return none }

  piece = Part { is_plain: base[..i] == reading[..j], base: base[..i], reading: reading[..j] }
  if i == base.size { return [piece] }

  between = Part { is_plain: true, base: base[i..base_rest], reading: reading[j..rest] }
  [piece, between] + try cut(base[base_rest..], reading[rest..])
}

// Parts a guide from the spaces before it and after it.
fn trimmed(guide: Part) -> List<Part> {
  (base_start, base_end) = without_spaces(guide.base)
  (start, end) = without_spaces(guide.reading)
  base = guide.base[base_start..base_end]
  reading = guide.reading[start..end]

  [
    Part { is_plain: true, base: guide.base[..base_start], reading: guide.reading[..start] },
    Part { is_plain: written(base) == written(reading), base, reading },
    Part { is_plain: true, base: guide.base[base_end..], reading: guide.reading[end..] },
  ]
}

fn without_spaces(letters: [Letter]) -> (Int, Int) {
  first = letters.find_where(letter => not is_blank([letter])) else panic("a guide is blank")
  last = letters.find_last_where(letter => not is_blank([letter])) else panic("a guide is blank")
  (first, last + 1)
}

fn unspaced(letters: [Letter]) -> List<Letter> { letters.filter(letter => not is_blank([letter])) }

// Puts the spaces back into an alignment that was found without them. Each part gets those after
// it.
fn respaced(parts: [Part], word: [Letter], reading: [Letter]) -> List<Part> {
  first = parts.first() else return []
  i = longest_start(word, first.base)
  j = longest_start(reading, first.reading)
  [Part { is_plain: not first.is_gap, base: word[..i], reading: reading[..j] }]
    + respaced(parts[1..], word[i..], reading[j..])
}

// The size of the longest start of the letters that's `wanted` and spaces.
fn longest_start(letters: [Letter], wanted: [Letter]) -> Int {
  for size in reverse 0..=letters.size {
    if unspaced(letters[..size]) == wanted { return size }
  }

  panic("a part isn't in its text")
}

fn with_guides_trimmed(parts: [Part]) -> List<Part> {
  parts.flat_map(each => if each.is_plain { [each] } else { trimmed(each) })
}

fn with_guides_cut(parts: [Part]) -> List<Part> {
  parts.flat_map(each => if each.is_plain {
    [each]
  } else {
    cut(each.base, each.reading) else [each]
  })
}

fn with_plain_joined(parts: [Part]) -> List<Segment> {
  var joined = List<Segment>()
  for each in parts {
    if each.base.is_empty() and each.reading.is_empty() { continue }

    segment = Segment {
      kind: if each.is_plain { :plain } else { :annotated },
      text: written(each.base),
      reading: written(each.reading),
    }

    if edit joined.last() is some(last) and last.kind == :plain and segment.kind == :plain {
      last.text += segment.text
      last.reading += segment.reading
    } else {
      joined.push(segment)
    }
  }

  joined
}

fn expect_same_as_model(word: [Letter], reading: [Letter]) {
  if is_blank(word) or is_blank(reading) {
    expect ruby.align(written(word), written(reading)) fails _
    return
  }

  expected: List<Segment> = match alignments(word, reading) {
    [only] if only.all(each => is_blank(each.base) == is_blank(each.reading)) =>
      with_plain_joined(with_guides_cut(with_guides_trimmed(only)))
    [] | [_] => match alignments(unspaced(word), unspaced(reading)) {
      [only] =>
        with_plain_joined(with_guides_cut(with_guides_trimmed(respaced(only, word, reading))))
      else => with_plain_joined(trimmed(Part { is_plain: false, base: word, reading }))
    }
    else => [Segment { kind: :annotated, text: written(word), reading: written(reading) }]
  }

  expect ruby.align(written(word), written(reading)) == expected
}

test "every short word aligns as the model does" {
  set_time_limit(120s)

  readings = lists_of<Letter>([:ka, :no], 6)
  for word in lists_of<Letter>([:kanji, :ka, :no], 5) {
    for reading in readings { expect_same_as_model(word, reading) }
  }
}

test "every short word with spaces aligns as the model does" {
  set_time_limit(120s)

  readings = lists_of<Letter>([:ka, :no, :space, :wide_space], 4)
  for word in lists_of<Letter>([:kanji, :no, :space], 4) {
    for reading in readings { expect_same_as_model(word, reading) }
  }
}

test "every short word with signs aligns as the model does" {
  set_time_limit(120s)

  readings = lists_of<Letter>([:kanji, :no, :comma, :star, :wide_space], 4)
  for word in lists_of<Letter>([:kanji, :no, :comma, :space], 4) {
    for reading in readings { expect_same_as_model(word, reading) }
  }
}

test "every short guide with spaces and signs is cut as the model does" {
  set_time_limit(120s)

  readings = lists_of<Letter>([:no, :comma, :wide_space], 5)
  for word in lists_of<Letter>([:kanji, :comma, :space], 5) {
    for reading in readings { expect_same_as_model(word, reading) }
  }
}

test "every short word with ケ aligns as the model does" {
  set_time_limit(120s)

  readings = lists_of<Letter>([:kanji, :ga, :ke, :katakana_ke], 4)
  for word in lists_of<Letter>([:kanji, :ke, :katakana_ke, :space], 4) {
    for reading in readings { expect_same_as_model(word, reading) }
  }
}

// A random reading would seldom fit, so this one is made from the word.
type Piece = shared(Letter) | respelled(Letter, Letter) | kanji(Letter, Letter?)
type Pieces = List<Piece> where 1 <= it.size <= 10

test "longer words, with every kind of letter, align as the model does" (pieces: Pieces) {
  var word = List<Letter>(), reading = List<Letter>()
  for piece in pieces {
    match piece {
      :shared(letter) => {
        word.push(letter)
        reading.push(letter)
      }
      :respelled(letter, spoken) => {
        word.push(letter)
        reading.push(spoken)
      }
      :kanji(first, second) => {
        word.push(:kanji)
        reading.push(first)
        if second is some(letter) { reading.push(letter) }
      }
    }
  }

  expect_same_as_model(word, reading)
}

test "any word and reading join back, with no empty piece" (word: Text, reading: Text) {
  expect_joins_back(word, reading)
  expect_joins_back(" {word}", "{reading}\u{3000}")
}

fn expect_joins_back(word: Str, reading: Str) {
  segments = ruby.align(word, reading) catch _ {
    expect word.is_blank() or reading.is_blank()
    return
  }

  expect segments.map(segment => segment.text).join("") == word
  expect segments.map(segment => segment.reading).join("") == reading

  // Only spaces that were trimmed at an end of the word can have nothing on their other side.
  for i, segment in segments {
    if segment.text != "" and segment.reading != "" { continue }
    both = segment.text + segment.reading
    expect segment.kind == :plain and both != "" and both.is_blank()
    expect i == 0 or i == segments.size - 1
  }
}

fn guides(word: Str, reading: Str) -> List<Segment> {
  ruby.align(word, reading).filter(segment => segment.kind == :annotated)
}

// Up to three spaces, of any kinds.
type Spaces = List<u8> where it.size <= 3

fn spaces(picks: Spaces) -> Text {
  kinds = [" ", "\u{3000}", "\u{a0}", "\t", "\r\n", "\u{200b}"]
  picks.map(n => kinds[n % kinds.size]).join("")
}

// This doesn't use the model.
test "however a sign is spaced, it's never under a guide" (
  signs: List<(u8, Spaces, Spaces, Spaces, Spaces)>,
) {
  var word = "猫", reading = "ねこ"
  for (n, before, after, spoken_before, spoken_after) in signs {
    sign = ["、", "！？", "」 「", "☆\u{fe0f}"][n % 4]
    word.add("{spaces(before)}{sign}{spaces(after)}猫")
    reading.add("{spaces(spoken_before)}{sign.replace(" ", "")}{spaces(spoken_after)}ねこ")
  }

  expect guides(word, reading) == List.filled(signs.size + 1, ruby.annotated("猫", "ねこ"))
}

// Nor does this. Each step is a kana, with or without a kanji before it, and the spaces before each
// of those in the word and in the reading.
test "however a sentence and its reading are spaced, only the kanji have guides" (
  steps: List<((Spaces, Spaces)?, Spaces, Spaces, Bool)>,
  ending: (Spaces, Spaces),
) {
  var word = "", reading = "", expected = List<Segment>()
  for (kanji, before, spoken_before, is_katakana) in steps {
    if kanji is some((written_space, spoken_space)) {
      word.add("{spaces(written_space)}猫")
      reading.add("{spaces(spoken_space)}ねこ")
      expected.push(ruby.annotated("猫", "ねこ"))
    }

    word.add("{spaces(before)}{if is_katakana { "パ" } else { "の" }}")
    reading.add("{spaces(spoken_before)}{if is_katakana { "ぱ" } else { "の" }}")
  }

  word.add("だ{spaces(ending.0)}")
  reading.add("だ{spaces(ending.1)}")
  expect guides(word, reading) == expected
  expect_joins_back(word, reading)
}
