// Compares `parse` with a slow model, for any notation. The model knows only the characters in
// tokens.tests, and shares no logic with the package.
import ruby { ParseError, Problem, Segment }
import ./short_lists { lists_of }
import ./tokens {
  Form, Markers, Pair, Pairs, Style, Token, as_characters, notation_of, style_of, written,
}

const web_novel: Style = Style {
  pairs: [
    Pair { open: [:open], close: [:close] },
    Pair {
      open: [:open_round],
      close: [:close_round],
      is_also_prose: true,
      other: Form { open: [:open_wide], close: [:close_wide] },
    },
    Pair {
      open: [:open_wide],
      close: [:close_wide],
      is_also_prose: true,
      other: Form { open: [:open_round], close: [:close_round] },
    },
  ],
  markers: [[:marker], [:bar]],
  has_escapes: true,
}

fn is_line_break(token: Token) -> Bool { token is :line_feed | :line_return }

fn is_mark(token: Token) -> Bool { token is :accent | :joiner }

fn is_blank(tokens: [Token]) -> Bool {
  tokens.all(token => token is :space | :no_break | :joiner or is_line_break(token))
}

fn is_at(tokens: [Token], symbol: [Token], at: Int) -> Bool {
  tokens[at..].first_items(symbol.size) == symbol
}

fn places(count: Int) -> List<Int> { List.filled_by(count, i => i) }

fn plain(tokens: [Token]) -> List<Segment> {
  if tokens.is_empty() { return [] }
  [Segment { kind: :plain, text: written(tokens), reading: written(tokens) }]
}

// Puts plain text before some segments, as part of the first if that's plain too.
fn joined(text: Str, rest: [Segment]) -> List<Segment> {
  if rest.first() is some(first) and first.kind == :plain {
    return [ruby.plain(text + first.text)] + rest[1..]
  }

  [ruby.plain(text)] + rest
}

fn forms(pair: Pair) -> List<Form> {
  own = Form { open: pair.open, close: pair.close }
  if pair.other is some(other) { [own, other] } else { [own] }
}

// What's between the bracket at `at` and its partner, if that comes first on the line, and the
// partner's size.
fn content(tokens: [Token], at: Int, pair: Pair) -> (List<Token>, Int)? {
  after = tokens[at + pair.open.size..]
  both = forms(pair)
  for i in 0..after.size {
    if both.first_where(form => is_at(after, form.close, i)) is some(form) {
      return (after[..i], form.close.size)
    }

    if both.any(form => is_at(after, form.open, i)) or is_line_break(after[i]) { break }
  }

  none
}

// Where the last marker that starts on the line before `at` begins and ends. One that's only a part
// of another doesn't count, and nor does one with a blank after it.
fn last_marker(tokens: [Token], at: Int, style: Style) -> (Int, Int)? {
  var found = List<(Int, Int)>()
  for i in 0..at {
    if tokens[i..at].any(is_line_break) { continue }
    for marker in style.markers {
      if is_at(tokens, marker, i) { found.push((i, i + marker.size)) }
    }
  }

  found.last_where(inner => {
    not found.any(outer => outer != inner and outer.0 <= inner.0 and inner.1 <= outer.1)
      and not (inner.1 < tokens.size and is_blank([tokens[inner.1]]))
  })
}

fn is_word(tokens: [Token]) -> Bool {
  letter = tokens[0]
  letter is :kanji | :kana | :katakana | :latin and tokens.all(token => {
    token == letter or is_mark(token) or (token == :long_vowel and letter is :kana | :katakana)
  })
}

// Where the longest word that the tokens end with begins.
fn word_start(tokens: [Token]) -> Int? { places(tokens.size).find_where(i => is_word(tokens[i..])) }

fn is_note(tokens: [Token], at: Int, pair: Pair, style: Style) -> Bool {
  if not is_at(tokens, pair.open, at) { return false }
  if not pair.is_also_prose { return true }

  (inside, _) = content(tokens, at, pair) else return false
  follows_kanji = word_start(tokens[..at]) is some(start) and tokens[start] == :kanji
  inside.any(token => token is :kana | :katakana)
    and inside.all(
      token => token is :kana | :katakana | :long_vowel | :space | :no_break or is_mark(token)
    )
    and (follows_kanji or last_marker(tokens, at, style) is not none)
}

fn error_after(before: [Token], problem: Problem) -> ParseError {
  lines = written(before).replace("\r\n", "\n").replace("\r", "\n").split_text("\n")
  column = lines[lines.size - 1].char_count() + 1
  ParseError { problem, offset: written(before).size, line: lines.size, column }
}

// Reads what follows the first `done` tokens.
fn model(whole: [Token], done: Int, style: Style) -> List<Segment> fails ParseError {
  tokens = whole[done..]
  for at in 0..tokens.size {
    pair = style.pairs.first_where(pair => is_note(tokens, at, pair, style)) else continue
    if style.has_escapes and last_marker(tokens, at, style) is some((start, end)) and end == at {
      rest = model(whole, done + at + pair.open.size, style)
      return joined(written(tokens[..start] + pair.open), rest)
    }

    before = whole[..done + at]
    (reading, close_size) = content(tokens, at, pair) else fail error_after(before, :unclosed)
    (text_end, base_start) = last_marker(tokens, at, style)
      else word_start(tokens[..at]).map(start => (start, start))
      else fail error_after(before, :no_base)

    base = tokens[min(base_start, at)..at]
    if is_blank(base) { fail error_after(before, :no_base) }
    if is_blank(reading) { fail error_after(before, :no_reading) }

    note = Segment { kind: :annotated, text: written(base), reading: written(reading) }
    end = before.size + pair.open.size + reading.size + close_size
    return plain(tokens[..text_end]) + [note] + model(whole, end, style)
  }

  plain(tokens)
}

fn expect_same_as_model(tokens: [Token], style: Style, notation: ruby.Notation) {
  expected = model(tokens, 0, style) catch fault {
    _ = ruby.parse(written(tokens), notation) catch e {
      expect (written(tokens), e) == (written(tokens), fault)
      return
    }

    panic("{written(tokens)} was accepted")
  }

  expect ruby.parse(written(tokens), notation) == expected
}

test "every short text parses as the model does" {
  set_time_limit(120s)

  tokens: List<Token> = [
    :kanji,
    :kana,
    :latin,
    :space,
    :line_feed,
    :marker,
    :open,
    :close,
    :open_round,
    :close_round,
  ]

  has_escapes = each(true, false)
  style = Style { ..web_novel, has_escapes }
  notation = ruby.Notation { ..ruby.web_novel, has_escapes }
  for text in lists_of(tokens, 5) { expect_same_as_model(text, style, notation) }
}

test "every short text of letters, marks and line breaks gives a note the model's base" {
  set_time_limit(120s)

  note = each<List<Token>>([:open, :kana, :close], [:open_round, :kana, :close_round])
  tokens = Token.all.filter(token => {
    token is not :open | :close | :open_round | :close_round | :aside
      and token is not :open_square | :close_square | :open_curly | :close_curly
  })

  for text in lists_of(tokens, 4) { expect_same_as_model(text + note, web_novel, ruby.web_novel) }
}

// In these, symbols repeat, overlap or hold one another.
const overlapping: List<Style> = [
  Style {
    pairs: [Pair { open: [:open, :open], close: [:close, :close] }],
    markers: [[:open], [:close, :open]],
  },
  Style {
    pairs: [
      Pair { open: [:open], close: [:close], is_also_prose: true },
      Pair { open: [:open, :open], close: [:close, :open] },
    ],
    markers: [[:close, :close]],
  },
  Style { pairs: [Pair { open: [:open], close: [:open] }], markers: [[:close, :close], [:close]] },
  Style { pairs: [Pair { open: [:open], close: [:open] }], markers: [[:close], [:close, :kana]] },
  Style {
    pairs: [Pair { open: [:open], close: [:open, :close], is_also_prose: true }],
    markers: [[:close, :kana, :close], [:kana]],
  },
]

test "every short text parses as the model does, when symbols overlap" {
  set_time_limit(120s)

  style = Style { ..overlapping[each(0..overlapping.size)], has_escapes: each(true, false) }
  notation = notation_of(style)
  for text in lists_of<Token>([:kanji, :kana, :open, :close], 7) {
    expect_same_as_model(text, style, notation)
  }
}

test "every short run of markers and spaces gives a note the model's base" {
  set_time_limit(120s)

  markers = each<List<List<Token>>>(
    [[:bar], [:marker, :bar, :marker]],
    [[:bar, :bar], [:bar]],
    [[:bar, :marker], [:marker, :bar], [:bar]],
    [[:bar], [:bar, :space], [:space]],
  )
  style = Style { ..web_novel, markers, has_escapes: each(true, false) }
  notation = notation_of(style)
  for text in lists_of<Token>([:kanji, :marker, :bar, :space], 6) {
    expect_same_as_model(text + [:open, :kana, :close], style, notation)
  }
}

// Random tokens would seldom make a note, so whole ones are mixed in. A number picks one of the
// style's symbols, and markers that it lacks are left out.
type Few = List<Token> where it.size <= 2
type Piece = one(Token) | note(u8, Few, Few) | marker(u8) | open(u8) | close(u8)

fn tokens_of(piece: Piece, style: Style) -> List<Token> {
  match piece {
    :one(token) => as_characters([token])
    :note(n, base, reading) => {
      pair = style.pairs[n % style.pairs.size]
      both = forms(pair)
      close = both[n / style.pairs.size % both.size].close
      as_characters([Token.kanji] + base + pair.open + [Token.kana] + reading + close)
    }
    :marker(n) => if style.markers.is_empty() { [] } else { style.markers[n % style.markers.size] }
    :open(n) => style.pairs[n % style.pairs.size].open
    :close(n) => style.pairs[n % style.pairs.size].close
  }
}

// The first faulty note hides the rest, so this tries the text from each piece on.
fn expect_same_from_each_piece(pieces: [Piece], style: Style, notation: ruby.Notation) {
  for first in 0..=pieces.size {
    tokens = pieces[first..].flat_map(piece => tokens_of(piece, style))
    expect_same_as_model(tokens, style, notation)
  }
}

test "longer texts parse as the model does" (pieces: List<Piece>) {
  expect_same_from_each_piece(pieces, web_novel, ruby.web_novel)
}

test "any notation parses as the model does" (
  pairs: Pairs,
  markers: Markers,
  has_escapes: Bool,
  pieces: List<Piece>,
) {
  style = style_of(pairs, markers, has_escapes)
  expect_same_from_each_piece(pieces, style, notation_of(style))
}

test "escapes change no text that parses without them" (pieces: List<Piece>) {
  without_escapes = ruby.Notation { ..ruby.web_novel, has_escapes: false }
  for first in 0..=pieces.size {
    source = written(pieces[first..].flat_map(piece => tokens_of(piece, web_novel)))
    segments = ruby.parse(source, without_escapes) catch _ { continue }
    expect ruby.parse(source, ruby.web_novel) == segments
  }
}

test "any text that has no opening bracket comes back unchanged" (text: Text) {
  source = text.replace("《", "")
  expect ruby.base_text(ruby.parse(source)) == source
}

// This doesn't use the model, and its text can have any characters but the notation's own.
test "notes that are written with a marker read back" (notes: List<(Text, Text, Text)>) {
  notation = each(ruby.aozora, ruby.square_brackets, ruby.braces)
  pair = notation.brackets[0]

  var source = "", expected = List<Segment>()
  for (before, base, reading) in notes {
    text = without(before, "《[［\{\u{ff5b}")
    marked = one_line("{base}☆")
    lead = if "{marked.char_list()[0]}".is_blank() { "☆" } else { "" }
    note = ruby.annotated("{lead}{marked}", one_line("☆{reading}"))
    source.add("{text}｜{note.text}{pair.open}{note.reading}{pair.close}")
    if text != "" { expected.push(ruby.plain(text)) }
    expected.push(note)
  }

  expect ruby.parse(source, notation) == expected
}

fn one_line(text: Str) -> Text { without(text, "《》[]［］\{}\u{ff5b}\u{ff5d}｜|\r\n") }

fn without(text: Str, banned: Str) -> Text {
  Text.from_chars(text.chars.filter(c => not banned.chars.has(c)))
}
