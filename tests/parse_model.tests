// Compares `parse` with a slow model of the web-novel notation. The model knows only the characters
// below, and shares no logic with the package.
import ruby { ParseError, Problem, Segment }

table Token   | text: Str {
  kanji       | "猫"
  kana        | "ね"
  latin       | "a"
  space       | " "
  line_break  | "\n"
  marker      | "｜"
  open        | "《"
  close       | "》"
  open_round  | "("
  close_round | ")"
}

fn written(tokens: [Token]) -> Text { tokens.map(token => token.text).join("") }

fn is_blank(tokens: [Token]) -> Bool { tokens.all(token => token == :space) }

fn plain(tokens: [Token]) -> List<Segment> {
  if tokens.is_empty() { return [] }
  [Segment { kind: :plain, text: written(tokens), reading: written(tokens) }]
}

// What's between the bracket at `at` and its partner, if that comes first on the line.
fn content(tokens: [Token], at: Int) -> [Token]? {
  close: Token = if tokens[at] == :open { :close } else { :close_round }
  after = tokens[at + 1..]
  inside = after[..try after.find(close)]
  if inside.has(tokens[at]) or inside.has(:line_break) { none } else { inside }
}

fn marker_on_last_line(tokens: [Token]) -> Int? {
  at = try tokens.find_last(:marker)
  if tokens[at..].has(:line_break) { none } else { at }
}

fn is_note(tokens: [Token], at: Int) -> Bool {
  if tokens[at] != :open_round { return tokens[at] == :open }

  inside = content(tokens, at) else return false
  inside.has(:kana)
    and inside.all(token => token is :kana | :space)
    and (tokens[..at].last() == :kanji or marker_on_last_line(tokens[..at]) is not none)
}

fn model(tokens: [Token]) -> List<Segment> fails Problem {
  at = List.filled_by(tokens.size, i => i).find_where(i => is_note(tokens, i))
    else return plain(tokens)
  reading = content(tokens, at) else fail :unclosed

  var text_end = at, base_start = at
  if marker_on_last_line(tokens[..at]) is some(marker) {
    (text_end, base_start) = (marker, marker + 1)
  } else if tokens[..at].last() is some(last) and last is :kanji | :kana | :latin {
    while base_start > 0 and tokens[base_start - 1] == last { base_start -= 1 }
    text_end = base_start
  }

  base = tokens[base_start..at]
  if is_blank(base) { fail :no_base }
  if is_blank(reading) { fail :no_reading }

  note = Segment { kind: :annotated, text: written(base), reading: written(reading) }
  plain(tokens[..text_end]) + [note] + model(tokens[at + reading.size + 2..])
}

fn expect_same_as_model(tokens: [Token]) {
  expected = model(tokens) catch problem {
    _ = ruby.parse(written(tokens), ruby.web_novel) catch e {
      expect e.problem == problem
      return
    }

    panic("{written(tokens)} was accepted")
  }

  expect ruby.parse(written(tokens), ruby.web_novel) == expected
}

fn try_all_endings(start: [Token], more: Int) {
  expect_same_as_model(start)
  if more > 0 {
    for token in Token.all { try_all_endings(start + [token], more - 1) }
  }
}

test "every short text parses as the model does" {
  set_time_limit(120s)
  try_all_endings([], 5)
}

// Random tokens would seldom make a note, so whole ones are mixed in.
type Piece = one(Token) | note | round_note | marked_note

test "longer texts parse as the model does" (pieces: List<Piece>) {
  expect_same_as_model(pieces.flat_map(piece => tokens_of(piece)))
}

fn tokens_of(piece: Piece) -> List<Token> {
  match piece {
    :one(token) => [token]
    :note => [:kanji, :open, :kana, :close]
    :round_note => [:kanji, :open_round, :kana, :close_round]
    :marked_note => [:marker, :kana, :latin, :open, :kanji, :close]
  }
}

test "any text that has no opening bracket comes back unchanged" (text: Text) {
  source = text.replace("《", "")
  expect ruby.base_text(ruby.parse(source)) == source
}
