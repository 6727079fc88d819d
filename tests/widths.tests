// In the package's own notations, the ASCII and full-width forms of a bracket are one bracket. So a
// text has to parse as it would if they were all ASCII, whichever of them are widened.
import ruby { Notation, Segment }
import ./short_lists { lists_of }

table Shape | ascii: Str | wide: Str          | notation: Notation {
  square    | "[]"       | "［］"             | ruby.square_brackets
  curly     | `{}`       | "\u{ff5b}\u{ff5d}" | ruby.braces
  round     | "()"       | "（）"             | ruby.parentheses
  novel     | "()"       | "（）"             | ruby.web_novel
}

// Each bracket says whether it's widened.
type Token = open(Bool) | close(Bool) | kanji | kana | marker | other_note

fn written(tokens: [Token], shape: Shape) -> Text {
  tokens
    .map(token => match token {
      :open(is_wide) => bracket(shape, is_wide, 0)
      :close(is_wide) => bracket(shape, is_wide, 1)
      :kanji => "猫"
      :kana => "ね"
      :marker => "｜"
      :other_note => "犬《いぬ》"
    })
    .join("")
}

fn bracket(shape: Shape, is_wide: Bool, side: Int) -> Text {
  "{(if is_wide { shape.wide } else { shape.ascii }).char_list()[side]}"
}

fn narrowed(text: Str, shape: Shape) -> Text {
  text
    .replace(bracket(shape, true, 0), bracket(shape, false, 0))
    .replace(bracket(shape, true, 1), bracket(shape, false, 1))
}

// A bracket that's ordinary text keeps its width, so it's narrowed here. An error's offset counts
// bytes, so it's left out.
type Outcome = parsed(List<Segment>) | refused(ruby.Problem, Int)

fn outcome(source: Str, shape: Shape) -> Outcome {
  segments = ruby.parse(source, shape.notation) catch e { return :refused(e.problem, e.column) }
  :parsed(segments.map(each => Segment {
    kind: each.kind,
    text: narrowed(each.text, shape),
    reading: narrowed(each.reading, shape),
  }))
}

fn expect_same_as_ascii(tokens: [Token], shape: Shape) {
  source = written(tokens, shape)
  expect (source, outcome(source, shape)) == (source, outcome(narrowed(source, shape), shape))
}

test "the width of a bracket changes no segment of a short text" {
  set_time_limit(120s)

  shape = each(Shape.all)
  tokens: List<Token> = [
    :open(false),
    :open(true),
    :close(false),
    :close(true),
    :kanji,
    :kana,
    :marker,
  ]
  for text in lists_of(tokens, 5) { expect_same_as_ascii(text, shape) }
}

// Random tokens would seldom make a note, so whole ones are mixed in.
type Piece = one(Token) | note(Bool, Token?, Bool)

test "the width of a bracket changes no segment of a longer text" (
  shape: Shape,
  pieces: List<Piece>,
) {
  var tokens = List<Token>()
  for piece in pieces {
    match piece {
      :one(token) => tokens.push(token)
      :note(is_open_wide, extra, is_close_wide) => {
        tokens.extend([:kanji, :open(is_open_wide), :kana])
        if extra is some(token) { tokens.push(token) }
        tokens.push(:close(is_close_wide))
      }
    }

    // The first faulty note hides the rest, so each shorter text is tried too.
    expect_same_as_ascii(tokens, shape)
  }
}
