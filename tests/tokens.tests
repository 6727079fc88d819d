// The characters that the parsing and writing models are tried on, and notations made of them.
import ruby

pub table Token | text: Str {
  kanji         | "猫"
  kana          | "ね"
  katakana      | "ネ"
  latin         | "a"
  accent        | "\u{301}"
  joiner        | "\u{200d}"
  long_vowel    | "ー"
  space         | " "
  no_break      | "\u{a0}"
  line_feed     | "\n"
  line_return   | "\r"
  marker        | "｜"
  bar           | "|"
  open          | "《"
  close         | "》"
  open_round    | "("
  close_round   | ")"
  open_wide     | "（"
  close_wide    | "）"
  open_square   | "["
  close_square  | "］"
  open_curly    | "\u{ff5b}"
  close_curly   | "}"
  aside         | "(ね)"
}

pub fn written(tokens: [Token]) -> Text { tokens.map(token => token.text).join("") }

// Takes each aside apart, so that every token is one character.
pub fn as_characters(tokens: [Token]) -> List<Token> {
  aside: List<Token> = [:open_round, :kana, :close_round]
  tokens.flat_map(token => if token is :aside { aside } else { [token] })
}

// A notation whose symbols are lists of tokens.
pub data Style { pairs: List<Pair>, markers: List<List<Token>>, has_escapes: Bool = false }

pub data Pair {
  open: List<Token>,
  close: List<Token>,
  is_also_prose: Bool = false,
  other: Form? = none,
}

pub data Form { open: List<Token>, close: List<Token> }

pub fn notation_of(style: Style) -> ruby.Notation {
  ruby.Notation {
    brackets: style.pairs.map(pair => ruby.Brackets {
      open: written(pair.open),
      close: written(pair.close),
      is_also_prose: pair.is_also_prose,
      other_form: pair.other.map(form => ruby.Form {
        open: written(form.open),
        close: written(form.close),
      }),
    }),
    markers: style.markers.map(marker => written(marker)),
    has_escapes: style.has_escapes,
  }
}

// A test takes these as parameters, to try any notation. Any token can be part of a caller's
// symbol, even a letter, a mark or a line break.
pub type Symbol = List<Token> where 1 <= it.size <= 3
pub type Pairs = List<(Symbol, Symbol, Bool, (Symbol, Symbol)?)> where 1 <= it.size <= 3
pub type Markers = List<Symbol> where it.size <= 3

pub fn style_of(pairs: Pairs, markers: Markers, has_escapes: Bool) -> Style {
  Style {
    pairs: pairs.map(((open, close, is_also_prose, other)) => Pair {
      open: as_characters(open),
      close: as_characters(close),
      is_also_prose,
      other: other.map(form => Form { open: as_characters(form.0), close: as_characters(form.1) }),
    }),
    markers: markers.map(marker => as_characters(marker)),
    has_escapes,
  }
}
