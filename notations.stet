// The ways to write a note.
part of ruby

// A bracket or a marker, which may have several characters.
pub type Symbol = Text where it.size > 0

// Set `is_also_prose` for brackets that the text uses for other things too. They then make a note
// only if they hold phonetic letters and follow kanji or a marker. Otherwise they're ordinary text.
//
// `other_form` is the same pair in another width. Its closing bracket also ends a note that `open`
// began, and its opening bracket inside the reading means that the note isn't closed.
pub data Brackets {
  open: Symbol,
  close: Symbol,
  is_also_prose: Bool = false,
  other_form: Form? = none,
}

pub data Form { open: Symbol, close: Symbol }

// A marker says where a base starts, as in お｜食べ物《たべもの》. Only the last one before a note
// on the same line does that, and any other is ordinary text. One with a blank straight after it
// doesn't count, and nor does a shorter one inside it. If several symbols match at one place, the
// first brackets that are listed win, and after them the longest marker.
//
// With `has_escapes`, a marker straight before an opening bracket that would start a note is an
// escape, as in ｜《スキル》. The marker is removed, and the bracket is plain text.
pub data Notation {
  brackets: List<Brackets>,
  markers: List<Symbol> = ["｜", "|"],
  has_escapes: Bool = false,
}

// 漢字《かんじ》, as in the books of Aozora Bunko.
pub const aozora: Notation = Notation { brackets: [Brackets { open: "《", close: "》" }] }

// 漢字[かんじ], with ASCII or full-width brackets.
pub const square_brackets: Notation = Notation {
  brackets: in_either_width(Form { open: "[", close: "]" }, Form { open: "［", close: "］" }),
}

// 漢字{かんじ}, with ASCII or full-width braces.
pub const braces: Notation = Notation {
  brackets: in_either_width(
    Form { open: `{`, close: `}` },
    Form { open: "\u{ff5b}", close: "\u{ff5d}" },
  ),
}

// 漢字(かんじ), with ASCII or full-width parentheses.
pub const parentheses: Notation = Notation {
  brackets: in_either_width(
    Form { open: "(", close: ")" },
    Form { open: "（", close: "）" },
    is_also_prose: true,
  ),
}

// Both 漢字《かんじ》 and 漢字(かんじ), with escapes, as web novels are written.
pub const web_novel: Notation = Notation {
  brackets: aozora.brackets + parentheses.brackets,
  has_escapes: true,
}

// A Japanese keyboard makes it easy to open a note in one width and close it in the other.
fn in_either_width(ascii: Form, wide: Form, is_also_prose: Bool = false) -> List<Brackets> {
  [
    Brackets { open: ascii.open, close: ascii.close, is_also_prose, other_form: wide },
    Brackets { open: wide.open, close: wide.close, is_also_prose, other_form: ascii },
  ]
}
