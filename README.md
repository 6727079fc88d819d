# ruby
A Stet package for the small pronunciation guides, called ruby, that are written in brackets after a word in Japanese and similar text. It works out which characters each reading belongs to, and returns plain and annotated segments.

Add it to your program with `stet add DIR text/ruby`, where DIR is this folder.

```stet
import text/ruby

fn main() {
  segments = ruby.parse("吾輩《わがはい》は｜黒い猫《くろいねこ》だ")
  Console.print(ruby.base_text(segments))  // 吾輩は黒い猫だ
  Console.print(ruby.full_reading(segments))  // わがはいはくろいねこだ

  // This prints three lines: "た over 食", "べ" and "もの over 物".
  for segment in ruby.align("食べ物", "たべもの") {
    match segment.kind {
      :plain => Console.print(segment.text)
      :annotated => Console.print("{segment.reading} over {segment.text}")
    }
  }
}
```

| Call | What it does |
|-|-|
| `parse(source, notation)` | Splits a text at its notes. The notation is `aozora` unless you give one. |
| `align(word, reading)` | Splits one word, so that guides sit only over what needs them. |
| `base_text(segments)` | Returns the text without its guides. |
| `full_reading(segments)` | Returns the text with each base replaced by its reading. |
| `plain(text)`, `annotated(base, reading)` | Make a `Segment`, which has a `kind`, a `text` and a `reading`. |

demo/main.stet parses a text, aligns each of its notes and prints HTML.

## Parsing
| Notation | A note |
|-|-|
| `ruby.aozora` | `漢字《かんじ》` |
| `ruby.square_brackets` | `漢字[かんじ]`, ASCII or full-width |
| `ruby.braces` | `漢字{かんじ}`, ASCII or full-width |
| `ruby.parentheses` | `漢字(かんじ)`, ASCII or full-width |
| `ruby.web_novel` | `漢字《かんじ》` or `漢字(かんじ)` |

For another, write `ruby.Notation { brackets: [ruby.Brackets { open: "((", close: "))" }], markers: ["^"] }`.

- A note's base is the run of one script just before it, so `お茶《ちゃ》` puts ちゃ over 茶. Kanji, hiragana and katakana are three scripts.
- A marker, `｜` or `|`, says where the base starts instead, as in `｜お茶《おちゃ》` or `｜☆《ほし》`. It's removed with its note.
- Parentheses are a note only if they hold phonetic letters (kana, Hangul or Bopomofo) and follow kanji or a marker. So `東京(1964年)` stays as it is.
- A note that has no base, has no reading or isn't closed on its line fails with a `ParseError`, which has the `problem` and its `line`, `column` and byte `offset`.

Only ruby is read. Aozora Bunko's other markup, such as `［＃…］`, is ordinary text, so deal with it first, and with the legend at the top of a book.

## Aligning
The reading has to be the word with each run of phonetic letters kept, and each run of other characters replaced by one character or more. If it can be divided like that in exactly one way, the word is split. Otherwise the reading stays over the whole word, as it does for 物の怪 and もののけ, where either の could be the shared one. A blank word or reading fails with an `AlignError`.

Hiragana and katakana match each other. A plain segment then keeps the reading's own spelling, so 消しゴム and けしごむ give a plain しゴム whose `reading` is しごむ.

## What's proved
For every text and notation:
- The segments that `parse` returns spell its source byte for byte, once each note's brackets, reading and marker are put back. No reading runs past its closing bracket. `base_text` joins their texts, so removing the notes leaves the rest exactly as written.
- If `parse` succeeds, no base or reading is blank, and no opening bracket is left in a segment's text, apart from those that prose uses too. So a note with no base can't get through.
- `parse` always ends, and never panics.
- The pieces that `align` returns join back into the word, and into the full reading. It fails exactly when one of those is blank.
- If the word's runs of phonetic letters fit the reading in exactly one way, guides sit only over the runs between them. If they fit in several ways or none, the reading stays over the whole word. Finding those runs, and which letters sound the same, is only tested.

## What's only tested
- Where a base starts, which parentheses are notes, that sound notes are accepted, and what an error says.
- Which part of the reading each guide gets, and that every run that needs a guide has one. `align` has bounds checks at run time, and isn't proved never to panic.
- Time grows in proportion to the input, which test/large.stet tries on long and hostile text. Parsing 36 MB with a million notes takes about a quarter of a second.

The tests compare both calls with slow models, on every short input from a small alphabet and on longer generated ones.
