# ruby
Ruby is the small pronunciation guide that's printed above a word in Japanese and similar text. Plain text keeps it in brackets after the word, as in `漢字《かんじ》`. This Stet package is for readers, learning tools and publishers that work with such text. It does three jobs:

- `parse` reads the notes in a text, and works out which characters each one belongs to.
- `align` narrows a word's reading to the characters that need it.
- `write` turns the result back into text, in the same notation or another.

Each of them works with a list of segments, and a `Segment` has a `kind`, a `text` and a `reading`. A `:plain` segment is ordinary text. An `:annotated` one is a *guide*: its text is the *base*, and its reading is shown above that. You can make your own with `ruby.plain(text)` and `ruby.annotated(base, reading)`.

To add the package to your program, run `stet add DIR text/ruby`, where DIR is this folder. demo/main.stet is a whole program that parses a text, aligns its notes and prints HTML.

## Parsing
`parse` splits a text at its notes. `base_text` then gives the text without its guides, and `full_reading` gives it with each base replaced by its reading.

```stet
import text/ruby

fn main() {
  segments = ruby.parse("吾輩《わがはい》は｜黒い猫《くろいねこ》だ")
  Console.print(ruby.base_text(segments))  // 吾輩は黒い猫だ
  Console.print(ruby.full_reading(segments))  // わがはいはくろいねこだ
}
```

A note's base is the run of one script just before it, so `お茶《ちゃ》` puts ちゃ over 茶. Kanji, hiragana and katakana are three scripts. A *marker*, which is `｜` or `|`, says where the base starts instead, as in `｜お茶《おちゃ》`, and is removed with its note. A bar with a blank straight after it isn't a marker, so the table row `| 猫《ねこ》 |` keeps its bars.

If a note has no base, has no reading or isn't closed on its line, `parse` fails with a `ParseError`. That has the `problem`, and the `line`, `column` and byte `offset` of the note's opening bracket.

### Notations
The second argument of `parse` and `write` is the notation, which is `ruby.aozora` unless you give one.

| Notation | A note |
|-|-|
| `ruby.aozora` | `漢字《かんじ》` |
| `ruby.square_brackets` | `漢字[かんじ]` |
| `ruby.braces` | `漢字{かんじ}` |
| `ruby.parentheses` | `漢字(かんじ)` |
| `ruby.web_novel` | `漢字《かんじ》` or `漢字(かんじ)` |

In these, the ASCII and full-width forms of a bracket are the same bracket, so `猫[ねこ］` is a note.

Prose uses parentheses too. So they're a note only if they're closed on their line, hold *phonetic letters* (kana, Hangul or Bopomofo), and follow kanji or a marker. Others, such as those of `東京(1964年)`, stay in the text and aren't an error.

`web_novel` also has *escapes*. A marker straight before an opening bracket that would start a note is removed, and that bracket is plain text, as in `｜《スキル》` or `猫｜(オス)`.

You can describe another notation, as in `ruby.Notation { brackets: [ruby.Brackets { open: "((", close: "))" }], markers: ["^"] }`. It has escapes if you add `has_escapes: true`. Only a pair's own closing bracket closes it, unless you give it an `other_form`.

## Aligning
`align` takes a word and its whole reading. It makes the phonetic letters that they share plain, so that guides sit only over the rest. It fails with an `AlignError` if the word or the reading is blank.

```stet
import text/ruby

// This prints three lines: "た over 食", "べ" and "もの over 物".
fn main() {
  for segment in ruby.align("食べ物", "たべもの") {
    match segment.kind {
      :plain => Console.print(segment.text)
      :annotated => Console.print("{segment.reading} over {segment.text}")
    }
  }
}
```

An alignment *fits* if the reading is the word with each run of phonetic letters kept, and each run of other characters replaced by one character or more. Hiragana and katakana match each other. A full-width ケ between two kanji counts as a kanji, as in 池ケ谷. The first of these rules that applies decides where the guides go:

1. If exactly one alignment fits, and it pairs blanks only with blanks, the word is split. Each run of other characters gets its own part of the reading as a guide.
2. If several fit, the reading stays over the whole word, spaces and all. That happens to 物の怪 and もののけ, where either の could be the shared one.
3. Otherwise `align` takes a second look, which ignores every space. If exactly one alignment fits then, the word is split in the same way. So 私はパンを食べる and `わたしは　パンを　たべる` have guides over just 私 and 食.
4. Failing that, the reading stays over the whole word.

Except under rule 2, each guide is then *trimmed* of the spaces at the ends of its base and its reading. So 大きい猫 and `おおきい　ねこ` put just ねこ over 猫.

If the word was split, each guide is also *cut* at its *signs*, which are spaces, punctuation and symbols. So 今日、東京 and きょう、とうきょう get two guides, with a plain comma between them. A guide is cut only if its base and its reading have the same signs in the same order, and no piece would be empty on just one side. Spaces beside another sign aren't compared, and become plain with it.

A trimmed guide or a piece of one is plain if its reading just repeats it, like the T of Tシャツ.

Nothing is lost in all this, because a plain segment keeps the reading's own spelling and spaces. 消しゴム and けしごむ give a plain しゴム whose `reading` is しごむ. At an end of the word, a plain segment may have spaces on one side and nothing on the other.

## Writing
`write` turns segments into text. To convert a text, parse it in one notation and write it in another.

```stet
import text/ruby

fn main() {
  segments = ruby.parse("吾輩《わがはい》は一番｜獰悪《どうあく》だ", ruby.aozora)
  Console.print(ruby.write(segments, ruby.square_brackets))  // 吾輩[わがはい]は一番｜獰悪[どうあく]だ
  Console.print(ruby.write(segments, marks_every_base: true))  // ｜吾輩《わがはい》は一番｜獰悪《どうあく》だ
}
```

It uses only the notation's first pair of brackets and its first marker. That pair is the ASCII one where there are two widths, and `《》` in `web_novel`. A base gets the marker exactly when its note wouldn't read back without it, unless you set `marks_every_base`. Neighboring plain segments are written as one text, without their own readings. If the notation has escapes, each bracket in that text that would start a note is escaped.

`write` never alters or drops anything to make it fit. Instead it fails with a `WriteError`, whose `segment` is the position, from 0, of the first one at fault.

| Its `problem` | What it means |
|-|-|
| `:plain_text` | The text has an opening bracket that would start a note, and can't be escaped. |
| `:base` | The base wouldn't read back. It may be blank, start with a blank, or need a marker that the notation lacks. Or it may hold a line break, a marker or a bracket that would start a note. |
| `:reading` | The base is sound, but the reading wouldn't read back. It may be blank, or hold a line break or one of the pair's brackets. In parentheses, it has to be phonetic. |

## Limits
- Only ruby is read. Aozora Bunko's other markup, such as `［＃…］`, is ordinary text, so deal with it first, and with the legend at the top of a book.
- Nothing shows that the bar in `a|b そうだ（たぶん）` is stray, so it's taken for a marker, and the aside becomes a reading. For text like that, use `ruby.Notation { ..ruby.web_novel, markers: ["｜"] }`.
- A bar before parentheses that aren't a note is no escape, and is still a marker for the next note on its line. So `東京|(1964年)の猫《ねこ》` puts ねこ over `(1964年)の猫`.
- In parsing, names such as 関ケ原 and 丸ノ内 need a marker, since their katakana ends the base.
- Brackets other than parentheses take whatever they hold for a reading, even a title or a footnote's number.
- A pair's `other_form` closes a note, but opens one only if it's listed as a pair too.
- Aligning needs particles spelled as they're written. 私は花 with わたしわはな is split wrongly, with わたしわ over 私 and な over 花.
- A guide that keeps its spaces because several alignments fit may be one that `write` refuses.

## What's proved
These hold for every input and every notation, unless memory runs out. All three calls always end, and `parse` and `align` never panic. No guide that those two return has a blank base or reading, and two of their plain segments are never neighbors. None of their segments has an empty text or reading, except a plain one from `align` that has only spaces on its other side.

**Parsing** gives exactly the segments, or the first error with its place, that the rules in specs/grammar.stet give. Those are the rules above for bases, markers, parentheses and escapes, in full. These are proved as well:
- The segments spell their source byte for byte, once the brackets, readings and markers are put back. So removing the notes leaves the base text exactly as written.
- No base or reading holds a CR or an LF, and no reading runs past its closing bracket.
- A note with no base can't get into the text. No opening bracket is left in a segment's text, apart from those that prose uses too and those that were escaped.
- Giving a notation escapes changes the segments of no text that it already parses.

**Aligning** gives exactly the guides that the rules above say, with their trimming and cutting. specs/aligning.stet has those rules in full. These are proved as well:
- The pieces join back into the word, and into the full reading.
- `align` fails exactly when the word or the reading is blank, and says which.
- A plain segment sounds like its reading. Part by part, the two are the same, are both blank or empty, or are spellings of one sound.

**Writing** returns only text that parses back to the same base text, with the same guides over the same characters. That rule is checked on every call: `write` parses its own text, and would panic rather than return one that differs. It's proved that it can't panic anywhere else, and that an error names one of the caller's segments, which is a plain one exactly when the problem is `:plain_text`.

## What's only tested
The proofs take these facts about characters as given, so a slip in one wouldn't break a proof. tests/characters.tests tries them on whole blocks of characters, and on every mark, symbol and punctuation character in Unicode.
- characters.stet says which script a character belongs to, which are marks, which are phonetic letters, and which signs other than spaces parentheses may hold.
- It also says which characters are signs. It's only proved that every blank one is.
- `sound_of` in sounds.stet says which letters spell one sound.
- `divide` in letters.stet says where one letter ends and the next begins, and aligning works on whole letters. It's only proved that no letter but the first starts with a mark or a voicing sign, so it's only tested that a space or a sign is parted from its neighbors.

The rest is only tested too:
- Nothing proves that `write` accepts what it should. The tests check where its markers and escapes go, what it refuses and why, and that its last check never panics. They also check that whatever `parse` returns in one of the five notations can be written in it, and any plain text in `web_novel`.
- The tests check the five notations' brackets and markers, that the width of a bracket changes no segment in them, and the wording of the errors.
- They check that a segment with an empty text or reading only comes at an end of an aligned word.
- For any one notation, time grows in proportion to the input, which test/large.stet tries on long and hostile text. Natively, parsing 36 MB with a million notes takes well under a second, and writing them takes about one. JavaScript takes up to about ten times as long.

The tests also compare all three calls with slow models, on every short input from a small alphabet and on longer generated ones. For `parse`, that includes generated notations, whose brackets and markers may be long or overlap. In those, they only check that what `write` returns reads back. In a few notations whose symbols overlap, they also check on short input that it succeeds whenever it could, and adds no needless marker.

`stet prove` runs the proofs. `stet test` runs the tests that are beside the code and in tests/, and with `--scripts` it also runs the timed programs in test/.
