# ruby
A Stet package for the small pronunciation guides, called ruby, that are written in brackets after a word in Japanese and similar text. It works out which characters each reading belongs to, and returns plain and annotated segments. It also writes segments back as text.

Add it to your program with `stet add DIR text/ruby`, where DIR is this folder.

```stet
import text/ruby

fn main() {
  segments = ruby.parse("吾輩《わがはい》は｜黒い猫《くろいねこ》だ")
  Console.print(ruby.base_text(segments))  // 吾輩は黒い猫だ
  Console.print(ruby.full_reading(segments))  // わがはいはくろいねこだ

  // This prints three lines: "た over 食", "べ" and "もの over 物".
  for segment in ruby.align("食べ物", "たべもの") {
    match segment.kind {
      :plain => Console.print(segment.text)
      :annotated => Console.print("{segment.reading} over {segment.text}")
    }
  }
}
```

| Call | What it does |
|-|-|
| `parse(source, notation)` | Splits a text at its notes. The notation is `aozora` unless you give one. |
| `write(segments, notation, marks_every_base)` | Writes segments as text. The notation is `aozora` unless you give one. |
| `align(word, reading)` | Splits one word, so that guides sit only over what needs them. |
| `base_text(segments)` | Returns the text without its guides. |
| `full_reading(segments)` | Returns the text with each base replaced by its reading. |
| `plain(text)`, `annotated(base, reading)` | Make a `Segment`, which has a `kind`, a `text` and a `reading`. |

demo/main.stet parses a text, aligns each of its notes and prints HTML.

## Parsing
| Notation | A note |
|-|-|
| `ruby.aozora` | `漢字《かんじ》` |
| `ruby.square_brackets` | `漢字[かんじ]`, ASCII or full-width |
| `ruby.braces` | `漢字{かんじ}`, ASCII or full-width |
| `ruby.parentheses` | `漢字(かんじ)`, ASCII or full-width |
| `ruby.web_novel` | `漢字《かんじ》` or `漢字(かんじ)`, with escapes |

The ASCII and full-width forms are one bracket in these, so `猫[ねこ］` and `漢字(かんじ）` are notes, and `猫[［ねこ］]` isn't closed.

For another notation, write `ruby.Notation { brackets: [ruby.Brackets { open: "((", close: "))" }], markers: ["^"] }`. Only its own closing bracket closes such a pair, unless you give it an `other_form`.

- A note's base is the run of one script just before it, so `お茶《ちゃ》` puts ちゃ over 茶. Kanji, hiragana and katakana are three scripts.
- A marker, `｜` or `|`, says where the base starts instead, as in `｜お茶《おちゃ》` or `｜☆《ほし》`. It's removed with its note.
- A marker with a blank straight after it is ordinary text, so `第一話 | 吾輩《わがはい》` and the row `| 猫《ねこ》 |` keep their bars.
- Parentheses are a note only if they hold phonetic letters (kana, Hangul or Bopomofo) and follow kanji or a marker. So `東京(1964年)` stays as it is.
- A note that has no base, has no reading or isn't closed on its line fails with a `ParseError`, which has the `problem` and its `line`, `column` and byte `offset`.

`web_novel` has *escapes*, and so does a notation of your own with `has_escapes: true`. A marker straight before an opening bracket that would start a note is then removed, and the bracket is plain text, as in `｜《スキル》` or `猫｜(オス)`. `東京|(1964年)` has no escape, since that parenthesis would start no note, so it keeps its bar unless a later note uses it. What follows the bracket is read as usual, and no base reaches back past it. There are no escapes inside a reading.

Nothing shows that the bar in `a|b そうだ（たぶん）` is stray, so it's taken for a marker, and the aside becomes a reading. For text like that, use a notation whose only marker is `｜`: `ruby.Notation { ..ruby.web_novel, markers: ["｜"] }`.

Only ruby is read. Aozora Bunko's other markup, such as `［＃…］`, is ordinary text, so deal with it first, and with the legend at the top of a book.

## Writing
To convert a text, parse it in one notation and write it in another.

```stet
import text/ruby

fn main() {
  segments = ruby.parse("吾輩《わがはい》は一番｜獰悪《どうあく》だ", ruby.aozora)
  Console.print(ruby.write(segments, ruby.square_brackets))  // 吾輩[わがはい]は一番｜獰悪[どうあく]だ
  Console.print(ruby.write(segments, marks_every_base: true))  // ｜吾輩《わがはい》は一番｜獰悪《どうあく》だ
}
```

- A note is written with the notation's first pair of brackets, which is the ASCII one where there are two widths, and `《》` in `web_novel`.
- A base gets the notation's first marker only if its note wouldn't read back without it, unless you set `marks_every_base`.
- Neighboring plain segments are written as one text, and their own readings aren't kept. Where there are escapes, each opening bracket in it that would start a note is escaped.

Nothing is ever altered or dropped to make it fit. Instead `write` fails with a `WriteError`, whose `segment` is the position from 0 of the first one at fault.

| Its `problem` | When |
|-|-|
| `:plain_text` | The text has an opening bracket that would start a note, and can't be escaped. |
| `:base` | The base wouldn't read back. For example, it's blank, starts with a blank, holds a line break, a working marker or a bracket that would start a note, or needs a marker that the notation lacks. |
| `:reading` | The base is sound, but the reading wouldn't read back. For example, it's blank, holds a line break or one of the pair's brackets, or isn't phonetic where those are parentheses. |

## Aligning
The reading has to be the word with each run of phonetic letters kept, and each run of other characters replaced by one character or more. If it can be divided like that in exactly one way, the word is split. If there are several ways, the reading stays over the whole word, as it does for 物の怪 and もののけ, where either の could be the shared one. A blank word or reading fails with an `AlignError`.

If there's no way, or the only one would leave a guide with only spaces for its base or its reading, `align` looks again, ignoring every space. If there's exactly one way then, the word is split, and each space that's outside a guide goes in a plain segment. So 私はパンを食べる and `わたしは　パンを　たべる` have guides over just 私 and 食. Otherwise the reading stays over the whole word.

Each guide is *trimmed*: the spaces are taken off the start and the end of its base and of its reading, however many each has. So 大きい猫 and `おおきい　ねこ` put just ねこ over 猫.
- Every blank character counts as a space, but a letter is never parted from its marks, which include the zero-width joiner and non-joiner. Spaces in the middle of a guide aren't trimmed.
- A space that's taken off a base is plain text. One that's taken off a reading isn't shown. It's kept in the `reading` of the plain segment beside the guide, so `full_reading` still has it.
- At an end of the word, that plain segment may have an empty `text` or `reading`. 猫 and `　ねこ` start with one whose `text` is empty and whose `reading` is the space.
- If the trimmed reading just repeats its trimmed base, that piece is plain.
- Trimming plays no part in deciding which alignments fit. A guide that's over the whole word is trimmed too, unless several alignments fit the word and the reading as they're given. Then it keeps its spaces.
- Parsing and writing don't trim, so `猫《 ねこ 》` keeps its spaces both ways.

Once a word is split, each trimmed guide is cut at its *signs*, which are spaces, punctuation and symbols, if its base and its reading have the same ones in the same order. So はい、先生！ and はい、せんせい！ put せんせい over 先生 alone, and 山田　太郎 is split at its space. Spaces straight before or after another sign go with it: they aren't compared, and are plain if the cut is made. So はい、先生 and `はい、　せんせい` are cut too. Elsewhere any space matches any other, one for one. A guide stays as it is if its signs differ, as in 東京・大阪 and とうきょうおおさか, or if a cut would leave just one side of a piece empty. Signs don't help to choose between alignments, so 「物の怪」 keeps its whole reading, brackets and all.

A full-width ケ in the word, with a kanji straight before it and straight after it, counts as a kanji. So 池ケ谷 keeps いけがや over all of it, as 池ヶ谷 does.

Hiragana and katakana match each other. A plain segment then keeps the reading's own spelling, so 消しゴム and けしごむ give a plain しゴム whose `reading` is しごむ. It keeps the reading's own spaces too.

## Limits
- A bar before parentheses that aren't a note is still a marker for the next note on its line. So `東京|(1964年)の猫《ねこ》` puts ねこ over `(1964年)の猫`.
- In parsing, names such as 関ケ原 and 丸ノ内 need a marker, since their katakana ends the base.
- Aligning needs particles spelled as they're written. 私は花 with わたしわはな is split wrongly, with わたしわ over 私 and な over 花.
- Brackets other than parentheses take whatever they hold for a reading, even a title or a footnote's number.
- A pair's `other_form` closes a note, but opens one only if it's listed as a pair too.

## What's proved
`parse` and `align` always end, and never panic, unless memory runs out. No guide that they return has a blank base or reading, and two plain segments are never neighbors. No segment has an empty text or reading, except a plain one from `align` that has only spaces on its other side.

**Parsing,** for every text and notation:
- The segments spell their source byte for byte, once each note's brackets, reading and marker are put back, and each escape's marker. No reading runs past its closing bracket, in either of the pair's forms. `base_text` joins their texts, so removing that markup leaves the rest exactly as written.
- A marker with a blank straight after it is never removed. Any other is a *working* marker, until its line ends or a note or an escape comes.
- A base starts after the last working marker. If there's none, it's the longest run of one script, with its marks, that ends at the bracket. No base or reading holds a CR or an LF.
- Unless they're escaped, parentheses are a note exactly when they're closed on their line, hold phonetic letters, and come just after kanji or anywhere after a working marker. Only marks, spaces and a few signs may be among those letters, and every blank character but CR and LF is a space. Other parentheses, such as the unclosed `猫(ねこ`, stay in the text and aren't an error.
- Where there are escapes, a bracket that would start a note is plain text exactly when the marker that the note would use comes straight before it. Giving a notation escapes changes the segments of no text that it already parses.
- A text is refused exactly when a note has no base, has no reading or isn't closed. The error has the first such note's problem, and the offset, line and column of its opening bracket.
- If `parse` succeeds, no base or reading is blank, and no opening bracket is left in a segment's text, apart from those that prose uses too and those that were escaped. So a note with no base can't get into the text. A reading isn't searched for other pairs of brackets, so `漢字《かん(じ)》` has the reading `かん(じ)`.

specs/grammar.stet has the rules in full, and `parse` is proved to give exactly their answer.

**Writing,** for every list of segments and every notation:
- Whatever is written parses back to the same base text, with the same guides over the same characters. That rule is checked on every call: `write` parses its own text, and would panic rather than return one that differs. It can't panic anywhere else, unless memory runs out, and it always ends.
- An error names one of the caller's segments: a plain one for `:plain_text`, and an annotated one otherwise.

Nothing proves that `write` accepts what it should. That's only tested.

**Aligning,** for every word and reading:
- The pieces join back into the word, and into the full reading. `align` fails exactly when one of those is blank, and says which.
- If exactly one alignment fits, the word is split, unless that would pair a blank with something that isn't blank. Each run of characters that aren't phonetic letters gets its own part of the reading as a guide, and everything else is plain. A large ケ between kanji isn't a phonetic letter.
- Each of those guides is trimmed of the spaces at its ends, and of nothing else. It's then cut at its signs exactly when both sides have the same ones in the same order, and no piece is empty on just one side. Spaces beside a sign that isn't a space don't count for that, and no piece keeps them under its guide.
- A run or a piece has no guide if it's blank, or if its trimmed reading just repeats it.
- If several alignments fit the two as they're given, the reading stays over the whole word, spaces and all, so `write` may refuse it.
- If none fits, or the only one pairs a blank with something else, the word is split in the same way if exactly one fits with every space ignored. Otherwise the trimmed reading is over the trimmed word, unless it just repeats it.
- A plain piece sounds like its reading: part by part, the two are the same, are both blank or empty, or are spellings of one sound.

## What's only tested
The proofs take these facts about characters as given, so a slip in one wouldn't break a proof:
- Which script a character belongs to, which are marks, and which signs other than spaces parentheses may hold (`role`, `starts_with_kanji`, `starts_with_mark` and `is_reading_separator` in characters.stet).
- Which letters are signs (`is_sign` in characters.stet). It's only proved that every blank one is.
- Which letters are phonetic, and which spell one sound (`has_own_sound`, and `sound_of` in sounds.stet).
- Where one letter ends and the next begins (`divide` in letters.stet). It's only proved that no letter but the first starts with a mark or a voicing sign. Matching, ignoring spaces, trimming and cutting work on whole letters, so it's only tested that a space or a sign is parted from its neighbors. One that isn't, like a zero-width joiner after a letter, stays in its guide.

tests/characters.tests tries these on whole blocks of characters, and on every mark, symbol and punctuation character in Unicode. These aren't proved either:
- Which brackets and markers the five notations have, and the wording of the errors.
- That the width of a bracket changes no segment in those notations, which tests/widths.tests tries on every short text and on longer generated ones.
- That a segment with an empty text or reading only comes at an end of an aligned word.
- The rest of writing: where markers and escapes go, what's refused and for which segment and problem, and that the last check never panics.
- That whatever `parse` returns in one of the five notations can be written in it, and any plain text in `web_novel`.
- Time grows in proportion to the input, for any one notation, which test/large.stet tries on long and hostile text, as native code and as JavaScript. Natively, parsing 36 MB with a million notes takes well under a second, and writing them takes about one. JavaScript takes up to about ten times as long.

The tests also compare all three calls with slow models, on every short input from a small alphabet and on longer generated ones. For `parse`, that includes generated notations, whose brackets and markers may be long or overlap. In those, the tests only check that what `write` returns reads back. In a few notations whose symbols overlap, they also check on short input that it succeeds whenever it could, and adds no needless marker.
