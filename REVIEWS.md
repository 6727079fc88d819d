# Reviews

## 2027-01-09, after trimming was added
**No bug was found.**

### What was tried
All of it went through a built caller that isn't committed.
- The ticket's cases for `align`, the README's examples in a fresh project, and about 120 texts and words by hand: spaced beginners' text, tables, asides, nested notes, odd blanks and marks, and other scripts.
- 200,000 random words and readings, rich in blanks, signs and spellings of one kana, against a separate model. All agreed, and each result could be written in `aozora` unless several alignments fit.
- 400,000 random texts in the five notations. Each of the 200,000 that parsed was written, with and without `marks_every_base`, and read back the same. All could be written as plain text in `web_novel`.
- 600,000 writes in random notations whose symbols overlap. None panicked.
- 31 long or hostile inputs at two sizes, such as periodic near-matches, ties, and endless flags, joiners and marks. None took a second at 400,000 repeats, and none grew with the square of its size. test/large.stet bears out the README's times.

### For the owner to decide
The program does each of these as README.md, NOTES.md or a comment says, but they could hurt a user. Here ⟨base/reading⟩ is an annotated segment.

1. **If several alignments fit, the guide isn't trimmed, and may not be saved.** `　物の怪` with `もののけ` gives ⟨　物の怪/もののけ⟩, and `write` fails with `:base`. A line break after the reading makes it fail with `:reading`. The ticket says to trim "each guide", and SPEC.md says that the reading stays over the whole word. This is the open question in NOTES.md.
2. **A space on one side only, between two kana, puts one guide over the whole text.** No alignment fits `私はパンを食べる` with `わたしは　パンを　たべる`, so all of it is under one guide. Nor does one fit `これはペンです` with `これは　ペンです`, which has no kanji, or `食べる` with `たべる　`. The ticket keeps trimming out of deciding what fits, but this is common in the texts that it's about.
3. **A space after punctuation stops a cut.** `はい、先生` with `はい、　せんせい` gives はい⟨、先生/、　せんせい⟩, since that space is in the middle of the guide.
4. **A bar with no space after it is taken for a marker, and is lost with no error.** In `web_novel`, the row `|猫《ねこ》|犬《いぬ》|` has the base text `猫犬|`, and `a|b そうだ（たぶん）` gives a⟨b そうだ/たぶん⟩. The README's notation with only `｜` avoids both.
5. **An aside in kana after kanji leaves the base text.** In `web_novel`, `了解(ですよね)` gives ⟨了解/ですよね⟩. The reverse is silent too: `猫(ねこ` isn't closed, and stays as text.
6. **An `other_form` closes a note but doesn't open one.** With just the pair `<` `>`, whose other form is `＜` `＞`, `犬<いぬ＞` is a note, but `猫＜ねこ＞` stays as text with no error. The caller has to list both pairs, and the README doesn't say so.
7. **A zero-width joiner or non-joiner after a letter isn't trimmed,** though it's blank and the ticket says "every blank character". After a kana it also stops the match: お, U+200C and 茶 with `おちゃ` stays under one guide, where U+200B gives ⟨茶/ちゃ⟩.

## 2027-01-09, a second look
**Two bugs were found.** Here too ⟨base/reading⟩ is an annotated segment.

### Bug 1: built as JavaScript, `write` takes time that grows with the square of the text
- **Input.** A caller exports `ruby.write(ruby.parse(text))`, and is built by `stet release --lib js` and run on node 22. The text is the line `吾輩《わがはい》は｜黒い猫《くろいねこ》である。`, many times over.
- **The right answer** is the same text, in about a second at most. README.md says that time grows in proportion to the input, and that writing a million notes takes about a second. It names no target. A publisher who converts a long book in a node program would meet this, and a Stet web page is JavaScript too, though none was tried.
- **What it did.** The text is right, but twice as much takes four times as long:

| Lines | Size | Time | With `marks_every_base` |
|-|-|-|-|
| 12,500 | 0.9 MB | 4.6 s | 0.2 s |
| 25,000 | 1.8 MB | 17 s | 0.2 s |
| 50,000 | 3.7 MB | 69 s | 0.4 s |

It's nearly as slow if no base needs a marker: 50,000 lines of `吾輩《わがはい》は猫《ねこ》である。` took 53 s. Native and Wasm builds write either text in under 0.4 s, so test/large.stet doesn't show it. `parse` and `align` weren't slow in any build.

### Bug 2: parentheses aren't a note if they hold any space but U+0020 or U+3000
- **Input.** `山田太郎(やまだ たろう)` in `parentheses`, where the space is a no-break one, U+00A0, as in text that's copied from a web page.
- **The right answer** is ⟨山田太郎/やまだ たろう⟩, as it is with an ASCII space. NOTES.md says that parentheses may have spaces among their phonetic letters, and that every blank character counts as a space. README.md allows "spaces" there too, and neither names just two.
- **What it did.** It returned one plain segment, with the note still in the base text and no error. It does that for a tab, and for 15 of Unicode's 17 space separators, such as the thin space. `write` refuses that segment in `parentheses`, with `:reading`.
- **After a marker, it spoils the next note too.** In `web_novel`, `｜山田太郎(やまだ たろう)と猫(ねこ)` with that space gives ⟨山田太郎(やまだ たろう)と猫/ねこ⟩.

### What was tried
All of it went through callers that aren't committed, and looked where the first review didn't.
- JavaScript and Wasm builds. They gave the native build's answers on 280,000 calls. 24 long or hostile inputs were timed at two sizes as JavaScript, and 14 of them as Wasm.
- 100,000 random texts, of which 80,000 parsed. Each error had the right line and column. Each text that parsed was repeated, cut short, and converted to all five notations. Every conversion that was written read back, and outside `web_novel` no choice of markers could have saved one that was refused.
- 20,000 texts written as plain text inside one another, three deep, in `web_novel`. All read back.
- 100,000 spaced words that were built from known guides, with readings in hiragana, katakana and decomposed kana. Each gave just those guides, or kept its whole reading.
- 208,000 code points, each beside a base, in parentheses, in an aligned word and in a written one.
- About 120 texts and words by hand: place names, readings that are spelled as they're spoken, titles, Markdown, Aozora Bunko's markup, Chinese and Korean.

### For the owner to decide
These go on from the list above. The program does each as documented, with no error.

8. **A bar before parentheses that aren't a note becomes the marker of the next note on its line.** README.md says that `東京|(1964年)` keeps its bar, but `東京|(1964年)の猫《ねこ》` gives 東京⟨(1964年)の猫/ねこ⟩ in `web_novel`. Likewise `｜魔法(Magic)を使う猫《ねこ》` gives ⟨魔法(Magic)を使う猫/ねこ⟩. So an author who escapes every parenthesis loses bars, and gets guides in the wrong place.
9. **A kana that isn't read as it's written can match the wrong letter.** 池ケ谷 with いけがや gives ⟨池/い⟩ケ⟨谷/がや⟩, and 竹ケ原 with たけがはら gives ⟨竹/た⟩ケ⟨原/がはら⟩. With a small ヶ, the name keeps its whole reading. A particle that's spelled as it's spoken does the same: 私は花 with わたしわはな gives ⟨私/わたしわ⟩は⟨花/な⟩.
10. **A large ケ, ツ or ノ in a name ends its base.** `関ケ原《せきがはら》` gives 関ケ⟨原/せきがはら⟩, and `丸ノ内(まるのうち)` gives 丸ノ⟨内/まるのうち⟩. They need a marker, though a small ヶ doesn't.
11. **Any brackets but parentheses take whatever they hold for a reading.** The title in `我读了《红楼梦》` leaves the base text, and so do the footnote in `文献[1]を参照` and the link's words in `詳細は[こちら](url)`, in `square_brackets`.
