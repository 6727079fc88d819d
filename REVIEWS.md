# Reviews

## 2027-01-09, after trimming was added
**No bug was found.**

### What was tried
All of it went through a built caller that isn't committed.
- The ticket's cases for `align`, the README's examples in a fresh project, and about 120 texts and words by hand: spaced beginners' text, tables, asides, nested notes, odd blanks and marks, and other scripts.
- 200,000 random words and readings, rich in blanks, signs and spellings of one kana, against a separate model. All agreed, and each result could be written in `aozora` unless several alignments fit.
- 400,000 random texts in the five notations. Each of the 200,000 that parsed was written, with and without `marks_every_base`, and read back the same. All could be written as plain text in `web_novel`.
- 600,000 writes in random notations whose symbols overlap. None panicked.
- 31 long or hostile inputs at two sizes, such as periodic near-matches, ties, and endless flags, joiners and marks. None took a second at 400,000 repeats, and none grew with the square of its size. test/large.stet bears out the README's times.

### For the owner to decide
The program does each of these as README.md, NOTES.md or a comment says, but they could hurt a user. Here ⟨base/reading⟩ is an annotated segment.

1. **If several alignments fit, the guide isn't trimmed, and may not be saved.** `　物の怪` with `もののけ` gives ⟨　物の怪/もののけ⟩, and `write` fails with `:base`. A line break after the reading makes it fail with `:reading`. The ticket says to trim "each guide", and SPEC.md says that the reading stays over the whole word. This is the open question in NOTES.md.
2. **A space on one side only, between two kana, puts one guide over the whole text.** No alignment fits `私はパンを食べる` with `わたしは　パンを　たべる`, so all of it is under one guide. Nor does one fit `これはペンです` with `これは　ペンです`, which has no kanji, or `食べる` with `たべる　`. The ticket keeps trimming out of deciding what fits, but this is common in the texts that it's about.
3. **A space after punctuation stops a cut.** `はい、先生` with `はい、　せんせい` gives はい⟨、先生/、　せんせい⟩, since that space is in the middle of the guide.
4. **A bar with no space after it is taken for a marker, and is lost with no error.** In `web_novel`, the row `|猫《ねこ》|犬《いぬ》|` has the base text `猫犬|`, and `a|b そうだ（たぶん）` gives a⟨b そうだ/たぶん⟩. The README's notation with only `｜` avoids both.
5. **An aside in kana after kanji leaves the base text.** In `web_novel`, `了解(ですよね)` gives ⟨了解/ですよね⟩. The reverse is silent too: `猫(ねこ` isn't closed, and stays as text.
6. **An `other_form` closes a note but doesn't open one.** With just the pair `<` `>`, whose other form is `＜` `＞`, `犬<いぬ＞` is a note, but `猫＜ねこ＞` stays as text with no error. The caller has to list both pairs, and the README doesn't say so.
7. **A zero-width joiner or non-joiner after a letter isn't trimmed,** though it's blank and the ticket says "every blank character". After a kana it also stops the match: お, U+200C and 茶 with `おちゃ` stays under one guide, where U+200B gives ⟨茶/ちゃ⟩.
