# Notes

## Rules that must always hold
1. Removing the notes, and the marker of each escape, leaves the base text exactly as written. A bar with a space after it is never removed as a marker.
2. A note belongs to the run of one script just before it, unless a marker says where its base starts.
3. A note with no base is an error, and no call returns or writes one.
4. The pieces of an aligned reading join back into the full reading, and the pieces of the word into the word, spaces included. No guide has a blank base or reading.
5. If exactly one alignment fits, the phonetic letters that the word and its reading share have no guide, unless that would leave a guide with a blank base or reading.
6. If more than one alignment fits, the reading stays over the whole word. If they fit the word and the reading as they're given, that guide isn't trimmed.
7. In the package's own notations, changing the width of a note's bracket changes no segment.
8. Whatever is written parses back, in the same notation, to the same base text with the same guides over the same characters. Writing fails rather than alter or drop a character or a guide.
9. In each of the package's notations, whatever parsing returns can be written in that notation. In `web_novel`, so can any plain text.
10. A text that parses in a notation without escapes gives the same segments with them.

## Other rules
- The package has five notations: `aozora`, `square_brackets`, `braces`, `parentheses` and `web_novel`. A caller can describe others.
- Parentheses in prose, such as `（どうしよう）` at the start of a line, stay in the text and aren't an error.
- A base never reaches back past the note or the escape before it, or past the start of its line. A line ends at LF, CR or CR LF.
- A marker with a blank character straight after it is ordinary text, and so is any shorter marker inside it.
- Of the rest, only the last marker before a note counts, however far back on the line it is. Any other marker is ordinary text, and so is a closing bracket with no opening one.
- The longest marker wins. One that's only a part of a longer one, like the `|` of `<|>`, doesn't count as another, whichever is listed first.
- Only `web_novel` has escapes, and a caller's notation that asks for them or is copied from it. In the others `｜《` is an error, and so is `｜（` if a reading follows.
- An escape is a marker straight before an opening bracket that would start a note. It covers that one bracket, however many characters it has. A caller's bracket that starts with a blank can't be escaped, by rule 1.
- There are no escapes inside a reading, and the emphasis of novel sites isn't read, so `《《…》》` is an error.
- An opening bracket inside a reading, of the same pair, means that the first note isn't closed. In the package's own pairs, one of either width does. A reading may hold brackets of another shape.
- Spaces inside a marked base or a reading are kept, but one that's all spaces counts as missing.
- Without a marker, spaces, punctuation and symbols end a base, including an apostrophe, a hyphen, `・`, and symbols that are made of letters, such as ㌔ and ㋐. Those don't make parentheses a note either.
- The ʻ of Hawaiʻi, Arabic's tatweel and a soft hyphen end a base too, so such a word needs a marker.
- 々, 〆, 〇, ヶ, ヵ, radicals and private-use characters count as kanji. ASCII and full-width digits count as Latin letters, and Braille is a script.
- An accent or a variation selector goes with the letter before it. So do ー, ゛, ゜ and the repeat marks 〱 to 〵, but only after kana.
- Parentheses may have spaces, `・` and Bopomofo's tone marks among their phonetic letters. Every blank character but CR and LF is a space there, in parsing and in writing.
- If no alignment fits, or the only one pairs a blank with something that isn't blank, aligning looks again, ignoring every space. Unless exactly one fits then, the reading stays over the whole word, and that isn't an error.
- The second look only finds where the guides go. Each is then trimmed and cut with its spaces put back, so `A Bです` with `ABで す` has a guide over `A B`. A space that carries an accent isn't ignored, and nor is a joiner after a letter.
- In aligning, hiragana and katakana match. The segment is plain, and keeps the reading's own spelling.
- The kanji on each side of a large ケ may have marks, and may be any character that counts as one, such as 々. A ケ that has a mark of its own, a half-width ｹ and any ケ in the reading are always phonetic.
- Ignored spaces don't part a ケ from its kanji in the second look, so `関 ケ 原の戦い` puts せきがはら over `関 ケ 原`. Spaces do in the first look, so `池 ケ 谷` with いけがや is split at its ケ.
- A guide may start with a small kana. So 出し所 and だししょ have a second alignment, with ょ over 所, and the reading stays over the whole word.
- In aligning, half-width and decomposed letters match their usual forms, and は゛ is the one letter ば. Small and voiced kana don't match their plain forms, and ー matches only a long-vowel sign.
- In aligning, repeat marks such as ゝ and 〳〵, punctuation and spaces aren't phonetic letters. A run of other characters gets no guide if its part of the reading is exactly the same, like the T of Tシャツ, or if both are only spaces.
- Spaces, punctuation and symbols are *signs*. If exactly one alignment fits, each guide whose base and reading have the same signs in the same order is cut at them. The signs are plain, and so is a piece that its reading repeats exactly.
- A run of spaces straight before or after a sign that isn't a space goes with that sign, and isn't compared. A space that carries an accent is such a sign.
- Any other space matches any space, one for one, and other signs match only themselves. If a guide's signs differ, or a cut would pair an empty piece with one that isn't, that guide stays as it is and the others are still cut.
- Every blank character counts as a space, including a tab, a line break and a zero-width space. CR LF is one space. A sign includes its marks, so ☆ with a variation selector doesn't match ☆ without one. Radicals, Braille, ゛ and ゜ aren't signs.
- Cutting plays no part in deciding how many alignments fit. A word that keeps its whole reading because several fit, or none, or because of a blank, isn't cut.
- Aligning takes the spaces off both ends of each guide's base and reading, before the guide is cut. If what's left of the two is the same, it's plain. Trimming plays no part in deciding which alignments fit.
- A guide that's over the whole word because no alignment fits, or because of a blank, is trimmed too. So is one that several fit only when spaces are ignored.
- A space that's taken off a base goes in a plain segment's text. One that's taken off a reading goes in a plain segment's reading, by rule 4.
- Trimming never parts a letter from its marks. So a zero-width joiner or non-joiner stays with the letter before it, and a space that carries an accent isn't taken off.
- Two plain segments that `parse` or `align` returns are never neighbors. None has an empty text or reading, except that an aligned word may start or end with a plain one that has spaces on one side and nothing on the other.
- Writing uses the notation's first pair of brackets and its first marker, and never falls back on another. A base gets the marker exactly when its note wouldn't read back without it, or if the caller asks for every base to be marked.
- Writing escapes just the brackets in plain text that would otherwise start a note. That includes one with a bar of the text's own straight before it, so the plain text `|(ねこ)` is written as `|｜(ねこ)`. A base is never escaped.
- A refusal names the first segment at fault, and its base before its reading. A bracket in plain text belongs to the segment where it starts.
- In a notation with no markers, asking for every base to be marked fails for the first base. In one with no brackets, a note fails for its reading.
- A caller's long symbols may run into their neighbors. If that spoils an escape, the plain text is at fault. If it makes a bracket that only ends in a base or its marker, the base is.
- Whether a base needs its marker is decided from the text up to the end of its note. If later text then spoils the note, writing fails for its base. That takes an odd notation, such as one with kana for brackets as well as parentheses.
