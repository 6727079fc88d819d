# Notes

## Rules that must always hold
1. Removing the notes, and the marker of each escape, leaves the base text exactly as written. A bar with a space after it is never removed as a marker.
2. A note belongs to the run of one script just before it, unless a marker says where its base starts.
3. A note with no base is an error, and no call returns or writes one.
4. The pieces of an aligned reading join back into the full reading, and the pieces of the word into the word, spaces included. No guide has a blank base or reading.
5. If exactly one alignment fits, the phonetic letters that the word and its reading share have no guide, unless that would leave a guide with a blank base or reading.
6. If more than one alignment fits, the reading stays over the whole word. If they fit the word and the reading as they're given, that guide isn't trimmed.
7. In the package's own notations, changing the width of a note's bracket changes no segment.
8. Whatever is written parses back, in the same notation, to the same base text with the same guides over the same characters. Writing fails rather than alter or drop a character or a guide.
9. In each of the package's notations, whatever parsing returns can be written in that notation. In `web_novel`, so can any plain text.
10. A text that parses in a notation without escapes gives the same segments with them.

## Other rules
These are the ones that neither SPEC.md nor README.md gives.

### Characters
- Every blank character is a space, including a tab, a line break and a zero-width space. CR LF is one space, and one line end, as LF and CR each are.
- A mark goes with the character before it, and is never parted from it. Accents, variation selectors and the zero-width joiner and non-joiner are marks. In a base, ー, ゛, ゜ and 〱 to 〵 go with a letter too, but only with kana.
- 々, 〆, 〇, ヶ, ヵ, radicals and private-use characters count as kanji. ASCII and full-width digits count as Latin letters, and Braille is a script.

### Parsing
- A base never reaches back past the note or the escape before it, or past the start of its line.
- Without a marker, spaces, punctuation and symbols end a base. So do an apostrophe, a hyphen, a soft hyphen, `・`, the ʻ of Hawaiʻi, Arabic's tatweel, and symbols that are made of letters, such as ㌔ and ㋐.
- Only the last marker before a note counts, however far back on the line it is. Any other is ordinary text, and so is a closing bracket with no opening one.
- The longest marker wins, whichever is listed first. A part of a longer one, like the `|` of `<|>`, isn't another marker, even if the longer one has a blank after it.
- A marked base and a reading keep their spaces, even at their ends, but one that's all spaces counts as missing.
- An opening bracket of the same pair inside a reading, in either of its forms, means that the first note isn't closed. So the emphasis of novel sites, `《《…》》`, is an error. A reading may hold brackets of another shape, and has no escapes.
- Among their phonetic letters, parentheses may have only marks, `・`, Bopomofo's tone marks and any space but CR and LF. Symbols such as ㌔ aren't phonetic letters.
- An escape covers one bracket, however many characters that has, and what follows is read as usual. A caller's bracket that starts with a blank can't be escaped, by rule 1. Without escapes, a marker straight before a note's bracket leaves it with no base.

### Aligning
- Half-width and decomposed letters match their usual forms, and は゛ is the one letter ば. Small and voiced kana don't match their plain forms, and ー matches only a long-vowel sign.
- Repeat marks such as ゝ and 〳〵, and signs, aren't phonetic letters.
- A ケ counts as a kanji only in the word, and only if it's full-width and has no mark. The kanji on each side may have marks, and may be any character that counts as one. Ignored spaces don't part a ケ from its kanji in the second look, so `関 ケ 原の戦い` puts せきがはら over `関 ケ 原`. Spaces do in the first, so `池 ケ 谷` with いけがや is split at its ケ.
- A guide may start with a small kana. So 出し所 and だししょ have a second alignment, with ょ over 所, and the reading stays over the whole word.
- Trimming and cutting come after the alignments are counted, so signs don't help to choose one, and 「物の怪」 keeps its whole reading. They see the spaces that the second look ignored, so `A Bです` with `ABで す` has a guide over `A B`.
- In cutting, any space matches any other, one for one. Another sign matches only itself, with the same marks, and a space that carries an accent is such a sign. Radicals, Braille, ゛ and ゜ aren't signs. A guide that can't be cut stays as it is, with the spaces in its middle, and the others are still cut.
- A space that ends up outside every guide is in the `text` of the plain segment beside it if it's the word's, and in that segment's `reading` if it's the reading's.

### Writing
- A bracket is escaped even if the text has a bar of its own straight before it, so the plain text `|(ねこ)` is written as `|｜(ねこ)`. A base is never escaped, and a base or a reading is never trimmed.
- A bracket in plain text belongs to the segment where it starts.
- In a notation with no markers, asking for every base to be marked fails for the first base. In one with no brackets, a note fails for its reading.
- A caller's long symbols may run into their neighbors. If that spoils an escape, the plain text is at fault. If it makes a bracket that only ends in a base or its marker, the base is.
- Whether a base needs its marker is decided from the text up to the end of its note. If later text then spoils the note, writing fails for its base. That takes an odd notation, such as one with kana for brackets as well as parentheses.
