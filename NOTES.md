# Notes

## Open questions
- **Which notations?** The spec names none. The package has Aozora Bunko's `《》`, square brackets, braces and parentheses, and a caller can describe others.
- **Is `（どうしよう）` at the start of a line a note with no base?** We say no. Prose uses parentheses too, so they're a note only if they hold phonetic letters and follow kanji or a marker. All other parentheses stay in the text.
- **Are ゴ and ご a letter that a word and its reading share?** We say yes, since dictionaries give readings in one kind of kana. The segment is plain, and keeps the reading's own spelling, so that the pieces still join back exactly.
- **What if no alignment fits?** The spec only covers several. The reading stays over the whole word then too, and it isn't an error.

## Rules that must always hold
1. Removing the notes leaves the base text exactly as written.
2. A note belongs to the run of one script just before it, unless a marker says where its base starts.
3. A note with no base is an error.
4. The pieces of an aligned reading join back into the full reading, and the pieces of the word into the word.
5. If exactly one alignment fits, guides sit only over what the word and its reading don't share.
6. If more than one alignment fits, the reading stays over the whole word.
