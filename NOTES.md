# Notes

## Open questions
- **Is "the required length" a number of syllables?** It's taken to be one, since that's the only length
  that the apprentice supplies. The metre's long and short syllables aren't looked at.
- **Can a word change add or drop a word?** Here it can't. A change puts one approved word in the place
  of one word of the draft, so a revision has as many words as the draft.
- **May a phrase use a word twice?** Here it may, since the brief doesn't forbid it.

## Rules that must always hold
1. Every phrase that I'm offered totals my year exactly, and the arithmetic under it is my table's,
   letter by letter.
2. Every phrase that I'm offered has my number of syllables, and is my approved words in one of my
   patterns.
3. A word that I locked is never changed.
4. A letter that's missing from my table is reported, and is never quietly counted as nothing.
5. The count is exact, and the pages show each wording once, however many patterns reach it.
6. No revision of my draft has fewer changes than the ones that I'm offered.
