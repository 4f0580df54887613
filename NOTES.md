# Notes

## Open questions
None.

## Rules that must always hold
1. Every phrase that I'm offered totals my year exactly with the adjustments that are shown, and the
   arithmetic under it is my table's, letter by letter.
2. Every phrase that I'm offered has my number of syllables, or a length in my range, and is my
   approved words in one of my patterns. It can be read with the length that's shown.
3. A word that I locked is never changed, and no word with its letter values in their order, zeros
   aside, is subtracted.
4. A letter that's missing from my table is reported, and is never quietly counted as nothing.
5. The count is exact, and the pages show each wording once, however many patterns, lengths or
   adjustments reach it.
6. No revision of my draft has fewer changes than the ones that I'm offered.
7. A search that's stopped says so, and any count, phrase or revision that I'm shown is the one that
   I'd get with no limit.
8. A word line that no pattern can use never goes without a warning about it or its kind.
9. Each `--lock` that I give either locks a word or is refused.
10. No phrase that I'm offered has more adjustments than it needs, or than I allowed.
11. A range misses no phrase that `list` finds for one of its lengths.

## Other rules
- The required length is a number of syllables, or a range of them. The metre's long and short ones
  aren't looked at.
- A phrase may repeat a word.
- A change puts one approved word in the place of one word, so a revision is as long as its draft.
  An adjustment isn't a change.
- The table alone says whether a letter is dotted, wherever it stands, so even a final ی may count.
- A missing letter stops the command, even if its word is in no pattern or only dotted letters count.
- A kind that no pattern uses is warned of even if its word has another kind, or a pattern names it.
- `revise` gives the workbook's warnings even if it then refuses the draft or a lock.
- A line of the workbook ends at LF, CR LF, CR, a vertical tab, a form feed, U+0085, U+2028 or U+2029.
- Two wordings are the same if they're spelled the same, after Unicode's NFC and with direction marks
  dropped. Capitals, vowel marks, a non-joiner and look-alikes such as ك and ک all make a difference.
- A letter that's given by its code is put in NFC too. It's a mistake if that makes it several
  characters, as with U+FB31, or if it's a space and its value isn't 0.
- A wording is counted once even if several readings of its words give the required length.
- Among phrases with the same adjustments, those with fewer syllables come first, and then those with
  fewer words. After that, they follow the order of the words in the workbook.
- A revision may fit any pattern with as many words as the draft, and all that tie for the fewest
  changes over the whole range are offered.
- A locked word is locked wherever the draft has it. It has to be in the draft, and to be approved.
- An unlocked word of a draft that isn't approved has to change, and that counts as a change.
- A letter that's listed twice, a kind that no word has, a pattern's word that isn't approved and a
  workbook with no pattern are all mistakes.
- A letter's value and a word's syllables are from 0 to 4,294,967,295, in any script's digits. The year
  and the required length are 1 or more, in ASCII digits.
- A single length may have a `+`, and is at most 9,223,372,036,854,775,807. A range's numbers have no
  sign, and may have 5,000 digits. Messages add commas, as in `in 1 to 1,000,000 syllables`.
- A megabyte is 1,048,576 bytes. `--memory` covers reading the workbook too, and counts memory that's
  set aside but not yet used, so a search close to the limit may stop on one run and not on the next.
- The memory message suggests a narrower range whenever the range's two ends differ.
- If the machine or its container has less memory than `--memory`, the search may stop sooner, with
  the same message.
- `count` exits with 0 even if it finds no phrase. A page past the last exits with 1, but an exact
  draft that needs no change exits with 0 for any page.
- A `--lock` with several words in quotes locks each of them.
- `--` isn't an option, so it may stand among a draft's arguments. The stray argument that's named is
  the first that an option parts from the draft's beginning, even if it's empty.
- `--adjust` takes just `1` or `2`, so `01` and `+1` are mistakes.
- If `--dotted` or `--adjust` is refused because the workbook has nothing for it, the warnings still
  come first. If both are, both messages are given.
- An adjustment is one word, after `add` or `subtract` in small letters. A repeated one is reported at
  its later line, and it's the same word as another if it's spelled the same.
- An adjustment word may also be in the phrase, and the total may dip below 0 between two adjustments.
- With `--adjust`, `list` and `revise` have no `Found` or `Exact:` line if they find nothing.
