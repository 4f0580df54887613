# Notes

## Rules that must always hold
1. Every phrase that I'm offered totals my year exactly with the adjustments that are shown, and has
   no more of them than it needs or than I allowed. The arithmetic under it is my table's, letter by
   letter.
2. Every phrase that I'm offered is my approved words in one of my patterns. It has my number of
   syllables, or a length in my range, and can be read with the length that's shown.
3. Each `--lock` that I give either locks a word or is refused. A word that I locked is never changed,
   and no word with its letter values in their order, zeros aside, is subtracted.
4. A letter that's missing from my table is reported, and is never quietly counted as nothing.
5. The count is exact, and the pages show each wording once, however many patterns, readings, lengths
   or adjustments reach it. A range misses no phrase that `list` finds for one of its lengths.
6. No revision of my draft has fewer changes than the ones that I'm offered.
7. A search that's stopped says so, and any count, phrase or revision that I'm shown is the one that
   I'd get with no limit.
8. A word line that no pattern can use never goes without a warning about it or its kind.

## Other rules
The workbook:
- A line ends at LF, CR LF, CR, a vertical tab, a form feed, U+0085, U+2028 or U+2029.
- Spellings are compared after Unicode's NFC, and with direction marks dropped. A non-joiner makes
  another word.
- A letter that's given by its code is put in NFC too. It's a mistake if that makes it several
  characters, as with U+FB31, or if it's a space and its value isn't 0.
- A letter's value and a word's syllables are from 0 to 4,294,967,295, in any script's digits.
- The table alone says whether a letter is dotted, wherever it stands, so even a final ی may count.
- A missing letter stops the command, even if its word is in no pattern or only dotted letters count.
- A letter that's listed twice, a kind that no word has, a pattern's word that isn't approved and a
  workbook with no pattern are all mistakes.
- An adjustment is one word, after `add` or `subtract` in small letters. A repeated one is reported at
  its later line.
- A kind that no pattern uses is warned of even if its word has another kind, or a pattern names it.
- The warnings come before a draft, a lock, `--dotted` or `--adjust` is refused. If the workbook has
  nothing for either of those two options, both messages are given.

The options:
- The year and a single length are from 1 to 9,223,372,036,854,775,807. They're in ASCII digits, and
  may begin with a `+`, as in `--year +1442`.
- A range's numbers have no sign, and may have 5,000 digits. Messages add commas, as in
  `in 1 to 1,000,000 syllables`.
- `--adjust` takes just `1` or `2`, so `01` and `+1` are mistakes.
- A megabyte is 1,048,576 bytes. `--memory` covers reading the workbook too, and counts memory that's
  set aside but not yet used, so a search close to the limit may stop on one run and not on the next.
  It may also stop sooner, with the same message, if the machine or its container has less memory.
- `--` isn't an option, so it may stand among a draft's arguments. The stray argument that's named is
  the first that an option parts from the draft's beginning, even if it's empty.

Phrases and revisions:
- A length is only a number of syllables. The metre's long and short ones aren't looked at.
- A phrase may repeat a word, or have its adjustment's word in it. The total may dip below 0 between
  two adjustments.
- Among phrases with the same adjustments and length, those with fewer words come first. After that,
  they follow the order of the words in the workbook.
- A revision may fit any pattern with as many words as the draft.
- A locked word is locked wherever the draft has it. It has to be in the draft, and to be approved.
- An unlocked word of a draft that isn't approved has to change, and that counts as a change.
- `count` exits with 0 even if it finds no phrase. `list` and `revise` then print no `Found` or
  `Exact:` line. A page past the last exits with 1, but an exact draft that needs no change exits with
  0 for any page.
