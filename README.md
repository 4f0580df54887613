# chronogram

A chronogram is an inscription whose letters, each standing for a number, add up to the year that it
commemorates. In Ottoman script every letter has a value, so خراب, "ruin", is 600 + 200 + 1 + 2, and
dates the sack of Sivas to the year 803. With Roman numerals, "oLD MILL" is 1651.

This program helps a calligraphy apprentice to compose one. You give it your letter values, your
approved words and some patterns for phrases. It counts and lists the phrases that total your year in
the right number of syllables, and shows their arithmetic. For a nearly correct draft, it offers the
fewest word changes for your teacher to consider.

Build it with `stet release -o out/chronogram`. The examples below run from this folder.

## Write a workbook

A workbook is one UTF-8 text file in any script, with three sections and an optional fourth. A `#`
starts a comment. This one is examples/mill.txt, and examples/fountain.txt is a larger one in Ottoman
Turkish.

    [letters]
    i 1 dotted
    l 50
    c 100
    d 500
    m 1000
    e 0
    o 0
    w 0

    [words]
    old 1 quality
    cool 1 quality
    mild 1 quality
    mill 1 place
    well 1 place
    dome 1 place
    o 1

    [patterns]
    <quality> <place>
    o <quality> <place>

    [adjustments]
    add i
    subtract ill

- **A letter** has its value, and `dotted` if it has dots. Every character of every word has to be
  here, so give 0 to vowel marks and anything else that adds nothing. Write one that can't be seen by
  its code, as in `U+200C 0`.
- **A word** has its syllable count, and then its kinds, which you name as you like. If a spelling can
  be read in two ways, as ملك is melek or mülk, give it a line for each.
- **A pattern** is a row of slots. `<place>` takes any word of that kind, and an approved word such as
  `o` stands for itself.
- **An adjustment** is `add WORD` or `subtract WORD`, in your order of preference. A word may have both
  lines, but neither of them twice. It needn't be approved, and being here doesn't approve it. These
  lines are only used with [`--adjust`](#add-or-subtract-a-word).

**Spell each word in just one way.** Two words are only the same if they're spelled the same. A vowel
mark, a capital or a look-alike letter, such as ک for ك, makes another word, with no warning. It's
counted separately, and a lock on one spelling doesn't keep the other in its place.

You may keep words for later patterns. But a mistyped kind would drop a word in the same way, so each
command warns of these before it searches:

    chronogram: FILE:LINE: warning: no pattern uses the kind KIND
    chronogram: FILE:LINE: warning: no pattern can use the word WORD
    chronogram: FILE:LINE: warning: this reading of WORD has no kind

A kind is warned of once, at its first line. The other two are for a line with no kind whose word no
pattern names, and you get the last if another line gives that word a kind. Warnings go to standard
error, and change neither the output nor the exit code. A workbook that's refused gets none.

## Count and list the phrases

Every command needs a year and a length in syllables. `count` says how many phrases there are. A
wording that fits several patterns is counted once.

    $ out/chronogram count examples/mill.txt --year 1651 --syllables 2
    Found 2 phrases for 1651 in 2 syllables, counting all letters.

`list` shows them with their arithmetic. A page has ten unless you give `--per-page`, and `--page`
chooses the page.

    $ out/chronogram list examples/mill.txt --year 1651 --syllables 2
    Found 2 phrases for 1651 in 2 syllables, counting all letters.
    Page 1 of 1.

    1. old mill
      old    o 0 + l 50 + d 500 = 550
      mill   m 1000 + i 1 + l 50 + l 50 = 1101
      total  550 + 1101 = 1651

    2. mild well
      mild   m 1000 + i 1 + l 50 + d 500 = 1551
      well   w 0 + e 0 + l 50 + l 50 = 100
      total  1551 + 100 = 1651

With `--dotted`, any command counts only the dotted letters, and shows the others as 0. It's a mistake
if no letter of the table is marked `dotted`. One is enough, even if no word has it.

## Revise a draft

`revise` adds up your draft, and offers every phrase that reaches the year with the fewest changes. A
change puts one approved word in the place of one word. Adding or dropping a word is never tried, even
if that would mend the draft. Revisions come in pages, as phrases do.

    $ out/chronogram revise examples/mill.txt "cool mill" --lock mill --year 1651 --syllables 2
    Draft: cool mill
      cool   c 100 + o 0 + o 0 + l 50 = 150
      mill   m 1000 + i 1 + l 50 + l 50 = 1101
      total  150 + 1101 = 1251
    Its total is 400 short of 1651.
    It fits a pattern with 2 syllables.

    Found 1 revision with 1 change for 1651 in 2 syllables, counting all letters.
    Page 1 of 1.

    1. old mill
      Word 1: replace cool with old
      old    o 0 + l 50 + d 500 = 550
      mill   m 1000 + i 1 + l 50 + l 50 = 1101
      total  550 + 1101 = 1651

`--lock` keeps a word, such as a patron's name, from changing. To lock several, repeat `--lock` or put
the words in one pair of quotes. A lock that's empty, or has only spaces or direction marks, is a
mistake.

A draft's arguments have to stand together, quoted or not. Options may come before and after them, but
one between two of them is a mistake. That catches `--lock cool mill` after a draft. **But a stray word
directly before the draft still joins it, unlocked,** so put your locks after the draft, and read the
`Draft:` line.

## Allow a range of lengths

If your metre allows more than one length, give any command a range, which includes both ends. Each
phrase or revision then shows its length.

    $ out/chronogram list examples/mill.txt --year 1651 --syllables 2-3 --per-page 1 --page 3
    Found 4 phrases for 1651 in 2 to 3 syllables, counting all letters.
    Page 3 of 4.

    3. o old mill
      Syllables: 3
      o      o 0 = 0
      old    o 0 + l 50 + d 500 = 550
      mill   m 1000 + i 1 + l 50 + l 50 = 1101
      total  0 + 550 + 1101 = 1651

- A range is two numbers in ASCII digits, joined by a hyphen. The first is 1 or more, and not above
  the second. `8-8` is just `8`.
- Among phrases with the same adjustments, those with fewer syllables come first.
- A wording that can be read at several of the lengths is counted once, and shown at the shortest of
  them. So a range's count can be less than the sum of its lengths' counts.
- `revise` offers all that tie for the fewest changes over the whole range.
- Lengths beyond the patterns' reach cost nothing, so `1-1000000` asks for any length.

## Add or subtract a word

When no wording reaches the year, the verse can tell its reader to add or subtract a named word's
value, which poets call ta'miye. Give any command `--adjust 1` or `--adjust 2` to let a phrase use up
to that many different lines of `[adjustments]`. That's a mistake if the workbook has no such lines.

    $ out/chronogram list examples/mill.txt --year 1651 --syllables 2 --adjust 1 --per-page 1 --page 3
    Found 3 phrases for 1651 in 2 syllables, counting all letters.
    Exact: 2. Adjusted: 1.
    Page 3 of 3.

    3. cool dome
      Adjustment: add i
      cool   c 100 + o 0 + o 0 + l 50 = 150
      dome   d 500 + o 0 + m 1000 + e 0 = 1500
      total  150 + 1500 = 1650
      i      i 1 = 1
      year   1650 + 1 = 1651

- An adjustment word is valued like any other, so `--dotted` applies. It fills no slot and adds no
  syllables.
- A wording is counted once, with its best adjustments: the fewest, then the earliest first line, then
  the earliest second. Phrases come in that order too, exact ones first.
- In `revise`, an adjustment isn't a change, so exact and adjusted revisions can tie.
- **A locked word may be added, but not subtracted.** A `subtract` line is passed over if its word has
  a locked word's letter values in the same order, leaving out zeros. Those are the table's values,
  even with `--dotted`. So a lock on احمد covers اَحمد, if the vowel mark is 0. This also spares a
  different word that has those values, and it misses a spelling that has other values.

## If a search is slow or runs out of memory

Phrases are counted without being listed, so any page is about as quick as the first. A workbook of
2,000 words, each with one reading, and 20 patterns of seven slots takes about half a second. These
things can cost far more:

- **Patterns of the same size overlap, and words have two readings.** If 2% of those 2,000 words have
  two readings, the search takes 20 seconds and 4.5 GB. Use fewer patterns, or fewer such words.
  `revise` only looks near the draft, so it still mends one word at once.
- **A draft needs most of its words changed, or can't be mended.** That can cost more than `count`.
  Lock the words that you're sure of, or start from a phrase that `list` offers.
- **The letter values are huge.** Hardly any two phrases then share a total, so use shorter patterns or
  fewer words.
- **You ask for a range.** That usually takes up to as much time and memory as its lengths together.
  It can take many times that if different patterns reach different lengths, many words have two
  readings or two kinds, and one of these is true as well:
  - The patterns that have one number of words can be given their syllables, slot by slot, in more
    than about 2,000 ways. A pattern whose slots each have one length is one way, but seven slots that
    each take words of three lengths are 2,187.
  - Three or more patterns often fit the same wording.

  If so, search a few lengths at a time. A wording that can be read at several of them may then turn
  up in more than one search.
- **You have thousands of adjustments.** `--adjust 2` tries every pair of lines, so keep those that
  you'd use. With 20 lines, it takes up to twice as long as a plain search for the year plus the most
  that can be subtracted.

Every command takes `--memory MB`, a whole number of megabytes, which is 2048 by default. One that
needs more stops, and says:

    chronogram: the search needs more than 2048 MB of memory; use fewer patterns or fewer words with two readings, or raise --memory

For a range of several lengths, the advice begins with `try a narrower range of --syllables`. What it
had printed by then is still right. The limit isn't exact, but if it's 100 or more, the whole process
stays under one and a half times it. A technical report may come before that line, as it does if the
workbook is too large even to read.

## Exit codes

| Code | Meaning |
|-|-|
| 0 | The command gave its answer. |
| 1 | `list` or `revise` has nothing to offer. |
| 2 | There's a mistake in the workbook, the draft or the options. |
| 3 | The output couldn't be written. |
| 4 | The search needs more memory than `--memory` allows. |
| 141 | A pipe's reader went away, as with `\| head`. |

## What is proved

These hold for any workbook and draft as they were read, and any year, length or range, and `--adjust`.

Your workbook and draft:
- A word's total is the sum of your table's values for its letters. With `--dotted`, an undotted letter
  is 0.
- A workbook or a draft is never accepted if one of its words or adjustments has a letter that's
  missing from the table.
- A draft is only accepted if each `--lock` locks one of its words.
- A workbook is never accepted with `--dotted` if no letter is marked, or with `--adjust` if it has no
  adjustments.
- If no pattern can use a word line, a warning is worked out about that line or one of its kinds.

The phrases:
- A phrase is found just when it's approved words in one of your patterns, has your length or one in
  your range, and totals the year, by itself or with adjustments that you allowed. So a range misses
  no phrase that's found for one of its lengths.
- Each wording is counted once and has one number, however many patterns, lengths or adjustments reach
  it. The count is exact, however large. So is `Exact:`, which counts those that need no adjustment.
- Each phrase or revision can be read with the length that comes with it. That length is in your
  range, and is the shortest there that it can be read with.
- Each phrase or revision totals the year with the adjustments that come with it. They're different
  lines of your workbook, and no more than you allowed. Of the lines that may be used, they're the
  fewest that would do, and then the earliest.
- `list` only says that there's no phrase if there really is none.
- Each page is worked out to start where the one before it stopped, and the last to stop at the count.

The revisions, where a change replaces one word:
- No revision has fewer changes than those that `revise` offers, and it only says that there's none if
  there really is none.
- Every revision that ties for the fewest is counted and numbered once. Each has the number of changes
  that's announced, and its listed changes are just the words that differ from the draft.
- A locked word stays in its place. No word with its letter values in their order, zeros aside, is
  subtracted.
- "No change is needed" is only said of a draft that totals the year with no adjustment, and fits a
  pattern at your length or one in your range.

**The answers are checked again as it runs.** Before a phrase is offered, or a draft is called correct,
separate code checks its year, adjustments, pattern and syllables, and a revision's locked words and
number of changes. It's proved that these checks pass just the phrases that meet those rules, and never
refuse one that the search found. They don't check again that the adjustments are the best.

**The proofs have limits.** They begin after the text has been read, and end with the counts and
phrases that are handed over for printing. They don't show that a run finishes: it could take too
long, reach the memory limit, or stop at one of the program's own guards, such as on an index.

## What is only tested

- Reading the workbook, the draft and the options is only tested. That includes accepting a valid
  workbook, refusing a draft whose arguments are apart, splitting a draft or a lock into words, and the
  messages that name missing letters and other mistakes.
- How phrases and revisions are printed, which of them a page prints, their order and the `Adjusted:`
  figure are compared with a slow model that fills in every pattern, on small random workbooks.
- What `revise` prints about the draft itself, such as how far over or short it is, is tested on a few
  examples.
- Tests check the exit codes, and that the warnings are printed in the right words and order, with
  their line numbers, and that none is needless.
- Scripts run the built program on workbooks of thousands of words. They compare its answers with ones
  that are worked out separately, and check the memory limit and the cost of ranges, of adjustments and
  of mending one word.

## For programmers

`stet prove --list-claims` lists the claims, and the top of src/search.stet explains how the search
works. `stet test --scripts` runs the tests, and the scripts in test/, which need Linux and Python 3.9.
NOTES.md has the finer rules.
