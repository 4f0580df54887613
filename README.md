# chronogram

Counts and lists phrases whose letter values add up to a year, from your own letter table, words and
patterns. For a nearly correct draft, it offers the fewest word changes.

Build it with `stet release -o out/chronogram`, and try it on the Ottoman Turkish example:

    out/chronogram count examples/fountain.txt --year 1448 --syllables 9
    out/chronogram list examples/fountain.txt --year 1442 --syllables 9 --per-page 2 --page 2
    out/chronogram list examples/fountain.txt --year 1446 --syllables 8 --dotted
    out/chronogram revise examples/fountain.txt "احمد آقتدی شیرین صو" --lock احمد --year 1141 --syllables 8

The last of these shows the draft's own arithmetic, which is 93 over, and then:

    Found 1 revision with 1 change for 1141 in 8 syllables, counting all letters.
    Page 1 of 1.

    1. احمد آقتدی شیرین آب
      Word 4: replace صو with آب
      احمد   ا 1 + ح 8 + م 40 + د 4 = 53
      آقتدی  آ 1 + ق 100 + ت 400 + د 4 + ی 10 = 515
      شیرین  ش 300 + ی 10 + ر 200 + ی 10 + ن 50 = 570
      آب     آ 1 + ب 2 = 3
      total  53 + 515 + 570 + 3 = 1141

With `--dotted`, only dotted letters count, and the others are shown as 0. It's a mistake if no letter
of the table is marked `dotted`. One is enough, even if no word has it. `--lock` can be repeated.
One that's empty, or has only spaces or direction marks, is a mistake.
`list` and `revise` show ten phrases a page, unless you give `--per-page`.

A draft's arguments have to stand together, quoted or not. Options may come before and after them, but
one between two of them is a mistake. That catches `--lock احمد شیرین` after a draft: to lock both words,
repeat `--lock` or quote them. But a stray word directly before the draft still joins it, unlocked.

The exit code is 1 if `list` or `revise` has nothing to offer, 2 for a mistake in the workbook, the
draft or the options, 3 if the output couldn't be written, and 4 if the search needs more memory than
`--memory` allows. It's 141 if a pipe's reader goes away, as with `| head`.

## A range of lengths

If your metre allows more than one length, give any command a range, which includes both ends:

    out/chronogram list examples/fountain.txt --year 1448 --syllables 8-9 --per-page 1 --page 4

Each phrase or revision then shows its length:

    Found 5 phrases for 1448 in 8 to 9 syllables, counting all letters.
    Page 4 of 5.

    4. روان شهر آقتدی صفا
      Syllables: 9
      روان   ر 200 + و 6 + ا 1 + ن 50 = 257
      شهر    ش 300 + ه 5 + ر 200 = 505
      آقتدی  آ 1 + ق 100 + ت 400 + د 4 + ی 10 = 515
      صفا    ص 90 + ف 80 + ا 1 = 171
      total  257 + 505 + 515 + 171 = 1448

- A range is two numbers in ASCII digits, joined by a hyphen. The first is 1 or more, and not above
  the second. `8-8` is just `8`.
- Among phrases with the same adjustments, those with fewer syllables come first.
- A wording that can be read at several of the lengths is counted once, and shown at the shortest of
  them. So a range's count can be less than the sum of its lengths' counts.
- `revise` offers all that tie for the fewest changes over the whole range.
- Lengths beyond the patterns' reach cost nothing, so `1-1000000` asks for any length.

## Adjustments

When no wording reaches the year, the verse can tell its reader to add or subtract a named word's
value, which poets call ta'miye. List such words under `[adjustments]`, and give any command
`--adjust 1` or `--adjust 2` to let a phrase use up to that many different lines:

    out/chronogram revise examples/fountain.txt "احمد آقتدی شیرین نور" --lock احمد --year 1448 --syllables 8 --adjust 1

That draft is 54 short, and it gets:

    Found 1 revision with 0 changes for 1448 in 8 syllables, counting all letters.
    Exact: 0. Adjusted: 1.
    Page 1 of 1.

    1. احمد آقتدی شیرین نور
      Adjustment: add جان
      احمد   ا 1 + ح 8 + م 40 + د 4 = 53
      آقتدی  آ 1 + ق 100 + ت 400 + د 4 + ی 10 = 515
      شیرین  ش 300 + ی 10 + ر 200 + ی 10 + ن 50 = 570
      نور    ن 50 + و 6 + ر 200 = 256
      total  53 + 515 + 570 + 256 = 1394
      جان    ج 3 + ا 1 + ن 50 = 54
      year   1394 + 54 = 1448

- An adjustment word is valued like any other, so `--dotted` applies. It fills no slot and adds no
  syllables.
- A wording is counted once, with its best adjustments: the fewest, then the earliest first line, then
  the earliest second. Phrases come in that order too, exact ones first.
- In `revise`, an adjustment isn't a change, so exact and adjusted revisions can tie.
- A locked word may be added, but not subtracted. A `subtract` line is passed over if its word has a
  locked word's letter values in the same order, leaving out zeros. Those are the table's values, even
  with `--dotted`. So a lock on احمد covers اَحمد, if the vowel mark is 0. This also spares a different
  word that has those values, and it misses a spelling that has other values.
- `--adjust` is a mistake if the workbook has no such lines. Without it, the lines aren't used.

## The workbook

It's one UTF-8 text file in any script, with three sections and an optional fourth. A `#` starts a comment.

    [letters]
    a 1
    b 2 dotted
    c 3

    [words]
    ab 1 noun
    ba 1 noun verb
    cab 2 noun
    c 1

    [patterns]
    <noun> <verb>
    <noun> c <noun>

    [adjustments]
    add ab
    subtract cc

- **A letter** has its value, and `dotted` if it has dots. Every character of every word has to be
  here, so give 0 to vowel marks and anything else that adds nothing. Write one that can't be seen by
  its code, as in `U+200C 0`.
- **A word** has its syllable count, and then its kinds, which you name as you like. If a spelling can
  be read in two ways, as ملك is melek or mülk, give it a line for each.
- **A pattern** is a row of slots. `<noun>` takes any word of that kind, and an approved word stands
  for itself.
- **An adjustment** is `add WORD` or `subtract WORD`, in your order of preference. A word may have both
  lines, but neither of them twice. It needn't be approved, and being here doesn't approve it.

You may keep words for later patterns. But a mistyped kind would drop a word in the same way, so each
command warns of these before it searches:

    chronogram: FILE:LINE: warning: no pattern uses the kind gfit
    chronogram: FILE:LINE: warning: no pattern can use the word WORD
    chronogram: FILE:LINE: warning: this reading of WORD has no kind

A kind is warned of once, at its first line. The other two are for a line with no kind whose word no
pattern names, and you get the last if another line gives that word a kind. Warnings go to standard
error, and change neither the output nor the exit code. A workbook that's refused gets none.

## Time and memory

Phrases are counted without being listed, so any page is about as quick as the first. But time and memory
grow steeply when patterns of the same size overlap, above all if words have two readings, and when
letter values are huge. On four cores, `count` and `list` took this much for 2,000 words of six kinds,
a quarter of them in two kinds, in 20 patterns of seven slots:

| Words with two readings | Time and memory |
|-|-|
| none | 0.5 seconds and 140 MB |
| 1% | 3 seconds and 850 MB |
| 2% | 20 seconds and 4.5 GB, which needs a higher `--memory` |
| 10% | over 7 GB |

`revise` only looks at wordings that are near the draft, so it mends one word at once even in the last
of these. A draft that needs most of its words changed, or that can't be mended, can cost more than
`count`.

A range usually takes up to as much time and memory as all of its lengths together, so `14-15` took
twice the figures above. For the first two rows, `1-1000000` took under twice the memory, and up to two
and a half times as long.

Patterns may also keep to a metre, with kinds that each have words of one length. With 2,000 words, a
tenth of them with two readings, and 30 such patterns for each length from 11 to 16, one length took half
a second and 100 MB. All six took under 2 seconds and 230 MB to count, and about as long to list any
page or to revise a draft whose words all had to change.

Two sorts of workbook can still make a range cost many times its lengths together. In both, different
patterns reach different lengths, and many words have two readings or two kinds:
- The patterns that have one number of words can be given their syllables, slot by slot, in more than
  about 2,000 ways. A pattern whose slots each have one length is one way, but seven slots that each
  take words of three lengths are 2,187. Adding that one pattern took the range above past 2,048 MB.
- Three or more patterns often fit the same wording. That grows quickly with the number of patterns,
  and with the words' kinds. With 60 patterns for each length, the range above took 21 seconds and
  1 GB, where its lengths took 17 seconds together.

If you meet one of these, search a few lengths at a time. A wording that can be read at several of them
may then turn up in more than one search.

With `--adjust 2` and 20 lines, `count` and `list` take one to two times as long as a plain search for
the largest total that they need, which is the year plus the most that can be subtracted. Every pair
of lines is tried, which takes about a second for 10,000 lines.

Every command takes `--memory MB`, a whole number of megabytes, which is 2048 by default. One that
needs more stops with exit code 4, and says:

    chronogram: the search needs more than 2048 MB of memory; use fewer patterns or fewer words with two readings, or raise --memory

For a range, the advice begins with `try a narrower range of --syllables`.
What it had printed by then is still right. The limit isn't exact, but if it's 100 or more, the whole
process stays under one and a half times it. If memory jumps far past the limit in one step, as when
the workbook is too large even to read, a technical report comes before that line.

## How sure it is

**Proved,** for any workbook and draft as they were read, and any year, length or range, and `--adjust`.

Your workbook and draft:
- A word's total is the sum of your table's values for its letters. With `--dotted`, an undotted letter
  is 0.
- A workbook or a draft is never accepted if one of its words or adjustments has a letter that's
  missing from the table.
- A draft is only accepted if each `--lock` locks one of its words.
- A workbook is never accepted with `--dotted` if no letter is marked, or with `--adjust` if it has no
  adjustments.
- If no pattern can use a word line, a warning is worked out about that line or one of its kinds.

The phrases:
- A phrase is found just when it's approved words in one of your patterns, has your length or one in
  your range, and totals the year, by itself or with adjustments that you allowed. So a range misses
  no phrase that's found for one of its lengths.
- Each wording is counted once and has one number, however many patterns, lengths or adjustments reach
  it. The count is exact, however large. So is `Exact:`, which counts those that need no adjustment.
- Each phrase or revision can be read with the length that comes with it. That length is in your
  range, and is the shortest there that it can be read with.
- Each phrase or revision totals the year with the adjustments that come with it. They're different
  lines of your workbook, and no more than you allowed. Of the lines that may be used, they're the
  fewest that would do, and then the earliest.
- `list` only says that there's no phrase if there really is none.
- Each page is worked out to start where the one before it stopped, and the last to stop at the count.

The revisions, where a change puts one approved word in the place of one word. Adding or dropping a
word is never tried, even if that would mend the draft:
- No revision has fewer changes than those that `revise` offers, and it only says that there's none if
  there really is none.
- Every revision that ties for the fewest is counted and numbered once. Each has the number of changes
  that's announced, and its listed changes are just the words that differ from the draft.
- A locked word stays in its place. No word with its letter values in their order, zeros aside, is
  subtracted.
- "No change is needed" is only said of a draft that totals the year with no adjustment, and fits a
  pattern at your length or one in your range.

Apart from that rule on subtracting, two words are only the same if they're spelled the same. A vowel
mark, a capital or a look-alike letter, such as ک for ك, makes another word. It's counted separately,
and a lock on one spelling doesn't keep the other in its place.

**Checked again as it runs.** Before a phrase is offered, or a draft is called correct, separate code
checks its year, adjustments, pattern and syllables, and a revision's locked words and number of
changes. It's proved that these checks pass just the phrases that meet those rules, and never refuse
one that the search found. They don't check again that the adjustments are the best.

**Where the proofs stop.** They begin after the text has been read, and end with the counts and
phrases that are handed over for printing. They don't show that a run finishes: it could take too
long, reach the memory limit, or stop at one of the program's own guards, such as on an index.

**Only tested:**
- Reading the workbook, the draft and the options. That includes accepting a valid workbook, refusing
  a draft whose arguments are apart, splitting a draft or a lock into words, and the messages that name
  missing letters and other mistakes.
- How phrases and revisions are printed, which of them a page prints, their order, and the `Adjusted:`
  figure. These are compared with a model that fills in every pattern, at single lengths and over
  ranges. It uses random workbooks of up to 30 word lines or 8 slots and up to 7 adjustments, with
  letter values from 0 to the largest allowed.
- What `revise` prints about the draft itself, such as how far over or short it is, and whether it
  fits a pattern. That's tested on a few examples, and isn't compared with the model.
- That the warnings are printed, with their words, line numbers and order, and that none is needless.
- The exit codes, including 3 for a closed output or a full disk.
- The memory limit. test/memory.py, which needs Linux, measures each command on nine sorts of workbook
  that are too large, and checks that limits close to what a search needs never change its answer.
- That a draft that's one word off is revised quickly, however much the patterns overlap.
- The cost of `--adjust 2` with 20 lines. test/adjusted.py holds it to three times a plain search, and
  works out its own counts for 5,000 words.
- That lengths beyond the patterns' reach cost nothing. test/large.sh counts `1-1000000` for 5,000
  words within 300 MB, and test/range_costs.py times each command on thousands of patterns.
- That a range of patterns that keep to a metre costs about what its lengths do. test/range_costs.py
  holds `list` and `revise` to twice that, plus half a second, on six workbooks.
- The built program at a real size. One count for 5,000 words is compared with a figure that was
  worked out separately. test/readings.py, which needs Python 3.9, works out its own counts and
  fewest changes for 3,000 spellings, many with two readings, both with and without `--dotted`, at
  one length and over two ranges.

`stet prove --list-claims` lists the claims. The terms and lemmas behind the search's are in
src/proofs/.
