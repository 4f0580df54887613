# chronogram

Counts and lists phrases whose letter values add up to a year, from your own letter table, words and
patterns. For a nearly correct draft, it offers the fewest word changes.

Build it with `stet release -o out/chronogram`, and try it on the Ottoman Turkish example:

    out/chronogram count examples/fountain.txt --year 1448 --syllables 9
    out/chronogram list examples/fountain.txt --year 1442 --syllables 9 --per-page 2 --page 2
    out/chronogram list examples/fountain.txt --year 1446 --syllables 8 --dotted
    out/chronogram revise examples/fountain.txt "احمد آقتدی شیرین صو" --lock احمد --year 1141 --syllables 8

The last of these shows the draft's own arithmetic, which is 93 over, and then:

    Found 1 revision with 1 change for 1141 in 8 syllables, counting all letters.
    Page 1 of 1.

    1. احمد آقتدی شیرین آب
      Word 4: replace صو with آب
      احمد   ا 1 + ح 8 + م 40 + د 4 = 53
      آقتدی  آ 1 + ق 100 + ت 400 + د 4 + ی 10 = 515
      شیرین  ش 300 + ی 10 + ر 200 + ی 10 + ن 50 = 570
      آب     آ 1 + ب 2 = 3
      total  53 + 515 + 570 + 3 = 1141

With `--dotted`, only dotted letters count, and the others are shown as 0. `--lock` can be repeated.
`list` and `revise` show ten phrases a page, unless you give `--per-page`.

The exit code is 1 if `list` or `revise` has nothing to offer, 2 for a mistake in the workbook, the
draft or the options, and 3 if the output couldn't be written.

## The workbook

It's one UTF-8 text file with three sections, in any script. A `#` starts a comment.

    [letters]
    a 1
    b 2 dotted
    c 3

    [words]
    ab 1 noun
    ba 1 noun verb
    cab 2 noun
    c 1

    [patterns]
    <noun> <verb>
    <noun> c <noun>

- **A letter** has its value, and `dotted` if it has dots. Every character of every word has to be
  here, so give 0 to vowel marks and anything else that adds nothing. Write one that can't be seen by
  its code, as in `U+200C 0`.
- **A word** has its syllable count, and then its kinds, which you name as you like. If a spelling can
  be read in two ways, as ملك is melek or mülk, give it a line for each.
- **A pattern** is a row of slots. `<noun>` takes any word of that kind, and an approved word stands
  for itself.

Phrases are counted without being listed, so any page is as quick as the first. On four cores, 2,000
words in 20 patterns take 0.2 seconds. Time and memory grow steeply when many patterns of the same
size overlap: 5,000 words in 50 patterns, with 30% of the words in two kinds, take 10 seconds and
1.6 GB.

## How sure it is

**Proved:**
- Adding up a word gives each of its letters the table's value, or 0 for an undotted letter when only
  dotted ones count, and the total is their sum. It fails exactly when a letter is missing.
- Each page starts at the rank where the one before it stopped, and the last stops at the count.

**Checked on every phrase before it's offered,** by checks that are proved to pass no wrong one. A
phrase that failed would stop the program.
- It totals the year exactly, by your table.
- It's made of approved words that fit one of your patterns with the required syllables.
- A revision keeps every locked word in its place, and its listed changes are just the words that
  differ from the draft.

**Only tested:**
- The count is exact, no phrase is left out, each wording comes once, and no revision has fewer
  changes. These are compared with a model that fills in every pattern, on random small workbooks. One
  count for 5,000 words is compared with a figure that was worked out separately.
- Reading the workbook, the draft and the options, reporting missing letters, and the printed text.
