# Reviews

## 2027-01-09, at 34bf2ab
One bug, in the cost of a range. I found no wrong count, phrase or revision, and no panic.

### Bug: a range can need over ten times the time and memory of all its lengths together
Save this as make.py, and run `python3 make.py > book`. It writes about 2,000 words, a tenth of them
with two readings, and 30 patterns of seven slots for each length from 11 to 16. A kind has its
syllables in its name, as in `n2`, which is how an apprentice would make a pattern keep to a metre.

    import random
    r = random.Random(1); a = "abcdefghijklmnopqrstuvwxyz"
    print("[letters]", *(f"{c} {(i % 9 + 1) * 10 ** (i // 9)}" for i, c in enumerate(a)), "[words]", sep="\n")
    for w in dict.fromkeys("".join(r.choices(a, k=4)) for _ in range(2000)):
        for n in r.sample([1, 2, 3], 1 + (r.random() < .1)):
            print(w, n, *(k + str(n) for k in r.sample("nvqp", 1 + (r.random() < .25))))
    print("[patterns]")
    for length in list(range(11, 17)) * 30:
        while sum(feet := r.choices([1, 2, 3], k=7)) != length: pass
        print(*(f"<{r.choice('nvqp')}{n}>" for n in feet))

**Input:** `chronogram count book --year 2027 --syllables 1-1000000`.

**The right answer:** a count, in a few seconds and within the default memory. Each length that has a
phrase is counted in half a second. README.md says that a range can take "as much time and memory as
all of its lengths together", and that one which begins at or below the shortest phrase, as this does,
"shares its work between the lengths". The ticket calls `1-1000000` a fair way to ask for any length.

**What it did:** it ran for 21 seconds and stopped with exit code 4, "the search needs more than 2048 MB
of memory". So did `list`. On a release build and four cores, `count` took:

| `--syllables` | Time | Peak memory | Result |
|-|-|-|-|
| each of 11 to 16 alone | 0.4 to 0.5 s | 86 to 118 MB | a count |
| those six, added up | 2.6 s | 588 MB | |
| `11-12` | 2.8 s | 405 MB | a count |
| `11-16` or `1-1000000` | 21 s | past the limit | exit code 4 |
| `1-1000000`, with `--memory 12000` | 37 s | 6,452 MB | 257623634926047 phrases |

With 10 in place of the 30, each length takes 13 MB, and the range takes 367 MB. With 40, on a
`stet build`, each length takes about a second and 200 MB. The range had no answer when I stopped it,
at 100 seconds and 11 GB.

### For the owner to decide
These follow NOTES.md or look deliberate, so I don't count them as bugs. Each starts from the fountain
example.

1. **Should a locked name be safe from subtraction if it's written with a vowel mark?** Add the letter
   `U+064E 0` and the adjustment `subtract اَحمد`. Then `revise` of "احمد آقتدی شیرین نور" with
   `--lock احمد --year 1341 --syllables 8 --adjust 1` offers `Adjustment: subtract اَحمد`, with no
   warning. That's the patron's name. Without the mark, the line is passed over.
2. **Should two words that look the same get a warning?** Add the letter `ک 20`, and the word
   `کوثر 2 gift`, which is كوثر typed on a Persian keyboard. The count for 1442 in 9 syllables goes
   from 3 to 5, with no new wording that a reader could tell apart.
3. **Should a repeated `--syllables` be a mistake?** `--syllables 8 --syllables 9` looks like a way to
   ask for both, as `--lock` can be repeated. It searches just 9, so 1448 gets 2 phrases and not 5.
   The heading does say "in 9 syllables".

### What I tried
- 18,000 runs of the three commands on 3,000 small random workbooks, against a brute-force model of my
  own. They mixed ranges, double readings, words of no syllables, `--dotted`, `--adjust`, locks,
  unapproved words, pages, three scripts, line ends and the order of sections. All of the counts,
  orders, lengths, adjustments and arithmetic agreed.
- Some 30 odd values of `--syllables`, up to 5,001 digits, and the largest year and page size.
- A byte order mark, UTF-16, a workbook that's doubled, cut short, empty or endless, and the program's
  own output as a workbook. Words with hyphens, apostrophes, marks and unseen characters. Drafts with
  line ends, escapes and bytes that aren't UTF-8.
- A full or closed output, a pipe at either end that stalls for over a minute, and signals mid-search.
- Ranges on up to 20,000 words and 1,000 patterns, couplets of 14 words, drafts that can't be mended,
  and a page of 100,000 phrases. With `--memory` from 100 to 2048, no run went a tenth over its limit.

## 2027-01-09, second review, at 313221d
One small bug, again in the cost of a range. I found no wrong count, phrase, revision or warning, and
no panic. The first review's bug is still open, since no code has changed.

### Bug: adding a length that no pattern reaches can make `revise` hundreds of times slower
Save this as make.py, and run `python3 make.py 20000 > book`. Each word has one reading and one kind,
which is its shape in long and short syllables. The 10,671 patterns are the ways to split one line of
remel into words, so every phrase has 15 syllables. Unlike in the first review's bug, there are no
double readings, and the memory doesn't grow.

    import random, sys
    r = random.Random(1); a = "abcdefghijklmnopqrstuv"
    def splits(m):
        return [[m[:k]] + t for k in range(1, min(4, len(m)) + 1) for t in splits(m[k:])] if m else [[]]
    patterns = splits("LSLLLSLLLSLLLSL"); shapes = sorted({s for p in patterns for s in p})
    print("[letters]", *(f"{c} {(i % 9 + 1) * 10 ** (i // 9)}" for i, c in enumerate(a)), "[words]", sep="\n")
    print("ab 4 LSLL", "cd 3 LSL", sep="\n")
    for w in dict.fromkeys("".join(r.choices(a, k=5)) for _ in range(int(sys.argv[1]))):
        print(w, len(s := r.choice(shapes)), s)
    print("[patterns]", *(" ".join(f"<{s}>" for s in p) for p in patterns), sep="\n")

**Input:** `chronogram revise book "ab ab ab cd" --year 700 --syllables 15-16`.

**The right answer:** the revisions, about as soon as with `--syllables 15`. No pattern reaches 16, and
both the ticket and README.md say that "lengths beyond the patterns' reach cost nothing". README.md also
says that a range takes up to the time of its lengths together, and that one word is mended "at once".

**What it did:** it found the same number of revisions, after a long wait. On a release build:

| Words | Changes | `15` | `16` | `15-16` | `1-1000000` |
|-|-|-|-|-|-|
| 2,000 | 2 | 0.03 s | 0.03 s | 0.8 s | 0.8 s |
| 5,000 | 2 | 0.03 s | 0.03 s | 2.4 s | 2.5 s |
| 20,000 | 2 | 0.05 s | 0.05 s | 12 s | 13 s |
| 50,000 | 1 | 0.08 s | 0.10 s | 33 s | 33 s |

`count` loses as many seconds: for 1448 and 20,000 words, `15` takes 6 s and `15-16` takes 19 s. I only
saw this with thousands of patterns, which a user would write by a script.

### For the owner to decide
These follow NOTES.md or could be wanted, so I don't count them as bugs. The first three start from the
fountain example.

1. **Should a second word after `--lock` be refused, if the draft was given in quotes?** With
   `revise FILE "احمد آقتدی شیرین صو" --lock احمد شیرین --year 1437 --syllables 9`, شیرین isn't locked, but
   becomes a fifth word of the draft. The one revision replaces it in both places, and the exit code
   is 0. Only the draft, as it's printed back, shows the slip.
2. **Should a change that can't be seen be explained?** Type a non-joiner, U+200C, after the last word of
   "احمد آقتدی شیرین آب", and revise it for 1141 in 8 syllables. This right draft is told that آب isn't
   approved, and to "replace آب with آب". The only clue is `U+200C 0` in its arithmetic.
3. **Should `--dotted` warn if no letter of the table is marked `dotted`?** With the marks left off,
   every word is 0, and 1446 in 8 syllables goes from 1 phrase to "Found 0 phrases", with no warning.
   `--adjust` with no adjustments is a mistake.
4. **Is a call stack acceptable before the memory message, on a machine with one core?** Under
   `taskset -c 0`, the first case in examples.jsonl, with its huge letter values, prints 21 lines of
   technical report first. README.md only expects that of a jump "in one step", and here the step is
   4 KB. The exit code and the limit are right. I didn't see it on two cores, or with ordinary values.

### What I tried
- The draft's own remarks, which the project's model leaves out, and the warnings with their line
  numbers: 12,000 runs of `revise` on 3,000 random workbooks, against a model of my own. They mixed
  eight alphabets, four sets of digits, decomposed letters, direction marks, odd spaces, repeated
  headings and kinds named like keywords. All agreed, as did the revisions and exit codes.
- 144,670 characters as letters and words, and 60,000 words with stacked marks against Python's NFC.
- A 40-word poem with a count of 92 digits, and 36 of its pages up to the last, worked out separately.
- Options that are repeated, joined, misplaced or given odd numbers, and several ways to mistype a lock.
- One, two and four CPUs, `STET_CORES` of 16 and 64, and memory limits on both sides of a search's need.
  No count changed, and no run with a limit of 100 or more came near one and a half times it.
- A closed, full or broken standard error, a terminal, a non-blocking pipe, a suspended process, low
  limits on file size, open files and stack, and a workbook behind a link or with an odd name.
- Drafts of 7 to 28 words that need from 1 to 18 changes, or can't be mended. The last took up to 21 s,
  and up to 46 times as long as `count`, which README.md allows. Also 10,000 adjustments with a range.
- Single lengths on three large workbooks, against the program from before ranges: the same page, time
  and memory.
