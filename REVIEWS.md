# Reviews

## 2027-01-09, at 34bf2ab
One bug, in the cost of a range. I found no wrong count, phrase or revision, and no panic.

### Bug: a range can need over ten times the time and memory of all its lengths together
Save this as make.py, and run `python3 make.py > book`. It writes about 2,000 words, a tenth of them
with two readings, and 30 patterns of seven slots for each length from 11 to 16. A kind has its
syllables in its name, as in `n2`, which is how an apprentice would make a pattern keep to a metre.

    import random
    r = random.Random(1); a = "abcdefghijklmnopqrstuvwxyz"
    print("[letters]", *(f"{c} {(i % 9 + 1) * 10 ** (i // 9)}" for i, c in enumerate(a)), "[words]", sep="\n")
    for w in dict.fromkeys("".join(r.choices(a, k=4)) for _ in range(2000)):
        for n in r.sample([1, 2, 3], 1 + (r.random() < .1)):
            print(w, n, *(k + str(n) for k in r.sample("nvqp", 1 + (r.random() < .25))))
    print("[patterns]")
    for length in list(range(11, 17)) * 30:
        while sum(feet := r.choices([1, 2, 3], k=7)) != length: pass
        print(*(f"<{r.choice('nvqp')}{n}>" for n in feet))

**Input:** `chronogram count book --year 2027 --syllables 1-1000000`.

**The right answer:** a count, in a few seconds and within the default memory. Each length that has a
phrase is counted in half a second. README.md says that a range can take "as much time and memory as
all of its lengths together", and that one which begins at or below the shortest phrase, as this does,
"shares its work between the lengths". The ticket calls `1-1000000` a fair way to ask for any length.

**What it did:** it ran for 21 seconds and stopped with exit code 4, "the search needs more than 2048 MB
of memory". So did `list`. On a release build and four cores, `count` took:

| `--syllables` | Time | Peak memory | Result |
|-|-|-|-|
| each of 11 to 16 alone | 0.4 to 0.5 s | 86 to 118 MB | a count |
| those six, added up | 2.6 s | 588 MB | |
| `11-12` | 2.8 s | 405 MB | a count |
| `11-16` or `1-1000000` | 21 s | past the limit | exit code 4 |
| `1-1000000`, with `--memory 12000` | 37 s | 6,452 MB | 257623634926047 phrases |

With 10 in place of the 30, each length takes 13 MB, and the range takes 367 MB. With 40, on a
`stet build`, each length takes about a second and 200 MB. The range had no answer when I stopped it,
at 100 seconds and 11 GB.

### For the owner to decide
These follow NOTES.md or look deliberate, so I don't count them as bugs. Each starts from the fountain
example.

1. **Should a locked name be safe from subtraction if it's written with a vowel mark?** Add the letter
   `U+064E 0` and the adjustment `subtract اَحمد`. Then `revise` of "احمد آقتدی شیرین نور" with
   `--lock احمد --year 1341 --syllables 8 --adjust 1` offers `Adjustment: subtract اَحمد`, with no
   warning. That's the patron's name. Without the mark, the line is passed over.
2. **Should two words that look the same get a warning?** Add the letter `ک 20`, and the word
   `کوثر 2 gift`, which is كوثر typed on a Persian keyboard. The count for 1442 in 9 syllables goes
   from 3 to 5, with no new wording that a reader could tell apart.
3. **Should a repeated `--syllables` be a mistake?** `--syllables 8 --syllables 9` looks like a way to
   ask for both, as `--lock` can be repeated. It searches just 9, so 1448 gets 2 phrases and not 5.
   The heading does say "in 9 syllables".

### What I tried
- 18,000 runs of the three commands on 3,000 small random workbooks, against a brute-force model of my
  own. They mixed ranges, double readings, words of no syllables, `--dotted`, `--adjust`, locks,
  unapproved words, pages, three scripts, line ends and the order of sections. All of the counts,
  orders, lengths, adjustments and arithmetic agreed.
- Some 30 odd values of `--syllables`, up to 5,001 digits, and the largest year and page size.
- A byte order mark, UTF-16, a workbook that's doubled, cut short, empty or endless, and the program's
  own output as a workbook. Words with hyphens, apostrophes, marks and unseen characters. Drafts with
  line ends, escapes and bytes that aren't UTF-8.
- A full or closed output, a pipe at either end that stalls for over a minute, and signals mid-search.
- Ranges on up to 20,000 words and 1,000 patterns, couplets of 14 words, drafts that can't be mended,
  and a page of 100,000 phrases. With `--memory` from 100 to 2048, no run went a tenth over its limit.
