#!/usr/bin/env python3
"""Runs each command on 3,000 spellings, many with two readings, counting all or dotted letters,
at one length and over ranges.

The right answers are worked out here, by a method that shares nothing with the program's. Words
that have the same readings form a class. Every row of classes is tried against every pattern and
every choice of readings, and a row's wordings are then counted by multiplying polynomials.
"""
import collections
import functools
import itertools
import re

from helpers import abjad_values, below, offered, pattern_of, run, write_book

ABJAD = "ابجدهوزحطیكلمنسعفصقرشتثخذضظغ"
VALUES = abjad_values(ABJAD)
DOTTED = set("بجزینفقشتثخذضظغ")

# Each class is a list of readings, which are syllables and kinds.
CLASSES = [
    [(1, "n")],
    [(2, "nv")],
    [(3, "q")],
    [(1, "n"), (2, "n")],
    [(2, "n"), (3, "v")],
    [(1, "vq"), (2, "q")],
    [(2, "q"), (2, "n")],
]
PATTERNS = ["nvqn", "qnvn", "nnvqn", "qnvqn", "nnnvq", "qnvqnn", "nnvqnv", "qnqnvn"]
YEAR = 1448

class_of = {}
while len(class_of) < 3000:
    spelling = "".join(ABJAD[below(len(ABJAD))] for _ in range(2 + below(4)))
    class_of.setdefault(spelling, below(len(CLASSES)))

lines = (
    f"{word} {syllables} {' '.join(kinds)}"
    for reading in (0, 1)  # A word's second reading is far from its first.
    for word, word_class in class_of.items()
    for syllables, kinds in CLASSES[word_class][reading : reading + 1]
)
write_book(VALUES, lines, map(pattern_of, PATTERNS), dotted=DOTTED)


def fitting_rows(first, last):
    """Returns each row of classes that has a length in the range, with the shortest of them."""
    rows = {}
    for pattern in PATTERNS:
        options = [
            [(at, size) for at, readings in enumerate(CLASSES) for size, kinds in readings if kind in kinds]
            for kind in pattern
        ]
        for chosen in itertools.product(*options):
            row, length = tuple(at for at, _ in chosen), sum(size for _, size in chosen)
            if first <= length <= last:
                rows[row] = min(length, rows.get(row, length))
    return rows


# A polynomial is one integer, with this many bits for the count of each total up to the year.
BITS = 96
MASK = (1 << BITS * (YEAR + 1)) - 1


def coefficient(polynomial, total):
    return polynomial >> BITS * total & (1 << BITS) - 1


def check(is_dotted, first, last):
    rows = fitting_rows(first, last)
    syllables = first if first == last else f"{first}-{last}"

    def length(words):
        return rows[tuple(class_of[word] for word in words)]

    def total(word):
        return sum(VALUES[letter] for letter in word if letter in DOTTED or not is_dotted)

    def term(word):
        return 1 << BITS * total(word) & MASK

    def search(*arguments):
        return run(*arguments, "--year", YEAR, "--syllables", syllables, *["--dotted"] * is_dotted)

    def checked_phrases(output):
        phrases = [line.split() for line in offered(output)]
        for words in phrases:
            assert sum(map(total, words)) == YEAR, words
            assert tuple(class_of[word] for word in words) in rows, words
        shown = [int(number) for number in re.findall(r"^\d+\. .*\n  Syllables: (\d+)$", output, re.MULTILINE)]
        assert shown == ([] if first == last else [length(words) for words in phrases])
        return phrases

    by_class = [sum(term(word) for word in class_of if class_of[word] == at) for at in range(len(CLASSES))]

    @functools.cache
    def product(row):
        return product(row[:-1]) * by_class[row[-1]] & MASK if row else 1

    # The order of a row's classes makes no difference to its count.
    unordered = collections.Counter(tuple(sorted(row)) for row in rows)
    count = sum(times * coefficient(product(row), YEAR) for row, times in unordered.items())
    assert count > 1 << 32
    assert search("count", "book").startswith(f"Found {count} phrases "), count

    # Phrases rise strictly across the end of a page, so none is there twice.
    position = {word: at for at, word in enumerate(class_of)}
    middle = count // 1000
    phrases = [
        words
        for page in (1, middle, middle + 1, -(-count // 500))
        for words in checked_phrases(search("list", "book", "--per-page", 500, "--page", page))
    ]
    keys = [(length(words), len(words), [position[word] for word in words]) for words in phrases]
    assert len(keys) == 1500 + (count - 1) % 500 + 1
    assert all(earlier < later for earlier, later in zip(keys, keys[1:]))

    # Each length begins just where the shorter ones end.
    by_length = collections.Counter()
    for (size, row), times in collections.Counter((size, tuple(sorted(row))) for row, size in rows.items()).items():
        by_length[size] += times * coefficient(product(row), YEAR)
    lengths = sorted(+by_length)
    ends = itertools.accumulate(by_length[size] for size in lengths)
    for end, shorter, longer in zip(ends, lengths, lengths[1:]):
        for number, expected in ((end, shorter), (end + 1, longer)):
            [words] = checked_phrases(search("list", "book", "--per-page", 1, "--page", number))
            assert length(words) == expected, (number, words)

    def count_revisions(draft, changed):
        kept = [at for at in range(len(draft)) if at not in changed]
        left = YEAR - sum(total(draft[at]) for at in kept)
        replacements = collections.Counter(
            tuple(row[at] for at in changed)
            for row in rows
            if len(row) == len(draft) and all(row[at] == class_of[draft[at]] for at in kept)
        )
        found = 0
        for classes in replacements if left >= 0 else []:
            polynomial = 1
            for at, word_class in zip(changed, classes):
                same = term(draft[at]) if class_of[draft[at]] == word_class else 0
                polynomial = polynomial * (by_class[word_class] - same) & MASK
            found += coefficient(polynomial, left)
        return found

    # A word that's over the year by itself has to change, so these drafts need that many changes.
    too_large = [word for word in class_of if total(word) > YEAR]
    for spoiled in (1, 2):
        draft = too_large[:spoiled] + phrases[700][spoiled:]
        unlocked = [at for at, word in enumerate(draft) if word != draft[-1]]
        for fewest in range(len(unlocked) + 1):
            ties = sum(count_revisions(draft, changed) for changed in itertools.combinations(unlocked, fewest))
            if ties:
                break
        output = search("revise", "book", *draft, "--lock", draft[-1], "--per-page", 200)
        assert fewest >= spoiled
        assert re.search(f"^Found {ties} revisions? with {fewest} change", output, re.MULTILINE), (ties, fewest)
        revisions = checked_phrases(output)
        assert len(set(map(tuple, revisions))) == min(ties, 200)
        for words in revisions:
            assert words[-1] == draft[-1] and sum(a != b for a, b in zip(words, draft)) == fewest, words


check(is_dotted=False, first=11, last=11)
check(is_dotted=True, first=11, last=11)
check(is_dotted=True, first=10, last=12)
check(is_dotted=False, first=1, last=1_000_000)
