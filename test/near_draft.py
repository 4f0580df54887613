#!/usr/bin/env python3
"""Revises a draft that's one word off, in a workbook whose phrases are far too tangled to count.

It has 2,000 spellings, a tenth of them with two readings, in 20 patterns of seven slots. The right
answer is found here by trying every word in every place.
"""
from helpers import ALPHABET, abjad_values, below, offered, pattern_of, run, write_book

VALUES = abjad_values(ALPHABET[:19])


def draw_reading():
    return 1 + below(3), sorted({f"k{below(6)}" for _ in range(1 + (below(10) < 3))})


readings = {}
while len(readings) < 2000:
    spelling = "".join(list(VALUES)[below(len(VALUES))] for _ in range(2 + below(4)))
    readings[spelling] = [draw_reading() for _ in range(1 + (below(10) == 0))]
patterns = [[f"k{below(6)}" for _ in range(7)] for _ in range(20)]

lines = (f"{word} {size} {' '.join(kinds)}" for word in readings for size, kinds in readings[word])
write_book(VALUES, lines, map(pattern_of, patterns))


def total(words):
    return sum(VALUES[letter] for letter in "".join(words))


def lengths(words, pattern):
    found = {0}
    for word, kind in zip(words, pattern):
        found = {so_far + size for so_far in found for size, kinds in readings[word] if kind in kinds}
    return found


right = [next(word for word in readings if lengths([word], [kind])) for kind in patterns[0]]
year, syllables = total(right), min(lengths(right, patterns[0]))
draft = right[:3] + [next(word for word in readings if total([word]) != total([right[3]]))] + right[4:]
tried = (draft[:at] + [word] + draft[at + 1 :] for at in range(len(draft)) for word in readings)
expected = [
    " ".join(words)
    for words in tried
    if total(words) == year and any(syllables in lengths(words, pattern) for pattern in patterns)
]

output = run("revise", "book", *draft, "-y", year, "-s", syllables, "-n", 999, timeout=10)
assert " with 1 change " in output, output
assert sorted(offered(output)) == sorted(expected), output
