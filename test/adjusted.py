#!/usr/bin/env python3
"""Runs each command with --adjust 2 and 20 lines, on a large workbook and on a small one.

The right counts are worked out here, by multiplying polynomials. The cost is compared with that of
a plain search for the largest total that the adjustments need.
"""
import itertools
import random
import re

from helpers import ALPHABET, abjad_values, run, run_timed, write_book

VALUES = abjad_values(ALPHABET)
SIGNS = {"add": 1, "subtract": -1}

# A polynomial is one integer, with this many bits for the count of each total.
BITS = 128

rng = random.Random(1)


def total(text):
    return sum(VALUES[letter] for letter in text if letter != " ")


def shift(lines):
    return sum(SIGNS[verb] * total(word) for verb, word in lines)


def draw_words(count, letters):
    words = {}
    while len(words) < count:
        words["".join(rng.choices(letters, k=rng.randint(2, 5)))] = None
    return list(words)


def entries(output):
    for entry in re.split(r"\n\n(?=\d+\. )", output)[1:]:
        wording = entry.split("\n")[0].split(" ", 1)[1]
        yield wording, tuple(re.findall(r"Adjustment: (\w+) (\w+)", entry))


def check(word_count, slots, year, per_page):
    words = draw_words(word_count, ALPHABET)
    lines = [(rng.choice(list(SIGNS)), word) for word in draw_words(20, ALPHABET[:20])]
    write_book(VALUES, (f"{word} 1 x" for word in words), ["<x> " * slots], map(" ".join, lines))

    best = {}
    for size in range(3):
        for chosen in itertools.combinations(lines, size):
            best.setdefault(year - shift(chosen), chosen)

    one_word, phrases = sum(1 << BITS * total(word) for word in words), 1
    for _ in range(slots):
        phrases = phrases * one_word & (1 << BITS * (max(best) + 1)) - 1
    counts = {own: phrases >> BITS * own & (1 << BITS) - 1 for own in best}
    count = sum(counts.values())

    adjusted = ["book", "-y", year, "-s", slots, "--adjust", 2]
    heading = f"Exact: {counts[year]}. Adjusted: {count - counts[year]}.\n"
    output = run("count", *adjusted)
    assert output.startswith(f"Found {count} phrases ") and output.endswith(heading), output

    # The phrases with one total begin just where those with better adjustments end.
    reached = [own for own in best if counts[own]]
    ends = list(itertools.accumulate(counts[own] for own in reached))
    for at in (0, 1, 25, len(reached) - 2):
        for number, own in ((ends[at], reached[at]), (ends[at] + 1, reached[at + 1])):
            [(wording, shown)] = entries(run("list", *adjusted, "-n", 1, "-p", number))
            assert total(wording) == own and shown == best[own], (number, wording, shown)

    # The first word of the draft isn't approved, so it has to change.
    rest = wording.split(" ", 1)[1]
    revised = [f"{word} {rest}" for own in best for word in words if total(word + rest) == own]
    output = run("revise", *adjusted, f"aaaaaa {rest}", "-n", word_count)
    assert list(entries(output)) == [(revision, best[total(revision)]) for revision in revised]

    # The last pages are the slowest to find. The least of three runs leaves out most of the noise.
    plain = ["book", "-y", max(best), "-s", slots]
    for plain_command, adjusted_command in [
        (["count", *plain], ["count", *adjusted]),
        (
            ["list", *plain, "-n", per_page, "-p", counts[max(best)] // per_page],
            ["list", *adjusted, "-n", per_page, "-p", count // per_page],
        ),
    ]:
        usual, cost = (min(run_timed(*each)[1] for _ in range(3)) for each in (plain_command, adjusted_command))
        print(f"{word_count} words, {plain_command[0]}: {usual:.3f} s plain, {cost:.3f} s adjusted")
        assert cost <= 3 * usual + 0.02, (adjusted_command, cost, usual)


check(word_count=5000, slots=7, year=2027, per_page=100)
check(word_count=30, slots=6, year=4000, per_page=5000)
