#!/usr/bin/env python3
"""Compares what a range costs with what its lengths cost."""
import random
import re

from helpers import ALPHABET, abjad_values, offered, pattern_of, run, run_timed, write_book

VALUES = abjad_values(ALPHABET)


def found(output):
    return int(re.search(r"^Found (\d+) ", output, re.MULTILINE)[1])


def remel(word_count):
    """The patterns are the 10,671 ways to split a line of 15 long and short syllables into words."""

    def splits(line):
        sizes = range(1, min(4, len(line)) + 1)
        return [[line[:size]] + rest for size in sizes for rest in splits(line[size:])] if line else [[]]

    rng = random.Random(1)
    patterns = splits("LSLLLSLLLSLLLSL")
    shapes = sorted({shape for pattern in patterns for shape in pattern})
    spellings = dict.fromkeys("".join(rng.choices(ALPHABET[:22], k=5)) for _ in range(word_count))
    words = [f"{word} {len(shape := rng.choice(shapes))} {shape}" for word in spellings]
    write_book(VALUES, ["ab 4 LSLL", "cd 3 LSL", *words], map(pattern_of, patterns))


def metrical(seed, lengths, patterns_each, slots=7, doubled=0.1):
    """Has about 2,000 words, some with two readings. A kind such as n2 has words of one length."""
    rng = random.Random(seed)
    words, patterns = [], []
    for word in dict.fromkeys("".join(rng.choices(ALPHABET, k=4)) for _ in range(2000)):
        for size in rng.sample([1, 2, 3], 1 + (rng.random() < doubled)):
            kinds = (f"{kind}{size}" for kind in rng.sample("nvqp", 1 + (rng.random() < 0.25)))
            words.append(f"{word} {size} {' '.join(kinds)}")
    for length in list(lengths) * patterns_each:
        while sum(feet := rng.choices([1, 2, 3], k=slots)) != length:
            pass
        patterns.append(" ".join(f"<{rng.choice('nvqp')}{size}>" for size in feet))
    return words, patterns


def assert_costs_as_one_length(command, length, ranges):
    """Every phrase has this length. Returns how many were found."""
    expected, usual = run_timed(*command, "-s", length)
    for syllables in ranges:
        output, taken = run_timed(*command, "-s", syllables)
        assert (found(output), offered(output)) == (found(expected), offered(expected)), output
        assert taken < 2 * usual + 0.5, f"{command} took {taken:.2f} s for {syllables}, and {usual:.2f} s for {length}"
    return found(expected)


def assert_costs_as_its_lengths(lengths, year):
    """Also checks the range's pages against each length's own, where the shortest ones end."""
    singles = [run_timed("count", "book", "-y", year, "-s", length) for length in lengths]
    counts, together = [found(output) for output, _ in singles], sum(taken for _, taken in singles)

    def page(syllables, number):
        output, taken = run_timed("list", "book", "-y", year, "-s", syllables, "--page", number)
        assert taken < 2 * together + 0.5, f"{syllables} took {taken:.2f} s, and its lengths {together:.2f} s"
        return found(output), offered(output), re.findall(r"Syllables: (\d+)", output)

    number = counts[0] // 10 + 1
    count, phrases, shown = page(f"{lengths[0]}-{lengths[-1]}", number)
    shortest = page(lengths[0], number)[1] if counts[0] % 10 else []
    assert max(counts) < count <= sum(counts), (count, counts)
    assert len(set(phrases)) == 10 and phrases[: len(shortest)] == shortest, (phrases, shortest)
    assert shown == [str(lengths[0])] * len(shortest) + [str(lengths[1])] * (10 - len(shortest)), shown


def check_unreached_lengths_cost_nothing_in_remel():
    remel(20_000)
    command = ["revise", "book", "ab ab ab cd", "-y", 700]
    assert assert_costs_as_one_length(command, 15, ["15-16", "1-1000000"]) == 20731


def check_unreached_lengths_cost_nothing_for_any_slots():
    """That holds of each command and of either end of a range."""
    rng = random.Random(2)
    spellings = list(dict.fromkeys("".join(rng.choices(ALPHABET[:9], k=6)) for _ in range(10_000)))
    beyond = ["5-6", "6-7", "1-1000000", f"6-{10**30}"]
    for kind_count, named_count in [(3, 0), (5000, 0), (3, 9000)]:
        words = (f"{word} 1 k{at % kind_count}" for at, word in enumerate(spellings))
        slots = [f"<k{kind}>" for kind in range(kind_count)] + spellings[:named_count]
        patterns = [" ".join(rng.choices(slots, k=6)) for _ in range(5000)]
        write_book(VALUES, ["a 3 half", "b 3 half", *words], ["<half> <half>", *patterns])
        assert assert_costs_as_one_length(["revise", "book", "a a", "-y", 3], 6, beyond) == 2
        if len(slots) == 3:  # With more, one length is too slow to show a difference.
            for command in ("count", "list"):
                assert assert_costs_as_one_length([command, "book", "-y", 150], 6, beyond) > 0


def check_count_and_last_page_of_a_metrical_range():
    write_book(VALUES, *metrical(1, range(11, 17), 30))
    count = 257623634926047
    for syllables in ("11-16", "1-1000000"):
        assert found(run("count", "book", "-y", 2027, "-s", syllables)) == count
    last_page = run("list", "book", "-y", 2027, "-s", "11-16", "--page", count // 10 + 1)
    assert len(set(offered(last_page))) == count % 10


def check_metrical_ranges_cost_as_their_lengths():
    """Tries several numbers of patterns, slots and double readings."""
    for seed, (lengths, patterns_each, slots, doubled) in enumerate(
        [
            (range(11, 17), 10, 7, 0.1),
            (range(13, 16), 40, 7, 0.05),
            (range(9, 15), 25, 6, 0),
            (range(14, 19), 20, 8, 0.15),
        ]
    ):
        write_book(VALUES, *metrical(seed, lengths, patterns_each, slots, doubled))
        assert_costs_as_its_lengths(lengths, 1448 + 200 * seed)


def check_range_with_loose_slots_costs_as_its_lengths():
    """A few slots take words of two lengths, and the range leaves out the shortest phrases."""
    words, patterns = metrical(9, range(11, 17), 20)
    write_book(VALUES, [*words, "abc 1 n2", "cab 1", "cab 2"], [*patterns, "<n2> <v2> cab <q2> <p2> <n2> <v3>"])
    assert_costs_as_its_lengths(range(12, 17), 2027)


def check_revising_a_range_costs_as_its_lengths():
    """That holds whether few of the draft's words have to change or all of them."""
    write_book(VALUES, *metrical(1, range(11, 17), 20))
    right = offered(run("list", "book", "-y", 2027, "-s", 13, "--page", 10**12))[0].split()
    for spoiled in (1, 4, 7):
        command = ["revise", "book", *["aaaaa"] * spoiled, *right[spoiled:], "-y", 2027]
        output, taken = run_timed(*command, "-s", "11-16")
        singles = [run_timed(*command, "-s", length) for length in range(11, 17)]
        ties = [found(each) for each, _ in singles if f" with {spoiled} change" in each]
        assert f" with {spoiled} change" in output and max(ties) <= found(output) <= sum(ties), (output, ties)
        together = sum(seconds for _, seconds in singles)
        assert taken < 2 * together + 0.5, f"{spoiled} changes took {taken:.2f} s, and the lengths {together:.2f} s"


check_unreached_lengths_cost_nothing_in_remel()
check_unreached_lengths_cost_nothing_for_any_slots()
check_count_and_last_page_of_a_metrical_range()
check_metrical_ranges_cost_as_their_lengths()
check_range_with_loose_slots_costs_as_its_lengths()
check_revising_a_range_costs_as_its_lengths()
