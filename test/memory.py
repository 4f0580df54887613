#!/usr/bin/env python3
"""Runs searches that are too large, and watches how much memory the built program takes."""
import os
import random
import re
import signal
import subprocess
import time

from helpers import ALPHABET, abjad_values, command_line, write_book

MB = 1_000_000  # The stricter of a megabyte's two meanings.
ABJAD = abjad_values(ALPHABET)

rng = random.Random(1)


def spelling(number):
    return (spelling(number // 26) if number >= 26 else "") + ALPHABET[number % 26]


def tangled(word_count):
    """A tenth of the words have two readings, and 20 patterns of seven slots overlap."""
    words = (
        f"{spelling(number)} {rng.randint(1, 3)} k{rng.randrange(6)} k{rng.randrange(6)}"
        for number in range(word_count)
        for _ in range(1 + (number % 10 == 0))
    )
    write_book(ABJAD, words, (" ".join(f"<k{rng.randrange(6)}>" for _ in range(7)) for _ in range(20)))
    return ["-y", 2027, "-s", 14]


def huge_values(slots):
    """Hardly any two phrases have the same total."""
    values = {letter: rng.randrange(1 << 32) for letter in ALPHABET}
    write_book(values, (f"{letter} 1 x" for letter in ALPHABET), ["<x> " * slots])
    return ["-y", sum(list(values.values())[:slots]), "-s", slots]


def owners_huge_values():
    """The same, with the owner's own table."""
    values = [
        1122050301, 2645373330, 2437446730, 660161641, 1688945316, 2693816829, 2136044446, 2787448230, 2594740733,
        381444313, 2701030205, 156556069, 3696902313, 2115337560, 1213916996, 2465602028, 1106443827, 923534631,
        3180127366, 2119766388, 2423465141, 3692574581, 2460647895, 2145921456, 1805680002, 2844776746,
    ]
    write_book(dict(zip(ALPHABET, values)), (f"{letter} 1 x" for letter in ALPHABET), ["<x> " * 20])
    return ["-y", 38826689252, "-s", 20]


def wide_huge_values():
    """The same, with many lengths of word, so that every core has a large tally at once."""
    values = {letter: rng.randrange(1 << 32) for letter in ALPHABET}
    write_book(values, (f"{spelling(number)} {rng.randint(1, 9)} x" for number in range(400)), ["<x> " * 7])
    return ["-y", 1 << 36, "-s", 35]


def many_words(word_count, patterns):
    words = (f"{spelling(number)} {rng.randint(1, 3)} x y z" for number in range(word_count))
    write_book(ABJAD, words, patterns)
    return ["-y", 2027, "-s", 14]


def many_patterns():
    return many_words(20_000, (" ".join(f"<{rng.choice('xyz')}>" for _ in range(7)) for _ in range(3000)))


def long_pattern():
    write_book(ABJAD, ["a 1 x", "b 2 x", "ab 1 x"], ["<x> " * 300])
    return ["-y", 550, "-s", 400]


def many_adjustments():
    """Millions of pairs of lines each close a different gap."""
    values = {letter: rng.randrange(1 << 32) for letter in ALPHABET}
    lines = (f"subtract {''.join(rng.choices(ALPHABET, k=12))}" for _ in range(5000))
    write_book(values, [f"{ALPHABET * 2} 1 x"], ["<x> <x>"], lines)
    return ["-y", 2027, "-s", 2, "--adjust", 2]


def many_lengths():
    """Hardly any two phrases have the same length, and the range has them all."""
    write_book(ABJAD, (f"{spelling(number)} {rng.randrange(1 << 32)} x" for number in range(400)), ["<x> " * 7])
    return ["-y", 2027, "-s", f"1-{1 << 40}"]


def metrical():
    """Each kind has one length, and 480 patterns overlap, so both the graph and the sieve are tried."""
    words = (
        f"{spelling(number)} {size} {rng.choice('nvqp')}{size} {rng.choice('nvqp')}{size}"
        for number in range(2000)
        for size in rng.sample([1, 2, 3], 1 + (number % 10 == 0))
    )
    write_book(ABJAD, words, (" ".join(f"<{rng.choice('nvqp')}{rng.randint(1, 3)}>" for _ in range(7)) for _ in range(480)))
    return ["-y", 2027, "-s", "11-16"]


def run_watched(arguments, most_bytes):
    """Returns the exit code and both outputs, unless the program ever takes more than `most_bytes`."""
    with open("out", "w+") as out, open("err", "w+") as err:
        child = subprocess.Popen(command_line(arguments), stdout=out, stderr=err)
        while not (ended := os.wait4(child.pid, os.WNOHANG))[0]:
            # Spare the machine, if the program doesn't stop itself.
            with open(f"/proc/{child.pid}/statm") as pages:
                if int(pages.read().split()[1]) * os.sysconf("SC_PAGE_SIZE") > most_bytes * 1.1:
                    os.kill(child.pid, signal.SIGKILL)
            time.sleep(0.01)

        _, status, usage = ended
        assert usage.ru_maxrss * 1024 < most_bytes, f"{arguments} took {usage.ru_maxrss * 1024 // MB} MB"
        out.seek(0)
        err.seek(0)
        return os.waitstatus_to_exitcode(status), out.read(), err.read()


def message(limit, goal=()):
    is_range = any(re.fullmatch(r"\d+-\d+", str(argument)) for argument in goal)
    return (
        f"chronogram: the search needs more than {limit} MB of memory; "
        f"{'try a narrower range of --syllables, ' if is_range else ''}"
        "use fewer patterns or fewer words with two readings, or raise --memory\n"
    )


def commands(word_count):
    # No word of the draft is approved, so they all have to change.
    return [["count", "book"], ["list", "book"], ["revise", "book", *["zzzzzzz"] * word_count]]


def check_stops_with_just_the_message(goal, limit, options):
    outcome = run_watched(["count", "book", *goal, *options], limit * MB * 1.5)
    assert outcome == (4, "", message(limit, goal)), outcome


def check_stops_at_100_mb(goal):
    """A technical report may come before the message."""
    code, out, err = run_watched(["count", "book", *goal, "--memory", 100], 150 * MB)
    assert code == 4 and out == "" and err.endswith(message(100)), (code, out, err)


def check_each_command_stops_in_time():
    """Whatever makes it large, it has no verdict to give."""
    for write, word_count in [
        (lambda: tangled(2000), 7),
        (lambda: huge_values(20), 20),
        (wide_huge_values, 7),
        (lambda: many_words(600_000, ["<x> " * 7]), 7),
        (many_patterns, 7),
        (long_pattern, 300),
        (many_adjustments, 2),
        (many_lengths, 7),
        (metrical, 7),
    ]:
        goal = write()
        for command in commands(word_count):
            for limit in (100, rng.randint(101, 200)):
                code, out, err = run_watched([*command, *goal, "--memory", limit], limit * MB * 1.5)
                assert code == 4 and err.endswith(message(limit, goal)), (command, limit, code, err)
                assert "Found" not in out and "No change" not in out and "chronogram: no" not in err, (out, err)


def check_a_limit_never_changes_an_answer():
    """It either stops a search or changes nothing, however near it is to what the search needs."""
    for write, word_count in [(lambda: tangled(40), 7), (lambda: huge_values(4), 4)]:
        goal = write()
        for command in commands(word_count):
            unlimited = run_watched([*command, *goal, "--memory", 10**30], 1000 * MB)
            assert unlimited[0] == 0, unlimited

            # Close in on the lowest limit that's enough.
            too_low, enough = 0, 256
            while enough - too_low > 4:
                limit = (too_low + enough) // 2
                code, out, err = outcome = run_watched([*command, *goal, "--memory", limit], max(limit, 100) * MB * 1.5)
                if code == 4:
                    assert err.endswith(message(limit)) and unlimited[1].startswith(out), (command, limit, outcome)
                    too_low = limit
                else:
                    assert outcome == unlimited, (command, limit, outcome)
                    enough = limit

            assert 0 < too_low and enough < 256, (command, too_low, enough)


# The workbooks are drawn from one generator, so another order would give other ones.
check_stops_with_just_the_message(huge_values(20), 2048, [])
check_stops_with_just_the_message(tangled(2000), 400, ["--memory", 400])
check_stops_with_just_the_message([*tangled(2000)[:2], "-s", "13-14"], 200, ["--memory", 200])
check_stops_at_100_mb(owners_huge_values())
check_each_command_stops_in_time()
check_a_limit_never_changes_an_answer()
