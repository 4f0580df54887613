"""What the Python scripts share. Each has its own workbooks, and works out its own right answers."""
import os
import re
import resource
import subprocess

ALPHABET = "abcdefghijklmnopqrstuvwxyz"


def abjad_values(letters):
    """Gives the letters 1 to 9, then 10 to 90, and so on."""
    return {letter: (at % 9 + 1) * 10 ** (at // 9) for at, letter in enumerate(letters)}


_seed = 1


def below(limit):
    """Returns the next of a fixed sequence of random numbers."""
    global _seed
    _seed = _seed * 16807 % 2147483647
    return _seed % limit


def write_book(values, words, patterns, adjustments=(), dotted=()):
    """Writes the file `book` a line at a time, since a child's peak memory includes the script's."""
    letters = (f"{letter} {value}{' dotted' if letter in dotted else ''}" for letter, value in values.items())
    sections = {"letters": letters, "words": words, "patterns": patterns, "adjustments": adjustments}
    with open("book", "w", encoding="utf-8") as book:
        for name, lines in sections.items():
            print(f"[{name}]", file=book)
            book.writelines(f"{line}\n" for line in lines)


def pattern_of(kinds):
    return " ".join(f"<{kind}>" for kind in kinds)


def command_line(arguments):
    return [os.environ["PROGRAM"], *map(str, arguments)]


def run(*arguments, timeout=None):
    """Returns the output of the built program, which has to succeed."""
    outcome = subprocess.run(command_line(arguments), capture_output=True, encoding="utf-8", timeout=timeout)
    assert outcome.returncode == 0, (arguments, outcome.returncode, outcome.stderr)
    return outcome.stdout


def run_timed(*arguments):
    """Also returns the processor's seconds on all cores together, since scripts run side by side."""

    def seconds():
        usage = resource.getrusage(resource.RUSAGE_CHILDREN)
        return usage.ru_utime + usage.ru_stime

    before = seconds()
    return run(*arguments), seconds() - before


def offered(output):
    """Returns the wording of each numbered phrase or revision."""
    return re.findall(r"^\d+\. (.*)$", output, re.MULTILINE)
