"""Runs the built program, and reads its report as the project manager would."""
import json
import os
import re
import subprocess


def run(arguments):
    """Returns the report, with `show` as the display function. The program has to exit with 0."""
    command = [os.environ["PROGRAM"], "--display", "show", *arguments]
    return subprocess.run(command, check=True, capture_output=True, encoding="utf-8").stdout


def expect_lines(arguments, *expected):
    lines = run(arguments.split()).split("\n")
    for line in expected:
        assert line in lines, f"{arguments}: there's no {line!r} in a report that ends with {lines[-5:]}"


def word_count(variant):
    """Counts the runs without spaces that have a letter or a digit outside their blanks."""
    literal = re.sub(r"\{\{|\}\}|\{\w+\}", "_", variant)
    return sum(any(char.isalpha() or char.isdecimal() for char in run) for run in literal.split())


def fits(variant, text):
    """A blank holds a number, or else the sign that the arguments have in place of a name."""
    pattern = r"(§|(?<!\d)\d+(?!\d))".join(map(re.escape, re.split(r"\{\w+\}", variant)))
    return re.fullmatch(pattern, text) is not None


def listed(folder, limit=300, others=()):
    """Returns each variant's source lines, for each file and line. An incomplete message also has None.

    It checks the words that are charged for each variant, and the totals. `others` has any more
    arguments. Lines in other files are given by their numbers alone.
    """
    report = run(["--max-variants", str(limit), folder, *others])
    *messages, totals = report.split("\n\n")
    found, first_places, listed_count, incomplete_count = {}, {}, 0, 0
    for message in messages:
        heading, *rows = message.split("\n")
        place, path, line = re.fullmatch(r"((\S+):(\d+)): show", heading).groups()
        variants = found.setdefault(path, {}).setdefault(int(line), {})
        rows_with_text = [row.lstrip() for row in rows if row.startswith('  "')]
        for row in rows_with_text:
            text, end = json.JSONDecoder().raw_decode(row)
            charge, lines = re.fullmatch(r"  \((.+); lines? (.+)\)", row[end:]).groups()
            words = word_count(text)
            due = f"counted at {first_places[text]}" if text in first_places else f"{words} word{'s' * (words != 1)}"
            assert charge == due, f"{place}: {row} should say {due}"
            first_places.setdefault(text, place)
            variants.setdefault(text, set()).update(map(int, re.split(r", |; \S+:", lines)))

        listed_count += len(rows_with_text)
        if any(row.startswith("  INCOMPLETE") for row in rows):
            variants[None] = set()
            incomplete_count += 1

    assert totals.splitlines() == [
        f"Messages: {len(messages)} ({incomplete_count} incomplete)",
        f"Variants: {len(first_places)} different, of {listed_count} listed",
        f"Words to quote: {'at least ' if incomplete_count else ''}{sum(map(word_count, first_places))}",
    ], totals
    return found
