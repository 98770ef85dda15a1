#!/usr/bin/env python3
"""Compares --words-only with deleting messages from the full report by hand.

The programs are those of support/split_programs.py, but their text is drawn from a few scraps, most of
which have no word. The two reports have to match exactly. An argument gives the number of programs.
"""
import re
import sys

from support.files import write_files
from support.reports import run, word_count
from support.split_programs import SplitProgram

SCRAPS = ["", " ", "-", "== ==", ": ", "{{}}", "…", "#", "7", "no ink"]
VARIANT = re.compile(r'^  "(.*)"  \([^;]+; (.+)\)$', re.MULTILINE)


class ScrapProgram(SplitProgram):
    def something(self, kind, depth):
        return repr(self.random.choice(SCRAPS)) if kind == "L" else super().something(kind, depth)


def by_hand(report):
    *messages, totals = report.split("\n\n")
    kept, first_places, listed_count = [], {}, 0
    for message in messages:
        heading, *rows = message.split("\n")
        variants = VARIANT.findall(message)
        notes = rows[len(variants):]
        if not notes and not any(word_count(text) for text, _ in variants):
            continue

        # Only a row with no words may change, since its first place may be gone.
        for at, (text, lines) in enumerate(variants):
            if word_count(text) == 0:
                charge = f"counted at {first_places[text]}" if text in first_places else "0 words"
                rows[at] = f'  "{text}"  ({charge}; {lines})'
            first_places.setdefault(text, heading.removesuffix(": show"))
        listed_count += len(variants)
        kept.append("\n".join([heading, *rows]) + "\n\n")

    # No mark is lost, and the quote stays as it was.
    counts, _, quote = totals.splitlines()
    assert 0 < len(kept) < len(messages), "the programs should have messages of both kinds"
    return "".join(kept) + (
        f"Left out: {len(messages) - len(kept)} with no words\n"
        f"Messages: {len(kept)} {counts[counts.index('('):]}\n"
        f"Variants: {len(first_places)} different, of {listed_count} listed\n"
        f"{quote}\n"
    )


def main(count):
    for program in map(ScrapProgram, range(count)):
        write_files({f"together/{program.package}.py": program.together(), **program.apart()})

    for arguments in ["together", "together --max-variants 1", "apart --root apart"]:
        expected, found = by_hand(run(arguments.split())), run([*arguments.split(), "--words-only"])
        for due, line in zip(expected.split("\n"), found.split("\n"), strict=True):
            assert line == due, f"{arguments}: {line} should be {due}"
        print(f"{arguments}:", *found.splitlines()[-4:], sep="\n  ")


if __name__ == "__main__":
    main(int(sys.argv[1]) if len(sys.argv) > 1 else 200)
