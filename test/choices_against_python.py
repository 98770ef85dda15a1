#!/usr/bin/env python3
"""Compares the built program with Python itself, on generated tests of a value against named choices.

Each file defines some classes of choices, and a function that tests one value in several ways. The
function is really run. No sentence may be missing that it shows for a choice that it tests for, or
for a value that's none of them. If the file settles what its names stand for, no sentence may be
listed that it shows for no value at all. An argument gives the number of files of each kind.
"""
import enum
import random
import sys
import types
import warnings

from support.files import write_files
from support.reports import listed
from support.running import Nothing

# Python warns of an auto() that its later versions number differently.
warnings.simplefilter("ignore")

NAMES = ["P", "Q", "R"]
CLASSES = ["A", "B"]
MEMBERS = [f"{owner}.{name}" for owner in CLASSES for name in NAMES]
PLAIN = ["", "object"]
ENUMERATIONS = ["Enum", "Enum", "enum.IntEnum", "int, Enum", "enum.Flag", "enum.IntFlag", "enum.StrEnum"]

# The program can't see what these are, since they're imported.
library = sys.modules["library"] = types.ModuleType("library")
library.First, library.Second, library.Third = enum.Enum, enum.IntEnum, object
IMPORTED = ["library.First", "library.Second", "library.Third"]

# These lines in an enumeration change which members are equal, or which are true.
ODDITIES = [
    ["def __eq__(self, other): return type(self) is type(other)", "def __hash__(self): return 0"],
    ["def __bool__(self): return False"],
    ["def _generate_next_value_(name, start, count, last_values): return count // 2 + 1"],
]
CHANGES = ["$.P = $.Q", "setattr($, 'Q', $.R)", "for name in 'PR': setattr($, name, 7)"]


class Writer:
    def __init__(self, seed, is_settled):
        self.random, self.is_settled = random.Random(seed), is_settled
        self.tested, self.identities, self.preamble, self.hides_values = set(), set(), [], False

    def values(self, base):
        if base == "enum.StrEnum":
            return ["auto()", self.random.choice(["auto()", "P"]), "auto()"]
        is_flag, is_enumeration = "Flag" in base, base in ENUMERATIONS
        numbers = ["1", "2", "1 << 2"] if is_flag else ["0", "1", "2", "-1", "1 + 1"]
        values = [self.random.choice(numbers + NAMES[:at]) for at in range(len(NAMES))]

        # After numbers that are out of order, what auto() gives depends on the version of Python.
        if is_enumeration and self.random.random() < 0.6:
            for at in range(len(NAMES)):
                is_in_order = at < 2 or values[1] == "auto()"
                if self.random.random() < 0.6 and (is_in_order or not self.is_settled):
                    values[at] = "auto()"
                    self.hides_values |= not is_in_order
        return values

    def definition(self, name):
        base = self.random.choice(PLAIN + ENUMERATIONS + ([] if self.is_settled else IMPORTED))
        body = [f"{member} = {value}" for member, value in zip(NAMES, self.values(base))]
        after = []
        if not self.is_settled and self.random.random() < 0.5:
            self.hides_values |= base in ["Enum", *PLAIN]
            if base == "Enum":
                body = self.random.choice(ODDITIES) + body
            elif base in PLAIN:
                after = [self.random.choice(CHANGES).replace("$", name)]
        return [f"class {name}({base}):", *("    " + line for line in body), *after]

    def choice(self, owner=None):
        name = f"{owner or self.random.choice(CLASSES)}.{self.random.choice(NAMES)}"
        self.tested.add(name)
        return name

    def condition(self):
        match self.random.randrange(9):
            case 0 | 1:
                return f"x {self.random.choice(['==', '!='])} {self.choice()}"
            case 2:
                return f"{self.choice()} == x"
            case 3 | 4:
                self.identities.add(name := self.choice())
                return f"x {self.random.choice(['is', 'is not'])} {name}"
            case 5:
                return f"x in ({self.choice()}, {self.choice()})"
            case 6:
                group = f"GROUP{len(self.preamble)}"
                self.preamble.append(f"{group} = [{self.choice()}, {self.choice()}]")
                return f"x not in {group}"
            case 7:
                literal = self.random.choice(["0", "1", "'p'", "None"])
                self.tested.add(literal)
                return f"x == {literal}"
        return "x"

    def piece(self):
        match self.random.randrange(7):
            case 0:
                cases = [f"    case {self.choice()}: text += '{letter}'" for letter in "mn"]
                return ["match x:", *cases, "    case _: text += 'o'"]
            case 1:
                # A table isn't expected to have one key twice, under names that the file doesn't settle.
                owner = self.random.choice(CLASSES)
                entries = [f"{self.choice(owner)}: '{letter}'" for letter in ("tu" if self.is_settled else "t")]
                return [f"text += {{{', '.join(entries)}}}.get(x, 'v')"]
            case 2:
                return [f"if {self.condition()}: text += 'i'", f"elif {self.condition()}: text += 'j'"]
            case 3:
                test = self.random.choice([" == ", " is "]).join(self.random.choices(MEMBERS, k=2))
                return [f"text += 'k' if {test} else 'l'"]
        return [f"text += 'y' if {self.condition()} else 'z'"]

    def source(self):
        classes = [line for name in CLASSES for line in self.definition(name)]
        body = ["text = '>'", *(line for _ in range(self.random.randint(2, 4)) for line in self.piece()), "show(text)"]
        imports = ["import enum, library", "from enum import Enum, auto"]
        return "\n".join([*imports, *classes, *self.preamble, "def f(x):", *("    " + line for line in body)]) + "\n"


def really_shown(source, expressions, identities=()):
    """Leaves out a value that equals one of the `identities` without being it."""
    shown = set()
    names = {"show": shown.add, "Nothing": Nothing}
    exec(source, names)
    for expression in expressions:
        if not any(eval(f"{expression} == {name} and [{expression}][0] is not {name}", names) for name in identities):
            names["f"](eval(expression, names))
    return shown


OUTSIDERS = ["object()", "Nothing()", "None", "99"]
LOOKALIKES = [*(f"{kind}({number})" for kind in ("int", "float") for number in range(-1, 17)), "'p'", "'q'", "'r'"]


def check(folder, count, is_settled):
    writers = {f"{folder}/{seed}.py": Writer(seed, is_settled) for seed in range(count)}
    sources = write_files({path: writer.source() for path, writer in writers.items()})
    found, losing, inventing = listed(folder), 0, 0
    for path, source in sources.items():
        [variants] = map(set, found[path].values())

        # `is` and `==` are one test, unless the value is tested for a look-alike that the file settles.
        writer = writers[path]
        unseen = writer.identities if writer.hides_values else ()
        missing = really_shown(source, [*writer.tested, *OUTSIDERS], unseen) - variants
        impossible = variants - really_shown(source, MEMBERS + LOOKALIKES + OUTSIDERS) if is_settled else set()
        if missing or impossible:
            print(f"{path}: missing {missing}, impossible {impossible}")
        losing += bool(missing)
        inventing += bool(impossible)

    print(f"{folder}: of {count} files, {losing} lose a sentence and {inventing} list an impossible one")
    return losing == inventing == 0


if __name__ == "__main__":
    count = int(sys.argv[1]) if len(sys.argv) > 1 else 1000
    sys.exit(not all([check("settled", count, True), check("unsettled", count, False)]))
