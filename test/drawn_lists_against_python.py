#!/usr/bin/env python3
"""Compares the built program with Python itself, on generated functions that move lists about and add to them.

Each function is really run with every combination of its arguments. Each list that it shows has to be
listed, or else its message has to be marked. An argument gives the number of functions of each kind.
"""
import itertools
import random
import re
import sys

from support.files import write_numbered
from support.reports import listed

HELPERS = """
def add(items, text): items.append(text)
def add_under(table, key, text): table[key].append(text)
def same(value): return value
def pair(first, second): return [first, second]
def wrap(items):
    table = {"i": items, "j": []}
    return table
def f(a, b, c, k, n, y, t, u, r, g):
"""

# x, y and z are lists, t and u are tables of them, r is a list of them, and g is a table of such lists.
BUILT = [
    "x, y, z = [], ['y 0'], []", "t = {'i': x, 'j': []}", "u = {'i': [], 'j': y}", "r = [[], z]",
    "g = {'i': r, 'j': [x, []]}",
]
GIVEN = ["x, z = t['i'], r[1]"]
SHOWN = ["x", "y", "z", "t['i']", "t['j']", "u['i']", "r[0]", "r[-1]", "g['j'][0]"]

# For each $ in a form: the simple forms, those that nest, and those that aren't followed exactly.
FORMS = {
    "C": (["a", "b", "c", "not a"], ["$L", "len($L) == 1"], []),
    "K": (["'i'", "'j'", "('i' if a else 'j')", "('i' if b else 'j')"], [], ["k"]),
    "N": (["0", "1", "-1", "bool(c)"], [], []),
    "V": (["x", "y", "z"], [], []),
    "L": (
        ["$V"] * 3 + ["t[$K]", "r[$N]"] * 2,
        ["$T[$K]", "$R[$N]", "$T.get($K)", "($L if $C else $L)", "same($L)", "g[$K][$N]"],
        ["max($R, key=len)", "$T.setdefault($K, [])"],
    ),
    "E": (["$V", "[]", "[$W]"], ["$L", "$L", "list($L)", "$L + [$W]"], []),
    "T": (["t", "u"] * 2, ["{'i': $E, 'j': $E}", "wrap($E)", "(t if $C else u)"], ["dict($T)", "$T.copy()", "{**$T}"]),
    "R": (
        ["r"] * 3 + ["g[$K]"],
        ["[$E, $E]", "pair($E, $E)", "list($R)"],
        ["sorted($R)", "list($T.values())", "$R[::-1]"],
    ),
    "S": (
        ["$L.append($W)"] * 4 + ["$V = $E"] * 2 + [
            "t = $T", "u = $T", "r = $R", "t[$K] = $E", "r[0] = $E", "r.append($E)", "g[$K] = $R", "add($L, $W)",
            "add_under($T, $K, $W)", "$V += [$W]", "t[$K] += [$W]", "$L.clear()", "x, y = $E, $E", "u |= {'i': $E}",
        ], [], [],
    ),
    "H": (
        ["if $C:"] * 3 + ["for z in ($L, $L):"], [],
        ["for z in list($R):", "for z in list($T.values()):", "for _ in range(n):", "for k, z in list(t.items()):"],
    ),
}


class Writer:
    def __init__(self, seed, is_plain):
        self.random, self.is_plain, self.texts = random.Random(seed), is_plain, itertools.count(1)

    def write(self, kind, depth):
        if kind == "W":
            return f"'w {next(self.texts)}'"
        simple, nested, loose = FORMS[kind]
        form = self.random.choice(simple + (nested + loose * (not self.is_plain) if depth > 0 else []))
        return re.sub(r"\$(\w)", lambda found: self.write(found[1], depth - 1), form)

    def block(self, depth):
        lines = []
        for _ in range(self.random.randint(1, 3)):
            if depth == 0 or self.random.random() < 0.65:
                lines.append(self.write("S", 3))
                continue
            head = self.write("H", 2)
            lines += [head, *self.block(depth - 1)]
            if head.startswith("if") and self.random.random() < 0.4:
                lines += ["else:", *self.block(depth - 1)]
        return ["    " + line for line in lines]

    def source(self, start):
        shows = [f"    show('<' + ' '.join({items}) if {items} else 'none')" for items in SHOWN]
        return HELPERS + "\n".join(["    " + line for line in start] + self.block(2) + self.block(2) + shows) + "\n"


def really_shown(source):
    shown = {}
    names = {"show": lambda text: shown.setdefault(sys._getframe(1).f_lineno, set()).add(text)}
    exec(source, names)
    flags = [False, True]
    for values in itertools.product(flags, flags, flags, "ij", [0, 1, 3]):
        t, u, g = {"i": [], "j": []}, {"i": [], "j": []}, {"i": [[], []], "j": [[], []]}
        names["f"](*values, [], t, u, [[], []], g)
    return shown


def is_listed(text, variants):
    """A blank is a list that was empty, or that has words which some variant lists."""
    patterns = [".*".join(map(re.escape, re.split(r" ?\{\w+\} ?", variant))) for variant in variants]
    words = set(re.findall(r"w \d+", " ".join(variants)))
    return any(re.fullmatch(pattern, text) for pattern in patterns) and words >= set(re.findall(r"w \d+", text))


def check(folder, count, start, is_plain, least_complete):
    sources = write_numbered(folder, (Writer(seed, is_plain).source(start) for seed in range(count)))
    found, wrong, complete = listed(folder), 0, 0
    for path, source in sources.items():
        for line, texts in really_shown(source).items():
            variants = found[path][line]
            complete += None not in variants
            missing = [] if None in variants else [text for text in texts if not is_listed(text, variants)]
            if missing and wrong < 3:
                print(f"{path}:{line}: {missing} missing{source}")
            wrong += bool(missing)

    # Marking everything as incomplete mustn't pass.
    print(f"{folder}: {complete} complete messages, {wrong} wrong")
    return wrong == 0 and complete >= least_complete * count * len(SHOWN)


if __name__ == "__main__":
    count = int(sys.argv[1]) if len(sys.argv) > 1 else 300
    kinds = [("plain", BUILT, True, 0.9), ("loose", BUILT, False, 0.5), ("given", GIVEN, False, 0.3)]
    sys.exit(not all([check(folder, count, *rest) for folder, *rest in kinds]))
