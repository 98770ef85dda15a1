#!/usr/bin/env python3
"""Compares the built program with Python itself, on generated functions.

Each function is really run with every combination of its arguments. Without loops or exceptions,
the program has to list exactly the sentences that were shown. With them, it has to list every one
of those or mark the message as incomplete. The same goes for the lines that each sentence's text came
from. An argument gives the number of functions of each kind.
"""
import contextlib
import itertools
import random
import re
import sys
import types

from support.files import write_numbered
from support.reports import listed
from support.running import Nothing
from support.traced import run_traced

HELPERS = """
WORDS = {0: "zero", 1: "one ", 2: " two"}
def plural(count, noun):
    if count == 1:
        return noun
    return noun + "s"
def add(items, word, wanted):
    if wanted:
        items.append(word)
"""
NAME = "§"


class Writer:
    def __init__(self, seed, is_exact):
        self.random, self.is_exact = random.Random(seed), is_exact

    def fill(self, forms, depth):
        """Picks a form, and writes something of the right kind for each $ in it."""
        makers = {
            "C": lambda: self.condition(depth - 1),
            "T": lambda: self.text(depth - 1),
            "L": lambda: repr(self.random.choice(["", "a", " b", "c ", "D,  e", "\tf\n", " - 7", "é\u00a0g"])),
            "F": lambda: self.random.choice(["a", "b", "c"]),
            "V": lambda: self.random.choice(["s", "t", "box.text"]),
            "K": lambda: self.random.choice("012"),
        }
        return re.sub(r"\$(\w)", lambda found: makers[found[1]](), self.random.choice(forms))

    def condition(self, depth):
        forms = ["$F", "$F", "box.on", "n == $K", "n != $K", "n", "n > $K", "4 <= n", "n in (1, 2)", "$V", "parts"]
        if depth > 0:
            forms += ["(not $C)", "($C and $C)", "($C or $C)", "$V == $L", "len(parts) > $K", "len(parts) == $K"]
        return self.fill(forms, depth)

    def text(self, depth):
        forms = ["$L", "$L", "$V", "$V", 'f"<{name}>"']
        if depth > 0:
            forms += [
                "($T + $T)", "($T + $T)", "($T if $C else $T)", "($T if $C else $T)", "($T or $T)",
                '("%s-%s" % ($T, $T))', '"{1} {k}{0}".format($T, $T, k=$T)', 'f"{s} {t}"', "$T.upper()",
                "$T.strip()", "$T.capitalize()", '$T.replace("a", "z")', '"+".join(parts)', "plural(n, $T)",
                "WORDS.get(n, $T)", "($T, $T)[bool($C)]", '("s" * (not $C))',
                '"/".join(p for p in [$T, $T] if p)',
            ]
        return self.fill(forms, depth)

    def block(self, depth, is_in_loop=False):
        lines = []
        for _ in range(self.random.randint(1, 3)):
            lines += self.statement(depth, is_in_loop)
        return ["    " + line for line in lines]

    def statement(self, depth, is_in_loop):
        if depth == 0 or self.random.random() < 0.6:
            forms = [
                "$V = $T", "$V = $T", "$V += $T", "$V += $T", "s, t = $T, $T", "$F = bool($C)", "box.on = bool($C)",
                "parts.append($T)", "add(parts, $T, $C)", "show($T)", "if $C: return",
            ]
            if is_in_loop:
                forms += ["if $C: break", "if $C: continue"]
            return [self.fill(forms, 2)]

        shapes = [["if $C:"], ["if $C:", "else:"], ["if $C:", "elif $C:", "else:"], ["for t in ($L, $L):"]]
        if not self.is_exact:
            loops = [["for c in rows:"], ["for c in rows:", "else:"], ["while coin():"]]
            shapes += [*loops, ["try:", "except KeyError:"]] * 2
        lines = []
        for head in self.random.choice(shapes):
            body = self.block(depth - 1, is_in_loop or head.startswith(("for", "while")))
            if head == "try:":
                body.insert(self.random.choice([0, len(body)]), "    may_fail()")
            lines += [self.fill([head], 2), *body]
        return lines

    def source(self):
        start = ["def f(a, b, c, n, name, box, rows):", "    s, t, box.text, parts = 'S', '', 'X', []"]
        return HELPERS + "\n".join(start + self.block(2) + self.block(2) + ["    show(s + '|' + t)"]) + "\n"


class TooLong(Exception):
    """Ends a run whose text is growing out of bounds. What it has shown so far still counts."""


def really_shown(source, is_exact):
    """Returns the sentences that were shown on each line, and the lines that their text came from."""
    shown, luck = {}, random.Random(0)

    def may_fail():
        if luck.random() < 0.5:
            raise KeyError()

    def show(text):
        line, sentence = sys._getframe(1).f_lineno, str.replace(text, NAME, "{name}")
        shown.setdefault(line, {}).setdefault(sentence, {line}).update(text.lines)

    def watch(frame, event, _):
        if frame.f_globals is not names:
            return None
        local = frame.f_locals
        texts = [local.get("s", ""), local.get("t", ""), getattr(local.get("box"), "text", ""), *local.get("parts", [])]
        if sum(map(len, texts)) > 10_000:
            raise TooLong()
        return watch

    names = {"show": show, "may_fail": may_fail, "coin": lambda: luck.random() < 0.5}
    run_traced(source, names)
    flags, numbers = [False, True], [0, 0.5, 1, 1.5, 2, 3, 4, -1, Nothing()]
    for a, b, c, is_on, n, _ in itertools.product(flags, flags, flags, flags, numbers, range(1 if is_exact else 3)):
        box = types.SimpleNamespace(on=is_on)
        with contextlib.suppress(TooLong):
            sys.settrace(None if is_exact else watch)
            names["f"](a, b, c, n, NAME, box, luck.choices(flags, k=luck.randint(0, 4)))
    sys.settrace(None)
    return shown


def is_listed(text, lines, variants):
    """A list with no literal text in it is a blank, and here it's always an empty one."""
    matches = [variants[variant] for variant in variants if text == re.sub(r"\{parts[_\d]*\}", "", variant)]
    return lines <= set().union(*matches)


def check(folder, count, is_exact):
    sources = write_numbered(folder, (Writer(seed, is_exact).source() for seed in range(count)))
    found, wrong, complete = listed(folder), 0, 0
    for path, source in sources.items():
        shown = really_shown(source, is_exact)
        for line in found[path].keys() | shown.keys():
            variants, real = found[path].get(line, {}), shown.get(line, {})
            complete += None not in variants
            is_covered = None in variants or all(is_listed(text, real[text], variants) for text in real)
            if not (variants == real if is_exact else is_covered):
                for text in real.keys() | variants.keys():
                    if real.get(text) != variants.get(text):
                        print(f"{path}:{line}: {text!r} is from lines {real.get(text)}, not {variants.get(text)}")
                wrong += 1

    # Marking everything as incomplete mustn't pass.
    print(f"{folder}: {complete} complete messages, {wrong} wrong")
    return wrong == 0 and complete >= count


if __name__ == "__main__":
    count = int(sys.argv[1]) if len(sys.argv) > 1 else 300
    sys.exit(not all([check("exact", count, True), check("loops", count, False)]))
