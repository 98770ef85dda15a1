#!/usr/bin/env python3
"""Compares the built program with Python itself, on which class supplies or overrides a text.

Whatever is shown has to be listed or marked. support/families.py says how the sources are written.
"""
import contextlib
import itertools
import sys

from support.families import check_families
from support.templates import sources


def overrides():
    template = """
from typing import Generic, TypeVar
class Dialog(Generic[TypeVar("T")]):
    TITLE = $old
    def title(self): return $old
    def warn(self, why): show("Oops, " + why)
    def fill(self, parts): parts.append($old)
    def open(self):
        show(self.TITLE + "!")
        show(self.title() + "?")
        self.warn($old)
        parts = ["First"]
        self.fill(parts)
        show(" ".join(parts))
---
class Urgent:
    TITLE = "Hurry"
    def title(self): return "Hurry"
    def warn(self, why): show("Help, " + why)
    def fill(self, parts): parts.append("Hurry")
def f():
    ~Dialog().open()
    make().open()
$heir
"""
    heirs = [
        "class make(Urgent, ~Dialog): pass", "class Loud(Urgent): pass\nclass make(Loud, ~Dialog): pass",
        "class make(~Dialog[int]): TITLE = 'Hurry'", "class make(Urgent, ~Dialog[int]): pass",
        "if same(1):\n    class make(~Dialog): TITLE = 'Hurry'",
        "try:\n    class make(Urgent, ~Dialog): pass\nexcept ImportError: pass",
        "if same(1):\n    class Middle(~Dialog): pass\nclass make(Middle): TITLE = 'Hurry'",
        "if same(1):\n    class Loud: TITLE = 'Hurry'\nclass make(Loud, ~Dialog): pass",
        "def make():\n    class Alarm(Urgent, ~Dialog): pass\n    return Alarm()",
        "Base = ~Dialog[int]\nclass make(Base): TITLE = 'Hurry'",
        "class make(~Dialog):\n    def __init__(self): setattr(self, 'TITLE', 'Hurry')",
        "class make(~Dialog):\n    def __init__(self): setattr(self, same('title').upper(), 'Hurry')",
        "def make():\n    dialog = ~Dialog()\n    setattr(dialog, 'TITLE', 'Hurry')\n    return dialog",
    ]
    return [], sources(template, heir=heirs, old=["'Please note'", "'Note'"])


def suppliers():
    """Every way for four classes to inherit from each other, with text in two of them."""
    def classes(names):
        *earlier, name = names
        if not earlier:
            return [""]
        lists = [", ".join(bases) for size in range(3) for bases in itertools.permutations(earlier, size)]
        return [f"{start}class {name}({bases}): ${name}\n" for start in classes(earlier) for bases in lists]

    made = []
    for source, worded in itertools.product(classes(["ABC", *"ABCD"]), ["AB", "AC", "BC"]):
        [source] = sources(source, **{name: [f"HINT = 'Hint {name}'" if name in worded else "pass"] for name in "ABCD"})
        source = f"from abc import ABC\n{source}def f(): show(D.HINT + '.')  # exact\n"
        with contextlib.suppress(TypeError, AttributeError):  # Python refuses the order, or D has no text.
            exec(source + "D.HINT", {})
            made.append(source)
    return [], made


if __name__ == "__main__":
    sys.exit(not check_families([overrides, suppliers]))
