#!/usr/bin/env python3
"""Compares the built program with Python itself, on the wording of an enumeration's members.

Whatever is shown has to be listed or marked. support/families.py says how the sources are written.
"""
import sys

from support.families import check_families
from support.templates import sources


def enumerations():
    template = """
import enum
from enum import Enum, Enum as Choices
WAITING = "waiting for payment"
$definition
ALL = list(Status)
def parse(name): return Status[name]
---
$imports
def f():
    for status in $members:
        show("Your order is " + $wording)
        show(f"Its code has {len(status.name)} letters")  # exact
"""
    kinds = [
        ("class Status(Enum): NEW = 'on its way'", "status.value"), ("class Status(Choices): NEW = WAITING", "status._value_"),
        ("class Status(enum.Enum): NEW = same(WAITING)", "'{0.value}'.format(status)"),
        ("class Base(Enum): pass\nif same(1):\n    class Status(Base): NEW = 1, WAITING", "status.value[1]"),
        ("class Status(str, Enum): NEW = WAITING", "status"), ("class Status(enum.StrEnum): NEW = WAITING", "status.upper()"),
        ("Status = Enum('Status', {'NEW': WAITING})", "status.value"),
        ("class Status(Enum):\n    NEW = WAITING\n    def __str__(self): return self.value", "str(status)"),
        ("class Status(Enum):\n    NEW = WAITING\n    def words(self): return self.value", "status.words()"),
        ("class Status(Enum):\n    NEW = 1, WAITING\n    def __init__(self, code, text): self.label = text", "status.label"),
    ]
    members = [
        "~Status", "[~Status['NEW']]", "~Status.__members__.values()", "[getattr(~Status, same('NEW'))]", "reversed(~Status)",
    ]
    return [], [
        source for definition, wording in kinds
        for imports, ways in [("", members), ("from ui import ALL, parse", ["ALL", "[parse('NEW')]"])]
        for source in sources(template, definition=[definition], wording=[wording], imports=[imports], members=ways)
    ]


if __name__ == "__main__":
    sys.exit(not check_families([enumerations]))
