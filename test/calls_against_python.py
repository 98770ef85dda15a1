#!/usr/bin/env python3
"""Compares the built program with Python itself, where calls that aren't followed come between tests.

Each generated function tests an order's status several times, and a `kind` that nothing can change.
It's really run, with every status that each call could leave behind. No sentence may be missing, and
no message may be marked. If the function only tests and calls, no other sentence may be listed. An
argument gives the number of files of each kind.
"""
import itertools
import random
import sys
import types

from support.files import write_numbered
from support.reports import listed
from support.running import Luck

NAMES = ["Status.NEW", "Status.SENT"]
CLASSES = [
    "class Status(Enum): NEW = auto(); SENT = auto()",
    "class Status: NEW = 1; SENT = 2",
    "class Status: NEW = 'new'; SENT = 'sent'",
]
HELPERS = """
def relay(item): return item.send()
@library.wrap
def decorated(item): item.send()
@library.wrap
def advance():
    global status
    status = library.pick()
"""

# Where the status is kept, and the calls that may change it there.
CALLS = [
    "order.send()", "receipt = order.send()", "library.send(order)", "receipt = library.send(kind, item=order)",
    "library.send_all([order])", "receipt = relay(order)", "decorated(order)", "order.send() and flag",
    "same = order; receipt = same.send()",
]
PLACES = {"order.status": CALLS, "order.parcel.status": CALLS, "order['status']": CALLS, "status": ["advance()"]}
HARMLESS = ["library.log(order)", "size = order.get('size')", "order.is_late()", "relay.note = order"]


class Writer:
    def __init__(self, seed, is_exact):
        self.random, self.is_exact = random.Random(seed), is_exact
        self.place = self.random.choice(list(PLACES))

    def condition(self):
        subject, name = self.random.choice([self.place] * 3 + ["kind"]), self.random.choice(NAMES)
        return subject + self.random.choice([f" == {name}", f" != {name}", f" in ({', '.join(NAMES)})"])

    def test(self):
        if self.random.random() < 0.2:
            return [f"match {self.place}:", *(f"    case {name}: text += '{name[7]}'" for name in NAMES)]
        return [f"text += 'y' if {self.condition()} else 'n'"]

    def call(self):
        if self.random.random() < 0.25:
            return [self.random.choice(HARMLESS)]
        call = self.random.choice(PLACES[self.place])
        shapes = [[call], [call], [f"if flag: {call}"], [f"if {self.condition()}: {call}"]]
        if not self.is_exact:
            shapes += [
                [f"{self.place} = {self.random.choice(NAMES)}", call],
                [f"for _ in library.rows(): {call}"],
                ["try:", f"    {call}", "    text += 't'", "except KeyError:", "    text += 'e'"],
                [call, "if flag: order = other"],
                [f"{self.place} = {self.random.choice(NAMES)}", "if flag: order = other"],
            ]
        return self.random.choice(shapes)

    def source(self):
        body = ["global status", "text = '>'", *self.test()]
        for _ in range(self.random.randint(1, 2)):
            body += self.call() + self.test() + self.random.choice([[], self.test()])
        top = ["import library", "from enum import Enum, auto", self.random.choice(CLASSES), HELPERS]
        lines = [*top, "def f(order, other, kind, flag):", *("    " + line for line in body), "    show(text)"]
        return "\n".join(lines) + "\n"


def really_shown(source):
    shown, luck = set(), Luck()

    class Order(dict):
        def __init__(self, status):
            self.parcel = types.SimpleNamespace()
            self.set(status)

        def set(self, status):
            self.status = self.parcel.status = self["status"] = status

        def send(self):
            self.set(library.pick())
            if "try:" in source and luck.pick([False, True]):
                raise KeyError()

        def is_late(self):
            return False

    library = sys.modules["library"] = types.ModuleType("library")
    library.pick, library.rows = lambda: luck.pick(statuses), lambda: range(luck.pick([0, 1]))
    library.send = lambda *arguments, item=None: (item or arguments[0]).send()
    library.send_all = lambda items: items[0].send()
    library.wrap = library.log = lambda given: given
    names = {"show": shown.add}
    exec(source, names)
    statuses = [*(eval(name, names) for name in NAMES), "none of them"]

    for first, other, kind, flag in itertools.product(statuses, statuses, statuses, [False, True]):
        while True:
            names["status"] = first
            try:
                names["f"](Order(first), Order(other), kind, flag)
            except KeyError:
                pass
            if not luck.has_more():
                break
    return shown


def check(folder, count, is_exact):
    sources = write_numbered(folder, (Writer(seed, is_exact).source() for seed in range(count)))
    found, wrong = listed(folder), 0
    for path, source in sources.items():
        [variants], real = map(set, found[path].values()), really_shown(source)
        missing, extra = real - variants, variants - real if is_exact else variants & {None}
        if missing or extra:
            print(f"{path}: missing {missing}, extra {extra}")
            wrong += 1

    print(f"{folder}: of {count} files, {wrong} are wrong")
    return wrong == 0


if __name__ == "__main__":
    count = int(sys.argv[1]) if len(sys.argv) > 1 else 1000
    sys.exit(not all([check("calls", count, True), check("more", count, False)]))
