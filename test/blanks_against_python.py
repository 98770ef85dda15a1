#!/usr/bin/env python3
"""Compares the built program with Python itself, where a call that isn't followed may fill a blank.

Each generated function is really run twice over. First each call may leave any status behind. Then
those whose results were shown as blanks change nothing. The second set of sentences has to be listed
exactly, unless it's empty or lacks a piece of text, and then the first. With room for only a few
variants, a message has to be the same, or else be marked. An argument gives the number of files.
"""
import itertools
import random
import re
import sys
import types

from support.files import write_numbered
from support.reports import listed
from support.running import Luck

STATUSES = ["new", "sent", "neither"]
PLACES = ["order.status", "order.parcel.status", "order['status']"]
HELPERS = "def relay(item, name): return item.fetch(name)"

# Each call is given the name of the blank that its result would fill.
CALLS = ["order.fetch('N')", "library.fetch('N', order)", "library.fetch('N', item=order)", "relay(order, 'N')"]
USES = [
    "text += f'{N}'", "text += N", "text += '%s' % N", "text += '{}'.format(N)", "text = ''.join([text, N])",
    "text += N if flag else ''", "text += '{0}'.format('', N)", "library.log(N)", "pass",
]


class Writer:
    def __init__(self, seed):
        self.random, self.numbers = random.Random(seed), itertools.count()
        self.place = self.random.choice(PLACES)

    def piece(self):
        return f"'<{next(self.numbers)}>'"

    def condition(self):
        return f"{self.place} {self.random.choice(['==', '!='])} '{self.random.choice(STATUSES[:2])}'"

    def test(self):
        return self.random.choice([
            [f"text += {self.piece()} if {self.condition()} else {self.piece()}"],
            [f"text += {self.piece()} if {self.condition()} else {self.piece()}"],
            [f"text += {self.piece()} if {self.condition()} else ''"],
            [f"text += {self.piece()}[:9 if {self.condition()} else 0]"],
            [f"if {self.condition()}: text += {self.piece()} if flag else {self.piece()}"],
            [f"if {self.condition()}: return"],
        ])

    def call(self):
        name = f"n{next(self.numbers)}"
        call, use = self.random.choice(CALLS), self.random.choice(USES)
        lines = self.random.choice([
            [f"N = {call}", use],
            [f"N = {call}", *self.test(), use],
            [f"N = {call} if flag else library.other('N')", use],
            [f"N = {call} if flag else library.other('N')", "if not flag: text += N"],
            [f"pair = ({call}, library.other('N'))", f"N = pair[{self.random.randint(0, 1)}]", use],
            [f"if {self.condition()}:", f"    N = {call}", *("    " + line for line in [*self.test(), use])],
            [f"text += '{{N}}'.format(N={call})"],
        ])
        return [line.replace("N", name) for line in lines]

    def source(self):
        body = ["text = " + self.random.choice([self.piece(), "''"]), *self.test()]
        for _ in range(self.random.randint(1, 3)):
            body += self.call() + self.test()
        lines = ["import library", HELPERS, "def f(order, flag):", *("    " + line for line in body), "    show(text)"]
        return "\n".join(lines) + "\n"


def really_shown(source, idle):
    """In these sentences, a blank that a call on the order filled has a star."""
    shown, luck = set(), Luck()

    class Order(dict):
        def __init__(self, status):
            self.parcel = types.SimpleNamespace()
            self.set(status)

        def set(self, status):
            self.status = self.parcel.status = self["status"] = status

        def fetch(self, name):
            if name not in idle:
                self.set(luck.pick(STATUSES))
            return f"{{{name}*}}"

    library = sys.modules["library"] = types.ModuleType("library")
    library.fetch = lambda name, item: item.fetch(name)
    library.other = library.log = lambda name: f"{{{name}}}"
    names = {"show": shown.add}
    exec(source, names)
    for status, flag in itertools.product(STATUSES, [False, True]):
        while True:
            names["f"](Order(status), flag)
            if not luck.has_more():
                break
    return shown


def found_in(pattern, sentences):
    return {found for sentence in sentences for found in re.findall(pattern, sentence)}


def pieces(sentences):
    return found_in(r"<\d+>", sentences)


def due(source):
    """Returns which part of the rule applies, and the sentences that it gives."""
    changing = really_shown(source, idle=set())
    linked = really_shown(source, idle=found_in(r"\{(\w+)\*\}", changing))
    if linked == changing:
        kind = "the same either way"
    else:
        kind = "linked" if linked and pieces(linked) == pieces(changing) else "the exception"
    return kind, {sentence.replace("*", "") for sentence in (linked if kind == "linked" else changing)}


def check(folder, count):
    sources = write_numbered(folder, (Writer(seed).source() for seed in range(count)))
    found, cramped, wrong, kinds = listed(folder), listed(folder, limit=3), 0, {}
    for path, source in sources.items():
        [variants], (kind, real) = map(set, found[path].values()), due(source)
        kinds[kind] = kinds.get(kind, 0) + 1

        # A message that's nothing but a blank is marked.
        is_marked = any(re.fullmatch(r"\{\w+\}", sentence) for sentence in real)
        if variants != real | ({None} if is_marked else set()):
            print(f"{path}, {kind}: missing {real - variants}, extra {variants - real}")
            wrong += 1
        elif not any(None in few or set(few) == real for few in cramped[path].values()):
            print(f"{path}, {kind}: with little room, it has only {cramped[path]}")
            wrong += 1

    print(f"{folder}: of {count} files, {wrong} are wrong: {kinds}")
    return wrong == 0 and len(kinds) == 3


if __name__ == "__main__":
    sys.exit(not check("blanks", int(sys.argv[1]) if len(sys.argv) > 1 else 1000))
