#!/usr/bin/env python3
"""Compares the built program with Python itself, on lists that the code reaches in roundabout ways.

Each source adds some words to a list, and is really run. Wherever they're shown, the program has to list
them or mark the message. A message about a list that can't have them has to be listed exactly, with no mark.
"""
import sys

from support.files import write_numbered
from support.reports import listed
from support.running import FLAGS, shown_by_line
from support.templates import sources

WORDS = "added words"
APART = "Apart: own words"

START = """
import copy, itertools, random
from collections import OrderedDict, defaultdict, deque
from operator import getitem
def add(items, text): items.append(text)
"""

ADDING = [
    "z.append($W)", "z += [$W]", "z.insert(1, $W)", "z[:] = [$W]", "add(z, $W)", "for _ in range(2): z.extend([$W])",
]


def tables():
    template = """
def work(a, x, y, given, k):
    apart = ["own words"]
    $making
    $reaching $adding
    show("x: " + " ".join(x))
    show("key: " + " ".join(t["i"]))
    show("get: " + " ".join(t.get(k, [])))
    for name, items in t.items(): show("each: " + " ".join(items))
    show("all: " + "; ".join(" ".join(items) for items in t.values()))
    show(f"whole: {t}")
    show("Apart: " + " ".join(apart))
def f(a):
    globals()["work"](a, [], [], {"i": [], "j": []}, "i")
"""
    makings = [
        "t = given\nx = t['i']", "t = {'i': x, 'j': y}", "t = given if a else {'i': y}\nx = given['i']",
        "t = {**given}\nx = given['i']", "t = {'j': y}\nif a: t['i'] = x\nelse: t.update(i=x)",
        *(f"x, y = {start}\n{making}" for start in ["[], []", "['p'], ['q']"] for making in [
            "t = {'i': x, 'j': y}", "t = dict(i=x, j=y)", "t = dict([('i', x), ('j', y)])",
            "t = dict(zip('ij', (x, y)))",
            "t = {'i': x, 'j': y}.copy()", "t = {'i': x} | {'j': y}", "t = {'j': y, **{'i': x}}",
            "t = {n: v for n, v in [('i', x), ('j', y)]}", "t = dict.fromkeys('ij', x)", "t = {}\nt.setdefault('i', x)",
            "t = defaultdict(list)\nt['i'] = x", "t = {'i': x, 'j': y}\nt.pop('j')",
            "t = OrderedDict()\nt.update({'i': x})",
        ]),
    ]
    reachings = [
        "z = x\n", "z = t[k]\n", "z = t.get('i')\n", "z = t.setdefault(k, [])\n", "for z in t.values():\n   ",
        "for n, z in sorted(t.items()):\n   ", "z = dict(t)[k]\n", "z = copy.copy(t)['i']\n",
        "z = next(iter(t.values()))\n",
    ]
    return made(template, making=makings, reaching=reachings)


def lists():
    template = """
def work(a, x, y, n):
    apart = ["own words"]
    $start
    $making
    $reaching $adding
    show("x: " + " ".join(x))
    show("first: " + " ".join(t[0]))
    for items in t: show("each: " + " ".join(items))
    show("all: " + " ".join(itertools.chain(*t)))
    show("Apart: " + " ".join(apart))
def f(a):
    globals()["work"](a, [], [], 0)
"""
    return made(
        template,
        start=["pass", "x, y = [], []", "x, y = ['p'], ['q']"],
        making=[
            "t = [x, y]", "t = [x] * 2", "t = sorted([x, y])", "t = [y, x][::-1]", "t = [x, y][:1]", "t = deque([x])",
            "t = [x for _ in range(2)]", "t = [y]\nt.insert(n, x)", "t = []\nfor _ in range(2): t.append(x)",
            "t = [y, x]\nt.reverse()",
        ],
        reaching=[
            "z = x\n", "z = t[n]\n", "for z in t:\n   ", "for _, z in zip('ab', t):\n   ", "z = min(t, key=len)\n",
            "z = list(t).pop(0)\n", "z = random.choice(list(t)[:1])\n", "*more, = t\nz = more[0]\n",
            "z = x\nfor v in t:\n    if a: z = v\n",
        ],
    )


def results_of_calls():
    template = """
def f(a):
    apart = ["own words"]
    x = $start
    t = [x]
    $reaching $adding
    show("x: " + " ".join(x))
    show("Apart: " + " ".join(apart))
"""
    copies = ["list(apart)", "apart[:]", "apart.copy()", "sorted(apart)", "copy.deepcopy([apart])[0]", "apart + x"]
    return made(template, start=["[]", "['p']"], reaching=[f"z = {one}\n" for one in ["getitem(t, 0)", *copies]])


def between_functions():
    template = """
X = $start
T = {"i": X}
class Form:
    def __init__(self):
        self.x = $start
        self.t = {"i": self.x}
    @property
    def view(self): return self.x
    def put(self, k):
        $reaching $adding
    def tell(self):
        show("x: " + " ".join(X))
        show("t: " + " ".join(T["i"]))
        show("x: " + " ".join(self.x))
        show("view: " + " ".join(self.view))
        for name, items in self.t.items(): show("each: " + " ".join(items))
APART = ["own words"]
def f(a):
    form = Form()
    form.put("i")
    form.tell()
    show("Apart: " + " ".join(APART))
"""
    return made(
        template,
        start=["[]", "['p']"],
        reaching=[
            "z = X\n", "z = T[k]\n", "for z in T.values():\n   ", "z = self.x\n", "z = self.t.get(k)\n",
            "z = self.view\n", "for z in (X, self.x):\n   ", "z = self.x = []\n", "z = self.t[k] = []\n",
            "z = T['i'] = []\n",
        ],
    )


def made(template, reaching, **choices):
    """A way of reaching a list ends where the statement that adds to it begins."""
    steps = [
        way + (" " if way.endswith(" ") else "") + adding.replace("$W", repr(WORDS))
        for way in reaching for adding in ADDING
    ]
    return sources(START + template.replace("$reaching $adding", "$steps"), steps=steps, **choices)


def check(family):
    folder = family.__name__
    paths = write_numbered(folder, family())
    found, wrong = listed(folder), 0
    for path, source in paths.items():
        faults = []
        for line, texts in shown_by_line(source, [FLAGS]).items():
            variants = set(found[path][line])
            if texts == {APART} and variants != texts:
                faults.append(f"line {line} has {variants}")
            if any(WORDS in text for text in texts) and not any(one is None or WORDS in one for one in variants):
                faults.append(f"line {line} loses them")
        if faults and wrong < 3:
            print(f"{path}: {'; '.join(faults)}{source}")
        wrong += bool(faults)

    print(f"{folder}: {wrong} of {len(paths)} wrong")
    return wrong == 0


FAMILIES = [tables, lists, results_of_calls, between_functions]

if __name__ == "__main__":
    sys.exit(not all([check(family) for family in FAMILIES]))
