#!/usr/bin/env python3
"""Compares the built program with Python itself, on every combination of a few ways to write one thing.

Each source has a function `f`, which is really run with every combination of its family's arguments.
The program has to list exactly the sentences that it shows, and mark no message.
"""
import itertools
import sys

from support.files import write_numbered
from support.reports import fits, listed
from support.running import FLAGS, shown_by_line
from support.templates import sources


def lists_with_two_names():
    template = """
def same(items): return items
def pick(flag, first, second):
    if flag: return first
    return second
def f(a, b):
    x, y = $start
    $naming
    $change
    show("x: " + " ".join(x) + ("." if x else "!"))
    show("y: " + " ".join(y))
    show("z: " + " ".join(z))
"""
    return [FLAGS, FLAGS], sources(
        template,
        start=["[], []", "['p'], ['q']", "[], ['q']"],
        naming=[
            "z = x", "z = x if a else y", "z = y\nif a: z = x", "z = x or y", "z = same(x)", "z = pick(a, x, y)",
            "z = x if a else ['r']", "z = x if a else y if b else []", "z = list(x)",
        ],
        change=["z.append('n')", "z += ['n']", "if b: z.insert(0, 'n')", "z.clear()", "x.extend(['n'])"],
    )


def lists_inside_others():
    template = """
def pack(*lists): return lists
def name(**lists): return lists
def make():
    first, second = ["p"], []
    return [first, second]
def add(items): items.append("n")
def f(a, b):
    x, y = $start
    $holding
    $change
    show("x: " + " ".join(x) if x else "no x")
    show(("y: " + " ".join(y) if y else "no y") + ("." if a else "!"))
    show("first: " + " ".join(t[i]) if t[i] else "no first")
    show(("second: " + " ".join(t[j]) if t[j] else "no second") + ("." if b else "!"))
"""
    return [FLAGS, FLAGS], sources(
        template,
        start=["[], []", "['p'], ['q']"],
        holding=[
            *(f"i, j = 0, 1\n{making}" for making in [
                "t = [x, y]", "t = x, y", "t = [[], ['r']]", "t = [list(x), y + []]", "t = [x, x]", "t = list((x, y))",
                "t = [x, y] if a else [y, x]", "t = [x]\nt.append(y)", "t = [y]\nt.insert(0, x)", "t = [x] + [y]",
                "t = [v for v in (x, y)]", "t = [x if a else y, y]", "t = pack(x, y)", "t = make()\nx = t[0]",
                "t = [[x, y], [y, x]][b]", "t = [x, x]\nt[1] = y",
            ]),
            *(f"i, j = 'i', 'j'\n{making}" for making in [
                "t = {'i': x, 'j': y}", "t = {}\nt['i'] = x\nt['j'] = y", "t = name(i=x, j=y)",
                "t = {'i': x, 'j': []}\nif b: t['j'] = y", "t = {'in': {'i': x, 'j': y}}['in']",
                "t = {'i': []}\nt |= {'i': x, 'j': y}",
            ]),
        ],
        change=[
            "x.append('n')", "t[i].append('n')", "t[i if a else j].append('n')", "if b: t[j].extend(['n'])",
            "z = t[i if b else j]\nx.append('m')\nz += ['n']", "add(t[j])", "z = t[i]\nz.clear()",
            "z = list(t[i])\nz.append('n')", "for z in (t[i], y): z.append('n')",
            "for _, z in [(1, t[j]), (2, x)]: add(z)", "[add(z) for z in (x, t[j])]",
            "z, w = (t[i], y) if b else (y, x)\nz.append('n')", "{1: t[i]}.get(bool(a), y).append('n')",
            "for _, z in enumerate([t[i], y]): add(z)", "for z in filter(None, [t[i], y]): add(z)",
            "for _, z in {1: t[i]}.items(): add(z)", "for z in {1: t[i]}.values(): add(z)",
        ],
    )


def lists_made_when_needed():
    template = """
def f(a, b):
    t = $start
    k = "i" if a else "j"
    $first
    k = "i" if b else "j"
    $second
    if "i" in t: show("i: " + " ".join(t["i"]) + ("." if a else "!"))
    if t.get("j"): show("j: " + " ".join(t["j"]))
"""
    ways = [
        "t.setdefault(k, []).append(W)", "z = t.setdefault(k, ['r'])\nz += [W]", "t[k] = t.get(k, []) + [W]",
        "if k not in t: t[k] = []\nt[k].append(W)",
    ]
    first, second = ([way.replace("W", word) for way in ways] for word in ["'m'", "'n'"])
    return [FLAGS, FLAGS], sources(template, start=["{}", "{'i': ['p']}", "{'j': []}"], first=first, second=second)


def sums_in_place():
    template = """
PAIR = ("p", "q")
def pack(*words): return words
def grow(items): items += ("n",)
def f(a, b):
    x = $making
    y = x
    $change
    show("x: " + " ".join(x))
    show("y: " + " ".join(y))
"""
    return [FLAGS, FLAGS], sources(
        template,
        making=[
            "['p']", "('p',)", "PAIR", "PAIR[:1]", "['p', 'q'][1:]", "PAIR + ('r',)", "list(PAIR)", "tuple(['p'])",
            "[*PAIR]", "(*['p'], 'q')", "[w for w in PAIR]", "tuple(w for w in PAIR)", "pack('p')",
            "('p',) if a else ['q']", "[('p',), ['q']][a]", "[*{'p': 'q'}.items()][0]",
        ],
        change=["y += ('n',)", "if b: y += PAIR", "y += tuple(['n'])", "y += y", "grow(y)", "y += PAIR\nx += ('m',)"],
    )


def tables_with_two_names():
    template = """
def update(table, more): table |= more
def f(a, b):
    x, y = {"k": "p", "l": "q"}, {"k": "r"}
    $naming
    $change
    show("x: " + x["k"] + x["l"] + x.get("m", "-"))
    show("y: " + y["k"] + y.get("m", "-"))
    show("z: " + z["k"])
"""
    return [FLAGS, FLAGS], sources(
        template,
        naming=["z = x", "z = x if a else y", "z = y\nif a: z = x", "z = {'k': 's'}"],
        change=[
            "z |= {'k': 'n'}", "x |= {'m': 'n', 'k': 'o'}", "if b: z |= {'m': 'n'}", "z |= {'k': 'n'} if b else {}",
            "z |= y", "y['m'] = 'n'\nz |= y", "update(z, {'k': 'n'})",
        ],
    )


def sets_with_equal_items():
    template = """
def f(a, b):
    $making
    $counting
    show(("one" if size == 1 else "two" if size == 2 else "more") + (" same" if a == b else " other"))
"""
    return [range(4), range(4)], sources(
        template,
        making=[
            "x = {a, b}", "x = {a, a}", "x = {1, 2, 1}", "x = {*(a, b)}", "x = {n for n in (a, b)}",
            "x = {a}\nx.add(b)", "x = {'p'}\nif a == b: x.add('p')\nelse: x.add('q')", "x = {a, b} if a else {b}",
            "x = [a, b]", "x = (a, a)",
        ],
        counting=[
            "size = len(x)", "size = len(list(x))", "size = len([*x, 0])", "size = len([n for n in x])",
            "y = []\nfor n in x: y.append(n)\nsize = len(y)",
        ],
    )


def numbers_among_text():
    template = """
def f(a, n):
    $reading
    total = $arithmetic
    show(f"{word}: {total}")
    if total == 2: show("A pair")
"""
    return [FLAGS, range(3)], sources(
        template,
        reading=[
            "row = {'word': 'one', 'size': n}\nword, size = row['word'], row['size']",
            "row = {'word': 'one'}\nrow['size'] = n\nword, size = row['word'], row.get('size')",
            "word, size = ('one', n) if a else ('two', n)",
            "word, size = [('one', n), ('two', n)][a]",
            "word, size = {False: ('one', n), True: ('two', n)}[a]",
            "rows = {0: {'word': 'one', 'size': n}, 1: {'word': 'two', 'size': n}}\n"
            "word, size = rows[a]['word'], rows[a]['size']",
            "row = {'word': 'one', 'size': n}\nif a: row['word'] = 'two'\nword, size = row['word'], row['size']",
        ],
        arithmetic=["size + 1", "size + size", "size * 2", "2 * size", "size % 3"],
    )


def items_and_keys():
    template = """
def f(a):
    $making
    $going
"""
    return [FLAGS], sources(
        template,
        making=[
            "x = {'k': 'v', 'l': 'w'}", "x = {'k': 1, 'l': 2} if a else {'m': 3, 'n': 4}",
            "x = {'k': 'v', 'l': 'w'}\nif a: x['m'] = 'u'", "x = {'k': 'v'}\nx['l'] = 'w'\nx['k'] = 'u'",
            "x = {}\nx['k'] = 1\nx['l'] = 2", "x = [{'k': 'v', 'l': 'w'}, {'m': 'u', 'n': 't'}][a]",
            "x = ['k', 'l'] if a else {'m': 'u', 'n': 't'}", "x = ['k', 'l'] if a else ['m', 'n']",
        ],
        going=[
            "for key in x: show(f'Key {key}')", "[show(f'Key {key}') for key in x]",
            "first, second, *_ = x\nshow(f'{first} and {second}')", "show('Keys ' + ' '.join(x))",
        ],
    )


def edits_beside_blanks():
    template = """
def f(x, y):
    text = $edited
    if $test: show("Yes")
    else: show("No")
"""
    values = ["", " ", "-", "a", "b", "ab"]
    return [values, values], sources(
        template,
        edited=[
            "f'{x} {y}'.strip()", "(x + '-' + y).strip('-')", "f'{x}-{y}'.lstrip('-')", "f'{x}-{y}'.rstrip('-')",
            "f'{x}-{y}'.removeprefix('-')", "f'{x}-{y}'.removesuffix('-')", "f'{x}-{y}'.replace('a-', '')",
            "('%s' % f'{x} {y}'.strip()).lower()", "f'{x}!{y}'.strip()", "f'{x}!{y}'.replace('-', '')",
        ],
        test=["text", "text == ''", "text == 'b'", "text + '.' == 'b.'"],
    )


def tests_that_look_alike():
    template = """
def f(x):
    match x:
        case $first: text = "A"
        case _: text = "B"
    match x:
        case $second: show(text + "C")
        case _: show(text + "D")
"""
    tests = ["x", "x is True", "x is False", "x == 0", "x == 1", "x in (0, 5)", "x is None", "x == ''"]
    cases = ["True", "False", "None", "0", "''", "[]", "[_]", *(f"_ if {test}" for test in tests)]
    values = [None, False, True, 0, 1, 2, 5, "", "a", [], [0], [0, 0], {}]
    return [values], sources(template, first=cases, second=cases)


def ways_out_of_a_cleanup():
    template = """
def word(): return "w"
def work(a, b, steps):
    for step in ("1", "2"):
        try:
            steps.append(step)
            if a: $first
            try:
                if b: $second
                steps.append("on")
            finally:
                steps.append(word())
        finally:
            $cleanup
    return "end"
def f(a, b):
    steps = []
    result = work(a, b, steps)
    show(" ".join(steps) + ": " + result)
"""
    exits = ["pass", "return 'early'", "break", "continue"]
    cleanups = ["steps.append('z')", "if b: steps.append('z')"]
    return [FLAGS, FLAGS], sources(template, first=exits, second=exits, cleanup=cleanups)


def changes_of_case():
    texts = map("".join, itertools.product("aΣΟ中1 ", repeat=3))
    shows = "".join(f"    show({text!r}.$method())\n" for text in texts)
    return [], sources(f"\ndef f():\n{shows}", method=["upper", "lower", "capitalize", "title"])


FAMILIES = [
    lists_with_two_names, lists_inside_others, lists_made_when_needed, sums_in_place, tables_with_two_names,
    sets_with_equal_items, numbers_among_text, items_and_keys, edits_beside_blanks, tests_that_look_alike,
    ways_out_of_a_cleanup, changes_of_case,
]


def check(family):
    folder, (arguments, made) = family.__name__, family()
    paths = write_numbered(folder, made)
    found, wrong = listed(folder), 0
    for path, source in paths.items():
        shown, faults = shown_by_line(source, arguments), []
        for line in found[path].keys() | shown.keys():
            variants, real = set(found[path].get(line, {})), shown.get(line, set())
            faults += [f"line {line} is marked"] * (None in variants)
            variants.discard(None)
            faults += [f"{text!r} is missing" for text in real if not any(fits(one, text) for one in variants)]
            faults += [f"{one!r} is never shown" for one in variants if not any(fits(one, text) for text in real)]
        if faults and wrong < 3:
            print(f"{path}: {'; '.join(faults)}{source}")
        wrong += bool(faults)

    print(f"{folder}: {wrong} of {len(paths)} wrong")
    return wrong == 0


if __name__ == "__main__":
    sys.exit(not all([check(family) for family in FAMILIES]))
