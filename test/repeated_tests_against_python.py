#!/usr/bin/env python3
"""Compares the built program with Python itself, on patterns, readings and orders that are tested twice.

Whatever is shown has to be listed or marked. support/families.py says how the sources are written.
"""
import sys

from support.families import check_families
from support.templates import sources


def repeated_patterns():
    template = """
def f(given, other):
    value = $value
    match value:
        case $pattern: subject = "This"
        case _: subject = "These"
    $between
    match value:
        case $pattern: verb = "is"
        case _: verb = "are"
    show(subject + " " + verb)$exact
"""
    tables = [
        "{'n': 1}", "{'n': 1 | 3, **rest}", "{'n': n} if n == 1", "{'n': int(n)}", "{'tags': [_]}", "{'tags': ['a', *_]}",
        "{'tags': tags} if len(tags) == 1", "{'n': _, **rest} if rest",
    ]
    lists = ["[_, *_]", "[*_, {'n': 1}]", "[_, *rest] if rest", "[{'tags': [_, *_]}]", "[_] | [_, _, _, *_]"]
    steps = [
        ("pass", "  # exact"), ("same(other); size = len(value)", "  # exact"), ("value.clear()", ""),
        ("drain(value)", ""), ("drain(given)", ""), ("value = other", ""), ("if 'n' in value: value['n'] = 'x'", ""),
        ("if 'tags' in value: drain(value['tags'])", ""), ("if 'tags' in value: value['tags'].insert(0, 'b')", ""),
        ("for row in value: drain(row)", ""),
    ]
    one, two = {"n": 1, "tags": ["a"]}, {"n": "x"}
    return [[one, two, [], [one], [two, one]], [{}]], [
        source for between, exact in steps for value, patterns in [("given", tables + lists), ("[given]", lists[1::2])]
        for source in sources(template, value=[value], pattern=patterns, between=[between], exact=[exact])
    ]


def repeated_readings():
    template = """
import re
def f(names, line):
    $start
    subject = "This" if $test else "These"
    $between
    show(subject + (" is" if $test else " are"))$exact
"""
    of_lists = [
        "len(set(names)) == 1", "len(frozenset(list(names))) > 1", "set(names) == {'a'}", "'b' in tuple(names)",
        "set(names).issubset(['a'])", "len(set(name.title() for name in names)) == 1", "len(names.copy()) == 1",
    ]
    of_texts = [
        "len(line.split()) == 1", "line.isupper()", "line.strip().split(' ')[0].istitle()", "line.casefold() == 'ab'",
        "len(set(line.replace('B', 'A'))) == 1", "re.match('AB', line)", "line.partition(' ')[1]",
    ]
    steps = [
        ("pass", "pass", "  # exact"), ("pass", "count = len(set(names))", "  # exact"),
        ("pass", "names.append('b'); line += ' x'", ""), ("pass", "drain(names); line = same('Cd')", ""),
        ("box = {1: names}", "drain(box[1])", ""), ("def empty(): names.clear()", "same(empty)()", ""),
    ]
    iterators = ["names = iter(names)", "names = (name for name in names)", "def each(): yield 'b'\nnames = each()"]
    return [[["a"], ["a", "b"]], ["AB", "Ab cd"]], [
        *(
            source for start, between, exact in steps
            for source in sources(template, test=of_lists + of_texts, start=[start], between=[between], exact=[exact])
        ),
        *sources(template, test=of_lists[:5] + of_texts[:4], start=["pass"], between=["same(line)"], exact=["  # exact"]),
        *sources(template, test=of_lists[:5], start=iterators, between=["pass"], exact=[""]),
    ]


def orders():
    template = """
def f(a, b):
    show("It" + (" one" if $first else "") + (" two" if $second else ""))  # exact
"""
    tests = [f"a {operator} b" for operator in ["<", "==", ">", "!=", "<="]] + ["b < a", "b == a"]
    texts = ["a < 'q'", "a == 'q'", "'q' < a", "a >= 'q'"]
    return ["pqr", "pqr"], [*sources(template, first=tests, second=tests), *sources(template, first=texts, second=texts)]


def orders_of_sets():
    template = """
def f(a, b):
    show("It" + (" one" if a $first b else "") + (" two" if a $second b else ""))  # exact
"""
    pairs = [("<", ">"), ("<=", ">="), ("<", "=="), ("<=", "==")]
    return [[{1}, {2}, {1, 2}]] * 2, [source for one, two in pairs for source in sources(template, first=[one], second=[two])]


if __name__ == "__main__":
    sys.exit(not check_families([repeated_patterns, repeated_readings, orders, orders_of_sets]))
