#!/usr/bin/env python3
"""Compares the built program with Python itself, on items that are set and read from either end of a list.

Whatever is shown has to be listed or marked. support/families.py says how the sources are written.
"""
import sys

from support.families import check_families
from support.running import FLAGS
from support.templates import sources


def items_from_either_end():
    template = """
def f(a, given):
    $start
    steps[$first] = "call us"
    steps[$second] = "post it"
    show("Then " + steps[$read])$exact
"""
    places = dict(first=["0", "1", "-1"], second=["1", "-1", "-2"], read=["0", "1", "-1", "-2"])
    known = [
        "steps = ['open', 'wait']", "steps = ['open', 'wait'] + (['pay'] if a else [])",
        "steps = {0: 'open', 1: 'wait', -1: 'pay', -2: 'go'}",
    ]
    return [FLAGS, [["§"] * 2, ["§"] * 3]], [
        *sources(template, start=known, exact=["  # exact"], **places),
        *sources(template, start=["steps = given"], exact=[""], **places),
    ]


if __name__ == "__main__":
    sys.exit(not check_families([items_from_either_end]))
