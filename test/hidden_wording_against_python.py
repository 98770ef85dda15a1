#!/usr/bin/env python3
"""Compares the built program with Python itself, on wording that passes through code which isn't followed.

Whatever is shown has to be listed or marked. support/families.py says how the sources are written.
"""
import sys

from support.families import check_families
from support.templates import sources


def calls_inside_constants():
    template = """
$constant
$change
def tell(got): show(f"- {got}")
---
def f():
    for got in $items: $showing
"""
    shapes = [
        ("MENU = [same('Open a file')]", "~MENU"), ("MENU = (same('Open a file'), 1)", "[~MENU[0]]"),
        ("MENU = [dict(title='Open a file')]", "[item['title'] for item in ~MENU]"),
        ("MENU = {'open': same('Open a file')}", "~MENU.values()"), ("MENU = {1: [same('Open a file')]}", "~MENU.get(1)"),
        ("MENU = {same('Open a file'): 1}", "~MENU"), ("MENU = dict(open='Open a file')", "[~MENU['open']]"),
        ("MENU = []\nMENU.append(same('Open a file'))", "~MENU"), ("MENU = [same(x) for x in ['a b', 'c d']]", "~MENU"),
        ("MENU = {}\nMENU['open'] = same('Open a file')", "[~MENU['open']]"),
        ("class MENU: ITEMS = [same('Open a file')]", "~MENU.ITEMS"),
    ]
    changes, showings = ["", "def reset(): MENU.clear()"], ["show(f'- {got}')", "~tell(got)"]
    return [], [
        source for constant, items in shapes
        for source in sources(template, constant=[constant], items=[items], change=changes, showing=showings)
    ]


def later_rounds():
    template = """
def f(name, given):
    a = b = c = name
    notes, table = [name], {"note": name, "id": name}
    $loop
        show(f"Status: {$read}")
        show(f"Job {name}")  # exact
        show(f"Job {given['id']}")$exact
        $step
"""
    routes = [
        ("a", "a = $text"), ("a", "a = b; b = c; c = $text"), ("same(a)", "a, b, c = b, c, $text"),
        ("a", "if same(1): a = $text; continue"), ("a", "for _ in same('x'): a = b; b = $text"),
        ("a", "b = c = name\nfor _ in same('xy'): b = c; c = $text\na = b"),
        ("notes[-1]", "notes.append($text)"), ("notes[0]", "notes[0] = $text"), ("table['note']", "table['note'] = $text"),
        ("given['note']", "given['note'] = a; a = $text"), ("given[same('note')]", "given['note'] = $text"),
    ]
    loops = ["for _ in same(range(5)):", "n = 0\nwhile (n := n + 1) < 6:"]

    # Literal text that a loop stores in a table from elsewhere marks its other entries too.
    texts = [("same('still busy')", "  # exact"), ("'still busy'", "")]
    return [["§"], [{"note": "§", "id": 1}]], [
        source for read, step in routes for text, exact in texts
        for source in sources(template, read=[read], step=[step], loop=loops, text=[text], exact=[exact])
    ]


def text_from_methods():
    template = """
import io, queue, string
$top
---
import io, queue, string
def f(name, order):
    $body
    show(f"News: {got}")
    order.fail("no ink left")
    show(f"Order {order.size()} {io.StringIO('§').read()}")  # exact
"""
    routes = [
        ("", "got = 'disk is full'.encode().decode()"), ("", "got = string.Template('Hello there').substitute()"),
        ("", "out = io.StringIO(); out.write('all is well'); got = out.getvalue()"),
        ("", "out = io.StringIO(); n = out.write('all is well'); out.seek(0); got = out.read()"),
        ("", "with io.StringIO() as out: out.writelines(['all is well']); got = out.getvalue()"),
        ("", "out = io.StringIO()\nfor _ in same('xy'): got = out.getvalue(); out.write('all is well')"),
        ("", "out = io.StringIO(); (out if name else same(0)).write('all is well'); got = out.getvalue()"),
        ("", "jobs = queue.Queue(); jobs.put('all is well'); got = jobs.get_nowait()"),
        ("", "fill = string.Template('Hello there').substitute; got = fill()"),
        ("HELLO = string.Template('Hello there')", "got = ~HELLO.substitute()"),
        ("HELLO = {1: string.Template('Hello there')}", "got = ~HELLO[1].substitute()"),
        ("@same\ndef hello(): return string.Template('Hello there')", "got = ~hello().substitute()"),
        ("def fill(out): out.write('all is well')", "out = io.StringIO(); ~fill(out); got = out.getvalue()"),
        ("OUT = io.StringIO()\n@same\ndef fill(): OUT.write('all is well')", "~fill(); got = ~OUT.getvalue()"),
        ("", "out = io.StringIO(); same(lambda: out.write('all is well'))(); got = out.getvalue()"),
        (
            "",
            "class B:\n    def __init__(self): self.hello = string.Template('Hello there')\n"
            "    def text(self): return self.hello.substitute()\ngot = B().text()",
        ),
        (
            "",
            "class B:\n    out = io.StringIO()\n    def text(self): return self.out.getvalue()\n"
            "    def fill(self): self.out.write('all is well')\nB().fill(); got = B().text()",
        ),
        ("@same\ndef oops(why): show('Oops, ' + string.Template(why).substitute())", "got = name; ~oops('no ink left')"),
    ]
    order = type("Order", (), {"fail": lambda self, why: None, "size": lambda self: 1})()
    return [["§"], [order]], [source for top, body in routes for source in sources(template, top=[top], body=[body])]


if __name__ == "__main__":
    sys.exit(not check_families([calls_inside_constants, later_rounds, text_from_methods]))
