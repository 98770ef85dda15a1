#!/usr/bin/env python3
"""Compares the built program with Python itself, to catch a wrong quote that looks exact.

Each source has a function `f`, which is really run with every combination of its family's arguments.
Every sentence that it shows has to be listed, or else one of the calls that led there has to be marked.
A line that ends in `# exact` has to list just the sentences that it shows, and have no mark.

A source with a line `---` is tried as one file, and again as two. `~` is then the first one's module.
"""
import contextlib
import copy
import itertools
import os
import re
import sys
import traceback
import types

from support.files import write_files
from support.reports import fits, listed
from support.running import FLAGS
from support.templates import sources

# What the programs can use, and the built program can't see.
UNSEEN = {
    "same": lambda value: value, "drain": lambda value: isinstance(value, str) or value.clear(),
    "Widget": type("Widget", (), {"tr": lambda self, text: text}),
}


def own_translation_helpers():
    function = """
TEXTS = {"saved": "Your file was saved", "done": "Finished"}
def look_up(key): return TEXTS[key]
$helper
---
def f(): show(~$name("saved") + ".")
"""
    method = """
class Translator:
    TEXTS = {"saved": "Your file was saved"}
    $helper
translator = Translator()
---
class Screen(~Translator):
    def tell(self): show($owner.$name("saved") + ".")
def f(): Screen().tell()
"""
    functions = [
        "def $name(key): return TEXTS.get(key, key)", "$name = lambda key: TEXTS[key]", "$name = look_up",
        "@same\ndef $name(key): return look_up(key)", "$name = same(look_up)", "def $name(key): return TEXTS['done']",
        "def ugettext(key): return TEXTS[key]\ndef $name(key): return ugettext(key)",
        "if same(1):\n    def $name(key): return TEXTS[key]\nelse:\n    def $name(key): return key",
        "class A:\n    def find(self, key): return TEXTS[key]\n$name = A().find",
        "def make(): return lambda key: TEXTS[key]\n$name = make()",
        "def start():\n    global $name\n    $name = look_up\nstart()",
    ]
    methods = [
        "def $name(self, key): return self.TEXTS[key]", "@classmethod\ndef $name(cls, key): return cls.TEXTS[key]",
        "def __init__(self): self.texts = {'saved': 'It was saved'}\ndef $name(self, key): return self.texts[key]",
        "def __init__(self): self.$name = lambda key: self.TEXTS[key]",
    ]
    return [], [
        *sources(function, helper=functions, name=["tr", "_", "gettext"]),
        *sources(method, helper=methods, owner=["self", "~translator"], name=["tr", "_"]),
    ]


def other_translation_helpers():
    template = """
import gettext
class Unrelated:
    def tr(self, key): return "Other words"
$helper
---
class Screen(Widget):
    def tell(self): show(self.tr("Open a file") + ".")  # exact
def f():
    Screen().tell()
    show(~_("Come back soon") + "!")  # exact
"""
    helpers = [
        "def _(text): return text", "def _(text): return same(text)", "_ = gettext.gettext", "_ = same",
        "from gettext import gettext as _", "@same\ndef _(text): return gettext.gettext(text)",
        "_ = gettext.translation('my app', languages=['de'], fallback=True).gettext",
    ]
    return [], sources(template, helper=helpers)


def overrides():
    template = """
from typing import Generic, TypeVar
class Dialog(Generic[TypeVar("T")]):
    TITLE = $old
    def title(self): return $old
    def warn(self, why): show("Oops, " + why)
    def fill(self, parts): parts.append($old)
    def open(self):
        show(self.TITLE + "!")
        show(self.title() + "?")
        self.warn($old)
        parts = ["First"]
        self.fill(parts)
        show(" ".join(parts))
---
class Urgent:
    TITLE = "Hurry"
    def title(self): return "Hurry"
    def warn(self, why): show("Help, " + why)
    def fill(self, parts): parts.append("Hurry")
def f():
    ~Dialog().open()
    make().open()
$heir
"""
    heirs = [
        "class make(Urgent, ~Dialog): pass", "class Loud(Urgent): pass\nclass make(Loud, ~Dialog): pass",
        "class make(~Dialog[int]): TITLE = 'Hurry'", "class make(Urgent, ~Dialog[int]): pass",
        "if same(1):\n    class make(~Dialog): TITLE = 'Hurry'",
        "try:\n    class make(Urgent, ~Dialog): pass\nexcept ImportError: pass",
        "if same(1):\n    class Middle(~Dialog): pass\nclass make(Middle): TITLE = 'Hurry'",
        "if same(1):\n    class Loud: TITLE = 'Hurry'\nclass make(Loud, ~Dialog): pass",
        "def make():\n    class Alarm(Urgent, ~Dialog): pass\n    return Alarm()",
        "Base = ~Dialog[int]\nclass make(Base): TITLE = 'Hurry'",
        "class make(~Dialog):\n    def __init__(self): setattr(self, 'TITLE', 'Hurry')",
        "class make(~Dialog):\n    def __init__(self): setattr(self, same('title').upper(), 'Hurry')",
        "def make():\n    dialog = ~Dialog()\n    setattr(dialog, 'TITLE', 'Hurry')\n    return dialog",
    ]
    return [], sources(template, heir=heirs, old=["'Please note'", "'Note'"])


def suppliers():
    """Every way for four classes to inherit from each other, with text in two of them."""
    def classes(names):
        *earlier, name = names
        if not earlier:
            return [""]
        lists = [", ".join(bases) for size in range(3) for bases in itertools.permutations(earlier, size)]
        return [f"{start}class {name}({bases}): ${name}\n" for start in classes(earlier) for bases in lists]

    made = []
    for source, worded in itertools.product(classes(["ABC", *"ABCD"]), ["AB", "AC", "BC"]):
        [source] = sources(source, **{name: [f"HINT = 'Hint {name}'" if name in worded else "pass"] for name in "ABCD"})
        source = f"from abc import ABC\n{source}def f(): show(D.HINT + '.')  # exact\n"
        with contextlib.suppress(TypeError, AttributeError):  # Python refuses the order, or D has no text.
            exec(source + "D.HINT", {})
            made.append(source)
    return [], made


def items_from_either_end():
    template = """
def f(a, given):
    $start
    steps[$first] = "call us"
    steps[$second] = "post it"
    show("Then " + steps[$read])$exact
"""
    places = dict(first=["0", "1", "-1"], second=["1", "-1", "-2"], read=["0", "1", "-1", "-2"])
    known = [
        "steps = ['open', 'wait']", "steps = ['open', 'wait'] + (['pay'] if a else [])",
        "steps = {0: 'open', 1: 'wait', -1: 'pay', -2: 'go'}",
    ]
    return [FLAGS, [["§"] * 2, ["§"] * 3]], [
        *sources(template, start=known, exact=["  # exact"], **places),
        *sources(template, start=["steps = given"], exact=[""], **places),
    ]


def calls_inside_constants():
    template = """
$constant
$change
def tell(got): show(f"- {got}")
---
def f():
    for got in $items: $showing
"""
    shapes = [
        ("MENU = [same('Open a file')]", "~MENU"), ("MENU = (same('Open a file'), 1)", "[~MENU[0]]"),
        ("MENU = [dict(title='Open a file')]", "[item['title'] for item in ~MENU]"),
        ("MENU = {'open': same('Open a file')}", "~MENU.values()"), ("MENU = {1: [same('Open a file')]}", "~MENU.get(1)"),
        ("MENU = {same('Open a file'): 1}", "~MENU"), ("MENU = dict(open='Open a file')", "[~MENU['open']]"),
        ("MENU = []\nMENU.append(same('Open a file'))", "~MENU"), ("MENU = [same(x) for x in ['a b', 'c d']]", "~MENU"),
        ("MENU = {}\nMENU['open'] = same('Open a file')", "[~MENU['open']]"),
        ("class MENU: ITEMS = [same('Open a file')]", "~MENU.ITEMS"),
    ]
    changes, showings = ["", "def reset(): MENU.clear()"], ["show(f'- {got}')", "~tell(got)"]
    return [], [
        source for constant, items in shapes
        for source in sources(template, constant=[constant], items=[items], change=changes, showing=showings)
    ]


def later_rounds():
    template = """
def f(name, given):
    a = b = c = name
    notes, table = [name], {"note": name, "id": name}
    $loop
        show(f"Status: {$read}")
        show(f"Job {name}")  # exact
        show(f"Job {given['id']}")$exact
        $step
"""
    routes = [
        ("a", "a = $text"), ("a", "a = b; b = c; c = $text"), ("same(a)", "a, b, c = b, c, $text"),
        ("a", "if same(1): a = $text; continue"), ("a", "for _ in same('x'): a = b; b = $text"),
        ("a", "b = c = name\nfor _ in same('xy'): b = c; c = $text\na = b"),
        ("notes[-1]", "notes.append($text)"), ("notes[0]", "notes[0] = $text"), ("table['note']", "table['note'] = $text"),
        ("given['note']", "given['note'] = a; a = $text"), ("given[same('note')]", "given['note'] = $text"),
    ]
    loops = ["for _ in same(range(5)):", "n = 0\nwhile (n := n + 1) < 6:"]

    # Literal text that a loop stores in a table from elsewhere marks its other entries too.
    texts = [("same('still busy')", "  # exact"), ("'still busy'", "")]
    return [["§"], [{"note": "§", "id": 1}]], [
        source for read, step in routes for text, exact in texts
        for source in sources(template, read=[read], step=[step], loop=loops, text=[text], exact=[exact])
    ]


def text_from_methods():
    template = """
import io, queue, string
$top
---
import io, queue, string
def f(name, order):
    $body
    show(f"News: {got}")
    order.fail("no ink left")
    show(f"Order {order.size()} {io.StringIO('§').read()}")  # exact
"""
    routes = [
        ("", "got = 'disk is full'.encode().decode()"), ("", "got = string.Template('Hello there').substitute()"),
        ("", "out = io.StringIO(); out.write('all is well'); got = out.getvalue()"),
        ("", "out = io.StringIO(); n = out.write('all is well'); out.seek(0); got = out.read()"),
        ("", "with io.StringIO() as out: out.writelines(['all is well']); got = out.getvalue()"),
        ("", "out = io.StringIO()\nfor _ in same('xy'): got = out.getvalue(); out.write('all is well')"),
        ("", "out = io.StringIO(); (out if name else same(0)).write('all is well'); got = out.getvalue()"),
        ("", "jobs = queue.Queue(); jobs.put('all is well'); got = jobs.get_nowait()"),
        ("", "fill = string.Template('Hello there').substitute; got = fill()"),
        ("HELLO = string.Template('Hello there')", "got = ~HELLO.substitute()"),
        ("HELLO = {1: string.Template('Hello there')}", "got = ~HELLO[1].substitute()"),
        ("@same\ndef hello(): return string.Template('Hello there')", "got = ~hello().substitute()"),
        ("def fill(out): out.write('all is well')", "out = io.StringIO(); ~fill(out); got = out.getvalue()"),
        ("OUT = io.StringIO()\n@same\ndef fill(): OUT.write('all is well')", "~fill(); got = ~OUT.getvalue()"),
        ("", "out = io.StringIO(); same(lambda: out.write('all is well'))(); got = out.getvalue()"),
        (
            "",
            "class B:\n    def __init__(self): self.hello = string.Template('Hello there')\n"
            "    def text(self): return self.hello.substitute()\ngot = B().text()",
        ),
        (
            "",
            "class B:\n    out = io.StringIO()\n    def text(self): return self.out.getvalue()\n"
            "    def fill(self): self.out.write('all is well')\nB().fill(); got = B().text()",
        ),
        ("@same\ndef oops(why): show('Oops, ' + string.Template(why).substitute())", "got = name; ~oops('no ink left')"),
    ]
    order = type("Order", (), {"fail": lambda self, why: None, "size": lambda self: 1})()
    return [["§"], [order]], [source for top, body in routes for source in sources(template, top=[top], body=[body])]


def enumerations():
    template = """
import enum
from enum import Enum, Enum as Choices
WAITING = "waiting for payment"
$definition
ALL = list(Status)
def parse(name): return Status[name]
---
$imports
def f():
    for status in $members:
        show("Your order is " + $wording)
        show(f"Its code has {len(status.name)} letters")  # exact
"""
    kinds = [
        ("class Status(Enum): NEW = 'on its way'", "status.value"), ("class Status(Choices): NEW = WAITING", "status._value_"),
        ("class Status(enum.Enum): NEW = same(WAITING)", "'{0.value}'.format(status)"),
        ("class Base(Enum): pass\nif same(1):\n    class Status(Base): NEW = 1, WAITING", "status.value[1]"),
        ("class Status(str, Enum): NEW = WAITING", "status"), ("class Status(enum.StrEnum): NEW = WAITING", "status.upper()"),
        ("Status = Enum('Status', {'NEW': WAITING})", "status.value"),
        ("class Status(Enum):\n    NEW = WAITING\n    def __str__(self): return self.value", "str(status)"),
        ("class Status(Enum):\n    NEW = WAITING\n    def words(self): return self.value", "status.words()"),
        ("class Status(Enum):\n    NEW = 1, WAITING\n    def __init__(self, code, text): self.label = text", "status.label"),
    ]
    members = [
        "~Status", "[~Status['NEW']]", "~Status.__members__.values()", "[getattr(~Status, same('NEW'))]", "reversed(~Status)",
    ]
    return [], [
        source for definition, wording in kinds
        for imports, ways in [("", members), ("from ui import ALL, parse", ["ALL", "[parse('NEW')]"])]
        for source in sources(template, definition=[definition], wording=[wording], imports=[imports], members=ways)
    ]


def repeated_patterns():
    template = """
def f(given, other):
    value = $value
    match value:
        case $pattern: subject = "This"
        case _: subject = "These"
    $between
    match value:
        case $pattern: verb = "is"
        case _: verb = "are"
    show(subject + " " + verb)$exact
"""
    tables = [
        "{'n': 1}", "{'n': 1 | 3, **rest}", "{'n': n} if n == 1", "{'n': int(n)}", "{'tags': [_]}", "{'tags': ['a', *_]}",
        "{'tags': tags} if len(tags) == 1", "{'n': _, **rest} if rest",
    ]
    lists = ["[_, *_]", "[*_, {'n': 1}]", "[_, *rest] if rest", "[{'tags': [_, *_]}]", "[_] | [_, _, _, *_]"]
    steps = [
        ("pass", "  # exact"), ("same(other); size = len(value)", "  # exact"), ("value.clear()", ""),
        ("drain(value)", ""), ("drain(given)", ""), ("value = other", ""), ("if 'n' in value: value['n'] = 'x'", ""),
        ("if 'tags' in value: drain(value['tags'])", ""), ("if 'tags' in value: value['tags'].insert(0, 'b')", ""),
        ("for row in value: drain(row)", ""),
    ]
    one, two = {"n": 1, "tags": ["a"]}, {"n": "x"}
    return [[one, two, [], [one], [two, one]], [{}]], [
        source for between, exact in steps for value, patterns in [("given", tables + lists), ("[given]", lists[1::2])]
        for source in sources(template, value=[value], pattern=patterns, between=[between], exact=[exact])
    ]


def repeated_readings():
    template = """
import re
def f(names, line):
    $start
    subject = "This" if $test else "These"
    $between
    show(subject + (" is" if $test else " are"))$exact
"""
    of_lists = [
        "len(set(names)) == 1", "len(frozenset(list(names))) > 1", "set(names) == {'a'}", "'b' in tuple(names)",
        "set(names).issubset(['a'])", "len(set(name.title() for name in names)) == 1", "len(names.copy()) == 1",
    ]
    of_texts = [
        "len(line.split()) == 1", "line.isupper()", "line.strip().split(' ')[0].istitle()", "line.casefold() == 'ab'",
        "len(set(line.replace('B', 'A'))) == 1", "re.match('AB', line)", "line.partition(' ')[1]",
    ]
    steps = [
        ("pass", "pass", "  # exact"), ("pass", "count = len(set(names))", "  # exact"),
        ("pass", "names.append('b'); line += ' x'", ""), ("pass", "drain(names); line = same('Cd')", ""),
        ("box = {1: names}", "drain(box[1])", ""), ("def empty(): names.clear()", "same(empty)()", ""),
    ]
    iterators = ["names = iter(names)", "names = (name for name in names)", "def each(): yield 'b'\nnames = each()"]
    return [[["a"], ["a", "b"]], ["AB", "Ab cd"]], [
        *(
            source for start, between, exact in steps
            for source in sources(template, test=of_lists + of_texts, start=[start], between=[between], exact=[exact])
        ),
        *sources(template, test=of_lists[:5] + of_texts[:4], start=["pass"], between=["same(line)"], exact=["  # exact"]),
        *sources(template, test=of_lists[:5], start=iterators, between=["pass"], exact=[""]),
    ]


def orders():
    template = """
def f(a, b):
    show("It" + (" one" if $first else "") + (" two" if $second else ""))  # exact
"""
    tests = [f"a {operator} b" for operator in ["<", "==", ">", "!=", "<="]] + ["b < a", "b == a"]
    texts = ["a < 'q'", "a == 'q'", "'q' < a", "a >= 'q'"]
    return ["pqr", "pqr"], [*sources(template, first=tests, second=tests), *sources(template, first=texts, second=texts)]


def orders_of_sets():
    template = """
def f(a, b):
    show("It" + (" one" if a $first b else "") + (" two" if a $second b else ""))  # exact
"""
    pairs = [("<", ">"), ("<=", ">="), ("<", "=="), ("<=", "==")]
    return [[{1}, {2}, {1, 2}]] * 2, [source for one, two in pairs for source in sources(template, first=[one], second=[two])]


FAMILIES = [
    own_translation_helpers, other_translation_helpers, overrides, suppliers, items_from_either_end,
    calls_inside_constants, later_rounds, text_from_methods, enumerations,
    repeated_patterns, repeated_readings, orders, orders_of_sets,
]


def really_shown(files, arguments):
    """Returns each sentence, with the places of the calls that led to it. The innermost comes last."""
    shown = set()

    def show(text):
        shown.add((text, tuple((at.filename, at.lineno) for at in traceback.extract_stack() if at.filename in files)))

    for path, source in files.items():
        module = types.ModuleType(os.path.basename(path).removesuffix(".py"))
        sys.modules[module.__name__] = module
        vars(module).update(UNSEEN, show=show)
        exec(compile(source, path, "exec"), vars(module))
    for values in itertools.product(*arguments):
        module.f(*copy.deepcopy(values))
    return shown


def faults_in(files, arguments, found):
    def variants_at(path, line):
        return found.get(path, {}).get(line, {})

    shown = really_shown(files, arguments)
    assert shown, f"{files} shows nothing"
    for text, places in shown:
        variants = [variant for place in places for variant in variants_at(*place)]
        if None not in variants and not any(fits(variant, text) for variant in variants):
            yield f"{text!r} is missing"

    for path, source in files.items():
        for line, code in enumerate(source.split("\n"), 1):
            real = [text for text, places in shown if places[-1] == (path, line)]
            for variant in variants_at(path, line) if code.endswith("# exact") else ():
                if variant is None:
                    yield f"line {line} is marked"
                elif not any(fits(variant, text) for text in real):
                    yield f"{variant!r} is never shown"


def check(family):
    folder, (arguments, made) = family.__name__, family()
    made = [*made]
    joined = [re.sub("---|~|from ui import .*", "", source) for source in made]
    singles = [write_files({f"{folder}/p{at}.py": source}) for at, source in enumerate(joined)]
    found = listed(folder)
    trials = [(files, found) for files in singles]

    # Each has a root of its own, since a method's name counts in all the files under one.
    for at, source in enumerate(made):
        if "---" in source:
            root, (helpers, caller) = f"{folder}{at}", source.split("---")
            caller = "import ui" * ("~" in caller) + caller.replace("~", "ui.")
            files = write_files({f"{root}/ui.py": helpers, f"{root}/p.py": caller})
            trials.append((files, listed(root, others=["--root", root])))

    wrong = 0
    for files, found in trials:
        faults = sorted({*faults_in(files, arguments, found)})
        if faults and wrong < 3:
            print(f"{[*files][-1]}: {'; '.join(faults)}", *files.values(), sep="")
        wrong += bool(faults)

    print(f"{folder}: {wrong} of {len(trials)} wrong")
    return wrong == 0


if __name__ == "__main__":
    sys.exit(not all([check(family) for family in FAMILIES]))
