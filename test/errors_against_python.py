#!/usr/bin/env python3
"""Compares the built program with Python itself, on messages that may show a caught error.

Each program catches an error, takes it along a route, and shows some part of it or none. It's really
run. Wherever the wording is shown, one of the calls that led there has to be marked, and no other call
may be. Its sentences and their lines have to be those of a twin, in which the error is an ordinary
unknown value. That goes for one file and for two. An argument gives the number of programs.
"""
import os
import random
import re
import sys
import traceback
import types

from support.files import write_files
from support.reports import listed
from support.running import FLAGS
from support.templates import sources

WORDING = "raised words"


class Fault(Exception):
    message, filename, errno, items = WORDING, "a.txt", 28, ("pen",)


def work(fails):
    if fails:
        raise Fault(WORDING)


# What the programs can use, and the built program can't see.
UNSEEN = {
    "Fault": Fault, "work": work, "record": lambda *values: None, "same": lambda value: value,
    "run": lambda function: function(),
}

# `X` is the error.
PARTS = [
    "X", "X", "str(X)", "repr(X)", "f'{X!r}'", "X.args", "X.args[0]", "X.args[-1].upper()", "X.message", "same(X)",
    "getattr(X, 'message', None)", "str(X).splitlines()[0]", "X.message.encode().decode()", "X.__str__()",
    "' '.join(map(str, X.args))", "'{0.message}'.format(X)", "'{it.args[0]}'.format(it=X)", "('%s' % X.args)",
    "X.errno", "X.filename.upper()", "X.items", "type(X)", "type(X).__name__", "isinstance(X, OSError)",
    "hasattr(X, 'message')", "getattr(X, 'errno', None)", "len(X.args)", "('Full' if 'disk' in str(X) else 'Other')",
]

SHOWING = [
    'show(f"Failed: {X}.")', "show('Failed: %s, %s' % (name, X))", "show('Failed: ' + str(X))",
    "show('Failed: {why}'.format(why=X))", "show(' '.join(['Failed:', str(X)]))", "show('{0} failed'.format(name, X))",
]

# These are only for the error itself.
FIELDS = ["show('Failed: {0.filename}'.format(X))", "show('{0}: {it.message}'.format(name, it=X))"]

# Each has its helpers, any class of the caller's, and the body of `f`. `~` is the helpers' module. A line
# that begins with `!` catches an error, and `$kept` is what's kept of it. `$shown` shows what has got to
# `got`. `#` is the program's number, since a method's name counts in all the files under the root.
ROUTES = [
    ("", "!got = $kept; $shown"),
    ("", "!record(e); e.add_note(name); got = $kept; $shown"),
    ("", "got = None\n!got = $kept\nif got is not None: $shown"),
    ("", "got = None\nfor _ in range(n):\n    if got is not None: $shown\n    !got = $kept"),
    ("", "got = last = None\nwhile same(n):\n    if got is not None: $shown\n    got, n = last, n - 1\n    !last = $kept"),
    ("", "ok, got = True, name\n!ok, got = False, $kept\nif ok: show(f'Saved {got}')\nelse: $shown"),
    ("", "kept = []\n!kept.append($kept)\nfor got in kept: $shown"),
    ("", "kept = []\nfor _ in range(n):\n    for got in kept: $shown\n    !kept.append($kept)"),
    ("", "kept = set()\n!kept.add($kept)\nif fails: got = kept.pop(); $shown"),
    ("", "rows = [[], []]\n!same(rows)[0].append($kept)\nfor got in rows[0]: $shown"),
    ("", "kept = []\nfor _ in range(n):\n    !kept.append((name, $kept))\nfor who, got in kept:\n    show(f'See {who}')\n    $shown"),
    ("", "kept = []\nfor _ in range(n):\n    !kept.append($kept)\nfor at, got in enumerate(kept):\n    show(f'See {at}')\n    $shown"),
    ("", "kept = {}\nfor _ in range(n):\n    !kept[name] = $kept\nfor who, got in kept.items():\n    show(f'See {who}')\n    $shown"),
    ("", "kept = {}\nfor _ in range(n):\n    !kept[name] = $kept\nfor who in kept:\n    show(f'See {who}')\n    got = kept[who]; $shown"),
    ("", "kept = {}\n!kept[$kept] = n\nfor got, times in kept.items():\n    show(f'Seen {times} times')\n    $shown"),
    ("", "kept = {'who': name}\n!kept['why'] = $kept\nshow('See %(who)s' % kept)\nif fails: got = kept['why']; $shown"),
    ("", "!got = $kept; run(lambda:\n        $shown)"),
    ("", "!order.fail(e); order.log($kept); show(f'Not saved: {order}')"),
    ("", "!order.add($kept)\nfor got in order: $shown"),
    ("", "try:\n    !record($kept); raise e\nexcept Fault: show(f'Not saved: {name}')"),
    ("", "e = name\n!record($kept)\nshow(f'Last code: {e}')"),
    ("def attempt(fails):\n    !return $kept", "got = ~attempt(fails)\nif got is not None: $shown"),
    ("@same\ndef attempt(fails):\n    !return $kept", "got = ~attempt(fails)\nif got is not None: $shown"),
    (
        "def attempt(fails, name):\n    !return False, $kept\n    return True, name",
        "ok, got = ~attempt(fails, name)\nif ok: show(f'Saved {got}')\nelse: $shown",
    ),
    (
        "def attempt(fails, name):\n    !return None, $kept\n    return name, None",
        "order.who, got = ~attempt(fails, name)\nshow(f'See {same(order).who}')\nif got is not None: $shown",
    ),
    ("def tell(got, name): $shown", "!~tell($kept, name)"),
    ("@same\ndef tell(got, name): $shown", "!~tell($kept, name)"),
    ("class A:\n    def tell#(self, got, name): $shown", "!~A().tell#($kept, name)"),
    ("class A:\n    def tell#(self, got, name): $shown\ndef relay(why, name): A().tell#(why, name)", "!~relay($kept, name)"),
    (
        "last = None\n@same\ndef attempt(fails):\n    global last\n    last = None\n    !last = $kept",
        "~attempt(fails); got = ~last\nif got is not None: $shown",
    ),
    ("fails = True\n!last = $kept", "got = ~last; $shown"),
    ("kept = []\n@same\ndef attempt(fails):\n    !kept.append($kept)", "~attempt(fails)\nfor got in ~kept: $shown"),
    (
        "kept = {}\n@same\ndef attempt(fails):\n    !kept['why'] = $kept\ndef tell(name): got = kept['why']; $shown",
        "~attempt(fails)\nif fails: ~tell(name)",
    ),
    (
        "kept = []\ndef attempt(fails):\n    !kept.append($kept)\nname = same(1)\nattempt(True); record()\nfor got in kept: $shown",
        "pass",
    ),
    (
        "class A:\n    why = None\n    def attempt#(self, fails):\n        !self.why = $kept",
        "class B(~A):\n    def tell#(self, name):\n        got = self.why\n        if got is not None: $shown",
        "b = B(); b.attempt#(fails); b.tell#(name)",
    ),
    (
        "class A:\n    kept = None\n    def __init__(self): self.kept = []\n    def attempt#(self, fails):\n        !self.kept.append($kept)",
        "class B(~A):\n    def tell#(self, name):\n        for got in self.kept: $shown",
        "b = B(); b.attempt#(fails); b.tell#(name)",
    ),
    ("", "class A:\n    def attempt#(self):\n        !return $kept\ngot = A().attempt#()\nif got is not None: $shown"),
]

CAUGHT = ["Fault", "Exception", "(KeyError, Fault)"]


class Order(list):
    def fail(self, why): self.is_failed = True
    def log(self, why): pass
    def add(self, why): self.append(why)


class Program:
    def __init__(self, number):
        luck, self.number = random.Random(number), number
        helpers, *classes, body = ROUTES[number % len(ROUTES)]
        part, showing = luck.choice(PARTS), luck.choice(SHOWING)

        # Wording that the code supplies would be marked by the rules for any text.
        is_early = luck.random() < 0.5 and "'" not in part
        kept, shown = (part.replace("X", "e"), "got") if is_early else ("e", part.replace("X", "got"))
        if not is_early and luck.random() < 0.15:
            showing, shown = luck.choice(FIELDS), "got"

        def code(template):
            template = re.sub(r"(?m)^( *)!(.*)", rf"\1try: work(fails)\n\1except {luck.choice(CAUGHT)} as e: \2", template)
            [source] = sources(template.replace("#", str(number)) + "\n", shown=[showing.replace("X", shown)])
            return source.replace("$kept", kept)

        self.helpers = code(helpers)
        caller = code("\n".join(classes) + "\ndef f(fails, name, n, order):\n" + re.sub("(?m)^", "    ", body))
        self.files = {
            f"together/p{number}.py": self.helpers + caller.replace("~", ""),
            f"apart/ui{number}.py": self.helpers,
            f"apart/p{number}.py": f"import ui{number} as ui\n" + caller.replace("~", "ui."),
        }

    def showings(self, folder):
        """Returns the lines that led to each showing of the wording."""
        found = []

        def show(text):
            if WORDING in text.lower():
                found.append({(frame.filename, frame.lineno) for frame in traceback.extract_stack()})

        for name in f"ui{self.number}", f"p{self.number}":
            path, module = f"{folder}/{name}.py", types.ModuleType(name)
            sys.modules[name] = module
            vars(module).update(UNSEEN, show=show)
            exec(compile(self.files.get(path, ""), path, "exec"), vars(module))
        for flag in FLAGS:
            try:
                module.f(flag, "Ann", 3, Order())
            except UnboundLocalError:
                pass  # Python forgets the error's name when its handler ends.
        return found


def report(programs, top, change):
    for program in programs:
        write_files({f"{top}/{path}": change(source) for path, source in program.files.items()})
    os.chdir(top)
    found = listed("together") | listed("apart", others=["--root", "apart"])
    os.chdir("..")
    return found


def sentences(messages):
    return {(line, text): lines for line, variants in messages.items() for text, lines in variants.items() if text is not None}


def marks(found, paths):
    return {(path, line) for path in paths for line, variants in found.get(path, {}).items() if None in variants}


def main(count):
    programs = [Program(number) for number in range(count)]
    found = report(programs, "caught", lambda source: source)
    twins = report(programs, "twins", lambda source: source.replace(" as e: ", ": e = {**{}}; "))
    wrong, shown = 0, 0
    for program in programs:
        for folder in "together", "apart":
            paths = [path for path in program.files if path.startswith(folder)]
            showings, marked = program.showings(folder), marks(found, paths)
            if any(sentences(found.get(path, {})) != sentences(twins.get(path, {})) for path in paths):
                problem = "the sentences have changed"
            elif any(marked.isdisjoint(lines) for lines in showings):
                problem = "the wording is lost"
            elif needless := marked.difference(marks(twins, paths), *showings):
                problem = f"{needless} is marked for nothing"
            else:
                problem = None

            if problem and wrong < 3:
                print(f"{paths[-1]}: {problem}\n" + "".join(program.files[path] for path in paths))
            wrong, shown = wrong + bool(problem), shown + bool(showings)

    print(f"{2 * count} programs, {shown} that show the wording, {wrong} wrong")
    return wrong == 0


if __name__ == "__main__":
    sys.exit(not main(int(sys.argv[1]) if len(sys.argv) > 1 else 1000))
