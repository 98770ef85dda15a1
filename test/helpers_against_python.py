#!/usr/bin/env python3
"""Compares the built program with Python itself, on text that's handed to a helper.

Each program draws a kind of helper, a way to call it, a way to pass the arguments and what the helper
does with them, and is really run. If the words are shown, the line that hands them over has to list them
or be marked. If they aren't, a call that isn't followed mustn't be marked. That goes for one file and for
two, whether or not the helper's is quoted. An argument gives the number of programs.
"""
import random
import sys
import types

from support.files import write_files
from support.reports import listed
from support.running import FLAGS
from support.templates import sources

WORDS = "handed words"

START = """import textwrap
DEBUG = False
def logged(function): return lambda *args, **options: function(*args, **options)
def tell(text): show(text)
"""

# Each has its callee, in which `~` is the helper's module. `#` is the program's number, since a method's
# name counts in all the files under the root.
HELPERS = [
    ("def warn($taking):\n    $body", "~warn"),
    ("@logged\ndef warn($taking):\n    $body", "~warn"),
    ("@logged\ndef warn($taking):\n    $body\nalert = warn", "~alert"),
    ("def warn($taking):\n    $body\ndef mute():\n    global warn\n    warn = print", "~warn"),
    ("if textwrap.wrap:\n    def warn($taking):\n        $body\nelse:\n    def warn(*args): pass", "~warn"),
    ("class A:\n    def warn#(self, $taking):\n        $body", "~A().warn#"),
    ("class A:\n    def warn#(self, $taking):\n        $body\n    alert# = warn#\none = A()", "~one.alert#"),
    ("class A:\n    @staticmethod\n    def warn#($taking):\n        $body", "~A().warn#"),
    ("class A:\n    @classmethod\n    @logged\n    def warn#(cls, $taking):\n        $body", "~A.warn#"),
    ("class A:\n    def warn#(self): raise TypeError\nclass B(A):\n    def warn#(self, $taking):\n        $body", "~B().warn#"),
    ("def make():\n    class A:\n        def warn#(self, $taking):\n            $body\n    return A()", "~make().warn#"),
    ("class A:\n    def __init__(self, $taking):\n        $body", "~A"),
    ("class A:\n    def __init__(self, $taking):\n        $body\nclass B(A): pass", "~B"),
]

TAKING = ["why, note, loud=True", "why='', note='', *, loud=False", "why, note, *more, loud=True, **options"]

BODIES = [
    "show('Oops, ' + why)", "tell(f'{why}: {note}')", "show('Oops, %s' % note.strip())", "show(textwrap.fill(why))",
    "show('Oops, {why}'.format(**locals()))", "for line in why.splitlines(): tell(line)",
    "parts = ['Oops']\nparts.append(why)\nshow(' '.join(parts))", "both = {'a': why, 'b': note}\nshow(both['b'])",
    "if loud: show(why)", "show(why if loud else note)", "if DEBUG: show(why)", "show('Bad' if why else 'Good')",
    "show(f'{len(why)} letters')", "why = 'Something else'\nshow(why)", "show(textwrap.fill('Its own words') + note)",
]

# The first line comes before the call.
PASSING = [
    ("pass", "$why, $note"), ("pass", "$why, note=$note"), ("pass", "note=$note, why=$why"),
    ("given = [$why, $note]", "*given"), ("given = ($why,)", "*given, $note"),
    ("given = {'why': $why, 'note': $note}", "**given"), ("given = {}; given['note'] = $note", "$why, **given"),
]

TEXTS = [repr(WORDS), f"f'{WORDS} {{x}}'", f"({WORDS!r} if a else x)", f"textwrap.dedent({WORDS!r})"]


class Program:
    def __init__(self, number):
        luck, self.number = random.Random(number), number
        (helper, callee), (before, passing) = luck.choice(HELPERS), luck.choice(PASSING)
        self.is_followed = helper == HELPERS[0][0] and "*" not in passing

        # A call that's followed may come first.
        if "*" not in passing and luck.random() < 0.4:
            helper, callee = f"{helper}\ndef relay(why, note): {callee[1:]}(why, note)", "~relay"

        why, note = luck.sample([luck.choice(TEXTS), luck.choice(["x", "'E42'"])], 2)
        caller = f"import textwrap\ndef f(a, x):\n    {before}\n    {callee}({passing})\n".replace("#", str(number))
        self.caller = caller.replace("$why", why).replace("$note", note)
        template = START + helper.replace("#", str(number)) + "\n"
        [self.helper] = sources(template, taking=[luck.choice(TAKING)], body=[luck.choice(BODIES)])

        line, prefix = luck.choice([(f"import ui{number} as ui", "ui."), (f"from ui{number} import *", "")])
        self.files = {
            f"together/p{number}.py": self.helper + self.caller.replace("~", ""),
            f"apart/p{number}.py": f"{line}\n" + self.caller.replace("~", prefix),
        }

    def shows_words(self, source):
        shown, name = [], f"ui{self.number}"
        module = sys.modules[name] = types.ModuleType(name)
        module.show, names = shown.append, {"show": shown.append}
        exec(self.helper, vars(module))
        exec(source, names)
        for flag in FLAGS:
            names["f"](flag, "§")
        return any(WORDS in text for text in shown)


def main(count):
    programs = [Program(number) for number in range(count)]
    for program in programs:
        write_files({**program.files, f"apart/ui{program.number}.py": program.helper})

    found = listed("together") | listed("apart", others=["--root", "apart"])
    wrong, shown = 0, 0
    for program in programs:
        for path, source in program.files.items():
            messages, is_shown = found.get(path, {}), program.shows_words(source)
            variants = messages.get(source.count("\n"), {})

            # Within one file, the helper's own mark stands for that of a call that's followed.
            if is_shown and program.is_followed and path.startswith("together"):
                variants = [one for message in messages.values() for one in message]

            is_covered = any(one is None or WORDS in one for one in variants)
            is_wrong = not is_covered if is_shown else is_covered and not program.is_followed
            if is_wrong and wrong < 3:
                print(f"{path}: {'the words are lost' if is_shown else 'it is marked for nothing'}")
                print(program.helper + program.caller)
            wrong, shown = wrong + is_wrong, shown + is_shown

    first, *rest = callers = [f"apart/p{number}.py" for number in range(count)]
    if listed(first, others=[*rest, "--root", "apart"]) != {path: found[path] for path in callers if path in found}:
        print("leaving out the helpers' files changes the callers' messages")
        wrong += 1

    print(f"{2 * count} programs, {shown} that show the words, {wrong} wrong")
    return wrong == 0


if __name__ == "__main__":
    sys.exit(not main(int(sys.argv[1]) if len(sys.argv) > 1 else 600))
