#!/bin/sh
# Runs the built program, $PROGRAM, on a large application and on very long functions.
set -eu

python3 - <<'END'
import os

os.mkdir("app")
for module in range(100):
    with open(f"app/m{module}.py", "w") as file:
        for function in range(100):
            file.write(f"""
def f{function}(n, is_late):
    text = "Order {module}-{function} has " + ("one item" if n == 1 else f"{{n}} items")
    if is_late:
        text += " and it is" if n == 1 else " and they are"
        text += " late"
    show(text)
""")

with open("handed.py", "w") as file:
    file.write("class Dialogs:\n    def oops(self, why): show('Fault: ' + why)\ndef f(ui, job):\n")
    file.writelines(f"    if job.step == {at}: ui.oops('step {at} failed')\n" for at in range(1000))

with open("chain.py", "w") as file:
    file.write("if kind == 0: show('m0')\n")
    file.writelines(f"elif kind == {arm}: show('m{arm}')\n" for arm in range(1, 600))

with open("choices.py", "w") as file:
    file.write("class Kind(Enum):\n")
    file.writelines(f"    K{at} = auto()\n" for at in range(10000))
    file.write("def f(kind):\n    match kind:\n")
    file.writelines(f"        case Kind.K{at}: text = 'm{at}'\n" for at in range(200))
    file.write("    show(text + (' first' if kind is Kind.K0 else ''))\n")

with open("calls.py", "w") as file:
    file.write("def f(self, job):\n    text = 'Ready' if self.ok else 'Waiting'\n")
    for at in range(300):
        file.write(f"    self.part{at} = Part(self)\n    if job.step{at % 20}: job = run(job)\n")
    file.write("    show(text + (' and done' if self.ok else ' and failed'))\n")

with open("totals.py", "w") as file:
    file.write("def f(cart):\n    if cart.is_open: pass\n")
    file.writelines(f"    show('Total {at}: ' + cart.total())\n" for at in range(3000))
    file.write("def g(cart):\n")
    for at in range(300):
        file.write(f"    head = 'Item {at}' if cart.count == 1 else 'Items {at}'\n")
        file.write("    show(f'{head} at {cart.total()} ' + ('is' if cart.count == 1 else 'are'))\n")

with open("inner.py", "w") as file:
    file.write("def f(level):\n    rows, groups = [], {'errors': [], 'warnings': []}\n")
    for at in range(300):
        file.write(f"    rows.append(['Row {at}'])\n    rows[-1].append('done')\n")
        file.write(f"    if flag{at}: groups[level].append('Fault {at}')\n")
    file.write("    show(' '.join(rows[3]) + (' badly' if groups['errors'] else ''))\n")

with open("attempt.py", "w") as file:
    file.write("library = load()\ntry:\n")
    file.writelines(f"    library.f{at}.types = [pointer(library.T{at})]\n" for at in range(200))
    file.write("except AttributeError:\n    show('The library is too old')\n")

with open("errors.py", "w") as file:
    file.write("class Dialogs:\n    def oops(self, why): show('Fault: %s' % why.message)\n")
    file.write("def f(jobs):\n    last, failed = None, []\n    for job in jobs:\n")
    for at in range(100):
        file.write(f"        try: job.step{at}()\n        except OSError as e: last = e; failed.append((job, e))\n")
    file.write("    show('Last: %s' % last)\n    for job, _ in failed: show('See %s' % job)\n")
    for at in range(1000):
        file.write(f"def g{at}(ui):\n    try: work()\n    except OSError as e: ui.oops(e); show('Code {at}: %d' % e.errno)\n")

with open("ruled.py", "w") as file:
    file.writelines(f"def f{at}(a, b):\n    show(f'{{a}}: {{b}}')\n    show('Row {at}')\n" for at in range(5000))

with open("events.py", "w") as file:
    file.write("def f(event):\n    match event:\n")
    file.writelines(f"        case {{'kind': 'k{at}', 'tags': [tag, *_]}}: show(f'Event {at} {{tag}}')\n" for at in range(200))
    file.write("def g(names):\n")
    test = "if len(set(names)) == 1 else"
    file.writelines(f"    show(('Tag' {test} 'Tags') + ' {at} ' + ('is' {test} 'are'))\n" for at in range(2000))

with open("mixins.py", "w") as file:
    file.write("class Dialog:\n    TITLE = 'Please note'\n    def tr(self, key): return {'ok': 'All done'}[key]\n")
    for at in range(1000):
        file.write(f"class Mixin{at}: TITLE = 'Act {at}'\nclass Alarm{at}(Mixin{at}, Dialog):\n")
        file.write("    def f(self): show(self.TITLE + ': ' + self.tr('ok'))\n")

with open("rounds.py", "w") as file:
    file.write("def f(job):\n    while job.busy():\n        show('Status: ' + note0)\n")
    file.writelines(f"        note{at} = note{at + 1}\n" for at in range(100))
    file.write("        note100 = wrap('still busy')\n")

with open("flags.py", "w") as file:
    file.write("parts = []\n")
    file.writelines(f"if flag{at}: parts.append('w{at}')\n" for at in range(60))
    file.write("show(' '.join(parts))\n")
END

# Each function has variants of 5, 4, 9 and 8 words.
"$PROGRAM" -d show app > out
grep -qx 'Messages: 10000 (0 incomplete)' out
grep -qx 'Variants: 40000 different, of 40000 listed' out
grep -qx 'Words to quote: 260000' out

"$PROGRAM" -d show handed.py > out
grep -qx 'Messages: 1001 (1000 incomplete)' out

"$PROGRAM" -d show chain.py > out
grep -qx 'Words to quote: 600' out

"$PROGRAM" -d show --max-variants 200 choices.py > out
grep -qx 'Words to quote: 201' out

"$PROGRAM" -d show calls.py > out
grep -qx 'Words to quote: 12' out

# f's messages have 2 words each, and g's have two variants of 4.
"$PROGRAM" -d show totals.py > out
grep -qx 'Words to quote: 8400' out

"$PROGRAM" -d show inner.py > out
grep -qx 'Words to quote: 7' out

"$PROGRAM" -d show attempt.py > out
grep -qx 'Words to quote: 5' out

# The calls of oops are marked, and both of f's messages. Its `job` may be from more than 24 places.
"$PROGRAM" -d show errors.py > out
grep -qx 'Messages: 2003 (1002 incomplete)' out

"$PROGRAM" -d show --words-only ruled.py > out
grep -qx 'Left out: 5000 with no words' out
grep -qx 'Words to quote: 10000' out

# f's messages have 2 words each, and g's have two variants of 3.
"$PROGRAM" -d show events.py > out
grep -qx 'Words to quote: 12400' out

"$PROGRAM" -d show mixins.py > out
grep -qx 'Words to quote: 4000' out

"$PROGRAM" -d show rounds.py > out
grep -qx 'Words to quote: at least 1' out

"$PROGRAM" -d show --max-variants 10000 flags.py > out
grep -qx 'Variants: 10000 different, of 10000 listed' out
grep -qx '  INCOMPLETE: it has more variants than the limit' out
