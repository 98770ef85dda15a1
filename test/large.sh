#!/bin/sh
# Runs the built program, $PROGRAM, on a large application and on very long functions.
set -eu

python3 - <<'END'
import os

os.mkdir("app")
for module in range(100):
    with open(f"app/m{module}.py", "w") as file:
        for function in range(100):
            file.write(f"""
def f{function}(n, is_late):
    text = "Order {module}-{function} has " + ("one item" if n == 1 else f"{{n}} items")
    if is_late:
        text += " and it is" if n == 1 else " and they are"
        text += " late"
    show(text)
""")

# Each file's text, helper and class build on the previous file's, and it takes names from others.
os.mkdir("linked")
for module in range(400):
    before, after = max(module - 1, 0), (module + 1) % 400
    with open(f"linked/m{module}.py", "w") as file:
        file.write(f"import m{before} as _before, m{after} as _after\n")
        file.writelines(f"from m{other} import *\n" for other in range(max(module - 3, 0), module))
        file.write(f"NAME{module} = {f'NAME{before}' if module else repr('The shop')}\nTRIAL{module} = False\n")
        file.write(f"def tail(n): return {'_before.tail(n)' if module else repr('a b')}\n")
        file.write(f"class Screen({'_before.Screen' if module else ''}):\n")
        file.write(f"    def warn{module}(self, text): show('Warning {module}: ' + text)\n")
        file.write(f"    def f(self): self.warn{before}('step {module} failed')\n")
        for function in range(25):
            file.write(f"""
def count{function}(n): return "one item" if n == 1 else f"{{n}} items"
def tell{module}_{function}(n):
    show(NAME{module} + " {module}-{function} has " + _after.count{function}(n) + (" free" if _after.TRIAL{after} else ""))
""")

# Every file takes every other's names, by way of one file.
os.mkdir("starred")
with open("starred/common.py", "w") as file:
    file.writelines(f"from m{module} import *\n" for module in range(300))
for module in range(300):
    with open(f"starred/m{module}.py", "w") as file:
        file.write("from common import *\n")
        for at in range(10):
            file.write(f"TEXT{module}_{at} = 'Step {module}-{at}'\n")
            file.write(f"def tell{module}_{at}(): show(TEXT{(module + 7 * at) % 300}_{at} + ' failed')\n")

# Every file has a method of one name. Half of the calls hand it text that it shows.
os.mkdir("helped")
for module in range(200):
    with open(f"helped/m{module}.py", "w") as file:
        file.write(f"class Dialogs:\n    def oops(self, why, note=None): show('Fault {module}: ' + why)\n")
        for at in range(20):
            file.write(f"def f{at}(ui, error):\n    ui.oops('step {at} failed')\n    ui.oops(error, 'in step {at}')\n")

with open("handed.py", "w") as file:
    file.write("class Dialogs:\n    def oops(self, why): show('Fault: ' + why)\ndef f(ui, job):\n")
    file.writelines(f"    if job.step == {at}: ui.oops('step {at} failed')\n" for at in range(1000))

with open("chain.py", "w") as file:
    file.write("if kind == 0: show('m0')\n")
    file.writelines(f"elif kind == {arm}: show('m{arm}')\n" for arm in range(1, 600))

with open("choices.py", "w") as file:
    file.write("class Kind(Enum):\n")
    file.writelines(f"    K{at} = auto()\n" for at in range(10000))
    file.write("def f(kind):\n    match kind:\n")
    file.writelines(f"        case Kind.K{at}: text = 'm{at}'\n" for at in range(200))
    file.write("    show(text + (' first' if kind is Kind.K0 else ''))\n")

with open("calls.py", "w") as file:
    file.write("def f(self, job):\n    text = 'Ready' if self.ok else 'Waiting'\n")
    for at in range(300):
        file.write(f"    self.part{at} = Part(self)\n    if job.step{at % 20}: job = run(job)\n")
    file.write("    show(text + (' and done' if self.ok else ' and failed'))\n")

with open("totals.py", "w") as file:
    file.write("def f(cart):\n    if cart.is_open: pass\n")
    file.writelines(f"    show('Total {at}: ' + cart.total())\n" for at in range(3000))
    file.write("def g(cart):\n")
    for at in range(300):
        file.write(f"    head = 'Item {at}' if cart.count == 1 else 'Items {at}'\n")
        file.write("    show(f'{head} at {cart.total()} ' + ('is' if cart.count == 1 else 'are'))\n")

with open("inner.py", "w") as file:
    file.write("def f(level):\n    rows, groups = [], {'errors': [], 'warnings': []}\n")
    for at in range(300):
        file.write(f"    rows.append(['Row {at}'])\n    rows[-1].append('done')\n")
        file.write(f"    if flag{at}: groups[level].append('Fault {at}')\n")
    file.write("    show(' '.join(rows[3]) + (' badly' if groups['errors'] else ''))\n")

with open("attempt.py", "w") as file:
    file.write("library = load()\ntry:\n")
    file.writelines(f"    library.f{at}.types = [pointer(library.T{at})]\n" for at in range(200))
    file.write("except AttributeError:\n    show('The library is too old')\n")

with open("errors.py", "w") as file:
    file.write("class Dialogs:\n    def oops(self, why): show('Fault: %s' % why.message)\n")
    file.write("def f(jobs):\n    last, failed = None, []\n    for job in jobs:\n")
    for at in range(100):
        file.write(f"        try: job.step{at}()\n        except OSError as e: last = e; failed.append((job, e))\n")
    file.write("    show('Last: %s' % last)\n    for job, _ in failed: show('See %s' % job)\n")
    for at in range(1000):
        file.write(f"def g{at}(ui):\n    try: work()\n    except OSError as e: ui.oops(e); show('Code {at}: %d' % e.errno)\n")

with open("ruled.py", "w") as file:
    file.writelines(f"def f{at}(a, b):\n    show(f'{{a}}: {{b}}')\n    show('Row {at}')\n" for at in range(5000))

with open("flags.py", "w") as file:
    file.write("parts = []\n")
    file.writelines(f"if flag{at}: parts.append('w{at}')\n" for at in range(60))
    file.write("show(' '.join(parts))\n")
END

# Each function has variants of 5, 4, 9 and 8 words.
"$PROGRAM" -d show app > out
grep -qx 'Messages: 10000 (0 incomplete)' out
grep -qx 'Variants: 40000 different, of 40000 listed' out
grep -qx 'Words to quote: 260000' out

# Each function has variants of 5, 6, 6 and 7 words, and each class has one of 2 and one of 5.
"$PROGRAM" -d show --root linked linked > out
grep -qx 'Messages: 10800 (0 incomplete)' out
grep -qx 'Words to quote: 242800' out

"$PROGRAM" -d show --root starred starred > out
grep -qx 'Words to quote: 9000' out

"$PROGRAM" -d show --root helped helped > out
grep -qx 'Messages: 4200 (4000 incomplete)' out

"$PROGRAM" -d show handed.py > out
grep -qx 'Messages: 1001 (1000 incomplete)' out

"$PROGRAM" -d show chain.py > out
grep -qx 'Words to quote: 600' out

"$PROGRAM" -d show --max-variants 200 choices.py > out
grep -qx 'Words to quote: 201' out

"$PROGRAM" -d show calls.py > out
grep -qx 'Words to quote: 12' out

# f's messages have 2 words each, and g's have two variants of 4.
"$PROGRAM" -d show totals.py > out
grep -qx 'Words to quote: 8400' out

"$PROGRAM" -d show inner.py > out
grep -qx 'Words to quote: 7' out

"$PROGRAM" -d show attempt.py > out
grep -qx 'Words to quote: 5' out

# The calls of oops are marked, and both of f's messages. Its `job` may be from more than 24 places.
"$PROGRAM" -d show errors.py > out
grep -qx 'Messages: 2003 (1002 incomplete)' out

"$PROGRAM" -d show --words-only ruled.py > out
grep -qx 'Left out: 5000 with no words' out
grep -qx 'Words to quote: 10000' out

"$PROGRAM" -d show --max-variants 10000 flags.py > out
grep -qx 'Variants: 10000 different, of 10000 listed' out
grep -qx '  INCOMPLETE: it has more variants than the limit' out
