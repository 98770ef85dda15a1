#!/bin/sh
# Runs the built program, $PROGRAM, on a large application and on very long functions.
set -eu

python3 - <<'END'
import os

os.mkdir("app")
for module in range(100):
    with open(f"app/m{module}.py", "w") as file:
        for function in range(100):
            file.write(f"""
def f{function}(n, is_late):
    text = "Order {module}-{function} has " + ("one item" if n == 1 else f"{{n}} items")
    if is_late:
        text += " and it is" if n == 1 else " and they are"
        text += " late"
    show(text)
""")

with open("chain.py", "w") as file:
    file.write("if kind == 0: show('m0')\n")
    file.writelines(f"elif kind == {arm}: show('m{arm}')\n" for arm in range(1, 600))

with open("choices.py", "w") as file:
    file.write("class Kind(Enum):\n")
    file.writelines(f"    K{at} = auto()\n" for at in range(10000))
    file.write("def f(kind):\n    match kind:\n")
    file.writelines(f"        case Kind.K{at}: text = 'm{at}'\n" for at in range(200))
    file.write("    show(text + (' first' if kind is Kind.K0 else ''))\n")

with open("calls.py", "w") as file:
    file.write("def f(self, job):\n    text = 'Ready' if self.ok else 'Waiting'\n")
    for at in range(300):
        file.write(f"    self.part{at} = Part(self)\n    if job.step{at % 20}: job = run(job)\n")
    file.write("    show(text + (' and done' if self.ok else ' and failed'))\n")

with open("totals.py", "w") as file:
    file.write("def f(cart):\n    if cart.is_open: pass\n")
    file.writelines(f"    show('Total {at}: ' + cart.total())\n" for at in range(3000))
    file.write("def g(cart):\n")
    for at in range(300):
        file.write(f"    head = 'Item {at}' if cart.count == 1 else 'Items {at}'\n")
        file.write("    show(f'{head} at {cart.total()} ' + ('is' if cart.count == 1 else 'are'))\n")

with open("inner.py", "w") as file:
    file.write("def f(level):\n    rows, groups = [], {'errors': [], 'warnings': []}\n")
    for at in range(300):
        file.write(f"    rows.append(['Row {at}'])\n    rows[-1].append('done')\n")
        file.write(f"    if flag{at}: groups[level].append('Fault {at}')\n")
    file.write("    show(' '.join(rows[3]) + (' badly' if groups['errors'] else ''))\n")

with open("flags.py", "w") as file:
    file.write("parts = []\n")
    file.writelines(f"if flag{at}: parts.append('w{at}')\n" for at in range(60))
    file.write("show(' '.join(parts))\n")
END

# Each function has variants of 5, 4, 9 and 8 words.
"$PROGRAM" -d show app > out
grep -qx 'Messages: 10000 (0 incomplete)' out
grep -qx 'Variants: 40000 different, of 40000 listed' out
grep -qx 'Words to quote: 260000' out

"$PROGRAM" -d show chain.py > out
grep -qx 'Words to quote: 600' out

"$PROGRAM" -d show --max-variants 200 choices.py > out
grep -qx 'Words to quote: 201' out

"$PROGRAM" -d show calls.py > out
grep -qx 'Words to quote: 12' out

# f's messages have 2 words each, and g's have two variants of 4.
"$PROGRAM" -d show totals.py > out
grep -qx 'Words to quote: 8400' out

"$PROGRAM" -d show inner.py > out
grep -qx 'Words to quote: 7' out

"$PROGRAM" -d show --max-variants 10000 flags.py > out
grep -qx 'Variants: 10000 different, of 10000 listed' out
grep -qx '  INCOMPLETE: it has more variants than the limit' out
