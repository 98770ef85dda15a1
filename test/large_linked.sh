#!/bin/sh
# Runs the built program, $PROGRAM, on large applications whose files import each other.
set -eu

python3 - <<'END'
import os

# Each file's text, helper and class build on the previous file's, and it takes names from others.
os.mkdir("linked")
for module in range(400):
    before, after = max(module - 1, 0), (module + 1) % 400
    with open(f"linked/m{module}.py", "w") as file:
        file.write(f"import m{before} as _before, m{after} as _after\n")
        file.writelines(f"from m{other} import *\n" for other in range(max(module - 3, 0), module))
        file.write(f"NAME{module} = {f'NAME{before}' if module else repr('The shop')}\nTRIAL{module} = False\n")
        file.write(f"def tail(n): return {'_before.tail(n)' if module else repr('a b')}\n")
        file.write(f"class Screen({'_before.Screen' if module else ''}):\n")
        file.write(f"    def warn{module}(self, text): show('Warning {module}: ' + text)\n")
        file.write(f"    def f(self): self.warn{before}('step {module} failed')\n")
        for function in range(25):
            file.write(f"""
def count{function}(n): return "one item" if n == 1 else f"{{n}} items"
def tell{module}_{function}(n):
    show(NAME{module} + " {module}-{function} has " + _after.count{function}(n) + (" free" if _after.TRIAL{after} else ""))
""")

# Every file takes every other's names, by way of one file.
os.mkdir("starred")
with open("starred/common.py", "w") as file:
    file.writelines(f"from m{module} import *\n" for module in range(300))
for module in range(300):
    with open(f"starred/m{module}.py", "w") as file:
        file.write("from common import *\n")
        for at in range(10):
            file.write(f"TEXT{module}_{at} = 'Step {module}-{at}'\n")
            file.write(f"def tell{module}_{at}(): show(TEXT{(module + 7 * at) % 300}_{at} + ' failed')\n")

# Every file has a method of one name. Half of the calls hand it text that it shows.
os.mkdir("helped")
for module in range(200):
    with open(f"helped/m{module}.py", "w") as file:
        file.write(f"class Dialogs:\n    def oops(self, why, note=None): show('Fault {module}: ' + why)\n")
        for at in range(20):
            file.write(f"def f{at}(ui, error):\n    ui.oops('step {at} failed')\n    ui.oops(error, 'in step {at}')\n")
END

# Each function has variants of 5, 6, 6 and 7 words, and each class has one of 2 and one of 5.
"$PROGRAM" -d show --root linked linked > out
grep -qx 'Messages: 10800 (0 incomplete)' out
grep -qx 'Words to quote: 242800' out

"$PROGRAM" -d show --root starred starred > out
grep -qx 'Words to quote: 9000' out

"$PROGRAM" -d show --root helped helped > out
grep -qx 'Messages: 4200 (4000 incomplete)' out
