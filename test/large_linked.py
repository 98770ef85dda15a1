#!/usr/bin/env python3
"""Runs the built program on large applications whose files import each other."""
from support.files import write_pieces
from support.reports import expect_lines


def chain_of_files():
    """Each file's text, helper and class build on the previous file's, and it takes names from others."""
    for module in range(400):
        before, after = max(module - 1, 0), (module + 1) % 400
        write_pieces(
            f"linked/m{module}.py",
            f"import m{before} as _before, m{after} as _after\n",
            *(f"from m{other} import *\n" for other in range(max(module - 3, 0), module)),
            f"NAME{module} = {f'NAME{before}' if module else repr('The shop')}\nTRIAL{module} = False\n",
            f"def tail(n): return {'_before.tail(n)' if module else repr('a b')}\n",
            f"class Screen({'_before.Screen' if module else ''}):\n",
            f"    def warn{module}(self, text): show('Warning {module}: ' + text)\n",
            f"    def f(self): self.warn{before}('step {module} failed')\n",
            *(f"""
def count{function}(n): return "one item" if n == 1 else f"{{n}} items"
def tell{module}_{function}(n):
    show(NAME{module} + " {module}-{function} has " + _after.count{function}(n) + (" free" if _after.TRIAL{after} else ""))
""" for function in range(25)),
        )

    # Each function has variants of 5, 6, 6 and 7 words, and each class has one of 2 and one of 5.
    expect_lines("--root linked linked", "Messages: 10800 (0 incomplete)", "Words to quote: 242800")


def stars_everywhere():
    """Every file takes every other's names, by way of one file."""
    write_pieces("starred/common.py", *(f"from m{module} import *\n" for module in range(300)))
    for module in range(300):
        write_pieces(
            f"starred/m{module}.py",
            "from common import *\n",
            *(
                f"TEXT{module}_{at} = 'Step {module}-{at}'\n"
                f"def tell{module}_{at}(): show(TEXT{(module + 7 * at) % 300}_{at} + ' failed')\n"
                for at in range(10)
            ),
        )
    expect_lines("--root starred starred", "Words to quote: 9000")


def methods_of_one_name():
    """Every file has one. Half of the calls hand it text that it shows."""
    for module in range(200):
        write_pieces(
            f"helped/m{module}.py",
            f"class Dialogs:\n    def oops(self, why, note=None): show('Fault {module}: ' + why)\n",
            *(
                f"def f{at}(ui, error):\n    ui.oops('step {at} failed')\n    ui.oops(error, 'in step {at}')\n"
                for at in range(20)
            ),
        )
    expect_lines("--root helped helped", "Messages: 4200 (4000 incomplete)")


if __name__ == "__main__":
    for case in chain_of_files, stars_everywhere, methods_of_one_name:
        case()
