#!/usr/bin/env python3
"""Runs the built program on a large application and on very long functions."""
from support.files import write_pieces
from support.reports import expect_lines


def many_files():
    for module in range(100):
        write_pieces(f"app/m{module}.py", *(f"""
def f{function}(n, is_late):
    text = "Order {module}-{function} has " + ("one item" if n == 1 else f"{{n}} items")
    if is_late:
        text += " and it is" if n == 1 else " and they are"
        text += " late"
    show(text)
""" for function in range(100)))

    # Each function has variants of 5, 4, 9 and 8 words.
    expect_lines(
        "app", "Messages: 10000 (0 incomplete)", "Variants: 40000 different, of 40000 listed", "Words to quote: 260000"
    )


def text_handed_to_a_method():
    write_pieces(
        "handed.py",
        "class Dialogs:\n    def oops(self, why): show('Fault: ' + why)\ndef f(ui, job):\n",
        *(f"    if job.step == {at}: ui.oops('step {at} failed')\n" for at in range(1000)),
    )
    expect_lines("handed.py", "Messages: 1001 (1000 incomplete)")


def long_elif_chain():
    write_pieces(
        "chain.py", "if kind == 0: show('m0')\n", *(f"elif kind == {arm}: show('m{arm}')\n" for arm in range(1, 600))
    )
    expect_lines("chain.py", "Words to quote: 600")


def large_enumeration():
    write_pieces(
        "choices.py",
        "class Kind(Enum):\n",
        *(f"    K{at} = auto()\n" for at in range(10000)),
        "def f(kind):\n    match kind:\n",
        *(f"        case Kind.K{at}: text = 'm{at}'\n" for at in range(200)),
        "    show(text + (' first' if kind is Kind.K0 else ''))\n",
    )
    expect_lines("--max-variants 200 choices.py", "Words to quote: 201")


def calls_between_two_tests():
    write_pieces(
        "calls.py",
        "def f(self, job):\n    text = 'Ready' if self.ok else 'Waiting'\n",
        *(f"    self.part{at} = Part(self)\n    if job.step{at % 20}: job = run(job)\n" for at in range(300)),
        "    show(text + (' and done' if self.ok else ' and failed'))\n",
    )
    expect_lines("calls.py", "Words to quote: 12")


def calls_that_fill_blanks():
    write_pieces(
        "totals.py",
        "def f(cart):\n    if cart.is_open: pass\n",
        *(f"    show('Total {at}: ' + cart.total())\n" for at in range(3000)),
        "def g(cart):\n",
        *(
            f"    head = 'Item {at}' if cart.count == 1 else 'Items {at}'\n"
            "    show(f'{head} at {cart.total()} ' + ('is' if cart.count == 1 else 'are'))\n"
            for at in range(300)
        ),
    )

    # f's messages have 2 words each, and g's have two variants of 4.
    expect_lines("totals.py", "Words to quote: 8400")


def lists_inside_others():
    write_pieces(
        "inner.py",
        "def f(level):\n    rows, groups = [], {'errors': [], 'warnings': []}\n",
        *(
            f"    rows.append(['Row {at}'])\n    rows[-1].append('done')\n"
            f"    if flag{at}: groups[level].append('Fault {at}')\n"
            for at in range(300)
        ),
        "    show(' '.join(rows[3]) + (' badly' if groups['errors'] else ''))\n",
    )
    expect_lines("inner.py", "Words to quote: 7")


def long_try():
    write_pieces(
        "attempt.py",
        "library = load()\ntry:\n",
        *(f"    library.f{at}.types = [pointer(library.T{at})]\n" for at in range(200)),
        "except AttributeError:\n    show('The library is too old')\n",
    )
    expect_lines("attempt.py", "Words to quote: 5")


def caught_errors():
    write_pieces(
        "errors.py",
        "class Dialogs:\n    def oops(self, why): show('Fault: %s' % why.message)\n",
        "def f(jobs):\n    last, failed = None, []\n    for job in jobs:\n",
        *(
            f"        try: job.step{at}()\n        except OSError as e: last = e; failed.append((job, e))\n"
            for at in range(100)
        ),
        "    show('Last: %s' % last)\n    for job, _ in failed: show('See %s' % job)\n",
        *(
            f"def g{at}(ui):\n    try: work()\n    except OSError as e: ui.oops(e); show('Code {at}: %d' % e.errno)\n"
            for at in range(1000)
        ),
    )

    # The calls of oops are marked, and both of f's messages. Its `job` may be from more than `max_paths` places.
    expect_lines("errors.py", "Messages: 2003 (1002 incomplete)")


def messages_with_no_words():
    write_pieces(
        "ruled.py", *(f"def f{at}(a, b):\n    show(f'{{a}}: {{b}}')\n    show('Row {at}')\n" for at in range(5000))
    )
    expect_lines("--words-only ruled.py", "Left out: 5000 with no words", "Words to quote: 10000")


def patterns_and_readings():
    test = "if len(set(names)) == 1 else"
    write_pieces(
        "events.py",
        "def f(event):\n    match event:\n",
        *(f"        case {{'kind': 'k{at}', 'tags': [tag, *_]}}: show(f'Event {at} {{tag}}')\n" for at in range(200)),
        "def g(names):\n",
        *(f"    show(('Tag' {test} 'Tags') + ' {at} ' + ('is' {test} 'are'))\n" for at in range(2000)),
    )

    # f's messages have 2 words each, and g's have two variants of 3.
    expect_lines("events.py", "Words to quote: 12400")


def many_mixins():
    write_pieces(
        "mixins.py",
        "class Dialog:\n    TITLE = 'Please note'\n    def tr(self, key): return {'ok': 'All done'}[key]\n",
        *(
            f"class Mixin{at}: TITLE = 'Act {at}'\nclass Alarm{at}(Mixin{at}, Dialog):\n"
            "    def f(self): show(self.TITLE + ': ' + self.tr('ok'))\n"
            for at in range(1000)
        ),
    )
    expect_lines("mixins.py", "Words to quote: 4000")


def phrase_in_a_late_round():
    write_pieces(
        "rounds.py",
        "def f(job):\n    while job.busy():\n        show('Status: ' + note0)\n",
        *(f"        note{at} = note{at + 1}\n" for at in range(100)),
        "        note100 = wrap('still busy')\n",
    )
    expect_lines("rounds.py", "Words to quote: at least 1")


def many_variants():
    write_pieces(
        "flags.py",
        "parts = []\n",
        *(f"if flag{at}: parts.append('w{at}')\n" for at in range(60)),
        "show(' '.join(parts))\n",
    )
    expect_lines(
        "--max-variants 10000 flags.py",
        "Variants: 10000 different, of 10000 listed",
        "  INCOMPLETE: it has more variants than the limit",
    )


CASES = [
    many_files, text_handed_to_a_method, long_elif_chain, large_enumeration, calls_between_two_tests,
    calls_that_fill_blanks, lists_inside_others, long_try, caught_errors, messages_with_no_words,
    patterns_and_readings, many_mixins, phrase_in_a_late_round, many_variants,
]

if __name__ == "__main__":
    for case in CASES:
        case()
