"""Checks families of programs against Python itself, to catch a wrong quote that looks exact.

A family is a function that returns the values for each argument, and then its sources.

Each source has a function `f`, which is really run with every combination of its family's arguments.
Every sentence that it shows has to be listed, or else one of the calls that led there has to be marked.
A line that ends in `# exact` has to list just the sentences that it shows, and have no mark.

A source with a line `---` is tried as one file, and again as two. `~` is then the first one's module.
"""
import copy
import itertools
import os
import re
import sys
import traceback
import types

from support.files import write_files
from support.reports import fits, listed

# What the programs can use, and the built program can't see.
UNSEEN = {
    "same": lambda value: value, "drain": lambda value: isinstance(value, str) or value.clear(),
    "Widget": type("Widget", (), {"tr": lambda self, text: text}),
}


def really_shown(files, arguments):
    """Returns each sentence, with the places of the calls that led to it. The innermost comes last."""
    shown = set()

    def show(text):
        shown.add((text, tuple((at.filename, at.lineno) for at in traceback.extract_stack() if at.filename in files)))

    for path, source in files.items():
        module = types.ModuleType(os.path.basename(path).removesuffix(".py"))
        sys.modules[module.__name__] = module
        vars(module).update(UNSEEN, show=show)
        exec(compile(source, path, "exec"), vars(module))
    for values in itertools.product(*arguments):
        module.f(*copy.deepcopy(values))
    return shown


def faults_in(files, arguments, found):
    def variants_at(path, line):
        return found.get(path, {}).get(line, {})

    shown = really_shown(files, arguments)
    assert shown, f"{files} shows nothing"
    for text, places in shown:
        variants = [variant for place in places for variant in variants_at(*place)]
        if None not in variants and not any(fits(variant, text) for variant in variants):
            yield f"{text!r} is missing"

    for path, source in files.items():
        for line, code in enumerate(source.split("\n"), 1):
            real = [text for text, places in shown if places[-1] == (path, line)]
            for variant in variants_at(path, line) if code.endswith("# exact") else ():
                if variant is None:
                    yield f"line {line} is marked"
                elif not any(fits(variant, text) for text in real):
                    yield f"{variant!r} is never shown"


def check(family):
    folder, (arguments, made) = family.__name__, family()
    made = [*made]
    joined = [re.sub("---|~|from ui import .*", "", source) for source in made]
    singles = [write_files({f"{folder}/p{at}.py": source}) for at, source in enumerate(joined)]
    found = listed(folder)
    trials = [(files, found) for files in singles]

    # Each has a root of its own, since a method's name counts in all the files under one.
    for at, source in enumerate(made):
        if "---" in source:
            root, (helpers, caller) = f"{folder}{at}", source.split("---")
            caller = "import ui" * ("~" in caller) + caller.replace("~", "ui.")
            files = write_files({f"{root}/ui.py": helpers, f"{root}/p.py": caller})
            trials.append((files, listed(root, others=["--root", root])))

    wrong = 0
    for files, found in trials:
        faults = sorted({*faults_in(files, arguments, found)})
        if faults and wrong < 3:
            print(f"{[*files][-1]}: {'; '.join(faults)}", *files.values(), sep="")
        wrong += bool(faults)

    print(f"{folder}: {wrong} of {len(trials)} wrong")
    return wrong == 0


def check_families(families):
    """Checks every one, even after a failure."""
    return all([check(family) for family in families])
