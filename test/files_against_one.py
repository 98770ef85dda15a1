#!/usr/bin/env python3
"""Compares generated programs that are split into files with the same code in one file.

Each definition goes to a file that's drawn at random, and is imported in a way that's drawn too. It
keeps its line numbers, so the sentences, their source lines and the marks all have to match, apart
from the names of blanks. Each file's messages also have to be the same when only some files are
named, in another order. An argument gives the number of programs.
"""
import random
import re
import sys

from support.files import write_files
from support.reports import listed
from support.split_programs import SplitProgram


def unnamed(variants):
    found = {}
    for text, lines in variants.items():
        found.setdefault(text and re.sub(r"\{\w+\}", "{}", text), set()).update(lines)
    return found


def main(count):
    programs = [SplitProgram(seed) for seed in range(count)]
    files = {program: program.apart() for program in programs}
    for program in programs:
        write_files({f"together/{program.package}.py": program.together(), **files[program]})

    together, apart, wrong, complete = listed("together"), listed("apart", others=["--root", "apart"]), 0, 0
    for program in programs:
        expected = together.get(f"together/{program.package}.py", {})
        found = {line: variants for path in files[program] for line, variants in apart.get(path, {}).items()}
        for line in expected.keys() | found.keys():
            one, many = unnamed(expected.get(line, {})), unnamed(found.get(line, {}))
            complete += None not in one

            # A call is also marked for text of its own, in case the other file isn't quoted.
            if one != many and (line in expected or many.keys() != {None}):
                print(f"{program.package}:{line}: {one} together, but {many} apart")
                wrong += 1

    luck = random.Random(0)
    paths = [path for program in programs for path in files[program]]
    first, *rest = named = luck.sample(paths, len(paths) // 3)
    part = listed(first, others=[*rest, "--root", "apart"])
    if part != {path: apart[path] for path in named if path in apart}:
        print("naming only some of the files changes their messages")
        wrong += 1

    # Marking everything as incomplete mustn't pass.
    print(f"{complete} complete messages, {wrong} wrong")
    return wrong == 0 and complete >= count


if __name__ == "__main__":
    sys.exit(not main(int(sys.argv[1]) if len(sys.argv) > 1 else 200))
