"""Generates programs both as one file, and as several that import each other."""
import random
import re

FILES = ["a", "b", "sub.c", "sub.d"]

# Each kind of definition has a letter. `@` is its name, and `$X` is something of kind X: an earlier
# definition, or else a literal (L), a condition (C) or a text (T) in a function.
# What functions change (Z and G) is only read in functions, since a top level in another file can't
# tell whether they've run yet.
DEFINITIONS = {
    "S": ["@ = $L", "@ = $L + $S", "@ = $L if $Q else $S", "@ = $L\n@ += $S", "@ = $H(1, $E.A, $L)", "@ = $D[1]"],
    "Q": ["@ = ask()", "@ = not $Q", "@ = mode() == 2"],
    "P": ["@ = $L + ' {0}'", "@ = '{0} ' + $S"],
    "N": ["@ = 1", "@ = 2", "@ = $N"],
    "D": ["@ = {1: $L, 2: $S}"],
    "K": ["@ = {$E.A: $L, $E.B: $S}"],
    "A": ["@ = [$L, $S]", "@ = [$L]\n@.append($S)", "@ = $A + [$L]"],
    "Z": ["@ = []", "@ = [$L]", "@ = $Z"],
    "H": ["def @(n, k, t):\n    return t + $S if $C else $D[n]"],
    "G": ["@ = $L\ndef set_@(value):\n    global @\n    @ = value"],
    "E": ["class @(Enum):\n    A = auto()\n    B = auto()", "class @:\n    A = 1\n    B = $N + 2"],
    "F": [
        "def @(n, k, t):\n    return $T", "def @(n, k, t):\n    if $C:\n        return $T\n    return $T",
        "def @(n, k, t=$S):\n    return t + $T", "@ = $F", "@@cached\ndef @(n, k, t):\n    return $T",
    ],
    "W": ["def @(n, k, t):\n    show(t + $T)", "def @(n, k, t):\n    if $C:\n        $W(n, k, t + $L)"],
    "B": [
        "class @:\n    T = $S\n    def say(self, n, k, t):\n        show(self.T + t + $T)",
        "class @($B):\n    def tell(self, n, k, t):\n        self.say(n, k, $L)\n        show(self.T + $L)",
        "class @($B):\n    T = $L",
    ],
    "M": [
        "def @(n, k, t):\n    show($T + $T)", "def @(n, k, t):\n    $W(n, k, $L + $T)", "show($S + $L + $S)",
        "def @(n, k, t):\n    if $C:\n        show($T + $L)", "def @(n, k, t):\n    $Z.append($L)",
    ],
}
CONDITIONS = ["n == $N", "n > 1", "k == $E.A", "k is $E.B", "$Q", "$Q", "n in $D"]
TEXTS = ["$L", "$S", "$S", "$D.get(n, $L)", "$K[k]", "', '.join($A)", "', '.join($Z)", "$P.format(n)", "$B.T", "$G"]
DEEPER = ["($T if $C else $T)", "($T if $C else $T)", "$F(n, k, $L)", "$F(n, k, $S)"]


class SplitProgram:
    def __init__(self, seed):
        self.random, self.package, self.count = random.Random(seed), f"p{seed}", 0
        self.defined = {kind: [] for kind in DEFINITIONS}

        # Each definition's file and code, in which «name» stands for a definition.
        self.code, self.homes = [], {}
        for kind in "SQNEDHFSPKAZGWB" + "".join(self.random.choices("SSQPNDKAZEFFWWBBMMMMM", k=16)) + "MMM":
            self.define(kind)

    def fill(self, forms, depth=1):
        forms = [form for form in forms if all(self.defined.get(kind, True) for kind in re.findall(r"\$(\w)", form))]
        return re.sub(r"\$(\w)", lambda found: self.something(found[1], depth), self.random.choice(forms))

    def something(self, kind, depth):
        self.count += 1
        if kind in "CT":
            return self.fill(CONDITIONS if kind == "C" else TEXTS + DEEPER * depth, 0)
        return f"'w{self.count} x'" if kind == "L" else f"«{self.random.choice(self.defined[kind])}»"

    def define(self, kind):
        name = f"{kind}{len(self.code)}"
        code = re.sub("@@?", lambda found: "@" if len(found[0]) == 2 else name, self.fill(DEFINITIONS[kind]))
        self.homes[name] = self.random.choice(FILES)
        self.code.append((self.homes[name], code))
        self.defined[kind].append(name)

    def together(self):
        return "from enum import Enum, auto\n" + "".join(re.sub("[«»]", "", code) + "\n" for _, code in self.code)

    def imported(self, name, file, imports):
        home = self.homes[name]
        if home == file:
            return name
        dots, (*folder, module) = "." * len(file.split(".")), home.split(".")
        ways = [
            (f"import {self.package}.{home}", f"{self.package}.{home}.{name}"),
            (f"import {self.package}.{home} as m_{module}", f"m_{module}.{name}"),
            (f"from {dots}{''.join(folder)} import {module}", f"{module}.{name}"),
            (f"import {self.package}", f"{self.package}.{name}"),
        ]

        # A copy of a global that's assigned later isn't the same as the global.
        if name[0] != "G":
            ways += [
                (f"from {dots}{home} import {name} as my_{name}", f"my_{name}"),
                (f"from {self.package}.{home} import *", name),
                (f"from {self.package} import {name}", name),
            ]
        line, spelling = self.random.choice(ways if name[0] != "G" else ways[:3])
        imports[line] = None
        return spelling

    def apart(self):
        """Returns the source of each file. The package passes on all of their names."""
        sources = {"__init__": "; ".join(f"from .{file} import *" for file in FILES)}
        for file in FILES:
            imports = {"from enum import Enum, auto": None}
            blocks = [
                re.sub("«(.*?)»", lambda found: self.imported(found[1], file, imports), code)
                if home == file else "\n" * code.count("\n")
                for home, code in self.code
            ]
            sources[file] = "\n".join(["; ".join(imports), *blocks]) + "\n"
        return {f"apart/{self.package}/{file.replace('.', '/')}.py": source for file, source in sources.items()}
