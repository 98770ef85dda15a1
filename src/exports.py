"""Works out which names `from module import *` gives."""
import ast
from collections import namedtuple

from stages import postorder

# The names that may be given, and those of them that always are.
Exports = namedtuple("Exports", "possible certain")


def find_exports(own, stars):
    """`own` has the Exports of each file's own globals. `stars` has the (file, is_certain) that each takes all of."""
    order = postorder(stars, lambda unit: [source for source, _ in stars.get(unit, ())])
    lists = {unit: listed_names(unit.tree) if "__all__" in own[unit].possible else None for unit in order}
    found = {unit: Exports(set(), set()) for unit in order}

    # Files may take each other's names.
    is_growing = True
    while is_growing:
        is_growing = False
        for unit in order:
            possible, certain = map(set, own[unit])
            for source, is_certain in stars.get(unit, ()):
                possible |= found[source].possible
                certain |= found[source].certain if is_certain else set()
            exports = exported(Exports(possible, certain), lists[unit])
            is_growing = is_growing or exports != found[unit]
            found[unit] = exports
    return found


def exported(names, listed):
    public = {name for name in names.possible if not name.startswith("_")}
    if not listed:
        return Exports(public, public & names.certain)
    return listed if listed.certain is not None else Exports(public | listed.possible, set())


def listed_names(tree):
    """Returns the names in `__all__`. None are known to be certain unless it's all written out."""
    names, plain = set(), set()
    for statement in tree.body:
        match statement:
            case ast.Assign([ast.Name("__all__") as target], value) | ast.AnnAssign(ast.Name("__all__") as target, _, value):
                names = set()
            case ast.AugAssign(ast.Name("__all__") as target, ast.Add(), value):
                pass
            case ast.Expr(ast.Call(ast.Attribute(ast.Name("__all__") as target, "append" | "extend"), [value])):
                pass
            case _:
                continue
        parts = [*ast.walk(value)] if value else []
        names.update(part.value for part in parts if isinstance(part, ast.Constant) and isinstance(part.value, str))
        if all(isinstance(part, (ast.Constant, ast.List, ast.Tuple, ast.BinOp, ast.Add, ast.Load)) for part in parts):
            plain.add(target)

    mentions = {node for node in ast.walk(tree) if isinstance(node, ast.Name) and node.id == "__all__"}
    return Exports(names, names if plain and plain == mentions else None)
