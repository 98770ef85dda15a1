"""Finds the enumerations, and which attributes of their members may give each value."""
import ast
from collections import defaultdict, namedtuple

from imports import Slot
from named_choices import is_member_name, member_assignments
from nodes import assignments, is_store, last_name
from scopes import own_nodes

# `values` has the expressions that each attribute may give. If it `is_text`, a member shows its value itself.
Members = namedtuple("Members", "values is_text")


class Enumerations:
    def __init__(self, imports):
        self.imports, self.by_expression = imports, {}

        # The members' attributes, for each (file, global) that has enumerations, and for (file, None).
        self.attributes = defaultdict(list)

    def note(self, number, enumeration, unit, name):
        """`name` is the global that other files would import it by."""
        self.by_expression[number] = enumeration
        for key in name, None:
            self.attributes[unit, key] += (variable for variable, _ in enumeration.attributes)

    def attributes_by_file(self, units):
        """Returns the members' attributes of the enumerations that each file defines or imports."""
        names = {name for _, name in self.attributes if name}
        imported = imported_names(self.imports, names) if names else {}
        sources = {unit: [(unit, None), *imported.get(unit, ())] for unit in units}
        return {
            unit: sorted({attribute for source in sources[unit] for attribute in self.attributes.get(source, ())})
            for unit in units
        }


def members_of_class(node, classes):
    """Returns None unless it's an enumeration. A base that isn't followed goes by its name."""
    bases = classes.outside_bases[node]
    if not any(base.endswith("Enum") for base in bases):
        return None
    written = [
        (ast.Name(name, ast.Load()), value)
        for inner in own_nodes(node.body) if isinstance(inner, (ast.Assign, ast.AnnAssign))
        for name, value in assignments(inner) if is_member_name(name) and not is_number(value)
    ]
    values = dict.fromkeys(["value", "_value_"], [member for member, _ in written])
    methods = [inner for owner in classes.lineages[node] for inner in owner.body if isinstance(inner, ast.FunctionDef)]
    for method in methods:
        for name, positions in fields(method) if method.name in ("__init__", "__new__") else ():
            values[name] = [argument(member, value, at) for member, value in written for at in positions]
    for method in methods:
        if read := sorted({part.attr for part in ast.walk(method) if isinstance(part, ast.Attribute)} & values.keys()):
            values[method.name] = [*dict.fromkeys(value for name in read for value in values[name])]
    return Members(values, not {"str", "StrEnum", "__str__", "__format__"}.isdisjoint([*bases, *values]))


def is_number(node):
    match node:
        case ast.Constant(int()):
            return True
    return isinstance(node, ast.Call) and last_name(node.func) == "auto"


def fields(constructor):
    """Yields each attribute that it assigns, with the positions of the arguments that go in. None is any."""
    positions = {parameter.arg: at for at, parameter in enumerate(constructor.args.args[1:])}
    if constructor.args.vararg:
        positions[constructor.args.vararg.arg] = None
    for node in own_nodes(constructor.body):
        if isinstance(node, (ast.Assign, ast.AnnAssign)) and node.value:
            names = [part.id for part in ast.walk(node.value) if isinstance(part, ast.Name)]
            for target in filter(is_store, getattr(node, "targets", None) or [node.target]):
                yield target.attr, [positions[name] for name in names if name in positions]


def argument(member, value, at):
    is_known = at is not None and isinstance(value, ast.Tuple) and at < len(value.elts)
    return ast.Subscript(member, ast.Constant(at), ast.Load()) if is_known else member


def members_of_call(node):
    """The same, for a call such as Enum("Status", {"SENT": "on its way"})."""
    match node:
        case ast.Call(func=base, args=[_, table]) if (last_name(base) or "").endswith("Enum"):
            written = [assignment.value for assignment in member_assignments(table) or ()]
            return Members(dict.fromkeys(["value", "_value_"], [table] if last_name(table) else written), False)


def imported_names(imports, names):
    """Returns each (file, global) that each file imports. The global is None for a whole module.

    A `*` is only looked into for these names.
    """
    meanings, found = defaultdict(list), defaultdict(set)
    for slot, bindings in imports.written.items():
        unit = imports.units[slot.scope.top().function]
        meanings[unit] += map(imports.meaning_of, filter(None, map(imports.source, bindings)))
    for unit in imports.units:
        meanings[unit] += filter(None, map(imports.meanings.get, imports.uses[unit]))
        meanings[unit] += (imports.meaning_of(Slot(unit.scope, name)) for name in names if imports.stars.get(unit))
        for meaning in meanings[unit]:
            found[unit].update((imports.unit_of(origin), origin.name) for origin in meaning.origins if origin)
            found[unit].update((package.unit, None) for package in meaning.packages)
    return found
