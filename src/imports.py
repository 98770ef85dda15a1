"""Works out what each name means when files import each other. It never runs them."""
import ast
import math
from collections import defaultdict, namedtuple

from exports import Exports, find_exports
from nodes import attribute_setting, is_store, unpacked
from scopes import FUNCTIONS, Scope, bound_name, for_each
from stages import reached

# A module, which is looked for in these roots. A folder without an __init__.py has no unit.
Package = namedtuple("Package", "roots parts unit")

# A variable. It's a global if its scope has no parent.
Slot = namedtuple("Slot", "scope name")

# What `from package import name` gives. A `*` isn't always sure to give the name, and may have a
# `shortcut` to the Slot that the package only passes on.
Imported = namedtuple("Imported", "package name is_sure shortcut", defaults=[True, None])

# One place where a variable is given a value. That's a Package, an Imported, an expression, or else
# None. `at` numbers the file's statement, and is infinite in a function. It `is_certain` if it
# always runs with the file.
Binding = namedtuple("Binding", "value node at is_certain")

# A name may be one of these packages, or have the value that was made in one of the `origins`.
# `slots` has those, and each variable that passes the value on.
Meaning = namedtuple("Meaning", "packages origins slots")

# An attribute of one of several modules. Each of the `targets` is a Package, with the Slot or the
# Package that it has there. The owner `may_be_other` than any of those.
Alternatives = namedtuple("Alternatives", "targets may_be_other")

DEFINITIONS = (ast.Import, ast.ImportFrom, ast.Assign, ast.AnnAssign, ast.ClassDef, *FUNCTIONS)
COMPREHENSIONS = (ast.ListComp, ast.SetComp, ast.DictComp, ast.GeneratorExp)
MAY_BE_IMPORTED = (Imported, Package, ast.Name, ast.Attribute, ast.IfExp, ast.BoolOp)
UNKNOWN = Meaning((), (None,), ())


class Imports:
    """With no units, it follows nothing."""

    def __init__(self, units):
        self.units = units
        self.files = {(found.root, *found.path.split("/")): unit for unit in units for found in unit.paths}
        self.folders = {path[:end] for path in self.files for end in range(1, len(path))}
        self.roots = tuple(sorted({path[0] for path in self.files}))
        self.written, self.stars, self.uses = defaultdict(list), defaultdict(list), defaultdict(list)
        self.places, self.bindings, self.members, self.known, self.originals = {}, {}, {}, {}, {}

        # The Meaning of each name or attribute that may come from an import.
        self.meanings = {}

        # The Slot, Package or Alternatives that such a node stands for, unless it's the variable it names.
        self.links = {}

        # The attribute that a call of `getattr` or `setattr` names. Its name is None if that's unknown.
        self.accesses = {}

        # For each import statement, the Binding of each variable that it has to copy a value to.
        self.copies = defaultdict(dict)

        # The globals that are assigned by a function or by another file.
        self.reassigned = set()

        # The globals that another file reads.
        self.read_elsewhere = set()

        for unit in units:
            self.survey(unit)
        self.exports = self.find_exports()
        self.givers = self.find_givers()

        # The files whose names each one takes by `*`, however many files pass them on.
        starred = {unit: {star.value.package.unit for star in stars} for unit, stars in self.stars.items()}
        self.starred = {unit: reached([unit], starred) for unit in units}

        for_each(units, self.resolve)
        for_each(units, self.link)

        # What a class's body imports is read as an attribute, and not by its name.
        for slot in self.written:
            if slot.scope.is_class:
                self.variable_for(slot)
        self.find_settings()

    def unit_of(self, slot):
        """Returns the file that has a global, or None for any other variable."""
        return self.units[slot.scope.function] if slot and not slot.scope.parent else None

    def find(self, roots, parts):
        for root in roots:
            paths = [(root, *parts, "__init__.py"), (root, *parts[:-1], f"{parts[-1]}.py" if parts else None)]
            if unit := self.files.get(paths[0]) or self.files.get(paths[1]):
                return Package(roots, parts, None if unit.problem else unit)
        if any((root, *parts) in self.folders for root in roots):
            return Package(roots, parts, None)

    def package_of(self, node, unit):
        """Returns the module that a `from` statement names."""
        parts = tuple(node.module.split(".")) if node.module else ()
        if not node.level:
            return self.find(self.roots, parts)
        for found in unit.paths:
            *folders, _ = found.path.split("/")
            if node.level - 1 <= len(folders):
                start = tuple(folders[: len(folders) - node.level + 1])
                others = (root for root in self.roots if start and root != found.root)
                if package := self.find((found.root, *others), start + parts):
                    return package

    def survey(self, unit):
        """Notes where the file's variables are given values, and where its names are used."""
        for number, statement in enumerate(unit.tree.body):
            values, uses = {}, []
            pending = [(statement, unit.scope, number)]
            while pending:
                node, scope, at = pending.pop()
                if isinstance(node, ast.Name):
                    self.places[node] = Slot(scope.holder(node.id), node.id), at
                if isinstance(node, (ast.Name, ast.Attribute)):
                    uses.append(node)
                if isinstance(node, (ast.Call, ast.Subscript, ast.Attribute)) and (attribute := accessed(node)):
                    self.accesses[node] = attribute
                    uses.append(attribute)
                for name, value, is_whole in self.bound_by(node, unit, values):
                    is_certain = is_whole is statement and isinstance(statement, DEFINITIONS)
                    slot = Slot(scope.holder(name), name)
                    if name == "*" and not (value and value.package.unit):
                        continue
                    (self.stars[unit] if name == "*" else self.written[slot]).append(Binding(value, node, at, is_certain))
                    if at == math.inf and self.unit_of(slot):
                        self.reassigned.add(slot)
                pending += children(node, scope, at)

            # An attribute's owner comes before it.
            self.uses[unit] += reversed(uses)

    def bound_by(self, node, unit, values):
        """Yields each name that a node binds, with its value and its statement, if those are plain."""
        match node:
            case ast.Import():
                for alias in node.names:
                    name = alias.name if alias.asname else bound_name(alias)
                    yield bound_name(alias), self.find(self.roots, tuple(name.split("."))), node
            case ast.ImportFrom():
                package = self.package_of(node, unit)
                for alias in node.names:
                    yield bound_name(alias), package and Imported(package, alias.name), node
            case ast.Assign() | ast.AnnAssign():
                pending = [(target, node.value) for target in getattr(node, "targets", None) or [node.target]]
                while pending:
                    target, value = pending.pop()
                    values[target] = value, node
                    if isinstance(target, (ast.Tuple, ast.List)):
                        pending += zip(target.elts, unpacked(value, len(target.elts)))
            case ast.Name() if node in values:
                # An annotation by itself binds nothing.
                if values[node][1].value:
                    yield node.id, *values[node]
            case ast.arg():
                yield node.arg, None, node
            case _ if not isinstance(node, ast.alias) and (name := bound_name(node)):
                yield name, None, node

    def find_exports(self):
        own = defaultdict(lambda: Exports(set(), set()))
        for slot, bindings in self.written.items():
            if unit := self.unit_of(slot):
                own[unit].possible.add(slot.name)
                is_deleted = any(isinstance(getattr(binding.node, "ctx", None), ast.Del) for binding in bindings)
                if any(binding.is_certain for binding in bindings) and not is_deleted:
                    own[unit].certain.add(slot.name)
        stars = {unit: [(star.value.package.unit, star.is_certain) for star in self.stars[unit]] for unit in self.stars}
        return find_exports(own, stars)

    def find_givers(self):
        """Returns the files with a global of each name, unless a module may get one in some other way."""
        givers = defaultdict(set)
        for slot in filter(self.unit_of, self.written):
            givers[slot.name].add(self.unit_of(slot))
        others = {node.attr for uses in self.uses.values() for node in uses if is_store(node)}
        others.update(part.removesuffix(".py") for path in self.files for part in path[1:])
        return {name: units for name, units in givers.items() if name not in others}

    def shortcut(self, slot, source):
        """Where files take each other's names, every one of them would be searched for each name."""
        if self.unit_of(slot) in self.starred[source]:
            givers = self.givers.get(slot.name, set()) & self.starred[source]
            return Slot(givers.pop().scope, slot.name) if len(givers) == 1 else None

    def bindings_of(self, slot):
        """A `*` may give thousands of names, so it's only looked into for those that are used."""
        if slot not in self.bindings:
            self.bindings[slot] = [*self.written.get(slot, ())]
            for star in self.stars.get(self.unit_of(slot), ()):
                package = star.value.package
                exports = self.exports[package.unit]
                if slot.name in exports.possible:
                    value = Imported(package, slot.name, slot.name in exports.certain, self.shortcut(slot, package.unit))
                    self.bindings[slot].append(star._replace(value=value, is_certain=star.is_certain and value.is_sure))
        return self.bindings[slot]

    def member(self, package, name):
        """Returns the Slot or the Package that's an attribute of a module."""
        key = package, name
        if key not in self.members:
            # A package's own `from . import name` finds its file of that name.
            child = self.members[key] = self.find(package.roots, (*package.parts, name))
            if package.unit:
                slot = Slot(package.unit.scope, name)
                if not child or (self.bindings_of(slot) and self.trace_by(slot, self.bindings_of).origins):
                    self.members[key] = slot
        return self.members[key]

    def source(self, binding):
        """Returns the Slot or the Package that a binding imports."""
        if isinstance(binding.value, Imported):
            return binding.value.shortcut or self.member(binding.value.package, binding.value.name)
        return binding.value if isinstance(binding.value, Package) else None

    def live(self, slot, at):
        """Returns the bindings that may have given a variable the value that it has at a statement."""
        bindings = self.bindings_of(slot)
        last = max((binding.at for binding in bindings if binding.is_certain and binding.at < at), default=0)
        return [
            binding for binding in bindings
            if binding.at == math.inf or last <= binding.at < at or (binding.at == at and not binding.is_certain)
        ]

    def trace(self, slot, at=math.inf):
        """Returns a variable's Meaning. If the latest imports go round in a circle, an earlier one gave it."""
        meaning = self.trace_by(slot, lambda current: self.live(current, at if current == slot else math.inf))
        return meaning if meaning.packages or meaning.origins else self.trace_by(slot, self.bindings_of)

    def trace_by(self, slot, bindings_of):
        packages, origins, empty, slots = {}, {}, {}, {slot: None}
        pending = [slot]
        while pending:
            bindings = bindings_of(current := pending.pop())
            if not bindings:
                origins[current] = None
            for binding in bindings:
                source = self.source(binding)
                if isinstance(source, Package):
                    packages[source] = None
                elif source and source not in slots:
                    slots[source] = None
                    pending.append(source)
                for value in () if source else branches(binding.value):
                    meaning = self.meaning(value)
                    packages.update(dict.fromkeys(meaning.packages))
                    if meaning.origins or not meaning.packages:
                        (empty if is_constant(value, None) else origins)[current] = None

        # Nothing is read from a module that's None.
        return Meaning(tuple(packages), tuple(origins if packages else origins | empty), tuple(slots))

    def meaning_of(self, target, at=math.inf):
        if not isinstance(target, Slot):
            return Meaning((target,), (), ()) if target else UNKNOWN
        key = target, at
        if key not in self.known:
            self.known[key] = Meaning((), (target,), (target,))
            if any(isinstance(binding.value, MAY_BE_IMPORTED) for binding in self.bindings_of(target)):
                self.known[key] = self.trace(target, at)
        return self.known[key]

    def meaning(self, node):
        if node in self.meanings:
            return self.meanings[node]
        if node in self.places:
            return self.meaning_of(*self.places[node])
        if not isinstance(node, ast.Attribute) or not (found := self.alternatives(node)).targets:
            return UNKNOWN
        meanings = [self.meaning_of(target) for _, target in found.targets] + [UNKNOWN] * found.may_be_other
        return Meaning(*(tuple(dict.fromkeys(item for part in parts for item in part)) for parts in zip(*meanings)))

    def alternatives(self, attribute):
        owner = self.meaning(attribute.value)
        members = [(package, attribute.attr and self.member(package, attribute.attr)) for package in owner.packages]
        targets = [(package, target) for package, target in members if target]
        return Alternatives(targets, bool(owner.origins) or len(targets) < len(members))

    def resolve(self, unit):
        for node in self.uses[unit]:
            meaning = self.meaning(node)
            if node in self.places:
                if meaning.packages or meaning.origins != (self.places[node][0],):
                    self.meanings[node] = meaning
            elif node.attr is None:
                self.reassigned.update(slot for package in self.meaning(node.value).packages for slot in self.data_of(package))
            elif meaning is not UNKNOWN:
                self.meanings[node] = meaning
                targets = (target for _, target in self.alternatives(node).targets if isinstance(target, Slot))
                (self.read_elsewhere if isinstance(node.ctx, ast.Load) else self.reassigned).update(targets)

    def data_of(self, package):
        """Lists the globals that a module assigns, which leaves out its functions, classes and imports."""
        slots = (Slot(package.unit.scope, name) for name in package.unit.scope.names) if package.unit else ()
        return [slot for slot in slots if any(isinstance(binding.node, ast.Name) for binding in self.bindings_of(slot))]

    def link(self, unit):
        for node in self.uses[unit]:
            if node in self.places:
                slot = self.places[node][0]
                if (original := self.variable_for(slot)) != slot:
                    self.links[node] = original
            elif node in self.meanings:
                found = self.alternatives(node)
                targets = [(package, self.variable_for(target)) for package, target in found.targets]
                is_settled = len({target for _, target in targets}) == 1 and not found.may_be_other
                self.links[node] = targets[0][1] if is_settled else found._replace(targets=targets)

    def is_defined(self, node):
        meaning = self.meanings[node]
        return all(origin and any(binding.is_certain for binding in self.bindings_of(origin)) for origin in meaning.origins)

    def is_unsettled(self, node):
        """Whether the code doesn't settle which import a name comes from."""
        return len(self.meanings.get(node, UNKNOWN).origins) > 1

    def find_settings(self):
        """An import reads a global. After `LOUD = not QUIET`, whatever reads the first reads both."""
        bindings = [binding for found in [*self.written.values(), *self.bindings.values()] for binding in found]
        pending = [*self.read_elsewhere, *(slot for slot in map(self.source, bindings) if isinstance(slot, Slot))]
        self.read_elsewhere = set()
        while pending:
            if (slot := pending.pop()) not in self.read_elsewhere:
                self.read_elsewhere.add(slot)
                values = (binding.value for binding in self.bindings_of(slot) if binding.at < math.inf)
                pending += (Slot(slot.scope, name) for value in values for name in tested_names(value))

    def may_be_replaced(self, slot):
        """Whether an imported copy may differ from its original. A setting is one under all its names."""
        return slot in self.reassigned and not any(
            binding.at < math.inf and is_constant(binding.value, None, True, False) for binding in self.bindings_of(slot)
        )

    def names(self, node):
        """Returns the dotted names that an imported value has, in each file that it passes through."""
        owners = self.names(node.value) if isinstance(node, ast.Attribute) and self.meanings else []
        meaning = self.meanings.get(node, UNKNOWN)
        return [
            *(f"{owner}.{node.attr}" for owner in owners),
            *(".".join(package.parts) for package in meaning.packages),
            *(name for slot in meaning.slots for name in self.names_of(slot)),
        ]

    def names_of(self, slot):
        yield slot.scope.imports.get(slot.name, slot.name)
        for binding in self.bindings_of(slot):
            if isinstance(binding.value, Imported) and binding.value.shortcut:
                yield ".".join([*binding.value.package.parts, slot.name])
        for found in unit.paths if (unit := self.unit_of(slot)) else ():
            yield ".".join([*found.path.removesuffix(".py").removesuffix("/__init__").split("/"), slot.name])

    def variable_for(self, wanted):
        """Returns the variable that has a name's value, and has the imports copy what that needs."""
        pending = [wanted]
        while pending:
            slot = pending.pop()
            if isinstance(slot, Slot) and slot not in self.originals:
                original = self.originals[slot] = self.original(slot)
                if original != slot:
                    pending.append(original)
                    continue
                for binding in self.bindings_of(slot):
                    # Files that take each other's names may give one its own back.
                    if (source := self.source(binding)) and self.original(source) != slot:
                        self.copies[binding.node][slot.name] = binding
                        pending.append(source)
        return self.originals.get(wanted, wanted)

    def original(self, slot):
        """A global that's only ever another file's is the same variable, unless either may be assigned."""
        if not isinstance(slot, Slot):
            return slot
        ends, seen, pending = set(), {slot}, [slot]
        while pending:
            current = pending.pop()
            sources = {*map(self.source, self.bindings_of(current))}
            if current in self.reassigned:
                return slot
            if self.unit_of(current) and sources and all(isinstance(source, Slot) for source in sources):
                pending += sources - seen
                seen |= sources
            else:
                ends.add(current)
        return ends.pop() if len(ends) == 1 else slot


def accessed(node):
    match node:
        case ast.Call(ast.Name("getattr"), [owner, ast.Constant(str(name)), *_]):
            return ast.Attribute(owner, name, ast.Load())
    match attribute_setting(node):
        case owner, ast.Constant(str(name)):
            return ast.Attribute(owner, name, ast.Store())
        case owner, _:
            return ast.Attribute(owner, None, ast.Store())


def branches(value):
    """Lists what an expression may give just as it is."""
    found, pending = [], [value]
    while pending:
        match value := pending.pop():
            case ast.IfExp():
                pending += [value.orelse, value.body]
            case ast.BoolOp():
                pending += reversed(value.values)
            case _:
                found.append(value)
    return found


def is_constant(node, *values):
    return isinstance(node, ast.Constant) and any(node.value is value for value in values)


def tested_names(node):
    """Lists the names in an expression that has nothing but `and`, `or` and `not` around them."""
    names, pending = [], [node]
    while pending:
        match pending.pop():
            case ast.Name(name):
                names.append(name)
            case ast.UnaryOp(ast.Not(), operand):
                pending.append(operand)
            case ast.BoolOp(values=operands):
                pending += operands
    return names


def children(node, scope, at):
    """Returns the nodes inside one, each with its scope and the number of the statement that runs it."""
    inner, later, inside = scope, at, []
    if isinstance(node, FUNCTIONS):
        signature = node.args
        parameters = [*signature.posonlyargs, *signature.args, *signature.kwonlyargs, signature.vararg, signature.kwarg]
        body = node.body if isinstance(node.body, list) else [node.body]
        inner, later = Scope(scope, None, body, [parameter.arg for parameter in parameters if parameter]), math.inf
        inside = [*parameters, *body]
        outside = [*getattr(node, "decorator_list", []), *signature.defaults, *signature.kw_defaults]
    elif isinstance(node, ast.ClassDef):
        inner, inside = Scope(scope, None, node.body, is_class=True), node.body
        outside = [*node.decorator_list, *node.bases, *node.keywords]
    elif isinstance(node, COMPREHENSIONS):
        inner, outside = Scope(scope, None, [clause.target for clause in node.generators]), [node.generators[0].iter]
        inside = [child for child in ast.iter_child_nodes(node) if not isinstance(child, ast.comprehension)]
        inside += (part for clause in node.generators for part in ast.iter_child_nodes(clause) if part not in outside)
    else:
        outside = [child for child in ast.iter_child_nodes(node) if not isinstance(child, ast.expr_context)]
    return [(child, scope, at) for child in outside if child] + [(child, inner, later) for child in inside if child]
