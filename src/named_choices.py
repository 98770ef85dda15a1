"""Works out which attributes in the files, such as Status.NEW, are named choices, and their values.

It only goes by what the code settles. A name has a meaning if it's given a value just once, and
None stands for anything that isn't known.
"""
import ast
import builtins
import operator
from collections import Counter, defaultdict, namedtuple

from nodes import assignments, attribute_setting, last_name, unpacked
from scopes import FUNCTIONS, bound_name, for_each
from stages import postorder

# Something from outside the files, by its dotted name.
Outside = namedtuple("Outside", "name")

# The `family` is a number for the class that the choice is an instance of, or 0 for Python's own.
# The `kind` is "value" if it acts as its value does, "plain" if it equals only itself, or else
# "uncertain". `bare` is what its attribute `value` gives.
Choice = namedtuple("Choice", "value family kind bare", defaults=[0, "value", None])

# A tuple, a list or a set. Each item is a Choice, or an ast.Constant.
Group = namedtuple("Group", "items is_mutable")

# The value of a member that's listed without one.
AUTO = ast.Constant(None)

ARITHMETIC = {
    ast.Add: operator.add, ast.Sub: operator.sub, ast.Mult: operator.mul, ast.BitOr: operator.or_,
    ast.BitAnd: operator.and_, ast.LShift: operator.lshift, ast.Pow: operator.pow,
}
KNOWN_BASES = {*dir(builtins), "abc.ABC"}
ENUMERATIONS = {
    "Enum": {"Enum"}, "ReprEnum": {"Enum"}, "IntEnum": {"Enum", "int"}, "Flag": {"Enum", "Flag"},
    "IntFlag": {"Enum", "Flag", "int"}, "StrEnum": {"Enum", "StrEnum", "str"},
}
ENUMERATION_ROOTS = {"object"}.union(*ENUMERATIONS.values())

# With these, an enumeration decides for itself which members are equal, or else how they act in
# other tests. The decorator `dataclass` supplies an __eq__.
OWN_EQUALITY = {"__eq__", "__ne__", "__new__", "_ignore_", "dataclass"}
OWN_TESTS = {"__bool__", "__len__", "__index__", "__lt__", "__le__", "__gt__", "__ge__"}


def find_choices(units, imports, changers):
    """Returns the choice for each node that reads one, and the items for each group after `in`.

    `changers` has each attribute that another file assigns, after its class's file and name.
    """
    choices, groups, finders, classes = {}, {}, {}, {}
    if not any(may_define_choices(unit.tree) for unit in units):
        return choices, groups

    finders.update((unit, Finder(unit.tree, imports, finders, classes)) for unit in units)
    for slot in imports.reassigned:
        finders[imports.unit_of(slot)].declared.add(slot.name)
    for unit, owner, name in changers:
        finders[unit].stored[name].add(owner)
    sources = {unit: dict.fromkeys(finders[unit].note_imported(imports.uses[unit])) for unit in units}
    for finder in finders.values():
        finder.find_open_classes()

    # What a class's constant is through `self` depends on all of its heirs.
    order = postorder(units, sources.get)
    for_each(order, lambda unit: finders[unit].define_top_level())
    for_each(order, lambda unit: finders[unit].define_functions())
    for_each(order, lambda unit: finders[unit].define_receivers())
    for_each(order, lambda unit: choices.update(finders[unit].choices()))
    for_each(order, lambda unit: groups.update(finders[unit].groups()))
    return choices, groups


def may_define_choices(tree):
    """Most files define none, and it's quick to tell from their statements alone."""
    pending = [tree]
    while pending:
        match node := pending.pop():
            case ast.ClassDef(body=body) if any(map(may_give_number, body)):
                return True
            case ast.Assign(value=ast.Call(func=function)) if last_name(function) in ENUMERATIONS:
                return True
        for field in ("body", "orelse", "finalbody", "handlers", "cases"):
            pending += getattr(node, field, [])
    return False


def may_give_number(node):
    for name, value in assignments(node) if isinstance(node, (ast.Assign, ast.AnnAssign)) else ():
        match value:
            case _ if not name or name.endswith("__"):
                pass
            case ast.Constant(value=constant) if type(constant) is int:
                return True
            case ast.Name() | ast.Attribute() | ast.UnaryOp() | ast.BinOp() | ast.Call(args=[]):
                return True
    return False


class Namespace:
    """The body of a file, a class or a function."""

    def __init__(self, node, parent):
        self.node, self.parent, self.is_class = node, parent, isinstance(node, ast.ClassDef)
        self.body = node.body if isinstance(node.body, list) else [node.body]
        self.bindings, self.values, self.definitions, self.reads = Counter(), {}, [], []
        self.containers = []
        if isinstance(node, FUNCTIONS):
            self.bindings.update(part.arg for part in ast.walk(node.args) if isinstance(part, ast.arg))

    def enclosing_class(self):
        return self if self.is_class else self.parent and self.parent.enclosing_class()


class Class:
    def __init__(self, space, bases):
        own_bases = [base for base in bases if isinstance(base, Class)]
        self.lineage = {self}.union(*(base.lineage for base in own_bases))
        self.space, self.heirs, self.fields = space, [], set()
        for ancestor in self.lineage:
            ancestor.heirs.append(self)

        # The bases that aren't in these files.
        outside = [library_name(base) for base in bases if base not in own_bases]
        self.roots = {root for name in outside for root in ENUMERATIONS.get(name, [name])}
        decorators = [last_name(getattr(node, "func", node)) for node in space.node.decorator_list]
        self.overrides = {*space.bindings, *decorators}
        self.attributes = {}
        for base in own_bases:
            self.roots |= base.roots
            self.overrides |= base.overrides
            self.fields |= base.fields
            for name, value in base.attributes.items():
                self.attributes[name] = value if self.attributes.get(name, value) == value else None
        self.is_enumeration = "Enum" in self.roots
        self.is_foreign = not self.roots <= KNOWN_BASES | ENUMERATION_ROOTS

    def member(self, value, family):
        """Returns the choice for a member of an enumeration, or of a class that may be one."""
        if value is None or self.overrides & OWN_EQUALITY:
            return None
        bare = None if "value" in self.overrides else Choice(value)
        if not self.roots <= ENUMERATION_ROOTS or self.overrides & OWN_TESTS:
            return None if "str" in self.roots else Choice(value, family, "uncertain", bare)
        if "str" in self.roots:
            return Choice(str(value), family, "value", bare and Choice(str(value)))
        if "Flag" in self.roots and value < 0:
            return None
        if "int" in self.roots:
            return Choice(value, family, "value", bare)
        return Choice(value, family, "uncertain" if "Flag" in self.roots and value == 0 else "plain", bare)

    def automatic(self, name, earlier, pick):
        """Returns what auto() gives. `pick` says which of the earlier numbers it counts on from."""
        if self.is_foreign or "_generate_next_value_" in self.overrides:
            return None
        if "StrEnum" in self.roots:
            return name.lower()
        if not all(isinstance(value, int) for value in earlier):
            return None
        if "Flag" in self.roots:
            return whole(1 << max(earlier, default=0).bit_length())
        return whole(pick(earlier or [0]) + 1)


class Instance(namedtuple("Instance", "owner")):
    """What `self` or `cls` stands for, which may belong to any of the class's heirs."""

    def attribute(self, name):
        value = self.owner.attributes.get(name)
        is_same = all(heir.attributes.get(name) == value and name not in heir.fields for heir in self.owner.heirs)

        # In small letters, as in `count = 0`, it's only a default, which any file may replace.
        return value if is_same and (name.isupper() or self.owner.is_enumeration or isinstance(value, Class)) else None


class Finder:
    """For one file. It shares `finders` and `classes` with the others."""

    def __init__(self, tree, imports, finders, classes):
        self.imports, self.finders, self.classes = imports, finders, classes
        self.top = Namespace(tree, None)
        self.spaces, self.open_names = {tree: self.top}, set()
        self.declared, self.passed, self.set_by_name = set(), set(), []

        # A list or a set may change if its name is ever used other than to look at its items.
        self.looked_at, self.lent = set(), set()

        # For each attribute that's assigned, the names of the objects that it's assigned in.
        self.stored = defaultdict(set)
        pending = [self.top]
        while pending:
            pending += self.survey(pending.pop())
        self.waiting, self.is_defining = iter(self.top.definitions), False

    def note_imported(self, uses):
        """Tells other files what this one may do to their classes and lists, and yields those files."""
        for node in uses:
            root, meanings = node, self.imports.meanings
            while root not in meanings and isinstance(root, ast.Attribute):
                root = root.value
            for origin in meanings[root].origins if root in meanings else ():
                if unit := self.imports.unit_of(origin):
                    yield unit
                    self.finders[unit].note_use(node, node in self.looked_at, {root: origin.name})

    def note_use(self, node, is_looked_at, names):
        """`names` has this file's name for what the other one imports."""
        if isinstance(node.ctx, ast.Load):
            self.lent.update([] if is_looked_at else [names.get(node) or node.attr])
        elif node not in names:
            owners = self.stored[node.attr] if node.attr else self.open_names
            owners.add(names.get(node.value) or last_name(node.value))

    def define_top_level(self, wanted=None):
        """Another file may need a name before this one has ended, as when they import each other."""
        if self.is_defining:
            return
        self.is_defining = True
        try:
            while wanted not in self.top.values and (node := next(self.waiting, None)):
                for name, value in self.defined_by(node, self.top):
                    self.define(self.top, name, value)
        finally:
            self.is_defining = False

    def define_functions(self):
        # A class's body runs where it's written, and a function's runs later.
        for space in [*self.spaces.values()]:
            if isinstance(space.node, FUNCTIONS):
                self.define_all(space)

    def define_receivers(self):
        for space in self.spaces.values():
            self.define_receiver(space)

    def choices(self):
        meanings = ((node, self.meaning(node, space)) for space in self.spaces.values() for node in space.reads)
        return {node: as_choice(meaning) for node, meaning in meanings if as_choice(meaning)}

    def groups(self):
        meanings = ((node, self.meaning(node, space)) for space in self.spaces.values() for node in space.containers)
        return {
            node: meaning.items for node, meaning in meanings
            if isinstance(meaning, Group) and any(isinstance(item, Choice) for item in meaning.items)
        }

    def survey(self, space):
        """Notes what a namespace defines, reads and changes. Returns those that are inside it."""
        pending, inner = space.body[::-1], []
        while pending:
            node = pending.pop()
            if isinstance(node, (ast.Constant, ast.expr_context)):
                continue
            is_read = isinstance(node, (ast.Name, ast.Attribute)) and isinstance(node.ctx, ast.Load)
            if is_read and node not in self.looked_at:
                self.lent.add(last_name(node))
            if is_read and isinstance(node, ast.Name):
                continue
            self.note(node, space)
            children = [*ast.iter_child_nodes(node)]
            if isinstance(node, (*FUNCTIONS, ast.ClassDef)):
                self.spaces[node] = Namespace(node, space)
                inner.append(self.spaces[node])
                children = [child for child in children if child is not node.body and not isinstance(child, ast.stmt)]
            pending += reversed(children)
        return inner

    def note(self, node, space):
        if name := bound_name(node):
            space.bindings[name] += 1
        match node:
            case ast.Attribute(ctx=ast.Load()):
                space.reads.append(node)
            case ast.Dict() if space.is_class:
                space.reads += [key for key in node.keys if isinstance(key, ast.Name)]
            case ast.Attribute():
                self.stored[node.attr].add(last_name(node.value))
            case ast.Global() | ast.Nonlocal():
                self.declared.update(node.names)
            case ast.Assign() | ast.AnnAssign() | ast.ClassDef() | ast.Import() | ast.ImportFrom():
                space.definitions.append(node)
                if getattr(node, "decorator_list", None):
                    self.passed.add(node.name)
            case ast.Compare(ops=[ast.In() | ast.NotIn()], comparators=[container]):
                self.looked_at.add(container)
                if isinstance(container, (ast.Name, ast.Attribute, ast.Call)):
                    space.containers.append(container)
            case ast.For(iter=items) | ast.comprehension(iter=items) | ast.Starred(value=items):
                self.looked_at.add(items)
            case ast.BinOp():
                self.looked_at.update([node.left, node.right])
            case ast.Call(func=ast.Name("len" | "sorted" | "frozenset" | "set" | "tuple" | "list"), args=[items]):
                self.looked_at.add(items)
            case ast.Call():
                self.passed.update(map(last_name, [*node.args, *(keyword.value for keyword in node.keywords)]))

        match attribute_setting(node):
            case target, ast.Constant(value=name):
                self.stored[name].add(last_name(target))
            case target, _:
                self.set_by_name.append((target, space))

    def find_open_classes(self):
        """Finds the classes and the instances that the file may give any attribute, as by setattr."""
        self.open_classes, self.open_instances = set(), set()
        for target, space in self.set_by_name:
            owner = space.enclosing_class()
            if owner and last_name(target) == "self":
                self.open_instances.add(owner)
            elif owner and any(last_name(part) in ("self", "cls") for part in ast.walk(target)):
                self.open_classes.add(owner)
            else:
                self.open_names.add(last_name(target))

        # A target that isn't a class's name may be any class that's passed to a function.
        if self.open_names - {node.name for node, space in self.spaces.items() if space.is_class}:
            self.open_names |= self.passed

    def define(self, space, name, value):
        if space.bindings[name] == 1 and name not in self.declared:
            space.values[name] = value

    def define_all(self, space):
        certain = set(space.body if space.is_class else space.definitions)
        for node in space.definitions:
            for name, value in self.defined_by(node, space):
                self.define(space, name, value if node in certain else None)

    def defined_by(self, node, space):
        match node:
            case ast.Import():
                for alias in node.names:
                    yield bound_name(alias), Outside(alias.name if alias.asname else bound_name(alias))
            case ast.ImportFrom():
                for alias in node.names:
                    yield bound_name(alias), Outside(f"{'.' * node.level}{node.module}.{alias.name}")
            case ast.ClassDef():
                yield node.name, self.define_class(self.spaces[node])
            case _:
                for name, value in assignments(node):
                    meaning = self.enumeration_from_call(name, value, space) or self.meaning(value, space)
                    is_shared = name in self.lent or len(getattr(node, "targets", [])) > 1
                    yield name, None if isinstance(meaning, Group) and meaning.is_mutable and is_shared else meaning

    def enumeration_from_call(self, name, node, space):
        """Defines the class that a call such as Enum("Status", "NEW SENT") stands for."""
        match node:
            case ast.Call(func=base, args=[_, members], keywords=[]):
                if library_name(self.meaning(base, space)) in ENUMERATIONS and (body := member_assignments(members)):
                    definition = ast.ClassDef(name, [base], [], body, [])
                    self.spaces[definition] = Namespace(definition, space)
                    self.survey(self.spaces[definition])
                    return self.define_class(self.spaces[definition])

    def define_receiver(self, space):
        if isinstance(space.node, FUNCTIONS) and space.parent in self.classes:
            for parameter in (space.node.args.posonlyargs + space.node.args.args)[:1]:
                if parameter.arg in ("self", "cls"):
                    self.define(space, parameter.arg, Instance(self.classes[space.parent]))

    def define_class(self, space):
        node = space.node
        bases = [self.base(base, space.parent) for base in node.bases]

        # A metaclass may do anything that an unknown base may.
        if any(keyword.arg == "metaclass" and last_name(keyword.value) != "ABCMeta" for keyword in node.keywords):
            bases.append(None)
        defined = self.classes[space] = Class(space, bases)
        if defined.is_enumeration:
            self.define_members(defined, len(self.classes))
        else:
            self.define_constants(defined, len(self.classes))
        return defined

    def base(self, node, space):
        generic = isinstance(node, ast.Subscript) and self.meaning(node.value, space)
        return generic if isinstance(generic, Class) else self.meaning(node, space)

    def define_members(self, defined, family):
        # auto() counts on from the last number until Python 3.13, and from the highest after that.
        space = defined.space
        old, new = (self.member_values(defined, pick) for pick in (operator.itemgetter(-1), max))
        has_same_aliases = len({*old.values()}) == len({*new.values()}) == len({*zip(old.values(), new.values())})

        defined.attributes.update(dict.fromkeys(space.bindings))
        for name, value in old.items():
            member = defined.member(value, family)
            if member and value != new[name]:
                member = member._replace(bare=None) if has_same_aliases and member.kind == "plain" else None

            # Python won't let a member be replaced, so another object's attribute doesn't matter.
            if not self.stored.get(name, set()) & {space.node.name, "cls"}:
                defined.attributes[name] = member

    def member_values(self, defined, pick):
        space, members, earlier = defined.space, {}, []
        space.values = {}
        for node in space.body:
            if isinstance(node, (ast.Assign, ast.AnnAssign)):
                for name, expression in assignments(node):
                    if self.is_auto(expression, space):
                        value = defined.automatic(name, earlier, pick)
                    else:
                        value = bare_value(self.meaning(expression, space))
                    if isinstance(value, str) and "str" not in defined.roots:
                        value = None
                    self.define(space, name, value)
                    if is_member_name(name):
                        members[name] = space.values.get(name)
                        earlier.append(members[name])
            elif not isinstance(node, (*FUNCTIONS, ast.Expr, ast.Pass)):
                earlier.append(None)
        return members

    def is_auto(self, node, space):
        return node is AUTO or (isinstance(node, ast.Call) and library_name(self.meaning(node.func, space)) == "auto")

    def define_constants(self, defined, family):
        space, node = defined.space, defined.space.node
        self.define_all(space)

        # An imported base may make it an enumeration, but in one of those a table would be a member.
        tables = (ast.Dict, ast.List, ast.Set, ast.Tuple)
        assigned = (pair for inner in node.body if isinstance(inner, ast.Assign) for pair in assignments(inner))
        is_ordinary = not defined.is_foreign or any(
            is_member_name(name) and isinstance(value, tables) for name, value in assigned
        )
        for name in space.bindings:
            value = None if name in self.stored else space.values.get(name)
            if isinstance(value, int):
                value = Choice(value) if is_ordinary else defined.member(value, family)
            defined.attributes[name] = value

        lineage = {ancestor.space for ancestor in defined.lineage}
        if lineage & self.open_classes or any(ancestor.node.name in self.open_names for ancestor in lineage):
            defined.attributes = dict.fromkeys(defined.attributes)
        if lineage & self.open_instances:
            defined.fields.update(defined.attributes)
        if defined.is_foreign or node.decorator_list:
            defined.fields.update(declared_fields(node))

    def meaning(self, node, space, depth=0):
        if depth > 100:
            return None
        if node in self.imports.meanings and not self.imports.meanings[node].packages:
            return self.imported(self.imports.meanings[node].origins)
        match node:
            case ast.Constant(value=int(number)) if not isinstance(number, bool):
                return whole(number)
            case ast.Name():
                return self.look_up(node.id, space)
            case ast.Attribute():
                match self.meaning(node.value, space, depth + 1):
                    case Outside(name):
                        return Outside(f"{name}.{node.attr}")
                    case (Class() as owner) | Instance(owner) if node.attr in self.stored and not owner.is_enumeration:
                        return None
                    case Class() as owner:
                        return owner.attributes.get(node.attr)
                    case Instance() as owner:
                        return owner.attribute(node.attr)
                    case Choice(bare=bare) if node.attr == "value":
                        return bare
            case ast.UnaryOp(op=ast.USub()):
                return calculate(ast.Sub, 0, self.meaning(node.operand, space, depth + 1))
            case ast.BinOp():
                operands = [self.meaning(operand, space, depth + 1) for operand in (node.left, node.right)]
                if all(isinstance(operand, Group) for operand in operands) and type(node.op) in (ast.Add, ast.BitOr):
                    return group_of(operands, operands[0].is_mutable)
                return calculate(type(node.op), *operands)
            case ast.Tuple(items) | ast.List(items) | ast.Set(items):
                parts = [self.items_of(item, space, depth + 1) for item in items]
                return group_of(parts, not isinstance(node, ast.Tuple))
            case ast.Call(func=ast.Name("frozenset" | "set" | "tuple" | "list" as kind), args=[items]):
                return group_of([self.meaning(items, space, depth + 1)], kind in ("set", "list"))

    def imported(self, origins):
        """Two files may pass on the same thing from outside, such as `Enum`."""
        meanings = set()
        for origin in origins:
            if not (unit := self.imports.unit_of(origin)):
                return None
            self.finders[unit].define_top_level(origin.name)
            meanings.add(self.finders[unit].look_up(origin.name, self.finders[unit].top))
        return meanings.pop() if len(meanings) == 1 else None

    def items_of(self, node, space, depth):
        """Returns the group of what an item that's written out adds to a list."""
        if isinstance(node, ast.Starred):
            return self.meaning(node.value, space, depth)
        item = node if isinstance(node, ast.Constant) else self.meaning(node, space, depth)
        if isinstance(item, int):
            item = Choice(item) if space.is_class and isinstance(node, ast.Name) else ast.Constant(item)
        return Group((item,), False) if isinstance(item, (Choice, ast.Constant)) else None

    def look_up(self, name, space):
        holder = space
        while holder and (name not in holder.bindings or holder.is_class and holder is not space):
            holder = holder.parent
        if name in self.declared:
            return None
        return holder.values.get(name) if holder else Outside(name)


def whole(number):
    return number if abs(number) < 2**63 else None


def as_choice(meaning):
    """Inside its class's body, a constant is still a bare number."""
    if isinstance(meaning, int):
        return Choice(meaning)
    return meaning if isinstance(meaning, Choice) else None


def bare_value(meaning):
    if isinstance(meaning, Choice):
        return meaning.value if meaning.kind == "value" else None
    return meaning if isinstance(meaning, (int, str)) else None


def calculate(kind, *operands):
    left, right = map(bare_value, operands)
    if kind in ARITHMETIC and isinstance(left, int) and isinstance(right, int):
        if kind not in (ast.LShift, ast.Pow) or 0 <= right < 63:
            return whole(ARITHMETIC[kind](left, right))


def library_name(meaning):
    """Leaves out the module `enum`, whose names may also have come by `from enum import *`."""
    return meaning.name.removeprefix("enum.") if isinstance(meaning, Outside) else None


def is_member_name(name):
    return name and not name.startswith("__") and not (name.startswith("_") and name.endswith("_"))


def group_of(parts, is_mutable):
    if all(isinstance(part, Group) for part in parts):
        return Group(tuple(dict.fromkeys(item for part in parts for item in part.items)), is_mutable)


def member_assignments(node):
    """Returns the body of a class with the members that a call lists, if all are written out."""
    match node:
        case ast.Constant(value=str(names)):
            pairs = [(ast.Constant(name), AUTO) for name in names.replace(",", " ").split()]
        case ast.Dict(keys, values):
            pairs = [*zip(keys, values)]
        case ast.List(items) | ast.Tuple(items):
            pairs = [unpacked(item, 2) if isinstance(item, (ast.List, ast.Tuple)) else (item, AUTO) for item in items]
        case _:
            return None
    if all(isinstance(name, ast.Constant) and isinstance(name.value, str) for name, _ in pairs):
        return [ast.Assign([ast.Name(name.value, ast.Store())], value) for name, value in pairs]


def declared_fields(node):
    """In a dataclass or a model, an annotated name has only a field's default."""
    annotated = (inner for inner in node.body if isinstance(inner, ast.AnnAssign))
    return [last_name(inner.target) for inner in annotated if "ClassVar" not in ast.dump(inner.annotation)]
