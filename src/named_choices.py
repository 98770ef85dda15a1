"""Works out which attributes in a file, such as Status.NEW, are named choices, and their values.

It only goes by what the file settles. A name has a meaning if it's given a value just once, and
None stands for anything that isn't known.
"""
import ast
import builtins
import operator
from collections import Counter, namedtuple

from scopes import FUNCTIONS, bound_name

# Something from outside the file, by its dotted name.
Outside = namedtuple("Outside", "name")

Choice = namedtuple("Choice", "value")

ARITHMETIC = {
    ast.Add: operator.add, ast.Sub: operator.sub, ast.Mult: operator.mul, ast.BitOr: operator.or_,
    ast.BitAnd: operator.and_, ast.LShift: operator.lshift, ast.Pow: operator.pow,
}
KNOWN_BASES = {*dir(builtins), "abc.ABC", "abc.ABCMeta"}


class Namespace:
    """The body of a file, a class or a function."""

    def __init__(self, node, parent):
        self.node, self.parent, self.is_class = node, parent, isinstance(node, ast.ClassDef)
        self.body = node.body if isinstance(node.body, list) else [node.body]
        self.bindings, self.values, self.definitions, self.attributes = Counter(), {}, [], []
        if isinstance(node, FUNCTIONS):
            self.bindings.update(part.arg for part in ast.walk(node.args) if isinstance(part, ast.arg))

    def enclosing_class(self):
        return self if self.is_class else self.parent and self.parent.enclosing_class()


class Class:
    def __init__(self, space, bases):
        own_bases = [base for base in bases if isinstance(base, Class)]
        self.lineage = {self}.union(*(base.lineage for base in own_bases))
        self.space, self.heirs, self.fields = space, [], set()
        for ancestor in self.lineage:
            ancestor.heirs.append(self)

        # The bases that aren't in this file.
        self.roots = {getattr(base, "name", None) for base in bases if base not in own_bases}
        self.attributes = {}
        for base in own_bases:
            self.roots |= base.roots
            self.fields |= base.fields
            for name, value in base.attributes.items():
                self.attributes[name] = value if self.attributes.get(name, value) == value else None


class Instance(namedtuple("Instance", "owner")):
    """What `self` or `cls` stands for, which may belong to any of the class's heirs."""

    def attribute(self, name):
        value = self.owner.attributes.get(name)
        is_same = all(heir.attributes.get(name) == value and name not in heir.fields for heir in self.owner.heirs)

        # In small letters, as in `count = 0`, it's only a default, which any file may replace.
        return value if is_same and (name.isupper() or isinstance(value, Class)) else None


class Finder:
    def __init__(self, tree):
        self.spaces = {tree: Namespace(tree, None)}
        self.declared, self.stored, self.passed, self.set_by_name = set(), set(), set(), []
        pending = [self.spaces[tree]]
        while pending:
            pending += self.survey(pending.pop())
        self.find_open_classes()

        # A class's body runs where it's written, and a function's runs later.
        self.classes = {}
        for space in self.spaces.values():
            if not space.is_class:
                self.define_all(space)
        for space in self.spaces.values():
            self.define_receiver(space)

    def choices(self):
        """Returns the choice for each node that reads one."""
        meanings = ((node, self.meaning(node, space)) for space in self.spaces.values() for node in space.attributes)
        return {node: meaning for node, meaning in meanings if isinstance(meaning, Choice)}

    def survey(self, space):
        """Notes what a namespace defines, reads and changes. Returns those that are inside it."""
        pending, inner = space.body[::-1], []
        while pending:
            node = pending.pop()
            self.note(node, space)
            children = [*ast.iter_child_nodes(node)]
            if isinstance(node, (*FUNCTIONS, ast.ClassDef)):
                self.spaces[node] = Namespace(node, space)
                inner.append(self.spaces[node])
                children = [child for child in children if child is not node.body and not isinstance(child, ast.stmt)]
            pending += reversed(children)
        return inner

    def note(self, node, space):
        if name := bound_name(node):
            space.bindings[name] += 1
        match node:
            case ast.Attribute(ctx=ast.Load()):
                space.attributes.append(node)
            case ast.Attribute():
                self.stored.add(node.attr)
            case ast.Global() | ast.Nonlocal():
                self.declared.update(node.names)
            case ast.Assign() | ast.AnnAssign() | ast.ClassDef() | ast.Import() | ast.ImportFrom():
                space.definitions.append(node)
            case ast.Call():
                self.passed.update(map(last_name, [*node.args, *(keyword.value for keyword in node.keywords)]))

        match attribute_setting(node):
            case _, ast.Constant(value=name):
                self.stored.add(name)
            case target, _:
                self.set_by_name.append((target, space))

    def find_open_classes(self):
        """Finds the classes and the instances that the file may give any attribute, as by setattr."""
        self.open_names, self.open_classes, self.open_instances = set(), set(), set()
        for target, space in self.set_by_name:
            if last_name(target) == "self":
                self.open_instances.add(space.enclosing_class())
            elif any(last_name(part) in ("self", "cls") for part in ast.walk(target)):
                self.open_classes.add(space.enclosing_class())
            else:
                self.open_names.add(last_name(target))

        # A target that isn't a class's name may be any class that's passed to a function.
        if self.open_names - {node.name for node, space in self.spaces.items() if space.is_class}:
            self.open_names |= self.passed

    def define(self, space, name, value):
        if space.bindings[name] == 1 and name not in self.declared:
            space.values[name] = value

    def define_all(self, space):
        certain = set(space.body if space.is_class else space.definitions)
        for node in space.definitions:
            for name, value in self.defined_by(node, space):
                self.define(space, name, value if node in certain else None)

    def defined_by(self, node, space):
        match node:
            case ast.Import():
                for alias in node.names:
                    yield bound_name(alias), Outside(alias.name if alias.asname else bound_name(alias))
            case ast.ImportFrom():
                for alias in node.names:
                    yield bound_name(alias), Outside(f"{'.' * node.level}{node.module}.{alias.name}")
            case ast.ClassDef():
                yield node.name, self.define_class(self.spaces[node])
            case _:
                for name, value in assignments(node):
                    yield name, self.meaning(value, space)

    def define_receiver(self, space):
        if isinstance(space.node, FUNCTIONS) and space.parent in self.classes:
            for parameter in (space.node.args.posonlyargs + space.node.args.args)[:1]:
                if parameter.arg in ("self", "cls"):
                    self.define(space, parameter.arg, Instance(self.classes[space.parent]))

    def define_class(self, space):
        node = space.node
        bases = [*node.bases, *(keyword.value for keyword in node.keywords if keyword.arg == "metaclass")]
        defined = self.classes[space] = Class(space, [self.meaning(base, space.parent) for base in bases])
        is_foreign = not defined.roots <= KNOWN_BASES

        self.define_all(space)
        for name in space.bindings:
            value = None if name in self.stored else space.values.get(name)
            if isinstance(value, int):
                value = None if is_foreign else Choice(value)
            defined.attributes[name] = value

        lineage = {ancestor.space for ancestor in defined.lineage}
        if lineage & self.open_classes or any(ancestor.node.name in self.open_names for ancestor in lineage):
            defined.attributes = dict.fromkeys(defined.attributes)
        if lineage & self.open_instances:
            defined.fields.update(defined.attributes)
        if is_foreign or node.decorator_list:
            defined.fields.update(declared_fields(node))
        return defined

    def meaning(self, node, space, depth=0):
        if depth > 100:
            return None
        match node:
            case ast.Constant(value=int(number)) if not isinstance(number, bool):
                return whole(number)
            case ast.Name():
                return self.look_up(node.id, space)
            case ast.Attribute():
                match self.meaning(node.value, space, depth + 1):
                    case Outside(name):
                        return Outside(f"{name}.{node.attr}")
                    case Class() as owner:
                        return owner.attributes.get(node.attr)
                    case Instance() as owner:
                        return owner.attribute(node.attr)
            case ast.UnaryOp(op=ast.USub()):
                return calculate(ast.Sub, 0, self.meaning(node.operand, space, depth + 1))
            case ast.BinOp():
                operands = [self.meaning(operand, space, depth + 1) for operand in (node.left, node.right)]
                return calculate(type(node.op), *operands)

    def look_up(self, name, space):
        holder = space
        while holder and (name not in holder.bindings or holder.is_class and holder is not space):
            holder = holder.parent
        if name in self.declared:
            return None
        return holder.values.get(name) if holder else Outside(name)


def whole(number):
    return number if abs(number) < 2**63 else None


def calculate(kind, *operands):
    left, right = (operand.value if isinstance(operand, Choice) else operand for operand in operands)
    if kind in ARITHMETIC and isinstance(left, int) and isinstance(right, int):
        if kind not in (ast.LShift, ast.Pow) or 0 <= right < 63:
            return whole(ARITHMETIC[kind](left, right))


def last_name(node):
    return getattr(node, "id", None) or getattr(node, "attr", None)


def attribute_setting(node):
    """Returns the object and the name, if the node sets an attribute whose name is a value."""
    match node:
        case ast.Call(func=function, args=[target, name, _]) if last_name(function) in ("setattr", "__setattr__"):
            return target, name
        case ast.Subscript(value=table, slice=name, ctx=ast.Store()):
            return table_owner(table) and (table_owner(table), name)
        case ast.Attribute(value=table, attr="update"):
            return table_owner(table) and (table_owner(table), None)


def table_owner(node):
    match node:
        case ast.Attribute(value=owner, attr="__dict__") | ast.Call(func=ast.Name("vars"), args=[owner]):
            return owner


def assignments(node):
    """Yields each name that an assignment sets, with the expression that gives its value."""
    value = node.value
    for target in getattr(node, "targets", None) or [node.target]:
        match target, value:
            case ast.Name(), ast.expr():
                yield target.id, value
                value = ast.Name(target.id, ast.Load())
            case ast.Tuple() | ast.List(), _:
                items = unpacked(value, len(target.elts))
                yield from ((getattr(name, "id", None), item) for name, item in zip(target.elts, items))


def unpacked(node, count):
    match node:
        case ast.Tuple(items) | ast.List(items) if len(items) == count:
            return items
        case ast.Call(func=ast.Name("range"), args=[_]):
            return [ast.Constant(at) for at in range(count)]
        case ast.Call(func=ast.Name("range"), args=[start, _]):
            return [ast.BinOp(start, ast.Add(), ast.Constant(at)) for at in range(count)]
    return [None] * count


def declared_fields(node):
    """In a dataclass or a model, an annotated name has only a field's default."""
    annotated = (inner for inner in node.body if isinstance(inner, ast.AnnAssign))
    return [last_name(inner.target) for inner in annotated if "ClassVar" not in ast.dump(inner.annotation)]
