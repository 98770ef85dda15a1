"""The files' classes, and what the attributes mean of those that are at the top of a file."""
import ast
from collections import Counter, defaultdict, namedtuple

from nodes import attribute_setting, is_store, last_name
from scopes import FUNCTIONS, Scope, bound_name, own_nodes
from stages import postorder

# What defines an attribute. It `is_overridden` if anything but a plain heir or assignment may replace it.
Definition = namedtuple("Definition", "scope statement is_overridden")

# A cached property isn't one of these, since it keeps its first answer.
PROPERTY_MAKERS = {"property", "abstractproperty", "getter", "setter", "deleter"}


class Classes:
    def __init__(self, units, imports):
        self.imports = imports

        # Each class's file, and its `homes`: the file's tree, and each function and class that it's inside.
        self.units, self.homes = {}, {}

        # For each home and name, the classes and expressions that it's given, each with its own homes.
        self.values = defaultdict(list)

        # The attributes that each file plainly assigns, and each (target, name, homes, unit) that may set one.
        self.stored, self.settings = defaultdict(set), []
        for unit in units:
            self.survey(unit)

        at_top = [(node, unit) for unit in units for node in unit.tree.body if node in self.units]
        self.by_name = {(unit, node.name): node for node, unit in at_top}
        self.scopes = {node: Scope(unit.scope, unit.number, node.body, is_class=True) for node, unit in at_top}
        self.names = {node: {*map(bound_name, own_nodes(node.body))} for node in self.units.keys() - self.scopes.keys()}
        self.names.update((node, scope.names) for node, scope in self.scopes.items())
        self.find_lineages()
        self.find_settings()

        # For each class and attribute, the other files that assign or change it.
        self.changers = defaultdict(set)
        for unit in imports.units:
            self.find_stores(unit)

    def survey(self, unit):
        pending = [(unit.tree,)]
        while pending:
            homes = pending.pop()
            for node in own_nodes(ast.iter_child_nodes(homes[-1])):
                if isinstance(node, (*FUNCTIONS, ast.ClassDef)):
                    pending.append((*homes, node))
                if isinstance(node, ast.ClassDef):
                    self.units[node], self.homes[node] = unit, homes
                    self.values[homes[-1], node.name].append((node, homes))
                elif isinstance(node, ast.Assign):
                    for name in filter(None, map(bound_name, node.targets)):
                        self.values[homes[-1], name].append((node.value, homes))
                elif is_store(node):
                    self.stored[unit].add(node.attr)
                    if is_own_object(node.value):
                        self.settings.append((node.value, ast.Constant(node.attr), homes, unit))
                elif isinstance(node, ast.Call) and (setting := attribute_setting(node)):
                    self.settings.append((*setting, homes, unit))

    def find_lineages(self):
        """A class's lineage is itself and then all that may be its bases, in Python's order."""
        self.lineages, self.outside_bases, self.heirs, self.families = {}, {}, defaultdict(list), {}

        # Those that it's `certain` to have, and those that it has by `plain` names at the top of a file.
        self.certain, self.plain = ({node: {node} for node in self.units} for _ in range(2))

        # A base from outside the files is there by its name, since it may settle the order of the others.
        orders = {}
        bases = {node: [*self.bases(node)] for node in self.units}
        self.mixed = {node for node in self.units if len(bases[node]) > 1}
        for node in postorder(self.units, lambda heir: [base for base, *_ in bases[heir] if base in self.units]):
            for base, is_certain, is_plain in bases[node]:
                self.certain[node].update(self.certain[base] if is_certain else ())
                self.plain[node].update(self.plain[base] if is_plain else ())
            inherited = merged([orders.get(base, [base]) for base, *_ in bases[node]])
            orders[node] = [node, *(base for base in inherited if base is not node)]
            self.lineages[node] = [base for base in orders[node] if base in self.units]
            self.outside_bases[node] = [base for base in orders[node] if base not in self.units]
            for ancestor in self.lineages[node][1:]:
                self.heirs[ancestor].append(node)

    def find_settings(self):
        """Finds the attributes that are set in a class, in its instances, or by a file in any object.

        None stands for any name. In an unknown object, that's only one which the file spells out.
        """
        self.set_in_class, self.set_in_instances, self.set_by_file = (defaultdict(set) for _ in range(3))
        for target, written, homes, unit in self.settings:
            name = written.value if isinstance(written, ast.Constant) else None
            if is_own_object(target) or is_own_class(target):
                owners = [home for home in homes if home in self.units][-1:]
                is_class = last_name(target) != "self"
            else:
                owners, is_class = self.possible(target, homes), self.named_by(target, unit)[0]
                self.set_by_file[unit].update(() if is_class else [name])
            for owner in owners:
                (self.set_in_class if is_class else self.set_in_instances)[owner].add(name)
        self.spelled = {unit: spelled_names(unit.tree) for unit, names in self.set_by_file.items() if None in names}

    def possible(self, start, homes):
        """Returns the classes that an expression may be, or be an instance of, wherever they're defined."""
        seen, pending = {}, [(start, homes)]
        while pending:
            node, homes = pending.pop()
            if node in seen:
                continue
            seen[node] = None
            match node:
                case ast.Subscript(value=inner) | ast.Call(func=inner):
                    pending.append((inner, homes))
                case ast.IfExp():
                    pending += [(node.orelse, homes), (node.body, homes)]
                case ast.Name(name):
                    pending += next((self.values[home, name] for home in homes[::-1] if (home, name) in self.values), [])
            for slot in self.imports.meanings[node].origins if node in self.imports.meanings else ():
                if unit := self.imports.unit_of(slot):
                    pending += self.values.get((unit.tree, slot.name), [])
        return [node for node in seen if node in self.units]

    def named_by(self, node, unit):
        """Returns the classes that an expression may be, and whether it's certain to be that one."""
        if node in self.imports.meanings:
            origins = self.imports.meanings[node].origins
            found = [self.by_name.get((self.imports.unit_of(slot), slot.name)) for slot in origins if slot]
        else:
            found = origins = [self.by_name.get((unit, getattr(node, "id", None)))]
        return [*filter(None, found)], len(origins) == 1

    def bases(self, node):
        """Yields each class that may be a base, with whether that's certain, and whether it's plain."""
        unit, homes = self.units[node], self.homes[node]
        for written in node.bases:
            expression = written.value if isinstance(written, ast.Subscript) else written
            named, is_certain = self.named_by(expression, unit)
            found = [
                base for base in self.possible(expression, homes) if self.homes[base] != homes or base.lineno < node.lineno
            ]
            found = [base for base in found if not any(self.replaces(last, base) for last in named if last in found)]
            for base in found:
                yield base, is_certain and found == named, base in named and written is expression and node in self.scopes
            if not found:
                name = last_name(expression) or "?"
                yield unit.scope.imports.get(name, name).rpartition(".")[2], False, False

    def replaces(self, later, earlier):
        return self.homes[later] == self.homes[earlier] and later.name == earlier.name and later.lineno > earlier.lineno

    def owners(self, receiver, unit, current):
        """The same as `named_by`, for code inside the `current` class."""
        if is_own_object(receiver):
            return [current] if current in self.scopes else [], True
        return self.named_by(receiver, unit)

    def find_stores(self, unit):
        """An assignment through a class's name or through `self` counts in the file that has the attribute."""
        named = [(node, None) for node in self.imports.uses[unit]]
        heirs = [node for node in unit.tree.body if any(self.units[base] is not unit for base in self.lineages.get(node, []))]
        for node, current in [*named, *((node, heir) for heir in heirs for node in ast.walk(heir))]:
            for owner in self.note_change(node, unit, current) if is_store(node) and node.attr else ():
                self.stored[self.units[owner]].add(node.attr)

    def note_change(self, attribute, unit, current):
        """Returns the classes in other files whose attribute this may be."""
        owners = self.owners(attribute.value, unit, current)[0]
        found = [base for owner in owners for base in self.lineages[owner] if attribute.attr in self.names[base]]
        found = [base for base in found + owners if base in self.scopes and self.units[base] is not unit]
        for base in found:
            self.changers[base, attribute.attr].add(unit)
        return found

    def find(self, owner, attribute, unit):
        """Returns an attribute's Definition, unless a plain heir or assignment may replace it."""
        name, is_own = attribute.attr, is_own_object(attribute.value)
        if name in self.stored[unit]:
            return None
        for supplier in self.lineages[owner]:
            if name in self.stored[self.units[supplier]]:
                return None
            if supplier in self.scopes and name in self.names[supplier]:
                break
        else:
            return None

        statement = next((node for node in supplier.body if self.defines(node, name)), None)
        is_method = isinstance(statement, FUNCTIONS)
        plain_heirs = (heir for heir in self.heirs[owner] if owner in self.plain[heir])
        if not statement or ((is_own or is_method) and any(name in self.names[heir] for heir in plain_heirs)):
            return None

        # An heir with one base has what that has, unless it has its own.
        heirs = [heir for heir in self.heirs[owner] if name in self.names[heir] or heir in self.mixed]
        others = heirs if is_own else self.namesakes(owner)
        is_overridden = (
            supplier not in self.certain[owner]
            or any(self.supplier(other, name) is not supplier for other in [owner, *others])
            or self.may_be_set(owner, attribute, unit, is_method)
        )
        return Definition(self.scopes[supplier], statement, is_overridden)

    def supplier(self, owner, name):
        return next((base for base in self.lineages[owner] if name in self.names[base]), None)

    def namesakes(self, owner):
        """Returns the classes that may take this one's name later on, as under an `if`."""
        values = self.values[self.homes[owner][-1], owner.name]
        return [node for node, _ in values if node in self.units and self.replaces(node, owner)]

    def may_be_set(self, owner, attribute, unit, is_method):
        """A name that isn't written out is taken not to be a method's."""
        is_own = is_own_object(attribute.value)
        members = self.family(owner) if is_own else self.lineages[owner]
        files = {unit, *map(self.units.get, members)}
        in_objects = [*map(self.set_in_class.get, members), *map(self.set_in_instances.get, members if is_own else ())]
        by_files = [*map(self.set_by_file.get, files), *map(self.spelled.get, () if is_method else files)]
        is_open = not is_method and any(None in names for names in in_objects if names)
        return is_open or any(attribute.attr in names for names in in_objects + by_files if names)

    def defines(self, node, name):
        """An annotated name doesn't count, since a dataclass's field has only its default there."""
        is_imported = name in self.imports.copies.get(node, ())
        return is_imported or any(bound_name(target) == name for target in getattr(node, "targets", [node]))

    def family(self, owner):
        """Returns the classes that an instance of this one may take an attribute from."""
        if owner not in self.families:
            self.families[owner] = {base for heir in [owner, *self.heirs[owner]] for base in self.lineages[heir]}
        return self.families[owner]

    def is_from_outside(self, node, current):
        """Whether it's an attribute of `self` that only a base from outside these files can supply."""
        if not isinstance(node, ast.Attribute) or not is_own_object(node.value) or current not in self.units:
            return False
        family = self.family(current)
        return not any(node.attr in self.names[one] or node.attr in self.stored[self.units[one]] for one in family)

    def relatives(self, attribute, unit, current):
        """Returns the other files that may give a value to a class's attribute, or to one inside that."""
        while not (owners := self.owners(attribute.value, unit, current)[0]) and not is_super(attribute.value):
            if not isinstance(attribute := attribute.value, ast.Attribute):
                return set()
        if is_super(attribute.value) and current in self.scopes:
            owners = [current]

        family = set().union(*map(self.family, owners))
        found = {self.units[owner] for owner in owners}
        found.update(self.units[member] for member in family if attribute.attr in self.names[member])
        found.update(changer for member in family for changer in self.changers.get((member, attribute.attr), ()))
        return found - {unit}


def merged(orders):
    """Merges the bases' orders as Python does. Where they disagree, the first base wins."""
    if len(orders) == 1:
        return orders[0]
    stacks, found = [order[::-1] for order in [*orders, [order[0] for order in orders]] if order], {}
    waiting = Counter(base for stack in stacks for base in stack[:-1])
    while stacks := [stack for stack in stacks if stack]:
        found[next((stack[-1] for stack in stacks if not waiting[stack[-1]]), stacks[0][-1])] = None
        for stack in stacks:
            while stack and stack[-1] in found:
                stack.pop()
                waiting.subtract(stack[-1:])
    return [*found]


def makes_property(node):
    return getattr(node, "id", getattr(node, "attr", None)) in PROPERTY_MAKERS


def properties(tree):
    found = set()
    for node in (node for owner in ast.walk(tree) if isinstance(owner, ast.ClassDef) for node in own_nodes(owner.body)):
        match node:
            case ast.FunctionDef() | ast.AsyncFunctionDef() if any(map(makes_property, node.decorator_list)):
                found.add(node.name)
            case ast.Assign(value=ast.Call()) | ast.AnnAssign(value=ast.Call()) if makes_property(node.value.func):
                found.update(filter(None, map(bound_name, getattr(node, "targets", None) or [node.target])))
    return found


def spelled_names(tree):
    """Returns a file's strings and keywords."""
    nodes = (node for node in ast.walk(tree) if isinstance(node, (ast.Constant, ast.keyword)))
    return {node.value if isinstance(node, ast.Constant) else node.arg for node in nodes}


def is_own_object(node):
    return isinstance(node, ast.Name) and node.id in ("self", "cls")


def is_own_class(node):
    match node:
        case ast.Call(ast.Name("type"), [instance]) | ast.Attribute(instance, "__class__"):
            return is_own_object(instance)
    return False


def is_super(node):
    return isinstance(node, ast.Call) and getattr(node.func, "id", None) == "super"
