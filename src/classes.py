"""The classes at the top of the files, and what each one's attributes mean."""
import ast
from collections import defaultdict

from scopes import Scope, bound_name
from stages import postorder


class Classes:
    def __init__(self, units, imports):
        self.imports = imports
        self.units = {node: unit for unit in units for node in unit.tree.body if isinstance(node, ast.ClassDef)}
        self.by_name = {(unit, node.name): node for node, unit in self.units.items()}
        self.scopes = {node: Scope(unit.scope, unit.number, node.body, is_class=True) for node, unit in self.units.items()}
        self.stored = {unit: {node.attr for node in ast.walk(unit.tree) if is_store(node)} for unit in units}

        # A class's lineage is itself and then its bases. Its `doubtful` ones may not be its bases at all.
        self.lineages, self.doubtful, self.heirs, self.families = {}, defaultdict(set), defaultdict(list), {}
        bases = {node: [*self.bases(node)] for node in self.units}
        for node in postorder(self.units, lambda heir: [base for base, _ in bases[heir]]):
            ancestors = {}
            for base, is_certain in bases[node]:
                ancestors.update(dict.fromkeys(self.lineages.get(base, [])))
                self.doubtful[node].update(self.doubtful[base] if is_certain else self.lineages.get(base, []))
            self.lineages[node] = [node, *ancestors]
            for ancestor in ancestors:
                self.heirs[ancestor].append(node)

        # For each class and attribute, the other files that assign or change it.
        self.changers = defaultdict(set)
        for unit in imports.units:
            self.find_stores(unit)

    def named_by(self, node, unit):
        """Returns the classes that an expression may be, and whether it's certain to be that one."""
        if node in self.imports.meanings:
            origins = self.imports.meanings[node].origins
            found = [self.by_name.get((self.imports.unit_of(slot), slot.name)) for slot in origins if slot]
        else:
            found = origins = [self.by_name.get((unit, getattr(node, "id", None)))]
        return [*filter(None, found)], len(origins) == 1

    def bases(self, node):
        unit = self.units[node]
        for expression in node.bases:
            found, is_certain = self.named_by(expression, unit)
            for base in found:
                if self.units[base] is not unit or base.lineno < node.lineno:
                    yield base, is_certain

    def owners(self, receiver, unit, current):
        """The same as `named_by`, for code inside the `current` class."""
        if is_own_object(receiver):
            return [current] if current in self.units else [], True
        return self.named_by(receiver, unit)

    def find_stores(self, unit):
        """An assignment through a class's name or through `self` counts in the file that has the attribute."""
        named = [(node, None) for node in self.imports.uses[unit]]
        heirs = [node for node in unit.tree.body if any(self.units[base] is not unit for base in self.lineages.get(node, []))]
        for node, current in [*named, *((node, heir) for heir in heirs for node in ast.walk(heir))]:
            for owner in self.note_change(node, unit, current) if is_store(node) and node.attr else ():
                self.stored[self.units[owner]].add(node.attr)

    def note_change(self, attribute, unit, current):
        """Returns the classes in other files whose attribute this may be."""
        owners = self.owners(attribute.value, unit, current)[0]
        found = [base for owner in owners for base in self.lineages[owner] if attribute.attr in self.scopes[base].names]
        found = [base for base in found + owners if self.units[base] is not unit]
        for base in found:
            self.changers[base, attribute.attr].add(unit)
        return found

    def find(self, owner, name, unit):
        """Returns the scope and the statement that define an attribute, if nothing may replace it."""
        if name in self.stored[unit] or any(name in self.scopes[heir].names for heir in self.heirs[owner]):
            return None, None
        for ancestor in self.lineages[owner]:
            if name in self.stored[self.units[ancestor]]:
                break
            if name in self.scopes[ancestor].names:
                definition = next((node for node in ancestor.body if self.defines(node, name)), None)
                return self.scopes[ancestor], None if ancestor in self.doubtful[owner] else definition
        return None, None

    def defines(self, node, name):
        """An annotated name doesn't count, since a dataclass's field has only its default there."""
        is_imported = name in self.imports.copies.get(node, ())
        return is_imported or any(bound_name(target) == name for target in getattr(node, "targets", [node]))

    def family(self, owner):
        """Returns the classes that an instance of this one may take an attribute from."""
        if owner not in self.families:
            self.families[owner] = {base for heir in [owner, *self.heirs[owner]] for base in self.lineages[heir]}
        return self.families[owner]

    def is_from_outside(self, node, current):
        """Whether it's an attribute of `self` that only a base from outside these files can supply."""
        if not isinstance(node, ast.Attribute) or not is_own_object(node.value) or current not in self.units:
            return False
        return not any(
            node.attr in self.scopes[member].names or node.attr in self.stored[self.units[member]]
            for member in self.family(current)
        )

    def relatives(self, attribute, unit, current):
        """Returns the other files that may give a value to a class's attribute, or to one inside that."""
        while not (owners := self.owners(attribute.value, unit, current)[0]) and not is_super(attribute.value):
            if not isinstance(attribute := attribute.value, ast.Attribute):
                return set()
        if is_super(attribute.value) and current in self.units:
            owners = [current]

        family = set().union(*map(self.family, owners))
        found = {self.units[owner] for owner in owners}
        found.update(self.units[member] for member in family if attribute.attr in self.scopes[member].names)
        found.update(changer for member in family for changer in self.changers.get((member, attribute.attr), ()))
        return found - {unit}


def is_store(node):
    return isinstance(node, ast.Attribute) and not isinstance(node.ctx, ast.Load)


def is_own_object(node):
    return isinstance(node, ast.Name) and node.id in ("self", "cls")


def is_super(node):
    return isinstance(node, ast.Call) and getattr(node.func, "id", None) == "super"
