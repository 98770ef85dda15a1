"""Finds what calling each class may be calling."""
import ast

from imports import Slot


class Constructors:
    def __init__(self, imports):
        self.imports = imports

        # The class that each expression is, if any, and the scope of every class.
        self.classes, self.scopes = {}, {}

    def note_definition(self, node, scope):
        self.scopes[node] = scope

    def note_value(self, number, node):
        self.classes[number] = node

    def by_expression(self):
        return {number: self.slots(node) for number, node in self.classes.items()}

    def slots(self, node):
        """Returns the Slot of a class's `__init__`, or else those of its bases."""
        scope, slots = self.scopes[node], []
        if "__init__" in scope.names:
            return [Slot(scope, "__init__")]
        for written in node.bases:
            base = written.value if isinstance(written, ast.Subscript) else written
            if base in self.imports.meanings:
                slots += filter(self.imports.unit_of, self.imports.meanings[base].origins)
            elif isinstance(base, ast.Name):
                slots.append(Slot(scope.parent.holder(base.id), base.id))
        return slots
