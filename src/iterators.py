"""Finds the assigned values that are plainly iterators, which reading uses up."""
import ast

from nodes import last_name

# What these make can only be gone through once. A generator expression counts as `iter`.
ITERATOR_MAKERS = {
    "DictReader", "chain", "cursor", "enumerate", "execute", "filter", "finditer", "iglob", "islice", "iter", "iterdir",
    "map", "open", "reader", "reversed", "scandir", "walk", "zip",
}


class Iterators:
    def __init__(self):
        # The (file, name) of what makes each assigned value, and of each generator. Under a root, its file is None.
        self.makers, self.generators = {}, set()

    def note_assigned(self, number, node, unit):
        """`number` is the expression that has the node's value."""
        if isinstance(node, (ast.Call, ast.GeneratorExp)):
            self.makers[number] = unit, last_name(node.func) if isinstance(node, ast.Call) else "iter"

    def note_generator(self, function, unit):
        self.generators.add((None if unit.paths else unit, function.name))

    def expressions(self):
        return {
            number for number, (unit, maker) in self.makers.items()
            if maker in ITERATOR_MAKERS or (unit, maker) in self.generators or (None, maker) in self.generators
        }
