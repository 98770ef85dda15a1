"""Runs Python source so that each text knows the lines of the literals that went into it."""
import ast
import functools


class Traced(str):
    lines = frozenset()

    def __add__(self, other):
        return made_from(str.__add__(self, other), self, other)

    def __mul__(self, times):
        return made_from(str.__mul__(self, times), self if times else "")

    def __mod__(self, values):
        return made_from(str.__mod__(self, values), self, *values)

    def format(self, *values, **named):
        return made_from(str.format(self, *values, **named), self, *values, *named.values())

    def join(self, items):
        items = list(items)
        return made_from(str.join(self, items), *items, self if len(items) > 1 else "")

    def replace(self, old, new):
        return made_from(str.replace(self, old, new), self, new)

    def upper(self):
        return made_from(str.upper(self), self)

    def capitalize(self):
        return made_from(str.capitalize(self), self)

    def strip(self):
        return made_from(str.strip(self), self)


def made_from(text, *sources):
    result = Traced(text)
    for source in sources:
        if isinstance(source, Traced):
            result.lines |= source.lines
    return result


@functools.cache
def literal(text, line):
    result = Traced(text)
    result.lines = frozenset([line])
    return result


def interpolation(*parts):
    return made_from("".join(parts), *parts)


def call(function, *arguments):
    return ast.Call(ast.Name(function.__name__, ast.Load()), list(arguments), [])


class Tracer(ast.NodeTransformer):
    def visit_Constant(self, node):
        return call(literal, node, ast.Constant(node.lineno)) if isinstance(node.value, str) else node

    def visit_FormattedValue(self, node):
        return self.visit(node.value)

    def visit_JoinedStr(self, node):
        return call(interpolation, *map(self.visit, node.values))


def run_traced(source, names):
    names.update(literal=literal, interpolation=interpolation)
    exec(compile(ast.fix_missing_locations(Tracer().visit(ast.parse(source))), "generated", "exec"), names)
