"""Python's rules for which variable a name means."""
import ast

FUNCTIONS = (ast.FunctionDef, ast.AsyncFunctionDef, ast.Lambda)

# The space keeps this apart from the file's own variables.
SUBJECT = "match subject"


def own_nodes(body):
    """Yields the nodes of one scope, without looking inside the scopes that it holds."""
    pending = list(body)
    while pending:
        node = pending.pop()
        yield node
        if isinstance(node, ast.comprehension):
            pending += [node.iter, *node.ifs]
        elif not isinstance(node, (*FUNCTIONS, ast.ClassDef)):
            pending += ast.iter_child_nodes(node)


def bound_name(node):
    """Returns the name that a node gives a value to, if any."""
    match node:
        case ast.Name(ctx=ast.Store() | ast.Del()):
            return node.id
        case ast.alias():
            return node.asname or node.name.partition(".")[0]
        case ast.MatchMapping():
            return node.rest
    return getattr(node, "name", None)


class Scope:
    def __init__(self, parent, function, body, parameters=(), is_class=False):
        self.parent, self.function, self.is_class = parent, function, is_class
        self.names, self.globals, self.variables, self.imports = {SUBJECT, *parameters}, set(), {}, {}
        nonlocals = set()
        for node in own_nodes(body):
            self.names.add(bound_name(node))
            if isinstance(node, ast.Global):
                self.globals.update(node.names)
            elif isinstance(node, ast.Nonlocal):
                nonlocals.update(node.names)
            elif isinstance(node, ast.Import):
                self.imports.update((alias.asname, alias.name) for alias in node.names if alias.asname)
            elif isinstance(node, ast.ImportFrom):
                package = f"{node.module}." if node.module else ""
                self.imports.update((bound_name(alias), package + alias.name) for alias in node.names)
        self.names -= self.globals | nonlocals

    def top(self):
        return self.parent.top() if self.parent else self

    def holder(self, name):
        """Returns the scope whose variable a name means here."""
        scope, is_global = self, False
        while scope.parent:
            is_global = is_global or name in scope.globals
            if name in scope.names and not is_global and (scope is self or not scope.is_class):
                break
            scope = scope.parent
        return scope


def for_each(units, step):
    """A file that's too deep for the step is skipped."""
    for unit in units:
        try:
            step(unit)
        except RecursionError:
            unit.give_up()
