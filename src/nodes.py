"""Small questions about the nodes of Python's ast module, which need nothing but the node."""
import ast

from scopes import own_nodes


def last_name(node):
    return getattr(node, "id", None) or getattr(node, "attr", None)


def is_store(node):
    return isinstance(node, ast.Attribute) and not isinstance(node.ctx, ast.Load)


def decorators(function):
    return {getattr(node, "id", None) for node in getattr(function, "decorator_list", [])}


def is_generator(function):
    return any(isinstance(node, (ast.Yield, ast.YieldFrom)) for node in own_nodes(function.body))


def child_expressions(node):
    return [child for child in ast.iter_child_nodes(node) if isinstance(child, ast.expr)]


def addends(node):
    """Lists the operands of a + b + c from left to right, however it's bracketed."""
    found, pending = [], [node]
    while pending:
        node = pending.pop()
        if isinstance(node, ast.BinOp) and isinstance(node.op, ast.Add):
            pending += [node.right, node.left]
        else:
            found.append(node)
    return found


def assignments(node):
    """Yields each name that an assignment sets, with the expression that gives its value."""
    value = node.value
    for target in getattr(node, "targets", None) or [node.target]:
        match target, value:
            case ast.Name(), ast.expr():
                yield target.id, value
                value = ast.Name(target.id, ast.Load())
            case (ast.Tuple(names) | ast.List(names)), _:
                is_plain = all(isinstance(name, ast.Name) for name in names)
                for name, item in zip(names, unpacked(value if is_plain else None, len(names))):
                    yield getattr(name, "id", None), item


def unpacked(node, count):
    match node:
        case ast.Tuple(items) | ast.List(items) if len(items) == count:
            return items
        case ast.Call(func=ast.Name("range"), args=[_]):
            return [ast.Constant(at) for at in range(count)]
        case ast.Call(func=ast.Name("range"), args=[start, _]):
            return [ast.BinOp(start, ast.Add(), ast.Constant(at)) for at in range(count)]
    return [None] * count


def assigned_values(tree):
    """Returns the expressions whose values the file assigns just as they are."""
    found, pending = set(), []
    for node in ast.walk(tree):
        if isinstance(node, ast.Assign):
            pending += [(target, node.value) for target in node.targets]
        elif isinstance(node, (ast.AnnAssign, ast.NamedExpr)):
            pending.append((node.target, node.value))
    while pending:
        target, value = pending.pop()
        found.add(value)
        match value:
            case ast.Await(value=last) | ast.BoolOp(values=[*_, last]):
                pending.append((target, last))
            case ast.IfExp():
                pending += [(target, value.body), (target, value.orelse)]
            case ast.Tuple() | ast.List() if isinstance(target, (ast.Tuple, ast.List)):
                pending += zip(target.elts, value.elts)
    return found


def attribute_setting(node):
    """Returns the object and the name, if the node sets an attribute whose name is a value."""
    match node:
        case ast.Call(func=function, args=[target, name, _]) if last_name(function) in ("setattr", "__setattr__"):
            return target, name
        case ast.Subscript(value=table, slice=name, ctx=ast.Store()):
            return table_owner(table) and (table_owner(table), name)
        case ast.Attribute(value=table, attr="update"):
            return table_owner(table) and (table_owner(table), None)


def table_owner(node):
    match node:
        case ast.Attribute(value=owner, attr="__dict__") | ast.Call(func=ast.Name("vars"), args=[owner]):
            return owner


def is_suppress(node):
    match node:
        case ast.Call(func=ast.Name(id="suppress") | ast.Attribute(attr="suppress")):
            return True
    return False
