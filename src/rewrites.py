"""Rewrites a `match` statement, and a handler that names its error, as simpler code."""
import ast

from scopes import SUBJECT, bound_name
from stet import Operator


class Unknown(ast.expr):
    _fields = ("inputs",)


class Caught(ast.expr):
    """What `except ... as` gives its name."""


class PatternStep(ast.expr):
    """An operation that a pattern makes, and that Python has no expression for."""

    _fields = ("operator", "operand")


def unknown_node(*inputs):
    """Makes an expression that's converted to an unknown value."""
    return Unknown(ast.Tuple(list(inputs)))


def assignment(name, value):
    return ast.Assign([ast.Name(name, ast.Store())], value)


def handler_body(handler):
    return [assignment(handler.name, Caught()), *handler.body] if handler.name else handler.body


def match_as_if(node):
    """Rewrites a match statement as an if statement."""
    rest = []
    for case in reversed(node.cases):
        test = pattern_test(case.pattern, ast.Name(SUBJECT, ast.Load()))
        rest = [ast.If(all_of([test, case.guard] if case.guard else [test]), case.body, rest)]
    return [assignment(SUBJECT, node.subject), *rest]


def all_of(tests):
    return ast.BoolOp(ast.And(), tests or [ast.Constant(True)])


def call_node(name, arguments, like):
    return ast.Call(ast.Name(name, ast.Load()), arguments, [], lineno=like.lineno)


def capture(name, value):
    """Makes a test that gives a name its value, and is always true."""
    return ast.Tuple([ast.NamedExpr(ast.Name(name, ast.Store()), value)])


def pattern_test(pattern, subject):
    match pattern:
        case ast.MatchValue():
            return ast.Compare(subject, [ast.Eq()], [pattern.value])
        case ast.MatchSingleton():
            return ast.Compare(subject, [ast.Is()], [ast.Constant(pattern.value)])
        case ast.MatchOr():
            return ast.BoolOp(ast.Or(), [pattern_test(inner, subject) for inner in pattern.patterns])
        case ast.MatchAs():
            tests = [pattern_test(pattern.pattern, subject)] if pattern.pattern else []
            return all_of(tests + ([capture(pattern.name, subject)] if pattern.name else []))
        case ast.MatchSequence(patterns=items) if not any(isinstance(item, ast.MatchStar) for item in items):
            size = ast.Compare(call_node("len", [subject], pattern), [ast.Eq()], [ast.Constant(len(items))])
            parts = [ast.Subscript(subject, ast.Constant(at), ast.Load()) for at in range(len(items))]
            return all_of([PatternStep(Operator.is_sequence, subject), size, *map(pattern_test, items, parts)])
        case ast.MatchSequence():
            return starred_test(pattern, PatternStep(Operator.snapshot, subject))
        case ast.MatchMapping():
            return table_test(pattern, PatternStep(Operator.snapshot, subject))
        case ast.MatchClass(cls, [_, *_] as items) if isinstance(subject, ast.Subscript):
            fields = PatternStep(Operator.fields, subject)
            parts = [PatternStep(Operator.field(f"{at} of {ast.dump(cls)}"), fields) for at in range(len(items))]
            by_keyword = ast.copy_location(ast.MatchClass(cls, [], pattern.kwd_attrs, pattern.kwd_patterns), pattern)
            return all_of([pattern_test(by_keyword, subject), *map(pattern_test, items, parts)])
        case ast.MatchClass(patterns=[]):
            parts = [ast.Attribute(subject, name) for name in pattern.kwd_attrs]
            is_instance = call_node("isinstance", [subject, pattern.cls], pattern)
            return all_of([is_instance, *map(pattern_test, pattern.kwd_patterns, parts)])
    names = filter(None, map(bound_name, ast.walk(pattern)))
    return all_of([unknown_node(), *(capture(name, unknown_node(subject)) for name in names)])


def starred_test(pattern, items):
    star = next(at for at, inner in enumerate(pattern.patterns) if isinstance(inner, ast.MatchStar))
    size = len(pattern.patterns)
    is_long_enough = ast.Compare(call_node("len", [items], pattern), [ast.GtE()], [ast.Constant(size - 1)])
    tests = [PatternStep(Operator.is_sequence, items), is_long_enough]
    for at, inner in enumerate(pattern.patterns):
        if at != star:
            tests.append(pattern_test(inner, ast.Subscript(items, ast.Constant(at if at < star else at - size), ast.Load())))
        elif inner.name:
            tests.append(capture(inner.name, PatternStep(Operator.rest(f"at {star} of {size}"), items)))
    return all_of(tests)


def table_test(pattern, table):
    tests = [PatternStep(Operator.is_table, table)]
    for key, inner in zip(pattern.keys, pattern.patterns):
        tests += [ast.Compare(key, [ast.In()], [table]), pattern_test(inner, ast.Subscript(table, key, ast.Load()))]
    if pattern.rest:
        rest = Operator.rest(f"without {[*map(ast.dump, pattern.keys)]}")
        tests.append(capture(pattern.rest, PatternStep(rest, table)))
    return all_of(tests)
