"""The Python side of syntax.stet. It parses source code, and never runs it."""
import ast
import gc
import re
import sys
import warnings

from classes import Classes, properties
from constructors import Constructors
from enumerations import Enumerations, members_of_call, members_of_class
from imports import Alternatives, Imports, Slot
from iterators import Iterators
from named_choices import find_choices
from nodes import addends, assigned_values, child_expressions, decorators, is_generator, is_suppress
from rewrites import Caught, PatternStep, handler_body, match_as_if
from scopes import Scope, bound_name
from stages import Planner
from stet import (
    Arm, Attempt, Call, Clause, Comparison, Comprehension, Constant, EnumMember, Enumeration, Expression, Field, File,
    Function, Kind, Line, Literal, Loop, Member, Module, NamedChoice, Operator, Parameter, Receiver, Stage, Statement,
    Unparsable, Variable,
)

# The client's dubious escapes aren't this tool's business.
warnings.simplefilter("ignore")
sys.setrecursionlimit(3000)

# Nearly all that's made is kept until its call returns, so looking for garbage often is a waste.
gc.set_threshold(500_000)

OPERATORS = {ast.Mod: Operator.percent, ast.Mult: Operator.times, ast.BitOr: Operator.union, ast.Not: Operator.negation}

COMPARISONS = {
    ast.Eq: Comparison.equal, ast.NotEq: Comparison.not_equal, ast.Is: Comparison.same, ast.IsNot: Comparison.not_same,
    ast.Lt: Comparison.less, ast.LtE: Comparison.at_most, ast.Gt: Comparison.greater, ast.GtE: Comparison.at_least,
    ast.In: Comparison.within, ast.NotIn: Comparison.not_within,
}

KINDS = {ast.Tuple: Kind.tuple, ast.Set: Kind.set, ast.SetComp: Kind.set}

# The statements that may give a variable a function.
DEFINITIONS = (ast.FunctionDef, ast.AsyncFunctionDef, ast.Assign, ast.AnnAssign, ast.ImportFrom)

# These change a list or a table even where their result is used, as in a lambda.
CHANGERS = {
    "add", "append", "clear", "discard", "extend", "insert", "pop", "popitem", "remove", "setdefault", "update",
}


def parse(source):
    module = Converter([Unit(0, source, [])], Imports([])).module()
    if problem := module.files[0].problem:
        raise Unparsable(problem)
    return module


def link(sources):
    units = [Unit(number, source.code, source.paths) for number, source in enumerate(sources)]
    return Converter(units, Imports(units)).module()


class Unit:
    """One file. It has no statements if it has a problem."""

    def __init__(self, number, code, paths):
        self.number, self.paths, self.tree, self.problem = number, paths, ast.Module([], []), None
        try:
            self.tree = ast.parse(code)
        except SyntaxError as error:
            self.problem = valid(f"line {error.lineno}: {error.msg}" if error.lineno else error.msg)
        except ValueError as error:
            self.problem = valid(str(error))
        except (RecursionError, MemoryError):
            self.give_up()
        self.scope = Scope(None, number, self.tree.body)

    def give_up(self):
        self.tree, self.problem = ast.Module([], []), "it's nested too deeply to parse"


def valid(text):
    """Replaces lone surrogates, which a Python string can hold and UTF-8 can't."""
    return re.sub("[\ud800-\udfff]", "\ufffd", text)


def operator(node):
    if isinstance(node, ast.cmpop):
        return Operator.compare(COMPARISONS[type(node)])
    return OPERATORS[type(node)] if type(node) in OPERATORS else Operator.other(type(node).__name__)


def kind(node):
    return KINDS.get(type(node), Kind.list)


def named_choice(choice):
    if choice.kind != "value":
        constant = Constant.member(EnumMember(choice.family, choice.value, choice.kind == "plain"))
    else:
        constant = (Constant.text if isinstance(choice.value, str) else Constant.number)(choice.value)
    return NamedChoice(constant, choice.family)


def receiver_of(function):
    if "staticmethod" in decorators(function):
        return Receiver.nothing
    return Receiver.its_class if "classmethod" in decorators(function) else Receiver.instance


class Converter:
    def __init__(self, units, imports):
        self.units, self.imports, self.planner = units, imports, Planner(len(units))
        self.expressions, self.statements, self.variables, self.functions = [], [], [], [None] * len(units)
        self.shared, self.reassigned = set(), set()
        self.members, self.overridden, self.choices, self.pieces, self.links = {}, {}, {}, {}, {}
        self.classes = Classes(units, imports)
        changers = [(self.classes.units[owner], owner.name, name) for owner, name in self.classes.changers]
        self.choice_nodes, self.group_nodes = find_choices(units, imports, changers)

        # Each attribute that's read with other files at hand, with its file and its class.
        self.attributes = {}

        self.constructors, self.enumerations, self.iterators = Constructors(imports), Enumerations(imports), Iterators()

    def module(self):
        functions = [self.file(unit) for unit in self.units]
        for slot in self.imports.reassigned:
            self.shared.add(self.variable(slot.name, slot.scope))
            self.reassigned.add(self.variable(slot.name, slot.scope))
        member_attributes = self.enumerations.attributes_by_file(self.units)
        files = [
            File(unit.problem, bool(unit.paths), functions[at], properties(unit.tree), member_attributes[unit])
            for at, unit in enumerate(self.units)
        ]
        classes = {
            number: [self.variable(slot.name, slot.scope) for slot in slots]
            for number, slots in self.constructors.by_expression().items()
        }
        read = {self.variable(slot.name, slot.scope) for slot in self.imports.read_elsewhere}
        variables = [
            Variable(*fields, at in self.shared, at in self.reassigned, at in read)
            for at, fields in enumerate(self.variables)
        ]
        relatives = {
            number: sorted(unit.number for unit in units)
            for number, place in self.attributes.items() if (units := self.classes.relatives(*place))
        }
        return Module(
            files, [Stage(*stage) for stage in self.planner.plan()], self.expressions, self.statements, variables,
            self.functions, self.members, self.overridden, self.choices, self.links, relatives, classes,
            self.iterators.expressions(), self.enumerations.by_expression,
        )

    def enumeration(self, members):
        """Its values are read in the current scope."""
        attributes = []
        for attribute, values in members.values.items():
            attributes.append((self.variable(attribute, Scope(None, self.unit.number, [])), self.each(values)))
        return Enumeration(attributes, members.is_text)

    def file(self, unit):
        """Returns the file's functions."""
        self.unit, self.scope, self.current_class = unit, unit.scope, None
        self.functions[unit.number] = Function(unit.number, None, Receiver.nothing, None, [], None, None, [])
        self.own_classes = [node for node in unit.tree.body if isinstance(node, ast.ClassDef)]
        first_function, first_statement = len(self.functions), len(self.statements)
        try:
            self.assigned = assigned_values(unit.tree)
            for node in unit.tree.body:
                self.planner.end_step(unit.number, self.block([node]), isinstance(node, ast.ImportFrom))
        except (RecursionError, MemoryError):
            unit.give_up()
            self.planner.steps[unit.number].clear()
            del self.functions[first_function:], self.statements[first_statement:]
        return [*range(first_function, len(self.functions))]

    def variable(self, name, holder=None):
        holder = holder or self.scope.holder(name)
        if name not in holder.variables:
            holder.variables[name] = len(self.variables)
            self.variables.append((name, holder.imports.get(name, name), holder.function, holder.is_class))
        return holder.variables[name]

    def is_top_level(self, scope):
        return scope.function < len(self.units)

    def read_variable(self, name, holder=None):
        holder = holder or self.scope.holder(name)
        if self.imports.units and self.is_top_level(holder):
            self.planner.read(self.variable(name, holder), holder.function, self.is_top_level(self.scope))
        return self.variable(name, holder)

    def imported(self, source):
        """Makes an expression for a Slot or a Package."""
        if isinstance(source, Slot):
            return self.add(Expression.variable(self.read_variable(source.name, source.scope)))
        return self.add(Expression.module(source.unit.number)) if source.unit else self.unknown()

    def linked(self, node):
        """Makes the expression that an imported name or attribute stands for."""
        link = self.imports.links[node]
        if not isinstance(link, Alternatives):
            return self.imported(link)
        owner, targets = self.expression(node.value), [*link.targets]
        rest = self.add(Expression.attribute(owner, node.attr)) if link.may_be_other else self.imported(targets.pop()[1])
        for package, target in reversed(targets):
            is_package = self.add(Expression.operation(Operator.compare(Comparison.equal), [owner, self.imported(package)]))
            rest = self.add(Expression.conditional(is_package, self.imported(target), rest))
        return rest

    def linked_call(self, call):
        """The same, for `getattr` or `setattr` on a module."""
        attribute = self.imports.accesses[call]
        value, others = self.linked(attribute), self.each(call.args[2:])
        if isinstance(attribute.ctx, ast.Store):
            return self.add(Expression.binding(value, others[0]))
        if others and not self.imports.is_defined(attribute):
            return self.add(Expression.conditional(self.unknown(), value, others[0]))
        return value

    def note_change(self, node):
        while isinstance(node, ast.Subscript):
            node = node.value
        if node in self.imports.meanings and isinstance(node.ctx, ast.Load):
            imported = (slot for slot in self.imports.meanings[node].origins if self.imports.unit_of(slot))
            self.shared.update(self.variable(slot.name, slot.scope) for slot in imported)
        if isinstance(node, ast.Attribute):
            owners = self.own_classes + self.classes.note_change(node, self.unit, self.current_class)
            holders = (self.classes.scopes[owner] for owner in owners)
            self.shared.update(self.variable(node.attr, scope) for scope in holders if node.attr in scope.names)
        elif isinstance(node, ast.Name) and self.scope.holder(node.id).function != self.scope.function:
            self.shared.add(self.variable(node.id))
            if not isinstance(node.ctx, ast.Load):
                self.reassigned.add(self.variable(node.id))
        elif isinstance(node, ast.Name) and self.is_top_level(self.scope):
            self.planner.write(self.variable(node.id), self.unit.number)

    def note_method_call(self, callee):
        if callee not in self.imports.links:
            self.note_change(callee.value)

    def add(self, expression):
        self.expressions.append(expression)
        return len(self.expressions) - 1

    def each(self, nodes):
        return [self.expression(node) for node in nodes]

    def unknown(self, nodes=()):
        return self.add(Expression.unknown(self.each(nodes)))

    def target(self, name):
        return self.expression(ast.Name(name, ast.Store()))

    def expression(self, node):
        if node in self.group_nodes:
            return self.add(Expression.sequence([self.group_item(item) for item in self.group_nodes[node]], Kind.tuple))
        link = self.linked(node) if node in self.imports.links else None
        if isinstance(node, ast.Call) and self.imports.accesses.get(node) in self.imports.links:
            link = self.linked_call(node)
        number = self.add(self.convert_expression(node))
        if link is not None:
            self.links[number] = link
            return number
        if isinstance(node, ast.Attribute):
            self.note_member(number, node)
        if isinstance(node, ast.Name) and node.id == "cls" and self.current_class:
            self.constructors.note_value(number, self.current_class)
        if node in self.choice_nodes:
            self.choices[number] = named_choice(self.choice_nodes[node])
        return number

    def made_by(self, node, number):
        self.iterators.note_assigned(number, node, self.unit)
        return number

    def group_item(self, item):
        if isinstance(item, ast.Constant):
            return self.expression(item)
        number = self.unknown()
        self.choices[number] = named_choice(item)
        return number

    def note_member(self, number, attribute):
        if self.imports.units:
            self.attributes[number] = attribute, self.unit, self.current_class
        owners, is_certain = self.classes.owners(attribute.value, self.unit, self.current_class)
        if owners and is_certain and (found := self.classes.find(owners[0], attribute, self.unit)):
            kinds, is_self = decorators(found.statement), getattr(attribute.value, "id", None) == "self"
            takes_receiver = "classmethod" in kinds or (is_self and "staticmethod" not in kinds)
            variable = self.read_variable(attribute.attr, found.scope)
            if found.is_overridden:
                self.overridden[number] = variable
            else:
                self.members[number] = Member(variable, takes_receiver)

    def convert_expression(self, node):
        match node:
            case None:
                return Expression.singleton(None)
            case ast.Constant(value=None | True | False):
                return Expression.singleton(node.value)
            case ast.Constant(value=str()):
                fields = valid(node.value), node.lineno, node.end_lineno
                piece = self.pieces.setdefault((self.unit, fields), len(self.pieces) + 1)
                return Expression.text(Literal(*fields, piece, self.unit.number))
            case ast.Constant(value=int()) if node.value < 2**63:
                return Expression.number(node.value)
            case ast.Constant():
                written = hex(node.value) if type(node.value) is int else ascii(node.value)
                return Expression.operation(Operator.constant(written), [])
            case ast.UnaryOp(op=ast.USub(), operand=ast.Constant(value=int(value))) if value < 2**63:
                return Expression.number(-value)
            case ast.Name():
                if isinstance(node.ctx, ast.Load):
                    return Expression.variable(self.read_variable(node.id))
                self.note_change(node)
                return Expression.variable(self.variable(node.id))
            case ast.Attribute():
                return Expression.attribute(self.expression(node.value), node.attr)
            case ast.Subscript(slice=ast.Slice() as span, ctx=ast.Load()):
                return Expression.operation(Operator.slice, self.each([node.value, span.lower, span.upper, span.step]))
            case ast.Subscript():
                if not isinstance(node.ctx, ast.Load):
                    self.note_change(node.value)
                return Expression.item(*self.each([node.value, node.slice]))
            case ast.BinOp(op=ast.Add()):
                return Expression.sum(self.each(addends(node)))
            case ast.BinOp():
                return Expression.operation(operator(node.op), self.each([node.left, node.right]))
            case ast.UnaryOp():
                return Expression.operation(operator(node.op), self.each([node.operand]))
            case ast.Compare():
                sides = self.each([node.left, *node.comparators])
                links = [Expression.operation(operator(op), sides[at : at + 2]) for at, op in enumerate(node.ops)]
                return self.chain(Expression.both, [self.add(link) for link in links])
            case ast.BoolOp():
                link = Expression.both if isinstance(node.op, ast.And) else Expression.either
                return self.chain(link, self.each(node.values))
            case ast.IfExp():
                return Expression.conditional(*self.each([node.test, node.body, node.orelse]))
            case ast.JoinedStr():
                return Expression.interpolation([self.field(part) for part in node.values])
            case ast.Call():
                self.planner.has_call |= self.is_top_level(self.scope)
                if isinstance(node.func, ast.Attribute) and node.func.attr in CHANGERS:
                    self.note_method_call(node.func)
                keywords = [(keyword.arg, self.expression(keyword.value)) for keyword in node.keywords if keyword.arg]
                options = self.each(keyword.value for keyword in node.keywords if not keyword.arg)
                callee, arguments = self.expression(node.func), self.each(node.args)
                line = Line(self.unit.number, node.lineno)
                imported = self.imports.names(node.func), self.imports.is_unsettled(node.func)
                is_from_outside = self.classes.is_from_outside(node.func, self.current_class)
                return Expression.call(
                    Call(callee, arguments, keywords, options, line, node in self.assigned, *imported, is_from_outside)
                )
            case ast.List() | ast.Tuple() | ast.Set():
                return Expression.sequence(self.each(node.elts), kind(node))
            case ast.Starred():
                return Expression.spread(self.expression(node.value))
            case ast.Dict() if None not in node.keys:
                return Expression.mapping(list(zip(self.each(node.keys), self.each(node.values))))
            case ast.ListComp() | ast.SetComp() | ast.GeneratorExp():
                return self.comprehension(node.elt, node.generators, kind(node))
            case ast.DictComp():
                pairs = self.comprehension(ast.Tuple([node.key, node.value]), node.generators, Kind.list)
                return Expression.unknown([self.add(Expression.operation(Operator.values_of_pairs, [self.add(pairs)]))])
            case ast.NamedExpr():
                return Expression.binding(*self.each([node.target, node.value]))
            case ast.Await(value=ast.Call()):
                return self.convert_expression(node.value)
            case ast.Await():
                return Expression.operation(Operator.wait, self.each([node.value]))
            case ast.Yield() | ast.YieldFrom():
                return Expression.unknown([self.add(Expression.operation(Operator.give, self.each([node.value])))])
            case ast.Lambda():
                return self.function(node.args, [ast.Return(node.body)])
            case Caught():
                return Expression.caught
            case PatternStep():
                return Expression.operation(node.operator, self.each([node.operand]))
        return Expression.unknown(self.each(child_expressions(node)))

    def chain(self, link, operands):
        """Brackets `a or b or c or d` in halves, so that a long chain doesn't nest deeply."""
        if len(operands) == 1:
            return self.expressions[operands[0]]
        middle = len(operands) // 2
        halves = [operands[:middle], operands[middle:]]
        return link(*(half[0] if len(half) == 1 else self.add(self.chain(link, half)) for half in halves))

    def field(self, part):
        if isinstance(part, ast.FormattedValue):
            return Field(self.expression(part.value), part.conversion in (ord("r"), ord("a")))
        return Field(self.expression(part), False)

    def comprehension(self, element, generators, made):
        outer, clauses = self.scope, []
        first_items = self.expression(generators[0].iter)
        self.scope = Scope(outer, outer.function, [generator.target for generator in generators])
        for generator in generators:
            items = self.expression(generator.iter) if clauses else first_items
            clauses.append(Clause(self.expression(generator.target), items, self.each(generator.ifs)))
        converted = Comprehension(self.expression(element), clauses, made)
        self.scope = outer
        return Expression.comprehension(converted)

    def function(self, signature, body, method_name=None, receiver=Receiver.instance):
        positional = signature.posonlyargs + signature.args
        named = positional + signature.kwonlyargs
        leftovers = [signature.vararg, signature.kwarg]
        defaults = [None] * (len(positional) - len(signature.defaults)) + signature.defaults + signature.kw_defaults
        defaults = [default and self.expression(default) for default in defaults]

        outer, number = self.scope, len(self.functions)
        self.functions.append(None)
        self.scope = Scope(outer, number, body, [parameter.arg for parameter in named + leftovers if parameter])
        parameters = [
            Parameter(self.variable(parameter.arg), default, parameter in positional)
            for parameter, default in zip(named, defaults)
        ]
        rest, options = (parameter and self.variable(parameter.arg) for parameter in leftovers)
        block = self.block(body)
        self.functions[number] = Function(
            self.unit.number, method_name, receiver, outer.function, parameters, rest, options, block
        )
        self.scope = outer
        return Expression.function(number)

    def block(self, nodes):
        converted = [statement for node in nodes for statement in self.convert_statement(node)]
        self.statements += converted
        return list(range(len(self.statements) - len(converted), len(self.statements)))

    def convert_statement(self, node):
        """Yields the statements that stand for one of Python's."""
        mark = self.planner.mark()
        for decorator in getattr(node, "decorator_list", []):
            yield Statement.assign([], self.expression(decorator))
        match node:
            case ast.Expr():
                if isinstance(node.value, ast.Call) and isinstance(node.value.func, ast.Attribute):
                    self.note_method_call(node.value.func)
                yield Statement.evaluate(self.expression(node.value))
            case ast.Assign():
                targets, value = self.each(node.targets), self.made_by(node.value, self.expression(node.value))
                if members := members_of_call(node.value):
                    self.enumerations.note(value, self.enumeration(members), self.unit, bound_name(node.targets[0]))
                yield Statement.assign(targets, value)
            case ast.AnnAssign():
                if node.value:
                    yield Statement.assign(self.each([node.target]), self.made_by(node.value, self.expression(node.value)))
            case ast.AugAssign():
                value = self.expression(ast.BinOp(node.target, node.op, node.value))
                yield Statement.update(self.expression(node.target), value)
            case ast.Delete():
                for target in node.targets:
                    if isinstance(target, ast.Subscript):
                        removal = ast.Call(ast.Attribute(target.value, "__delitem__"), [], [], lineno=node.lineno)
                        yield from self.convert_statement(ast.Expr(removal))
                    else:
                        yield Statement.assign(self.each([target]), self.unknown())
            case ast.Import() | ast.ImportFrom():
                yield from self.convert_import(node)
            case ast.If():
                arms, rest = [], [node]
                while len(rest) == 1 and isinstance(rest[0], ast.If):
                    arms.append(Arm(self.expression(rest[0].test), self.block(rest[0].body)))
                    rest = rest[0].orelse
                yield Statement.branch(arms, self.block(rest))
            case ast.For() | ast.AsyncFor():
                target, items = self.each([node.target, node.iter])
                yield Statement.repeat(Loop(target, items, self.block(node.body), self.block(node.orelse)))
            case ast.While():
                test = self.expression(node.test)
                yield Statement.repeat(Loop(None, test, self.block(node.body), self.block(node.orelse)))
            case ast.Try() | ast.TryStar():
                handlers = [self.block(handler_body(handler)) for handler in node.handlers]
                blocks = self.block(node.body), handlers, self.block(node.orelse), self.block(node.finalbody)
                yield Statement.attempt(Attempt(*blocks))
            case ast.With() | ast.AsyncWith():
                for item in node.items:
                    targets = self.each([item.optional_vars] if item.optional_vars else [])
                    yield Statement.assign(targets, self.made_by(item.context_expr, self.unknown([item.context_expr])))
                if any(is_suppress(item.context_expr) for item in node.items):
                    yield Statement.attempt(Attempt(self.block(node.body), [[]], [], []))
                else:
                    for inner in node.body:
                        yield from self.convert_statement(inner)
            case ast.Match():
                for inner in match_as_if(node):
                    yield from self.convert_statement(inner)
            case ast.FunctionDef() | ast.AsyncFunctionDef():
                method_name = node.name if self.scope.is_class else None
                value = self.add(self.function(node.args, node.body, method_name, receiver_of(node)))
                if is_lazy := is_generator(node):
                    self.iterators.note_generator(node, self.unit)
                if is_lazy or decorators(node) - {"staticmethod", "classmethod"}:
                    value = self.add(Expression.unknown([value]))
                yield Statement.assign([self.target(node.name)], value)
            case ast.ClassDef():
                outer, outer_class, self.current_class = self.scope, self.current_class, node
                self.scope = self.classes.scopes.get(node) or Scope(outer, outer.function, node.body, is_class=True)
                self.constructors.note_definition(node, self.scope)
                for inner in node.body:
                    yield from self.convert_statement(inner)
                value = self.unknown()
                if members := members_of_class(node, self.classes):
                    outermost = (*self.classes.homes[node], node)[1]
                    self.enumerations.note(value, self.enumeration(members), self.unit, outermost.name)
                self.scope, self.current_class = outer, outer_class
                self.constructors.note_value(value, node)
                yield Statement.assign([self.target(node.name)], value)
            case ast.Return():
                yield Statement.give_back(self.expression(node.value))
            case ast.Raise():
                yield Statement.evaluate(self.expression(node.exc))
                yield Statement.throw
            case ast.Assert():
                failure = self.block([ast.Raise(node.msg)])
                yield Statement.branch([Arm(self.expression(node.test), [])], failure)
            case ast.Break():
                yield Statement.leave_loop
            case ast.Continue():
                yield Statement.next_round
        if isinstance(node, DEFINITIONS):
            self.planner.end_definition(mark)

    def convert_import(self, node):
        copies = self.imports.copies.get(node, {})
        for alias in node.names:
            # Any import may raise, whether or not it's followed.
            name = bound_name(alias)
            yield Statement.assign([] if name in copies else [self.target(name)], self.unknown())
        for name, binding in copies.items():
            source = self.imports.variable_for(self.imports.source(binding))
            value = self.imported(source)
            if self.imports.may_be_replaced(source) and self.is_top_level(self.scope):
                # It keeps the value that the original had then, which may have been replaced since.
                value = self.add(Expression.conditional(self.unknown(), value, self.add(Expression.unknown([value]))))
            copy = Statement.assign([self.target(name)], value)
            if not getattr(binding.value, "is_sure", True):
                self.statements.append(copy)
                copy = Statement.branch([Arm(self.unknown(), [len(self.statements) - 1])], [])
            yield copy
