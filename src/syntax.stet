// Python files, reduced to the forms that matter for following text. syntax.py answers the port
// with Python's ast module, and never runs them.
//
// Nodes refer to each other by position, because a deeply nested value can't cross the port, and a
// long elif chain nests deeply.
import ./conditions { Constant }
import ./phrase { FileId, Line, Piece, supplied_piece }

pub type ExpressionId = Size
pub type StatementId = Size
pub type VariableId = Size
pub type FunctionId = Size
pub type Block = List<StatementId>

// One file, or several that may import each other. The first functions are their top levels, in the
// same order, and each other comes after the one that it's inside.
pub data Module {
  files: List<File>,
  stages: List<Stage>,
  expressions: List<Expression>,
  statements: List<Statement>,
  variables: List<Variable>,
  functions: List<Function>,
  members: Map<ExpressionId, Member>,
  // what each would mean, but for an override that isn't a plain heir's or a plain assignment
  overridden: Map<ExpressionId, VariableId>,
  choices: Map<ExpressionId, NamedChoice>,  // for attributes such as `Status.NEW`
  links: Map<ExpressionId, ExpressionId>,   // what each imported name or attribute stands for
  // the other files that a class's attribute may be from
  relatives: Map<ExpressionId, List<FileId>>,
  // for each class, and each `cls` inside one, the variable of its `__init__` or else of each base
  classes: Map<ExpressionId, List<VariableId>>,
  iterators: Set<ExpressionId>,  // the values that are assigned, and are plainly those
  enumerations: Map<ExpressionId, Enumeration>,  // for each value that's assigned, and is one
}

pub fn Module.file_of(self, variable: VariableId) -> FileId {
  @functions[@variables[variable].owner].file
}

// The top levels have their code here. Each is in one piece, unless files read each other's
// globals.
pub data Stage { file: FileId, block: Block, is_last: Bool }

// A file with a `problem` couldn't be parsed, and has no code.
pub data File {
  problem: Text?,
  is_under_root: Bool,
  functions: List<FunctionId>,          // apart from its top level
  properties: Set<Text>,                // those that any of its classes defines
  member_attributes: List<VariableId>,  // of the enumerations that it defines or imports
}

// Each of its members' `attributes` is a global that no code reads, with the values that it may
// give. If it `is_text`, a member shows its value itself.
pub data Enumeration { attributes: List<(VariableId, List<ExpressionId>)>, is_text: Bool }

// `full_name` is the name that the variable was imported by, as in "ui.show", or else its own.
// It `is_shared` if a function other than its owner changes it, and `is_reassigned` if that's by
// assigning to the variable itself. One in a class's body `is_attribute`.
pub data Variable {
  name: Text,
  full_name: Text,
  owner: FunctionId,
  is_attribute: Bool,
  is_shared: Bool,
  is_reassigned: Bool,
  is_read_elsewhere: Bool,  // by another file
}

// What an attribute such as `self.TITLE` or `self.helper` means, if a class defines it and nothing
// replaces it.
pub data Member { variable: VariableId, takes_receiver: Bool }

// `family` numbers the choice's enumeration, and is 0 for a class's whole number.
pub data NamedChoice { constant: Constant, family: Int }

// `rest` and `options` are the parameters written *args and **kwargs.
pub data Function {
  file: FileId,
  method_name: Text?,
  receiver: Receiver,
  outer: FunctionId?,
  parameters: List<Parameter>,
  rest: VariableId?,
  options: VariableId?,
  body: Block,
}

pub fn Function.all_parameters(self) -> List<VariableId> {
  @parameters.map(parameter => parameter.variable) + [@rest, @options].filter_map(one => one)
}

// What a function's first parameter is given, if it's called as a method.
pub type Receiver = instance | its_class | nothing

pub data Parameter { variable: VariableId, default: ExpressionId?, is_positional: Bool }

pub type Expression =
  | text(Literal)
  | number(Int)
  | singleton(Bool?)  // None, True or False
  | variable(VariableId)
  | attribute(ExpressionId, Text)
  | item(ExpressionId, ExpressionId)
  | sum(List<ExpressionId>)     // a + b + c
  | interpolation(List<Field>)  // an f-string
  | operation(Operator, List<ExpressionId>)
  | conditional(ExpressionId, ExpressionId, ExpressionId)  // the test comes first
  | both(ExpressionId, ExpressionId)
  | either(ExpressionId, ExpressionId)
  | call(Call)
  | sequence(List<ExpressionId>, Kind)
  | spread(ExpressionId)  // *items
  | mapping(List<(ExpressionId, ExpressionId)>)
  | comprehension(Comprehension)
  | binding(ExpressionId, ExpressionId)  // target := value
  | function(FunctionId)
  | module(FileId)
  | caught                       // what `except ... as` gives its name
  | unknown(List<ExpressionId>)  // a new value each time, made from these

// Two operations on the same operands are the same value, unless they have different operators.
pub type Operator =
  | compare(Comparison)
  | negation         // not a
  | percent          // a % b
  | times            // a * b
  | union            // a | b
  | slice            // a[from:to:step], with None for a bound that's left out
  | wait             // await a, where that isn't a call
  | give             // yield a, or yield from a
  | values_of_pairs  // the table that a dict comprehension makes from its list of pairs
  | constant(Text)   // a fraction, bytes or a huge number, as Python writes it. It has no operands.
  | other(Text)      // one with no meaning here, by its name in Python's ast module

  // The rest are the steps of a pattern, which Python has no expressions for. Each has one operand.
  | snapshot     // the list or the table as it is now
  | fields       // the same, for an object and all that's inside it
  | field(Text)  // of those, by a name for its class and its position
  | is_sequence
  | is_table
  | rest(Text)  // a new list or table for `*rest` or `**rest`, by a name for what it leaves out

pub type Comparison =
  | equal
  | not_equal
  | same  // is
  | not_same
  | less
  | at_least
  | greater
  | at_most
  | within  // in
  | not_within

pub type Kind = list | tuple | set

pub data Literal {
  text: Text,
  first_line: Int,
  last_line: Int,
  piece: Piece = supplied_piece,
  file: FileId = 0,
}

pub data Field { value: ExpressionId, is_quoted: Bool }

pub data Call {
  callee: ExpressionId,
  arguments: List<ExpressionId>,
  keywords: List<(Text, ExpressionId)>,
  options: List<ExpressionId>,  // those written **options
  line: Line,
  is_assigned: Bool,  // its result is, just as it comes
  // if the callee is imported, its dotted names here and in the files it came by
  names: List<Text>,
  is_unsettled: Bool,     // the callee may come from any of several imports
  is_from_outside: Bool,  // it's a method of `self` or `cls` that none of the classes supplies
}

pub data Comprehension { element: ExpressionId, clauses: List<Clause>, kind: Kind }
pub data Clause { target: ExpressionId, items: ExpressionId, filters: List<ExpressionId> }

pub type Statement =
  | evaluate(ExpressionId)
  | assign(List<ExpressionId>, ExpressionId)
  | update(ExpressionId, ExpressionId)  // a += b, as a and a + b, or the same with another operator
  | branch(List<Arm>, Block)            // if and each elif, and then else
  | repeat(Loop)
  | attempt(Attempt)
  | give_back(ExpressionId)
  | throw
  | leave_loop
  | next_round

pub data Arm { test: ExpressionId, body: Block }

// With a target, this is `for target in source`. Without one, it's `while source`.
pub data Loop { target: ExpressionId?, source: ExpressionId, body: Block, otherwise: Block }
pub data Attempt { body: Block, handlers: List<Block>, otherwise: Block, cleanup: Block }

pub fn Literal.lines(self) -> List<Line> {
  List.filled_by(@last_line - @first_line + 1, offset => Line {
    file: @file,
    number: @first_line + offset,
  })
}

pub data Unparsable { reason: Text }

// A file has a path, as in "shop/strings.py", from each root that it's under. Roots count from 0.
pub data Source { code: List<u8>, paths: List<RootedPath> }
pub data RootedPath { root: Size, path: Text }

pub port Syntax {
  // Reads a file by itself.
  parse(source: [u8]) readonly -> Module fails Unparsable
  link(sources: [Source]) readonly -> Module
}
