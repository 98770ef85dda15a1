// These tests call the real Python, in its sandbox.

fn literals(source: [u8]) -> List<Literal> {
  Syntax.parse(source).expressions.filter_map(expression => {
    if expression is :text(literal) { literal } else { none }
  })
}

fn variables(source: Str, name: Str) -> List<Variable> {
  Syntax.parse(source).variables.filter(variable => variable.name == name)
}

test "a literal has its exact text and its lines" {
  expect literals("\nx = (' a\\t'\n  'b ')")
    == [Literal { text: " a\tb ", first_line: 2, last_line: 3, piece: 1 }]
  expect literals(concat(["# coding: latin-1\n'", [0xe9], "'"]))[0].text == "é"
  expect literals(`'\ud800'`)[0].text == "\u{fffd}"
}

test "each literal is a piece, but the same text on one line is one" {
  expect literals("'a', 'b', 'a'\n'a'").map(literal => literal.piece) == [1, 2, 1, 3]
}

test "names are resolved by Python's rules of scope" {
  expect variables("x = 1\ndef f(x): return x\ndef g(): return x", "x").map(x => x.owner) == [0, 1]
  expect variables("x = 1\ndef f():\n  global x\n  x = 2", "x").map(x => x.is_shared) == [true]
  expect variables("x = []\ndef f(): x.append(1)", "x").map(x => x.is_shared) == [true]
  expect variables("x = [x for x in y]", "x").size == 2
  expect variables("from ui import show as say\nsay()", "say")[0].full_name == "ui.show"
}

test "long chains don't nest" {
  module = Syntax.parse("if a: pass\n" + "elif a: pass\n".repeat(900) + "a + ".repeat(900) + "a")
  expect module.statements[0] is :branch(arms, _) and arms.size == 901
  expect module.expressions.last() is some(:sum(addends)) and addends.size == 901
}

test "a file that Python refuses is reported" {
  expect Syntax.parse("\nx = = 1") fails Unparsable { reason: "line 2: invalid syntax" }
  expect Syntax.parse([0xff]) fails Unparsable { .. }
  expect Syntax.parse([0]) fails Unparsable { .. }
  expect Syntax.parse("# coding: runes") fails Unparsable { .. }

  // This is far deeper than Python's own parser goes.
  expect Syntax.parse("not ".repeat(100_000) + "a") fails Unparsable { .. }
}
