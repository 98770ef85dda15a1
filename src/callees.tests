import ./syntax { RootedPath, Source, Syntax }

// For each function that the last call may be calling, the parameter that gets its first argument.
fn first_parameters(module: Module, file: FileId = 0) -> List<Text> {
  some(:call(call)) = module.expressions.last_where(expression => expression is :call(_))
    else panic("the source has a call")
  Callees.new(module).of(module, file, call.callee).map(callee => {
    parameters = module.functions[callee.function].parameters
    copy module.variables[parameters[if callee.takes_receiver { 1 } else { 0 }].variable].name
  })
}

fn reached(source: Str) -> List<Text> { first_parameters(Syntax.parse(source)) }

test "a name may be any function that it's given, however that's decorated or replaced" {
  expect reached("@cache\ndef f(a): pass\nf = wrap(f)\nf(1)") == ["a"]
  expect reached("def f(a): yield\ng = f if c else h or (lambda b: 0)\ng(1)") == ["a", "b"]
  expect reached("f = g\ng = f\nf(1)") == []
  expect reached("def f(a): pass\ndef g(f): f(1)") == []
}

test "a method may be any class's, but isn't a plain function" {
  source = `
    def f(a): pass
    class A:
        def f(self, b): pass
    def make():
        class B:
            def g(self, c): pass
            f = g

    `
  expect reached(source + each("x.f(1)", "x.y().f(1)", "h = x.f\nh(1)")) == ["b", "c"]
  expect reached(source + "f(1)") == ["a"]
}

test "a method is given its receiver as in Python" {
  (decorator, owner, first) = each(
    ("cache", "A()", "b"),
    ("cache", "A", "a"),
    ("staticmethod", "A()", "a"),
    ("staticmethod", "A", "a"),
    ("classmethod", "A()", "b"),
    ("classmethod", "A", "b"),
  )
  expect reached("class A:\n  @{decorator}\n  def f(a, b): pass\n{owner}.f(1)") == [first]
  expect reached("class A:\n  def f(a, b): pass\nA = A()\nA.f(1)") == ["b", "a"]
  expect reached("class A:\n  def f(a, b): pass\nclass B:\n  g = A.f\nx.g(1)").has("b")
}

test "a class stands for its own or its bases' __init__" {
  source = `
    class A:
        def __init__(self, a): pass
    class B(A[int]): pass
    class C(B):
        def __init__(self, c): pass

    `
  call = each("A(1)", "B(1)", "def f():\n  class D(B):\n    def make(cls): cls(1)")
  expect reached(source + call) == ["a"]
  expect reached(source + "C(1)") == ["c"]
}

// Python parses this many attributes in a row. But each takes two calls to convert, which passes
// syntax.py's recursion limit of 3,000.
const too_deep_to_convert = 1900

test "a method outside the roots only counts in its own file, and a skipped file has none" {
  files = [
    ("rooted.py", "class A:\n  def f(self, a): pass"),
    ("deep.py", "class D:\n  def f(self, d): pass\nx" + ".a".repeat(too_deep_to_convert)),
    ("", "class B:\n  def f(self, b): pass"),
    ("", "class C:\n  def f(self, c): pass\nx.f(1)"),
  ]
  module = Syntax.link(files.map(((path, code)) => Source {
    code: copy code.bytes,
    paths: if path.is_empty() { [] } else { [RootedPath { root: 0, path }] },
  }))

  expect module.files[1].problem is not none
  expect first_parameters(module, 3) == ["a", "c"]
}
