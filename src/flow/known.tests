import ../helpers { across, listed, gaps }

// What the same code gives in one file.
fn together(source: Str) -> List<Text> {
  mark: List<Text> = if gaps(source).is_empty() { [] } else { ["INCOMPLETE"] }
  (listed(source) + mark).sorted()
}

// A global `X`, a change to it and a way to read it.
const changes: List<(Text, Text, Text)> = [
  ("'Good day'", "@X = 'Hello there'", "@X"),
  ("'Good day'", "@X = code", "@X"),
  ("'Good day'", "del @X", "@X"),
  ("''", "@X += ' and more'", "@X"),
  ("\{'a': 'b c'}", "@X['d'] = 'e f'", "@X[k]"),
  ("\{'a': 'b c'}", "@X.update(more)", "@X[k]"),
  ("\{}", "@X['d'] = 'e f'", "@X[k]"),
  ("[]", "@X.append('e f')", "', '.join(@X)"),
  ("['a b']", "mine = @X; mine.append('e f')", "', '.join(@X)"),
  ("[]", "add(@X)", "', '.join(@X)"),
  ("1", "@X = 2", "('one' if @X == 1 else 'more')"),
]

test "a change from another file counts as one by a function of the name's own" {
  (first, change, reading) = each(changes)
  (adder, shown) = ("def add(items): items.append('e f')", "def tell(k): show('Got ' + {reading})")
  changer = each("def change():\n  {change}", change).replace("@", "strings.")
  (line, prefix) = each([("import strings", "strings."), ("from strings import X", "")])
  apart = across("""
    # main.py
    {line}
    {shown.replace("@", prefix)}
    # strings.py
    X = {first}
    # brand.py
    import strings
    {adder}
    {changer}
    """)
  one_file = "X = {first}\n{adder}\ndef change():\n  global X\n  {change}\n{shown}"
  expect apart.map(text => text.replace("strings_", "")) == together(one_file.replace("@", ""))
}

test "the name's own file is marked too, but not if another only rebinds its own name for it" {
  own = "# strings.py\nX = ['a b']\ndef f(): show('Got ' + X[0])\n# other.py\n"
  expect across(
    own + each(
      "from strings import X\nX.pop()",
      "from strings import X\nX += ['c d']",
      "def f():\n  from strings import X\n  X[0] = y",
    )
  ).has("INCOMPLETE")
  expect across(own + each("from strings import X\nX = 1", "def f(strings): strings.X = 1"))
    == ["Got a b"]
}

test "a list is marked if it gets words under another global's name, in a third file" {
  expect across(`
    # a.py
    ERRORS = []
    def f(): show("Got " + ", ".join(ERRORS))
    # b.py
    import a, c
    def start(): c.CURRENT = a.ERRORS
    # c.py
    CURRENT = None
    # d.py
    import c
    def add(): c.CURRENT.append("a b")
    `)
    .has("INCOMPLETE")
}

test "so is an empty one that another file gives a second name" {
  expect across(`
    # a.py
    ERRORS = []
    def f(): show("Got " + ", ".join(ERRORS))
    # b.py
    import a
    MINE = a.ERRORS
    def add(): MINE.append("a b")
    `)
    .has("INCOMPLETE")
}

test "a name that's imported keeps its value when the original is assigned" {
  state = "\n# state.py\ncount = 0\ndef add():\n  global count\n  count += 1"
  expect across(
    "# main.py\nimport state\nfrom state import count\ndef f():\n  if count != state.count: show('New'){state}"
  ) == ["New"]
}

test "a function of another file that isn't followed marks its blank, if it may give words" {
  files = `
    # main.py
    import a
    show("Got " + a.first())
    # a.py
    import b
    @cached
    def first(): return b.second()
    # b.py
    import a
    def second(): return a.third() or third()
    @cached
    def third(): return $
    `
  expect across(files.replace("$", "'a b'")) == [`Got {a_first}`, "INCOMPLETE"]
  expect across(files.replace("$", "3")) == [`Got {a_first}`]
}

test "rules that go by a name look at the file whose code reads it, and at no third" {
  reading = each("o.label", "o.describe()", "o['key']", "o.get('key')", "getattr(o, 'label')")
  other = """
    # other.py
    class C:
        label = 'a b'
        def describe(self): return 'a b'
    def put(o): o['key'] = 'a b'
    def read(o): return 'Got ' + {reading}
    """
  expect across("# main.py\nimport other\ndef f(p): show(other.read(p))\n{other}").has("INCOMPLETE")
  expect not across(
    "# main.py\nimport other\ndef f(p, o):\n  other.read(p)\n  show('Got ' + {reading})\n{other}"
  ).has("INCOMPLETE")
}

const screen = `
  # base.py
  class Screen:
      NOUN = None
      PLACE = "the till"
      class Words:
          FULL = "it is full"
      def fail(self, why): show(self.PLACE + ": " + why)
      def noun(self): return self.NOUN
      @staticmethod
      def tag(): return "Take note"
      @property
      def full(self): return len(self.items) > 9
  def is_full(s): return s.full
  `

// The messages of an heir with this method.
fn heir(body: Str, others: Str = "") -> List<Text> {
  start = each(
    "from base import Screen\nclass Own(Screen)",
    "import base\nclass Own(base.Screen)",
    "from base import Screen\nclass Screen(Screen)",
  )
  across("# main.py\n{start}:\n  def f(self):\n    {body}\n{screen}\n{others}")
}

test "an imported class's constants and methods are followed, by its name or in an heir" {
  expect heir("self.fail(self.tag())") == ["the till: Take note"]
  expect across("# main.py\nimport base\nshow(base.Screen.PLACE + base.Screen.tag())\n{screen}")
    == ["the tillTake note"]
}

test "what a class's body imports is one of its constants" {
  expect across(`
    # main.py
    class Screen:
        from strings import TITLE
        def f(self): show("At " + self.TITLE)
    # strings.py
    TITLE = "the shop"
    `)
    == ["At the shop"]
}

test "those that aren't followed mark their blanks, as they would in one file" {
  expect heir("show('Got ' + {each("super().tag()", "self.Words.FULL")})").has("INCOMPLETE")
}

test "an heir or an assignment in a third file replaces a constant, but not another object's attribute" {
  third = "# third.py\nfrom base import Screen\n"
  change = each(
    "class A(Screen): $ = 'a b'",
    "class A(Screen):\n  def g(self): self.$ = 'a b'",
    "Screen.$ = 'a b'",
    "setattr(Screen, '$', 'a b')",
  )
  name = each("PLACE", "NOUN")
  own = "{screen}\ndef f(): show('Got ' + Screen.{name})\n{third}"
  expect across(own + change.replace("$", name)).has("INCOMPLETE")
  expect across("{screen}\n{third}def g(o): o.PLACE = 'a b'") == [`the till: {why}`]
}

test "an heir's own method or constant overrides its base's" {
  expect across("{screen}\n# a.py\nimport base\nclass A(base.Screen): PLACE = ''")
    == ["INCOMPLETE", `{PLACE}: {why}`]
  expect heir(
    "show('Got ' + self.noun())",
    "# a.py\nimport base\nclass A(base.Screen): NOUN = 'a b'",
  ).has("INCOMPLETE")
}

test "a base that may come from several imports isn't believed" {
  main = "# main.py\ntry: from a import Screen\nexcept ImportError: from base import Screen\n"
  reading =
    each("show('At ' + Screen.PLACE)", "class A(Screen):\n  def f(self): show('At ' + self.PLACE)")
  expect across("{main}{reading}\n{screen}\n# a.py\nclass Screen: PLACE = 'home'").has("INCOMPLETE")
}

test "an imported base's property is asked anew after a change, and is otherwise linked" {
  expect heir("if not self.full:\n      self.items.append(1)\n      if self.full: show('Full')")
    == ["Full"]
  expect across(
    "# main.py\nfrom base import is_full as full\ndef f(s): show(('a' if s.full else 'b') + ('c' if full(s) else 'd'))\n{screen}"
  ) == ["ac", "bd"]
}
