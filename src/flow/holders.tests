import ../helpers { gaps, listed, sentences }

// An object that may be from this many places is taken to be any item.
const past_max_paths = max_paths + 6

// Ways to store the text `$` as `label`, each with the code that reads it back.
const stores: List<(Text, Text)> = [
  ("def put(o): o.label = $", "p.label"),
  ("def put(o): o.n, o.form.label = 1, $", "p.label"),
  ("def put(o):\n  o.label += $\n  raise Error()", "p.label"),
  ("def put(o): setattr(o, 'label', $)", "p.label"),
  ("def put(o): o.label = o.other\ndef fill(o): o.other = $", "p.label"),
  ("class C:\n  label = $", "p.label"),
  ("class C:\n  label: str = $", "getattr(p, 'label')"),
  ("class C:\n  def put(self): self.label = $", "'\{0.label}'.format(p)"),
  ("def put(o): o.label = $", "p.label.split(':')[0].upper()"),
  ("def put():\n  global label\n  label = $", "label"),
  ("label = None\ndef put():\n  global label\n  if c: label = $", "label"),
]

test "stored text marks the blank that it may fill, wherever it's stored and read" {
  (store, reading) = each(stores)
  shower = "def tell(p): show(f\"Got \{{reading}}\")\n"
  source = each("{store}\n{shower}", "{shower}{store}")
  plain = sentences(source.replace("$", each("'failed'", "name", "3")))
  with_text =
    source.replace("$", each("'a b'", "f'\{n} files'", "_('a b') if c else n", "bold('a b')"))
  expect gaps(with_text) == [:hidden_text]
  expect listed(with_text) == plain
}

test "so does a stored table of text, however its items are read" {
  reading = each("o.labels[k]", "o.labels.get(k)", "', '.join(o.labels.copy().values())")
  expect gaps("def put(o): o.labels = \{1: 'a b'}\ndef tell(o): show('Got ' + {reading})")
    == [:hidden_text]
}

test "it may come back after a call, in place of whatever was there" {
  name = each("o.label", "label")
  start =
    "@logged\ndef put(o):\n  global label\n  {name} = 'a b'\n{name} = {each("None", "''", "n")}\n"
  expect sentences("{start}show(f'Got \{{name}}')").size == 1
  shown = "show(f'Got \{{name}}')"
  expect gaps(start + each("put(o)\n{shown}", "for x in xs:\n  {shown}\n  put(o)"))
    .has(:hidden_text)
}

test "a global's first text marks its blank, even if functions only assign it other values" {
  first = each("label = $", "label = $\nput(1)", "label = []\nlabel.append($)", "if c: label = $")
  source =
    "def put(code):\n  global label\n  label = code\n{first}\ndef tell(): show(f'Got \{label}')"
  expect gaps(source.replace("$", "'a b'")) == [:hidden_text]
  expect listed(source.replace("$", "'a b'")) == ["Got \{label}"]
  expect sentences(source.replace("$", each("None", "''", "name"))) == ["Got \{label}"]
}

test "a flag has no first text, even if the top level goes on to add words to some list" {
  start = "flag = None\ndef put(code):\n  global flag\n  flag = code\n"
  steps =
    "for row in rows: put(row[0])\n" + "for key in keys: node = node[key]\n".repeat(past_max_paths)
  expect sentences("{start}{steps}node.append('a b')\ndef tell(): show(f'Got \{flag}')")
    == ["Got \{flag}"]
}

test "a nested function's variable is marked as a global is" {
  expect gaps(`
    def outer():
        label = None
        def put():
            nonlocal label
            label = "a b"
        def tell(): show(f"Got {label}")
    `)
    == [:hidden_text]
}

test "other blanks, and text that's followed, aren't marked" {
  expect sentences(`
    def put(o):
        label = "c d"
        o.label, o.window = "a b", Window("My app")
        show(o.label + "!")
    class Window:
        size = property(measure)
    def tell(o): show(f"{label} {o.name} {o.window.width} {o.window.size} {len(o.label)}")
    `).size
    == 2
}

test "a folder that's added to Python's search path marks no other path" {
  expect sentences(`
    sys.path.insert(0, "lib")
    def tell(job): show("Saved " + os.path.join(job.path, job.name))
    `).size
    == 1
}

test "a call may reach a function that adds words to one of its caller's lists" {
  adding = each("parts.append('b c')", "mine = parts; mine += ['b c']")
  start = "def f():\n  parts = {each("[]", "['a']")}\n  def add(): {adding}\n"
  end = "  show('Got ' + ' '.join(parts))"
  expect gaps("{start}  run(add)\n{end}") == [:hidden_text]
  expect gaps(start + end) == []
}

test "words that are added to an item of very many possible tables mark each of them" {
  tables = List.filled_by(past_max_paths, at => "o.t{at}").join(", ")
  expect gaps("""
    def make(o): o.t7 = \{}
    def put(o): ChainMap({tables})[k].append('a b')
    def tell(o): show('Got ' + ' '.join(o.t7['k']))
    """)
    == [:hidden_text]
}

test "a list from an outer scope is only marked if a phrase went into it" {
  reader = "\ndef f():\n  for item in MENU: show('- ' + item)"
  expect gaps("MENU = [tidy('Open a file')]" + reader) == [:hidden_text]
  expect gaps(each("MENU = [tidy('open')]", "MENU = [tidy(3)]", "MENU = []") + reader) == []
  expect gaps("def g():\n  menu = [tidy('a b')]\n  return lambda: show('- ' + menu[0])")
    == [:hidden_text]
}
