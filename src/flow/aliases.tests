import ../helpers { gaps, listed, sentences }

// Whether `before.STATE` can be true ahead of the change, and false after it.
fn can_change(state: Str, tested: Str, change: Str) -> Bool {
  merge = each("x = a if c else b", "x = a or b", "x = a\n  if c: x = b")
  test = state.replace("$", tested)
  sentences("def f(a, b):\n  {merge}\n  if {test}:\n    {change}\n    if not {test}: show('a')")
    == ["a"]
}

test "a change through a variable that's one of two objects may be to either" {
  (tested, changed) = each(("a", "x"), ("b", "x"), ("x", "a"))
  state = each("$.due", "$['due']", "$.bill.due")
  change = each("{state} = v", "r = $.send()", "send($)")
  expect can_change(state, tested, change.replace("$", changed))
}

test "the two objects themselves stay apart" {
  expect not can_change("$.due", "a", each("b.due = v", "b.send()", "x.name = v"))
}

test "an object that was only tested through such a variable is changed too" {
  change = each("x.due = v", "x.send()")
  start = "def f(a, b):\n  x = a if c else b\n  if x.due and not c:\n"
  expect sentences("{start}    {change}\n    if not b.due: show('a')") == ["a"]
}

test "text that was stored in either may be replaced" {
  expect sentences(`
    def f(a, b):
        a["status"] = "new"
        if c: a = b
        send(a)
        if a["status"] == "sent" and not c: show("a")
    `)
    == ["a"]
}

test "text that's added to one of two lists is in that list" {
  expect sentences(`
    def f(fatal):
        errors, warnings = [], []
        target = errors if fatal else warnings
        target.append("disk full")
        if errors: show("Failed: " + ", ".join(errors))
    `)
    == ["Failed: disk full"]
}

test "a list from elsewhere is one list too, under any name or in a table" {
  naming =
    each("y = x", "y = x if c else z", "y = x or []", "t = \{'k': x}\n  y = t['k']", "y, = [x]")
  expect listed("def f(x, z):\n  {naming}\n  y.append('a')\n  show(' '.join(x))")
    .any(text => text.ends_with(" a"))
}

test "a file's list is one list in each function, under any name or in a table" {
  start = "X = ['a']\nT = \{'k': X}\ndef f():\n  "
  end = "\n  show('Got ' + ' '.join(X))"
  expect listed("{start}y = {each("X", "T['k']")}\n  y.append('b'){end}").has("Got a b")
  expect gaps("{start}for y in T.values(): y += ['b']{end}").has(:hidden_text)
}

test "what one function does to a file's list isn't taken for granted in the next" {
  expect listed("X = ['a']\ndef f():\n  y = X\n  y.clear()\ndef g(): show(' '.join(X))").has("a")
}

test "other code may fill an empty list that's inside what it's given, or what it can reach" {
  (holding, call) = each(
    ("t = \{'k': found, 'title': 'a b'}", "search(t)"),
    ("t = [(1, found)]", "search(t)"),
    ("o.t = \{'k': found, 'title': 'a b'}", "search()"),
    ("t[k] = found", "search()"),
  )
  expect sentences("found = []\n{holding}\n{call}\nif found: show('a')") == ["a"]
  expect sentences("found = []\n{holding}\nif found: show('a')") == []
}

test "adding to a list in a table changes only the tests that may look at that list" {
  table = each("t = \{'k': x, 'j': y}", "t = \{}\nt['k'] = x\nt['j'] = y", "t['k'] = x\nt['j'] = y")
  start = "x = []\n{table}\n"
  condition = each("len(t) > 2", "key in t", "t['j']", "t['j'].late", "len(t['j']) == 1")
  expect sentences("{start}if {condition}:\n  t['k'].append('a')\n  if not {condition}: show('a')")
    == []
  expect sentences("{start}if not any(t.values()):\n  x.append(n)\n  if any(t.values()): show('a')")
    == ["a"]
}

test "lists of lists that grow in a loop are marked, and one that holds itself ends" {
  grow = each("t[k].append('a')", "t.append(x)\n  x.append('a')", "t[0].append('a')")
  shown = "for v in t: show('Got ' + ' '.join(v))"
  expect gaps("x = []\nt = [x, []]\nfor k in ks:\n  {grow}\n{shown}").has(:built_in_loop)
  expect listed("x = ['a']\nx.append(x)\nx[1][1].append('b')\nshow('%s%s' % (x[2], x[1][2]))")
    == ["bb"]
}
