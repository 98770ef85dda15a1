import ../helpers { gaps, listed, sentences }

test "a message in a loop is linked within its round" {
  expect sentences(`
    for user in users:
        if user.hidden: continue
        text = "Admin" if user.admin else "User"
        show(text + ("!" if user.admin else ".") + ("?" if user.hidden else ""))
    `)
    == ["Admin!", "User."]
}

test "a loop over a known list is followed exactly" {
  expect sentences(`
    parts = ["a"]
    if b: parts.append("b")
    parts.append("c")
    text = ""
    for part in parts:
        text += part + ";"
    show(text)
    for key, label in {"x": "Ex", "y": "Why"}.items():
        show(key + " " + label)
    `)
    == ["a;b;c;", "a;c;", "x Ex", "y Why"]
}

test "a loop over a long list shows each item" {
  // This is more than `max_repetitions`, so the loop isn't followed item by item.
  words = List.filled_by(90, i => "'w{i}'").join(",")
  expect sentences("for word in [{words}]: show(word + '!')").size == 90
}

test "text that a loop only overwrites is complete" {
  expect sentences(`
    status = "fine"
    for row in rows:
        if row.late: status = "late"
        elif row.lost: status = "lost"
    show("It is " + status)
    `)
    == ["It is fine", "It is late", "It is lost"]
  expect sentences(`
    lead = "First"
    while more():
        show(lead + " page")
        lead = "Next"
    `)
    == ["First page", "Next page"]
}

test "break and else keep their conditions" {
  expect sentences(`
    found = False
    for row in rows:
        if row.good:
            found = True
            text = "Found"
            break
    else:
        text = "Missing"
    show(text + ("!" if found else "."))
    `)
    == ["Found!", "Missing."]
}

test "a condition that the loop changes may differ in each round" {
  expect sentences("n = 0\nwhile n < limit:\n  show('a' if n == 7 else 'b')\n  n += 1")
    == ["a", "b"]
  expect sentences("t = 'a'\nwhile is_busy():\n  t = 'b'\nshow(t)") == ["a", "b"]
}

test "text that grows in a loop is listed for two rounds, and marked" {
  source = "t = 'Missing:'\nfor name in names:\n  t += ' ' + name\nshow(t)"
  expect listed(source) == ["Missing:", `Missing: {name}`, `Missing: {name} {name_2}`]
  expect gaps(source) == [:built_in_loop]
}

test "text that takes three rounds to arrive is marked" {
  steps = each(
    "a = b; b = c; c = 'x'",
    "a = 'p' if a == '' else 'q' if a == 'p' else 'r'",
    "\n  if x == 1: a = 'p'\n  elif x == 2: b = 'q'\n  elif x == 3: c = 'r'",
  )
  expect gaps("a = b = c = ''\nfor x in xs: {steps}\nshow(a + b + c)") == [:built_in_loop]
}

test "text that only reaches a variable in a later round isn't lost" {
  source =
    "parts = []\ns = 'S'\nfor x in xs:\n  s = '+'.join(parts)\n  parts.append('a')\nshow(s + '.')"
  expect listed(source) == [".", "S.", "a."] and gaps(source) == [:built_in_loop]
  expect gaps("a = b = 0\nfor x in xs:\n  show(f'<\{a}>')\n  a = b\n  b = 'x'") == [:built_in_loop]
}

test "asking whether a growing list is empty or long leaves a message complete" {
  expect sentences(`
    errors = []
    for row in rows:
        if row.bad: errors.append("Bad row")
    if len(errors) > 5: show("Many")
    if not errors: show("Failed" if errors else "OK")
    `)
    == ["Many", "OK"]
}

test "a variable that was never set makes no variant" {
  expect sentences("def f(c):\n  if c: t = 'a'\n  show(t + ('b' if c else 'c'))") == ["ab"]
}

fn nested_loops(depth: Size, body: Str) -> Text {
  loops = List.filled_by(depth, level => " ".repeat(level) + "for x in xs:\n").join("")
  "t = ''\n{loops}{" ".repeat(depth)}{body}\nshow(t)"
}

test "deeply nested loops end, and say that they're cut short" {
  // Two rounds of each of seven loops would pass `max_repetitions`.
  expect gaps(nested_loops(20, "t += 'a'")) == [:too_complex]
  expect gaps(nested_loops(7, "if x.late: t = 'a'")).has(:built_in_loop)
}

test "a loop that stores text in each object of a chain ends" {
  expect sentences(`
    while node:
        node.label = "Seen"
        show(node.label)
        node = node.next
    `)
    == ["Seen"]
}

test "a loop ends wherever it stores text, and however it moves from one object to another" {
  store =
    each("v.t = 'a'", "v.p.t += 'a'", "v['t'] = 'a'", "v.parts.append('a')", "u.t = v.t + 'a'")
  move = each("v = v.next", "v = v[0]", "if v.ok: v = u", "u, v = v, u.next", "v = v.get('next')")
  body = each("{store}\n  {move}", "{move}\n  {store}")
  expect sentences("u.t = 'b'\n{each("while v:", "for x in xs:")}\n  {body}\nshow('Done')")
    == ["Done"]
}

test "a loop over a table that may have grown goes through its keys" {
  expect sentences(`
    prices = {"apples": "cheap"}
    if in_season: prices["figs"] = "dear"
    for fruit in prices: show("Buy " + fruit)
    `)
    == ["Buy apples", "Buy figs"]
}

test "words that are the keys of a changed table mark the message" {
  expect gaps(`
    counts = {"apples": 0, "figs": 0}
    counts[fruit] += 1
    for name, count in counts.items(): show(f"{count} {name} sold")
    `)
    == [:hidden_text]
}

test "however a table's keys are read, they're listed or marked" {
  table = each("\{'figs': 0}", "\{'figs': 0} if c else \{}", "\{'figs': 0}\nd[k] = 1")
  keys = each("d", "d.keys()", "list(d)", "sorted(d)", "[*d]", "[k for k, n in d.items()]")
  source = "d = {table}\nfor key in {keys}: show('Buy ' + key)"
  expect listed(source).has("Buy figs") or gaps(source).has(:hidden_text)
  expect sentences("d = {table}\nshow(f'\{sum(d.values())} of \{len(d)}, \{d.get(k)}')").size == 1
}

test "text that a loop adds to a list from elsewhere is listed under its other names" {
  adding = each("x += ['a b']", "(x if c else y).append('a b')")
  source = "def f(t):\n  x = t['k']\n  for row in rows: {adding}\n  show(' '.join(t['k']))"
  expect listed(source).any(text => text.ends_with(" a b"))
}

test "a later round is only marked for a phrase that can get there" {
  watch = "note = job.note\nwhile job.busy():\n  show('Status: ' + note)\n  "
  expect gaps(watch + "note = wrap('still working')") == [:hidden_text]
  expect gaps(
    watch
      + each("note = wrap('busy')", "other = wrap('a b')", "note = wrap('a b'); note = job.note")
  ) == []
}
