import ../helpers { combinations, gaps, listed, sentences }

test "a list is built up under conditions" {
  expect sentences(`
    parts = []
    others = []
    alias = parts
    if hot: parts.append("hot")
    if wet: alias += ["wet"]
    others.append("cold")
    if parts:
        parts.insert(0, "windy")
        parts.extend(["dull"])
        show("It is " + ", ".join(parts))
    `)
    == ["It is windy, hot, dull", "It is windy, hot, wet, dull", "It is windy, wet, dull"]
}

test "whether a long list is empty is decided without listing it" {
  checks = List.filled_by(60, i => "if c{i}: errors.append('e{i}')\n").join("")
  expect sentences("errors = []\n{checks}show('Failed' if errors else 'OK')") == ["Failed", "OK"]
}

test "text is kept in attributes and items" {
  expect sentences(`
    self.text = "Saved"
    if backup: self.text += " twice"
    labels = {"ok": "Good"}
    if formal: labels["ok"] = "Excellent"
    labels["end"] = "."
    show(labels["ok"] + ": " + self.text + labels["end"])
    `)
    == ["Excellent: Saved twice.", "Excellent: Saved.", "Good: Saved twice.", "Good: Saved."]
}

test "a change to an object unlinks its conditions" {
  expect combinations(
    "u.admin",
    each("u.admin = x", "u.reload()", "u = other", "v = u; v.admin = x"),
  ) == 4
  expect combinations("u.is_admin()", "u.role = x") == 4
  expect combinations(
    "len(xs) > 1",
    each("y = xs.pop()", "del xs[0]", "xs[:] = ys", "xs.append(1)"),
  ) == 4
  expect combinations("d['a']", each("d['a'] = x", "d[k] = x", "d.update(e)")) == 4
}

test "other code leaves them linked" {
  expect combinations("u.admin", each("u.name = x", "log(u)", "u.log.info(1)")) == 2
  expect combinations("d['a']", "d['b'] = x") == 2
}

test "a number grows, even by something that might be a list" {
  expect sentences("n = 0\nrow = (size, [])\nn += row[0]\nshow('a' if n else 'b')") == ["a", "b"]
}

test "a call on None changes no other None" {
  expect sentences("a = b = None\nif c: a.close()\nshow('x' if b is None else 'y')") == ["x"]
}

test "unknown code may fill an empty list, or set a flag" {
  expect sentences("found = []\nsearch(found)\nif found: show('a')") == ["a"]
  expect sentences("found = []\nadd = found.append\nadd(1)\nif found: show('a')") == ["a"]
  expect sentences("found = []\nd[k] = found\nd[k].append(1)\nif found: show('a')") == ["a"]
  expect sentences("self.done = False\nwait()\nif self.done: show('a')") == ["a"]
}

test "a list of text that's changed in an unknown way is marked" {
  expect gaps(`p = ["b", "a"]; p.sort(); show("Got " + ", ".join(p))`) == [:hidden_text]
}

test "an object keeps its changes on the branch where its variable isn't given another" {
  text = each("o.text", "o.form.title")
  expect sentences("o = load()\n{text} = 'Hi'\nif c: o = p\nif not c: show({text} + '!')")
    == ["Hi!"]
  expect sentences(`
    def f(o):
        if o.due:
            r = o.send()
            if c: o = p
            if not c and not o.due: show("a")
    `)
    == ["a"]
}

test "a cart that was empty may not be after an item is added to its list" {
  expect sentences(`
    def add(cart, item):
        if cart.is_empty():
            cart.items.append(item)
            if not cart.is_empty(): show("Your first item")
    `)
    == ["Your first item"]
}

// Code that makes `p` a part of `o`, and then changes it.
fn change_to_part() -> Text {
  reach = each(
    "p = o.a\n",
    "p = o['a'].b\n",
    "p = o.get('a')\n",
    "p, q = o.pair\n",
    "p = o.a if c else q\n",
    "for p in o: ",
    "for k, p in o.rows.items(): ",
  )
  reach + each(
    "p.x = y",
    "p[k] = y",
    "p.append(y)",
    "p += [y]",
    "p.reload()",
    "r = p.mend()",
    "mend(p, p.x)",
  )
}

test "a change to any part of an object may change what it answers" {
  expect combinations(each("o.is_valid()", "has_room(o)"), change_to_part()) == 4
}

test "reading a part, or changing something else, leaves the answers linked" {
  between = each("n = o.a.b", "o.log.info(1)", "print(o.a)", "p.a.x = y", "mend(p.a)")
  expect combinations(each("o.is_valid()", "has_room(o)"), between) == 2
  expect combinations(each("o.get('k')", "len(o)", "o.b"), each("o['a'].x = y", "mend(o.a)")) == 2
}

test "an object that's stored in another becomes a part of it" {
  store = each("o.a = p", "o['a'] = p")
  expect sentences("{store}\nif o.is_valid():\n  p.x = y\n  if not o.is_valid(): show('a')")
    == ["a"]
}

test "any other operator in place changes a list, a set or a table under all its names" {
  (start, change) = each(
    ("['a']", "*= n"),
    ("\{'a'}", "|= \{'b'}"),
    ("\{'a'}", "-= other"),
    ("\{'a'}", "&= other"),
    ("\{'a': 'b'}", "|= other"),
  )
  source = "x = {start}\ny = x\ny {change}\nshow('Got ' + ' '.join(x))"
  expect listed(source).has("Got a") and gaps(source) == [:hidden_text]
}

test "it makes a new tuple, number or text" {
  expect sentences("x = ('a',)\ny = x\ny *= n\nshow('Got ' + ' '.join(x))") == ["Got a"]
  expect combinations("x == 1", "y = x\ny {each("|= 1", "|= z", "*= 2", "-= 1", "+= z")}") == 2
}

test "a value from elsewhere that's given a tuple may be a tuple or a list" {
  expect listed("def f(x):\n  y = x\n  y += ('a',)\n  show('Got ' + ' '.join(x))")
    == [`Got {x}`, `Got {y} a`]
}

test "a property is asked anew exactly when a method would be" {
  definition = each(
    "class C:\n  @property\n  def full(self): return self.n > 1",
    "def make():\n  class C:\n    full = property(lambda self: self.n > 1)",
    "class C(Base):\n  @Base.full.setter\n  def full(self, value): pass",
  )
  between = each(
    "pass",
    "o.n = m",
    "o.items.append(m)",
    "o.rows[k].late = m",
    "o.reload()",
    "r = mend(o)",
    "mend(o.a)",
    "print(o)",
    "p.n = m",
    "await done",
    "x = o if c else p\nx.n = m",
    "for row in o.rows: row.late = m",
  )
  expect combinations("o.full", "{definition}\n{between}") == combinations("o.is_full()", between)
}

const cart = "class Cart:\n  @property\n  def size(self): return len(self.items)\n"

test "a property keeps its answer on a branch that changes nothing, and in a variable" {
  expect sentences(
    "{cart}if o.size:\n  if c: o.items.pop()\n  if not o.size: show('a' if c else 'b')"
  ) == ["a"]
  expect sentences("{cart}was = o.size\nif was:\n  o.items.pop()\n  if not was: show('a')") == []
}

test "what's assigned to a property may not be what it gives back" {
  expect sentences("{cart}o.size = 9\nif o.size == 5: show('a')") == ["a"]
  expect sentences("{cart}o.size = 'big'\nshow('It is ' + o.size)")
    == ["It is big", `It is {o_size}`]
}

test "a plain attribute or a cached property isn't asked anew" {
  definition = each("full = None", "@cached_property\n  def full(self): return self.n > 1")
  expect combinations("o.full", "class C:\n  {definition}\no.items.append(m)") == 2
}

test "text that's put in what a property gives is still listed" {
  expect listed("{cart}o.size.name = 'big'\no.size.end = '!'\nshow(o.size.name + o.size.end)")
    .has("big!")
  expect listed("{cart}o.size.append('big')\nshow(' '.join(o.size))")
    .any(text => text.ends_with(" big"))
}
