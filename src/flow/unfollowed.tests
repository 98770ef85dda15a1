import ../helpers { combinations, gaps, listed, sentences }

test "an order that was new may be sent after a call that isn't followed" {
  status = each(
    "class Status(Enum): NEW = auto(); SENT = auto()",
    "class Status: NEW = 1; SENT = 2",
    "class Status: NEW = 'new'; SENT = 'sent'",
  )
  expect sentences(
    status + "\n" + `
      def tell(order):
          if order.status == Status.NEW:
              receipt = order.send()
              if order.status == Status.SENT:
                  show("Your order is on its way.")
      `
  ) == ["Your order is on its way."]
}

test "a method may change what's in its object, even if its result is used" {
  condition = each("u.admin", "u.role.level > 1", "u.is_admin()", "is_admin(u)", "u.get('admin')")
  call = each("n = u.full_name()", "if u.promote(): pass", "v = u; n = v.promote()")
  expect combinations(condition, call) == 4
}

test "it may change an object that's reached through an attribute" {
  due = each("p.due", "p['due']", "is_due(p)")
  expect sentences("p = o.payment\nif {due}:\n  r = o.send()\n  if not {due}: show('a')") == ["a"]
  expect sentences("found = []\no.found = found\no.search()\nif found: show('a')") == ["a"]
}

test "it can't make the object another one, or change a constant" {
  condition =
    each("u", "u is None", "u == 1", "u.startswith('a')", "isinstance(u, T)", "x == u.LIMIT")
  expect combinations(condition, "n = u.describe()") == 2
  expect sentences("was = o.due\nif o.due:\n  r = o.send()\n  if not was: show('a')") == []
}

test "tests on one side of the call are still linked with each other" {
  expect sentences(`
    before = ("a" if u.admin else "b") + ("c" if u.admin else "d")
    n = u.promote()
    show(before + ("e" if u.admin else "f") + ("g" if u.admin else "h"))
    `)
    == ["aceg", "acfh", "bdeg", "bdfh"]
  expect sentences("a = u.admin\nif c: n = u.promote()\nif a and not u.admin and not c: show('a')")
    == []
}

test "a method that only reads changes nothing" {
  expect combinations("u.year > 1", each("n = u.strftime(f)", "n = u.is_late()", "n = set(u)")) == 2
  expect combinations("u.year > 1", "n = u.set(year=2)") == 4
}

test "text in an attribute may be replaced, or left alone" {
  call = each("r = o.send()", "o.send()")
  expect sentences("o.status = 'new'\n{call}\nif o.status == 'sent': show('a')") == ["a"]
  expect sentences("o.status = 'new'\n{call}\nshow('It is ' + o.status)")
    == ["It is new", `It is {o_status}`]
  expect sentences("o.form.title = 'Hi'\n{call}\nshow(o.form.title + '!')")
    == ["Hi!", `{form_title}!`]

  list = "o.parts = ['a', 'b']\n{call}\nshow('+'.join(o.parts) + '!')"
  expect listed(list) == ["a+b!", `{o_parts}!`] and gaps(list) == [:hidden_text]
}

test "objects that hold each other, or a long chain of them, don't take forever" {
  expect combinations("u.admin", "u.boss = v; v.boss = u; n = v.promote()") == 4

  // This is longer than the `max_depth` of `unsettle_below`, which is 200.
  expect combinations("u.admin", "v = u\n" + "v = v.boss\n".repeat(500) + "n = u.promote()") == 4
}

test "a call may change what's in an object that it's given" {
  call = each(
    "promote(u)",
    "n = staff.promote(user=u)",
    "promote_all([v, u])",
    "promote(\{'user': u})",
    "setattr(u, name, 1)",
    "@logged\ndef promote(v): v.admin = True\npromote(u)",
  )
  expect combinations(each("u.admin", "is_admin(u)"), call) == 4
  expect sentences(`
    def save(self):
        if self.is_new:
            result = super().save()
            if not self.is_new: show("Created")
    `)
    == ["Created"]
}

test "a number, a flag or a text is the same after it's passed to a call" {
  condition = each("n", "n == 1", "n > 1", "n in (1, 2)", "n.lower() == 'a'", "int(n) == 1")
  expect combinations(condition, each("track(n)", "m = money(n)")) == 2
  expect combinations(each("u.admin", "is_admin(u, 'x', 1)"), "promote(v, u.id, 'x', 1)") == 2
  expect sentences(`t = f"{n} of "; track(n); show(t + f"{n}")`) == [`{n} of {n}`]
}

test "a call may change the items of a list or a table" {
  condition = each("d['sent']", "d[0].sent", "len(d) == 1", "x in d", "d.get('sent')")
  expect combinations(condition, each("send(d)", "r = d.send()")) == 4
  expect combinations(condition, each("print(d)", "e = d.copy()", "send(d['id'])")) == 2
  expect sentences("if len(q) == 1:\n  drain(q)\n  if not q: show('a')") == ["a"]
}

test "text that's stored in a table may be replaced, but a table that's written out is believed" {
  expect sentences("d['status'] = 'new'\nsend(d)\nif d['status'] == 'sent': show('a')") == ["a"]
  expect combinations("d['sent']", "d['note'] = 'Thank you'\nsend(d)") == 4
  expect sentences("WORDS = \{1: 'a'}\nt = WORDS[1]\ncheck(WORDS)\nshow(t + WORDS[1])") == ["aa"]
}

test "a call may reach a function that assigns a global" {
  advance = "@logged\ndef advance():\n  global state\n  state = 'sent'\n"
  tell = each(
    "def f():\n  if state == 'new':\n    advance()\n    if state == 'sent': show('a')",
    "state = 'new'\nadvance()\nif state == 'sent': show('a')",
  )
  expect sentences(advance + tell) == ["a"]
  expect combinations("state == 'new'", "{advance}print(1)") == 2
  expect combinations("state == 'new'", "def reload(): state.reload()\nwait()") == 2
}

test "a list that's written out in a call changes its items, and no other list" {
  expect combinations("u.admin", "u.reload()\nif u.admin: return\npromote_all([u])") == 4
  expect sentences("d['n'] = 1\nsend_all([d])\nif d['n'] == 2: show('a')") == ["a"]
  expect combinations("n in (1, 2)", "track((1, 2))") == 2
}

test "a call may change something before it raises" {
  call = each("o.send()", "r = o.send()", "send(o)")
  expect sentences("if o.due:\n  try: {call}\n  except OSError:\n    if not o.due: show('a')")
    == ["a"]
  expect sentences("found = []\ntry: search(found)\nexcept OSError:\n  if found: show('a')")
    == ["a"]
}

test "a join or a get that's called just for its effect has one" {
  call = each("t.join()", "t.get()", "await t.join()")
  expect combinations(each("t.errors", "t.is_alive()"), call) == 4
}
