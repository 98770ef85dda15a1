import ./helpers { gaps, listed, sentences }

// How many variants there are when `between` runs between two tests of the condition, and the
// message ends with `blank`.
fn combinations(between: Str, blank: Str, condition: Str = "u.admin") -> Int {
  listed(
    "a = 'a' if {condition} else 'b'\n{between}\nshow(a + ('c' if {condition} else 'd') + {blank})"
  ).size
}

test "a call that fills a blank leaves every kind of test linked" {
  condition = each("u.admin", "u.role.level > 1", "u.is_admin()", "u['admin']", "len(u) == 1")
  call = each("u.name()", "name_of(u)", "names([u])", "u.pop()", "await u.name()")
  expect combinations("n = {call}", "n", condition) == 2
}

test "it doesn't assign a global, or replace a flag or a text" {
  advance = "@logged\ndef advance():\n  global state\n  state = 1\n"
  expect combinations(advance + "n = advance()", "n", "state == 1") == 2
  expect sentences("u.title = 'Dr '\nn = u.name()\nshow(u.title + n)") == [`Dr {n}`]
  expect sentences(`show(f"{u.id} is {u.name()}, as {u.id}")`) == [`{u_id} is {u_name}, as {u_id}`]

  flag = "class K: A = 1; B = 2\nu.kind = K.A if c else K.B\n"
  test_kind = "('a' if u.kind == K.A else 'b')"
  expect sentences("{flag}show({test_kind} + name() + {test_kind})") == [`a{name}a`, `b{name}b`]
}

test "the result may reach its blank in any way that's followed" {
  blank = each(
    `f"{n!r:>9}"`,
    `str(n)`,
    `"%(n)s" % {"n": n}`,
    `"{n}".format(**locals())`,
    `" ".join(["x", n])`,
    `f"x{n}".upper()`,
    `(n or u.login)`,
    `{"k": n}["k"]`,
  )
  expect combinations("n = u.name()", blank) == 2
  expect combinations("u.cached = u.name()", "u.cached") == 2
  expect combinations("def name(v): return 'x' + v.name()\nn = name(u)", "n") == 2
  expect combinations("def name(*rest): pass\nn = name(u, *more)", "n") == 2
}

test "a result is still a blank after other code may have changed it" {
  expect combinations("n = names(u)\nn.sort()", "n") == 2
  expect combinations("n = names(u)\nif len(n) > 9: store(n)", "n") == 2
  expect combinations("u.cached = u.name() if c else u.login()\nm = u.total()", "u.cached + m") == 2
}

test "a result may be shown in a later round of a loop" {
  expect sentences(`
    a = "a" if u.admin else "b"
    n = u.name()
    for row in rows:
        show(a + ("c" if u.admin else "d") + n)
        n = u.next_name()
    `)
    == [`ac{n}`, `bd{n}`]
}

test "a result that's only tested, passed on or taken apart isn't a blank" {
  blank =
    each(`n.id`, `"{0.id}".format(n)`, `money(n)`, `str(n + 1)`, `"{0}".format(x, n)`, `(n, x)[1]`)
  expect combinations("n = u.send()", blank) == 4
  expect combinations("n = u.send()", "('y' if n else 'z')") == 8
  expect combinations("n = u.send()\nn = x", "n") == 4
  expect combinations("n = u.send()", "(n if 0 else x)") == 4
}

test "one helper may fill a blank in one place, and make a change in another" {
  expect combinations("def run(v): return v.run()\nrun(u)\nn = run(w)", "n") == 4
  expect combinations("def run(v): return v.run()\nrun(w)\nn = run(u)", "n") == 2
}

test "each message is judged by its own blanks" {
  expect sentences(`
    a = "a" if u.admin else "b"
    n = u.name()
    c = "c" if u.admin else "d"
    show(a + c + n)
    show(a + "-" + c)
    `)
    == ["a-c", "a-d", `ac{n}`, "b-c", "b-d", `bd{n}`]
}

test "the call may be in a function that's outside the message's own" {
  expect sentences(`
    def outer(u):
        a = "a" if u.admin else "b"
        n = u.name()
        c = "c" if u.admin else "d"
        def middle():
            text = a + c
            return lambda: show(text + n)
    `)
    == [`ac{n}`, `bd{n}`]
}

test "a message with no literal text doesn't become one that's never shown" {
  source = "if o.due:\n  r = o.send()\n  if not o.due: show(r)"
  expect listed(source) == [`{r}`] and gaps(source) == [:no_text]
}

test "a piece is dropped even if other text has its letters" {
  expect sentences("if not f.ok: show(f.fix() + (' valid' if f.ok else ' invalid'))")
    == [`{f_fix} invalid`, `{f_fix} valid`]
  expect sentences("if q.n == 1: show(q.add() + (' cats' + 's')[:5 if q.n == 1 else 6])")
    == [`{q_add} cats`, `{q_add} catss`]
  expect sentences(
    "a = 'on' if lamp.on else 'off'\nif not fan.on: show(a + fan.start() + ('on' if fan.on else 'off'))"
  ).size == 4
}

test "an empty text isn't a piece" {
  expect sentences("if q.n != 1: show(q.name() + ' cat' + ('' if q.n == 1 else 's'))")
    == [`{q_name} cats`]
}

test "one piece that would be dropped keeps the changes of every call" {
  expect combinations(
    "n = u.name()\nif f.ok: return\nm = f.fix()",
    "n + m + ('y' if f.ok else 'z')",
  ) == 8
}

const tell = `
  def tell(u, is_named=True):
      a = "a" if u.admin else "b"
      n = u.name()
      show(a + ("c" if u.admin else "d") + (n if is_named else ""))

  `

test "a caller doesn't bring back what was ruled out for the function that it calls" {
  caller = each(
    "tell(v)",
    "if v.admin: tell(v)",
    "tell(v, is_named=False)",
    "def relay(w): tell(w)\nif v.admin: relay(v)",
  )
  expect sentences(tell + caller) == ["ac", `ac{n}`, "bd", `bd{n}`]
}

test "the sentences that a caller completes are linked too" {
  source = `
    def warn(text): show("!" + text)
    def tell(u): warn(("a" if u.admin else "b") + u.name() + ("c" if u.admin else "d"))
    if v.admin: tell(v)
    `
  expect sentences(source) == [`!a{u_name}c`, `!b{u_name}d`, `!{text}`]
}

test "what's ruled out for one caller is still listed for another" {
  source = `
    def warn(text): show("!" + text)
    def tell(u):
        a, n = "a" if u.admin else "b", u.name()
        warn(a + n + ("c" if u.admin else "d"))
    def other(n): warn("a" + n + "d")
    `
  expect sentences(source) == [`!a{n}c`, `!a{n}d`, `!b{n}d`, `!{text}`]
}

test "a caller's own message doesn't lose a piece" {
  source = `
    def fix(f, who): show(who + f.fix() + (" valid" if f.ok else " wrong"))
    if not form.ok: fix(form, "Form ")
    `
  expect sentences(source)
    == [`Form {f_fix} valid`, `Form {f_fix} wrong`, `{who}{f_fix} valid`, `{who}{f_fix} wrong`]
}

// Eight independent choices, which make more variants than the 100 that are listed.
const crowd = List.filled_by(8, at => "('x' if f{at} else 'y')").join(" + ")

test "a message that only had too many variants because of such calls is complete" {
  // Unless these tests are linked, they make far more variants than the 100 that are listed.
  tests = List.filled_by(40, at => "('a' if u.admin else 'b') + u.name{at}()").join(" + ")
  expect sentences("show({tests} + ('never' if 0 else ''))").size == 2
}

test "a blank counts even if it's only in variants that there was no room for" {
  source = "a = 'a' if u.admin else 'b'\nn = u.name()\n"
    + "show(('' if brief else n) + {crowd} + a + ('c' if u.admin else 'd'))"
  expect listed(source).all(text => text.ends_with("ac") or text.ends_with("bd"))
  expect listed(source).size == 100 and gaps(source) == [:too_many_variants]
}

test "a piece counts even if it's only in variants that there was no room for" {
  // These make 256 variants, and 100 are listed.
  tests = List.filled_by(8, at => "('a' if u.admin else 'b') + u.name{at}()").join(" + ")
  source = "if not f.ok: show(f.fix() + (' wrong' if not f.ok else ' valid') + {tests})"
  expect gaps(source) == [:too_many_variants]
}

test "a list that's still too long keeps its pieces, and has no contradiction" {
  source = "a = 'a' if u.admin else 'b'\nshow(a + u.name() + {crowd} + ('c' if u.admin else 'd'))"
  expect listed(source).all(text => text.starts_with("a") == text.ends_with("c"))
  expect listed(source).any(text => text.ends_with("d"))
  expect listed(source).size == 100 and gaps(source) == [:too_many_variants]
}

test "a call that fills a blank doesn't fill a list" {
  source = "errors = []\nn = check(form, errors)\nshow(n + ': ' + ', '.join(errors))"
  expect sentences(source) == [`{n}: `]
}
