import ../helpers { gaps, listed, messages_in, sentences }

test "pieces keep their order and spacing" {
  expect sentences(`show("  Dear " + name + ",\n\t" "so  " + (f"{n:>3} {{x}}" + str(m)) + " ")`)
    == ["  Dear \{name},\n\tso  \{n} \{\{x}}\{m} "]
  expect sentences(`show(_("Saved ") + first + last + f" as {'x'!r}")`)
    == [`Saved {first}{last} as 'x'`]
}

test "choices on one condition are linked, however it's written" {
  expect sentences(`
    def f(n):
        single = 1 == n
        text = "There " + ("is" if single else "are")
        if not n != 1:
            text += " one file"
        else:
            text += f" {n} files"
        show(text + ngettext(" in it", " in them", n))
    `)
    == [`There are {n} files in them`, "There is one file in it"]
  expect sentences(`show(("a" if x < y else "b") + ("c" if y <= x else "d"))`) == ["ad", "bc"]
  expect sentences(`show(("a" if x and y else "b") + ("c" if not y or not x else "d"))`)
    == ["ad", "bc"]
  expect sentences(`show(("a" if n == 1 else "b") + ("c" if n > 1 else "d"))`) == ["ad", "bc", "bd"]
}

test "a condition that has changed is a new one" {
  expect sentences(`
    a = "a" if n == 1 else "b"
    n -= 1
    show(a + ("c" if n == 1 else "d"))
    `)
    == ["ac", "ad", "bc", "bd"]
}

test "a condition is still linked on the branch that left it alone" {
  expect sentences(`
    def f(user, other, swap):
        a = "a" if user.active else "b"
        if swap:
            user = other
        show(a + ("!" if swap else ".") + ("c" if user.active else "d"))
    `)
    == ["a!c", "a!d", "a.c", "b!c", "b!d", "b.d"]
}

test "only a call that just asks gives the same answer twice" {
  expect sentences(`show(("a" if u.is_new() else "b") + ("c" if u.is_new() else "d"))`)
    == ["ac", "bd"]
  expect sentences(`show(("a" if ask() else "b") + ("c" if ask() else "d"))`).size == 4
}

test "the way to the call rules out variants" {
  expect sentences(`
    def f(a, b):
        text = ("a" if a else "-") + ("b" if b else "-")
        if a and b:
            return
        if not a and not b:
            raise ValueError()
        show(text)
        a and show(text + "!")
    `)
    == ["-b", "a-", "a-!"]
  expect messages_in("if a:\n  if not a: show('x')")[0].variants == []
  expect messages_in("sys.exit()\nshow('x')")[0].variants == []
}

test "whether text is empty is known" {
  expect sentences(`
    text = ""
    if a: text += "a"
    if text != "": text += ", "
    if b: text += "b"
    show(text or "none")
    `)
    == ["a, ", "a, b", "b", "none"]
}

test "text with a blank in it is known not to be empty, or to be some other text" {
  expect sentences(`t = "<%s>" % name; show(("a" if t else "b") + ("c" if t == "none" else "d"))`)
    == ["ad"]
  expect sentences(`show("a" if f"<{name}>" == "<x>" else "b")`) == ["a", "b"]
}

test "a counter is a blank, and not a choice" {
  expect sentences(
    "n = 0\n" + "if ask(): n += 1\n".repeat(60) + `show(f"{n} file" + ("" if n == 1 else "s"))`
  ) == [`{n} file`, `{n} files`]
}

test "functions see the file's constants, unless another function changes them" {
  expect sentences(`
    def f():
        show(GREETING + ("." if formal else "!") + status)
    def g():
        global status
        status = "busy"
    formal = ask()
    GREETING = "Sir" if formal else "Mate"
    status = "idle"
    `)
    == [`Mate!{status}`, `Sir.{status}`]
}

test "a variant has the lines of its text and of the call" {
  [message] = messages_in("a = ('x'\n  'y')\nif c:\n  a += 'z'\nshow(a)") else panic("one call")
  expect message.variants.map(variant => variant.lines.map(line => line.number))
    == [[1, 2, 4, 5], [1, 2, 5]]
}

test "the named arguments of the named functions are the messages" {
  expect sentences(`ui.show("a", "b"); reshow("c"); show(root, text="d"); show()`) == ["a", "d"]
  expect sentences("from ui import show as say\nsay('a')") == ["a"]
  expect sentences(`ask("a", "b", title="c", icon="d")`, "ask:2,title") == ["b", "c"]
  expect sentences(`print("Hi", name); print("a", "b", sep="-")`, "print") == [`Hi {name}`, "a-b"]
}

test "a display is found by the name it was imported from, and in a decorator" {
  expect sentences("from app.ui import show\nshow('a')", "ui.show") == ["a"]
  expect sentences("@command(help=show('a'))\ndef f(): pass") == ["a"]
}

test "a function isn't mistaken for a built-in one of the same name" {
  expect sentences("def quit(): pass\nquit()\nshow('a' + env.str('KEY'))") == [`a{env_str}`]
  expect sentences("from i18n import translate as _\nshow(_('a b'))") == ["a b"]
}

test "text that can't be followed is marked" {
  expect gaps("show(error)") == [:no_text] and gaps("show(*things)") == [:no_text]
  expect gaps(`show("Note: " + wrap("disk is full"))`) == [:hidden_text]
  expect gaps(`show("Note: " + wrap("disk is full").strip())`) == [:hidden_text]
  expect sentences(`show("Hi " + Form("Sign up").parse().name + input("Your age"))`)
    == [`Hi {name}{input}`]
  expect sentences(`show("Hi " + lookup("name"))`) == [`Hi {lookup}`]
}

test "too many variants are marked, and so is text that's too deep" {
  many =
    "text = ''\n" + List.filled_by(40, i => "if c{i}: text += 'w{i} '\n").join("") + "show(text)"
  expect gaps(many) == [:too_many_variants] and listed(many).size == 100

  // Each line is a level, and the evaluator's `max_depth` is 3,000.
  expect sentences("t = ''\n" + "t += 'a'\n".repeat(2000) + "show(t)") == ["a".repeat(2000)]
  expect gaps("t = ''\n" + "t += 'a'\n".repeat(5000) + "show(t)") == [:too_complex]
  expect gaps("t = x\n" + "t = 'a' if t == y else 'b'\n".repeat(5000) + "show(t)") == [:too_complex]
}

test "a match statement is linked like the tests that it stands for" {
  expect sentences(`
    def f(n, urgent, shape):
        match n, urgent:
            case (0 | None, _): text = "None"
            case (1, True): text = "One!"
            case (count, _) if count > 9: text = f"All {count}"
            case _: return
        show(text + (" (1)" if n == 1 else ""))
        match shape:
            case Circle(radius=0): show("Dot" if shape.radius == 0 else "never")
            case {"sides": sides}: show(f"{sides} sides")
    `)
    == [`All {count}`, "Dot", "None", "One! (1)", `{sides} sides`]
}

test "zero isn't False, and None isn't an empty list" {
  expect sentences(`
    if found is False: show("Search failed")
    elif found == 0: show("No results")
    match rows:
        case []: show("Empty")
        case None: show("Missing")
    `)
    == ["Empty", "Missing", "No results", "Search failed"]
}

test "True is one constant, whether it's tested by is, by == or as a key" {
  test = each("x == True", "\{True: 'y', False: ''}.get(x)", "x in (True,)")
  expect sentences("show(('a' if x is True else 'b') + ('c' if {test} else 'd'))") == ["ac", "bd"]
}

test "a flag that the file sets before it exits isn't a constant" {
  expect sentences(`
    VERBOSE = False
    def on_click():
        if VERBOSE: show("Clicked")
    if __name__ == "__main__":
        VERBOSE = "-v" in sys.argv
        sys.exit(app.run(on_click))
    `)
    == ["Clicked"]
}

test "nor is a setting that a function changes inside a table" {
  expect listed(`
    SETTINGS = {"ui": {"title": "Shop", "formal": False}}
    def be_formal(): SETTINGS["ui"]["formal"] = True
    def greet(): show("Good day" if SETTINGS["ui"]["formal"] else "Hi")
    `)
    == ["Good day", "Hi"]
}

test "a function sees a value that was set on any way to the end of the code around it" {
  ending = each("pass", "sys.exit(run())", "raise SystemExit(run())", "stop()", "while True: run()")
  code = "def stop(): sys.exit()\nON = False\ndef f():\n  if ON: show('a')\n"
    + "if c:\n  ON = True\n  {ending}"
  expect sentences(each(code, "def main():\n  " + code.replace("\n", "\n  "))) == ["a"]
}

test "a table isn't believed if any function changes it, however deep or in whatever way" {
  change = each(
    "$['b'] = 'y'",
    "$['a']['b'] = 'y'",
    "$['a'].update(more)",
    "del $['a']['n']",
    "return $.setdefault('b', 'y')",
    "on_click(lambda: $['a'].clear())",
  )
  functions = "def change(self): {change}\ndef f(self): show('Now ' + $['a']['n'])"
  source = each(
    "T = \{'a': \{'n': 'x'}}\n" + functions.replace("$", "T"),
    "class C:\n  T = \{'a': \{'n': 'x'}}\n  "
      + functions.replace("$", "self.T").replace("\n", "\n  "),
  )
  expect listed(source) == ["Now x", `Now {n}`] and gaps(source) == [:hidden_text]
  expect sentences(
    source
      .replace(change.replace("$", "self.T"), "pass")
      .replace(change.replace("$", "T"), "return T.get(k)")
  ) == ["Now x"]
}
