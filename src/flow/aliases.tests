import ../helpers { sentences }

// Whether `before.STATE` can be true ahead of the change, and false after it.
fn can_change(state: Str, tested: Str, change: Str) -> Bool {
  merge = each("x = a if c else b", "x = a or b", "x = a\n  if c: x = b")
  test = state.replace("$", tested)
  sentences("def f(a, b):\n  {merge}\n  if {test}:\n    {change}\n    if not {test}: show('a')")
    == ["a"]
}

test "a change through a variable that's one of two objects may be to either" {
  (tested, changed) = each(("a", "x"), ("b", "x"), ("x", "a"))
  state = each("$.due", "$['due']", "$.bill.due")
  change = each("{state} = v", "r = $.send()", "send($)")
  expect can_change(state, tested, change.replace("$", changed))
}

test "the two objects themselves stay apart" {
  expect not can_change("$.due", "a", each("b.due = v", "b.send()", "x.name = v"))
}

test "an object that was only tested through such a variable is changed too" {
  change = each("x.due = v", "x.send()")
  start = "def f(a, b):\n  x = a if c else b\n  if x.due and not c:\n"
  expect sentences("{start}    {change}\n    if not b.due: show('a')") == ["a"]
}

test "text that was stored in either may be replaced" {
  expect sentences(`
    def f(a, b):
        a["status"] = "new"
        if c: a = b
        send(a)
        if a["status"] == "sent" and not c: show("a")
    `)
    == ["a"]
}

test "text that's added to one of two lists is in that list" {
  expect sentences(`
    def f(fatal):
        errors, warnings = [], []
        target = errors if fatal else warnings
        target.append("disk full")
        if errors: show("Failed: " + ", ".join(errors))
    `)
    == ["Failed: disk full"]
}
