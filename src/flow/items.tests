import ../helpers { gaps, listed, sentences }

test "a comprehension over a known list is followed exactly" {
  expect sentences(`show(" ".join(p for p in ["Dear", "Dr" if doctor else "", "Who"] if p))`)
    == ["Dear Dr Who", "Dear Who"]
  expect sentences(`show("/".join(filter(None, ["a", hot and "hot"])))`) == ["a", "a/hot"]
  expect sentences(`[show(w + ("." if i else ":")) for i, w in enumerate(["a", "b"])]`)
    == ["a:", "b."]
}

test "a comprehension over an unknown list is a blank, unless it has words" {
  expect sentences(`show("To " + ", ".join(f"<{u.name}>" for u in users))`) == [`To {users}`]
  source = `show("Got " + ", ".join(f"{n} eggs" for n in boxes))`
  expect listed(source) == ["Got ", `Got {n} eggs`, `Got {n} eggs, {n_2} eggs`]
  expect gaps(source) == [:built_in_loop]
}

test "words between the items of an unknown list are listed" {
  source = `show("Ask " + " or ".join(names))`
  expect listed(source) == [`Ask {names}`, `Ask {names} or {names_2}`]
  expect gaps(source) == [:built_in_loop]
}

test "bool and int keep a condition linked" {
  expect sentences(`show(["a", "b"][bool(x)] + ["c", "d"][int(not x)])`) == ["ad", "bc"]
}

test "deeply nested comprehensions end" {
  expect gaps("show({"['a b' for x in ".repeat(40)}y{"]".repeat(40)})") == [:hidden_text]
  expect gaps("show({"['a b' + str(".repeat(30)}y{") for x in y]".repeat(30)})") == [:hidden_text]
}

test "a question about all of a list's items is the same when it's asked again" {
  expect sentences(`
    head = "Some" if any(row.late for row in rows) else "None"
    show(head + (" are late." if any(row.late for row in rows) else " is late."))
    `)
    == ["None is late.", "Some are late."]
}
