import ../helpers { combinations, gaps, listed, sentences }

test "a comprehension over a known list is followed exactly" {
  expect sentences(`show(" ".join(p for p in ["Dear", "Dr" if doctor else "", "Who"] if p))`)
    == ["Dear Dr Who", "Dear Who"]
  expect sentences(`show("/".join(filter(None, ["a", hot and "hot"])))`) == ["a", "a/hot"]
  expect sentences(`[show(w + ("." if i else ":")) for i, w in enumerate(["a", "b"])]`)
    == ["a:", "b."]
}

test "a comprehension over an unknown list is a blank, unless it has words" {
  expect sentences(`show("To " + ", ".join(f"<{u.name}>" for u in users))`) == [`To {users}`]
  source = `show("Got " + ", ".join(f"{n} eggs" for n in boxes))`
  expect listed(source) == ["Got ", `Got {n} eggs`, `Got {n} eggs, {n_2} eggs`]
  expect gaps(source) == [:built_in_loop]
}

test "words between the items of an unknown list are listed" {
  source = `show("Ask " + " or ".join(names))`
  expect listed(source) == [`Ask {names}`, `Ask {names} or {names_2}`]
  expect gaps(source) == [:built_in_loop]
}

test "bool and int keep a condition linked" {
  expect sentences(`show(["a", "b"][bool(x)] + ["c", "d"][int(not x)])`) == ["ad", "bc"]
}

test "deeply nested comprehensions end" {
  // Walking each level twice would pass `max_repetitions` by the seventh.
  expect gaps("show({"['a b' for x in ".repeat(40)}y{"]".repeat(40)})") == [:hidden_text]
  expect gaps("show({"['a b' + str(".repeat(30)}y{") for x in y]".repeat(30)})") == [:hidden_text]
}

test "a question about all of a list's items is the same when it's asked again" {
  expect sentences(`
    head = "Some" if any(row.late for row in rows) else "None"
    show(head + (" are late." if any(row.late for row in rows) else " is late."))
    `)
    == ["None is late.", "Some are late."]
}

// No two of these always have the same answer.
const questions_about_items: List<Text> = [
  "any(r.late for r in rows)",
  "all(r.late for r in rows)",
  "any(r.lost for r in rows)",
  "any(r.late for r in others)",
  "any(r.late for r in rows if r.kind == 'a')",
  "any(r.kind == kind for r in rows)",
  "sum(1 for k, r in rows.items() if r.late) == 1",
  "len([r.kind for r in rows]) == 1",
  "len(\{r.kind for r in rows}) == 1",
  "[r for r in rows if r.is_late()]",
  "any(any(r.late for s in rows if s.lost) for r in rows)",
  "any(any(s.late for s in rows if r.lost) for r in rows)",
]

test "a comprehension is linked with itself, and with no other" {
  (first, second) = (each(questions_about_items), each(questions_about_items))
  expect sentences("if {first}:\n  n = 1\n  if not {second}: show('a')").is_empty()
    == (first == second)
}

test "it's a new one after a change to any object, since that may be one of the items" {
  change = each(
    "row.late = x",
    "row['late'] = x",
    "rows.append(x)",
    "for r in rows: send(r)",
    "n = mend()",
    "rows = others = more",
  )
  expect combinations(each(questions_about_items), change) == 4
  expect combinations("any(r.kind == kind for r in rows)", "kind = x") == 4
  expect combinations(each("any(confirm(r) for r in rows)", "[r for r in rows if ask()]"), "") == 4
}

test "two comprehensions make two lists, however alike they are" {
  made = "[r for r in rows if r.late]"
  expect sentences("a = {made}\nb = {made}\na.append(x)\nif not b: show('a')") == ["a"]
}

test "it's a new one after any wait, too" {
  wait = each("await done", "yield", "with lock: pass", "for r in rows: r.join()")
  expect combinations(each(questions_about_items), wait) == 4
}
