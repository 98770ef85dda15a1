import ../helpers { gaps, sentences }

// Each has `row` be an item of `rows`, for the statement that follows.
const ways_to_an_item: List<Text> = [
  "for row in rows: ",
  "for n, row in enumerate(rows): ",
  "for k, row in rows.items(): ",
  "for n, row in zip(ns, reversed(rows)): ",
  "for row in sorted(rows.values()): ",
  "for row in rows[1:] + others: ",
  "for row in [r for r in rows if r.old]: ",
  "for row in \{r.id: r for r in rows}.values(): ",
  "for row in [other, *rows]: ",
  "for n in ns: row = rows[n]; ",
  "row = rows[-1]; ",
  "row = rows.get(k) if c else other; ",
  "row = max(rows, key=age); ",
  "other, *more = rows; row = more[0]; ",
]

// Whether the condition can hold before the code, and not after it.
fn can_change(condition: Str, code: Str) -> Bool {
  sentences("if {condition}:\n  {code}\n  if not {condition}: show('a')") == ["a"]
}

test "a change to an item may be to any other that the code doesn't tell from it" {
  (condition, change) = each(
    ("rows[0].late", "row.late = x"),
    ("rows[0].bill.late", "row.bill.late = x"),
    ("rows[0]['late']", "row['late'] = x"),
    ("rows[0]['bill'].late", "row['bill'].late = x"),
    ("rows[0].late", "send(row)"),
    ("rows[0].is_late()", "row.day = x"),
    ("rows[0].notes", "row.notes.append(x)"),
    ("'k' in rows[0]", "row['k'] = x"),
    ("rows[0]", "row.clear()"),
  )
  expect can_change(condition, each(ways_to_an_item) + change)
}

test "it leaves alone the other attributes, keys and lists, and the list's length" {
  (condition, change) = each(
    ("rows[0].late", "row.seen = x"),
    ("rows[0]['late']", "row['seen'] = x"),
    ("rows[0].late", "print(row)"),
    ("more_rows[0].late", "row.late = x"),
    ("len(rows) > 1", "row.late = x"),
  )
  expect not can_change(condition, each(ways_to_an_item) + change)
  expect not can_change(
    "rows[0].late",
    each("rows[1].late = x", "rows[0][0].late = x", "rows.late = x"),
  )
}

test "it's the same the other way round, and for an item from an earlier round" {
  expect sentences(
    "for row in rows:\n  if row.late:\n    rows[0].late = x\n    if not row.late: show('a')"
  ) == ["a"]
  expect can_change(
    "rows[0].late",
    "last = None\n  for row in rows:\n    if last: last.late = x\n    last = row",
  )
}

test "text that's added under an unknown key of a table from elsewhere marks the other keys" {
  expect gaps(`
    def save(groups, level):
        groups[level].append("the name is missing")
        show("Can't save: " + ", ".join(groups["errors"]))
    `)
    == [:hidden_text]
}

test "text that one function adds to a list marks it in another" {
  expect gaps(`
    class Form:
        def check(self): self.errors.append("the name is missing")
        def tell(self): show("Can't save: " + ", ".join(self.errors))
    `)
    == [:hidden_text]
}
