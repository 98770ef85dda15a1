import ../helpers { combinations, listed, sentences }

test "a condition with text in it is the same one on another line" {
  expect sentences(`
    name = "Sir" if settings["ui"]["user"]["formal"] else "Mate"
    show(name + (", please" if settings["ui"]["user"]["formal"] else "!"))
    `)
    == ["Mate!", "Sir, please"]
}

test "a change under a key is seen on another line" {
  expect sentences(`
    if not cart["items"]:
        cart["items"].append(item)
        if cart["items"]: show("Added")
    `)
    == ["Added"]
}

test "one value is one blank, whichever lines read it" {
  expect sentences(`
    text = "Hi " + row["name"]
    show(text + ", bye " + row["name"])
    `)
    == [`Hi {row_name}, bye {row_name}`]
}

// A way to get one value from another, which changes neither.
table Step  | code: Str {
  attribute | "$.a"
  key       | "$['k']"
  index     | "$[0]"
  get       | "$.get('k')"
  lower     | "$.lower()"
  asked     | "is_in($, ('a', 'b'))"
  compared  | "flags[$ == 'a']"
  joined    | "os.path.exists($ + '.txt')"
  filled    | "rows['id-%s' % ($,)]"
}

fn written(steps: [Step]) -> Text {
  var code = "x"
  for step in steps.first_items(6) { code = step.code.replace("$", code) }
  code
}

test "the same code gives the same value on any line, and other code doesn't" (
  steps: List<Step>,
  others: List<Step>,
) {
  (value, other) = (written(steps), written(others))
  expect combinations(value, "pass") == 2

  // A get that's assigned again has a new answer.
  twice = if value.ends_with(".get('k')") { `-{a}{a_2}` } else { `-{a}{a}` }
  expect listed("a = {value}\nt = '-' + a\na = {value}\nshow(t + a)") == [twice]
  expect sentences("if {value}.due:\n  {value}.due = y\n  if not {value}.due: show('a')") == ["a"]
  expect sentences("if {value}:\n  if not {other}: show('a')").is_empty() == (value == other)
}
