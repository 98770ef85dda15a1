import ./helpers { sentences }

test "a condition with text in it is the same one on another line" {
  expect sentences(`
    name = "Sir" if settings["ui"]["user"]["formal"] else "Mate"
    show(name + (", please" if settings["ui"]["user"]["formal"] else "!"))
    `)
    == ["Mate!", "Sir, please"]
}

test "a change under a key is seen on another line" {
  expect sentences(`
    if not cart["items"]:
        cart["items"].append(item)
        if cart["items"]: show("Added")
    `)
    == ["Added"]
}

test "one value is one blank, whichever lines read it" {
  expect sentences(`
    text = "Hi " + row["name"]
    show(text + ", bye " + row["name"])
    `)
    == [`Hi {row_name}, bye {row_name}`]
}
