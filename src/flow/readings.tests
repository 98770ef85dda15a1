import ../helpers { gaps, sentences }

test "patterns that ask for different values under one key exclude each other" {
  expect sentences(`
    match event:
        case {"n": 1}: a = "one"
        case {"n": 2}: a = "two"
    match event:
        case {"n": 2}: show(a + " are")
        case {"n": 1}: show(a + " is")
    `)
    == ["one is", "two are"]
}

test "a pattern doesn't believe a table that a call may have changed" {
  start = "options = \{'mode': 'very fast'}\nload(options)\nmatch options:\n  case "
  expect sentences(start + "\{'mode': 'slow'}: show('Wait')") == ["Wait"]
  expect gaps(start + "\{'mode': mode}: show('It is ' + mode)") == [:hidden_text]
}
