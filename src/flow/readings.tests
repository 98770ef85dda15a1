import ../helpers { combinations, gaps, sentences }

test "patterns that ask for different values under one key exclude each other" {
  expect sentences(`
    match event:
        case {"n": 1}: a = "one"
        case {"n": 2}: a = "two"
    match event:
        case {"n": 2}: show(a + " are")
        case {"n": 1}: show(a + " is")
    `)
    == ["one is", "two are"]
}

test "a pattern doesn't believe a table that a call may have changed" {
  start = "options = \{'mode': 'very fast'}\nload(options)\nmatch options:\n  case "
  expect sentences(start + "\{'mode': 'slow'}: show('Wait')") == ["Wait"]
  expect gaps(start + "\{'mode': mode}: show('It is ' + mode)") == [:hidden_text]
}

test "a test that only reads has one answer, until its value may have changed" {
  expect combinations(each("len(set(x)) == 1", "x.isupper()", "len(x.split()) > 1"), "send(y)") == 2
  expect combinations(each("x.isupper()", "len(x.split()) > 1"), "send(x)") == 2
  expect combinations("len(set(x)) == 1", each("send(x)", "x.append(1)", "x = y")) == 4
  expect combinations(each("len(set(u.tags)) == 1", "u.name.isupper()"), "n = u.reload()") == 4
}

test "different readings of one value aren't linked" {
  expect sentences("if x.split(',')[0] and not x.split(';')[0]: show('a')") == ["a"]
  expect sentences("a, b = set(), set()\nfill(a)\nif a and not b: show('a')") == ["a"]
}

test "a call may change one copy and not another" {
  start = each("a = list(x); b = list(x); fill(a)", "a = list(x); fill(a); b = list(x)")
  expect sentences(start + "\nif len(a) == 1 and len(b) == 2: show('a')") == ["a"]
}

test "the client's own method may do more than read" {
  expect sentences(`
    class Deck:
        def split(self): return self.cards.pop()
    if deck.split() and not deck.split(): show("a")
    `)
    == ["a"]
}

test "a loop that waits for a reading to change still ends" {
  expect sentences("t = 'a'\nwhile set(jobs): t = 'b'\nshow(t)") == ["a", "b"]
}

test "what a reading gives is one value in every kind of test" {
  expect sentences("t = x.title()\nif t == 'A' and not x.title(): show('a')") == []
}

test "a map only reads if its function does" {
  expect combinations(each("set(map(str.lower, x))", "list(filter(None, x))"), "pass") == 2
  expect combinations("set(map(send, x))", "pass") == 4
}
