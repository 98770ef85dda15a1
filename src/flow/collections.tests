import ../helpers { gaps, sentences }

test "a list is joined in order" {
  expect sentences(`show(", ".join(["a", name] + (["b"] if c else []) + [*rest]))`)
    == [`a, {name}, b, {rest}`, `a, {name}, {rest}`]
  expect sentences(`show("To " + " ".join([first, last]))`) == [`To {first} {last}`]
  expect sentences(`show("To " + ", ".join(names))`) == [`To {names}`]
}

test "a table's entry is linked to tests of its key" {
  expect sentences(`
    NOUNS = {"cat": "Cat", "dog": "Hound", "dog": "Dog"}
    def f(kind):
        show(NOUNS[kind] + (" barks" if kind == "dog" else " sits"))
        show(NOUNS.get(kind, "Pet") + ("!" if kind in NOUNS else "?"))
        show(NOUNS["cat"] + "s")
    `)
    == ["Cat sits", "Cat!", "Cats", "Dog barks", "Dog!", "Pet?"]
}

test "a list can be indexed by a truth value, from its end or at random" {
  expect sentences(`show(("file", "files")[n != 1] + (" is" if n == 1 else " are"))`)
    == ["file is", "files are"]
  expect sentences(`show(["a", "b"][-1] + random.choice(["c", "d"]))`) == ["bc", "bd"]
}

test "values that are unpacked together stay together" {
  expect sentences(`
    noun, verb = ("file", "is") if n == 1 else ("files", "are")
    first, *_, last = "The ", 1, 2, 3, "."
    show(first + noun + " " + verb + last)
    `)
    == ["The file is.", "The files are."]
}

test "emptiness, length and membership are linked" {
  expect sentences(`
    amount = "no" if not files else "one" if len(files) == 1 else "many"
    show(amount + (" files" if len(files) > 1 or len(files) == 0 else " file"))
    `)
    == ["many files", "no files", "one file"]
  expect sentences(`show(("a" if n in (1, 2) else "b") + ("c" if n == 2 else "d"))`)
    == ["ac", "ad", "bd"]
}

test "a whole list of text in a blank is marked" {
  expect gaps(`show(f"Pick from {['red', 'green']}")`) == [:hidden_text]
}

test "an index that's tested against a negative number picks from the end" {
  test = each("x == -1", "-1 == x", "x in (-1, 5)")
  expect sentences("if {test}: show(['a', 'b'][x])") == ["b"]
  expect sentences("show(['a', 'b'][x] + ('!' if {test} else '.'))") == ["a.", "b!", "b."]
}

test "a number in a table of text is still a number" {
  expect sentences(`
    item = {"name": "Apple", "stock": 3}
    total = item["stock"] + 1
    if total == 4: show(f"{total} left, or {item['stock'] * 2} halves")
    `)
    == [`{total} left, or {item_stock} halves`]
}

test "text can't be added to a number, so such a sum is a number" {
  expect sentences("job['state'] = 'busy'\nn = job[key] + 1\nif n == 3: show('a')") == ["a"]
}

test "a set's items may be equal" {
  expect sentences(`if len({old, new}) == 1: show("Nothing has changed.")`)
    == ["Nothing has changed."]
}

test "a truth value can't pick from a list whose positions aren't known" {
  expect gaps("x = ['a', 'b c']\nx[0] = 'd'\nx.append('e')\nif n: show('Got ' + x[bool(n)])")
    == [:hidden_text]
}

test "two copies of one list are two lists, however alike they are" {
  made = each("sorted(x)", "x[:]", "[n] * 3", "list(x)", "x.copy()", "x + [n]")
  expect sentences("a = {made}\nb = {made}\na.append('a b')\nshow('Got ' + ' '.join(b))")
    .all(text => not text.contains("a b"))
}

test "an item that's stored from one end of a list may be read from the other" {
  steps = "steps = ['open', 'wait']\n"
  expect sentences(steps + "steps[-1] = 'call'\nshow(steps[i])") == ["call", "open"]
  expect sentences(steps + "steps[i] = 'call'\nif i == 1: show(steps[-1])") == ["call"]
  expect sentences(steps + "steps[1] = 'call'\nif i == -1: show(steps[i])") == ["call"]
  expect sentences("if len(steps) == 2: steps[1] = 'call'; show(steps[-1])") == ["call"]
  expect sentences("s = ['a', 'b'] + rest\ns[0] = 'c'\ns[-1] = 'd'\nshow(s[0])") == ["c"]
}

test "a table's keys don't count from its end" {
  table = each("\{}", "dict()", "defaultdict(str)")
  expect sentences("d = {table}\nd[1] = 'up'\nd[-1] = 'down'\nshow(d[1])") == ["up"]
}
