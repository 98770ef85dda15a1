import ../helpers { gaps, sentences }

test "% fills its fields in order, or by name" {
  expect sentences(`show("%d%% of %-8s  %s" % (done, user.name, "files"))`)
    == [`{done}% of {user_name}  files`]
  expect sentences(`show("Hi %s" % name)`) == [`Hi {name}`]
  expect sentences(`show("%*d left, %r" % (width, n, "x"))`) == [`{n} left, 'x'`]
  expect sentences(`show("%(b)s by %(a)s" % {"a": "Ann", "b": title})`) == [`{b} by Ann`]
  expect sentences(`show("%(b)s by %(a)s" % row)`) == [`{b} by {a}`]
  expect sentences(`show("%s of %s" % pair)`) == [`{pair_1} of {pair_2}`]
}

test "format fills its fields in order, by number or by name" {
  expect sentences(`show("{} has {:>{}} {}".format(who, n, width, "cats"))`)
    == [`{who} has {n} cats`]
  expect sentences(`show("{1}, {0} and {1} {{x}}".format("a", b))`) == [`{b}, a and {b} {{x}}`]
  expect sentences(`show("{who.name!r} is {age}".format(who=u, **row))`) == [`{who_name} is {age}`]
  expect sentences(`show("{} to {}".format(*span))`) == [`{span_1} to {span_2}`]
  expect sentences(`show("{a}!".format_map({"a": "Hi"}))`) == ["Hi!"]
  expect sentences(`noun = "cats"; show("{n} {noun}".format(**locals()))`) == [`{n} cats`]
}

test "a template and its arguments may both be chosen" {
  expect sentences(`
    template = "One {noun}" if n == 1 else "{n} {noun}"
    show((template + " in " + place).format(n=n, noun="file" if n == 1 else "files"))
    `)
    == [`One file in {place}`, `{n} files in {place}`]
}

test "text that's put in isn't read as a template" {
  expect sentences(`show("%s {}" % "%d".format())`) == [`%d {{}}`]
}

test "a template that Python would refuse is marked" {
  call = each(
    `"a {".format()`,
    `"a }".format()`,
    `"a {} {}".format(x)`,
    `"a %" % x`,
    `"a %y" % x`,
    `"a {99999999999999999999}".format(x)`,
  )
  expect gaps("show({call})") == [:hidden_text]
}

test "no template makes it panic" (template: Text) {
  hex = template.bytes.map(byte => "\\x{Int(byte).hex(2)}").join("")
  expect gaps("show('{hex}' % (a, b)); show('{hex}'.format(a, b=b))")
    .all(gap => gap is :hidden_text | :no_text)
}

test "a template that's filled from two tables has the text of both" {
  expect sentences(`show("{who} {did}".format(**{"who": "The team"}, **{"did": "won"}))`)
    == ["The team won"]
}

test "print's separator may be None, which is a space" {
  expect sentences(`print("Well", "done", sep=None)`, "print") == ["Well done"]
}

test "a keyword's text is listed or marked, wherever it comes among the others" {
  given = each("a='x y'", "**\{'a': 'x y'}")
  others = each("b=n", "**\{'b': n}", "**more", "**more, **most")
  arguments = each("{given}, {others}", "{others}, {given}")
  expect sentences("show('<\{a}>'.format({arguments}))") == ["<x y>"]
  expect gaps("show('Got ' + wrap({arguments}))") == [:hidden_text]
}
