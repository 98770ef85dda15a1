fn text(edit terms: Terms, words: Str, line: Int = 1) -> Part {
  Part {
    name: "text",
    term: terms.add(:literal(Literal { text: words, first_line: line, last_line: line })),
  }
}

test "words are traced through code that isn't followed, on the branch that has them" {
  var terms = Terms.new()
  (ours, other, flag) = (text(edit terms, "a b"), text(edit terms, "c d"), terms.fresh())
  either = terms.choice(flag, terms.fresh_with_hidden_text([ours.term]), other.term)
  value = terms.add(:concatenation([other, Part { name: "x", term: either }]))
  if_flag = terms.choice(flag, terms.add(:truth(true)), terms.add(:truth(false)))
  expect terms.when_carrying(value, terms.texts_in([ours.term])) == if_flag
}

test "a condition, a key and another entry of a table aren't carried" {
  var terms = Terms.new()
  (ours, other, key) = (text(edit terms, "a b"), text(edit terms, "c d"), text(edit terms, "k"))
  container = terms.add(:mapping([(ours.term, other), (key.term, ours)]))
  texts = terms.texts_in([ours.term])
  wanted = each(ours.term, key.term)
  found = terms.add(:lookup(Lookup { container, key: wanted, fallback: none }))
  expect (terms.when_carrying(found, texts) is not none) == (wanted == key.term)
  expect terms.when_carrying(terms.choice(ours.term, other.term, key.term), texts) is none
}

test "words are traced though an earlier line has the same ones" {
  var terms = Terms.new()
  _ = text(edit terms, "a b")
  ours = text(edit terms, "a b", line: 2).term
  expect terms.when_carrying(terms.add(:derived(:answer(""), [ours])), terms.texts_in([ours]))
    is not none
}
