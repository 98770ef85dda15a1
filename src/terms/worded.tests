test "a key keeps all the wording that it's given, and says when some is new" (
  first: Wording,
  second: Wording,
) {
  var by_key: WordingBy<Int> = WordingBy.new()
  expect by_key.add(1, first) == (first != Wording {})
  is_new = by_key.add(1, second)
  expect is_new == (by_key.get(1) != first)
  expect by_key.get(1).covers(first) and by_key.get(1).covers(second)
  expect by_key.get(2).is_empty()
}

// `follow` compares one walk's with the next, to tell whether to walk again.
test "adding no wording leaves what's known as it was" {
  var worded = Worded {}
  _ = worded.holders.add(:attribute("label"), Wording {})
  expect worded == Worded {}
}
