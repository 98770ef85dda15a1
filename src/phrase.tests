fn text(literal: Str) -> Phrase { Phrase.literal(literal, [], 1) }

fn joined(parts: [Phrase]) -> Phrase {
  var whole = Phrase {}
  for part in parts { whole.add(part) }
  whole
}

test "literal text comes out as it went in, with its braces doubled" (first: Text, second: Text) {
  expect joined([text(first), text(second)]).template()
    == (first + second).replace(`{`, `{{`).replace(`}`, `}}`)
  expect plain_text(text(first).units) == first
}

test "each value gets a name of its own" {
  blanks =
    [("n", 1), ("n", 2), ("n", 1), ("n_2", 3)].map(((name, value)) => Phrase.blank(name, value))
  expect joined(blanks).template() == `{n}{n_2}{n}{n_2_2}`
  expect plain_text(joined(blanks).units) is none
}

test "words are counted without blanks and punctuation" {
  expect text("").word_count() == 0
  expect text("  Don't re-run it — 3\ttimes\n").word_count() == 5
  expect text("Größe\u{a0}ändern").word_count() == 2
  expect joined([text("Hi "), Phrase.blank("name", 1), text("!")]).word_count() == 1
  expect joined([Phrase.blank("n", 1), text("th file"), text("s")]).word_count() == 2
}
