import ./displays { Display }
import ./flow/flow
import ./syntax { Literal, Syntax }

fn Terms.word(edit self, text: Str, line: Int = 1) -> TermId {
  @add(:literal(Literal { text, first_line: line, last_line: line }))
}

// Picks "a" or "b" for each condition in turn.
fn Terms.letters(edit self, conditions: [TermId]) -> Part {
  parts = conditions.map(condition => {
    Part { name: "letter", term: @choice(condition, @word("a"), @word("b")) }
  })

  Part { name: "letters", term: @add(:concatenation(parts)) }
}

fn Expansion.texts(self) -> List<Text> { @variants.by_text.keys() }

test "linked choices stay consistent, and others combine freely" {
  var terms = Terms.new()
  (x, y) = (terms.fresh(), terms.fresh())
  text = terms.letters([x, y, terms.add(:negation(x))])
  expansion = expand(terms, [Occurrence { guard: [], text }], 100)
  expect expansion.texts() == ["aab", "abb", "baa", "bba"] and expansion.gaps.is_empty()
  expect expand(terms, [Occurrence { guard: [y], text }], 100).texts() == ["aab", "baa"]
}

test "a message is incomplete only if it has more variants than the limit" {
  var terms = Terms.new()
  text = terms.letters([terms.fresh(), terms.fresh()])
  occurrences = [Occurrence { guard: [], text }, Occurrence { guard: [], text }]
  expect expand(terms, occurrences, 4).gaps.is_empty()
  cut_short = expand(terms, occurrences, 3)
  expect cut_short.texts().size == 3 and cut_short.gaps.keys() == [:too_many_variants]
}

test "identical variants are one, with the lines of both" {
  var terms = Terms.new()
  term = terms.choice(terms.fresh(), terms.word("Done", 4), terms.word("Done", 6))
  expansion = expand(terms, [Occurrence { guard: [], text: Part { name: "text", term } }], 1)
  expect expansion.gaps.is_empty()
    and expansion.variants.by_text["Done"].lines.map(line => line.number).sorted() == [4, 6]
}

test "a long guard isn't tried in every combination" {
  var terms = Terms.new(), guard = List<TermId>()
  for _ in 0..60 {
    guard.push(terms.add(:negation(terms.conjunction([terms.fresh(), terms.fresh()]))))
  }

  (x, y) = (terms.fresh(), terms.fresh())
  guard.extend([terms.add(:negation(terms.conjunction([x, y]))), x])
  text = terms.letters([y])
  expansion = expand(terms, [Occurrence { guard, text }], 100)
  expect expansion.texts() == ["b"] and expansion.gaps.is_empty()
}

test "a long chain of compound conditions has one variant for each arm" {
  var terms = Terms.new()
  var term = terms.word("none")
  for arm in 0..60 {
    term =
      terms.choice(terms.conjunction([terms.fresh(), terms.fresh()]), terms.word("{arm}"), term)
  }

  expansion = expand(terms, [Occurrence { guard: [], text: Part { name: "text", term } }], 100)
  expect expansion.texts().size == 61 and expansion.gaps.is_empty()
}

test "a search that finds nothing new for too long says so" {
  var terms = Terms.new()
  parts = List.filled_by(60, _ => {
    Part { name: "dot", term: terms.choice(terms.fresh(), terms.word(".", 1), terms.word(".", 2)) }
  })

  text = Part { name: "dots", term: terms.add(:concatenation(parts)) }
  expansion = expand(terms, [Occurrence { guard: [], text }], 100)
  expect expansion.texts() == [".".repeat(60)] and expansion.gaps.keys() == [:too_complex]
}

fn findings_in(source: Str) -> flow.Findings {
  module = Syntax.parse(source)
  flow.follow(module, 0, [Display { name: "show", arguments: [:usual] }], flow.Known.new(module))
}

// The pieces of each variant of the file's one message. Its literals are numbered from 1.
fn pieces_shown(source: Str) -> List<List<Int>> {
  findings = findings_in(source)
  expansion = expand(findings.terms, findings.sites.value_at(0), 100)
  expansion.variants.by_text.map((_, details) => details.pieces.keys().sorted())
}

test "a variant has the pieces of which some text is left in it" {
  expect pieces_shown(`show("cat" + ("" if n == 1 else "s"))`) == [[1], [1, 3]]
  expect pieces_shown(`show("cat" + "s"[:n != 1])`) == [[1, 2], [1]]
  expect pieces_shown(`show(("cats" + ", ")[:-3].upper())`) == [[1]]
  expect pieces_shown(`show(("it " + "is").replace("is", "was"))`) == [[1, 3]]
  expect pieces_shown(`show("%s" % "a" + "{0}!".format("b", "c"))`) == [[2, 3, 4]]
  expect pieces_shown("t = 'a'\nshow(t if c else 'a')") == [[1, 2]]
}

test "a variant with a given value in it is found among more than could be listed" {
  var terms = Terms.new()
  (x, name, other) = (terms.fresh(), terms.fresh(), terms.fresh())
  letters = terms.letters(List.filled_by(60, _ => terms.fresh()))
  blank = Part { name: "name", term: terms.choice(x, other, name) }
  text = Part { name: "text", term: terms.add(:concatenation([blank, letters])) }

  examples = find_examples(terms, [Occurrence { guard: [], text }], Set.of([name, x]))
  expect examples.found.keys() == [name] and examples.is_exhaustive
  expect examples.sentences.map(sentence => sentence.template()) == [`{name}` + "a".repeat(60)]

  guarded = find_examples(terms, [Occurrence { guard: [x], text }], Set.of([name]))
  expect guarded.found.is_empty() and guarded.is_exhaustive
}

test "a literal is found only if some of it is shown" {
  source = `show("cat" + "s"[:n != 1] + "{0}".format("!", "?") + ("x" if 0 else ""))`
  findings = findings_in(source)
  (terms, occurrences) = (findings.terms, findings.sites.value_at(0))
  all = terms.with_ingredients([occurrences[0].text.term])
  shown = find_examples(terms, occurrences, all.filter(id => terms.get(id) is :literal(_))).found
    .filter_map(id => {
      if terms.get(id) is :literal(literal) { literal.text } else { none }
    })

  expect shown.sorted() == ["!", "cat", "s"]
}
