import ../conditions { Answer }
import ../syntax { Literal }

fn Terms.word(edit self, text: Str) -> TermId {
  @add(:literal(Literal { text, first_line: 1, last_line: 1 }))
}

fn Terms.sentence(edit self, ids: [TermId]) -> Part {
  Part { name: "all", term: @add(:concatenation(ids.map(term => Part { name: "n", term }))) }
}

test "evaluation stops for a missing decision or answer, and goes on once it has one" {
  var terms = Terms.new()
  count = terms.fresh()
  is_one = terms.add(:comparison(:equal, count, terms.add(:number(1))))
  noun = terms.choice(is_one, terms.word(" file"), terms.word(" files"))
  sentence = terms.sentence([count, noun])
  plural = [Decision { condition: :holds(is_one), is_true: false }]

  var evaluator = Evaluator.new(terms)
  expect evaluator.sentence(sentence, []) fails Interruption.undecided(_)
  expect evaluator.sentence(sentence, plural).template() == `{n} files`

  expect evaluator.bears_out(plural) fails Interruption.unanswered(_)
  question = Question { subject: count, test: :equals(:number(1)) }
  expect evaluator.answers.assume(Answer { question, is_yes: true })
  expect not evaluator.bears_out(plural)
}

test "a value with no text is one blank, whichever branch made it" {
  var terms = Terms.new()
  count = terms.choice(terms.fresh(), terms.add(:number(0)), terms.fresh())
  sentence = terms.sentence([count, terms.word(" left")])
  var evaluator = Evaluator.new(terms)
  expect evaluator.sentence(sentence, []).template() == `{n} left`
}

test "text that keeps doubling runs out of steps" {
  var terms = Terms.new()
  var sentence = terms.sentence([terms.word("ha")])

  // 2^80 characters are far past `step_allowance`.
  for _ in 0..80 { sentence = terms.sentence([sentence.term, sentence.term]) }
  var evaluator = Evaluator.new(terms)
  expect evaluator.sentence(sentence, []) fails Interruption.out_of_steps
}
