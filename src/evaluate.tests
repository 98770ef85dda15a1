import ./conditions { Answer }
import ./syntax { Literal }

fn Terms.word(edit self, text: Str) -> TermId {
  @add(:literal(Literal { text, first_line: 1, last_line: 1 }))
}

fn Terms.sentence(edit self, ids: [TermId]) -> Part {
  Part { name: "all", term: @add(:concatenation(ids.map(term => Part { name: "n", term }))) }
}

test "evaluation stops at a question, and goes on once it has an answer" {
  var terms = Terms.new()
  count = terms.fresh()
  is_one = terms.add(:comparison(:equal, count, terms.add(:number(1))))
  noun = terms.choice(is_one, terms.word(" file"), terms.word(" files"))
  sentence = terms.sentence([count, noun])
  question = Question { subject: count, test: :equals(:number(1)) }

  var evaluator = Evaluator.new(terms)
  expect evaluator.phrase(sentence) fails Interruption.undecided(_)
  expect evaluator.answers.assume(Answer { question, is_yes: false })
  evaluator.start_over()
  expect evaluator.phrase(sentence).template() == `{n} files`
}

test "a value with no text is one blank, whichever branch made it" {
  var terms = Terms.new()
  count = terms.choice(terms.fresh(), terms.add(:number(0)), terms.fresh())
  sentence = terms.sentence([count, terms.word(" left")])
  var evaluator = Evaluator.new(terms)
  expect evaluator.phrase(sentence).template() == `{n} left`
}

test "text that keeps doubling runs out of steps" {
  var terms = Terms.new()
  var sentence = terms.sentence([terms.word("ha")])
  for _ in 0..80 { sentence = terms.sentence([sentence.term, sentence.term]) }
  var evaluator = Evaluator.new(terms)
  expect evaluator.phrase(sentence) fails Interruption.out_of_steps
}
