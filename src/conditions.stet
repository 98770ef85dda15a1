// The yes-or-no questions that code asks about values that are only known at run time, and the
// answers that one variant assumes.

// True and False are the numbers 1 and 0, as they are in Python's comparisons.
pub type Constant = nothing | number(Int) | text(Text)

pub type Test = truthy | equals(Constant) | below(Int) | above(Int)

// Two questions have the same subject if they're about the same unchanged value.
pub data Question { subject: Int, test: Test }

pub fn Constant.passes(self, test: Test) -> Bool {
  match test {
    :truthy => match self {
      :nothing => false
      :number(number) => number != 0
      :text(text) => not text.is_empty()
    }
    :equals(other) => self == other
    :below(limit) => self is :number(number) and number < limit
    :above(limit) => self is :number(number) and number > limit
  }
}

// Whether any value that passes `passed` is sure to give something other than `answer` for `test`.
// The value may be a fraction, so it can be both above 1 and below 2.
fn rules_out(passed: Test, test: Test, answer: Bool) -> Bool {
  match (passed, test) {
    (:equals(constant), _) => constant.passes(test) != answer
    (:below(high), :below(limit)) => not answer and high <= limit
    (:below(high), :above(low)) => answer and high <= low
    (:below(high), :truthy) => not answer and high <= 0
    (:above(low), :above(limit)) => not answer and low >= limit
    (:above(low), :truthy) => not answer and low >= 0
    else => false
  }
}

fn contradict(first: Question, first_answer: Bool, second: Question, second_answer: Bool) -> Bool {
  if first.subject != second.subject { return false }
  if first.test == second.test { return first_answer != second_answer }

  (first_answer and rules_out(first.test, second.test, second_answer))
    or (second_answer and rules_out(second.test, first.test, first_answer))
}

// A value at run time. A fraction lies between a whole number and the next one.
spec type Actual = null | whole(Int) | fraction(Int) | string(Text) | object(Bool)

// What Python answers. It refuses to order anything but a number, which counts as a no.
spec fn python_answer(value: Actual, test: Test) -> Bool {
  match value {
    :null => test is :equals(:nothing)
    :whole(n) => match test {
      :truthy => n != 0
      :equals(constant) => constant is :number(other) and n == other
      :below(limit) => n < limit
      :above(limit) => n > limit
    }
    :fraction(floor) => match test {
      :truthy => true
      :equals(_) => false
      :below(limit) => floor < limit
      :above(limit) => floor >= limit
    }
    :string(text) => match test {
      :truthy => text.size > 0
      :equals(constant) => constant is :text(other) and text == other
      else => false
    }
    :object(is_truthy) => test is :truthy and is_truthy
  }
}

// No sentence is lost: the answers that a real value gives are never taken for a contradiction.
pub proof fn real_answers_agree(value: Actual, first: Question, second: Question) {
  claim not contradict(
    first,
    python_answer(value, first.test),
    second,
    python_answer(value, second.test),
  )
}

pub data Answer { question: Question, is_yes: Bool }

// The answers that are assumed so far, oldest first.
pub type Answers { pub readonly given: List<Answer> }
  // No condition is both true and false.
  claim every first in @given {
    every second in @given {
      if first.question == second.question { first.is_yes == second.is_yes }
    }
  }

pub fn Answers.new() -> Answers { Answers { given: [] } }

pub fn Answers.get(self, question: Question) -> Bool? {
  claim every answer in @given {
    if answer.question == question { result == answer.is_yes }
  }

  claim if result is not none { @given.any(answer => answer.question == question) }

  @given.last_where(answer => answer.question == question)?.is_yes
}

// Adds the answer, or returns false if it contradicts an earlier one.
pub fn Answers.assume(edit self, answer: Answer) -> Bool {
  claim result == not (old @given).any(earlier => {
    contradict(earlier.question, earlier.is_yes, answer.question, answer.is_yes)
  })

  claim @given == if result { old @given + [answer] } else { old @given }

  is_refused = @given.any(earlier => {
    contradict(earlier.question, earlier.is_yes, answer.question, answer.is_yes)
  })

  if not is_refused { @given.push(answer) }
  not is_refused
}

// Takes back all but the oldest `count` answers.
pub fn Answers.keep_first(edit self, count: Size) { @given.truncate(count) }
