// The yes-or-no questions that code asks about values that are only known at run time, and the
// answers that one variant assumes.

// True and False are the numbers 1 and 0, as they are in Python's comparisons.
// A member of an IntEnum is its number too.
pub type Constant = nothing | number(Int) | text(Text) | member(EnumMember)

// A plain member is true, and equals only itself. Any other may instead act as its number does, as
// it would if its class's imported base turned out to be an IntEnum, or no enumeration at all.
pub data EnumMember { enumeration: Int, number: Int, is_plain: Bool }

// `is_sequence` is what a pattern such as `[]` asks for, and no text passes it.
pub type Test = truthy | equals(Constant) | below(Int) | above(Int) | is_sequence

// Two questions have the same subject if they're about the same unchanged value.
pub data Question { subject: Int, test: Test }

// The number that the constant may be equal to.
pub fn Constant.possible_number(self) -> Int? {
  match self {
    :number(number) => number
    :member(member) if not member.is_plain => member.number
    else => none
  }
}

// Returns none if that isn't known. An enumeration may have an order of its own.
pub fn Constant.passes(self, test: Test) -> Bool? {
  match test {
    :truthy => match self {
      :nothing => false
      :number(number) => number != 0
      :text(text) => not text.is_empty()
      :member(member) => if member.is_plain { true } else { none }
    }
    :equals(other) if self == other => true
    :equals(other) => if @possible_number() is some(number) and other.possible_number() == number {
      none
    } else {
      false
    }
    :below(_) | :above(_) if self is :member(_) => none
    :below(limit) => self is :number(number) and number < limit
    :above(limit) => self is :number(number) and number > limit
    :is_sequence => false
  }
}

pub data Answer { question: Question, is_yes: Bool }

// An answer's limits, if the value is a number. They count in halves, since it may be a fraction
// that's both above 1 and below 2.
data Span { low: i128? = none, high: i128? = none }

fn Answer.span(self) -> Span {
  match (@question.test, @is_yes) {
    (:below(limit), true) => Span { high: 2 * i128(limit) - 1 }
    (:below(limit), false) => Span { low: 2 * i128(limit) }
    (:above(limit), true) => Span { low: 2 * i128(limit) + 1 }
    (:above(limit), false) => Span { high: 2 * i128(limit) }
    (:truthy, false) => Span { low: 0, high: 0 }
    (:truthy, true) | (:equals(_) | :is_sequence, _) => Span {}
  }
}

fn Answer.rules_out(self, other: Answer) -> Bool {
  if @question.test is :equals(constant) and @is_yes {
    return constant.passes(other.question.test) == (not other.is_yes)
  }

  @span().high is some(high) and other.span().low is some(low) and high < low
}

fn contradict(first: Answer, second: Answer) -> Bool {
  if first.question.subject != second.question.subject { return false }
  if first.question.test == second.question.test { return first.is_yes != second.is_yes }
  first.rules_out(second) or second.rules_out(first)
}

// A value at run time. A fraction lies between a whole number and the next one.
spec type Actual =
  | null
  | whole(Int)
  | fraction(Int)
  | string(Text)
  | sequence(Bool)
  | object(Bool)
  | enumerated(EnumMember, Bool)  // its class may decide whether it's true

// Whether Python gives this answer for the value. It only compares a number's order with a number.
// Of the enumerations that the file leaves in doubt, those in `numeric` really hold numbers.
spec fn python_gives(value: Actual, answer: Answer, numeric: Set<Int>) -> Bool {
  match answer.question.test {
    :truthy => answer.is_yes == match value {
      :null => false
      :whole(n) => n != 0
      :fraction(_) => true
      :string(text) => text.size > 0
      :sequence(is_truthy) | :object(is_truthy) => is_truthy
      :enumerated(member, is_truthy) => member.is_plain or is_truthy
    }
    :equals(constant) => answer.is_yes == match constant {
      :nothing => value is :null
      :number(other) => value is :whole(n) and n == other
      :text(other) => value is :string(text) and text == other
      :member(other) => if not other.is_plain and numeric.has(other.enumeration) {
        value is :whole(n) and n == other.number
      } else {
        value is :enumerated(member, _) and member == other
      }
    }
    :below(limit) => value is :whole(n) | :fraction(n) and answer.is_yes == (n < limit)
    :above(limit) => match value {
      :whole(n) => answer.is_yes == (n > limit)
      :fraction(floor) => answer.is_yes == (floor >= limit)
      else => false
    }
    :is_sequence => answer.is_yes == (value is :sequence(_))
  }
}

// No sentence is lost: the answers that a real value gives are never taken for a contradiction.
pub proof fn real_answers_agree(value: Actual, first: Answer, second: Answer, numeric: Set<Int>) {
  claim if python_gives(value, first, numeric) and python_gives(value, second, numeric) {
    not contradict(first, second)
  }
}

// Whether the file settles that these are two different choices.
spec fn are_different(first: Constant, second: Constant) -> Bool {
  match (first, second) {
    (:member(one), :member(two)) =>
      one != two and (one.is_plain or two.is_plain or one.number != two.number)
    (:member(member), :number(n)) | (:number(n), :member(member)) =>
      member.is_plain or member.number != n
    else => first != second
  }
}

spec fn name_two_choices(first: Answer, second: Answer) -> Bool {
  first.question.subject == second.question.subject
    and first.is_yes
    and second.is_yes
    and first.question.test is :equals(one)
    and second.question.test is :equals(two)
    and are_different(one, two)
}

// The answers that are assumed so far, oldest first.
pub type Answers { pub readonly given: List<Answer> }
  // No condition is both true and false.
  claim every first in @given {
    every second in @given {
      if first.question == second.question { first.is_yes == second.is_yes }
    }
  }

  // No value is two different choices.
  claim every first in @given {
    every second in @given { not name_two_choices(first, second) }
  }

pub fn Answers.new() -> Answers { Answers { given: [] } }

pub fn Answers.get(self, question: Question) -> Bool? {
  claim every answer in @given {
    if answer.question == question { result == answer.is_yes }
  }

  claim if result is not none { @given.any(answer => answer.question == question) }

  @given.last_where(answer => answer.question == question)?.is_yes
}

// Adds the answer, or returns false if it contradicts an earlier one.
pub fn Answers.assume(edit self, answer: Answer) -> Bool {
  claim result == not (old @given).any(earlier => contradict(earlier, answer))

  claim @given == if result { old @given + [answer] } else { old @given }

  is_refused = @given.any(earlier => contradict(earlier, answer))

  if not is_refused { @given.push(answer) }
  not is_refused
}

// Takes back all but the oldest `count` answers.
pub fn Answers.keep_first(edit self, count: Size) {
  claim @given == (old @given)[..min(count, old @given.size)]

  @given.truncate(count)
}
