fn can_both_hold(first: Test, first_is_yes: Bool, second: Test, second_is_yes: Bool) -> Bool {
  var answers = Answers.new()
  answers.assume(Answer { question: Question { subject: 1, test: first }, is_yes: first_is_yes })
    and answers.assume(Answer {
      question: Question { subject: 1, test: second },
      is_yes: second_is_yes,
    })
}

test "a question has one answer" (test: Test, is_yes: Bool) {
  expect can_both_hold(test, is_yes, test, is_yes)
  expect not can_both_hold(test, is_yes, test, not is_yes)
}

test "tests of one value exclude each other" {
  expect not can_both_hold(:equals(:number(1)), true, :equals(:number(2)), true)
  expect not can_both_hold(:above(1), true, :equals(:number(1)), true)
  expect not can_both_hold(:above(5), true, :above(1), false)
  expect not can_both_hold(:below(1), true, :below(5), false)
  expect not can_both_hold(:above(1), true, :below(1), true)
  expect not can_both_hold(:below(5), false, :above(1), false)
  expect not can_both_hold(:truthy, false, :below(1), false)
  expect not can_both_hold(:truthy, false, :above(0), true)
  expect not can_both_hold(:truthy, false, :below(0), true)
  expect not can_both_hold(:truthy, true, :equals(:nothing), true)
  expect not can_both_hold(:truthy, false, :equals(:text("a")), true)
}

test "a value may be a fraction, or false without being zero" {
  expect can_both_hold(:above(1), true, :below(2), true)
  expect can_both_hold(:truthy, false, :equals(:number(0)), false)
}

test "answers about other values don't matter, and an answer can be taken back" {
  first = Question { subject: 1, test: :truthy }
  second = Question { subject: 2, test: :truthy }
  var answers = Answers.new()
  expect answers.assume(Answer { question: first, is_yes: true })
  expect answers.assume(Answer { question: second, is_yes: false })
  answers.keep_first(1)
  expect answers.get(first) == true and answers.get(second) is none
}

test "a member that may be its number is only told apart from other numbers" {
  plain = Test.equals(:member(EnumMember { enumeration: 1, number: 0, is_plain: true }))
  doubtful = Test.equals(:member(EnumMember { enumeration: 2, number: 0, is_plain: false }))
  expect not can_both_hold(plain, true, each(doubtful, :equals(:number(0))), true)
  expect not can_both_hold(plain, true, :truthy, false)
  expect not can_both_hold(doubtful, true, :equals(:number(1)), true)
  expect can_both_hold(doubtful, true, each(Test.truthy, :equals(:number(0))), each(true, false))
  expect can_both_hold(each(plain, doubtful), true, :above(0), each(true, false))
}
