// Tests of a value against a constant, by `==` or by `is`.
//
// The two are one test, unless the value is also tested against a look-alike, as 1, True and an
// IntEnum's first member are of each other. Then `is` asks for the value's class as well.
part of evaluate

// A family numbers a constant's class. Each enumeration's is higher than these.
const builtin_family = 0
const bool_family = -1

// One way of testing for a constant.
data Spelling { family: Int, is_identity: Bool }

fn has_lookalikes(spellings: [Spelling]) -> Bool {
  spellings.any(spelling => spelling.is_identity)
    and spellings.any(spelling => spelling.family != spellings[0].family)
}

// Both terms are resolved, and `constant` is the value of `other`.
fn Evaluator.equals_constant(
  edit self,
  relation: Relation,
  id: TermId,
  other: TermId,
  constant: Constant,
) -> Bool {
  is_negative = constant is :number(number) and number < 0
  if not @terms.may_have_lookalikes and not is_negative { return @passes(id, :equals(constant)) }

  spelling = @spelling(other, is_identity: relation is :same)
  needs_family = @note_spelling(id, constant, spelling) and spelling.is_identity
  @passes(id, :equals(constant))
    and (not needs_family or @is_of_family(id, spelling.family, constant))
}

fn Evaluator.spelling(self, id: TermId, is_identity: Bool) -> Spelling {
  match @terms.get(id) {
    :named(choice, _) => Spelling { family: choice.family, is_identity }
    :truth(_) => Spelling { family: bool_family, is_identity }
    else => Spelling { family: builtin_family, is_identity }
  }
}

// Returns whether the value is tested against look-alikes of the constant.
fn Evaluator.note_spelling(edit self, id: TermId, constant: Constant, spelling: Spelling) -> Bool {
  if @terms.tested_constant(id) is not none {
    return has_lookalikes([@spelling(id, is_identity: false), spelling])
  }

  bare = if constant.possible_number() is some(number) { Constant.number(number) } else { constant }
  key = (@identity(id, identity_depth), bare)
  edit spellings = @spellings.get_or_insert(key, [])
  if has_lookalikes(spellings) { return true }
  spellings.push_unique(spelling)
  is_untried_index = @untried_indexes.swap_remove(key)
  if has_lookalikes(spellings) or is_untried_index { fail Interruption.found_new_case }
  false
}

// The value is equal to the constant, which is of that family.
fn Evaluator.is_of_family(edit self, id: TermId, family: Int, constant: Constant) -> Bool {
  known = @terms.tested_constant(id)

  // A member that's in doubt may be a bare number, and so the same as another.
  if constant is :member(_) or known is some(:member(_)) { return @ask_about("is {family}", [id]) }
  known is none
    and @ask(@subject("type", [@identity(id, identity_depth)]), :equals(:number(family)))
}

// An index is only taken to count from the end if it's tested against that number.
fn Evaluator.picks(edit self, index: TermId, at: Size, from_end: Int?) -> Bool {
  if @passes(index, :equals(:number(at))) { return true }

  negative = Constant.number(from_end else return false)
  key = (@identity(index, identity_depth), negative)
  if @spellings.has(key) { return @passes(index, :equals(negative)) }

  @untried_indexes.add(key)
  false
}
