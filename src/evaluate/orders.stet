// Tests of one value against another that isn't a number. They all ask about one subject, which is
// the two values' order, and so exclude each other as any different constants do.
part of evaluate

// Two values are `apart` if neither `<=` nor `>=` holds, as with sets that each lack something.
type Order = less | equal | greater | apart

fn Evaluator.has_order(edit self, left: TermId, right: TermId, order: Order) -> Bool {
  sides = [@identity(left, identity_depth), @identity(right, identity_depth)]
  asked = if sides[0] > sides[1] and order is :less { Order.greater } else { order }
  @ask(@subject("order", sides.sorted()), :equals(:text(asked.name)))
}

fn Evaluator.is_below(edit self, relation: Relation, left: TermId, right: TermId) -> Bool {
  for (value, other) in [(left, right), (right, left)] {
    if @tested_constant(other) is some(constant) and @passes(value, :equals(constant)) {
      return false
    }
  }

  if @has_order(left, right, :less) { return true }
  is_apart = @has_order(left, right, :apart)

  // `a < b` is taken as the opposite of `a >= b`, so code that asks it has no such values.
  if is_apart and relation is :less { fail Interruption.python_raises }
  is_apart
}
