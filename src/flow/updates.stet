// Operators such as `+=` and `|=`. They change a list, a set or a table under all of its names, but
// give just the one name a new tuple, text or number.
part of flow

fn Walker.update(edit self, target: ExpressionId, expression: ExpressionId) {
  module = @module
  :operation(operator, [_, right]) =
    module.expressions[expression] else return @extend(target, @value(expression))

  @may_raise()
  object = @reference(target)
  (before, operand) =
    (Part { name: blank_name(module, target), term: @current(object) }, @part(right))
  is_union = operator is :union
  if is_union and (@terms.may_be_table(before.term) or @terms.may_be_table(operand.term)) {
    @note_container(object, is_stored_in: true)
    var found = Map<TermId, TermId>()
    united = @with_entries(before.term, operand.term, edit found) catch TooDeep(_) {
      @perhaps_changed(before.term, [operand.term])
    }

    @change_items(object, united)
  } else if @terms.kind(before.term) is some(:list | :set)
      or (is_union and @terms.kind(operand.term) == :set) {
    @change_items(object, @perhaps_changed(before.term, [operand.term]))
  } else {
    @assign(target, @operation(operator, [before, operand]))
  }
}

fn Walker.extend(edit self, target: ExpressionId, sum: TermId) {
  :chain(lists, _) = copy @terms.get(sum) else return @assign(target, sum)
  object = @reference(target)
  if @terms.kind(sum) == :tuple or @terms.tested_constant(object) is not none {
    return @assign(target, sum)
  }

  // Only a tuple can be added to a tuple.
  if lists.any(list => @terms.kind(list.term) is some(:list | :set)) {
    return @change_items(object, sum)
  }

  are_tuples = lists.map(list => @terms.add(:derived(:is_tuple, [list.term])))
  as_list = @split(@terms.conjunction(are_tuples))
  @assign(target, sum)
  as_tuple = replace(edit @state, as_list)
  @change_items(object, sum)
  @merge(as_tuple)
}

// A table, after each of another's entries is stored in it.
fn Walker.with_entries(
  edit self,
  table: TermId,
  other: TermId,
  edit found: Map<TermId, TermId>,
) -> TermId {
  max_depth 200

  if found.get(other) is some(known) { return known }
  var united = table
  match copy @terms.get(other) {
    :mapping(entries) => for (key, value) in entries {
      united = @terms.add(:stored(united, key, value))
    }
    :stored(before, key, value) =>
      united = @terms.add(:stored(@with_entries(table, before, edit found), key, value))
    :choice(condition, yes, no) => {
      if_true = @with_entries(table, yes, edit found)
      united = @terms.choice(condition, if_true, @with_entries(table, no, edit found))
    }
    else => united = @perhaps_changed(table, [other])
  }

  found[other] = united
  united
}
