// A `get` may read a table, or fetch something. It's taken to fetch, and so to have a new answer,
// when one run of a function assigns its result again.
part of flow

// How many choices between objects or arguments are looked into, to tell which `get` this is.
const max_get_choices = 3

// What a `get`'s answer depends on, besides its operands: which try it is, and what other functions
// store under its key.
fn Walker.get_inputs(edit self, invocation: Invocation) -> List<TermId> {
  source = invocation.receiver_reference() else invocation.callee
  attempt =
    @attempt_with([source] + invocation.inputs(), invocation.is_assigned, [], max_get_choices)
  [attempt, @terms.add(:held(@entry_got(invocation) else return [attempt]))]
}

// The entry that a `get` reads, if its key is text.
fn Walker.entry_got(self, invocation: Invocation) -> Holder? {
  if invocation.last_name() != "get" { return none }
  :text(name) = try @terms.plain_constant((try invocation.arguments.first()).term) else return none
  :entry(name)
}

// Returns a term that's the same until the `get` is tried again. It has these operands if the
// conditions hold.
fn Walker.attempt_with(
  edit self,
  operands: [TermId],
  is_assigned: Bool,
  conditions: [TermId],
  choices_left: Int,
) -> TermId {
  for at, operand in operands {
    :choice(condition, yes, no) = copy @terms.get(operand) else continue
    if choices_left <= 0 { break }
    sides = [(condition, yes), (@terms.add(:negation(condition)), no)].map(((test, side)) => {
      var chosen = copy operands
      chosen[at] = side
      @attempt_with(chosen, is_assigned, conditions + [test], choices_left - 1)
    })

    return @terms.choice(condition, sides[0], sides[1])
  }

  get = @terms.add(:derived(:get, copy operands))
  if is_assigned {
    place = Place.is_assigned(@frame.function, get)
    (is_this_get, was_assigned) = (@terms.conjunction(conditions), @load(place))
    is_retry = @terms.conjunction([is_this_get, was_assigned])
    @state.set(:attempt(get), @terms.choice(is_retry, @terms.fresh(), @load(:attempt(get))))
    @state.set(place, @terms.choice(is_this_get, @terms.add(:truth(true)), was_assigned))
  }

  @load(:attempt(get))
}
