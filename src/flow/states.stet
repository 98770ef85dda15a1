// What's known at one point in the code, and how that forks and joins.
part of flow

// Somewhere that holds a value. `result` is what the current function returns.
type Place = variable(VariableId) | result

// Every condition in `guard` holds here. A state isn't live after a return or a raise.
type State { is_live: Bool = true, guard: List<TermId> = [], values: Map<Place, TermId> = Map() }

fn State.set(edit self, place: Place, value: TermId) { @values[place] = value }

// Returns the state to carry on from somewhere else.
fn State.leave(edit self) -> State {
  left = copy self
  @is_live = false
  left
}

fn Walker.load(edit self, place: Place) -> TermId {
  @state.values.get(place) else @initial_value(place)
}

// What a place holds before the code that's being walked stores anything there.
fn Walker.initial_value(edit self, place: Place) -> TermId {
  match place {
    :variable(id) => @settled.get(id) else @terms.add(:derived("variable {id}", []))
    :result => @terms.add(:nothing)
  }
}

// Goes on with the condition true, and returns the state in which it's false.
fn Walker.split(edit self, condition: TermId) -> State {
  var rest = copy @state
  rest.guard.push(@terms.add(:negation(condition)))
  @state.guard.push(condition)
  rest
}

// The latest come first, since they parted from the current state last.
fn Walker.merge_all(edit self, take others: List<State>) {
  while others.pop() is some(other) { @merge(other) }
}

// Makes the current state stand for both itself and `other`.
fn Walker.merge(edit self, take other: State) {
  if not other.is_live { return }
  if not @state.is_live {
    @state = other
    return
  }

  is_other = @merge_guard(other.guard)
  for place in @state.values.keys() {
    if not other.values.has(place) { other.values[place] = @initial_value(place) }
  }

  for place, theirs in other.values {
    ours = @load(place)
    @state.values[place] = @terms.choice(is_other, theirs, ours)
  }
}

// Returns a condition that's true when the path is the other one.
fn Walker.merge_guard(edit self, other: [TermId]) -> TermId {
  var shared = 0
  while other.get(shared) is some(next) and @state.guard.get(shared) == next { shared += 1 }
  theirs = other[shared..]
  ours = @state.guard.split_off(shared)

  if theirs is [their_first, ..]
      and ours is [our_first, ..]
      and @terms.are_opposite(their_first, our_first) {
    @require_either(their_first, theirs[1..], ours[1..])
    return their_first
  }

  is_other = @terms.fresh()
  @require_either(is_other, theirs, ours)
  is_other
}

fn Walker.require_either(edit self, selector: TermId, if_true: [TermId], if_false: [TermId]) {
  if if_true.is_empty() and if_false.is_empty() { return }
  @state.guard.push(
    @terms.choice(selector, @terms.conjunction(if_true), @terms.conjunction(if_false))
  )
}
