// What's known at one point in the code, and how that forks and joins.
part of flow

// Somewhere that holds a value. Each TermId is a reference to an object.
type Place =
  | variable(VariableId)
  | attribute(TermId, Text)
  | contents(TermId)
  | version(TermId)  // changes whenever one of the object's attributes does
  | result           // what the current function returns

// Every condition in `guard` holds here. A state isn't live after a return or a raise.
type State { is_live: Bool = true, guard: List<TermId> = [], values: Map<Place, TermId> = Map() }

fn State.set(edit self, place: Place, value: TermId) { @values[place] = value }

// Returns the state to carry on from somewhere else.
fn State.leave(edit self) -> State {
  left = copy self
  @is_live = false
  left
}

// For an attribute, this is what its object holds now.
fn State.owner_contents(self, place: Place) -> TermId? {
  if place is :attribute(object, _) { @current(object) } else { none }
}

fn Walker.load(edit self, place: Place) -> TermId {
  @state.values.get(place) else @initial_value(place, @state.owner_contents(place))
}

// What a place holds before the code that's being walked stores anything there.
fn Walker.initial_value(edit self, place: Place, owner_contents: TermId?) -> TermId {
  match place {
    :variable(id) => @settled.get(id) else @terms.add(:derived("variable {id}", []))
    :attribute(object, name) => @terms.add(:derived(".{name}", [owner_contents else object]))
    :contents(object) | :version(object) => object
    :result => @terms.add(:nothing)
  }
}

// Goes on with the condition true, and returns the state in which it's false.
fn Walker.split(edit self, condition: TermId) -> State {
  var rest = copy @state
  rest.guard.push(@terms.add(:negation(condition)))
  @state.guard.push(condition)
  rest
}

// The latest come first, since they parted from the current state last.
fn Walker.merge_all(edit self, take others: List<State>) {
  while others.pop() is some(other) { @merge(other) }
}

// Makes the current state stand for both itself and `other`.
fn Walker.merge(edit self, take other: State) {
  if not other.is_live { return }
  if not @state.is_live {
    @state = other
    return
  }

  is_other = @merge_guard(other.guard)
  for place in @state.values.keys() {
    if not other.values.has(place) {
      other.values[place] = @initial_value(place, other.owner_contents(place))
    }
  }

  // All are read before any is written, since one place may be read through another.
  var merged = List<(Place, TermId)>()
  for place, theirs in other.values {
    ours = @load(place)
    if ours == theirs and @state.values.has(place) { continue }
    merged.push(
      (
        place,
        if ours == theirs or place is :contents(_) | :version(_) {
          @terms.choice(is_other, theirs, ours)
        } else {
          @allocate(@terms.choice(is_other, other.current(theirs), @state.current(ours)))
        },
      )
    )
  }

  for (place, value) in merged { @state.values[place] = value }
}

// Returns a condition that's true when the path is the other one.
fn Walker.merge_guard(edit self, other: [TermId]) -> TermId {
  var shared = 0
  while other.get(shared) is some(next) and @state.guard.get(shared) == next { shared += 1 }
  theirs = other[shared..]
  ours = @state.guard.split_off(shared)

  if theirs is [their_first, ..]
      and ours is [our_first, ..]
      and @terms.are_opposite(their_first, our_first) {
    @require_either(their_first, theirs[1..], ours[1..])
    return their_first
  }

  is_other = @terms.fresh()
  @require_either(is_other, theirs, ours)
  is_other
}

fn Walker.require_either(edit self, selector: TermId, if_true: [TermId], if_false: [TermId]) {
  if if_true.is_empty() and if_false.is_empty() { return }
  @state.guard.push(
    @terms.choice(selector, @terms.conjunction(if_true), @terms.conjunction(if_false))
  )
}
