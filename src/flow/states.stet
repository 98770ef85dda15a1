// What's known at one point in the code, and how that forks and joins.
part of flow

// Somewhere that holds a value. Each TermId is a reference to an object, or else stands for a
// `get`.
type Place =
  | variable(VariableId)
  | attribute(TermId, Text)
  | contents(TermId)
  | version(TermId)                  // changes whenever one of the object's attributes does
  | attempt(TermId)                  // changes whenever this `get` is tried again
  | is_assigned(FunctionId, TermId)  // whether this run of the function has assigned that `get`
  | result                           // what the current function returns

fn Place.object(self) -> TermId? {
  match self {
    :attribute(object, _)
      | :contents(object)
      | :version(object)
      | :attempt(object)
      | :is_assigned(_, object) => object
    :variable(_) | :result => none
  }
}

// Every condition in `guard` holds here. A state isn't live after a return or a raise.
type State {
  is_live: Bool = true,
  guard: List<TermId> = [],
  values: Map<Place, TermId> = Map(),
  written: Set<Place>? = none,  // kept only while a loop is rehearsed
}

fn State.set(edit self, place: Place, value: TermId) {
  @values[place] = value
  if edit @written is some(written) { written.add(place) }
}

fn State.drop(edit self, is_gone: fn(Place) -> Bool) {
  @values.retain((place, _) => not is_gone(place))
  if edit @written is some(written) { written.retain(place => not is_gone(place)) }
}

// Returns the state to carry on from somewhere else.
fn State.leave(edit self) -> State {
  left = copy self
  @is_live = false
  left
}

fn Walker.load(edit self, place: Place) -> TermId {
  if @state.values.get(place) is some(value) { return value }
  @initial_value(place, if place is :attribute(object, _) { @current(object) } else { none })
}

fn Walker.held(edit self, place: Place) -> TermId {
  stored = @load(place)
  if place is :contents(_) { @refreshed(stored) } else { @current(stored) }
}

fn Walker.held_in(edit self, state: State, place: Place) -> TermId {
  stored = @stored_in(state, place)
  if place is :contents(_) { stored } else { @contents_in(state, stored) }
}

// Reading a local variable before it's set is an error in Python.
fn Walker.is_unbound(self, state: State, place: Place) -> Bool {
  :variable(id) = place else return false
  variable = @module.variables[id]
  variable.owner == @frame.function and not variable.is_shared and not state.values.has(place)
}

// What a place holds before the code that's being walked stores anything there. An attribute comes
// from what its object holds now.
fn Walker.initial_value(edit self, place: Place, owner_contents: TermId?) -> TermId {
  match place {
    :variable(id) => @outer_value(id)
    :attribute(object, name) => @terms.add(:attribute(owner_contents else object, name))
    :contents(object) => @settled.get(place) else object
    :version(object) => object
    :is_assigned(_, _) => @terms.add(:truth(false))
    :attempt(_) | :result => @terms.add(:nothing)
  }
}

// Goes on with the condition true, and returns the state in which it's false.
fn Walker.split(edit self, condition: TermId) -> State {
  var rest = copy @state
  rest.guard.push(@terms.add(:negation(condition)))
  @state.guard.push(condition)
  rest
}

// The latest come first, since they parted from the current state last.
fn Walker.merge_all(edit self, take others: List<State>) {
  if others.is_empty() { return }
  first_new = @terms.fresh()
  while others.pop() is some(other) {
    @merge(other)
    @drop_unheld(first_new)
  }
}

// Each merge replaces the objects that the last one made, which would slow down all the rest.
fn Walker.drop_unheld(edit self, first_new: TermId) {
  held = Set.of(@state.values.values().filter(value => value > first_new))
  terms = @terms
  @state.drop(place => {
    place.object() is some(object)
      and terms.is_made_since(object, first_new)
      and not held.has(object)
  })
}

// Makes the current state stand for both itself and `other`.
fn Walker.merge(edit self, take other: State) {
  if not other.is_live { return }
  if not @state.is_live {
    @state = other
    return
  }

  is_other = @merge_guard(other.guard)
  if edit @state.written is some(ours) and other.written is some(theirs) { ours.add_all(theirs) }

  var differing = @state.values.filter_map((place, value) => if other.values.get(place) == value {
    none
  } else {
    place
  })

  differing.append(other.values.filter_map((place, _) => if @state.values.has(place) {
    none
  } else {
    place
  }))

  // All are read before any is written, since one place may be read through another.
  ours = @state
  merged = differing.map(place => @merged_value(place, is_other, other, ours))
  for at, place in differing { @state.values[place] = merged[at] }
}

fn Walker.merged_value(
  edit self,
  place: Place,
  is_first: TermId,
  first: State,
  second: State,
) -> TermId {
  (one, two) = (@stored_in(first, place), @stored_in(second, place))
  if one == two or place is :contents(_) | :version(_) | :attempt(_) | :is_assigned(_, _) {
    return @terms.choice(is_first, one, two)
  }

  // Where there's no text to lose, a variable that one side never set is simply the other's.
  if @is_unbound(first, place) and not @terms.has_text(@contents_in(second, two)) { return two }
  if @is_unbound(second, place) and not @terms.has_text(@contents_in(first, one)) { return one }
  @merged_object(is_first, first, one, second, two, max_merge_depth)
}

// How far into `a.b.c` to carry an object's changes, when a variable may be one of two objects.
const max_merge_depth = 3

// Returns a reference to one object or the other, with the attributes that each has by now.
fn Walker.merged_object(
  edit self,
  is_first: TermId,
  first: State,
  one: TermId,
  second: State,
  two: TermId,
  depth: Int,
) -> TermId {
  either = @terms.choice(is_first, @contents_in(first, one), @contents_in(second, two))
  merged = @merged_reference(either, is_first, one, two)
  if one == two or depth == 0 { return merged }
  names = @changed_attributes(first, one, depth) + @changed_attributes(second, two, depth)
  for name in Set.of(names) {
    in_first = @stored_in(first, :attribute(one, name))
    in_second = @stored_in(second, :attribute(two, name))
    value = @merged_object(is_first, first, in_first, second, in_second, depth - 1)
    @note_attribute(merged, name)
    @state.set(:attribute(merged, name), value)
  }

  merged
}

// Those that have a new value, or whose own attributes do.
fn Walker.changed_attributes(edit self, state: State, object: TermId, depth: Int) -> List<Text> {
  if depth == 0 { return [] }
  names = @journal.used.attributes.get(object)?.keys() else return []
  names.filter(name => {
    place = Place.attribute(object, name)
    state.values.has(place)
      or not @changed_attributes(state, @stored_in(state, place), depth - 1).is_empty()
  })
}

fn Walker.stored_in(edit self, state: State, place: Place) -> TermId {
  if @is_unbound(state, place) { return @terms.add(:unbound) }
  if state.values.get(place) is some(value) { return value }
  @initial_value(
    place,
    if place is :attribute(object, _) { @contents_in(state, object) } else { none },
  )
}

// Returns a condition that's true when the path is the other one.
fn Walker.merge_guard(edit self, other: [TermId]) -> TermId {
  var shared = 0
  while other.get(shared) is some(next) and @state.guard.get(shared) == next { shared += 1 }
  theirs = other[shared..]
  ours = @state.guard.split_off(shared)

  if theirs is [their_first, ..]
      and ours is [our_first, ..]
      and @terms.are_opposite(their_first, our_first) {
    @require_either(their_first, theirs[1..], ours[1..])
    return their_first
  }

  is_other = @terms.fresh()
  @require_either(is_other, theirs, ours)
  is_other
}

fn Walker.require_either(edit self, selector: TermId, if_true: [TermId], if_false: [TermId]) {
  if if_true.is_empty() and if_false.is_empty() { return }
  @state.guard.push(
    @terms.choice(selector, @terms.conjunction(if_true), @terms.conjunction(if_false))
  )
}
