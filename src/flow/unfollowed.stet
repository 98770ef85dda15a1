// What a call may change, if its code isn't followed. Where that can't be told, it's taken to make
// the change, since listing a sentence too many does less harm than losing one.
part of flow

// What the function that's being walked, or one that it calls, has used so far. A call needn't
// change anything else, since that has no earlier test to be confused with.
type Used {
  attributes: Map<TermId, Set<Text>> = Map(),  // for each object
  containers: Map<TermId, Bool> = Map(),       // and whether an item was stored in it
  asked_about: Set<TermId> = Set(),            // by a call such as `is_late(order)`
  globals: Set<VariableId> = Set(),            // of those that any call might assign
  exposed: Set<TermId> = Set(),                // lists that were stored in a table from elsewhere
}

// Returns `result`, which stands for whatever the call gives back.
fn Walker.unfollowed_call(
  edit self,
  id: ExpressionId,
  invocation: Invocation,
  is_result_unused: Bool,
  result: TermId,
) -> TermId {
  path = @callers.map(caller => caller.call) + [id]
  if invocation.habits.effect is not :changes_nothing and invocation.habits.giving is none {
    @journal.additions.given_lists[result] =
      invocation.references.filter(list => @terms.is_collection(@outline(list)))
  }

  @note_keeper(invocation, is_result_unused)
  if not @idle_calls.has(path) { @run_unknown_code(invocation, is_result_unused) }
  @results[result] = Set.of([path])
  result
}

// `later` stands for a value that may have changed, and so may still be what `earlier` was.
fn Walker.pass_on_results(edit self, earlier: TermId, later: TermId) {
  for id in @terms.with_branches(earlier) {
    calls = copy @results.get(id) else continue
    @results.get_or_insert(later, Set()).add_all(calls)
  }
}

// A new value that equals no other, for one that may have changed.
fn Walker.changed_value(edit self, value: TermId, inputs: [TermId] = []) -> TermId {
  changed = @unknown_from([value] + inputs)
  if not @terms.wording_in(inputs).has_error { _ = @terms.as_view(changed, :same, value) }
  @pass_on_results(value, changed)
  @with_items_of(changed, [value])
}

// Its text is still listed, and so is a blank, which is marked if any words may be in it.
fn Walker.perhaps_changed(edit self, value: TermId, inputs: [TermId]) -> TermId {
  @keeping_text(value, @with_items_of(@changed_value(value, inputs), inputs))
}

fn Walker.keeping_text(edit self, value: TermId, changed: TermId) -> TermId {
  if @terms.has_text(value) { @terms.choice(@terms.fresh(), value, changed) } else { changed }
}

// A call may change what's in the objects that it's given. A method that's called only for its
// effect is taken to change the object itself.
fn Walker.run_unknown_code(edit self, invocation: Invocation, is_result_unused: Bool) {
  items = invocation.inputs().flat_map(input => @written_items(input))
  @unsettle_flags_and_stores(invocation)
  if invocation.receiver is some(receiver)
      and invocation.receiver_reference() is some(object)
      and not @terms.is_text(receiver.term)
      and (is_result_unused or invocation.habits.effect is :changes_receiver) {
    @forget(object, @kept_inputs(invocation), is_changed: true)
    @note_adder(object, invocation)
  }

  if not @is_asking and invocation.habits.effect is not :changes_nothing {
    for at, object in invocation.references + items {
      // An argument such as `user.id` may as well be a number, until it's used as an object.
      is_receiver = at == 0 and invocation.receiver is not none
      if is_receiver
          or @journal.used.attributes.has(object)
          or @journal.used.containers.has(object) {
        @unsettle_wholes(object)
      }

      @hand_over(object)
    }

    @unsettle_globals()
    @unsettle_grown_lists()
    @unsettle_answers(@everything())
  }

  // It may make its changes, and then raise.
  @may_raise()
}

fn Walker.unsettle_globals(edit self) {
  for variable in copy @journal.used.globals { @unsettle(:variable(variable)) }
}

fn Walker.unsettle(edit self, place: Place) {
  @state.set(place, @allocate(@perhaps_replaced(@held(place), @left_in(place))))
}

// References to the items of a list or a dict that's written out, as in `send_all([order])`.
fn Walker.written_items(self, value: TermId) -> List<TermId> {
  match @terms.get(value) {
    :list(parts, _) => parts.map(part => part.reference())
    :mapping(entries) => entries.map(((_, part)) => part.reference())
    else => []
  }
}

// What `super()` stands for, which is the method's own object.
fn Walker.own_object(edit self) -> TermId? {
  parameter = try @module.functions[@frame.function].parameters.first()
  @load(:variable(parameter.variable))
}

// Any code may fill an empty list that it's given, or set a flag that it can reach.
fn Walker.unsettle_flags_and_stores(edit self, invocation: Invocation) {
  for reference in invocation.references + @journal.used.exposed.keys() { @forget_store(reference) }
  exposed = @state.values.filter((place, _) => match place {
    :attribute(_, _) => true
    :variable(id) => @module.variables[id].is_shared
    else => false
  })

  for place, reference in exposed {
    if @is_flag(reference) { @state.set(place, @unknown_from(@left_in(place))) }
    @forget_store(reference, @left_in(place))
  }
}

// The object is still the same one, but what's in it may have changed.
fn Walker.hand_over(edit self, object: TermId) {
  if @terms.is_text(object) or @terms.plain_constant(object) is not none { return }
  for alias in [object] + @aliases(object) {
    @unsettle_attributes(alias)
    @unsettle_items(alias)
    @unsettle_answers(alias)
  }
}

fn Walker.unsettle_answers(edit self, object: TermId) {
  if @journal.used.asked_about.has(object) { @state.set(:version(object), @terms.fresh()) }
}

// A list or a table of text is believed, unless the code itself stores items in it.
fn Walker.unsettle_items(edit self, object: TermId) {
  is_stored_in = @journal.used.containers.get(object) else {
    // If it was made by reading a value, it may now differ from the next one that is.
    return @journal.questions.readings.retain((_, first) => first != object)
  }

  contents = @current(object)
  if (is_stored_in or not @terms.has_text(contents)) and not @is_nameless(object) {
    @set_contents(object, @perhaps_replaced(contents))
  }
}

// Until its items or its length are used, a value may as well be a flag, which no call can change.
fn Walker.note_container(edit self, object: TermId, is_stored_in: Bool = false) {
  @journal.used.containers[object] = is_stored_in or @journal.used.containers.get(object) == true
}

fn Walker.note_variable(edit self, variable: VariableId) {
  if @module.variables[variable].is_reassigned { @journal.used.globals.add(variable) }
}

fn Walker.note_attribute(edit self, object: TermId, name: Str) {
  @journal.used.attributes.get_or_insert(object, Set()).add(name)
}

fn Walker.unsettle_attributes(edit self, object: TermId) {
  var visited = Map<TermId, Bool>()
  _ = @unsettle_below(object, edit visited) catch TooDeep(_) { false }
}

// Gives new values to the object's attributes, and to theirs. Returns whether any has text.
fn Walker.unsettle_below(edit self, object: TermId, edit visited: Map<TermId, Bool>) -> Bool {
  max_depth 200

  if visited.get(object) is some(has_text) { return has_text }
  visited[object] = false
  var has_text = false
  for name in @journal.used.attributes.get(object)?.keys() else [] {
    place = Place.attribute(object, name)
    reference = @load(place)
    if @unsettle_below(reference, edit visited) {
      // Its text is kept under this reference, and would be lost with it.
      @state.set(place, reference)
      has_text = true
    } else if @terms.get(reference) is not :function(_) {
      @unsettle(place)
      has_text = has_text or @terms.has_text(@held(place))
    }

    // A variable may hold what was in the attribute.
    @unsettle_items(reference)
    @unsettle_answers(reference)
  }

  visited[object] = has_text
  has_text
}

// Text may just as well have been left alone, so it's still listed.
fn Walker.perhaps_replaced(edit self, value: TermId, inputs: [TermId] = []) -> TermId {
  if not @terms.has_text(value) { return @changed_value(value, inputs) }
  @terms.choice(@terms.fresh(), value, @with_items_of(@unknown_from(inputs), [value]))
}

fn Walker.is_flag(self, value: TermId) -> Bool {
  contents = @terms.contents(value)
  @terms.get(value) is :nothing | :truth(_) | :number(_)
    or (contents.has_named_choice and not contents.has_text)
}

fn Walker.forget_store(edit self, reference: TermId, inputs: [TermId] = []) {
  if not @terms.is_collection(@outline(reference)) { return }
  value = @known_contents(reference)
  inner = if @terms.holds_lists(value) { @inner_objects([value]) } else { [] }
  stores = ([reference] + inner).filter(object => @is_store(@known_contents(object)))
  for store in stores {
    if not @is_nameless(store) { @forget(store, inputs) }
  }
}

// A list or a dict that's written out on the spot has a term that stands for every equal one.
fn Walker.is_nameless(self, reference: TermId) -> Bool {
  @terms.get(reference) is :list(_, _) | :mapping(_) or @copies.has(reference)
}

// A list or a dict with no text in it is most likely there to be filled.
fn Walker.is_store(self, value: TermId) -> Bool {
  @terms.is_collection(value) and not @terms.has_text(value)
}
