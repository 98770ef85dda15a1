// Calls of the client's functions, whose bodies are walked in place with the caller's arguments.
part of flow

// Past these, a call is treated as unknown code, and a blank that it fills is marked.
const max_call_depth = 8
const max_statements_per_call = 500

// Python works out a parameter's default where the function is defined.
fn Walker.define(edit self, function: FunctionId) -> TermId {
  module = @module
  @frame.has_inner_function = true
  @note_subject(:function(function))
  for parameter in module.functions[function].parameters {
    value = @value(parameter.default else continue)
    edit values = @defaults.get_or_insert(parameter.variable, [])
    values.retain(earlier => earlier != value)
    values.push(value)
  }

  @terms.add(:function(function))
}

// What a property returns is in effect stored under its name.
fn Walker.note_result(edit self, function: FunctionId) {
  module = @module
  @note_given(function, @held(:result))
  if module.functions[function].method_name is some(name)
      and module.files[@starting_file].properties.has(name) {
    @journal.holders.stored.add((:attribute(name), @load(:result)))
  }
}

fn Walker.note_given(edit self, function: FunctionId, value: TermId) {
  contents = @terms.contents(value)
  if @is_elsewhere() { return }
  module = @module
  method_name = module.functions[function].method_name
  if contents.has_words or contents.hidden.has_phrase {
    _ = @terms.worded.functions.add(function, from_phrase)
    if method_name is some(name) { @terms.worded.methods.add(name) }
  }

  if contents.hidden.has_error and not @is_trying {
    _ = @terms.worded.functions.add(function, only_error)
    if method_name is some(name) { _ = @terms.worded.holders.add(:attribute(name), only_error) }
  }
}

// Returns a reference to the result, or none if the call isn't followed.
fn Walker.follow_call(edit self, id: ExpressionId, call: Call, invocation: Invocation) -> TermId? {
  :function(function) = copy @terms.get(invocation.callee) else return none
  if @callers.is_empty() { @statements_left = max_statements_per_call }
  is_running = @frame.function == function or @callers.any(outer => outer.function == function)
  if is_running or @callers.size == max_call_depth or @statements_left <= 0 {
    @note_handover(id, call, invocation)
    return none
  }

  module = @module
  @note_subject(:function(function))
  member = module.members.get(call.callee)
  takes_receiver = member?.takes_receiver else false
  bindings = @bindings(module.functions[function], invocation, takes_receiver) else {
    @note_handover(id, call, invocation)
    return none
  }

  (before, first_new) = (@state, @terms.fresh())
  for variable, reference in bindings { @state.set(:variable(variable), @allocate(reference)) }

  caller = Caller { function: @frame.function, line: call.line, call: id }
  if @callers.is_empty() {
    @outer_phrases =
      invocation.inputs().filter(input => @terms.wording(input).has_phrase_or_error())
    if @outer_phrases.any(phrase => @terms.hidden(phrase).has_phrase_or_error()) {
      @given_hidden_text.add(caller)
    }
  }

  @callers.push(caller)
  outer_raised = replace(edit @raised, @raised.map(_ => List<State>()))
  @run_function(function)
  raised = replace(edit @raised, outer_raised) else []
  _ = @callers.pop()

  // The caller's handlers only need the points at which something that they can see has changed.
  returned = @state
  for state in take raised {
    @state = State { ..state, guard: copy before.guard }
    @drop_locals(function, first_new, result: none)
    @may_raise()
  }

  // A method that only raises is there to be overridden, though what it shows has been listed.
  if member is not none and before.is_live and not returned.is_live {
    @state = before
    if @search?.shown.has(function) != true { @note_handover(id, call, invocation) }
    return none
  }

  @state = returned
  result = @load(:result)
  @drop_locals(function, first_new, result)
  result
}

// What only the callee could reach would slow down every later fork and merge.
fn Walker.drop_locals(edit self, function: FunctionId, first_new: TermId, result: TermId?) {
  module = @module
  @state.drop(place => match place {
    :variable(id) => module.variables[id].owner == function
    :is_assigned(owner, _) => owner == function
    else => place is :result
  })

  var reachable = Set.of(@state.values.values())
  if result is some(reference) { reachable.add(reference) }
  var gone = Set.of(@state.values.keys().filter_map(place => place.object())).filter(object => {
    @terms.is_made_since(object, first_new) and not reachable.has(object)
  })

  // An object is also kept by a list or a table that is.
  if gone.any(object => @inner.has(object)) {
    var pending = @state.values.filter_map((place, value) => {
      if value < first_new or (place.object() is some(object) and gone.has(object)) {
        none
      } else {
        value
      }
    })

    if result is some(reference) { pending.push(reference) }
    while not pending.is_empty() {
      kept = @inner_objects(pending).filter(object => gone.has(object))
      gone = gone.difference(Set.of(kept))
      pending = kept.map(object => @outline(object))
    }
  }

  @state.drop(place => place.object() is some(object) and gone.has(object))
}

// Matches arguments to parameters as Python does. It returns none if that can't be done.
fn Walker.bindings(
  edit self,
  function: Function,
  invocation: Invocation,
  takes_receiver: Bool,
) -> Map<VariableId, TermId>? {
  if invocation.spread is not none or not invocation.options.is_empty() { return none }
  var positional = invocation.positional_references(takes_receiver)
  var keywords = invocation.keywords, bindings = Map<VariableId, TermId>()
  for parameter in function.parameters {
    name = @module.variables[parameter.variable].name
    if parameter.is_positional and positional.first() is some(reference) {
      bindings[parameter.variable] = reference
      positional = positional[1..]
    } else if invocation.keyword_reference(name) is some(reference) {
      bindings[parameter.variable] = reference
      keywords.swap_remove(name)
    } else {
      bindings[parameter.variable] = try (try @defaults.get(parameter.variable)).last()
    }
  }

  if function.rest is some(rest) {
    parts = invocation.arguments.last_items(positional.size)
    bindings[rest] = @terms.list(
      List.filled_by(parts.size, at => @as_item(parts[at].name, positional[at])),
      :tuple,
    )
  }

  if function.options is some(options) { bindings[options] = @keyword_table(invocation, keywords) }

  bindings
}

// A parameter may be anything, and so it may be its default, which matters if that has words.
fn Walker.bind_unknown_arguments(edit self, function: Function) {
  for parameter in function.parameters {
    var value = @terms.fresh()
    for default in copy @defaults.get(parameter.variable) else [] {
      if @terms.contents(default).has_words {
        value = @terms.choice(@terms.fresh(), value, default)
      }
    }

    @state.set(:variable(parameter.variable), value)
  }

  for leftovers in [function.rest, function.options] {
    if leftovers is some(variable) { @state.set(:variable(variable), @terms.fresh()) }
  }
}

// Returns a reference to what a class gives to an attribute such as `self.TITLE`.
fn Walker.member(edit self, attribute: ExpressionId) -> TermId? {
  @load(:variable((try @module.members.get(attribute)).variable))
}
