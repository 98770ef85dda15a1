// Calls: of display functions, of functions that are known to pass text on, and of the rest.
part of flow

fn Walker.call(edit self, id: ExpressionId, call: Call, is_result_unused: Bool = false) -> TermId {
  var invocation = @invocation(call)
  @may_raise()
  is_display = @note_displays(id, call, invocation)
  is_own = @terms.get(invocation.callee) is :function(_)
  if invocation.habits.effect is :ends_program and not is_own { @state.is_live = false }

  if is_display { return @terms.fresh() }

  if invocation.last_name() == "str"
      and invocation.receiver is none
      and invocation.arguments is [value] {
    return @terms.add(:concatenation([value]))
  }

  if @translated_text(invocation) is some(text) {
    invocation.callee = @own_translator(call, invocation) else return text
  }

  @mark_inputs_of_override(call, edit invocation)
  @call_value(id, call, invocation, is_result_unused)
}

// Any call but one that's known by its name alone to show text or pass it on.
fn Walker.call_value(
  edit self,
  id: ExpressionId,
  call: Call,
  invocation: Invocation,
  is_result_unused: Bool,
) -> TermId {
  match copy @terms.get(invocation.callee) {
    :function(_) => return @own_call(id, call, invocation, is_result_unused)
    :choice(_, _, _) if call.is_unsettled => {
      (is_first, first, rest) = @terms.split_first_branch(invocation.callee)
      imports = invocation.imports else invocation.callee
      return @either_way(is_first, (edit walker, is_true) => {
        callee = if is_true { first } else { rest }
        walker.call_value(
          id,
          call,
          Invocation { ..copy invocation, callee, imports },
          is_result_unused,
        )
      })
    }
    else => {}
  }

  @note_handover(id, call, invocation)
  if @collection_call(invocation) is some(result) { return result }
  if @format_call(invocation) is some(text) { return text }
  if @method_call(invocation) is some(text) { return text }
  if invocation.name == "locals" { return @locals() }
  if invocation.name == "super" and @own_object() is some(object) { return object }

  if @named_attribute(invocation) is some(holder) {
    if invocation.name == "getattr" {
      return @read_by_name(holder, @stable_answer(invocation, [@terms.add(:held(holder))]))
    }

    if invocation.references.get(2) is some(value) { @note_stored(holder, value) }
  }

  // A thread's `join()` and a queue's `get()` aren't the methods of a text and a table.
  is_wait = is_result_unused and invocation.last_name() is "join" | "get"
  if invocation.habits.only_asks() and not is_wait {
    return @with_origins(invocation, @stable_answer(invocation))
  }

  if @grow_list(invocation) { return @terms.add(:nothing) }
  if not is_result_unused and @reading_call(call, invocation) is some(result) { return result }

  sources = if invocation.name == "input" { [] } else { invocation.sources() }
  @unfollowed_call(
    id,
    invocation,
    is_result_unused,
    @with_origins(invocation, @unknown_from(sources)),
  )
}

fn Walker.own_call(
  edit self,
  id: ExpressionId,
  call: Call,
  invocation: Invocation,
  is_result_unused: Bool,
) -> TermId {
  is_asker = invocation.habits.only_asks()
  was_asking = replace(edit @is_asking, @is_asking or is_asker)
  first_new = @terms.fresh()
  followed = @follow_call(id, call, invocation)
  @is_asking = was_asking

  result = followed else {
    if is_asker { return @stable_answer(invocation) }
    unknown = @terms.fresh_with_hidden_text(invocation.inputs())
    if @terms.hidden(invocation.callee).keeps_phrase { @terms.note_kept(unknown) }
    if @terms.has_error(invocation.callee) { _ = @terms.with_error(unknown) }
    return @unfollowed_call(id, invocation, is_result_unused, unknown)
  }

  value = @current(result)
  if not is_asker or @terms.has_text(value) { return result }

  // A constant answer is usually a default, which a class in another file overrides.
  known = @terms.parts_known_before(value, first_new)
  answer = @stable_answer(invocation, known)
  if known != [value] or @terms.plain_constant(value) is not none { return answer }

  // If it seems the same after a change to what it's given, a property may have hidden the change.
  first_answer = @journal.questions.first_answers.get_or_insert((invocation.callee, value), answer)
  if first_answer == answer { result } else { answer }
}

// Returns whether this is a call of a display function.
fn Walker.note_displays(edit self, id: ExpressionId, call: Call, invocation: Invocation) -> Bool {
  displays = @displays
  matching = displays.filter(
    display => display.matches(invocation.name)
      or display.matches(invocation.spelling)
      or call.names.any(name => display.matches(name))
  )
  for display in matching {
    for argument in display.arguments {
      text = @shown_text(invocation, argument) else continue
      showing = Showing {
        function: @frame.function,
        line: call.line,
        call: id,
        display: display.name,
        argument,
      }

      site = Site { showing, caller: @callers.first(), depth: @callers.size }
      if site.depth > 0 {
        inner = Site { showing, caller: @callers.get(1), depth: site.depth - 1 }
        @inner_sites.get_or_insert(site, Set()).add(inner)
      }

      // A callback's site has no such chain back to the display call's own.
      if site.line().file != call.line.file {
        @inner_sites.get_or_insert(site, Set()).add(Site { showing, caller: none, depth: 0 })
      }

      edit occurrences = @sites.get_or_insert(site, [])
      if @state.is_live and not @is_rehearsing {
        occurrences.push_unique(Occurrence { guard: @state.guard, text })
      }
    }
  }

  not matching.is_empty()
}

// An argument that might be in *args or **options is given as that, so that it's reported.
fn Walker.shown_text(edit self, invocation: Invocation, argument: Argument) -> Part? {
  (arguments, keywords) = (invocation.arguments, invocation.keywords)
  match argument {
    :usual => keywords.get("message")
      else keywords.get("msg")
      else keywords.get("text")
      else arguments.first()
      else (keywords.values() + invocation.options).first()
    :position(position) => arguments.get(min(position - 1, invocation.spread else position))
    :keyword(keyword) => keywords.get(keyword) else invocation.options.last()
    :joined => {
      separator = if keywords.get("sep") is some(given) and @terms.get(given.term) is not :nothing {
        copy given
      } else {
        @supplied(" ")
      }

      var parts: List<Part> = [try arguments.first()]
      for part in arguments[1..] { parts.extend([separator, part]) }
      Part { name: "text", term: @terms.add(:concatenation(parts)) }
    }
  }
}

// `known` has any other values that the answer depends on.
fn Walker.stable_answer(edit self, invocation: Invocation, known: [TermId] = []) -> TermId {
  effect = invocation.habits.effect
  objects = if effect is :asks_of_value { [] } else { invocation.references }
  versions = @versions(objects, looks_inside: effect is :asks_of_parts)
  others = if invocation.last_name() == "get" { @get_inputs(invocation) } else { List<TermId>() }
  derivation: Derivation = if @asks_past_wording(invocation, known) {
    :about_error
  } else {
    :answer(invocation.keyword_names())
  }

  answer = @terms.add(:derived(derivation, invocation.sources() + versions + known + others))
  for object in objects { @note_part(answer, object) }
  @read_by_name(@entry_got(invocation) else return answer, answer)
}
