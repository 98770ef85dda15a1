// Text that's handed to a helper by a call that isn't followed. The call is marked if a function
// that it may be calling would show that text.
//
// To find out, each such function is tried with the call's arguments. That's done in a walk of its
// own, so that it changes no sentence.
part of flow

// A call that passes text which isn't listed, and a display function that the text may reach.
pub data Handover { line: Line, call: ExpressionId, display: Text }

type HandoverSearch {
  helpers: Map<ExpressionId, List<Callee>>,  // for each call's callee
  // each parameter, with a display that may get it
  shown: Map<FunctionId, Set<(VariableId, Text)>>,
  outer_texts: Set<TermId> = Set(),  // those passed by the outermost call that's being followed
  found: Set<(Handover, ExpressionId)> = Set(),  // each with the call that isn't followed
}

pub fn find_handovers(
  module: Module,
  displays: [Display],
  known: Known,
  findings: Findings,
) -> List<Handover> {
  file = findings.file
  showing = showing_functions(findings.sites)
  var helpers = Map<ExpressionId, List<Callee>>()
  for callee, _ in findings.given_text {
    possible = known.callees.of(module, file, callee)
      .filter(one => { showing.has(one.function) or known.showing.has(one.function) })

    if not possible.is_empty() { helpers[callee] = possible }
  }

  if helpers.is_empty() { return [] }
  var walker = Walker.new(module, file, displays, known, findings.terms.worded)
  top_levels = known.with_dependents(file, Set.of([file]))
  walker.walk_top_levels(top_levels)
  shown = walker.shown_parameters(helpers)

  var callers = Set<FunctionId>()
  for callee, possible in helpers {
    if possible.any(one => shown.has(one.function)) { callers.add_all(findings.given_text[callee]) }
  }

  walker.search = HandoverSearch { helpers, shown }
  walker.walk(top_levels, with_outer_functions(module, callers.keys()))
  found = walker.search?.found else panic("the walk leaves it there")

  // As with a display call, a call's own mark stands for those of its callers in the same file.
  kept = found.filter(((handover, inner)) => {
    :call(call) = module.expressions[inner] else panic("only calls are found")
    handover.call == inner
      or not found.has((Handover { ..handover, line: call.line, call: inner }, inner))
  })

  Set.of(kept.map(((handover, _)) => handover)).keys()
}

// The functions that reach a display call, directly or through calls that are followed.
fn showing_functions(sites: Map<Site, List<Occurrence>>) -> Set<FunctionId> {
  Set.of(sites.map((site, _) => site.function()))
}

// Each helper is first tried with some text for every parameter, which spares most calls a try.
fn Walker.shown_parameters(
  edit self,
  helpers: Map<ExpressionId, List<Callee>>,
) -> Map<FunctionId, Set<(VariableId, Text)>> {
  module = @module
  var functions = Set<FunctionId>(), shown = Map<FunctionId, Set<(VariableId, Text)>>()
  for _, possible in helpers { functions.extend(possible.map(one => one.function)) }
  outers = functions.filter_map(function => module.functions[function].outer)
  for outer in with_outer_functions(module, outers) { @walk_function(outer) }

  for function in functions {
    _ = @begin(function)
    samples = Map.of(module.functions[function].all_parameters(), variable => {
      (variable, @supplied("text for parameter {variable}").term)
    })

    for (display, occurrence) in @try_helper(function, samples) {
      sources = @terms.sources_of([occurrence.text.term] + @used.added_words.keys())
      for variable, sample in samples {
        if sources.has(@terms.original(sample)) {
          shown.get_or_insert(function, Set()).add((variable, display))
        }
      }
    }
  }

  shown
}

// For a call that isn't followed.
fn Walker.note_handover(edit self, id: ExpressionId, call: Call, invocation: Invocation) {
  if not @state.is_live or @is_rehearsing or @is_elsewhere() { return }
  if not invocation.inputs().any(input => @terms.has_phrase(input)) { return }
  caller = @callers.first() else Caller { function: @frame.function, line: call.line, call: id }
  @given_text.get_or_insert(call.callee, Set()).add(caller.function)

  if @search?.helpers.has(call.callee) != true { return }
  if invocation.receiver is some(receiver) and @is_builtin(receiver.term) { return }

  // A helper's own calls aren't searched while it's tried.
  var search = @search.take() else return
  passed = @passed(call, invocation)
  var texts = @texts_passed(passed)

  // Any other text is found when the function that it comes from is walked.
  if not @callers.is_empty() {
    texts = search.outer_texts.intersection(@terms.sources_of(texts.keys()))
  }

  for helper in search.helpers[call.callee] {
    if texts.is_empty() or not @may_be_calling(invocation, helper.function) { continue }
    for (variable, display) in search.shown.get(helper.function) else continue {
      handover = (Handover { line: caller.line, call: caller.call, display }, id)
      if search.found.has(handover) { continue }
      bindings = @possible_bindings(helper, passed)
      if not @terms.has_phrase(bindings.get(variable) else continue) { continue }
      for reached in @displays_reached(helper.function, bindings, texts) {
        search.found.add((Handover { ..handover.0, display: reached }, id))
      }

      break
    }
  }

  @search = search
}

// A name may be settled here, or else be followed to some of the functions that it may be.
fn Walker.may_be_calling(self, invocation: Invocation, function: FunctionId) -> Bool {
  if invocation.receiver is none and @terms.get(invocation.callee) is :function(named) {
    return named == function
  }

  imports = invocation.imports else return true
  not @terms.with_branches(imports).any(callee => @terms.get(callee) == :function(function))
}

// A call that's followed may pass text on to one that isn't.
fn Walker.note_outer_texts(edit self, call: Call, invocation: Invocation) {
  if @search is none { return }
  texts = @texts_passed(@passed(call, invocation))
  if edit @search is some(search) { search.outer_texts = texts }
}

// Whether it's a text, a list or a table that the code has made, and so has none of the client's
// methods. Any object may have an `append`.
fn Walker.is_builtin(self, value: TermId) -> Bool {
  @terms.first_forms(value).all(id => {
    @terms.has_text(id) or @terms.is_collection(id) or @terms.get(id) is :nothing | :unbound
  })
}

fn Walker.displays_reached(
  edit self,
  function: FunctionId,
  bindings: Map<VariableId, TermId>,
  texts: Set<TermId>,
) -> Set<Text> {
  var displays = Set<Text>()
  for (display, occurrence) in @try_helper(function, bindings) {
    if displays.has(display) { continue }
    is_shown = @when_shown(occurrence.text.term, texts) else continue
    if may_hold(@terms, occurrence.guard + [is_shown]) { displays.add(display) }
  }

  displays
}

// Returns what the function would show if it were called here, and leaves the state as it was.
fn Walker.try_helper(
  edit self,
  function: FunctionId,
  bindings: Map<VariableId, TermId>,
) -> List<(Text, Occurrence)> {
  module = @module
  (state, raised, statements_left) = (@state, @raised.take(), @statements_left)
  (callers, repetitions) = (replace(edit @callers, []), replace(edit @repetitions, 1))
  @sites.clear()
  @used.added_words.clear()
  @bind_unknown_arguments(module.functions[function])
  for variable, value in bindings { @state.set(:variable(variable), @allocate(value)) }
  @run_function(function)
  (@state, @raised, @statements_left) = (state, raised, statements_left)
  (@callers, @repetitions) = (callers, repetitions)

  var shown = List<(Text, Occurrence)>()
  for site, occurrences in @sites {
    for occurrence in occurrences { shown.push((site.showing.display, occurrence)) }
  }

  shown
}

// Text that's added to one list may be in any other that's marked as having grown.
fn Walker.when_shown(edit self, value: TermId, texts: Set<TermId>) -> TermId? {
  has_grown_list = @terms.sources_of([value]).any(id => @terms.get(id) is :hiding(_))
  if has_grown_list and @terms.sources_of(@used.added_words.keys()).has_any(texts) {
    return @terms.add(:truth(true))
  }

  @terms.when_carrying(value, texts)
}
