// Text that's handed to a helper by a call that isn't followed. The call is marked if a function
// that it may be calling would show that text.
//
// To find out, each such function is tried with the call's arguments. That's done in a walk of its
// own, so that it changes no sentence.
part of flow

// A call that passes text which isn't listed, and a display function that the text may reach.
pub data Handover { line: Line, call: ExpressionId, display: Text }

// The walk of `function` came to a call that passes text and isn't followed. Unless it `is_direct`,
// that was inside a call that is.
pub data GivenText { callee: ExpressionId, function: FunctionId, is_direct: Bool, has_error: Bool }

// For each function, the parameters that it may show, each with a display function that may get it.
type ShownParameters = Map<FunctionId, Set<(VariableId, Text)>>

type HandoverSearch {
  helpers: Map<ExpressionId, List<Callee>>,  // for each call's callee
  shown: ShownParameters,
  is_direct: Bool = true,  // or else it's for the calls inside those that are followed
  found: Set<Handover> = Set(),
}

pub fn find_handovers(
  module: Module,
  displays: [Display],
  known: Known,
  findings: Findings,
) -> List<Handover> {
  file = findings.file
  showing = showing_functions(findings.sites)
  var helpers = Map<ExpressionId, List<Callee>>()
  for callee in Set.of(findings.given_text.map(given => given.callee)) {
    possible = known.callees.of(module, file, callee)
      .filter(one => showing.has(one.function) or known.showing.has(one.function))

    if not possible.is_empty() { helpers[callee] = possible }
  }

  if helpers.is_empty() { return [] }
  var walker = Walker.new(module, file, displays, known, findings.terms.worded)
  top_levels = known.with_dependents(file, Set.of([file]))
  walker.walk_top_levels(top_levels)
  has_error = findings.given_text.any(given => given.has_error and helpers.has(given.callee))
  var search = HandoverSearch { shown: walker.shown_parameters(helpers, has_error), helpers }

  // A call's own mark comes first, since it stands for those of its callers in this file.
  for is_direct in [true, false] {
    var callers = Set<FunctionId>()
    for given in findings.given_text {
      possible = search.helpers.get(given.callee) else continue
      if given.is_direct == is_direct and possible.any(one => search.shown.has(one.function)) {
        callers.add(given.function)
      }
    }

    search.is_direct = is_direct
    walker.search = search
    if callers.has(file) { walker.walk_top_levels(top_levels) }
    for function in with_outer_functions(module, callers.keys()) { walker.walk_function(function) }
    search = walker.search.take() else panic("a walk leaves the search in its place")
  }

  search.found.keys()
}

// The functions that reach a display call, directly or through calls that are followed.
fn showing_functions(sites: Map<Site, List<Occurrence>>) -> Set<FunctionId> {
  Set.of(sites.map((site, _) => site.function()))
}

// Each helper is first tried with some text for every parameter, which spares most calls a try.
// That text is an error too, if any call may pass one.
fn Walker.shown_parameters(
  edit self,
  helpers: Map<ExpressionId, List<Callee>>,
  has_error: Bool,
) -> ShownParameters {
  module = @module
  var functions = Set<FunctionId>(), shown: ShownParameters = Map()
  for _, possible in helpers { functions.extend(possible.map(one => one.function)) }
  outers = functions.filter_map(function => module.functions[function].outer)
  for outer in with_outer_functions(module, outers) { @walk_function(outer) }

  for function in functions {
    _ = @begin(function)
    samples = Map.of(module.functions[function].all_parameters(), variable => {
      sample = @supplied("text for parameter {variable}").term
      (variable, if has_error { @terms.with_error(sample) } else { sample })
    })

    trial = @try_helper(function, samples)
    added = @terms.sources_of(trial.added)
    for (display, occurrence) in trial.shown {
      sources = @terms.sources_of([occurrence.text.term]).union(added)
      for variable, sample in samples {
        if sources.has(@terms.original(sample)) {
          shown.get_or_insert(function, Set()).add((variable, display))
        }
      }
    }
  }

  shown
}

// For a call that isn't followed.
fn Walker.note_handover(edit self, id: ExpressionId, call: Call, invocation: Invocation) {
  if not @state.is_live or @is_rehearsing or @is_elsewhere() { return }
  is_direct = @callers.is_empty()
  if not is_direct and @outer_phrases.is_empty() { return }
  if not invocation.inputs().any(input => @terms.wording(input).has_phrase_or_error()) { return }
  caller = @callers.first() else Caller { function: @frame.function, line: call.line, call: id }
  has_error = @terms.wording_in(invocation.inputs()).has_error
  @given_text.add(GivenText {
    callee: call.callee,
    function: caller.function,
    is_direct,
    has_error,
  })

  if @search?.is_direct != is_direct or @search?.helpers.has(call.callee) != true { return }
  if invocation.receiver is some(receiver) and @is_builtin(receiver.term) { return }

  // A helper's own calls aren't searched while it's tried.
  var search = @search.take() else return
  passed = @passed(call, invocation)
  var texts = @texts_passed(passed)

  // Any other text is found when the function that it comes from is walked.
  if not is_direct {
    texts = @terms.texts_in(@outer_phrases).intersection(@terms.sources_of(texts.keys()))
  }

  for helper in search.helpers[call.callee] {
    if texts.is_empty() or not @may_be_calling(invocation, helper.function) { continue }
    unmarked = (search.shown.get(helper.function) else continue).filter(((_, display)) => {
      not search.found.has(Handover { line: call.line, call: id, display })
        and not search.found.has(Handover { line: caller.line, call: caller.call, display })
    })

    for display in @displays_reached(helper, passed, texts, unmarked) {
      search.found.add(Handover { line: caller.line, call: caller.call, display })
    }
  }

  @search = search
}

// A name may be settled here, or else be followed to some of the functions that it may be.
fn Walker.may_be_calling(self, invocation: Invocation, function: FunctionId) -> Bool {
  if invocation.receiver is none and @terms.get(invocation.callee) is :function(named) {
    return named == function
  }

  imports = invocation.imports else return true
  not @terms.with_branches(imports).any(callee => @terms.get(callee) == :function(function))
}

// Whether it's a text, a list or a table that the code has made, and so has none of the client's
// methods. Any object may have an `append`.
fn Walker.is_builtin(self, value: TermId) -> Bool {
  @terms.first_forms(value).all(id => {
    @terms.has_text(id) or @terms.is_collection(id) or @terms.get(id) is :nothing | :unbound
  })
}

// Only looks for the display functions in `shown`.
fn Walker.displays_reached(
  edit self,
  helper: Callee,
  passed: Passed,
  texts: Set<TermId>,
  shown: Set<(VariableId, Text)>,
) -> Set<Text> {
  var wanted = Set<Text>(), displays = Set<Text>()
  if shown.is_empty() { return displays }
  bindings = @possible_bindings(helper, passed)
  for (variable, display) in shown {
    if @terms.sources_of([bindings[variable]]).has_any(texts) { wanted.add(display) }
  }

  if wanted.is_empty() { return displays }
  are_errors = texts.all(text => @terms.contents(text).is_only_error())
  trial = @try_helper(helper.function, bindings)
  for (display, occurrence) in trial.shown {
    if not wanted.has(display) or displays.has(display) { continue }
    is_shown = @when_shown(occurrence.text.term, texts, trial.added) else continue
    if may_hold(@terms, occurrence.guard + [is_shown])
        and (not are_errors or @would_be_marked(occurrence)) {
      displays.add(display)
    }
  }

  displays
}

// With more variants than this, a helper's message is taken to show the error.
const max_tried_variants = 20

// An error can go into a message without its wording, as it does in "{0.errno}".
fn Walker.would_be_marked(self, occurrence: Occurrence) -> Bool {
  expand(@terms, [occurrence], max_tried_variants).gaps.any(gap => gap is not :no_text)
}

// What a helper gave to each display function, and the words that it added to lists.
type Trial { shown: List<(Text, Occurrence)>, added: List<TermId> }

// Walks the function as if it were called here, and then puts everything back as it was.
fn Walker.try_helper(edit self, function: FunctionId, bindings: Map<VariableId, TermId>) -> Trial {
  module = @module
  checkpoint = @checkpoint(:helper_trial)
  surroundings = @swap_surroundings(Surroundings {})
  @sites.clear()
  @journal.additions.words.clear()
  @bind_unknown_arguments(module.functions[function])
  for variable, value in bindings { @state.set(:variable(variable), @allocate(value)) }
  @is_trying = true
  @run_function(function)
  @is_trying = false
  added = @journal.additions.words.keys()
  _ = @swap_surroundings(surroundings)
  @go_back(checkpoint)

  var shown = List<(Text, Occurrence)>()
  for site, occurrences in @sites {
    for occurrence in occurrences { shown.push((site.showing.display, occurrence)) }
  }

  Trial { shown, added }
}

// Text that's added to one list may be in any other that's marked as having grown.
fn Walker.when_shown(edit self, value: TermId, texts: Set<TermId>, added: [TermId]) -> TermId? {
  has_grown_list = @terms.sources_of([value]).any(id => @terms.get(id) is :hiding(_, _))
  if has_grown_list and @terms.sources_of(added).has_any(texts) { return @terms.add(:truth(true)) }

  @terms.when_carrying(value, texts)
}
