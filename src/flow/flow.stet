// Walks through a file's code without running it, keeping a term for each variable, and notes the
// text and the conditions at each call of a display function.
part states, expressions, collections, objects, formatting, calls, unfollowed, functions
part invocations
part aliases
part wholes
part updates
part retries
part holders
part inner
part origins
part builtins
part additions
part loops
part detours
part items
part attempts
part files
part known
part handovers
part arguments
part handlers
part translations
part overrides
part keepers
part enumerations
part readings

import parallel
import ../blank_names { blank_name }
import ../callees { Callee, Callees }
import ../conditions { Constant }
import ../displays { Argument, Display }
import ../expand { Occurrence, expand, may_hold }
import ../phrase { FileId, Line }
import ../python_calls { Habits, Reading, keeps_inputs, only_converts }
import ../str_methods { Method }
import ../syntax {
  Arm, Attempt, Block, Call, Comparison, Comprehension, Enumeration, ExpressionId, Field, Function,
  FunctionId, Kind, Literal, Loop, Module, Operator, Parameter, Stage, Statement, VariableId,
}
import ../terms/terms {
  Carried, Derivation, Filling, Holder, Lookup, Part, Relation, Slice, Term, TermId, Terms, View,
  Worded, Wording, WordingBy, from_phrase, is_wording, only_error, only_kept, only_phrase,
}

// An argument of a display call, which is inside `function`.
pub data Showing {
  function: FunctionId,
  line: Line,
  call: ExpressionId,
  display: Text,
  argument: Argument,
}

// A call that's followed, made from inside `function`.
pub data Caller { function: FunctionId, line: Line, call: ExpressionId }

// A showing, as it's reached in its own function, or else through `depth` calls from `caller`.
pub data Site { showing: Showing, caller: Caller?, depth: Size }

// Where the site is reported.
pub fn Site.line(self) -> Line { @caller?.line else @showing.line }

// The function whose walk finds the site.
fn Site.function(self) -> FunctionId { @caller?.function else @showing.function }

// A call that isn't followed, after the followed calls that lead to it.
pub type CallPath = List<ExpressionId>

// A site in code that can't be reached has no occurrences. `results` has the calls whose result a
// term may be. `inner_sites` has those of the function that a site's caller calls. The
// only sites in other files are those inner ones.
pub data Findings {
  file: FileId,
  terms: Terms,
  sites: Map<Site, List<Occurrence>>,
  results: Map<TermId, Set<CallPath>>,
  inner_sites: Map<Site, Set<Site>>,
  given_hidden_text: Set<Caller>,  // calls with an argument whose text isn't followed
  given_text: Set<GivenText>,
}

// The function that's being walked, and the states in which it has returned so far.
type Frame {
  function: FunctionId,
  returns: List<State> = [],
  loops: List<LoopExits> = [],
  has_inner_function: Bool = false,
}

// What's been noted while walking one outermost function, and those that it calls. The next
// outermost function starts a new one.
type Journal {
  used: Used = Used {},
  questions: Questions = Questions {},
  merges: Merges = Merges {},
  items: FoundItems = FoundItems {},
  path_cache: PathCache = PathCache {},
  additions: Additions = Additions {},
  holders: HolderUses = HolderUses {},
  left_by_round: Map<Place, Part> = Map(),  // when the latest loop was rehearsed
}

type Walker {
  module: read Module,
  file: FileId?,  // the one whose messages are wanted
  displays: [Display],
  known: read Known,
  idle_calls: Set<CallPath> = Set(),  // these change nothing
  terms: Terms,
  sites: Map<Site, List<Occurrence>> = Map(),
  results: Map<TermId, Set<CallPath>> = Map(),
  inner_sites: Map<Site, Set<Site>> = Map(),
  given_hidden_text: Set<Caller> = Set(),
  given_text: Set<GivenText> = Set(),
  search: HandoverSearch? = none,
  state: State = State {},
  frame: Frame = Frame { function: 0 },
  repetitions: Int = 1,  // how many times the loops around here are walked
  is_rehearsing: Bool = false,
  is_trying: Bool = false,  // a helper that may not really be called
  is_asking: Bool = false,  // inside a call that plainly just asks
  defaults: Map<VariableId, List<TermId>> = Map(),  // from each time a function was defined
  callers: List<Caller> = [],  // outermost first
  statements_left: Int = 0,  // for the outermost of those calls
  outer_phrases: List<TermId> = [],  // its arguments that have text
  raised: List<State>? = none,  // where the innermost try statement may have been left
  journal: Journal = Journal {},

  inner: Set<TermId> = Set(),  // the objects that have been put in a list or a table
  has_changed_inner: Bool = false,
  sharing: Sharing,
  copies: Set<TermId> = Set(),     // derived terms that are a new list each time they're worked out
  iterators: Set<TermId> = Set(),  // reading one uses it up
  origins: Map<TermId, Set<Origin>> = Map(),

  // What each variable and object holds when its function ends, which is what inner functions see.
  settled: Map<Place, TermId> = Map(),
  paused: Map<FileId, Paused> = Map(),
  waiting: Set<FileId> = Set(),  // the other top levels that haven't ended yet
  starting_file: FileId = 0,  // that of the outermost function that's being walked
  subjects: Map<FileId, Set<Subject>> = Map(),  // what the code from each of those has gone by
}

// Any function may be called from another file, so each is walked with unknown arguments.
pub fn follow(module: Module, file: FileId, displays: [Display], known: Known) -> Findings {
  // A function may be called, or an attribute read, before the walk finds that it gives words.
  var worded = known.worded_for(file)
  loop {
    var walker = Walker.new(module, file, displays, known, worded)
    walker.walk(known.with_dependents(file, Set.of([file])), module.files[file].functions)
    if not walker.sites.any((site, _) => site.line().file == file)
        or walker.terms.worded == worded
        or not walker.terms.has_missed_words() {
      walker.add_inner_sites(file)
      return walker.into_findings(file)
    }

    worded = walker.terms.worded
  }
}

// Walks just the functions that these sites depend on, with some calls changing nothing.
pub fn follow_again(
  module: Module,
  displays: [Display],
  known: Known,
  sites: [Site],
  earlier: Findings,
  take idle_calls: Set<CallPath>,
) -> Findings {
  var walker = Walker.new(module, earlier.file, displays, known, earlier.terms.worded)
  var files = Set.of([earlier.file])
  for path in idle_calls {
    if module.expressions[path[0]] is :call(call) { files.add(call.line.file) }
  }

  walker.idle_calls = idle_calls
  if not sites.is_empty() {
    walker.walk(known.with_dependents(earlier.file, files), functions_around(module, sites))
  }

  walker.into_findings(earlier.file)
}

fn functions_around(module: Module, sites: [Site]) -> List<FunctionId> {
  with_outer_functions(module, sites.map(site => site.function()))
}

// Outer ones come first. Top levels aren't listed.
fn with_outer_functions(module: Module, inner: [FunctionId]) -> List<FunctionId> {
  var functions = Set<FunctionId>()
  for start in inner {
    var function = start
    while module.functions[function].outer is some(outer) and functions.add(function) {
      function = outer
    }
  }

  functions.keys().sorted()
}

fn Walker.walk(edit self, top_levels: Set<FileId>, functions: [FunctionId]) {
  @walk_top_levels(top_levels)
  for function in functions { @walk_function(function) }
  @terms.worded.holders.add_all(@sharing.grown_holders(@module))
  @mark_member_attributes()
}

fn Walker.into_findings(take self, file: FileId) -> Findings {
  Findings {
    file,
    terms: take @terms,
    sites: take @sites,
    results: take @results,
    inner_sites: take @inner_sites,
    given_hidden_text: take @given_hidden_text,
    given_text: take @given_text,
  }
}

fn Walker.walk_function(edit self, function: FunctionId) {
  module = @module
  first_new = @begin(function)
  @bind_unknown_arguments(module.functions[function])
  @run_function(function)
  @note_result(function)
  @settle(function, first_new)
  @share_lists(function)
}

// Returns a term that's older than any which the function makes.
fn Walker.begin(edit self, function: FunctionId) -> TermId {
  @state = State {}
  @frame = Frame { function }
  @journal = Journal {}
  @starting_file = @module.functions[function].file
  @terms.fresh()
}

// Leaves the state as it is when the function returns, in whichever way.
fn Walker.run_function(edit self, function: FunctionId) {
  module = @module
  caller = replace(edit @frame, Frame { function })
  @run(module.functions[function].body)
  @reach_end()
  @frame = caller
}

fn Walker.reach_end(edit self) {
  @state.set(:result, @terms.add(:nothing))
  @merge_all(replace(edit @frame.returns, []))
}

fn Walker.settle(edit self, function: FunctionId, first_new: TermId) {
  places = @state.values.keys()
  for place in places {
    if place is :contents(object) and @is_own(object, first_new) {
      @settled[place] = @current(object)
    }
  }

  for place in places {
    if place is :variable(id) and @module.variables[id].owner == function {
      @settle_variable(id, first_new)
    }
  }
}

// What a function does to another's list isn't passed on, since it may never be called.
fn Walker.is_own(self, object: TermId, first_new: TermId) -> Bool {
  object > first_new and @terms.get(object) is :unknown(_)
}

fn Walker.settle_variable(edit self, id: VariableId, first_new: TermId) {
  module = @module
  (variable, place) = (module.variables[id], Place.variable(id))
  reference = @load(place)
  var value = @current(reference)
  is_list = @terms.is_collection(value)
  if is_list or @is_imported_list(reference) {
    @journal.holders.stored.add((:variable(id), reference))
  }

  if is_list or @journal.holders.given_objects.has(id) { @note_first_text(id, value) }
  added = @left_in(place)
  if variable.is_reassigned { return }
  if @is_store(value) { return @settle_hidden_text(id, value) }
  hidden = @terms.wording_in(added)
  if variable.is_shared or hidden.has_phrase {
    if not @terms.has_text(value) { return @settle_hidden_text(id, value) }
    value = @terms.choice(@terms.fresh(), value, @unknown_from([value] + added))
  } else if hidden.has_error {
    value = @terms.add(:hiding(value, hidden))
  }

  if is_list and @is_own(reference, first_new) {
    @settled[:contents(reference)] = value
    @settled[place] = reference
  } else {
    lasting = @lasting(value)
    if is_list { @note_origin(lasting, :same(reference)) }
    @settled[place] = lasting
  }
}

// Other functions can't go by this value, but any text that it hides may still be there.
fn Walker.settle_hidden_text(edit self, id: VariableId, value: TermId) {
  // A table's own contents leave out its keys.
  parts = if @terms.contents(value).has_table {
    @terms.with_ingredients([value]).keys()
  } else {
    [value]
  }

  hiding = parts.filter(part => @terms.hidden(part).has_phrase or @terms.hidden(part).has_members)
  if hiding.is_empty() { return }
  held = @terms.add(:held(:variable(id)))
  @terms.add_phrases_of(held, hiding)
  @settled[:variable(id)] = held
}

fn Walker.run(edit self, block: Block) {
  module = @module
  if not @callers.is_empty() { @statements_left -= block.size }
  for id in block {
    was_live = @state.is_live
    @run_statement(module.statements[id])
    if was_live and module.statements[id] is :evaluate(_) | :assign(_, _) | :throw { @note_stop() }
  }
}

// An inner function may have run by the time that its outer one exits or raises.
fn Walker.note_stop(edit self) {
  if not @state.is_live and @frame.has_inner_function and @callers.is_empty() {
    @frame.returns.push(State { ..@state, is_live: true })
  }
}

fn Walker.run_statement(edit self, statement: Statement) {
  module = @module
  match statement {
    :evaluate(expression) => match module.expressions[expression] {
      :call(call) if not module.links.has(expression) =>
        _ = @call(expression, call, is_result_unused: true)
      else => _ = @value(expression)
    }
    :assign(targets, expression) => {
      value = @allocate(@reference(expression))
      if module.enumerations.get(expression) is some(found) { @define_enumeration(found, value) }
      if module.iterators.has(expression) { @iterators.extend([value, @outline(value)]) }
      for target in targets { @assign(target, value) }
    }
    :update(target, expression) => @update(target, expression)
    :branch(arms, otherwise) => @run_branch(arms, otherwise)
    :give_back(expression) => {
      @state.set(:result, @reference(expression))
      @frame.returns.push(@state.leave())
    }
    :throw => {
      @may_raise()
      @state.is_live = false
    }
    :repeat(repeat) => @run_loop(repeat)
    :attempt(attempt) => @run_attempt(attempt)
    :leave_loop => @exit_round(is_break: true)
    :next_round => @exit_round(is_break: false)
  }
}

fn Walker.run_branch(edit self, arms: [Arm], otherwise: Block) {
  var ends = List<State>()
  for arm in arms {
    rest = @split(@value(arm.test))
    @run(arm.body)
    ends.push(replace(edit @state, rest))
  }

  @run(otherwise)
  @merge_all(ends)
}

fn Walker.assign(edit self, target: ExpressionId, value: TermId) {
  module = @module
  match module.expressions[module.links.get(target) else target] {
    :variable(id) => {
      @note_variable(id)
      @note_assigned(id, value)
      @state.set(:variable(id), if @is_setting(id, value) { @terms.fresh() } else { value })
    }
    :sequence(targets, _) => @unpack(targets, @gone_through(@current(value)))
    :attribute(object, name) => @set_attribute(@reference(object), name, value)
    :item(container, key) => @set_item(@reference(container), key, value)
    :conditional(test, yes, no) => {
      rest = @split(@value(test))
      @assign(yes, value)
      assigned = replace(edit @state, rest)
      @assign(no, value)
      @merge(assigned)
    }
    else => {}
  }
}
