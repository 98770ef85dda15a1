// Code in other files. All the top levels are walked once, and each file's walk goes on from there.
part of flow

// What a Walker has after the top levels. `files_read` has the files that each of them read.
// Another Walker starts with copies of these, but only looks at the `origins`, of which there are
// many.
type TopLevels {
  terms: Terms = Terms.new(),
  settled: Map<Place, TermId> = Map(),
  defaults: Map<VariableId, List<TermId>> = Map(),
  results: Map<TermId, Set<CallPath>> = Map(),
  inner: Set<TermId> = Set(),
  has_changed_inner: Bool = false,
  copies: Set<TermId> = Set(),
  origins: Map<TermId, Set<Origin>> = Map(),
  sharing: Sharing = Sharing {},
  files_read: Map<FileId, Set<FileId>> = Map(),
}

// `known` mustn't have any top levels yet.
fn TopLevels.of(module: Module, displays: [Display], known: Known) -> TopLevels {
  var walker = Walker.new(module, none, displays, known, known.everywhere)
  walker.walk_top_levels(Set.of(List.filled_by(module.files.size, file => file)))
  kept = walker.terms.with_ingredients(
    walker.settled.values() + walker.defaults.values().flat_map(values => values)
  )
  walker.results.retain((result, _) => kept.has(result))
  TopLevels {
    terms: (take walker.terms).into_base(),
    settled: take walker.settled,
    defaults: take walker.defaults,
    results: take walker.results,
    inner: take walker.inner,
    has_changed_inner: walker.has_changed_inner,
    copies: take walker.copies,
    origins: take walker.origins,
    sharing: walker.sharing.of_variables(),
    files_read: Map.of(
      walker.subjects.into_list(),
      ((file, used)) => (file, Set.of(used.map(subject => subject.file(module)))),
    ),
  }
}

// The globals and the parameters that have, or default to, a value which hides text.
fn TopLevels.hiding_text(self) -> Set<(VariableId, Wording)> {
  var found = Set<(VariableId, Wording)>()
  for place, reference in @settled {
    value = @settled.get(:contents(reference)) else reference
    if place is :variable(id) and @terms.hidden(value).has_phrase_or_error() {
      found.add((id, @terms.wording(value)))
    }
  }

  for parameter, values in @defaults {
    if values.any(value => @terms.hidden(value).has_phrase_or_error()) {
      found.add((parameter, @terms.wording_in(values)))
    }
  }

  found
}

// With no file, it's only for the top levels.
fn Walker.new(
  module: Module,
  file: FileId?,
  displays: [Display],
  known: Known,
  take worded: Worded,
) -> Walker {
  start = known.top_levels
  var walker = Walker {
    module,
    file,
    displays,
    known,
    terms: start.terms,
    settled: start.settled,
    defaults: start.defaults,
    results: start.results,
    inner: start.inner,
    has_changed_inner: start.has_changed_inner,
    copies: start.copies,
    sharing: start.sharing,
  }

  walker.terms.worded = worded
  walker.sharing.list_holders.add_all(known.lists)
  walker.sharing.passed_through.add_all(known.passed_through)
  walker
}

// A top level that waits for another file's, which reads some of its globals.
type Paused { state: State, frame: Frame, journal: Journal, first_new: TermId }

// Any earlier walk of these files is forgotten.
fn Walker.walk_top_levels(edit self, files: Set<FileId>) {
  module = @module
  @settled.retain((place, _) => not (place is :variable(id) and files.has(module.file_of(id))))
  @defaults.retain((parameter, _) => not files.has(module.file_of(parameter)))
  @waiting = files
  for stage in module.stages {
    if files.has(stage.file) { @run_stage(stage) }
  }
}

fn Walker.run_stage(edit self, stage: Stage) {
  first_new = @resume(stage.file) else @begin(stage.file)
  @waiting.swap_remove(stage.file)
  @run(stage.block)
  if stage.is_last { @reach_end() }
  @settle(stage.file, first_new)
  if stage.is_last { return @share_lists(stage.file) }

  @waiting.add(stage.file)
  journal = replace(edit @journal, Journal {})
  @paused[stage.file] = Paused { state: @state, frame: @frame, journal, first_new }
}

fn Walker.resume(edit self, file: FileId) -> TermId? {
  Paused { state, frame, journal, first_new } = try @paused.swap_remove(file)
  (@state, @frame, @journal, @starting_file) = (state, frame, journal, file)
  for place, _ in @state.values {
    if place is :variable(id) and @module.variables[id].owner == file {
      @settled.swap_remove(place)
    }
  }

  first_new
}

// Whether the function or the top level that's being walked is in some other file than the walk's.
fn Walker.is_elsewhere(self) -> Bool { @file != @starting_file }

// What other code has left in a variable. A global whose file hasn't got that far may be text.
fn Walker.outer_value(edit self, id: VariableId) -> TermId {
  @note_subject(subject_of(@module, id))
  if @settled.get(:variable(id)) is some(value) { return value }
  held = @terms.add(:held(:variable(id)))
  owner = @module.variables[id].owner
  is_early = @waiting.has(owner) and @paused.get(owner)?.state.values.has(:variable(id)) != true
  if is_early { @terms.add(:hiding(held, only_phrase)) } else { held }
}

// Another file's list that has no text yet is only known by the global that holds it.
fn Walker.is_imported_list(self, reference: TermId) -> Bool {
  @with_sides(reference).any(side => {
    @terms.get(side) is :held(:variable(id))
      and @module.file_of(id) != @starting_file
      and @known.lists.has(:variable(id))
  })
}

// A True, False or None that another file reads may differ between installations.
fn Walker.is_setting(self, id: VariableId, value: TermId) -> Bool {
  variable = @module.variables[id]
  variable.is_read_elsewhere
    and variable.owner == @frame.function
    and @terms.get(value) is :truth(_) | :nothing
}

// A call only lists what it adds to the function's own messages, so those are needed too, whichever
// file they're in. No other site of another file is kept.
fn Walker.add_inner_sites(edit self, file: FileId) {
  module = @module
  var latest = @sites.keys().filter(site => site.line().file == file)
  var wanted = Set.of(latest), walked = Set.of(module.files[file].functions)
  while not latest.is_empty() {
    latest = latest.flat_map(site => @inner_sites.get(site)?.keys() else [])
    latest.retain(site => wanted.add(site))
    for function in functions_around(module, latest) {
      if walked.add(function) { @walk_function(function) }
    }
  }

  @sites.retain((site, _) => wanted.has(site))
}
