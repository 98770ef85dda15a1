// Code in other files. A file's functions are walked after the top levels of all that they need.
part of flow

// A top level that waits for another file's, which reads some of its globals.
type Paused { state: State, frame: Frame, used: Used, first_new: TermId }

fn Walker.walk_top_levels(edit self) {
  module = @module
  needs = module.files[@file].needs
  for stage in module.stages {
    if needs.has(stage.file) { @run_stage(stage) }
  }
}

fn Walker.run_stage(edit self, stage: Stage) {
  first_new = @resume(stage.file) else @begin(stage.file)
  @started.add(stage.file)
  @run(stage.block)
  if stage.is_last { @reach_end() }
  @settle(stage.file, first_new)
  if stage.is_last { return @share_lists(stage.file) }

  @started.swap_remove(stage.file)
  used = replace(edit @used, Used {})
  @paused[stage.file] = Paused { state: @state, frame: @frame, used, first_new }
}

fn Walker.resume(edit self, file: FileId) -> TermId? {
  Paused { state, frame, used, first_new } = try @paused.swap_remove(file)
  (@state, @frame, @used) = (state, frame, used)
  @is_elsewhere = file != @file
  for place, _ in @state.values {
    if place is :variable(id) and @module.variables[id].owner == file {
      @settled.swap_remove(place)
    }
  }

  first_new
}

// Whatever other code has left in a variable. A global whose file hasn't got that far may be text.
fn Walker.unsettled_value(edit self, id: VariableId) -> TermId {
  held = @terms.add(:held(:variable(id)))
  owner = @module.variables[id].owner
  if owner < @module.files.size and not @started.has(owner) {
    @terms.add(:hiding(held))
  } else {
    held
  }
}

// A call only lists what it adds to the function's own messages, so those are needed too, whichever
// file they're in. No other site of another file is kept.
fn Walker.add_inner_sites(edit self) {
  module = @module
  var latest = @sites.keys().filter(site => site.line().file == @file)
  var wanted = Set.of(latest), walked = Set.of(module.files[@file].functions)
  while not latest.is_empty() {
    latest = latest.flat_map(site => @inner_sites.get(site)?.keys() else [])
    latest.retain(site => wanted.add(site))
    for function in functions_around(module, latest) {
      if walked.add(function) { @walk_function(function) }
    }
  }

  @sites.retain((site, _) => wanted.has(site))
}
