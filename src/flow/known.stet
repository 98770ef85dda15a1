// What each file's walk has to be told of the others: which of their functions give words, and
// which globals get some. Every file is walked for that, so it doesn't matter which are quoted.
part of flow

// The rules that go by a name alone are kept apart, in `by_name`, for each file. `lists` and
// `passed_through` are the variables among those of a Sharing.
pub type Known {
  everywhere: Worded = Worded {},
  by_name: Map<FileId, Worded> = Map(),
  lists: Set<Holder> = Set(),
  passed_through: Set<Holder> = Set(),
  top_levels: TopLevels = TopLevels {},
  // by each file's walk, or by those files' top levels
  files_read: Map<FileId, Set<FileId>> = Map(),
}

// For a file that's read by itself.
pub fn Known.nothing() -> Known { Known {} }

// A file is walked again until nothing new is found out about it, or about any that it reads.
pub fn Known.about(module: Module, displays: [Display]) -> Known {
  var known = Known {}
  var stale: List<FileId> =
    module.stages.filter_map(stage => if stage.is_last { stage.file } else { none })
  all = copy stale
  while not stale.is_empty() {
    known.top_levels = TopLevels {}
    known.top_levels = TopLevels.of(module, displays, known)
    var changed = Set<FileId>()
    for file in stale { changed.add_all(known.survey(module, file, displays)) }
    stale = all.filter(file => changed.has(file) or known.files_read[file].has_any(changed))
  }

  known
}

// Returns the files that something new is known about.
fn Known.survey(edit self, module: Module, file: FileId, displays: [Display]) -> Set<FileId> {
  var walker = Walker.new(module, file, displays, self, @worded_for(file))
  walker.walk(Set.of([file]), module.files[file].functions)
  read = reached(@top_levels.files_read, walker.files_read.get(file) else Set())
  (worded, sharing) = (take walker.terms.worded, take walker.sharing)
  @files_read[file] = read
  @learn(module, file, worded, sharing)
}

// A top level that's walked again has new values, and so those that read it have to be too. Only
// the ones that `reader` reads are listed.
fn Known.with_dependents(self, reader: FileId, take files: Set<FileId>) -> Set<FileId> {
  var read_by = Map<FileId, Set<FileId>>()
  for file in @files_read.get(reader) else return files {
    for read in @top_levels.files_read.get(file) else continue {
      read_by.get_or_insert(read, Set()).add(file)
    }
  }

  reached(read_by, files)
}

fn Known.worded_for(self, file: FileId) -> Worded {
  var worded = @by_name.get(file) else Worded {}
  worded.functions.add_all(@everywhere.functions)
  worded.holders.add_all(@everywhere.holders)
  worded
}

fn Known.learn(
  edit self,
  module: Module,
  file: FileId,
  worded: Worded,
  sharing: Sharing,
) -> Set<FileId> {
  var changed = Set<FileId>()
  for function in worded.functions {
    if @everywhere.functions.add(function) { changed.add(module.functions[function].file) }
  }

  changed.add_all(add_variables(edit @everywhere.holders, worded.holders, module))
  changed.add_all(add_variables(edit @lists, sharing.list_holders, module))
  changed.add_all(add_variables(edit @passed_through, sharing.passed_through, module))

  holders = worded.holders.filter(holder => holder is not :variable(_))
  by_name = Worded { methods: worded.methods, holders, properties: worded.properties }
  if by_name != (@by_name.get(file) else Worded {}) { changed.add(file) }
  @by_name[file] = by_name
  changed
}

// Returns the files of those that are new.
fn add_variables(edit known: Set<Holder>, found: Set<Holder>, module: Module) -> Set<FileId> {
  var files = Set<FileId>()
  for holder in found {
    if holder is :variable(id) and known.add(holder) { files.add(file_of(module, id)) }
  }

  files
}

fn Known.gives_words(self, file: FileId, holder: Holder) -> Bool {
  worded = @by_name.get(file) else return false
  worded.holders.has(holder) or (holder is :attribute(name) and worded.methods.has(name))
}

// Another file's own code has been surveyed already, and its names say nothing of this file's.
fn Walker.note_words(edit self, holder: Holder) {
  if not @is_elsewhere() { @terms.worded.holders.add(holder) }
}

// The other files whose names count here: the one whose code this is, and an attribute's relatives.
fn Walker.naming_files(edit self, attribute: ExpressionId?) -> List<FileId> {
  module = @module
  var files = List<FileId>()
  if attribute is some(id) and module.relatives.get(id) is some(relatives) {
    files.extend(relatives)
  }

  for file in files { @note_file_read(file) }
  current = module.functions[@frame.function].file
  if @file != current { files.push(current) }
  files
}

fn Walker.is_worded_there(edit self, holder: Holder, attribute: ExpressionId? = none) -> Bool {
  @naming_files(attribute).any(file => @known.gives_words(file, holder))
}

// Returns the value, which was read from the holder.
fn Walker.read_by_name(
  edit self,
  holder: Holder,
  value: TermId,
  attribute: ExpressionId? = none,
) -> TermId {
  if @is_worded_there(holder, attribute) { @terms.hide_text_in(value) }
  value
}

// Once another file's property has been read, it's one here too, so that its tests are linked.
fn Walker.is_property(edit self, attribute: ExpressionId, name: Str) -> Bool {
  module = @module
  if @file is some(own) and module.files[own].properties.has(name) { return true }
  if @terms.worded.properties.has(name) { return true }
  is_foreign = @naming_files(attribute).any(file => module.files[file].properties.has(name))
  if is_foreign and not @is_elsewhere() { @terms.worded.properties.add(name) }
  is_foreign
}
