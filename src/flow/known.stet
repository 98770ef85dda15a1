// What each file's walk has to be told of the others: which of their functions give words, and
// which globals get some. Every file is walked for that, so it doesn't matter which are quoted.
part of flow

// The rules that go by a name alone are kept apart, in `by_name`, for each file. `lists` and
// `passed_through` are the variables among those of a Sharing.
pub type Known {
  callees: Callees,
  showing: Set<FunctionId> = Set(),  // the functions that reach a display call
  everywhere: Worded = Worded {},
  by_name: Map<FileId, Worded> = Map(),
  lists: Set<Holder> = Set(),
  passed_through: WordingBy<Holder> = WordingBy.new(),
  top_levels: TopLevels = TopLevels {},
  // by each file's walk, or by those files' top levels
  files_read: Map<FileId, Set<FileId>> = Map(),
}

// This is enough for a file that's read by itself.
pub fn Known.new(module: Module) -> Known { Known { callees: Callees.new(module) } }

// Something that a walk may depend on. A function stands for its own variables too.
type Subject = function(FunctionId) | global(VariableId) | name(FileId, Holder)

fn subject_of(module: Module, variable: VariableId) -> Subject {
  owner = module.variables[variable].owner
  if module.functions[owner].outer is none { :global(variable) } else { :function(owner) }
}

fn Subject.file(self, module: Module) -> FileId {
  match self {
    :function(function) => module.functions[function].file
    :global(variable) => module.file_of(variable)
    :name(file, _) => file
  }
}

// What one walk of a file found out, and what it went by in other files.
type Survey {
  showing: Set<FunctionId>,
  worded: Worded,
  lists: Set<Holder>,
  passed_through: WordingBy<Holder>,
  subjects: Set<Subject>,
}

// A file is walked again until nothing new is found out about it, or about anything it went by.
pub fn Known.about(module: Module, displays: [Display]) -> Known {
  var known = Known.new(module), subjects = Map<FileId, Set<Subject>>(), news = Set<Subject>()
  files: List<FileId> = List.filled_by(module.files.size, file => file)
  loop {
    earlier = replace(edit known.top_levels, TopLevels {}).hiding_text()
    known.top_levels = TopLevels.of(module, displays, known)
    for (variable, _) in known.top_levels.hiding_text().difference(earlier) {
      news.add(subject_of(module, variable))
    }

    changed = Set.of(news.map(subject => subject.file(module)))
    stale = files.filter(file => changed.has(file) or subjects.get(file)?.has_any(news) != false)
    if stale.is_empty() { break }

    news.clear()
    surveys = parallel.map(stale, file => survey(module, file, displays, known))
    for at, found in take surveys {
      news.add_all(known.learn(module, stale[at], found))
      subjects[stale[at]] = take found.subjects
    }
  }

  for file, used in subjects {
    read = Set.of(used.map(subject => subject.file(module)))
    known.files_read[file] = reached(known.top_levels.files_read, read)
  }

  known
}

fn survey(module: Module, file: FileId, displays: [Display], known: Known) -> Survey {
  var walker = Walker.new(module, file, displays, known, known.worded_for(file))
  walker.walk(Set.of([file]), module.files[file].functions)
  Survey {
    showing: showing_functions(walker.sites),
    worded: take walker.terms.worded,
    lists: take walker.sharing.list_holders,
    passed_through: take walker.sharing.passed_through,
    subjects: walker.subjects.swap_remove(file) else Set(),
  }
}

fn Walker.note_subject(edit self, subject: Subject) {
  if subject.file(@module) != @starting_file {
    @subjects.get_or_insert(@starting_file, Set()).add(subject)
  }
}

// A top level that's walked again has new values, and so those that read it have to be too. Only
// the ones that `reader` reads are listed.
fn Known.with_dependents(self, reader: FileId, take files: Set<FileId>) -> Set<FileId> {
  var read_by = Map<FileId, Set<FileId>>()
  for file in @files_read.get(reader) else return files {
    for read in @top_levels.files_read.get(file) else continue {
      read_by.get_or_insert(read, Set()).add(file)
    }
  }

  reached(read_by, files)
}

fn Known.worded_for(self, file: FileId) -> Worded {
  var worded = @by_name.get(file) else Worded {}
  worded.functions.add_all(@everywhere.functions)
  worded.holders.add_all(@everywhere.holders)
  worded
}

// Returns what there's something new about.
fn Known.learn(edit self, module: Module, file: FileId, found: Survey) -> Set<Subject> {
  @showing.add_all(found.showing)
  var news = Set<Subject>()
  for function, wording in found.worded.functions.entries {
    if @everywhere.functions.add(function, wording) { news.add(:function(function)) }
  }

  for holder in found.lists {
    if holder is :variable(id) and @lists.add(holder) { news.add(subject_of(module, id)) }
  }

  for holder, wording in found.passed_through.entries {
    if holder is :variable(id) and @passed_through.add(holder, wording) {
      news.add(subject_of(module, id))
    }
  }

  edit own = @by_name.get_or_insert(file, Worded {})
  for holder, wording in found.worded.holders.entries {
    if holder is :variable(id) {
      if @everywhere.holders.add(holder, wording) { news.add(subject_of(module, id)) }
    } else if own.holders.add(holder, wording) {
      news.add(:name(file, holder))
    }
  }

  for name in found.worded.methods {
    if own.methods.add(name) { news.add(:name(file, :attribute(name))) }
  }

  for name in found.worded.properties {
    if own.properties.add(name) { news.add(:name(file, :attribute(name))) }
  }

  news
}

// Another file's own code has been surveyed already, and its names say nothing of this file's.
fn Walker.note_words(edit self, holder: Holder, value: TermId) {
  if @is_elsewhere() { return }
  stored = @terms.wording(value).without_members()

  // A helper that's only tried may never be called, and so leaves no more than a plain phrase.
  noted = if @is_trying { Wording { has_phrase: stored.has_phrase } } else { stored }
  _ = @terms.worded.holders.add(holder, noted)
}

// The other files whose names count here: the one whose code this is, and an attribute's relatives.
fn Walker.naming_files(self, attribute: ExpressionId?) -> List<FileId> {
  module = @module
  var files = List<FileId>()
  if attribute is some(id) and module.relatives.get(id) is some(relatives) {
    files.extend(relatives)
  }

  current = module.functions[@frame.function].file
  if @file != current { files.push(current) }
  files
}

fn Walker.held_there(edit self, holder: Holder, attribute: ExpressionId? = none) -> Wording {
  var held = Wording {}
  for file in @naming_files(attribute) {
    @note_subject(:name(file, holder))
    if @known.by_name.get(file) is some(worded) { held = held.union(worded.read_from(holder)) }
  }

  held
}

// Returns the value, which was read from the holder.
fn Walker.read_by_name(
  edit self,
  holder: Holder,
  value: TermId,
  attribute: ExpressionId? = none,
) -> TermId {
  there = @held_there(holder, attribute)
  if not there.is_empty() { @terms.hide_in(value, there) }
  value
}

// Once another file's property has been read, it's one here too, so that its tests are linked.
fn Walker.is_property(edit self, attribute: ExpressionId, name: Str) -> Bool {
  module = @module
  if @file is some(own) and module.files[own].properties.has(name) { return true }
  if @terms.worded.properties.has(name) { return true }
  is_foreign = @naming_files(attribute).any(file => module.files[file].properties.has(name))
  if is_foreign and not @is_elsewhere() { @terms.worded.properties.add(name) }
  is_foreign
}
