// Text that one function stores in a global or an attribute, and another shows. Each function is
// walked by itself, so the text isn't listed there, but the blank that stands for it is marked.
part of flow

// An object that's in a holder, at the end of these steps from some root. If it `is_read` from
// there, it may be a list that another function built, and put in other holders too.
data Link { holder: Holder, steps: List<Step>, is_read: Bool = false }

// What one function does with the holders. It goes into the Sharing when the function ends.
type HolderUses {
  stored: Set<(Holder, TermId)> = Set(),  // each holder, with what was put in it
  read: Set<Holder> = Set(),
  given_objects: Set<VariableId> = Set(),  // its own that others assign, if they may have a list
  keepers: Set<TermId> = Set(),            // the objects that were given a phrase to keep
}

// Which holders have which lists, and which lists get wording, in all the functions together.
type Sharing {
  links: Map<TermId, Set<Link>> = Map(),  // for each root
  roots: Map<Holder, Set<TermId>> = Map(),  // of all that's stored in each holder
  list_holders: Set<Holder> = Set(),  // those that are given a list or a table
  grown: WordingBy<(Path, FunctionId)> = WordingBy.new(),  // with the function that adds it
  may_grow: WordingBy<Holder> = WordingBy.new(),  // those read by a function that adds to any item
  passed_through: WordingBy<Holder> = WordingBy.new(),  // to a list from elsewhere
}

// The part that holds in every file.
fn Sharing.of_variables(self) -> Sharing {
  var links = Map<TermId, Set<Link>>()
  for root, all in @links {
    kept = all.filter(link => link.holder is :variable(_))
    if not kept.is_empty() { links[root] = kept }
  }

  Sharing { links, roots: @roots.filter((holder, _) => holder is :variable(_)) }
}

fn Walker.note_stored(edit self, holder: Holder, reference: TermId) {
  @journal.holders.stored.add((holder, reference))
  @note_words(holder, @current(reference))
}

fn Walker.note_assigned(edit self, id: VariableId, reference: TermId) {
  module = @module
  variable = module.variables[id]
  if variable.is_attribute {
    @note_stored(:attribute(variable.name), reference)
  } else if variable.owner != @frame.function {
    @note_subject(subject_of(module, id))
    @note_stored(:variable(id), reference)
  } else if variable.is_reassigned {
    @note_first_text(id, @outline(reference))
    if @may_change(reference) { @journal.holders.given_objects.add(id) }
  }
}

// If functions assign a global, it may still have the text that the top level gave it.
fn Walker.note_first_text(edit self, id: VariableId, value: TermId) {
  module = @module
  variable = module.variables[id]
  is_global = module.functions[variable.owner].outer is none
  if is_global and variable.is_reassigned { @note_words(:variable(id), value) }
}

fn Walker.note_read(edit self, holder: Holder, reference: TermId) {
  if not @may_change(reference) { return }
  @journal.holders.read.add(holder)
  is_read = not @terms.is_collection(@outline(reference))
  @sharing.links.get_or_insert(reference, Set()).add(Link { holder, steps: [], is_read })
}

// A function has ended, so its lists are in their holders for good.
fn Walker.share_lists(edit self, function: FunctionId) {
  for (holder, reference) in copy @journal.holders.stored {
    if @terms.is_collection(@outline(reference)) { @sharing.list_holders.add(holder) }
    for path in @paths(reference) + @paths_inside(reference) {
      @sharing.links.get_or_insert(path.root, Set()).add(Link { holder, steps: path.steps })
      @sharing.roots.get_or_insert(holder, Set()).add(path.root)
    }
  }

  if @is_elsewhere() { return }
  @share_keepers()
  for root, additions in copy @journal.additions.by_root {
    for addition in additions {
      added = @added_by(addition)
      if not added.has_phrase_or_error() { continue }
      wording = Wording { ..added.without_members(), keeps_phrase: added.has_phrase }
      _ = @sharing.grown.add((Path { root, steps: addition.steps }, function), wording)
      if root != @everything() { continue }
      for holder in @journal.holders.read { _ = @sharing.may_grow.add(holder, wording) }
    }
  }
}

// What's added to the lists in each holder. A variable's own function lists what it adds.
fn Sharing.grown_holders(edit self, module: Module) -> WordingBy<Holder> {
  var found: WordingBy<Holder> = WordingBy.new()
  for holder, wording in @may_grow.entries {
    if @list_holders.has(holder) { _ = found.add(holder, wording) }
  }

  @passed_through.add_all(found)
  for (path, function), wording in @grown.entries {
    for link in @links.get(path.root) else continue {
      is_own = link.holder is :variable(id) and module.variables[id].owner == function
      if is_own or not may_lead_to(link.steps, path.steps) { continue }
      _ = found.add(link.holder, wording)
      if link.is_read { _ = @passed_through.add(link.holder, wording) }
    }
  }

  var pending = @passed_through.entries.keys()
  while pending.pop() is some(holder) {
    wording = @passed_through.get(holder)
    for root in @roots.get(holder) else continue {
      for link in @links.get(root) else continue {
        if not @list_holders.has(link.holder) { continue }
        _ = found.add(link.holder, wording)
        if link.is_read and @passed_through.add(link.holder, wording) { pending.push(link.holder) }
      }
    }
  }

  found
}

// A call may reach a function that adds words to the list in one of these variables.
fn Walker.unsettle_grown_lists(edit self) {
  grown = @state.values.filter(
    (place, _) => place is :variable(id) and @terms.held_in(:variable(id)).has_phrase_or_error()
  )
  for place, reference in grown {
    list = @current(reference)
    if not @terms.is_collection(list) { continue }
    added = @left_in(place)
    if @terms.wording_in(added).has_phrase {
      @change_items(reference, @perhaps_changed(list, added))
    } else if @terms.get(list) is not :hiding(_, _) {
      @set_contents(reference, @terms.add(:hiding(list, @terms.wording_in(added))))
    }
  }
}

// Whatever other functions may leave in a place, as inputs for its next value.
fn Walker.left_in(edit self, place: Place) -> List<TermId> {
  match place {
    :attribute(_, name) => {
      held: List<TermId> = [@terms.add(:held(:attribute(name)))]
      there = @held_there(:attribute(name))
      if not there.is_empty() { held + [@terms.fresh_from([], there)] } else { held }
    }
    :variable(id) => [@terms.add(:held(:variable(id)))]
    else => []
  }
}

// The attribute that a call of `getattr` or `setattr` names.
fn Walker.named_attribute(self, invocation: Invocation) -> Holder? {
  if invocation.name is not "getattr" | "setattr" { return none }
  :text(name) = try @terms.plain_constant((try invocation.arguments.get(1)).term) else return none
  :attribute(name)
}
