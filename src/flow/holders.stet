// Text that one function stores in a global or an attribute, and another shows. Each function is
// walked by itself, so the text isn't listed there, but the blank that stands for it is marked.
part of flow

// An object that's in a holder, at the end of these steps from some root. If it `is_read` from
// there, it may be a list that another function built, and put in other holders too.
data Link { holder: Holder, steps: List<Step>, is_read: Bool = false }

// Which holders have which lists, and which lists get words, in all the functions together.
type Sharing {
  links: Map<TermId, Set<Link>> = Map(),    // for each root
  roots: Map<Holder, Set<TermId>> = Map(),  // of all that's stored in each holder
  list_holders: Set<Holder> = Set(),        // those that are given a list or a table
  may_grow: Set<Holder> = Set(),            // those read by a function that adds words to any item
  grown: Set<(Path, FunctionId)> = Set(),   // with the function that adds the words
  passed_through: Set<Holder> = Set(),      // those that a list from elsewhere gets words through
}

// The part that holds in every file.
fn Sharing.of_variables(self) -> Sharing {
  var links = Map<TermId, Set<Link>>()
  for root, all in @links {
    kept = all.filter(link => link.holder is :variable(_))
    if not kept.is_empty() { links[root] = kept }
  }

  Sharing { links, roots: @roots.filter((holder, _) => holder is :variable(_)) }
}

fn Walker.note_stored(edit self, holder: Holder, reference: TermId) {
  @used.stored.add((holder, reference))
  if @terms.has_phrase(@current(reference)) { @note_words(holder) }
}

fn Walker.note_assigned(edit self, id: VariableId, reference: TermId) {
  module = @module
  variable = module.variables[id]
  if variable.is_attribute {
    @note_stored(:attribute(variable.name), reference)
  } else if variable.owner != @frame.function {
    @note_subject(subject_of(module, id))
    @note_stored(:variable(id), reference)
  } else if variable.is_reassigned {
    @note_first_text(id, @outline(reference))
    if @may_change(reference) { @used.given_objects.add(id) }
  }
}

// If functions assign a global, it may still have the text that the top level gave it.
fn Walker.note_first_text(edit self, id: VariableId, value: TermId) {
  module = @module
  variable = module.variables[id]
  is_global = module.functions[variable.owner].outer is none
  if is_global and variable.is_reassigned and @terms.has_phrase(value) {
    @note_words(:variable(id))
  }
}

fn Walker.note_read(edit self, holder: Holder, reference: TermId) {
  if not @may_change(reference) { return }
  @used.holders_read.add(holder)
  is_read = not @terms.is_collection(@outline(reference))
  @sharing.links.get_or_insert(reference, Set()).add(Link { holder, steps: [], is_read })
}

// A function has ended, so its lists are in their holders for good.
fn Walker.share_lists(edit self, function: FunctionId) {
  for (holder, reference) in copy @used.stored {
    if @terms.is_collection(@outline(reference)) { @sharing.list_holders.add(holder) }
    for path in @paths(reference) + @paths_inside(reference) {
      @sharing.links.get_or_insert(path.root, Set()).add(Link { holder, steps: path.steps })
      @sharing.roots.get_or_insert(holder, Set()).add(path.root)
    }
  }

  if @is_elsewhere() { return }
  for root, additions in copy @used.additions {
    for addition in additions {
      if not @has_words(addition) { continue }
      @sharing.grown.add((Path { root, steps: addition.steps }, function))
      if root == @everything() { @sharing.may_grow.add_all(@used.holders_read) }
    }
  }
}

// The holders of the lists that get words. A variable's own function lists those that it adds.
fn Sharing.grown_holders(edit self, module: Module) -> Set<Holder> {
  var found = @may_grow.intersection(@list_holders)
  @passed_through.add_all(found)
  for (path, function) in @grown {
    for link in @links.get(path.root) else continue {
      is_own = link.holder is :variable(id) and module.variables[id].owner == function
      if is_own or not may_lead_to(link.steps, path.steps) { continue }
      found.add(link.holder)
      if link.is_read { @passed_through.add(link.holder) }
    }
  }

  var pending = @passed_through.keys()
  while pending.pop() is some(holder) {
    for root in @roots.get(holder) else continue {
      for link in @links.get(root) else continue {
        if not @list_holders.has(link.holder) { continue }
        found.add(link.holder)
        if link.is_read and @passed_through.add(link.holder) { pending.push(link.holder) }
      }
    }
  }

  found
}

// A call may reach a function that adds words to the list in one of these variables.
fn Walker.unsettle_grown_lists(edit self) {
  grown =
    @state.values.filter((place, _) => place is :variable(id) and @terms.is_worded(:variable(id)))
  for place, reference in grown {
    list = @current(reference)
    if @terms.is_collection(list) {
      @change_items(reference, @perhaps_changed(list, @left_in(place)))
    }
  }
}

// Whatever other functions may leave in a place, as inputs for its next value.
fn Walker.left_in(edit self, place: Place) -> List<TermId> {
  match place {
    :attribute(_, name) if @is_worded_there(:attribute(name)) => [@terms.fresh_with_hidden_text()]
    :attribute(_, name) => [@terms.add(:held(:attribute(name)))]
    :variable(id) => [@terms.add(:held(:variable(id)))]
    else => []
  }
}

// The attribute that a call of `getattr` or `setattr` names.
fn Walker.named_attribute(self, invocation: Invocation) -> Holder? {
  if invocation.name is not "getattr" | "setattr" { return none }
  :text(name) = try @terms.plain_constant((try invocation.arguments.get(1)).term) else return none
  :attribute(name)
}
