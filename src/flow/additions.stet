// Text that's added to a list, where the code doesn't settle what else is that list. Whatever may
// be the list, or hold it, is marked from then on.
part of flow

// A change through `object`, to the `side` of it that these steps lead to. If it has no `words`
// yet, it may still be given some, through a list that's inside what was `added`.
data Addition { steps: List<Step>, object: TermId, side: TermId, added: TermId, words: Wording }

type Additions {
  by_root: Map<TermId, Set<Addition>> = Map(),
  words: Set<TermId> = Set(),                      // what those that have words held at the time
  given_lists: Map<TermId, List<TermId>> = Map(),  // to the call that had each result
}

fn Walker.note_addition(edit self, object: TermId, added: TermId, words: Wording) {
  if words.has_phrase_or_error() { @journal.additions.words.add(@outline(added)) }
  for side in @with_sides(object) {
    var paths = @own_paths(side)

    // A call may give back a list that it was given, or one that's inside that.
    for list in paths.flat_map(path => @journal.additions.given_lists.get(path.root) else []) {
      paths.append(@paths(list) + @paths_inside(list))
    }

    for path in paths {
      addition = Addition { steps: path.steps, object, side, added, words }
      @journal.additions.by_root.get_or_insert(path.root, Set()).add(addition)
    }
  }
}

// The object has just been given these contents, by a change that's followed.
fn Walker.note_new_items(edit self, object: TermId, contents: TermId) {
  words = @terms.wording(contents)
  if words.has_phrase_or_error() or @terms.holds_lists(contents) {
    @note_addition(object, object, words)
  }
}

// The same, for a method that isn't followed, but may put what it's given in a container.
fn Walker.note_adder(edit self, object: TermId, invocation: Invocation) {
  given = invocation.argument_references()
  containers = match (invocation.last_name(), given) {
    ("update" | "extendleft", _) => copy given + @entries_given(invocation)
    ("setdefault", [key, item]) => [
      @terms.add(:mapping([(@current(key), @as_item("value", item))])),
    ]
    ("add" | "appendleft", [item]) | ("insert", [_, item]) => [
      @terms.list([@as_item("item", item)]),
    ]
    else => return
  }

  _ = @with_items_of(@outline(object), containers)
  @note_new_items(object, @outline(object))
}

fn Walker.added_by(edit self, addition: Addition) -> Wording {
  if addition.words.has_phrase { return addition.words }
  added = @known_contents(addition.added)
  if not @terms.is_collection(added) and not @journal.additions.by_root.has(addition.added) {
    return addition.words
  }

  addition.words.union(@terms.wording(added))
}

// What may have been added to this object, other than what its contents have.
fn Walker.added_to(edit self, reference: TermId) -> Wording {
  var added = Wording {}
  if @journal.additions.by_root.is_empty() or not @may_change(@outline(reference)) { return added }
  sides = @with_sides(reference)
  for side in sides {
    for addition in @additions_at(@own_paths(side), is_inside: false) {
      if added.has_phrase and not addition.words.has_error { continue }
      is_in_contents = addition.side == side
        or (sides.has(addition.object) and @with_sides(addition.object).has(side))
      if not is_in_contents { added = added.union(@added_by(addition)) }
    }

    // It's marked anyway, and looking through the other sides for an error can take long.
    if added.has_phrase { break }
  }

  added
}

// Those that may be to an object at the end of one of the paths, or else `is_inside` one.
fn Walker.additions_at(edit self, paths: [Path], is_inside: Bool) -> List<Addition> {
  any_item = @path_to_any_item()
  var found = List<Addition>()
  if paths.has(any_item) {
    for root, additions in @journal.additions.by_root {
      found.extend(
        additions.keys().filter(
          addition => root == any_item.root or @is_item(Path { root, steps: addition.steps })
        )
      )
    }
  } else if @journal.additions.by_root.get(any_item.root) is some(additions)
      and paths.any(path => @is_item(path)) {
    found = additions.keys()
  }

  for path in paths {
    for addition in @journal.additions.by_root.get(path.root) else continue {
      if may_lead_to(path.steps, addition.steps)
          and (is_inside or addition.steps.size == path.steps.size) {
        found.push(addition)
      }
    }
  }

  found
}

// The ways to all that's inside an object, or else to a container from elsewhere that it's in.
fn Walker.paths_inside(edit self, object: TermId) -> List<Path> {
  var found = Set<Path>(), pending: List<TermId> = [object]
  while pending.pop() is some(container) {
    for path in @item_paths(@outline(container), :key(none)) {
      if found.add(path) and path.steps.is_empty() { pending.push(path.root) }
    }
  }

  found.keys()
}

// An object's value, for a blank or a call, either of which may show all that's inside it.
fn Walker.whole(edit self, reference: TermId) -> TermId {
  value = @current(reference)
  if @journal.additions.by_root.is_empty()
      or @terms.wording(value).has_phrase
      or not @may_change(value) {
    return value
  }

  var added = Wording {}
  for addition in @additions_at(@paths_inside(reference), is_inside: true) {
    added = added.union(@added_by(addition))
    if added.has_phrase { break }
  }

  is_new = added.has_phrase or (added.has_error and not @terms.has_error(value))
  if is_new { @terms.add(:hiding(value, added)) } else { value }
}
