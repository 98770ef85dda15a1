// Text that's added to a list, where the code doesn't settle what else is that list. Whatever may
// be the list, or hold it, is marked from then on.
part of flow

// A change through `object`, to the `side` of it that these steps lead to. If it has no words yet,
// it may still be given some, through a list that's inside what was `added`.
data Addition { steps: List<Step>, object: TermId, side: TermId, added: TermId, has_words: Bool }

fn Walker.note_addition(edit self, object: TermId, added: TermId, has_words: Bool) {
  for side in reached(@used.sources, Set.of([object])) {
    var paths = @paths(Path { root: side, steps: [] }, leaves_sides: true)

    // A call may give back a list that it was given, or one that's inside that.
    for list in paths.flat_map(path => @used.given_lists.get(path.root) else []) {
      paths.append(@paths(Path { root: list, steps: [] }) + @paths_inside(list))
    }

    for path in paths {
      addition = Addition { steps: path.steps, object, side, added, has_words }
      @used.additions.get_or_insert(path.root, Set()).add(addition)
    }
  }
}

// The object has just been given these contents, by a change that's followed.
fn Walker.note_new_items(edit self, object: TermId, contents: TermId) {
  has_words = @terms.has_phrase(contents)
  if has_words or @terms.contents(contents).has_objects {
    @note_addition(object, object, has_words)
  }
}

// The same, for a method that isn't followed, but may put what it's given in a container.
fn Walker.note_adder(edit self, invocation: Invocation) {
  object = invocation.references[0]
  given = invocation.references[1..1 + invocation.arguments.size]
  containers = match (invocation.last_name(), given) {
    ("update" | "extendleft", _) => copy given + @entries_given(invocation)
    ("setdefault", [key, item]) => [
      @terms.add(:mapping([(@current(key), @as_item("value", item))])),
    ]
    ("add" | "appendleft", [item]) | ("insert", [_, item]) => [
      @terms.list([@as_item("item", item)]),
    ]
    else => return
  }

  _ = @with_items_of(@outline(object), containers)
  @note_new_items(object, @outline(object))
}

fn Walker.has_words(edit self, addition: Addition) -> Bool {
  if addition.has_words { return true }
  added = @refreshed(@outline(addition.added))
  @terms.has_phrase(added) and (@terms.is_collection(added) or @used.additions.has(addition.added))
}

// Whether words may have been added to this object, other than those that its contents have.
fn Walker.may_have_grown(edit self, reference: TermId) -> Bool {
  if @used.additions.is_empty() { return false }
  sides = reached(@used.sources, Set.of([reference]))
  for side in sides {
    for path in @paths(Path { root: side, steps: [] }, leaves_sides: true) {
      additions = (@used.additions.get(path.root) else continue).filter(addition => {
        addition.side != side
          and addition.steps.size == path.steps.size
          and may_lead_to(path.steps, addition.steps)
          and not (sides.has(addition.object)
            and reached(@used.sources, Set.of([addition.object])).has(side))
      })

      if additions.keys().any(addition => @has_words(addition)) { return true }
    }
  }

  false
}

// The ways to all that's inside an object, or else to a container from elsewhere that it's in.
fn Walker.paths_inside(self, object: TermId) -> List<Path> {
  var found = List<Path>(), seen = Set.of([object]), pending = seen.keys()
  while pending.pop() is some(root) {
    for path in @paths(Path { root, steps: [:key(none)] }) {
      if path.steps.is_empty() and seen.add(path.root) { pending.push(path.root) }
      if path.root != root or root == object { found.push(path) }
    }
  }

  found
}

// An object's value, for a blank or a call, either of which may show all that's inside it.
fn Walker.whole(edit self, reference: TermId) -> TermId {
  value = @current(reference)
  if @used.additions.is_empty() or @terms.has_phrase(value) or not @may_change(value) {
    return value
  }

  for path in @paths_inside(reference) {
    additions = (@used.additions.get(path.root) else continue).filter(
      addition => may_lead_to(path.steps, addition.steps)
    )
    if additions.keys().any(addition => @has_words(addition)) { return @terms.add(:hiding(value)) }
  }

  value
}
