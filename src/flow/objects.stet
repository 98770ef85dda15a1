// Changes to objects: their attributes and their items.
//
// A variable holds a reference, which is the term that its object had at first. What the object
// holds now is kept under that, so a change is seen through every name for it.
part of flow

// What the object holds now. That's marked if words may have been added to it some other way.
fn Walker.current(edit self, reference: TermId) -> TermId {
  value = @known_contents(reference)
  added = @added_to(reference)
  if not added.has_phrase_or_error() { return value }
  marked = @terms.add(:hiding(value, added))
  if not @is_store(value) { return marked }

  // It may not be empty any more.
  @terms.choice(
    @terms.add(:derived(:is_unchanged, [reference])),
    marked,
    @terms.add(:derived(:grown, [marked])),
  )
}

// The same, but never marked.
fn Walker.known_contents(edit self, reference: TermId) -> TermId { @refreshed(@outline(reference)) }

// The lists inside the object may have changed since.
fn Walker.contents_in(self, state: State, reference: TermId) -> TermId {
  state.values.get(:contents(reference)) else @settled.get(:contents(reference)) else reference
}

// Equal lists are the same term, so each needs a reference of its own before it can be changed.
fn Walker.needs_reference(self, value: TermId) -> Bool {
  @terms.is_collection(value) or @copies.has(value)
}

fn Walker.allocate(edit self, value: TermId) -> TermId {
  if not @needs_reference(value) { return value }
  reference = @terms.fresh()
  @state.set(:contents(reference), value)
  @note_allocated(reference, value)
  reference
}

// Every None is the same term, so a call on one that can't happen mustn't change them all.
fn Walker.set_contents(edit self, object: TermId, value: TermId) {
  if @terms.tested_constant(object) is not none { return }
  @note_part(value, object)
  @note_change(object)
  @state.set(:contents(object), value)
}

fn Walker.set_attribute(edit self, object: TermId, name: Str, value: TermId) {
  @note_attribute(object, name)
  @note_stored(:attribute(name), value)
  @note_part(value, object)
  @unsettle_wholes(object)
  @unsettle_aliased_attribute(object, name)
  @state.set(:attribute(object, name), value)
  @state.set(:version(object), @terms.fresh())
  if copy @journal.questions.behind_properties.get(object) is some(stored) {
    @set_attribute(stored, name, value)
  }
}

fn Walker.set_item(edit self, container: TermId, key: ExpressionId, value: TermId) {
  // A slice is an unknown key.
  if @module.expressions[key] is not :unknown(_) { return @store(container, @value(key), value) }

  @note_container(container, is_stored_in: true)
  @note_part(value, container)
  items = @current(value)
  @change_items(container, @with_items_of(@changed_value(@current(container), [items]), [items]))
}

fn Walker.store(edit self, container: TermId, key: TermId, value: TermId) {
  @note_container(container, is_stored_in: true)
  @note_part(value, container)
  constant = @terms.plain_constant(key)
  (before, item) = (@current(container), @as_item("value", value))
  @note_key(container, constant)
  is_text = @terms.wording(item.term).has_phrase_or_error() and not @terms.is_collection(item.term)
  is_from_elsewhere =
    (is_text or @is_store(item.term)) and not @terms.candidates(before, constant).unknown.is_empty()
  if is_from_elsewhere and not is_text { @journal.used.exposed.add(value) }

  @change_items(container, @terms.add(:stored(before, key, item)), constant)

  // Text under such a key says nothing of the table's other entries.
  some(:text(name)) = constant else return
  if is_text and is_from_elsewhere {
    @note_words(:entry(name), item.term)
  } else if is_text or @terms.is_collection(item.term) {
    words = if is_text { @terms.wording(item.term) } else { Wording {} }
    @note_addition(container, item.reference(), words)
  }
}

// From here on, conditions on the object have nothing to do with the earlier ones. If it
// `is_changed` by the code right here, that goes for whatever may be the same object too.
fn Walker.forget(edit self, object: TermId, inputs: [TermId], is_changed: Bool = false) {
  @unsettle_attributes(object)
  if copy @terms.get(object) is :named(choice, _) {
    // Its attributes may have changed, but it's still the same choice.
    return @state.set(:contents(object), @terms.add(:named(choice, @terms.fresh())))
  }

  earlier = @current(object)
  contents = @changed_value(earlier, inputs)
  has_new_words = @terms.hidden(contents).has_phrase or @terms.wording_in(inputs).has_error
  if is_changed and (@terms.is_collection(earlier) or has_new_words) {
    @change_aliases(object, contents, key: none)
  } else if is_changed {
    for alias in @possible_aliases(object) {
      if @journal.items.keys_read.has(alias) or @terms.is_collection(@outline(alias)) {
        @unsettle_contents(alias, contents, key: none)
      }
    }
  } else if @terms.is_collection(earlier) {
    for alias in @aliases(object) {
      if @terms.is_collection(@outline(alias)) { _ = @share_contents(object, alias, contents) }
    }
  }

  @set_contents(object, contents)
}

// Returns whether the call was one that adds to a list in a known way.
fn Walker.grow_list(edit self, invocation: Invocation) -> Bool {
  receiver = invocation.receiver else return false
  object = invocation.receiver_reference() else return false

  // Working out the arguments may have added to it.
  list = Part { ..receiver, term: @current(object) }
  given = invocation.argument_references()
  lists: List<Part> = match (invocation.last_name(), invocation.arguments[..]) {
    ("append", [item]) => [list, @list_of(@as_item(item.name, given[0]))]
    ("add", [item]) if @terms.is_collection(list.term) => [list, @list_of(item)]
    ("extend", [items]) => [list, items]
    ("insert", [index, item]) if @terms.get(index.term) == :number(0) => [
      @list_of(@as_item(item.name, given[1])),
      list,
    ]
    ("clear", []) if @terms.is_collection(list.term) => []
    else => return false
  }

  @change_items(
    object,
    if lists.is_empty() {
      @terms.list([], @terms.kind(list.term) else :list)
    } else {
      @terms.add(:chain(lists, none))
    },
  )
  true
}
