// Lists and other objects that are inside a list or a table.
//
// An item has a reference to its object, and what that held when it was put there. The second is
// brought up to date whenever the container is read.
part of flow

fn Walker.listed_item(edit self, id: ExpressionId) -> Part {
  @as_item(blank_name(@module, id), @reference(id))
}

// A text, a constant or a tuple that's written out can't change, and so needs no reference.
fn Walker.as_item(edit self, name: Str, reference: TermId) -> Part {
  term = @current(reference)
  if @terms.is_text(term)
      or @terms.tested_constant(term) is not none
      or @terms.kind(reference) == :tuple {
    return Part { name, term }
  }

  object = if @needs_reference(reference) { @lasting(term) } else { reference }
  @inner.add(object)
  Part { name, term, object }
}

// The same as `allocate`, but the list takes no room in the state until it's changed.
fn Walker.lasting(edit self, value: TermId) -> TermId {
  if not @needs_reference(value) { return value }
  reference = @terms.fresh()
  @settled[:contents(reference)] = value
  @note_allocated(reference, value)
  reference
}

fn Walker.note_change(edit self, object: TermId) {
  if @inner.has(object) { @has_changed_inner = true }
}

// A container for asking about its length or its keys, which no change inside an item affects.
fn Walker.outline(self, reference: TermId) -> TermId { @contents_in(@state, reference) }

// Returns a reference to the item. If it may be one of several lists, that's merged from them.
fn Walker.look_up(edit self, lookup: Lookup) -> TermId {
  if @certain_item(lookup)?.object is some(object) { return object }
  found = @terms.add(:lookup(lookup))
  if not @terms.is_collection(found) { return @indexed(found) }

  key = @terms.plain_constant(lookup.key)
  found_in = @terms.candidates(lookup.container, key)
  var items = found_in.items
  if lookup.fallback is some(item) { items.push(item) }
  objects = Set.of(items.filter_map(item => item.object))
  if objects.is_empty() { return @indexed(found) }

  merged = @terms.fresh()
  @state.set(:contents(merged), found)
  sides =
    objects.keys().map(object => Side { condition: @terms.add(:finds(found, object)), object })
  @note_sides(merged, sides)
  if found_in.unknown.is_empty() { return merged }
  for container in found_in.unknown { @note_origin(merged, :item(container, :key(key))) }
  @indexed(merged)
}

// Returns none unless the key finds the same item on every branch.
fn Walker.certain_item(self, lookup: Lookup) -> read Part? {
  terms = @terms
  if not terms.contents(lookup.container).has_objects { return none }
  key = terms.original(lookup.key)
  match terms.get(lookup.container) {
    :stored(_, stored_key, value) if terms.original(stored_key) == key => value
    :mapping(entries) =>
      (try entries.first_where(((entry_key, _)) => terms.original(entry_key) == key)).1
    :list(items, :list | :tuple) if terms.get(key) is :number(at) =>
      items.get(if at < 0 { items.size + at } else { at })
    :chain([.., last], _)
      if terms.get(key) == :number(-1) and terms.get(last.term) is :list(items, :list | :tuple) =>
        items.last()
    else => none
  }
}

// The objects that the values hold, however deep.
fn Walker.inner_objects(self, take values: List<TermId>) -> List<TermId> {
  var found = Set<TermId>(), seen = Set<TermId>(), pending = values
  while pending.pop() is some(container) {
    if not @terms.contents(container).has_objects or not seen.add(container) { continue }
    for item in @terms.candidates(container, none).items {
      if item.object is some(object) { found.add(object) }
      pending.push(item.term)
    }
  }

  found.keys()
}

// The value, with what each object inside it holds now.
fn Walker.refreshed(edit self, value: TermId) -> TermId {
  if not @has_changed_inner or not @terms.contents(value).has_objects { return value }
  var found = Map<(TermId, Size), TermId>()
  @refreshed_below(value, 0, edit found) catch TooDeep(_) { @terms.fresh_with_hidden_text() }
}

// What a lookup found was copied at the time, so each lookup leaves one more level of items alone.
fn Walker.refreshed_below(
  edit self,
  value: TermId,
  levels: Size,
  edit found: Map<(TermId, Size), TermId>,
) -> TermId {
  max_depth 3000

  if not @terms.contents(value).has_objects { return value }
  if found.get((value, levels)) is some(known) { return known }

  // A list may hold itself.
  found[(value, levels)] = value
  var term = copy @terms.get(value)
  match edit term {
    :list(items, _) => for edit item in items { @refresh_item(edit item, levels, edit found) }
    :mapping(entries) => for edit entry in entries {
      @refresh_item(edit entry.1, levels, edit found)
    }
    :stored(before, _, item) => {
      before = @refreshed_below(before, levels, edit found)
      @refresh_item(edit item, levels, edit found)
    }
    :chain(lists, _) => for edit list in lists {
      list.term = @refreshed_below(list.term, levels, edit found)
    }
    :choice(_, yes, no) => {
      yes = @refreshed_below(yes, levels, edit found)
      no = @refreshed_below(no, levels, edit found)
    }
    :slice(slice) => slice.whole = @refreshed_below(slice.whole, levels, edit found)
    :keys(whole) | :hiding(whole, _) => whole = @refreshed_below(whole, levels, edit found)
    :carried(carried) => carried.value = @refreshed_below(carried.value, levels, edit found)
    :lookup(lookup) => {
      lookup.container = @refreshed_below(lookup.container, levels + 1, edit found)
      if edit lookup.fallback is some(item) { @refresh_item(edit item, levels + 1, edit found) }
    }
    else => {}
  }

  fresh = @terms.add(term)
  found[(value, levels)] = fresh
  fresh
}

fn Walker.refresh_item(
  edit self,
  edit item: Part,
  levels: Size,
  edit found: Map<(TermId, Size), TermId>,
) {
  if levels == 0 and item.object is some(object) { item.term = @outline(object) }
  item.term = @refreshed_below(item.term, max(levels - 1, 0), edit found)
}
