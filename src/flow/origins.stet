// Where an object may have come from, if the code doesn't settle which it is. A loop's `row` is
// some item of `rows`, and so may be `rows[0]`, or an item of `sorted(rows)`.
part of flow

// How an item is found in its container. Two rounds of one loop have different items.
type Step = key(Constant?) | round(loop_id: TermId, item: TermId)

type Origin =
  | same(TermId)        // it may be this object
  | item(TermId, Step)  // it may be an item of this container
  | items(TermId)       // it may have this container's items, in any order

// The way to an object, from one that it's inside.
data Path { root: TermId, steps: List<Step> }

// The items that have been read from containers, so that a change to one can find the others.
type FoundItems {
  by_root: Map<TermId, Set<(List<Step>, TermId)>> = Map(),  // each with the steps that found it
  keys_read: Map<TermId, Set<Constant?>> = Map(),           // from each of those items
}

// What's been worked out from the origins so far.
type PathCache { paths: Map<TermId, List<Path>> = Map(), supplies: Map<TermId, Supply> = Map() }

fn Step.may_match(self, other: Step) -> Bool {
  match (self, other) {
    (:key(some(:number(one))), :key(some(:number(two)))) => one == two or (one < 0) != (two < 0)
    (:key(some(one)), :key(some(two))) => one == two
    (:round(one_loop, one), :round(two_loop, two)) => one_loop != two_loop or one == two
    else => true
  }
}

// Whether these steps may lead to the others' object, or to one that it's inside.
fn may_lead_to(steps: [Step], others: [Step]) -> Bool {
  steps.size <= others.size and every at in 0..steps.size { steps[at].may_match(others[at]) }
}

fn Walker.note_origin(edit self, object: TermId, origin: Origin) {
  is_new = @known.top_levels.origins.get(object)?.has(origin) != true
    and @origins.get_or_insert(object, Set()).add(origin)

  // Equal values are one term, so the same code may give one a second origin.
  if is_new
      and (@journal.path_cache.paths.has(object) or @journal.path_cache.supplies.has(object)) {
    @journal.path_cache.paths.clear()
    @journal.path_cache.supplies.clear()
  }
}

fn Walker.origins_of(self, object: TermId) -> List<Origin> {
  (@known.top_levels.origins.get(object)?.keys() else []) + (@origins.get(object)?.keys() else [])
}

// Returns `made`.
fn Walker.with_items_of(edit self, made: TermId, containers: [TermId]) -> TermId {
  for container in containers { @note_origin(made, :items(container)) }
  made
}

// Returns `made`, which is a new container each time.
fn Walker.copy_of(edit self, made: TermId, containers: [TermId]) -> TermId {
  if @terms.get(made) is :derived(_, _) { @copies.add(made) }
  @with_items_of(made, containers)
}

// A lookup is a value and an object at once, and its new reference is to the same object.
fn Walker.note_allocated(edit self, reference: TermId, value: TermId) {
  if @terms.get(value) is :lookup(_) { @note_origin(reference, :same(value)) }
}

// Returns the item, which is now found by `possible_aliases`.
fn Walker.indexed(edit self, item: TermId) -> TermId {
  if @terms.is_text(item) or @journal.items.keys_read.has(item) { return item }
  @journal.items.keys_read[item] = Set()
  any_item = @path_to_any_item()
  for path in @own_paths(item) {
    if path.root != item and path != any_item {
      @journal.items.by_root.get_or_insert(path.root, Set()).add((path.steps, item))
    }
  }

  item
}

// The other references so far that may be to the same object, because of where each came from.
fn Walker.possible_aliases(edit self, object: TermId) -> Set<TermId> {
  var found = Set<TermId>()
  any_item = @path_to_any_item()
  for side in @with_sides(object) {
    for path in @own_paths(side) {
      if path.steps.is_empty()
          and path.root != side
          and path != any_item
          and not @is_nameless(path.root) {
        found.add(path.root)
      }

      for (steps, item) in @journal.items.by_root.get(path.root) else continue {
        if item != side and steps.size == path.steps.size and may_lead_to(steps, path.steps) {
          found.add(item)
        }
      }
    }
  }

  found
}

// The reference itself, and each object that it's known to stand for on some branch.
fn Walker.with_sides(self, reference: TermId) -> Set<TermId> {
  reached(@journal.merges.sources, Set.of([reference]))
}

// Every way that there may be to the object.
fn Walker.paths(edit self, object: TermId) -> List<Path> {
  @with_sides(object).keys().flat_map(side => @own_paths(side))
}

// The same, apart from those to the sides of a merged reference.
fn Walker.own_paths(edit self, object: TermId) -> List<Path> {
  // An item of a table that has some text in it may still be a list.
  is_lookup = @terms.get(object) is :lookup(_)
  if not is_lookup and not @may_change(object) { return [] }
  own = Path { root: object, steps: [] }
  if not is_lookup and not @origins.has(object) and not @known.top_levels.origins.has(object) {
    return [own]
  }

  @traced_paths(own) catch TooDeep(_) { [own, @path_to_any_item()] }
}

// An object isn't looked for any deeper than this. With more paths than that, it may be any item.
const max_path_steps = 4
const max_paths = 24

fn Walker.path_to_any_item(edit self) -> Path { Path { root: @everything(), steps: [] } }

fn Walker.is_item(self, path: Path) -> Bool {
  not path.steps.is_empty() or @inner.has(path.root) or @journal.items.keys_read.has(path.root)
}

fn Walker.traced_paths(edit self, own: Path) -> List<Path> {
  max_depth 1000

  object = own.root
  if @journal.path_cache.paths.get(object) is some(known) { return known }

  // A container may hold itself.
  @journal.path_cache.paths[object] = [own]
  var found = Set.of([own])
  for origin in @origins_of(object) {
    match origin {
      :same(other) => found.extend(@paths(other))
      :item(container, step) => found.extend(@item_paths(container, step))
      :items(_) => {}
    }
  }

  if copy @terms.get(object) is :lookup(lookup) {
    found.extend(@item_paths(lookup.container, :key(@terms.plain_constant(lookup.key))))
    if lookup.fallback is some(item) { found.extend(@paths(item.reference())) }
  }

  any_item = @path_to_any_item()
  if found.size > max_paths or found.has(any_item) {
    found.retain(
      path => path == own or (path.steps.is_empty() and @terms.is_collection(@outline(path.root)))
    )
    found.add(any_item)
  }

  @journal.path_cache.paths[object] = found.keys()
  found.keys()
}

// Where a container's items may be from: the objects that were `written` in some lists and tables,
// or the insides of containers from `elsewhere`. With each is whether positions may have moved.
type Supply {
  written: Set<(TermId, Bool)> = Set(),
  elsewhere: Set<(Path, Bool)> = Set(),
  is_any_item: Bool = false,
}

fn Supply.add(edit self, other: Supply, is_moved: Bool) {
  for (value, was_moved) in other.written { @written.add((value, is_moved or was_moved)) }
  for (path, was_moved) in other.elsewhere { @elsewhere.add((path, is_moved or was_moved)) }
  @note_size(other.is_any_item)
}

fn Supply.note_size(edit self, is_any_item: Bool) {
  if is_any_item or @is_any_item or @written.size + @elsewhere.size > max_paths {
    self = Supply { is_any_item: true }
  }
}

fn Step.after(self, is_moved: Bool) -> Step {
  if is_moved and self is :key(some(:number(_))) { :key(none) } else { self }
}

// The ways to what one step finds in a container.
fn Walker.item_paths(edit self, container: TermId, step: Step) -> List<Path> {
  supply = @supply(container) catch TooDeep(_) { Supply { is_any_item: true } }
  if supply.is_any_item { return [@path_to_any_item()] }
  var found = List<Path>()
  for (path, is_moved) in supply.elsewhere {
    if path.steps.size < max_path_steps {
      found.push(Path { ..path, steps: path.steps + [step.after(is_moved)] })
    }
  }

  for (value, is_moved) in supply.written {
    wanted = if step.after(is_moved) is :key(key) { key } else { none }
    for item in @terms.candidates(value, wanted).items {
      if item.object is not none or @terms.contents(item.term).has_objects {
        found.append(@paths(item.reference()))
      }
    }
  }

  found
}

fn Walker.supply(edit self, container: TermId) -> Supply {
  max_depth 3000

  if @journal.path_cache.supplies.get(container) is some(known) { return known }
  @journal.path_cache.supplies[container] = Supply {}
  var supply = Supply {}
  found = @terms.candidates(container, none)
  if @terms.contents(container).has_objects and not found.items.is_empty() {
    supply.written.add((container, false))
  }

  for other in found.unknown {
    if supply.is_any_item { break }
    if other != container { supply.add(@supply(other), found.is_moved) }
  }

  if found.unknown.has(container) {
    for origin in @origins_of(container) {
      if origin is :items(other) { supply.add(@supply(other), is_moved: true) }
    }

    // A copy or a later state of a container from elsewhere goes by that one's paths.
    any_item = @path_to_any_item()
    is_copy = not supply.elsewhere.is_empty()
    for path in @paths(container) {
      supply.note_size(path == any_item)
      if supply.is_any_item { break }
      if path.root == container and is_copy { continue }
      if not @terms.is_collection(path.root) or @terms.get(path.root) is :lookup(_) {
        supply.elsewhere.add((path, false))
      }

      if path.steps.is_empty() and path.root != container {
        supply.add(@supply(@outline(path.root)), is_moved: false)
      }
    }
  }

  @journal.path_cache.supplies[container] = supply
  supply
}

fn Walker.may_change(self, value: TermId) -> Bool {
  not @terms.is_text(value) and @terms.tested_constant(value) is none
}
