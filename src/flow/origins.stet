// Where an object may have come from, if the code doesn't settle which it is. A loop's `row` is
// some item of `rows`, and so may be `rows[0]`, or an item of `sorted(rows)`.
part of flow

// How an item is found in its container. Two rounds of one loop have different items.
type Step = key(Constant?) | round(loop_id: TermId, item: TermId)

type Origin =
  | same(TermId)        // it may be this object
  | item(TermId, Step)  // it may be an item of this container
  | items(TermId)       // it may have this container's items, in any order

// The way to an object, from one that it's inside.
data Path { root: TermId, steps: List<Step> }

fn Step.may_match(self, other: Step) -> Bool {
  match (self, other) {
    (:key(some(:number(one))), :key(some(:number(two)))) => one == two or (one < 0) != (two < 0)
    (:key(some(one)), :key(some(two))) => one == two
    (:round(one_loop, one), :round(two_loop, two)) => one_loop != two_loop or one == two
    else => true
  }
}

// Whether these steps may lead to the others' object, or to one that it's inside.
fn may_lead_to(steps: [Step], others: [Step]) -> Bool {
  steps.size <= others.size and every at in 0..steps.size { steps[at].may_match(others[at]) }
}

fn Walker.note_origin(edit self, object: TermId, origin: Origin) {
  @origins.get_or_insert(object, Set()).add(origin)
}

// Returns `made`.
fn Walker.with_items_of(edit self, made: TermId, containers: [TermId]) -> TermId {
  for container in containers { @note_origin(made, :items(container)) }
  made
}

// A lookup is a value and an object at once, and its new reference is to the same object.
fn Walker.note_allocated(edit self, reference: TermId, value: TermId) {
  if @terms.get(value) is :lookup(_) { @note_origin(reference, :same(value)) }
}

// Returns the item, which is now found by `possible_aliases`.
fn Walker.indexed(edit self, item: TermId) -> TermId {
  if @terms.is_text(item) or @used.keys_read.has(item) { return item }
  @used.keys_read[item] = Set()
  for path in @paths(Path { root: item, steps: [] }) {
    if path.root != item {
      @used.items.get_or_insert(path.root, Set()).add((path.steps, item))
    }
  }

  item
}

// The references so far that may be to the same object, because of where each came from.
fn Walker.possible_aliases(self, object: TermId) -> Set<TermId> {
  var found = Set<TermId>()
  for path in @paths(Path { root: object, steps: [] }) {
    if path.steps.is_empty() and not @is_nameless(path.root) { found.add(path.root) }
    for (steps, item) in @used.items.get(path.root) else continue {
      if steps.size == path.steps.size and may_lead_to(steps, path.steps) { found.add(item) }
    }
  }

  found
}

// An object that's deeper than this isn't looked for, and past this many ways from one container,
// its keys aren't told apart.
const max_path_steps = 8
const max_paths_per_root = 16

// Every way that there may be to the same object. If it `leaves_sides`, that's apart from the
// objects that a merged reference is known to stand for.
fn Walker.paths(self, start: Path, leaves_sides: Bool = false) -> List<Path> {
  var found = List<Path>(), pending: List<Path> = [start]
  var seen = Set<Path>(), counts = Map<TermId, Int>()
  while pending.pop() is some(next) {
    var path = next
    if (counts.get(path.root) else 0) >= max_paths_per_root {
      path.steps = path.steps.map(_ => Step.key(none))
    }

    if path.steps.size > max_path_steps or not @may_change(path.root) or not seen.add(path) {
      continue
    }

    counts.increment(path.root)
    pending.append(@paths_behind(path))
    if not (leaves_sides and path == start) and @used.sources.get(path.root) is some(sources) {
      for root in sources { pending.push(Path { ..path, root }) }
    }

    if path.steps.is_empty() or not @terms.is_collection(path.root) { found.push(path) }
  }

  found
}

// Other ways to the same object, which start one step further back.
fn Walker.paths_behind(self, path: Path) -> List<Path> {
  (root, steps) = (path.root, path.steps)
  var behind = List<Path>()
  for origin in @origins.get(root)?.keys() else [] {
    match origin {
      :same(other) => behind.push(Path { root: other, steps })
      :item(container, step) => behind.push(Path { root: container, steps: [step] + steps })
      :items(container) => if steps is [first, ..] {
        moved = if first is :key(some(:number(_))) { Step.key(none) } else { first }
        behind.push(Path { root: container, steps: [moved] + steps[1..] })
      }
    }
  }

  if @terms.get(root) is :lookup(lookup) {
    step = Step.key(@terms.plain_constant(lookup.key))
    behind.push(Path { root: lookup.container, steps: [step] + steps })
    if lookup.fallback is some(item) { behind.push(Path { root: item.reference(), steps }) }
  }

  [first, ..] = steps else return behind
  contents = @outline(root)
  if contents != root { behind.push(Path { root: contents, steps }) }
  if @terms.get(root) is :lookup(_) { return behind }

  found = @terms.candidates(root, if first is :key(key) { key } else { none })
  for item in found.items {
    behind.push(Path { root: item.reference(), steps: copy steps[1..] })
  }

  for container in found.unknown { behind.push(Path { root: container, steps }) }
  behind
}

fn Walker.may_change(self, value: TermId) -> Bool {
  not @terms.is_text(value) and @terms.tested_constant(value) is none
}

// Python's own functions and methods that give back what's in a container, by what they give.
table Giving  | names: List<Text> {
  items       | ["ChainMap", "OrderedDict", "chain", "copy", "defaultdict", "deque", "dict", "filter", "islice", "iter", "list", "reversed", "sorted", "tuple", "values"]
  pairs       | ["enumerate", "items", "zip"]
  item_by_key | ["get", "pop", "popleft", "setdefault"]
  any_item    | ["choice", "max", "min", "next"]
}

fn Invocation.giving(self) -> Giving? {
  Giving.all.first_where(giving => giving.names.has(@last_name()))
}

// Returns the result of a call that isn't followed, having noted where it may be from.
fn Walker.with_origins(edit self, invocation: Invocation, result: TermId) -> TermId {
  name = invocation.last_name()
  if name == "fromkeys" and invocation.references is [_, _, item] {
    return @with_items_of(result, [@terms.list([@as_item("value", item)])])
  }

  giving = invocation.giving() else return result
  first_argument = if invocation.receiver is none { 0 } else { 1 }
  given = invocation.references[first_argument..first_argument + invocation.arguments.size]
  containers = if given.is_empty() {
    invocation.references.first_items(first_argument)
  } else {
    given
  }

  values = containers.map(container => @outline(container))
  match giving {
    :items => @with_items_of(result, values + @entries_given(invocation))
    :pairs => {
      var pair = values.map(value => Part { name: "item", term: @some_item(value) })
      if name != "zip" {
        pair = [Part { name: "key", term: @terms.fresh() }] + pair.first_items(1)
      }

      @with_items_of(result, [
        @terms.list([Part { name: "item", term: @terms.list(pair, :tuple) }]),
      ])
    }
    :item_by_key => {
      receiver = invocation.receiver else return result
      key = if given is [first, ..] { @terms.plain_constant(@outline(first)) } else { none }
      @note_origin(result, :item(receiver.term, :key(key)))
      if given is [_, default] {
        @note_origin(result, :same(@as_item("default", default).reference()))
      }

      @indexed(result)
    }
    :any_item => {
      if values is [container, ..] { @note_origin(result, :item(container, :key(none))) }
      if given.size > 1 {
        for object in given { @note_origin(result, :same(object)) }
      }

      @indexed(result)
    }
  }
}

// The tables of what a call such as `dict(errors=errors)` or `dict(pairs)` is given.
fn Walker.entries_given(edit self, invocation: Invocation) -> List<TermId> {
  first_keyword = invocation.references.size - invocation.options.size - invocation.keywords.size
  var keywords = invocation.keywords
  for at, (keyword, part) in invocation.keywords.into_list() {
    keywords[keyword] = @as_item(part.name, invocation.references[first_keyword + at])
  }

  var tables = [@keyword_mapping(keywords)] + invocation.options.map(options => options.term)
  if invocation.last_name() is "dict" | "OrderedDict" | "update"
      and invocation.arguments is [pairs] {
    tables.push(@values_of_pairs(pairs.term))
  }

  tables
}

fn Walker.values_of_pairs(edit self, pairs: TermId) -> TermId {
  value = @terms.fresh()
  @note_origin(value, :item(@some_item(pairs), :key(:number(1))))
  @terms.list([Part { name: "value", term: value }])
}

// A reference that only serves as a step on a path.
fn Walker.some_item(edit self, container: TermId) -> TermId {
  item = @terms.fresh()
  @note_origin(item, :item(container, :key(none)))
  item
}
