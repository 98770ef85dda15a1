// Lists and dicts: their items, their length, and what a key finds in them.
part of evaluate

// Each of the `unknown_lists` that was added is one of the parts, and then the count isn't exact.
// It `may_be_longer` if more rounds of a loop could add to it.
type Items { parts: List<Part>, unknown_lists: Int = 0, may_be_longer: Bool = false }

fn Items.is_exact(self) -> Bool { @unknown_lists == 0 }

// A set's items may be equal, which is only looked into if it `needs_each_once`.
fn Evaluator.items(edit self, id: TermId, needs_each_once: Bool = false) -> Items? {
  max_depth 3000

  terms = @terms
  resolved = @resolve_in_round(id)
  is_set = terms.kind(resolved) == :set
  var found: Items = match terms.get(resolved) {
    :carried(carried) => {
      earlier = try @items(@enter_earlier_round(carried, is_read_whole: true), needs_each_once)
      Items { ..earlier, may_be_longer: earlier.may_be_longer or carried.is_unbounded }
    }
    :list(parts, _) => {
      @spend(parts.size)
      Items { parts }
    }
    :slice(slice) => try @sliced_items(slice)
    :keys(container) => try (@keys(container) else @items(container, needs_each_once))
    :chain(lists, _) => {
      var all = Items { parts: [] }
      for list in lists {
        more = @items(list.term, needs_each_once and not is_set)
          else Items { parts: [list], unknown_lists: 1 }
        if all.parts.is_empty() {
          all.parts = take more.parts
        } else {
          all.parts.append(take more.parts)
        }

        all.unknown_lists += more.unknown_lists
        all.may_be_longer = all.may_be_longer or more.may_be_longer
      }

      all
    }
    else => return none
  }

  if needs_each_once and is_set and found.is_exact() { found.parts = @each_once(found.parts) }

  found
}

// Plain constants are told apart by their values, since a set of them may be long.
fn Evaluator.each_once(edit self, parts: [Part]) -> List<Part> {
  var kept = List<Part>(), others = List<Part>(), constants = Set<Constant>()
  for part in parts {
    constant = @terms.plain_constant(part.term)
    if constant is some(known) and not constants.add(known) { continue }
    rivals = if constant is none { kept[..] } else { others[..] }
    if rivals.any(earlier => @are_equal(earlier.term, part.term)) { continue }
    kept.push(part)
    if constant is none { others.push(part) }
  }

  kept
}

fn Evaluator.is_tuple(edit self, id: TermId) -> Bool {
  max_depth 3000

  terms = @terms
  resolved = @resolve(id)
  if terms.kind(resolved) is some(kind) { return kind is :tuple }
  match terms.get(resolved) {
    :chain(lists, _) => @is_tuple(lists[0].term)
    :slice(slice) => @is_tuple(slice.whole)
    :keys(_) => false
    else => @ask_about("is tuple", [resolved])
  }
}

// Returns none unless it's a table that was written out.
fn Evaluator.keys(edit self, id: TermId) -> Items? {
  terms = @terms
  var added = List<TermId>(), container = @resolve_in_round(id)
  while terms.get(container) is :stored(before, key, _) {
    added.push(key)
    container = @resolve_in_round(before)
  }

  :mapping(entries) = terms.get(container) else return none
  @spend(entries.size * (added.size + 1) + added.size * added.size)
  var keys = entries.map(((key, _)) => key)
  for key in reverse added {
    if not keys.any(earlier => @are_equal(key, earlier)) { keys.push(key) }
  }

  Items { parts: keys.map(key => Part { name: "key", term: key }) }
}

fn Evaluator.join(edit self, separator: Part, list: Part) -> Phrase {
  items = @items(list.term, needs_each_once: true) else return @blank(list.name, list.term)
  var whole = Phrase {}
  for at, item in items.parts {
    if at > 0 { whole.add(@phrase(separator)) }
    whole.add(@phrase(item))
  }

  whole
}

// Returns none if the item isn't known. An unknown key may find any item of a table of text, or of
// lists.
fn Evaluator.look_up(edit self, lookup: Lookup) -> Part? {
  terms = @terms
  is_followed = terms.has_text(lookup.container)
    or terms.holds_lists(lookup.container)
    or (lookup.fallback is some(item) and terms.is_collection(item.term))
  if not is_followed and terms.plain_constant(lookup.key) is none { return none }

  var container = @resolve(lookup.container), list: TermId? = none
  while terms.get(container) is :stored(before, key, value) {
    if @are_equal(lookup.key, key) { return value }
    if not terms.contents(before).is_dict
        and @opposite_indexes(lookup.key, key) is some((number, other)) {
      first = list else @before_stores(before)
      if @is_same_item(first, number, other) { return value }
      list = first
    }

    container = @resolve(before)
  }

  if terms.get(container) is :mapping(entries) {
    for (key, value) in entries {
      if @are_equal(lookup.key, key) { return value }
    }
  } else {
    items = try @items(container)
    if @item_at(items, @resolve(lookup.key)) is some(item) { return item }
    if not items.is_exact() { return none }
  }

  if not is_followed { return none }
  lookup.fallback else fail Interruption.python_raises
}

fn Evaluator.finds(edit self, id: TermId, object: TermId) -> Bool {
  terms = @terms
  if terms.get(id) is :lookup(lookup) and @look_up(lookup) is some(item) {
    return item.object == object
  }

  @ask_about("is {object}", [id])
}

fn Evaluator.item_at(edit self, items: Items, index: TermId) -> Part? {
  if @terms.tested_constant(index)?.possible_number() is some(number) {
    if not items.is_exact() { return none }
    return items.parts.get(if number < 0 { items.parts.size + number } else { number })
  }

  if not items.is_exact() and @terms.is_truth_value(index) { return none }

  for at, part in items.parts {
    if @is_position(index, at, items.parts.size) { return part }
  }

  none
}

fn Evaluator.are_equal(edit self, left: TermId, right: TermId) -> Bool {
  resolved = @resolve(left)
  if resolved == right { return true }
  if (@terms.tested_constant(resolved), @terms.tested_constant(right)) is (some(ours), some(theirs))
      and ours.passes(:equals(theirs)) is some(known) {
    return known
  }

  @decide(:equal(resolved, right))
}

fn Evaluator.is_within(edit self, wanted: TermId, container: TermId) -> Bool {
  terms = @terms
  var added = List<TermId>(), first = container
  while terms.get(first) is :stored(before, key, _) {
    added.push(key)
    first = @resolve(before)
  }

  if terms.get(first) is :mapping(entries) {
    return added.any(key => @are_equal(wanted, key))
      or entries.any(((key, _)) => @are_equal(wanted, key))
  }

  if @items(container) is some(items) and items.is_exact() {
    return items.parts.any(part => @are_equal(wanted, part.term))
  }

  @ask_about("in", [wanted, container])
}

// A length is a whole number, so every test of one is a matter of how long it is at least.
fn Evaluator.length_passes(edit self, container: TermId, test: Test) -> Bool {
  match test {
    :truthy => true
    :above(limit) => @is_longer(container, limit)
    :below(limit) => limit > 1 and not @is_longer(container, limit - 1)
    :equals(:number(size)) =>
      size > 0 and @is_longer(container, size - 1) and not @is_longer(container, size)
    :equals(:member(member)) if not member.is_plain =>
      @length_passes(container, :equals(:number(member.number)))
    :equals(_) | :is_sequence => false
  }
}

// The container isn't empty.
fn Evaluator.is_longer(edit self, container: TermId, size: Int) -> Bool {
  if size <= 0 { return true }
  if @items(container, needs_each_once: true) is some(items) and items.is_exact() {
    if items.parts.size > size { return true }
    if not items.may_be_longer { return false }
  }

  @ask(@subject("len", [@identity(container, identity_depth)]), :above(size))
}
