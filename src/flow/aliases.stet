// After `x = a if c else b`, a change through `x` may be a change to `a`, and the other way round.
part of flow

// A merged reference is to this object if the condition holds, and then to none of its other sides.
data Side { condition: TermId, object: TermId }

// The references that stand for one object or another, depending on the branch.
type Merges {
  sources: Map<TermId, Set<TermId>> = Map(),      // the objects that each may be
  merged_into: Map<TermId, Set<TermId>> = Map(),  // the other way round
  sides: Map<TermId, List<Side>> = Map(),         // when it's each of them
}

// Returns a reference for a value that's one object's if the condition holds, or else the other's.
fn Walker.merged_reference(
  edit self,
  value: TermId,
  condition: TermId,
  one: TermId,
  two: TermId,
) -> TermId {
  merged = @allocate(value)
  if @terms.is_text(merged) { return merged }
  opposite = @terms.add(:negation(condition))
  @note_sides(merged, [Side { condition, object: one }, Side { condition: opposite, object: two }])
  merged
}

fn Walker.note_sides(edit self, merged: TermId, all: [Side]) {
  sides = all.filter(side => {
    side.object != merged
      and @terms.tested_constant(side.object) is none
      and not @is_nameless(side.object)
  })

  for side in sides {
    if @journal.used.containers.get(side.object) == true {
      @note_container(merged, is_stored_in: true)
    }

    @journal.merges.sources.get_or_insert(merged, Set()).add(side.object)
    @journal.merges.merged_into.get_or_insert(side.object, Set()).add(merged)
  }

  if not all.any(side => side.object == merged) { @journal.merges.sides[merged] = sides }
}

// The other references that may be to the same object, which is about to change. What the code has
// used through this one, it may have used of theirs.
fn Walker.aliases(edit self, object: TermId, depth: Int = max_merge_depth) -> List<TermId> {
  var searched = Set<TermId>()
  @new_aliases(object, depth, edit searched)
}

// The same, apart from those that are found through references that were `searched` before.
fn Walker.new_aliases(
  edit self,
  object: TermId,
  depth: Int,
  edit searched: Set<TermId>,
) -> List<TermId> {
  possible = @with_sides(object).union(@possible_aliases(object))
  var found =
    reached(@journal.merges.merged_into, possible.difference(searched), apart_from: searched)
  searched.add_all(found)
  if depth > 0 and copy @terms.get(object) is :attribute(owner, name) {
    for alias in @aliases(owner, depth - 1) { found.add(@load(:attribute(alias, name))) }
  }

  if found.all(alias => alias == object) { return [] }

  // A variable that's assigned again and again leaves behind references that nothing holds.
  held = Set.of(@state.values.values())
  aliases = found.keys().filter(alias => {
    alias != object
      and (held.has(alias)
        or @inner.has(alias)
        or @settled.has(:contents(alias))
        or @terms.get(alias) is not :unknown(_) | :choice(_, _, _))
  })

  for alias in aliases {
    if @journal.items.keys_read.has(alias) { continue }
    for name in @journal.used.attributes.get(object)?.keys() else [] {
      @note_attribute(alias, name)
    }

    if @journal.used.containers.has(object) { @note_container(alias) }
  }

  aliases
}

fn reached(
  links: Map<TermId, Set<TermId>>,
  take found: Set<TermId>,
  apart_from: Set<TermId> = Set(),
) -> Set<TermId> {
  var pending = found.keys()
  while pending.pop() is some(id) {
    for next in links.get(id) else continue {
      if not apart_from.has(next) and found.add(next) { pending.push(next) }
    }
  }

  found
}

fn Walker.unsettle_aliased_attribute(edit self, object: TermId, name: Str) {
  for alias in @aliases(object) {
    if @journal.used.attributes.get(alias)?.has(name) == true { @unsettle(:attribute(alias, name)) }
    @unsettle_answers(alias)
  }
}

// Gives a list or a table its new contents, under every name that it may have. With a `key`, only
// that item is new.
fn Walker.change_items(edit self, object: TermId, contents: TermId, key: Constant? = none) {
  @unsettle_wholes(object)
  @change_aliases(object, contents, key)

  @set_contents(object, contents)
  if key is not some(:text(_)) { @note_new_items(object, contents) }
  if copy @journal.questions.behind_properties.get(object) is some(stored) {
    @set_contents(stored, contents)
  }
}

// An alias may be the same object on one branch for certain, and perhaps on another too.
fn Walker.change_aliases(edit self, object: TermId, contents: TermId, key: Constant?) {
  possible = @possible_aliases(object)
  unsure = reached(@journal.merges.merged_into, possible)
  for alias in @aliases(object) {
    if not @share_contents(object, alias, contents) or unsure.has(alias) {
      @unsettle_contents(alias, contents, key)
    }

    @unsettle_answers(alias)
  }
}

// Returns false if it isn't known when the two references are to the same object.
fn Walker.share_contents(edit self, object: TermId, alias: TermId, contents: TermId) -> Bool {
  var found = Map<(TermId, TermId), TermId?>()
  is_same =
    (@same_list(object, alias, edit found) catch TooDeep(_) { @terms.fresh() }) else return false
  @set_contents(alias, @terms.choice(is_same, contents, @current(alias)))
  true
}

// An item that only other keys were read from has no earlier test to be confused with.
fn Walker.unsettle_contents(edit self, alias: TermId, contents: TermId, key: Constant?) {
  is_unread = key is some(:text(_))
    and @journal.items.keys_read.get(alias) is some(keys)
    and not keys.has(key)
    and not keys.has(none)
  earlier = @current(alias)
  if is_unread or not @may_change(earlier) { return }
  changed = @with_items_of(@changed_value(earlier), [contents])
  @set_contents(alias, @keeping_text(earlier, changed))
}

fn Walker.note_key(edit self, container: TermId, key: Constant?) {
  @note_container(container)
  if edit @journal.items.keys_read.get(container) is some(keys) { keys.add(key) }
}

// The condition on which two references are to one list. It's none if no merge makes them so.
fn Walker.same_list(
  edit self,
  first: TermId,
  second: TermId,
  edit found: Map<(TermId, TermId), TermId?>,
) -> TermId? {
  max_depth 200

  if first == second { return @terms.add(:truth(true)) }
  (older, newer) = (min(first, second), max(first, second))
  if found.get((older, newer)) is some(known) { return known }
  (merged, other) = if @journal.merges.sides.has(newer) { (newer, older) } else { (older, newer) }
  sides = copy try @journal.merges.sides.get(merged)
  var is_same: TermId? = none
  for side in reverse sides {
    if_side = @same_list(side.object, other, edit found) else continue
    is_same = @terms.choice(side.condition, if_side, is_same else @terms.add(:truth(false)))
  }

  found[(older, newer)] = is_same
  is_same
}
