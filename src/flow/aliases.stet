// After `x = a if c else b`, a change through `x` may be a change to `a`, and the other way round.
part of flow

fn Walker.note_merge(edit self, merged: TermId, sides: [TermId]) {
  if @terms.is_text(merged) { return }
  for side in sides {
    if side == merged or @terms.tested_constant(side) is not none { continue }
    if @used.containers.get(side) == true { @note_container(merged, is_stored_in: true) }
    @used.sources.get_or_insert(merged, Set()).add(side)
    @used.merges.get_or_insert(side, Set()).add(merged)
  }
}

// The other references that may be to the same object, which is about to change. What the code has
// used through this one, it may have used of theirs.
fn Walker.aliases(edit self, object: TermId, depth: Int = max_merge_depth) -> List<TermId> {
  var found = reached(@used.merges, reached(@used.sources, Set.of([object])))
  if depth > 0 and copy @terms.get(object) is :attribute(owner, name) {
    for alias in @aliases(owner, depth - 1) { found.add(@load(:attribute(alias, name))) }
  }

  if found.size == 1 { return [] }

  // A variable that's assigned again and again leaves behind references that nothing holds.
  held = Set.of(@state.values.values())
  aliases = found.keys().filter(alias => {
    alias != object and (held.has(alias) or @terms.get(alias) is not :unknown(_) | :choice(_, _, _))
  })

  for alias in aliases {
    for name in @used.attributes.get(object)?.keys() else [] { @note_attribute(alias, name) }
    if @used.containers.has(object) { @note_container(alias) }
  }

  aliases
}

fn reached(links: Map<TermId, Set<TermId>>, take found: Set<TermId>) -> Set<TermId> {
  var pending = found.keys()
  while pending.pop() is some(id) {
    for next in links.get(id) else continue {
      if not found.has(next) { pending.push(next) }
      found.add(next)
    }
  }

  found
}

fn Walker.unsettle_aliased_attribute(edit self, object: TermId, name: Str) {
  for alias in @aliases(object) {
    @unsettle(:attribute(alias, name))
    @unsettle_answers(alias)
  }
}

fn Walker.unsettle_aliased_items(edit self, object: TermId) {
  for alias in @aliases(object) {
    @unsettle_items(alias)
    @unsettle_answers(alias)
  }
}
