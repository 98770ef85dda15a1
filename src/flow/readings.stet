// Tests that only read a value. Each has one answer until that value may have changed.
part of flow

// What a pattern looks at. It's unknown even for a list that's written out, since a call may have
// changed that.
fn Walker.snapshot(edit self, object: TermId, looks_inside: Bool) -> TermId {
  value = @whole(object)
  snapshot = @terms.add(:derived("snapshot", [value, @version_read([object], looks_inside)]))
  @note_part(snapshot, object)
  @with_items_of(snapshot, [value])
}

// An object may also change through a container that it's in, or a variable that functions share.
fn Walker.version_read(edit self, objects: [TermId], looks_inside: Bool) -> TermId {
  var reaching = Set.of(objects)
  for object in objects { reaching.extend(@paths(object).map(path => path.root)) }
  var versions = objects.map(object => @whole(object)) + @versions(reaching.keys(), looks_inside)
  if @is_shared(reaching) { versions.push(@version_of_everything()) }

  // This hides no text, and differs from an earlier one on every branch if it does on any.
  @terms.add(:conjunction(versions))
}

fn Walker.is_shared(self, objects: Set<TermId>) -> Bool {
  module = @module
  @state.values.any((place, value) => {
    objects.has(value) and place is :variable(id) and module.variables[id].is_shared
  })
    or objects.any(object => {
      (@sharing.links.get(object) else return false).any(link => {
        link.holder is :variable(id) and module.variables[id].is_shared
      })
    })
}
