// Tests that only read a value. Each has one answer until that value may have changed.
part of flow

// What a pattern looks at. It's unknown even for a list that's written out, since a call may have
// changed that.
fn Walker.snapshot(edit self, object: TermId, looks_inside: Bool) -> TermId {
  value = @whole(object)
  snapshot =
    @terms.add(:derived(:operation(:snapshot), [value, @version_read([object], looks_inside)]))
  @note_part(snapshot, object)
  @with_items_of(snapshot, [value])
}

// An object may also change through a container that it's in, or a variable that functions share.
fn Walker.version_read(edit self, objects: [TermId], looks_inside: Bool) -> TermId {
  var reaching = Set.of(objects)
  for object in objects { reaching.extend(@paths(object).map(path => path.root)) }
  var versions = objects.map(object => @whole(object)) + @versions(reaching.keys(), looks_inside)
  if @is_shared(reaching) { versions.push(@version_of_everything()) }

  // This hides no text, and differs from an earlier one on every branch if it does on any.
  @terms.add(:conjunction(versions))
}

fn Walker.is_shared(self, objects: Set<TermId>) -> Bool {
  module = @module
  @state.values.any((place, value) => {
    objects.has(value) and place is :variable(id) and module.variables[id].is_shared
  })
    or objects.any(object => {
      (@sharing.links.get(object) else return false).any(link => {
        link.holder is :variable(id) and module.variables[id].is_shared
      })
    })
}

// As in `map(str.lower, names)`.
fn Walker.maps_a_reading(self, call: Call, invocation: Invocation) -> Bool {
  ("map" | "filter", [function, _]) = (invocation.name[..], call.arguments[..]) else return false
  only_converts(dotted_name(@module, function))
    or @terms.get(invocation.arguments[0].term) is :nothing
}

// Returns none unless it's one of Python's own calls that only read, and so changes nothing.
fn Walker.reading_call(edit self, call: Call, invocation: Invocation) -> TermId? {
  reading = if @maps_a_reading(call, invocation) {
    Reading.into_copy
  } else {
    try invocation.habits.reading
  }

  if invocation.references.any(object => @with_sides(object).has_any(@iterators))
      or not @known.callees.of(@module, call.line.file, call.callee).is_empty() {
    return none
  }

  var operands = invocation.sources()
  if reading.reads_object {
    operands.push(@version_read(invocation.references, looks_inside: reading is :of_object))
  }

  question = @terms.add(:derived(:reading(invocation.keyword_names()), operands))
  result = @with_origins(invocation, @unknown_from(invocation.sources()))
  if not reading.is_new {
    @terms.note_form(result, "answer", [question])
    return result
  }

  first = @journal.questions.readings.get_or_insert(question, result)
  @terms.note_form(result, "like", [first])
  if first == result { return result }

  // They have the same items, but a call may change one and not the other.
  if reading is :into_copy { @settled[:contents(result)] = first }
  for list in [first, result] { @note_container(list) }
  result
}
