// Objects that keep what their methods are given, as a StringIO does, though that code isn't
// followed.
part of flow

// Whether the method's object is a container, or is used like one.
fn Walker.is_keeper(self, invocation: Invocation) -> Bool {
  object = invocation.receiver_reference() else return false
  @terms.is_collection(@outline(object)) or keeps_inputs(invocation.last_name())
}

// What a method that isn't followed may leave in its object. Unless that's a keeper, it gets no
// error, and a phrase only marks the object itself. Both are passed around just to be logged or
// handled.
fn Walker.kept_inputs(edit self, invocation: Invocation) -> List<TermId> {
  is_keeper = @is_keeper(invocation)
  invocation.inputs().map(input => {
    wording = @terms.wording(input)
    if is_keeper or not (wording.has_error or wording.keeps_phrase) { return input }
    @terms.fresh_from([input], Wording { has_phrase: wording.has_phrase })
  })
}

fn Walker.note_keeper(edit self, invocation: Invocation, is_result_unused: Bool) {
  object = invocation.receiver_reference() else return
  if not @terms.wording_in(invocation.inputs()).keeps_phrase or not @is_keeper(invocation) {
    return
  }

  // What's written to `sys.stderr` mustn't mark every other `stderr`.
  if not invocation.name.starts_with("sys.") { @journal.holders.keepers.add(object) }

  // Otherwise the object is about to get new contents, which have the phrase.
  if not is_result_unused {
    for side in @with_sides(object) { @terms.note_kept(@outline(side)) }
  }
}

// A function has ended, and others may find its keepers in their holders.
fn Walker.share_keepers(edit self) {
  for object in copy @journal.holders.keepers {
    for path in @paths(object) {
      for link in @sharing.links.get(path.root) else continue {
        if may_lead_to(link.steps, path.steps) {
          _ = @terms.worded.holders.add(link.holder, only_kept)
        }
      }
    }
  }
}
