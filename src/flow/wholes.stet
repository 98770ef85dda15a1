// A question such as `cart.is_empty()` may depend on anything inside its object, so a change to a
// part, such as `cart.items`, may change the answer.
part of flow

fn Walker.note_part(edit self, part: TermId, whole: TermId) {
  @used.wholes.get_or_insert(part, Set()).add(whole)
}

// Stands for all that's inside the object, and has a version of its own.
fn Walker.insides(edit self, object: TermId) -> TermId { @terms.add(:derived("insides", [object])) }

// Any object may be one of a list's items, so a comprehension depends on them all.
fn Walker.everything(edit self) -> TermId { @terms.add(:derived("everything", [])) }

fn Walker.version_of_everything(edit self) -> TermId {
  everything = @everything()
  @used.asked_about.add(everything)
  @load(:version(everything))
}

fn Walker.unsettle_wholes(edit self, part: TermId) {
  @unsettle_answers(@everything())
  if not @used.has_asked_about_insides { return }
  var found = Set.of([part]), pending: List<TermId> = [part]
  while pending.pop() is some(object) {
    for alias in [object] + @aliases(object) {
      @unsettle_answers(@insides(alias))
      for whole in @used.wholes.get(alias) else continue {
        if found.add(whole) { pending.push(whole) }
      }
    }
  }
}
