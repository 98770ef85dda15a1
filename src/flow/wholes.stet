// A question such as `cart.is_empty()` may depend on anything inside its object, so a change to a
// part, such as `cart.items`, may change the answer.
part of flow

// What it takes to tell whether a question still has its earlier answer.
type Questions {
  wholes: Map<TermId, Set<TermId>> = Map(),  // the objects that each has been found in
  has_asked_about_insides: Bool = false,
  first_answers: Map<(TermId, TermId), TermId> = Map(),  // for each helper and what it returned
  behind_properties: Map<TermId, TermId> = Map(),  // where a change to each answer is kept
  readings: Map<TermId, TermId> = Map(),  // the first list that each call such as `set(names)` made
}

fn Walker.note_part(edit self, part: TermId, whole: TermId) {
  @journal.questions.wholes.get_or_insert(part, Set()).add(whole)
}

// Stands for all that's inside the object, and has a version of its own.
fn Walker.insides(edit self, object: TermId) -> TermId { @terms.add(:derived(:insides, [object])) }

// What an answer about these objects depends on, apart from the objects themselves.
fn Walker.versions(edit self, objects: [TermId], looks_inside: Bool) -> List<TermId> {
  insides = if looks_inside { objects.map(id => @insides(id)) } else { [] }
  @journal.questions.has_asked_about_insides =
    @journal.questions.has_asked_about_insides or not insides.is_empty()
  asked = copy objects + insides
  @journal.used.asked_about.extend(asked)
  asked.map(reference => @load(:version(reference)))
}

// A property is such a question too. `stored` is what it would hold if it were a plain attribute,
// and it may well give back the text that was put there.
fn Walker.property(edit self, owner: TermId, stored: TermId) -> TermId {
  var answer = @terms.add(:derived(:property, [stored] + @versions([owner], looks_inside: true)))
  if @terms.has_text(@current(stored))
      or not @changed_attributes(@state, stored, max_merge_depth).is_empty() {
    is_kept = @terms.add(:derived(:is_kept, [answer]))
    answer = @merged_object(is_kept, @state, stored, @state, answer, max_merge_depth)
  }

  @note_part(answer, owner)
  if not @terms.is_text(answer) { @journal.questions.behind_properties[answer] = stored }
  answer
}

// Any object may be one of a list's items, so a comprehension depends on them all.
fn Walker.everything(edit self) -> TermId { @terms.add(:derived(:everything, [])) }

fn Walker.version_of_everything(edit self) -> TermId {
  everything = @everything()
  @journal.used.asked_about.add(everything)
  @load(:version(everything))
}

fn Walker.unsettle_wholes(edit self, part: TermId) {
  @unsettle_answers(@everything())
  if not @journal.questions.has_asked_about_insides { return }
  var found = Set.of([part]), pending: List<TermId> = [part]

  // Objects that have been used in the same way have nothing new to pass on to an alias.
  var searches = Map<(List<Text>, Bool), Set<TermId>>()
  while pending.pop() is some(object) {
    usage =
      (@journal.used.attributes.get(object)?.keys() else [], @journal.used.containers.has(object))
    edit searched = searches.get_or_insert(usage, Set())
    for alias in [object] + @new_aliases(object, max_merge_depth, edit searched) {
      @unsettle_answers(@insides(alias))
      for whole in @journal.questions.wholes.get(alias) else continue {
        if found.add(whole) { pending.push(whole) }
      }
    }
  }
}
