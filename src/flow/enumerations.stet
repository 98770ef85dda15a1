// Enumerations that have a phrase for a value. A member that isn't named is unknown, so its wording
// is marked: by the attribute's name, and wherever the member is seen to come from the enumeration.
part of flow

// `class` is what the enumeration's name has just been given.
fn Walker.define_enumeration(edit self, enumeration: Enumeration, class: TermId) {
  module = @module
  for (attribute, values) in enumeration.attributes {
    has_phrase = values.any(value => {
      // Unlike other tuples, one such as ("new", 1) has only a lone word.
      contents = @terms.contents(@value(value))
      contents.hidden.has_phrase or (contents.has_words and contents.has_spaces)
    })

    if not has_phrase { continue }
    _ = @terms.worded.holders.add(:variable(attribute), only_phrase)
    @terms.note_members(class, module.variables[attribute].name, enumeration.is_text)
  }
}

fn Walker.mark_member_attributes(edit self) {
  module = @module
  for attribute in module.files[@file else return].member_attributes {
    @note_subject(:global(attribute))
    if not @terms.held_in(:variable(attribute)).has_phrase { continue }
    holder = Holder.attribute(module.variables[attribute].name)
    _ = @terms.worded.holders.add(holder, from_phrase)
  }
}
