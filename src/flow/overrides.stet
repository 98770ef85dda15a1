// A class's text or method that a mixin, a `setattr` or the like may replace. It isn't followed,
// and even a lone word that's lost by that is marked.
part of flow

// Returns `value`, which was read from the attribute.
fn Walker.read_overridable(edit self, attribute: ExpressionId, value: TermId) -> TermId {
  variable = @module.overridden.get(attribute) else return value
  if @terms.has_text(@held(:variable(variable))) { @terms.hide_in(value, only_phrase) }

  value
}

// Such a method may show any text that it's given, or add to any list.
fn Walker.mark_inputs_of_override(edit self, call: Call, edit invocation: Invocation) {
  variable = @module.overridden.get(call.callee) else return
  if @terms.get(@load(:variable(variable))) is not :function(_) { return }
  for edit argument in invocation.arguments { @mark_text(edit argument) }
  for _, edit argument in invocation.keywords { @mark_text(edit argument) }
  for list in invocation.references {
    if @terms.is_collection(@outline(list)) and not @is_nameless(list) {
      @set_contents(list, @terms.add(:hiding(@current(list), only_phrase)))
    }
  }
}

fn Walker.mark_text(edit self, edit part: Part) {
  if @terms.contents(part.term).has_words and not @terms.wording(part.term).has_phrase_or_error() {
    part.term = @terms.add(:hiding(part.term, only_phrase))
  }
}
