// A class's text or method that a mixin, a `setattr` or the like may replace. It isn't followed,
// and even a lone word that's lost by that is marked.
part of flow

// Returns `value`, which was read from the attribute.
fn Walker.marked_if_overridden(edit self, attribute: ExpressionId, value: TermId) -> TermId {
  variable = @module.overridden.get(attribute) else return value
  if @terms.has_text(@held(:variable(variable))) {
    @terms.hide_in(value, Contents { hides_text: true })
  }

  value
}

// Such a method may show any text that it's given, or add to any list.
fn Walker.mark_if_overridden(edit self, call: Call, edit invocation: Invocation) {
  variable = @module.overridden.get(call.callee) else return
  if @terms.get(@load(:variable(variable))) is not :function(_) { return }
  for edit argument in invocation.arguments { @mark_text(edit argument) }
  for _, edit argument in invocation.keywords { @mark_text(edit argument) }
  for list in invocation.references {
    if @terms.is_collection(@outline(list)) and not @is_nameless(list) {
      @set_contents(list, @terms.add(:hiding(@current(list), Contents { hides_text: true })))
    }
  }
}

fn Walker.mark_text(edit self, edit part: Part) {
  if @terms.contents(part.term).has_words and not @terms.has_phrase(part.term) {
    part.term = @terms.add(:hiding(part.term, Contents { hides_text: true }))
  }
}
