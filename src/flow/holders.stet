// Text that one function stores in a global or an attribute, and another shows. Each function is
// walked by itself, so the text isn't listed there, but the blank that stands for it is marked.
part of flow

fn Walker.note_stored(edit self, holder: Holder, reference: TermId) {
  if @terms.has_phrase(@current(reference)) { @worded.holders.add(holder) }
}

fn Walker.note_assigned(edit self, id: VariableId, reference: TermId) {
  module = @module
  variable = module.variables[id]
  if variable.is_attribute {
    @note_stored(:attribute(variable.name), reference)
  } else if variable.owner != @frame.function {
    @note_stored(:variable(id), reference)
  }
}

// Whatever other functions may leave in a place, as inputs for its next value.
fn Walker.left_in(edit self, place: Place) -> List<TermId> {
  match place {
    :attribute(_, name) => [@terms.add(:held(:attribute(name)))]
    :variable(id) => [@terms.add(:held(:variable(id)))]
    else => []
  }
}

// The attribute that a call of `getattr` or `setattr` names.
fn Walker.named_attribute(self, invocation: Invocation) -> Holder? {
  if invocation.name is not "getattr" | "setattr" { return none }
  :text(name) = try @terms.plain_constant((try invocation.arguments.get(1)).term) else return none
  :attribute(name)
}
