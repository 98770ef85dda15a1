// What code may do with a caught error, without that putting its wording in a message.
part of flow

// Whether it's a call such as `type(e)` or `getattr(e, "errno")`, which leaves out the wording.
fn Walker.asks_past_wording(self, invocation: Invocation, known: [TermId]) -> Bool {
  if invocation.arguments.is_empty() or invocation.has_keywords() { return false }
  if @terms.wording_in(copy invocation.inputs()[1..] + known).has_error { return false }
  invocation.name is "type" | "isinstance" | "hasattr"
    or (@named_attribute(invocation) is some(:attribute(name)) and not is_wording(name))
}

// Python's own ways of going through a container leave each error in its place.
fn Walker.place_errors(edit self, invocation: Invocation, result: TermId) {
  receiver = invocation.receiver?.term
  name = invocation.last_name()
  (view, container): (View, TermId) = match (receiver, invocation.arguments[..]) {
    (some(table), []) if name == "items" and @terms.has_error(table) => (:pairs, table)
    (some(text), [items])
      if name == "join"
        and not @terms.has_error(invocation.callee)
        and not @terms.has_error(text) => (:joined, items.term)
    (none, [items, ..]) if name == "enumerate" => (:numbered, items.term)
    (none, [items]) if name is "list" | "reversed" | "set" | "sorted" | "tuple" =>
      (:listed, items.term)
    else => return
  }

  _ = @terms.as_view(result, view, container)
}

// Python forgets the error's name when its handler ends. An inner function may have read it by
// then.
fn Walker.forget_caught(edit self, handler: Block) {
  module = @module
  :assign([target], value) = module.statements[handler.first() else return] else return
  (:variable(id), :caught) = (module.expressions[target], module.expressions[value]) else return
  held = @held(:variable(id))
  if @frame.has_inner_function or @terms.has_text(held) or not @terms.has_error(held) { return }
  @state.set(:variable(id), @terms.fresh())
}
