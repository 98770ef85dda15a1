// Translation helpers, such as `_` and `tr`. One stands for its argument, unless it's the client's
// own and has wording of its own. Then the argument is only a key.
part of flow

// Returns none unless the call is named like gettext or one of its relatives.
fn Walker.translated_text(edit self, invocation: Invocation) -> TermId? {
  name = if invocation.spelling == "_" { "_" } else { invocation.last_name() }
  match (name, invocation.arguments[..]) {
    ("_" | "gettext" | "gettext_lazy" | "ugettext" | "tr", [text])
      | ("pgettext" | "pgettext_lazy" | "dgettext", [_, text]) => text.term
    ("ngettext" | "ngettext_lazy" | "ungettext", [one, many, count])
        | ("npgettext" | "dngettext", [_, one, many, count]) => {
      is_one = @terms.add(:comparison(:equal, count.term, @terms.add(:number(1))))
      @terms.choice(is_one, one.term, many.term)
    }
    else => none
  }
}

// Returns what to call, if the helper may give wording that's written in the code. Even another
// file's method marks its blank, since the argument is no longer listed.
fn Walker.own_translator(edit self, call: Call, invocation: Invocation) -> TermId? {
  if copy @terms.get(invocation.callee) is :function(function) {
    return if @gives_words(function) { invocation.callee } else { none }
  }

  if call.is_from_outside or invocation.name.starts_with("gettext.") { return none }
  if not @may_give_own_wording(call, invocation) { return none }
  if @terms.hidden(invocation.callee).has_phrase {
    invocation.callee
  } else {
    @terms.fresh_with_hidden_text()
  }
}

// For a call whose function the code doesn't settle.
fn Walker.may_give_own_wording(edit self, call: Call, invocation: Invocation) -> Bool {
  named = @known.callees.of(@module, call.line.file, call.callee).map(callee => callee.function)

  // A method's object may have been made from its table.
  if not named.is_empty()
      and invocation.receiver is some(receiver)
      and @terms.hidden(receiver.term).keeps_phrase {
    return true
  }

  wrapped = @known.callees.behind(@module, call.line.file, call.callee)
  chosen = @terms.with_branches(invocation.callee).filter_map(id => {
    if @terms.get(id) is :function(function) { function } else { none }
  })

  (named + wrapped + chosen).any(function => @gives_words(function))
}

fn Walker.gives_words(edit self, function: FunctionId) -> Bool {
  @note_subject(:function(function))
  @terms.worded.functions.get(function).has_phrase
}
