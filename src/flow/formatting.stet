// The % operator, str.format and the other string methods, as terms.
part of flow

fn Walker.percent(edit self, template: TermId, operand: Part) -> TermId {
  @terms.add(:filled(Filling {
    style: :percent,
    template,
    positional: operand,
    named: [operand.term],
  }))
}

// Returns none unless the call fills in a template.
fn Walker.format_call(edit self, invocation: Invocation) -> TermId? {
  template = (try invocation.receiver).term
  if not @terms.is_text(template) { return none }
  named = match invocation.last_name() {
    "format" => @keyword_sources(invocation)
    "format_map" => invocation.inputs()
    else => return none
  }

  positional = Part {
    name: invocation.arguments.last()?.name else "value",
    term: if invocation.spread is none {
      @terms.list(invocation.arguments)
    } else {
      @unknown_from(invocation.inputs())
    },
  }

  @terms.add(:filled(Filling { style: :braces, template, positional, named }))
}

// The keywords that are written out, and then any **options.
fn Walker.keyword_sources(edit self, invocation: Invocation) -> List<TermId> {
  [@keyword_mapping(invocation.keywords)] + invocation.options.map(options => options.term)
}

fn Walker.keyword_mapping(edit self, keywords: Map<Text, Part>) -> TermId {
  @terms.add(:mapping(keywords.map((keyword, part) => (@supplied(keyword).term, part))))
}

// What locals() returns, for templates that are filled from it.
fn Walker.locals(edit self) -> TermId {
  var entries = List<(TermId, Part)>()
  for place in @state.values.keys() {
    :variable(id) = place else continue
    variable = copy @module.variables[id]
    if variable.owner != @frame.function { continue }
    part = Part { name: variable.name, term: @current(@state.values[place]) }
    entries.push((@supplied(variable.name).term, part))
  }

  @terms.add(:mapping(entries))
}

// Returns none unless the call is a string method on known text.
fn Walker.method_call(edit self, invocation: Invocation) -> TermId? {
  text = try invocation.receiver
  method = try Method.from_name(invocation.last_name())
  if not @terms.is_text(text.term) or invocation.has_keywords() { return none }
  @terms.add(:edited(method, text, invocation.arguments))
}
