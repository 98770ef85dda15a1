// Traces words back to where they come from, even through code that isn't followed.
part of terms

// The literals and the hidden texts that the values' words are in. Each is given as its original.
pub fn Terms.texts_in(self, values: [TermId]) -> Set<TermId> {
  parts =
    @reached(values, id => if @get(id).ingredients().is_empty() { [] } else { @suppliers(id) })
  texts = parts.filter(id => match @get(id) {
    :hiding(_, _) | :lookup(_) => @hidden(id).has_phrase_or_error()
    else => @may_have_words(id) and @get(id).ingredients().is_empty()
  })

  Set.of(texts.map(id => @original(id)))
}

// The originals of the values, and of all that their words may come from.
pub fn Terms.sources_of(self, values: [TermId]) -> Set<TermId> {
  Set.of(@reached(values, id => @suppliers(id)).map(id => @original(id)))
}

// Returns the condition on which one of the texts goes into the value, or none if none ever does.
pub fn Terms.when_carrying(edit self, value: TermId, texts: Set<TermId>) -> TermId? {
  (always, not_at_all) = (@add(:truth(true)), @add(:truth(false)))
  var conditions = Map<TermId, TermId>()

  // A term's suppliers are older than it is.
  for id in @reached([value], term => @suppliers(term)).keys().sorted() {
    var condition = not_at_all
    if texts.has(@original(id)) {
      condition = always
    } else if copy @get(id) is :choice(test, yes, no) {
      condition =
        @choice(test, conditions.get(yes) else not_at_all, conditions.get(no) else not_at_all)
    } else {
      for supplier in @suppliers(id) {
        other = conditions.get(supplier) else continue
        condition = if condition == not_at_all or other == always {
          other
        } else {
          @choice(other, always, condition)
        }
      }
    }

    if condition != not_at_all { conditions[id] = condition }
  }

  conditions.get(value)
}

// What a value may have been before anything was added to it, or stored in it.
pub fn Terms.first_forms(self, value: TermId) -> Set<TermId> {
  @reached([value], id => @earlier_forms(id)).filter(id => @earlier_forms(id).is_empty())
}

fn Terms.earlier_forms(self, id: TermId) -> List<TermId> {
  match @get(id) {
    :choice(_, yes, no) => [yes, no]
    :chain([first, ..], none) => [first.term]
    :stored(before, _, _) | :hiding(before, _) => [before]
    :carried(carried) => [carried.value]
    :lookup(lookup) => @findable(lookup)
    else => []
  }
}

fn Terms.may_have_words(self, id: TermId) -> Bool {
  contents = @contents(id)
  contents.has_words or contents.hidden.has_phrase_or_error() or contents.has_text_keys
}

// The terms whose words may go straight into this one. A condition's don't.
fn Terms.suppliers(self, id: TermId) -> List<TermId> {
  if not @may_have_words(id) { return [] }
  match @get(id) {
    :unknown(_) => @hidden_inputs.get(id) else []
    :derived(_, operands) => operands
    :attribute(object, name) => if @passes_on(object, name)
        or (@hidden(id).keeps_phrase and @hidden(object).keeps_phrase)
        or (@has_error(id) and @has_error(object)) {
      [object]
    } else {
      []
    }
    :slice(slice) => [slice.whole]
    :lookup(lookup) if @get(lookup.container) is :keys(_) => [lookup.container]
    :lookup(lookup) => @findable(lookup)
    :filled(filling) => [filling.template] + @field_values(filling)
    else => @get(id).ingredients()
  }
}

// The items that a lookup may find, and the unknown containers that it may find one in.
fn Terms.findable(self, lookup: Lookup) -> List<TermId> {
  var found = @candidates(lookup.container, @plain_constant(lookup.key))
  if lookup.fallback is some(fallback) { found.items.push(fallback) }
  found.terms()
}

// A template may only use some of a table, as it does of `locals()`.
fn Terms.field_values(self, filling: Filling) -> List<TermId> {
  given: List<TermId> = [filling.positional.term] + filling.named
  :literal(template) = @get(filling.template) else return given
  units = Phrase.literal(template.text, [], template.piece).units
  segments = split_template(filling.style, units) else return given
  names = segments.filter_map(segment => {
    if segment is :slot(slot) and slot.key is :keyword(name) { Constant.text(name) } else { none }
  })

  given.flat_map(source => {
    if names.is_empty() or @get(source) is not :mapping(_) { return [source] }
    names.flat_map(name => @candidates(source, name).terms())
  })
}
