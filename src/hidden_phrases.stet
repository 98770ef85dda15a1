// Phrases that a value may have, though it isn't made from them by code that's followed.
part of terms

// The same as `hidden_in`, apart from caught errors.
pub fn Terms.phrases_in(self, values: [TermId]) -> Contents {
  Contents { ..@hidden_in(values), has_error: false }
}

// The value may be any of the others instead.
pub fn Terms.add_phrases_of(edit self, id: TermId, others: [TermId]) {
  sources = others.filter(other => @phrases_in([other]) != Contents {})
  if sources.is_empty() { return }
  @add_contents(id, @phrases_in(sources))
  @hidden_inputs.get_or_insert(id, []).append(sources)
}

// An attribute such as `items` is an ordinary blank, unless it's called.
pub fn Terms.note_called(edit self, method: TermId) {
  :attribute(object, name) = copy @get(method) else return
  gives_phrase = @contents(object).gives_phrase()
  given = Contents {
    hides_text: gives_phrase,
    keeps_text: gives_phrase,
    has_error: @has_error(object) and (passing_methods.has(name) or wording_methods.has(name)),
  }

  if given.is_hiding() { @add_contents(method, given) }
}

// A constant, or a list that's written out, is one term with every equal one, and so is left alone.
pub fn Terms.note_kept(edit self, id: TermId) {
  if @tested_constant(id) is none and not @is_collection(id) and @get(id) is not :unbound {
    @add_contents(id, Contents { keeps_text: true })
  }
}

// The enumeration's members have phrases in this attribute.
pub fn Terms.note_members(edit self, class: TermId, attribute: Str, is_text: Bool) {
  @member_attributes.add(attribute)
  @add_contents(class, Contents { has_members: true, hides_text: is_text, keeps_text: is_text })
}

pub fn Terms.is_members_wording(self, object: TermId, attribute: Str) -> Bool {
  owner = @contents(object)
  is_table = attribute is "__members__" | "_member_map_" | "_value2member_map_"
  owner.has_members and (@member_attributes.has(attribute) or (is_table and owner.hides_text))
}

// A loop that stores a phrase in `job["note"]` doesn't put one in `job["id"]`. The unknown table
// may be any of the others.
pub fn Terms.note_phrase_keys(edit self, table: TermId, others: [TermId]) {
  if not @contents(table).hides_text { return }
  var keys = Set<Text>()
  for id in @reached(others, other => @earlier_forms(other)) {
    if not @contents(id).has_own_phrase() { continue }
    match @get(id) {
      :choice(_, _, _) => {}
      :stored(_, key, value) => if @contents(value.term).has_own_phrase() {
        :literal(literal) = @get(key) else return
        keys.add(literal.text)
      }
      else => keys.add_all(@phrase_keys.get(id) else return)
    }
  }

  @phrase_keys[table] = keys
}

// Whether it looks in such a table by another key, and can find no phrase elsewhere.
fn Terms.misses_phrases(self, lookup: Lookup) -> Bool {
  if @phrase_keys.is_empty() { return false }
  :literal(key) = @get(lookup.key) else return false
  found = @candidates(lookup.container, Constant.text(key.text))
  worded = found.terms().filter(id => @contents(id).has_own_phrase())
  not worded.is_empty()
    and worded.all(id => found.unknown.has(id) and @phrase_keys.get(id)?.has(key.text) == false)
    and not @with_ingredients([lookup.container]).any(id => @get(id) is :hiding(_, _))
}
