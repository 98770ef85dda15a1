// Phrases that a value may have, though it isn't made from them by code that's followed.
part of terms

fn Terms.hidden_in_attribute(self, object: TermId, name: Str) -> Wording {
  is_of_member = @is_members_wording(object, name)
  is_passed_on = @passes_on(object, name)
  @worded.read_from(:attribute(name)).union(Wording {
    has_phrase: is_of_member or is_passed_on,
    keeps_phrase: is_of_member or (is_passed_on and @wording(object).keeps_phrase),
    has_members: @hidden(object).has_members,
    has_error: @has_error(object) and is_wording(name),
  })
}

// An object that was given a phrase, such as a window's title, doesn't have it in every field.
fn Terms.passes_on(self, object: TermId, attribute: Str) -> Bool {
  owner = @contents(object)
  gives_keys = owner.has_text_keys and attribute == "items"
  owner.has_words
    or (owner.hidden.has_phrase and by_last_name(attribute).passing == :everything)
    or gives_keys
}

pub fn Terms.fresh_with_hidden_text(edit self, inputs: [TermId] = []) -> TermId {
  @fresh_from(inputs, @wording_in(inputs).union(only_phrase))
}

pub fn Terms.fresh_from(edit self, inputs: [TermId], hidden: Wording) -> TermId {
  id = @push(:unknown(@size()), Contents { hidden })
  sources = inputs.filter(input => @wording(input).has_phrase_or_error())
  if not sources.is_empty() { @hidden_inputs[id] = sources }
  id
}

fn Terms.add_hidden(edit self, id: TermId, hidden: Wording) {
  @add_contents(id, Contents { hidden })
}

// Only for a value that's read from outside the code that's followed. Any other is left alone.
pub fn Terms.hide_in(edit self, id: TermId, hidden: Wording) {
  if @get(id) is not :attribute(_, _) | :lookup(_) | :derived(_, _) or @has_text(id) { return }
  @add_hidden(id, hidden)
  if hidden.has_error { @error_sources.add(id) }
}

// The value may be any of the others instead.
pub fn Terms.add_phrases_of(edit self, id: TermId, others: [TermId]) {
  sources = others.filter(other => not @wording(other).without_error().is_empty())
  if sources.is_empty() { return }
  @add_hidden(id, @wording_in(sources).without_error())
  @hidden_inputs.get_or_insert(id, []).append(sources)
}

// An attribute such as `items` is an ordinary blank, unless it's called.
pub fn Terms.note_called(edit self, method: TermId) {
  :attribute(object, name) = copy @get(method) else return
  gives_phrase = @wording(object).keeps_phrase
  given = Wording {
    has_phrase: gives_phrase,
    keeps_phrase: gives_phrase,
    has_error: @has_error(object) and by_last_name(name).passing is not none,
  }

  if given.has_phrase_or_error() { @add_hidden(method, given) }
}

// A constant, or a list that's written out, is one term with every equal one, and so is left alone.
pub fn Terms.note_kept(edit self, id: TermId) {
  if @tested_constant(id) is none and not @is_collection(id) and @get(id) is not :unbound {
    @add_hidden(id, only_kept)
  }
}

// The enumeration's members have phrases in this attribute.
pub fn Terms.note_members(edit self, class: TermId, attribute: Str, is_text: Bool) {
  @member_attributes.add(attribute)
  @add_hidden(class, Wording { has_members: true, has_phrase: is_text, keeps_phrase: is_text })
}

pub fn Terms.is_members_wording(self, object: TermId, attribute: Str) -> Bool {
  owner = @hidden(object)
  is_table = attribute is "__members__" | "_member_map_" | "_value2member_map_"
  owner.has_members and (@member_attributes.has(attribute) or (is_table and owner.has_phrase))
}

// A loop that stores a phrase in `job["note"]` doesn't put one in `job["id"]`. The unknown table
// may be any of the others.
pub fn Terms.note_phrase_keys(edit self, table: TermId, others: [TermId]) {
  if not @hidden(table).has_phrase { return }
  var keys = Set<Text>()
  for id in @reached(others, other => @earlier_forms(other)) {
    if not @wording(id).has_phrase { continue }
    match @get(id) {
      :choice(_, _, _) => {}
      :stored(_, key, value) => if @wording(value.term).has_phrase {
        :literal(literal) = @get(key) else return
        keys.add(literal.text)
      }
      else => keys.add_all(@phrase_keys.get(id) else return)
    }
  }

  @phrase_keys[table] = keys
}

// Whether it looks in such a table by another key, and can find no phrase elsewhere.
fn Terms.misses_phrases(self, lookup: Lookup) -> Bool {
  if @phrase_keys.is_empty() { return false }
  :literal(key) = @get(lookup.key) else return false
  found = @candidates(lookup.container, Constant.text(key.text))
  worded = found.terms().filter(id => @wording(id).has_phrase)
  not worded.is_empty()
    and worded.all(id => found.unknown.has(id) and @phrase_keys.get(id)?.has(key.text) == false)
    and not @with_ingredients([lookup.container]).any(id => @get(id) is :hiding(_, _))
}
