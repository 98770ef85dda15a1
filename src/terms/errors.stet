// The wording of caught errors. It's marked like any text that isn't followed, but it's tracked
// apart from that. It's in two of an error's attributes too, and it mustn't change any sentence.
part of terms

const wording_attributes: List<Text> = ["args", "message"]

pub fn Terms.has_error(self, id: TermId) -> Bool { @hidden(id).has_error }

// Returns the value. That's either new, or stands for whatever is in some place.
pub fn Terms.with_error(edit self, id: TermId) -> TermId {
  @add_hidden(id, only_error)
  @error_sources.add(id)
  id
}

// A new value may be `other` instead, and has its errors whatever the conditions on those were.
pub fn Terms.add_errors_of(edit self, id: TermId, other: TermId) {
  if not @has_error(other) { return }
  @add_contents(id, Contents {}.with_spots(@contents(other).spots()))
  @hidden_inputs.get_or_insert(id, []).push(other)
  @error_sources.add(id)
}

pub fn is_wording(attribute: Str) -> Bool { wording_attributes.has(attribute) }

// Whether the rest of a template's field, such as `.args[0]`, may lead to an error's wording.
pub fn Terms.path_has_error(self, is_from_error: Bool, path: Str) -> Bool {
  var has_error = is_from_error
  for step in path.split('.').list()[1..] {
    name = step.cut('[').0
    has_error = (has_error and is_wording(name)) or @held_in(:attribute(name)).has_error
  }

  has_error
}

// Where the value's error comes from. It's empty if that isn't just the terms that it's made from.
pub fn Terms.error_suppliers(self, id: TermId) -> List<TermId> {
  has_its_own = @error_sources.has(id) or match @get(id) {
    :attribute(_, name) => @held_in(:attribute(name)).has_error
    :lookup(lookup) => @held_under(lookup.key).has_error
    :hiding(_, added) => added.has_error
    else => false
  }

  if has_its_own { [] } else { @suppliers(id).filter(supplier => @has_error(supplier)) }
}
