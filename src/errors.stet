// The wording of caught errors. It's marked like any text that isn't followed, but it's tracked
// apart from that. It's in two of an error's attributes too, and it mustn't change any sentence.
part of terms

const wording_attributes: List<Text> = ["args", "message"]

// These give back some of an error's wording, as the `passing_methods` do.
const wording_methods: List<Text> = [
  "__repr__", "__str__", "casefold", "decode", "encode", "expandtabs", "getvalue", "swapcase",
  "translate", "zfill",
]

pub fn Terms.has_error(self, id: TermId) -> Bool { @contents(id).has_error }

// Returns the value. That's either new, or stands for whatever is in some place.
pub fn Terms.with_error(edit self, id: TermId) -> TermId {
  @add_contents(id, Contents { has_error: true })
  id
}

// An attribute such as `items` is an ordinary blank, unless it's called.
pub fn Terms.note_called(edit self, method: TermId) {
  if copy @get(method) is :attribute(object, name)
      and @has_error(object)
      and (passing_methods.has(name) or wording_methods.has(name)) {
    @add_contents(method, Contents { has_error: true })
  }
}

pub fn is_wording(attribute: Str) -> Bool { wording_attributes.has(attribute) }

fn Terms.attribute_has_error(self, object: TermId, name: Str) -> Bool {
  (@has_error(object) and is_wording(name)) or @held_in(:attribute(name)).has_error
}
