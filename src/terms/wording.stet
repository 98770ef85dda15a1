// Wording that goes through code which isn't followed. No sentence lists it, so it marks its blank.
//
// There are two ways to ask about a value. `Terms.hidden` gives what's hidden in it already.
// `Terms.wording` adds the phrases that are written in it, and so gives what would be hidden in
// anything that such code made from it.
part of terms

pub data Wording {
  has_phrase: Bool = false,
  keeps_phrase: Bool = false,  // so that its methods may give one back
  has_members: Bool = false,   // it comes from an enumeration that has phrases
  has_error: Bool = false,     // a caught error or its wording, which changes no sentence
}

pub const only_phrase = Wording { has_phrase: true }
pub const only_kept = Wording { keeps_phrase: true }
pub const only_error = Wording { has_error: true }

// This is what a value has if it's made straight from a phrase.
pub const from_phrase = Wording { has_phrase: true, keeps_phrase: true }

pub fn Wording.union(self, other: Wording) -> Wording {
  Wording {
    has_phrase: @has_phrase or other.has_phrase,
    keeps_phrase: @keeps_phrase or other.keeps_phrase,
    has_members: @has_members or other.has_members,
    has_error: @has_error or other.has_error,
  }
}

pub fn Wording.is_empty(self) -> Bool { self == Wording {} }

pub fn Wording.covers(self, other: Wording) -> Bool { @union(other) == self }

// These two mark the value's own blank. The rest only mark what's read from it.
pub fn Wording.has_phrase_or_error(self) -> Bool { @has_phrase or @has_error }

pub fn Wording.without_error(self) -> Wording { Wording { ..self, has_error: false } }

pub fn Wording.without_members(self) -> Wording { Wording { ..self, has_members: false } }

pub fn Terms.hidden(self, id: TermId) -> Wording { @contents(id).hidden }

pub fn Terms.wording(self, id: TermId) -> Wording {
  contents = @contents(id)

  // A lone word is far more often a key or a code than something to translate.
  is_phrase = contents.has_words and (contents.has_spaces or contents.nesting > 0)
  if is_phrase { contents.hidden.union(from_phrase) } else { contents.hidden }
}

pub fn Terms.wording_in(self, values: [TermId]) -> Wording {
  var wording = Wording {}
  for id in values { wording = wording.union(@wording(id)) }
  wording
}
