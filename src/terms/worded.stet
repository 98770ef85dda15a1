// The wording that one function may give to another, or leave for it. Each is walked by itself, so
// that wording is hidden in whatever the other one gets.
part of terms

// Somewhere that one function may leave text for another. An attribute goes by its name alone, and
// a table's entry by its key.
pub type Holder = attribute(Text) | entry(Text) | variable(VariableId)

// It only has entries that aren't empty.
pub type WordingBy<K: Key + Copy> { pub readonly entries: Map<K, Wording> }

pub fn WordingBy.new() -> WordingBy<K> { WordingBy { entries: Map() } }

pub fn WordingBy.get(self, key: K) -> Wording { @entries.get(key) else Wording {} }

// Returns whether any of it is new.
pub fn WordingBy.add(edit self, key: K, wording: Wording) -> Bool {
  from key

  before = @get(key)
  if before.covers(wording) { return false }
  @entries[key] = before.union(wording)
  true
}

pub fn WordingBy.add_all(edit self, other: WordingBy<K>) {
  from other

  for key, wording in other.entries { _ = @add(key, wording) }
}

// What each function may give back, and what may be left in each holder. A method that gives back
// an error counts as an attribute that holds one.
pub data Worded {
  functions: WordingBy<FunctionId> = WordingBy.new(),
  holders: WordingBy<Holder> = WordingBy.new(),
  methods: Set<Text> = Set(),     // the names of those that may give back words
  properties: Set<Text> = Set(),  // of other files, whether or not they give words
}

// Reading an attribute may find a method of that name, as well as what was left there.
pub fn Worded.read_from(self, holder: Holder) -> Wording {
  held = @holders.get(holder)
  if holder is :attribute(name) and @methods.has(name) { held.union(from_phrase) } else { held }
}

// What other functions may have left there.
pub fn Terms.held_in(self, holder: Holder) -> Wording { @worded.holders.get(holder) }

fn Terms.held_under(self, key: TermId) -> Wording {
  if @plain_constant(key) is some(:text(name)) { @held_in(:entry(name)) } else { Wording {} }
}

// Whether a term was made before what it comes from was known to give words.
pub fn Terms.has_missed_words(self) -> Bool {
  @own.entries.any((term, contents) => @has_gained_words(term, contents.hidden))
}

fn Terms.has_gained_words(self, term: Term, before: Wording) -> Bool {
  if term is not :attribute(_, _) | :held(_) | :function(_) | :lookup(_) { return false }
  not before.covers(@contents_of(term).hidden.without_members())
}
