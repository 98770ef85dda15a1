// A term says how a value is made, with every branch still in it. Equal terms share one id, which
// is how a condition is recognized when it's tested again.
part tracing, errors, error_spots, hidden_phrases

import unicode
import ./conditions { Constant, EnumMember }
import ./phrase { FileId, Phrase }
import ./str_methods { Method }
import ./syntax { FunctionId, Kind, Literal, NamedChoice, VariableId }
import ./templates { Style, split_template }

pub type TermId = Size

// A term that goes into a sentence, with the name of its blank should it not be text. An item of a
// list or a table also has a reference to its `object`, and `term` is what that held at the time.
pub data Part { name: Text, term: TermId, object: TermId? = none }

pub fn Part.reference(self) -> TermId { @object else @term }

// `not_at_least` is the same as `less`, except that it can hold both ways round, for sets or NaN.
pub type Relation = equal | same | less | not_at_least | within

// With no fallback, a missing key is an error.
pub data Lookup { container: TermId, key: TermId, fallback: Part? }

// `named` has the dicts in which a field's name is looked up. After %, `positional` may be a tuple
// or a single value.
pub data Filling { style: Style, template: TermId, positional: Part, named: List<TermId> }

pub data Slice { whole: TermId, from: TermId, to: TermId }

// Text that a variable brings into a round of a loop. Two rounds may not be enough to show all that
// it can be, if it `is_unbounded`, or if a message reads two slots of one round.
pub data Carried {
  value: TermId,
  round: TermId,
  slot: Size,
  is_unbounded: Bool,
  nesting: Size = 0,  // in later rounds, if that's more than in the first
}

pub type Term =
  | literal(Literal)
  | nothing
  | truth(Bool)
  | number(Int)
  | named(NamedChoice, Int)      // numbered anew when its object is changed
  | unknown(Int)                 // numbered, so that it equals no other term
  | derived(Text, List<TermId>)  // unknown, but the same whenever its operands are
  | attribute(TermId, Text)
  | choice(TermId, TermId, TermId)  // the condition comes first
  | negation(TermId)
  | conjunction(List<TermId>)
  | comparison(Relation, TermId, TermId)
  | concatenation(List<Part>)
  | list(List<Part>, Kind)
  | chain(List<Part>, Kind?)  // lists, one after another, and by default of the first one's kind
  | mapping(List<(TermId, Part)>)
  | stored(TermId, TermId, Part)  // a container, after a key is given a value
  | keys(TermId)                  // a table's, or else a list's items
  | lookup(Lookup)
  | finds(TermId, TermId)  // whether a lookup's item is this very object
  | filled(Filling)
  | edited(Method, Part, List<Part>)
  | repeated(Part, TermId)
  | slice(Slice)
  | function(FunctionId)
  | module(FileId)
  | carried(Carried)
  | hiding(TermId, Contents)  // the same, though text that isn't listed may have been added to it
  | held(Holder)              // whatever another function has left there
  | unbound                   // a variable that was never set
  | length(TermId)            // of something that isn't empty
  | join(Part, Part)          // the separator comes first

// What a term may hold, on any of its branches. It `hides_text` if a phrase went into it through
// code that isn't followed, and `has_error` if a caught error or its wording did. It `keeps_text`
// if its methods may give a phrase back. `nesting` is 1
// for a list or a dict, 2 for a list of lists, and so on. It only has a `kind`, or `is_dict`, if
// that's the same on every branch.
pub data Contents {
  has_text: Bool = false,
  has_words: Bool = false,
  has_spaces: Bool = false,
  has_named_choice: Bool = false,
  has_objects: Bool = false,
  has_table: Bool = false,
  has_text_keys: Bool = false,
  hides_text: Bool = false,
  keeps_text: Bool = false,
  has_members: Bool = false,  // it comes from an enumeration that has phrases
  has_error: Bool = false,
  error_spots: Spots = Spots {},
  nesting: Size = 0,
  kind: Kind? = none,
  is_dict: Bool = false,
}

pub fn Contents.merged(self, other: Contents) -> Contents {
  Contents {
    has_text: @has_text or other.has_text,
    has_words: @has_words or other.has_words,
    has_spaces: @has_spaces or other.has_spaces,
    has_named_choice: @has_named_choice or other.has_named_choice,
    has_objects: @has_objects or other.has_objects,
    has_table: @has_table or other.has_table,
    has_text_keys: @has_text_keys or other.has_text_keys,
    hides_text: @hides_text or other.hides_text,
    keeps_text: @keeps_text or other.keeps_text,
    has_members: @has_members or other.has_members,
    nesting: max(@nesting, other.nesting),
  }.with_spots(@spots().union(other.spots()))
}

pub fn Contents.is_hiding(self) -> Bool { @hides_text or @has_error }

pub fn Contents.is_only_error(self) -> Bool { @has_error and not @has_words and not @hides_text }

// A lone word is far more often a key or a code than something to translate.
fn Contents.has_written_phrase(self) -> Bool { @has_words and (@has_spaces or @nesting > 0) }

pub fn Contents.has_own_phrase(self) -> Bool { @hides_text or @has_written_phrase() }

pub fn Contents.gives_phrase(self) -> Bool { @keeps_text or @has_written_phrase() }

fn Contents.as_text(self) -> Contents {
  Contents { ..self, has_text: true, has_objects: false, error_spots: Spots {}, nesting: 0 }
}

fn Contents.in_collection(self) -> Contents {
  Contents { ..self, nesting: @nesting + 1 }.with_spots(@spots().in_collection())
}

// For when positions may have moved.
fn Contents.moved(self) -> Contents { @with_spots(@spots().listed()) }

// The file's functions that may give back words, and the names of those that are methods. Where one
// isn't followed, what comes from it hides text. So does what comes from one of the `holders`.
// The same goes for caught errors, where a method counts as an attribute. The `keepers` are the
// holders whose objects keep text.
pub data Worded {
  functions: Set<FunctionId> = Set(),
  methods: Set<Text> = Set(),
  holders: Set<Holder> = Set(),
  keepers: Set<Holder> = Set(),
  error_functions: Set<FunctionId> = Set(),
  error_holders: Set<Holder> = Set(),
  properties: Set<Text> = Set(),  // of other files, whether or not they give words
}

// Somewhere that one function may leave text for another. An attribute goes by its name alone, and
// a table's entry by its key.
pub type Holder = attribute(Text) | entry(Text) | variable(VariableId)

// These give back some of their text, list or table.
const passing_methods: List<Text> = [
  "center", "copy", "get", "items", "ljust", "partition", "pop", "popitem", "popleft", "rjust",
  "rpartition", "rsplit", "setdefault", "split", "splitlines", "values",
]

type Layer {
  entries: Map<Term, Contents> = Map(),
  by_form: Map<(Text, List<TermId>), TermId> = Map(),
  originals: Map<TermId, TermId> = Map(),  // for each term that repeats an older one
}

// The `base` has the oldest terms, and is shared with other walks.
pub type Terms {
  pub worded: Worded,
  base: Frozen<Layer>,
  own: Layer = Layer {},
  first_own: TermId = 0,
  changed: Map<TermId, Contents> = Map(),            // for those in the base that hide more here
  hidden_inputs: Map<TermId, List<TermId>> = Map(),  // the phrases that went into each unknown
  // for each table that only hides text under some keys
  phrase_keys: Map<TermId, Set<Text>> = Map(),
  error_sources: Set<TermId> = Set(),  // those that have an error whatever they're made from
  member_attributes: Set<Text> = Set(),  // those that give any enumeration's phrases
  pub readonly may_have_lookalikes: Bool = false,  // as 1 and True are, which only `is` tells apart
  pub readonly tested_numbers: Set<Int> = Set(),  // those that are named, or compared for equality
}

pub fn Terms.new(take worded: Worded = Worded {}) -> Terms {
  Terms { worded, base: Frozen.of(Layer {}) }
}

// Returns the same terms, which are now cheap to copy.
pub fn Terms.into_base(take self) -> Terms {
  require @first_own == 0

  first_own = @size()
  Terms {
    worded: Worded {},
    base: Frozen.of(take @own),
    first_own,
    member_attributes: take @member_attributes,
    may_have_lookalikes: @may_have_lookalikes,
    tested_numbers: take @tested_numbers,
  }
}

fn Terms.size(self) -> Size { @first_own + @own.entries.size }

pub fn Terms.get(self, id: TermId) -> read Term {
  if id < @first_own { @base.entries.key_at(id) } else { @own.entries.key_at(id - @first_own) }
}

pub fn Terms.contents(self, id: TermId) -> Contents {
  if id >= @first_own { return @own.entries.value_at(id - @first_own) }
  @changed.get(id) else @base.entries.value_at(id)
}

fn Terms.add_contents(edit self, id: TermId, more: Contents) {
  before = @contents(id)
  @set_contents(id, Contents { ..before.merged(more), kind: before.kind, is_dict: before.is_dict })
}

fn Terms.set_contents(edit self, id: TermId, contents: Contents) {
  if id < @first_own {
    @changed[id] = contents
  } else {
    @own.entries.value_at(id - @first_own) = contents
  }
}

pub fn Terms.has_text(self, id: TermId) -> Bool { @contents(id).has_text }

pub fn Terms.is_collection(self, id: TermId) -> Bool { @contents(id).nesting > 0 }

pub fn Terms.kind(self, id: TermId) -> Kind? { @contents(id).kind }

pub fn Terms.holds_lists(self, id: TermId) -> Bool {
  @contents(id).has_objects and @contents(id).nesting > 1
}

pub fn Terms.is_text(self, id: TermId) -> Bool { @has_text(id) and not @is_collection(id) }

pub fn Terms.may_be_table(self, id: TermId) -> Bool {
  if not @contents(id).has_table { return false }
  @with_branches(id).any(branch => match @get(branch) {
    :choice(_, _, _) | :list(_, _) | :chain(_, _) => false
    :lookup(lookup) if lookup.fallback is none => {
      found = @candidates(lookup.container, @plain_constant(lookup.key))
      if found.is_written_out {
        @part_contents(found.items).has_table
      } else {
        @is_collection(branch)
      }
    }
    else => @is_collection(branch)
  })
}

pub fn Terms.is_truth_value(self, id: TermId) -> Bool {
  @get(id) is :negation(_) | :conjunction(_) | :comparison(_, _, _)
}

pub fn Terms.plain_constant(self, id: TermId) -> Constant? {
  match @get(id) {
    :literal(literal) => :text(literal.text)
    :nothing => :nothing
    :truth(is_true) => :number(if is_true { 1 } else { 0 })
    :number(number) => :number(number)
    else => none
  }
}

// A named choice is a constant in a test, but no text is made from its value.
pub fn Terms.tested_constant(self, id: TermId) -> Constant? {
  match @get(id) {
    :named(choice, _) => choice.constant
    :module(file) => :member(EnumMember { enumeration: modules, number: file, is_plain: true })
    else => @plain_constant(id)
  }
}

// Modules compare as the members of an enumeration do, and no other has this number.
const modules = -1

pub fn Terms.may_be_equal(self, first: TermId, second: TermId) -> Bool {
  (some(one), some(two)) = (@tested_constant(first), @tested_constant(second)) else return true
  one.passes(:equals(two)) != false
}

pub fn Terms.add(edit self, term: Term) -> TermId {
  if term is :named(choice, _) {
    @may_have_lookalikes = true
    if choice.constant.possible_number() is some(number) { @tested_numbers.add(number) }
  }

  if term is :comparison(:same, _, right) and @get(right) is not :nothing {
    @may_have_lookalikes = true
  }

  if term is :comparison(:equal | :within, left, right) {
    sides = if @get(right) is :list(items, _) {
      items.map(item => item.term)
    } else {
      [left, right]
    }

    for side in sides {
      if @plain_constant(side) is some(:number(number)) { @tested_numbers.add(number) }
    }
  }

  // These operands are never shown, so it doesn't matter which line their text is on.
  @insert(match term {
    :derived(name, ids) => :derived(name, ids.map(id => @original(id)))
    :comparison(relation, left, right) => :comparison(relation, @original(left), @original(right))
    :lookup(lookup) => :lookup(Lookup { ..lookup, key: @original(lookup.key) })
    else => term
  })
}

fn Terms.insert(edit self, term: Term) -> TermId {
  if @own.entries.position(term) is some(at) { return @first_own + at }
  if @first_own > 0 and @base.entries.position(term) is some(id) {
    if @has_gained_words(term, @contents(id)) { @add_contents(id, @contents_of(term)) }
    return id
  }

  id = @push(term, Contents { ..@contents_of(term), kind: @kind_of(term), is_dict: @is_dict(term) })
  if term.form() is some(name) { @note_form(id, name, term.operands()) }
  id
}

// In a test, the new term is the same as any earlier one of this form.
pub fn Terms.note_form(edit self, id: TermId, name: Str, operands: [TermId]) {
  form: (Text, List<TermId>) = (name, operands.map(operand => @original(operand)))
  original = @base.by_form.get(form) else @own.by_form.get_or_insert(form, id)
  if original != id { @own.originals[id] = original }
}

fn Terms.push(edit self, term: Term, contents: Contents) -> TermId {
  @first_own + @own.entries.position_or_insert(term, contents)
}

// The first term that makes its value in the same way, though perhaps from text on other lines.
pub fn Terms.original(self, id: TermId) -> TermId {
  (if id < @first_own { @base.originals.get(id) } else { @own.originals.get(id) }) else id
}

fn Terms.contents_of(self, term: Term) -> Contents {
  match term {
    :literal(literal) => Contents {
      has_text: true,
      has_words: literal.text.char_list().any(char => unicode.is_letter(char)),
      has_spaces: literal.text.has(' '),
    }
    :named(_, _) => Contents { has_named_choice: true }
    :choice(_, yes, no) => @merged_contents([yes, no])
    :concatenation(parts) => @part_contents(parts).as_text()
    :join(separator, items) => @part_contents([separator, items]).as_text()
    :filled(filling) =>
      @merged_contents([filling.template, filling.positional.term] + filling.named).as_text()
    :edited(_, text, arguments) => @part_contents([text] + arguments).as_text()
    :repeated(text, _) => @contents(text.term).moved()
    :carried(carried) =>
      @contents(carried.value).merged(Contents { has_text: true, nesting: carried.nesting })
    :slice(slice) => @contents(slice.whole).moved()
    :list(items, :tuple) => @part_contents(items).in_collection().with_spots(@tuple_spots(items))
    :list(items, _) => @part_contents(items).in_collection()
    :chain(lists, _) => @part_contents(lists).merged(Contents { nesting: 1 }).moved()
    :mapping(entries) => @part_contents(entries.map(((_, value)) => value))
      .in_collection()
      .merged(@key_contents(entries.map(((key, _)) => key)))
    :stored(container, key, value) => @contents(container)
      .merged(@part_contents([value]).in_collection())
      .merged(@key_contents([key]))
    :keys(container) => {
      all = @contents(container)
      all.merged(Contents { has_text: all.has_text_keys, has_words: all.has_text_keys })
        .with_spots(all.spots_gone_through())
    }
    :lookup(lookup) => {
      item = @item_contents(lookup)
      if lookup.fallback is some(fallback) { item.merged(@contents(fallback.term)) } else { item }
    }

    :attribute(object, name) => {
      held = @held_in(:attribute(name))
      is_worded = @worded.methods.has(name) or @is_members_wording(object, name)
      is_passed_on = @passes_on(object, name)
      Contents {
        hides_text: held.hides_text or is_worded or is_passed_on,
        keeps_text: held.keeps_text
          or is_worded
          or (is_passed_on and @contents(object).gives_phrase()),
        has_members: @contents(object).has_members,
        has_error: @attribute_has_error(object, name),
      }
    }

    // What's read from a module is only a term of its own where the module is named.
    :module(_) => Contents { has_words: true, has_spaces: true }
    :hiding(value, added) => @contents(value).merged(added)
    :held(holder) => @held_in(holder)
    :function(function) => Contents {
      hides_text: @worded.functions.has(function),
      keeps_text: @worded.functions.has(function),
      has_error: @worded.error_functions.has(function),
    }
    :derived(name, [stored, ..]) if name == "property" => @hidden_in([stored])
    :derived(name, operands) if name == "about" => Contents {
      ..@hidden_in(operands),
      has_error: false,
    }
    :derived(_, operands) => @hidden_in(operands)
    :nothing
      | :unbound
      | :truth(_)
      | :number(_)
      | :length(_)
      | :finds(_, _)
      | :unknown(_)
      | :negation(_)
      | :conjunction(_)
      | :comparison(_, _, _) => Contents {}
  }
}

// An object that was given a phrase, such as a window's title, doesn't have it in every field.
fn Terms.passes_on(self, object: TermId, attribute: Str) -> Bool {
  owner = @contents(object)
  gives_keys = owner.has_text_keys and attribute == "items"
  owner.has_words or (owner.hides_text and passing_methods.has(attribute)) or gives_keys
}

fn Terms.kind_of(self, term: Term) -> Kind? {
  match term {
    :list(_, kind) | :chain(_, some(kind)) => kind
    :chain(lists, none) => @kind(lists[0].term)
    :choice(_, yes, no) if @kind(yes) == @kind(no) => @kind(yes)
    :slice(slice) => @kind(slice.whole)
    :hiding(value, _) => @kind(value)
    :carried(carried) => @kind(carried.value)
    else => none
  }
}

fn Terms.is_dict(self, term: Term) -> Bool {
  match term {
    :mapping(_) => true
    :stored(before, _, _) | :hiding(before, _) => @contents(before).is_dict
    :carried(carried) => @contents(carried.value).is_dict
    :choice(_, yes, no) => @contents(yes).is_dict and @contents(no).is_dict
    else => false
  }
}

fn Terms.key_contents(self, keys: [TermId]) -> Contents {
  Contents { has_table: true, has_text_keys: keys.any(key => @has_text(key)) }.with_spots(Spots {
    ..no_spots,
    keys: keys.any(key => @has_error(key)),
  })
}

// A table of text may have a number under one of its keys.
fn Terms.item_contents(self, lookup: Lookup) -> Contents {
  var all = @contents(lookup.container)
  if all.hides_text and @misses_phrases(lookup) {
    (all.hides_text, all.keeps_text) = (false, false)
  }

  if all.has_text and @plain_constant(lookup.key) is not none {
    found = @candidates(lookup.container, @plain_constant(lookup.key))
    if found.is_written_out and not found.items.is_empty() {
      return @merged_contents(found.items.map(item => item.term))
    }
  }

  Contents {
    ..all.with_spots(all.spots().of_item(@plain_constant(lookup.key)))
      .merged(@held_under(lookup.key)),
    has_objects: all.has_objects and all.nesting > 1,
    nesting: max(all.nesting - 1, 0),
  }
}

// What a key may find in a container, on any branch. That's one of the `items`, or else something
// in one of the containers that are `unknown`. A list that's been added to or cut isn't written
// out.
pub data Candidates {
  items: List<Part> = [],
  unknown: List<TermId> = [],
  is_written_out: Bool = true,
  is_moved: Bool = false,  // from the positions that they had in those
}

pub fn Candidates.terms(self) -> List<TermId> { @items.map(item => item.term) + @unknown }

// How many lookups, one inside the other, are looked through.
const max_lookup_depth = 8

// With no key, these are all the container's items.
pub fn Terms.candidates(
  self,
  container: TermId,
  key: Constant?,
  depth: Int = max_lookup_depth,
) -> Candidates {
  var found = Candidates {}, pending: List<(TermId, Constant?)> = [(container, key)]
  var seen = Set.of(pending)
  while pending.pop() is some((id, wanted)) {
    var others = List<TermId>(), are_moved = false
    match @get(id) {
      :choice(_, yes, no) => others = [yes, no]
      :hiding(value, _) => others = [value]
      :lookup(outer) if depth > 0 => {
        holders = @candidates(outer.container, @plain_constant(outer.key), depth - 1)
        others = holders.items.map(item => item.term)
        if outer.fallback is some(fallback) { others.push(fallback.term) }
        if not holders.unknown.is_empty() { found.unknown.push(id) }
        if not holders.is_written_out or outer.fallback is not none { found.is_written_out = false }
      }
      :stored(before, stored_key, value) => {
        if @may_be_key(stored_key, wanted) { found.items.push(value) }
        others = [before]
      }
      :mapping(entries) => for (entry_key, value) in entries {
        if @may_be_key(entry_key, wanted) { found.items.push(value) }
      }
      :list(items, _) => if wanted is some(:number(at)) {
        if items.get(if at < 0 { items.size + at } else { at }) is some(item) {
          found.items.push(item)
        }
      } else {
        found.items.extend(items)
      }
      :chain(lists, _) => (others, are_moved) = (lists.map(list => list.term), true)
      :slice(slice) => (others, are_moved) = ([slice.whole], true)
      :carried(carried) => (others, are_moved) = ([carried.value], true)
      :keys(whole) => (others, are_moved) = ([whole], true)
      else => found.unknown.push(id)
    }

    found.is_moved = found.is_moved or are_moved
    if are_moved or not found.unknown.is_empty() { found.is_written_out = false }
    for other in others {
      next = (other, if are_moved and wanted is some(:number(_)) { none } else { wanted })
      if seen.add(next) { pending.push(next) }
    }
  }

  found
}

// A position in a list may also be counted from its end, so only text keys are told apart.
fn Terms.may_be_key(self, key: TermId, wanted: Constant?) -> Bool {
  :literal(literal) = @get(key) else return true
  wanted is none or wanted == Constant.text(literal.text)
}

fn Terms.merged_contents(self, ids: [TermId]) -> Contents {
  var merged = Contents {}
  for id in ids { merged = merged.merged(@contents(id)) }
  merged
}

fn Terms.part_contents(self, parts: [Part]) -> Contents {
  has_objects = parts.any(part => part.object is not none)
  @merged_contents(parts.map(part => part.term)).merged(Contents { has_objects })
}

pub fn Terms.has_phrase(self, id: TermId) -> Bool {
  contents = @contents(id)
  contents.has_own_phrase() or contents.has_error
}

// What's in a value that code which isn't followed makes from these.
pub fn Terms.hidden_in(self, inputs: [TermId]) -> Contents {
  Contents {
    hides_text: inputs.any(id => @contents(id).has_own_phrase()),
    keeps_text: inputs.any(id => @contents(id).gives_phrase()),
    has_members: inputs.any(id => @contents(id).has_members),
    has_error: inputs.any(id => @has_error(id)),
  }
}

// What other functions may have left there.
pub fn Terms.held_in(self, holder: Holder) -> Contents {
  Contents {
    hides_text: @worded.holders.has(holder),
    keeps_text: @worded.keepers.has(holder),
    has_error: @worded.error_holders.has(holder),
  }
}

fn Terms.held_under(self, key: TermId) -> Contents {
  if @plain_constant(key) is some(:text(name)) { @held_in(:entry(name)) } else { Contents {} }
}

// Whether a term was made before what it comes from was known to give words.
pub fn Terms.has_missed_words(self) -> Bool {
  @own.entries.any((term, contents) => @has_gained_words(term, contents))
}

fn Terms.has_gained_words(self, term: Term, before: Contents) -> Bool {
  if term is not :attribute(_, _) | :held(_) | :function(_) | :lookup(_) { return false }
  now = @contents_of(term)
  (now.hides_text and not before.hides_text)
    or (now.keeps_text and not before.keeps_text)
    or (now.has_error and not before.has_error)
}

pub fn Terms.fresh(edit self) -> TermId { @push(:unknown(@size()), Contents {}) }

pub fn Terms.fresh_with_hidden_text(edit self, inputs: [TermId] = []) -> TermId {
  @fresh_from(inputs, Contents { ..@hidden_in(inputs), hides_text: true })
}

pub fn Terms.fresh_from(edit self, inputs: [TermId], contents: Contents) -> TermId {
  id = @push(:unknown(@size()), contents)
  phrases = inputs.filter(input => @has_phrase(input))
  if not phrases.is_empty() { @hidden_inputs[id] = phrases }
  id
}

// Only for a value that's read from outside the code that's followed. Any other is left alone.
pub fn Terms.hide_in(edit self, id: TermId, hidden: Contents) {
  if @get(id) is not :attribute(_, _) | :lookup(_) | :derived(_, _) or @has_text(id) { return }
  @add_contents(id, hidden)
  if hidden.has_error { @error_sources.add(id) }
}

pub fn Terms.note_dict(edit self, id: TermId) {
  @set_contents(id, Contents { ..@contents(id), is_dict: true })
}

pub fn Terms.list(edit self, parts: [Part], kind: Kind = :list) -> TermId {
  @add(:list(copy parts, kind))
}

pub fn Terms.choice(edit self, condition: TermId, yes: TermId, no: TermId) -> TermId {
  if yes == no { yes } else { @add(:choice(condition, yes, no)) }
}

pub fn Terms.are_opposite(self, first: TermId, second: TermId) -> Bool {
  @get(first) == :negation(second) or @get(second) == :negation(first)
}

pub fn Terms.conjunction(edit self, conditions: [TermId]) -> TermId {
  if conditions is [only] { only } else { @add(:conjunction(copy conditions)) }
}

// All that a value depends on apart from the operands. It's none if no other term can repeat it.
fn Term.form(self) -> Text? {
  match self {
    :literal(literal) => "'{literal.text}"
    :attribute(_, name) => ".{name}"
    :lookup(lookup) => if lookup.fallback is none { "item" } else { "get" }
    :filled(filling) => filling.style.name
    :edited(method, _, _) => method.name
    :choice(_, _, _) => "choice"
    :negation(_) => "negation"
    :conjunction(_) => "conjunction"
    :concatenation(_) => "concatenation"
    :list(_, kind) => kind.name
    :chain(_, kind) => "chain {kind?.name else ""}"
    :mapping(_) => "mapping"
    :stored(_, _, _) => "stored"
    :repeated(_, _) => "repeated"
    :slice(_) => "slice"
    :length(_) => "length"
    :keys(_) => "keys"
    :hiding(_, _) => "hiding"
    :join(_, _) => "join"
    :nothing
      | :truth(_)
      | :number(_)
      | :named(_, _)
      | :unknown(_)
      | :derived(_, _)
      | :comparison(_, _, _)
      | :function(_)
      | :module(_)
      | :carried(_)
      | :finds(_, _)
      | :held(_)
      | :unbound => none
  }
}

fn Term.operands(self) -> List<TermId> {
  match self {
    :literal(_)
      | :nothing
      | :truth(_)
      | :number(_)
      | :named(_, _)
      | :unknown(_)
      | :held(_)
      | :unbound
      | :module(_)
      | :function(_) => []
    :negation(id) | :length(id) | :keys(id) | :hiding(id, _) | :attribute(id, _) => [id]
    :carried(carried) => [carried.value]
    :derived(_, ids) | :conjunction(ids) => ids
    :comparison(_, first, second) | :finds(first, second) => [first, second]
    :choice(first, second, third) => [first, second, third]
    :stored(container, key, value) => [container, key, value.term]
    :concatenation(parts) | :list(parts, _) | :chain(parts, _) => parts.map(part => part.term)
    :mapping(entries) => entries.map(((key, _)) => key) + entries.map(((_, value)) => value.term)
    :lookup(lookup) => [lookup.container, lookup.key, lookup.fallback?.term else lookup.key]
    :filled(filling) => [filling.template, filling.positional.term] + filling.named
    :edited(_, text, arguments) => [text.term] + arguments.map(part => part.term)
    :repeated(text, count) => [text.term, count]
    :slice(slice) => [slice.whole, slice.from, slice.to]
    :join(separator, items) => [separator.term, items.term]
  }
}

// The operands whose text or value may come out as they are, unlike a condition or a summand.
pub fn Term.ingredients(self) -> List<TermId> {
  match self {
    :choice(_, yes, no) => [yes, no]
    :derived(_, _)
      | :attribute(_, _)
      | :negation(_)
      | :conjunction(_)
      | :comparison(_, _, _)
      | :finds(_, _)
      | :length(_) => []
    else => @operands()
  }
}

// The terms themselves, and all that may go into them.
pub fn Terms.with_ingredients(self, ids: [TermId]) -> Set<TermId> {
  @reached(ids, id => @get(id).ingredients())
}

// The term itself, and all that it may be if it's a choice.
pub fn Terms.with_branches(self, id: TermId) -> Set<TermId> {
  @reached([id], branch => if @get(branch) is :choice(_, yes, no) { [yes, no] } else { [] })
}

// Returns when a choice has its first value, that value, and what it is otherwise. The last doesn't
// have the value on any branch, however many led to it.
pub fn Terms.split_first_branch(edit self, choice: TermId) -> (TermId, TermId, TermId) {
  var first = choice
  while @get(first) is :choice(_, yes, _) { first = yes }

  // A term's operands are older than it is.
  var is_first = Map<TermId, TermId>(), rest = Map<TermId, TermId>()
  for id in @with_branches(choice).keys().sorted() {
    if copy @get(id) is :choice(condition, yes, no) {
      is_first[id] = @choice(condition, is_first[yes], is_first[no])
      (one, two) = (rest[yes], rest[no])
      rest[id] = if one == first {
        two
      } else if two == first {
        one
      } else {
        @choice(condition, one, two)
      }
    } else {
      is_first[id] = @add(:truth(id == first))
      rest[id] = id
    }
  }

  (is_first[choice], first, rest[choice])
}

fn Terms.reached(self, ids: [TermId], next: fn(TermId) -> List<TermId>) -> Set<TermId> {
  var found = Set.of(ids), pending = found.keys()
  while pending.pop() is some(id) {
    for operand in next(id) {
      if found.add(operand) { pending.push(operand) }
    }
  }

  found
}

// Whether `end` uses any of the heads, other than by simply being `own` on some branch.
pub fn Terms.builds_on(self, end: TermId, own: TermId, heads: [TermId]) -> Bool {
  oldest = heads.min() else return false
  rounds = Set.of(heads.map(head => @round_of(head)))
  var pending: List<(TermId, Bool)> = [(end, true)], seen = Set<(TermId, Bool)>()
  while pending.pop() is some((id, is_whole)) {
    // A term's operands are older than it is.
    if id < oldest or seen.has((id, is_whole)) { continue }
    if is_whole and @round_of(id) == @round_of(own) { continue }
    if rounds.has(@round_of(id)) { return true }
    seen.add((id, is_whole))
    match @get(id) {
      :choice(condition, yes, no) =>
        pending.extend([(condition, false), (yes, is_whole), (no, is_whole)])
      :carried(carried) => pending.push((carried.value, is_whole))
      else => for operand in @get(id).operands() { pending.push((operand, false)) }
    }
  }

  false
}

// A head has a round of its own, which it keeps when the lists inside it change.
fn Terms.round_of(self, id: TermId) -> TermId? {
  if @get(id) is :carried(carried) { carried.round } else { none }
}

// Whether a value comes from one that was made up after `first_new`, so that code which doesn't
// hold that one can't arrive at it again.
pub fn Terms.is_made_since(self, id: TermId, first_new: TermId) -> Bool {
  var source = id
  while source > first_new {
    match @get(source) {
      :unknown(_) => return true
      else => source = @get(source).operands().max() else return false
    }
  }

  false
}

// The largest parts of a value that hold nothing which was made up after `first_new`. Walking the
// same code again gives the same ones, in the same order.
pub fn Terms.parts_known_before(self, id: TermId, first_new: TermId) -> List<TermId> {
  var made_up = Set<TermId>()

  // A term's operands are older than it is.
  for part in first_new..=id {
    term = @get(part)
    if term is :unknown(_) or term.operands().any(operand => made_up.has(operand)) {
      made_up.add(part)
    }
  }

  var known = List<TermId>(), pending: List<TermId> = [id]
  var opened = Set<TermId>()
  while pending.pop() is some(part) {
    if not made_up.has(part) {
      known.push(part)
    } else if opened.add(part) {
      pending.append(@get(part).operands())
    }
  }

  known
}
