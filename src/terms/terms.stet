// A term says how a value is made, with every branch still in it. Equal terms share one id, which
// is how a condition is recognized when it's tested again.
part contents, candidates, operands, tracing, wording, worded, hidden_phrases, errors, error_spots

import unicode
import ../conditions { Constant, EnumMember }
import ../phrase { FileId, Phrase }
import ../python_calls { by_last_name }
import ../str_methods { Method }
import ../syntax { FunctionId, Kind, Literal, NamedChoice, Operator, VariableId }
import ../templates { Style, split_template }

pub type TermId = Size

// A term that goes into a sentence, with the name of its blank should it not be text. An item of a
// list or a table also has a reference to its `object`, and `term` is what that held at the time.
pub data Part { name: Text, term: TermId, object: TermId? = none }

pub fn Part.reference(self) -> TermId { @object else @term }

// `not_at_least` is the same as `less`, except that it can hold both ways round, for sets or NaN.
pub type Relation = equal | same | less | not_at_least | within

// With no fallback, a missing key is an error.
pub data Lookup { container: TermId, key: TermId, fallback: Part? }

// `named` has the dicts in which a field's name is looked up. After %, `positional` may be a tuple
// or a single value.
pub data Filling { style: Style, template: TermId, positional: Part, named: List<TermId> }

pub data Slice { whole: TermId, from: TermId, to: TermId }

// Text that a variable brings into a round of a loop. Two rounds may not be enough to show all that
// it can be, if it `is_unbounded`, or if a message reads two slots of one round.
pub data Carried {
  value: TermId,
  round: TermId,
  slot: Size,
  is_unbounded: Bool,
  nesting: Size = 0,  // in later rounds, if that's more than in the first
}

// How a value that's unknown comes from its operands. Each Text only tells two of a kind apart.
pub type Derivation =
  | operation(Operator)
  | sum
  | spread
  | sorted
  | comprehension(is_set: Bool)
  | some_item(variable: Text)  // of those that a comprehension goes through
  | answer(keywords: Text)     // to a call that asks
  | about_error                // the same, if that leaves out an error's wording, as `type(e)` does
  | reading(keywords: Text)    // the question that a call which only reads is asked
  | get                        // stands for a `get`, whichever try it is
  | property                   // it only has the wording of what's stored, which comes first
  | is_kept                    // whether a property gives back what was stored in it
  | is_tuple
  | is_unchanged  // whether an empty list that may have been added to is still empty
  | grown         // what it is otherwise
  | insides       // stands for all that's inside an object
  | everything    // stands for every object

pub type Term =
  | literal(Literal)
  | nothing
  | truth(Bool)
  | number(Int)
  | named(NamedChoice, Int)            // numbered anew when its object is changed
  | unknown(Int)                       // numbered, so that it equals no other term
  | derived(Derivation, List<TermId>)  // unknown, but the same whenever its operands are
  | attribute(TermId, Text)
  | choice(TermId, TermId, TermId)  // the condition comes first
  | negation(TermId)
  | conjunction(List<TermId>)
  | comparison(Relation, TermId, TermId)
  | concatenation(List<Part>)
  | list(List<Part>, Kind)
  | chain(List<Part>, Kind?)  // lists, one after another, and by default of the first one's kind
  | mapping(List<(TermId, Part)>)
  | stored(TermId, TermId, Part)  // a container, after a key is given a value
  | keys(TermId)                  // a table's, or else a list's items
  | lookup(Lookup)
  | finds(TermId, TermId)  // whether a lookup's item is this very object
  | filled(Filling)
  | edited(Method, Part, List<Part>)
  | repeated(Part, TermId)
  | slice(Slice)
  | function(FunctionId)
  | module(FileId)
  | carried(Carried)
  | hiding(TermId, Wording)  // the same, though text that isn't listed may have been added to it
  | held(Holder)             // whatever another function has left there
  | unbound                  // a variable that was never set
  | length(TermId)           // of something that isn't empty
  | join(Part, Part)         // the separator comes first

type Layer {
  entries: Map<Term, Contents> = Map(),
  by_form: Map<(Text, List<TermId>), TermId> = Map(),
  originals: Map<TermId, TermId> = Map(),  // for each term that repeats an older one
}

// The `base` has the oldest terms, and is shared with other walks.
pub type Terms {
  pub worded: Worded,
  base: Frozen<Layer>,
  own: Layer = Layer {},
  first_own: TermId = 0,
  changed: Map<TermId, Contents> = Map(),            // for those in the base that hide more here
  hidden_inputs: Map<TermId, List<TermId>> = Map(),  // the phrases that went into each unknown
  // for each table that only hides text under some keys
  phrase_keys: Map<TermId, Set<Text>> = Map(),
  error_sources: Set<TermId> = Set(),  // those that have an error whatever they're made from
  member_attributes: Set<Text> = Set(),  // those that give any enumeration's phrases
  pub readonly may_have_lookalikes: Bool = false,  // as 1 and True are, which only `is` tells apart
  pub readonly tested_numbers: Set<Int> = Set(),  // those that are named, or compared for equality
}

pub fn Terms.new(take worded: Worded = Worded {}) -> Terms {
  Terms { worded, base: Frozen.of(Layer {}) }
}

// Returns the same terms, which are now cheap to copy.
pub fn Terms.into_base(take self) -> Terms {
  require @first_own == 0

  first_own = @size()
  Terms {
    worded: Worded {},
    base: Frozen.of(take @own),
    first_own,
    member_attributes: take @member_attributes,
    may_have_lookalikes: @may_have_lookalikes,
    tested_numbers: take @tested_numbers,
  }
}

fn Terms.size(self) -> Size { @first_own + @own.entries.size }

pub fn Terms.get(self, id: TermId) -> read Term {
  if id < @first_own { @base.entries.key_at(id) } else { @own.entries.key_at(id - @first_own) }
}

pub fn Terms.contents(self, id: TermId) -> Contents {
  if id >= @first_own { return @own.entries.value_at(id - @first_own) }
  @changed.get(id) else @base.entries.value_at(id)
}

fn Terms.add_contents(edit self, id: TermId, more: Contents) {
  before = @contents(id)
  @set_contents(id, Contents { ..before.merged(more), kind: before.kind, is_dict: before.is_dict })
}

fn Terms.set_contents(edit self, id: TermId, contents: Contents) {
  if id < @first_own {
    @changed[id] = contents
  } else {
    @own.entries.value_at(id - @first_own) = contents
  }
}

pub fn Terms.has_text(self, id: TermId) -> Bool { @contents(id).has_text }

pub fn Terms.is_collection(self, id: TermId) -> Bool { @contents(id).nesting > 0 }

pub fn Terms.kind(self, id: TermId) -> Kind? { @contents(id).kind }

pub fn Terms.holds_lists(self, id: TermId) -> Bool {
  @contents(id).has_objects and @contents(id).nesting > 1
}

pub fn Terms.is_text(self, id: TermId) -> Bool { @has_text(id) and not @is_collection(id) }

pub fn Terms.is_truth_value(self, id: TermId) -> Bool {
  @get(id) is :negation(_) | :conjunction(_) | :comparison(_, _, _)
}

pub fn Terms.plain_constant(self, id: TermId) -> Constant? {
  match @get(id) {
    :literal(literal) => :text(literal.text)
    :nothing => :nothing
    :truth(is_true) => :number(if is_true { 1 } else { 0 })
    :number(number) => :number(number)
    else => none
  }
}

// A named choice is a constant in a test, but no text is made from its value.
pub fn Terms.tested_constant(self, id: TermId) -> Constant? {
  match @get(id) {
    :named(choice, _) => choice.constant
    :module(file) => :member(EnumMember { enumeration: modules, number: file, is_plain: true })
    else => @plain_constant(id)
  }
}

// Modules compare as the members of an enumeration do, and no other has this number.
const modules = -1

pub fn Terms.may_be_equal(self, first: TermId, second: TermId) -> Bool {
  (some(one), some(two)) = (@tested_constant(first), @tested_constant(second)) else return true
  one.passes(:equals(two)) != false
}

pub fn Terms.add(edit self, term: Term) -> TermId {
  if term is :named(choice, _) {
    @may_have_lookalikes = true
    if choice.constant.possible_number() is some(number) { @tested_numbers.add(number) }
  }

  if term is :comparison(:same, _, right) and @get(right) is not :nothing {
    @may_have_lookalikes = true
  }

  if term is :comparison(:equal | :within, left, right) {
    sides = if @get(right) is :list(items, _) {
      items.map(item => item.term)
    } else {
      [left, right]
    }

    for side in sides {
      if @plain_constant(side) is some(:number(number)) { @tested_numbers.add(number) }
    }
  }

  // These operands are never shown, so it doesn't matter which line their text is on.
  @insert(match term {
    :derived(derivation, ids) => :derived(derivation, ids.map(id => @original(id)))
    :comparison(relation, left, right) => :comparison(relation, @original(left), @original(right))
    :lookup(lookup) => :lookup(Lookup { ..lookup, key: @original(lookup.key) })
    else => term
  })
}

fn Terms.insert(edit self, term: Term) -> TermId {
  if @own.entries.position(term) is some(at) { return @first_own + at }
  if @first_own > 0 and @base.entries.position(term) is some(id) {
    if @has_gained_words(term, @hidden(id)) { @add_contents(id, @contents_of(term)) }
    return id
  }

  id = @push(term, Contents { ..@contents_of(term), kind: @kind_of(term), is_dict: @is_dict(term) })
  if term.form() is some(name) { @note_form(id, name, term.operands()) }
  id
}

// In a test, the new term is the same as any earlier one of this form.
pub fn Terms.note_form(edit self, id: TermId, name: Str, operands: [TermId]) {
  form: (Text, List<TermId>) = (name, operands.map(operand => @original(operand)))
  original = @base.by_form.get(form) else @own.by_form.get_or_insert(form, id)
  if original != id { @own.originals[id] = original }
}

fn Terms.push(edit self, term: Term, contents: Contents) -> TermId {
  @first_own + @own.entries.position_or_insert(term, contents)
}

// The first term that makes its value in the same way, though perhaps from text on other lines.
pub fn Terms.original(self, id: TermId) -> TermId {
  (if id < @first_own { @base.originals.get(id) } else { @own.originals.get(id) }) else id
}

pub fn Terms.fresh(edit self) -> TermId { @push(:unknown(@size()), Contents {}) }

pub fn Terms.note_dict(edit self, id: TermId) {
  @set_contents(id, Contents { ..@contents(id), is_dict: true })
}

pub fn Terms.list(edit self, parts: [Part], kind: Kind = :list) -> TermId {
  @add(:list(copy parts, kind))
}

pub fn Terms.choice(edit self, condition: TermId, yes: TermId, no: TermId) -> TermId {
  if yes == no { yes } else { @add(:choice(condition, yes, no)) }
}

pub fn Terms.are_opposite(self, first: TermId, second: TermId) -> Bool {
  @get(first) == :negation(second) or @get(second) == :negation(first)
}

pub fn Terms.conjunction(edit self, conditions: [TermId]) -> TermId {
  if conditions is [only] { only } else { @add(:conjunction(copy conditions)) }
}

// All that a value depends on apart from the operands. It's none if no other term can repeat it.
fn Term.form(self) -> Text? {
  match self {
    :literal(literal) => "'{literal.text}"
    :attribute(_, name) => ".{name}"
    :lookup(lookup) => if lookup.fallback is none { "item" } else { "get" }
    :filled(filling) => filling.style.name
    :edited(method, _, _) => method.name
    :choice(_, _, _) => "choice"
    :negation(_) => "negation"
    :conjunction(_) => "conjunction"
    :concatenation(_) => "concatenation"
    :list(_, kind) => kind.name
    :chain(_, kind) => "chain {kind?.name else ""}"
    :mapping(_) => "mapping"
    :stored(_, _, _) => "stored"
    :repeated(_, _) => "repeated"
    :slice(_) => "slice"
    :length(_) => "length"
    :keys(_) => "keys"
    :hiding(_, _) => "hiding"
    :join(_, _) => "join"
    :nothing
      | :truth(_)
      | :number(_)
      | :named(_, _)
      | :unknown(_)
      | :derived(_, _)
      | :comparison(_, _, _)
      | :function(_)
      | :module(_)
      | :carried(_)
      | :finds(_, _)
      | :held(_)
      | :unbound => none
  }
}
