// Works out terms. It makes a sentence from decisions about whole conditions, such as `a and b`,
// and checks a decision against answers to single questions, such as `a`. When one of those is
// missing, it stops and says which, so that the caller can try it both ways.
part choices, orders, lookups, ends, formatting, edits, routes

import ../blank_names { field_name }
import ../conditions { Answers, Constant, Question, Test }
import ../phrase { Blank, Phrase, Unit, plain_text, supplied_piece }
import ../str_methods { Method, slice_range, slice_text }
import ../templates { Segment, Slot, split_template }
import ../terms/terms { Carried, Derivation, Filling, Lookup, Part, Relation, Slice, TermId, Terms }

pub type Condition =
  | holds(TermId)
  | equal(TermId, TermId)
  | picks(TermId, Size, Int?)  // an index, and a position from the start and from the end
  | has_size(TermId, Int)
  | has_error(TermId)

pub data Decision { condition: Condition, is_true: Bool }

pub type Interruption =
  | undecided(Condition)
  | unanswered(Question)
  | found_new_case  // so decisions that were ruled out earlier may be possible
  | python_raises
  | out_of_steps

// A reason why a message may have more sentences than are listed.
pub table Gap       | reason: Str {
  too_many_variants | "it has more variants than the limit"
  too_complex       | "it has too many combinations to try them all"
  built_in_loop     | "it's built up in a loop, which is followed for two rounds"
  hidden_text       | "some of its text passes through code that isn't followed"
  no_text           | "its text comes from somewhere that isn't followed"
}

// A step is one term visited or one character made. These take a fraction of a second.
const step_allowance = 3_000_000

// How far into `a.b.c` or `(n + 1) * 2` to look for the branch that was taken. Going all the way
// down a running total would try every way of reaching it.
const identity_depth = 3

// What a question's subject is of its operands. A name only has to differ from the others.
type Topic = derived(Derivation) | named(Text)

pub type Evaluator {
  pub readonly terms: read Terms,
  pub answers: Answers,
  pub readonly gaps: Set<Gap> = Set(),
  pub readonly errors: Set<TermId> = Set(),  // the sentence's values that have one on some branch
  decisions: Map<Condition, Bool>? = none,   // only while a sentence is being made
  truths: Map<TermId, Bool> = Map(),
  subjects: Map<(Topic, List<Int>), Bool> = Map(),
  spellings: Map<(Int, Constant), List<Spelling>> = Map(),  // for each subject
  untried_indexes: Set<(Int, Constant)> = Set(),
  slots_read: Map<TermId, Size> = Map(),  // for each round of a loop
  steps_left: Int = step_allowance,
}

pub fn Evaluator.new(terms: Terms) -> Evaluator { Evaluator { terms, answers: Answers.new() } }

pub fn Evaluator.forget_gaps(edit self) { @gaps.clear() }

pub fn Evaluator.renew_steps(edit self) { @steps_left = step_allowance }

pub fn Evaluator.sentence(edit self, text: Part, decisions: [Decision]) -> Phrase {
  @decisions = Map.of(decisions, decision => (decision.condition, decision.is_true))
  @gaps.clear()
  @errors.clear()
  @phrase(text)
}

// Whether the answers make every decision come out as it says.
pub fn Evaluator.bears_out(edit self, decisions: [Decision]) -> Bool {
  @decisions = none
  @truths.clear()
  decisions.all(decision => @decide(decision.condition) == decision.is_true)
}

// allow(deep-input): each `+=` is a level, and the tests reach these limits on the real stack
fn Evaluator.decide(edit self, condition: Condition) -> Bool {
  if @decisions is some(decisions) {
    return decisions.get(condition) else fail Interruption.undecided(condition)
  }

  match condition {
    :holds(id) => @is_true(id)
    :equal(left, right) => @compare(:equal, @resolve(left), @resolve(right))
    :picks(index, at, from_end) => @picks(@resolve(index), at, from_end)
    :has_size(list, size) => @is_true(list) and @length_passes(list, :equals(:number(size)))
    :has_error(id) => @has_error(id)
  }
}

// Whether a caught error goes into the value, on the branches that are taken.
fn Evaluator.has_error(edit self, value: TermId) -> Bool {
  terms = @terms
  var pending: List<TermId> = [value], seen = Set<TermId>()
  while pending.pop() is some(id) {
    if not terms.has_error(id) or not seen.add(id) { continue }
    if terms.get(id) is not :hiding(_, _) and @step(id) is some(next) {
      pending.push(next)
      continue
    }

    suppliers = terms.error_suppliers(id)
    if suppliers.is_empty() { return true }
    pending.append(suppliers)
  }

  false
}

fn Evaluator.spend(edit self, steps: Int) {
  if steps > @steps_left { fail Interruption.out_of_steps }
  @steps_left -= steps
}

// Follows the branches that are taken, to the term that makes the value.
fn Evaluator.resolve(edit self, start: TermId) -> TermId {
  var id = start
  while @step(id) is some(next) { id = next }
  id
}

// Stops where there's no text left, since a count or a name is one blank however it was chosen.
fn Evaluator.resolve_text(edit self, start: TermId) -> TermId {
  var id = start
  while @terms.has_text(id) and @step(id) is some(next) { id = next }
  id
}

// Stops at text from an earlier round of a loop, for callers that treat that specially.
fn Evaluator.resolve_in_round(edit self, start: TermId) -> TermId {
  var id = start
  while @terms.get(id) is not :carried(_) and @step(id) is some(next) { id = next }
  id
}

// One round is enough to show whether growing text is empty, but not all that it can say.
fn Evaluator.enter_earlier_round(edit self, carried: Carried, is_read_whole: Bool) -> TermId {
  is_second_slot = @slots_read.get_or_insert(carried.round, carried.slot) != carried.slot
  if is_second_slot or (is_read_whole and carried.is_unbounded) { @gaps.add(:built_in_loop) }
  carried.value
}

fn Evaluator.step(edit self, id: TermId) -> TermId? {
  max_depth 3000

  @spend(1)
  terms = @terms
  match terms.get(id) {
    :choice(condition, yes, no) => if @decide(:holds(condition)) { yes } else { no }
    :lookup(lookup) => @look_up(lookup)?.term
    :carried(carried) => @enter_earlier_round(carried, is_read_whole: true)
    :hiding(value, _) => {
      @gaps.add(:hidden_text)
      value
    }
    :unbound => fail Interruption.python_raises
    else => none
  }
}

// Returns the part's text, or its blank if it isn't known text.
fn Evaluator.phrase(edit self, part: Part) -> Phrase {
  max_depth 3000

  id = @resolve_text(part.term)
  @text(id) else @blank(part.name, id)
}

fn Evaluator.blank(
  edit self,
  name: Str,
  id: TermId,
  is_part: Bool = false,
  path: Str = "",
) -> Phrase {
  @spend(1)
  contents = @terms.contents(id)
  if contents.hidden.has_phrase or contents.has_words { @gaps.add(:hidden_text) }
  if contents.hidden.has_error and @terms.path_has_error(is_from_error: true, path: path) {
    @errors.add(id)
  }

  Phrase.blank(name, id, is_part)
}

// Returns the text of a resolved term, if it's known to be text.
fn Evaluator.text(edit self, id: TermId) -> Phrase? {
  terms = @terms
  match terms.get(id) {
    :literal(literal) => {
      @spend(literal.text.size + 1)
      Phrase.literal(literal.text, literal.lines(), literal.piece)
    }
    :concatenation(parts) => @concatenate(parts)
    :unbound => fail Interruption.python_raises
    :filled(filling) => @fill(filling)
    :edited(method, text, arguments) => @edited_text(method, text, arguments)
    :repeated(text, count) => @repeated_text(text, count)
    :slice(slice) => @sliced_text(slice)
    :join(separator, items) => @join(separator, items)
    else => none
  }
}

fn Evaluator.concatenate(edit self, parts: [Part]) -> Phrase {
  var whole = @phrase(parts.first() else return Phrase {})
  for part in parts[1..] { whole.add(@phrase(part)) }
  whole
}

fn Evaluator.is_true(edit self, id: TermId) -> Bool {
  max_depth 3000

  if @truths.get(id) is some(known) { return known }
  terms = @terms
  resolved = @resolve_in_round(id)
  truth = match terms.get(resolved) {
    :carried(carried) => @is_true(@enter_earlier_round(carried, is_read_whole: false))
    :derived(:operation(:is_sequence), [subject]) => @passes(@resolve(subject), :is_sequence)
    :derived(:is_tuple, [subject]) => @is_tuple(subject)
    :finds(lookup, object) => @finds(lookup, object)
    :negation(inner) => not @is_true(inner)
    :conjunction(conditions) => conditions.all(condition => @is_true(condition))
    :comparison(relation, left, right) => @compare(relation, @resolve(left), @resolve(right))

    // Going from the end usually finds some text without asking about all that came before it.
    :concatenation(parts) => parts.any(part => @is_plainly_text(part.term))
      or parts.reversed().any(part => @adds_text(part.term))
    :list(items, _) => not items.is_empty()
    :chain(lists, _) => lists.reversed().any(list => @is_true(list.term))
    :stored(_, _, _) => true
    :keys(container) => @is_true(container)
    :mapping(entries) => not entries.is_empty()
    else => @passes(resolved, :truthy)
  }

  @truths[id] = truth
  truth
}

fn Evaluator.is_plainly_text(self, id: TermId) -> Bool {
  @terms.get(id) is :literal(literal) and not literal.text.is_empty()
}

// A value such as 0 is false, but isn't empty once it's written out.
fn Evaluator.adds_text(edit self, id: TermId) -> Bool {
  resolved = if @terms.has_text(id) { @resolve_in_round(id) } else { id }
  if @terms.has_text(resolved) { @is_true(resolved) } else { @ask_about("str", [resolved]) }
}

// Returns the value of a resolved term, if it's a plain constant or a truth value.
fn Evaluator.constant(edit self, id: TermId) -> Constant? {
  if not @terms.is_truth_value(id) { return @terms.plain_constant(id) }
  :number(if @decide(:holds(id)) { 1 } else { 0 })
}

fn Evaluator.tested_constant(edit self, id: TermId) -> Constant? {
  @terms.tested_constant(id) else @constant(id)
}

fn Evaluator.compare(edit self, relation: Relation, left: TermId, right: TermId) -> Bool {
  if relation is :within { return @is_within(left, right) }
  match (relation, @tested_constant(left), @tested_constant(right)) {
    (:less | :not_at_least, _, some(:number(limit))) => @passes(left, :below(limit))
    (:less | :not_at_least, some(:number(limit)), _) => @passes(right, :above(limit))
    (:less | :not_at_least, _, _) => @is_below(relation, left, right)
    (_, _, some(constant)) => @equals_constant(relation, left, right, constant)
    (_, some(constant), _) => @equals_constant(relation, right, left, constant)
    (:equal, none, none) => @has_order(left, right, :equal)
    (_, none, none) => {
      sides = [@identity(left, identity_depth), @identity(right, identity_depth)]
      @ask(@subject(relation.name, sides.sorted()), :truthy)
    }
  }
}

// Tests a resolved term.
fn Evaluator.passes(edit self, id: TermId, test: Test) -> Bool {
  if @tested_constant(id) is some(constant) and constant.passes(test) is some(known) {
    return known
  }

  if @terms.get(id) is :length(container) { return @length_passes(container, test) }
  if @terms.get(id) is :list(_, _) | :chain(_, _) | :mapping(_) and test is :equals(_) {
    return false
  }

  if @terms.get(id) is :list(_, _) | :chain(_, _) and test is :is_sequence { return true }

  // These are decided without making the text, which might depend on many conditions.
  if @terms.get(id) is :concatenation(_) and test is :equals(wanted) {
    :text(text) = wanted else return false
    if text.is_empty() { return not @is_true(id) }
  }

  if @text(id) is some(phrase) {
    if plain_text(phrase.units) is some(text) { return Constant.text(text).passes(test) == true }
    match test {
      :truthy => if not phrase.could_be("") { return true }
      :equals(:text(text)) => if not phrase.could_be(text) { return false }
      else => return false
    }
  }

  @ask(@identity(id, identity_depth), test)
}

// Numbers a value, so that `user.is_admin` is the same subject as before on the branches that
// left `user` alone.
fn Evaluator.identity(edit self, id: TermId, depth: Int) -> Int {
  max_depth 3000

  terms = @terms
  if depth <= 0 { return terms.original(id) }
  resolved = @resolve(id)
  match terms.get(resolved) {
    :derived(derivation, operands) =>
      @numbered(:derived(derivation), operands.map(operand => @identity(operand, depth - 1)))
    :lookup(lookup) if lookup.fallback is none =>
      @subject("[]", [lookup.container, lookup.key].map(operand => @identity(operand, depth - 1)))
    :attribute(object, name) => @subject(".{name}", [@identity(object, depth - 1)])
    else => terms.original(resolved)
  }
}

// These numbers are negative, to keep them apart from the terms' ids.
fn Evaluator.numbered(edit self, take topic: Topic, operands: [Int]) -> Int {
  -1 - @subjects.position_or_insert((topic, copy operands), true)
}

fn Evaluator.subject(edit self, name: Str, operands: [Int]) -> Int {
  @numbered(:named(name), operands)
}

fn Evaluator.ask_about(edit self, name: Str, operands: [TermId]) -> Bool {
  @ask(@subject(name, operands.map(operand => @identity(operand, identity_depth))), :truthy)
}

fn Evaluator.ask(self, subject: Int, test: Test) -> Bool {
  question = Question { subject, test }
  @answers.get(question) else fail Interruption.unanswered(question)
}
