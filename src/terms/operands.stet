// What a term is made from, and ways to go through that or take it apart.
part of terms

fn Term.operands(self) -> List<TermId> {
  match self {
    :literal(_)
      | :nothing
      | :truth(_)
      | :number(_)
      | :named(_, _)
      | :unknown(_)
      | :held(_)
      | :unbound
      | :module(_)
      | :function(_) => []
    :negation(id) | :length(id) | :keys(id) | :hiding(id, _) | :attribute(id, _) => [id]
    :carried(carried) => [carried.value]
    :derived(_, ids) | :conjunction(ids) => ids
    :comparison(_, first, second) | :finds(first, second) => [first, second]
    :choice(first, second, third) => [first, second, third]
    :stored(container, key, value) => [container, key, value.term]
    :concatenation(parts) | :list(parts, _) | :chain(parts, _) => parts.map(part => part.term)
    :mapping(entries) => entries.map(((key, _)) => key) + entries.map(((_, value)) => value.term)
    :lookup(lookup) => [lookup.container, lookup.key, lookup.fallback?.term else lookup.key]
    :filled(filling) => [filling.template, filling.positional.term] + filling.named
    :edited(_, text, arguments) => [text.term] + arguments.map(part => part.term)
    :repeated(text, count) => [text.term, count]
    :slice(slice) => [slice.whole, slice.from, slice.to]
    :join(separator, items) => [separator.term, items.term]
  }
}

// The operands whose text or value may come out as they are, unlike a condition or a summand.
pub fn Term.ingredients(self) -> List<TermId> {
  match self {
    :choice(_, yes, no) => [yes, no]
    :derived(_, _)
      | :attribute(_, _)
      | :negation(_)
      | :conjunction(_)
      | :comparison(_, _, _)
      | :finds(_, _)
      | :length(_) => []
    else => @operands()
  }
}

// The terms themselves, and all that may go into them.
pub fn Terms.with_ingredients(self, ids: [TermId]) -> Set<TermId> {
  @reached(ids, id => @get(id).ingredients())
}

// The term itself, and all that it may be if it's a choice.
pub fn Terms.with_branches(self, id: TermId) -> Set<TermId> {
  @reached([id], branch => if @get(branch) is :choice(_, yes, no) { [yes, no] } else { [] })
}

// Returns when a choice has its first value, that value, and what it is otherwise. The last doesn't
// have the value on any branch, however many led to it.
pub fn Terms.split_first_branch(edit self, choice: TermId) -> (TermId, TermId, TermId) {
  var first = choice
  while @get(first) is :choice(_, yes, _) { first = yes }

  // A term's operands are older than it is.
  var is_first = Map<TermId, TermId>(), rest = Map<TermId, TermId>()
  for id in @with_branches(choice).keys().sorted() {
    if copy @get(id) is :choice(condition, yes, no) {
      is_first[id] = @choice(condition, is_first[yes], is_first[no])
      (one, two) = (rest[yes], rest[no])
      rest[id] = if one == first {
        two
      } else if two == first {
        one
      } else {
        @choice(condition, one, two)
      }
    } else {
      is_first[id] = @add(:truth(id == first))
      rest[id] = id
    }
  }

  (is_first[choice], first, rest[choice])
}

fn Terms.reached(self, ids: [TermId], next: fn(TermId) -> List<TermId>) -> Set<TermId> {
  var found = Set.of(ids), pending = found.keys()
  while pending.pop() is some(id) {
    for operand in next(id) {
      if found.add(operand) { pending.push(operand) }
    }
  }

  found
}

// Whether `end` uses any of the heads, other than by simply being `own` on some branch.
pub fn Terms.builds_on(self, end: TermId, own: TermId, heads: [TermId]) -> Bool {
  oldest = heads.min() else return false
  rounds = Set.of(heads.map(head => @round_of(head)))
  var pending: List<(TermId, Bool)> = [(end, true)], seen = Set<(TermId, Bool)>()
  while pending.pop() is some((id, is_whole)) {
    // A term's operands are older than it is.
    if id < oldest or seen.has((id, is_whole)) { continue }
    if is_whole and @round_of(id) == @round_of(own) { continue }
    if rounds.has(@round_of(id)) { return true }
    seen.add((id, is_whole))
    match @get(id) {
      :choice(condition, yes, no) =>
        pending.extend([(condition, false), (yes, is_whole), (no, is_whole)])
      :carried(carried) => pending.push((carried.value, is_whole))
      else => for operand in @get(id).operands() { pending.push((operand, false)) }
    }
  }

  false
}

// A head has a round of its own, which it keeps when the lists inside it change.
fn Terms.round_of(self, id: TermId) -> TermId? {
  if @get(id) is :carried(carried) { carried.round } else { none }
}

// Whether a value comes from one that was made up after `first_new`, so that code which doesn't
// hold that one can't arrive at it again.
pub fn Terms.is_made_since(self, id: TermId, first_new: TermId) -> Bool {
  var source = id
  while source > first_new {
    match @get(source) {
      :unknown(_) => return true
      else => source = @get(source).operands().max() else return false
    }
  }

  false
}

// The largest parts of a value that hold nothing which was made up after `first_new`. Walking the
// same code again gives the same ones, in the same order.
pub fn Terms.parts_known_before(self, id: TermId, first_new: TermId) -> List<TermId> {
  var made_up = Set<TermId>()

  // A term's operands are older than it is.
  for part in first_new..=id {
    term = @get(part)
    if term is :unknown(_) or term.operands().any(operand => made_up.has(operand)) {
      made_up.add(part)
    }
  }

  var known = List<TermId>(), pending: List<TermId> = [id]
  var opened = Set<TermId>()
  while pending.pop() is some(part) {
    if not made_up.has(part) {
      known.push(part)
    } else if opened.add(part) {
      pending.append(@get(part).operands())
    }
  }

  known
}
