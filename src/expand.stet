// Lists a message's variants, by deciding each condition that its text depends on both ways, and
// keeping the combinations that can really occur together.
import ./conditions { Answer }
import ./evaluate/evaluate { Decision, Evaluator, Example, Gap, Interruption, Route }
import ./phrase { Phrase }
import ./terms/terms { Part, TermId, Terms }
import ./variants { Limit, Variants }

// One way of reaching a display call: the conditions that hold there, and the text that's shown.
pub data Occurrence { guard: List<TermId>, text: Part }

// The message is complete if there are no gaps.
pub data Expansion { variants: Variants, gaps: Set<Gap> }

pub fn Expansion.is_cut_short(self) -> Bool {
  @gaps.has(:too_many_variants) or @gaps.has(:too_complex)
}

spec fn has_listed(variants: Variants, made: Phrase) -> Bool {
  variants.has_overflowed or variants.by_text.has(made.template())
}

spec fn keeps(before: Variants, after: Variants) -> Bool {
  (not before.has_overflowed or after.has_overflowed)
    and every text, _ in before.by_text { after.by_text.has(text) }
}

// `first` has variants that are already known, and mustn't be crowded out by the rest.
pub fn expand(
  terms: Terms,
  occurrences: [Occurrence],
  limit: Limit,
  first: [Phrase] = [],
) -> Expansion {
  claim if result.variants.has_overflowed { result.gaps.has(:too_many_variants) }

  // Each sentence that's made is still listed at the end, unless the list is full.
  claim every Evaluator.sentence returned made { has_listed(result.variants, made) }

  // A message is only complete if the search for each way of reaching it ran to its end.
  claim result.gaps.size > 0 or every occurrence in occurrences {
    any add_variants(_, searched, _) returned _ { searched == occurrence }
  }

  var expansion = Expansion { variants: Variants.new(limit), gaps: Set() }
  for sentence in first { _ = expansion.variants.add(sentence) }
  for at, occurrence in occurrences {
    if expansion.variants.has_overflowed { break }
    var evaluator = Evaluator.new(terms)
    loop {
      invariant every Evaluator.sentence returned made { has_listed(expansion.variants, made) }
      invariant expansion.gaps.size > 0 or every done in occurrences[..at] {
        any add_variants(_, searched, _) returned _ { searched == done }
      }

      add_variants(edit evaluator, occurrence, edit expansion) catch e {
        if e is Interruption.found_new_case { continue }
        expansion.gaps.add(:too_complex)
      }

      break
    }
  }

  if expansion.variants.has_overflowed { expansion.gaps.add(:too_many_variants) }
  expansion
}

fn add_variants(edit evaluator: Evaluator, occurrence: Occurrence, edit expansion: Expansion) {
  // A variant is only made from decisions that were just found to be possible together.
  claim before add_variant(_, _, chosen, _) { last is_possible(_, chosen) returned true }
  claim every Evaluator.sentence returned made { has_listed(expansion.variants, made) }
  claim keeps(old expansion.variants, expansion.variants)
  claim expansion.gaps.size >= old expansion.gaps.size

  var decisions = occurrence.guard.map(id => Decision { condition: :holds(id), is_true: true })

  // Each decision that's still to be tried, with the number that come before it.
  var untried = List<(Size, Decision)>()
  loop {
    invariant every Evaluator.sentence returned made { has_listed(expansion.variants, made) }

    if is_possible(edit evaluator, decisions) {
      add_variant(edit evaluator, occurrence.text, decisions, edit expansion) catch e {
        match e {
          Interruption.undecided(condition) => for is_true in [false, true] {
            untried.push((decisions.size, Decision { condition, is_true }))
          }
          Interruption.python_raises => {}
          else => fail e
        }
      }
    } else if evaluator.gaps.has(:built_in_loop) {
      // More rounds might have made these decisions possible.
      expansion.gaps.add(:built_in_loop)
    }

    if expansion.variants.has_overflowed { return }
    (depth, decision) = untried.pop() else return
    decisions.truncate(depth)
    decisions.push(decision)
  }
}

fn add_variant(
  edit evaluator: Evaluator,
  text: Part,
  decisions: [Decision],
  edit expansion: Expansion,
) {
  // A sentence that's made is listed, and whatever may be missing from it is reported.
  claim if succeeds { expansion.gaps.has_all(evaluator.gaps) }
  claim every Evaluator.sentence returned made { has_listed(expansion.variants, made) }
  claim keeps(old expansion.variants, expansion.variants)
  claim expansion.gaps.size >= old expansion.gaps.size

  sentence = evaluator.sentence(text, decisions)
  if expansion.variants.add(sentence) { evaluator.renew_steps() }
  expansion.gaps.add_all(evaluator.gaps)
  if shows_error(evaluator, decisions) {
    expansion.gaps.add(:hidden_text)
  } else if sentence.units is [:blank(_)] and evaluator.gaps.is_empty() {
    expansion.gaps.add(:no_text)
  }
}

// A blank may only have an error on a branch that the sentence rules out. That's asked in a search
// of its own, so that it can't cost the message a variant.
fn shows_error(evaluator: Evaluator, decisions: [Decision]) -> Bool {
  evaluator.errors.any(id => {
    may_be_borne_out(
      evaluator.terms,
      copy decisions + [Decision { condition: :has_error(id), is_true: true }],
    )
  })
}

// It `is_exhaustive` unless the search had too many combinations to try.
pub data Examples { sentences: List<Phrase>, found: Set<TermId>, is_exhaustive: Bool }

// Finds which of the wanted terms are in some variant, as literal text or as a blank, however many
// variants there are. Each that's found is in one of the sentences.
pub fn find_examples(terms: Terms, occurrences: [Occurrence], wanted: Set<TermId>) -> Examples {
  var examples = Examples { sentences: [], found: Set(), is_exhaustive: true }
  for occurrence in occurrences {
    var evaluator = Evaluator.new(terms)
    while not examples.found.has_all(wanted) {
      route = Route.new(terms, occurrence.text.term, wanted.difference(examples.found))
      next = search_route(edit evaluator, occurrence, route) catch e {
        if e is Interruption.found_new_case { continue }
        examples.is_exhaustive = false
        none
      }

      example = next else break
      examples.sentences.push(example.sentence)
      examples.found.add_all(example.ends)
      evaluator.renew_steps()
    }
  }

  examples
}

fn search_route(edit evaluator: Evaluator, occurrence: Occurrence, route: Route) -> Example? {
  claim before Evaluator.example(_, _, _, chosen) { last is_possible(_, chosen) returned true }

  var decisions = occurrence.guard.map(id => Decision { condition: :holds(id), is_true: true })
  var untried = List<(Size, Decision)>()
  loop {
    if is_possible(edit evaluator, decisions) {
      found = evaluator.example(route, occurrence.text, decisions) catch e {
        match e {
          Interruption.undecided(condition) => for is_true in [false, true] {
            untried.push((decisions.size, Decision { condition, is_true }))
          }
          Interruption.python_raises => {}
          else => fail e
        }

        none
      }

      if found is not none { return found }
    }

    (depth, decision) = try untried.pop()
    decisions.truncate(depth)
    decisions.push(decision)
  }
}

// Returns false only if the conditions certainly can't all hold.
pub fn may_hold(terms: Terms, conditions: [TermId]) -> Bool {
  may_be_borne_out(terms, conditions.map(id => Decision { condition: :holds(id), is_true: true }))
}

fn may_be_borne_out(terms: Terms, decisions: [Decision]) -> Bool {
  var evaluator = Evaluator.new(terms)
  loop {
    can_hold = is_possible(edit evaluator, decisions) catch e {
      if e is Interruption.found_new_case { continue }
      true
    }

    return can_hold or evaluator.gaps.has(:built_in_loop)
  }
}

// Whether one consistent set of answers bears out all the decisions. Most of them have nothing to
// do with each other, so they're satisfied one by one, and only those that clash are searched
// together.
fn is_possible(edit evaluator: Evaluator, decisions: [Decision]) -> Bool {
  var clashing = List<Decision>()
  loop {
    evaluator.answers.keep_first(0)
    evaluator.forget_gaps()
    if not satisfy(edit evaluator, clashing) { return false }
    unsatisfied = decisions.find_where(decision => not satisfy(edit evaluator, [decision]))
    clashing.push(decisions[unsatisfied else return true])
  }
}

// Looks for further answers that bear out the decisions, and keeps them if there are any.
fn satisfy(edit evaluator: Evaluator, decisions: [Decision]) -> Bool {
  var untried = List<(Size, Answer)>()
  loop {
    is_satisfied = evaluator.bears_out(decisions) catch e {
      match e {
        Interruption.unanswered(question) => for is_yes in [false, true] {
          untried.push((evaluator.answers.given.size, Answer { question, is_yes }))
        }
        Interruption.python_raises => {}
        else => fail e
      }

      false
    }

    if is_satisfied { return true }
    loop {
      (depth, answer) = untried.pop() else return false
      evaluator.answers.keep_first(depth)
      if evaluator.answers.assume(answer) { break }
    }
  }
}
