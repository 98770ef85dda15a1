// Looks for certain literals or blanks in a message, without making every sentence.
part of evaluate

// `through` has each term that one of the ends may go into, on its way to the message.
pub type Route { ends: Set<TermId>, through: Set<TermId> }

// A sentence, and those of a route's ends that are in it.
pub data Example { sentence: Phrase, ends: Set<TermId> }

pub fn Route.new(terms: Terms, text: TermId, ends: Set<TermId>) -> Route {
  var through = copy ends

  // A term's operands are older than it is.
  for id in terms.with_ingredients([text]).keys().sorted() {
    if terms.get(id).ingredients().any(ingredient => through.has(ingredient)) { through.add(id) }
  }

  Route { ends, through }
}

// Returns none unless the sentence has one of the route's ends. The decisions along the route are
// asked for first, so that no others are tried unless it's taken.
pub fn Evaluator.example(edit self, route: Route, text: Part, decisions: [Decision]) -> Example? {
  @decisions = Map.of(decisions, decision => (decision.condition, decision.is_true))
  if not @takes(route, text.term) { return none }

  sentence = @phrase(text)
  pieces = sentence.pieces()
  var ends =
    route.ends.filter(id => @terms.get(id) is :literal(literal) and pieces.has(literal.piece))
  for unit in sentence.units {
    if unit is :blank(blank) and not blank.is_part {
      value = @resolve_along(route, TermId(blank.value))
      if route.ends.has(value) { ends.add(value) }
    }
  }

  if ends.is_empty() { none } else { Example { sentence, ends } }
}

// A template or a slice may still leave the end out.
fn Evaluator.takes(edit self, route: Route, id: TermId) -> Bool {
  max_depth 3000

  if not route.through.has(id) { return false }
  if route.ends.has(id) { return true }
  if @step(id) is some(next) { return @takes(route, next) }
  @terms.get(id).ingredients().any(ingredient => @takes(route, ingredient))
}

// One blank may stand for a choice between several values.
fn Evaluator.resolve_along(edit self, route: Route, start: TermId) -> TermId {
  var id = start
  while route.through.has(id) and @step(id) is some(next) { id = next }
  id
}
