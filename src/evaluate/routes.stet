// Looks for one literal or one blank's value in a message, without making every sentence.
part of evaluate

// `through` has each term that `end` may go into, on its way to the message.
pub type Route { end: TermId, through: Set<TermId> }

pub fn Route.new(terms: Terms, text: TermId, end: TermId) -> Route {
  var through = Set.of([end])

  // A term's operands are older than it is.
  for id in terms.with_ingredients([text]).keys().sorted() {
    if terms.get(id).ingredients().any(ingredient => through.has(ingredient)) { through.add(id) }
  }

  Route { end, through }
}

// Returns the sentence if it has the route's end. The decisions along the route are asked for
// first, so that no others are tried unless it's taken.
pub fn Evaluator.sentence_by(
  edit self,
  route: Route,
  text: Part,
  decisions: [Decision],
) -> Phrase? {
  @decisions = Map.of(decisions, decision => (decision.condition, decision.is_true))
  if not @takes(route, text.term) { return none }

  terms = @terms
  sentence = @phrase(text)
  has_end = sentence.units.any(unit => match unit {
    :char(_, piece) => terms.get(route.end) is :literal(literal) and literal.piece == piece
    :blank(blank) => not blank.is_part and @comes_to(route, blank.value)
  })

  if has_end { sentence } else { none }
}

// A template or a slice may still leave the end out.
fn Evaluator.takes(edit self, route: Route, id: TermId) -> Bool {
  max_depth 3000

  if not route.through.has(id) { return false }
  if id == route.end { return true }
  if @step(id) is some(next) { return @takes(route, next) }
  @terms.get(id).ingredients().any(ingredient => @takes(route, ingredient))
}

// One blank may stand for a choice between several values.
fn Evaluator.comes_to(edit self, route: Route, value: Int) -> Bool {
  var id = TermId(value)
  while route.through.has(id) and @step(id) is some(next) { id = next }
  id == route.end
}
