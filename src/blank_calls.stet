// A call that isn't followed changes nothing for a message in which its result is a blank, unless
// the message would then lose some of its text.
//
// Which calls those are differs from one message to the next. So a message is first expanded with
// every call making its changes, and its function is then walked again without theirs.
import ./displays { Display }
import ./expand { Expansion, Occurrence, expand, find_examples }
import ./flow/flow { CallPath, Findings, Site }
import ./phrase { Piece }
import ./syntax { Module }
import ./terms { TermId, Terms }
import ./variants { Limit, Variants }

// `findings` are those with every call making its changes.
pub data Linker { module: read Module, displays: [Display], findings: read Findings, limit: Limit }

// Returns the variants to list, given those that there are if every call makes its changes.
pub fn Linker.link(
  self,
  site: Site,
  occurrences: [Occurrence],
  take changing: Expansion,
) -> Expansion {
  calls = @blank_calls(occurrences)
  if calls.is_empty() { return changing }

  idle = flow.follow_again(@module, @displays, [site], calls)
  linked = expand(idle.terms, idle.sites.get(site) else [], @limit)
  if loses_text(changing.variants, linked.variants) { changing } else { linked }
}

// The calls whose result is a blank in some variant.
fn Linker.blank_calls(self, occurrences: [Occurrence]) -> Set<CallPath> {
  terms = @findings.terms
  results = ingredients(terms, occurrences).filter(id => @findings.results.has(id))
  var calls = Set<CallPath>()
  for id in find_examples(terms, occurrences, results).found {
    calls.add_all(@findings.results[id])
  }

  calls
}

fn ingredients(terms: Terms, occurrences: [Occurrence]) -> Set<TermId> {
  terms.with_ingredients(occurrences.map(occurrence => occurrence.text.term))
}

fn loses_text(changing: Variants, linked: Variants) -> Bool {
  (linked.by_text.is_empty() and not changing.by_text.is_empty())
    or not pieces_of(linked).has_all(pieces_of(changing))
}

fn pieces_of(variants: Variants) -> Set<Piece> {
  var pieces = Set<Piece>()
  for _, details in variants.by_text { pieces.add_all(details.pieces) }
  pieces
}
