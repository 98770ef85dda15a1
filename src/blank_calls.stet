// A call that isn't followed changes nothing for a message in which its result is a blank, unless
// the message would then lose some of its text.
//
// Which calls those are differs from one message to the next. So a message is first expanded with
// every call making its changes, and its function is then walked again without theirs.
import ./displays { Display }
import ./expand { Expansion, Occurrence, expand, find_examples }
import ./flow/flow { CallPath, Findings, Site }
import ./phrase { Piece }
import ./syntax { Module }
import ./terms { TermId, Terms }
import ./variants { Details, Limit }

// `findings` are those with every call making its changes.
pub data Linker {
  module: read Module,
  displays: [Display],
  findings: read Findings,
  limit: Limit,
  histories: Map<Site, History> = Map(),
}

// The variants that a site and its inner sites have if every call makes its changes, and those of
// them that were then ruled out.
pub data History { made: Set<Text> = Set(), ruled_out: Set<Text> = Set() }

// A caller's message is only what it adds, so it mustn't bring back what's been ruled out.
pub data Linked { expansion: Expansion, ruled_out: Set<Text> }

// `changing` has the variants if every call makes its changes. Inner sites have to come first.
pub fn Linker.link(
  edit self,
  site: Site,
  occurrences: [Occurrence],
  take changing: Expansion,
) -> Linked {
  var history = @inner_history(site)
  ruled_out = history.ruled_out
  added = changing.variants.by_text.filter((text, _) => not history.made.has(text))
  expansion = @without_changes(site, occurrences, added) else changing

  for text, _ in added {
    history.made.add(text)
    if not expansion.variants.by_text.has(text) { history.ruled_out.add(text) }
  }

  @histories[site] = history
  Linked { expansion, ruled_out }
}

fn Linker.inner_history(self, site: Site) -> History {
  var all = History {}
  for inner in @findings.inner_sites.get(site) else return all {
    history = @histories.get(inner) else continue
    all.made.add_all(history.made)
    all.ruled_out.add_all(history.ruled_out)
  }

  all
}

// Returns none if no call fills a blank, or if some of the text in `listed` would be lost.
fn Linker.without_changes(
  self,
  site: Site,
  occurrences: [Occurrence],
  listed: Map<Text, Details>,
) -> Expansion? {
  calls = @blank_calls(occurrences)
  if calls.is_empty() { return none }

  idle = flow.follow_again(@module, @displays, [site], calls)
  linked = expand(idle.terms, idle.sites.get(site) else [], @limit)
  if loses_text(listed, linked.variants.by_text) { none } else { linked }
}

// The calls whose result is a blank in some variant.
fn Linker.blank_calls(self, occurrences: [Occurrence]) -> Set<CallPath> {
  terms = @findings.terms
  results = ingredients(terms, occurrences).filter(id => @findings.results.has(id))
  var calls = Set<CallPath>()
  for id in find_examples(terms, occurrences, results).found {
    calls.add_all(@findings.results[id])
  }

  calls
}

fn ingredients(terms: Terms, occurrences: [Occurrence]) -> Set<TermId> {
  terms.with_ingredients(occurrences.map(occurrence => occurrence.text.term))
}

fn loses_text(before: Map<Text, Details>, after: Map<Text, Details>) -> Bool {
  (after.is_empty() and not before.is_empty()) or not pieces_of(after).has_all(pieces_of(before))
}

fn pieces_of(variants: Map<Text, Details>) -> Set<Piece> {
  var pieces = Set<Piece>()
  for _, details in variants { pieces.add_all(details.pieces) }
  pieces
}
