// A call that isn't followed changes nothing for a message in which its result is a blank, unless
// the message would then lose some of its text.
//
// Which calls those are differs from one message to the next. So a message is first expanded with
// every call making its changes, and its function is then walked again without theirs.
import ./displays { Display }
import ./expand { Expansion, Occurrence, expand, find_examples }
import ./flow/flow { CallPath, Findings, Known, Site }
import ./phrase { Piece }
import ./syntax { Module }
import ./terms/terms { TermId, Terms }
import ./variants { Details, Limit }

// `findings` are those with every call making its changes. In `all_idle`, none does whose result
// may go into any message.
pub type Linker {
  module: read Module,
  displays: [Display],
  known: read Known,
  findings: read Findings,
  all_idle: Findings,
  limit: Limit,
  histories: Map<Site, History> = Map(),
}

pub fn Linker.new(
  module: Module,
  displays: [Display],
  known: Known,
  findings: Findings,
  limit: Limit,
) -> Linker {
  var sites = List<Site>(), calls = Set<CallPath>()
  for site, occurrences in findings.sites {
    results = results_in(findings, occurrences)
    if not results.is_empty() { sites.push(site) }
    calls.add_all(calls_behind(findings, results))
  }

  all_idle = flow.follow_again(module, displays, known, sites, findings, calls)
  Linker { module, displays, known, findings, all_idle, limit }
}

// The variants that a site and its inner sites have if every call makes its changes, and those of
// them that were then ruled out.
type History { made: Set<Text> = Set(), ruled_out: Set<Text> = Set() }

// A caller's message is only what it adds, so it mustn't bring back what's been ruled out.
pub data Linked { expansion: Expansion, ruled_out: Set<Text> }

spec fn has_piece(variants: Map<Text, Details>, piece: Piece) -> Bool {
  any _, details in variants { details.pieces.has(piece) }
}

// There's still a variant, and each of this one's pieces is in one.
spec fn has_text_of(variants: Map<Text, Details>, variant: Details) -> Bool {
  variants.size > 0 and every piece in variant.pieces { has_piece(variants, piece) }
}

// `changing` has the variants if every call makes its changes. Inner sites have to come first.
pub fn Linker.link(
  edit self,
  site: Site,
  occurrences: [Occurrence],
  take changing: Expansion,
) -> Linked {
  // The message loses none of its text, and doesn't become one that's never shown. A caller's
  // message doesn't have the variants that come from the function that it calls.
  claim any Linker.inner_history returned inner {
    result.ruled_out == inner.ruled_out and every text, variant in changing.variants.by_text {
      inner.made.has(text) or has_text_of(result.expansion.variants.by_text, variant)
    }
  }

  claim @findings.inner_sites.has(site) or result.ruled_out.size == 0
  claim @findings.inner_sites.has(site) or every _, variant in changing.variants.by_text {
    has_text_of(result.expansion.variants.by_text, variant)
  }

  // What's listed is the whole outcome of one search, with its gaps.
  claim identical(result.expansion, changing)
    or any expand.expand returned made { identical(made, result.expansion) }

  var history = @inner_history(site)
  ruled_out = history.ruled_out
  added = changing.variants.by_text.filter((text, _) => not history.made.has(text))
  expansion = @without_changes(site, occurrences, changing, added) else changing

  for text, _ in added {
    history.made.add(text)
    if not expansion.variants.by_text.has(text) { history.ruled_out.add(text) }
  }

  @histories[site] = history
  Linked { expansion, ruled_out }
}

fn Linker.inner_history(self, site: Site) -> History {
  claim @findings.inner_sites.has(site) or (result.made.size == 0 and result.ruled_out.size == 0)

  var all = History {}
  for inner in @findings.inner_sites.get(site) else return all {
    history = @histories.get(inner) else continue
    all.made.add_all(history.made)
    all.ruled_out.add_all(history.ruled_out)
  }

  all
}

// Returns none if the calls that fill blanks make no difference, or if some text would be lost.
// That may be text in `listed`, or in the variants that didn't get into `changing`.
fn Linker.without_changes(
  self,
  site: Site,
  occurrences: [Occurrence],
  changing: Expansion,
  listed: Map<Text, Details>,
) -> Expansion? {
  claim if result is some(kept) {
    every _, variant in listed { has_text_of(kept.variants.by_text, variant) }
  }

  claim if result is some(kept) {
    any expand.expand returned made { identical(made, kept) }
  }

  results = results_in(@findings, occurrences)
  if results.is_empty() { return none }

  // Most messages are the same whatever the calls do, and needn't have a walk of their own.
  if expand(@all_idle.terms, @all_idle.sites.get(site) else [], @limit) == changing { return none }

  calls = calls_behind(@findings, find_examples(@findings.terms, occurrences, results).found)
  if calls.is_empty() { return none }

  idle = flow.follow_again(@module, @displays, @known, [site], @findings, calls)
  linked = expand_keeping(idle.terms, idle.sites.get(site) else [], @limit, pieces_of(listed))
  if loses_text(listed, linked.variants.by_text) { return none }
  if changing.is_cut_short() and not linked.is_cut_short() and @may_have_more(occurrences, linked) {
    return none
  }

  linked
}

// If there's no room for every variant, those that have these pieces come first.
fn expand_keeping(
  terms: Terms,
  occurrences: [Occurrence],
  limit: Limit,
  pieces: Set<Piece>,
) -> Expansion {
  claim any expand.expand returned made { identical(made, result) }

  plain = expand(terms, occurrences, limit)
  if not plain.is_cut_short() or pieces_of(plain.variants.by_text).has_all(pieces) { return plain }

  wanted = literals(terms, occurrences, piece => pieces.has(piece))
  expand(terms, occurrences, limit, first: find_examples(terms, occurrences, wanted).sentences)
}

// Whether the calls' changes may give a variant with a piece that `linked` lacks.
fn Linker.may_have_more(self, occurrences: [Occurrence], linked: Expansion) -> Bool {
  (terms, kept) = (@findings.terms, pieces_of(linked.variants.by_text))
  others = literals(terms, occurrences, piece => not kept.has(piece))
  examples = find_examples(terms, occurrences, others)
  not examples.found.is_empty() or not examples.is_exhaustive
}

// The calls' results that may go into the message.
fn results_in(findings: Findings, occurrences: [Occurrence]) -> Set<TermId> {
  ingredients(findings.terms, occurrences).filter(id => findings.results.has(id))
}

fn calls_behind(findings: Findings, results: Set<TermId>) -> Set<CallPath> {
  var calls = Set<CallPath>()
  for id in results { calls.add_all(findings.results[id]) }
  calls
}

fn ingredients(terms: Terms, occurrences: [Occurrence]) -> Set<TermId> {
  terms.with_ingredients(occurrences.map(occurrence => occurrence.text.term))
}

fn literals(terms: Terms, occurrences: [Occurrence], is_wanted: fn(Piece) -> Bool) -> Set<TermId> {
  ingredients(terms, occurrences).filter(id => {
    terms.get(id) is :literal(literal) and not literal.text.is_empty() and is_wanted(literal.piece)
  })
}

fn loses_text(before: Map<Text, Details>, after: Map<Text, Details>) -> Bool {
  (after.is_empty() and not before.is_empty()) or not pieces_of(after).has_all(pieces_of(before))
}

fn pieces_of(variants: Map<Text, Details>) -> Set<Piece> {
  claim every piece: Piece { result.has(piece) == has_piece(variants, piece) }

  var pieces = Set<Piece>()
  for _, details in variants { pieces.add_all(details.pieces) }
  pieces
}
