// Finds the messages in one file, with their variants.
import ./displays { Display }
import ./evaluate/evaluate { Gap }
import ./expand { Expansion, expand }
import ./flow/flow { Showing, Site }
import ./terms { TermId }
import ./syntax { Syntax }
import ./variants { Limit }

// `lines` has the display call's line and those of the literal text, in order.
pub data Variant { text: Text, words: Size, lines: List<Int> }

// A message is incomplete if it has gaps. With no gaps and no variants, it's never shown.
pub data Message { line: Int, display: Text, variants: List<Variant>, gaps: List<Gap> }

pub fn find_messages(source: [u8], displays: [Display], limit: Limit) -> List<Message> {
  findings = flow.follow(Syntax.parse(source), displays)
  var messages = List<Message>(), listed = Map<Showing, Listed>()
  for site in findings.sites.keys().sorted_by(site => site.depth) {
    edit earlier = listed.get_or_insert(site.showing, Listed {})
    occurrences =
      findings.sites[site].filter(occurrence => not earlier.terms.has(occurrence.text.term))
    var message = message_at(site, expand(findings.terms, occurrences, limit))
    if site.caller is none and not message.variants.is_empty() {
      earlier.terms.extend(occurrences.map(occurrence => occurrence.text.term))
    }

    // A caller gets a message only for what it adds to the function's own.
    message.variants.retain(variant => not earlier.texts.has(variant.text))
    is_news =
      not message.variants.is_empty() or (not message.gaps.is_empty() and not earlier.is_incomplete)
    earlier.texts.extend(message.variants.map(variant => variant.text))
    if site.caller is none { earlier.is_incomplete = not message.gaps.is_empty() }
    if site.caller is none or is_news { messages.push(message) }
  }

  messages.sorted_by(message => message.line)
}

// What has been listed so far for one argument of a display call.
type Listed { terms: Set<TermId> = Set(), texts: Set<Text> = Set(), is_incomplete: Bool = false }

fn message_at(site: Site, expansion: Expansion) -> Message {
  line = site.caller?.line else site.showing.line
  variants = expansion.variants.by_text.map((text, details) => {
    lines = details.lines.union(Set.of([line, site.showing.line])).keys().sorted()
    Variant { text, words: details.words, lines }
  })

  gaps = Gap.all.filter(gap => expansion.gaps.has(gap))
  Message { line, display: site.showing.display, variants, gaps }
}
