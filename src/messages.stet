// Finds the messages in one file, with their variants.
import ./displays { Display }
import ./evaluate/evaluate { Gap }
import ./expand { Expansion, expand }
import ./flow/flow { Site }
import ./syntax { Syntax }
import ./variants { Limit }

// `lines` has the display call's line and those of the literal text, in order.
pub data Variant { text: Text, words: Size, lines: List<Int> }

// A message is incomplete if it has gaps. With no gaps and no variants, it's never shown.
pub data Message { line: Int, display: Text, variants: List<Variant>, gaps: List<Gap> }

pub fn find_messages(source: [u8], displays: [Display], limit: Limit) -> List<Message> {
  module = Syntax.parse(source)
  findings = flow.follow(module, displays)
  messages = findings.sites.map((site, occurrences) => {
    message_at(site, expand(findings.terms, occurrences, limit))
  })

  messages.sorted_by(message => message.line)
}

fn message_at(site: Site, expansion: Expansion) -> Message {
  variants = expansion.variants.by_text.map((text, details) => {
    lines = details.lines.union(Set.of([site.line])).keys().sorted()
    Variant { text, words: details.words, lines }
  })

  gaps = Gap.all.filter(gap => expansion.gaps.has(gap))
  Message { line: site.line, display: site.display, variants, gaps }
}
