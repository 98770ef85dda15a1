// Finds the messages in one file, with their variants.
import ./blank_calls { Linked, Linker }
import ./displays { Display }
import ./evaluate/evaluate { Gap }
import ./expand { Expansion, expand }
import ./flow/flow { Handover, Known, Showing, Site }
import ./other_files { Elsewhere, OtherFiles }
import ./phrase { FileId, Line }
import ./terms/terms { TermId }
import ./syntax { Module }
import ./variants { Limit }

// `lines` has the display call's line and those of the literal text, in order.
pub data Variant { text: Text, words: Size, lines: List<Line> }

// A message is incomplete if it has gaps. With no gaps and no variants, it's never shown.
pub data Message { line: Line, display: Text, variants: List<Variant>, gaps: List<Gap> }

// Some message has this variant, with the display call among its lines.
spec fn lists(messages: [Message], showing: Showing, text: Str) -> Bool {
  any message in messages {
    any variant in message.variants { variant.text == text and variant.lines.has(showing.line) }
  }
}

spec fn was_made(variant: Variant, expansion: Expansion) -> Bool {
  any text, details in expansion.variants.by_text {
    variant.text == text and variant.words == details.words
  }
}

spec fn has_incomplete(messages: [Message]) -> Bool {
  any message in messages { message.gaps.size > 0 }
}

spec fn has_mark(messages: [Message], handover: Handover) -> Bool {
  any message in messages {
    message.line == handover.line
      and message.display == handover.display
      and message.variants.size == 0
      and message.gaps.has(:hidden_text)
  }
}

// Each variant is listed, was ruled out or is another file's. If any may be missing then some
// message says so, or another file's has each of the same marks.
spec fn accounts_for(
  messages: [Message],
  showing: Showing,
  linked: Linked,
  elsewhere: Elsewhere,
) -> Bool {
  (every text, _ in linked.expansion.variants.by_text {
    linked.ruled_out.has(text) or elsewhere.texts.has(text) or lists(messages, showing, text)
  }) and (elsewhere.gaps.has_all(linked.expansion.gaps) or has_incomplete(messages))
}

pub fn find_messages(
  module: Module,
  file: FileId,
  displays: [Display],
  known: Known,
  limit: Limit,
) -> List<Message> {
  // Every display call that's found is expanded, and nothing that comes of that is dropped.
  claim any flow.follow returned found {
    Listing.add.calls.size + OtherFiles.add.calls.size == found.sites.size
  }

  // Only the file's own messages are listed, and none of them is left to another file.
  claim before Listing.add(_, site, _, _) { site.line().file == file }
  claim before OtherFiles.add(_, site, _) { site.line().file != file }

  claim before Linker.link(_, _, _, given) {
    last expand.expand returned made and identical(made, given)
  }

  claim before Listing.add(_, _, given, _) {
    last Linker.link returned made and identical(made, given)
  }

  claim before Listing.add(_, site, _, given) {
    last OtherFiles.behind(_, site) returned made and identical(made, given)
  }

  claim every Listing.add(_, site, linked, elsewhere) returned _ {
    accounts_for(result, site.showing, linked, elsewhere)
  }

  // Each call that's found to hand text to a helper is marked at its line, and adds no words.
  claim any flow.find_handovers returned found {
    every handover in found { has_mark(result, handover) }
  }

  findings = flow.follow(module, file, displays, known)
  var linker = Linker.new(module, displays, known, findings, limit)
  var listing = Listing {}
  var others = OtherFiles.new(findings)
  var expanded = Map<Showing, Set<TermId>>()
  for at, site in findings.sites.keys().sorted_by(site => site.depth) {
    invariant Listing.add.calls.size + OtherFiles.add.calls.size == at
    invariant every Listing.add(_, earlier, made, elsewhere) returned _ {
      accounts_for(listing.messages, earlier.showing, made, elsewhere)
    }

    // Text that the function makes by itself is the same for any caller.
    edit own_terms = expanded.get_or_insert(site.showing, Set())
    occurrences = findings.sites[site].filter(occurrence => not own_terms.has(occurrence.text.term))
    linked = linker.link(site, occurrences, expand(findings.terms, occurrences, limit))
    if site.caller is none and not linked.expansion.variants.by_text.is_empty() {
      own_terms.extend(occurrences.map(occurrence => occurrence.text.term))
    }

    if site.line().file == file {
      listing.add(site, linked, others.behind(site))
    } else {
      others.add(site, linked.expansion)
    }
  }

  marks = flow.find_handovers(module, displays, known, findings).map(handover => mark(handover))
  (listing.messages + marks).sorted_by(message => message.line.number)
}

fn mark(handover: Handover) -> Message {
  Message { line: handover.line, display: handover.display, variants: [], gaps: [:hidden_text] }
}

// The messages so far, and what they have for each argument of a display call.
type Listing {
  messages: List<Message> = [],
  texts: Set<(Showing, Text)> = Set(),
  incomplete: Set<Showing> = Set(),
}
  claim every listed in @texts { lists(@messages, listed.0, listed.1) }
  claim @incomplete.size == 0 or has_incomplete(@messages)

fn Listing.add(edit self, site: Site, linked: Linked, elsewhere: Elsewhere) {
  claim (old @messages).is_prefix_of(@messages)
  claim accounts_for(@messages, site.showing, linked, elsewhere)

  // Nothing is listed but what the search made, with its own word count.
  claim @messages.size <= old @messages.size + 1
  claim if @messages.get(old @messages.size) is some(added) {
    every variant in added.variants { was_made(variant, linked.expansion) }
  }

  // A display call is reported at its own line, with its own gaps, even if it's never shown.
  claim if site.caller is none {
    @messages.get(old @messages.size) is some(own)
      and own.line == site.showing.line
      and every gap: Gap { own.gaps.has(gap) == linked.expansion.gaps.has(gap) }
  }

  // A caller gets a message only for what it adds to the function's own.
  var message = message_at(site, linked.expansion)
  message.variants.retain(variant => {
    not @texts.has((site.showing, variant.text))
      and not linked.ruled_out.has(variant.text)
      and not elsewhere.texts.has(variant.text)
  })

  is_incomplete = not message.gaps.is_empty()
  has_new_mark =
    not elsewhere.gaps.has_all(linked.expansion.gaps) and not @incomplete.has(site.showing)
  is_news = not message.variants.is_empty() or has_new_mark
  if site.caller is not none and not is_news { return }

  @texts.extend(message.variants.map(variant => (site.showing, variant.text)))
  if site.caller is none and is_incomplete { @incomplete.add(site.showing) }
  @messages.push(message)
}

fn message_at(site: Site, expansion: Expansion) -> Message {
  claim result.variants.map(variant => (variant.text, variant.words))
    == expansion.variants.by_text.map((text, details) => (text, details.words))
  claim every variant in result.variants { was_made(variant, expansion) }
  claim every variant in result.variants { variant.lines.has(site.showing.line) }
  claim every gap: Gap { result.gaps.has(gap) == expansion.gaps.has(gap) }

  line = site.line()
  variants = expansion.variants.by_text.map((text, details) => {
    lines =
      details.lines.union(Set.of([line, site.showing.line])).keys().sorted_by(one => one.number)
    Variant { text, words: details.words, lines }
  })

  gaps = Gap.all.filter(gap => expansion.gaps.has(gap))
  Message { line, display: site.showing.display, variants, gaps }
}
