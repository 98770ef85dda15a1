// A call of a function in another file only lists what it adds to that function's own messages.
// Those are worked out whether or not their file is quoted, so that it makes no difference.
import ./evaluate/evaluate { Gap }
import ./expand { Expansion }
import ./flow/flow { Findings, Site }

// The variants and the marks that belong to other files' messages.
pub data Elsewhere { texts: Set<Text> = Set(), gaps: Set<Gap> = Set() }

// What each site in another file has, together with its inner sites.
pub type OtherFiles { findings: read Findings, expanded: Map<Site, Elsewhere> = Map() }

pub fn OtherFiles.new(findings: Findings) -> OtherFiles { OtherFiles { findings } }

// Inner sites have to come first. As within one file, only a display call's own mark stands for a
// caller's.
pub fn OtherFiles.add(edit self, site: Site, expansion: Expansion) {
  var all = @behind(site)
  all.texts.extend(expansion.variants.by_text.keys())
  if site.caller is none { all.gaps = expansion.gaps }
  @expanded[site] = all
}

pub fn OtherFiles.behind(self, site: Site) -> Elsewhere {
  // A display call's own message leaves nothing to another file.
  claim site.caller is not none or (result.texts.size == 0 and result.gaps.size == 0)

  var all = Elsewhere {}
  caller = site.caller else return all
  if @expanded.is_empty() { return all }
  var pending: List<Site> = [site], seen = Set<Site>()
  while pending.pop() is some(outer) {
    for inner in @findings.inner_sites.get(outer) else continue {
      if @expanded.get(inner) is some(known) {
        all.texts.add_all(known.texts)
        all.gaps.add_all(known.gaps)
      } else if seen.add(inner) {
        pending.push(inner)
      }
    }
  }

  // That file may not be quoted, and its mark says nothing of this one's text.
  if @findings.given_hidden_text.has(caller) { all.gaps.swap_remove(:hidden_text) }
  all
}
