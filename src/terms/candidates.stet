// Searches a container for the items that a key may find.
part of terms

// What a key may find in a container, on any branch. That's one of the `items`, or else something
// in one of the containers that are `unknown`. A list that's been added to or cut isn't written
// out.
pub data Candidates {
  items: List<Part> = [],
  unknown: List<TermId> = [],
  is_written_out: Bool = true,
  is_moved: Bool = false,  // from the positions that they had in those
}

pub fn Candidates.terms(self) -> List<TermId> { @items.map(item => item.term) + @unknown }

// How many lookups, one inside the other, are looked through.
const max_lookup_depth = 8

// With no key, these are all the container's items.
pub fn Terms.candidates(
  self,
  container: TermId,
  key: Constant?,
  depth: Int = max_lookup_depth,
) -> Candidates {
  var found = Candidates {}, pending: List<(TermId, Constant?)> = [(container, key)]
  var seen = Set.of(pending)
  while pending.pop() is some((id, wanted)) {
    var others = List<TermId>(), are_moved = false
    match @get(id) {
      :choice(_, yes, no) => others = [yes, no]
      :hiding(value, _) => others = [value]
      :lookup(outer) if depth > 0 => {
        holders = @candidates(outer.container, @plain_constant(outer.key), depth - 1)
        others = holders.items.map(item => item.term)
        if outer.fallback is some(fallback) { others.push(fallback.term) }
        if not holders.unknown.is_empty() { found.unknown.push(id) }
        if not holders.is_written_out or outer.fallback is not none { found.is_written_out = false }
      }
      :stored(before, stored_key, value) => {
        if @may_be_key(stored_key, wanted) { found.items.push(value) }
        others = [before]
      }
      :mapping(entries) => for (entry_key, value) in entries {
        if @may_be_key(entry_key, wanted) { found.items.push(value) }
      }
      :list(items, _) => if wanted is some(:number(at)) {
        if items.get(if at < 0 { items.size + at } else { at }) is some(item) {
          found.items.push(item)
        }
      } else {
        found.items.extend(items)
      }
      :chain(lists, _) => (others, are_moved) = (lists.map(list => list.term), true)
      :slice(slice) => (others, are_moved) = ([slice.whole], true)
      :carried(carried) => (others, are_moved) = ([carried.value], true)
      :keys(whole) => (others, are_moved) = ([whole], true)
      else => found.unknown.push(id)
    }

    found.is_moved = found.is_moved or are_moved
    if are_moved or not found.unknown.is_empty() { found.is_written_out = false }
    for other in others {
      next = (other, if are_moved and wanted is some(:number(_)) { none } else { wanted })
      if seen.add(next) { pending.push(next) }
    }
  }

  found
}

// A position in a list may also be counted from its end, so only text keys are told apart.
fn Terms.may_be_key(self, key: TermId, wanted: Constant?) -> Bool {
  :literal(literal) = @get(key) else return true
  wanted is none or wanted == Constant.text(literal.text)
}

pub fn Terms.may_be_table(self, id: TermId) -> Bool {
  if not @contents(id).has_table { return false }
  @with_branches(id).any(branch => match @get(branch) {
    :choice(_, _, _) | :list(_, _) | :chain(_, _) => false
    :lookup(lookup) if lookup.fallback is none => {
      found = @candidates(lookup.container, @plain_constant(lookup.key))
      if found.is_written_out {
        @part_contents(found.items).has_table
      } else {
        @is_collection(branch)
      }
    }
    else => @is_collection(branch)
  })
}
