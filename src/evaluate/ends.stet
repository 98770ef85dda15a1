// An item that's stored by its position from one end of a list, and read from the other.
part of evaluate

// Returns none unless the indexes may count from different ends, and one of them is a known number.
// An unknown index only counts from the end if it's tested for being negative.
fn Evaluator.opposite_indexes(edit self, read: TermId, stored: TermId) -> (Int, TermId)? {
  terms = @terms
  if terms.has_text(read) or terms.has_text(stored) { return none }
  first = @resolve(read)
  (known, other) = if terms.tested_constant(first) is none {
    (stored, first)
  } else {
    (first, @resolve(stored))
  }

  number = try terms.tested_constant(known)?.possible_number()
  may_differ = if terms.tested_constant(other) is some(constant) {
    (number < 0) != ((try constant.possible_number()) < 0)
  } else {
    number < 0 or terms.tested_numbers.any(tested => tested < 0)
  }

  if may_differ { (number, other) } else { none }
}

// Storing an item doesn't change a list's size.
fn Evaluator.before_stores(edit self, container: TermId) -> TermId {
  terms = @terms
  var first = @resolve(container)
  while terms.get(first) is :stored(before, _, _) { first = @resolve(before) }
  first
}

fn Evaluator.is_same_item(edit self, list: TermId, number: Int, index: TermId) -> Bool {
  if @terms.contents(list).is_dict { return false }
  items = @items(list)
  if items is some(all) and all.is_exact() {
    at = Size.of(if number < 0 { all.parts.size + number } else { number }) else return false
    return at < all.parts.size and @is_position(index, at, all.parts.size)
  }

  // An unknown index may be equal to the number anyway.
  other = @terms.tested_constant(index)?.possible_number() else return false
  size = max(number, other).checked_sub(min(number, other)) else return false
  if items is some(known) and known.parts.size - known.unknown_lists > size { return false }
  @decide(:has_size(list, size))
}

fn Evaluator.is_position(edit self, index: TermId, at: Size, size: Size) -> Bool {
  negative = at - size
  if @terms.tested_constant(index)?.possible_number() is some(number) {
    return number == at or number == negative
  }

  // Without a position from the end, lists of different sizes share one decision.
  @decide(
    :picks(index, at, if @terms.tested_numbers.has(negative) { some(negative) } else { none })
  )
}
