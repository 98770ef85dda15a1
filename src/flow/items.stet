// The items that a loop or a comprehension goes through.
part of flow

// An item that's in a list whenever all its conditions hold.
type KnownItem { conditions: List<TermId>, part: Part }

fn Walker.iterated(edit self, source: ExpressionId) -> TermId { @gone_through(@value(source)) }

// Going through a dict gives its keys.
fn Walker.gone_through(edit self, value: TermId) -> TermId {
  if @dict_view("keys", value) is some(keys) { return keys }
  if not @terms.may_be_table(value) { return value }
  keys = @terms.add(:keys(value))
  @note_part(keys, value)
  keys
}

fn Walker.dict_view(edit self, view: Str, dict: TermId) -> TermId? {
  :mapping(entries) = copy @terms.get(dict) else return none
  var parts = List<Part>()
  for (key, value) in entries {
    key_part = Part { name: "key", term: key }
    parts.push(match view {
      "keys" => key_part
      "values" => value
      "items" => Part { name: "item", term: @terms.list([key_part, value], :tuple) }
      else => return none
    })
  }

  if parts.is_empty() { none } else { @terms.list(parts) }
}

fn Walker.any_item(edit self, list: TermId, loop_id: TermId? = none) -> TermId {
  if @has_known_text(list) or @terms.holds_lists(list) { return @item(list, @terms.fresh()) }
  item = @terms.as_view(@unknown_from([list]), :item, list)
  @note_part(item, list)
  @note_origin(item, :item(list, if loop_id is some(id) { :round(id, item) } else { :key(none) }))
  @indexed(item)
}

fn Walker.has_known_text(self, list: TermId) -> Bool {
  @terms.has_text(list) and @terms.is_collection(list)
}

// Returns none unless all the items are known, and there's room to walk a body for each.
fn Walker.known_items(edit self, list: TermId) -> List<KnownItem>? {
  var found = Map<(TermId, Bool), List<KnownItem>>()
  items = try (@find_items(list, false, edit found) catch TooDeep(_) { none })
  if @repetitions * items.size <= max_repetitions { items } else { none }
}

fn Walker.find_items(
  edit self,
  list: TermId,
  is_in_set: Bool,
  edit found: Map<(TermId, Bool), List<KnownItem>>,
) -> List<KnownItem>? {
  max_depth 200

  if found.get((list, is_in_set)) is some(items) { return items }
  is_set = is_in_set or @terms.kind(list) == :set
  var items = List<KnownItem>()
  match copy @terms.get(list) {
    :list(parts, _) => items = parts.map(part => KnownItem { conditions: [], part })
    :chain(lists, _) => for part in lists {
      items.append(try @find_items(part.term, is_set, edit found))
    }
    :choice(condition, yes, no) => {
      (if_true, if_false) =
        (try @find_items(yes, is_set, edit found), try @find_items(no, is_set, edit found))
      while if_true.get(items.size) is some(next) and if_false.get(items.size) == next {
        items.push(next)
      }

      shared = items.size
      for (test, side) in [(condition, if_true), (@terms.add(:negation(condition)), if_false)] {
        for item in side[shared..] {
          items.push(KnownItem { ..item, conditions: [test] + item.conditions })
        }
      }
    }
    else => return none
  }

  if items.size > max_repetitions { return none }
  if is_set and not is_in_set { items = @each_once(items) }
  found[(list, is_in_set)] = items
  items
}

// A set only has an item if it has no earlier one that's equal.
fn Walker.each_once(edit self, take items: List<KnownItem>) -> List<KnownItem> {
  for at in reverse 0..items.size {
    term = items[at].part.term
    for earlier in copy items[..at] {
      if not @terms.may_be_equal(earlier.part.term, term) { continue }

      // Unlike `==`, `in` takes any value to be equal to itself.
      is_equal = @terms.add(:comparison(:within, term, @terms.list([earlier.part])))
      is_repeat = @terms.conjunction(earlier.conditions + [is_equal])
      items[at].conditions.push(@terms.add(:negation(is_repeat)))
    }
  }

  items
}

fn Walker.comprehension(edit self, comprehension: Comprehension) -> TermId {
  source = @iterated(comprehension.clauses[0].items)
  if comprehension.clauses.size == 1 and @known_items(source) is some(known) {
    outer = replace(edit @repetitions, @repetitions * max(known.size, 1))
    lists = known.map(item => @element(comprehension, item.conditions, item.part.reference()))
    @repetitions = outer
    return @terms.add(:chain(lists, comprehension.kind))
  }

  outer = @repetitions
  has_room = @make_room_for(2)
  version = @version_of_everything()
  item = if comprehension.clauses is [clause] and not @has_known_text(source) {
    // It's the same term each time, so that the same comprehension is too.
    some_item =
      @terms.add(:derived(:some_item(blank_name(@module, clause.target)), [source, version]))
    _ = @terms.as_view(some_item, :item, source)
    @note_origin(some_item, :item(source, :key(none)))
    some_item
  } else {
    @any_item(source)
  }

  @note_part(item, source)
  first = @element(comprehension, [source], item)
  has_words = @terms.contents(first.term).has_words
  second = if has_words and has_room {
    @element(comprehension, [source], @any_item(source))
  } else {
    first
  }

  @repetitions = outer

  if has_words { return @open_ended(first, second) }

  // With no words in it, it's just a list of values.
  if comprehension.clauses.size > 1 {
    return @with_items_of(@unknown_from([first.term]), [first.term])
  }

  derivation = Derivation.comprehension(is_set: comprehension.kind is :set)
  @copy_of(@terms.add(:derived(derivation, [first.term, version])), [first.term])
}

// Returns a list that has the element if the conditions and the filters hold, and is otherwise
// empty.
fn Walker.element(
  edit self,
  comprehension: Comprehension,
  given: [TermId],
  first_item: TermId,
) -> Part {
  var conditions = copy given, skipped = given.map(condition => @split(condition))
  for at, clause in comprehension.clauses {
    @assign(clause.target, if at == 0 { first_item } else { @any_item(@iterated(clause.items)) })
    for filter in clause.filters {
      condition = @value(filter)
      conditions.push(condition)
      skipped.push(@split(condition))
    }
  }

  element = @listed_item(comprehension.element)
  @merge_all(skipped)
  @list_if(conditions, element)
}

fn Walker.list_if(edit self, conditions: [TermId], item: Part) -> Part {
  list = @list_of(item)
  if conditions.is_empty() { return list }
  Part { ..list, term: @terms.choice(@terms.conjunction(conditions), list.term, @terms.list([])) }
}

// A list that has the first list's items, perhaps the second's, and perhaps more that aren't
// listed.
fn Walker.open_ended(edit self, first: Part, second: Part) -> TermId {
  more = @terms.add(:carried(Carried {
    value: second.term,
    round: @terms.fresh(),
    slot: 0,
    is_unbounded: true,
  }))

  rest = @terms.choice(@terms.fresh(), @terms.list([]), more)
  @terms.add(:chain([first, Part { ..second, term: rest }], :list))
}

// filter(None, items)
fn Walker.true_items(edit self, list: TermId) -> TermId? {
  lists =
    (try @known_items(list)).map(item => @list_if(item.conditions + [item.part.term], item.part))
  @terms.add(:chain(lists, :list))
}

// enumerate(items)
fn Walker.numbered_items(edit self, list: TermId) -> TermId? {
  :list(parts, _) = copy @terms.get(list) else return none
  var pairs = List<Part>()
  for at, part in parts {
    number = Part { name: "number", term: @terms.add(:number(at)) }
    pairs.push(Part { name: part.name, term: @terms.list([number, part], :tuple) })
  }

  @terms.list(pairs)
}
