// The items that a loop goes through.
part of flow

// An item that's in a list whenever all its conditions hold.
type KnownItem { conditions: List<TermId>, part: Part }

// Going through a dict gives its keys.
fn Walker.iterated(edit self, source: ExpressionId) -> TermId {
  value = @value(source)
  @dict_view("keys", value) else value
}

fn Walker.dict_view(edit self, view: Str, dict: TermId) -> TermId? {
  :mapping(entries) = copy @terms.get(dict) else return none
  var parts = List<Part>()
  for (key, value) in entries {
    key_part = Part { name: "key", term: key }
    parts.push(match view {
      "keys" => key_part
      "values" => value
      "items" => Part { name: "item", term: @terms.add(:list([key_part, value])) }
      else => return none
    })
  }

  if parts.is_empty() { none } else { @terms.add(:list(parts)) }
}

fn Walker.any_item(edit self, list: TermId) -> TermId {
  is_known = @terms.has_text(list)
    and @terms.is_collection(list)
    and @terms.get(list) is not :stored(_, _, _)
  if is_known { @item(list, @terms.fresh()) } else { @unknown_from([list]) }
}

// Returns none unless all the items are known, and there's room to walk a body for each.
fn Walker.known_items(edit self, list: TermId) -> List<KnownItem>? {
  var found = Map<TermId, List<KnownItem>>()
  items = try (@find_items(list, edit found) catch TooDeep(_) { none })
  if @repetitions * items.size <= max_repetitions { items } else { none }
}

fn Walker.find_items(
  edit self,
  list: TermId,
  edit found: Map<TermId, List<KnownItem>>,
) -> List<KnownItem>? {
  max_depth 200

  if found.get(list) is some(items) { return items }
  var items = List<KnownItem>()
  match copy @terms.get(list) {
    :list(parts) => items = parts.map(part => KnownItem { conditions: [], part })
    :chain(lists) => for part in lists { items.append(try @find_items(part.term, edit found)) }
    :choice(condition, yes, no) => {
      (if_true, if_false) = (try @find_items(yes, edit found), try @find_items(no, edit found))
      while if_true.get(items.size) is some(next) and if_false.get(items.size) == next {
        items.push(next)
      }

      shared = items.size
      for (test, side) in [(condition, if_true), (@terms.add(:negation(condition)), if_false)] {
        for item in side[shared..] {
          items.push(KnownItem { ..item, conditions: [test] + item.conditions })
        }
      }
    }
    else => return none
  }

  if items.size > max_repetitions { return none }
  found[list] = items
  items
}
