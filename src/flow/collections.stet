// Lists, tuples and dicts, as terms.
part of flow

// [a, *rest, b] is a chain of [a], rest and [b].
fn Walker.sequence(edit self, ids: [ExpressionId], kind: Kind) -> TermId {
  module = @module
  if not ids.any(id => module.expressions[id] is :spread(_)) {
    return @terms.list(ids.map(id => @listed_item(id)), kind)
  }

  lists = ids.map(id => {
    if module.expressions[id] is :spread(items) {
      @spread_items(items)
    } else {
      @list_of(@listed_item(id))
    }
  })

  @terms.add(:chain(lists, kind))
}

fn Walker.spread_items(edit self, id: ExpressionId) -> Part {
  Part { name: blank_name(@module, id), term: @iterated(id) }
}

fn Walker.list_of(edit self, item: Part) -> Part {
  Part { name: item.name, term: @terms.list([item]) }
}

// When a key is written twice, the later value wins.
fn Walker.mapping(edit self, pairs: [(ExpressionId, ExpressionId)]) -> TermId {
  var entries = Map<Constant, (TermId, Part)>(), computed = List<(TermId, Part)>()
  for (key, value) in pairs {
    entry = (@value(key), @listed_item(value))
    if @terms.tested_constant(entry.0) is some(constant) {
      entries[constant] = entry
    } else {
      computed.push(entry)
    }
  }

  @terms.add(:mapping(entries.values() + computed))
}

fn Walker.item(edit self, container: TermId, key: TermId) -> TermId {
  if @terms.is_text(container)
      and @terms.plain_constant(key) is some(:number(at))
      and at.checked_add(1) is some(next) {
    to = @terms.add(if next == 0 { :nothing } else { :number(next) })
    return @terms.add(:slice(Slice { whole: container, from: key, to }))
  }

  // Storing under one key leaves the conditions on another as they were.
  var source = container
  while @terms.get(source) is :stored(before, other, _)
      and (@terms.plain_constant(key), @terms.plain_constant(other))
        is (some(:text(ours)), some(:text(theirs)))
      and ours != theirs {
    source = before
  }

  found = @look_up(Lookup { container: source, key, fallback: none })
  @note_part(found, container)
  found
}

// Assigns to `a, b` or `a, *rest`.
fn Walker.unpack(edit self, targets: [ExpressionId], value: TermId) {
  module = @module
  star = targets.find_where(target => module.expressions[target] is :spread(_)) else targets.size
  for at, target in targets {
    if module.expressions[target] is :spread(rest) {
      @assign(rest, @with_items_of(@unknown_from([value]), [value]))
    } else if @terms.get(value) is :list(parts, _) and parts.size == targets.size {
      @assign(target, @allocate(parts[at].reference()))
    } else {
      index = if at < star { at } else { at - targets.size }
      @assign(target, @allocate(@item(value, @terms.add(:number(index)))))
    }
  }
}

// Returns none unless the call is one that reads a list or a dict in a known way.
fn Walker.collection_call(edit self, invocation: Invocation) -> TermId? {
  match (invocation.name[..], invocation.arguments[..]) {
    ("len", [_]) => {
      object = invocation.argument_references()[0]
      @note_key(object, none)
      container = @outline(object)
      length = @terms.add(:length(container))
      return @terms.choice(container, length, @terms.add(:number(0)))
    }
    ("list" | "tuple" | "sorted", [items]) if @terms.may_be_table(items.term) => {
      keys = @gone_through(items.term)
      if invocation.name != "sorted" {
        return @converted(Part { ..items, term: keys }, invocation.name)
      }

      sorted = @terms.add(:derived(:sorted, [keys] + invocation.inputs()))
      return @copy_of(@terms.as_view(sorted, :listed, items.term), [keys])
    }
    ("list" | "tuple", [items]) if @terms.is_collection(items.term) =>
      return @converted(items, invocation.name)
    ("filter", [test, items]) if @terms.get(test.term) is :nothing => return @true_items(items.term)
    ("enumerate", [items]) if not invocation.has_keywords() => return @numbered_items(items.term)
    ("bool", [value]) => return @terms.add(:negation(@terms.add(:negation(value.term))))
    ("int", [value]) if @terms.is_truth_value(value.term) => return value.term
    ("random.choice", [items]) if @terms.has_text(items.term) =>
      return @item(items.term, @terms.fresh())
    else => {}
  }

  receiver = try invocation.receiver
  match (invocation.last_name(), invocation.arguments[..]) {
    ("keys", []) if @terms.may_be_table(receiver.term) => @gone_through(receiver.term)
    ("keys" | "values" | "items", []) => @dict_view(invocation.last_name(), receiver.term)
    ("join", [items]) => @join(receiver, Part { ..items, term: @gone_through(items.term) })
    ("setdefault", [key, default])
        if @terms.may_be_table(receiver.term) and @terms.is_collection(default.term) => {
      table = try invocation.receiver_reference()
      has_key =
        @split(@terms.add(:negation(@terms.add(:comparison(:within, key.term, @outline(table))))))
      @store(table, key.term, invocation.argument_references()[1])
      @merge(has_key)
      @item(@current(table), key.term)
    }
    ("get", [key, ..]) if @terms.is_collection(receiver.term) => {
      given = invocation.argument_references().get(1) else @terms.add(:nothing)
      @look_up(Lookup {
        container: receiver.term,
        key: key.term,
        fallback: @as_item("default", given),
      })
    }
    else => none
  }
}

// list(items) or tuple(items)
fn Walker.converted(edit self, items: Part, function: Str) -> TermId {
  kind: Kind = if function == "tuple" { :tuple } else { :list }
  match copy @terms.get(items.term) {
    :list(parts, :list | :tuple) => @terms.list(parts, kind)
    :keys(_) if kind is :list => items.term
    else => @terms.add(:chain([items], kind))
  }
}

// A list of names or numbers is one blank, unless it's written out or there are words between them.
fn Walker.join(edit self, separator: Part, items: Part) -> TermId? {
  is_spelled_out = @terms.has_text(separator.term) and @terms.get(items.term) is :list(_, _)
  has_text = @terms.has_text(items.term) and @terms.is_collection(items.term)
  if has_text or is_spelled_out { return @terms.add(:join(separator, items)) }
  if not @terms.is_text(separator.term) or not @terms.contents(separator.term).has_words {
    return none
  }

  first = @list_of(Part { ..items, term: @any_item(items.term) })
  second = @list_of(Part { ..items, term: @any_item(items.term) })
  @terms.add(:join(separator, Part { ..items, term: @open_ended(first, second) }))
}
