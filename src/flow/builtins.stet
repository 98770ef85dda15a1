// Python's own functions and methods that give back what's in a container. They aren't followed,
// but it's known where their results may be from.
part of flow

// Returns the result of a call that isn't followed, having noted where it may be from.
fn Walker.with_origins(edit self, invocation: Invocation, result: TermId) -> TermId {
  name = invocation.last_name()
  @place_errors(invocation, result)
  if invocation.habits.makes_dict { @terms.note_dict(result) }
  if name == "fromkeys" and invocation.references is [_, _, item] {
    return @with_items_of(result, [@terms.list([@as_item("value", item)])])
  }

  giving = invocation.habits.giving else return result
  first_argument = if invocation.receiver is none { 0 } else { 1 }
  given = invocation.references[first_argument..first_argument + invocation.arguments.size]
  containers = if given.is_empty() {
    invocation.references.first_items(first_argument)
  } else {
    given
  }

  values = containers.map(container => @outline(container))
  match giving {
    :items => @copy_of(result, values + @entries_given(invocation))
    :pairs => {
      var pair = values.map(value => @as_item("item", @some_item(value)))
      if name != "zip" {
        pair = [Part { name: "key", term: @terms.fresh() }] + pair.first_items(1)
      }

      @with_items_of(result, [
        @terms.list([Part { name: "item", term: @terms.list(pair, :tuple) }]),
      ])
    }
    :item_by_key => {
      receiver = invocation.receiver else return result
      key = if given is [first, ..] { @terms.plain_constant(@outline(first)) } else { none }
      @note_origin(result, :item(receiver.term, :key(key)))
      if given is [_, default] {
        @note_origin(result, :same(@as_item("default", default).reference()))
      }

      @indexed(result)
    }
    :any_item => {
      if values is [container, ..] { @note_origin(result, :item(container, :key(none))) }
      if given.size > 1 {
        for object in given { @note_origin(result, :same(object)) }
      }

      @indexed(result)
    }
  }
}

// The tables of what a call such as `dict(errors=errors)` or `dict(pairs)` is given.
fn Walker.entries_given(edit self, invocation: Invocation) -> List<TermId> {
  first_keyword = invocation.references.size - invocation.options.size - invocation.keywords.size
  var keywords = invocation.keywords
  for at, (keyword, part) in invocation.keywords.into_list() {
    keywords[keyword] = @as_item(part.name, invocation.references[first_keyword + at])
  }

  var tables = [@keyword_mapping(keywords)] + invocation.options.map(options => options.term)
  if invocation.habits.takes_pairs and invocation.arguments is [pairs] {
    tables.push(@values_of_pairs(pairs.term))
  }

  tables
}

fn Walker.values_of_pairs(edit self, pairs: TermId) -> TermId {
  value = @terms.fresh()
  @note_origin(value, :item(@some_item(pairs), :key(:number(1))))
  @terms.list([@as_item("value", value)])
}

// A reference that only serves as a step on a path.
fn Walker.some_item(edit self, container: TermId) -> TermId {
  item = @terms.fresh()
  @note_origin(item, :item(container, :key(none)))
  item
}
