// Python's own functions and methods that give back what's in a container. They aren't followed,
// but it's known where their results may be from.
part of flow

// Returns the result of a call that isn't followed, having noted where it may be from.
fn Walker.with_origins(edit self, invocation: Invocation, result: TermId) -> TermId {
  name = invocation.last_name()
  @place_errors(invocation, result)
  if invocation.habits.makes_dict { @terms.note_dict(result) }
  if name == "fromkeys" and invocation.references is [_, _, item] {
    return @with_items_of(result, [@terms.list([@as_item("value", item)])])
  }

  giving = invocation.habits.giving else return result
  given = invocation.argument_references()
  containers: List<TermId> = if given.is_empty()
      and invocation.receiver_reference() is some(object) {
    [object]
  } else {
    copy given
  }

  values = containers.map(container => @outline(container))
  match giving {
    :items => @copy_of(result, values + @entries_given(invocation))
    :pairs => {
      var pair = values.map(value => @as_item("item", @some_item(value)))
      if name != "zip" {
        pair = [Part { name: "key", term: @terms.fresh() }] + pair.first_items(1)
      }

      @with_items_of(result, [
        @terms.list([Part { name: "item", term: @terms.list(pair, :tuple) }]),
      ])
    }
    :item_by_key => {
      receiver = invocation.receiver else return result
      key = if given is [first, ..] { @terms.plain_constant(@outline(first)) } else { none }
      @note_origin(result, :item(receiver.term, :key(key)))
      if given is [_, default] {
        @note_origin(result, :same(@as_item("default", default).reference()))
      }

      @indexed(result)
    }
    :any_item => {
      if values is [container, ..] { @note_origin(result, :item(container, :key(none))) }
      if given.size > 1 {
        for object in given { @note_origin(result, :same(object)) }
      }

      @indexed(result)
    }
  }
}

// The tables of what a call such as `dict(errors=errors)` or `dict(pairs)` is given.
fn Walker.entries_given(edit self, invocation: Invocation) -> List<TermId> {
  var tables = [@keyword_table(invocation, invocation.keywords)]
    + invocation.options.map(options => options.term)
  if invocation.habits.takes_pairs and invocation.arguments is [pairs] {
    tables.push(@values_of_pairs(pairs.term))
  }

  tables
}

fn Walker.values_of_pairs(edit self, pairs: TermId) -> TermId {
  value = @terms.fresh()
  @note_origin(value, :item(@some_item(pairs), :key(:number(1))))
  @terms.list([@as_item("value", value)])
}

// A reference that only serves as a step on a path.
fn Walker.some_item(edit self, container: TermId) -> TermId {
  item = @terms.fresh()
  @note_origin(item, :item(container, :key(none)))
  item
}
