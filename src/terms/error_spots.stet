// Where in a container its caught errors are, so that `for name, error in failures` has none in
// `name`, even if the list isn't known.
part of terms

// By default they may be anywhere. `fields` has a bit for each position of a tuple, and
// `item_fields` is the same for the tuples that are a container's items.
pub data Spots { keys: Bool = true, items: Bool = true, fields: u8 = 0, item_fields: u8 = 0 }

const no_spots = Spots { keys: false, items: false }
const field_bits: List<u8> = [1, 2, 4, 8, 16, 32, 64, 128]

fn Spots.union(self, other: Spots) -> Spots {
  Spots {
    keys: @keys or other.keys,
    items: @items or other.items,
    fields: @fields | other.fields,
    item_fields: @item_fields | other.item_fields,
  }
}

// For a container that has this one as an item.
fn Spots.in_collection(self) -> Spots {
  Spots { keys: false, items: @keys or @items or @item_fields != 0, item_fields: @fields }
}

// For a list of what going through this one may give.
fn Spots.listed(self) -> Spots {
  Spots { keys: false, items: @keys or @items or @fields != 0, item_fields: @item_fields }
}

fn Spots.of_item(self, key: Constant?) -> Spots {
  bit = if key is some(:number(at)) { field_bits.get(at) } else { none }
  if @items or (@fields & (bit else 255)) != 0 {
    Spots {}
  } else {
    Spots { ..no_spots, fields: @item_fields }
  }
}

// For a list of pairs.
fn pair_spots(in_first: Bool, in_second: Bool) -> Spots {
  Spots {
    ..no_spots,
    item_fields: (if in_first { 1 } else { 0 }) | (if in_second { 2 } else { 0 }),
  }
}

fn Contents.spots(self) -> Spots {
  if @hidden.has_error { @error_spots } else { no_spots }
}

fn Contents.with_spots(self, spots: Spots) -> Contents {
  Contents {
    ..self,
    hidden: Wording { ..@hidden, has_error: spots != no_spots },
    error_spots: if spots == no_spots { Spots {} } else { spots },
  }
}

// Going through a dict only gives its keys.
fn Contents.spots_gone_through(self) -> Spots {
  if @is_dict { Spots { ..no_spots, items: @spots().keys } } else { @spots().listed() }
}

fn Terms.tuple_spots(self, items: [Part]) -> Spots {
  var spots = no_spots
  for at, item in items {
    if not @has_error(item.term) { continue }
    spots.fields = spots.fields | (field_bits.get(at) else return Spots {})
  }

  spots
}

// How a value that isn't followed is made from a container.
pub type View = same | item | listed | numbered | pairs | joined

// Returns `made`, which has no errors but those that it gets from the container.
pub fn Terms.as_view(edit self, made: TermId, view: View, container: TermId) -> TermId {
  whole = @contents(container)
  if not whole.hidden.has_error and not whole.is_dict { return made }
  (own, listed) = (whole.spots(), whole.spots_gone_through())
  spots = match view {
    :same => own
    :item => listed.of_item(none)
    :listed => listed
    :numbered => pair_spots(false, listed != no_spots)
    :pairs => pair_spots(own.keys, Spots { ..own, keys: false } != no_spots)
    :joined => if listed == no_spots { no_spots } else { Spots {} }
  }

  @set_contents(made, Contents {
    ..@contents(made).with_spots(spots),
    is_dict: view is :same and whole.is_dict,
  })

  made
}
