// What each term may hold, which is worked out from its operands when it's added.
part of terms

// What a term may hold, on any of its branches. `nesting` is 1 for a list or a dict, 2 for a list
// of lists, and so on. It only has a `kind`, or `is_dict`, if that's the same on every branch.
pub data Contents {
  has_text: Bool = false,
  has_words: Bool = false,
  has_spaces: Bool = false,
  has_named_choice: Bool = false,
  has_objects: Bool = false,
  has_table: Bool = false,
  has_text_keys: Bool = false,
  hidden: Wording = Wording {},
  error_spots: Spots = Spots {},
  nesting: Size = 0,
  kind: Kind? = none,
  is_dict: Bool = false,
}

pub fn Contents.merged(self, other: Contents) -> Contents {
  Contents {
    has_text: @has_text or other.has_text,
    has_words: @has_words or other.has_words,
    has_spaces: @has_spaces or other.has_spaces,
    has_named_choice: @has_named_choice or other.has_named_choice,
    has_objects: @has_objects or other.has_objects,
    has_table: @has_table or other.has_table,
    has_text_keys: @has_text_keys or other.has_text_keys,
    hidden: @hidden.union(other.hidden),
    nesting: max(@nesting, other.nesting),
  }.with_spots(@spots().union(other.spots()))
}

pub fn Contents.is_only_error(self) -> Bool {
  @hidden.has_error and not @has_words and not @hidden.has_phrase
}

fn Contents.as_text(self) -> Contents {
  Contents { ..self, has_text: true, has_objects: false, error_spots: Spots {}, nesting: 0 }
}

fn Contents.in_collection(self) -> Contents {
  Contents { ..self, nesting: @nesting + 1 }.with_spots(@spots().in_collection())
}

// For when positions may have moved.
fn Contents.moved(self) -> Contents { @with_spots(@spots().listed()) }

fn Terms.contents_of(self, term: Term) -> Contents {
  match term {
    :literal(literal) => Contents {
      has_text: true,
      has_words: literal.text.char_list().any(char => unicode.is_letter(char)),
      has_spaces: literal.text.has(' '),
    }
    :named(_, _) => Contents { has_named_choice: true }
    :choice(_, yes, no) => @merged_contents([yes, no])
    :concatenation(parts) => @part_contents(parts).as_text()
    :join(separator, items) => @part_contents([separator, items]).as_text()
    :filled(filling) =>
      @merged_contents([filling.template, filling.positional.term] + filling.named).as_text()
    :edited(_, text, arguments) => @part_contents([text] + arguments).as_text()
    :repeated(text, _) => @contents(text.term).moved()
    :carried(carried) =>
      @contents(carried.value).merged(Contents { has_text: true, nesting: carried.nesting })
    :slice(slice) => @contents(slice.whole).moved()
    :list(items, :tuple) => @part_contents(items).in_collection().with_spots(@tuple_spots(items))
    :list(items, _) => @part_contents(items).in_collection()
    :chain(lists, _) => @part_contents(lists).merged(Contents { nesting: 1 }).moved()
    :mapping(entries) => @part_contents(entries.map(((_, value)) => value))
      .in_collection()
      .merged(@key_contents(entries.map(((key, _)) => key)))
    :stored(container, key, value) => @contents(container)
      .merged(@part_contents([value]).in_collection())
      .merged(@key_contents([key]))
    :keys(container) => {
      all = @contents(container)
      all.merged(Contents { has_text: all.has_text_keys, has_words: all.has_text_keys })
        .with_spots(all.spots_gone_through())
    }
    :lookup(lookup) => {
      item = @item_contents(lookup)
      if lookup.fallback is some(fallback) { item.merged(@contents(fallback.term)) } else { item }
    }

    :attribute(object, name) => Contents { hidden: @hidden_in_attribute(object, name) }

    // What's read from a module is only a term of its own where the module is named.
    :module(_) => Contents { has_words: true, has_spaces: true }
    :hiding(value, hidden) => @contents(value).merged(Contents { hidden })
    :held(holder) => Contents { hidden: @held_in(holder) }
    :function(function) => Contents { hidden: @worded.functions.get(function) }
    :derived(:property, [stored, ..]) => Contents { hidden: @wording(stored) }
    :derived(:about_error, operands) => Contents { hidden: @wording_in(operands).without_error() }
    :derived(_, operands) => Contents { hidden: @wording_in(operands) }
    :nothing
      | :unbound
      | :truth(_)
      | :number(_)
      | :length(_)
      | :finds(_, _)
      | :unknown(_)
      | :negation(_)
      | :conjunction(_)
      | :comparison(_, _, _) => Contents {}
  }
}

fn Terms.kind_of(self, term: Term) -> Kind? {
  match term {
    :list(_, kind) | :chain(_, some(kind)) => kind
    :chain(lists, none) => @kind(lists[0].term)
    :choice(_, yes, no) if @kind(yes) == @kind(no) => @kind(yes)
    :slice(slice) => @kind(slice.whole)
    :hiding(value, _) => @kind(value)
    :carried(carried) => @kind(carried.value)
    else => none
  }
}

fn Terms.is_dict(self, term: Term) -> Bool {
  match term {
    :mapping(_) => true
    :stored(before, _, _) | :hiding(before, _) => @contents(before).is_dict
    :carried(carried) => @contents(carried.value).is_dict
    :choice(_, yes, no) => @contents(yes).is_dict and @contents(no).is_dict
    else => false
  }
}

fn Terms.key_contents(self, keys: [TermId]) -> Contents {
  Contents { has_table: true, has_text_keys: keys.any(key => @has_text(key)) }.with_spots(Spots {
    ..no_spots,
    keys: keys.any(key => @has_error(key)),
  })
}

// A table of text may have a number under one of its keys.
fn Terms.item_contents(self, lookup: Lookup) -> Contents {
  var all = @contents(lookup.container)
  if all.hidden.has_phrase and @misses_phrases(lookup) {
    (all.hidden.has_phrase, all.hidden.keeps_phrase) = (false, false)
  }

  if all.has_text and @plain_constant(lookup.key) is not none {
    found = @candidates(lookup.container, @plain_constant(lookup.key))
    if found.is_written_out and not found.items.is_empty() {
      return @merged_contents(found.items.map(item => item.term))
    }
  }

  Contents {
    ..all.with_spots(all.spots().of_item(@plain_constant(lookup.key)))
      .merged(Contents { hidden: @held_under(lookup.key) }),
    has_objects: all.has_objects and all.nesting > 1,
    nesting: max(all.nesting - 1, 0),
  }
}

fn Terms.merged_contents(self, ids: [TermId]) -> Contents {
  var merged = Contents {}
  for id in ids { merged = merged.merged(@contents(id)) }
  merged
}

fn Terms.part_contents(self, parts: [Part]) -> Contents {
  has_objects = parts.any(part => part.object is not none)
  @merged_contents(parts.map(part => part.term)).merged(Contents { has_objects })
}
