// String methods, slices and repetition. Each returns none if its outcome isn't known.
part of evaluate

fn Evaluator.edited_text(edit self, method: Method, text: Part, arguments: [Part]) -> Phrase? {
  before = @phrase(text)
  given = arguments.map(argument => @phrase(argument))

  // This is the most that a replacement can make.
  @spend(before.units.size * (given.get(1)?.units.size else 1))
  var after = Phrase { units: try method.apply(before.units, given), lines: before.lines }
  if given is [_, replacement] { after.lines.extend(replacement.lines) }

  // A sentence takes a blank to hold something. A test mustn't, or it would rule sentences out.
  if @decisions is none and plain_text(before.units) is none {
    for edit unit in after.units {
      if unit is :char(char, _) and method.may_remove(char, given) {
        unit = :blank(Blank { name: text.name, value: text.term })
      }
    }
  }

  after
}

fn Evaluator.repeated_text(edit self, text: Part, count: TermId) -> Phrase? {
  :number(times) = try @constant(@resolve(count)) else return none
  var whole = Phrase {}
  for _ in 0..times { whole.add(@phrase(text)) }
  whole
}

fn Evaluator.sliced_text(edit self, slice: Slice) -> Phrase? {
  whole = try @text(@resolve_text(slice.whole))
  @spend(whole.units.size)
  Phrase {
    ..whole,
    units: try slice_text(whole.units, try @bound(slice.from), try @bound(slice.to)),
  }
}

fn Evaluator.sliced_items(edit self, slice: Slice) -> Items? {
  whole = try @items(slice.whole)
  if not whole.is_exact() { return none }
  (start, end) = slice_range(whole.parts.size, try @bound(slice.from), try @bound(slice.to))
  Items { parts: copy whole.parts[start..end] }
}

// The inner none is a bound that was left out.
fn Evaluator.bound(edit self, id: TermId) -> Int?? {
  match try @constant(@resolve(id)) {
    :nothing => some(none)
    :number(number) => some(some(number))
    :text(_) | :member(_) => none
  }
}
