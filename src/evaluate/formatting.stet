// Fills in templates.
part of evaluate

// Returns none if the template isn't known, or Python would refuse it.
fn Evaluator.fill(edit self, filling: Filling) -> Phrase? {
  template = try @text(@resolve_text(filling.template))
  @spend(template.units.size)
  segments = try split_template(filling.style, template.units)
  arguments = @positional_arguments(filling, segments)

  var whole = Phrase { lines: template.lines }
  for segment in segments {
    match segment {
      :unit(unit) => whole.units.push(unit)
      :slot(slot) => whole.add(try @fill_slot(filling, slot, arguments))
    }
  }

  whole
}

// Returns none if they're in a tuple that isn't known.
fn Evaluator.positional_arguments(edit self, filling: Filling, segments: [Segment]) -> List<Part>? {
  given = filling.positional
  items = if @terms.is_collection(given.term) { @items(given.term) } else { none }
  parts = if items is some(known) and known.is_exact() { some(known.parts) } else { none }
  if filling.style is :braces { return parts }

  // After %, a single field takes the whole value, unless that's a tuple of one.
  has_one_field =
    not segments.any(segment => segment is :slot(slot) and slot.key is :position(at) and at > 0)
  if has_one_field and parts?.size != 1 { [given] } else { parts }
}

fn Evaluator.fill_slot(edit self, filling: Filling, slot: Slot, arguments: List<Part>?) -> Phrase? {
  given = filling.positional
  part = match slot.key {
    :position(at) => {
      known = arguments else return @blank("{given.name}_{i128(at) + 1}", given.term, is_part: true)
      copy try known.get(at)
    }
    :keyword(name) => @keyword_argument(filling, name)
      else return Phrase.blank(field_name(name), try filling.named.last(), is_part: true)
  }

  if not slot.path.is_empty() {
    is_worded = slot.path.cut_last('.').1 is some(name)
      and (@terms.held_in(:attribute(name.cut('[').0)).has_phrase
        or @terms.is_members_wording(part.term, name.cut('[').0))
    if is_worded or @terms.path_has_error(is_from_error: false, path: slot.path) {
      @gaps.add(:hidden_text)
    }

    return @blank(field_name(part.name + slot.path), part.term, is_part: true, path: slot.path)
  }

  text = @phrase(part)
  if not slot.is_quoted or text.units is [:blank(_)] { return text }
  quote = Unit.char('\'', supplied_piece)
  Phrase { ..text, units: [quote] + text.units + [quote] }
}

fn Evaluator.keyword_argument(edit self, filling: Filling, keyword: Str) -> Part? {
  terms = @terms
  for source in filling.named {
    dict = if terms.is_collection(source) { @resolve(source) } else { source }
    :mapping(entries) = terms.get(dict) else {
      if terms.wording(dict).has_phrase or terms.held_in(:entry(keyword)).has_error {
        @gaps.add(:hidden_text)
      }

      if terms.has_error(dict) {
        @errors.extend(terms.candidates(dict, Constant.text(keyword)).terms())
      }

      continue
    }

    @spend(entries.size)
    for (key, value) in entries {
      if terms.plain_constant(key) == :text(keyword) {
        return Part { name: field_name(keyword), term: value.term }
      }
    }
  }

  none
}
