// Turns expressions into terms.
part of flow

fn Walker.value(edit self, id: ExpressionId) -> TermId {
  reference = @reference(id)
  @current(reference)
}

fn Walker.reference(edit self, id: ExpressionId) -> TermId {
  module = @module
  if module.links.get(id) is some(link) { return @reference(link) }
  if module.expressions[id] is :attribute(_, _)
      | :item(_, _)
      | :operation(_, _)
      | :unknown(_)
      | :caught {
    @may_raise()
  }

  if module.choices.get(id) is some(choice) { return @terms.add(:named(choice, 0)) }
  match module.expressions[id] {
    :text(literal) => @terms.add(:literal(literal))
    :number(number) => @terms.add(:number(number))
    :singleton(none) => @terms.add(:nothing)
    :singleton(some(is_true)) => @terms.add(:truth(is_true))
    :variable(variable) => {
      @note_variable(variable)
      reference = @load(:variable(variable))
      if @terms.held_in(:variable(variable)).keeps_phrase { @terms.note_kept(@outline(reference)) }
      if module.variables[variable].owner != @frame.function {
        @note_read(:variable(variable), reference)
      }

      reference
    }
    :attribute(object, name) => {
      if @member(id) is some(member) and @terms.has_text(@current(member)) { return member }
      @read_overridable(id, @attribute(id, @reference(object), name))
    }
    :item(container, key) => {
      (object, key_term) = (@reference(container), @value(key))
      @note_key(object, @terms.plain_constant(key_term))
      item = @item(@current(object), key_term)
      some(:text(name)) = @terms.plain_constant(key_term) else return item
      @read_by_name(:entry(name), item)
    }
    :sum(addends) => @sum(@parts(addends))
    :interpolation(fields) => @terms.add(:concatenation(fields.map(field => @field(field))))
    :operation(:snapshot, [object]) => @snapshot(@reference(object), looks_inside: false)
    :operation(:fields, [object]) => @snapshot(@reference(object), looks_inside: true)
    :operation(operator, operands) => if operator is :compare(:within | :not_within) {
      @membership(operator, @part(operands[0]), @reference(operands[1]))
    } else {
      @operation(operator, @parts(operands))
    }
    :conditional(test, yes, no) => @conditional(@reference(test), yes, no)
    :both(left, right) => @conditional(@reference(left), right, none)
    :either(left, right) => @conditional(@reference(left), none, right)
    :call(call) => @call(id, call)
    :spread(items) => @made_from(:spread, [@part(items).term])
    :binding(target, expression) => {
      value = @allocate(@reference(expression))
      @assign(target, value)
      value
    }
    :sequence(items, kind) => @sequence(items, kind)
    :mapping(pairs) => @mapping(pairs)
    :unknown(inputs) => {
      // Other code may run here, as it does at a `with` or a `yield`.
      @unsettle_answers(@everything())
      items = inputs.map(input => @listed_item(input))
      values = items.map(item => item.term)

      // It may be a table such as `{**others, key: item}`.
      @with_items_of(@unknown_from(values), values + [@terms.list(items)])
    }
    :caught => {
      @unsettle_answers(@everything())
      @terms.with_error(@terms.fresh())
    }
    :comprehension(comprehension) => @comprehension(comprehension)
    :function(function) => @define(function)
    :module(file) => @terms.add(:module(file))
  }
}

fn Walker.attribute(edit self, id: ExpressionId, owner: TermId, name: Str) -> TermId {
  // A method that's stored, as in `add = items.append`, may be called unseen.
  @forget_store(owner)
  is_constant = name == name.upper_ascii()
  if not is_constant { @note_attribute(owner, name) }
  part = @read_by_name(:attribute(name), @load(:attribute(owner, name)), id)
  @note_part(part, owner)
  found = if @is_property(id, name) { @property(owner, part) } else { part }

  // What's added to Python's search path is a folder, and mustn't mark every other `path`.
  is_search_path = name == "path" and dotted_name(@module, id) == "sys.path"
  if not is_search_path { @note_read(:attribute(name), found) }
  found
}

// Only a list can be found because of a change to a list inside the container.
fn Walker.membership(edit self, operator: Operator, wanted: Part, container: TermId) -> TermId {
  @note_key(container, @terms.plain_constant(wanted.term))
  term = if @terms.is_collection(wanted.term) { @current(container) } else { @outline(container) }
  @operation(operator, [wanted, Part { name: "container", term }])
}

fn Walker.part(edit self, id: ExpressionId) -> Part {
  Part { name: blank_name(@module, id), term: @whole(@reference(id)) }
}

fn Walker.parts(edit self, ids: [ExpressionId]) -> List<Part> { ids.map(id => @part(id)) }

// A new value that equals no other, though the text of its inputs may be in it.
fn Walker.unknown_from(edit self, inputs: [TermId]) -> TermId {
  @terms.fresh_from(inputs, @terms.wording_in(inputs))
}

// Text that Python supplies, and so is on no line of the file.
fn Walker.supplied(edit self, text: Str) -> Part {
  Part { name: "text", term: @terms.add(:literal(Literal { text, first_line: 1, last_line: 0 })) }
}

fn Walker.field(edit self, field: Field) -> Part {
  part = @part(field.value)
  if not field.is_quoted or not @terms.has_text(part.term) { return part }
  quote = @supplied("'")
  Part { ..part, term: @terms.add(:concatenation([quote, part, quote])) }
}

fn Walker.sum(edit self, addends: [Part]) -> TermId {
  has_number = addends.any(addend => @terms.get(addend.term) is :number(_))
  if not has_number and addends.any(addend => @terms.is_text(addend.term)) {
    @terms.add(:concatenation(copy addends))
  } else if not has_number and addends.any(addend => @terms.is_collection(addend.term)) {
    @terms.add(:chain(copy addends, none))
  } else {
    @made_from(:sum, addends.map(addend => addend.term))
  }
}

// The result of an operator that keeps its operands' items, should they be containers.
fn Walker.made_from(edit self, derivation: Derivation, operands: [TermId]) -> TermId {
  made = @terms.add(:derived(derivation, copy operands))
  is_whole_slice =
    derivation is :operation(:slice) and operands[1..].all(bound => @terms.get(bound) is :nothing)
  if is_whole_slice or operands.any(operand => @terms.is_collection(operand)) {
    @copy_of(made, operands)
  } else {
    @with_items_of(made, operands)
  }
}

// Each comparison, as one of the relations.
table as_relation(comparison: Comparison) -> (Relation, Bool, Bool) {
  //                      swapped, negated
  :equal      => (:equal, false, false)
  :not_equal  => (:equal, false, true)
  :same       => (:same, false, false)
  :not_same   => (:same, false, true)
  :less       => (:less, false, false)
  :at_least   => (:not_at_least, false, true)
  :greater    => (:less, true, false)
  :at_most    => (:not_at_least, true, true)
  :within     => (:within, false, false)
  :not_within => (:within, false, true)
}

fn Walker.operation(edit self, operator: Operator, operands: [Part]) -> TermId {
  ids = operands.map(operand => operand.term)
  derivation = Derivation.operation(operator)
  match operator {
    :compare(comparison) => {
      (relation, is_swapped, is_negated) = as_relation(comparison)
      (left, right) = if is_swapped { (ids[1], ids[0]) } else { (ids[0], ids[1]) }
      compared = @terms.add(:comparison(relation, left, right))
      if is_negated { @terms.add(:negation(compared)) } else { compared }
    }
    :percent if @terms.is_text(ids[0]) => @percent(ids[0], operands[1])
    :times if @terms.is_text(ids[0]) => @terms.add(:repeated(operands[0], ids[1]))
    :times if @terms.is_text(ids[1]) => @terms.add(:repeated(operands[1], ids[0]))
    :slice if @terms.has_text(ids[0]) and @terms.get(ids[3]) is :nothing =>
      @terms.add(:slice(Slice { whole: ids[0], from: ids[1], to: ids[2] }))
    :wait => {
      @unsettle_answers(@everything())
      ids[0]
    }
    :give => {
      @note_given(@frame.function, ids[0])
      ids[0]
    }
    :negation => @terms.add(:negation(ids[0]))
    :values_of_pairs =>
      @with_items_of(@terms.add(:derived(derivation, ids)), [@values_of_pairs(ids[0])])
    :slice | :times | :union => @made_from(derivation, ids)
    :rest(_) => @copy_of(@terms.add(:derived(derivation, ids)), ids)
    :percent
      | :constant(_)
      | :other(_)
      | :snapshot
      | :fields
      | :field(_)
      | :is_sequence
      | :is_table => @terms.add(:derived(derivation, ids))
  }
}

// A side that's missing is the very object that's tested, as in `a and b` or `a or b`.
fn Walker.conditional(edit self, tested: TermId, yes: ExpressionId?, no: ExpressionId?) -> TermId {
  @either_way(@current(tested), (edit walker, is_true) => {
    walker.reference((if is_true { yes } else { no }) else return tested)
  })
}

// Works out a reference with the condition true, and another with it false, and merges the two.
fn Walker.either_way(
  edit self,
  condition: TermId,
  side: fn(edit Walker, Bool) -> TermId,
) -> TermId {
  rest = @split(condition)
  one = side(edit self, true)
  if_true = @current(one)
  after_true = replace(edit @state, rest)
  two = side(edit self, false)
  if_false = @current(two)
  @merge(after_true)
  @merged_reference(@terms.choice(condition, if_true, if_false), condition, one, two)
}
