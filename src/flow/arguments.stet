// What a call's arguments may be for, if they include *args or **options.
part of flow

// The arguments whose positions are known, the lists that have all the later ones, and the tables
// that have the keywords.
type Passed {
  positional: List<Part>,
  later: List<TermId>,
  keywords: Map<Text, Part>,
  options: List<TermId>,
}

fn Walker.passed(edit self, call: Call, invocation: Invocation) -> Passed {
  options = invocation.options.map(part => part.term)
  var passed = Passed { positional: [], later: [], keywords: invocation.keywords, options }
  for at, argument in invocation.arguments {
    is_spread = @module.expressions[call.arguments[at]] is :spread(_)
    list = match copy @terms.get(argument.term) {
      :derived(_, [items]) if is_spread => items
      else => if is_spread { argument.term } else { @terms.list([argument]) }
    }

    if passed.later.is_empty() and @terms.get(list) is :list(items, _) {
      passed.positional.extend(items)
    } else {
      passed.later.push(list)
    }
  }

  passed
}

// A lone word isn't text, even if it's passed in *args or **options.
fn Walker.texts_passed(self, passed: Passed) -> Set<TermId> {
  values = (passed.positional + passed.keywords.values()).map(part => part.term)
    + (passed.later + passed.options).flat_map(all => @terms.candidates(all, none).terms())
  @terms.texts_in(values.filter(value => @terms.wording(value).has_phrase_or_error()))
}

// A decorator may add or take arguments, so they needn't fit.
fn Walker.possible_bindings(edit self, callee: Callee, passed: Passed) -> Map<VariableId, TermId> {
  module = @module
  function = module.functions[callee.function]
  var positional = passed.positional, keywords = passed.keywords
  if callee.takes_receiver {
    positional.insert(0, Part { name: "self", term: @terms.fresh() })
  }

  var bindings = Map<VariableId, TermId>()
  for parameter in function.parameters {
    name = module.variables[parameter.variable].name
    bindings[parameter.variable] = if keywords.swap_remove(name) is some(part) {
      part.term
    } else if parameter.is_positional and not positional.is_empty() {
      positional.remove(0).term
    } else {
      @unplaced_argument(parameter, name, passed)
    }
  }

  if function.rest is some(rest) {
    first = @terms.list(positional, :tuple)
    lists = ([first] + passed.later).map(term => Part { name: "args", term })
    bindings[rest] = if passed.later.is_empty() { first } else { @terms.add(:chain(lists, :tuple)) }
  }

  if function.options is some(options) {
    bindings[options] = @any_of(@keyword_mapping(keywords), passed.options)
  }

  bindings
}

fn Walker.unplaced_argument(edit self, parameter: Parameter, name: Str, passed: Passed) -> TermId {
  var value = @defaults.get(parameter.variable)?.last() else @terms.fresh()
  for container in passed.options {
    if @terms.candidates(container, Constant.text(name)).terms().is_empty() { continue }
    fallback = Part { name, term: value }
    value = @terms.add(:lookup(Lookup { container, key: @supplied(name).term, fallback }))
  }

  if not parameter.is_positional { return value }
  @any_of(value, passed.later.flat_map(list => @terms.candidates(list, none).terms()))
}

fn Walker.any_of(edit self, first: TermId, others: [TermId]) -> TermId {
  var value = first
  for other in others { value = @terms.choice(@terms.fresh(), other, value) }
  value
}
