// A call's operands, once they've been worked out.
part of flow

// `name` is dotted, and `receiver` is what's before the dot.
type Invocation {
  name: Text,
  spelling: Text,  // the same, unless the function was imported by its own name
  habits: Habits,
  callee: TermId,
  imports: TermId? = none,  // the choice of callees, if each is being called in turn
  receiver: Part?,
  arguments: List<Part>,
  spread: Size?,  // the position of the first *args
  keywords: Map<Text, Part>,
  options: List<Part>,       // those written **options
  references: List<TermId>,  // to the receiver and all of those, in that order
  is_assigned: Bool,
}

fn Invocation.last_name(self) -> Str {
  (before, after) = @name.cut_last('.')
  after else before
}

fn Invocation.has_keywords(self) -> Bool { not @keywords.is_empty() or not @options.is_empty() }

fn Invocation.keyword_names(self) -> Text { (@keywords.keys() + @options.map(_ => "**")).join(",") }

fn Invocation.first_argument(self) -> Size {
  if @receiver is none { 0 } else { 1 }
}

fn Invocation.first_keyword(self) -> Size { @references.size - @options.size - @keywords.size }

fn Invocation.receiver_reference(self) -> TermId? {
  if @receiver is none { none } else { @references[0] }
}

fn Invocation.argument_references(self) -> [TermId] {
  @references[@first_argument()..].first_items(@arguments.size)
}

// What a function's positional parameters are given.
fn Invocation.positional_references(self, takes_receiver: Bool) -> [TermId] {
  @references[if takes_receiver { 0 } else { @first_argument() }..@first_keyword()]
}

fn Invocation.keyword_reference(self, keyword: Str) -> TermId? {
  @references[@first_keyword() + try @keywords.position(keyword)]
}

fn Invocation.inputs(self) -> List<TermId> {
  (@arguments + @keywords.values() + @options).map(part => part.term)
}

// What the result may be made from. Only a string method is taken to pass on its receiver.
fn Invocation.sources(self) -> List<TermId> {
  var sources = [@callee] + @inputs()
  is_string_method = Method.from_name(@last_name()) is not none or @last_name() == "format"
  if is_string_method and @receiver is some(receiver) { sources.push(receiver.term) }
  sources
}

fn dotted_name(module: Module, id: ExpressionId) -> Text {
  match module.expressions[id] {
    :variable(variable) => module.variables[variable].full_name
    :attribute(object, name) => "{dotted_name(module, object)}.{name}"
    else => "?"
  }
}

fn Walker.invocation(edit self, call: Call) -> Invocation {
  module = @module
  var references = List<TermId>(), receiver: Part? = none
  callee = if module.expressions[call.callee] is :attribute(object, name)
      and not module.links.has(call.callee) {
    receiver = @operand(object, edit references)
    method = @member(call.callee)
    if method is some(known) and @terms.get(known) is :function(_) {
      known
    } else {
      @read_by_name(:attribute(name), @load(:attribute(references[0], name)), call.callee)
    }
  } else {
    @value(call.callee)
  }

  @terms.note_called(callee)
  arguments = call.arguments.map(id => @operand(id, edit references))
  keywords = Map.of(call.keywords, ((keyword, id)) => (keyword, @operand(id, edit references)))
  options = call.options.map(id => @operand(id, edit references))
  spread = call.arguments.find_where(id => module.expressions[id] is :spread(_))
  name = dotted_name(module, module.links.get(call.callee) else call.callee)
  spelling = if module.expressions[call.callee] is :variable(id) {
    module.variables[id].name
  } else {
    name
  }

  habits = Habits.of(name, is_method: receiver is not none, has_one_argument: arguments.size == 1)
  Invocation {
    name,
    spelling,
    habits,
    callee,
    receiver,
    arguments,
    spread,
    keywords,
    options,
    references,
    is_assigned: call.is_assigned,
  }
}

fn Walker.operand(edit self, id: ExpressionId, edit references: List<TermId>) -> Part {
  reference = @reference(id)
  references.push(reference)
  Part { name: blank_name(@module, id), term: @whole(reference) }
}

// A table of some of the call's keywords, in which each item is the very object that was passed.
fn Walker.keyword_table(edit self, invocation: Invocation, keywords: Map<Text, Part>) -> TermId {
  var items = keywords
  for keyword, part in invocation.keywords {
    if keywords.has(keyword) and invocation.keyword_reference(keyword) is some(reference) {
      items[keyword] = @as_item(part.name, reference)
    }
  }

  @keyword_mapping(items)
}
