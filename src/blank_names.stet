// Names a blank after the code that fills it: `user.name` is {user_name}, and `len(files)` is
// {files_count}.
import unicode
import ./syntax { ExpressionId, Module }

pub fn blank_name(module: Module, id: ExpressionId) -> Text { name_of(module, id) else "value" }

fn name_of(module: Module, id: ExpressionId) -> Text? {
  match module.expressions[id] {
    :variable(variable) => module.variables[variable].name
    :attribute(object, name) => qualified(module, object, name)
    :item(container, key) => match module.expressions[key] {
      :text(literal) if is_word(literal.text) => qualified(module, container, literal.text)
      else => name_of(module, container)
    }
    :call(call) => {
      argument = first_name(module, call.arguments)
      match module.expressions[call.callee] {
        :variable(variable) if module.variables[variable].name == "len" => "{try argument}_count"
        :attribute(_, "join" | "format") if argument is not none => argument
        :attribute(object, "get") => match module.expressions[try call.arguments.first()] {
          :text(literal) if is_word(literal.text) => qualified(module, object, literal.text)
          else => name_of(module, object)
        }
        :attribute(object, "upper" | "lower" | "title" | "capitalize" | "strip" | "strftime") =>
          name_of(module, object)
        else => argument else name_of(module, call.callee)
      }
    }
    :sum(operands) | :operation(_, operands) | :sequence(operands, _) | :unknown(operands) =>
      first_name(module, operands)
    :conditional(_, first, second)
      | :either(first, second)
      | :both(second, first)
      | :binding(first, second) => first_name(module, [first, second])
    :spread(items) => name_of(module, items)
    :comprehension(comprehension) => name_of(module, comprehension.clauses[0].items)
    :number(_) => "number"
    :text(_)
      | :singleton(_)
      | :interpolation(_)
      | :mapping(_)
      | :function(_)
      | :module(_)
      | :caught => none
  }
}

fn first_name(module: Module, ids: [ExpressionId]) -> Text? {
  for id in ids {
    if name_of(module, id) is some(name) { return name }
  }

  none
}

// Only the nearest owner is named, and `self` says nothing to a translator.
fn qualified(module: Module, owner: ExpressionId, name: Str) -> Text {
  owner_name = match module.expressions[owner] {
    :variable(variable) => module.variables[variable].name[..]
    :attribute(_, attribute) => attribute[..]
    else => return name
  }

  if owner_name is "self" | "cls" {
    name
  } else {
    "{owner_name.trim_chars("_")}_{name.trim_chars("_")}"
  }
}

// Turns a template's field, such as `row[city]`, into a name.
pub fn field_name(field: Str) -> Text {
  words =
    unicode.split_where(field, char => not is_word_char(char)).filter(word => not word.is_empty())
  if words.is_empty() { "value" } else { words.join("_") }
}

pub fn is_word(text: Str) -> Bool {
  not text.is_empty() and text.char_list().all(char => is_word_char(char))
}

fn is_word_char(char: Char) -> Bool { char == '_' or char.is_digit() or unicode.is_letter(char) }

test "blanks are named after their code" {
  cases = [
    ("count", "count"),
    ("self.count", "count"),
    ("order.customer.name", "customer_name"),
    ("row['city']", "row_city"),
    ("row.get('city')", "row_city"),
    ("row['a b']", "row"),
    ("len(files)", "files_count"),
    ("money(total)", "total"),
    ("today()", "today"),
    ("name.title()", "name"),
    ("', '.join(names)", "names"),
    ("index + 1", "index"),
    ("None", "value"),
  ]
  for (source, name) in cases {
    module = syntax.Syntax.parse(source)
    expect blank_name(module, module.expressions.size - 1) == name
  }
}
