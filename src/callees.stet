// The functions that a call may be calling. This goes by how the code is written, and not by what
// it does, so a name stands for all that it's ever assigned, and an attribute for that of any
// class.
import ./phrase { FileId }
import ./syntax { ExpressionId, FunctionId, Module, VariableId }

// If it `takes_receiver`, the call's arguments begin at its second parameter.
pub data Callee { function: FunctionId, takes_receiver: Bool }

pub type Callees {
  values: Map<VariableId, List<ExpressionId>> = Map(),
  attributes: Map<Text, Set<VariableId>> = Map(),  // the variables of each name in classes' bodies
  stored: Map<Text, List<ExpressionId>> = Map(),   // in any object's attribute of each name
}

pub fn Callees.new(module: Module) -> Callees {
  var callees = Callees {}
  for statement in module.statements {
    :assign(targets, value) = statement else continue
    for target in targets {
      if module.expressions[target] is :attribute(_, name) {
        callees.stored.get_or_insert(name, []).push(value)
      }

      :variable(id) = module.expressions[module.links.get(target) else target] else continue
      callees.values.get_or_insert(id, []).push(value)
      variable = module.variables[id]
      if variable.is_attribute {
        callees.attributes.get_or_insert(variable.name, Set()).add(id)
      }
    }
  }

  callees
}

// How a value was come by: by its name, as an attribute of something, or by calling a class.
type Access = name | attribute_of(ExpressionId) | construction

// In order of definition. Methods are looked for in `file`, and under the roots.
pub fn Callees.of(self, module: Module, file: FileId, callee: ExpressionId) -> List<Callee> {
  var found = Set<Callee>(), owners = Map<ExpressionId, List<Bool>>()
  for (id, access) in @meanings(module, file, callee, is_called: true) {
    :function(function) = module.expressions[id] else continue
    ways: List<Bool> = match (access, module.functions[function].receiver) {
      (:name, _) | (_, :nothing) => [false]
      (:construction, _) | (_, :its_class) => [true]
      (:attribute_of(owner), :instance) =>
        owners.get_or_insert_by(owner, () => @whether_instance(module, file, owner))
    }

    for takes_receiver in ways { found.add(Callee { function, takes_receiver }) }
  }

  found.keys().sorted_by(one => one.function)
}

// The functions that the callee may stand for in a looser way, as `look_up` after
// `_ = partial(look_up, language)` or `self.tr = look_up`.
pub fn Callees.behind(
  self,
  module: Module,
  file: FileId,
  callee: ExpressionId,
) -> List<FunctionId> {
  var values = List<ExpressionId>()
  for (id, _) in @meanings(module, file, callee, is_called: false) {
    match module.expressions[id] {
      :call(call) => values.extend(call.arguments)
      :attribute(_, name) => values.extend(@stored.get(name) else continue)
      else => {}
    }
  }

  values
    .flat_map(value => @of(module, file, value))
    .map(one => one.function)
    .filter(function => counts_in(module, module.functions[function].file, file))
}

// Each answer that's possible. In `Base.warn(self, text)`, the owner is a class.
fn Callees.whether_instance(self, module: Module, file: FileId, owner: ExpressionId) -> List<Bool> {
  meanings = @meanings(module, file, owner, is_called: false).map(((id, _)) => id)
  if not meanings.any(id => module.classes.has(id)) { return [true] }

  // A parameter may be anything. In a metaclass, even `cls` is an instance.
  is_class = meanings.all(id => match module.expressions[id] {
    :variable(variable) => @values.has(variable)
    else => module.classes.has(id)
  })

  if is_class { [false] } else { [true, false] }
}

// The expression itself, and all that it may stand for.
fn Callees.meanings(
  self,
  module: Module,
  file: FileId,
  start: ExpressionId,
  is_called: Bool,
) -> Set<(ExpressionId, Access)> {
  var found = Set<(ExpressionId, Access)>()
  var pending: List<(ExpressionId, Access)> = [(start, :name)]
  while pending.pop() is some((written, access)) {
    id = module.links.get(written) else written
    if not found.add((id, access)) { continue }
    if is_called and module.classes.get(id) is some(constructors) {
      pending.append(@assigned_to(constructors, :construction))
    }

    match module.expressions[id] {
      :variable(variable) => pending.append(@assigned_to([variable], access))
      :attribute(owner, name) => {
        variables = @attributes_named(module, file, name)
        pending.append(@assigned_to(variables, :attribute_of(owner)))

        // After `warn = Base.warn` in a class's body, it's that class's method too.
        if access is not :name { pending.append(@assigned_to(variables, access)) }
      }
      :conditional(_, one, two) | :either(one, two) =>
        pending.extend([(one, access), (two, access)])

      // That's what a decorator makes of a function.
      :unknown([inner]) => pending.push((inner, access))
      else => {}
    }
  }

  found
}

fn Callees.assigned_to(
  self,
  variables: [VariableId],
  access: Access,
) -> List<(ExpressionId, Access)> {
  var found = List<(ExpressionId, Access)>()
  for variable in variables {
    for value in @values.get(variable) else continue { found.push((value, access)) }
  }

  found
}

fn Callees.attributes_named(self, module: Module, file: FileId, name: Str) -> List<VariableId> {
  (@attributes.get(name)?.keys() else []).filter(
    variable => counts_in(module, module.file_of(variable), file)
  )
}

fn counts_in(module: Module, home: FileId, file: FileId) -> Bool {
  home == file or module.files[home].is_under_root
}
