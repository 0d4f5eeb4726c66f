// Checks how a program uses its names, and finds the globals that each function can touch.
//
// No name may hide another, so after this pass a name's text says which variable it is.
import bitset { BitSet }
import graph
import ./syntax { Call, Expression, Function, Name, Program, Statement }
import ./tokens { Mistake, Position }

// A position in the program's list of globals, or of functions.
pub type Declared = global(Size) | function(Size)

// What a function may do, by itself or through the functions that it calls.
pub data Usage {
  touched: BitSet = BitSet.new(),  // The inputs and variables that it reads or assigns.
  assigned: BitSet = BitSet.new(),
  returns_value: Bool = false,
}

pub data Names {
  declared: Map<Text, Declared>,
  usages: List<Usage>,  // One for each function.
  main: Size,
}

// Returns its position in the program's list of globals, or none for any other name.
pub fn Names.global_named(self, name: Name) -> Size? {
  if @declared.get(name.text) is some(:global(index)) { index } else { none }
}

pub fn Names.function_named(self, name: Name) -> Size? {
  if @declared.get(name.text) is some(:function(index)) { index } else { none }
}

// Returns none unless the name is a global's.
pub fn Names.kind_of(self, program: Program, name: Name) -> syntax.Kind? {
  program.globals[try @global_named(name)].kind
}

pub fn resolve(program: Program) -> Names {
  declared = declarations(program)
  var usages = List<Usage>(), callees = List<List<Int>>()
  for function in program.functions {
    var walk = Walk { program, declared }
    for parameter in function.parameters { walk.declare(parameter) }
    walk.block(function.body)
    usages.push(walk.usage)
    callees.push(walk.callees)
  }

  main = find_main(program, declared)
  add_callees_usage(edit usages, graph.Graph.of_lists(callees))
  Names { declared, usages, main }
}

pub fn mistake(name: Name, complaint: Str) -> Mistake {
  Mistake { at: name.at, message: "`{name.text}` {complaint}" }
}

fn declarations(program: Program) -> Map<Text, Declared> {
  var all = List<(Name, Declared)>(), declared = Map<Text, Declared>()
  for index, global in program.globals { all.push((global.name, :global(index))) }
  for index, function in program.functions { all.push((function.name, :function(index))) }
  all.sort_by(((name, _)) => (name.at.line, name.at.column))
  for (name, meaning) in all {
    if declared.has(name.text) { fail mistake(name, "is already declared") }
    declared[name.text] = meaning
  }

  declared
}

fn find_main(program: Program, declared: Map<Text, Declared>) -> Size {
  some(:function(index)) = declared.get("main")
    else fail Mistake { at: Position { line: 1, column: 1 }, message: "there's no `fn main()`" }

  main = program.functions[index]
  if not main.parameters.is_empty() { fail mistake(main.name, "can't have parameters") }
  index
}

// Functions that call each other in a cycle all touch the same globals.
fn add_callees_usage(edit usages: [Usage], calls: graph.Graph) {
  cycles = calls.strongly_connected_components()  // Callees come before their callers.
  for cycle in 0..cycles.count {
    var touched = BitSet.new(), assigned = BitSet.new()
    for member in cycles.members(cycle) {
      for function in calls.successors(member) + [member] {
        touched.add_all(usages[function].touched)
        assigned.add_all(usages[function].assigned)
      }
    }

    for member in cycles.members(cycle) {
      usages[member].touched = touched
      usages[member].assigned = assigned
    }
  }
}

// A walk through one function.
type Walk {
  program: read Program,
  declared: read Map<Text, Declared>,
  locals: Set<Text> = Set(),
  usage: Usage = Usage {},
  callees: List<Int> = [],
}

fn Walk.declare(edit self, name: Name) {
  if @locals.has(name.text) or @declared.has(name.text) {
    fail mistake(name, "is already declared")
  }

  @locals.add(name.text)
}

fn Walk.block(edit self, statements: [Statement]) {
  for statement in statements { @statement(statement) }
  for statement in statements {
    if statement is :declare(name, _) { @locals.swap_remove(name.text) }
  }
}

fn Walk.statement(edit self, statement: Statement) {
  match statement {
    :declare(name, value) => {
      @expression(value)
      @declare(name)
    }
    :assign(name, value, _) => {
      @assign(name)
      @expression(value)
    }
    :call(call) => @call(call, is_value: false)
    :choose(branches, otherwise) => {
      for branch in branches {
        @expression(branch.condition)
        @block(branch.body)
      }

      @block(otherwise)
    }
    :repeat_while(branch) => {
      @expression(branch.condition)
      @block(branch.body)
    }
    :repeat_forever(body) => @block(body)
    :return_from(_, some(value)) => {
      @usage.returns_value = true
      @expression(value)
    }
    :return_from(_, none) | :break_loop | :continue_loop => {}
  }
}

fn Walk.expression(edit self, expression: Expression) {
  for term in expression.terms {
    match term {
      :variable(name) => if @global_value(name) is some(global) { @usage.touched.add(global) }
      :call(call) => @call(call, is_value: true)
      :short_circuit(tested, last) => {
        for operand in tested { @expression(operand.value) }
        @expression(last)
      }
    }
  }
}

// Returns the input or global variable that has this name, or none for a local variable.
fn Walk.global_value(self, name: Name) -> Size? {
  if @locals.has(name.text) { return none }
  match @declared.get(name.text) {
    some(:global(index)) if @program.globals[index].kind is not :output(_) => index
    some(:global(_)) => fail mistake(name, "is an output, which can only be called")
    some(:function(_)) => fail mistake(name, "is a function, which can only be called")
    none => fail mistake(name, "isn't declared")
  }
}

fn Walk.assign(edit self, name: Name) {
  global = @global_value(name) else return
  if @program.globals[global].kind != :variable {
    fail mistake(name, "is an input, which can't be assigned")
  }

  @usage.touched.add(global)
  @usage.assigned.add(global)
}

fn Walk.call(edit self, call: Call, is_value: Bool) {
  name = call.callee
  match @declared.get(name.text) {
    some(:function(index)) => {
      wanted = @program.functions[index].parameters.size
      if call.arguments.size != wanted {
        count = wanted.with_noun("argument", "arguments")
        fail mistake(name, "takes {count}, but is given {call.arguments.size}")
      }

      @callees.push(index)
    }
    some(:global(index)) if @program.globals[index].kind is :output(_) => if is_value {
      fail mistake(name, "is an output, so calling it gives no value")
    }
    none if not @locals.has(name.text) => fail mistake(name, "isn't declared")
    else => fail mistake(name, "isn't a function or an output")
  }

  for argument in call.arguments { @expression(argument) }
}
