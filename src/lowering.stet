// Builds a program's dependency graph from its tree.
import ./blocks { Block }
import ./dependencies { Graph, Role, Signature, Slot }
import ./endings { Ending, Endings }
import ./flows { NodeId }
import ./names { Names }
import ./syntax { Branch, Call, Expression, Global, Name, Operand, Program, Statement }

// The variable that holds a function's result. It's a keyword, so no other has this name.
const result_variable = "return"

pub fn lower(program: Program, names: Names) -> Graph {
  ends = endings.find(program, names)
  var graph = Graph {}
  for index, ending in ends.of_function { add_signature(edit graph, program, names, index, ending) }
  for index, function in program.functions {
    var builder = Builder { program, names, endings: ends, graph, function: index }
    builder.function_body(function.body)
    graph = take builder.graph
  }

  graph
}

fn global_slot(global: Global) -> Slot {
  match global.kind {
    :input(visibility) => :input(global.name.text, visibility)
    :variable => :variable(global.name.text)
    :output(_) => panic("an output is never read or assigned")
  }
}

// The first entry is the call itself, and the parameters follow it.
fn add_signature(edit graph: Graph, program: Program, names: Names, index: Size, ending: Ending) {
  function = program.functions[index]
  usage = names.usages[index]
  var inward: List<Slot> = [:call], outward = List<Slot>()
  for parameter in function.parameters { inward.push(:parameter(parameter.text)) }
  for global in usage.touched.iter() { inward.push(global_slot(program.globals[global])) }
  if ending == :may_return { outward.push(:returning) }
  if usage.returns_value { outward.push(:value) }
  for global in usage.assigned.iter() { outward.push(global_slot(program.globals[global])) }

  line = function.name.at.line
  var signature = Signature { entries: [], exits: [], never_returns: ending == :never_returns }
  for slot in inward { signature.entries.push(graph.add(:entry(index, slot), line)) }
  for at, slot in outward {
    signature.exits.push(graph.add(:exit(index, slot, at), line))
  }

  graph.signatures.push(signature)
}

// The blocks that end in a `break` or a `continue` of one loop.
data Jumps { breaks: List<Size> = [], continues: List<Size> = [] }

// Lays one function out in blocks, and adds its nodes to the graph.
type Builder {
  program: read Program,
  names: read Names,
  endings: read Endings,
  graph: Graph,
  function: Size,
  blocks: List<Block> = [],
  current: Size? = none,               // None where code can never run, as after a jump.
  variables: Map<Text, Size> = Map(),  // The latest that was declared with each name.
  variable_count: Size = 0,
  loops: List<Jumps> = [],
  returns: List<Size> = [],
  stuck: List<Size> = [],  // The blocks that go into an endless loop, here or by a call.
}

fn Builder.function_body(edit self, body: [Statement]) {
  signature = copy @graph.signatures[@function]
  _ = @start_block([])
  for entry in signature.entries[1..] { @declare(@variable_in(entry), entry) }
  @declare(result_variable, @graph.add_junction())  // It's 0 unless a value is returned.
  @statements(body)
  @join(@end_block() + @returns)
  if @current is not none {
    for exit in signature.exits {
      if @graph.slot(exit) is :returning { @guard(exit) } else { @get(@variable_in(exit), exit) }
    }
  }

  // Every block has to lead to the last. No value is read there, so an endless loop passes none on.
  _ = @start_block(@end_block() + @stuck)
  blocks.link(edit @graph, @blocks, @variable_count)
}

fn Builder.variable_in(self, entry_or_exit: NodeId) -> Text {
  match @graph.slot(entry_or_exit) {
    :parameter(name) | :input(name, _) | :variable(name) => name
    :value => result_variable
    :call | :returning => panic("no variable holds a call or its return")
  }
}

fn Builder.start_block(edit self, predecessors: [Size]) -> Size {
  index = @blocks.size
  @blocks.push(Block { guard: @graph.add_junction() })
  for predecessor in predecessors { @blocks[predecessor].successors.push(index) }
  @current = index
  index
}

// Returns the block that was current, if there was one.
fn Builder.end_block(edit self) -> List<Size> {
  if @current.take() is some(block) { [block] } else { [] }
}

fn Builder.join(edit self, ends: [Size]) {
  if not ends.is_empty() { _ = @start_block(ends) }
}

fn Builder.here(self) -> Size { @current else panic("code that can never run is skipped") }

// Ends the current block with a choice, and starts the first of its two ways. Returns the block
// that chose, for the second way to start from.
fn Builder.fork(edit self, condition: NodeId) -> Size {
  chooser = @here()
  @blocks[chooser].condition = condition
  _ = @start_block([chooser])
  chooser
}

fn Builder.declare(edit self, name: Str, value: NodeId) {
  @variables[name] = @variable_count
  @variable_count += 1
  @set(name, value)
}

fn Builder.get(edit self, name: Str, reader: NodeId) {
  variable = @variables[name]
  @blocks[@here()].accesses.push(:get(variable, reader))
}

fn Builder.set(edit self, name: Str, value: NodeId) {
  variable = @variables[name]
  @blocks[@here()].accesses.push(:set(variable, value))
}

// Makes a node depend on the conditions in this function that decide whether it's reached.
fn Builder.guard(edit self, node: NodeId) { @graph.link(@blocks[@here()].guard, node, :decided) }

// What can be seen outside the function also depends on whether the function is called.
fn Builder.guard_effect(edit self, node: NodeId) {
  @guard(node)
  @graph.link(@graph.signatures[@function].entries[0], node, :decided)
}

fn Builder.statements(edit self, statements: [Statement]) {
  for statement in statements {
    if @current is none { return }
    @statement(statement)
  }
}

fn Builder.statement(edit self, statement: Statement) {
  match statement {
    // A `let` needs no guard, since whatever can read it is under all the same conditions.
    :declare(name, value) => {
      node = @evaluate(value, :assignment(name.text), name.at.line) else return
      @declare(name.text, node)
    }
    :assign(name, value, _) => {
      node = @evaluate(value, :assignment(name.text), name.at.line) else return
      if @names.kind_of(@program, name) is none { @guard(node) } else { @guard_effect(node) }
      @set(name.text, node)
    }
    :call(call) => if @names.kind_of(@program, call.callee) is some(:output(visibility)) {
      if @abandon(call) { return }
      write = @graph.add(:write(call.callee.text, visibility), call.callee.at.line)
      for argument in call.arguments { @expression(argument, write) }
      @guard_effect(write)
    } else {
      _ = @call(call)
    }
    :choose(branches, otherwise) => {
      var ends = List<Size>()
      for branch in branches {
        chooser = @test(branch) else break
        @statements(branch.body)
        ends.append(@end_block())
        _ = @start_block([chooser])
      }

      @statements(otherwise)
      @join(ends + @end_block())
    }
    :repeat_while(branch) => {
      head = @start_block(@end_block())
      chooser = @test(branch) else return
      @join(@loop_body(head, branch.body) + [chooser])
    }
    :repeat_forever(body) => {
      head = @start_block(@end_block())
      _ = @start_block([head])
      returns_before = @returns.size
      breaks = @loop_body(head, body)
      if breaks.is_empty() and @returns.size == returns_before { @stuck.push(head) }
      @join(breaks)
    }
    :break_loop | :continue_loop => {
      ends = @end_block()
      edit jumps = @loops[@loops.size - 1]
      if statement is :break_loop {
        jumps.breaks.append(ends)
      } else {
        jumps.continues.append(ends)
      }
    }
    :return_from(line, value) => {
      if value is some(expression) {
        node = @evaluate(expression, :return_value, line) else return
        @guard(node)
        @set(result_variable, node)
      }

      @returns.append(@end_block())
    }
  }
}

fn Builder.test(edit self, branch: Branch) -> Size? {
  @fork(try @evaluate(branch.condition, :condition, branch.line))
}

// Returns the blocks that break out of the loop.
fn Builder.loop_body(edit self, head: Size, body: [Statement]) -> List<Size> {
  @loops.push(Jumps {})
  @statements(body)
  jumps = @loops.pop() else panic("it was pushed above")
  for end in jumps.continues + @end_block() { @blocks[end].successors.push(head) }
  jumps.breaks
}

// Returns a new node that depends on the expression, or none if its evaluation never finishes.
fn Builder.evaluate(edit self, expression: Expression, take role: Role, line: Int) -> NodeId? {
  node = @graph.add(role, line)
  @expression(expression, node)
  if @current is none { none } else { node }
}

// Lays out as much of an expression as runs, when nothing will get its value.
fn Builder.discard(edit self, expression: Expression) {
  @expression(expression, @graph.add_junction())
}

// A call or a write is never made if one of its arguments never finishes. Then this lays out what
// does run, and returns true.
fn Builder.abandon(edit self, call: Call) -> Bool {
  if call.arguments.all(argument => @endings.can_finish(argument)) { return false }
  for argument in call.arguments { @discard(argument) }
  true
}

fn Builder.expression(edit self, expression: Expression, user: NodeId) {
  for term in expression.terms {
    if @current is none { return }
    match term {
      :variable(name) => if @names.kind_of(@program, name) is some(:input(_)) {
        reader = @graph.add(:input_read(name.text), name.at.line)
        @get(name.text, reader)
        @graph.link(reader, user, :copied)
      } else {
        @get(name.text, user)
      }
      :call(call) => if @call(call) is some(value) { @graph.link(value, user, :copied) }
      :short_circuit(tested, last) => @short_circuit(tested, last, user)
    }
  }
}

// Each operand but the last is also a condition, which decides whether the next is evaluated.
fn Builder.short_circuit(edit self, tested: [Operand], last: Expression, user: NodeId) {
  var choosers = List<Size>()
  for operand in tested {
    value = @evaluate(operand.value, :junction, operand.line) else break
    condition = @graph.add(:condition, operand.line)
    @graph.link(value, user, :copied)
    @graph.link(value, condition, :copied)
    choosers.push(@fork(condition))
  }

  if @endings.can_finish(last) { @expression(last, user) } else { @discard(last) }
  @join(choosers + @end_block())
}

// Returns the node for the call's value, unless the callee returns none.
fn Builder.call(edit self, call: Call) -> NodeId? {
  callee = @names.function_named(call.callee) else panic("names were checked")
  if @abandon(call) { return none }
  signature = copy @graph.signatures[callee]
  line = call.callee.at.line
  first_returned = @graph.nodes.size
  for exit in signature.exits { _ = @graph.add(:returned(exit), line) }

  // The parameters come before the globals, which an argument's own calls may change.
  called = @graph.nodes.size
  for index, entry in signature.entries {
    argument = @graph.add(:argument(entry, first_returned), line)
    match @graph.slot(entry) {
      :call => @guard_effect(argument)
      :parameter(_) => @expression(call.arguments[index - 1], argument)
      else => @get(@variable_in(entry), argument)
    }
  }

  @guard(called)  // Again, since it also waits for the calls in its arguments to return.

  var value: NodeId? = none
  for index, exit in signature.exits {
    returned = first_returned + index
    match @graph.slot(exit) {
      :returning => @stuck.push(@fork(returned))
      :variable(name) => @set(name, returned)
      else => value = returned
    }
  }

  if signature.never_returns { @stuck.append(@end_block()) }
  if @program.functions[callee].is_mask { @graph.add_release(callee, line, value) } else { value }
}
