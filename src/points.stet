// Lays out the places in a program that a run may get to, and which of them lead to which. A jump
// back to the top of a loop leads to nothing new, so it needs no link.
import graph
import ./names { Names }
import ./syntax { Call, Expression, Name, Program, Statement }
import ./tokens { Position }

// Point n is where function n returns.
pub type Point = Size

// `before` comes after the arguments.
pub data CallSite { at: Position, caller: Int, callee: Int, before: Point, after: Point }

// A `while true`. Each of its `break`s and `return`s leads to `way_out`.
pub data Loop { function: Size, head: Point, way_out: Point }

// The switch is given by its position in the program's list of globals.
pub data SwitchUse { global: Size, point: Point }

pub data Layout {
  ways_in: List<Int>,  // One for each point.
  links: List<(Int, Int)> = [],
  calls: List<CallSite> = [],
  loops: List<Loop> = [],
  starts: List<Point> = [],                 // Where each function begins.
  switched_branches: List<SwitchUse> = [],  // Where each block under a lone switch begins.
  switch_settings: List<SwitchUse> = [],    // Where a switch is assigned anything but `false`.
}

pub fn lay_out(program: Program, names: Names) -> Layout {
  count = program.functions.size
  layout = Layout { ways_in: List.filled(count + 1, 1) }
  var walk = Walk { program, names, layout, nowhere: count }
  walk.layout.ways_in[walk.nowhere] = 0
  for index, function in program.functions { walk.function_body(index, function.body) }
  walk.layout
}

// Each point whose count is at 0 takes one from those that it links to. Returns which get to 0.
pub fn count_down(take counts: List<Int>, links: [(Int, Int)]) -> List<Bool> {
  order = graph.Graph.from_edges(counts.size, links) else panic("links join points")
  var left = counts, pending = List<Point>()
  for point, count in left {
    if count == 0 { pending.push(point) }
  }

  while pending.pop() is some(point) {
    for next in order.successors(point) {
      left[next] -= 1
      if left[next] == 0 { pending.push(next) }
    }
  }

  left.map(count => count <= 0)
}

type Walk {
  program: read Program,
  names: read Names,
  layout: Layout,
  nowhere: Point,  // What follows a jump.
  function: Size = 0,
  here: Point = 0,
  breaks: List<Point> = [],
  returns: List<Point> = [],
}

fn Walk.add(edit self, ways_in: Int, sources: [Point]) -> Point {
  point = @layout.ways_in.size
  @layout.ways_in.push(ways_in)
  for source in sources { @layout.links.push((source, point)) }
  point
}

fn Walk.after_any(edit self, points: [Point]) -> Point { @add(points.size, points) }
fn Walk.after_all(edit self, points: [Point]) -> Point { @add(1, points) }

fn Walk.function_body(edit self, function: Size, body: [Statement]) {
  @function = function
  @here = @after_all([])
  @layout.starts.push(@here)
  @block(body)
  end = @after_any(@returns.split_off(0) + [@here])
  @layout.links.push((end, function))
}

fn Walk.block(edit self, statements: [Statement]) {
  for statement in statements { @statement(statement) }
}

fn Walk.statement(edit self, statement: Statement) {
  match statement {
    :declare(_, value) | :assign(_, value, true) => @expression(value)
    :assign(name, value, false) => {
      @expression(value)
      global = @switch_named(name) else return
      @layout.switch_settings.push(SwitchUse { global, point: @here })
    }
    :call(call) => @call(call)
    :choose(branches, otherwise) => {
      var ends = List<Point>()
      for branch in branches {
        @expression(branch.condition)
        tested = @here
        if branch.lone_name is some(name) and @switch_named(name) is some(global) {
          @here = @after_all([tested])
          @layout.switched_branches.push(SwitchUse { global, point: @here })
        }

        @block(branch.body)
        ends.push(replace(edit @here, tested))
      }

      @block(otherwise)
      @here = @after_any(ends + [@here])
    }
    :repeat_while(branch) => {
      @expression(branch.condition)
      tested = @here
      _ = @loop_body(branch.body)
      @here = tested
    }
    :repeat_forever(body) => {
      (head, returns_before) = (@here, @returns.size)
      @here = @after_any(@loop_body(body))
      returned = @after_any(@returns.split_off(returns_before))
      @returns.push(returned)
      way_out = @after_any([@here, returned])
      @layout.loops.push(Loop { function: @function, head, way_out })
    }
    :break_loop => @breaks.push(replace(edit @here, @nowhere))
    :continue_loop => @here = @nowhere
    :return_from(_, value) => {
      if value is some(expression) { @expression(expression) }
      @returns.push(replace(edit @here, @nowhere))
    }
  }
}

fn Walk.switch_named(self, name: Name) -> Size? {
  some(:global(index)) = @names.declared.get(name.text) else return none
  if @program.globals[index].is_switch { index } else { none }
}

// Returns the points that break out of the loop.
fn Walk.loop_body(edit self, body: [Statement]) -> List<Point> {
  breaks_before = @breaks.size
  @block(body)
  @breaks.split_off(breaks_before)
}

fn Walk.expression(edit self, expression: Expression) {
  for term in expression.terms {
    match term {
      :variable(_) => {}
      :call(call) => @call(call)
      :short_circuit(tested, last) => {
        @expression(tested[0].value)
        skipping = @here
        for operand in tested[1..] { @expression(operand.value) }
        @expression(last)
        @here = skipping
      }
    }
  }
}

fn Walk.call(edit self, call: Call) {
  for argument in call.arguments { @expression(argument) }
  some(:function(callee)) = @names.declared.get(call.callee.text) else return
  before = @here
  @here = @after_all([before, callee])
  @layout.calls.push(CallSite {
    at: call.callee.at,
    caller: @function,
    callee,
    before,
    after: @here,
  })
}
