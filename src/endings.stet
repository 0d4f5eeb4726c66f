// Finds the functions that can lead to an endless loop, which is a `while true` that no `break` or
// `return` leaves. Any other loop, and recursion by itself, is taken to end.
import graph
import ./names { Names }
import ./syntax { Call, Expression, Program, Statement }
import ./tokens { Position }

pub type Ending = always_returns | may_return | never_returns

pub type Endings {
  pub readonly of_function: List<Ending>,
  unfinished_calls: Set<Position>,  // The calls that no run gets past.
}

// Whether a run that starts to evaluate this can get to the end of it.
pub fn Endings.can_finish(self, expression: Expression) -> Bool {
  expression.terms.all(term => match term {
    :variable(_) => true
    :call(call) => not @unfinished_calls.has(call.callee.at)
    :short_circuit(tested, _) => @can_finish(tested[0].value)  // The rest may be skipped.
  })
}

pub fn find(program: Program, names: Names) -> Endings {
  count = program.functions.size
  var walk = Walk { names, ways_in: List.filled(count + 2, 1), start: count, nowhere: count + 1 }
  walk.ways_in[walk.nowhere] = 0
  for index, function in program.functions { walk.function_body(index, function.body) }
  is_dead = dead_points(walk.ways_in, walk.links)

  var is_stuck = copy is_dead[..count]
  for each in walk.loops {
    if not is_dead[each.head] and is_dead[each.way_out] { is_stuck[each.function] = true }
  }

  made = walk.calls.filter(call => not is_dead[call.before]).map(call => (call.caller, call.callee))
  calls = graph.Graph.from_edges(count, made) else panic("calls join functions")
  may_stick = calls.ancestors(is_stuck)
  Endings {
    of_function: List.filled_by(count, function => {
      if is_dead[function] {
        Ending.never_returns
      } else if may_stick[function] {
        Ending.may_return
      } else {
        Ending.always_returns
      }
    }),
    unfinished_calls: Set.of(walk.calls.filter(call => is_dead[call.after]).map(call => call.at)),
  }
}

// A place in the program that a run may get to. Point n is where function n returns.
type Point = Size

// A point is dead once it has lost all its ways in, and each link from a dead point takes one away.
// So nothing is dead merely because it waits on itself, as the end of a recursive function does.
fn dead_points(take ways_in: List<Int>, links: [(Int, Int)]) -> List<Bool> {
  order = graph.Graph.from_edges(ways_in.size, links) else panic("links join points")
  var ways_left = ways_in, pending = List<Point>()
  for point, ways in ways_left {
    if ways == 0 { pending.push(point) }
  }

  while pending.pop() is some(point) {
    for next in order.successors(point) {
      ways_left[next] -= 1
      if ways_left[next] == 0 { pending.push(next) }
    }
  }

  ways_left.map(ways => ways <= 0)
}

// `before` comes after the arguments.
data CallSite { at: Position, caller: Int, callee: Int, before: Point, after: Point }

// A `while true`. Each of its `break`s and `return`s leads to `way_out`.
data Loop { function: Size, head: Point, way_out: Point }

// Lays out the points of the whole program. A jump back to the top of a loop leads to nothing new,
// so it needs no link.
type Walk {
  names: read Names,
  ways_in: List<Int>,  // One for each point.
  start: Point,        // Where every function begins.
  nowhere: Point,      // What follows a jump.
  links: List<(Int, Int)> = [],
  calls: List<CallSite> = [],
  loops: List<Loop> = [],
  function: Size = 0,
  here: Point = 0,
  breaks: List<Point> = [],
  returns: List<Point> = [],
}

fn Walk.add(edit self, ways_in: Int, sources: [Point]) -> Point {
  point = @ways_in.size
  @ways_in.push(ways_in)
  for source in sources { @links.push((source, point)) }
  point
}

fn Walk.after_any(edit self, points: [Point]) -> Point { @add(points.size, points) }
fn Walk.after_all(edit self, points: [Point]) -> Point { @add(1, points) }

fn Walk.function_body(edit self, function: Size, body: [Statement]) {
  @function = function
  @here = @start
  @block(body)
  end = @after_any(@returns.split_off(0) + [@here])
  @links.push((end, function))
}

fn Walk.block(edit self, statements: [Statement]) {
  for statement in statements { @statement(statement) }
}

fn Walk.statement(edit self, statement: Statement) {
  match statement {
    :declare(_, value) | :assign(_, value) => @expression(value)
    :call(call) => @call(call)
    :choose(branches, otherwise) => {
      var ends = List<Point>()
      for branch in branches {
        @expression(branch.condition)
        tested = @here
        @block(branch.body)
        ends.push(replace(edit @here, tested))
      }

      @block(otherwise)
      @here = @after_any(ends + [@here])
    }
    :repeat_while(branch) => {
      @expression(branch.condition)
      tested = @here
      _ = @loop_body(branch.body)
      @here = tested
    }
    :repeat_forever(body) => {
      (head, returns_before) = (@here, @returns.size)
      @here = @after_any(@loop_body(body))
      returned = @after_any(@returns.split_off(returns_before))
      @returns.push(returned)
      way_out = @after_any([@here, returned])
      @loops.push(Loop { function: @function, head, way_out })
    }
    :break_loop => @breaks.push(replace(edit @here, @nowhere))
    :continue_loop => @here = @nowhere
    :return_from(_, value) => {
      if value is some(expression) { @expression(expression) }
      @returns.push(replace(edit @here, @nowhere))
    }
  }
}

// Returns the points that break out of the loop.
fn Walk.loop_body(edit self, body: [Statement]) -> List<Point> {
  breaks_before = @breaks.size
  @block(body)
  @breaks.split_off(breaks_before)
}

fn Walk.expression(edit self, expression: Expression) {
  for term in expression.terms {
    match term {
      :variable(_) => {}
      :call(call) => @call(call)
      :short_circuit(tested, last) => {
        @expression(tested[0].value)
        skipping = @here
        for operand in tested[1..] { @expression(operand.value) }
        @expression(last)
        @here = skipping
      }
    }
  }
}

fn Walk.call(edit self, call: Call) {
  for argument in call.arguments { @expression(argument) }
  some(:function(callee)) = @names.declared.get(call.callee.text) else return
  before = @here
  @here = @after_all([before, callee])
  @calls.push(CallSite { at: call.callee.at, caller: @function, callee, before, after: @here })
}
