// Lays out the places in a program that a run may get to, and which of them lead to which. A jump
// back to the top of a loop leads to nothing new, so it needs no link.
import graph
import ./names { Names }
import ./syntax { Call, Expression, Name, Program, Statement }
import ./tokens { Position }

// Point n is where function n returns.
pub type Point = Size

// Whether a run gets to a point by way of any one of the points that link to it, or needs them all.
type Needs = any_link | every_link

pub type Network { needs: List<Needs> = [], links: List<(Int, Int)> = [] }

pub fn Network.after_any(edit self, sources: [Point]) -> Point { @add(:any_link, sources) }
pub fn Network.after_all(edit self, sources: [Point]) -> Point { @add(:every_link, sources) }

fn Network.add(edit self, needs: Needs, sources: [Point]) -> Point {
  point = @needs.size
  @needs.push(needs)
  for source in sources { @link(source, point) }
  point
}

pub fn Network.link(edit self, from: Point, to: Point) { @links.push((from, to)) }

// The points that a run from `start` is shown to get to. One that only waits on itself isn't.
pub fn Network.reached(self, start: Point) -> List<Bool> {
  var missing = @link_counts()  // How many more of each point's links have to be reached.
  for point, needs in @needs {
    if needs == :any_link { missing[point] = 1 }
  }

  missing[start] = 0
  @count_down(missing)
}

// The points that no run from any of `starts` can get to. Nothing is dead merely because it waits
// on itself, as the end of a recursive function does, so this isn't just the opposite of `reached`.
pub fn Network.dead(self, starts: [Point]) -> List<Bool> {
  var spare = @link_counts()  // How many more of each point's links have to be dead.
  for point, needs in @needs {
    if needs == :every_link { spare[point] = 1 }
  }

  for start in starts { spare[start] = @links.size + 1 }  // That's more than it can lose.
  @count_down(spare)
}

// How many links lead to each point.
fn Network.link_counts(self) -> List<Int> {
  var counts: List<Int> = List.filled(@needs.size, 0)
  for (_, to) in @links { counts[to] += 1 }
  counts
}

// Each point whose count is at 0 takes one from those that it links to. Returns which get to 0.
fn Network.count_down(self, take counts: List<Int>) -> List<Bool> {
  order = graph.Graph.from_edges(counts.size, @links) else panic("links join points")
  var pending = List<Point>()
  for point, count in counts {
    if count == 0 { pending.push(point) }
  }

  while pending.pop() is some(point) {
    for next in order.successors(point) {
      counts[next] -= 1
      if counts[next] == 0 { pending.push(next) }
    }
  }

  counts.map(count => count <= 0)
}

// `before` comes after the arguments.
pub data CallSite { at: Position, caller: Int, callee: Int, before: Point, after: Point }

// A `while true`. Each of its `break`s and `return`s leads to `way_out`.
pub data Loop { function: Size, head: Point, way_out: Point }

// The switch is given by its position in the program's list of globals. A branch's point needs all
// of its links, so that it can be made to wait for the switch too.
pub data SwitchUse { global: Size, point: Point }

pub data Layout {
  network: Network,
  calls: List<CallSite> = [],
  loops: List<Loop> = [],
  starts: List<Point> = [],                 // Where each function begins. No call is linked to it.
  switched_branches: List<SwitchUse> = [],  // Where each block under a lone switch begins.
  switch_settings: List<SwitchUse> = [],    // Where a switch is assigned anything but `false`.
}

pub fn lay_out(program: Program, names: Names) -> Layout {
  var network = Network {}
  for _ in program.functions { _ = network.after_any([]) }
  nowhere = network.after_any([])
  var walk = Walk { program, names, layout: Layout { network }, nowhere }
  for index, function in program.functions { walk.function_body(index, function.body) }
  walk.layout
}

type Walk {
  program: read Program,
  names: read Names,
  layout: Layout,
  nowhere: Point,  // What follows a jump.
  function: Size = 0,
  here: Point = 0,
  breaks: List<Point> = [],
  returns: List<Point> = [],
}

fn Walk.after_any(edit self, points: [Point]) -> Point { @layout.network.after_any(points) }
fn Walk.after_all(edit self, points: [Point]) -> Point { @layout.network.after_all(points) }

fn Walk.function_body(edit self, function: Size, body: [Statement]) {
  @function = function
  @here = @after_any([])
  @layout.starts.push(@here)
  @block(body)
  end = @after_any(@returns.split_off(0) + [@here])
  @layout.network.link(end, function)
}

fn Walk.block(edit self, statements: [Statement]) {
  for statement in statements { @statement(statement) }
}

fn Walk.statement(edit self, statement: Statement) {
  match statement {
    :declare(_, value) => @expression(value)
    :assign(name, value, is_false) => {
      @expression(value)
      if not is_false and @switch_named(name) is some(global) {
        @layout.switch_settings.push(SwitchUse { global, point: @here })
      }
    }
    :call(call) => @call(call)
    :choose(branches, otherwise) => {
      var ends = List<Point>()
      for branch in branches {
        @expression(branch.condition)
        tested = @here
        if branch.lone_name is some(name) and @switch_named(name) is some(global) {
          @here = @after_all([tested])
          @layout.switched_branches.push(SwitchUse { global, point: @here })
        }

        @block(branch.body)
        ends.push(replace(edit @here, tested))
      }

      @block(otherwise)
      @here = @after_any(ends + [@here])
    }
    :repeat_while(branch) => {
      @expression(branch.condition)
      tested = @here
      _ = @loop_body(branch.body)
      @here = tested
    }
    :repeat_forever(body) => {
      (head, returns_before) = (@here, @returns.size)
      @here = @after_any(@loop_body(body))
      returned = @after_any(@returns.split_off(returns_before))
      @returns.push(returned)
      way_out = @after_any([@here, returned])
      @layout.loops.push(Loop { function: @function, head, way_out })
    }
    :break_loop => @breaks.push(replace(edit @here, @nowhere))
    :continue_loop => @here = @nowhere
    :return_from(_, value) => {
      if value is some(expression) { @expression(expression) }
      @returns.push(replace(edit @here, @nowhere))
    }
  }
}

fn Walk.switch_named(self, name: Name) -> Size? {
  index = try @names.global_named(name)
  if @program.globals[index].is_switch { index } else { none }
}

// Returns the points that break out of the loop.
fn Walk.loop_body(edit self, body: [Statement]) -> List<Point> {
  breaks_before = @breaks.size
  @block(body)
  @breaks.split_off(breaks_before)
}

fn Walk.expression(edit self, expression: Expression) {
  for term in expression.terms {
    match term {
      :variable(_) => {}
      :call(call) => @call(call)
      :short_circuit(tested, last) => {
        @expression(tested[0].value)
        skipping = @here
        for operand in tested[1..] { @expression(operand.value) }
        @expression(last)
        @here = skipping
      }
    }
  }
}

fn Walk.call(edit self, call: Call) {
  for argument in call.arguments { @expression(argument) }
  callee = @names.function_named(call.callee) else return
  before = @here
  @here = @after_all([before, callee])
  @layout.calls.push(CallSite {
    at: call.callee.at,
    caller: @function,
    callee,
    before,
    after: @here,
  })
}
