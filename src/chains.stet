// Keeps the path that shows each finding, and spells it out as steps that a reader can follow in
// the source.
import ./analysis { Analysis }
import ./dependencies { Slot }
import ./flows { NodeId, Trust }
import ./listings { FactId }
import ./summaries { Reason }

// A path from one of main's entries. Each fact but the last ends at an argument, and the next
// starts at the entry that it's passed to.
pub type Route = List<FactId>

// A route, and the table that its facts are in. There's one table for each set of trusted masks.
pub data Chain { trust: Trust, route: Route }

pub type Action =
  | reads(input: Text)
  | assigns(variable: Text)
  | returns
  | tests
  | enters(function: Size, Slot)
  | leaves(function: Size, Slot)
  | repeats(function: Size, out_by: Slot)  // Goes through it by steps that the chain has shown.
  | masks  // The result of the call that the step before left is cleared.
  | fails_to_mask  // That call is of a mask, which isn't approved here.
  | writes(output: Text)

pub data Step { line: Int, action: Action }

// A position in an excerpt's list of links.
type LinkId = Size

// A step on a path, and the one before it. A step through a call has the path inside the callee.
data Link { node: NodeId, earlier: LinkId?, call: Crossing? = none }
data Crossing { argument: NodeId, summary: FactId, inside: LinkId, exit: NodeId }

// The path that one of a route's facts stands for. It has no step if a value is merely carried.
data Leg { last: LinkId?, end: NodeId }

// What it takes to spell some routes out once their table is gone. The tables are too large to
// keep, and so are the routes' steps, which can grow with the square of the program.
pub type Excerpt { links: List<Link>, legs: Map<FactId, Leg> }

// The routes have to be in this analysis's table.
pub fn Excerpt.new(analysis: Analysis, routes: [[FactId]]) -> Excerpt {
  (facts, reasons) = (analysis.summaries.facts, analysis.summaries.reasons)
  var is_leg = List.filled(facts.size, false)
  for route in routes {
    for id in route { is_leg[id] = true }
  }

  var links = List<Link>(), legs = Map<FactId, Leg>()
  var last_links: List<LinkId?> = List.filled(facts.size, none)
  legs.reserve(is_leg.count(each => each))
  for id, is_needed in with_earlier_facts(reasons, is_leg) {
    if not is_needed { continue }
    node = facts[id].node
    match reasons[id] {
      :start => {}
      :edge(previous) => if action_at(analysis, node) is none {
        last_links[id] = last_links[previous]
      } else {
        last_links[id] = links.size
        links.push(Link { node, earlier: last_links[previous] })
      }
      :call(outer, summary) => if last_links[summary] is some(inside) {
        last_links[id] = links.size
        call = Crossing { argument: facts[outer].node, summary, inside, exit: facts[summary].node }
        links.push(Link { node, earlier: last_links[outer], call })
      } else {
        last_links[id] = last_links[outer]
      }
    }

    if is_leg[id] { legs[id] = Leg { last: last_links[id], end: node } }
  }

  Excerpt { links, legs }
}

// Also marks all the facts that the marked ones follow from.
fn with_earlier_facts(reasons: [Reason], take is_marked: List<Bool>) -> List<Bool> {
  for id, reason in reverse reasons {
    if not is_marked[id] { continue }
    match reason {
      :start => {}
      :edge(previous) => is_marked[previous] = true
      :call(argument, summary) => {
        is_marked[argument] = true
        is_marked[summary] = true
      }
    }
  }

  is_marked
}

// The steps into a call and out of it are made together, when the call is spelled out.
fn action_at(analysis: Analysis, node: NodeId) -> Action? {
  match analysis.graph.nodes[node].role {
    :input_read(name) => :reads(name)
    :assignment(name) => :assigns(name)
    :return_value => :returns
    :condition => :tests
    :release(_) => :masks
    :write(output, _) => :writes(output)
    :junction | :entry(_, _) | :exit(_, _, _) | :argument(_, _) | :returned(_) | :mask_result(_) =>
      none
  }
}

// Returns none for an input, since the chain starts where that's read.
fn step_into_call(analysis: Analysis, argument: NodeId) -> Step? {
  node = analysis.graph.nodes[argument]
  :argument(entry, _) = node.role else return none
  :entry(function, slot) = analysis.graph.nodes[entry].role else panic("arguments go to entries")
  if slot is :input(_, _) {
    none
  } else {
    Step { line: node.line, action: :enters(function, slot) }
  }
}

type Task = whole_path(LinkId) | last_step(LinkId) | add(Step)

// The chain has to be one that this excerpt was made for. It goes through each summary only once.
// Otherwise n functions that each call the next twice would give 2^n steps.
pub fn Excerpt.steps(self, analysis: Analysis, chain: Chain) -> List<Step> {
  var steps = List<Step>(), shown = Set<FactId>(), pending = List<Task>()
  for id in reverse chain.route {
    leg = @legs[id]
    if step_into_call(analysis, leg.end) is some(step) { pending.push(:add(step)) }
    if leg.last is some(last) { pending.push(:whole_path(last)) }
  }

  while pending.pop() is some(task) {
    match task {
      :add(step) => steps.push(step)
      :whole_path(id) => {
        pending.push(:last_step(id))
        if @links[id].earlier is some(earlier) { pending.push(:whole_path(earlier)) }
      }
      :last_step(id) => {
        link = @links[id]
        line = analysis.graph.nodes[link.node].line
        call = link.call else {
          action = action_at(analysis, link.node) else panic("it's a step")
          steps.push(Step { line, action })
          continue
        }

        :exit(function, slot, _) = analysis.graph.nodes[call.exit].role else panic("it's an exit")

        // Where only some masks are trusted, a path ends at those, and has no node for the others.
        is_masks_result = slot is :value and analysis.program.functions[function].is_mask
        if is_masks_result and chain.trust is :only(_) {
          pending.push(:add(Step { line, action: :fails_to_mask }))
        }

        if shown.add(call.summary) {
          if step_into_call(analysis, call.argument) is some(step) { steps.push(step) }
          pending.push(:add(Step { line, action: :leaves(function, slot) }))
          pending.push(:whole_path(call.inside))
        } else {
          steps.push(Step { line, action: :repeats(function, slot) })
        }
      }
    }
  }

  steps
}

// Says what happens to the private value at one of the steps.
pub fn describe(analysis: Analysis, steps: [Step], index: Size) -> Text {
  // These are the only steps that decide the next one, and they never feed it data.
  is_decided = index > 0
    and steps[index - 1].action is :tests
      | :enters(_, :call)
      | :leaves(_, :returning)
      | :repeats(_, :returning)
  match steps[index].action {
    :reads(input) => "{input} is read"
    :assigns(name) => if is_decided { "decides whether {name} is set" } else { "stored in {name}" }
    :returns => if is_decided { "decides what is returned" } else { "returned" }
    :tests => "tested"
    :enters(function, :call) => "decides whether {analysis.function_name(function)} is called"
    :enters(function, :parameter(name)) => "passed to {analysis.function_name(function)} as {name}"
    :enters(function, :variable(name)) => "goes into {analysis.function_name(function)} in {name}"
    :leaves(function, :variable(name)) =>
      "comes out of {analysis.function_name(function)} in {name}"
    :leaves(function, :value) => "comes back from {analysis.function_name(function)}"
    :leaves(function, :returning) => "decides whether {analysis.function_name(function)} returns"
    :enters(_, _) | :leaves(_, _) => panic("nothing else goes that way")
    :repeats(function, _) => "goes through {analysis.function_name(function)} again, as above"
    :masks => "MASKED"
    :fails_to_mask => "NOT APPROVED"
    :writes(name) => if is_decided {
      "decides whether {name} is written"
    } else {
      "written to {name}"
    }
  }
}
