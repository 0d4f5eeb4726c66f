// Spells a route out as the steps that a reader can follow in the source.
import ./analysis { Analysis }
import ./dependencies { Slot }
import ./flows { NodeId }
import ./summaries { FactId }
import ./tracing { Route }

pub type Action =
  | reads(input: Text)
  | assigns(variable: Text)
  | returns
  | tests
  | enters(function: Size, Slot)
  | leaves(function: Size, Slot)
  | repeats(function: Size, out_by: Slot)  // Goes through it by steps that the chain has shown.
  | masks  // The result of the call that the step before left is cleared.
  | fails_to_mask  // That call is of a mask, which isn't approved here.
  | writes(output: Text)

pub data Step { line: Int, action: Action }

// For each fact, the last one on its path that's a step in the source, which may be itself. A
// value that a function merely carries from its entry to its exit has none.
pub type Chains { last_steps: List<FactId?> }

pub fn Chains.new(analysis: Analysis) -> Chains {
  var last_steps = List<FactId?>()
  for id, reason in analysis.summaries.reasons {
    last_step: FactId? = match reason {
      :start => none
      :edge(previous) => if action_at(analysis, id) is none { last_steps[previous] } else { id }
      :call(argument, summary) => if last_steps[summary] is none {
        last_steps[argument]
      } else {
        id
      }
    }

    last_steps.push(last_step)
  }

  Chains { last_steps }
}

fn node_of(analysis: Analysis, id: FactId) -> read dependencies.Node {
  analysis.graph.nodes[analysis.summaries.facts[id].node]
}

// The steps into a call and out of it are made together, when the call is spelled out.
fn action_at(analysis: Analysis, id: FactId) -> Action? {
  match node_of(analysis, id).role {
    :input_read(name) => :reads(name)
    :assignment(name) => :assigns(name)
    :return_value => :returns
    :condition => :tests
    :release(_) => :masks
    :write(output, _) => :writes(output)
    :junction | :entry(_, _) | :exit(_, _, _) | :argument(_, _) | :returned(_) => none
  }
}

// Returns none for an input, since the chain starts where that's read.
fn step_into_call(analysis: Analysis, argument: FactId) -> Step? {
  node = node_of(analysis, argument)
  :argument(entry, _) = node.role else return none
  :entry(function, slot) = analysis.graph.nodes[entry].role else panic("arguments go to entries")
  if slot is :input(_, _) {
    none
  } else {
    Step { line: node.line, action: :enters(function, slot) }
  }
}

type Task = whole_path(FactId) | last_step(FactId) | add(Step)

// The chain goes through each summary only once. Otherwise n functions that each call the next
// twice would give 2^n steps.
pub fn Chains.steps(self, analysis: Analysis, route: Route) -> List<Step> {
  var steps = List<Step>(), shown = Set<FactId>(), pending = List<Task>()
  for id in reverse route {
    if step_into_call(analysis, id) is some(step) { pending.push(:add(step)) }
    pending.push(:whole_path(id))
  }

  while pending.pop() is some(task) {
    match task {
      :add(step) => steps.push(step)
      :whole_path(end) => if @last_steps[end] is some(id) {
        pending.push(:last_step(id))
        match analysis.summaries.reasons[id] {
          :edge(earlier) | :call(earlier, _) => pending.push(:whole_path(earlier))
          :start => panic("an entry isn't a step")
        }
      }
      :last_step(id) => {
        line = node_of(analysis, id).line
        :call(argument, summary) = analysis.summaries.reasons[id] else {
          steps.push(Step { line, action: action_at(analysis, id) else panic("it's a step") })
          continue
        }

        :exit(function, slot, _) = node_of(analysis, summary).role else panic("it's a summary")

        // Where only some masks are trusted, a path ends at those, and has no node for the others.
        is_masks_result = slot is :value and analysis.program.functions[function].is_mask
        if is_masks_result and analysis.summaries.trust is :only(_) {
          pending.push(:add(Step { line, action: :fails_to_mask }))
        }

        if shown.add(summary) {
          if step_into_call(analysis, argument) is some(step) { steps.push(step) }
          pending.push(:add(Step { line, action: :leaves(function, slot) }))
          pending.push(:whole_path(summary))
        } else {
          steps.push(Step { line, action: :repeats(function, slot) })
        }
      }
    }
  }

  steps
}

// Says what happens to the private value at one of the steps.
pub fn describe(analysis: Analysis, steps: [Step], index: Size) -> Text {
  // These are the only steps that decide the next one, and they never feed it data.
  is_decided = index > 0
    and steps[index - 1].action is :tests
      | :enters(_, :call)
      | :leaves(_, :returning)
      | :repeats(_, :returning)
  match steps[index].action {
    :reads(input) => "{input} is read"
    :assigns(name) => if is_decided { "decides whether {name} is set" } else { "stored in {name}" }
    :returns => if is_decided { "decides what is returned" } else { "returned" }
    :tests => "tested"
    :enters(function, :call) => "decides whether {analysis.function_name(function)} is called"
    :enters(function, :parameter(name)) => "passed to {analysis.function_name(function)} as {name}"
    :enters(function, :variable(name)) => "goes into {analysis.function_name(function)} in {name}"
    :leaves(function, :variable(name)) =>
      "comes out of {analysis.function_name(function)} in {name}"
    :leaves(function, :value) => "comes back from {analysis.function_name(function)}"
    :leaves(function, :returning) => "decides whether {analysis.function_name(function)} returns"
    :enters(_, _) | :leaves(_, _) => panic("nothing else goes that way")
    :repeats(function, _) => "goes through {analysis.function_name(function)} again, as above"
    :masks => "MASKED"
    :fails_to_mask => "NOT APPROVED"
    :writes(name) => if is_decided {
      "decides whether {name} is written"
    } else {
      "written to {name}"
    }
  }
}
