// Prints which of each function's inputs affect which of its results.
part summary_report_spec

import ./analysis { Analysis }
import ./dependencies { Graph, Signature, Slot }
import ./flows { Flow, NodeId }
import ./listings { Fact }
import ./syntax { Function }

// One of a function's own exits, for whether it returns, what it returns or a global, or an output.
type Target = exit(NodeId) | output(Text)

// Something that a function's entry affects.
data Effect { entry: NodeId, target: Target, flow: Flow }

table Way | flow: Flow | word: Str {
  copied  | :copied    | "data"
  decided | :decided   | "decision"
  masked  | :masked    | "masked"
}

data Cause { entry: NodeId, ways: List<Way> }

// What affects each of one function's results, in the order in which they're printed.
type Summary = Map<Target, List<Cause>>

pub fn write<E>(analysis: Analysis, print: fn(Str) fails E) {
  proved require analysis.is_whole()

  effects = all_effects(analysis)
  by_entry = effects.keys().group_by(effect => effect.entry)
  print("SUMMARIES")
  for index, function in analysis.program.functions {
    signature = analysis.graph.signatures[index]
    summary = summary_of(analysis.graph, signature, effects, by_entry)
    print("")
    print(heading(function))
    if signature.never_returns {
      print("  never returns")
    } else if summary.is_empty() {
      print("  has no result and no effect")
    }

    for target, causes in summary { print(row(analysis.graph, function, target, causes)) }
  }
}

fn summary_of(
  graph: Graph,
  signature: Signature,
  effects: Set<Effect>,
  by_entry: Map<NodeId, List<Effect>>,
) -> Summary {
  var summary = Summary()
  for exit in signature.exits { summary[:exit(exit)] = [] }
  for entry in signature.entries {
    for target in Set.of((by_entry.get(entry) else continue).map(effect => effect.target)) {
      // A function has to be called in order to return, so that goes without saying.
      if graph.slot(entry) is :call and is_returning(graph, target) { continue }
      ways = Way.all.filter(way => effects.has(Effect { entry, target, flow: way.flow }))
      summary.get_or_insert(target, []).push(Cause { entry, ways })
    }
  }

  summary.retain((target, causes) => not causes.is_empty() or not is_returning(graph, target))
  summary
}

fn is_returning(graph: Graph, target: Target) -> Bool {
  target is :exit(exit) and graph.slot(exit) is :returning
}

fn heading(function: Function) -> Text {
  keyword = if function.is_mask { "mask fn" } else { "fn" }
  parameters = function.parameters.map(name => name.text).join(", ")
  "{keyword} {function.name.text}({parameters}), line {function.name.at.line}"
}

fn row(graph: Graph, function: Function, target: Target, causes: [Cause]) -> Text {
  result: Str = match target {
    :exit(exit) if function.is_mask and graph.slot(exit) is :value =>
      "its result, before it's cleared"
    :exit(exit) => label(graph.slot(exit))
    :output(output) => output
  }

  inputs = causes.map(cause => {
    "{label(graph.slot(cause.entry))} ({cause.ways.map(way => way.word).join(", ")})"
  })

  "  {result} <- {if inputs.is_empty() { "no input" } else { inputs.join(", ") }}"
}

// The labels that aren't names have a space in them, so that a reader can't take one for a name.
fn label(slot: Slot) -> Str {
  match slot {
    :call => "being called"
    :value => "its result"
    :returning => "whether it returns"
    :parameter(name) | :input(name, _) | :variable(name) => name
  }
}

// Leaves out `released` flows, since there's a `masked` one beside each.
fn all_effects(analysis: Analysis) -> Set<Effect> {
  claim every effect: Effect {
    result.has(effect)
      == (effects_on_outputs(analysis).has(effect)
        or any fact in analysis.summaries.facts { is_exit(analysis, fact, effect) })
  }

  facts = analysis.summaries.facts
  var effects = effects_on_outputs(analysis)
  for fact in facts {
    if fact.flow is not :released(_) and analysis.graph.nodes[fact.node].role is :exit(_, _, _) {
      effects.add(Effect { entry: fact.entry, target: :exit(fact.node), flow: fact.flow })
    }
  }

  effects
}

fn effects_on_outputs(analysis: Analysis) -> Set<Effect> {
  // No write is missed, however many calls down it is, and none is invented.
  claim has_writes(analysis, result, analysis.summaries.facts)
  claim has_callers(analysis, result, result.size)
  claim are_justified(analysis, result)

  facts = analysis.summaries.facts
  var effects = Set<Effect>()
  for at, fact in facts {
    invariant has_writes(analysis, effects, facts[..at]), are_justified(analysis, effects)

    if fact.flow is not :released(_) and analysis.graph.nodes[fact.node].role is :write(output, _) {
      effects.add(Effect { entry: fact.entry, target: :output(output), flow: fact.flow })
    }
  }

  var next = 0
  while next < effects.size {
    invariant has_callers(analysis, effects, next)

    add_callers(analysis, edit effects, next)
    next += 1
  }

  effects
}

// What a function writes, its callers write too.
fn add_callers(analysis: Analysis, edit effects: Set<Effect>, index: Size) {
  proved require index < effects.size and are_justified(analysis, effects)
  claim extends(effects, old effects) and are_justified(analysis, effects)
  claim every fact in analysis.summaries.facts {
    has_caller(analysis, effects, fact, (old effects).key_at(index))
  }

  facts = analysis.summaries.facts
  effect = copy effects.key_at(index)
  ids = analysis.summaries.arguments_for(effect.entry)
  prove every id: Size {
    ids.has(id) == (id < facts.size and is_argument_for(analysis, facts[id], effect.entry))
  }

  for at, id in ids {
    invariant extends(effects, old effects), are_justified(analysis, effects)
    invariant every done in ids[..at] { has_caller(analysis, effects, facts[done], effect) }

    passed = facts[id]
    if passed.flow is :released(_) { continue }
    spec earlier = effects
    effects.add(Effect { ..effect, entry: passed.entry, flow: passed.flow.then(effect.flow) })
    prove extends(effects, earlier)  // The proof is slow without this.
  }
}
