// Prints which of each function's inputs affect which of its results.
import ./analysis { Analysis }
import ./dependencies { Slot }
import ./flows { Flow, NodeId }

// Something that a function's entry affects: what it returns, a global variable or an output.
data Effect { entry: NodeId, target: Text, flow: Flow }

const flow_words: List<(Flow, Text)> = [
  (:copied, "data"),
  (:decided, "decision"),
  (:masked, "masked"),
]

pub fn write<E>(analysis: Analysis, print: fn(Str) fails E) {
  effects = all_effects(analysis)
  targets_of = effects.keys().group_by(effect => effect.entry)
  print("SUMMARIES")
  for index, function in analysis.program.functions {
    signature = analysis.graph.signatures[index]
    keyword = if function.is_mask { "mask fn" } else { "fn" }
    parameters = function.parameters.map(name => name.text).join(", ")
    print("")
    print("{keyword} {function.name.text}({parameters}), line {function.name.at.line}")

    var causes = Map<Text, List<Text>>()
    for exit in signature.exits { causes[label(analysis.graph.slot(exit))] = [] }
    for entry in signature.entries {
      for target in Set.of((targets_of.get(entry) else continue).map(effect => effect.target)) {
        ways = flow_words.filter(((flow, _)) => effects.has(Effect { entry, target, flow }))
        words = ways.map(((_, word)) => word).join(", ")
        causes.get_or_insert(target, []).push("{label(analysis.graph.slot(entry))} ({words})")
      }
    }

    if causes.is_empty() { print("  has no result and no effect") }
    for target, inputs in causes {
      note = if function.is_mask and target == label(:value) { ", before it's cleared" } else { "" }
      print("  {target}{note} <- {if inputs.is_empty() { "no input" } else { inputs.join(", ") }}")
    }
  }
}

// The two labels that aren't names have a space in them, so that no name can be the same.
fn label(slot: Slot) -> Str {
  match slot {
    :call => "being called"
    :value => "its result"
    :parameter(name) | :input(name, _) | :variable(name) => name
  }
}

// Leaves out `released` flows, since there's a `masked` one beside each.
fn all_effects(analysis: Analysis) -> Set<Effect> {
  facts = analysis.summaries.facts
  var effects = Set<Effect>()
  for fact in facts {
    if fact.flow is not :released(_) and analysis.graph.nodes[fact.node].role is :write(output, _) {
      effects.add(Effect { entry: fact.entry, target: output, flow: fact.flow })
    }
  }

  // What a function writes, its callers write too.
  var next = 0
  while next < effects.size {
    effect = copy effects.key_at(next)
    next += 1
    for id in analysis.summaries.arguments_for(effect.entry) {
      passed = facts[id]
      if passed.flow is :released(_) { continue }
      effects.add(Effect { ..effect, entry: passed.entry, flow: passed.flow.then(effect.flow) })
    }
  }

  for fact in facts {
    if fact.flow is not :released(_) and analysis.graph.nodes[fact.node].role is :exit(_, slot, _) {
      effects.add(Effect { entry: fact.entry, target: label(slot), flow: fact.flow })
    }
  }

  effects
}
