// Prints which of each function's inputs affect which of its results.
part summary_report_spec

import ./analysis { Analysis }
import ./dependencies { Slot }
import ./flows { Flow, NodeId }
import ./listings { Fact }

// Something that a function's entry affects: whether and what it returns, a global or an output.
data Effect { entry: NodeId, target: Text, flow: Flow }

const flow_words: List<(Flow, Text)> = [
  (:copied, "data"),
  (:decided, "decision"),
  (:masked, "masked"),
]

pub fn write<E>(analysis: Analysis, print: fn(Str) fails E) {
  proved require analysis.is_whole()

  effects = all_effects(analysis)
  targets_of = effects.keys().group_by(effect => effect.entry)
  print("SUMMARIES")
  for index, function in analysis.program.functions {
    signature = analysis.graph.signatures[index]
    keyword = if function.is_mask { "mask fn" } else { "fn" }
    parameters = function.parameters.map(name => name.text).join(", ")
    print("")
    print("{keyword} {function.name.text}({parameters}), line {function.name.at.line}")

    var causes = Map<Text, List<Text>>()
    for exit in signature.exits { causes[label(analysis.graph.slot(exit))] = [] }
    for entry in signature.entries {
      for target in Set.of((targets_of.get(entry) else continue).map(effect => effect.target)) {
        // A function has to be called in order to return, so that goes without saying.
        if target == label(:returning) and analysis.graph.slot(entry) is :call { continue }
        ways = flow_words.filter(((flow, _)) => effects.has(Effect { entry, target, flow }))
        words = ways.map(((_, word)) => word).join(", ")
        causes.get_or_insert(target, []).push("{label(analysis.graph.slot(entry))} ({words})")
      }
    }

    causes.retain((target, inputs) => target != label(:returning) or not inputs.is_empty())
    if signature.never_returns {
      print("  never returns")
    } else if causes.is_empty() {
      print("  has no result and no effect")
    }

    for target, inputs in causes {
      note = if function.is_mask and target == label(:value) { ", before it's cleared" } else { "" }
      print("  {target}{note} <- {if inputs.is_empty() { "no input" } else { inputs.join(", ") }}")
    }
  }
}

// The labels that aren't names have a space in them, so that no name can be the same.
fn label(slot: Slot) -> Str {
  match slot {
    :call => "being called"
    :value => "its result"
    :returning => "whether it returns"
    :parameter(name) | :input(name, _) | :variable(name) => name
  }
}

// Leaves out `released` flows, since there's a `masked` one beside each.
fn all_effects(analysis: Analysis) -> Set<Effect> {
  claim every effect: Effect {
    result.has(effect)
      == (effects_on_outputs(analysis).has(effect)
        or any fact in analysis.summaries.facts { is_exit(analysis, fact, effect) })
  }

  facts = analysis.summaries.facts
  var effects = effects_on_outputs(analysis)
  for fact in facts {
    if fact.flow is not :released(_) and analysis.graph.nodes[fact.node].role is :exit(_, slot, _) {
      effects.add(Effect { entry: fact.entry, target: label(slot), flow: fact.flow })
    }
  }

  effects
}

fn effects_on_outputs(analysis: Analysis) -> Set<Effect> {
  // No write is missed, however many calls down it is, and none is invented.
  claim has_writes(analysis, result, analysis.summaries.facts)
  claim has_callers(analysis, result, result.size)
  claim are_justified(analysis, result)

  facts = analysis.summaries.facts
  var effects = Set<Effect>()
  for at, fact in facts {
    invariant has_writes(analysis, effects, facts[..at]), are_justified(analysis, effects)

    if fact.flow is not :released(_) and analysis.graph.nodes[fact.node].role is :write(output, _) {
      effects.add(Effect { entry: fact.entry, target: output, flow: fact.flow })
    }
  }

  var next = 0
  while next < effects.size {
    invariant has_callers(analysis, effects, next)

    add_callers(analysis, edit effects, next)
    next += 1
  }

  effects
}

// What a function writes, its callers write too.
fn add_callers(analysis: Analysis, edit effects: Set<Effect>, index: Size) {
  proved require index < effects.size and are_justified(analysis, effects)
  claim extends(effects, old effects) and are_justified(analysis, effects)
  claim every fact in analysis.summaries.facts {
    has_caller(analysis, effects, fact, (old effects).key_at(index))
  }

  facts = analysis.summaries.facts
  effect = copy effects.key_at(index)
  ids = analysis.summaries.arguments_for(effect.entry)
  prove every id: Size {
    ids.has(id) == (id < facts.size and is_argument_for(analysis, facts[id], effect.entry))
  }

  for at, id in ids {
    invariant extends(effects, old effects), are_justified(analysis, effects)
    invariant every done in ids[..at] { has_caller(analysis, effects, facts[done], effect) }

    passed = facts[id]
    if passed.flow is :released(_) { continue }
    spec earlier = effects
    effects.add(Effect { ..effect, entry: passed.entry, flow: passed.flow.then(effect.flow) })
    prove extends(effects, earlier)  // The proof is slow without this.
  }
}
