// The terms in which the claims about effects are stated.
part of summary_report

spec fn role_of(analysis: Analysis, fact: Fact) -> dependencies.Role {
  if analysis.graph.nodes.get(fact.node) is some(node) { node.role } else { :junction }
}

spec fn agrees(fact: Fact, effect: Effect) -> Bool {
  fact.entry == effect.entry and fact.flow == effect.flow and fact.flow is not :released(_)
}

spec fn is_exit(analysis: Analysis, fact: Fact, effect: Effect) -> Bool {
  agrees(fact, effect)
    and role_of(analysis, fact) is :exit(_, _, _)
    and effect.target == :exit(fact.node)
}

spec fn is_write(analysis: Analysis, fact: Fact, effect: Effect) -> Bool {
  agrees(fact, effect)
    and role_of(analysis, fact) is :write(output, _)
    and effect.target == :output(output)
}

spec fn has_writes(analysis: Analysis, effects: Set<Effect>, facts: [Fact]) -> Bool {
  every fact in facts {
    every effect: Effect {
      if is_write(analysis, fact, effect) { effects.has(effect) }
    }
  }
}

spec fn is_argument_for(analysis: Analysis, fact: Fact, entry: NodeId) -> Bool {
  role_of(analysis, fact) is :argument(target, _) and target == entry
}

// What a callee's effect is to the caller, if this fact is about an argument that causes it.
spec fn for_caller(analysis: Analysis, fact: Fact, inner: Effect) -> Effect? {
  if fact.flow is :released(_) or not is_argument_for(analysis, fact, inner.entry) { return none }
  Effect { entry: fact.entry, target: inner.target, flow: fact.flow.then(inner.flow) }
}

spec fn has_caller(analysis: Analysis, effects: Set<Effect>, fact: Fact, inner: Effect) -> Bool {
  if for_caller(analysis, fact, inner) is some(outer) { effects.has(outer) }
}

// The first `count` effects have been passed up to every caller.
spec fn has_callers(analysis: Analysis, effects: Set<Effect>, count: Int) -> Bool {
  count <= effects.size and every at in 0..count {
    every fact in analysis.summaries.facts {
      has_caller(analysis, effects, fact, effects.key_at(at))
    }
  }
}

// Each effect is a function's own write, or an earlier effect that's passed up through one call.
spec fn are_justified(analysis: Analysis, effects: Set<Effect>) -> Bool {
  every at in 0..effects.size {
    any fact in analysis.summaries.facts {
      is_write(analysis, fact, effects.key_at(at)) or any earlier in 0..at {
        for_caller(analysis, fact, effects.key_at(earlier)) == effects.key_at(at)
      }
    }
  }
}

spec fn extends(effects: Set<Effect>, earlier: Set<Effect>) -> Bool {
  earlier.size <= effects.size
    and every at in 0..earlier.size { effects.key_at(at) == earlier.key_at(at) }
    and every effect: Effect {
      if earlier.has(effect) { effects.has(effect) }
    }
}
