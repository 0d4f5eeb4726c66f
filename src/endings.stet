// Finds the functions that can lead to an endless loop, which is a `while true` that no `break` or
// `return` leaves. Any other loop, and recursion by itself, is taken to end.
import graph
import ./names { Names }
import ./points
import ./syntax { Expression, Program }
import ./tokens { Position }

pub type Ending = always_returns | may_return | never_returns

pub type Endings {
  pub readonly of_function: List<Ending>,
  unfinished_calls: Set<Position>,  // The calls that no run gets past.
}

// Whether a run that starts to evaluate this can get to the end of it.
pub fn Endings.can_finish(self, expression: Expression) -> Bool {
  expression.terms.all(term => match term {
    :variable(_) => true
    :call(call) => not @unfinished_calls.has(call.callee.at)
    :short_circuit(tested, _) => @can_finish(tested[0].value)  // The rest may be skipped.
  })
}

pub fn find(program: Program, names: Names) -> Endings {
  count = program.functions.size
  layout = points.lay_out(program, names)
  is_dead = layout.network.dead(layout.starts)

  var is_stuck = copy is_dead[..count]
  for each in layout.loops {
    if not is_dead[each.head] and is_dead[each.way_out] { is_stuck[each.function] = true }
  }

  made =
    layout.calls.filter(call => not is_dead[call.before]).map(call => (call.caller, call.callee))
  calls = graph.Graph.from_edges(count, made) else panic("calls join functions")
  may_stick = calls.ancestors(is_stuck)
  Endings {
    of_function: List.filled_by(count, function => {
      if is_dead[function] {
        Ending.never_returns
      } else if may_stick[function] {
        Ending.may_return
      } else {
        Ending.always_returns
      }
    }),
    unfinished_calls: Set.of(layout.calls.filter(call => is_dead[call.after]).map(call => call.at)),
  }
}
