// Runs the passes that every report is drawn from.
import ./dependencies { Graph }
import ./flows { NodeId, Trust }
import ./lowering
import ./names { Names }
import ./parser
import ./policy { Policy }
import ./reach
import ./summaries { Summaries }
import ./switches
import ./syntax { Name, Program }

// All but the table is shared with the analyses that `trusting` makes from this one.
pub type Analysis {
  pub readonly program: Frozen<Program>,          // Without its switched-off branches.
  pub readonly switched_off: Frozen<List<Name>>,  // The conditions of those branches.
  pub readonly names: Frozen<Names>,
  pub readonly policy: Frozen<Policy>,
  pub readonly graph: Frozen<Graph>,
  pub readonly summaries: Summaries,
}
  // So what's proved about this table is proved about the paths in this graph.
  claim @summaries.is_table_of(@graph.value)

// What the table has to cover. The findings and their chains are the same for both.
pub type Scope = private_inputs | every_entry

pub fn analyze(source: Str, scope: Scope = :private_inputs) -> Analysis {
  claim if succeeds { result.is_traceable() }
  claim if succeeds and scope == :every_entry { result.is_whole() }

  var program = parser.parse(source)
  var resolved = names.resolve(program)
  switched_off = switches.take_out_branches(edit program, resolved)

  // Those branches have had their names checked, but what they touch mustn't count.
  if not switched_off.is_empty() { resolved = names.resolve(program) }
  allowed = policy.resolve(program, resolved)
  graph = lowering.lower(program, resolved)

  // The table would add the callees' entries as it got to them, but the path that it keeps for a
  // fact depends on the order. So they're all given from the start, in the graph's own order.
  starts = match scope {
    :private_inputs => reach.entries_from(graph, private_entries(graph, resolved.main))
    :every_entry => graph.entries()
  }

  table = summaries.summarize(graph, :every_mask, starts)
  Analysis {
    program: Frozen.of(program),
    switched_off: Frozen.of(switched_off),
    names: Frozen.of(resolved),
    policy: Frozen.of(allowed),
    graph: Frozen.of(graph),
    summaries: table,
  }
}

fn private_entries(graph: Graph, function: Size) -> List<NodeId> {
  graph.signatures[function].entries.filter(entry => graph.slot(entry) is :input(_, :private))
}

// Its table trusts every mask, and covers each of main's private inputs.
pub spec fn Analysis.is_traceable(self) -> Bool {
  @summaries.trust == :every_mask
    and if @graph.signatures.get(@names.main) is some(main) {
      every entry in main.entries {
        if @graph.nodes.get(entry)?.role is some(:entry(_, :input(_, :private))) {
          @summaries.covers(@graph.value, entry)
        }
      }
    }
}

// Its table trusts every mask, and covers every entry of every function.
pub spec fn Analysis.is_whole(self) -> Bool {
  @summaries.trust == :every_mask and every node: NodeId { @summaries.covers(@graph.value, node) }
}

// The two differ in nothing that matters but their tables.
pub spec fn Analysis.is_view_of(self, other: Analysis) -> Bool {
  identical(@graph.value, other.graph.value) and identical(@policy.value, other.policy.value)
}

// The same program from these entries on, with other masks to clear its values.
pub fn Analysis.trusting(self, trust: Trust, starts: [NodeId]) -> Analysis {
  claim result.is_view_of(self) and result.summaries.trust == trust
  claim every entry in starts { result.summaries.covers(@graph.value, entry) }

  Analysis {
    program: @program,
    switched_off: @switched_off,
    names: @names,
    policy: @policy,
    graph: @graph,
    summaries: summaries.summarize(@graph.value, trust, starts),
  }
}

pub fn Analysis.function_name(self, function: Size) -> Str {
  @program.functions[function].name.text
}
