// Runs the passes that every report is drawn from.
import ./dependencies { Graph }
import ./lowering
import ./names { Names }
import ./parser
import ./policy { Policy }
import ./summaries { Summaries }
import ./syntax { Program }

pub type Analysis {
  pub readonly program: Program,
  pub readonly names: Names,
  pub readonly policy: Policy,
  pub readonly graph: Graph,
  pub readonly summaries: Summaries,
}
  // So what's proved about this table is proved about the paths in this graph.
  claim @summaries.is_table_of(@graph)

pub fn analyze(source: Str) -> Analysis {
  program = parser.parse(source)
  resolved = names.resolve(program)
  allowed = policy.resolve(program, resolved)
  graph = lowering.lower(program, resolved)
  table = summaries.summarize(graph)
  Analysis { program, names: resolved, policy: allowed, graph, summaries: table }
}

pub fn Analysis.function_name(self, function: Size) -> Str {
  @program.functions[function].name.text
}
