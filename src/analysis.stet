// Runs the passes that every report is drawn from.
import ./dependencies { Graph }
import ./lowering
import ./names { Names }
import ./parser
import ./summaries { Summaries }
import ./syntax { Program }

pub data Analysis { program: Program, names: Names, graph: Graph, summaries: Summaries }

pub fn analyze(source: Str) -> Analysis {
  program = parser.parse(source)
  resolved = names.resolve(program)
  graph = lowering.lower(program, resolved)
  table = summaries.summarize(graph)
  Analysis { program, names: resolved, graph, summaries: table }
}

pub fn Analysis.function_name(self, function: Size) -> Str {
  @program.functions[function].name.text
}
