import graph as graphs
import ./parser

// The lines of main's body that depend on `s` without passing through a call, counted from 1.
fn affected_lines(body: [Str]) -> List<Int> {
  header = `private input s; public input p; public output log; fn f(x) { return 0; } fn main() {`
  source = "{header}\n{body.join("\n")}\n}"
  program = parser.parse(source)
  resolved = names.resolve(program)
  graph = lower(program, resolved)
  edges = graphs.Graph.of(graph.nodes, (out, node) => out.add_all(node.edges.map(e => Int(e.to))))
  is_reached = edges.reached([graph.signatures[resolved.main].entries[1]])
  var lines = List<Int>()
  for id, node in graph.nodes {
    if is_reached[id] and node.role is not (:junction | :entry(_, _)) {
      lines.push_unique(node.line - 1)
    }
  }

  lines.sorted()
}

expect affected_lines(["let x = s;", "log(x);", "x = 0;", "log(x);"]) == [1, 2]
expect affected_lines(["if s \{", "log(1);", "} else \{", "f(1);", "}", "log(2);"]) == [1, 2, 4]
expect affected_lines(["if p \{ log(1); }", "else if s \{}", "else \{ log(2); }"]) == [2, 3]
expect affected_lines(["if s \{ return; }", "log(1);"]) == [1, 2]
expect affected_lines(["log(s);", "return;", "log(s);"]) == [1]
expect affected_lines(["let x = s and", "f(1);", "log(1);"]) == [1, 2]
expect affected_lines(["let x = f(1) and", "s;"]) == [1, 2]

test "a function runs what its callees run, even round a cycle, but not what follows a jump" {
  source = `
    fn main() { a(); return; late(); }
    fn a() { b(); }
    fn b() { a(); return c(); }
    fn c() { return 1; }
    fn late() {}
    fn unused() { c(); }
    `
  program = parser.parse(source)
  graph = lower(program, names.resolve(program))
  expect graph.functions_run_by(0).keys() == [0, 1, 2, 3]
}

test "a break decides the whole loop, and a continue only the rest of its body" {
  expect affected_lines(["while p \{", "log(1);", "if s \{ break; }", "log(2); }", "log(3);"])
    == [2, 3, 4]
  expect affected_lines(["while p \{", "log(1);", "if s \{ continue; }", "log(2); }", "log(3);"])
    == [3, 4]
}

test "a condition decides nothing if both its ways do the same" {
  expect affected_lines(["if p \{", "if s \{ return; } else \{ return; } }", "log(1);"]) == [2]
}

test "`while true` always runs its body, and may never end" {
  expect affected_lines(["let x = s;", "while true \{ x = 0; break; }", "log(x);"]) == [1]
  expect affected_lines(["while true \{", "if s \{", "log(1); }", "log(2); }", "log(s);"]) == [2, 3]

  // Line 0 is main's own, and stands for whether it returns.
  expect affected_lines(["if s \{ while true \{} }", "log(1);"]) == [0, 1, 2]
}
