import ./lowering
import ./names
import ./parser

// For each parameter of the first function, the ways in which its value affects the result.
fn result_flows(functions: Str, trust: Trust = :every_mask) -> List<Text> {
  source = "{functions} fn main() \{}"
  program = parser.parse(source)
  graph = lowering.lower(program, names.resolve(program))
  parameters = graph.signatures[0].entries[1..]
  table = summarize(graph, trust, parameters)
  parameters.map(entry => {
    exits = table.facts.filter(
      fact => fact.entry == entry and graph.nodes[fact.node].role is :exit(_, _, _)
    )
    flows = exits.map(fact => match fact.flow {
      :released(_) => "released"
      :masked => "masked"
      :decided => "decided"
      :copied => "copied"
    })

    flows.sorted().join(" ")
  })
}

expect result_flows(`fn f(a, b, c) { if a { return b; } return 0; }`) == ["decided", "copied", ""]
expect result_flows(`fn f(a) { if a < 0 { return -a; } return a; }`) == ["copied decided"]

test "two calls of one function aren't mixed up" {
  source = `fn f(a, b) { let x = same(a); return same(b); } fn same(x) { return x; }`
  expect result_flows(source) == ["", "copied"]
}

test "recursion is followed until nothing new is found" {
  source = `
    fn f(a, b, c, n, unused) { if n { return g(b, c, 0, n - 1, unused); } return a; }
    fn g(a, b, c, n, unused) { return f(a, b, c, n, unused); }
    `
  expect result_flows(source) == ["copied", "copied", "copied", "decided", ""]
}

test "a mask clears its result, and not what's beside it" {
  source = `fn f(a, b) { return m(a + b) + b; } mask fn m(x) { return x; }`
  expect result_flows(source) == ["masked released", "copied masked released"]
}

test "a mask that isn't trusted is an ordinary function, and one that is ends the path" {
  source = `
    fn f(a, b, c, d) { return m(a) + n(b) + m(n(c)) + n(m(d)); }
    mask fn m(x) { return x; }
    mask fn n(x) { if x { return 1; } }
    `
  expect result_flows(source, :only([])) == ["copied", "decided", "decided", "decided"]
  expect result_flows(source, :only([1])) == ["", "decided", "", ""]
  expect result_flows(source, :only([2])) == ["copied", "", "", ""]
  expect result_flows(source, :only([1, 2])) == ["", "", "", ""]
}
