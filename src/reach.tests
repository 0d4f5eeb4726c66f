import ./analysis
import ./samples

// The functions that main's first input may get into.
fn functions_reached(functions: Str) -> List<Text> {
  source = "private input s; var g = 0; {functions}"
  checked = analysis.analyze(source)
  graph = checked.graph
  entries = entries_from(graph, [graph.signatures[checked.names.main].entries[1]])
  Set.of(entries.filter_map(entry => {
    :entry(function, _) = graph.nodes[entry].role else return none
    "{checked.function_name(function)}"
  })).keys()
}

test "a value comes out of the calls that are given it, and not of others" {
  source = `
    fn main() { a(same(s)); b(same(1)); c(same(same(s))); }
    fn same(x) { return x; } fn a(x) {} fn b(x) {} fn c(x) {}
    `
  expect functions_reached(source) == ["main", "same", "a", "c"]
}

test "a value comes out of a call only by the exits that it gets to" {
  source = `
    fn main() { a(keep(s)); b(g); }
    fn keep(x) { g = x; return 1; } fn a(x) {} fn b(x) {}
    `
  expect functions_reached(source) == ["main", "keep", "b"]
}

// The summaries would add one that was missed, but late, and a chain could then be another.
test "no entry that a private input gets to is missed" (seed: u64) {
  checked = analysis.analyze(samples.generate(seed, may_recurse: true).source)
  table = checked.summaries
  start_count = table.reasons.count(reason => reason == :start)
  expect table.reasons[..start_count].all(reason => reason == :start)
}
