import ./model
import ./parser
import ./samples

fn endings_in(source: Str) -> List<Ending> {
  program = parser.parse(source)
  find(program, names.resolve(program)).of_function
}

// How `f` ends, if this is its body.
fn ending_of(body: Str) -> Ending {
  endings_in("fn f(a) \{ {body} } fn halt() \{ while true \{} } fn main() \{}")[0]
}

test "a function never returns if every way through it meets an endless loop" {
  body = each(
    `while true { if a { continue; } while a { break; } }`,
    `if a { halt(); } else { while true {} }`,
    `while true { halt(); break; }`,
    `while true { return halt(); }`,
    `while 1 {}`,
    `while halt() or a {}`,
    `f(1 + halt());`,
    `f(a); halt();`,
  )
  expect ending_of(body) == :never_returns
}

test "a function may return if only some ways through it meet an endless loop" {
  body = each(
    `if a { return; } halt();`,
    `while a { halt(); }`,
    `while true { if a { break; } halt(); }`,
    `return a and halt();`,
    `if a { halt(); } f(a);`,
  )
  expect ending_of(body) == :may_return
}

test "other loops, recursion and dead code don't keep a function from returning" {
  body = each(
    `while not false {}`,
    `while true { while true { if a { return; } } }`,
    `f(a);`,
    `return; halt();`,
    `while a { continue; while true {} }`,
  )
  expect ending_of(body) == :always_returns
}

test "each function ends as it does in the plain model" (seed: u64) {
  sample = samples.generate(seed, may_recurse: true)
  found = endings_in(sample.source).map(ending => model.Fate {
    may_return: ending != :never_returns,
    may_stick: ending != :always_returns,
  })

  expect found == model.build(sample).fates
}
