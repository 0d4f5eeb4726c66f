import ./mistakes { mistake_in }
import ./parser

const declarations = `
  private input s, t; public input p; public output log; private output db; var g = 0;
  mask fn m(x) { return x; } mask fn n(x) { return x; } fn main() {}
  `

// The allows come before the names that they use.
fn program_with(allows: Str) -> Text { "{allows}\n{declarations}" }

fn policy_of(allows: Str) -> Policy {
  source = program_with(allows)
  program = parser.parse(source)
  resolve(program, names.resolve(program))
}

fn mistake_with(allows: Str) -> Text { mistake_in(program_with(allows)) }

expect mistake_with("allow s, s to db, db; allow s to db; allow t through m to log, db;") == "none"
expect mistake_with("allow s, x to db;") == "1:10: `x` isn't declared"
expect mistake_with("allow s through x;") == "1:17: `x` isn't declared"
expect mistake_with("allow s to db, x;") == "1:16: `x` isn't declared"

expect mistake_with("allow s to db, log;")
  == "1:16: `log` is a public output, so it can only be allowed through a mask"

test "each name has to be of the kind that its place needs" {
  name = each("s", "p", "log", "db", "g", "m", "main")
  expect mistake_with("allow {name} through m;")
    == if name == "s" { "none" } else { "1:7: `{name}` isn't a private input" }
  expect mistake_with("allow s through {name};")
    == if name == "m" { "none" } else { "1:17: `{name}` isn't a mask" }
  expect mistake_with("allow s through m to {name};")
    == if name is "log" | "db" { "none" } else { "1:22: `{name}` isn't an output" }
}

test "an allow permits each of its inputs to each of its outputs" {
  rules = policy_of("allow s, t to db;\nallow\ns through n to log, db; allow t through m;").rules
  expect rules.map(rule => rule.line) == [1, 2, 3]
  expect rules.map(rule => rule.grants) == [
    [
      Grant { input: "s", mask: none, output: "db" },
      Grant { input: "t", mask: none, output: "db" },
    ],
    [Grant { input: "s", mask: 1, output: "log" }, Grant { input: "s", mask: 1, output: "db" }],
    [Grant { input: "t", mask: 0, output: none }],
  ]
}

test "allows add up, and say nothing about an input that none of them names" {
  policy = policy_of("allow s through m to log; allow s to db; allow s through n;")
  expect policy.trust("s", "log") == :only([0, 1]) and policy.trust("s", "db") == :only([1])
  expect policy.protects("s", "log", :public) and not policy.protects("s", "db", :private)
  expect policy.trust("t", "log") == :every_mask
  expect policy.protects("t", "log", :public) and not policy.protects("t", "db", :private)
  expect policy_of("allow t through m to log;").protects("t", "db", :private)
}
