const header =
  `private input s, t; public input p; public output log; private output vault; var g = 0; `

fn findings_in<R: Owned>(lines: [Str], describe: fn(Analysis, Findings) -> R) -> R {
  source = header + lines.join("\n")
  checked = analysis.analyze(source)
  describe(checked, find(checked))
}

// Each leak's input, how it flows, and the line of its write.
fn leaks_in(lines: [Str]) -> List<Text> {
  findings_in(lines, (checked, findings) => findings.leaks.map(leak => {
    how = if leak.is_copied { "data" } else { "decision" }
    "{leak.input} {how} {checked.graph.nodes[leak.write].line}"
  }))
}

expect leaks_in([`fn main() { log(p); vault(s); if s { vault(1); } }`]) == []
expect leaks_in([`fn main() { log(t, s);`, `log(s); }`]) == ["s data 1", "t data 1", "s data 2"]
expect leaks_in([`fn main() { if s { log(s); } }`]) == ["s data 1"]
expect leaks_in([`fn main() {}`, `fn unused() { log(s); }`]) == []

test "a constant that's written under a private condition is a leak" {
  expect leaks_in([`fn main() { if s { log(1); } }`]) == ["s decision 1"]
  expect leaks_in([`fn main() { while s { log(); } }`]) == ["s decision 1"]
  expect leaks_in([`fn main() { if s { a(); } }`, `fn a() { b(); }`, `fn b() { log(1); }`])
    == ["s decision 3"]
  expect leaks_in([`fn main() { let x = s or a(); }`, `fn a() { log(1); }`]) == ["s decision 2"]
}

test "an assignment that was skipped gives the condition away too" {
  expect leaks_in([`fn main() { let x = 0; if s { x = 1; } log(x); }`]) == ["s decision 1"]
  expect leaks_in([`fn main() { if s { a(); } log(g); }`, `fn a() { g = 1; }`]) == ["s decision 1"]
}

test "a global is followed through calls, in order" {
  functions = `fn fill() { g = s; } fn clear() { g = 0; } fn show() { log(g); }`
  expect leaks_in([`fn main() { fill(); show(); }`, functions]) == ["s data 2"]
  expect leaks_in([`fn main() { show(); fill(); }`, functions]) == []
  expect leaks_in([`fn main() { fill(); clear(); show(); }`, functions]) == []
  expect leaks_in([`fn main() { fill(); if p { clear(); } show(); }`, functions]) == ["s data 2"]
  expect leaks_in([`fn main() { log(g + fill()); }`, functions]) == []
  expect leaks_in([`fn main() { log(fill() + g); }`, functions]) == ["s data 1"]
  expect leaks_in([`fn main() { a(fill()); } fn a(x) { show(); }`, functions]) == ["s data 2"]
}

test "a mask clears only its own result" {
  mask = `mask fn m(x) { g = x; return x + t; }`
  expect leaks_in([`fn main() { log(m(s)); if m(s) { log(1); } }`, mask]) == []
  expect leaks_in([`fn main() { let x = s; m(x); log(x); }`, mask]) == ["s data 1"]
  expect leaks_in([`fn main() { log(m(s) + s); }`, mask]) == ["s data 1"]
  expect leaks_in([`fn main() { m(s); log(g); }`, mask]) == ["s data 1"]
  expect leaks_in([`fn main() { if s { log(m(1)); } }`, mask]) == ["s decision 1"]
  expect leaks_in([`fn main() { let x = 0; if s { x = m(1); } log(x); }`, mask]) == ["s decision 1"]
  expect leaks_in([`fn main() { m(s); }`, `mask fn m(x) { log(x); return 0; }`]) == ["s data 2"]
}

const halting = `fn halt() { while true {} } fn require(ok) { if not ok { halt(); } }`

test "a value goes nowhere if a call that never returns comes before it's used" {
  show = `fn show(a, b) { log(a); }`
  expect leaks_in([`fn main() { log(s, halt()); }`, halting]) == []
  expect leaks_in([`fn main() { show(s, halt()); }`, show, halting]) == []
  expect leaks_in([`fn main() { log(p and s + halt()); }`, halting]) == []
  expect leaks_in([`fn main() { log(p or s + halt() or t); }`, halting]) == []
  expect leaks_in([`fn main() { log(p and halt() and s); }`, halting]) == []
  expect leaks_in([`fn main() { log(s and halt()); }`, halting]) == ["s data 1"]
  expect leaks_in([`fn main() { log(show(s, 1), halt()); }`, show, halting]) == ["s data 2"]
}

test "a call that may not return decides all that follows it, even in the same statement" {
  show = `fn show(a) { log(1); }`
  expect leaks_in([`fn main() { show(require(s)); }`, show, halting]) == ["s decision 2"]
  expect leaks_in([`fn main() { log(show(1), require(s)); }`, show, halting]) == ["s decision 1"]
  expect leaks_in([`fn main() { while p { log(1); require(s); } }`, halting]) == ["s decision 1"]
}

test "a condition around a call that may not return decides all that follows the call" {
  expect leaks_in([`fn main() { if s { require(p); } log(1); }`, halting]) == ["s decision 1"]
  expect leaks_in([`fn main() { let x = s or require(p); log(1); }`, halting]) == ["s decision 1"]
}

test "a leak names every call that feeds it, and no other" {
  lines = [
    `fn info(x) { emit(x); } fn emit(x) { log(x); } mask fn m(x) { return x; }`,
    `fn main() { info(s);`,
    `info(p); info(m(s));`,
    `info(s + 1);`,
    `if s { info(0); }`,
    `later(); }`,
    `fn later() { info(s); }`,
  ]
  expect findings_in(lines, (_, findings) => findings.leaks.map(leak => leak.other_calls))
    == [[4, 5, 7]]
}

const two_masks = `mask fn m(x) { return x; } mask fn n(x) { return x; }`

test "a restricted input leaks to a private output, unless it's allowed there in any way" {
  main = `fn main() { vault(s, t); }`
  expect leaks_in([`allow s through m;`, two_masks, main]) == ["s data 3"]
  expect leaks_in([`allow s through m to vault;`, two_masks, main]) == ["s data 3"]
  expect leaks_in([`allow s to vault;`, two_masks, main]) == []
  expect leaks_in([`allow s to vault;`, two_masks, `fn main() { vault(m(s)); }`]) == []
  expect leaks_in([`allow s through m;`, two_masks, `fn main() { if s { vault(); } }`])
    == ["s decision 3"]
}

test "every path needs an approved mask, wherever on the path it comes" {
  (body, expected) = each<(Str, List<Text>)>(
    (`log(m(s), m(n(s)), n(m(s)), n(t));`, []),
    (`log(n(s));`, ["s data 3"]),
    (`log(m(s), n(s));`, ["s data 3"]),
    (`vault(m(s));`, ["s data 3"]),
    (`if n(s) { log(m(s)); }`, ["s decision 3"]),
    (`if s { log(n(s)); }`, ["s data 3"]),
    (`let x = n(s); while p { x = m(x); } log(x);`, ["s data 3"]),
  )
  expect leaks_in([`allow s through m to log;`, two_masks, "fn main() \{ {body} }"]) == expected
}

test "the leaks at one write are in the order of their inputs, restricted or not" {
  allows = each(
    `allow s to vault;`,
    `allow t, s to vault;`,
    `allow s through m to log; allow t through m;`,
    `allow s through m to log; allow t to vault;`,
  )
  expect leaks_in([allows, two_masks, `fn main() { log(t, s); }`]) == ["s data 3", "t data 3"]
}

test "a mask in a shared helper is judged for each input and each output" {
  lines = [
    `allow s through m to log; allow t through m to vault; fn hide(x) { return m(x); }`,
    `fn main() { g = hide(s + t); log(g);`,
    `vault(g); }`,
    two_masks,
  ]
  expect leaks_in(lines) == ["t data 2", "s data 3"]
}

test "a call that passes an input on through a mask counts unless that's approved" {
  lines = [
    `allow s through m to log; fn info(x) { log(x); }`,
    `fn main() { info(s);`,
    `info(m(s));`,
    `info(n(s)); }`,
    two_masks,
  ]
  expect findings_in(lines, (_, findings) => findings.leaks.map(leak => leak.other_calls)) == [[4]]
}

// Each release's input, the line of its call, and the lines of its writes.
fn releases_in(lines: [Str]) -> List<Text> {
  findings_in(lines + [`mask fn m(x) { return x; }`], (checked, findings) => {
    nodes = checked.graph.nodes
    findings.releases.map(release => {
      "{release.input} {nodes[release.call].line} {release.writes.map(write => nodes[write].line)}"
    })
  })
}

expect releases_in([`fn main() { log(m(p)); }`, `fn unused() { log(m(s)); }`]) == []
expect releases_in([`fn main() { vault(m(s + t)); }`]) == ["s 1 []", "t 1 []"]
expect releases_in([`fn main() { g = m(s);`, `log(g);`, `if g { log(1); } }`]) == ["s 1 [2, 3]"]

test "every mask on the way is a release" {
  expect releases_in([`fn main() { let x = m(s);`, `let y = m(x);`, `log(y); }`])
    == ["s 1 [3]", "s 2 [3]"]
  expect releases_in([`fn main() { log(outer(s)); }`, `mask fn outer(x) { return m(x); }`])
    == ["s 1 [1]", "s 2 [1]"]
}

test "a mask releases what it reads for itself, but not the condition that it's called under" {
  expect releases_in([`fn main() { log(adult()); }`, `mask fn adult() { return s > 17; }`])
    == ["s 1 [1]"]
  expect releases_in([`fn main() { if t { let x = s; log(m(x)); } }`]) == ["s 1 [1]"]
}

test "a mask in a shared helper releases each input only to where that call's result goes" {
  lines = [`fn hide(x) { return m(x); }`, `fn main() { vault(hide(s));`, `log(hide(t)); }`]
  expect releases_in(lines) == ["s 1 []", "t 1 [3]"]
}

const handler_lines: List<Text> = [
  "g = m(g + s);",
  "h = m(g);",
  "g = g + h;",
  "if h \{ g = m(s); }",
  "h = m(m(h) + s);",
  "log(g);",
]

// All that's kept in tracing `s` through so many handlers, which main calls in a loop.
fn kept_for(body: Str, count: Int) -> Int {
  var source = "{header} var h = 0; mask fn m(x) \{ return x; }", calls = ""
  for n in 0..count {
    source.add("fn h{n}() \{ {body} }")
    calls.add("if p \{ h{n}(); }")
  }

  source.add("fn handle() \{ {calls} } fn main() \{ g = s; while p \{ handle(); } }")
  checked = analysis.analyze(source)
  entries = checked.graph.signatures[checked.names.main].entries
  entry = entries.first_where(each => checked.graph.slot(each) == :input("s", :private))
  found = search(checked, stops_by_entry(checked), entry else panic("main reads it"))
  checked.summaries.facts.size + found.places.values().sum(ways => ways.size)
}

// The square would be 4 times, and the cube 8.
test "however they mask a value, twice the handlers keep under 5 times as much" (picks: [u8; 3]) {
  body = picks.map(pick => handler_lines[Int(pick) % handler_lines.size]).join(" ")
  expect kept_for(body, 24) < 5 * kept_for(body, 12)
}
