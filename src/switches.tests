import ./parser

const helpers = `
  private input s; public input p; public output log; var debug = false; var verbose = false;
  fn enable() { debug = true; }
  fn halt() { while true {} }
  fn recurse(n) { if n { recurse(n - 1); } }
  fn recurse_forever() { recurse_forever(); }
  fn wait() { while true { if verbose { return; } } }
  `

fn program_with(body: Str) -> Text { "fn main() \{ {body} }\n{helpers}" }

fn stays_off(body: Str) -> Bool {
  program = parser.parse(program_with(body))
  staying_off(program, names.resolve(program)).has("debug")
}

test "a switch may be turned on if a run can get to an assignment of anything but `false`" {
  body = each(
    `debug = true;`,
    `debug = s > 0;`,
    `debug = not debug;`,
    `debug = 0;`,
    `if p { enable(); }`,
    `let x = p and enable();`,
    `recurse(p); enable();`,
    `while p { if debug { log(s); } enable(); }`,
    `if verbose { return; } enable();`,
    `if verbose {} else { enable(); }`,
    `if not debug { enable(); }`,
    `while p { if verbose { enable(); } verbose = true; }`,
    `verbose = p; wait(); enable();`,
  )
  expect not stays_off(body)
}

test "a switch stays off if no run can get to an assignment of anything but `false`" {
  body = each(
    `log(debug);`,
    `verbose = true;`,
    `if s { debug = (false); }`,
    `return; enable();`,
    `halt(); debug = true;`,
    `debug = halt();`,
    `recurse_forever(); enable();`,
    `wait(); enable();`,
    `if verbose { enable(); }`,
    `if debug { debug = false; log(s); debug = true; }`,
    `if debug { verbose = true; } if verbose { enable(); }`,
    `while true { if debug { break; } } enable();`,
  )
  expect stays_off(body)
}
