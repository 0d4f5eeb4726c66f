import ./mistakes { mistake_in }

fn outline(expression: Expression) -> Text {
  expression.terms
    .map(term => match term {
      :variable(name) => "{name.text}"
      :call(call) => "{call.callee.text}({call.arguments.map(each => outline(each)).join(", ")})"
      :short_circuit(tested, last) =>
        "[{tested.map(each => outline(each.value)).join(" | ")} | {outline(last)}]"
    })
    .join(" ")
}

fn terms_of(expression: Str) -> Text {
  source = "fn f() \{ x = {expression}; }"
  program = parse(source)
  [:assign(_, value, _)] = program.functions[0].body else panic("it's one assignment")
  outline(value)
}

expect terms_of(`-a * (b + 2) <= f(c, "d", true)`) == "a b f(c, , )"
expect terms_of("a or not b and c + d or e") == "[a | [b | c d] | e]"
expect terms_of("(a or b) and c") == "[[a | b] | c]"

test "every kind of declaration is parsed" {
  program = parse("private input a.b, c; public output log; var n = -1; mask fn m(x, y) \{}")
  expect program.globals.map(global => global.kind)
    == [:input(:private), :input(:private), :output(:public), :variable]
  expect program.functions[0].is_mask and program.functions[0].parameters.size == 2
}

test "`allow`, `through` and `to` are names too" {
  source = `
    allow allow, to to to, through;
    allow through through through to to;
    allow to through to;
    fn allow(through) { let to = allow(through); allow(to); }
    `
  shapes = parse(source).allows.map(allow => {
    (allow.inputs.size, allow.mask?.text else "", allow.outputs.size)
  })

  expect shapes == [(2, "", 2), (1, "through", 1), (1, "to", 0)]
}

test "every kind of statement is parsed" {
  source = `
    fn f() {
      let x = 1;
      if x { g(); } else if y { return; } else { return x; }
      while true { break; }
      while true and x { continue; }
    }
    `
  program = parse(source)
  expect program.functions[0].body is [
    :declare(_, _),
    :choose([Branch { line: 3, body: [:call(_)], .. }, _], [:return_from(3, some(_))]),
    :repeat_forever([:break_loop]),
    :repeat_while(Branch { line: 5, body: [:continue_loop], .. }),
  ]
}

fn is_forever(condition: Str) -> Bool {
  source = "fn f() \{ while {condition} \{} }"
  program = parse(source)
  program.functions[0].body is [:repeat_forever(_)]
}

test "`true` or a number other than zero, in any number of brackets, makes a loop run forever" {
  count = each(0, 1, 2, 5000)
  constant = each("true", "1", "10", "007", "18446744073709551616")
  expect is_forever("{"(".repeat(count)}{constant}{")".repeat(count)}")
}

test "zero, or a constant with an operator, doesn't make a loop run forever" {
  expect not is_forever(each("(true) and x", "(true or x)", "((true) + 1)", "not (true)"))
  expect not is_forever(each("0", "(00)", "-1", "not false", "1 + 1", "(1) or x", `"1"`, "x1"))
}

test "only a global that's declared as `false` itself is a switch" {
  program = parse(`var a = false; var b = 0; var c = true; var d = -false; var e = "false";`)
  expect program.globals.map(global => global.is_switch) == [true, false, false, false, false]
}

fn lone_name_in(condition: Str) -> Text? {
  source = "fn f() \{ if {condition} \{} }"
  program = parse(source)
  [:choose([branch], _)] = program.functions[0].body else panic("it's one `if`")
  branch.lone_name?.text
}

test "a condition is a lone name only if it has nothing else but brackets" {
  expect lone_name_in(each("a", "(a)", "(((a)))")) == "a"
}

test "a condition with an operator, a constant or a call isn't a lone name" {
  condition = each("not a", "-a", "(not a)", "a == false", "(a) + 1", "(a) or (a)", "a()", "false")
  expect lone_name_in(condition) is none
}

fn assigns_false(value: Str) -> Bool {
  source = "fn f() \{ x = {value}; }"
  program = parse(source)
  program.functions[0].body is [:assign(_, _, is_false)] and is_false
}

test "an assignment notes whether its value is `false` itself, in any brackets" {
  expect assigns_false("false") and assigns_false("((false))")
  expect not assigns_false(each("not false", "false or a", "(false) + 1", `"false"`, "0", "true"))
}

test "the brackets around a lone name or a lone `false` count as nesting" {
  (open, close) = ("(".repeat(999), ")".repeat(999))
  expect lone_name_in("{open}a{close}") == "a" and assigns_false("{open}false{close}")
  expect mistake_in("fn f() \{ if ({open}a{close}) \{} }")
    == "1:1013: this is nested over 1000 deep"
  expect mistake_in("fn f() \{ x = ({open}false{close}); }")
    == "1:1014: this is nested over 1000 deep"
}

expect mistake_in("input a;")
  == "1:1: expected `allow`, `private`, `public`, `var`, `mask` or `fn`, but found `input`"

expect mistake_in("allow a, b;") == "1:11: expected `through` or `to` after `b`, but found `;`"
expect mistake_in("allow a through m to;") == "1:21: expected a name, but found `;`"
expect mistake_in("allow a through m, n;") == "1:18: expected `;`, but found `,`"
expect mistake_in("allow a to b through m;") == "1:14: expected `;`, but found `through`"
expect mistake_in("private a;") == "1:9: expected `input` or `output`, but found `a`"
expect mistake_in("var a = b;") == "1:9: expected a constant, but found `b`"
expect mistake_in(`fn f() { a = 1 }`) == "1:16: expected `;`, but found `}`"
expect mistake_in(`fn f() { a = 1 +; }`) == "1:17: expected a value, but found `;`"
expect mistake_in(`fn f() { a "b"; }`) == "1:12: expected `=` or `(`, but found a string"
expect mistake_in(`fn f() { if a { break; } }`) == "1:17: `break` isn't inside a loop"
expect mistake_in(`fn f() { while ((true) {} }`) == "1:24: expected `)`, but found `\{`"
expect mistake_in(`fn f() { while (true)) {} }`) == "1:22: expected `\{`, but found `)`"
expect mistake_in(`fn f() { while ((1`) == "1:19: expected `)`, but found the end of the file"
expect mistake_in(`fn f() {`) == "1:9: expected a statement, but found the end of the file"

test "deep nesting is refused, but a long chain isn't nesting" {
  expect mistake_in("fn f() \{ a = {"(".repeat(5000)}").ends_with("nested over 1000 deep")
  expect mistake_in("fn f() \{ {"if a \{".repeat(5000)}").ends_with("nested over 1000 deep")
  expect parse("fn f() \{ a = {"b + b or ".repeat(2000)} b; }") succeeds
  expect parse("fn f() \{ {"if a \{} else ".repeat(2000)} \{} }") succeeds
}
