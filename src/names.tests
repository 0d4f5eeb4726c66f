import ./mistakes { mistake_in }
import ./parser

const header = "private input s; public output log; var g = 0; fn f(x) \{}\n"

fn mistake_in_main(body: Str) -> Text { mistake_in("{header}fn main() \{\n{body} }") }

expect mistake_in("") == "1:1: there's no `fn main()`"
expect mistake_in(`fn main(x) {}`) == "1:4: `main` can't have parameters"
expect mistake_in(`fn a() {} var a = 0;`) == "1:15: `a` is already declared"
expect mistake_in("private input a; public input a;") == "1:31: `a` is already declared"
expect mistake_in(`fn f(x, x) {}`) == "1:9: `x` is already declared"
expect mistake_in_main("let s = 1;") == "3:5: `s` is already declared"
expect mistake_in_main("let x = x;") == "3:9: `x` isn't declared"
expect mistake_in_main(`if s { let x = 1; } log(x);`) == "3:25: `x` isn't declared"
expect mistake_in_main(`if s { let x = 1; } let x = 2;`) == "none"
expect mistake_in_main("send(s);") == "3:1: `send` isn't declared"
expect mistake_in_main("s = 1;") == "3:1: `s` is an input, which can't be assigned"
expect mistake_in_main("log = 1;") == "3:1: `log` is an output, which can only be called"
expect mistake_in_main("g = f;") == "3:5: `f` is a function, which can only be called"
expect mistake_in_main("g = log(1);") == "3:5: `log` is an output, so calling it gives no value"
expect mistake_in_main("g();") == "3:1: `g` isn't a function or an output"
expect mistake_in_main("f(1, 2);") == "3:1: `f` takes 1 argument, but is given 2"

test "a function touches what its callees touch, even round a cycle" {
  source = `
    private input s; var g = 0; var h = 0;
    fn main() { a(); }
    fn a() { b(); g = 1; }
    fn b() { a(); return c(); }
    fn c() { return s; }
    fn unused() { h = c(); }
    `
  names = resolve(parser.parse(source))
  expect names.usages.map(usage => "{usage.touched.list()} {usage.assigned.list()}")
    == ["[0, 1] [1]", "[0, 1] [1]", "[0, 1] [1]", "[0] []", "[0, 2] [2]"]
  expect names.usages.map(usage => usage.returns_value) == [false, false, true, true, false]
}
