// Random programs, each as text for the checker and as a tree of its own for the tests that judge
// the checker. No two statements with a value share a line, so a line's number identifies one.
import random

pub type Value =
  | number(Int)
  | name(Text)
  | bracketed(Value)
  | opposite(Value)
  | sum(Value, Value)
  | both(Value, Value)
  | either(Value, Value)
  | call(Call)

// No two calls in a sample have the same id.
pub data Call { id: Int, function: Int, arguments: List<Value> }

pub type Command =
  | declare(Text, Value)
  | assign(Text, Value)
  | write(output: Text, List<Value>)
  | run(Value)  // A call whose result isn't used.
  | choose(Value, List<Line>, List<Line>)
  | repeat(Value?, List<Line>)  // `while true` has no value, and nor has `while 1`.
  | stop
  | skip
  | leave(Value?)

pub data Line { number: Int, command: Command }

pub data Routine {
  is_mask: Bool,
  parameters: List<Text>,
  line: Int = 0,
  body: List<Line> = [],
  text: Text = "",  // The source of the body.
}

pub data Allow { line: Int, inputs: List<Text>, mask: Int?, outputs: List<Text> }

// The first routine is main. The others are f1, f2 and so on.
pub data Sample { source: Text, routines: List<Routine>, allows: List<Allow> = [] }

pub const secrets: List<Text> = ["s", "t"]
pub const inputs: List<Text> = secrets + ["p"]
pub const globals: List<Text> = ["g", "h"]
pub const private_output = "vault"
pub const giving_up = `while true {}`
pub const all_outputs: List<Text> = ["log", "metrics", private_output]
const outputs: List<Text> = ["log"] + all_outputs
const parameters: List<Text> = ["a", "b", "c"]
const routine_count = 4

const header: List<Text> = [
  "private input s; public input p; private input t;",
  "public output log, metrics; private output vault;",
  "var g = 0; var h = 0;",
]

type Writer {
  rng: random.Rng,
  may_recurse: Bool,
  gives_up: Bool,  // Whether endless loops are common. They decide so much that they hide the rest.
  has_switches: Bool,
  lines: List<Text> = header,
  routines: List<Routine> = [Routine { is_mask: false, parameters: [] }],
  routine: Int = 0,
  locals: List<Text> = [],
  calls: Int = 0,
}

// With switches, both globals are declared as `false`, and a 0 that's assigned is spelled that way.
pub fn generate(seed: u64, may_recurse: Bool, has_switches: Bool = false) -> Sample {
  var writer = Writer { rng: random.new(seed), may_recurse, gives_up: seed % 3 == 0, has_switches }
  for _ in 1..routine_count {
    is_mask = writer.rng.below(3) == 0
    count = writer.rng.between(0, parameters.size)
    writer.routines.push(Routine { is_mask, parameters: parameters[..count] })
  }

  for index in 0..routine_count { writer.define(index) }
  var source = writer.lines.join("\n")
  if has_switches { source = source.replace(" = 0;", " = false;") }
  Sample { source, routines: writer.routines }
}

// The same program as `generate` draws, with a few allows at its end.
pub fn generate_with_allows(seed: u64, may_recurse: Bool, has_switches: Bool = false) -> Sample {
  var sample = generate(seed, may_recurse, has_switches), rng = random.new(~seed)
  masks = sample.routines_where(routine => sample.routines[routine].is_mask)
  for _ in 0..rng.between(1, 4) {
    var allow = Allow {
      line: sample.source.count("\n") + 2,
      inputs: some_of(edit rng, secrets),
      mask: if rng.below(5) == 0 { none } else { rng.choice(masks) },
      outputs: [private_output],
    }

    sample.source.add("\nallow {allow.inputs.join(", ")}")
    if allow.mask is some(mask) {
      sample.source.add(" through {name_of(mask)}")
      allow.outputs = if rng.below(4) == 0 { [] } else { some_of(edit rng, all_outputs) }
    }

    if not allow.outputs.is_empty() { sample.source.add(" to {allow.outputs.join(", ")}") }
    sample.source.add(";")
    sample.allows.push(allow)
  }

  sample
}

// Half of these have allows.
pub fn generate_with_switches(seed: u64) -> Sample {
  may_recurse = seed % 4 < 2
  if seed % 2 == 0 { return generate(seed, may_recurse, has_switches: true) }
  generate_with_allows(seed, may_recurse, has_switches: true)
}

fn some_of(edit rng: random.Rng, names: [Text]) -> List<Text> {
  List.filled_by(rng.between(1, 2), _ => names[rng.below(names.size)])
}

fn Sample.routines_where(self, is_wanted: fn(Int) -> Bool) -> List<Int> {
  List.filled_by(@routines.size, at => Int(at)).filter(is_wanted)
}

pub fn Allow.covers(self, input: Str, output: Str) -> Bool {
  @inputs.has(input) and (@outputs.is_empty() or @outputs.has(output))
}

pub fn Sample.restricts(self, input: Str) -> Bool { @allows.any(allow => allow.inputs.has(input)) }

// Whether the input may reach the output in any way.
pub fn Sample.is_open(self, input: Str, output: Str) -> Bool {
  if not @restricts(input) { return output == private_output }
  @allows.any(allow => allow.mask is none and allow.covers(input, output))
}

// The routines that are masks as far as this input and output go.
pub fn Sample.approved(self, input: Str, output: Str) -> List<Int> {
  @routines_where(routine => {
    if not @restricts(input) { return @routines[routine].is_mask }
    @allows.any(allow => allow.mask == routine and allow.covers(input, output))
  })
}

// The same code with no allows, in which only these routines are masks, and every output is public.
pub fn Sample.with_only(self, masks: [Int]) -> Sample {
  code = @source.cut_text("\nallow ").0
  var plain = Sample {
    source: code.replace("private output", "public output"),
    routines: @routines,
  }

  for routine in @routines_where(routine => not masks.has(routine)) {
    plain.routines[routine].is_mask = false
    plain.source = plain.source.replace("mask fn {name_of(routine)}(", "fn {name_of(routine)}(")
  }

  plain
}

// The same program, with a whole number other than zero, in any brackets, for each loop's `true`.
pub fn Sample.with_numbered_loops(self, seed: u64) -> Sample {
  var rng = random.new(seed), source = ""
  for index, part in @source.split_text("while true") {
    if index > 0 {
      brackets = rng.below(3)
      digits = "{"0".repeat(rng.below(3))}{rng.between(1, 12)}{"0".repeat(rng.below(3) * 10)}"
      source.add("while {"(".repeat(brackets)}{digits}{")".repeat(brackets)}")
    }

    source.add(part)
  }

  Sample { ..self, source }
}

pub fn name_of(routine: Int) -> Text {
  if routine == 0 { "main" } else { "f{routine}" }
}

pub fn Sample.masks(self) -> List<Text> {
  var names = List<Text>()
  for index, routine in @routines {
    if routine.is_mask { names.push(name_of(index)) }
  }

  names
}

// A routine, and all that any series of calls leads to from it, even calls that can never run.
pub fn Sample.led_to_by(self, routine: Int) -> List<Int> {
  var reached: List<Int> = [routine], next = 0
  while next < reached.size {
    for other in 0..@routines.size {
      if @routines[reached[next]].text.contains("{name_of(other)}(") { reached.push_unique(other) }
    }

    next += 1
  }

  reached
}

// Shows the program if they differ, which a plain `expect` wouldn't.
pub fn Sample.expect_same(self, found: [Text], expected: [Text]) {
  if found != expected {
    panic("got {found}, but expected {expected}, in:\n{@source}")
  }
}

fn Writer.define(edit self, index: Int) {
  @routine = index
  @locals = @routines[index].parameters
  keyword = if @routines[index].is_mask { "mask fn" } else { "fn" }
  line = @emit("{keyword} {name_of(index)}({@locals.join(", ")}) \{")
  var body = @block(if index == 0 { 7 } else { 3 }, depth: 0, is_in_loop: false)
  if @rng.below(if index == 0 or @gives_up { 4 } else { 16 }) == 0 { body.push(@service_loop()) }
  if index > 0 and @rng.below(8) > 0 {
    value = @value(1)
    body.push(Line { number: @emit("return {show(value)};"), command: :leave(value) })
  }

  _ = @emit("}")
  @routines[index].line = line
  @routines[index].body = body
  @routines[index].text = @lines[line..].join("\n")
}

// Like a service's main loop, it has no `break`.
fn Writer.service_loop(edit self) -> Line {
  number = @emit("while true \{")
  body = @inner_block(0, is_in_loop: false, most: 6)
  _ = @emit("}")
  Line { number, command: :repeat(none, body) }
}

// Whether it's a whole number other than zero, with any brackets around it.
fn counts_as_true(condition: Value) -> Bool {
  match condition {
    :number(number) => number != 0
    :bracketed(inner) => counts_as_true(inner)
    else => false
  }
}

// Has only the brackets that are needed, and those that were drawn. A run of one operator means the
// same however it's grouped, so it needs none.
fn show(value: Value) -> Text {
  match value {
    :number(number) => "{number}"
    :name(name) => name
    :bracketed(inner) => "({show(inner)})"
    :opposite(inner) => "not {operand(inner, value)}"
    :sum(left, right) => "{operand(left, value)} + {operand(right, value)}"
    :both(left, right) => "{operand(left, value)} and {operand(right, value)}"
    :either(left, right) => "{operand(left, value)} or {operand(right, value)}"
    :call(call) => show_call(name_of(call.function), call.arguments)
  }
}

fn operand(value: Value, whole: Value) -> Text {
  if tightness(value) < tightness(whole) { "({show(value)})" } else { show(value) }
}

fn tightness(value: Value) -> Int {
  match value {
    :either(_, _) => 0
    :both(_, _) => 1
    :sum(_, _) => 2
    else => 3
  }
}

fn show_call(name: Str, arguments: [Value]) -> Text {
  "{name}({arguments.map(argument => show(argument)).join(", ")})"
}

// Returns the line's number. The layout varies, so that a report has to count and trim its lines.
fn Writer.emit(edit self, text: Str) -> Int {
  number = @lines.size + 1
  match (number + text.size) % 16 {
    0 => @lines.push(" \t{text}\r")
    1 => @lines.push("{text}  // A remark.")
    2 => @lines.append([text, ""])
    3 => @lines.append([text, "// A remark.\r"])
    else => @lines.push(text)
  }

  number
}

fn Writer.variable(edit self) -> Text {
  choices = globals + @locals + @locals
  choices[@rng.below(choices.size)]
}

fn Writer.value(edit self, depth: Int) -> Value {
  match @rng.below(12) {
    0 => :opposite(@value(depth))
    1 => :bracketed(@value(depth))
    else => @bare_value(depth)
  }
}

// With switches, this is often a lone one in place of what was drawn.
fn Writer.condition(edit self, drawn: Value) -> Value {
  if not @has_switches or @rng.below(2) == 0 { return drawn }
  name = Value.name(globals[@rng.below(globals.size)])
  if @rng.below(4) == 0 { :bracketed(name) } else { name }
}

// Private inputs are rare, or they'd reach everything and leave nothing to get wrong.
fn Writer.bare_value(edit self, depth: Int) -> Value {
  match @rng.below(if depth == 0 { 12 } else { 20 }) {
    0 => :name(secrets[@rng.below(2)])
    1 => :name("p")
    2 | 3 => :number(@rng.below(3))
    4..=11 => :name(@variable())
    12 | 13 => :sum(@value(depth - 1), @value(depth - 1))
    14 => :both(@value(depth - 1), @value(depth))
    15 => :either(@value(depth - 1), @value(depth))
    else => @call(depth) else :number(0)
  }
}

fn Writer.call(edit self, depth: Int) -> Value? {
  first = if @may_recurse and @rng.below(3) == 0 { 1 } else { @routine + 1 }
  if first >= routine_count { return none }
  is_to_main = @may_recurse and @rng.below(30) == 0
  function = if is_to_main { 0 } else { @rng.between(first, routine_count - 1) }
  @calls += 1
  id = @calls
  :call(Call { id, function, arguments: @values(@routines[function].parameters.size, depth - 1) })
}

fn Writer.values(edit self, count: Int, depth: Int) -> List<Value> {
  var values = List<Value>()
  for _ in 0..count { values.push(@value(depth)) }
  values
}

fn Writer.block(edit self, size: Int, depth: Int, is_in_loop: Bool) -> List<Line> {
  var lines = List<Line>()
  for _ in 0..size {
    number = @lines.size + 1
    lines.push(Line { number, command: @command(depth, is_in_loop) })
  }

  lines
}

fn Writer.inner_block(edit self, depth: Int, is_in_loop: Bool, most: Int = 3) -> List<Line> {
  outer_locals = @locals.size
  lines = @block(@rng.between(1, most), depth + 1, is_in_loop)
  @locals.truncate(outer_locals)
  lines
}

fn Writer.command(edit self, depth: Int, is_in_loop: Bool) -> Command {
  value = @value(2)
  if @gives_up and @rng.below(12) == 0 {
    number = @emit("if {show(value)} \{ {giving_up} }")
    return :choose(value, [Line { number, command: :repeat(none, []) }], [])
  }

  match @rng.below(21) {
    0..=2 if depth < 3 => @choice("if", @condition(value), depth, is_in_loop)
    3 | 4 if depth < 2 => {
      is_forever = @rng.below(4) == 0
      _ = @emit("while {if is_forever { "true" } else { show(value) }} \{")
      body = @inner_block(depth, is_in_loop: true)
      _ = @emit("}")
      :repeat(if is_forever or counts_as_true(value) { none } else { value }, body)
    }
    0..=6 if is_in_loop => if @rng.below(3) == 0 {
      @simple("continue", :skip)
    } else {
      @simple("break", :stop)
    }
    7 if depth > 0 => @simple("return {show(value)}", :leave(value))
    8 if depth > 0 => @simple("return", :leave(none))
    5..=8 => {
      name = "v{@locals.size}"
      @locals.push(name)
      @simple("let {name} = {show(value)}", :declare(name, value))
    }
    9 | 10 if @call(2) is some(call) => @simple(show(call), :run(call))
    11..=15 => {
      output = outputs[@rng.below(outputs.size)]
      values: List<Value> = if @rng.below(8) == 0 {
        []
      } else {
        [value] + @values(@rng.below(3), 1)
      }

      @simple(show_call(output, values), :write(output, values))
    }
    else => {
      name = @variable()
      is_reset = @has_switches and globals.has(name) and @rng.below(3) > 0
      stored: Value = if is_reset { :number(0) } else { value }
      @simple("{name} = {show(stored)}", :assign(name, stored))
    }
  }
}

// In the tree, an `else if` is an `else` that holds one `if`.
fn Writer.choice(
  edit self,
  opening: Str,
  condition: Value,
  depth: Int,
  is_in_loop: Bool,
) -> Command {
  _ = @emit("{opening} {show(condition)} \{")
  taken = @inner_block(depth, is_in_loop)
  if @rng.below(4) == 0 {
    number = @lines.size + 1
    command = @choice("} else if", @condition(@value(1)), depth, is_in_loop)
    return :choose(condition, taken, [Line { number, command }])
  }

  var otherwise = List<Line>()
  if @rng.below(2) == 0 {
    _ = @emit("} else \{")
    if @rng.below(4) > 0 { otherwise = @inner_block(depth, is_in_loop) }
  }

  _ = @emit("}")
  :choose(condition, taken, otherwise)
}

fn Writer.simple(edit self, text: Str, command: Command) -> Command {
  _ = @emit("{text};")
  command
}

// Whether the two operators follow each other with no bracket or comma between them.
fn has_run(source: Str, first: Str, second: Str) -> Bool {
  source.split_in(ascii_set("(),\n")).any(part => {
    part.cut_text(" {first} ") is (_, some(rest)) and rest.contains(" {second} ")
  })
}

test "each form of the language is in plenty of the samples" {
  sources = List.filled_by(200, seed => generate(u64(seed), may_recurse: true).source)
  forms = ["metrics(", "vault(", "log()", "f1()", "(a, b, c) \{", "main();", "else if", "not "]
  for form in forms[..] + [giving_up] { expect sources.count(source => source.contains(form)) >= 5 }
  for first in ["+", "and", "or"] {
    for second in ["+", "and", "or"] {
      expect sources.count(source => has_run(source, first, second)) >= 5
    }
  }
}
