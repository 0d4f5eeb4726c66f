// Random programs, each as text for the checker and as a tree of its own for the tests that judge
// the checker. There's one statement on each line, so a line's number identifies it.
import random

pub type Value =
  | number(Int)
  | name(Text)
  | sum(Value, Value)
  | both(Value, Value)
  | either(Value, Value)
  | call(function: Int, Value, Value)

pub type Command =
  | declare(Text, Value)
  | assign(Text, Value)
  | log(Value)
  | run(Value)  // A call whose result isn't used.
  | choose(Value, List<Line>, List<Line>)
  | repeat(Value?, List<Line>)  // `while true` has no value.
  | stop
  | skip
  | leave(Value?)

pub data Line { number: Int, command: Command }
pub data Routine { is_mask: Bool, body: List<Line> }

// The first routine is main. The others are f1, f2 and so on, and have the parameters a and b.
pub data Sample { source: Text, routines: List<Routine> }

pub const secrets: List<Text> = ["s", "t"]
pub const globals: List<Text> = ["g", "h"]
const routine_count = 4

type Writer {
  rng: random.Rng,
  may_recurse: Bool,
  lines: List<Text>,
  routine: Int = 0,
  locals: List<Text> = [],
}

pub fn generate(seed: u64, may_recurse: Bool) -> Sample {
  header = "private input s, t; public input p; public output log; var g = 0; var h = 0;"
  var writer = Writer { rng: random.new(seed), may_recurse, lines: [header] }
  var routines = List<Routine>()
  for routine in 0..routine_count {
    is_mask = routine > 0 and writer.rng.below(3) == 0
    keyword = if is_mask { "mask fn" } else { "fn" }
    writer.routine = routine
    writer.locals = if routine == 0 { [] } else { ["a", "b"] }
    writer.lines.push(if routine == 0 { "fn main() \{" } else { "{keyword} f{routine}(a, b) \{" })
    var body = writer.block(if routine == 0 { 7 } else { 3 }, depth: 0, is_in_loop: false)
    if routine > 0 {
      value = writer.value(1)
      body.push(Line { number: writer.emit("return {show(value)};"), command: :leave(value) })
    }

    writer.lines.push("}")
    routines.push(Routine { is_mask, body })
  }

  Sample { source: writer.lines.join("\n"), routines }
}

fn show(value: Value) -> Text {
  match value {
    :number(number) => "{number}"
    :name(name) => name
    :sum(left, right) => "({show(left)} + {show(right)})"
    :both(left, right) => "({show(left)} and {show(right)})"
    :either(left, right) => "({show(left)} or {show(right)})"
    :call(function, a, b) => "f{function}({show(a)}, {show(b)})"
  }
}

fn Writer.emit(edit self, text: Str) -> Int {
  @lines.push(text)
  @lines.size
}

fn Writer.variable(edit self) -> Text {
  choices = globals + @locals + @locals
  choices[@rng.below(choices.size)]
}

// Private inputs are rare, or they'd reach everything and leave nothing to get wrong.
fn Writer.value(edit self, depth: Int) -> Value {
  match @rng.below(if depth == 0 { 12 } else { 20 }) {
    0 => :name(secrets[@rng.below(2)])
    1 => :name("p")
    2 | 3 => :number(@rng.below(3))
    4..=11 => :name(@variable())
    12 | 13 => :sum(@value(depth - 1), @value(depth - 1))
    14 => :both(@value(depth - 1), @value(depth))
    15 => :either(@value(depth - 1), @value(depth))
    else => @call(depth) else :number(0)
  }
}

fn Writer.call(edit self, depth: Int) -> Value? {
  first = if @may_recurse and @rng.below(3) == 0 { 1 } else { @routine + 1 }
  if first >= routine_count { return none }
  :call(@rng.between(first, routine_count - 1), @value(depth - 1), @value(depth - 1))
}

fn Writer.block(edit self, size: Int, depth: Int, is_in_loop: Bool) -> List<Line> {
  var lines = List<Line>()
  for _ in 0..size {
    number = @lines.size + 1
    lines.push(Line { number, command: @command(depth, is_in_loop) })
  }

  lines
}

fn Writer.inner_block(edit self, depth: Int, is_in_loop: Bool) -> List<Line> {
  outer_locals = @locals.size
  lines = @block(@rng.between(1, 3), depth + 1, is_in_loop)
  @locals.truncate(outer_locals)
  lines
}

fn Writer.command(edit self, depth: Int, is_in_loop: Bool) -> Command {
  value = @value(2)
  match @rng.below(20) {
    0..=2 if depth < 3 => {
      _ = @emit("if {show(value)} \{")
      taken = @inner_block(depth, is_in_loop)
      _ = @emit("} else \{")
      otherwise = if @rng.below(2) == 0 { @inner_block(depth, is_in_loop) } else { [] }
      _ = @emit("}")
      :choose(value, taken, otherwise)
    }
    3 | 4 if depth < 2 => {
      is_forever = @rng.below(4) == 0
      _ = @emit("while {if is_forever { "true" } else { show(value) }} \{")
      body = @inner_block(depth, is_in_loop: true)
      _ = @emit("}")
      :repeat(if is_forever { none } else { value }, body)
    }
    0..=6 if is_in_loop => if @rng.below(3) == 0 {
      @simple("continue", :skip)
    } else {
      @simple("break", :stop)
    }
    7 if depth > 0 => @simple("return {show(value)}", :leave(value))
    8 if depth > 0 => @simple("return", :leave(none))
    5..=8 => {
      name = "v{@locals.size}"
      @locals.push(name)
      @simple("let {name} = {show(value)}", :declare(name, value))
    }
    9 | 10 if @call(2) is some(call) => @simple(show(call), :run(call))
    11..=14 => @simple("log({show(value)})", :log(value))
    else => {
      name = @variable()
      @simple("{name} = {show(value)}", :assign(name, value))
    }
  }
}

fn Writer.simple(edit self, text: Str, command: Command) -> Command {
  _ = @emit("{text};")
  command
}
