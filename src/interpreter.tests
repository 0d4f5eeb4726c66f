// Runs a sample, and keeps a log of what it writes. This knows nothing of how dependencies are
// found.
import ./samples { Line, Sample, Value }

pub data Entry { line: Int, values: List<Int> }
type Halt = out_of_time | stuck  // A run that's stuck is sure never to log again.
type Ending = normal | stopped | skipped | left(Int)

type Machine {
  sample: read Sample,
  watched: List<Text>,  // The outputs that go in the log.
  muted: List<Int>,     // Each of these masks runs as usual, but its result is replaced with 1.
  shared: Map<Text, Int>,
  log: List<Entry> = [],
  time_left: Int = 150,
}

fn Machine.tick(edit self) {
  if @time_left == 0 { fail Halt.out_of_time }
  @time_left -= 1
}

// Sums wrap at 3, so that conditions come out both ways.
fn Machine.value(edit self, locals: Map<Text, Int>, value: Value) -> Int {
  match value {
    :number(number) => number
    :name(name) => locals.get(name) else @shared[name]
    :bracketed(inner) => @value(locals, inner)
    :opposite(inner) => Int(@value(locals, inner) == 0)
    :sum(left, right) => (@value(locals, left) + @value(locals, right)) % 3
    :both(left, right) => if @value(locals, left) == 0 { 0 } else { @value(locals, right) }
    :either(left, right) => if @value(locals, left) != 0 { 1 } else { @value(locals, right) }
    :call(call) => {
      routine = @sample.routines[call.function]
      var inner = Map<Text, Int>()
      for at, name in routine.parameters { inner[name] = @value(locals, call.arguments[at]) }
      ending = @block(edit inner, routine.body)
      if @muted.has(call.function) { return 1 }
      if ending is :left(returned) { returned } else { 0 }
    }
  }
}

fn Machine.block(edit self, edit locals: Map<Text, Int>, lines: [Line]) -> Ending {
  @tick()
  for line in lines {
    ending = @line(edit locals, line)
    if ending != :normal { return ending }
  }

  :normal
}

fn Machine.line(edit self, edit locals: Map<Text, Int>, line: Line) -> Ending {
  match line.command {
    :declare(name, value) | :assign(name, value) => {
      number = @value(locals, value)
      if @shared.has(name) { @shared[name] = number } else { locals[name] = number }
    }
    :write(output, arguments) => {
      var values = List<Int>()
      for argument in arguments { values.push(@value(locals, argument)) }
      if @watched.has(output) { @log.push(Entry { line: line.number, values }) }
    }
    :run(call) => _ = @value(locals, call)
    :choose(condition, taken, otherwise) => {
      if @value(locals, condition) != 0 { return @block(edit locals, taken) }
      return @block(edit locals, otherwise)
    }
    :repeat(condition, body) => while @value(locals, condition else :number(1)) != 0 {
      before = (locals, @shared, @log.size)
      ending = @block(edit locals, body)
      if ending is :stopped { break }
      if ending is :left(_) { return ending }

      // A round that changed nothing will be repeated forever. Other loops are taken to end.
      is_endless = condition is none and not has_exit(body)
      if is_endless and before == (locals, @shared, @log.size) { fail Halt.stuck }
    }
    :stop => return :stopped
    :skip => return :skipped
    :leave(value) => return :left(@value(locals, value else :number(0)))
  }

  :normal
}

fn has_exit(lines: [Line]) -> Bool {
  lines.any(line => match line.command {
    :stop | :leave(_) => true
    :choose(_, taken, otherwise) => has_exit(taken) or has_exit(otherwise)
    :repeat(_, body) => has_exit(body)
    else => false
  })
}

pub data Run { log: List<Entry>, is_complete: Bool }

// The input t and the public input both get `others`.
pub fn run(sample: Sample, watched: [Text], muted: [Int], s: Int, others: Int) -> Run {
  shared = Map<Text, Int>.of_pairs([("s", s), ("t", others), ("p", others), ("g", 0), ("h", 0)])
  var machine = Machine { sample, watched, muted, shared }, locals = Map<Text, Int>()
  _ = machine.block(edit locals, sample.routines[0].body) catch halt {
    return Run { log: machine.log, is_complete: halt == :stuck }
  }

  Run { log: machine.log, is_complete: true }
}
