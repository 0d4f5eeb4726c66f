// Runs random programs with different secrets, to see that whatever differs in their logs was
// reported. This knows nothing of how dependencies are found.
import ./printed { report_text }
import ./samples { Line, Sample, Value }
import ./tracing

data Entry { line: Int, values: List<Int> }
type Halt = out_of_time | stuck  // A run that's stuck is sure never to log again.
type Ending = normal | stopped | skipped | left(Int)

type Machine {
  sample: read Sample,
  watched: List<Text>,  // The outputs that go in the log.
  muted: List<Int>,     // Each of these masks runs as usual, but its result is replaced with 1.
  shared: Map<Text, Int>,
  log: List<Entry> = [],
  time_left: Int = 150,
}

fn Machine.tick(edit self) {
  if @time_left == 0 { fail Halt.out_of_time }
  @time_left -= 1
}

// Sums wrap at 3, so that conditions come out both ways.
fn Machine.value(edit self, locals: Map<Text, Int>, value: Value) -> Int {
  match value {
    :number(number) => number
    :name(name) => locals.get(name) else @shared[name]
    :bracketed(inner) => @value(locals, inner)
    :opposite(inner) => Int(@value(locals, inner) == 0)
    :sum(left, right) => (@value(locals, left) + @value(locals, right)) % 3
    :both(left, right) => if @value(locals, left) == 0 { 0 } else { @value(locals, right) }
    :either(left, right) => if @value(locals, left) != 0 { 1 } else { @value(locals, right) }
    :call(call) => {
      routine = @sample.routines[call.function]
      var inner = Map<Text, Int>()
      for at, name in routine.parameters { inner[name] = @value(locals, call.arguments[at]) }
      ending = @block(edit inner, routine.body)
      if @muted.has(call.function) { return 1 }
      if ending is :left(returned) { returned } else { 0 }
    }
  }
}

fn Machine.block(edit self, edit locals: Map<Text, Int>, lines: [Line]) -> Ending {
  @tick()
  for line in lines {
    ending = @line(edit locals, line)
    if ending != :normal { return ending }
  }

  :normal
}

fn Machine.line(edit self, edit locals: Map<Text, Int>, line: Line) -> Ending {
  match line.command {
    :declare(name, value) | :assign(name, value) => {
      number = @value(locals, value)
      if @shared.has(name) { @shared[name] = number } else { locals[name] = number }
    }
    :write(output, arguments) => {
      var values = List<Int>()
      for argument in arguments { values.push(@value(locals, argument)) }
      if @watched.has(output) { @log.push(Entry { line: line.number, values }) }
    }
    :run(call) => _ = @value(locals, call)
    :choose(condition, taken, otherwise) => {
      if @value(locals, condition) != 0 { return @block(edit locals, taken) }
      return @block(edit locals, otherwise)
    }
    :repeat(condition, body) => while @value(locals, condition else :number(1)) != 0 {
      before = (locals, @shared, @log.size)
      ending = @block(edit locals, body)
      if ending is :stopped { break }
      if ending is :left(_) { return ending }

      // A round that changed nothing will be repeated forever. Other loops are taken to end.
      is_endless = condition is none and not has_exit(body)
      if is_endless and before == (locals, @shared, @log.size) { fail Halt.stuck }
    }
    :stop => return :stopped
    :skip => return :skipped
    :leave(value) => return :left(@value(locals, value else :number(0)))
  }

  :normal
}

fn has_exit(lines: [Line]) -> Bool {
  lines.any(line => match line.command {
    :stop | :leave(_) => true
    :choose(_, taken, otherwise) => has_exit(taken) or has_exit(otherwise)
    :repeat(_, body) => has_exit(body)
    else => false
  })
}

data Run { log: List<Entry>, is_complete: Bool }

fn run(sample: Sample, watched: [Text], muted: [Int], s: Int, others: Int) -> Run {
  shared = Map<Text, Int>.of_pairs([("s", s), ("t", others), ("p", others), ("g", 0), ("h", 0)])
  var machine = Machine { sample, watched, muted, shared }, locals = Map<Text, Int>()
  _ = machine.block(edit locals, sample.routines[0].body) catch halt {
    return Run { log: machine.log, is_complete: halt == :stuck }
  }

  Run { log: machine.log, is_complete: true }
}

// Whether two runs can be told apart by the writes that aren't on the `reported` lines. A run that
// was cut off may have written less.
fn look_different(first: Run, second: Run, reported: [Int]) -> Bool {
  a = first.log.filter(entry => not reported.has(entry.line))
  b = second.log.filter(entry => not reported.has(entry.line))
  common = min(a.size, b.size)
  a[..common] != b[..common]
    or (first.is_complete and a.size < b.size)
    or (second.is_complete and b.size < a.size)
}

// Returns whether the secret did change the log.
fn check_runs(sample: Sample, watched: [Text], masks: [Int]) -> Bool {
  checked = analyze(sample.source)
  findings = tracing.find(checked)
  nodes = checked.graph.nodes
  leaks = findings.leaks.filter(leak => leak.input == "s").map(leak => nodes[leak.write].line)
  releases = findings.releases
    .filter(release => release.input == "s")
    .flat_map(release => release.writes.map(write => nodes[write].line))

  var did_change = false
  for masks_give_nothing in [true, false] {
    reported = if masks_give_nothing { leaks } else { leaks + releases }
    muted: [Int] = if masks_give_nothing { masks } else { [] }
    for others in 0..3 {
      first = run(sample, watched, muted, 0, others)
      for s in 1..3 {
        second = run(sample, watched, muted, s, others)
        if look_different(first, second, reported) { panic("unreported, in:\n{sample.source}") }
        if look_different(first, second, []) { did_change = true }
      }
    }
  }

  did_change
}

fn check_public_outputs(seed: u64) -> Bool {
  sample = samples.generate(seed, may_recurse: true)
  check_runs(sample, ["log", "metrics"], sample.approved("s", "log"))
}

test "whatever a secret changes in the log is a reported leak or release" (seed: u64) {
  _ = check_public_outputs(seed)
}

test "the same, for a fixed series of programs, in many of which the secret shows" {
  set_time_limit(120s)
  var shown = 0
  for seed in 0..1500 { shown += Int(check_public_outputs(u64(seed))) }
  expect shown > 300
}

test "whatever a secret changes by giving up is reported, however the loop is spelled" {
  set_time_limit(120s)
  var shown = 0
  for seed in 0..900 by 3 {
    sample = samples.generate(u64(seed), may_recurse: true).with_numbered_loops(u64(seed))
    shown += Int(check_runs(sample, ["log", "metrics"], sample.approved("s", "log")))
  }

  expect shown > 40
}

// Each output is watched by itself, since it has its own masks. Returns how many the secret
// changed.
fn check_each_output(sample: Sample) -> Int {
  samples.all_outputs.count(output => {
    not sample.is_open("s", output) and check_runs(sample, [output], sample.approved("s", output))
  })
}

test "whatever a secret changes in a way that no allow permits is a reported leak" (seed: u64) {
  _ = check_each_output(samples.generate_with_allows(seed, may_recurse: true))
}

test "the same, for a fixed series of programs with allows" {
  set_time_limit(120s)
  var shown = 0
  for seed in 0..1000 {
    shown += check_each_output(samples.generate_with_allows(u64(seed), may_recurse: true))
  }

  expect shown > 200
}

// These runs take a switch for the variable that it is, and skip nothing.
test "switches hide nothing that a secret changes, even if they're assigned" (seed: u64) {
  _ = check_each_output(samples.generate_with_switches(seed))
}

test "the same, for a fixed series of programs with switches" {
  set_time_limit(120s)
  var shown = 0
  for seed in 0..1000 {
    shown += check_each_output(samples.generate_with_switches(u64(seed)))
  }

  expect shown > 200
}

// The sample's own inputs are made public, and main begins by writing a new private one.
test "code that no private input gets to adds nothing to the table" (seed: u64) {
  source = samples.generate(seed, may_recurse: false).source
    .replace("private input", "public input")
    .replace("fn main() \{", "private input z; fn main() \{ log(z);")
  alone = `private input z; public output log; fn main() { log(z); }`
  expect analyze(source).summaries.facts.size == analyze(alone).summaries.facts.size
}

test "the report is the same from a table of every entry, chains and all" (seed: u64) {
  source = samples.generate_with_switches(seed).source
  expect report_text(source) == report_text(source, :every_entry)
}
