// A slow, plain way to take a sample's switched-off branches out, which shares no code with the
// checker. Both of the sample's globals have to be switches.
import ./samples { Line, Sample, Value }

// What a run is known to be able to do.
data Known {
  turned_on: Set<Text> = Set(),
  called: Set<Int> = Set.of([0]),
  returning: Set<Int> = Set(),
}

type Ending = goes_on | breaks | returns

// The switch that's the whole of this condition, if nothing is known to turn it on.
fn Known.off_switch(self, condition: Value) -> Text? {
  match condition {
    :bracketed(inner) => @off_switch(inner)
    :name(name) if samples.globals.has(name) and not @turned_on.has(name) => name
    else => none
  }
}

fn Known.finishes(edit self, value: Value) -> Bool {
  match value {
    :number(_) | :name(_) => true
    :bracketed(inner) | :opposite(inner) => @finishes(inner)
    :sum(left, right) => @all_finish([left, right])
    :both(:both(a, b), c) => @finishes(:both(a, :both(b, c)))
    :either(:either(a, b), c) => @finishes(:either(a, :either(b, c)))
    :both(left, right) | :either(left, right) => {
      if not @finishes(left) { return false }
      _ = @finishes(right)
      true
    }
    :call(call) => {
      if not @all_finish(call.arguments) { return false }
      @called.add(call.function)
      @returning.has(call.function)
    }
  }
}

fn Known.all_finish(edit self, values: [Value]) -> Bool {
  for value in values {
    if not @finishes(value) { return false }
  }

  true
}

fn Known.block(edit self, lines: [Line]) -> List<Ending> {
  var ends = List<Ending>()
  for line in lines {
    next = @command(line.command)
    ends.append(next.filter(end => end != :goes_on))
    if not next.has(:goes_on) { return ends }
  }

  ends + [:goes_on]
}

fn Known.command(edit self, command: samples.Command) -> List<Ending> {
  evaluated: List<Value> = match command {
    :declare(_, value) | :assign(_, value) | :run(value) | :choose(value, _, _) => [value]
    :repeat(some(value), _) | :leave(some(value)) => [value]
    :write(_, values) => values
    else => []
  }

  if not @all_finish(evaluated) { return [] }
  match command {
    :assign(name, value) if value != :number(0) => {
      @turned_on.add(name)
      [:goes_on]
    }
    :choose(condition, _, otherwise) if @off_switch(condition) is not none => @block(otherwise)
    :choose(_, taken, otherwise) => @block(taken) + @block(otherwise)
    :repeat(condition, body) => {
      inside = @block(body)
      var ends = inside.filter(end => end == :returns)
      if condition is not none or inside.has(:breaks) { ends.push(:goes_on) }
      ends
    }
    :stop => [:breaks]
    :skip => []
    :leave(_) => [:returns]
    else => [:goes_on]
  }
}

// Goes through the routines again and again, until that teaches it nothing.
fn learn(sample: Sample) -> Known {
  var known = Known {}
  loop {
    before = known
    for routine in before.called {
      if not known.block(sample.routines[routine].body).is_empty() { known.returning.add(routine) }
    }

    if known == before { return known }
  }
}

// The sample keeps its source, so the checker still gets the branches that the model doesn't.
pub data Unswitched {
  sample: Sample,
  branches: List<Text> = [],  // As the remark should name them.
  dropped: Set<Int> = Set(),  // The lines of the statements inside them.
}

pub fn take_out(sample: Sample) -> Unswitched {
  known = learn(sample)
  var result = Unswitched { sample }
  for index, routine in sample.routines {
    body = result.kept(known, routine.body, is_dropped: false)
    var text = ""
    for at, line in routine.text.lines() {
      if not result.dropped.has(routine.line + 1 + at) { text.add("{line}\n") }
    }

    result.sample.routines[index] = samples.Routine { ..routine, body, text }
  }

  result
}

fn Unswitched.kept(edit self, known: Known, lines: [Line], is_dropped: Bool) -> List<Line> {
  var kept = List<Line>()
  for line in lines {
    if is_dropped { @dropped.add(line.number) }
    match line.command {
      :choose(condition, taken, otherwise) => if known.off_switch(condition) is some(name) {
        @branches.push("{name} on line {line.number}")
        _ = @kept(known, taken, is_dropped: true)
        kept.append(@kept(known, otherwise, is_dropped))
      } else {
        (first, second) = (@kept(known, taken, is_dropped), @kept(known, otherwise, is_dropped))
        kept.push(Line { ..line, command: :choose(condition, first, second) })
      }
      :repeat(condition, body) =>
        kept.push(Line { ..line, command: :repeat(condition, @kept(known, body, is_dropped)) })
      else => kept.push(line)
    }
  }

  kept
}
