// A slow, plain way to find a sample's dependencies, which shares no code with the checker. It has
// one stand-alone copy of each routine, in which a call of a later routine is replaced with a copy
// of that. Any other call may recurse, so it's left hollow, and refers to the stand-alone copy.
import bitset { BitSet }
import ./samples { Line, Sample, Value }

// Something that goes into a call or comes out of it.
pub type Slot = call | parameter(Text) | global(Text) | value | returning

// Where a call can lead: back to its caller, into an endless loop, or both.
pub data Fate { may_return: Bool = true, may_stick: Bool = false }

// Two instructions that all the copies share.
const the_end = 0
const stuck = 1  // An endless loop is taken to come here, and so to the end of the whole run.

pub data MaskCall { id: Int, routine: Int, line: Int }

pub type Kind =
  | hidden
  | reads(Text)
  | assigns(Text)
  | returns
  | tests
  | enters(routine: Int, Slot)
  | leaves(routine: Int, Slot)
  | masks(MaskCall)
  | writes(Text)

// Which conditions count for an instruction: NOTES.md says why not always all of them.
type Sway = nothing | own_function | everything

pub data Instruction {
  kind: Kind = :hidden,
  line: Int = 0,
  frame: Int = 0,
  inner: Int = 0,  // The frame of the call that it enters or leaves.
  root: Int = 0,   // The routine whose stand-alone copy it's in.
  is_hollow: Bool = false,
  sway: Sway = :nothing,
  reads: List<Text> = [],
  sets: Text = "",
  next: List<Int> = [],
  starts_mask: MaskCall? = none,
}

pub fn Instruction.is_end_of(self, frame: Int?) -> Bool {
  @kind is :leaves(_, _) and @inner == frame
}

pub data Link { to: Int, is_decision: Bool }

// The direct dependents of each instruction that can run.
pub type Links = Map<Int, List<Link>>

pub data Model {
  code: List<Instruction>,
  links: Links,               // These pass over the hidden instructions.
  originals: Map<Int, Int>,   // For each way into or out of a hollow call, the stand-alone copy's.
  fates: List<Fate>,          // One for each routine.
  mask_calls: Set<MaskCall>,  // Those that can be made, even if they never return.
}

// Where an instruction stands, and where the jumps from there go.
data Site {
  line: Int = 0,
  routine: Int = -1,  // Outside every routine, all of them count as later.
  frame: Int = 0,
  stop: Int = 0,
  skip: Int = 0,
  leave: Int = 0,
}

// Code is laid out from its end. Each method is told what runs next, and returns what runs first.
type Layout {
  sample: read Sample,
  fates: List<Fate>,  // What's assumed of a hollow call of each routine.
  code: List<Instruction> = [Instruction {}, Instruction { next: [the_end] }],
  names: Int = 0,
  root: Int = 0,
}

fn Layout.add(edit self, site: Site, instruction: Instruction, next: [Int]) -> Int {
  @code.push(Instruction { ..instruction, line: site.line, frame: site.frame, root: @root, next })

  @code.size - 1
}

fn Layout.fresh(edit self) -> Int {
  @names += 1
  @names
}

fn Layout.temporaries(edit self, count: Int) -> List<Text> {
  group = @fresh()
  List.filled_by(count, index => "{group}#{index}")
}

fn variable(site: Site, name: Str) -> Text {
  if samples.globals.has(name) { name } else { "{site.frame}.{name}" }
}

// The globals that are assigned anywhere in the text of a routine, or of one that it leads to.
pub fn assigned_by(sample: Sample, routine: Int) -> List<Text> {
  text = sample.led_to_by(routine).map(other => sample.routines[other].text).join("\n")
  samples.globals.filter(name => text.contains("{name} = "))
}

// Overwrites the globals that a routine may assign, and leaves the others as they are.
fn Layout.forget(edit self, site: Site, routine: Int, next: Int) -> Int {
  var first = @add(site, Instruction {}, [next])
  for name in assigned_by(@sample, routine) {
    first = @add(site, Instruction { sets: name }, [first])
  }

  first
}

// Evaluates a value and then runs an instruction that reads it.
fn Layout.use(edit self, site: Site, value: Value, user: Instruction, next: [Int]) -> Int {
  temporary = "{@fresh()}"
  @value(site, value, temporary, @add(site, Instruction { ..user, reads: [temporary] }, next))
}

fn Layout.values(edit self, site: Site, values: [Value], sets: [Text], next: Int) -> Int {
  var first = next
  for at, value in reverse values { first = @value(site, value, sets[at], first) }
  first
}

fn Layout.value(edit self, site: Site, value: Value, sets: Str, next: Int) -> Int {
  match value {
    :number(_) => @add(site, Instruction { sets }, [next])
    :name(name) if samples.inputs.has(name) =>
      @add(site, Instruction { kind: :reads(name), sets }, [next])
    :name(name) => @add(site, Instruction { sets, reads: [variable(site, name)] }, [next])
    :bracketed(inner) | :opposite(inner) => @value(site, inner, sets, next)

    // With no brackets, an operand that settles a run of `and`s or `or`s skips all the rest of it.
    :both(:both(a, b), c) => @value(site, :both(a, :both(b, c)), sets, next)
    :either(:either(a, b), c) => @value(site, :either(a, :either(b, c)), sets, next)
    :sum(left, right) | :both(left, right) | :either(left, right) => {
      (a, b) = ("{@fresh()}", "{@fresh()}")
      end = @add(site, Instruction { sets, reads: [a, b] }, [next])
      var second = @value(site, right, b, end)
      if value is not :sum(_, _) {
        skipped = @value(site, :number(0), b, end)
        second = @add(site, Instruction { kind: :tests, reads: [a] }, [second, skipped])
      }

      @value(site, left, a, second)
    }
    :call(call) => {
      mask = MaskCall { id: call.id, routine: call.function, line: site.line }
      kind: Kind = if @sample.routines[call.function].is_mask { :masks(mask) } else { :hidden }
      arguments = @temporaries(call.arguments.size)
      end = @add(site, Instruction { kind, sets, reads: [sets] }, [next])
      starts_mask: MaskCall? = if kind == :hidden { none } else { mask }
      first = @call(site, call.function, arguments, sets, end)
      @values(site, call.arguments, arguments, @add(site, Instruction { starts_mask }, [first]))
    }
  }
}

fn Layout.call(edit self, site: Site, callee: Int, arguments: [Text], sets: Str, next: Int) -> Int {
  routine = @sample.routines[callee]
  var inner = Site { ..site, routine: callee, frame: @fresh() }
  result = variable(inner, "return")
  var inward: List<Instruction> = [Instruction { kind: :enters(callee, :call), sway: :everything }]
  var outward: List<Instruction> = [
    Instruction { kind: :leaves(callee, :returning) },
    Instruction { kind: :leaves(callee, :value), sets, reads: [result] },
  ]
  for at, name in routine.parameters {
    kind = Kind.enters(callee, :parameter(name))
    inward.push(Instruction { kind, sets: variable(inner, name), reads: [arguments[at]] })
  }

  for name in samples.globals {
    inward.push(Instruction { kind: :enters(callee, :global(name)), sets: name, reads: [name] })
    outward.push(Instruction { kind: :leaves(callee, :global(name)), sets: name, reads: [name] })
  }

  inner.leave = @border(site, inner, outward, next)
  var ways = List<Int>()
  if callee > site.routine {
    ways.push(@block(inner, routine.body, inner.leave))
  } else {
    if @fates[callee].may_return { ways.push(@forget(inner, callee, inner.leave)) }
    if @fates[callee].may_stick { ways.push(stuck) }
  }

  @border(site, inner, inward, @add(inner, Instruction { sets: result }, ways))
}

fn Layout.border(
  edit self,
  site: Site,
  inner: Site,
  instructions: [Instruction],
  next: Int,
) -> Int {
  is_hollow = inner.routine <= site.routine
  var first = next
  for instruction in reverse instructions {
    first = @add(site, Instruction { ..instruction, inner: inner.frame, is_hollow }, [first])
  }

  first
}

fn Layout.block(edit self, site: Site, lines: [Line], next: Int) -> Int {
  var first = next
  for line in reverse lines {
    first = @line(Site { ..site, line: line.number }, line, first)
  }

  first
}

fn Layout.line(edit self, site: Site, line: Line, next: Int) -> Int {
  match line.command {
    :declare(name, value) => {
      @use(site, value, Instruction { kind: :assigns(name), sets: variable(site, name) }, [next])
    }
    :assign(name, value) => {
      sway: Sway = if samples.globals.has(name) { :everything } else { :own_function }
      @use(site, value, Instruction { kind: :assigns(name), sway, sets: variable(site, name) }, [
        next,
      ])
    }
    :write(output, values) => {
      reads = @temporaries(values.size)
      write = @add(site, Instruction { kind: :writes(output), sway: :everything, reads }, [next])
      @values(site, values, reads, write)
    }
    :run(call) => @use(site, call, Instruction {}, [next])
    :choose(condition, taken, otherwise) => {
      ways = [@block(site, taken, next), @block(site, otherwise, next)]
      @use(site, condition, Instruction { kind: :tests }, ways)
    }
    :repeat(condition, body) => {
      head = @add(site, Instruction {}, [])
      var first = @block(Site { ..site, stop: next, skip: head }, body, head)
      if condition is some(value) {
        first = @use(site, value, Instruction { kind: :tests }, [first, next])
      }

      // All that's outside the loop was laid out before its head.
      is_endless = walk(@code, [first], at => at <= head).all(at => at >= head or at == stuck)
      @code[head].next = if is_endless { [first, stuck] } else { [first] }
      head
    }
    :stop => site.stop
    :skip => site.skip
    :leave(none) => site.leave
    :leave(some(value)) => {
      sets = variable(site, "return")
      @use(site, value, Instruction { kind: :returns, sway: :own_function, sets }, [site.leave])
    }
  }
}

// The instructions that can run from `starts` on. The walk doesn't go beyond one that `is_last`.
fn walk(code: [Instruction], starts: [Int], is_last: fn(Int) -> Bool) -> List<Int> {
  var seen = BitSet.new(), pending = copy starts
  while pending.pop() is some(at) {
    if seen.add(at) and not is_last(at) { pending.extend(code[at].next) }
  }

  seen.list().map(at => Int(at))
}

// For each instruction, those that are on every path from it to the end, or none if it has no path.
fn unavoidable(code: [Instruction]) -> List<BitSet?> {
  var sets: List<BitSet?> = List.filled(code.size, none), has_changed = true
  sets[the_end] = BitSet.of([the_end])
  while replace(edit has_changed, false) {
    for at in 1..code.size {
      ways = code[at].next.filter_map(next => sets[next])
      var common = copy (ways.first() else continue)
      for way in ways { common.retain_all(way) }
      common.add(at)
      if sets[at]?.count() != common.count() { has_changed = true }
      sets[at] = common
    }
  }

  sets
}

// Recursion by itself is taken to end, so at first every hollow call returns. The code is laid out
// again until hollow calls lead where the stand-alone copies do.
pub fn build(sample: Sample) -> Model {
  var assumed = List.filled(sample.routines.size, Fate {})
  loop {
    var layout = Layout { sample, fates: assumed }, starts = List<Int>()
    for root, routine in sample.routines {
      layout.root = root
      arguments = layout.temporaries(routine.parameters.size)
      starts.push(layout.call(Site {}, root, arguments, "", the_end))
    }

    fates = starts.map(start => {
      reached = walk(layout.code, [start], at => at == stuck)
      Fate { may_return: reached.has(the_end), may_stick: reached.has(stuck) }
    })

    if fates == assumed { return linked(layout.code, starts, fates) }
    assumed = fates
  }
}

fn linked(code: [Instruction], starts: [Int], fates: [Fate]) -> Model {
  can_run = walk(code, starts, _ => false)
  var links = Map.of(can_run, at => (at, List<Link>()))
  link_values(code, edit links)
  link_decisions(code, edit links)
  borders = Map.of(can_run.filter(at => code[at].frame == 0), at => (code[at].kind, at))
  hollow = can_run.filter(at => code[at].is_hollow)
  Model {
    code,
    links: without_hidden(code, links),
    originals: Map.of(hollow, at => (at, borders[code[at].kind])),
    fates,
    mask_calls: Set.of(can_run.filter_map(at => code[at].starts_mask)),
  }
}

// The instructions that can run during a call of this routine.
pub fn Model.run_by(self, routine: Int) -> List<Int> {
  var roots: List<Int> = [routine], next = 0
  while next < roots.size {
    for at, original in @originals {
      if @code[at].root == roots[next] { roots.push_unique(@code[original].root) }
    }

    next += 1
  }

  @links.keys().filter(at => roots.has(@code[at].root))
}

// An instruction reads what was set last, on each way that leads to it.
fn link_values(code: [Instruction], edit links: Links) {
  var previous = List.filled(code.size, List<Int>())
  for at, _ in links {
    for next in code[at].next { previous[next].push(at) }
  }

  for to in links.keys() {
    for name in code[to].reads {
      var seen = BitSet.new(), pending = copy previous[to]
      while pending.pop() is some(at) {
        if not seen.add(at) { continue }
        if code[at].sets == name {
          links[at].push(Link { to, is_decision: false })
        } else {
          pending.extend(previous[at])
        }
      }
    }
  }
}

fn link_decisions(code: [Instruction], edit links: Links) {
  ahead = unavoidable(code)
  for at in links.keys() {
    here = code[at]
    edit out = links[at]

    // A condition decides all that can run before its two ways are sure to have met, as far as
    // whether its routine returns. That in turn decides all that the caller can do afterward.
    if here.kind is :tests | :leaves(_, :returning) {
      certain = if here.kind == :tests {
        ahead[at] else panic("even an endless loop leads to the end")
      } else {
        BitSet.new()
      }

      decided = walk(code, here.next, other => {
        (other != at and certain.has(other)) or code[other].is_end_of(here.frame)
      })

      for to in decided {
        is_swayed = match code[to].sway {
          :nothing => code[to].is_end_of(here.frame)
          :own_function => code[to].frame == here.frame
          :everything => true
        }

        if is_swayed and not certain.has(to) { out.push(Link { to, is_decision: true }) }
      }
    }

    // A call decides the effects of its callee.
    if here.kind is :enters(_, :call) {
      for to in walk(code, here.next, other => code[other].is_end_of(here.inner)) {
        if code[to].sway == :everything { out.push(Link { to, is_decision: true }) }
      }
    }
  }
}

fn without_hidden(code: [Instruction], links: Links) -> Links {
  Map.of(links.keys().filter(at => code[at].kind != :hidden), at => {
    var seen = Set<Link>(), pending = copy links[at]
    while pending.pop() is some(link) {
      if seen.add(link) and code[link.to].kind == :hidden { pending.extend(links[link.to]) }
    }

    (at, seen.keys().filter(link => code[link.to].kind != :hidden))
  })
}
