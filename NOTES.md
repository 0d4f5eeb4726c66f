# Notes

## Open questions about the spec
- **Does it count as a leak if a private value only decides whether a loop or a call ever ends?**
  The spec speaks of writes under a private condition, so it doesn't. A write that follows
  `while secret > 0 { … }` isn't reported, and nor is timing. This can give a whole value away:

      fn halt() { while true {} }
      fn main() { let i = 0; while true { log(i); if i == secret { halt(); } i = i + 1; } }

  That's called clean, though it's a leak once `halt`'s loop is written in place of the call. One
  alternative is to treat a call that may reach such a loop like the loop itself, which catches this
  but not `while secret > 0 { … }`. Another is to let every private loop decide all that follows it,
  which catches both, and reports many loops that always end.
- **How large may a program be?** The spec doesn't say, so nothing is refused. Work grows with the
  square of the size if many inputs, or many calls of masks, flow into the same code. With 1,000
  handlers that each add a masked value to one global, it takes 1.5 s and 0.4 GB, and with 3,000 it
  takes 14 s and 3.5 GB. To do much better, releases would have to be traced outside the summaries.
- **How real is a "real dependency"?** It's taken to mean one in the source's structure. Values
  aren't worked out, so `secret * 0` depends on `secret`, and either side of an `if` may run.
- **Is a leak each route, or each place?** Routes can be endless, so a leak is one private input
  and one write that it reaches.

## Rules that must always hold
1. If a private input can change what a public output gets, and no mask is on the way, I'm told.
   The exception is a change that comes only from a loop or a call that never ends, as above.
2. Writing even a constant to a public output under a private condition is a leak.
3. A mask clears its own result and nothing else: not its arguments, what it writes or stores, or
   the condition that it's called under.
4. Every step of a chain is a real dependency. A chain never uses a value that was overwritten, and
   never goes into a function by one call and comes out of another.
5. Every mask that a private input passes through is in the inventory, with where the result goes.
6. A program that couldn't be read or understood is never called clean.

## Other rules
- Only code that main can reach is traced. The report names the functions that it can't reach, and
  the calls of masks that release nothing private, which include those in such functions. Code after
  a jump or an endless loop is checked for names only, and a call there doesn't count.
- A leak's other calls are given by line, and leave out any line on which its chain goes into a call
  and stays there. A call doesn't count as passing an input that its callee reads for itself, nor
  if the value comes back out of it before it's written.
- A leak is reported `as data` if any path to it has no condition on it, and then shows such a path.
- `while true`, with any number of brackets around `true`, is the only condition whose value is
  used. If such a loop has no `break` or `return`, a condition that leads into it decides all that
  the function does afterward.
- A call is assumed to return, so the code after it is traced. If it never can, the globals that it
  assigns anywhere in its text, or its callees', hold nothing private afterward. The others are kept.
- A write, a call and an assignment to a global depend on every condition that they run under,
  including their callers'. A `return` and an assignment to a local depend only on those in their own
  function, and a `let` or an argument on none, since whatever uses them is under the same ones. So
  `if a { log(m(b)); }` leaks a, and releases only b.
- The value of `a and b` or `a or b` counts as data from both sides. `a` also decides any call in `b`.
- If a value passes through several masks, each is a release of it.
- In a statement of several lines, a step is on the line of its name or keyword. An operand is
  tested on the line of the `and` or `or` that follows it.
- A chain that goes through a function in the same way twice says "again, as above" the second time.
- Leaks are in the order of their writes, and releases in the order of their calls.
- A quoted line is cut at 100 columns, and its control characters are replaced.
- The source has to be UTF-8, and may begin with a byte-order mark. A line ends at LF, CR LF or CR.
- Blocks may nest 1,000 deep, and so may expressions, which keeps the checker within its stack.
- Only one mistake in a program is reported, not always the topmost, and then nothing is checked.
