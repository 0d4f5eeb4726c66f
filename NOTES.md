# Notes

## Open questions about the spec
None.

## Rules that must always hold
1. A program that couldn't be read or understood is never called clean.
2. A leak is reported if a private input can change what a public output gets with no mask on the
   way, or if a restricted input can affect any output in a way that no allow permits. The exception
   is a change that comes only from timing, or from recursion or a loop that never ends, where that
   loop isn't an endless one as README.md defines it.
3. Writing even a constant to a public output under a private condition is a leak.
4. Every step of a chain is a real dependency. A chain never uses a value that was overwritten, and
   never goes into a function by one call and comes out of another.
5. A mask clears its own result and nothing else: not its arguments, what it writes or stores,
   whether it returns, or the condition that it's called under.
6. Every call of a mask that a private input passes through is accounted for, by a release or a
   remark, with where the result goes. That's so even if the value was masked before.
7. Adding allows to a program that had none never hides a leak.
8. Moving an endless loop into a helper, with or without the conditions around it, never hides a
   leak, and writing `while 1` for `while true` changes nothing that's found.
9. The closing remark names every switched-off branch, even one in code that isn't traced anyway.
   The leaks, the releases, the other remarks and the summaries are those that the program would
   have with just those branches taken out.

## Other rules

### Source text
- The source has to be UTF-8, and may begin with a byte-order mark. A line ends at LF, CR LF or CR.
- U+000B, U+000C, U+0085, U+2028 and U+2029 end no line, and may only be in a string. In a comment,
  the first of them gets the message that it would get outside one, with its own line and column.
- Blocks may nest 1,000 deep, and so may expressions, which keeps the checker within its stack. So a
  switch in a condition, or a `false` that's assigned, may have up to 999 brackets around it, and
  more are a mistake. Only the `true` or the number of a `while true` may have any number of them.
- Only one mistake in a program is reported, not always the topmost, and then nothing is checked.

### What's traced
- Only code that main can reach is traced. Code after a jump, an endless loop or a call that never
  returns is checked for names only. A call there doesn't count, and a `break` or a `return` there
  leaves no loop. That goes for the rest of a statement too, so `log(secret, halt())` writes nothing.
- A switch is turned on only by an assignment that a run can get to, which leaves out one in code
  that isn't traced, after recursion that has no way out, or where only turning that switch on leads.
  Any value but `false` counts, even `0`. Then all of its branches are traced, even one that only
  runs before the assignment.

### Dependencies
- A dependency is one in the source's structure, so either side of an `if` may run.
- A write, a call and an assignment to a global depend on every condition that they run under,
  including their callers'. A `return` and an assignment to a local depend only on those in their own
  function, and a `let` or an argument on none, since whatever uses them is under the same ones. So
  `if a { log(m(b)); }` leaks a, and releases only b.
- The value of `a and b` or `a or b` counts as data from both sides. `a` also decides any call in
  `b`.

### Endless loops and recursion
- The number that stands for a loop's `true` may be of any length. `while 007` counts, and `while 00`
  doesn't.
- Whether a call returns is judged by its own arguments, and not by those of other calls.
- A function may return if each way through it meets either an endless loop or a call of itself, as
  in `fn serve() { if done { halt(); } serve(); }`, since recursion is taken to end.
- If only recursion keeps a call from returning, the code after it is traced. The globals that it
  assigns anywhere in its text, or its callees', hold nothing private afterward. The others are kept.

### Allows
- For a restricted input and one output, a mask that isn't approved is an ordinary function in
  settling `as data`, the chain and the other calls. A release's chain says `MASKED` at every mask.
- For a restricted input, the inventory leaves out writes to outputs that it may reach in any way. A
  call of a mask that reaches no other write is a release `to no public output`. One that reaches
  only writes that it isn't approved for gets a remark, and not a release.
- An allow is unused if none of its inputs reaches any of its outputs, by way of its mask if it has
  one. Each is judged by itself, so a repeat is used if the first is. One with no `to` is unused if
  its mask's result takes its inputs to no output at all.

### The report
- The leaks come first, in the order of their writes, and then the releases, in the order of their
  calls. The remarks follow: masks that aren't approved, in the order of their calls, then unused
  allows, in source order, then masks that release nothing private, then functions that main can't
  reach, and last switched-off branches.
- The masks that release nothing private include calls in functions that main can't reach, and calls
  of a mask that never returns.
- A leak is reported `as data` if any path to it has no condition on it, and then shows such a path.
- A leak's other calls are given by line, and leave out any line on which its chain goes into a call
  and stays there. A call doesn't count as passing an input that its callee reads for itself, nor
  if the value comes back out of it before it's written.

### Chains
- In a statement of several lines, a step is on the line of its name or keyword. An operand is
  tested on the line of the `and` or `or` that follows it.
- A chain that goes into a call and comes out by whether it returns has the step `decides whether f
  returns`, on the line of the call. A condition around the call needs no such step.
- A chain that goes through a function in the same way twice says "again, as above" the second time.
- A quoted line is cut at 100 columns, and its control characters are replaced.

### Summaries
- `whether it returns` leaves out `being called`, and isn't printed if nothing else decides it.
- A function that never returns still has its other lines, such as `its result <- no input`.
