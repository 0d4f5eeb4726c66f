# Notes

## Open questions about the spec
None.

## Rules that must always hold
1. If a private input can change what a public output gets, and no mask is on the way, I'm told.
   The exception is a change that comes only from timing, or from recursion or a loop that never
   ends, where that loop isn't an endless one as README.md defines it.
2. Writing even a constant to a public output under a private condition is a leak.
3. A mask clears its own result and nothing else: not its arguments, what it writes or stores,
   whether it returns, or the condition that it's called under.
4. Every step of a chain is a real dependency. A chain never uses a value that was overwritten, and
   never goes into a function by one call and comes out of another.
5. Every mask that a private input passes through is accounted for, by a release or a remark, with
   where the result goes.
6. A program that couldn't be read or understood is never called clean.
7. Moving an endless loop into a helper, with or without the conditions around it, never hides a
   leak.
8. If a restricted input, which is one that any allow names, can affect any output in a way that no
   allow permits, I'm told of a leak. The only exceptions are those of rule 1.
9. Adding allows to a program that had none never hides a leak.
10. No branch is skipped as switched off without the closing remark naming it.
11. The leaks and releases are those that the program would have with the named branches taken out.
12. Switches change nothing in the report on a program that has no switched-off branch.
13. Writing `while 1` for `while true` changes nothing that's found.

## Other rules
- A leak is one private input and one write that it reaches, however many routes there are.
- For a restricted input and one output, a mask that isn't approved is an ordinary function. That
  settles `as data`, the chain and the other calls. A release's chain says `MASKED` at every mask.
- For a restricted input, the inventory leaves out writes to outputs that it may reach in any way. A
  call of a mask that reaches no other write is a release `to no public output`. One that reaches
  only writes that it isn't approved for gets a remark, and not a release.
- An allow is unused if none of its inputs reaches any of its outputs, by way of its mask if it has
  one. Each is judged by itself, so a repeat is used if the first is. One with no `to` is unused if
  its mask's result takes its inputs to no output at all.
- The closing remarks are on masks that aren't approved, in the order of releases, then on unused
  allows, in source order, then the rest, and last on switched-off branches. None changes the exit
  code.
- A dependency is one in the source's structure, so either side of an `if` may run. A `while` on
  `true` or on a whole number other than zero, and an `if` or an `else if` on a switch that stays
  off, are the only conditions whose values are used. Each may have any number of brackets around
  it. The number may be of any length, so `while 007` counts, and `while 00` doesn't.
- A switch stays off unless a run can get to an assignment that gives it anything but `false`, with
  any brackets. So `debug = 0;` counts as turning it on. An assignment doesn't count in code that
  isn't traced, after recursion that has no way out, or where only turning that switch on leads.
- All the branches of a switch that may be turned on are traced, even one that only runs before the
  assignment, and the remark doesn't name them.
- A switched-off branch is checked for names, and then counts as not written. So what it assigns or
  returns isn't in its function's summary, and the remark on masks leaves out its calls.
- The remark on switched-off branches includes those in code that isn't traced anyway, such as
  another switched-off branch.
- Only code that main can reach is traced. The report names the functions that it can't reach, and
  the calls of masks that release nothing private, which include those in such functions. Code after
  a jump, an endless loop or a call that never returns is checked for names only. A call there
  doesn't count, and a `break` or a `return` there leaves no loop.
- That goes for the rest of a statement too, so `log(secret, halt())` writes nothing. A call of a
  mask that never returns is still made, and is named as releasing nothing.
- A leak's other calls are given by line, and leave out any line on which its chain goes into a call
  and stays there. A call doesn't count as passing an input that its callee reads for itself, nor
  if the value comes back out of it before it's written.
- A leak is reported `as data` if any path to it has no condition on it, and then shows such a path.
- A condition that leads into an endless loop, or into a call that can lead to one, decides all that
  its function does afterward, and whether it returns. Each call is judged by its own arguments.
- A chain that goes into such a call and comes out by whether it returns has the step `decides
  whether f returns`, on the line of the call. A condition around the call needs no such step.
- In a summary, `never returns` or `whether it returns` comes first. The second leaves out `being
  called`, and isn't printed if nothing else decides it. The function's other lines follow as usual,
  so one that never returns may still have `its result <- no input`.
- A function may return if each way through it meets either an endless loop or a call of itself, as
  in `fn serve() { if done { halt(); } serve(); }`, since recursion is taken to end.
- If only recursion keeps a call from returning, the code after it is traced. The globals that it
  assigns anywhere in its text, or its callees', hold nothing private afterward. The others are kept.
- A write, a call and an assignment to a global depend on every condition that they run under,
  including their callers'. A `return` and an assignment to a local depend only on those in their own
  function, and a `let` or an argument on none, since whatever uses them is under the same ones. So
  `if a { log(m(b)); }` leaks a, and releases only b.
- The value of `a and b` or `a or b` counts as data from both sides. `a` also decides any call in `b`.
- If a value passes through several masks, each is a release of it.
- In a statement of several lines, a step is on the line of its name or keyword. An operand is
  tested on the line of the `and` or `or` that follows it.
- A chain that goes through a function in the same way twice says "again, as above" the second time.
- Leaks are in the order of their writes, and releases in the order of their calls.
- A quoted line is cut at 100 columns, and its control characters are replaced.
- The source has to be UTF-8, and may begin with a byte-order mark. A line ends at LF, CR LF or CR.
- U+000B, U+000C, U+0085, U+2028 and U+2029 end no line. They may only be in a string. In a comment,
  the first gets the message that it would get outside one, with its own line and column.
- `--summaries` changes nothing in the report below the summaries, not even a chain.
- Blocks may nest 1,000 deep, and so may expressions, which keeps the checker within its stack.
- Only one mistake in a program is reported, not always the topmost, and then nothing is checked.
