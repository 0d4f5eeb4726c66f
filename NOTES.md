# Notes

## Open questions about the spec
- **Does it count as a leak if a private value only decides whether a loop or a call ever ends?**
  The spec speaks of writes under a private condition, so it doesn't. A write that follows
  `while secret > 0 { … }` isn't reported, and nor is timing.
- **How real is a "real dependency"?** It's taken to mean one in the source's structure. Values
  aren't worked out, so `secret * 0` depends on `secret`, and either side of an `if` may run.
- **Is a leak each route, or each place?** Routes can be endless, so a leak is one private input
  and one write that it reaches.

## Rules that must always hold
1. If a private input can change what a public output gets, and no mask is on the way, I'm told.
2. Writing even a constant to a public output under a private condition is a leak.
3. A mask clears its own result and nothing else: not its arguments, what it writes or stores, or
   the condition that it's called under.
4. Every step of a chain is a real dependency. A chain never uses a value that was overwritten, and
   never goes into a function by one call and comes out of another.
5. Every mask that a private input passes through is in the inventory, with where the result goes.
6. A program that couldn't be read or understood is never called clean.
