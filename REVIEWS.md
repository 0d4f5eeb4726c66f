# Reviews

## 2027-01-07, at d961765
No missed leak or wrong report was found. There are two bugs of speed. Times are for `stet build`,
on four cores.

### Bug 1: 1,200 lines with 300 globals take over four minutes and 13 GB
Each handler counts its events in a global, and calls one helper that resets all the counters when
their total is too high. This prints the program, for the number of handlers that it's given:

    import sys
    R = range(int(sys.argv[1]))
    print("private input s; public input p; public output log;")
    for i in R: print(f"var g{i} = 0;")
    print("fn check() { if", " + ".join(f"g{i}" for i in R), "> 100 {")
    for i in R: print(f"g{i} = 0;")
    print("} }")
    for i in R: print(f"fn h{i}() {{ g{i} = g{i} + 1; check(); }}")
    print("fn main() { while true {")
    for i in R: print(f"if p == {i} {{ h{i}(); }}")
    print("log(s); } }")

**Right:** one leak, within seconds. The program is small, and the private input never touches a
global. README.md says that with many globals "work grows with the square of the size", and gives
1.5 s and 0.4 GB for 1,000 handlers.

**Seen:** the right report, but memory grows with the cube of the size, and time faster than that.

| Handlers | Lines | Time | Memory |
|-|-|-|-|
| 50 | 205 | 0.3 s | 0.07 GB |
| 100 | 405 | 3.6 s | 0.5 GB |
| 200 | 805 | 53 s | 3.9 GB |
| 300 | 1,205 | 264 s | 13.6 GB |

### Bug 2: a long function with many locals takes a minute, where README.md promises seconds
Both programs begin with `private input s; public input p; public output log;`, and have the middle
line 100,000 times, with N counting from 0.

    fn main() { while p {
    if p == N { let vN = p; log(vN); } else
    {} } log(s); }

    fn main() {
    let vN = p; if vN { return; }
    log(s); }

**Right:** one leak, in "a few seconds at most", which README.md promises for 100,000 lines with two
inputs and no globals. A chain of 100,000 `else if`s with no locals takes 0.5 s.

**Seen:** the right report, after 73 s for the first and 45 s for the second. With 30,000 lines they
take 7 s and 5 s, and so does `continue` in a loop in place of `return`. Only generated code is likely
to be this long.

### For the owner to decide
README.md or NOTES.md names the first four. In each, `s` is private and `log` is public.
- **Only `while true` counts as giving up.** `if s { while 1 { } } log(1);` is called clean, with no
  remark, though the log shows whether `s` held. So is the same with `while not false`, with
  `while running` on a global that's always true, or with a call of `fn stop() { stop(); }`. So is
  `while true { if s { break; } } log(1);`. Should these be leaks, or at least get a remark?
- **A switch that may be assigned is traced,** though the ticket skips every one. That's the open
  question in NOTES.md, and it's the safe side. But `d = 0;`, `d = other;` where that switch is off,
  or `d = true;` after the only `if d`, each brings the false leaks back, and the report doesn't say
  why.
- **Masks are trusted.** With `mask fn id(x) { return x; }`, `log(id(s));` exits with 0.
- **A mask that no allow names can be listed under APPROVED RELEASES** for a restricted input, if its
  result goes to no output that needs a mask. That could be read as approval of the mask.
- **Dots mean nothing in a name.** With `public input card; private input card.number;`, `log(card);`
  is clean. A user who takes `card` for the whole record gets no warning.
- **The report can be quadratic, even with no globals.** `let x = s;` and then 10,000 lines of
  `x = x + 1; log(x);` print 2.4 GB in 10 s, since each leak repeats the whole chain. "Large programs"
  in README.md doesn't allow for that.

### Tried, and found right
- 41,000 random programs of up to eight functions, with three switches, recursion and endless loops,
  run by a separate interpreter with different secrets. Every difference in the log was at a reported
  leak, and no branch that was named as switched off ever ran.
- For the 34,000 of those with such a branch, deleting the named branches left the report and the
  summaries the same to the byte, apart from that remark. They had masks and allows added.
- Switches turned on in a condition, late in a loop, under themselves and before main calls itself.
  A switched-off `break`, an allow that's used only in such a branch, and a wrong name in one.
- Calls that never return inside `and` and `or`, a main that's a mask, code in strings and comments,
  and control characters in a quoted line. The deepest blocks and expressions, both at once.
- The example cut short at every byte, given twice, and read through a link and a pipe. A report fed
  back in, a folder, an empty file, two files, closed input and output, and a full disk.

## 2027-01-07, second review, at 2f1d827
This one looked at allows, at many calls of masks, and at the ticket's promise that other reports
stay the same. No missed leak or wrong report was found. There's one more bug of speed. Times are for
`stet build`, on four cores.

### Bug: masking a value that was masked before takes cubic time and memory
Each handler folds a private input into one running hash, and main dispatches to them in a loop. This
prints the program, for the number of handlers that it's given:

    import sys
    R = range(int(sys.argv[1]))
    print("private input s; public input p; public output log; var digest = 0;")
    print("mask fn hash(x) { return x % 97; }")
    for i in R: print(f"fn h{i}() {{ digest = hash(digest + s); }}")
    print("fn handle() {")
    for i in R: print(f"if p == {i} {{ h{i}(); }}")
    print("} fn main() { while true { handle(); log(digest); } }")

With 20 globals, it takes far fewer calls of the mask. Here a third of the handlers have one:

    import random, sys
    n = int(sys.argv[1]); random.seed(1); c = random.randrange
    print("private input s; public input p; public output log; mask fn m(x) { return x % 10; }")
    for i in range(20): print(f"var g{i} = 0;")
    for i in range(n):
        new = "m(s + y)" if c(3) == 0 else "y + 1"
        print(f"fn h{i}(x) {{ let y = x + g{c(20)}; g{c(20)} = {new}; log(y); }}")
    print("fn handle() {")
    for i in range(n): print(f"if p == {i} {{ h{i}(p); }}")
    print("} fn main() { while true { handle(); } }")

**Right:** no leaks, and a release for each call of the mask, within seconds. README.md says that with
many calls of masks "work grows with the square of the size", and gives 1.5 s and 0.4 GB for 1,000
handlers that each add a masked value to one global.

**Seen:** those counts, where it finished. But twice the handlers take 6 to 14 times the time and memory.

| Program | Handlers | Lines | Time | Memory |
|-|-|-|-|-|
| First | 250 | 504 | 0.4 s | 0.2 GB |
| First | 500 | 1,004 | 2.9 s | 1.6 GB |
| First | 1,000 | 2,004 | 19 s | 10 GB |
| First | 1,200 | 2,404 | stopped by me at 29 s | 16 GB by then |
| Second | 200 | 423 | 1 s | 0.1 GB |
| Second | 400 | 823 | 14 s | 1.5 GB |
| Second | 800 | 1,623 | 91 s | 15 GB |

This isn't bug 1 above, which has no masks and hundreds of globals. With `mask fn` changed to `fn`,
the first with 1,000 handlers and the second with 800 each take 0.1 s or less. The first takes 0.8 s
with `digest + hash(s)`. The second is just as slow at dd4eba4, before switches were added.

### For the owner to decide
NOTES.md has a rule for each of these. In each, `s` is private and `log` is public.
- **A switch stays off if main never calls its setter.** With `fn set_debug(on) { debug = on; }`,
  `if debug { log(s); }` exits with 0. That's wrong if anything outside the program can call
  `set_debug`. The remarks name the function and the branch, but don't say that one turns on the other.
- **A comment runs on past U+2028 and a vertical tab.** So `// note`, U+2028, `log(s);` is called
  clean, with no remark. If whatever runs these programs ends a line there, that hides a leak. Should
  those characters be refused?

### Tried, and found right
- 20,000 random programs with up to eight functions, three private inputs, four outputs and up to five
  allows, run by a separate interpreter. Each output was watched with just its approved masks held
  fixed. All 13,504 times that an input changed an output that it needs a mask for, a leak was reported.
  None was reported at an output that the input may reach in any way.
- The 15,181 of those with no switched-off branch got the same report and summaries as at dd4eba4, to
  the byte. 100,000 functions under a switch that's turned on take 2.0 s, against 1.7 s then.
- Each of the 20,000 with a few tokens dropped, added or changed: no panic, and never a report with
  exit code 2.
- By hand: one mask inside another, approved for different outputs, a mask that stores and reads a
  global, unused allows, a leak's other calls, and characters that reverse text in a quoted line.
- 100,000 `and`s, `break`s and `continue`s, nested `return`s, or calls that may not return in an
  endless loop, and a function with 3,000 parameters. Each took about a second at most.
