# flowcheck

Tells a privacy reviewer whether a program's confidential fields can influence its logs. It prints
each leak as a chain of source lines, including leaks through branch conditions, and lists every
release through an approved masking function. A program can also say where each input may go.

    stet release -o out/flowcheck
    out/flowcheck examples/clinic.flow
    out/flowcheck --summaries examples/clinic.flow

Give `-` as the file to read standard input. The exit code is 0 if nothing leaks, 1 if something
does, 2 if the program couldn't be read or has a mistake, and 3 if the report couldn't be written.
A closed pipe, as with `| head`, ends it with 141, and running out of memory with 102.

## Reading the report
These are parts of [the report](examples/clinic.report) on [the example](examples/clinic.flow).

    leak 1: patient.diagnosis reaches log on line 23, through a decision
      32 | if patient.diagnosis == "measles" {  # patient.diagnosis is read, tested
      33 | alert();                             # decides whether alert is called
      23 | log("paging the isolation nurse");   # decides whether log is written

A **leak** is a private input and a public write that it reaches with no mask on the way. It gets
one chain. If the write is in a helper that other calls pass the input to, their lines follow it.
There may be more paths than these, so check the program again after you mend one.
[Allows](#where-each-input-may-go) make this rule, and the next, stricter for the inputs they name.

    release 2: age_band on line 30 releases patient.age to metrics on line 30
      30 | metrics(age_band(patient.age));  # patient.age is read, passed to age_band as age
      15 | return age / 10 * 10;            # returned
      30 | metrics(age_band(patient.age));  # comes back from age_band, MASKED, written to metrics

A **release** is a private input and a call of a mask whose result it affects. It names every
public write that the input goes on to reach from there, and its chain leads to the first.

    mask fn last_four(number), line 9
      its result, before it's cleared <- number (data)
      last_seen <- being called (decision), number (data)

With `--summaries`, each function's **summary** says what affects its result, the globals that it
sets and the outputs that it writes: as `data`, through a `decision`, or `masked`. If the function
can lead to an endless loop, its first line is `never returns`, or says what decides `whether it
returns`, if anything does.

## The language
    private input patient.ssn, patient.age;   // Confidential. A name may have dots in it.
    public input ward;                        // Not confidential.
    public output log;                        // What gets here is checked.
    private output chart;                     // Takes any input that no allow names.
    var visits = 0;                           // A global variable, which starts as a constant.

    mask fn last_four(number) {               // Approved: its result counts as public.
      return number % 10000;
    }

    fn main() {                               // The program starts here.
      let left = ward;
      while left > 0 {
        left = left - 1;
        if left == 3 { continue; } else if left > 9 { break; } else { visits = visits + 1; }
      }
      chart(patient.age);                     // Call an output to write any values to it.
      log("checked in", last_four(patient.ssn), visits);
    }

- Values are whole numbers, `"strings"` (with `\"`, `\\` and `\n`), `true` and `false`.
- From loosest to tightest, the operators are `or`, `and`, and then `== != < <= > >= + - * / %`,
  `not` and unary `-`, whose order makes no difference to the checker. Evaluation goes from left to
  right, `and` and `or` skip their right side when they can, and no operator fails.
- Arguments are passed by value, and functions may recurse. `return;`, or reaching the end, gives 0.
- Inputs can't be assigned. Declarations may be in any order, a `let` lasts to the end of its
  block, and no name may hide another.
- A comment runs from `//` to the end of its line. It's a mistake for one to hold U+000B, U+000C,
  U+0085, U+2028 or U+2029, since some editors would show the rest of it as a line of code.

A mask clears its result and nothing else. Its arguments stay private, what it writes or stores is
traced like any other code, and `if secret { log(last_four(1)); }` is a leak. Masks are trusted, so
one that returns its argument unchanged passes, and it's for the reviewer to read them.

A program gives up by entering an **endless loop**, which is a `while true` that no `break` or
`return` leaves. Whatever decides that also decides all that would have come afterward. A call that
can lead to such a loop, however many calls down, counts as the loop would in its place.

    fn halt() { while true { } }                // Never returns, so code after its call is dead.
    fn require(ok) { if not ok { halt(); } }    // May return or not, and `ok` decides.
    fn main() { require(secret > 0); log(1); }  // A leak.

A loop counts as `while true` if its whole condition is `true` or a whole number other than zero, with
any brackets, as in `while (1)`. `while 0`, `while -1`, `while not false` and `if 1` are ordinary.

Any other loop, and recursion by itself, is taken to end. The checker doesn't look for leaks through
whether they really do, or through timing, so `while secret > 0 { } log(1);` is called clean. It
doesn't work out values either, so `secret * 0` leaks. [NOTES.md](NOTES.md) has the finer rules.

## Debug code that's switched off
A **switch** is a global that's declared as `false`. A branch of an `if` or an `else if` is
**switched off** if its whole condition is a switch's name, with any brackets around it, and the
program can't turn that switch on.

    var debug = false;
    fn main() {
      if debug { log(card.number); }  // Not a leak.
    }

Its block is checked for names only, and the program is traced as though the branch weren't written.
So a call there doesn't count, a `break` or a `return` there leaves no loop, and an `else` that's
left alone always runs. The last remark names each such branch, and doesn't change the exit code.

    Switched off, so not traced: debug on line 3.

If a run can get to an assignment that gives the switch anything but `false`, such as `debug = true;`
or `debug = level > 2;`, its branches may run, so they're all traced like any others. Nothing else is
worked out: `not debug`, `debug == false`, `debug and ready`, `if false` and `while debug` are
ordinary conditions, and so is a local, a parameter or a global that's declared as `0`.

## Where each input may go
By itself, any mask clears any input for any output, and a private output takes anything. An
**allow** narrows that. It has three forms:

    allow card.number, card.cvv to gateway;               // To private outputs, in any way.
    allow card.number through last_four to receipt, log;  // By one mask, to these outputs.
    allow user.password through password_ok;              // By one mask, to every output.

Allows add up, in any order, and may repeat. `allow`, `through` and `to` can still be names.

An input that any allow names is **restricted**. It leaks at each write that it reaches, public or
private, unless the first form allows it that output, or every path there passes through the result
of a mask that's approved for that input and output. Any other mask counts as an ordinary function.
In [this example](examples/checkout.flow), card.cvv may only go to gateway, so
[its report](examples/checkout.report) has:

    leak 1: card.cvv reaches analytics on line 17, as data
      17 | analytics(last_four(card.cvv));  # card.cvv is read, passed to last_four as n
      11 | return n % 10000;                # returned
      17 | analytics(last_four(card.cvv));  # comes back from last_four, NOT APPROVED, written to analytics

    leak 2: card.cvv reaches db on line 18, as data
      18 | db(card.cvv);  # card.cvv is read, written to db

A release of a restricted input names just the writes, public or private, that its mask is approved
for. Any others get a closing remark, even if another mask prevents the leak, and so does an allow
that's never used. No remark changes the exit code.

    last_four on line 17 isn't approved to release card.cvv to analytics on line 17.
    Never used: the allow on line 8.

## Large programs
There's no limit on size. A program of 100,000 functions or lines takes a few seconds at most, if it
has two inputs and no globals, however many locals it has. The exceptions are in this section. Times
are for four cores.

Work grows with the **square** of the size if many inputs, parameters, globals or calls of masks flow
into the same code. It also grows with the locals times the depth of the blocks that assign them,
and with the leaks times the calls that lead to them.

| Program | With 1,000 | With 3,000 |
|-|-|-|
| Handlers that each add a masked value to one global | 0.6 s, 0.2 GB | 5 s, 1.9 GB |
| Handlers that each do `digest = hash(digest + secret);` | 1 s, 0.4 GB | 11 s, 3.7 GB |
| Calls in a row like `require(m(secret));`, where `m` is a mask | 0.3 s, 0.2 GB | 3 s, 1.3 GB |
| Parameters that are all given a secret, and added up in turn | 0.1 s, 0.05 GB | 0.7 s, 0.4 GB |
| Locals that are declared first, and assigned 999 blocks deep | 0.4 s, 0.2 GB | 0.9 s, 0.7 GB |
| Functions that each log a secret and call the next | 0.04 s, 0.02 GB | 0.2 s, 0.05 GB |

Many leaks along one chain make **the report itself** grow with the square, since each repeats the
chain so far, and so do many releases. After `let x = secret;`, 1,000 lines of `x = x + 1; log(x);`
print 43 MB, and 3,000 print 383 MB.

Work grows **faster than the square** where several of those things grow at once. These are the
shapes that are known to. In the first three, each handler adds to its own global counter and calls
one helper that may reset them all, and main picks handlers in a loop.

| Program | Size | Takes | Twice the size takes |
|-|-|-|-|
| Counters, one of which gets a secret | 100 | 0.4 s, 0.3 GB | 4 s, 2 GB |
| The same, if a function that main calls picks the handler | 100 | 3 s, 0.6 GB | 48 s, 4.5 GB |
| Counters with `--summaries`, even if none gets a secret | 100 | 4 s, 0.6 GB | 56 s, 4.7 GB |
| Handlers that mask one global into another | 800, with 20 globals | 2.5 s, 0.6 GB | 19 s, 4.3 GB |
| A tree of calls that do that, in a loop | 400, with 50 globals | 1.2 s, 0.3 GB | 10 s, 1.7 GB |
| Many secrets in a digest that handlers mask again | 200 of each | 2 s, 0.04 GB | 20 s, 0.15 GB |
| Many secrets, and many leaks along one chain | 200 of each | 1 s, prints 0.2 GB | 10 s, prints 1.4 GB |

Without `--summaries`, globals that no private input gets to only cost the square, so 300 of those
counters take 0.1 s, and 1,000 take 1 s and 1 GB. Where an input gets to is estimated first, and
globals that are wrongly counted in cost as much as if it did.

A restricted input is traced again for each set of masks that's approved for an output which it
reaches with no mask, or by one that isn't approved. With 10,000 lines, 20 restricted inputs and 10
masks, that took from 0.1 to 4 s on four cores. The exception was a program in which every input
goes through 2,450 functions that mix ten globals, and then through all the masks. That took 4 s
with 10 different sets of approved masks, 13 s with about 180, and 44 s and 1.5 GB with about 640.

## What's proved, and what's tested
The checker turns the source into a graph of direct dependencies, and finds paths in that graph.
Finding the paths is proved. Building the graph and printing the report are only tested, so a clean
report isn't a proof that the source has no leak.

**Proved,** of the graph that was built, in any run that finishes:
- No path from a private input is missed, even through recursion, and none is invented. A path that
  comes out of a function does so by the call that it went in by.
- Every private input that the graph gives to main is traced, and no other input is.
- An input needs a mask for every public output. It needs one for a private output just when it's
  restricted and isn't allowed there without one.
- For a restricted input and an output, a mask is approved just when an allow says so. For any other
  input, every mask is.
- A write is a leak just when the input needs a mask there, and some path gets there with no
  approved mask on it. Nothing else clears a value. So whatever the allows say, a public write that
  an input reaches with no mask at all is a leak.
- A leak is `as data` just when one of those paths has no decision on it. The path that's kept for
  its chain does lead to the write in that way.
- A leak's other calls are exactly the other lines that pass the input, uncleared, into a call that
  the write is inside.
- Exactly the calls of masks that an input passes through are found. Each comes with exactly the
  writes that the input goes on to reach and needs a mask for, split by whether that mask is approved.
- The outputs that a restricted input reaches, and the masks that it reaches them by, are found
  exactly. These are what an allow is judged by, to see if it's used.
- With `--summaries`, what each function's inputs affect is found exactly: its result, its globals
  and the outputs that it or its callees write. This is what the summaries are printed from.
- Once the command line is accepted, the exit code is 0 only if the program was checked and no leak
  was found. It's 1 only if a leak was found. A program with a mistake that the checker finds gets 2,
  and one that's checked gets 0, 1 or 3.

**Only tested:**
- Reading the file, parsing it, and working out what each allow permits.
- Everything about switches, since their branches are taken out before the graph is built.
- That the graph has the source's real dependencies, with all the inputs that main can read, and the
  right inputs and outputs marked as private. That includes which calls can lead to an endless loop,
  and what they decide or leave dead.
- That each mask's result is marked as that in the graph, and nothing else is. A wrong mark could
  clear a value that no mask returned, or leave a mask off the inventory.
- All that's printed: the steps of a chain, the order of the findings, that none is listed twice,
  which calls are shown as releases, and which allows as unused.
- That a mistaken command line gets exit code 2, as does a file that can't be opened or isn't UTF-8,
  and that 3 means a lost report.
- That a valid program is accepted, and that a run finishes without a panic.
- That `--summaries` changes nothing in the rest of the report, and all that's said about speed.

Besides examples, the tests draw random programs. They have recursion, endless loops, public and
private outputs, every kind of statement, and unbracketed mixes of `and`, `or`, `not` and `+`. Each
has four functions.
- They're run with different secrets. Whatever differs in their public outputs has to be at a
  reported leak or release, and at a leak if the masks' results are held fixed. A run that's going
  round an endless loop in silence counts as having written all that it ever will.
- Moving each empty endless loop into a helper, with or without its condition, has to leave the same
  leaks and releases. Brackets around the conditions have to change nothing that's found, and nor
  may a number other than zero for the `true` of a loop.
- The printed leaks, other calls, releases, closing remarks and summaries have to be exactly those
  of a plain model, which shares no code with the checker but follows the same rules in NOTES.md.
- They're drawn with allows too, and go through the runs and the model above. In the runs, each
  output is watched by itself, with just its approved masks held fixed. Each leak, with its chain,
  has to be the one found when the other masks are written as plain functions. No leak that was
  there without the allows may be missing.
- They're drawn with switches too, some of which they assign. The runs skip nothing, and whatever
  differs still has to be reported. The remark has to name just the branches that a plain model takes
  out, and the leaks, releases, other remarks and summaries have to be the model's without them.
- Each printed chain is replayed in that model, note by note, and has to come out of each call that
  it goes through by that same call. Each row has to quote the line whose number it gives.
- They're also spread out with one token to a line, where each step has to point at the name or
  keyword that it's about. And any mix of line endings has to give the same report.

The built command is also tried on programs of 100,000 functions or lines, on the deepest nesting,
on 10,000 lines with 200 different sets of approved masks, and on 50,000 switches that turn each
other on. It's tried on 100,000 locals with each kind of jump, on 300 counters, and on drawn programs
that mask values again. Each has 20 s. The other figures above, and all memory, were measured by hand.
