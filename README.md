# flowcheck

flowcheck tells a privacy reviewer whether a program's confidential fields can influence its logs.
The program is written in a small language, in which it marks its private inputs, its public outputs
and the masking functions that are approved to hide a value. flowcheck reads it without running it.
It prints each leak as a chain of source lines, even if the leak is only through a condition, and it
lists every release through a mask.

## Checking a program
This program is in [examples/signup.flow](examples/signup.flow). It logs the last four digits of a
phone number, which is approved. It also gives away whether the user is under 18, which isn't.

    private input user.age, user.phone;
    public output log;

    mask fn last_four(number) {
      return number % 10000;
    }

    fn main() {
      log("texted", last_four(user.phone));
      if user.age < 18 {
        log("asked a parent");
      }
    }

From the top of this project, build the command and give it the program:

    stet release -o out/flowcheck
    out/flowcheck examples/signup.flow

It prints this report, and exits with 1:

    LEAKS

    leak 1: user.age reaches log on line 11, through a decision
      10 | if user.age < 18 {      # user.age is read, tested
      11 | log("asked a parent");  # decides whether log is written

    APPROVED RELEASES

    release 1: last_four on line 9 releases user.phone to log on line 9
       9 | log("texted", last_four(user.phone));  # user.phone is read, passed to last_four as number
       5 | return number % 10000;                 # returned
       9 | log("texted", last_four(user.phone));  # comes back from last_four, MASKED, written to log

    Found 1 leak and 1 approved release.

A **leak** is a private input and a public write that it reaches with no mask on the way. It gets
one chain. If the write is in a helper that other calls pass the input to, their lines follow it.
There may be more paths than these, so check the program again after you mend one.

A **release** is a private input and a call of a mask whose result it affects. It names every
public write that the input goes on to reach from there, and its chain leads to the first.
[Allows](#where-each-input-may-go) make both of these rules stricter for the inputs that they name.

If you add `--summaries`, the report begins with a **summary** of each function. That says what
affects its result, the globals that it sets and the outputs that it writes: as `data`, through a
`decision`, or `masked`. If the function can lead to an endless loop, its first line is `never
returns`, or says what decides `whether it returns`, if anything does. This is the summary of main:

    fn main(), line 8
      log <- being called (decision), user.age (decision), user.phone (masked)

Give `-` as the file to read standard input. The exit code is 0 if nothing leaks, 1 if something
does, 2 if the program couldn't be read or has a mistake, and 3 if the report couldn't be written.
A closed pipe, as with `| head`, ends the command with 141, and running out of memory with 102.

There's also [a longer example](examples/clinic.flow), with [its report](examples/clinic.report).

## The language
This program has each kind of declaration and statement, apart from the allows that come later.

    private input patient.ssn, patient.age;   // Confidential. A name may have dots in it.
    public input ward;                        // Not confidential.
    public output log;                        // What gets here is checked.
    private output chart;                     // Takes any input that no allow names.
    var visits = 0;                           // A global variable, which starts as a constant.

    mask fn last_four(number) {               // Approved: its result counts as public.
      return number % 10000;
    }

    fn main() {                               // The program starts here.
      let left = ward;
      while left > 0 {
        left = left - 1;
        if left == 3 { continue; } else if left > 9 { break; } else { visits = visits + 1; }
      }
      chart(patient.age);                     // Call an output to write any values to it.
      log("checked in", last_four(patient.ssn), visits);
    }

- Values are whole numbers, `"strings"` (with `\"`, `\\` and `\n`), `true` and `false`.
- From loosest to tightest, the operators are `or`, `and`, and then `== != < <= > >= + - * / %`,
  `not` and unary `-`, whose order makes no difference to the checker. Evaluation goes from left to
  right, `and` and `or` skip their right side when they can, and no operator fails.
- Arguments are passed by value, and functions may recurse. `return;`, or reaching the end, gives 0.
- Inputs can't be assigned. Declarations may be in any order, a `let` lasts to the end of its
  block, and no name may hide another.
- A comment runs from `//` to the end of its line. It's a mistake for one to hold U+000B, U+000C,
  U+0085, U+2028 or U+2029, since some editors would show the rest of it as a line of code.

A mask clears its result and nothing else. Its arguments stay private, what it writes or stores is
traced like any other code, and `if secret { log(last_four(1)); }` is a leak. Masks are trusted, so
one that returns its argument unchanged passes, and it's for the reviewer to read them.

A program gives up by entering an **endless loop**, which is a `while true` that no `break` or
`return` leaves. Whatever decides that also decides all that would have come afterward. A call that
can lead to such a loop, however many calls down, counts as the loop would in its place.

    fn halt() { while true { } }                // Never returns, so code after its call is dead.
    fn require(ok) { if not ok { halt(); } }    // May return or not, and `ok` decides.
    fn main() { require(secret > 0); log(1); }  // A leak.

A loop counts as `while true` if its whole condition is `true` or a whole number other than zero,
with any brackets, as in `while (1)`. `while 0`, `while -1`, `while not false` and `if 1` are
ordinary.

Any other loop, and recursion by itself, is taken to end. The checker doesn't look for leaks through
whether they really do, or through timing, so `while secret > 0 { } log(1);` is called clean. It
doesn't work out values either, so `secret * 0` leaks. [NOTES.md](NOTES.md) has the finer rules.

## Debug code that's switched off
A **switch** is a global that's declared as `false`. A branch of an `if` or an `else if` is
**switched off** if its whole condition is a switch's name, with or without brackets, and the
program can't turn that switch on.

    var debug = false;
    fn main() {
      if debug { log(card.number); }  // Not a leak.
    }

Its block is checked for names only, and the program is traced as though the branch weren't written.
So a call there doesn't count, a `break` or a `return` there leaves no loop, and an `else` that's
left alone always runs. The last remark names each such branch, and doesn't change the exit code.

    Switched off, so not traced: debug on line 3.

If a run can get to an assignment that gives the switch anything but `false`, such as `debug = true;`
or `debug = level > 2;`, its branches may run, so they're all traced like any others. Nothing else is
worked out: `not debug`, `debug == false`, `debug and ready`, `if false` and `while debug` are
ordinary conditions, and so is a local, a parameter or a global that's declared as `0`.

## Where each input may go
By itself, any mask clears any input for any output, and a private output takes anything. An
**allow** narrows that. It has three forms:

    allow card.number, card.cvv to gateway;               // To private outputs, in any way.
    allow card.number through last_four to receipt, log;  // By one mask, to these outputs.
    allow user.password through password_ok;              // By one mask, to every output.

Allows add up, in any order, and may repeat. `allow`, `through` and `to` can still be names.

An input that any allow names is **restricted**. It leaks at each write that it reaches, public or
private, unless the first form allows it that output, or every path there passes through the result
of a mask that's approved for that input and output. Any other mask counts as an ordinary function.
In [this example](examples/checkout.flow), card.cvv may only go to gateway, so
[its report](examples/checkout.report) has these leaks:

    leak 1: card.cvv reaches analytics on line 17, as data
      17 | analytics(last_four(card.cvv));  # card.cvv is read, passed to last_four as n
      11 | return n % 10000;                # returned
      17 | analytics(last_four(card.cvv));  # comes back from last_four, NOT APPROVED, written to analytics

    leak 2: card.cvv reaches db on line 18, as data
      18 | db(card.cvv);  # card.cvv is read, written to db

A release of a restricted input names just the writes, public or private, that its mask is approved
for. Any others get a closing remark, even if another mask prevents the leak, and so does an allow
that's never used. No remark changes the exit code.

    last_four on line 17 isn't approved to release card.cvv to analytics on line 17.
    Never used: the allow on line 8.

## Large programs
There's no limit on size. A program of 100,000 functions or lines takes a few seconds at most, if it
has two inputs and no globals, however many locals it has. These are the exceptions, with times that
were measured by hand on four cores.

- Work grows with the square of the size if many inputs, parameters, globals or calls of masks flow
  into the same code. For instance, 1,000 handlers that each mask one global again take 1 s and
  0.4 GB, and 3,000 take 11 s and 3.7 GB. It also grows with the locals times the depth of the blocks
  that assign them, and with the leaks times the calls that lead to them.
- The report itself grows with the square if many leaks or releases lie along one chain, since each
  repeats the chain so far. A thousand such leaks print 43 MB.
- Work grows faster than the square if several of those things grow at once, and then a few hundred
  of each can take a minute and 5 GB. That's known to happen with many handlers or calls that mask
  one global into another, and with many secrets that are masked again or leak along one chain.
- It also happens with many globals that one helper may reset, if a secret gets to one of them or you
  ask for `--summaries`. Otherwise they only cost the square. Where a secret gets to is estimated
  first, and globals that are wrongly counted in cost as much as if it did.
- A restricted input is traced again for each set of masks that's approved for an output which it
  reaches with no mask, or by one that isn't approved. With 10,000 lines, 20 such inputs and 10
  masks, that usually takes under 4 s. The worst case that was found, with 640 sets, took 44 s and
  1.5 GB.

## What's proved, and what's tested
The checker turns the source into a graph of direct dependencies, and finds paths in that graph.
Finding the paths is proved. Building the graph and printing the report are only tested, so a clean
report isn't a proof that the source has no leak.

These are **proved** of the graph that was built, in any run that finishes:
- No path from a private input is missed, even through recursion, and none is invented. A path that
  comes out of a function does so by the call that it went in by.
- Every private input that the graph gives to main is traced, and no other input is.
- An input needs a mask for every public output. It needs one for a private output just when it's
  restricted and isn't allowed there without one.
- For a restricted input and an output, a mask is approved just when an allow says so. For any other
  input, every mask is.
- A write is a leak just when the input needs a mask there, and some path gets there with no
  approved mask on it. Nothing else clears a value. So whatever the allows say, a public write that
  an input reaches with no mask at all is a leak.
- A leak is `as data` just when one of those paths has no decision on it. The path that's kept for
  its chain does lead to the write in that way.
- A leak's other calls are exactly the other lines that pass the input, uncleared, into a call that
  the write is inside.
- Exactly the calls of masks that an input passes through are found. Each comes with exactly the
  writes that the input goes on to reach and needs a mask for, split by whether that mask is
  approved.
- The outputs that a restricted input reaches, and the masks that it reaches them by, are found
  exactly. These are what an allow is judged by, to see if it's used.
- With `--summaries`, what each function's inputs affect is found exactly: its result, its globals
  and the outputs that it or its callees write. This is what the summaries are printed from.
- Once the command line is accepted, the exit code is 0 only if the program was checked and no leak
  was found. It's 1 only if a leak was found. A program with a mistake that the checker finds gets 2,
  and one that's checked gets 0, 1 or 3.

These are **only tested:**
- The file is read and parsed correctly, and so is what each allow permits.
- The right branches are switched off, and are taken out before the graph is built.
- The graph has the source's real dependencies, with all the inputs that main can read, and the right
  inputs and outputs marked as private. That includes which calls can lead to an endless loop, and
  what they decide or leave dead.
- Each mask's result is marked as that in the graph, and nothing else is. A wrong mark could clear a
  value that no mask returned, or leave a mask off the inventory.
- What's printed is what was found. That covers the steps of a chain, the order of the findings, that
  none is listed twice, which calls are shown as releases, and which allows as unused.
- A mistaken command line gets exit code 2, as does a file that can't be opened or isn't UTF-8, and 3
  means a lost report.
- A valid program is accepted, and a run finishes without a panic.
- `--summaries` changes nothing in the rest of the report, not even a chain.
- Large programs of many shapes finish within 20 s each. Their memory isn't tested.

Besides examples, the tests draw small random programs. They run each with different secrets, to see
that whatever differs was reported, and they compare its report with that of a slow, plain model,
which shares no code with the checker. `stet prove` checks the proofs, and `stet test --scripts` runs
the tests, including those on large programs.
