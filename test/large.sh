#!/bin/sh
# Runs the built program, $PROGRAM, on large programs of the shapes that could overflow its stack or
# take far too long. Each takes a few seconds at most. locals.sh has those with many locals, and
# masks.sh those that mask values again.
set -eu
. "$(dirname "$0")/helpers.sh"

{
  echo 'fn main() { log(f0(s)); } fn f100000(x) { if p { return f0(x); } return x; }'
  repeat 100000 'fn f\1(x) { return f\2(x); }'
} | expect_found 'a long cycle of calls' '1 leak and no approved releases'

{
  echo 'fn main() { let v0 = s;'
  repeat 100000 'let v\2 = 0; if p { v\2 = v\1; }'
  echo 'log(v100000); }'
} | expect_found 'a long function' '1 leak and no approved releases'

{
  echo 'fn main() { if s { return; }'
  repeat 100000 'if p { return; } log(1);'
  echo '}'
} | expect_found 'many early returns' '100,000 leaks and no approved releases'

{
  echo 'fn info(x) { log(x); } fn main() {'
  repeat 50000 'info(s); info(m(s));'
  echo '}'
} | expect_found 'many calls of one helper' '1 leak and 50,000 approved releases'

{
  echo 'fn main() { let x = 0;'
  repeat 999 'while p { x = x + 1;'
  echo 'x = s;'
  repeat 999 '}'
  echo 'log(x); }'
} | expect_found 'the deepest nesting of blocks' '1 leak and no approved releases'

{
  echo 'fn same(x) { return x; } fn main() { log('
  repeat 998 'same(p or p and'
  echo 's'
  repeat 998 ')'
  echo '); }'
} | expect_found 'the deepest nesting of calls' '1 leak and no approved releases'

halting='fn halt() { while true {} } fn require(ok) { if not ok { halt(); } }'

{
  echo "$halting fn main() { require(s);"
  repeat 100000 'let v\1 = p; require(v\1);'
  echo 'log(1); }'
} | expect_found 'many calls that may not return' '1 leak and no approved releases'

{
  echo "$halting fn main() { f0(s); log(1); } fn f100000(x) { require(x); }"
  repeat 100000 'fn f\1(x) { f\2(x); }'
} | expect_found 'a long chain of calls that may not return' '1 leak and no approved releases'

{
  echo "$halting fn main() { if s { f0(); log(s); } log(1); } fn f100000() { all(); halt(); }"
  repeat 100000 'fn f\1() { f\2(); }'
  echo 'fn all() {'
  repeat 100000 'if p { f\1(); }'
  echo '}'
} | expect_found 'a long cycle of calls that never return' '1 leak and no approved releases'

{
  echo "$halting fn same(x) { return x; } fn main() { if s { log(s,"
  repeat 997 'same(s +'
  echo 'halt()'
  repeat 997 ')'
  echo '); } log(1); }'
} | expect_found 'the deepest call that never returns' '1 leak and no approved releases'

# Twenty inputs may each pass through any of ten masks, on their way to each of ten outputs. Every
# input and output has its own set of approved masks, and half of those sets have the first mask.
{
  repeat 20 'private input r\1;'
  repeat 10 'private output o\1; mask fn m\1(x) { return x; }'
  seq 0 199 | awk '{
    for (mask = 0; mask < 10; mask++) if (int(($1 * 5 + 1) / 2 ^ mask) % 2)
      print "allow r" int($1 / 10) " through m" mask " to o" $1 % 10 ";"
  }'
  echo 'fn main() { let x = 0;'
  repeat 20 'x = x + r\1;'
  echo 'x = m0(f(x));'
  repeat 9 'if p { x = m\2(x); }'
  repeat 10 'o\1(x);'
  echo '} fn f(x) {'
  repeat 10000 'if p { x = x + 1; }'
  echo 'return x; }'
} | expect_found 'many sets of approved masks' '100 leaks and 172 approved releases'

{
  echo 'var debug = false; fn main() { log(s);'
  repeat 50000 'if debug { log(s); }'
  repeat 50000 'if debug { log(s); } else'
  echo '{ log(s); } }'
} | expect_found 'many switched-off branches' '2 leaks and no approved releases'

{
  echo 'var debug = false; fn main() {'
  repeat 999 'if debug { log(s); } else {'
  echo 'log(s);'
  repeat 999 '}'
  echo '}'
} | expect_found 'the deepest switched-off branch' '1 leak and no approved releases'

# Each switch is turned on under the one before it, but further up in the source. They're all reset
# first, since tracing so many of main's own inputs into each other takes quadratic time.
{
  repeat 50001 'var d\1 = false;'
  echo 'fn main() {'
  repeat 50001 'd\1 = false;'
  echo 'while p { if d50000 { log(s); }'
  repeat 50000 'if d\1 { d\2 = true; }' | sort -k 2.2 -n -r
  echo 'd0 = p; } }'
} | expect_found 'a long chain of switches' '1 leak and no approved releases'

# These would take far longer with --summaries, which has to say what every global affects.
for count in 200 300; do
  {
    repeat $count 'var g\1 = 0;'
    echo 'fn check() { if 0'
    repeat $count '+ g\1'
    echo '> 100 {'
    repeat $count 'g\1 = 0;'
    echo '} }'
    repeat $count 'fn h\1() { g\1 = g\1 + 1; check(); }'
    echo 'fn main() { while true {'
    repeat $count 'if p == \1 { h\1(); }'
    echo 'log(s); } }'
  } | expect_last_line "$count counters that one helper resets" '1 leak and no approved releases'
done
