#!/bin/sh
# Runs the built program, $PROGRAM, on programs in which many functions mask what others have
# masked. It draws each shape of calls with several numbers of globals, and then tries three more.
set -eu
. "$(dirname "$0")/helpers.sh"

# Function n is called by one that comes before it, which `shape` picks.
draw() {
  awk -v shape="$1" -v globals="$2" -v count="$3" '
    function below(limit) { seed = (seed * 75 + 74) % 65537; return seed % limit }
    function global() { return "g" below(globals) }
    function caller(n) {
      if (shape == "flat") return 0
      if (shape == "chain") return n - 1
      return shape == "tree" ? int((n - 1) / 2) : below(n)
    }
    BEGIN {
      for (n = 0; n < globals; n++) print "var g" n " = 0;"
      for (n = 1; n < count; n++) {
        from = caller(n)
        calls[from] = calls[from] " if p { f" n "(); }"
        if (shape == "cycles" && below(8) == 0) calls[n] = " if p { f" below(n) "(); }"
      }

      for (n = 0; n < count; n++) {
        print "fn f" n "() { if p { " global() " = m(s + " global() "); }" calls[n] " }"
      }

      print "fn main() { while p { f0(); log(" global() "); } }"
    }'
}

for shape in flat chain tree cycles; do
  for size in '1 900' '4 450' '12 300'; do
    draw $shape $size | expect_found "$shape $size" "no leaks and ${size#* } approved releases"
  done
done

{
  echo 'var digest = 0;'
  repeat 1000 'fn h\1() { digest = m(digest + s); }'
  echo 'fn handle() {'
  repeat 1000 'if p == \1 { h\1(); }'
  echo '} fn main() { while true { handle(); log(digest); } }'
} | expect_found 'a digest that many handlers mask again' 'no leaks and 1,000 approved releases'

{
  repeat 20 'var g\1 = 0;'
  seq 0 799 | awk '{
    print "fn h" $1 "(x) { let y = x + g" $1 * 7 % 20 ";"
    print "g" $1 * $1 % 797 % 20 " = " ($1 % 3 ? "y + 1" : "m(s + y)") "; log(y); }"
  }'
  echo 'fn handle() {'
  repeat 800 'if p == \1 { h\1(p); }'
  echo '} fn main() { while true { handle(); } }'
} | expect_found 'twenty globals that are masked again' 'no leaks and 267 approved releases'

{
  repeat 50 'var g\1 = 0;'
  seq 400 | awk '{
    print "fn f" $1 "(a, b) { let c = a + g" $1 * 7 % 50 ";"
    print "if b > 1 { g" $1 * $1 % 397 % 50 " = m(c); } return c"
    for (child = 2 * $1; child <= 2 * $1 + 1 && child <= 400; child++) print "+ f" child "(c, b)"
    print "; }"
  }'
  echo 'fn main() { log(f1(s, p)); }'
} | expect_found 'a tree of calls that mask globals again' '1 leak and 400 approved releases'
