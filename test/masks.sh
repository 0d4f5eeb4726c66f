#!/bin/sh
# Runs the built program, $PROGRAM, on drawn programs in which many functions mask what others have
# masked. It tries each shape of calls with several numbers of globals.
set -eu
. "$(dirname "$0")/helpers.sh"

# Function n is called by one that comes before it, which `shape` picks.
draw() {
  awk -v shape="$1" -v globals="$2" -v count="$3" '
    function below(limit) { seed = (seed * 75 + 74) % 65537; return seed % limit }
    function global() { return "g" below(globals) }
    function caller(n) {
      if (shape == "flat") return 0
      if (shape == "chain") return n - 1
      return shape == "tree" ? int((n - 1) / 2) : below(n)
    }
    BEGIN {
      for (n = 0; n < globals; n++) print "var g" n " = 0;"
      for (n = 1; n < count; n++) {
        from = caller(n)
        calls[from] = calls[from] " if p { f" n "(); }"
        if (shape == "cycles" && below(8) == 0) calls[n] = " if p { f" below(n) "(); }"
      }

      for (n = 0; n < count; n++) {
        print "fn f" n "() { if p { " global() " = m(s + " global() "); }" calls[n] " }"
      }

      print "fn main() { while p { f0(); log(" global() "); } }"
    }'
}

for shape in flat chain tree cycles; do
  for size in '1 900' '4 450' '12 300'; do
    draw $shape $size | expect_found "$shape $size" "no leaks and ${size#* } approved releases"
  done
done
