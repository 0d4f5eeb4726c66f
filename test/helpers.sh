# What the scripts on large programs share.

# Prints a line so many times. In it, \1 stands for the line's index and \2 for the next.
repeat() {
  seq "$1" | awk '{ print $1 - 1, $1 }' | sed -E "s/(.*) (.*)/$2/"
}

options=--summaries

# No program should take more than a few seconds. The rest is for a slow or busy machine.
seconds=20

# Checks the program on standard input, and compares the last line of the report.
expect_found() {
  echo 'private input s; public input p; public output log; mask fn m(x) { return x; }' > in.flow
  cat >> in.flow
  code=0
  timeout "$seconds" "$PROGRAM" $options in.flow > out || code=$?
  case $2 in 'no leaks'*) expected_code=0 ;; *) expected_code=1 ;; esac
  if [ "$code" != "$expected_code" ] || [ "$(tail -n 1 out)" != "Found $2." ]; then
    printf '%s\n' "$1: expected $2, but got exit code $code and: $(tail -n 1 out)"
    exit 1
  fi
}
