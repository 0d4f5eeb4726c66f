# What the scripts on large programs share.

# Prints a line so many times. In it, \1 stands for the line's index and \2 for the next.
repeat() {
  seq "$1" | awk '{ print $1 - 1, $1 }' | sed -E "s/(.*) (.*)/$2/"
}

# No program should take more than a few seconds. The rest is for a slow or busy machine.
seconds=20

# Checks the program on standard input, and compares the last line of the report. It takes a name
# for the program, what should be found in it, and then any options for the command.
expect_last_line() {
  name=$1 expected=$2
  shift 2
  echo 'private input s; public input p; public output log; mask fn m(x) { return x; }' > in.flow
  cat >> in.flow
  code=0
  timeout "$seconds" "$PROGRAM" "$@" in.flow > out || code=$?
  case $expected in 'no leaks'*) expected_code=0 ;; *) expected_code=1 ;; esac
  if [ "$code" != "$expected_code" ] || [ "$(tail -n 1 out)" != "Found $expected." ]; then
    printf '%s\n' "$name: expected $expected, but got exit code $code and: $(tail -n 1 out)"
    exit 1
  fi
}

# Most programs are checked with --summaries, since that makes the command do all of its work.
expect_found() {
  expect_last_line "$1" "$2" --summaries
}
