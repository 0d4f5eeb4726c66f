#!/bin/sh
# Runs the built program, $PROGRAM, on functions of 100,000 lines with a local for each. It tries
# each place to declare them with each way for paths to part and meet.
set -eu
. "$(dirname "$0")/helpers.sh"

found='1 leak and no approved releases'
opening='fn halt() { while true {} } fn main() { let x = 0;'

# In each, SET stands for giving the line's local a value.
for line in \
  'SET if v\1 { return; }' \
  'SET if v\1 { continue; }' \
  'SET if v\1 { break; }' \
  'SET if v\1 { halt(); }' \
  'if p { SET x = v\1; continue; }' \
  'while p { SET x = v\1; }' \
  'if p { SET x = v\1; } else'
do
  declaring="${line%SET*}let v\\1 = s;${line#*SET}"
  assigning="${line%SET*}v\\1 = s;${line#*SET}"

  {
    echo "$opening while p {"
    repeat 100000 "$declaring"
    echo 'if p {} } log(x + s); }'
  } | expect_found "in a loop, $declaring" "$found"

  {
    echo "$opening"
    repeat 100000 'let v\1 = 0;'
    echo 'while p {'
    repeat 100000 "$assigning"
    echo 'if p {} } log(x + s); }'
  } | expect_found "in a loop, $assigning" "$found"

  {
    echo "$opening"
    repeat 990 'while p {'
    repeat 100000 "$declaring"
    echo 'if p {}'
    repeat 990 '}'
    echo 'log(x + s); }'
  } | expect_found "in the deepest loop, $declaring" "$found"
done

# In these, no local is given the private input.
{
  echo 'fn main() {'
  repeat 100000 'let v\1 = p; if v\1 { return; }'
  echo 'log(s); }'
} | expect_found 'many locals and returns' "$found"

{
  echo 'fn main() { while p {'
  repeat 100000 'let v\1 = p; if v\1 { continue; }'
  echo '} log(s); }'
} | expect_found 'many locals and continues' "$found"

{
  echo 'fn main() { while p {'
  repeat 100000 'if p == \1 { let v\1 = p; log(v\1); } else'
  echo '{} } log(s); }'
} | expect_found 'a local in each of many branches' "$found"
