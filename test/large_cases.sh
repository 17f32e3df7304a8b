#!/bin/sh
# Each study in large_cases/ has the report that the owner gave for it with --large.
set -eu

for study in "$(dirname "$0")"/large_cases/*.json; do
  "$PROGRAM" --large "$study" > out 2> err
  diff "${study%.json}.txt" out
  diff /dev/null err
done
