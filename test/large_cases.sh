#!/bin/sh
# Each study in large_cases/ has the report that the owner gave for it with --large, and takes under
# 10 s. Only half-of-100-million-cars isn't the owner's. Its figures are from the model in
# large_100_million_against_model.py.
set -eu

for study in "$(dirname "$0")"/large_cases/*.json; do
  timeout 10 "$PROGRAM" --large "$study" > out 2> err || {
    echo "$(basename "$study") ended with $?, where 124 means that it took too long"
    cat err
    exit 1
  }
  diff "${study%.json}.txt" out
  diff /dev/null err
done
