#!/bin/sh
# A report that can't be written ends the program with exit code 3.
set -eu

if [ ! -c /dev/full ]; then
  echo "this machine has no /dev/full" > "$SKIP_FILE"
  exit 0
fi

code=0
"$PROGRAM" - < "$(dirname "$0")/../examples/spring-release.json" > /dev/full 2> err || code=$?
[ "$code" = 3 ]
