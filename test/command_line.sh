#!/bin/sh
# Runs the built program, PROGRAM, with arguments and no terminal.
set -eux

"$PROGRAM" --help < /dev/null > output 2> errors
diff - output << END
usage: pawprints
Raid the kitchen on four muddy feet, and get home in your own pawprints.
  -h, --help
END
test ! -s errors

code=0
"$PROGRAM" manor < /dev/null > output 2> errors || code=$?
test "$code" = 2
echo "pawprints: it doesn't take any operands (see --help)" | diff - errors
test ! -s output
