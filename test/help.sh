#!/bin/sh
# --help prints the usage and exits with 0, with no terminal. It ends the program from inside main,
# so a test that calls main can't see its exit code.
set -e
usage=$("$PROGRAM" --help </dev/null)
case "$usage" in
  "usage: six-suspects [options]"*"--seed N"*) ;;
  *) echo "it printed: $usage" >&2; exit 1 ;;
esac
