#!/bin/sh
# Gives the built server its roster in ways that a simulated disk can't.
set -eu

# Fails unless the server exits with 2, for a bad roster. One that starts is stopped.
expect_refused() {
  status=0
  timeout -s KILL 10 "$PROGRAM" --listen "127.0.0.1:$PORT" --roster "$1" --data data || status=$?
  [ "$status" = 2 ] || { echo "the roster in $1 gave $status, and not 2" >&2; exit 1; }
}

printf 'ann 1 0123456789abcdef-new\nann 0 0123456789abcdef-old\n' | expect_refused /dev/stdin
