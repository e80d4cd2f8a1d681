#!/bin/sh
# Gives the built server its roster in ways that a simulated disk can't.
set -eu

# Fails unless the server exits with 2, for a bad roster. One that starts is stopped.
expect_refused() {
  status=0
  timeout -s KILL 10 "$PROGRAM" --listen "127.0.0.1:$PORT" --roster "$1" --data data || status=$?
  [ "$status" = 2 ] || { echo "the roster in $1 gave $status, and not 2" >&2; exit 1; }
}

# No roster with an unknown role is taken, however it arrives and whoever has that role.
mkfifo fifo
ln -s file link
for name_and_role in 'ann 0' 'ann 4' 'zed 9'; do
  printf 'ann 1 0123456789abcdef-ann\n%s 0123456789abcdef-new\n' "$name_and_role" > file
  expect_refused file
  expect_refused link
  expect_refused /dev/stdin < file
  cat file | expect_refused /dev/stdin

  # This holds the named pipe open, so that writing to it doesn't wait for a reader.
  exec 3<> fifo
  cat file >&3
  expect_refused fifo 3>&-
  exec 3>&-
done

# A sound roster can be reached through a link. The server then runs until it's stopped.
echo 'ann 1 0123456789abcdef-ann' > file
timeout 20 "$PROGRAM" --listen "127.0.0.1:$PORT" --roster link --data data > fifo &
read -r line < fifo
kill $!
wait $! || true
[ "$line" = "listening on 127.0.0.1:$PORT" ]
