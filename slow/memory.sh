#!/bin/sh
# Runs each search for a few minutes on a message that it can't finish, and checks its peak memory.
# The gate doesn't run this. After `stet build`, run it as `PROGRAM=tmp/main slow/memory.sh`.
# It needs GNU time.
set -eu

limit_kb=$((512 * 1024))
folder=$(mktemp -d)
trap 'rm -r "$folder"' EXIT
failures=0

# Plans the message in a file at some effort, and checks the exit code and the memory.
check() {
  name=$1 effort=$2 expected_code=$3 code=0
  command time -f %M -o "$folder/peak" "$PROGRAM" "$folder/$name" --effort "$effort" \
    > /dev/null 2>&1 || code=$?
  peak_kb=$(tail -n 1 "$folder/peak")
  echo "$name: exit code $code, $((peak_kb / 1024)) MB"
  [ "$code" -eq "$expected_code" ] && [ "$peak_kb" -le "$limit_kb" ] || failures=$((failures + 1))
}

# Every field is pinned, and 64 independent steps read each other's inputs, in too many orders.
awk 'BEGIN {
  print "buffer 1000\nmessage orders"
  for (i = 0; i < 64; i++) {
    size = 1 + i * 7 % 12
    print "request in" i, size "\nreply out" i, size, "at", end + 0
    end += size
  }
  for (i = 0; i < 64; i++) {
    split("", is_read)
    inputs = ""
    for (k = 1; k <= 5; k++) {
      seed = (seed * 75 + 74) % 65537
      if (!is_read[seed % 64]++) inputs = inputs " in" seed % 64
    }
    print "step s" i ":" inputs, "-> out" i
  }
}' > "$folder/orders"
check orders 20000 0

# Fields of even sizes have to fill holes of odd sizes exactly, which the search can't see.
awk 'BEGIN {
  for (hole = 0; hole < 12; hole++) {
    for (k = 0; k < 4; k++) {
      size = 6 + 2 * (count * 7 % 18)
      lines = lines "reply f" ++count " " size "\nstep s" count ": -> f" count "\n"
      end += size
    }
    end += hole % 2 ? 1 : -1
    lines = lines "reply pin" hole " 1 at " end++ "\nstep p" hole ": -> pin" hole "\n"
  }
  print "buffer " end "\nmessage holes\n" lines
}' > "$folder/holes"
check holes 100000 4

[ "$failures" -eq 0 ]
