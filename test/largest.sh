#!/bin/sh
# Runs the built program, $PROGRAM, on the largest buffer and on messages with very many fields.
set -eu

# Plans the messages on standard input, and checks how much scratch they need.
expect_scratch() {
  "$PROGRAM" > plan
  tail -n 1 plan > last
  grep -qx "scratch to reserve: $1" last || { echo "expected $1, but got: $(cat last)"; exit 1; }
}

# One field fills the largest buffer, and has to be saved whole.
expect_scratch '1048576 bytes' <<END
buffer 1048576
message whole
request all 1048576
reply result 1048576
step transform: all -> result
END

# Each field is pinned one place to the right of its input, so the steps have to run backward. When
# the last one wraps around to the front, a single field has to be saved.
shifted() {
  awk -v count=65535 -v places="$1" 'BEGIN {
    print "buffer 1048576\nmessage shift"
    for (i = 0; i < count; i++) {
      print "request in" i, 16
      print "reply out" i, 16, "at", 16 * ((i + 1) % places)
      print "step copy" i ": in" i, "-> out" i
    }
  }'
}

shifted 65536 | expect_scratch '0 bytes'
shifted 65535 | expect_scratch '16 bytes'

# Nothing is pinned, and the fields' sizes and inputs are mixed. A second run prints the same plan.
awk 'BEGIN {
  print "buffer 260\nmessage mixed"
  for (i = 0; i < 40; i++) print "request in" i, 1 + i * 7 % 11 "\nreply out" i, 1 + i * 5 % 11
  for (i = 0; i < 40; i++) print "step s" i ": in" i, "in" (i * 3 + 1) % 40, "-> out" i
}' > mixed
"$PROGRAM" mixed > first
"$PROGRAM" mixed > second
grep -q '^  checked: ' first
cmp first second

# The largest working value is in scratch together with the largest save.
expect_scratch '2097152 bytes' <<END
buffer 1048576
message both
request all 1048576
temp table 1048576
reply result 1048576
step transform: all -> table result
END

# A message has as many working values as it may. One step writes them all, and another reads them.
awk -v count=1048576 'BEGIN {
  print "buffer 1\nmessage wide"
  for (i = 0; i < count; i++) print "temp t" i, 1
  printf "step fill: ->"
  for (i = 0; i < count; i++) printf " t%d", i
  printf "\nstep verify:"
  for (i = 0; i < count; i++) printf " t%d", i
  print " ->"
}' | expect_scratch '1048576 bytes'

# Each of as many is derived from the one before, by a step that's also after that one's.
awk -v count=1048576 'BEGIN {
  print "buffer 1\nmessage ladder\ntemp t0 1\nstep s0: -> t0"
  for (i = 1; i < count; i++) print "temp t" i, "1\nstep s" i, "after s" i - 1 ": t" i - 1, "-> t" i
}' | expect_scratch '2 bytes'

# Checks how many `zero` lines the last plan has.
expect_zeros() {
  count=$(grep -c '^    zero ' plan)
  [ "$count" = "$1" ] || { echo "expected $1 zero lines, but got $count"; exit 1; }
}

# Every byte of the largest buffer is a secret of its own, and a check reads each of the first half.
awk -v count=1048576 'BEGIN {
  print "buffer", count "\nmessage secrets"
  for (i = 0; i < count; i++) print "request in" i, "1 secret"
  for (i = 0; i < count / 2; i++) print "step s" i ": in" i, "->"
}' | expect_scratch '0 bytes'
expect_zeros 1048576

# One secret fills the largest buffer and is saved, and reply fields cut it into 32,768 stretches.
# Each stretch is wiped, and so is the copy. All but the last are also gaps in the reply.
awk -v count=32768 'BEGIN {
  print "buffer 1048576\nmessage comb\nrequest all 1048576 secret"
  for (i = 0; i < count; i++) print "reply out" i, "16 at", 32 * i
  printf "step spread: all ->"
  for (i = 0; i < count; i++) printf " out%d", i
  print ""
}' | expect_scratch '1048576 bytes'
expect_zeros 65536

# Results that can go on their own inputs all but fill the largest buffer, and are listed shuffled.
awk -v count=123361 'BEGIN {
  print "buffer 1048576\nmessage in_place"
  for (i = 0; i < count; i++) {
    j = i * 11 % count
    print "request in" i, 1 + i * 7 % 16 "\nreply out" j, 1 + j * 7 % 16
  }
  for (i = 0; i < count; i++) print "step s" i, "reads_first: in" i, "-> out" i
}' | expect_scratch '0 bytes'

# With the most working values, 64 steps run as listed, except that `log` has to be done with its
# input before `fill` goes over it.
awk -v count=1048576 'BEGIN {
  print "buffer 8\nmessage order\nrequest track 8\nreply ok 8 at 0"
  for (i = 0; i < count; i++) print "temp t" i, 1
  printf "step fill: -> ok"
  for (i = 0; i < count; i++) printf " t%d", i
  print "\nstep log: track ->"
  for (i = 1; i <= 62; i++) print "step check" i ": ->"
}' | expect_scratch '1048576 bytes'
order=$(awk '$1 == "run" { print $2 }' plan)
[ "$order" = "$(printf 'log:\nfill:\n'; seq -f 'check%g:' 62)" ] || { echo "ran: $order"; exit 1; }

# Half of the largest buffer is secrets of one byte, which are saved and then all have to be moved.
# Each move has its own `zero` line, and so has each wipe in scratch. One more ends the plan.
awk -v count=524288 'BEGIN {
  print "buffer 1048576\nmessage moves\ntemp tries 1\ntemp room 2\nreply ok", count, "at 0"
  for (i = 0; i < count; i++) print "request in" i, "1 secret"
  printf "step start: -> tries\nstep count: tries -> ok\nstep verify after count:"
  for (i = 0; i < count; i++) printf " in%d", i
  print " -> room"
}' | expect_scratch '524290 bytes'
expect_zeros 1048577
