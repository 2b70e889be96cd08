#!/bin/sh
# Tests what only the built program, $PROGRAM, can show: real memory and real streams.
set -eu

# Runs a command, saves what it prints in the files out and err, and checks its exit code.
expect_exit() {
  expected_code=$1
  shift
  code=0
  "$@" > out 2> err || code=$?
  if [ "$code" != "$expected_code" ]; then
    echo "$*: expected exit code $expected_code, but got $code: $(cat err)"
    exit 1
  fi
}

expect_text() {
  grep -qF -- "$2" "$1" || { echo "expected '$2' in $1, but got: $(cat "$1")"; exit 1; }
}

# A large result slides down by one byte.
printf 'all 9 0 big\nbig 200000000 3 tiny\ntiny 1 70000000\n' > large
expect_exit 0 "$PROGRAM" large
expect_text out 'peak 200000009'
expect_text out 'used 200000009'

# The largest alignment leaves a gap of nearly 2^30 bytes, and the checksum is the same.
echo 'a 1 1' > tiny
expect_exit 0 "$PROGRAM" tiny
checksum=$(tail -n 1 out)
expect_exit 0 "$PROGRAM" --align 1073741824 tiny
expect_text out 'used 1073741825'
expect_text out "$checksum"

# No machine has this region, but the schedule is still printed.
echo 'huge 9000000000000000000 0' > huge
expect_exit 102 "$PROGRAM" huge
expect_text out 'peak 9000000000000000000'
expect_text err 'ran out of memory'

# Names that aren't UTF-8 are told apart, and printed as they are.
printf '\377 1 0 \376\n\376 2 0\n' > raw
expect_exit 0 "$PROGRAM" --dry-run raw
printf 'base\tresult\tscratch\ttop\tstep\n0\t0\t2\t2\t\376\n0\t2\t3\t3\t\377\npeak 3\n' | cmp - out

# A million lines give the same output with other line ends, comments and byte-order marks.
chain() {
  awk -v end="$1" 'BEGIN { for (i = 1; i <= 1e6; i++) printf "s%d 1 1 s%d%s", i, i - 1, end }'
  echo 's0 1 1'
}
chain '\n' | "$PROGRAM" > plain
for end in ' # a comment\r' '\r\n\357\273\277'; do
  chain "$end" | "$PROGRAM" | cmp - plain
done

# A cycle of a million steps is refused, and nothing is printed.
awk 'BEGIN { print "all 1 1"; for (i = 0; i < 1e6; i++) print "s" i, 1, 1, "s" (i + 1) % 1e6 }' > ring
expect_exit 1 "$PROGRAM" ring
expect_text err "step 's0' depends on itself"
cmp /dev/null out

if [ -w /dev/full ]; then
  expect_exit 3 sh -c '"$PROGRAM" large > /dev/full'
  expect_text err 'the output is incomplete'
fi
