#!/bin/sh
# Checks that types with nothing to do with the message add little to the time for finding limits.
set -eu

# Prints a text many times, with its number in place of any %d.
repeat() { awk -v n="$1" -v text="$2" 'BEGIN { for (i = 0; i < n; i++) printf text "\n", i }'; }

repeat 30 'T%d = list(u32) of { a: u1, align 65536, b: u8 }' > aligned
{ cat aligned; echo 'Ping = { a: list(u16) of u8, b: list(u16) of u8 }'; } > layout
code=0
(ulimit -t 6; "$PROGRAM" layout --buffer 1000 > out) || code=$?
test "$code" = 1 || { echo "expected exit code 1, but got $code"; exit 1; }
tail -n 4 out > set
cmp - set <<END
With all of these limits together, it's at most 1000 bytes:
  now  limit  list
65535    498  Ping.a (line 31)
65535    498  Ping.b (line 31)
END
