#!/bin/sh
# Checks that types with nothing to do with the message add little to the time for finding limits.
set -eu

# Prints a text many times, with its number in place of any %d.
repeat() { awk -v n="$1" -v text="$2" 'BEGIN { for (i = 0; i < n; i++) printf text "\n", i }'; }

repeat 30 'T%d = list(u32) of { a: u1, align 65536, b: u8 }' > aligned
{ cat aligned; echo 'Ping = { a: list(u16) of u8, b: list(u16) of u8 }'; } > layout
code=0
(ulimit -t 6; "$PROGRAM" layout --buffer 1000 > out) || code=$?
test "$code" = 1 || { echo "expected exit code 1, but got $code"; exit 1; }
tail -n 4 out > set
cmp - set <<END
With all of these limits together, it's at most 1000 bytes:
  now  limit  list
65535    498  Ping.a (line 31)
65535    498  Ping.b (line 31)
END

# Runs the program on M, saves its report without line numbers, and prints its CPU time in ms.
timed() (
  report=$1
  shift
  ulimit -t 60
  "$PROGRAM" --message M "$@" | sed 's/(line [0-9]*)//g' > "$report"
  times > times
  awk -F '[ms ]' 'NR == 2 { printf "%d\n", 60000 * ($1 + $4) + 1000 * ($2 + $5) }' times
)

# With the other types above the message or below it, the report has to be the same. The time has
# to be near that for finding the limits alone, and for measuring the whole file once.
check() {
  message=$1 buffer=$2 others=$3
  alone=$(timed expected "$message" --buffer "$buffer")
  grep -q '^The highest limit' expected
  cat "$others" "$message" > above
  cat "$message" "$others" > below
  allowed=$((2 * (alone + $(timed out above)) + 1000))
  for layout in above below; do
    took=$(timed out $layout --buffer "$buffer")
    cmp out expected
    if [ "$took" -gt "$allowed" ]; then
      echo "$others $layout $message took $took ms, and not under $allowed"
      exit 1
    fi
  done
}

echo 'M = { a: list(u16) of u8, b: list(u16) of u8 }' > two_lists
{ echo 'M = {'; repeat 100 'f%d: list(u16) of { align 4096, x: u8 }'; echo '}'; } > whole_bytes
{
  repeat 1000 'MAX_f%d = 100'
  echo 'M = {'; repeat 1000 'f%d: list up to MAX of u8' | sed 's/^\(f[0-9]*\)\(.*\)MAX/\1\2MAX_\1/'; echo '}'
} > many_lists

repeat 100 'T%d = array 200 of { a: u1, align 4096, b: u8 }' > aligned_but_fitting
echo 'T = u1' > one_bit
repeat 100000 'T%d = { a: u8, b: list up to 3 of u16 }' > many_types

check two_lists 1000 aligned
check two_lists 1000000 aligned_but_fitting
check two_lists 1000 many_types
check whole_bytes 30000000 one_bit
check many_lists 50000 many_types
check many_lists 1000000 many_types
