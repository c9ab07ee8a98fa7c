#!/bin/sh
# Checks that types with nothing to do with the message add little to the time for finding limits.
. "$(dirname "$0")/helpers.sh"

repeat 30 'T%d = list(u32) of { a: u1, align 65536, b: u8 }' > aligned
{ cat aligned; echo 'Ping = { a: list(u16) of u8, b: list(u16) of u8 }'; } > layout
within 6 expect_exit 1 "$PROGRAM" layout --buffer 1000
tail -n 4 stdout > set
cmp - set <<END
With all of these limits together, it's at most 1000 bytes:
  now  limit  list
65535    498  Ping.a (line 31)
65535    498  Ping.b (line 31)
END

# Runs the program on M, saves its report without line numbers, and prints its CPU time in ms.
timed() (
  report=$1
  shift
  ulimit -t 60
  "$PROGRAM" --message M "$@" | sed 's/(line [0-9]*)//g' > "$report"
  times > times
  awk -F '[ms ]' 'NR == 2 { printf "%d\n", 60000 * ($1 + $4) + 1000 * ($2 + $5) }' times
)

# With the other types above the message or below it, the report has to be the same. The time has
# to be near that for finding the limits alone, and for measuring the whole file once.
expect_no_slowdown() {
  message=$1 buffer=$2 others=$3
  alone=$(timed expected "$message" --buffer "$buffer")
  grep -q '^The highest limit' expected
  cat "$others" "$message" > above
  cat "$message" "$others" > below
  allowed=$((2 * (alone + $(timed actual above)) + 1000))
  for layout in above below; do
    took=$(timed actual $layout --buffer "$buffer")
    cmp actual expected
    test "$took" -le "$allowed" ||
      fail "$others $layout $message took $took ms, and not under $allowed"
  done
}

echo 'M = { a: list(u16) of u8, b: list(u16) of u8 }' > two_lists
{ echo 'M = {'; repeat 100 'f%d: list(u16) of { align 4096, x: u8 }'; echo '}'; } > whole_bytes
{
  repeat 1000 'MAX_f%d = 100'
  echo 'M = {'; repeat 1000 'f%d: list up to MAX of u8' | sed 's/^\(f[0-9]*\)\(.*\)MAX/\1\2MAX_\1/'; echo '}'
} > many_lists

repeat 100 'T%d = array 200 of { a: u1, align 4096, b: u8 }' > aligned_but_fitting
echo 'T = u1' > one_bit
repeat 100000 'T%d = { a: u8, b: list up to 3 of u16 }' > many_types

expect_no_slowdown two_lists 1000 aligned
expect_no_slowdown two_lists 1000000 aligned_but_fitting
expect_no_slowdown two_lists 1000 many_types
expect_no_slowdown whole_bytes 30000000 one_bit
expect_no_slowdown many_lists 50000 many_types
expect_no_slowdown many_lists 1000000 many_types
