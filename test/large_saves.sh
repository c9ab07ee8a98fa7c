#!/bin/sh
# Saves examples of up to 1 GiB, whichever way their parts repeat.
. "$(dirname "$0")/helpers.sh"

echo 'M = list(u32) up to 20000000 of optional u8' > tagged
expect_report 0 'M is at most 40000004 bytes.' tagged --save message
expect_size message 40000004

echo 'M = list(u32) up to 268435455 of u32' > gibibyte
expect_report 0 'M is at most 1073741824 bytes.' gibibyte --save /dev/null

# Saves a message of this size, with a limit of 20 s of CPU time.
expect_quick_save() { within 20 expect_report 0 "M is at most $2 bytes." "$1" --save /dev/null; }

{ echo 'M = list(u32) up to 1000000000 of choice(u8) {'; repeat 256 'a%d'; echo '}'; } > billion
expect_quick_save billion 1000000004

echo 'M = list(u30) up to 1000000000 of optional(u1) {}' > billion_bits
expect_quick_save billion_bits 125000004

# Each copy starts on a different bit than its original, and the last byte is the last that's saved.
echo 'M = { a: u3, b: array 1227133512 of optional(u1) u6 }' > shifted
expect_quick_save shifted 1073741824

{
  echo 'D0 = optional(u1) u6'
  for n in $(seq 30); do echo "D$n = { a: D$((n - 1)), b: D$((n - 1)) }"; done
  echo 'M = D30'
} > shifted_definitions
expect_quick_save shifted_definitions 939524096

# The time goes by the bytes that are saved, however an item is repeated, and whatever is in it.
{ echo 'D0 = choice(u8) {'; repeat 256 'a%d'; echo '}'; } > many_alternatives
{ echo 'D0 = {'; repeat 1000 'f%d: {}'; echo 'tag: optional {} }'; } > many_fields
{ echo 'D0 ='; repeat 900 'array 1 of'; echo 'optional {}'; } > many_levels
for item in many_alternatives many_fields many_levels; do
  { cat $item; echo 'M = list(u32) up to 134217724 of D0'; } > $item.list
  { cat $item; echo 'M = array 67108864 of array 2 of D0'; } > $item.array
  {
    cat $item
    for n in $(seq 27); do echo "D$n = { a: D$((n - 1)), b: D$((n - 1)) }"; done
    echo 'M = D27'
  } > $item.definitions

  for layout in $item.*; do expect_quick_save $layout 134217728; done
done
