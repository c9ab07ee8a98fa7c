#!/bin/sh
# Runs the built program on layouts at each of its limits. Each takes a few seconds at most.
. "$(dirname "$0")/helpers.sh"

{ echo 'M = {'; repeat 100000 'f%d: u24, align 4'; echo '}'; } > wide
expect_report 0 'M is at most 400000 bytes.' wide

# A list of n items takes 4n + 4 bytes with its padding, so 24 items each fill the buffer.
{ echo 'M = {'; repeat 1000 'f%d: list(u16) up to 100 of { align 4, x: u24 }, align 4'; echo '}'; } > lists
expect_report 1 "together, it's at most 100000 bytes" lists --buffer 100000
expect_lines 1000 '^100  *24  M.f'

# One more list, with no room for an item, takes only the 4 bytes of its count.
sed '$s/}/last: list(u32) up to 1 of bytes 100000 }/' lists > one_too_long
expect_report 1 "together, it's at most 100004 bytes" one_too_long --buffer 100004
expect_lines 1000 '^100  *24  M.f'

# The same lists with one name for their limits, and then with a name each.
{ echo 'MAX = 100'; sed 's/up to 100/up to MAX/' lists; } > one_name
expect_report 1 "together, it's at most 100000 bytes" one_name --buffer 100000
expect_lines 2000 '^100  *24 .*: set MAX (line 1)$'

{ repeat 1000 'MAX_f%d = 100'; sed 's/^\(f[0-9]*\)\(.*up to \)100/\1\2MAX_\1/' lists; } > many_names
expect_report 1 "together, it's at most 100000 bytes" many_names --buffer 100000
expect_lines 1000 '^100  *24  M.f.*: set MAX_f'

echo 'M = list up to 1000000000000 of choice { a: bytes 5, b: { align 65536, x: u8 } }' > cycle
expect_report 1 'M is at most 65536000000000001 bytes.' cycle --buffer 1000000000000
expect_text stdout ' 15258789 '

echo 'M = list up to 1000000000000 of choice(u1) { a: u5, b: { align 65536, x: u1 } }' > bit_cycle
expect_report 1 'M is at most 65536000000000001 bytes.' bit_cycle --buffer 1000000000000
expect_text stdout ' 15258789 '

{ echo 'M ='; repeat 999 'list(u8) up to 1 of'; echo 'u8'; } > deep
expect_report 1 'M is at most 1000 bytes.' deep --buffer 500 --save message
expect_size message 1000

# The outer 499 lists get an item each and the next gets 0, so the others can have any limit.
{ echo 'M ='; repeat 999 'list of'; echo 'u8'; } > deep_unlimited
within 20 expect_report 1 "together, it's at most 500 bytes" deep_unlimited --buffer 500
expect_lines 499 '^none  1000000000000000000  M'
expect_lines 499 '^none  *1  M'

# Each name holds each of the others, so they go from the outermost in. The last has no room for an
# item, and the one before it gets the byte that's left.
{
  repeat 499 'N%d = 1000000000000000000'
  echo 'M ='; repeat 499 'list up to N%d of'; repeat 499 'list up to N%d of'; echo 'u8'
} > ring_of_names
within 20 expect_report 1 "together, it's at most 500 bytes" ring_of_names --buffer 500
for row in '1  M (line 501): set N0 (line 1)' '2  M.*: set N497 (line 498)' '0  M.*: set N498 (line 499)'; do
  grep -q " $row$" stdout
done

echo 'M = list(u32) up to 20000000 of optional u8' > tagged
expect_report 0 'M is at most 40000004 bytes.' tagged --save message
expect_size message 40000004

echo 'M = list(u32) up to 268435455 of u32' > gibibyte
expect_report 0 'M is at most 1073741824 bytes.' gibibyte --save /dev/null

# Saves a message of this size, with a limit of 20 s of CPU time.
expect_quick_save() { within 20 expect_report 0 "M is at most $2 bytes." "$1" --save /dev/null; }

{ echo 'M = list(u32) up to 1000000000 of choice(u8) {'; repeat 256 'a%d'; echo '}'; } > billion
expect_quick_save billion 1000000004

echo 'M = list(u30) up to 1000000000 of optional(u1) {}' > billion_bits
expect_quick_save billion_bits 125000004

# Each copy starts on a different bit than its original, and the last byte is the last that's saved.
echo 'M = { a: u3, b: array 1227133512 of optional(u1) u6 }' > shifted
expect_quick_save shifted 1073741824

{
  echo 'D0 = optional(u1) u6'
  for n in $(seq 30); do echo "D$n = { a: D$((n - 1)), b: D$((n - 1)) }"; done
  echo 'M = D30'
} > shifted_definitions
expect_quick_save shifted_definitions 939524096

# The time goes by the bytes that are saved, however an item is repeated, and whatever is in it.
{ echo 'D0 = choice(u8) {'; repeat 256 'a%d'; echo '}'; } > many_alternatives
{ echo 'D0 = {'; repeat 1000 'f%d: {}'; echo 'tag: optional {} }'; } > many_fields
{ echo 'D0 ='; repeat 900 'array 1 of'; echo 'optional {}'; } > many_levels
for item in many_alternatives many_fields many_levels; do
  { cat $item; echo 'M = list(u32) up to 134217724 of D0'; } > $item.list
  { cat $item; echo 'M = array 67108864 of array 2 of D0'; } > $item.array
  {
    cat $item
    for n in $(seq 27); do echo "D$n = { a: D$((n - 1)), b: D$((n - 1)) }"; done
    echo 'M = D27'
  } > $item.definitions

  for layout in $item.*; do expect_quick_save $layout 134217728; done
done

too_long='A message of that size is too long to list: over 1000000 rows.'

# Each block would spell out thousands of entries, from thousands of positions in the cycle.
cat > log <<'END'
Entry = choice(u1) { data: bytes 4096, skip: { align 4096 } }
Block = list(u16) of Entry
Log = list(u16) of Block
END
within 10 expect_report 0 'Log is at most 17592186163201 bytes.' log
printf 'Log is at most 17592186163201 bytes.\n\n%s\n' "$too_long" | cmp - stdout

within 10 expect_report 1 "$too_long" log --buffer 1000000
cmp - stdout <<END
Log is at most 17592186163201 bytes.

$too_long

It doesn't fit in 1000000 bytes: it's 17592185163201 over.

The highest limit that fits, if only that list changes:
  now  limit  message  list
65535      0   131072  Block (line 2)
65535      0        2  Log (line 3)

With all of these limits together, it's at most 983104 bytes:
  now  limit  list
65535     15  Block (line 2)
65535     16  Log (line 3)
END

# Whatever makes a listing long, it's whole up to a million rows, and left out beyond that. The
# first row and the fill count too.
{ echo 'M = {'; repeat 999999 'f%d: u8'; echo '}'; } > million
expect_report 0 'M is at most 999999 bytes.' million
expect_lines 1000004 '^'
for change in 's/^f0: u8/f0: u7/' 's/^f0: u8/f0: { x: u8 }/'; do
  sed "$change" million > over_a_million
  expect_report 0 "$too_long" over_a_million
  expect_lines 3 '^'
done

# An entry is a bit longer than its cycle, so that each starts at a new position.
entry='Entry = choice(u1) { data: bytes 512, skip: { align 512 } }'
{ echo "$entry Row = array 1001 of Entry M = array 1001 of Row"; } > arrays
{ echo "$entry Row = list(u16) up to 1001 of Entry M = list(u16) up to 1001 of Row"; } > lists_of_lists
{ echo "$entry Row = {"; repeat 1001 'f%d: Entry'; echo '} M = array 1001 of Row'; } > entries
{ echo "$entry Row = {"; repeat 20000 'f%d: {}'; echo 'e: Entry } M = array 4000 of Row'; } > empty_fields

# The example is saved all the same, in little more time than its bytes take.
for case in arrays:513149763 lists_of_lists:513151767 entries:513149763 empty_fields:2048500; do
  within 20 expect_report 0 "$too_long" "${case%:*}" --save message
  printf 'M is at most %s bytes.\n\n%s\n' "${case#*:}" "$too_long" | cmp - stdout
  expect_size message "${case#*:}"
done

# A listing that's nearly too long, and nested nearly as deep as can be, comes to two gigabytes.
{ echo "$entry Row = array 990 of Entry M ="; repeat 990 'array 1 of'; echo 'array 990 of Row'; } > indented
test "$(within 30 "$PROGRAM" indented | wc -l)" -eq 990278
