#!/bin/sh
# Tries the limit of a million rows, and each way to make a listing long.
. "$(dirname "$0")/helpers.sh"

too_long='A message of that size is too long to list: over 1000000 rows.'

# Each block would spell out thousands of entries, from thousands of positions in the cycle.
cat > log <<'END'
Entry = choice(u1) { data: bytes 4096, skip: { align 4096 } }
Block = list(u16) of Entry
Log = list(u16) of Block
END
within 10 expect_report 0 'Log is at most 17592186163201 bytes.' log
printf 'Log is at most 17592186163201 bytes.\n\n%s\n' "$too_long" | cmp - stdout

within 10 expect_report 1 "$too_long" log --buffer 1000000
cmp - stdout <<END
Log is at most 17592186163201 bytes.

$too_long

It doesn't fit in 1000000 bytes: it's 17592185163201 over.

The highest limit that fits, if only that list changes:
  now  limit  message  list
65535      0   131072  Block (line 2)
65535      0        2  Log (line 3)

With all of these limits together, it's at most 983104 bytes:
  now  limit  list
65535     15  Block (line 2)
65535     16  Log (line 3)
END

# Whatever makes a listing long, it's whole up to a million rows, and left out beyond that. The
# first row and the fill count too.
{ echo 'M = {'; repeat 999999 'f%d: u8'; echo '}'; } > million
expect_report 0 'M is at most 999999 bytes.' million
expect_lines 1000004 '^'
for change in 's/^f0: u8/f0: u7/' 's/^f0: u8/f0: { x: u8 }/'; do
  sed "$change" million > over_a_million
  expect_report 0 "$too_long" over_a_million
  expect_lines 3 '^'
done

# An entry is a bit longer than its cycle, so that each starts at a new position.
entry='Entry = choice(u1) { data: bytes 512, skip: { align 512 } }'
{ echo "$entry Row = array 1001 of Entry M = array 1001 of Row"; } > arrays
{ echo "$entry Row = list(u16) up to 1001 of Entry M = list(u16) up to 1001 of Row"; } > lists_of_lists
{ echo "$entry Row = {"; repeat 1001 'f%d: Entry'; echo '} M = array 1001 of Row'; } > entries
{ echo "$entry Row = {"; repeat 20000 'f%d: {}'; echo 'e: Entry } M = array 4000 of Row'; } > empty_fields

# The example is saved all the same, in little more time than its bytes take.
for case in arrays:513149763 lists_of_lists:513151767 entries:513149763 empty_fields:2048500; do
  within 20 expect_report 0 "$too_long" "${case%:*}" --save message
  printf 'M is at most %s bytes.\n\n%s\n' "${case#*:}" "$too_long" | cmp - stdout
  expect_size message "${case#*:}"
done

# A listing that's nearly too long, and nested nearly as deep as can be, comes to two gigabytes.
{ echo "$entry Row = array 990 of Entry M ="; repeat 990 'array 1 of'; echo 'array 990 of Row'; } > indented
test "$(within 30 "$PROGRAM" indented | wc -l)" -eq 990278
