#!/bin/sh
# Finds limits for a thousand lists whose limits have names.
. "$(dirname "$0")/helpers.sh"

# A list of n items takes 4n + 4 bytes with its padding, so 24 items each fill the buffer.
{ echo 'M = {'; repeat 1000 'f%d: list(u16) up to MAX of { align 4, x: u24 }, align 4'; echo '}'; } > lists

# They have one name for their limits, and then a name each.
{ echo 'MAX = 100'; cat lists; } > one_name
expect_report 1 "together, it's at most 100000 bytes" one_name --buffer 100000
expect_lines 2000 '^100  *24 .*: set MAX (line 1)$'

{ repeat 1000 'MAX_f%d = 100'; sed 's/^\(f[0-9]*\)\(.*up to \)MAX/\1\2MAX_\1/' lists; } > many_names
expect_report 1 "together, it's at most 100000 bytes" many_names --buffer 100000
expect_lines 1000 '^100  *24  M.f.*: set MAX_f'

# Each name holds each of the others, so they go from the outermost in. The last has no room for an
# item, and the one before it gets the byte that's left.
{
  repeat 499 'N%d = 1000000000000000000'
  echo 'M ='; repeat 499 'list up to N%d of'; repeat 499 'list up to N%d of'; echo 'u8'
} > ring_of_names
within 20 expect_report 1 "together, it's at most 500 bytes" ring_of_names --buffer 500
for row in '1  M (line 501): set N0 (line 1)' '2  M.*: set N497 (line 498)' '0  M.*: set N498 (line 499)'; do
  grep -q " $row$" stdout
done
