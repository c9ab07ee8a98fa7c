#!/bin/sh
# Measures layouts that are very wide, very deep or have the longest cycle, and finds their limits.
. "$(dirname "$0")/helpers.sh"

{ echo 'M = {'; repeat 100000 'f%d: u24, align 4'; echo '}'; } > wide
expect_report 0 'M is at most 400000 bytes.' wide

# A list of n items takes 4n + 4 bytes with its padding, so 24 items each fill the buffer.
{ echo 'M = {'; repeat 1000 'f%d: list(u16) up to 100 of { align 4, x: u24 }, align 4'; echo '}'; } > lists
expect_report 1 "together, it's at most 100000 bytes" lists --buffer 100000
expect_lines 1000 '^100  *24  M.f'

# One more list, with no room for an item, takes only the 4 bytes of its count.
sed '$s/}/last: list(u32) up to 1 of bytes 100000 }/' lists > one_too_long
expect_report 1 "together, it's at most 100004 bytes" one_too_long --buffer 100004
expect_lines 1000 '^100  *24  M.f'

echo 'M = list up to 1000000000000 of choice { a: bytes 5, b: { align 65536, x: u8 } }' > cycle
expect_report 1 'M is at most 65536000000000001 bytes.' cycle --buffer 1000000000000
expect_text stdout ' 15258789 '

echo 'M = list up to 1000000000000 of choice(u1) { a: u5, b: { align 65536, x: u1 } }' > bit_cycle
expect_report 1 'M is at most 65536000000000001 bytes.' bit_cycle --buffer 1000000000000
expect_text stdout ' 15258789 '

{ echo 'M ='; repeat 999 'list(u8) up to 1 of'; echo 'u8'; } > deep
expect_report 1 'M is at most 1000 bytes.' deep --buffer 500 --save message
expect_size message 1000

# The outer 499 lists get an item each and the next gets 0, so the others can have any limit.
{ echo 'M ='; repeat 999 'list of'; echo 'u8'; } > deep_unlimited
within 20 expect_report 1 "together, it's at most 500 bytes" deep_unlimited --buffer 500
expect_lines 499 '^none  1000000000000000000  M'
expect_lines 499 '^none  *1  M'
