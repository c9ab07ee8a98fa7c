#!/bin/sh
# Checks that the built program starts, reads a file or standard input, and gives its exit codes.
. "$(dirname "$0")/helpers.sh"

echo 'M = { kind: u8, align 4, samples: list(u16) up to 10 of i16 }' > layout
expect_exit 0 "$PROGRAM" layout
expect_text stdout 'M is at most 26 bytes.'

echo 'M = list of u8' > endless
expect_exit 1 "$PROGRAM" - < endless
expect_text stdout 'M can grow without bound'

expect_exit 2 "$PROGRAM" missing
expect_text stderr 'no such file or folder'

expect_exit 0 "$PROGRAM" --help
expect_text stdout usage
