// Tests the listing as it's printed, in bytes and as bytes:bits.
import server/scenarios { CommandResult, run_command }
import ../main { with_tool }

test "a definition is spelled out once for each position in its cycle" with scenarios {
  stdout = `
    M is at most 6 bytes.

    A message of that size:
    offset  size  part
         0     6  M
         0     2    a
         0     2      x
         2     2    b: as at offset 0
         4     2    c: as at offset 0

    `
  with_tool(() => {
    expect run_command("-", input: `P = { x: u16 } M = { a: P, b: P, c: P }`)
      == CommandResult { stdout }
  })
}

test "items that share bytes are listed in bytes:bits, and the last byte is filled" with scenarios {
  input = `M = { kind: u8, samples: list(u8) of u18 }`
  stdout = `
    M is at most 576 bytes.

    A message of that size (bytes:bits):
    offset   size  part
       0:0  575:6  M
       0:0    1:0    kind
       1:0  574:6    samples
       1:0    1:0      count = 255
       2:0    2:2      [0]
       4:2  571:4      [1] to [254]: repeating the 18 bits at offset 2:0
     575:6    0:2  fill

    It doesn't fit in 244 bytes: it's 332 over.

    The highest limit that fits, if only that list changes:
    now  limit  message  list
    255    107      243  M.samples (line 1)

    `
  with_tool(() => {
    expect run_command("- --buffer 244", input: input) == CommandResult { exit_code: 1, stdout }
  })
}

test "a varint may start on any bit, and an item may be one bit" with scenarios {
  input = `M = { flag: u1, marks: list up to 200 of u1 }`
  stdout = `
    M is at most 28 bytes.

    A message of that size (bytes:bits):
    offset  size  part
       0:0  27:1  M
       0:0   0:1    flag
       0:1  27:0    marks
       0:1   2:0      count = 200
       2:1   0:1      [0]
       2:2  24:7      [1] to [199]: repeating the 1 bit at offset 2:1
      27:1   0:7  fill

    It doesn't fit in 18 bytes: it's 10 over.

    The highest limit that fits, if only that list changes:
    now  limit  message  list
    200    127       17  M.marks (line 1)

    `
  with_tool(() => {
    expect run_command("- --buffer 18", input: input) == CommandResult { exit_code: 1, stdout }
  })
}

test "flags and tags share a byte, and a choice takes the first that ends furthest on"
    with scenarios {
  input = `
    M = {
      worn: u1
      battery: optional(u1) u7
      event: choice(u2) { idle, tap: u11, walk: i12, run: u12 }
    }

    `
  stdout = `
    M is at most 3 bytes.

    A message of that size (bytes:bits):
    offset  size  part
       0:0   2:7  M
       0:0   0:1    worn
       0:1   1:0    battery
       0:1   0:1      tag = 1
       0:2   0:7      present
       1:1   1:6    event
       1:1   0:2      tag = 2
       1:3   1:4      walk
       2:7   0:1  fill

    `
  with_tool(() => {
    expect run_command("-", input: input) == CommandResult { stdout }
  })
}

test "a narrower alternative can end further on, and items repeat by their bit in the cycle"
    with scenarios {
  input = `
    M = {
      a: u3
      e: choice(u1) { wide: u10, short: { x: u5, align 1, y: u1 } }
      z: list(u2) of { align 2, v: u5 }
    }

    `
  stdout = `
    M is at most 9 bytes.

    A message of that size (bytes:bits):
    offset  size  part
       0:0   8:5  M
       0:0   0:3    a
       0:3   1:6    e
       0:3   0:1      tag = 1
       0:4   1:5      short
       0:4   0:5        x
       1:1   0:7        align 1
       2:0   0:1        y
       2:1   6:4    z
       2:1   0:2      count = 3
       2:3   2:2      [0]
       2:3   1:5        align 2
       4:0   0:5        v
       4:5   2:0      [1]
       4:5   1:3        align 2
       6:0   0:5        v
       6:5   2:0      [2]: repeating the 16 bits at offset 4:5
       8:5   0:3  fill

    `
  with_tool(() => {
    expect run_command("-", input: input) == CommandResult { stdout }
  })
}

test "a part with no align is spelled out once, whichever bit it starts on" with scenarios {
  input = `
    Beat = { gap: u11, quality: u2 }
    M = {
      last: Beat
      beats: list(u4) up to 12 of Beat
      taps: list(u3) up to 6 of u5
    }

    `
  stdout = `
    M is at most 26 bytes.

    A message of that size (bytes:bits):
    offset  size  part
       0:0  25:6  M
       0:0   1:5    last
       0:0   1:3      gap
       1:3   0:2      quality
       1:5  20:0    beats
       1:5   0:4      count = 12
       2:1   1:5      [0]: as at offset 0:0
       3:6  17:7      [1] to [11]: repeating the 13 bits at offset 2:1
      21:5   4:1    taps
      21:5   0:3      count = 6
      22:0   0:5      [0]
      22:5   3:1      [1] to [5]: repeating the 5 bits at offset 22:0
      25:6   0:2  fill

    It doesn't fit in 23 bytes: it's 3 over.

    The highest limit that fits, if only that list changes:
    now  limit  message  list
     12     10       23  M.beats (line 4)
      6      1       23  M.taps (line 5)

    With all of these limits together, it's at most 23 bytes:
    now  limit  list
     12     10  M.beats (line 4)
      6      6  M.taps (line 5)

    `
  with_tool(() => {
    expect run_command("- --buffer 23", input: input) == CommandResult { exit_code: 1, stdout }
  })
}

test "a listing whose rows are all whole bytes is in bytes, whatever the widths" with scenarios {
  input = `M = { id: u40, at: list(u24) up to 2 of i48 }`
  stdout = `
    M is at most 20 bytes.

    A message of that size:
    offset  size  part
         0    20  M
         0     5    id
         5    15    at
         5     3      count = 2
         8     6      [0]
        14     6      [1]: repeating the 6 bytes at offset 8

    `
  with_tool(() => {
    expect run_command("-", input: input) == CommandResult { stdout }
  })
}
