// These tests run the real main on a simulated machine.
import server/scenarios {
  CommandResult, check_all_or_nothing, read_file, read_file_bytes, run_command, start_command,
  write_file,
}

pub const ring = `
  Beat = { gap: u16, quality: u8 }  # one heartbeat
  Report = {
    kind: u8
    note: optional bytes 2
    beats: list(u8) up to 5 of { align 2, beat: Beat }
    event: choice { idle, tap: array 3 of i8, step: { align 4, count: u16 } }
  }
  `

pub fn with_tool(scene: fn()) {
  scenarios.run(main, autostart: false, files: [("ring", ring)], scene)
}

pub fn refusal(message: Str) -> CommandResult {
  CommandResult { exit_code: 2, stderr: "largest: {message}\n" }
}

pub const ring_report = `
  Report is at most 30 bytes.

  A message of that size:
  offset  size  part
       0    30  Report
       0     1    kind
       1     3    note
       1     1      tag = 1
       2     2      present
       4    21    beats
       4     1      count = 5
       5     4      [0]
       5     1        align 2
       6     3        beat
       6     2          gap
       8     1          quality
       9    16      [1] to [4]: repeating the 4 bytes at offset 5
      25     5    event
      25     1      tag = 2
      26     4      step
      26     2        align 4
      28     2        count

  `

test "it prints the maximum of the last definition, or of the one that's named" with scenarios {
  with_tool(() => {
    expect run_command("ring") == CommandResult { stdout: ring_report }
    expect run_command("ring -m Beat").stdout.starts_with("Beat is at most 3 bytes.\n")
  })
}

test "a definition is spelled out once for each position in its cycle" with scenarios {
  stdout = `
    M is at most 6 bytes.

    A message of that size:
    offset  size  part
         0     6  M
         0     2    a
         0     2      x
         2     2    b: as at offset 0
         4     2    c: as at offset 0

    `
  with_tool(() => {
    expect run_command("-", input: `P = { x: u16 } M = { a: P, b: P, c: P }`)
      == CommandResult { stdout }
  })
}

test "it says why a layout is unbounded" with scenarios {
  stdout = `
    Tree can grow without bound:
      Tree.name (line 1) is a list with no limit.
      Tree.next (line 2) is another Tree.

    `
  with_tool(() => {
    expect run_command("-", input: "Tree = \{ name: list of u8\n next: optional Tree }")
      == CommandResult { exit_code: 1, stdout }
  })
}

test "it gives no size that it couldn't work out" with scenarios {
  stdout = "M is bounded, but too large to measure: 1000000000000000000 bytes or more.\n"
  with_tool(() => {
    expect run_command("-", input: "M = list(u32) of list(u32) of u8")
      == CommandResult { exit_code: 1, stdout }
  })
}

test "a message that fits is told how far its lists could grow" with scenarios {
  advice = `

    It fits in 30 bytes, with 0 to spare.

    The highest limit that fits, if only that list changes:
    now  limit  message  list
      5      5       30  Report.beats (line 5)

    `
  with_tool(() => {
    expect run_command("ring --buffer 30") == CommandResult { stdout: ring_report + advice }
    expect run_command("ring -b 100").stdout.ends_with("5     22       98  Report.beats (line 5)\n")
    expect run_command("ring -b 4 -m Beat").stdout.ends_with("with 1 to spare.\n")
  })
}

test "a message that doesn't fit ends with 1, and is given limits that do" with scenarios {
  advice = `

    It doesn't fit in 29 bytes: it's 1 over.

    The highest limit that fits, if only that list changes:
    now  limit  message  list
      5      4       26  Report.beats (line 5)

    `
  hopeless = "\nIt doesn't fit in 9 bytes: it's 21 over.\nNo list limits would make it fit.\n"
  with_tool(() => {
    expect run_command("ring -b 29") == CommandResult { exit_code: 1, stdout: ring_report + advice }
    expect run_command("ring -b 9")
      == CommandResult { exit_code: 1, stdout: ring_report + hopeless }
  })
}

test "an unbounded layout is given limits for its lists together" with scenarios {
  stdout = `
    M can grow without bound:
      M.log (line 1) is a list with no limit.

    It doesn't fit in 20 bytes.

    The highest limit that fits, if only that list changes:
     now  limit  message  list
    none      2       20  M.log (line 1)
       8      -        -  M.steps (line 1): not even 0 fits

    With all of these limits together, it's at most 20 bytes:
     now  limit  list
    none      6  M.log (line 1)
       8      6  M.steps (line 1)

    `
  with_tool(() => {
    expect run_command("- -b 20", input: `M = { log: list of u8, steps: list up to 8 of u16 }`)
      == CommandResult { exit_code: 1, stdout }
  })
}

test "an outer list gets its room before the list inside it" with scenarios {
  (buffer, size, inner, outer) = each(
    (12, "12 bytes", "  0", 1),
    (25, "25 bytes", "  1", 2),
    (11, "1 byte", "250", 0),  // Not even one outer item fits.
  )
  stdout = """
    M is at most 5241 bytes.

    A message of that size:
    offset  size  part
         0  5241  M
         0     1    count = 20
         1   262    [0]
         1   252      a
         1     2        count = 250
         3     1        [0]
         4   249        [1] to [249]: repeating the 1 byte at offset 3
       253    10      b
       263  4978    [1] to [19]: repeating the 262 bytes at offset 1

    It doesn't fit in {buffer} bytes: it's {5241 - buffer} over.

    The highest limit that fits, if only that list changes:
    now  limit  message  list
    250      -        -  M[].a (line 1): not even 0 fits
     20      0        1  M (line 1)

    With all of these limits together, it's at most {size}:
    now  limit  list
    250    {inner}  M[].a (line 1)
     20      {outer}  M (line 1)

    """
  input = `M = list up to 20 of { a: list up to 250 of u8, b: bytes 10 }`
  with_tool(() => {
    expect run_command("- --buffer {buffer}", input: input)
      == CommandResult { exit_code: 1, stdout }
  })
}

test "a list in a shared definition waits for the list that holds it" with scenarios {
  input = `
    Samples = list up to 100 of u8
    M = {
      now: Samples
      past: list up to 4 of { at: u32, s: Samples }
    }

    `
  stdout = `
    M is at most 522 bytes.

    A message of that size:
    offset  size  part
         0   522  M
         0   101    now
         0     1      count = 100
         1     1      [0]
         2    99      [1] to [99]: repeating the 1 byte at offset 1
       101   421    past
       101     1      count = 4
       102   105      [0]
       102     4        at
       106   101        s: as at offset 0
       207   315      [1] to [3]: repeating the 105 bytes at offset 102

    It doesn't fit in 8 bytes: it's 514 over.

    The highest limit that fits, if only that list changes:
    now  limit  message  list
    100      -        -  Samples (line 1): not even 0 fits
      4      -        -  M.past (line 4): not even 0 fits

    With all of these limits together, it's at most 7 bytes:
    now  limit  list
    100      0  Samples (line 1)
      4      1  M.past (line 4)

    `
  with_tool(() => {
    expect run_command("- --buffer 8", input: input) == CommandResult { exit_code: 1, stdout }
  })
}

test "a definition's use of itself doesn't keep its lists waiting" with scenarios {
  input = `Node = list up to 5 of { id: u8, kids: list up to 3 of Node }`
  stdout = `
    Node can grow without bound:
      Node[].kids[] (line 1) is another Node.

    It doesn't fit in 8 bytes.

    The highest limit that fits, if only that list changes:
    now  limit  message  list
      3      -        -  Node[].kids (line 1): not even 0 fits
      5      0        1  Node (line 1)

    With all of these limits together, it's at most 7 bytes:
    now  limit  list
      3      0  Node[].kids (line 1)
      5      3  Node (line 1)

    `
  with_tool(() => {
    expect run_command("- --buffer 8", input: input) == CommandResult { exit_code: 1, stdout }
  })
}

test "a list with no room for an item doesn't starve the others" with scenarios {
  input = `M = { a: list up to 200 of u8, b: list up to 200 of u8, c: list up to 1 of bytes 200 }`
  advice = `

    It doesn't fit in 100 bytes: it's 505 over.

    The highest limit that fits, if only that list changes:
    now  limit  message  list
    200      -        -  M.a (line 1): not even 0 fits
    200      -        -  M.b (line 1): not even 0 fits
      1      -        -  M.c (line 1): not even 0 fits

    With all of these limits together, it's at most 100 bytes:
    now  limit  list
    200     49  M.a (line 1)
    200     48  M.b (line 1)
      1      0  M.c (line 1)

    `
  with_tool(() => {
    outcome = run_command("- --buffer 100", input: input)
    expect outcome.exit_code == 1 and outcome.stdout.ends_with(advice)
  })
}

test "the first of two lists gets the room for one item" with scenarios {
  input = `
    M = {
      a: list up to 200 of u8
      b: list up to 200 of u8
      c: list up to 1 of bytes 60
      d: list up to 1 of bytes 60
    }

    `
  advice = `

    It doesn't fit in 100 bytes: it's 426 over.

    The highest limit that fits, if only that list changes:
    now  limit  message  list
    200      -        -  M.a (line 2): not even 0 fits
    200      -        -  M.b (line 3): not even 0 fits
      1      -        -  M.c (line 4): not even 0 fits
      1      -        -  M.d (line 5): not even 0 fits

    With all of these limits together, it's at most 100 bytes:
    now  limit  list
    200     18  M.a (line 2)
    200     18  M.b (line 3)
      1      1  M.c (line 4)
      1      0  M.d (line 5)

    `
  with_tool(() => {
    outcome = run_command("- --buffer 100", input: input)
    expect outcome.exit_code == 1 and outcome.stdout.ends_with(advice)
  })
}

test "an inner list with no room for an item doesn't starve the one around it" with scenarios {
  input = `
    M = {
      a: list up to 200 of u8
      logs: list up to 200 of { at: u8, pages: list up to 3 of bytes 200 }
    }

    `
  advice = `

    It doesn't fit in 100 bytes: it's 120504 over.

    The highest limit that fits, if only that list changes:
    now  limit  message  list
    200      -        -  M.a (line 2): not even 0 fits
      3      -        -  M.logs[].pages (line 3): not even 0 fits
    200      -        -  M.logs (line 3): not even 0 fits

    With all of these limits together, it's at most 100 bytes:
    now  limit  list
    200     34  M.a (line 2)
      3      0  M.logs[].pages (line 3)
    200     32  M.logs (line 3)

    `
  with_tool(() => {
    outcome = run_command("- --buffer 100", input: input)
    expect outcome.exit_code == 1 and outcome.stdout.ends_with(advice)
  })
}

test "limits together are given only if the message doesn't fit" with scenarios {
  layout = `M = { a: list up to 2 of u8, b: list up to 2 of u8 }`
  with_tool(() => {
    expect not run_command("- -b 6", input: layout).stdout.contains("together")
    expect run_command("- -b 5", input: layout).stdout.contains("together, it's at most 5 bytes")
  })
}

test "a layout that's too large to measure is still given limits" with scenarios {
  with_tool(() => {
    outcome = run_command("- -b 4", input: "M = list(u32) of array 1000000000 of u8")
    expect outcome.exit_code == 1 and outcome.stdout.contains("\nIt doesn't fit in 4 bytes.\n")
    expect outcome.stdout.ends_with("4294967295      0        4  M (line 1)\n")
  })
}

test "--save leaves the old file or the whole example, whatever fails" with scenarios {
  with_tool(() => {
    write_file("out", "an earlier example")
    check_all_or_nothing("ring --save out")
  })
}

test "--save writes the example's bytes" with scenarios {
  with_tool(() => {
    expect run_command("ring --save out").exit_code == 0
    expect read_file_bytes("out") == concat([[0, 1, 0, 0, 5], [u8(0); 20], [2, 0, 0, 0, 0]])
  })
}

test "--save says why it wrote nothing, and leaves the file alone" with scenarios {
  with_tool(() => {
    write_file("endless", "M = list of u8")
    write_file("huge", "M = bytes 1073741825")
    for (layout, reason) in [
      ("endless", "there's no longest message to build"),
      ("huge", "the message is over 1073741824 bytes"),
      ("./ring", "that file is the layout"),
    ] {
      outcome = run_command("{layout} --save ring")
      expect outcome.exit_code == 3 and outcome.stderr == "largest: ring wasn't saved: {reason}\n"
      expect outcome.stdout == run_command(layout).stdout and read_file("ring") == ring
    }

    expect run_command("ring --save absent/out").stderr
      == "largest: absent/out wasn't saved: no such file or folder\n"
  })
}

test "bad input ends with 2" with scenarios {
  with_tool(() => {
    write_file("binary", [u8(0xff)])
    expect run_command("x") == refusal("x: no such file or folder")
    expect run_command("binary") == refusal("binary: the layout isn't UTF-8")
    expect run_command("-", input: "M = u65") == refusal("-:1:5: u65 isn't defined above")
    expect run_command("-", input: "M = list(u4) up to 16 of u3")
      == refusal("-:1:20: expected a number from 0 to 15")
    expect run_command("ring -m Other") == refusal("the layout doesn't define Other")
    expect run_command("").exit_code == 2
    expect run_command("ring --buffer=-1").exit_code == 2
    expect run_command("ring --buffer 1000000000000000000").exit_code == 2
  })
}

test "an alternative that has lost its colon is refused, with no report" with scenarios {
  with_tool(() => {
    expect run_command("-", input: "M = choice \{ idle, steps uint32 }\n")
      == refusal("-:1:26: a colon or a comma is missing near uint32")
    expect run_command("-", input: "M = choice \{\n  idle\n  tap: u8 x4\n}\n")
      == refusal("-:3:11: a colon or a comma is missing near x4")
  })
}

test "alternatives need no comma at a line end, or if both have types" with scenarios {
  input = `
    M = choice {
      idle, busy  # no data
      tap: u8 walk: { a: u16 b: u16 }
      off
    }

    `
  stdout = `
    M is at most 5 bytes.

    A message of that size:
    offset  size  part
         0     5  M
         0     1    tag = 3
         1     4    walk
         1     2      a
         3     2      b

    `
  with_tool(() => {
    expect run_command("-", input: input) == CommandResult { stdout }
  })
}

test "items that share bytes are listed in bytes:bits, and the last byte is filled" with scenarios {
  input = `M = { kind: u8, samples: list(u8) of u18 }`
  stdout = `
    M is at most 576 bytes.

    A message of that size (bytes:bits):
    offset   size  part
       0:0  575:6  M
       0:0    1:0    kind
       1:0  574:6    samples
       1:0    1:0      count = 255
       2:0    2:2      [0]
       4:2  571:4      [1] to [254]: repeating the 18 bits at offset 2:0
     575:6    0:2  fill

    It doesn't fit in 244 bytes: it's 332 over.

    The highest limit that fits, if only that list changes:
    now  limit  message  list
    255    107      243  M.samples (line 1)

    `
  with_tool(() => {
    expect run_command("- --buffer 244", input: input) == CommandResult { exit_code: 1, stdout }
  })
}

test "a varint may start on any bit, and an item may be one bit" with scenarios {
  input = `M = { flag: u1, marks: list up to 200 of u1 }`
  stdout = `
    M is at most 28 bytes.

    A message of that size (bytes:bits):
    offset  size  part
       0:0  27:1  M
       0:0   0:1    flag
       0:1  27:0    marks
       0:1   2:0      count = 200
       2:1   0:1      [0]
       2:2  24:7      [1] to [199]: repeating the 1 bit at offset 2:1
      27:1   0:7  fill

    It doesn't fit in 18 bytes: it's 10 over.

    The highest limit that fits, if only that list changes:
    now  limit  message  list
    200    127       17  M.marks (line 1)

    `
  with_tool(() => {
    expect run_command("- --buffer 18", input: input) == CommandResult { exit_code: 1, stdout }
  })
}

test "a size in bits is exact, however many items there are" with scenarios {
  input = `M = array 999999999999999999 of u7`
  stdout = `
    M is at most 875000000000000000 bytes.

    A message of that size (bytes:bits):
                  offset                  size  part
                     0:0  874999999999999999:1  M
                     0:0                   0:7    [0]
                     0:7  874999999999999998:2    [1] to [999999999999999998]: repeating the 7 bits at offset 0:0
    874999999999999999:1                   0:7  fill

    `
  with_tool(() => {
    expect run_command("-", input: input) == CommandResult { stdout }
  })
}

test "flags and tags share a byte, and a choice takes the first that ends furthest on"
    with scenarios {
  input = `
    M = {
      worn: u1
      battery: optional(u1) u7
      event: choice(u2) { idle, tap: u11, walk: i12, run: u12 }
    }

    `
  stdout = `
    M is at most 3 bytes.

    A message of that size (bytes:bits):
    offset  size  part
       0:0   2:7  M
       0:0   0:1    worn
       0:1   1:0    battery
       0:1   0:1      tag = 1
       0:2   0:7      present
       1:1   1:6    event
       1:1   0:2      tag = 2
       1:3   1:4      walk
       2:7   0:1  fill

    `
  with_tool(() => {
    expect run_command("-", input: input) == CommandResult { stdout }
  })
}

test "a narrower alternative can end further on, and items repeat by their bit in the cycle"
    with scenarios {
  input = `
    M = {
      a: u3
      e: choice(u1) { wide: u10, short: { x: u5, align 1, y: u1 } }
      z: list(u2) of { align 2, v: u5 }
    }

    `
  stdout = `
    M is at most 9 bytes.

    A message of that size (bytes:bits):
    offset  size  part
       0:0   8:5  M
       0:0   0:3    a
       0:3   1:6    e
       0:3   0:1      tag = 1
       0:4   1:5      short
       0:4   0:5        x
       1:1   0:7        align 1
       2:0   0:1        y
       2:1   6:4    z
       2:1   0:2      count = 3
       2:3   2:2      [0]
       2:3   1:5        align 2
       4:0   0:5        v
       4:5   2:0      [1]
       4:5   1:3        align 2
       6:0   0:5        v
       6:5   2:0      [2]: repeating the 16 bits at offset 4:5
       8:5   0:3  fill

    `
  with_tool(() => {
    expect run_command("-", input: input) == CommandResult { stdout }
  })
}

test "a part with no align is spelled out once, whichever bit it starts on" with scenarios {
  input = `
    Beat = { gap: u11, quality: u2 }
    M = {
      last: Beat
      beats: list(u4) up to 12 of Beat
      taps: list(u3) up to 6 of u5
    }

    `
  stdout = `
    M is at most 26 bytes.

    A message of that size (bytes:bits):
    offset  size  part
       0:0  25:6  M
       0:0   1:5    last
       0:0   1:3      gap
       1:3   0:2      quality
       1:5  20:0    beats
       1:5   0:4      count = 12
       2:1   1:5      [0]: as at offset 0:0
       3:6  17:7      [1] to [11]: repeating the 13 bits at offset 2:1
      21:5   4:1    taps
      21:5   0:3      count = 6
      22:0   0:5      [0]
      22:5   3:1      [1] to [5]: repeating the 5 bits at offset 22:0
      25:6   0:2  fill

    It doesn't fit in 23 bytes: it's 3 over.

    The highest limit that fits, if only that list changes:
    now  limit  message  list
     12     10       23  M.beats (line 4)
      6      1       23  M.taps (line 5)

    With all of these limits together, it's at most 23 bytes:
    now  limit  list
     12     10  M.beats (line 4)
      6      6  M.taps (line 5)

    `
  with_tool(() => {
    expect run_command("- --buffer 23", input: input) == CommandResult { exit_code: 1, stdout }
  })
}

test "a listing whose rows are all whole bytes is in bytes, whatever the widths" with scenarios {
  input = `M = { id: u40, at: list(u24) up to 2 of i48 }`
  stdout = `
    M is at most 20 bytes.

    A message of that size:
    offset  size  part
         0    20  M
         0     5    id
         5    15    at
         5     3      count = 2
         8     6      [0]
        14     6      [1]: repeating the 6 bytes at offset 8

    `
  with_tool(() => {
    expect run_command("-", input: input) == CommandResult { stdout }
  })
}

test "a named limit is listed as its number, and a member may have its name" with scenarios {
  input = `
    LOG = 128
    SPARE = 0
    M = {
      LOG: list up to LOG of u8
      spare: list up to SPARE of u64
      state: choice { SPARE, busy }
    }

    `
  stdout = `
    M is at most 132 bytes.

    A message of that size:
    offset  size  part
         0   132  M
         0   130    LOG
         0     2      count = 128
         2     1      [0]
         3   127      [1] to [127]: repeating the 1 byte at offset 2
       130     1    spare
       130     1      count = 0
       131     1    state
       131     1      tag = 0
       132     0      SPARE

    `
  with_tool(() => {
    expect run_command("-", input: input) == CommandResult { stdout }
  })
}

test "a row says which name to set, unless its limit is in digits" with scenarios {
  input = `
    MAX_BEATS = 60
    Report = {
      kind: u8
      battery: optional u8
      beats: list(u8) up to MAX_BEATS of { align 2, gap: u16, quality: u8 }
      event: choice { idle, tap: array 5 of i8, walk: { align 4, steps: u32 } }
      log: list up to 40 of u8
    }

    `
  stdout = `
    Report is at most 290 bytes.

    A message of that size:
    offset  size  part
         0   290  Report
         0     1    kind
         1     2    battery
         1     1      tag = 1
         2     1      present
         3   240    beats
         3     1      count = 60
         4     3      [0]
         4     0        align 2
         4     2        gap
         6     1        quality
         7     4      [1]
         7     1        align 2
         8     2        gap
        10     1        quality
        11   232      [2] to [59]: repeating the 4 bytes at offset 7
       243     6    event
       243     1      tag = 1
       244     5      tap
       244     1        [0]
       245     4        [1] to [4]: repeating the 1 byte at offset 244
       249    41    log
       249     1      count = 40
       250     1      [0]
       251    39      [1] to [39]: repeating the 1 byte at offset 250

    It doesn't fit in 244 bytes: it's 46 over.

    The highest limit that fits, if only that list changes:
    now  limit  message  list
     60     48      242  Report.beats (line 5): set MAX_BEATS (line 1)
     40      -        -  Report.log (line 7): not even 0 fits

    With all of these limits together, it's at most 242 bytes:
    now  limit  list
     60     48  Report.beats (line 5): set MAX_BEATS (line 1)
     40     40  Report.log (line 7)

    `
  with_tool(() => {
    write_file("ring.layout", input)
    expect run_command("ring.layout --buffer 244") == CommandResult { exit_code: 1, stdout }
  })
}

test "the last type is measured, though a limit comes after it" with scenarios {
  input = `
    # From pulse.h
    MAX_SAMPLES = 80
    Pulse = {
      worn: u1
      samples: list(u7) up to MAX_SAMPLES of u18
    }
    MAX_RETRIES = 3

    `
  stdout = `
    Pulse is at most 181 bytes.

    A message of that size (bytes:bits):
    offset   size  part
       0:0  181:0  Pulse
       0:0    0:1    worn
       0:1  180:7    samples
       0:1    0:7      count = 80
       1:0    2:2      [0]
       3:2  177:6      [1] to [79]: repeating the 18 bits at offset 1:0

    It fits in 244 bytes, with 63 to spare.

    The highest limit that fits, if only that list changes:
    now  limit  message  list
     80    108      244  Pulse.samples (line 5): set MAX_SAMPLES (line 2)

    `
  with_tool(() => {
    expect run_command("- --buffer 244", input: input) == CommandResult { stdout }
  })
}

test "a row doesn't say which name to set if not even 0 fits" with scenarios {
  input = `
    MAX_TEMPS = 4
    MAX_STAGES = 480
    Night = {
      stages: list(u9) up to MAX_STAGES of u2
      temps: list(u3) up to MAX_TEMPS of i11
    }

    `
  stdout = `
    Night is at most 127 bytes.

    A message of that size (bytes:bits):
    offset   size  part
       0:0  127:0  Night
       0:0  121:1    stages
       0:0    1:1      count = 480
       1:1    0:2      [0]
       1:3  119:6      [1] to [479]: repeating the 2 bits at offset 1:1
     121:1    5:7    temps
     121:1    0:3      count = 4
     121:4    1:3      [0]
     122:7    4:1      [1] to [3]: repeating the 11 bits at offset 121:4

    It doesn't fit in 20 bytes: it's 107 over.

    The highest limit that fits, if only that list changes:
    now  limit  message  list
    480     52       20  Night.stages (line 4): set MAX_STAGES (line 2)
      4      -        -  Night.temps (line 5): not even 0 fits

    With all of these limits together, it's at most 20 bytes:
    now  limit  list
    480     52  Night.stages (line 4): set MAX_STAGES (line 2)
      4      4  Night.temps (line 5): set MAX_TEMPS (line 1)

    `
  with_tool(() => {
    expect run_command("- --buffer 20", input: input) == CommandResult { exit_code: 1, stdout }
  })
}

test "each row of a shared name gives the one number to set it to" with scenarios {
  input = `
    MAX = 10
    M = {
      a: list up to MAX of u8
      b: list up to MAX of u16
    }

    `
  advice = `

    It doesn't fit in 21 bytes: it's 11 over.

    The highest limit that fits, if only that list changes:
    now  limit  message  list
     10      6       20  M.a (line 3): set MAX (line 1)
     10      6       20  M.b (line 4): set MAX (line 1)

    With all of these limits together, it's at most 20 bytes:
    now  limit  list
     10      6  M.a (line 3): set MAX (line 1)
     10      6  M.b (line 4): set MAX (line 1)

    `
  with_tool(() => {
    outcome = run_command("- --buffer 21", input: input)
    expect outcome.exit_code == 1 and outcome.stdout.ends_with(advice)
  })
}

test "a row names the type that its limit would overflow" with scenarios {
  input = `
    MAX = 10
    Big = list up to MAX of u64
    Small = list up to MAX of u8

    `
  advice = `

    It fits in 100 bytes, with 89 to spare.

    The highest limit that fits, if only that list changes:
    now  limit  message  list
     10     99      100  Small (line 3): set MAX (line 1); too high for Big

    `
  with_tool(() => {
    outcome = run_command("- --buffer 100", input: input)
    expect outcome.exit_code == 0 and outcome.stdout.ends_with(advice)
  })
}

test "a row names each type that fits now and wouldn't, in the file's order" with scenarios {
  input = `
    Samples = list up to 10 of u8
    Ping = { s: Samples, log: list up to 2 of u16 }
    Stamped = { at: u64, s: Samples }
    Exact = { id: bytes 5, s: Samples }
    Dump = { id: bytes 200, s: Samples }
    Batch = array 2 of Stamped

    `
  advice = `

    It fits in 100 bytes, with 84 to spare.

    The highest limit that fits, if only that list changes:
    now  limit  message  list
     10     94      100  Samples (line 1); too high for Stamped, Batch
      2     44      100  Ping.log (line 2)

    `
  with_tool(() => {
    outcome = run_command("- --buffer 100 --message Ping", input: input)
    expect outcome.exit_code == 0 and outcome.stdout.ends_with(advice)
  })
}

test "each row of a name warns of another name for a type, and of one that it unbounds"
    with scenarios {
  input = `
    N = 0
    Tree = list up to N of Tree
    Wide = list up to N of u64
    Alias = Wide
    Hidden = list up to 0 of Wide
    M = { a: list up to N of u8, b: list up to N of u8 }
    `
  advice = `
    now  limit  message  list
      0      4       10  M.a (line 6): set N (line 1); too high for Tree, Wide, Alias
      0      4       10  M.b (line 6): set N (line 1); too high for Tree, Wide, Alias

    `
  with_tool(() => {
    outcome = run_command("- --buffer 10", input: input)
    expect outcome.exit_code == 0 and outcome.stdout.ends_with(advice)
  })
}

test "a limit that's misused is refused by its name" with scenarios {
  with_tool(() => {
    expect run_command("-", input: "MAX_TAPS = 32\nM = list(u5) up to MAX_TAPS of u8\n")
      == refusal("-:2:20: MAX_TAPS is 32, but a u5 can't count past 31")
    expect run_command("-", input: "M = list up to MAX_TAPS of u8\nMAX_TAPS = 5\n")
      == refusal("-:1:16: MAX_TAPS isn't defined above")
    expect run_command("-", input: "MAX_TAPS = 5\nM = \{ taps: MAX_TAPS }\n")
      == refusal("-:2:13: MAX_TAPS is a limit, not a type")
    expect run_command(
      "- --message MAX_TAPS",
      input: "MAX_TAPS = 5\nM = list up to MAX_TAPS of u8\n",
    ) == refusal("MAX_TAPS is a limit, not a message")
    expect run_command("-", input: "MAX_TAPS = 5\n")
      == refusal("-:2:1: a limit isn't a message, so expected a type, such as Message = u8")
  })
}

test "a reader that goes away ends the tool with 141, once the example is saved" with scenarios {
  with_tool(() => {
    process = start_command("ring --save out")
    process.close_output()
    expect process.wait_for_exit(1m) == 141
    expect read_file_bytes("out")?.size == 30
  })
}

test "an example that wasn't saved is reported, even if the reader goes away" with scenarios {
  with_tool(() => {
    process = start_command("ring --save absent/out")
    process.close_output()
    expect process.wait_for_exit(1m) == 141
    expect process.stderr() == "largest: absent/out wasn't saved: no such file or folder\n"
  })
}

test "a layout that's too large to measure may have room for some items" with scenarios {
  input = `Dump = { id: u8, pages: list(u32) of array 1000000000 of u8 }`
  stdout = `
    Dump is bounded, but too large to measure: 1000000000000000000 bytes or more.

    It doesn't fit in 2000000005 bytes.

    The highest limit that fits, if only that list changes:
           now  limit     message  list
    4294967295      2  2000000005  Dump.pages (line 1)

    `
  with_tool(() => {
    expect run_command("- --buffer 2000000005", input: input)
      == CommandResult { exit_code: 1, stdout }
  })
}

test "a list with no limit may get more in the set than alone" with scenarios {
  input = `
    Sync = {
      notes: list of u16
      steps: list up to 4 of u32
    }

    `
  stdout = `
    Sync can grow without bound:
      Sync.notes (line 2) is a list with no limit.

    It doesn't fit in 21 bytes.

    The highest limit that fits, if only that list changes:
     now  limit  message  list
    none      1       20  Sync.notes (line 2)
       4      -        -  Sync.steps (line 3): not even 0 fits

    With all of these limits together, it's at most 20 bytes:
     now  limit  list
    none      3  Sync.notes (line 2)
       4      3  Sync.steps (line 3)

    `
  with_tool(() => {
    expect run_command("- --buffer 21", input: input) == CommandResult { exit_code: 1, stdout }
  })
}

test "no table is printed if padding leaves no limits that fit" with scenarios {
  input = `Hello = { key: bytes 16, align 6, names: list(u16) up to 3 of u8 }`
  stdout = `
    Hello is at most 23 bytes.

    A message of that size:
    offset  size  part
         0    23  Hello
         0    16    key
        16     2    align 6
        18     5    names
        18     2      count = 3
        20     1      [0]
        21     2      [1] to [2]: repeating the 1 byte at offset 20

    It doesn't fit in 19 bytes: it's 4 over.
    No list limits would make it fit.

    `
  with_tool(() => {
    expect run_command("- --buffer 19", input: input) == CommandResult { exit_code: 1, stdout }
  })
}

test "a name goes no higher than a count outside the message can hold" with scenarios {
  input = `
    MAX = 2
    Ack = list(u3) up to MAX of u1
    M = {
      a: list up to MAX of u8
      b: list up to MAX of u16
    }

    `
  stdout = `
    M is at most 8 bytes.

    A message of that size:
    offset  size  part
         0     8  M
         0     3    a
         0     1      count = 2
         1     1      [0]
         2     1      [1]: repeating the 1 byte at offset 1
         3     5    b
         3     1      count = 2
         4     2      [0]
         6     2      [1]: repeating the 2 bytes at offset 4

    It fits in 100 bytes, with 92 to spare.

    The highest limit that fits, if only that list changes:
    now  limit  message  list
      2      7       23  M.a (line 4): set MAX (line 1)
      2      7       23  M.b (line 5): set MAX (line 1)

    `
  with_tool(() => {
    expect run_command("- --buffer 100", input: input) == CommandResult { stdout }
  })
}

test "limits that hold each other in a ring get both tables" with scenarios {
  input = `
    N = 9
    M = list up to N of list up to 5 of list up to N of u8

    `
  stdout = `
    M is at most 460 bytes.

    A message of that size:
    offset  size  part
         0   460  M
         0     1    count = 9
         1    51    [0]
         1     1      count = 5
         2    10      [0]
         2     1        count = 9
         3     1        [0]
         4     8        [1] to [8]: repeating the 1 byte at offset 3
        12    40      [1] to [4]: repeating the 10 bytes at offset 2
        52   408    [1] to [8]: repeating the 51 bytes at offset 1

    It doesn't fit in 3 bytes: it's 457 over.

    The highest limit that fits, if only that list changes:
    now  limit  message  list
      9      0        1  M[][] (line 2): set N (line 1)
      5      -        -  M[] (line 2): not even 0 fits
      9      0        1  M (line 2): set N (line 1)

    With all of these limits together, it's at most 3 bytes:
    now  limit  list
      9      2  M[][] (line 2): set N (line 1)
      5      0  M[] (line 2)
      9      2  M (line 2): set N (line 1)

    `
  with_tool(() => {
    expect run_command("- --buffer 3", input: input) == CommandResult { exit_code: 1, stdout }
  })
}

test "a layout may have a byte-order mark and CR LF, and options may be short" with scenarios {
  input =
    "\u{feff}Body = choice \{ plain: bytes 6, padded: \{ align 4, value: u32 } }  # both kinds\r\n"
      + "Frame = \{ header: bytes 3, body: Body }\r\nLast = u8\r\n"
  stdout = `
    Frame is at most 10 bytes.

    A message of that size:
    offset  size  part
         0    10  Frame
         0     3    header
         3     7    body
         3     1      tag = 0
         4     6      plain

    It fits in 10 bytes, with 0 to spare.

    `
  with_tool(() => {
    expect run_command("- -m Frame -b 10", input: input) == CommandResult { stdout }
  })
}

test "--save over the layout leaves it as it was, and still prints the report" with scenarios {
  layout = "Tap = \{ at: u32, force: optional u8 }\n"
  stdout = `
    Tap is at most 6 bytes.

    A message of that size:
    offset  size  part
         0     6  Tap
         0     4    at
         4     2    force
         4     1      tag = 1
         5     1      present

    `
  stderr = "largest: tap.layout wasn't saved: that file is the layout\n"
  with_tool(() => {
    write_file("tap.layout", layout)
    expect run_command("tap.layout --save tap.layout")
      == CommandResult { exit_code: 3, stdout, stderr }
    expect read_file("tap.layout") == layout
  })
}

test "a definition that always holds itself is refused, and not called unbounded" with scenarios {
  with_tool(() => {
    expect run_command("-", input: "Byte = u8\nChain = \{ value: Byte, next: array 1 of Chain }\n")
      == refusal("-:2:1: Chain always holds another Chain, so no message can end")
  })
}
