// These tests run the real main on a simulated machine.
import server/scenarios {
  CommandResult, check_all_or_nothing, read_file, read_file_bytes, run_command, start_command,
  write_file,
}

pub const ring = `
  Beat = { gap: u16, quality: u8 }  # one heartbeat
  Report = {
    kind: u8
    note: optional bytes 2
    beats: list(u8) up to 5 of { align 2, beat: Beat }
    event: choice { idle, tap: array 3 of i8, step: { align 4, count: u16 } }
  }
  `

pub fn with_tool(scene: fn()) {
  scenarios.run(main, autostart: false, files: [("ring", ring)], scene)
}

pub fn refusal(message: Str) -> CommandResult {
  CommandResult { exit_code: 2, stderr: "largest: {message}\n" }
}

pub const ring_report = `
  Report is at most 30 bytes.

  A message of that size:
  offset  size  part
       0    30  Report
       0     1    kind
       1     3    note
       1     1      tag = 1
       2     2      present
       4    21    beats
       4     1      count = 5
       5     4      [0]
       5     1        align 2
       6     3        beat
       6     2          gap
       8     1          quality
       9    16      [1] to [4]: repeating the 4 bytes at offset 5
      25     5    event
      25     1      tag = 2
      26     4      step
      26     2        align 4
      28     2        count

  `

test "it prints the maximum of the last definition, or of the one that's named" with scenarios {
  with_tool(() => {
    expect run_command("ring") == CommandResult { stdout: ring_report }
    expect run_command("ring -m Beat").stdout.starts_with("Beat is at most 3 bytes.\n")
  })
}

test "a definition is spelled out once for each position in its cycle" with scenarios {
  stdout = `
    M is at most 6 bytes.

    A message of that size:
    offset  size  part
         0     6  M
         0     2    a
         0     2      x
         2     2    b: as at offset 0
         4     2    c: as at offset 0

    `
  with_tool(() => {
    expect run_command("-", input: `P = { x: u16 } M = { a: P, b: P, c: P }`)
      == CommandResult { stdout }
  })
}

test "it says why a layout is unbounded" with scenarios {
  stdout = `
    Tree can grow without bound:
      Tree.name (line 1) is a list with no limit.
      Tree.next (line 2) is another Tree.

    `
  with_tool(() => {
    expect run_command("-", input: "Tree = \{ name: list of u8\n next: optional Tree }")
      == CommandResult { exit_code: 1, stdout }
  })
}

test "it gives no size that it couldn't work out" with scenarios {
  stdout = "M is bounded, but too large to measure: 1000000000000000000 bytes or more.\n"
  with_tool(() => {
    expect run_command("-", input: "M = list(u32) of list(u32) of u8")
      == CommandResult { exit_code: 1, stdout }
  })
}

test "--save leaves the old file or the whole example, whatever fails" with scenarios {
  with_tool(() => {
    write_file("out", "an earlier example")
    check_all_or_nothing("ring --save out")
  })
}

test "--save writes the example's bytes" with scenarios {
  with_tool(() => {
    expect run_command("ring --save out").exit_code == 0
    expect read_file_bytes("out") == concat([[0, 1, 0, 0, 5], [u8(0); 20], [2, 0, 0, 0, 0]])
  })
}

test "--save says why it wrote nothing, and leaves the file alone" with scenarios {
  with_tool(() => {
    write_file("endless", "M = list of u8")
    write_file("huge", "M = bytes 1073741825")
    for (layout, reason) in [
      ("endless", "there's no longest message to build"),
      ("huge", "the message is over 1073741824 bytes"),
      ("./ring", "that file is the layout"),
    ] {
      outcome = run_command("{layout} --save ring")
      expect outcome.exit_code == 3 and outcome.stderr == "largest: ring wasn't saved: {reason}\n"
      expect outcome.stdout == run_command(layout).stdout and read_file("ring") == ring
    }

    expect run_command("ring --save absent/out").stderr
      == "largest: absent/out wasn't saved: no such file or folder\n"
  })
}

test "bad input ends with 2" with scenarios {
  with_tool(() => {
    write_file("binary", [u8(0xff)])
    expect run_command("x") == refusal("x: no such file or folder")
    expect run_command("binary") == refusal("binary: the layout isn't UTF-8")
    expect run_command("-", input: "M = u65") == refusal("-:1:5: u65 isn't defined above")
    expect run_command("-", input: "M = list(u4) up to 16 of u3")
      == refusal("-:1:20: expected a number from 0 to 15")
    expect run_command("ring -m Other") == refusal("the layout doesn't define Other")
    expect run_command("").exit_code == 2
    expect run_command("ring --buffer=-1").exit_code == 2
    expect run_command("ring --buffer 1000000000000000000").exit_code == 2
  })
}

test "an alternative that has lost its colon is refused, with no report" with scenarios {
  with_tool(() => {
    expect run_command("-", input: "M = choice \{ idle, steps uint32 }\n")
      == refusal("-:1:26: a colon or a comma is missing near uint32")
    expect run_command("-", input: "M = choice \{\n  idle\n  tap: u8 x4\n}\n")
      == refusal("-:3:11: a colon or a comma is missing near x4")
  })
}

test "alternatives need no comma at a line end, or if both have types" with scenarios {
  input = `
    M = choice {
      idle, busy  # no data
      tap: u8 walk: { a: u16 b: u16 }
      off
    }

    `
  stdout = `
    M is at most 5 bytes.

    A message of that size:
    offset  size  part
         0     5  M
         0     1    tag = 3
         1     4    walk
         1     2      a
         3     2      b

    `
  with_tool(() => {
    expect run_command("-", input: input) == CommandResult { stdout }
  })
}

test "items that share bytes are listed in bytes:bits, and the last byte is filled" with scenarios {
  input = `M = { kind: u8, samples: list(u8) of u18 }`
  stdout = `
    M is at most 576 bytes.

    A message of that size (bytes:bits):
    offset   size  part
       0:0  575:6  M
       0:0    1:0    kind
       1:0  574:6    samples
       1:0    1:0      count = 255
       2:0    2:2      [0]
       4:2  571:4      [1] to [254]: repeating the 18 bits at offset 2:0
     575:6    0:2  fill

    It doesn't fit in 244 bytes: it's 332 over.

    The highest limit that fits, if only that list changes:
    now  limit  message  list
    255    107      243  M.samples (line 1)

    `
  with_tool(() => {
    expect run_command("- --buffer 244", input: input) == CommandResult { exit_code: 1, stdout }
  })
}

test "a varint may start on any bit, and an item may be one bit" with scenarios {
  input = `M = { flag: u1, marks: list up to 200 of u1 }`
  stdout = `
    M is at most 28 bytes.

    A message of that size (bytes:bits):
    offset  size  part
       0:0  27:1  M
       0:0   0:1    flag
       0:1  27:0    marks
       0:1   2:0      count = 200
       2:1   0:1      [0]
       2:2  24:7      [1] to [199]: repeating the 1 bit at offset 2:1
      27:1   0:7  fill

    It doesn't fit in 18 bytes: it's 10 over.

    The highest limit that fits, if only that list changes:
    now  limit  message  list
    200    127       17  M.marks (line 1)

    `
  with_tool(() => {
    expect run_command("- --buffer 18", input: input) == CommandResult { exit_code: 1, stdout }
  })
}

test "a size in bits is exact, however many items there are" with scenarios {
  input = `M = array 999999999999999999 of u7`
  stdout = `
    M is at most 875000000000000000 bytes.

    A message of that size (bytes:bits):
                  offset                  size  part
                     0:0  874999999999999999:1  M
                     0:0                   0:7    [0]
                     0:7  874999999999999998:2    [1] to [999999999999999998]: repeating the 7 bits at offset 0:0
    874999999999999999:1                   0:7  fill

    `
  with_tool(() => {
    expect run_command("-", input: input) == CommandResult { stdout }
  })
}

test "flags and tags share a byte, and a choice takes the first that ends furthest on"
    with scenarios {
  input = `
    M = {
      worn: u1
      battery: optional(u1) u7
      event: choice(u2) { idle, tap: u11, walk: i12, run: u12 }
    }

    `
  stdout = `
    M is at most 3 bytes.

    A message of that size (bytes:bits):
    offset  size  part
       0:0   2:7  M
       0:0   0:1    worn
       0:1   1:0    battery
       0:1   0:1      tag = 1
       0:2   0:7      present
       1:1   1:6    event
       1:1   0:2      tag = 2
       1:3   1:4      walk
       2:7   0:1  fill

    `
  with_tool(() => {
    expect run_command("-", input: input) == CommandResult { stdout }
  })
}

test "a narrower alternative can end further on, and items repeat by their bit in the cycle"
    with scenarios {
  input = `
    M = {
      a: u3
      e: choice(u1) { wide: u10, short: { x: u5, align 1, y: u1 } }
      z: list(u2) of { align 2, v: u5 }
    }

    `
  stdout = `
    M is at most 9 bytes.

    A message of that size (bytes:bits):
    offset  size  part
       0:0   8:5  M
       0:0   0:3    a
       0:3   1:6    e
       0:3   0:1      tag = 1
       0:4   1:5      short
       0:4   0:5        x
       1:1   0:7        align 1
       2:0   0:1        y
       2:1   6:4    z
       2:1   0:2      count = 3
       2:3   2:2      [0]
       2:3   1:5        align 2
       4:0   0:5        v
       4:5   2:0      [1]
       4:5   1:3        align 2
       6:0   0:5        v
       6:5   2:0      [2]: repeating the 16 bits at offset 4:5
       8:5   0:3  fill

    `
  with_tool(() => {
    expect run_command("-", input: input) == CommandResult { stdout }
  })
}

test "a part with no align is spelled out once, whichever bit it starts on" with scenarios {
  input = `
    Beat = { gap: u11, quality: u2 }
    M = {
      last: Beat
      beats: list(u4) up to 12 of Beat
      taps: list(u3) up to 6 of u5
    }

    `
  stdout = `
    M is at most 26 bytes.

    A message of that size (bytes:bits):
    offset  size  part
       0:0  25:6  M
       0:0   1:5    last
       0:0   1:3      gap
       1:3   0:2      quality
       1:5  20:0    beats
       1:5   0:4      count = 12
       2:1   1:5      [0]: as at offset 0:0
       3:6  17:7      [1] to [11]: repeating the 13 bits at offset 2:1
      21:5   4:1    taps
      21:5   0:3      count = 6
      22:0   0:5      [0]
      22:5   3:1      [1] to [5]: repeating the 5 bits at offset 22:0
      25:6   0:2  fill

    It doesn't fit in 23 bytes: it's 3 over.

    The highest limit that fits, if only that list changes:
    now  limit  message  list
     12     10       23  M.beats (line 4)
      6      1       23  M.taps (line 5)

    With all of these limits together, it's at most 23 bytes:
    now  limit  list
     12     10  M.beats (line 4)
      6      6  M.taps (line 5)

    `
  with_tool(() => {
    expect run_command("- --buffer 23", input: input) == CommandResult { exit_code: 1, stdout }
  })
}

test "a listing whose rows are all whole bytes is in bytes, whatever the widths" with scenarios {
  input = `M = { id: u40, at: list(u24) up to 2 of i48 }`
  stdout = `
    M is at most 20 bytes.

    A message of that size:
    offset  size  part
         0    20  M
         0     5    id
         5    15    at
         5     3      count = 2
         8     6      [0]
        14     6      [1]: repeating the 6 bytes at offset 8

    `
  with_tool(() => {
    expect run_command("-", input: input) == CommandResult { stdout }
  })
}

test "the last type is measured, though a limit comes after it" with scenarios {
  input = `
    # From pulse.h
    MAX_SAMPLES = 80
    Pulse = {
      worn: u1
      samples: list(u7) up to MAX_SAMPLES of u18
    }
    MAX_RETRIES = 3

    `
  stdout = `
    Pulse is at most 181 bytes.

    A message of that size (bytes:bits):
    offset   size  part
       0:0  181:0  Pulse
       0:0    0:1    worn
       0:1  180:7    samples
       0:1    0:7      count = 80
       1:0    2:2      [0]
       3:2  177:6      [1] to [79]: repeating the 18 bits at offset 1:0

    It fits in 244 bytes, with 63 to spare.

    The highest limit that fits, if only that list changes:
    now  limit  message  list
     80    108      244  Pulse.samples (line 5): set MAX_SAMPLES (line 2)

    `
  with_tool(() => {
    expect run_command("- --buffer 244", input: input) == CommandResult { stdout }
  })
}

test "a limit that's misused is refused by its name" with scenarios {
  with_tool(() => {
    expect run_command("-", input: "MAX_TAPS = 32\nM = list(u5) up to MAX_TAPS of u8\n")
      == refusal("-:2:20: MAX_TAPS is 32, but a u5 can't count past 31")
    expect run_command("-", input: "M = list up to MAX_TAPS of u8\nMAX_TAPS = 5\n")
      == refusal("-:1:16: MAX_TAPS isn't defined above")
    expect run_command("-", input: "MAX_TAPS = 5\nM = \{ taps: MAX_TAPS }\n")
      == refusal("-:2:13: MAX_TAPS is a limit, not a type")
    expect run_command(
      "- --message MAX_TAPS",
      input: "MAX_TAPS = 5\nM = list up to MAX_TAPS of u8\n",
    ) == refusal("MAX_TAPS is a limit, not a message")
    expect run_command("-", input: "MAX_TAPS = 5\n")
      == refusal("-:2:1: a limit isn't a message, so expected a type, such as Message = u8")
  })
}

test "a reader that goes away ends the tool with 141, once the example is saved" with scenarios {
  with_tool(() => {
    process = start_command("ring --save out")
    process.close_output()
    expect process.wait_for_exit(1m) == 141
    expect read_file_bytes("out")?.size == 30
  })
}

test "an example that wasn't saved is reported, even if the reader goes away" with scenarios {
  with_tool(() => {
    process = start_command("ring --save absent/out")
    process.close_output()
    expect process.wait_for_exit(1m) == 141
    expect process.stderr() == "largest: absent/out wasn't saved: no such file or folder\n"
  })
}

test "a layout may have a byte-order mark and CR LF, and options may be short" with scenarios {
  input =
    "\u{feff}Body = choice \{ plain: bytes 6, padded: \{ align 4, value: u32 } }  # both kinds\r\n"
      + "Frame = \{ header: bytes 3, body: Body }\r\nLast = u8\r\n"
  stdout = `
    Frame is at most 10 bytes.

    A message of that size:
    offset  size  part
         0    10  Frame
         0     3    header
         3     7    body
         3     1      tag = 0
         4     6      plain

    It fits in 10 bytes, with 0 to spare.

    `
  with_tool(() => {
    expect run_command("- -m Frame -b 10", input: input) == CommandResult { stdout }
  })
}

test "--save over the layout leaves it as it was, and still prints the report" with scenarios {
  layout = "Tap = \{ at: u32, force: optional u8 }\n"
  stdout = `
    Tap is at most 6 bytes.

    A message of that size:
    offset  size  part
         0     6  Tap
         0     4    at
         4     2    force
         4     1      tag = 1
         5     1      present

    `
  stderr = "largest: tap.layout wasn't saved: that file is the layout\n"
  with_tool(() => {
    write_file("tap.layout", layout)
    expect run_command("tap.layout --save tap.layout")
      == CommandResult { exit_code: 3, stdout, stderr }
    expect read_file("tap.layout") == layout
  })
}

test "a definition that always holds itself is refused, and not called unbounded" with scenarios {
  with_tool(() => {
    expect run_command("-", input: "Byte = u8\nChain = \{ value: Byte, next: array 1 of Chain }\n")
      == refusal("-:2:1: Chain always holds another Chain, so no message can end")
  })
}
