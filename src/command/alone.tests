// Tests the first table of limits, and its warnings about other types.
import server/scenarios { CommandResult, run_command }
import ../main { ring_report, with_tool }

test "a message that fits is told how far its lists could grow" with scenarios {
  advice = `

    It fits in 30 bytes, with 0 to spare.

    The highest limit that fits, if only that list changes:
    now  limit  message  list
      5      5       30  Report.beats (line 5)

    `
  with_tool(() => {
    expect run_command("ring --buffer 30") == CommandResult { stdout: ring_report + advice }
    expect run_command("ring -b 100").stdout.ends_with("5     22       98  Report.beats (line 5)\n")
    expect run_command("ring -b 4 -m Beat").stdout.ends_with("with 1 to spare.\n")
  })
}

test "a message that doesn't fit ends with 1, and is given limits that do" with scenarios {
  advice = `

    It doesn't fit in 29 bytes: it's 1 over.

    The highest limit that fits, if only that list changes:
    now  limit  message  list
      5      4       26  Report.beats (line 5)

    `
  hopeless = "\nIt doesn't fit in 9 bytes: it's 21 over.\nNo list limits would make it fit.\n"
  with_tool(() => {
    expect run_command("ring -b 29") == CommandResult { exit_code: 1, stdout: ring_report + advice }
    expect run_command("ring -b 9")
      == CommandResult { exit_code: 1, stdout: ring_report + hopeless }
  })
}

test "no table is printed if padding leaves no limits that fit" with scenarios {
  input = `Hello = { key: bytes 16, align 6, names: list(u16) up to 3 of u8 }`
  stdout = `
    Hello is at most 23 bytes.

    A message of that size:
    offset  size  part
         0    23  Hello
         0    16    key
        16     2    align 6
        18     5    names
        18     2      count = 3
        20     1      [0]
        21     2      [1] to [2]: repeating the 1 byte at offset 20

    It doesn't fit in 19 bytes: it's 4 over.
    No list limits would make it fit.

    `
  with_tool(() => {
    expect run_command("- --buffer 19", input: input) == CommandResult { exit_code: 1, stdout }
  })
}

test "a layout that's too large to measure is still given limits" with scenarios {
  with_tool(() => {
    outcome = run_command("- -b 4", input: "M = list(u32) of array 1000000000 of u8")
    expect outcome.exit_code == 1 and outcome.stdout.contains("\nIt doesn't fit in 4 bytes.\n")
    expect outcome.stdout.ends_with("4294967295      0        4  M (line 1)\n")
  })
}

test "a layout that's too large to measure may have room for some items" with scenarios {
  input = `Dump = { id: u8, pages: list(u32) of array 1000000000 of u8 }`
  stdout = `
    Dump is bounded, but too large to measure: 1000000000000000000 bytes or more.

    It doesn't fit in 2000000005 bytes.

    The highest limit that fits, if only that list changes:
           now  limit     message  list
    4294967295      2  2000000005  Dump.pages (line 1)

    `
  with_tool(() => {
    expect run_command("- --buffer 2000000005", input: input)
      == CommandResult { exit_code: 1, stdout }
  })
}

test "a row names the type that its limit would overflow" with scenarios {
  input = `
    MAX = 10
    Big = list up to MAX of u64
    Small = list up to MAX of u8

    `
  advice = `

    It fits in 100 bytes, with 89 to spare.

    The highest limit that fits, if only that list changes:
    now  limit  message  list
     10     99      100  Small (line 3): set MAX (line 1); too high for Big

    `
  with_tool(() => {
    outcome = run_command("- --buffer 100", input: input)
    expect outcome.exit_code == 0 and outcome.stdout.ends_with(advice)
  })
}

test "a row names each type that fits now and wouldn't, in the file's order" with scenarios {
  input = `
    Samples = list up to 10 of u8
    Ping = { s: Samples, log: list up to 2 of u16 }
    Stamped = { at: u64, s: Samples }
    Exact = { id: bytes 5, s: Samples }
    Dump = { id: bytes 200, s: Samples }
    Batch = array 2 of Stamped

    `
  advice = `

    It fits in 100 bytes, with 84 to spare.

    The highest limit that fits, if only that list changes:
    now  limit  message  list
     10     94      100  Samples (line 1); too high for Stamped, Batch
      2     44      100  Ping.log (line 2)

    `
  with_tool(() => {
    outcome = run_command("- --buffer 100 --message Ping", input: input)
    expect outcome.exit_code == 0 and outcome.stdout.ends_with(advice)
  })
}

test "each row of a name warns of another name for a type, and of one that it unbounds"
    with scenarios {
  input = `
    N = 0
    Tree = list up to N of Tree
    Wide = list up to N of u64
    Alias = Wide
    Hidden = list up to 0 of Wide
    M = { a: list up to N of u8, b: list up to N of u8 }
    `
  advice = `
    now  limit  message  list
      0      4       10  M.a (line 6): set N (line 1); too high for Tree, Wide, Alias
      0      4       10  M.b (line 6): set N (line 1); too high for Tree, Wide, Alias

    `
  with_tool(() => {
    outcome = run_command("- --buffer 10", input: input)
    expect outcome.exit_code == 0 and outcome.stdout.ends_with(advice)
  })
}
