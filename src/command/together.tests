// Tests the second table of limits, and who gets room first.
import server/scenarios { CommandResult, run_command }
import ../main { with_tool }

test "limits together are given only if the message doesn't fit" with scenarios {
  layout = `M = { a: list up to 2 of u8, b: list up to 2 of u8 }`
  with_tool(() => {
    expect not run_command("- -b 6", input: layout).stdout.contains("together")
    expect run_command("- -b 5", input: layout).stdout.contains("together, it's at most 5 bytes")
  })
}

test "an unbounded layout is given limits for its lists together" with scenarios {
  stdout = `
    M can grow without bound:
      M.log (line 1) is a list with no limit.

    It doesn't fit in 20 bytes.

    The highest limit that fits, if only that list changes:
     now  limit  message  list
    none      2       20  M.log (line 1)
       8      -        -  M.steps (line 1): not even 0 fits

    With all of these limits together, it's at most 20 bytes:
     now  limit  list
    none      6  M.log (line 1)
       8      6  M.steps (line 1)

    `
  with_tool(() => {
    expect run_command("- -b 20", input: `M = { log: list of u8, steps: list up to 8 of u16 }`)
      == CommandResult { exit_code: 1, stdout }
  })
}

test "a list with no limit may get more in the set than alone" with scenarios {
  input = `
    Sync = {
      notes: list of u16
      steps: list up to 4 of u32
    }

    `
  stdout = `
    Sync can grow without bound:
      Sync.notes (line 2) is a list with no limit.

    It doesn't fit in 21 bytes.

    The highest limit that fits, if only that list changes:
     now  limit  message  list
    none      1       20  Sync.notes (line 2)
       4      -        -  Sync.steps (line 3): not even 0 fits

    With all of these limits together, it's at most 20 bytes:
     now  limit  list
    none      3  Sync.notes (line 2)
       4      3  Sync.steps (line 3)

    `
  with_tool(() => {
    expect run_command("- --buffer 21", input: input) == CommandResult { exit_code: 1, stdout }
  })
}

test "an outer list gets its room before the list inside it" with scenarios {
  (buffer, size, inner, outer) = each(
    (12, "12 bytes", "  0", 1),
    (25, "25 bytes", "  1", 2),
    (11, "1 byte", "250", 0),  // Not even one outer item fits.
  )
  stdout = """
    M is at most 5241 bytes.

    A message of that size:
    offset  size  part
         0  5241  M
         0     1    count = 20
         1   262    [0]
         1   252      a
         1     2        count = 250
         3     1        [0]
         4   249        [1] to [249]: repeating the 1 byte at offset 3
       253    10      b
       263  4978    [1] to [19]: repeating the 262 bytes at offset 1

    It doesn't fit in {buffer} bytes: it's {5241 - buffer} over.

    The highest limit that fits, if only that list changes:
    now  limit  message  list
    250      -        -  M[].a (line 1): not even 0 fits
     20      0        1  M (line 1)

    With all of these limits together, it's at most {size}:
    now  limit  list
    250    {inner}  M[].a (line 1)
     20      {outer}  M (line 1)

    """
  input = `M = list up to 20 of { a: list up to 250 of u8, b: bytes 10 }`
  with_tool(() => {
    expect run_command("- --buffer {buffer}", input: input)
      == CommandResult { exit_code: 1, stdout }
  })
}

test "a list in a shared definition waits for the list that holds it" with scenarios {
  input = `
    Samples = list up to 100 of u8
    M = {
      now: Samples
      past: list up to 4 of { at: u32, s: Samples }
    }

    `
  stdout = `
    M is at most 522 bytes.

    A message of that size:
    offset  size  part
         0   522  M
         0   101    now
         0     1      count = 100
         1     1      [0]
         2    99      [1] to [99]: repeating the 1 byte at offset 1
       101   421    past
       101     1      count = 4
       102   105      [0]
       102     4        at
       106   101        s: as at offset 0
       207   315      [1] to [3]: repeating the 105 bytes at offset 102

    It doesn't fit in 8 bytes: it's 514 over.

    The highest limit that fits, if only that list changes:
    now  limit  message  list
    100      -        -  Samples (line 1): not even 0 fits
      4      -        -  M.past (line 4): not even 0 fits

    With all of these limits together, it's at most 7 bytes:
    now  limit  list
    100      0  Samples (line 1)
      4      1  M.past (line 4)

    `
  with_tool(() => {
    expect run_command("- --buffer 8", input: input) == CommandResult { exit_code: 1, stdout }
  })
}

test "a definition's use of itself doesn't keep its lists waiting" with scenarios {
  input = `Node = list up to 5 of { id: u8, kids: list up to 3 of Node }`
  stdout = `
    Node can grow without bound:
      Node[].kids[] (line 1) is another Node.

    It doesn't fit in 8 bytes.

    The highest limit that fits, if only that list changes:
    now  limit  message  list
      3      -        -  Node[].kids (line 1): not even 0 fits
      5      0        1  Node (line 1)

    With all of these limits together, it's at most 7 bytes:
    now  limit  list
      3      0  Node[].kids (line 1)
      5      3  Node (line 1)

    `
  with_tool(() => {
    expect run_command("- --buffer 8", input: input) == CommandResult { exit_code: 1, stdout }
  })
}

test "a list with no room for an item doesn't starve the others" with scenarios {
  input = `M = { a: list up to 200 of u8, b: list up to 200 of u8, c: list up to 1 of bytes 200 }`
  advice = `

    It doesn't fit in 100 bytes: it's 505 over.

    The highest limit that fits, if only that list changes:
    now  limit  message  list
    200      -        -  M.a (line 1): not even 0 fits
    200      -        -  M.b (line 1): not even 0 fits
      1      -        -  M.c (line 1): not even 0 fits

    With all of these limits together, it's at most 100 bytes:
    now  limit  list
    200     49  M.a (line 1)
    200     48  M.b (line 1)
      1      0  M.c (line 1)

    `
  with_tool(() => {
    outcome = run_command("- --buffer 100", input: input)
    expect outcome.exit_code == 1 and outcome.stdout.ends_with(advice)
  })
}

test "the first of two lists gets the room for one item" with scenarios {
  input = `
    M = {
      a: list up to 200 of u8
      b: list up to 200 of u8
      c: list up to 1 of bytes 60
      d: list up to 1 of bytes 60
    }

    `
  advice = `

    It doesn't fit in 100 bytes: it's 426 over.

    The highest limit that fits, if only that list changes:
    now  limit  message  list
    200      -        -  M.a (line 2): not even 0 fits
    200      -        -  M.b (line 3): not even 0 fits
      1      -        -  M.c (line 4): not even 0 fits
      1      -        -  M.d (line 5): not even 0 fits

    With all of these limits together, it's at most 100 bytes:
    now  limit  list
    200     18  M.a (line 2)
    200     18  M.b (line 3)
      1      1  M.c (line 4)
      1      0  M.d (line 5)

    `
  with_tool(() => {
    outcome = run_command("- --buffer 100", input: input)
    expect outcome.exit_code == 1 and outcome.stdout.ends_with(advice)
  })
}

test "an inner list with no room for an item doesn't starve the one around it" with scenarios {
  input = `
    M = {
      a: list up to 200 of u8
      logs: list up to 200 of { at: u8, pages: list up to 3 of bytes 200 }
    }

    `
  advice = `

    It doesn't fit in 100 bytes: it's 120504 over.

    The highest limit that fits, if only that list changes:
    now  limit  message  list
    200      -        -  M.a (line 2): not even 0 fits
      3      -        -  M.logs[].pages (line 3): not even 0 fits
    200      -        -  M.logs (line 3): not even 0 fits

    With all of these limits together, it's at most 100 bytes:
    now  limit  list
    200     34  M.a (line 2)
      3      0  M.logs[].pages (line 3)
    200     32  M.logs (line 3)

    `
  with_tool(() => {
    outcome = run_command("- --buffer 100", input: input)
    expect outcome.exit_code == 1 and outcome.stdout.ends_with(advice)
  })
}

test "limits that hold each other in a ring get both tables" with scenarios {
  input = `
    N = 9
    M = list up to N of list up to 5 of list up to N of u8

    `
  stdout = `
    M is at most 460 bytes.

    A message of that size:
    offset  size  part
         0   460  M
         0     1    count = 9
         1    51    [0]
         1     1      count = 5
         2    10      [0]
         2     1        count = 9
         3     1        [0]
         4     8        [1] to [8]: repeating the 1 byte at offset 3
        12    40      [1] to [4]: repeating the 10 bytes at offset 2
        52   408    [1] to [8]: repeating the 51 bytes at offset 1

    It doesn't fit in 3 bytes: it's 457 over.

    The highest limit that fits, if only that list changes:
    now  limit  message  list
      9      0        1  M[][] (line 2): set N (line 1)
      5      -        -  M[] (line 2): not even 0 fits
      9      0        1  M (line 2): set N (line 1)

    With all of these limits together, it's at most 3 bytes:
    now  limit  list
      9      2  M[][] (line 2): set N (line 1)
      5      0  M[] (line 2)
      9      2  M (line 2): set N (line 1)

    `
  with_tool(() => {
    expect run_command("- --buffer 3", input: input) == CommandResult { exit_code: 1, stdout }
  })
}
