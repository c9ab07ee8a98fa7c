// Tests named limits, in the listing and in both tables.
import server/scenarios { CommandResult, run_command, write_file }
import ../main { with_tool }

test "a named limit is listed as its number, and a member may have its name" with scenarios {
  input = `
    LOG = 128
    SPARE = 0
    M = {
      LOG: list up to LOG of u8
      spare: list up to SPARE of u64
      state: choice { SPARE, busy }
    }

    `
  stdout = `
    M is at most 132 bytes.

    A message of that size:
    offset  size  part
         0   132  M
         0   130    LOG
         0     2      count = 128
         2     1      [0]
         3   127      [1] to [127]: repeating the 1 byte at offset 2
       130     1    spare
       130     1      count = 0
       131     1    state
       131     1      tag = 0
       132     0      SPARE

    `
  with_tool(() => {
    expect run_command("-", input: input) == CommandResult { stdout }
  })
}

test "a row says which name to set, unless its limit is in digits" with scenarios {
  input = `
    MAX_BEATS = 60
    Report = {
      kind: u8
      battery: optional u8
      beats: list(u8) up to MAX_BEATS of { align 2, gap: u16, quality: u8 }
      event: choice { idle, tap: array 5 of i8, walk: { align 4, steps: u32 } }
      log: list up to 40 of u8
    }

    `
  stdout = `
    Report is at most 290 bytes.

    A message of that size:
    offset  size  part
         0   290  Report
         0     1    kind
         1     2    battery
         1     1      tag = 1
         2     1      present
         3   240    beats
         3     1      count = 60
         4     3      [0]
         4     0        align 2
         4     2        gap
         6     1        quality
         7     4      [1]
         7     1        align 2
         8     2        gap
        10     1        quality
        11   232      [2] to [59]: repeating the 4 bytes at offset 7
       243     6    event
       243     1      tag = 1
       244     5      tap
       244     1        [0]
       245     4        [1] to [4]: repeating the 1 byte at offset 244
       249    41    log
       249     1      count = 40
       250     1      [0]
       251    39      [1] to [39]: repeating the 1 byte at offset 250

    It doesn't fit in 244 bytes: it's 46 over.

    The highest limit that fits, if only that list changes:
    now  limit  message  list
     60     48      242  Report.beats (line 5): set MAX_BEATS (line 1)
     40      -        -  Report.log (line 7): not even 0 fits

    With all of these limits together, it's at most 242 bytes:
    now  limit  list
     60     48  Report.beats (line 5): set MAX_BEATS (line 1)
     40     40  Report.log (line 7)

    `
  with_tool(() => {
    write_file("ring.layout", input)
    expect run_command("ring.layout --buffer 244") == CommandResult { exit_code: 1, stdout }
  })
}

test "a row doesn't say which name to set if not even 0 fits" with scenarios {
  input = `
    MAX_TEMPS = 4
    MAX_STAGES = 480
    Night = {
      stages: list(u9) up to MAX_STAGES of u2
      temps: list(u3) up to MAX_TEMPS of i11
    }

    `
  stdout = `
    Night is at most 127 bytes.

    A message of that size (bytes:bits):
    offset   size  part
       0:0  127:0  Night
       0:0  121:1    stages
       0:0    1:1      count = 480
       1:1    0:2      [0]
       1:3  119:6      [1] to [479]: repeating the 2 bits at offset 1:1
     121:1    5:7    temps
     121:1    0:3      count = 4
     121:4    1:3      [0]
     122:7    4:1      [1] to [3]: repeating the 11 bits at offset 121:4

    It doesn't fit in 20 bytes: it's 107 over.

    The highest limit that fits, if only that list changes:
    now  limit  message  list
    480     52       20  Night.stages (line 4): set MAX_STAGES (line 2)
      4      -        -  Night.temps (line 5): not even 0 fits

    With all of these limits together, it's at most 20 bytes:
    now  limit  list
    480     52  Night.stages (line 4): set MAX_STAGES (line 2)
      4      4  Night.temps (line 5): set MAX_TEMPS (line 1)

    `
  with_tool(() => {
    expect run_command("- --buffer 20", input: input) == CommandResult { exit_code: 1, stdout }
  })
}

test "each row of a shared name gives the one number to set it to" with scenarios {
  input = `
    MAX = 10
    M = {
      a: list up to MAX of u8
      b: list up to MAX of u16
    }

    `
  advice = `

    It doesn't fit in 21 bytes: it's 11 over.

    The highest limit that fits, if only that list changes:
    now  limit  message  list
     10      6       20  M.a (line 3): set MAX (line 1)
     10      6       20  M.b (line 4): set MAX (line 1)

    With all of these limits together, it's at most 20 bytes:
    now  limit  list
     10      6  M.a (line 3): set MAX (line 1)
     10      6  M.b (line 4): set MAX (line 1)

    `
  with_tool(() => {
    outcome = run_command("- --buffer 21", input: input)
    expect outcome.exit_code == 1 and outcome.stdout.ends_with(advice)
  })
}

test "a name goes no higher than a count outside the message can hold" with scenarios {
  input = `
    MAX = 2
    Ack = list(u3) up to MAX of u1
    M = {
      a: list up to MAX of u8
      b: list up to MAX of u16
    }

    `
  stdout = `
    M is at most 8 bytes.

    A message of that size:
    offset  size  part
         0     8  M
         0     3    a
         0     1      count = 2
         1     1      [0]
         2     1      [1]: repeating the 1 byte at offset 1
         3     5    b
         3     1      count = 2
         4     2      [0]
         6     2      [1]: repeating the 2 bytes at offset 4

    It fits in 100 bytes, with 92 to spare.

    The highest limit that fits, if only that list changes:
    now  limit  message  list
      2      7       23  M.a (line 4): set MAX (line 1)
      2      7       23  M.b (line 5): set MAX (line 1)

    `
  with_tool(() => {
    expect run_command("- --buffer 100", input: input) == CommandResult { stdout }
  })
}
