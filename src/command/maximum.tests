// Tests the report's first lines: the maximum, or why there's none.
import server/scenarios { CommandResult, run_command }
import ../main { ring_report, with_tool }

test "it prints the maximum of the last definition, or of the one that's named" with scenarios {
  with_tool(() => {
    expect run_command("ring") == CommandResult { stdout: ring_report }
    expect run_command("ring -m Beat").stdout.starts_with("Beat is at most 3 bytes.\n")
  })
}

test "it says why a layout is unbounded" with scenarios {
  stdout = `
    Tree can grow without bound:
      Tree.name (line 1) is a list with no limit.
      Tree.next (line 2) is another Tree.

    `
  with_tool(() => {
    expect run_command("-", input: "Tree = \{ name: list of u8\n next: optional Tree }")
      == CommandResult { exit_code: 1, stdout }
  })
}

test "it gives no size that it couldn't work out" with scenarios {
  stdout = "M is bounded, but too large to measure: 1000000000000000000 bytes or more.\n"
  with_tool(() => {
    expect run_command("-", input: "M = list(u32) of list(u32) of u8")
      == CommandResult { exit_code: 1, stdout }
  })
}

test "the last type is measured, though a limit comes after it" with scenarios {
  input = `
    # From pulse.h
    MAX_SAMPLES = 80
    Pulse = {
      worn: u1
      samples: list(u7) up to MAX_SAMPLES of u18
    }
    MAX_RETRIES = 3

    `
  stdout = `
    Pulse is at most 181 bytes.

    A message of that size (bytes:bits):
    offset   size  part
       0:0  181:0  Pulse
       0:0    0:1    worn
       0:1  180:7    samples
       0:1    0:7      count = 80
       1:0    2:2      [0]
       3:2  177:6      [1] to [79]: repeating the 18 bits at offset 1:0

    It fits in 244 bytes, with 63 to spare.

    The highest limit that fits, if only that list changes:
    now  limit  message  list
     80    108      244  Pulse.samples (line 5): set MAX_SAMPLES (line 2)

    `
  with_tool(() => {
    expect run_command("- --buffer 244", input: input) == CommandResult { stdout }
  })
}

test "a size in bits is exact, however many items there are" with scenarios {
  input = `M = array 999999999999999999 of u7`
  stdout = `
    M is at most 875000000000000000 bytes.

    A message of that size (bytes:bits):
                  offset                  size  part
                     0:0  874999999999999999:1  M
                     0:0                   0:7    [0]
                     0:7  874999999999999998:2    [1] to [999999999999999998]: repeating the 7 bits at offset 0:0
    874999999999999999:1                   0:7  fill

    `
  with_tool(() => {
    expect run_command("-", input: input) == CommandResult { stdout }
  })
}
