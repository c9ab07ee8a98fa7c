// Tests which layouts and command lines are accepted, and what's said of those that aren't.
import server/scenarios { CommandResult, run_command, write_file }
import ../main { refusal, with_tool }

test "bad input ends with 2" with scenarios {
  with_tool(() => {
    write_file("binary", [u8(0xff)])
    expect run_command("x") == refusal("x: no such file or folder")
    expect run_command("binary") == refusal("binary: the layout isn't UTF-8")
    expect run_command("-", input: "M = u65") == refusal("-:1:5: u65 isn't defined above")
    expect run_command("-", input: "M = list(u4) up to 16 of u3")
      == refusal("-:1:20: expected a number from 0 to 15")
    expect run_command("ring -m Other") == refusal("the layout doesn't define Other")
    expect run_command("").exit_code == 2
    expect run_command("ring --buffer=-1").exit_code == 2
    expect run_command("ring --buffer 1000000000000000000").exit_code == 2
  })
}

test "an alternative that has lost its colon is refused, with no report" with scenarios {
  with_tool(() => {
    expect run_command("-", input: "M = choice \{ idle, steps uint32 }\n")
      == refusal("-:1:26: a colon or a comma is missing near uint32")
    expect run_command("-", input: "M = choice \{\n  idle\n  tap: u8 x4\n}\n")
      == refusal("-:3:11: a colon or a comma is missing near x4")
  })
}

test "alternatives need no comma at a line end, or if both have types" with scenarios {
  input = `
    M = choice {
      idle, busy  # no data
      tap: u8 walk: { a: u16 b: u16 }
      off
    }

    `
  stdout = `
    M is at most 5 bytes.

    A message of that size:
    offset  size  part
         0     5  M
         0     1    tag = 3
         1     4    walk
         1     2      a
         3     2      b

    `
  with_tool(() => {
    expect run_command("-", input: input) == CommandResult { stdout }
  })
}

test "a layout may have a byte-order mark and CR LF, and options may be short" with scenarios {
  input =
    "\u{feff}Body = choice \{ plain: bytes 6, padded: \{ align 4, value: u32 } }  # both kinds\r\n"
      + "Frame = \{ header: bytes 3, body: Body }\r\nLast = u8\r\n"
  stdout = `
    Frame is at most 10 bytes.

    A message of that size:
    offset  size  part
         0    10  Frame
         0     3    header
         3     7    body
         3     1      tag = 0
         4     6      plain

    It fits in 10 bytes, with 0 to spare.

    `
  with_tool(() => {
    expect run_command("- -m Frame -b 10", input: input) == CommandResult { stdout }
  })
}

test "a definition that always holds itself is refused, and not called unbounded" with scenarios {
  with_tool(() => {
    expect run_command("-", input: "Byte = u8\nChain = \{ value: Byte, next: array 1 of Chain }\n")
      == refusal("-:2:1: Chain always holds another Chain, so no message can end")
  })
}

test "a limit that's misused is refused by its name" with scenarios {
  with_tool(() => {
    expect run_command("-", input: "MAX_TAPS = 32\nM = list(u5) up to MAX_TAPS of u8\n")
      == refusal("-:2:20: MAX_TAPS is 32, but a u5 can't count past 31")
    expect run_command("-", input: "M = list up to MAX_TAPS of u8\nMAX_TAPS = 5\n")
      == refusal("-:1:16: MAX_TAPS isn't defined above")
    expect run_command("-", input: "MAX_TAPS = 5\nM = \{ taps: MAX_TAPS }\n")
      == refusal("-:2:13: MAX_TAPS is a limit, not a type")
    expect run_command(
      "- --message MAX_TAPS",
      input: "MAX_TAPS = 5\nM = list up to MAX_TAPS of u8\n",
    ) == refusal("MAX_TAPS is a limit, not a message")
    expect run_command("-", input: "MAX_TAPS = 5\n")
      == refusal("-:2:1: a limit isn't a message, so expected a type, such as Message = u8")
  })
}
