// Tests --save. A script in test/ tries it with real links, streams and pipes.
import server/scenarios {
  CommandResult, check_all_or_nothing, read_file, read_file_bytes, run_command, start_command,
  write_file,
}
import ../main { ring, with_tool }

test "--save leaves the old file or the whole example, whatever fails" with scenarios {
  with_tool(() => {
    write_file("out", "an earlier example")
    check_all_or_nothing("ring --save out")
  })
}

test "--save writes the example's bytes" with scenarios {
  with_tool(() => {
    expect run_command("ring --save out").exit_code == 0
    expect read_file_bytes("out") == concat([[0, 1, 0, 0, 5], [u8(0); 20], [2, 0, 0, 0, 0]])
  })
}

test "--save says why it wrote nothing, and leaves the file alone" with scenarios {
  with_tool(() => {
    write_file("endless", "M = list of u8")
    write_file("huge", "M = bytes 1073741825")
    for (layout, reason) in [
      ("endless", "there's no longest message to build"),
      ("huge", "the message is over 1073741824 bytes"),
      ("./ring", "that file is the layout"),
    ] {
      outcome = run_command("{layout} --save ring")
      expect outcome.exit_code == 3 and outcome.stderr == "largest: ring wasn't saved: {reason}\n"
      expect outcome.stdout == run_command(layout).stdout and read_file("ring") == ring
    }

    expect run_command("ring --save absent/out").stderr
      == "largest: absent/out wasn't saved: no such file or folder\n"
  })
}

test "--save over the layout leaves it as it was, and still prints the report" with scenarios {
  layout = "Tap = \{ at: u32, force: optional u8 }\n"
  stdout = `
    Tap is at most 6 bytes.

    A message of that size:
    offset  size  part
         0     6  Tap
         0     4    at
         4     2    force
         4     1      tag = 1
         5     1      present

    `
  stderr = "largest: tap.layout wasn't saved: that file is the layout\n"
  with_tool(() => {
    write_file("tap.layout", layout)
    expect run_command("tap.layout --save tap.layout")
      == CommandResult { exit_code: 3, stdout, stderr }
    expect read_file("tap.layout") == layout
  })
}

test "a reader that goes away ends the tool with 141, once the example is saved" with scenarios {
  with_tool(() => {
    process = start_command("ring --save out")
    process.close_output()
    expect process.wait_for_exit(1m) == 141
    expect read_file_bytes("out")?.size == 30
  })
}

test "an example that wasn't saved is reported, even if the reader goes away" with scenarios {
  with_tool(() => {
    process = start_command("ring --save absent/out")
    process.close_output()
    expect process.wait_for_exit(1m) == 141
    expect process.stderr() == "largest: absent/out wasn't saved: no such file or folder\n"
  })
}
