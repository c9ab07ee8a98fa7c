// These tests run the real main on a simulated machine.
import server/scenarios {
  CommandResult, read_file, read_file_bytes, run_command, start_command, write_file,
}

const ring = `
  Beat = { gap: u16, quality: u8 }  # one heartbeat
  Report = {
    kind: u8
    note: optional bytes 2
    beats: list(u8) up to 5 of { align 2, beat: Beat }
    event: choice { idle, tap: array 3 of i8, step: { align 4, count: u16 } }
  }
  `

fn with_tool(scene: fn()) {
  scenarios.run(main, autostart: false, files: [("ring", ring)], scene)
}

fn refusal(message: Str) -> CommandResult {
  CommandResult { exit_code: 2, stderr: "largest: {message}\n" }
}

test "it prints the maximum of the last definition, or of the one that's named" with scenarios {
  with_tool(() => {
    expect run_command("ring") == CommandResult { stdout: "Report is at most 30 bytes.\n" }
    expect run_command("ring -m Beat") == CommandResult { stdout: "Beat is at most 3 bytes.\n" }
  })
}

test "it says why a layout is unbounded" with scenarios {
  stdout = `
    Tree can grow without bound:
      Tree.name (line 1) is a list with no limit.
      Tree.next (line 2) is another Tree.

    `
  with_tool(() => {
    expect run_command("-", input: "Tree = \{ name: list of u8\n next: optional Tree }")
      == CommandResult { exit_code: 1, stdout }
  })
}

test "it gives no size that it couldn't work out" with scenarios {
  stdout = "M is bounded, but too large to measure: 1000000000000000000 bytes or more.\n"
  with_tool(() => {
    expect run_command("-", input: "M = list(u32) of list(u32) of u8")
      == CommandResult { exit_code: 1, stdout }
  })
}

test "--save writes the example's bytes" with scenarios {
  with_tool(() => {
    expect run_command("ring --save out").exit_code == 0
    expect read_file_bytes("out") == concat([[0, 1, 0, 0, 5], [u8(0); 20], [2, 0, 0, 0, 0]])
  })
}

test "--save says why it wrote nothing, and leaves the file alone" with scenarios {
  with_tool(() => {
    write_file("endless", "M = list of u8")
    write_file("huge", "M = bytes 1073741825")
    for (layout, reason) in [
      ("endless", "there's no longest message to build"),
      ("huge", "the message is over 1073741824 bytes"),
      ("./ring", "that file is the layout"),
    ] {
      outcome = run_command("{layout} --save ring")
      expect outcome.exit_code == 3 and outcome.stderr == "largest: ring wasn't saved: {reason}\n"
      expect read_file("ring") == ring
    }

    expect run_command("ring --save absent/out").stderr
      == "largest: absent/out wasn't saved: no such file or folder\n"
  })
}

test "bad input ends with 2" with scenarios {
  with_tool(() => {
    write_file("binary", [u8(0xff)])
    expect run_command("x") == refusal("x: no such file or folder")
    expect run_command("binary") == refusal("binary: the layout isn't UTF-8")
    expect run_command("-", input: "M = u7") == refusal("-:1:5: u7 isn't defined above")
    expect run_command("ring -m Other") == refusal("the layout doesn't define Other")
    expect run_command("").exit_code == 2
  })
}

test "a reader that goes away ends the tool with 141" with scenarios {
  with_tool(() => {
    process = start_command("ring")
    process.close_output()
    expect process.wait_for_exit(1m) == 141
  })
}
