// Runs the real main on a simulated machine, for the tests in command/. That folder has a file for
// each subject.
import server/scenarios { CommandResult }

pub const ring = `
  Beat = { gap: u16, quality: u8 }  # one heartbeat
  Report = {
    kind: u8
    note: optional bytes 2
    beats: list(u8) up to 5 of { align 2, beat: Beat }
    event: choice { idle, tap: array 3 of i8, step: { align 4, count: u16 } }
  }
  `

pub fn with_tool(scene: fn()) {
  scenarios.run(main, autostart: false, files: [("ring", ring)], scene)
}

pub fn refusal(message: Str) -> CommandResult {
  CommandResult { exit_code: 2, stderr: "largest: {message}\n" }
}

pub const ring_report = `
  Report is at most 30 bytes.

  A message of that size:
  offset  size  part
       0    30  Report
       0     1    kind
       1     3    note
       1     1      tag = 1
       2     2      present
       4    21    beats
       4     1      count = 5
       5     4      [0]
       5     1        align 2
       6     3        beat
       6     2          gap
       8     1          quality
       9    16      [1] to [4]: repeating the 4 bytes at offset 5
      25     5    event
      25     1      tag = 2
      26     4      step
      26     2        align 4
      28     2        count

  `
