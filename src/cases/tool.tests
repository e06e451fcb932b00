// The tests in this folder run the real main on a simulated machine. These are their helpers.
import server/scenarios { CommandResult, read_file, run_command, write_file }
import ../main

// Marks for a side of 3, with a fixture in one corner.
pub const bath = "  XX.....\n .........\n...........\n...........\n .........\n  .......\n"

pub fn with_tool(scene: fn()) { scenarios.run(main.main, autostart: false, scene) }

// Expects exit code 1, just that reason, and nothing written.
pub fn check_refusal(side: Int, marks: Str, reason: Str) {
  for name in ["room.txt", "copy.txt"] { write_file(name, marks) }
  for options in ["--seed 1 --plan", "--out copy.txt"] {
    expect run_command("{side} --keep room.txt {options}")
      == CommandResult { exit_code: 1, stderr: "lozenge: {reason}\n" }
    expect read_file("room.txt") == marks and read_file("copy.txt") == marks
  }
}

// Expects that plan, and the same floor when the plan is read again.
pub fn check_plan(arguments: Str, marks: Str, expected: Str) {
  write_file("room.txt", marks)
  command = "{arguments} --keep room.txt --plan"
  expect run_command(command) == CommandResult { stdout: expected }
  write_file("room.txt", expected)
  expect run_command(command).stdout.lines()[3..] == expected.lines()[3..]
}
