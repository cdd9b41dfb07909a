// Helpers for the tests that run the real main on a simulated machine, with a file named "ring".
import server/scenarios { CommandResult, read_file_bytes, run_command, write_file }
import ./main
import ./ring_file { with_slot_spoiled }

pub fn with_tool(scene: fn()) { scenarios.run(main.main, autostart: false, scene) }

// Runs a command that has to succeed, though it may warn.
pub fn succeed(command: Str) { expect run_command(command).exit_code == 0 }

// Runs a command that has to succeed with no warning, and returns what it printed.
pub fn output_of(command: Str) -> Text {
  result = run_command(command)
  expect (result.exit_code, result.stderr) == (0, "")
  result.stdout
}

pub fn ring_bytes() -> List<u8> { read_file_bytes("ring") else panic("there's no ring file") }

pub fn spoil_slot(index: Int, offset: Int = 40) {
  write_file("ring", with_slot_spoiled(ring_bytes(), index, offset))
}

pub fn refusal(message: Str) -> CommandResult {
  CommandResult { exit_code: 1, stderr: "ringlog: {message}\n" }
}

pub fn failure(message: Str) -> CommandResult {
  CommandResult { exit_code: 2, stderr: "ringlog: {message}\n" }
}

pub fn unusable(reason: Str) -> CommandResult {
  CommandResult { exit_code: 3, stderr: "ringlog: the file can't be used: {reason}\n" }
}

// What `read` or `status` gives of an unusable file.
pub fn salvaged(stdout: Str, reason: Str) -> CommandResult {
  CommandResult { ..unusable("{reason}. Events may be missing"), stdout }
}

pub fn damage_report(lost: Str, slots: Int = 1) -> Text {
  "ringlog: the ring is damaged. Unreadable slots: {slots}. Lost events: {lost}\n"
}

// The result, with a report of damage after it.
pub fn damaged(result: CommandResult, lost: Str, slots: Int = 1) -> CommandResult {
  CommandResult { ..result, exit_code: 3, stderr: result.stderr + damage_report(lost, slots) }
}

pub const ring_is_full = "the ring is full: every event in it is pinned. Release a pin to make room"
pub const no_header = "it isn't a ring file, or both copies of its header are damaged"
