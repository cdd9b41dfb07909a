// These tests run the real main on a simulated machine.
import server/scenarios {
  CommandResult, check_all_or_nothing, check_concurrent, read_file, read_file_bytes, run_command,
  write_file,
}

fn with_tool(scene: fn()) { scenarios.run(main, autostart: false, scene) }

// Runs a command that has to succeed, and returns what it printed.
fn output_of(arguments: Str) -> Text {
  result = run_command(arguments)
  expect (result.exit_code, result.stderr) == (0, "")
  result.stdout
}

fn failure(exit_code: u8, message: Str) -> CommandResult {
  CommandResult { exit_code, stderr: "ringlog: {message}\n" }
}

fn ring_bytes() -> List<u8> { read_file_bytes("ring") else panic("there's no ring file") }

test "a new ring is empty, and has its full size" with scenarios {
  with_tool(() => {
    expect output_of("create ring --events 600") == ""
    expect output_of("status ring") == "capacity 600\nevents 0\nnext 1\n"
    expect ring_bytes().size == 16384 + 601 * 512
    expect run_command("create other --events 0").exit_code == 2
  })
}

test "create never replaces a file that has something in it" with scenarios {
  with_tool(() => {
    write_file("notes", "keep me")
    expect run_command("create notes --events 3") == failure(2, "notes: it already exists")
    expect read_file("notes") == "keep me"
  })
}

test "of two creates at once, one wins" with scenarios {
  with_tool(() => {
    check_concurrent("create ring --events 2", "create ring --events 3", reads: ["status ring"])
  })
}

test "whatever fails, a ring is created whole or not at all" with scenarios {
  with_tool(() => {
    write_file("ring", "")
    check_all_or_nothing("create ring --events 2", reads: ["status ring"])
  })
}

test "a file that's missing, foreign or cut short is refused" with scenarios {
  with_tool(() => {
    expect run_command("status ring") == failure(2, "ring: no such file or folder")
    write_file("notes", "hello")
    expect run_command("status notes") == failure(
      3,
      "the file can't be used: it isn't a ring file, or both copies of its header are damaged",
    )

    _ = output_of("create ring --events 3")
    write_file("ring", ring_bytes()[..18000])
    expect run_command("status ring")
      == failure(3, "the file can't be used: it has 18000 bytes, and should have 18432")
  })
}
