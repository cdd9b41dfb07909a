// What the real main shows of a file that can't be used as a ring, and that it leaves it alone.
import codec
import server/scenarios { CommandResult, read_file_bytes, run_command, write_file }
import ./disks { BadSectors }
import ./main

fn with_tool(bad_sectors: List<Int> = [], scene: fn()) {
  scenarios.run(() => {
    with Disk = BadSectors { sectors: bad_sectors } { main.main() }
  }, autostart: false, scene)
}

fn slot_at(index: Int) -> Int { 16384 + index * 512 }

fn padded(hex: Str, text: Str, size: Int) -> List<u8> {
  var bytes = concat([codec.from_hex(hex) else panic("it's hex"), text])
  bytes.grow_to(size, 0)
  bytes
}

// A ring that an earlier release wrote. It has events 2, 3 and 28 to 30, with 2 to 3 pinned.
fn junction() -> List<u8> {
  header = padded(
    "52494e474c4f47314a543b400c0000000500000001000000" + "0200000000000000030000000000000009000000",
    "inquiry-7",
    8192,
  )
  records = [
    ("6d064356030000001e000000000000001b0000000000000000000000", ""),
    (
      "5a3f2c1c020027000200000000000000000000000000000002000000",
      "2027-01-06T09:30:02.006Z signal S12 red",
    ),
    (
      "2479006b020029000300000000000000000000000000000003000000",
      "2027-01-06T09:30:03.005Z points P4 normal",
    ),
    (
      "2b265914020029001c00000000000000190000000000000004000000",
      "2027-01-06T09:30:28.002Z points P4 normal",
    ),
    (
      "50667e1602002a001d000000000000001a0000000000000005000000",
      "2027-01-06T09:30:29.007Z signal S14 yellow",
    ),
    (
      "5809195e020029001e000000000000001b0000000000000000000000",
      "2027-01-06T09:30:30.001Z signal S12 green",
    ),
  ]

  header + header + records.flat_map(((hex, text)) => padded(hex, text, 512))
}

const pinned_lines =
  "2 2027-01-06T09:30:02.006Z signal S12 red\n" + "3 2027-01-06T09:30:03.005Z points P4 normal\n"

const line_28 = "28 2027-01-06T09:30:28.002Z points P4 normal\n"
const line_29 = "29 2027-01-06T09:30:29.007Z signal S14 yellow\n"
const line_30 = "30 2027-01-06T09:30:30.001Z signal S12 green\n"

const no_header = "it isn't a ring file, or both copies of its header are damaged"
const disk_error = "ring: the system reported an error"
const unreadable = "the disk fails to read part of it ({disk_error})"

fn refusal(reason: Str) -> CommandResult {
  CommandResult { exit_code: 3, stderr: "ringlog: the file can't be used: {reason}\n" }
}

fn salvaged(stdout: Str, reason: Str) -> CommandResult {
  CommandResult { ..refusal("{reason}. Events may be missing"), stdout }
}

test "with both headers lost, read shows the whole events and not a spoiled one" with scenarios {
  with_tool(scene: () => {
    var bytes = junction()
    bytes[..16384].fill('x')
    bytes[slot_at(3) + 55] ^= 1
    write_file("ring", bytes)
    expect run_command("read ring") == salvaged(pinned_lines + line_29 + line_30, no_header)
    expect run_command("read ring --from 2 --to 3") == salvaged(pinned_lines, no_header)
    expect run_command("status ring") == salvaged("", no_header)
    expect run_command("append ring signal S12 red") == refusal(no_header)
    expect read_file_bytes("ring") == bytes
  })
}

test "a file that's cut off shows the events before the cut, and its pins" with scenarios {
  with_tool(scene: () => {
    var bytes = copy junction()[..18984]
    bytes[..8192].fill('x')
    write_file("ring", bytes)
    reason = "it has 18984 bytes, and should have 19456"
    expect run_command("read ring") == salvaged(pinned_lines + line_28 + line_29, reason)
    expect run_command("release ring inquiry-7") == refusal(reason)
    expect run_command("status ring") == salvaged("pin inquiry-7 2-3\n", reason)
    expect read_file_bytes("ring") == bytes
  })
}

// The byte that's cut is only padding, so the checksum still vouches for event 30.
test "a byte too few or too many hides no event" with scenarios {
  with_tool(scene: () => {
    size = each(19455, 19457)
    write_file("ring", (junction() + [0])[..size])
    reason = "it has {size} bytes, and should have 19456"
    expect run_command("read ring") == salvaged(pinned_lines + line_28 + line_29 + line_30, reason)
  })
}

test "a sector that the disk can't read hides only its own event" with scenarios {
  with_tool(bad_sectors: [slot_at(4) / 512], () => {
    write_file("ring", junction())
    expect run_command("read ring") == salvaged(pinned_lines + line_28 + line_30, unreadable)
    expect run_command("status ring") == salvaged("pin inquiry-7 2-3\n", unreadable)
    expect run_command("append ring signal S12 red")
      == CommandResult { exit_code: 2, stderr: "ringlog: {disk_error}\n" }
  })
}

test "a file that isn't a ring shows nothing, even if its text looks like events" with scenarios {
  with_tool(scene: () => {
    write_file("notes.txt", "1 2027-01-06T09:30:00.000Z signal S12 red\n".repeat(each(0, 1, 1000)))
    expect run_command("read notes.txt") == salvaged("", no_header)
  })
}

test "a folder or a missing file isn't taken for a damaged ring" with scenarios {
  with_tool(scene: () => {
    write_file("folder/ring", junction())
    command = each("read", "status")
    expect run_command("{command} folder")
      == CommandResult { exit_code: 2, stderr: "ringlog: folder: it's a folder\n" }
    expect run_command("{command} ring")
      == CommandResult { exit_code: 2, stderr: "ringlog: ring: no such file or folder\n" }
  })
}
