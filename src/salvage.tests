// What the real main shows of a file that can't be used as a ring, and that it leaves it alone.
import codec
import io
import random
import system { FakeDisk }
import server/scenarios { CommandResult, read_file_bytes, run_command, write_file }
import ./disks { BadSectors }
import ./main
import ./pins { Pin, Stretch }
import ./ring_file { slot_at, with_slot_spoiled }
import ./slots { Payload, Position, SlotIndex }
import ./store
import ./tool { damaged, failure, no_header, salvaged, spoil_slot, unusable, with_tool }

fn with_bad_sectors(sectors: List<Int>, scene: fn()) {
  scenarios.run(() => {
    with Disk = BadSectors { sectors } { main.main() }
  }, autostart: false, scene)
}

fn padded(hex: Str, text: Str, size: Int) -> List<u8> {
  var bytes = concat([codec.from_hex(hex) else panic("it's hex"), text])
  bytes.grow_to(size, 0)
  bytes
}

// A ring that an earlier release wrote. It has events 2, 3 and 28 to 30, with 2 to 3 pinned.
fn junction() -> List<u8> {
  header = padded(
    "52494e474c4f47314a543b400c0000000500000001000000" + "0200000000000000030000000000000009000000",
    "inquiry-7",
    8192,
  )
  records = [
    ("6d064356030000001e000000000000001b0000000000000000000000", ""),
    (
      "5a3f2c1c020027000200000000000000000000000000000002000000",
      "2027-01-06T09:30:02.006Z signal S12 red",
    ),
    (
      "2479006b020029000300000000000000000000000000000003000000",
      "2027-01-06T09:30:03.005Z points P4 normal",
    ),
    (
      "2b265914020029001c00000000000000190000000000000004000000",
      "2027-01-06T09:30:28.002Z points P4 normal",
    ),
    (
      "50667e1602002a001d000000000000001a0000000000000005000000",
      "2027-01-06T09:30:29.007Z signal S14 yellow",
    ),
    (
      "5809195e020029001e000000000000001b0000000000000000000000",
      "2027-01-06T09:30:30.001Z signal S12 green",
    ),
  ]

  header + header + records.flat_map(((hex, text)) => padded(hex, text, 512))
}

const pinned_lines =
  "2 2027-01-06T09:30:02.006Z signal S12 red\n" + "3 2027-01-06T09:30:03.005Z points P4 normal\n"

const line_28 = "28 2027-01-06T09:30:28.002Z points P4 normal\n"
const line_29 = "29 2027-01-06T09:30:29.007Z signal S14 yellow\n"
const line_30 = "30 2027-01-06T09:30:30.001Z signal S12 green\n"

const disk_error = "ring: the system reported an error"
const unreadable = "the disk fails to read part of it ({disk_error})"

test "a ring that an earlier release wrote takes an incident" with scenarios {
  with_tool(() => {
    write_file("ring", junction())
    expect run_command("incident ring a --from 30")
      == CommandResult { stdout: "pin a 30 opening 2\n" }
    expect run_command("read ring --pin a") == CommandResult { stdout: line_28 + line_29 + line_30 }
  })
}

test "with both headers lost, read shows the whole events and not a spoiled one" with scenarios {
  with_tool(() => {
    var bytes = with_slot_spoiled(junction(), 3)
    bytes[..16384].fill('x')
    write_file("ring", bytes)
    expect run_command("read ring") == salvaged(pinned_lines + line_29 + line_30, no_header)
    expect run_command("read ring --from 2 --to 3") == salvaged(pinned_lines, no_header)
    expect run_command("status ring") == salvaged("", no_header)
    expect run_command("append ring signal S12 red") == unusable(no_header)
    expect read_file_bytes("ring") == bytes
  })
}

test "a file that's cut off shows the events before the cut, and its pins" with scenarios {
  with_tool(() => {
    var bytes = copy junction()[..18984]
    bytes[..8192].fill('x')
    write_file("ring", bytes)
    reason = "it has 18984 bytes, and should have 19456"
    expect run_command("read ring") == salvaged(pinned_lines + line_28 + line_29, reason)
    expect run_command("release ring inquiry-7") == unusable(reason)
    expect run_command("status ring") == salvaged("pin inquiry-7 2-3\n", reason)
    expect read_file_bytes("ring") == bytes
  })
}

test "read's options still apply, and a pin gives nothing without a header" with scenarios {
  with_tool(() => {
    var bytes = junction() + [0]
    write_file("ring", bytes)
    reason = "it has 19457 bytes, and should have 19456"
    expect run_command("read ring --pin inquiry-7") == salvaged(pinned_lines, reason)
    expect run_command("read ring --name P4 --since 2027-01-06T09:30:04Z")
      == salvaged(line_28, reason)

    bytes[..16384].fill('x')
    write_file("ring", bytes)
    stderr = "ringlog: no pin named inquiry-7 was found\n" + salvaged("", no_header).stderr
    expect run_command("read ring --pin inquiry-7") == CommandResult { exit_code: 3, stderr }
  })
}

// The byte that's cut is only padding, so the checksum still vouches for event 30.
test "a byte too few or too many hides no event" with scenarios {
  with_tool(() => {
    size = each(19455, 19457)
    write_file("ring", (junction() + [0])[..size])
    reason = "it has {size} bytes, and should have 19456"
    expect run_command("read ring") == salvaged(pinned_lines + line_28 + line_29 + line_30, reason)
  })
}

test "a slot that contradicts the rest is ordinary damage once it's spoiled" with scenarios {
  with_tool(() => {
    var bytes = junction()
    forged = slots.encode(:blank(Position { newest: 31, overwritten: 0, spare: 6 }), 4)
    bytes[slot_at(4)..slot_at(5)].copy_from(forged)
    write_file("ring", bytes)
    stdout = pinned_lines + line_28 + line_30
    expect run_command("read ring")
      == salvaged(stdout, "its slots and its pins contradict each other")

    spoil_slot(4)
    expect run_command("read ring") == damaged(CommandResult { stdout }, lost: "29")
  })
}

test "a sector that the disk can't read hides only its own event" with scenarios {
  with_bad_sectors([slot_at(4) / 512], () => {
    write_file("ring", junction())
    expect run_command("read ring") == salvaged(pinned_lines + line_28 + line_30, unreadable)
    expect run_command("status ring") == salvaged("pin inquiry-7 2-3\n", unreadable)
    expect run_command("append ring signal S12 red") == failure(disk_error)
  })
}

test "a file that isn't a ring shows nothing, even if its text looks like events" with scenarios {
  with_tool(() => {
    write_file("notes.txt", "1 2027-01-06T09:30:00.000Z signal S12 red\n".repeat(each(0, 1, 1000)))
    expect run_command("read notes.txt") == salvaged("", no_header)
  })
}

test "a folder or a missing file isn't taken for a damaged ring" with scenarios {
  with_tool(() => {
    write_file("folder/ring", junction())
    command = each("read", "status")
    expect run_command("{command} folder") == failure("folder: it's a folder")
    expect run_command("{command} ring") == failure("ring: no such file or folder")
  })
}

// A sound ring, in which each event's text is "event" and its number.
data Sample { bytes: List<u8>, slot_count: Int, newest: Int, pinned: Stretch }

fn log_events(first: Int, last: Int) {
  payloads = List.filled_by(last - first + 1, i => Payload("event {first + i}.".into_bytes()))
  var appender = store.Appender()
  _ = appender.append("ring", payloads)
}

fn draw_sample(edit rng: random.Rng, capacity: Int) -> Sample {
  early = 2 + rng.below(2 * capacity)
  newest = early + rng.below(capacity)
  pinned = Stretch { first: early - 1, last: early }
  with Fs, Disk, FileInfo, FileControl = FakeDisk.new() {
    store.create("ring", capacity)
    log_events(1, early)
    store.pin("ring", Pin { name: "a", stretch: pinned })
    log_events(early + 1, newest)
    Sample { bytes: io.read("ring"), slot_count: capacity + 1, newest, pinned }
  }
}

// The event in a slot, going by its text alone.
fn Sample.number_in(self, index: Int) -> Int? {
  (try @bytes[slot_at(index) + 28..slot_at(index + 1)].strip_prefix("event ")).cut('.').0.to_int()
}

type Harm = cut | grow | lose_headers | contradict | bad_sector | bad_header_sector | flip_bit

data Wreck { bytes: List<u8>, bad_sectors: List<Int> = [], forged: List<u8>? = none }

fn Wreck.flip_bit(edit self, edit rng: random.Rng, from: Int, to: Int) {
  at = from + rng.below(to - from)
  if at < @bytes.size { @bytes[at] ^= u8(1 << rng.below(8)) }
}

fn Wreck.suffer(edit self, edit rng: random.Rng, harm: Harm, sample: Sample) {
  size = sample.bytes.size
  match harm {
    :cut => @bytes.truncate(size - 1 - rng.below([512, size - slot_at(0), size][rng.below(3)]))
    :grow => @bytes.grow_by(1 + rng.below(2000), u8(rng.below(2)))
    :lose_headers => {
      @flip_bit(edit rng, 0, 8192)
      @flip_bit(edit rng, 8192, 16384)
    }
    :contradict => {
      // The latest record names a spare slot that doesn't exist.
      index = SlotIndex(rng.below(sample.slot_count))
      spare = SlotIndex(sample.slot_count)
      record =
        slots.encode(:blank(Position { newest: sample.newest + 1, overwritten: 0, spare }), index)
      @bytes[slot_at(index)..slot_at(index + 1)].copy_from(record)
      @forged = copy record[..]
    }
    :bad_sector => @bad_sectors.push(32 + rng.below(sample.slot_count))
    :bad_header_sector => @bad_sectors.push(rng.below(32))
    :flip_bit => @flip_bit(edit rng, 0, size)
  }
}

// Whether the disk still gives these bytes of the sample, but for any zeros cut off their end.
fn Wreck.keeps(self, sample: Sample, from: Int, to: Int) -> Bool {
  not @bad_sectors.any(sector => from <= sector * 512 < to)
    and every at in from..to { (@bytes.get(at) else 0) == sample.bytes[at] }
}

fn check_wreck(edit rng: random.Rng, sample: Sample, wreck: Wreck) {
  kept = List
    .filled_by(sample.slot_count, index => index)
    .filter(index => wreck.keeps(sample, slot_at(index), slot_at(index + 1)))
    .filter_map(index => sample.number_in(index))
    .sorted()
  from = 1 + rng.below(sample.newest)
  to = from + rng.below(sample.newest)
  has_header =
    [0, 8192].any(at => at + 8192 <= wreck.bytes.size and wreck.keeps(sample, at, at + 8192))
  is_unusable = wreck.bytes.size != sample.bytes.size
    or not has_header
    or (wreck.forged is some(record) and wreck.bytes.contains(record))
    or not wreck.bad_sectors.is_empty()
  reads: List<(Text, Text)> = [
    ("read ring", lines_for(kept)),
    ("read ring --from {from} --to {to}", lines_for(kept.filter(number => from <= number <= to))),
  ]
  pin_lines: Text = if has_header { "pin a {sample.pinned}\n" } else { "" }

  with_bad_sectors(wreck.bad_sectors, () => {
    write_file("ring", wreck.bytes)

    // A flipped bit may have undone the first harm. The same events have to be shown then too.
    if not is_unusable {
      for (command, shown) in reads { expect run_command(command).stdout == shown }
      return
    }

    for (command, shown) in reads + [("status ring", pin_lines)] {
      result = run_command(command)
      expect (result.exit_code, result.stdout) == (3, shown)
      expect result.stderr.ends_with(". Events may be missing\n")
    }

    state = run_command("state ring")
    expect (state.exit_code, state.stdout) == (3, "")

    for command in [
      "append ring signal S1 red",
      "feed ring",
      "pin ring b 1 1",
      "incident ring b --from 1",
      "rename ring a b",
      "rename ring a a",
      "release ring a",
    ] {
      result = run_command(command, input: "signal S1 red\n")
      exit_code = if result.stderr == "ringlog: {disk_error}\n" { 2 } else { 3 }
      expect (result.exit_code, result.stdout) == (exit_code, "")
    }

    expect read_file_bytes("ring") == wreck.bytes
  })
}

fn lines_for(numbers: [Int]) -> Text {
  numbers.map(number => "{number} event {number}.\n").join("")
}

test "whatever makes a file unusable, just its unharmed events are shown, and it's left alone" (
  seed: u16,
) with scenarios {
  var rng = random.new(seed)
  sample = draw_sample(edit rng, capacity: 3 + rng.below(8))
  var wreck = Wreck { bytes: sample.bytes }

  // A flipped bit alone leaves a ring that can be used.
  wreck.suffer(edit rng, each(Harm.all.filter(harm => harm != :flip_bit)), sample)
  others: List<Harm> = [:cut, :bad_sector, :bad_header_sector, :flip_bit]
  for _ in 0..rng.below(4) {
    wreck.suffer(edit rng, others[rng.below(others.size)], sample)
  }

  check_wreck(edit rng, sample, wreck)
}

test "in a ring that takes several reads, damage hides nothing beside it or after it"
    with scenarios {
  var rng = random.new(1)
  sample = draw_sample(edit rng, capacity: 1100)
  check_wreck(edit rng, sample, Wreck { bytes: sample.bytes, bad_sectors: [32 + 511, 32 + 1024] })
  check_wreck(edit rng, sample, Wreck { bytes: sample.bytes[..slot_at(1024) - 1] })
}
