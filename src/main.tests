// These tests run the real main on a simulated machine.
import tasks
import server/scenarios {
  CommandResult, becomes_true, start_command, check_all_or_nothing, check_concurrent, read_file,
  read_file_bytes, run_command, write_file,
}
import ./ring_file { slot_at }
import ./tool {
  damaged, failure, no_header, output_of, refusal, ring_bytes, ring_is_full, salvaged, spoil_slot,
  with_tool,
}

// Each event's name has its number, so a test can tell that it came back with the right text.
fn append_command(number: Int) -> Text {
  "append ring signal S{number} red --at 2027-01-06T09:30:00Z"
}

fn lines_for(numbers: [Int]) -> Text {
  numbers.map(number => "{number} 2027-01-06T09:30:00.000Z signal S{number} red\n").join("")
}

fn append_events(first: Int, last: Int) {
  for number in first..=last { expect output_of(append_command(number)) == "{number}\n" }
}

fn create_ring(capacity: Int, events: Int) {
  _ = output_of("create ring --events {capacity}")
  append_events(1, events)
}

test "a new ring is empty, and has its full size" with scenarios {
  with_tool(() => {
    expect output_of("create ring --events 600") == ""
    expect output_of("status ring") == "capacity 600\nevents 0\nnext 1\npinned 0\n"
    expect ring_bytes().size == slot_at(601)
    expect run_command("create other --events 0").exit_code == 2
  })
}

test "create never replaces a file that has something in it" with scenarios {
  with_tool(() => {
    write_file("notes", "keep me")
    expect run_command("create notes --events 3") == failure("notes: it already exists")
    expect read_file("notes") == "keep me"
  })
}

test "of two creates at once, one wins" with scenarios {
  with_tool(() => {
    check_concurrent("create ring --events 2", "create ring --events 3", reads: ["status ring"])
  })
}

test "whatever fails, a ring is created whole or not at all" with scenarios {
  with_tool(() => {
    write_file("ring", "")
    check_all_or_nothing("create ring --events 2", reads: ["status ring"])
  })
}

test "a file that's missing, foreign or cut short is refused" with scenarios {
  with_tool(() => {
    expect run_command("status ring") == failure("ring: no such file or folder")
    write_file("notes", "hello")
    expect run_command("status notes") == salvaged("", no_header)

    _ = output_of("create ring --events 3")
    write_file("ring", ring_bytes()[..18000])
    expect run_command("status ring") == salvaged("", "it has 18000 bytes, and should have 18432")
  })
}

test "events are read in order, and the oldest give way once the ring is full" with scenarios {
  with_tool(() => {
    create_ring(3, events: 3)
    size = ring_bytes().size
    expect output_of("read ring") == lines_for([1, 2, 3])

    append_events(4, 9)
    expect output_of("read ring") == lines_for([7, 8, 9])
    expect output_of("status ring") == "capacity 3\nevents 3\nnext 10\npinned 0\n"
    expect ring_bytes().size == size
  })
}

test "read can be limited to a stretch" with scenarios {
  with_tool(() => {
    create_ring(4, events: 6)
    expect output_of("read ring --from 4 --to 5") == lines_for([4, 5])
    expect output_of("read ring --from 6") == lines_for([6])
    expect output_of("read ring --to 3") == lines_for([3])
    expect output_of("read ring --from 7") == ""
    expect run_command("read ring --from 5 --to 4").exit_code == 2
  })
}

test "an event gets the clock's time, which doesn't decide its order" with scenarios {
  with_tool(() => {
    create_ring(4, events: 0)
    _ = output_of("append ring points P4 reverse")
    append_events(2, 2)
    [first, second] = output_of("read ring").lines() else panic("expected two events")
    expect first.starts_with("1 2027-03-01T09:0") and first.ends_with("Z points P4 reverse")
    expect "{second}\n" == lines_for([2])
  })
}

test "an event that isn't well formed is refused, and so is a missing ring" with scenarios {
  with_tool(() => {
    create_ring(4, events: 0)
    for event in [
      "gate G1 up",
      "signal S1",
      "signal 'S 1' red",
      "signal S1 ''",
      "signal S1 {"x".repeat(201)}",
      "signal S1 red --at noon",
    ] {
      expect run_command("append ring {event}").exit_code == 2
    }

    expect output_of("read ring") == ""
    expect run_command("append other signal S1 red") == failure("other: no such file or folder")
    expect read_file("other") is none
  })
}

test "an append that's killed halfway through any write leaves the old events or the new"
    with scenarios {
  with_tool(() => {
    create_ring(3, events: 4)  // The next event wraps around to the first slot.
    before = ring_bytes()
    append_events(5, 5)
    after = ring_bytes()

    // The event goes in the first slot, and then the end marker in the second.
    written = each(1, 4, 12, 30, 60, 512, 513, 516, 530, 560)
    write_file("ring", concat([after[..slot_at(0) + written], before[slot_at(0) + written..]]))
    newest = if written < 512 { 4 } else { 5 }
    expect output_of("read ring") == lines_for([newest - 2, newest - 1, newest])

    append_events(newest + 1, newest + 1)
    expect output_of("read ring") == lines_for([newest - 1, newest, newest + 1])
  })
}

test "whatever fails, an append happens whole or not at all" with scenarios {
  with_tool(() => {
    events = each(0, 2, 3)
    create_ring(2, events)
    check_all_or_nothing(append_command(events + 1), reads: ["read ring", "status ring"])
  })
}

test "pinned events outlast any number of laps, and go first once they're released" with scenarios {
  with_tool(() => {
    create_ring(4, events: 4)
    expect output_of("pin ring spad-7 2 3") == ""
    append_events(5, 15)
    expect output_of("read ring") == lines_for([2, 3, 14, 15])
    expect output_of("status ring") == "capacity 4\nevents 4\nnext 16\npinned 2\npin spad-7 2-3\n"

    expect output_of("release ring spad-7") == ""
    expect output_of("read ring") == lines_for([2, 3, 14, 15])
    append_events(16, 16)
    expect output_of("read ring") == lines_for([3, 14, 15, 16])
  })
}

test "a ring whose events are all pinned refuses more, until a release" with scenarios {
  with_tool(() => {
    create_ring(2, events: 3)
    _ = output_of("pin ring a 2 3")
    _ = output_of("pin ring b 2 2")
    before = ring_bytes()
    expect run_command(append_command(4)) == refusal(ring_is_full)
    expect ring_bytes() == before

    _ = output_of("release ring a")
    append_events(4, 4)
    expect output_of("read ring") == lines_for([2, 4])
  })
}

test "a pin or a release that can't be honored is refused, and changes nothing" with scenarios {
  with_tool(() => {
    create_ring(3, events: 5)
    _ = output_of("pin ring a 3 4")
    _ = output_of("pin ring a 3 4")
    before = ring_bytes()
    expect run_command("pin ring b 1 4")
      == refusal("nothing was pinned, since the ring doesn't hold 1-2")
    expect run_command("pin ring b 5 6")
      == refusal("nothing was pinned, since the ring doesn't hold 6")
    expect run_command("pin ring a 3 5") == refusal("there's already a pin named a, on 3-4")
    expect run_command("release ring b") == refusal("there's no pin named b")
    expect run_command("pin ring b 5 4").exit_code == 2
    expect ring_bytes() == before
  })
}

test "a renamed pin keeps its position, goes by its new name and frees the old one" with scenarios {
  with_tool(() => {
    create_ring(3, events: 3)
    _ = output_of("pin ring a 1 1")
    _ = output_of("pin ring b 2 2")
    events = copy ring_bytes()[slot_at(0)..]
    expect output_of("rename ring a ref-1") == ""
    expect ring_bytes()[slot_at(0)..] == events
    expect output_of("read ring --pin ref-1") == lines_for([1])
    expect run_command("release ring a") == refusal("there's no pin named a")

    _ = output_of("pin ring a 3 3")
    expect output_of("status ring").ends_with("pinned 3\npin ref-1 1\npin b 2\npin a 3\n")
    _ = output_of("release ring ref-1")
    expect output_of("status ring").ends_with("pinned 2\npin b 2\npin a 3\n")
  })
}

test "a rename that's refused, or is to the same name, changes nothing" with scenarios {
  with_tool(() => {
    create_ring(3, events: 3)
    _ = output_of("pin ring a 1 2")
    _ = output_of("pin ring b 1 3")
    before = ring_bytes()
    expect output_of("rename ring a a") == ""
    expect run_command("rename ring a b") == refusal("there's already a pin named b, on 1-3")
    for new_name in ["a", "c", "d"] {
      expect run_command("rename ring c {new_name}") == refusal("there's no pin named c")
    }

    for names in ["a", "a ''", "a 'ref 1'", "a {"x".repeat(61)}", "'' c"] {
      expect run_command("rename ring {names}").exit_code == 2
    }

    expect ring_bytes() == before
    expect output_of("rename ring a {"x".repeat(60)}") == ""
  })
}

// Commands that may run at the same time, on a ring that holds 1 and 2 and has a pin on 2.
table Change | arguments: Str {
  append     | "append ring points P1 normal --at 2027-01-06T10:00:00Z"
  pin        | "pin ring b 1 1"
  incident   | "incident ring c --from 2"
  rename     | "rename ring a b"
  release    | "release ring a"
}

fn create_pinned_ring() {
  create_ring(2, events: 2)
  _ = output_of("pin ring a 2 2")
}

test "whatever fails, a change among pins happens whole or not at all" with scenarios {
  with_tool(() => {
    create_pinned_ring()
    check_all_or_nothing(each(Change.all).arguments, reads: ["read ring", "status ring"])
  })
}

test "two commands at once act as if one ran after the other" with scenarios {
  commands = Change.all.map(change => change.arguments) + ["read ring"]
  with_tool(() => {
    create_pinned_ring()
    check_concurrent(each(commands), each(commands), reads: ["read ring", "status ring"])
  })
}

fn shows(numbers: [Int]) -> CommandResult { CommandResult { stdout: lines_for(numbers) } }

test "a damaged event is left out and named, until its turn has passed" with scenarios {
  with_tool(() => {
    create_ring(3, events: 3)
    spoil_slot(1)
    expect run_command("read ring") == damaged(shows([1, 3]), lost: "2")
    expect run_command("status ring").exit_code == 3

    append_events(4, 4)  // The damaged slot is reused before any whole event is given up.
    expect run_command("read ring") == damaged(shows([1, 3, 4]), lost: "2", slots: 0)
    append_events(5, 6)
    expect output_of("read ring") == lines_for([4, 5, 6])
  })
}

test "damage to the newest event isn't taken for an interrupted write" with scenarios {
  with_tool(() => {
    create_ring(3, events: 5)
    spoil_slot(0)
    expect run_command("read ring") == damaged(shows([3, 4]), lost: "5")
    append_events(6, 6)
  })
}

test "a bad block that takes the newest events and the marker doesn't free their numbers"
    with scenarios {
  with_tool(() => {
    create_ring(5, events: 9)
    var bytes = ring_bytes()
    bytes[slot_at(1)..slot_at(4)].fill(0)  // These have events 8 and 9, and the marker.
    write_file("ring", bytes)

    // 3 and 4 had been overwritten, but only 8 and 9 recorded that.
    expect run_command("read ring") == damaged(shows([5, 6, 7]), lost: "3-4, 8-9", slots: 2)
    append_events(10, 10)
  })
}

// This is the limit that NOTES.md gives. Two slots take turns at holding the newest event and the
// marker, so with both gone the file is the same however far the log had got.
test "among pins, a number is only given out again if its event and the marker are both lost"
    with scenarios {
  (spoiled, expected, next) = each<(List<Int>, CommandResult, Int)>(
    ([3], damaged(shows([1, 2, 3]), lost: "50"), 51),
    ([4], shows([1, 2, 3, 50]), 51),
    ([3, 4], damaged(shows([1, 2, 3]), lost: "4"), 5),
  )
  with_tool(() => {
    create_ring(4, events: 4)
    _ = output_of("pin ring a 1 3")
    expect run_command("feed ring", input: input_for(5, 50)).stdout == numbers_from(5, 50)
    for index in spoiled { spoil_slot(index) }
    expect run_command("read ring") == expected
    append_events(next, next)
  })
}

// The same limit, with no pins. Damaged slots are reused first, so the next event and the marker go
// into the bad block, and are then the only record of the numbers that were skipped.
test "a number is given out again if the block with the newest events goes bad twice"
    with scenarios {
  with_tool(() => {
    create_ring(5, events: 9)
    for _ in 0..2 {
      var bytes = ring_bytes()
      bytes[slot_at(1)..slot_at(4)].fill(0)
      write_file("ring", bytes)
      expect run_command("read ring") == damaged(shows([5, 6, 7]), lost: "3-4, 8-9", slots: 2)
      append_events(10, 10)
    }
  })
}

test "a released event that has outlived its turn is reported as damage, but not by number"
    with scenarios {
  with_tool(() => {
    create_ring(3, events: 3)
    _ = output_of("pin ring a 1 1")
    append_events(4, 6)
    spoil_slot(0)
    expect run_command("read ring") == damaged(shows([5, 6]), lost: "1")

    _ = output_of("release ring a")
    expect run_command("read ring") == damaged(shows([5, 6]), lost: "none known")
  })
}

test "if the marker is lost with the newest event, its pin keeps its number but not its slot"
    with scenarios {
  with_tool(() => {
    create_ring(3, events: 3)
    _ = output_of("pin ring a 3 3")
    spoil_slot(2)
    spoil_slot(3)
    markers_remains = copy ring_bytes()[slot_at(3)..]
    append_events(4, 4)
    expect run_command("read ring") == damaged(shows([2, 4]), lost: "3")
    expect ring_bytes()[slot_at(3)..] == markers_remains
  })
}

test "what's left of a damaged pinned event is kept until the release" with scenarios {
  with_tool(() => {
    create_ring(3, events: 3)
    _ = output_of("pin ring a 1 2")
    spoil_slot(1)
    remains = copy ring_bytes()[slot_at(1)..slot_at(2)]
    append_events(4, 9)
    expect ring_bytes()[slot_at(1)..slot_at(2)] == remains
    expect run_command("read ring") == damaged(shows([1, 9]), lost: "2")

    _ = output_of("release ring a")
    append_events(10, 10)
    expect output_of("read ring") == lines_for([1, 9, 10])
  })
}

test "a pin can be renamed after one of its events is lost" with scenarios {
  with_tool(() => {
    create_ring(3, events: 3)
    _ = output_of("pin ring a 1 2")
    spoil_slot(1)
    events = copy ring_bytes()[slot_at(0)..]
    expect output_of("rename ring a b") == ""
    expect ring_bytes()[slot_at(0)..] == events
    expect run_command("read ring --pin b") == damaged(shows([1]), lost: "2")
  })
}

// 0 is the first copy, and 1 the second.
fn spoil_header(side: Int) {
  var bytes = ring_bytes()
  bytes[side * 8192 + 30] ^= 1
  write_file("ring", bytes)
}

test "a pin survives damage to either header, which the next write mends" with scenarios {
  with_tool(() => {
    create_pinned_ring()
    (first, second) = each((0, 1), (1, 0))
    spoil_header(first)
    append_events(3, 3)
    spoil_header(second)
    append_events(4, 5)
    expect output_of("read ring") == lines_for([2, 5])
  })
}

test "with both headers damaged, nothing is written, since the pins are unknown" with scenarios {
  with_tool(() => {
    create_pinned_ring()
    spoil_header(0)
    spoil_header(1)
    before = ring_bytes()
    expect run_command(append_command(3)).exit_code == 3 and ring_bytes() == before
  })
}

fn input_for(first: Int, last: Int) -> Text {
  List.filled_by(last - first + 1, i => "2027-01-06T09:30:00Z signal S{first + i} red\n").join("")
}

fn numbers_from(first: Int, last: Int) -> Text {
  List.filled_by(last - first + 1, i => "{first + i}\n").join("")
}

test "feed logs each line, over several turns and laps" with scenarios {
  with_tool(() => {
    create_ring(3, events: 0)
    expect run_command("feed ring", input: "\n" + input_for(1, 70).replace("\n", "\r\n"))
      == CommandResult { stdout: numbers_from(1, 70) }
    expect output_of("read ring") == lines_for([68, 69, 70])
    expect run_command("feed other") == failure("other: no such file or folder")
  })
}

test "feed stops at a bad line, and logs the ones before it" with scenarios {
  (bad, message) = each(
    ("signal S3\nsignal S4 red\n", "expected [TIME] signal|points NAME STATE"),
    ("signal S3 gr", "it has no line break, so it may have been cut short"),
    ("x".repeat(5000), "it's too long to be an event"),
  )
  with_tool(() => {
    create_ring(3, events: 0)
    expect run_command("feed ring", input: input_for(1, 2) + bad)
      == CommandResult { ..failure("line 3: {message}"), stdout: "1\n2\n" }
    expect output_of("read ring") == lines_for([1, 2])
  })
}

test "a technician can pin while a feed is running, and the feed respects it" with scenarios {
  with_tool(() => {
    create_ring(3, events: 0)
    process = start_command("feed ring")
    process.type_text(input_for(1, 3))
    expect becomes_true(1s, () => process.stdout() == numbers_from(1, 3))

    _ = output_of("pin ring a 1 2")
    process.type_text(input_for(4, 6))
    expect becomes_true(1s, () => process.stdout() == numbers_from(1, 6))

    _ = output_of("pin ring b 6 6")
    process.type_text(input_for(7, 7))
    expect process.wait_for_exit(1s) == 1 and process.stdout() == numbers_from(1, 6)
    expect output_of("read ring") == lines_for([1, 2, 6])
  })
}

test "a running feed carries on after a rename, and steps around the pin" with scenarios {
  with_tool(() => {
    create_pinned_ring()
    process = start_command("feed ring")
    process.type_text(input_for(3, 3))
    expect becomes_true(1s, () => process.stdout() == numbers_from(3, 3))

    _ = output_of("rename ring a b")
    process.type_text(input_for(4, 6))
    expect becomes_true(1s, () => process.stdout() == numbers_from(3, 6))
    expect output_of("read ring --pin b") == lines_for([2])
  })
}

test "a running feed steps around an incident's opening events" with scenarios {
  with_tool(() => {
    create_ring(4, events: 0)
    process = start_command("feed ring")
    process.type_text(input_for(1, 3))
    expect becomes_true(1s, () => process.stdout() == numbers_from(1, 3))

    expect output_of("incident ring a --from 3") == "pin a 3 opening 2\n"
    process.type_text(input_for(4, 9))
    expect becomes_true(1s, () => process.stdout() == numbers_from(1, 9))
    expect output_of("read ring") == lines_for([1, 2, 3, 9])
  })
}

test "whatever fails, each event that a feed acknowledged is there" with scenarios {
  with_tool(() => {
    create_ring(4, events: 4)
    _ = output_of("pin ring a 2 2")
    acknowledged = simulate(() => run_command("feed ring", input: input_for(5, 7))).stdout
    count = acknowledged.lines().size  // The input may arrive in pieces, and take several turns.
    expect acknowledged == numbers_from(5, 4 + count)

    outcomes = [[1, 2, 3, 4], [2, 3, 4, 5], [2, 4, 5, 6], [2, 5, 6, 7]].map(held => lines_for(held))
    expect outcomes[count..].has(output_of("read ring"))
  })
}

test "a feed keeps to the pins of a ring that's put in the place of its own" with scenarios {
  with_tool(() => {
    // Both rings end up at event 5, which is pinned. An earlier pin has put it in different slots.
    create_ring(3, events: 3)
    _ = output_of("pin ring earlier 1 1")
    append_events(4, 5)
    _ = output_of("pin ring inquiry 5 5")
    _ = output_of("release ring earlier")
    standby = ring_bytes()

    write_file("ring", "")
    create_ring(3, events: 4)
    _ = output_of("pin ring earlier 2 2")
    append_events(5, 5)
    _ = output_of("pin ring inquiry 5 5")
    _ = output_of("release ring earlier")

    process = start_command("feed ring")
    _ = tasks.sleep(1s)
    write_file("ring", standby)
    process.type_text(input_for(6, 6))
    expect becomes_true(1s, () => process.stdout() == "6\n")
    expect run_command("read ring") == shows([4, 5, 6])
  })
}

test "append and feed both refuse a time that the log can't show" with scenarios {
  at = each("9999-12-31T23:59:59-01:00", "0000-01-01T00:00:00+01:00")
  with_tool(() => {
    create_ring(3, events: 0)
    expect run_command("feed ring", input: "{at} signal S1 red\n").exit_code == 2
    expect run_command("append ring signal S1 red --at {at}").exit_code == 2
    expect output_of("read ring") == ""
  })
}

test "an option that's given twice is named, and nothing changes" with scenarios {
  at = "2027-01-06T09:30:00Z"
  with_tool(() => {
    create_pinned_ring()
    before = ring_bytes()
    for (command, options, first, second) in [
      ("create other", "--events", "2", "3"),
      ("append ring signal S1 red", "--at", at, at),
      ("read ring", "--name --pin", "S1", "S2"),
      ("read ring", "--from --to", "1", "1"),
      ("read ring", "--since --until", at, at),
      ("state ring", "--to", "1", "2"),
      ("state ring", "--until", at, at),
      ("incident ring b", "--from --to", "1", "2"),
      ("incident ring b", "--since --until", at, at),
    ] {
      for option in options.words() {
        for separator in [" ", "="] {
          result = run_command("{command} {option} {first} {option}{separator}{second}")
          expect (result.exit_code, result.stdout) == (2, "")
          expect result.stderr.contains("{option} was given twice")
        }
      }
    }

    expect ring_bytes() == before and read_file_bytes("other") is none
  })
}
