// Working an incident, with the real main on a simulated machine.
import random
import server/scenarios { CommandResult, run_command, start_command, write_file }
import ./ring_file { slot_at }
import ./tool {
  damage_report, damaged, failure, output_of, refusal, ring_bytes, ring_is_full, spoil_slot,
  succeed, with_tool,
}

// Event 6 has an earlier time than event 5.
const log: List<Text> = [
  "2027-01-06T09:00:00.000Z points P4 normal",
  "2027-01-06T09:05:00.000Z signal S12 green",
  "2027-01-06T09:10:00.000Z signal S9 red",
  "2027-01-06T09:20:00.000Z signal S12 red",
  "2027-01-06T09:30:00.000Z signal S14 yellow",
  "2027-01-06T09:29:50.000Z points P7 reverse",
  "2027-01-06T09:31:00.000Z signal S12 green",
  "2027-01-06T09:31:00.001Z points P4 reverse",
  "2027-01-06T09:40:00.000Z signal S12 red",
  "2027-01-06T09:41:00.000Z points P7 normal",
  "2027-01-06T09:42:00.000Z signal S14 red",
  "2027-01-06T09:43:00.000Z signal S12 yellow",
]

fn feed(lines: [Text]) {
  expect run_command("feed ring", input: lines.join("\n") + "\n").exit_code == 0
}

// The scene begins with a ring of 10 that has the log's first 8 events.
fn with_junction(scene: fn()) {
  with_tool(() => {
    succeed("create ring --events 10")
    feed(log[..8])
    scene()
  })
}

// A ring of 6, whose fourth event was logged late.
fn with_late_entry(scene: fn()) {
  with_tool(() => {
    succeed("create ring --events 6")
    feed([
      "2027-01-06T09:00:00.000Z signal S1 red",
      "2027-01-06T09:10:00.000Z points P1 normal",
      "2027-01-06T10:00:00.000Z signal S1 green",
      "2027-01-06T09:20:00.000Z points P1 reverse",
    ])
    scene()
  })
}

const inquiry_7 =
  "incident ring inquiry-7 --since 2027-01-06T09:30:00Z --until 2027-01-06T09:31:00Z"

fn lap_the_ring() { feed(List.filled(25, Text("signal S12 red"))) }

fn spoil_event(number: Int) {
  at = ring_bytes().find_bytes(log[number - 1]) else panic("the ring doesn't hold that event")
  spoil_slot((at - slot_at(0)) / 512)
}

fn says(line: Str) -> CommandResult { CommandResult { stdout: "{line}\n" } }

fn shows(numbers: [Int]) -> CommandResult {
  CommandResult { stdout: numbers.map(number => "{number} {log[number - 1]}\n").join("") }
}

fn numbers_shown(command: Str) -> List<Int> {
  output_of(command).lines().filter_map(line => line.cut(' ').0.to_int())
}

const no_match = "no event in the ring matches"

fn earlier_gone(first: Int) -> Text {
  "ringlog: earlier events are gone, so the state before event {first} isn't known\n"
}

fn later_gone(last: Int) -> Text {
  "ringlog: later events are gone, so the stretch ends at event {last}\n"
}

fn still_to_come(last: Int) -> Text {
  "ringlog: events still to come aren't pinned, so the stretch ends at event {last}\n"
}

const lost_opening = "at least one opening event of inquiry-7"

// Reading by time, name and pin.

test "read gives the events that meet every option" with scenarios {
  with_junction(() => {
    expect run_command("read ring --since 2027-01-06T09:30:00Z") == shows([5, 7, 8])
    expect run_command("read ring --until 2027-01-06T09:29:50Z --from 3") == shows([3, 4, 6])
    expect run_command("read ring --name S12 --to 6") == shows([2, 4])
    expect run_command(
      "read ring --since 2027-01-06T10:20:00+01:00 --until 2027-01-06T09:31:00Z --name S12"
    ) == shows([4, 7])
  })
}

test "a name matches exactly, for a signal and for points" with scenarios {
  with_junction(() => {
    feed(["signal P4 red"])
    expect numbers_shown("read ring --name P4") == [1, 8, 9]
    for name in ["S1", "s12", "red", "signal"] {
      expect run_command("read ring --name {name}") == shows([])
    }
  })
}

test "an event is found by the time that it was given, however fine or far off" with scenarios {
  at = each("2027-01-06T09:31:00.000123456Z", "0000-01-01T00:00:00Z", "9999-12-31T23:59:59.999999Z")
  with_junction(() => {
    succeed("append ring signal S1 red --at {at}")
    expect numbers_shown("read ring --since {at} --until {at}") == [9]
  })
}

test "read refuses times that are malformed or the wrong way round" with scenarios {
  options = each("--since noon", "--since 2027-01-06T09:30:00Z --until 2027-01-06T10:29:00+01:00")
  with_junction(() => { expect run_command("read ring {options}").exit_code == 2 })
}

test "read can be limited to a pin, and damage outranks an unknown one" with scenarios {
  with_junction(() => {
    succeed("pin ring a 3 5")
    expect run_command("read ring --pin a") == shows([3, 4, 5])
    expect run_command("read ring --pin a --name S12") == shows([4])
    unknown = refusal("there's no pin named b")
    expect run_command("read ring --pin b") == unknown

    spoil_event(4)
    expect run_command("read ring --pin a") == damaged(shows([3, 5]), lost: "4")
    expect run_command("read ring --pin b") == damaged(unknown, lost: "4")
  })
}

// States.

fn unknown_after(number: Int) -> CommandResult {
  refusal("the state isn't known, since the event after {number} is overwritten or lost")
}

fn too_late(number: Int) -> CommandResult {
  refusal(
    "the state would show event {number}, whose time is after --until, since the log's times "
      + "are out of order. Use --to to stop at an event's number"
  )
}

test "state stops at the last event that matches, and counts all before it" with scenarios {
  with_junction(() => {
    expect run_command("state ring") == shows([7, 5, 3, 8, 6])
    expect run_command("state ring --to 99") == shows([7, 5, 3, 8, 6])
    expect run_command("state ring --until 2027-01-06T09:30:00Z") == shows([4, 5, 3, 1, 6])
    expect run_command("state ring --until 2027-01-06T09:29:50Z") == too_late(5)
    expect run_command("state ring --until 2027-01-06T09:29:50Z --to 5") == shows([4, 3, 1])
    expect run_command("state ring --until 2027-01-06T08:00:00Z") == refusal(no_match)

    succeed("create empty --events 1")
    expect run_command("state empty") == refusal(no_match)
  })
}

test "state lists signals and then points, each by the bytes of its name" with scenarios {
  with_junction(() => {
    feed(["signal Ä red", "signal a red", "points S9 normal", "signal S1! red", "signal S1 red"])
    expect numbers_shown("state ring") == [13, 12, 7, 5, 10, 9, 8, 6, 11]
    feed(["signal S9 red"])
    expect numbers_shown("state ring") == [13, 12, 7, 5, 14, 10, 9, 8, 6, 11]
  })
}

test "state doesn't look past an overwritten event, before it or after it" with scenarios {
  with_junction(() => {
    succeed("pin ring a 1 1")
    feed(log[8..11])
    expect run_command("state ring --to 4") == shows([4, 3])
    expect run_command("state ring --to 1") == shows([1])
    expect run_command("state ring --to 2") == unknown_after(1)
    expect run_command("state ring --until 2027-01-06T09:01:00Z") == unknown_after(1)
  })
}

test "state doesn't look past a lost event, and damage outranks its refusal" with scenarios {
  with_junction(() => {
    whole = ring_bytes()
    spoil_event(4)
    expect run_command("state ring --to 6") == damaged(shows([5, 6]), lost: "4")
    expect run_command("state ring --to 3") == damaged(shows([2, 3, 1]), lost: "4")
    expect run_command("state ring --to 4") == damaged(unknown_after(3), lost: "4")

    write_file("ring", whole)
    spoil_event(8)
    expect run_command("state ring") == damaged(unknown_after(7), lost: "8")
  })
}

test "state is refused if it would show an event from after --until" with scenarios {
  with_late_entry(() => {
    expect run_command("state ring --until 2027-01-06T09:30:00Z") == too_late(3)
    expect run_command("state ring --until 2027-01-06T09:59:59.999999Z --to 4") == too_late(3)
    expect numbers_shown("state ring --until 2027-01-06T10:00:00Z") == [3, 4]
    expect numbers_shown("state ring --until 2027-01-06T09:30:00Z --to 3") == [1, 2]
    expect numbers_shown("state ring --to 4") == [3, 4]

    // A later time doesn't matter once its event has been replaced.
    feed(["2027-01-06T09:25:00.000Z signal S1 yellow"])
    expect numbers_shown("state ring --until 2027-01-06T09:30:00Z") == [5, 4]
  })
}

test "damage outranks the refusal of a state from after --until" with scenarios {
  with_junction(() => {
    spoil_event(2)
    expect run_command("state ring --until 2027-01-06T09:29:50Z") == damaged(too_late(5), lost: "2")
  })
}

// What an incident keeps.

test "an incident keeps its stretch and the state that it began in" with scenarios {
  with_junction(() => {
    expect run_command(inquiry_7) == says("pin inquiry-7 5-7 opening 3")
    feed(log[8..])
    expect run_command("read ring --pin inquiry-7") == shows([1, 3, 4, 5, 6, 7])
    expect run_command("state ring --until 2027-01-06T09:30:30Z") == shows([4, 5, 3, 1, 6])
    expect run_command("state ring") == shows([12, 11, 10])
    expect run_command("state ring --to 4") == shows([4, 3])
    expect run_command("read ring --pin inquiry-7 --name S12") == shows([4, 7])

    succeed("pin ring a 4 5")
    expect run_command("status ring")
      == says("capacity 10\nevents 10\nnext 13\npinned 6\npin inquiry-7 5-7 opening 3\npin a 4-5")
  })
}

test "an incident takes over another's opening events, and a release frees the rest"
    with scenarios {
  with_junction(() => {
    succeed(inquiry_7)
    lap_the_ring()
    expect run_command("incident ring b --from 7 --to 7") == says("pin b 7 opening 5")
    succeed("release ring inquiry-7")
    lap_the_ring()
    expect run_command("read ring --pin b") == shows([1, 3, 4, 5, 6, 7])

    succeed("release ring b")
    lap_the_ring()
    expect run_command("read ring --to 8") == shows([])
  })
}

test "an incident that's repeated or refused changes nothing" with scenarios {
  with_junction(() => {
    succeed(inquiry_7)
    succeed("pin ring plain 5 7")
    feed(log[8..])
    before = ring_bytes()
    expect run_command(inquiry_7)
      == CommandResult { ..says("pin inquiry-7 5-7 opening 3"), stderr: later_gone(7) }

    taken = refusal("there's already a pin named inquiry-7, on 5-7")
    expect run_command("incident ring inquiry-7 --from 5 --to 6") == taken
    expect run_command("pin ring inquiry-7 5 7") == taken
    expect run_command("incident ring plain --from 5 --to 7")
      == refusal("there's already a pin named plain, on 5-7")
    expect run_command("incident ring b --from 13") == refusal(no_match)
    expect run_command("incident ring b --from 7")
      == refusal("nothing was pinned, since the ring doesn't hold 8")
    for options in [
      "",
      "--from 6 --to 5",
      "--since 2028-01-01T00:00:00Z --until 2027-01-01T00:00:00Z",
    ] {
      expect run_command("incident ring b {options}").exit_code == 2
    }

    expect ring_bytes() == before
  })
}

test "opening events can fill the ring" with scenarios {
  with_junction(() => {
    feed(List.filled_by(10, i => "signal T{i} red"))
    expect run_command("incident ring a --from 18") == says("pin a 18 opening 9")
    expect run_command("append ring signal S1 red") == refusal(ring_is_full)
  })
}

test "an incident with no lower bound can fill the ring, and a running feed then stops"
    with scenarios {
  with_junction(() => {
    feed(log[8..])
    running = start_command("feed ring")
    succeed("incident ring a --until 2028-01-01T00:00:00Z")
    running.type_text("signal S1 red\n")
    expect running.wait_for_exit(1s) == 1 and running.stdout() == ""

    succeed("release ring a")
    expect run_command("feed ring", input: "signal S1 red\n") == says("13")
  })
}

test "a ring that an incident has filled carries on after the release" with scenarios {
  with_tool(() => {
    expect run_command("create ring --events 3") == CommandResult {}
    input = """
      2027-01-06T09:01:00.000Z points P4 normal

      2027-01-06T09:02:00.000Z signal S12 green
      2027-01-06T09:03:00.000Z signal S14 yellow
      signal S9
      2027-01-06T09:04:00.000Z signal S9 red

      """
    bad_line = failure("line 5: expected [TIME] signal|points NAME STATE")
    expect run_command("feed ring", input) == CommandResult { ..bad_line, stdout: "1\n2\n3\n" }
    expect run_command("incident ring spad --from 3 --to 3") == says("pin spad 3 opening 2")

    append = "append ring signal S12 red --at 2027-01-06T10:05:00+01:00"
    expect run_command(append) == refusal(ring_is_full)
    expect run_command("release ring spad") == CommandResult {}
    expect run_command(append) == says("4")
    expect run_command("pin ring late 1 2")
      == refusal("nothing was pinned, since the ring doesn't hold 1")
    expect output_of("read ring").lines() == [
      "2 2027-01-06T09:02:00.000Z signal S12 green",
      "3 2027-01-06T09:03:00.000Z signal S14 yellow",
      "4 2027-01-06T09:05:00.000Z signal S12 red",
    ]
  })
}

// An incident's warnings.

fn expect_twice(options: Str, line: Str, stderr: Str) {
  for _ in 0..2 {
    expect run_command("incident ring {options}") == CommandResult { ..says(line), stderr }
  }
}

test "an incident warns if the event before it is gone, and looks no further" with scenarios {
  with_junction(() => {
    expect run_command("incident ring a --to 1") == says("pin a 1 opening 0")
    feed(log[8..11])
    stderr = earlier_gone(3)
    expect run_command("incident ring b --from 2 --to 4")
      == CommandResult { ..says("pin b 3-4 opening 0"), stderr }
    expect run_command("read ring --pin b") == shows([3, 4])
  })
}

test "an incident warns if the end of what was asked for is still to come, or gone" with scenarios {
  with_late_entry(() => {
    expect_twice("first --from 3 --to 8", "pin first 3-4 opening 2", still_to_come(4))
    feed([
      "2027-01-06T10:01:00.000Z signal S2 red",
      "2027-01-06T10:02:00.000Z signal S2 green",
      "2027-01-06T10:03:00.000Z signal S2 yellow",
      "2027-01-06T10:04:00.000Z signal S2 red",
    ])
    expect_twice("second --from 3 --to 6", "pin second 3-4 opening 2", later_gone(4))
    expect_twice("third --from 3 --to 4", "pin third 3-4 opening 2", "")
    expect numbers_shown("state ring --to 4") == [3, 4]
  })
}

test "an incident only warns of events to come if each end that's given is beyond the newest"
    with scenarios {
  (options, warns) = each(
    ("", false),
    ("--to 8", false),
    ("--to 9", true),
    ("--until 2027-01-06T09:31:00.001Z", false),
    ("--until 2027-01-06T09:31:00.002Z", true),
    ("--until 2027-01-06T09:31:00.001Z --to 9", false),
    ("--until 2027-01-06T09:31:00.002Z --to 8", false),
    ("--until 2027-01-06T09:31:00.002Z --to 9", true),
  )
  with_junction(() => {
    expect_twice(
      "a --from 8 {options}",
      "pin a 8 opening 5",
      if warns { still_to_come(8) } else { "" },
    )
  })
}

test "an incident reports damage, which may have cut its opening short" with scenarios {
  with_junction(() => {
    spoil_event(5)
    expect_twice("a --from 7 --to 8", "pin a 7-8 opening 1", damage_report(lost: "5"))
  })
}

// Logs events in no order of time, with gaps where pins have outlasted their neighbors, and perhaps
// spoils a slot. Returns each event's time.
fn log_at_random(edit rng: random.Rng) -> List<Moment> {
  succeed("create ring --events 6")
  times = List.filled_by(4 + rng.below(9), i => Moment.from_seconds(i + rng.below(3)))
  lines = times.map(at => "{at} signal S{at.seconds() % 3} red")
  feed(lines[..3])
  succeed("pin ring early {1 + rng.below(2)} {2 + rng.below(2)}")
  feed(lines[3..])
  if rng.below(2) == 0 { spoil_slot(6 - rng.below(7), offset: 511) }
  times
}

test "whatever the log and the options, an incident gives just the warnings that apply" (seed: u16)
    with scenarios {
  var rng = random.new(seed)
  with_tool(() => {
    times = log_at_random(edit rng)
    everything = run_command("read ring")
    held = everything.stdout.lines().filter_map(line => line.cut(' ').0.to_int())
    for from in held + held {
      to: Int? = if rng.below(3) > 0 { from + rng.below(4) } else { none }
      until: Moment? = if rng.below(2) > 0 { times[from - 1] + 1s * rng.below(4) } else { none }
      var command = "incident ring a --from {from}"
      if to is some(number) { command += " --to {number}" }
      if until is some(at) { command += " --until {at}" }
      result = run_command(command)

      last = held.last_where(
        number => number <= (to else number) and times[number - 1] <= (until else times[number - 1])
      ) else panic("the first event matches")
      if held.count(number => from <= number <= last) <= last - from {
        expect result.exit_code == 1
        continue
      }

      wants_next = last + 1 <= (to else last + 1)
      wants_future = if until is some(at) { at > times[last - 1] } else { to is not none }
      var stderr = ""
      if from > 1 and not held.has(from - 1) { stderr += earlier_gone(from) }

      if wants_next and last < times.size and not held.has(last + 1) { stderr += later_gone(last) }
      if wants_next and last == times.size and wants_future { stderr += still_to_come(last) }
      expect (result.exit_code, result.stderr) == (0, stderr + everything.stderr)
      expect run_command(command) == result
      succeed("release ring a")
    }
  })
}

// Damage to an incident.

test "no older event is shown for a lost opening event, and the others stay pinned" with scenarios {
  with_junction(() => {
    succeed(inquiry_7)
    spoil_event(4)  // Event 2, which is still there, has the same signal at green.
    lost = "4, {lost_opening}"
    expect run_command("read ring --pin inquiry-7") == damaged(shows([5, 6, 7]), lost)
    expect run_command("state ring --to 6") == damaged(shows([5, 6]), lost)

    lap_the_ring()
    expect run_command("read ring --pin inquiry-7") == damaged(shows([5, 6, 7]), lost_opening)
    expect run_command("state ring --to 6") == damaged(shows([5, 6]), lost_opening)
    expect run_command("read ring --to 4") == damaged(shows([1, 2, 3]), lost_opening)

    succeed("release ring inquiry-7")
    lap_the_ring()
    expect run_command("read ring --to 8") == shows([])
  })
}

test "opening events after a lost one are shown, as long as the log is unbroken" with scenarios {
  with_junction(() => {
    succeed(inquiry_7)
    lap_the_ring()
    spoil_event(1)
    expect run_command("read ring --pin inquiry-7") == damaged(shows([3, 4, 5, 6, 7]), lost_opening)
    expect run_command("state ring --to 6") == damaged(shows([4, 5, 3, 6]), lost_opening)
  })
}

test "neither a repeat nor a new incident passes an older event off as the lost one"
    with scenarios {
  with_junction(() => {
    succeed(inquiry_7)
    spoil_event(4)
    stderr = "ringlog: inquiry-7 has lost an opening event, so some equipment may be left out\n"
      + damage_report(lost: "4, {lost_opening}")
    gone = earlier_gone(5)
    expect run_command(inquiry_7)
      == CommandResult { ..says("pin inquiry-7 5-7 opening 3"), stderr: gone + stderr }
    expect run_command("incident ring b --from 6 --to 6")
      == CommandResult { ..says("pin b 6 opening 1"), stderr }
    expect run_command("state ring --to 6") == damaged(shows([5, 6]), "4, {lost_opening}")
  })
}

test "losing an event between the opening events doesn't harm an incident" with scenarios {
  with_junction(() => {
    succeed(inquiry_7)
    spoil_event(2)
    expect run_command("state ring --to 6") == damaged(shows([4, 5, 3, 1, 6]), lost: "2")
    lap_the_ring()
    expect run_command("read ring --pin inquiry-7") == shows([1, 3, 4, 5, 6, 7])
  })
}

test "an unusable file still shows an incident and its stretch" with scenarios {
  with_junction(() => {
    succeed(inquiry_7)
    write_file("ring", ring_bytes() + [0])
    for (command, shown) in [
      ("read ring --pin inquiry-7", shows([5, 6, 7])),
      ("status ring", says("pin inquiry-7 5-7 opening 3")),
    ] {
      result = run_command(command)
      expect (result.exit_code, result.stdout) == (3, shown.stdout)
    }
  })
}

// Renaming an incident.

fn would_lose_opening(name: Str) -> CommandResult {
  refusal("the incident {name} would lose its opening events. Release the pin that isn't needed")
}

test "a renamed incident keeps its opening events, and a loss is reported under its new name"
    with scenarios {
  with_junction(() => {
    succeed(inquiry_7)
    succeed("rename ring inquiry-7 a")
    lap_the_ring()
    expect run_command("read ring --pin a") == shows([1, 3, 4, 5, 6, 7])

    spoil_event(1)
    succeed("rename ring a b")
    lap_the_ring()
    expect run_command("read ring --pin b")
      == damaged(shows([3, 4, 5, 6, 7]), lost: "at least one opening event of b")
  })
}

test "pins take their inquiries' references, and one of two on a stretch is left" with scenarios {
  with_tool(() => {
    succeed("create ring --events 8")
    feed([
      "2027-01-06T09:00:00.000Z points P4 normal",
      "2027-01-06T09:05:00.000Z signal S12 green",
      "2027-01-06T09:10:00.000Z signal S12 red",
      "2027-01-06T09:15:00.000Z points P4 reverse",
      "2027-01-06T09:20:00.000Z signal S12 yellow",
      "2027-01-06T09:30:00.000Z signal S14 yellow",
      "2027-01-06T09:31:00.000Z signal S12 green",
    ])
    succeed("pin ring monday 1 2")
    expect run_command("incident ring spad --from 6 --to 7") == says("pin spad 6-7 opening 2")
    succeed("pin ring ref-41 1 2")
    expect run_command("rename ring spad ref-42") == CommandResult {}
    expect run_command("rename ring monday ref-41") == CommandResult {}
    expect run_command("status ring")
      == says("capacity 8\nevents 7\nnext 8\npinned 6\npin ref-41 1-2\npin ref-42 6-7 opening 2")
  })
}

test "an incident takes over from a plain pin, or from a later incident" with scenarios {
  with_junction(() => {
    succeed(inquiry_7)
    lap_the_ring()
    succeed(each("pin ring a 5 7", "incident ring a --from 5 --to 7"))
    succeed("rename ring inquiry-7 a")
    lap_the_ring()
    expect run_command("status ring").stdout.ends_with("pinned 6\npin a 5-7 opening 3\n")
    expect run_command("read ring --pin a") == shows([1, 3, 4, 5, 6, 7])
  })
}

test "a plain pin only takes over from an incident that has no opening events" with scenarios {
  with_junction(() => {
    succeed(inquiry_7)
    succeed("pin ring a 5 7")
    before = ring_bytes()
    expect run_command("rename ring a inquiry-7") == would_lose_opening("inquiry-7")
    expect ring_bytes() == before

    expect run_command("incident ring b --to 2") == says("pin b 1-2 opening 0")
    succeed("pin ring c 1 2")
    succeed("rename ring c b")
    expect run_command("status ring").stdout.ends_with("opening 3\npin a 5-7\npin b 1-2\n")
  })
}

test "after damage, an incident only takes over from one with the same opening" with scenarios {
  with_junction(() => {
    succeed(inquiry_7)
    succeed("incident ring twin --from 5 --to 7")
    spoil_event(3)
    expect run_command("incident ring later --from 5 --to 7").stdout == "pin later 5-7 opening 1\n"

    // Only the twins keep event 1, and only the later one can vouch for event 4.
    expect run_command("rename ring later twin") == would_lose_opening("twin")
    expect run_command("rename ring twin later") == would_lose_opening("later")
    succeed("rename ring twin inquiry-7")
    expect run_command("status ring").stdout
      .ends_with("pinned 5\npin inquiry-7 5-7 opening 3\npin later 5-7 opening 1\n")
  })
}
