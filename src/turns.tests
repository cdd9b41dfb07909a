// How long commands wait for one another, with the real main on a simulated machine.
import io
import random
import sim
import system { FakeDisk }
import tasks
import server/scenarios { HostProcess, run_command, start_command }
import ./disks { SlowDisk }
import ./main

// How long a pass over the file takes. A command that writes makes one too, unless it's a feed.
const pass = 200ms
const sync = 1ms

fn with_ring(events: Int = 8, scene: fn()) {
  reads_per_pass = (events + 1).ceil_div(512)
  scenarios.run(
    () => {
      with Disk = SlowDisk { read: pass / reads_per_pass, sync } { main.main() }
    },
    autostart: false,
    () => {
      expect run_command("create ring --events {events}").exit_code == 0
      expect run_command("append ring signal S1 red").exit_code == 0
      scene()
    },
  )
}

// Starts a `status` at each interval, until `is_done`. Returns how long that took, or none if it's
// over 10 s.
fn time_among_readers(interval: Duration, is_done: fn() -> Bool) -> Duration? {
  began = Clock.monotonic()
  while Clock.monotonic() - began < 10s {
    _ = start_command("status ring")
    _ = tasks.sleep(interval)
    if is_done() { return Clock.monotonic() - began }
  }

  none
}

test "readers that keep coming don't hold up a feed's event" with scenarios {
  with_ring(() => {
    feed = start_command("feed ring")
    _ = tasks.sleep(1s)
    _ = start_command("status ring")
    _ = tasks.sleep(pass / 4)

    feed.type_text("signal S2 red\n")
    expect time_among_readers(pass / 4, () => feed.stdout() == "2\n") is some(wait) and wait <= pass
  })
}

table Command | arguments: Str              | writes: Bool | exit_code: Int {
  status      | "status ring"               | false        | 0
  read        | "read ring"                 | false        | 0
  append      | "append ring signal S1 red" | true         | 0
  feed        | "feed ring"                 | true         | 0
  pin         | "pin ring a 1 1"            | true         | 0
  release     | "release ring b"            | true         | 1
  create      | "create ring --events 8"    | true         | 2
}

data Run { command: Command, process: HostProcess, due: MonotonicTime }

// Time for a command's syncs, and for the next one to notice that it has finished.
const slack = 15ms

// Readers overlap one another, and a writer overlaps nobody. So a command is due one pass after the
// earlier ones that it can't overlap, whatever starts later.
fn due_time(command: Command, earlier: [Run]) -> MonotonicTime {
  var start = Clock.monotonic()
  for run in earlier {
    if command.writes or run.command.writes { start = max(start, run.due) }
  }

  start + pass + slack
}

test "a command waits only for those that started before it, even if some are killed" (seed: u16)
    with scenarios {
  var rng = random.new(seed)
  writer_percent = [5, 25, 80][rng.below(3)]
  with_ring(() => {
    _ = run_command("pin ring a 1 1")
    var runs = List<Run>(), to_start = 20
    while to_start > 0 or not runs.is_empty() {
      if to_start > 0 and rng.below(2) == 0 {
        writes = rng.below(100) < writer_percent
        choices = Command.all.filter(command => command.writes == writes)
        command = choices[rng.below(choices.size)]
        process = start_command(command.arguments, piped_input: "".bytes)
        runs.push(Run { command, process, due: due_time(command, runs) })
        to_start -= 1
      }

      if not runs.is_empty() and rng.below(20) == 0 {
        runs.remove(rng.below(runs.size)).process.signal(:kill)
      }

      _ = tasks.sleep(30ms)
      for run in runs {
        if run.process.exit_code() is some(code) {
          expect code == run.command.exit_code
        } else {
          expect Clock.monotonic() < run.due
        }
      }

      runs.retain(run => run.process.exit_code() is none)
    }
  })
}

test "a feed catches up with a long burst while readers keep coming" with scenarios {
  with_ring(() => {
    feed = start_command("feed ring", piped_input: "signal S2 red\n".repeat(2000).bytes)
    time = time_among_readers(pass / 4, () => feed.exit_code() is not none)
    expect feed.stdout().ends_with("\n2001\n")

    // It has about half of the time, once it has started.
    expect time is some(taken) and taken <= sync * 2000 * 2 + pass * 5
  })
}

test "a reader and a release get their turns while feeds are busy" with scenarios {
  with_ring(() => {
    input = "signal S2 red\n".repeat(3000)
    feeds = List.filled_by(each(1, 2), _ => start_command("feed ring", piped_input: input.bytes))
    _ = tasks.sleep(1s)
    for command in ["status ring", "release ring a"] {
      expect start_command(command).wait_for_exit(2s) is not none
    }

    expect feeds.all(feed => feed.exit_code() is none)
    for feed in feeds { feed.signal(:kill) }
  })
}

test "the file's lock keeps commands apart even where they can't form a line"
    with Fs, Disk, FileInfo, FileControl = FakeDisk.new() {
  other_program = io.open_to_write("ring")
  if each(true, false) {
    expect Disk.lock(other_program.handle, 0, 1 << 61, :exclusive) is :done
  } else {
    Disk.is_locked.answer_next(:failed(:unsupported))
  }

  file = io.open_to_write("ring")
  wait_for_turn(file, :writer)
  expect other_program.lock(0s, shared: true) fails io.Error { reason: :busy, .. }
}

test "a command that's kept waiting says so once" with scenarios {
  with_ring(() => {
    appends = List.filled_by(60, _ => start_command("append ring signal S1 red"))
    _ = tasks.sleep(pass / 4)
    expect run_command("status ring").stderr
      == "still waiting for an earlier command to finish with ring\n"
    expect appends.all(append => append.exit_code() == 0)
  })
}

// Joins the line after the commands with a lower index, and returns when its turn began.
fn take_turn(index: Int, role: Role, length: Duration) -> MonotonicTime {
  _ = tasks.sleep(10us * index)
  file = io.open_to_write("ring")
  wait_for_turn(file, role)
  start = Clock.monotonic()
  _ = tasks.sleep(length)
  start
}

// Each look at the line takes processor time from the command that has the turn. Looks are free on
// the simulated machine, so this counts them.
test "however long the line, it keeps moving in order, and is seldom looked at"
    with Fs, Disk, FileInfo, FileControl = FakeDisk.new() {
  sim.set_max_delay(0ms)  // Opening the file would take 2 ms, and the times here are exact.
  size = each(10, 100, 400)
  writer_percent = each(0, 10, 50, 100)
  var rng = random.new(size)
  roles = List.filled_by(size, i => {
    if i == 0 or rng.below(100) < writer_percent { Role.writer } else { Role.reader }
  })

  lengths = List.filled_by(size, i => if i == 0 { pass } else { 1ms * rng.below(10) })
  began = Clock.monotonic()
  starts = tasks.map_index(size, i => take_turn(i, roles[i], lengths[i]))

  // A command starts after those that it can't share with, and at most 1 ms late for each place.
  var ideal_starts = List.filled(size, began)
  for i in 0..size {
    for earlier in 0..i {
      if roles[earlier] == :reader and roles[i] == :reader { continue }
      expect starts[i] >= starts[earlier] + lengths[earlier]
      ideal_starts[i] = max(ideal_starts[i], ideal_starts[earlier] + lengths[earlier])
    }

    expect starts[i] <= ideal_starts[i] + 1ms * i
  }

  (looks_to_join, looks_per_ms) = (60, 20)
  expect Disk.is_locked.calls.size
    <= size * looks_to_join + (Clock.monotonic() - began).ms() * looks_per_ms
}

test "the last of a long line goes within a second if all the others are gone at once"
    with Fs, Disk, FileInfo, FileControl = FakeDisk.new() {
  role = each(Role.all)
  (size, gone_after) = (each(1, 1000, 1_000_000), each(1ms, 3s))
  began = Clock.monotonic()
  (_, start) = tasks.all(
    () => {
      others = io.open_to_write("ring")
      for lane in Lane.all {
        expect Disk.lock(others.handle, lane.offset, size, :shared) is :done
      }

      _ = tasks.sleep(gone_after)
    },
    () => take_turn(1, role, 0s),
  )

  expect gone_after <= start - began <= gone_after + 1s
}

const backlog = 2000
const large_ring = 5000  // A backlog doesn't lap it.

// Three times what one feed takes for this many backlogs.
fn time_allowed(backlogs: Int) -> Duration { (pass + sync * backlog * backlogs) * 3 }

fn start_backlog() -> HostProcess {
  start_command("feed ring", piped_input: "signal S2 red\n".repeat(backlog).bytes)
}

test "two backlogs at once take at most three times as long as one feed would" with scenarios {
  with_ring(large_ring, () => {
    feeds = [start_backlog(), start_backlog()]
    _ = tasks.sleep(time_allowed(2))
    expect feeds.all(feed => feed.exit_code() == 0)
  })
}

test "a backlog is logged in good time, whichever command keeps coming" with scenarios {
  set_time_limit(120s)
  command = each(Command.all)
  with_ring(large_ring, () => {
    due = Clock.monotonic() + time_allowed(1)
    feed = start_backlog()
    while feed.exit_code() is none {
      expect Clock.monotonic() < due
      expect run_command(command.arguments).exit_code == command.exit_code
    }

    expect feed.stdout().lines().size == backlog
  })
}

test "among any number of feeds, no backlog crawls and no slow feed waits for long" with scenarios {
  (backlogs, slow_feeds) = each((1, 1), (1, 6), (3, 2))
  with_ring(large_ring, () => {
    expect run_command("pin ring a 1 1").exit_code == 0
    slow = List.filled_by(slow_feeds, _ => start_command("feed ring"))
    _ = tasks.sleep(2s)

    due = Clock.monotonic() + time_allowed(backlogs)
    busy = List.filled_by(backlogs, _ => start_backlog())
    var sent = 0
    while busy.any(feed => feed.exit_code() is none) {
      expect Clock.monotonic() < due
      for feed in slow { feed.type_text("points P1 normal\n") }
      sent += 1
      _ = tasks.sleep(200ms)
      expect slow.all(feed => 200ms * (sent - feed.stdout().lines().size) < 2s)
    }

    _ = tasks.sleep(2s)
    var numbers = List<Int>()
    for feed in slow + busy {
      numbers += feed.stdout().lines().filter_map(line => line.to_int())
    }

    expect numbers.sorted() == List.filled_by(backlogs * backlog + slow_feeds * sent, i => i + 2)
    expect run_command("read ring --pin a").stdout.starts_with("1 ")
  })
}

test "only a voucher that's still held counts, and not another program's lock"
    with Fs, Disk, FileInfo, FileControl = FakeDisk.new() {
  file = io.open_to_write("ring")
  hash = each<u64>(0, u64.max_value())
  voucher = vouch("ring", hash)
  expect is_vouched_for(file, hash) and not is_vouched_for(file, ~hash)
  _ = take voucher
  expect not is_vouched_for(file, hash)

  other_program = io.open("ring")
  for at in [0, 1 << 61] {
    expect Disk.lock(other_program.handle, at, 1 << 61, :shared) is :done
  }

  expect not is_vouched_for(file, hash)
}
