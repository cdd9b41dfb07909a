// How long commands wait for one another, with the real main on a simulated machine.
import tasks
import server/scenarios { run_command, start_command }
import ./disks { SlowDisk }
import ./main

// How long a pass over the file takes. A command that writes makes one too, unless it's a feed.
const pass = 200ms
const sync = 1ms

fn with_ring(scene: fn()) {
  scenarios.run(
    () => {
      with Disk = SlowDisk { read: pass, sync } { main.main() }
    },
    autostart: false,
    () => {
      expect run_command("create ring --events 8").exit_code == 0
      expect run_command("append ring signal S1 red").exit_code == 0
      scene()
    },
  )
}

// Starts a `status` at each interval, until `is_done`. Returns how long that took, or none if it's
// over 10 s.
fn time_among_readers(interval: Duration, is_done: fn() -> Bool) -> Duration? {
  began = Clock.monotonic()
  while Clock.monotonic() - began < 10s {
    _ = start_command("status ring")
    _ = tasks.sleep(interval)
    if is_done() { return Clock.monotonic() - began }
  }

  none
}

test "readers that keep coming don't hold up a feed's event" with scenarios {
  with_ring(() => {
    feed = start_command("feed ring")
    _ = tasks.sleep(1s)
    _ = start_command("status ring")
    _ = tasks.sleep(pass / 3)

    feed.type_text("signal S2 red\n")
    expect time_among_readers(pass / 3, () => feed.stdout() == "2\n") is some(wait) and wait <= pass
  })
}
