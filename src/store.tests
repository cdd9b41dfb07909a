// These tests put faults in the disk under the store. Each event's payload is made from its number.
import system { FakeDisk }

fn garbling_disk() -> FakeDisk {
  var disk = FakeDisk.new()
  disk.garbles_torn_writes = true
  disk
}

with Fs, Disk, FileInfo, FileControl = garbling_disk()

fn payload_for(number: Int) -> Payload { "event {number}".into_bytes() }

fn append_next() -> Number {
  append("ring", payload_for(read("ring", _ => false).0.position.newest + 1))
}

fn create_with(capacity: Capacity, events: Int) {
  create("ring", capacity)
  for number in 1..=events { expect append_next() == number }
}

// Returns the numbers that read back, and checks that each has its own payload and nothing is
// damaged.
fn held() -> List<Number> {
  (state, entries) = read("ring", _ => true)
  expect entries.all(entry => entry.payload == payload_for(entry.number))
  expect not state.slots.has(:damaged)
  entries.map(entry => entry.number)
}

test "two power cuts in a row, as the ring wraps around, lose nothing that was acknowledged" {
  create_with(capacity: 2, events: each(2, 3))
  for _ in 0..2 {
    before = held()
    after = [before[1], Number(before[1] + 1)]
    Disk.power_loss_after = each(0..9)
    acknowledged = some(append_next()) catch io.Error(_) { none }
    Disk.restart(each(0..5))
    expect held() == after or (held() == before and acknowledged is none)
  }

  newest = held()[1]
  expect append_next() == newest + 1 and held() == [newest, newest + 1]
}

test "an event whose sync failed is saved again before the log builds on it" {
  // Event 8 ends a block of the disk, so no later write happens to save it.
  create_with(capacity: 9, events: 7)
  Disk.failing_changes = [2]  // The folder's sync and the event's write go through first.
  expect append_next() fails io.Error { .. }
  expect Disk.has_lost_writes()
  expect append_next() == 9

  Disk.restart(0)
  expect held() == [1, 2, 3, 4, 5, 6, 7, 8, 9]
}
