// These tests put faults in the disk under the store. Each event's payload is made from its number.
import ./disks { garbling_disk }
import ./ring_file { scribble_on_slot }

with Fs, Disk, FileInfo, FileControl = garbling_disk()

// Most seeds keep or lose a slot's write whole. This one leaves garbage in the slot.
const garbles = 15

test "a power cut can leave a slot that's neither old nor new" {
  create_with(capacity: 2, events: 1)
  Disk.power_loss_after = 2  // The folder's sync and the event's write go through first.
  expect append_next() fails io.Error { .. }
  Disk.restart(garbles)
  expect read_slot(io.open("ring"), 1) is none
}

fn payload_for(number: Int) -> Payload { "event {number}".into_bytes() }

fn append_next() -> Number {
  append("ring", payload_for(read("ring", _ => false).0.position.newest + 1))
}

fn create_with(capacity: Capacity, events: Int) {
  create("ring", capacity)
  for number in 1..=events { expect append_next() == number }
}

// Returns the numbers that read back, and checks that each has its own payload and nothing is
// damaged.
fn held() -> List<Number> {
  (state, entries) = read("ring", _ => true)
  expect entries.all(entry => entry.payload == payload_for(entry.number))
  expect not state.slots.has(:damaged) and state.lost() == []
  entries.map(entry => entry.number)
}

test "two power cuts in a row, as the ring wraps around, lose nothing that was acknowledged" {
  create_with(capacity: 2, events: each(2, 3))
  for _ in 0..2 {
    before = held()
    after = [before[1], Number(before[1] + 1)]
    Disk.power_loss_after = each(0..9)
    acknowledged = some(append_next()) catch io.Error(_) { none }
    Disk.restart(each(0..5))
    expect held() == after or (held() == before and acknowledged is none)
  }

  newest = held()[1]
  expect append_next() == newest + 1 and held() == [newest, newest + 1]
}

test "power cuts that leave garbage can only take an event that wasn't acknowledged" {
  create_with(capacity: 2, events: each(2, 3))
  var acknowledged = held()
  for _ in 0..2 {
    before = held()
    after = [before[1], Number(before[1] + 1)]
    Disk.power_loss_after = each(0..9)
    {
      _ = append_next()
      acknowledged = after
    } catch io.Error(_) {}

    Disk.restart(each(2, garbles))

    // An event that the first cut interrupted is written again, and the second can spoil that.
    expect held() == after or held() == acknowledged or (held() == before and acknowledged != after)
  }
}

test "an event whose sync failed is saved again before the log builds on it" {
  // Event 8 ends a block of the disk, so no later write happens to save it.
  create_with(capacity: 9, events: 7)
  Disk.failing_changes = [2]  // The folder's sync and the event's write go through first.
  expect append_next() fails io.Error { .. }
  expect Disk.has_lost_writes()
  expect append_next() == 9

  Disk.restart(0)
  expect held() == [1, 2, 3, 4, 5, 6, 7, 8, 9]
}

fn pin_names() -> List<PinName> { read("ring", _ => false).0.pins.all.map(pin => pin.name) }

// Enough pins to span several sectors, so that a header's write can be torn.
fn add_many_pins() {
  for n in 0..12 {
    pin("ring", Pin { name: "old{n}", stretch: Stretch { first: 1, last: 1 } })
  }
}

test "two power cuts in a row, as pins are saved, lose no pin that was acknowledged" {
  create_with(capacity: 2, events: 2)
  add_many_pins()
  var acknowledged = pin_names()
  for name in [PinName("a"), PinName("b")] {
    before = pin_names()
    Disk.power_loss_after = each(0..14)
    {
      pin("ring", Pin { name, stretch: Stretch { first: 2, last: 2 } })
      acknowledged.push(name)
    } catch io.Error(_) {}

    Disk.restart(each(0..4))

    // A pin that wasn't acknowledged may show after the first cut, and be gone after the second.
    after = pin_names()
    expect acknowledged.all(kept => after.has(kept))
    expect after == before + [name] or after == before or after == acknowledged
  }
}

test "a pin whose sync failed doesn't put an earlier pin at risk" {
  create_with(capacity: 2, events: 2)
  add_many_pins()
  before = pin_names()
  Disk.failing_changes = [each(2, 4, 6)]  // The sync of each of the three writes.
  expect pin("ring", Pin { name: "a", stretch: Stretch { first: 2, last: 2 } }) fails io.Error {
    ..,
  }

  Disk.power_loss_after = each(0..14)
  pin("ring", Pin { name: "b", stretch: Stretch { first: 2, last: 2 } }) catch io.Error(_) {}
  Disk.restart(each(0..6))
  expect pin_names().first_items(before.size) == before
}

test "two power cuts in a row, as pins are renamed, undo no rename that was acknowledged" {
  create_with(capacity: 2, events: 2)
  add_many_pins()
  var acknowledged = pin_names()
  for (old_name, new_name) in [
    (PinName("old11"), PinName("old0")),
    (PinName("old1"), PinName("a")),
  ] {
    before = pin_names()
    renamed = before
      .filter(name => name != new_name)
      .map(name => if name == old_name { new_name } else { name })
    Disk.power_loss_after = each(0..14)
    {
      rename("ring", old_name, new_name)
      acknowledged = renamed
    } catch io.Error(_) {}

    Disk.restart(each(0, 1, 2, garbles))
    after = pin_names()
    expect after == renamed
      or after == acknowledged
      or (after == before and acknowledged != renamed)
    expect held() == [1, 2]
  }
}

test "renaming a pin to its own name makes an interrupted rename safe" {
  create_with(capacity: 2, events: 2)
  pin("ring", Pin { name: "a", stretch: Stretch { first: 1, last: 1 } })
  Disk.failing_changes = [each(2, 4, 6)]  // The sync of each of the three writes.
  expect rename("ring", "a", "b") fails io.Error { .. }
  rename("ring", "b", "b")
  Disk.restart(each(0, 1, garbles))
  expect pin_names() == ["b"]
}

test "a power cut during a rename can undo an append whose sync failed, and loses nothing else" {
  create_with(capacity: 2, events: 2)
  pin("ring", Pin { name: "a", stretch: Stretch { first: 2, last: 2 } })
  Disk.failing_changes = [2]  // The folder's sync and the event's write go through first.
  expect append_next() fails io.Error { .. }
  expect held() == [2, 3]

  Disk.power_loss_after = 0
  expect rename("ring", "a", "b") fails io.Error { .. }
  Disk.restart(0)
  expect held() == [1, 2] and pin_names() == ["a"]
}

test "an event whose sync failed is saved again, even if a damaged slot comes next" {
  create_with(capacity: 9, events: 17)  // Event 18 goes in the last slot of a block.
  scribble_on_slot(8)

  Disk.failing_changes = [each(1..7)]
  expect append_next() fails io.Error { .. }
  _ = append_next()

  Disk.restart(0)
  newest = append_next()  // With this one, the turn of the event that was damaged has passed.
  expect held() == List.filled_by(9, i => Number(newest - 8 + i))
}

fn append_with(edit appender: Appender, numbers: [Number]) {
  given = appender.append("ring", numbers.map(number => payload_for(number)))
  expect given == numbers
}

test "an appender notices what others have done between its turns" {
  create_with(capacity: 3, events: 0)
  var appender = Appender()
  append_with(edit appender, [1, 2])
  expect append_next() == 3
  append_with(edit appender, [4])

  pin("ring", Pin { name: "a", stretch: Stretch { first: 2, last: 2 } })
  append_with(edit appender, [5, 6, 7, 8])
  expect held() == [2, 7, 8]

  release("ring", "a")
  append_with(edit appender, [9])
  expect held() == [7, 8, 9]
}

test "an appender that's left alone doesn't read the slots again" {
  create_with(capacity: 3, events: 0)
  var appender = Appender()
  append_with(edit appender, [1])
  scans = Disk.read_at_yielding.calls.size
  append_with(edit appender, [2])
  expect scans > 0 and Disk.read_at_yielding.calls.size == scans
}

test "an incident costs a running appender just one more pass over the slots" {
  create_with(capacity: 3, events: 0)
  var appender = Appender()
  append_with(edit appender, [1, 2])
  _ = incident("ring", "a", Filter { from: 2 })
  scans = Disk.read_at_yielding.calls.size
  for number in 3..9 { append_with(edit appender, [Number(number)]) }
  expect Disk.read_at_yielding.calls.size == scans + 1
}

test "a power cut during several events keeps the first few, with no gap" {
  create_with(capacity: 3, events: 3)
  var appender = Appender(), is_acknowledged = true
  Disk.power_loss_after = each(0..12)
  append_with(edit appender, [4, 5, 6, 7]) catch io.Error(_) { is_acknowledged = false }
  Disk.restart(each(0, 1, 2, 3, 4, garbles))

  [oldest, middle, newest] = held() else panic("expected three events")
  expect oldest + 1 == middle and middle + 1 == newest
  expect if is_acknowledged { newest == 7 } else { 3 <= newest <= 7 }
}

test "a pinned event isn't put at risk when a power cut takes back the end marker" {
  // Event 8 ends a block of the disk, so no later write happens to save the marker after it.
  create_with(capacity: 9, events: 7)
  Disk.failing_changes = [4]  // The marker's sync.
  expect append_next() fails io.Error { .. }
  pin("ring", Pin { name: "a", stretch: Stretch { first: 8, last: 8 } })
  Disk.restart(0)

  Disk.power_loss_after = each(0..6)
  _ = append_next() catch io.Error(_) { 0 }
  Disk.restart(each(0, 1, garbles))
  expect held().has(8)
}

test "a power cut as a damaged slot is reused doesn't free the number that it held" {
  create_with(capacity: each(1, 3), events: 5)
  scribble_on_slot(0)  // This has event 5.

  Disk.power_loss_after = each(0..8)
  _ = append_next() catch io.Error(_) { 0 }
  Disk.restart(each(0, 1, garbles))
  expect append_next() > 5
}

test "a release whose sync failed isn't undone once its event has been given up" {
  create_with(capacity: 2, events: 2)
  pin("ring", Pin { name: "a", stretch: Stretch { first: 1, last: 1 } })
  Disk.failing_changes = [each(2, 4, 6)]  // The sync of each of the three writes.
  expect release("ring", "a") fails io.Error { .. }

  // The first cut takes back that write, and the second may tear the other copy as it's repaired.
  Disk.power_loss_after = each(0..12)
  _ = append_next() catch io.Error(_) { 0 }
  Disk.restart(0)
  Disk.power_loss_after = 2
  expect append_next() fails io.Error { .. }
  Disk.restart(each(0..4))
  expect held().has(1) or pin_names() == []
}

test "a header from when the copies never shared a generation is read, and then mirrored" {
  create_with(capacity: 2, events: 2)
  pin("ring", Pin { name: "a", stretch: Stretch { first: 1, last: 1 } })
  file = io.open_to_write("ring")
  header = read_header(file).header
  later = Header { ..header, generation: header.generation + 1 }
  file.write_at(header_offset(each(Side.all)), headers.encode(later))

  expect not read_header(file).is_mirrored and pin_names() == ["a"]
  expect append_next() == 3 and held() == [1, 3]
  expect read_header(file).is_mirrored and pin_names() == ["a"]
}

test "a file whose newest event gives up a pinned one is refused, and left as it is" {
  create_with(capacity: 2, events: 2)
  pin("ring", Pin { name: "a", stretch: Stretch { first: 1, last: 1 } })
  forged: Record = :event(slots.Position { newest: 3, overwritten: 1, spare: 0 }, payload_for(3))
  io.open_to_write("ring").write_at(slot_offset(2), slots.encode(forged, 2))

  before = io.read("ring")
  expect append("ring", payload_for(4)) fails Unusable.inconsistent
  expect io.read("ring") == before
}

test "appenders that take turns don't read the slots again" {
  create_with(capacity: 5, events: 2)
  _ = incident("ring", "a", Filter { from: 2 })
  var appenders = [Appender(), Appender()]
  for edit appender in appenders { append_with(edit appender, []) }
  scans = Disk.read_at_yielding.calls.size
  for number in 3..20 { append_with(edit appenders[number % 2], [Number(number)]) }
  expect Disk.read_at_yielding.calls.size == scans
  expect held() == [1, 2, 17, 18, 19]
}
