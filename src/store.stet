// The commands on a ring file. This is the only module that reads or writes one, and it waits for
// its turn first. The files in store/ are parts of it, so that the writer stays private.
import io
import xxh
import ./events { Entry }
import ./filters { Filter }
import ./headers { Capacity, Current, Header, Side, header_size }
import ./history { History }
import ./inquiry
import ./openings
import ./pins { Pin, PinName, Pins, Stretch }
import ./ring { Ending, Ring, Slot, Survey }
import ./slots { Number, Payload, Record, SlotIndex, slot_size }
import ./turns

part store/layout, store/scan, store/salvage, store/writer, store/appender

pub type Unusable =
  | no_header
  | wrong_size(actual: Int, expected: Int)
  | inconsistent
  | unreadable(io.Error)

pub Unusable is Shown {
  fn text(self) -> Text {
    match self {
      :no_header => "it isn't a ring file, or both copies of its header are damaged"
      :wrong_size(actual, expected) => "it has {actual} bytes, and should have {expected}"
      :inconsistent => "its slots and its pins contradict each other"
      :unreadable(error) => "the disk fails to read part of it ({error.unquoted()})"
    }
  }
}

// Makes an empty ring, whole or not at all. Every slot is written, so the disk's space is claimed
// now.
pub fn create(path: Path, capacity: Capacity) {
  // It only saves over a file that it has found to be empty.
  claim never uses files except [files.read, io.open_to_write, turns.wait_for_turn, io.save_with]
  claim before io.save_with(saved, _, _) {
    last io.stat(looked_at) returned seen
      and identical(looked_at, saved)
      and seen is some(stat)
      and stat.size == 0
  }

  // A save replaces whatever has the name, so first claim that with an empty file. One that a crash
  // has left is taken over. Look by name, as the last holder of the lock may have saved over it.
  placeholder = io.open_to_write(path, durable: false)
  turns.wait_for_turn(placeholder, :writer)
  if not (io.stat(path) is some(found) and found.kind is :file and found.size == 0) {
    fail io.error(path, :exists)
  }

  io.save_with(path, add => {
    header = headers.encode(Header { generation: 0, capacity, pins: Pins() })
    add(header)
    add(header)
    add(slots.encode(:end(ring.start), 0))
    for index in 1..=capacity { add(slots.encode(:blank(ring.start), SlotIndex(index))) }
  })
}

// Returns the ring's state, and the wanted events in order. It changes nothing, even after a crash.
// They're gathered in memory, so that whoever is slow to take them doesn't hold up the writers.
pub fn read(path: Path, is_wanted: fn(Entry) -> Bool) -> (Ring, List<Entry>) {
  claim never uses files except [files.read, turns.wait_for_turn, is_wanted]
  claim before read_header(_) { io.File.lock returned _ }
  claim if succeeds {
    last read_header returned found and result.0.pins == found.header.pins
  }

  // It gives just the wanted events that the ring holds, in order.
  claim if succeeds {
    every entry in result.1 {
      is_wanted(entry) and ring.holds(result.0.slots, entry.number)
    }
  }

  claim every contents: List<u8> {
    if succeeds and io.holds(path.display(), contents) {
      every index, slot in result.0.slots {
        if slot is :event(_) and entry_in(contents, index) is some(entry) and is_wanted(entry) {
          result.1.has(entry)
        }
      }
    }
  }

  claim if succeeds {
    every i in 1..result.1.size { result.1[i - 1].number <= result.1[i].number }
  }

  // The ring is the file's, and each event has the payload of a slot whose checksum is right.
  claim every contents: List<u8> {
    if succeeds and io.holds(path.display(), contents) {
      contents.size == 2 * header_size + result.0.slots.size * slot_size
        and is_ring_of(contents, result.0)
        and every entry in result.1 {
          any index in 0..result.0.slots.size { is_stored(contents, index, entry) }
        }
    }
  }

  // Of an unusable file, it gives the wanted events that are whole, in order.
  claim every contents: List<u8> {
    if fails SalvagedEvents { entries: salvaged, .. } and io.holds(path.display(), contents) {
      has_only_whole(contents, salvaged, is_wanted)
        and (has_failed_a_read() or has_all_whole(contents, max_slots, salvaged, is_wanted))
        and every i in 1..salvaged.size { salvaged[i - 1].number <= salvaged[i].number }
    }
  }

  file = io.open(path)
  turns.wait_for_turn(file, :reader)
  (state, found) = read_ring(file, is_wanted) catch Unusable(reason) {
    fail SalvagedEvents { reason, entries: salvage(file, is_wanted), pins: salvage_pins(file) }
  }

  entries = held_in_order(found, state.slots)
  (state, entries)
}

// Returns the ring's state, as `read` does.
pub fn status(path: Path) -> Ring {
  claim never uses files except [files.read, turns.wait_for_turn]
  claim before read_header(_) { io.File.lock returned _ }
  claim if succeeds {
    last read_header returned found and result.pins == found.header.pins
  }

  claim every contents: List<u8> {
    if succeeds and io.holds(path.display(), contents) {
      contents.size == 2 * header_size + result.slots.size * slot_size
        and is_ring_of(contents, result)
    }
  }

  file = io.open(path)
  turns.wait_for_turn(file, :reader)
  (state, _) = read_ring(file, _ => false) catch Unusable(reason) {
    fail SalvagedPins { reason, pins: salvage_pins(file) }
  }

  state
}

// To a reader, a part that the disk fails to read is one more kind of damage.
fn read_ring(file: io.File, is_wanted: fn(Entry) -> Bool) -> (Ring, List<(SlotIndex, Entry)>) {
  (state, _, found) = scan(file, read_header(file).header, is_wanted) catch io.Error(error) {
    if is_disk_fault(error) { fail Unusable.unreadable(error) }
    fail error
  }

  (state, found)
}

// Returns the event's number, once it's on the disk. It has no next turn, so unlike an Appender it
// remembers nothing and vouches for nothing.
pub fn append(path: Path, payload: Payload) -> Number {
  claim if succeeds { has_synced_every_write() }

  // It logs just this payload, and answers with its number. The end marker comes last.
  claim before Writer.write_event(_, logged) {
    logged == payload and Writer.write_event never called
  }

  claim if succeeds {
    last Writer.write_event returned number and number == result and has_ended_with_marker(result)
  }

  // A header that it repairs has the pins that it found.
  claim before Writer.write_header(_, saved) {
    last read_header returned found and saved == found.header.pins
  }

  var writer = Writer.open(lock_to_write(path))
  number = writer.write_event(payload)
  writer.write_end()
  number
}

// A stretch can only be pinned if all of it is there, so that a pin never promises too much.
pub data NotHeld { missing: Stretch }

pub fn pin(path: Path, new_pin: Pin) {
  claim if succeeds { has_synced_every_write() }

  // It saves the new pin, and no header that it writes drops or changes another.
  claim if succeeds {
    last Writer.write_header(_, saved) returned _ and saved.all.has(new_pin)
  }

  claim before Writer.write_header(_, saved) {
    last read_header returned found
      and (saved == found.header.pins or saved.all == found.header.pins.all + [new_pin])
  }

  // It succeeds only if the ring holds the whole stretch.
  claim if succeeds {
    any Writer.open returned writer {
      every number: Number {
        if new_pin.stretch.has(number) { ring.holds(writer.state.slots, number) }
      }
    }
  }

  var writer = Writer.open(lock_to_write(path))
  if writer.state.first_gap(new_pin.stretch) is some(missing) { fail NotHeld { missing } }
  var pins = copy writer.state.pins
  pins.add(new_pin)
  writer.write_header(pins)
}

// Pins the stretch that the filter finds, with its opening events. Returns the incident once it's
// on the disk, the ring as it was found, and its events as far as the filter's `to`.
pub fn incident(path: Path, name: PinName, filter: Filter) -> (Pin, Ring, List<Entry>) {
  claim if succeeds { has_synced_every_write() }

  // It saves the incident unless it's there already, and no header that it writes drops or changes
  // another pin.
  claim if succeeds {
    (last Writer.write_header(_, saved) returned _ and saved.all.has(result.0))
      or (last read_header returned found
        and found.is_mirrored
        and found.header.pins.all.has(result.0))
  }

  claim before Writer.write_header(_, saved) {
    last read_header returned found
      and (saved == found.header.pins
        or (last inquiry.incident returned made and saved.all == found.header.pins.all + [made]))
  }

  // It succeeds only if the ring holds the whole stretch.
  claim if succeeds {
    any Writer.open_and_read returned opened {
      every number: Number {
        if result.0.stretch.has(number) { ring.holds(opened.0.state.slots, number) }
      }
    }
  }

  to = filter.to else slots.max_number
  var (writer, entries) = Writer.open_and_read(lock_to_write(path), entry => entry.number <= to)
  new_pin = inquiry.incident(writer.state, entries, name, filter)
  if writer.state.first_gap(new_pin.stretch) is some(missing) { fail NotHeld { missing } }
  var pins = copy writer.state.pins
  pins.add(new_pin)
  if pins != writer.state.pins { writer.write_header(pins) }
  (new_pin, take writer.state, entries)
}

// It doesn't look at the pin's events, so it works even if some are lost.
pub fn rename(path: Path, old_name: PinName, new_name: PinName) {
  claim if succeeds { has_synced_every_write() }

  // It saves the pins with the new name, unless both copies of the header have them already.
  claim if succeeds {
    last read_header returned found
      and ((last Writer.write_header(_, saved) returned _
          and pins.is_renamed(found.header.pins.all, saved.all, old_name, new_name))
        or (found.is_mirrored
          and pins.is_renamed(found.header.pins.all, found.header.pins.all, old_name, new_name)))
  }

  claim before Writer.write_header(_, saved) {
    last read_header returned found
      and (saved == found.header.pins
        or pins.is_renamed(found.header.pins.all, saved.all, old_name, new_name))
  }

  // It writes no slot, but to finish what the last run left undone.
  claim Writer.write_event never called
  claim never uses Writer.write_slot except [Writer.repair]

  var writer = Writer.open(lock_to_write(path))
  var pins = copy writer.state.pins
  pins.rename(old_name, new_name)
  if pins != writer.state.pins { writer.write_header(pins) }
}

pub fn release(path: Path, name: PinName) {
  claim if succeeds { has_synced_every_write() }

  // It saves a header without that pin, and no header that it writes drops or changes another.
  claim if succeeds {
    last Writer.write_header(_, saved) returned _ and every kept in saved.all { kept.name != name }
  }

  claim before Writer.write_header(_, saved) {
    last read_header returned found
      and (saved == found.header.pins
        or saved.all == found.header.pins.all.filter(other => other.name != name))
  }

  var writer = Writer.open(lock_to_write(path))
  var pins = copy writer.state.pins
  pins.release(name)
  writer.write_header(pins)
}
