// The ring file: two copies of the header, and then the slots. This is the only module that
// reads or writes it, and it waits for its turn first.
import io
import xxh
import ./events { Entry }
import ./filters { Filter }
import ./headers { Capacity, Current, Header, Side, header_size }
import ./history { History }
import ./inquiry
import ./openings
import ./pins { Pin, PinName, Pins, Stretch }
import ./ring { Ending, Ring, Slot, Survey }
import ./slots { Number, Payload, Record, SlotIndex, slot_size }
import ./turns

part store/layout, store/scan, store/salvage

pub type Unusable =
  | no_header
  | wrong_size(actual: Int, expected: Int)
  | inconsistent
  | unreadable(io.Error)

pub Unusable is Shown {
  fn text(self) -> Text {
    match self {
      :no_header => "it isn't a ring file, or both copies of its header are damaged"
      :wrong_size(actual, expected) => "it has {actual} bytes, and should have {expected}"
      :inconsistent => "its slots and its pins contradict each other"
      :unreadable(error) => "the disk fails to read part of it ({error.unquoted()})"
    }
  }
}

// Makes an empty ring, whole or not at all. Every slot is written, so the disk's space is claimed
// now.
pub fn create(path: Path, capacity: Capacity) {
  // It only saves over a file that it has found to be empty.
  claim never uses files except [files.read, io.open_to_write, turns.wait_for_turn, io.save_with]
  claim before io.save_with(saved, _, _) {
    last io.stat(looked_at) returned seen
      and identical(looked_at, saved)
      and seen is some(stat)
      and stat.size == 0
  }

  // A save replaces whatever has the name, so first claim that with an empty file. One that a crash
  // has left is taken over. Look by name, as the last holder of the lock may have saved over it.
  placeholder = io.open_to_write(path, durable: false)
  turns.wait_for_turn(placeholder, :writer)
  if not (io.stat(path) is some(found) and found.kind is :file and found.size == 0) {
    fail io.error(path, :exists)
  }

  io.save_with(path, add => {
    header = headers.encode(Header { generation: 0, capacity, pins: Pins() })
    add(header)
    add(header)
    add(slots.encode(:end(ring.start), 0))
    for index in 1..=capacity { add(slots.encode(:blank(ring.start), SlotIndex(index))) }
  })
}

// Returns the ring's state, and the wanted events in order. It changes nothing, even after a crash.
// They're gathered in memory, so that whoever is slow to take them doesn't hold up the writers.
pub fn read(path: Path, is_wanted: fn(Entry) -> Bool) -> (Ring, List<Entry>) {
  claim never uses files except [files.read, turns.wait_for_turn, is_wanted]
  claim before read_header(_) { io.File.lock returned _ }
  claim if succeeds {
    last read_header returned found and result.0.pins == found.header.pins
  }

  // It gives just the wanted events that the ring holds, in order.
  claim if succeeds {
    every entry in result.1 {
      is_wanted(entry) and ring.holds(result.0.slots, entry.number)
    }
  }

  claim every contents: List<u8> {
    if succeeds and io.holds(path.display(), contents) {
      every index, slot in result.0.slots {
        if slot is :event(_) and entry_in(contents, index) is some(entry) and is_wanted(entry) {
          result.1.has(entry)
        }
      }
    }
  }

  claim if succeeds {
    every i in 1..result.1.size { result.1[i - 1].number <= result.1[i].number }
  }

  // The ring is the file's, and each event has the payload of a slot whose checksum is right.
  claim every contents: List<u8> {
    if succeeds and io.holds(path.display(), contents) {
      contents.size == 2 * header_size + result.0.slots.size * slot_size
        and is_ring_of(contents, result.0)
        and every entry in result.1 {
          any index in 0..result.0.slots.size { is_stored(contents, index, entry) }
        }
    }
  }

  // Of an unusable file, it gives the wanted events that are whole, in order.
  claim every contents: List<u8> {
    if fails SalvagedEvents { entries: salvaged, .. } and io.holds(path.display(), contents) {
      has_only_whole(contents, salvaged, is_wanted)
        and (has_failed_a_read() or has_all_whole(contents, max_slots, salvaged, is_wanted))
        and every i in 1..salvaged.size { salvaged[i - 1].number <= salvaged[i].number }
    }
  }

  file = io.open(path)
  turns.wait_for_turn(file, :reader)
  (state, found) = read_ring(file, is_wanted) catch Unusable(reason) {
    fail SalvagedEvents { reason, entries: salvage(file, is_wanted), pins: salvage_pins(file) }
  }

  entries = held_in_order(found, state.slots)
  (state, entries)
}

// Returns the ring's state, as `read` does.
pub fn status(path: Path) -> Ring {
  claim never uses files except [files.read, turns.wait_for_turn]
  claim before read_header(_) { io.File.lock returned _ }
  claim if succeeds {
    last read_header returned found and result.pins == found.header.pins
  }

  claim every contents: List<u8> {
    if succeeds and io.holds(path.display(), contents) {
      contents.size == 2 * header_size + result.slots.size * slot_size
        and is_ring_of(contents, result)
    }
  }

  file = io.open(path)
  turns.wait_for_turn(file, :reader)
  (state, _) = read_ring(file, _ => false) catch Unusable(reason) {
    fail SalvagedPins { reason, pins: salvage_pins(file) }
  }

  state
}

// To a reader, a part that the disk fails to read is one more kind of damage.
fn read_ring(file: io.File, is_wanted: fn(Entry) -> Bool) -> (Ring, List<(SlotIndex, Entry)>) {
  (state, _, found) = scan(file, read_header(file).header, is_wanted) catch io.Error(error) {
    if is_disk_fault(error) { fail Unusable.unreadable(error) }
    fail error
  }

  (state, found)
}

spec fn has_synced_every_write() -> Bool {
  io.File.write_at never failed and after io.File.write_at returned _ { io.File.sync returned _ }
}

// Appends events, and holds the lock only while it does. It remembers the ring from one call to the
// next, and reads the whole file again only if it has been changed, other than by a running feed.
pub type Appender {
  known: Remembered? = none,
  voucher: io.File? = none,
  // How long its last call took before it could write, in waiting and in reading the file.
  pub readonly delay: Duration = 0s,
}

// The ring as a turn left it, and the identity and time that its file had then.
data Remembered { state: Ring, stat: io.Stat }

// What a feed vouches for: that the file with this identity and time holds this ring.
fn hash_of(stat: io.Stat, state: Ring) -> u64 {
  xxh.xxh64("{stat.device} {stat.inode} {stat.modified}", seed: state.fingerprint)
}

pub fn Appender.new() -> Appender { Appender {} }

// Returns the events' numbers, once they're all on the disk. If it fails, the first few may be
// there.
pub fn Appender.append(edit self, path: Path, payloads: [Payload]) -> List<Number> {
  claim if succeeds { has_synced_every_write() }

  claim if succeeds {
    Writer.write_event.calls.size == payloads.size and result.size == payloads.size
  }

  // Each payload is logged in turn, and is answered with its own number.
  claim before Writer.write_event(_, payload) {
    payloads.get(Writer.write_event.calls.size) == payload
  }

  claim if succeeds {
    every i, call in Writer.write_event.calls { call.result == result[i] }
  }

  // The end marker comes last, and confirms the last of them.
  claim if succeeds and result.last() is some(newest) {
    last Writer.write_slot(_, target, record) returned _
      and record is :end(position)
      and position.newest == newest
      and position.spare == target
  }

  // A header that it repairs has the pins that it found.
  claim before Writer.write_header(_, saved) {
    last read_header returned found and saved == found.header.pins
  }

  began = Clock.monotonic()
  var writer = Writer.open(path, _ => false, @known.take()), numbers = List<Number>()
  @delay = Clock.monotonic() - began
  for payload in payloads {
    invariant if numbers.last() is some(newest) { newest == writer.state.position.newest }

    numbers.push(writer.write_event(payload))
  }

  writer.write_end()
  stat = writer.file.stat()
  @voucher = turns.vouch(path, hash_of(stat, writer.state))
  @known = Remembered { state: take writer.state, stat }
  numbers
}

// Returns the event's number, once it's on the disk.
pub fn append(path: Path, payload: Payload) -> Number {
  var appender = Appender()
  appender.append(path, [payload])[0]
}

// A stretch can only be pinned if all of it is there, so that a pin never promises too much.
pub data NotHeld { missing: Stretch }

pub fn pin(path: Path, new_pin: Pin) {
  claim if succeeds { has_synced_every_write() }

  // It saves the new pin, and no header that it writes drops or changes another.
  claim if succeeds {
    last Writer.write_header(_, saved) returned _ and saved.all.has(new_pin)
  }

  claim before Writer.write_header(_, saved) {
    last read_header returned found
      and (saved == found.header.pins or saved.all == found.header.pins.all + [new_pin])
  }

  // It succeeds only if the ring holds the whole stretch.
  claim if succeeds {
    any Writer.open returned writer {
      every number: Number {
        if new_pin.stretch.has(number) { ring.holds(writer.state.slots, number) }
      }
    }
  }

  var writer = Writer.open(path, _ => false)
  if writer.state.first_gap(new_pin.stretch) is some(missing) { fail NotHeld { missing } }
  var pins = copy writer.state.pins
  pins.add(new_pin)
  writer.write_header(pins)
}

// Pins the stretch that the filter finds, with its opening events. Returns the incident once it's
// on the disk, the ring as it was found, and why the stretch may be short.
pub fn incident(path: Path, name: PinName, filter: Filter) -> (Pin, Ring, inquiry.Shortfall?) {
  claim if succeeds { has_synced_every_write() }

  // It saves the incident unless it's there already, and no header that it writes drops or changes
  // another pin.
  claim if succeeds {
    (last Writer.write_header(_, saved) returned _ and saved.all.has(result.0))
      or (last read_header returned found
        and found.is_mirrored
        and found.header.pins.all.has(result.0))
  }

  claim before Writer.write_header(_, saved) {
    last read_header returned found
      and (saved == found.header.pins
        or (last inquiry.incident returned made and saved.all == found.header.pins.all + [made]))
  }

  // It succeeds only if the ring holds the whole stretch.
  claim if succeeds {
    any Writer.open returned writer {
      every number: Number {
        if result.0.stretch.has(number) { ring.holds(writer.state.slots, number) }
      }
    }
  }

  var writer = Writer.open(path, entry => entry.number <= (filter.to else slots.max_number))
  new_pin = inquiry.incident(writer.state, writer.entries, name, filter)
  if writer.state.first_gap(new_pin.stretch) is some(missing) { fail NotHeld { missing } }
  var pins = copy writer.state.pins
  pins.add(new_pin)
  if pins != writer.state.pins { writer.write_header(pins) }
  shortfall = inquiry.shortfall(writer.state, writer.entries, filter)
  (new_pin, take writer.state, shortfall)
}

// It doesn't look at the pin's events, so it works even if some are lost.
pub fn rename(path: Path, old_name: PinName, new_name: PinName) {
  claim if succeeds { has_synced_every_write() }

  // It saves the pins with the new name, unless both copies of the header have them already.
  claim if succeeds {
    last read_header returned found
      and ((last Writer.write_header(_, saved) returned _
          and pins.is_renamed(found.header.pins.all, saved.all, old_name, new_name))
        or (found.is_mirrored
          and pins.is_renamed(found.header.pins.all, found.header.pins.all, old_name, new_name)))
  }

  claim before Writer.write_header(_, saved) {
    last read_header returned found
      and (saved == found.header.pins
        or pins.is_renamed(found.header.pins.all, saved.all, old_name, new_name))
  }

  // It writes no slot, but to finish what the last run left undone.
  claim Writer.write_event never called
  claim never uses Writer.write_slot except [Writer.open]

  var writer = Writer.open(path, _ => false)
  var pins = copy writer.state.pins
  pins.rename(old_name, new_name)
  if pins != writer.state.pins { writer.write_header(pins) }
}

pub fn release(path: Path, name: PinName) {
  claim if succeeds { has_synced_every_write() }

  // It saves a header without that pin, and no header that it writes drops or changes another.
  claim if succeeds {
    last Writer.write_header(_, saved) returned _ and every kept in saved.all { kept.name != name }
  }

  claim before Writer.write_header(_, saved) {
    last read_header returned found
      and (saved == found.header.pins
        or saved.all == found.header.pins.all.filter(other => other.name != name))
  }

  var writer = Writer.open(path, _ => false)
  var pins = copy writer.state.pins
  pins.release(name)
  writer.write_header(pins)
}

// One turn at changing the file. It holds the lock until it's dropped. `entries` has the events
// that were wanted from its pass over the file, if it made one.
type Writer { file: io.File, current: Current, state: Ring, entries: List<Entry> = [] }
  claim @state.slots.size == @current.header.capacity + 1

// Whether the ring goes by the header's pins, and those are on the disk in both copies.
spec fn Writer.is_settled(self) -> Bool {
  @current.is_mirrored and @current.header.pins == @state.pins
}

// First finishes whatever the last run left undone, so that nothing is built on a write that a
// power cut could still take back.
fn Writer.open(path: Path, is_wanted: fn(Entry) -> Bool, take known: Remembered? = none) -> Writer {
  claim if succeeds { result.is_settled() and has_synced_every_write() }

  // It has the file to itself before it reads anything.
  claim before read_header(_) {
    last io.File.lock(_, _, is_shared) returned _ and not is_shared
  }

  // The ring is the one that it has just scanned, unless the remembered one seems unchanged.
  claim if succeeds {
    is_unchanged returned true or any scan returned scanned { identical(result.state, scanned.0) }
  }

  // The size that its writes are kept within is the file's own.
  claim if succeeds {
    last io.File.size returned size and size == file_size(result.current.header.capacity)
  }

  // The pins that it goes by are the header's, even if it was given a ring that was remembered.
  claim if succeeds {
    last read_header returned found
      and result.state.pins == found.header.pins
      and (found.is_mirrored or Writer.write_header returned _)
  }

  claim before Writer.write_header(writer, saved) {
    last read_header returned found and saved == found.header.pins and writer.current == found
  }

  file = io.open_to_write(path, create: false)
  turns.wait_for_turn(file, :writer)
  current = read_header(file)
  if edit known is some(behind) and not behind.catch_up(file) { known = none }
  if take known is some(remembered) and is_unchanged(file, current, remembered) {
    return Writer { file, current, state: take remembered.state }
  }

  (state, ending, wanted) = scan(file, current.header, is_wanted)
  entries = held_in_order(wanted, state.slots)
  var writer = Writer { file, current, state, entries }

  io.sync_parent(path)  // Whoever created the file may have been killed before its name was safe.
  if not current.is_mirrored { writer.write_header(current.header.pins) }
  if ending == :unconfirmed { writer.rewrite_newest() }
  if ending != :marked { writer.write_end() }
  writer
}

// Takes in the events that other feeds have logged since, each of which names the next one's slot.
// They can't show that nothing else has changed, so they only count if a feed vouches that it left
// just this ring in the file. Returns false if they don't, and the ring is then of no use.
fn Remembered.catch_up(edit self, file: io.File) -> Bool {
  claim never uses files except [files.read]
  claim if succeeds and result {
    identical(self, old self) or turns.is_vouched_for returned true
  }

  // It's about ten times slower to read slots one at a time, so after this many, a pass is better.
  most = slots_per_read + @state.slots.size / 10
  var followed = 0
  while read_slot(file, @state.position.spare) is some(:event(position, _)) {
    _ = @state.advance() catch _ { return false }
    followed += 1
    if @state.position != position or followed > most { return false }
  }

  stat = file.stat()
  if not turns.is_vouched_for(file, hash_of(stat, @state)) { return followed == 0 }
  @stat = stat
  true
}

// The stat shows that the file has been replaced or edited, unless an edit came within a tick of
// the disk's clock. Another command can be that quick, but it can't change the events or the pins
// without overwriting the end marker or a header.
fn is_unchanged(file: io.File, current: Current, remembered: Remembered) -> Bool {
  Remembered { state, stat } = remembered
  file.stat() == stat
    and current.is_mirrored
    and current.header.pins == state.pins
    and current.header.capacity + 1 == state.slots.size
    and read_slot(file, state.position.spare) == :end(state.position)
}

// Writes both copies, so that damage to one loses no pin. A copy whose sync failed still reads
// back, so a last write, which gives them the same generation, shows that both are on the disk.
fn Writer.write_header(edit self, pins: Pins) {
  claim before Writer.write_copy(_, _, written) {
    written.pins == pins and written.capacity == old @current.header.capacity
  }

  // The weaker copy goes first, and the two only share a generation once both have been written.
  claim before Writer.write_copy(_, side, written) {
    match Writer.write_copy.calls.size {
      0 => side == old @current.weaker and written.generation == old @current.header.generation +% 1
      1 => side != old @current.weaker and written.generation == old @current.header.generation +% 2
      else => side == :first and Writer.write_copy(_, Side.second, written) returned _
    }
  }

  claim if succeeds {
    Writer.write_copy.calls.size == 3 and Writer.write_copy never failed
  }

  claim @current.header.capacity == old @current.header.capacity

  Current { header, weaker, .. } = copy @current
  earlier = Header { ..header, pins, generation: header.generation +% 1 }
  later = Header { ..earlier, generation: header.generation +% 2 }
  in_second = if weaker == :second { earlier } else { later }
  @write_copy(weaker, earlier)
  @write_copy(weaker.other(), later)
  @write_copy(:first, in_second)
  @current = Current { header: in_second, weaker: :first, is_mirrored: true }
}

// A sync alone wouldn't do. If the last run's sync failed, the event reads back from memory, but
// no later sync saves it. It's neither acknowledged nor pinned, so nothing is lost if this write is
// cut short.
fn Writer.rewrite_newest(self) {
  proved require @is_settled()
    and not ring.is_pinned(:event(@state.position.newest), @state.pins, @state.openings)
  claim before Writer.write_slot(_, target, record) {
    @state.slots.get(target) == :event(@state.position.newest)
      and last read_slot(_, source) returned found
      and source == target
      and found == record
  }

  found = @state.slots.find(:event(@state.position.newest)) else panic("the scan found this event")
  index = SlotIndex(found)
  @write_slot(index, read_slot(@file, index) else fail @file.error(:changed))
}

fn Writer.write_event(edit self, payload: Payload) -> Number {
  proved require @is_settled()
  claim @is_settled()
  claim if succeeds { has_synced_every_write() }

  // No event that the ring holds is written over, pinned or not. Nor is a damaged slot, while a
  // pinned event is lost.
  claim before Writer.write_slot(_, target, record) {
    target < old @state.slots.size and match (old @state.slots)[target] {
      :spare => record is :event(_, _)
      :damaged => record == :blank(old @state.position)
        and not ring.lacks_pinned(old @state.slots, old @state.pins, old @state.openings)
      else => false
    }
  }

  // The last thing that it writes is the event, with the next number and the ring's new position.
  claim if succeeds {
    result == old @state.position.newest + 1
      and result == @state.position.newest
      and last Writer.write_slot(_, target, record) returned _
      and target == old @state.position.spare
      and record == :event(@state.position, payload)
  }

  claim if succeeds and (old @state.slots).get(@state.position.spare) == :damaged {
    Writer.write_slot(_, @state.position.spare, :blank(old @state.position)) returned _
  }

  previous = @state.position
  given_up = @state.advance()

  // Damage in the spare would look like a torn write, and so vouch for an event that isn't synced.
  // That slot may have held the newest event, and the marker is about to go, so the blank takes
  // over the record of where the log stood.
  if given_up is :damaged { @write_slot(@state.position.spare, :blank(previous)) }
  @write_slot(previous.spare, :event(@state.position, payload))
  @state.position.newest
}

// Once this is on the disk, damage to the newest event can't be mistaken for a write that was cut
// short. So an event is acknowledged only after it.
fn Writer.write_end(self) {
  proved require @is_settled()

  @write_slot(@state.position.spare, :end(@state.position))
}

fn Writer.write_copy(self, side: Side, header: Header) {
  claim if succeeds { io.File.write_at returned _ }
  claim before io.File.write_at(_, at, bytes) {
    at == (if side == :first { 0 } else { header_size }) and headers.decode(bytes) == header
  }

  @write(header_offset(side), headers.encode(header))
}

fn Writer.write_slot(self, index: SlotIndex, record: Record) {
  // Whoever calls this, no pinned event is written over.
  proved require @is_settled()
  proved require index < @state.slots.size
    and not ring.is_pinned(@state.slots[index], @state.pins, @state.openings)

  claim if succeeds { io.File.write_at returned _ }
  claim before io.File.write_at(_, at, bytes) {
    at == 2 * header_size + index * slot_size and slots.decode(bytes, index) == record
  }

  @write(slot_offset(index), slots.encode(record, index))
}

// Each write is synced before the next begins, so at most one can be cut short.
fn Writer.write(self, offset: Int, bytes: [u8]) {
  // No write reaches outside the file, and so none changes its size.
  proved require 0 <= offset and offset + bytes.size <= file_size(@current.header.capacity)

  claim never uses files except [io.File.write_at, io.File.sync]
  claim before io.File.write_at(_, at, written) { at == offset and written == bytes }
  claim if succeeds { io.File.write_at returned _ and has_synced_every_write() }

  @file.write_at(offset, bytes)
  @file.sync()
}
