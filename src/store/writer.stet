// One turn at changing the file. Every write to a ring that has been created is made here.
part of store

// The file once it's this command's turn to write, and the header that's in force.
type Locked { path: Path, file: io.File, current: Current }

fn lock_to_write(path: Path) -> Locked {
  // It has the file to itself before it reads anything.
  claim before read_header(_) {
    last io.File.lock(_, _, is_shared) returned _ and not is_shared
  }

  claim if succeeds {
    last read_header returned found and identical(result.current, found)
  }

  // The size that writes are kept within is the file's own.
  claim if succeeds {
    last io.File.size returned size and size == file_size(result.current.header.capacity)
  }

  file = io.open_to_write(path, create: false)
  turns.wait_for_turn(file, :writer)
  current = read_header(file)
  Locked { path, file, current }
}

// It holds the lock until it's dropped.
type Writer { file: io.File, current: Current, state: Ring }
  claim @state.slots.size == @current.header.capacity + 1

// Whether the ring goes by the header's pins, and those are on the disk in both copies.
spec fn Writer.is_settled(self) -> Bool {
  @current.is_mirrored and @current.header.pins == @state.pins
}

// Whether it goes by the header that was found, and has put that in both copies if it wasn't there.
spec fn Writer.goes_by(self, found: Current) -> Bool {
  @state.pins == found.header.pins
    and @current.header.capacity == found.header.capacity
    and (found.is_mirrored
      or (last Writer.write_header(_, saved) returned _ and saved == found.header.pins))
}

// Makes a pass over the file, and repairs it.
fn Writer.open(take locked: Locked) -> Writer {
  claim if succeeds { result.is_settled() }
  claim if succeeds { has_synced_every_write() }
  claim if succeeds { result.goes_by(old locked.current) }
  claim if succeeds {
    any scan returned scanned { identical(result.state, scanned.0) }
  }

  claim before Writer.write_header(writer, saved) {
    saved == old locked.current.header.pins and writer.current == old locked.current
  }

  Writer.open_and_read(locked, _ => false).0
}

// It also returns the wanted events from that pass, in order.
fn Writer.open_and_read(
  take locked: Locked,
  is_wanted: fn(Entry) -> Bool,
) -> (Writer, List<Entry>) {
  claim if succeeds { result.0.is_settled() }
  claim if succeeds { has_synced_every_write() }
  claim if succeeds { result.0.goes_by(old locked.current) }

  // The ring is the one that it has just scanned.
  claim if succeeds {
    any scan returned scanned { identical(result.0.state, scanned.0) }
  }

  // A repair only copies the header that was found.
  claim before Writer.write_header(writer, saved) {
    saved == old locked.current.header.pins and writer.current == old locked.current
  }

  Locked { path, file, current } = take locked
  (state, ending, wanted) = scan(file, current.header, is_wanted)
  entries = held_in_order(wanted, state.slots)
  var writer = Writer { file, current, state }
  writer.repair(path, ending)
  (writer, entries)
}

// Finishes whatever the last run left undone, so that nothing is built on a write that a power cut
// could still take back.
fn Writer.repair(edit self, path: Path, ending: Ending) {
  proved require @current.header.pins == @state.pins
  proved require if ending == :unconfirmed { not is_newest_pinned(@state) }

  io.sync_parent(path)  // Whoever created the file may have been killed before its name was safe.
  if not @current.is_mirrored { @write_header(copy @current.header.pins) }
  if ending == :unconfirmed { @rewrite_newest() }
  if ending != :marked { @write_end() }
}

// Writes both copies, so that damage to one loses no pin. A copy whose sync failed still reads
// back, so a last write, which gives them the same generation, shows that both are on the disk.
fn Writer.write_header(edit self, pins: Pins) {
  claim before Writer.write_copy(_, _, written) {
    written.pins == pins and written.capacity == old @current.header.capacity
  }

  // The weaker copy goes first, and the two only share a generation once both have been written.
  claim before Writer.write_copy(_, side, written) {
    match Writer.write_copy.calls.size {
      0 => side == old @current.weaker and written.generation == old @current.header.generation +% 1
      1 => side != old @current.weaker and written.generation == old @current.header.generation +% 2
      else => side == :first and Writer.write_copy(_, Side.second, written) returned _
    }
  }

  claim if succeeds {
    Writer.write_copy.calls.size == 3 and Writer.write_copy never failed
  }

  claim @current.header.capacity == old @current.header.capacity

  Current { header, weaker, .. } = copy @current
  earlier = Header { ..header, pins, generation: header.generation +% 1 }
  later = Header { ..earlier, generation: header.generation +% 2 }
  in_second = if weaker == :second { earlier } else { later }
  @write_copy(weaker, earlier)
  @write_copy(weaker.other(), later)
  @write_copy(:first, in_second)
  @current = Current { header: in_second, weaker: :first, is_mirrored: true }
}

// A sync alone wouldn't do. If the last run's sync failed, the event reads back from memory, but
// no later sync saves it. It's neither acknowledged nor pinned, so nothing is lost if this write is
// cut short.
fn Writer.rewrite_newest(self) {
  proved require @is_settled() and not is_newest_pinned(@state)
  claim before Writer.write_slot(_, target, record) {
    @state.slots.get(target) == :event(@state.position.newest)
      and last read_slot(_, source) returned found
      and source == target
      and found == record
  }

  found = @state.slots.find(:event(@state.position.newest)) else panic("the scan found this event")
  index = SlotIndex(found)
  @write_slot(index, read_slot(@file, index) else fail @file.error(:changed))
}

fn Writer.write_event(edit self, payload: Payload) -> Number {
  proved require @is_settled()
  claim @is_settled()
  claim if succeeds { has_synced_every_write() }

  // No event that the ring holds is written over, pinned or not. Nor is a damaged slot, while a
  // pinned event is lost.
  claim before Writer.write_slot(_, target, record) {
    target < old @state.slots.size and match (old @state.slots)[target] {
      :spare => record is :event(_, _)
      :damaged => record == :blank(old @state.position)
        and not ring.lacks_pinned(old @state.slots, old @state.pins, old @state.openings)
      else => false
    }
  }

  // The last thing that it writes is the event, with the next number and the ring's new position.
  claim if succeeds {
    result == old @state.position.newest + 1
      and result == @state.position.newest
      and last Writer.write_slot(_, target, record) returned _
      and target == old @state.position.spare
      and record == :event(@state.position, payload)
  }

  claim if succeeds and (old @state.slots).get(@state.position.spare) == :damaged {
    Writer.write_slot(_, @state.position.spare, :blank(old @state.position)) returned _
  }

  previous = @state.position
  given_up = @state.advance()

  // Damage in the spare would look like a torn write, and so vouch for an event that isn't synced.
  // That slot may have held the newest event, and the marker is about to go, so the blank takes
  // over the record of where the log stood.
  if given_up is :damaged { @write_slot(@state.position.spare, :blank(previous)) }
  @write_slot(previous.spare, :event(@state.position, payload))
  @state.position.newest
}

// Once this is on the disk, damage to the newest event can't be mistaken for a write that was cut
// short. So an event is acknowledged only after it.
fn Writer.write_end(self) {
  proved require @is_settled()

  @write_slot(@state.position.spare, :end(@state.position))
}

fn Writer.write_copy(self, side: Side, header: Header) {
  claim if succeeds { io.File.write_at returned _ }
  claim before io.File.write_at(_, at, bytes) {
    at == (if side == :first { 0 } else { header_size }) and headers.decode(bytes) == header
  }

  @write(header_offset(side), headers.encode(header))
}

fn Writer.write_slot(self, index: SlotIndex, record: Record) {
  // Whoever calls this, no pinned event is written over.
  proved require @is_settled()
  proved require index < @state.slots.size
    and not ring.is_pinned(@state.slots[index], @state.pins, @state.openings)

  claim if succeeds { io.File.write_at returned _ }
  claim before io.File.write_at(_, at, bytes) {
    at == 2 * header_size + index * slot_size and slots.decode(bytes, index) == record
  }

  @write(slot_offset(index), slots.encode(record, index))
}

// Each write is synced before the next begins, so at most one can be cut short.
fn Writer.write(self, offset: Int, bytes: [u8]) {
  // No write reaches outside the file, and so none changes its size.
  proved require 0 <= offset and offset + bytes.size <= file_size(@current.header.capacity)

  claim never uses files except [io.File.write_at, io.File.sync]
  claim before io.File.write_at(_, at, written) { at == offset and written == bytes }
  claim if succeeds { io.File.write_at returned _ and has_synced_every_write() }

  @file.write_at(offset, bytes)
  @file.sync()
}

spec fn has_synced_every_write() -> Bool {
  io.File.write_at never failed and after io.File.write_at returned _ { io.File.sync returned _ }
}

// Whether the last slot to be written got the end marker that confirms this event.
spec fn has_ended_with_marker(newest: Number) -> Bool {
  last Writer.write_slot(_, target, record) returned _
    and record is :end(position)
    and position.newest == newest
    and position.spare == target
}
