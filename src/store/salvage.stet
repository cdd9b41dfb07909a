// What can still be read from a file that can't be used as a ring.
part of store

const max_slots = 1 << 32  // A slot's index has 32 bits.

// How `read` and `status` fail if the file can't be used as a ring: with what's left of it.
pub data SalvagedEvents { reason: Unusable, entries: List<Entry>, pins: Pins }
pub data SalvagedPins { reason: Unusable, pins: Pins }

// Whether the disk gave an error or no answer. A read also fails if the file is a folder, say.
fn is_disk_fault(error: io.Error) -> Bool { error.reason is :other | :busy }

fn unless_unreadable<T: Owned>(attempt: fn() -> T? fails io.Error) -> T? {
  attempt() catch error {
    if not is_disk_fault(error) { fail error }
    none
  }
}

// What a slot decodes to, once any of it that's beyond the end of the file is taken to be zeros.
spec fn record_left_in(contents: [u8], index: Int) -> Record? {
  at = 2 * header_size + index * slot_size
  if at + slot_size <= contents.size { return record_in(contents, index) }
  rest = try contents.slice(at, contents.size)
  slots.decode(rest + List.filled(slot_size - rest.size, u8(0)), try SlotIndex.of(index))
}

// Whether each entry is wanted, and has the number and the text of a slot whose checksum is right.
spec fn has_only_whole(contents: [u8], entries: [Entry], is_wanted: fn(Entry) -> Bool) -> Bool {
  every entry in entries {
    is_wanted(entry) and any index: SlotIndex {
      record_left_in(contents, index) is some(:event(position, payload))
        and position.newest == entry.number
        and payload == entry.payload
    }
  }
}

// Whether the entries have each wanted event that's whole in the first `count` slots.
spec fn has_all_whole(
  contents: [u8],
  count: Int,
  entries: [Entry],
  is_wanted: fn(Entry) -> Bool,
) -> Bool {
  every index in 0..count {
    if entry_in(contents, index) is some(entry) and is_wanted(entry) { entries.has(entry) }
  }
}

spec fn has_failed_a_read() -> Bool { not (io.File.read_at never failed) }

// Returns the wanted events, in order, of a file that can't be used as a ring. It goes by each
// slot's checksum alone, since the header and the other slots may be wrong.
fn salvage(file: io.File, is_wanted: fn(Entry) -> Bool) -> List<Entry> {
  claim never uses files except [files.read, is_wanted]
  claim if succeeds {
    every i in 1..result.size { result[i - 1].number <= result[i].number }
  }

  claim every contents: List<u8> {
    if succeeds and io.holds(file.name, contents) {
      has_only_whole(contents, result, is_wanted)
        and (has_failed_a_read() or has_all_whole(contents, max_slots, result, is_wanted))
    }
  }

  slot_count = min((file.size() - slot_offset(0)).ceil_div(slot_size), max_slots)
  var entries = List<Entry>()
  for first in 0..slot_count by slots_per_read {
    invariant every contents: List<u8> {
      if io.holds(file.name, contents) {
        has_only_whole(contents, entries, is_wanted)
          and (has_failed_a_read() or has_all_whole(contents, first, entries, is_wanted))
      }
    }

    count = min(slots_per_read, slot_count - first)
    piece = unless_unreadable(() => file.read_exact(slot_offset(first), count * slot_size))
    for i in 0..count {
      invariant every contents: List<u8> {
        if io.holds(file.name, contents) {
          has_only_whole(contents, entries, is_wanted)
            and (has_failed_a_read() or has_all_whole(contents, first + i, entries, is_wanted))
        }
      }

      index = SlotIndex(first + i)
      record = if piece is some(bytes) {
        slots.decode(bytes[i * slot_size..(i + 1) * slot_size], index)
      } else {
        unless_unreadable(() => read_padded_slot(file, index))
      }

      prove every contents: List<u8> {
        if io.holds(file.name, contents) and (record is not none or io.File.read_at never failed) {
          record_left_in(contents, index) == record
        }
      }

      if take record is some(:event(position, payload)) {
        entry = Entry { number: position.newest, payload }
        if is_wanted(entry) { entries.push(entry) }
      }
    }
  }

  entries.sort_by_int(entry => entry.number)
  entries
}

// Returns no pins if neither copy of the header is whole.
fn salvage_pins(file: io.File) -> Pins {
  first = unless_unreadable(() => read_copy(file, :first))
  second = unless_unreadable(() => read_copy(file, :second))
  headers.current(first, second)?.header.pins else Pins()
}

// A slot ends in zeros, so its event is still whole if the file has been cut off among those.
fn read_padded_slot(file: io.File, index: SlotIndex) -> Record? {
  var bytes = [u8(0); slot_size]
  size = file.read_at(slot_offset(index), edit bytes)
  bytes[size..].fill(0)
  slots.decode(bytes, index)
}
