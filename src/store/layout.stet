// Where the two copies of the header and the slots lie in the file, and how to read one of them.
part of store

const slots_per_read = 512

fn header_offset(side: Side) -> Int {
  if side == :first { 0 } else { header_size }
}

fn slot_offset(index: Int) -> Int { 2 * header_size + index * slot_size }
fn file_size(capacity: Capacity) -> Int { slot_offset(capacity + 1) }

fn read_header(file: io.File) -> Current {
  // It's the header that's in force in the file, and the file has the size that it gives.
  claim never uses files except [files.read]
  claim every contents: List<u8> {
    if succeeds and io.holds(file.name, contents) {
      contents.size == file_size(result.header.capacity)
        and headers.current(
          headers.decode(contents[..header_size]),
          headers.decode(contents[header_size..2 * header_size]),
        ) == result
    }
  }

  current =
    headers.current(read_copy(file, :first), read_copy(file, :second)) else fail Unusable.no_header
  (actual, expected) = (file.size(), file_size(current.header.capacity))
  if actual != expected { fail Unusable.wrong_size(actual, expected) }
  current
}

fn read_copy(file: io.File, side: Side) -> Header? {
  headers.decode(try file.read_exact(header_offset(side), header_size))
}

fn read_slot(file: io.File, index: SlotIndex) -> Record? {
  slots.decode(try file.read_exact(slot_offset(index), slot_size), index)
}

// What a slot decodes to, in a file with these contents.
spec fn record_in(contents: [u8], index: Int) -> Record? {
  at = 2 * header_size + index * slot_size
  slots.decode(try contents.slice(at, at + slot_size), try SlotIndex.of(index))
}

spec fn entry_in(contents: [u8], index: Int) -> Entry? {
  :event(position, payload) = try record_in(contents, index) else return none
  Entry { number: position.newest, payload }
}

spec fn is_stored(contents: [u8], index: Int, entry: Entry) -> Bool {
  entry_in(contents, index) == entry
}
