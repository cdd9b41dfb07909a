// Where the slots are in a ring file, and how tests spoil one. The offsets are worked out here, and
// not taken from the store, so that a slip in its layout shows.
import io

pub fn slot_at(index: Int) -> Int { 16384 + index * 512 }

// Flips one bit, which by default is in an event's text.
pub fn with_slot_spoiled(take bytes: List<u8>, index: Int, offset: Int = 40) -> List<u8> {
  bytes[slot_at(index) + offset] ^= 1
  bytes
}

// For tests with a faulty disk, where writing the whole file would save what a failed sync has
// lost. Unlike a flipped bit, this isn't undone by doing it twice.
pub fn scribble_on_slot(index: Int, offset: Int = 0) {
  file = io.open_to_write("ring")
  file.write_at(slot_at(index) + offset, "damage")
  file.sync()
}
