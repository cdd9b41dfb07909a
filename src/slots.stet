// What one slot of the ring file holds, and its bytes. Numbers are little-endian.
//
//   offset  size
//        0     4  CRC-32C of the rest of the slot, starting from the slot's index
//        4     2  kind: 1 for blank, 2 for an event, 3 for the end marker
//        6     2  the size of the payload
//        8     8  the number of the newest event, which in an event is its own
//       16     8  the highest number that has been overwritten
//       24     4  the index of the spare slot
//       28   484  the payload, and then zeros
//
// The checksum starts from the index so that a write which lands in the wrong slot reads as damage.
// Blank slots have a checksum too, so that a slot which has been wiped to zeros isn't taken for
// one.
must not panic

import crc

// A slot is a whole disk sector, so that a write which is cut short can't harm a neighbor.
pub const slot_size = 512
const payload_offset = 28
pub const max_payload = slot_size - payload_offset

const blank_kind = 1
const event_kind = 2
const end_kind = 3

pub type SlotIndex = u32

// Events are numbered from 1, and 0 stands for no event.
pub const max_number = 1 << 62
pub type Number = Int where 0 <= it <= max_number

// Where the log stands. Each event records the position just after it was appended, so one write
// both adds an event and gives up the oldest. The spare slot is where the next event will go.
pub data Position { newest: Number, overwritten: Number, spare: SlotIndex }

pub type Payload = List<u8> where it.size <= max_payload

// The end marker sits in the spare slot, and confirms that the event before it reached the disk. A
// blank has the position at which it was written.
pub type Record = blank(Position) | event(Position, Payload) | end(Position)

pub fn encode(record: Record, index: SlotIndex) -> [u8; slot_size] {
  claim decode(result, index) == record

  var bytes = [u8(0); slot_size]
  match record {
    :blank(position) => {
      bytes.store_le16(4, blank_kind)
      store_position(edit bytes, position)
    }
    :event(position, payload) => {
      bytes.store_le16(4, event_kind)
      bytes.store_le16(6, u16(payload.size))
      store_position(edit bytes, position)
      bytes[payload_offset..payload_offset + payload.size].copy_from(payload)
    }
    :end(position) => {
      bytes.store_le16(4, end_kind)
      store_position(edit bytes, position)
    }
  }

  bytes.store_le32(0, crc.crc32c(index, bytes[4..]))
  bytes
}

// Returns none if the slot is half-written or damaged.
pub fn decode(bytes: [u8], index: SlotIndex) -> Record? {
  // Nothing comes of a slot whose checksum is wrong, and an event's text is the slot's own.
  claim if result is not none {
    bytes.size == slot_size and bytes.load_le32(0) == crc.crc32c(index, bytes[4..])
  }

  claim if result is some(:event(position, payload)) {
    position.newest == bytes.load_le64(8)
      and payload.size == bytes.load_le16(6)
      and payload == bytes[payload_offset..payload_offset + payload.size]
  }

  if bytes.size != slot_size { return none }
  if bytes.load_le32(0) != crc.crc32c(index, bytes[4..]) { return none }

  size = Int(bytes.load_le16(6))
  if size > max_payload { return none }
  position = Position {
    newest: try Number.of(bytes.load_le64(8)),
    overwritten: try Number.of(bytes.load_le64(16)),
    spare: bytes.load_le32(24),
  }

  match bytes.load_le16(4) {
    slots.blank_kind => :blank(position)
    slots.event_kind => :event(position, bytes[payload_offset..payload_offset + size])
    slots.end_kind => :end(position)
    else => none
  }
}

fn store_position(edit bytes: [u8; slot_size], position: Position) {
  bytes.store_le64(8, u64(position.newest))
  bytes.store_le64(16, u64(position.overwritten))
  bytes.store_le32(24, position.spare)
}
