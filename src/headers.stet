// The header of the ring file, which holds its capacity and its pins. The file has two copies, and
// they're written one at a time, so a crash always leaves one whole. Numbers are little-endian.
//
//   offset  size
//        0     8  "RINGLOG1"
//        8     4  CRC-32C of the rest of the header
//       12     4  the generation, which tells the later copy, and wraps around
//       16     4  how many events the ring holds
//       20     4  how many pins there are
//       24        the pins, in places of 80 bytes, and then zeros
//
// A pin has its first and last numbers in 8 bytes each, the size of its name in 2, its kind in 2,
// and the name. The kind is 0, or 1 for an incident, which has its opening in the next place: where
// that starts, its count and its sum, in 8 bytes each.
//
// Earlier releases took the size and the kind as one number. So they refuse a header that has an
// incident, whose opening events they would overwrite.
must only panic explicitly

import crc
import ./pins { Opening, Pin, PinName, Pins, Stretch }
import ./slots { Number }

pub const header_size = 8192
const signature = "RINGLOG1"
const pins_offset = 24
const place_size = 80
const name_offset = 20

const plain_kind = 0
const incident_kind = 1

// There's one more slot than the ring holds events, and each slot's index has to fit in 32 bits.
pub type Capacity = Int where 1 <= it <= 0xffff_ffff

pub data Header { generation: u32, capacity: Capacity, pins: Pins }

pub type Side = first | second

pub fn Side.other(self) -> Side {
  if self == :first { :second } else { :first }
}

// The header that's in force. It's mirrored if both copies are whole and the same, down to their
// generation. They're only made so once the pins are on the disk in both.
//
// `weaker` is the copy to write first, because the other is known to be on the disk. That's the
// broken one if there is one. Otherwise it's the one that was written last, since its sync may
// never have finished: the later one, or the first if they're mirrored.
pub data Current { header: Header, weaker: Side, is_mirrored: Bool }

// Chooses between the two copies, each of which is none if it's half-written or damaged.
pub fn current(first: Header?, second: Header?) -> Current? {
  claim (result is none) == (first is none and second is none)

  // The only whole copy is never the first to be overwritten.
  claim if result is some(chosen) {
    (if chosen.weaker == :first { second } else { first }) is not none
  }

  // A lone whole copy is in force, and of two, the later one, which is then the first to be
  // written.
  claim if result is some(chosen) { first == chosen.header or second == chosen.header }
  claim if result is some(chosen) and first is some(a) and second is some(b) {
    (if is_later(a, b) { chosen.header == a and chosen.weaker == :first })
      and (if is_later(b, a) { chosen.header == b and chosen.weaker == :second })
  }

  claim if result is some(chosen) {
    chosen.is_mirrored == (first == second) and if chosen.is_mirrored { chosen.weaker == :first }
  }

  a = first else return Current { header: try second, weaker: :first, is_mirrored: false }
  b = second else return Current { header: a, weaker: :second, is_mirrored: false }
  is_mirrored = a == b
  if i32.wrap(b.generation -% a.generation) > 0 {
    Current { header: b, weaker: :second, is_mirrored }
  } else {
    Current { header: a, weaker: :first, is_mirrored }
  }
}

// Generations wrap around, so the later one is ahead by less than half of their range.
spec fn is_later(header: Header, other: Header) -> Bool {
  0 < (Int(header.generation) - Int(other.generation)).floor_mod(1 << 32) < 1 << 31
}

// Whether the bytes are this header's, in the layout at the top of this file.
spec fn spells(bytes: [u8], header: Header) -> Bool {
  bytes.size == header_size
    and bytes[..8] == signature.bytes
    and bytes.load_le32(8) == crc.crc32c(0, bytes[12..])
    and spells_counts(bytes, header)
    and every i, pin in header.pins.all {
      spells_pin(bytes, offset_after(header.pins.all[..i]), pin)
    }
}

spec fn spells_counts(bytes: [u8], header: Header) -> Bool {
  bytes.size == header_size
    and bytes.load_le32(12) == header.generation
    and bytes.load_le32(16) == header.capacity
    and bytes.load_le32(20) == header.pins.all.size
}

spec fn spells_pin(bytes: [u8], at: Int, pin: Pin) -> Bool {
  0 <= at <= bytes.size - 2 * place_size
    and bytes.load_le64(at) == pin.stretch.first
    and bytes.load_le64(at + 8) == pin.stretch.last
    and bytes.load_le16(at + 16) == pin.name.size
    and bytes[at + name_offset..at + name_offset + pin.name.size] == pin.name.bytes
    and if pin.opening is some(opening) {
      bytes.load_le16(at + 18) == incident_kind
        and bytes.load_le64(at + place_size) == opening.from
        and bytes.load_le64(at + place_size + 8) == opening.count
        and bytes.load_le64(at + place_size + 16) == opening.sum
    } else {
      bytes.load_le16(at + 18) == plain_kind
    }
}

fn offset_after(earlier: [Pin]) -> Int { pins_offset + pins.places(earlier) * place_size }

pub fn encode(header: Header) -> [u8; header_size] {
  claim spells(result, header)
  claim decode(result) == header

  var bytes = [u8(0); header_size]
  bytes[..8].copy_from(signature)
  bytes.store_le32(12, header.generation)
  bytes.store_le32(16, u32(header.capacity))
  bytes.store_le32(20, u32(header.pins.all.size))
  for i, pin in header.pins.all {
    invariant bytes[..8] == signature.bytes and spells_counts(bytes, header)
    invariant every j in 0..i {
      spells_pin(bytes, offset_after(header.pins.all[..j]), header.pins.all[j])
    }

    at = offset_after(header.pins.all[..i])
    bytes.store_le64(at, u64(pin.stretch.first))
    bytes.store_le64(at + 8, u64(pin.stretch.last))
    bytes.store_le16(at + 16, u16(pin.name.size))
    bytes[at + name_offset..at + name_offset + pin.name.size].copy_from(pin.name)
    bytes.store_le16(at + 18, if pin.opening is none { plain_kind } else { incident_kind })
    if pin.opening is some(opening) {
      bytes.store_le64(at + place_size, u64(opening.from))
      bytes.store_le64(at + place_size + 8, u64(opening.count))
      bytes.store_le64(at + place_size + 16, opening.sum)
    }
  }

  bytes.store_le32(8, crc.crc32c(0, bytes[12..]))
  bytes
}

// Returns none if the bytes are half-written, damaged or not a ring file's.
pub fn decode(bytes: [u8]) -> Header? {
  claim every header: Header {
    if spells(bytes, header) { result == header }
  }

  // Nothing comes of a copy whose checksum is wrong.
  claim if result is not none {
    bytes.size == header_size and bytes.load_le32(8) == crc.crc32c(0, bytes[12..])
  }

  if bytes.size != header_size or not bytes.starts_with(signature) { return none }
  if bytes.load_le32(8) != crc.crc32c(0, bytes[12..]) { return none }

  var all = Pins()
  for i in 0..Int(bytes.load_le32(20)) {
    invariant every header: Header {
      if spells(bytes, header) { all.all == header.pins.all[..i] }
    }

    prove every header: Header {
      if i < header.pins.all.size {
        pins.places(header.pins.all[..i]) + pins.places([header.pins.all[i]]) <= pins.max_pins
      }
    }

    // The header has room to look at a second place, even after the last.
    at = offset_after(all.all)
    all.add(try decode_pin(try bytes.slice(at, at + 2 * place_size))) catch _ { return none }
  }

  capacity = try Capacity.of(bytes.load_le32(16))
  Header { generation: bytes.load_le32(12), capacity, pins: all }
}

fn decode_pin(bytes: [u8]) -> Pin? {
  claim every pin: Pin {
    if spells_pin(bytes, 0, pin) { result == pin }
  }

  first = try Number.of(try bytes.le64(0))
  last = try Number.of(try bytes.le64(8))
  if not 1 <= first <= last { return none }
  name = try bytes.slice(name_offset, name_offset + Int(try bytes.le16(16)))
  opening: Opening? = match try bytes.le16(18) {
    headers.plain_kind => none
    headers.incident_kind => Opening {
      from: try Number.of(try bytes.le64(place_size)),
      count: try Number.of(try bytes.le64(place_size + 8)),
      sum: try bytes.le64(place_size + 16),
    }
    else => return none
  }

  Pin { name: try PinName.of(try name.utf8()), stretch: Stretch { first, last }, opening }
}
