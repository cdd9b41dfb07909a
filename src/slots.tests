import codec

fn sample(number: Number, text: Str) -> Record {
  :event(Position { newest: number, overwritten: 2, spare: 5 }, text.bytes)
}

// Files outlive releases, so these bytes must never change.
test "the layout, worked by hand" {
  bytes = encode(sample(7, "hi"), 4)
  expect codec.hex(bytes[..30])
    == "aa071653" + "0200" + "0200" + "0700000000000000" + "0200000000000000" + "05000000" + "6869"
  expect bytes[30..].all(byte => byte == 0)
}

// Blanks once had no position, and files from then have zeros in its place.
test "a blank with only zeros after its kind is at the start" {
  var bytes = [u8(0); slot_size]
  bytes[4] = 1
  bytes.store_le32(0, crc.crc32c(4, bytes[4..]))
  expect decode(bytes, 4) == :blank(Position { newest: 0, overwritten: 0, spare: 0 })
}

test "a record reads back as it was written" (record: Record, index: SlotIndex) {
  expect decode(encode(record, index), index) == record
}

test "the largest event reads back" {
  record = sample(max_number, "x".repeat(max_payload))
  expect decode(encode(record, 0xffff_ffff), 0xffff_ffff) == record
}

test "any flipped bit is noticed" {
  for bit in 0..slot_size * 8 {
    var bytes = encode(sample(7, "signal S1 red"), 4)
    bytes[bit / 8] ^= u8(1) << (bit % 8)
    expect decode(bytes, 4) is none
  }
}

test "a write that stops at any byte is noticed" {
  before = encode(sample(3, "a".repeat(max_payload)), 4)
  after = encode(sample(7, "b".repeat(max_payload)), 4)
  for written in 1..slot_size {
    expect decode(concat([after[..written], before[written..]]), 4) is none
  }
}

test "a wiped slot, a short one and one in the wrong place are noticed" {
  expect decode([u8(0); slot_size], 0) is none
  expect decode([u8(0xff); slot_size], 0) is none
  expect decode(encode(sample(7, "hi"), 4)[..slot_size - 1], 4) is none
  expect decode(encode(sample(7, "hi"), 4), 5) is none
}

test "an impossible field is noticed, even under a right checksum" {
  var bytes = encode(sample(7, "hi"), 4)
  bytes[each(5, 7, 15, 23)] = 0x7f
  bytes.store_le32(0, crc.crc32c(4, bytes[4..]))
  expect decode(bytes, 4) is none
}
