import codec

fn header(generation: u32, names: [PinName]) -> Header {
  var all = Pins()
  for i, name in names {
    all.add(Pin { name, stretch: Stretch { first: i + 1, last: i + 3 } }) catch e { panic("{e}") }
  }

  Header { generation, capacity: 9, pins: all }
}

// Files outlive releases, so these bytes must never change.
test "the layout, worked by hand" {
  bytes = encode(header(5, ["hi"]))
  expect bytes[..8] == "RINGLOG1".bytes
  expect codec.hex(bytes[8..24]) == "03704464" + "05000000" + "09000000" + "01000000"
  expect codec.hex(bytes[24..46]) == "0100000000000000" + "0300000000000000" + "02000000" + "6869"
  expect bytes[46..].all(byte => byte == 0)
}

fn incident(name: PinName) -> Pin {
  Pin {
    name,
    stretch: Stretch { first: 5, last: 7 },
    opening: Opening { from: 1, count: 3, sum: 8 },
  }
}

test "an incident's layout, worked by hand" {
  var written = header(5, [])
  written.pins.add(incident("hi"))
  written.pins.add(Pin { name: "a", stretch: Stretch { first: 2, last: 2 } })
  bytes = encode(written)
  expect codec.hex(bytes[20..24]) == "02000000"
  expect codec.hex(bytes[24..46])
    == "0500000000000000" + "0700000000000000" + "0200" + "0100" + "6869"
  expect codec.hex(bytes[104..128]) == "0100000000000000" + "0300000000000000" + "0800000000000000"
  expect codec.hex(bytes[184..205]) == "0200000000000000" + "0200000000000000" + "01000000" + "61"
}

test "any mix of incidents and pins that fills the places reads back" {
  incidents = each(1, 49, 50)
  var written = header(1, [])
  for i in 0..pins.max_pins - incidents {
    pin = incident(PinName(i.zero_pad(pins.max_name_bytes)))
    written.pins.add(if i < incidents { pin } else { Pin { ..pin, opening: none } })
  }

  expect decode(encode(written)) == written
}

test "a header reads back as it was written" (
  generation: u32,
  capacity: Capacity,
  some_pins: [Pin],
) {
  var all = Pins()

  // One whose name is taken is left out.
  for pin in some_pins {
    all.add(pin) catch _ {}
  }

  written = Header { generation, capacity, pins: all }
  expect decode(encode(written)) == written
}

test "the most pins, with the longest names, read back" {
  written = header(1, List.filled_by(pins.max_pins, i => PinName(i.zero_pad(pins.max_name_bytes))))
  expect decode(encode(written)) == written
}

test "a change to any byte is noticed" {
  var bytes = encode(header(5, ["a", "b"]))
  for at in 0..header_size {
    bytes[at] ^= 0x10
    expect decode(bytes) is none
    bytes[at] ^= 0x10
  }
}

test "an impossible field is noticed, even under a right checksum" {
  var bytes = encode(header(5, ["hi"]))
  (at, byte) =
    each((16, 0), (23, 0xff), (24, 0), (24, 4), (39, 0xff), (40, 61), (42, 2), (44, 0x20))
  bytes[at] = u8(byte)
  bytes.store_le32(8, crc.crc32c(0, bytes[12..]))
  expect decode(bytes) is none
}

test "two pins of one name are noticed, even under a right checksum" {
  var bytes = encode(header(5, ["a", "b"]))
  bytes[pins_offset + place_size + name_offset] = 'a'
  bytes.store_le32(8, crc.crc32c(0, bytes[12..]))
  expect decode(bytes) is none
}

test "the later copy is in force, even where the generation wraps around" {
  generation = each(u32(0), 0x7fff_ffff, 0xffff_ffff)
  earlier = header(generation, [])
  later = header(generation +% 1, ["a"])
  expect current(earlier, later) == Current { header: later, weaker: :second, is_mirrored: false }
  expect current(later, earlier) == Current { header: later, weaker: :first, is_mirrored: false }
}

test "one whole copy is enough, and it takes two of one generation to be mirrored" {
  whole = header(2, ["a"])
  expect current(whole, none) == Current { header: whole, weaker: :second, is_mirrored: false }
  expect current(none, whole) == Current { header: whole, weaker: :first, is_mirrored: false }
  expect current(none, none) is none
  expect current(header(1, ["a"]), whole)?.is_mirrored == false
  expect current(whole, whole) == Current { header: whole, weaker: :first, is_mirrored: true }
}
