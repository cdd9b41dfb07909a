fn pin(name: PinName, first: Number, last: Number) -> Pin {
  Pin { name, stretch: Stretch { first, last } }
}

fn in_stretches(pins: Pins) -> List<Int> {
  [1, 2, 3, 4, 5, 6, 7].filter(n => pins.has_in_a_stretch(n))
}

test "an event stays protected until its last pin is released" {
  var pins = Pins()
  pins.add(pin("a", 2, 4))
  pins.add(pin("b", 4, 6))
  expect in_stretches(pins) == [2, 3, 4, 5, 6]

  pins.release("a")
  expect in_stretches(pins) == [4, 5, 6]
  expect pins.release("a") fails :unknown("a")
  expect pins.named("a") fails :unknown("a")
  expect pins.named("b") == pin("b", 4, 6)
}

test "a pin can be repeated, but not moved" {
  var pins = Pins()
  pins.add(pin("a", 2, 4))
  pins.add(pin("a", 2, 4))
  expect pins.add(pin("a", 2, 5)) fails :name_taken(_)
  expect pins.all == [pin("a", 2, 4)]
}

test "a full set of pins takes a repeat, and a new pin only after a release" {
  var pins = Pins()
  for n in 1..=100 { pins.add(pin("p{n}", n, n)) }
  pins.add(pin("p1", 1, 1))
  expect pins.add(pin("more", 1, 1)) fails :full_of_plain_pins

  pins.release("p7")
  expect pins.add(pin("more", 1, 1)) succeeds
}

fn incident(name: PinName) -> Pin {
  Pin { ..pin(name, 1, 1), opening: Opening { from: 1, count: 0, sum: 0 } }
}

test "an incident takes two places, and can't share a name with a plain pin" {
  var pins = Pins()
  for n in 1..=99 { pins.add(pin("p{n}", n, n)) }
  expect pins.add(incident("a")) fails :full_counting_incidents

  pins.release("p7")
  expect pins.add(incident("p1")) fails :name_taken(_)
  pins.add(incident("a"))
  expect pins.add(pin("a", 1, 1)) fails :name_taken(_)
  expect pins.add(pin("more", 1, 1)) fails :full_counting_incidents
}

test "a rename needs no free place" {
  var pins = Pins()
  pins.add(incident("a"))
  for n in 1..=98 { pins.add(pin("p{n}", n, n)) }
  pins.rename("a", "b")
  pins.rename("p1", "a")
  expect pins.all.size == 99 and pins.all[..2] == [incident("b"), pin("a", 1, 1)]
}

test "a renamed pin takes over from one on the same stretch, in its own position" {
  var pins = Pins()
  for added in [pin("a", 1, 2), pin("between", 3, 3), pin("b", 1, 2)] { pins.add(added) }
  (old_name, new_name, expected) = each<(PinName, PinName, List<Pin>)>(
    ("a", "b", [pin("b", 1, 2), pin("between", 3, 3)]),
    ("b", "a", [pin("between", 3, 3), pin("a", 1, 2)]),
  )
  pins.rename(old_name, new_name)
  expect pins.all == expected
}
