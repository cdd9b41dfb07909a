test "an event's line" {
  event = Event { at: Moment.from_ms(1500), equipment: :points, name: "P4", state: "reverse" }
  expect event.payload() == "1970-01-01T00:00:01.500Z points P4 reverse".bytes
}

test "the longest event fits in a slot" (at: Moment, equipment: Equipment) {
  longest = Word("x".repeat(200))
  expect Event { at, equipment, name: longest, state: longest }.payload().size <= slots.max_payload
}
