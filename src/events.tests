test "an event's line" {
  event = Event { at: Moment.from_ms(1500), equipment: :points, name: "P4", state: "reverse" }
  expect event.payload() == "1970-01-01T00:00:01.500Z points P4 reverse".bytes
}

test "the longest event fits in a slot" (at: Moment, equipment: Equipment) {
  longest = Word("x".repeat(200))
  expect Event { at, equipment, name: longest, state: longest }.payload().size <= slots.max_payload
}

fn logged(line: Str) -> Text? {
  parse(line, Moment.epoch()).map(event => event.payload().utf8_lossy())
}

test logged {
  "signal S12 green"                           => "1970-01-01T00:00:00.000Z signal S12 green"
  " points\tWö4  normal "                      => "1970-01-01T00:00:00.000Z points Wö4 normal"
  "2027-01-06T10:30:00.25+01:00 signal S1 red" => "2027-01-06T09:30:00.250Z signal S1 red"
  "signal S12"                                 => none
  "signal S12 double yellow"                   => none
  "gate G1 up"                                 => none
  "signal S12 \u{1b}[32m"                      => none
}
