// A change that the interlocking made, and the line of text that's logged for it.
import time
import ./slots { Number, Payload }
import ./words

pub type Equipment = signal | points

// A name or a state. Each railway has its own, so any word will do. Two have to fit in a slot.
pub type Word = Text
  where it.size <= 200 and words.is_word(it), "must be one word of at most 200 bytes"

// `at` is only a label. Events are ordered by their numbers, since a clock can be set back.
pub data Event { at: Moment, equipment: Equipment, name: Word, state: Word }

// Events are stored as text, so that they can be read from a wrecked file without this program.
pub fn Event.payload(self) -> Payload {
  "{time.format(@at)} {@equipment.name} {@name} {@state}".into_bytes()
}

// Reads a line such as "signal S12 green". It may begin with a time, and otherwise happened `now`.
pub fn parse(line: [u8], now: Moment) -> Event? {
  (at, equipment, name, state) = match (try line.utf8()).words().list() {
    [equipment, name, state] => (now, equipment, name, state)
    [at, equipment, name, state] => (try time.parse(at), equipment, name, state)
    else => return none
  }

  Event {
    at,
    equipment: try Equipment.from_name(equipment),
    name: try Word.of(name),
    state: try Word.of(state),
  }
}

// An event as the ring has it.
pub data Entry { number: Number, payload: Payload }

pub fn Entry.time(self) -> Moment? { time.parse(@payload.cut(' ').0) }

// The piece of equipment that changed, as in "signal S12".
pub fn Entry.subject(self) -> [u8] {
  (_, some(rest)) = @payload.cut(' ') else return []
  rest.cut_last(' ').0
}

pub fn Entry.is_named(self, name: Str) -> Bool { @subject().cut(' ').1 == name.bytes }
