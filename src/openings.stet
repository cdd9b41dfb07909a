// The opening events of a ring's incidents. The file has no room to list them, so they're found
// again at each pass over it.
//
// An incident records where its opening starts. From there to its stretch, the latest event that
// was ever logged for each piece of equipment is an opening event. So whichever others are
// overwritten, the same ones are found.
import ./history { History }
import ./pins { Opening, Pin, Pins }
import ./slots { Number }

pub type Openings { history: History, pub readonly all: Set<Number> }

// Only the events before this number are needed to find the openings.
pub fn history_end(held: Pins) -> Number {
  var end: Number = 0
  for pin in held.all {
    if pin.opening is not none { end = max(end, pin.stretch.first) }
  }

  end
}

pub fn Openings.new(take history: History, held: Pins) -> Openings {
  var all = Set<Number>()
  for pin in held.all {
    opening = pin.opening else continue
    all.extend(history.latest(opening.from, pin.stretch.first))
  }

  Openings { history, all }
}

pub fn Openings.of_pin(self, pin: Pin) -> List<Number> {
  opening = pin.opening else return []
  @history.latest(opening.from, pin.stretch.first)
}

// What the header records of these opening events.
pub fn summary(from: Number, numbers: [Number]) -> Opening {
  var sum: u64 = 0
  for number in numbers { sum +%= u64(number) }
  Opening { from, count: numbers.size, sum }
}
