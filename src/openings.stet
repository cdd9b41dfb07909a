// The opening events of a ring's incidents. The file has no room to list them, so they're found
// again at each pass over it.
//
// An incident records where its opening starts. From there to its stretch, the latest event that
// was ever logged for each piece of equipment is an opening event. So whichever others are
// overwritten, the same ones are found.
//
// If one is lost, an older event of that equipment may be found in its place. The sum of the
// numbers is then too low for good, which shows the loss, but not whose it is.
import ./history { History }
import ./pins { Opening, Pin, PinName, Pins }
import ./slots { Number }

pub type Openings {
  history: History,
  pub readonly all: Set<Number>,
  pub readonly broken: List<PinName>,  // the incidents that have lost an opening event
}

// Only the events before this number are needed to find the openings.
pub fn history_end(held: Pins) -> Number {
  var end: Number = 0
  for pin in held.all {
    if pin.opening is not none { end = max(end, pin.stretch.first) }
  }

  end
}

spec fn opens(history: History, pin: Pin, number: Number) -> Bool {
  pin.opening is some(opening)
    and opening.from <= number
    and history.is_latest(number, pin.stretch.first)
}

pub fn Openings.new(take history: History, held: Pins) -> Openings {
  claim every number: Number {
    result.all.has(number) == any pin in held.all { opens(old history, pin, number) }
  }

  var all = Set<Number>(), broken = List<PinName>()
  for pin in held.all {
    opening = pin.opening else continue
    found = history.latest(opening.from, pin.stretch.first)
    if summary(opening.from, found) != opening { broken.push(pin.name) }
    all.extend(found)
  }

  Openings { history, all, broken }
}

// For a broken incident, some of these may only be standing in for lost ones.
pub fn Openings.of_pin(self, pin: Pin) -> List<Number> {
  opening = pin.opening else return []
  @history.latest(opening.from, pin.stretch.first)
}

// What the header records of these opening events.
pub fn summary(from: Number, numbers: [Number]) -> Opening {
  var sum: u64 = 0
  for number in numbers { sum +%= u64(number) }
  Opening { from, count: numbers.size, sum }
}
