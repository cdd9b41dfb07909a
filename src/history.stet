// Which events changed each piece of equipment. They can be added in any order.
import ./events { Entry }
import ./slots { Number }

pub type History { by_subject: Map<List<u8>, List<Number>> = Map() }

pub fn History.new() -> History { History {} }

pub fn History.of(entries: [Entry]) -> History {
  var history = History()
  for entry in entries { history.add(entry) }
  history
}

pub fn History.add(edit self, entry: Entry) {
  @by_subject.get_or_insert(entry.subject(), []).push(entry.number)
}

pub fn History.remove(edit self, number: Number) {
  for _, edit numbers in @by_subject { numbers.retain(other => other != number) }
}

// Returns each piece of equipment's latest event in `from..end`.
pub fn History.latest(self, from: Int, end: Int) -> List<Number> {
  var found = List<Number>()
  for _, numbers in @by_subject {
    if highest(numbers, from, end) is some(number) { found.push(number) }
  }

  found
}

fn highest(numbers: [Number], from: Int, end: Int) -> Number? {
  var found: Number? = none
  for number in numbers {
    if (found else from) <= number < end { found = number }
  }

  found
}
