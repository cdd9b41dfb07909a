// Which events changed each piece of equipment. They can be added in any order.
import ./events { Entry }
import ./slots { Number }

pub type History { by_subject: Map<List<u8>, List<Number>> = Map() }

pub spec fn History.has(self, subject: [u8], number: Number) -> Bool {
  @by_subject.get(subject) is some(numbers) and numbers.has(number)
}

// Whether this is its equipment's latest event before `end`.
pub spec fn History.is_latest(self, number: Number, end: Int) -> Bool {
  number < end and any subject: List<u8> {
    @has(subject, number)
      and every other: Number { not (@has(subject, other) and number < other < end) }
  }
}

pub fn History.new() -> History { History {} }

pub fn History.of(entries: [Entry]) -> History {
  claim every subject: List<u8> {
    every number: Number {
      result.has(subject, number)
        == any entry in entries { entry.subject() == subject and entry.number == number }
    }
  }

  var history = History()
  for entry in entries { history.add(entry) }
  history
}

pub fn History.add(edit self, entry: Entry) {
  claim every subject: List<u8> {
    every number: Number {
      @has(subject, number)
        == ((old self).has(subject, number)
          or (entry.subject() == subject and entry.number == number))
    }
  }

  @by_subject.get_or_insert(entry.subject(), []).push(entry.number)
}

pub fn History.remove(edit self, number: Number) {
  for _, edit numbers in @by_subject { numbers.retain(other => other != number) }
}

// Returns each piece of equipment's latest event in `from..end`.
pub fn History.latest(self, from: Int, end: Int) -> List<Number> {
  claim every number: Number {
    result.has(number) == (from <= number and @is_latest(number, end))
  }

  var found = List<Number>()
  for _, numbers in @by_subject {
    invariant every number in found { from <= number and @is_latest(number, end) }

    invariant every done: List<u8> {
      if not _rest.has(done)
          and @by_subject.get(done) is some(own)
          and highest(own, from, end) is some(best) {
        found.has(best)
      }
    }

    if highest(numbers, from, end) is some(number) { found.push(number) }
  }

  found
}

// Whichever other events are overwritten, the latest ones stay the same.
pub proof fn latest_is_stable(earlier: History, later: History, from: Int, end: Int) {
  require every subject: List<u8> {
    every number: Number {
      if from <= number and earlier.is_latest(number, end) {
        later.has(subject, number) == earlier.has(subject, number)
      } else if number < end and later.has(subject, number) {
        earlier.has(subject, number)
      }
    }
  }

  claim every number: Number {
    if from <= number {
      later.is_latest(number, end) == earlier.is_latest(number, end)
    }
  }

  prove every subject: List<u8> {
    if earlier.by_subject.get(subject) is some(numbers)
        and highest(numbers, from, end) is some(best) {
      earlier.has(subject, best) and earlier.is_latest(best, end) and later.has(subject, best)
    }
  }
}

fn highest(numbers: [Number], from: Int, end: Int) -> Number? {
  claim if result is some(best) { numbers.has(best) and from <= best < end }
  claim every number in numbers {
    if from <= number < end { result is some(best) and number <= best }
  }

  var found: Number? = none
  for number in numbers {
    if (found else from) <= number < end { found = number }
  }

  found
}
