// Works out how the signals and points stood at an event, for `state` and for incidents, and what
// an incident warns of. It uses no ports.
import ./events { Entry }
import ./filters { Filter }
import ./history { History }
import ./openings
import ./pins { Pin, PinName, Stretch }
import ./ring { Damage, Ring }
import ./slots { Number }

pub type Refusal = no_match | next_is_missing(Number) | after_until(Number)

pub Refusal is Shown {
  fn text(self) -> Text {
    match self {
      :no_match => "no event in the ring matches"
      :next_is_missing(number) =>
        "the state isn't known, since the event after {number} is overwritten or lost"
      :after_until(number) =>
        "the state would show event {number}, whose time is after --until, since the log's times "
          + "are out of order. Use --to to stop at an event's number"
    }
  }
}

spec fn is_unbroken(state: Ring, from: Int, end: Int) -> Bool {
  every number: Number {
    if from <= number < end { ring.holds(state.slots, number) }
  }
}

// Whether the ring holds every event in `from..end`, but for those that a whole incident sums up.
spec fn is_known(state: Ring, from: Int, end: Int) -> Bool {
  is_unbroken(state, from, end) or any pin in state.pins.all {
    pin.opening is some(opening)
      and opening.from <= from
      and pin.stretch.first <= end
      and is_unbroken(state, pin.stretch.first, end)
      and not state.openings.broken.has(pin.name)
  }
}

spec fn has_no_repeats(entries: [Entry]) -> Bool {
  every entry in entries {
    every other in entries { other.number != entry.number or other == entry }
  }
}

// Returns each piece of equipment's latest event, as of the last one that the filter matches.
// `entries` has the ring's events in order, at least as far as the filter's `to`.
pub fn state_of(state: Ring, entries: [Entry], filter: Filter) -> List<Entry> fails Refusal {
  claim (succeeds or fails Refusal.after_until(_))
    == (entries.last_where(entry => filter.matches(entry)) is some(stop)
      and (stop.number >= state.position.newest
        or filter.to == stop.number
        or ring.holds(state.slots, stop.number + 1)))

  // No missing event can have changed what's shown.
  claim if succeeds and entries.last_where(entry => filter.matches(entry)) is some(stop) {
    every entry in result {
      entries.has(entry)
        and entry.number <= stop.number
        and is_known(state, entry.number, stop.number)
    }
  }

  // Nor has one that's there.
  claim if succeeds
      and has_no_repeats(entries)
      and entries.last_where(entry => filter.matches(entry)) is some(stop) {
    every entry in result {
      every other in entries {
        if entry.number < other.number <= stop.number { other.subject() != entry.subject() }
      }
    }
  }

  // Nothing that's shown is from after the time that was asked for.
  claim if succeeds and filter.until is some(until) {
    every entry in result {
      if entry.time() is some(at) { at <= until }
    }
  }

  // It's only refused for that over an event that it would have shown.
  claim if fails Refusal.after_until(number)
      and entries.last_where(entry => filter.matches(entry)) is some(stop) {
    number <= stop.number and is_known(state, number, stop.number) and any entry in entries {
      entry.number == number
        and entry.time() is some(at)
        and filter.until is some(until)
        and at > until
        and if has_no_repeats(entries) {
          every other in entries {
            if number < other.number <= stop.number { other.subject() != entry.subject() }
          }
        }
    }
  }

  last = entries.last_where(entry => filter.matches(entry))?.number else fail :no_match
  if is_next_gone(state, filter, last) { fail :next_is_missing(last) }

  latest = Set.of(History.of(entries).latest(known_from(state, last), last + 1))
  prove if has_no_repeats(entries) {
    every entry in entries {
      every other in entries {
        if latest.has(entry.number) and entry.number < other.number <= last {
          other.subject() != entry.subject()
        }
      }
    }
  }

  var shown = entries.filter(entry => latest.has(entry.number))

  // A late entry can't be told from a clock that was set back, so there's no right state to show.
  if filter.until is some(until) {
    for entry in shown {
      if entry.time() is some(at) and at > until { fail :after_until(entry.number) }
    }
  }

  shown.sort_by(entry => (entry.subject().starts_with("points "), entry.subject()))
  shown
}

// Returns the incident whose stretch the filter finds. `entries` is as for `state_of`.
pub fn incident(state: Ring, entries: [Entry], name: PinName, filter: Filter) -> Pin fails Refusal {
  first = entries.first_where(entry => filter.matches(entry))?.number else fail :no_match
  last = entries.last_where(entry => filter.matches(entry))?.number else fail :no_match
  stretch = Stretch { first, last }

  // A repeat is the incident as it was made, though less of the log may be left by now.
  for pin in state.pins.all {
    if pin.name == name and pin.stretch == stretch and pin.opening is not none { return pin }
  }

  from = known_from(state, first)
  Pin { name, stretch, opening: openings.summary(from, History.of(entries).latest(from, first)) }
}

// Why an incident may keep less than was asked.
pub type Warning =
  | earlier_gone(first: Number)
  | builds_on_broken(PinName)
  | later_gone(last: Number)
  | still_to_come(last: Number)
  | damaged(Damage)

pub Warning is Shown {
  fn text(self) -> Text {
    match self {
      :earlier_gone(first) =>
        "earlier events are gone, so the state before event {first} isn't known"
      :builds_on_broken(name) =>
        "{name} has lost an opening event, so some equipment may be left out"
      :later_gone(last) => "later events are gone, so the stretch ends at event {last}"
      :still_to_come(last) =>
        "events still to come aren't pinned, so the stretch ends at event {last}"
      :damaged(damage) => "{damage}"
    }
  }
}

// Returns the warnings for an incident on the stretch that the filter found, in the order that
// they're given. `entries` is as for `state_of`.
pub fn warnings(state: Ring, entries: [Entry], filter: Filter, stretch: Stretch) -> List<Warning> {
  Stretch { first, last } = stretch
  var found = List<Warning>()
  if first > 1 and not state.slots.has(:event(first - 1)) { found.push(:earlier_gone(first)) }
  for broken in broken_behind(state, first) { found.push(:builds_on_broken(broken.name)) }
  if is_next_gone(state, filter, last) { found.push(:later_gone(last)) }
  if last == state.position.newest
      and entries.last_where(entry => filter.matches(entry)) is some(newest)
      and reaches_beyond(filter, newest) {
    found.push(:still_to_come(last))
  }

  if state.damage() is some(damage) { found.push(:damaged(damage)) }
  found
}

// Whether the event after the last that matches is overwritten or lost, and might have matched too.
fn is_next_gone(state: Ring, filter: Filter, last: Number) -> Bool {
  last < state.position.newest and filter.to != last and not state.slots.has(:event(last + 1))
}

// Whether the filter has an end, and each end that it has lies beyond this event, which it matches.
fn reaches_beyond(filter: Filter, entry: Entry) -> Bool {
  if filter.to == entry.number { return false }
  if filter.until is none { filter.to is not none } else { filter.until != entry.time() }
}

// Returns those of the entries that the pin keeps, but for opening events that can't be vouched
// for.
pub fn kept_by(state: Ring, pin: Pin, take entries: List<Entry>) -> List<Entry> {
  from = known_from(state, pin.stretch.first)
  opening = Set.of(state.openings.of_pin(pin).filter(number => number >= from))
  entries.retain(entry => pin.stretch.has(entry.number) or opening.has(entry.number))
  entries
}

// How far to look back from an event. From there on, no piece of equipment's latest event is
// missing: the log is unbroken, or an incident has kept what mattered of it.
fn known_from(state: Ring, number: Number) -> Number {
  claim is_known(state, result, number)

  start = run_start(state, number)
  var from = start
  for pin in state.pins.all {
    if pin.opening is some(opening) and start <= pin.stretch.first <= number {
      if not state.openings.broken.has(pin.name) { from = min(from, opening.from) }
    }
  }

  from
}

// The incidents that a look back from this event would count, had they not lost an opening event.
fn broken_behind(state: Ring, number: Number) -> List<Pin> {
  start = run_start(state, number)
  state.pins.all.filter(
    pin => start <= pin.stretch.first <= number and state.openings.broken.has(pin.name)
  )
}

// The first of the unbroken run of events that leads up to this one.
fn run_start(state: Ring, number: Number) -> Number {
  claim result <= number and is_unbroken(state, result, number)

  var start = number
  for held in reverse state.numbers() {
    if held == start - 1 { start = held }
  }

  start
}
