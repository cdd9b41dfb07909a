// Works out how the signals and points stood at an event. It uses no ports.
import ./events { Entry }
import ./filters { Filter }
import ./history { History }
import ./ring { Ring }
import ./slots { Number }

pub type Refusal = no_match | next_is_missing(Number)

pub Refusal is Shown {
  fn text(self) -> Text {
    match self {
      :no_match => "no event in the ring matches"
      :next_is_missing(number) =>
        "the state isn't known, since the event after {number} is overwritten or lost"
    }
  }
}

// Returns each piece of equipment's latest event, as of the last one that the filter matches.
// `entries` has the ring's events in order, at least as far as the filter's `to`.
pub fn state_of(state: Ring, entries: [Entry], filter: Filter) -> List<Entry> fails Refusal {
  last = entries.last_where(entry => filter.matches(entry))?.number else fail :no_match

  // The next event might have matched too, had it been here.
  if last < state.position.newest and filter.to != last and not state.slots.has(:event(last + 1)) {
    fail :next_is_missing(last)
  }

  latest = Set.of(History.of(entries).latest(run_start(state, last), last + 1))
  var shown = entries.filter(entry => latest.has(entry.number))
  shown.sort_by(entry => (entry.subject().starts_with("points "), entry.subject()))
  shown
}

// The first of the unbroken run of events that leads up to this one.
fn run_start(state: Ring, number: Number) -> Number {
  var start = number
  for held in reverse state.numbers() {
    if held == start - 1 { start = held }
  }

  start
}
