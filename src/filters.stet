// Which events a command's options ask for.
import ./events { Entry, Word }
import ./slots { Number }

// The bounds are inclusive, and an event has to meet every one that's given.
pub data Filter {
  from: Number? = none,
  to: Number? = none,
  since: Moment? = none,
  until: Moment? = none,
  name: Word? = none,
}

pub fn Filter.matches(self, entry: Entry) -> Bool {
  if @from is some(from) and entry.number < from { return false }
  if @to is some(to) and entry.number > to { return false }
  if @name is some(name) and not entry.is_named(name) { return false }
  if @since is none and @until is none { return true }

  at = entry.time() else return false
  (@since else at) <= at <= (@until else at)
}
