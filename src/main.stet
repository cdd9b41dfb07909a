// The ringlog command. It reads the command line, calls the store and prints the answer.
import cli
import io
import printf
import system
import time
import ./events { Entry, Equipment, Event, Word }
import ./feed
import ./filters { Filter }
import ./headers { Capacity }
import ./inquiry
import ./pins { Pin, PinName, Pins, Stretch }
import ./ring { Ring }
import ./slots { max_number }
import ./store
import ./turns

// Once a ring has been created, it's only changed by writing a header or a slot. The store's claims
// say what those hold.
claim never uses files except [
  files.read,
  store.create,
  store.Writer.write,
  io.open_to_write,
  turns.wait_for_turn,
  turns.vouch,
  io.sync_parent,
]

claim never uses store.Writer.write except [store.Writer.write_copy, store.Writer.write_slot]
claim never uses store.Writer.write_copy except [store.Writer.write_header]

// No command goes for the file's lock out of turn.
claim never uses io.File.lock except [turns.wait_for_turn]

// The header is only read by these, each of which claims to lock the file first.
claim never uses store.read_header except [store.lock_to_write, store.read, store.status]

// Logs an interlocking's signal and points changes in a circular file of fixed size.
type Command =
  | create(file: cli.File, CreateOptions)  // make an empty ring file
  // log a change, and print its number once it's on the disk
  | append(file: cli.File, equipment: Equipment, name: Word, state: Word, AppendOptions)
  // log each line of standard input, as [TIME] EQUIPMENT NAME STATE, and print its number
  | feed(file: cli.File)
  | read(file: cli.File, ReadOptions)    // print events, oldest first
  | state(file: cli.File, StateOptions)  // print each signal's and points' latest event
  // keep the events from FIRST to LAST until the pin is released
  | pin(file: cli.File, name: PinName, first: EventNumber, last: EventNumber)
  // pin the stretch that the options find, and the state that it began in
  | incident(file: cli.File, name: PinName, IncidentOptions)
  // give a pin or an incident another name
  | rename(file: cli.File, old: PinName, new: PinName)
  | release(file: cli.File, name: PinName)  // remove a pin
  | status(file: cli.File)                  // show what the ring holds, and its pins

data CreateOptions {
  events: Capacity,  // how many events it holds, at 512 bytes each
}

data AppendOptions {
  at: time.Timestamp?,  // when it happened, as in 2027-01-06T09:30:00Z, if that wasn't now
}

data ReadOptions {
  from: EventNumber?,      // the first event to print
  to: EventNumber?,        // the last event to print
  since: time.Timestamp?,  // the earliest time to print, as in 2027-01-06T09:30:00Z
  until: time.Timestamp?,  // the latest time to print
  name: Word?,             // print only the events of the equipment with this name
  pin: PinName?,           // print only the events that this pin keeps
}
  where is_in_order(from, to), "--from is after --to",
    is_in_order(since, until), "--since is after --until"

data StateOptions {
  to: EventNumber?,        // the last event to count
  until: time.Timestamp?,  // stop at the last event whose time is no later than this
}

data IncidentOptions {
  from: EventNumber?,      // the first event to look at
  to: EventNumber?,        // the last event to look at
  since: time.Timestamp?,  // when it began, as in 2027-01-06T09:30:00Z
  until: time.Timestamp?,  // when it ended
}
  where (from else to) is not none or (since else until) is not none,
    "give --since, --until, --from or --to",
    is_in_order(from, to), "--from is after --to",
    is_in_order(since, until), "--since is after --until"

fn is_in_order<T: Ordered>(low: T?, high: T?) -> Bool {
  not (low is some(first) and high is some(last) and last < first)
}

type EventNumber = Int where 1 <= it <= max_number

Command is cli.Cli
AppendOptions is cli.Cli { at as "--at TIME" }

ReadOptions is cli.Cli {
  from as "--from NUMBER",
  to as "--to NUMBER",
  since as "--since TIME",
  until as "--until TIME",
  name as "--name NAME",
  pin as "--pin NAME"
}

StateOptions is cli.Cli { to as "--to NUMBER", until as "--until TIME" }

IncidentOptions is cli.Cli {
  from as "--from NUMBER", to as "--to NUMBER", since as "--since TIME", until as "--until TIME"
}

CreateOptions is cli.Cli { events as "--events COUNT" }

const exit_refused: u8 = 1
const exit_failed: u8 = 2
const exit_damaged: u8 = 3

fn run(command: Command) {
  match command {
    :create(file, options) => store.create(file.path(), options.events)
    :append(file, equipment, name, state, options) => {
      event = Event { at: options.at?.moment() else Clock.now(), equipment, name, state }
      Console.print("{store.append(file.path(), event.payload())}")
    }
    :feed(file) => feed.run(file.path())
    :read(file, options) => print_events(file.path(), options)
    :state(file, options) => print_state(file.path(), options)
    :pin(file, name, first, last) => {
      if first > last { fail cli.invalid("ringlog", "FIRST is after LAST") }
      store.pin(file.path(), Pin { name, stretch: Stretch { first, last } })
    }
    :incident(file, name, options) => make_incident(file.path(), name, options)
    :rename(file, old_name, new_name) => store.rename(file.path(), old_name, new_name)
    :release(file, name) => store.release(file.path(), name)
    :status(file) => print_status(file.path())
  }
}

fn print_events(path: Path, options: ReadOptions) {
  ReadOptions { from, to, since, until, name, .. } = options
  filter = Filter { from, to, since: since?.moment(), until: until?.moment(), name }
  (state, entries) = store.read(
    path,
    entry => filter.matches(entry),
  ) catch store.SalvagedEvents(salvaged) {
    print_salvaged(salvaged, options.pin)
    fail Incomplete { reason: salvaged.reason }
  }

  if options.pin is some(pin_name) {
    pin = state.pins.named(pin_name) catch refusal {
      let_damage_outrank(state, "{refusal}")
      fail refusal
    }

    print_entries(inquiry.kept_by(state, pin, entries))
  } else {
    print_entries(entries)
  }

  fail_if_damaged(state)
}

fn print_salvaged(salvaged: store.SalvagedEvents, pin_name: PinName?) {
  name = pin_name else return print_entries(salvaged.entries)
  pin = salvaged.pins.named(name) catch _ { return warn("no pin named {name} was found") }
  print_entries(salvaged.entries.filter(entry => pin.stretch.has(entry.number)))
}

fn print_state(path: Path, options: StateOptions) {
  to = options.to else max_number
  (state, entries) = store.read(
    path,
    entry => entry.number <= to,
  ) catch store.SalvagedEvents(salvaged) {
    fail salvaged.reason
  }

  filter = Filter { to, until: options.until?.moment() }
  shown = inquiry.state_of(state, entries, filter) catch refusal {
    let_damage_outrank(state, "{refusal}")
    fail refusal
  }

  print_entries(shown)
  fail_if_damaged(state)
}

fn make_incident(path: Path, name: PinName, options: IncidentOptions) {
  IncidentOptions { from, to, since, until } = options
  filter = Filter { from, to, since: since?.moment(), until: until?.moment() }
  (pin, state, entries) = store.incident(path, name, filter)
  Console.print("pin {pin}")
  for warning in inquiry.warnings(state, entries, filter, pin.stretch) { warn("{warning}") }
}

fn print_entries(entries: [Entry]) {
  for entry in entries {
    // The file may have come from someone else.
    Console.print("{entry.number} {printf.replace_control_chars(entry.payload.utf8_lossy())}")
  }
}

fn print_status(path: Path) {
  state = store.status(path) catch store.SalvagedPins(salvaged) {
    print_pins(salvaged.pins)
    fail Incomplete { reason: salvaged.reason }
  }

  Console.print("capacity {state.slots.size - 1}")
  Console.print("events {state.numbers().size}")
  Console.print("next {state.position.newest + 1}")
  Console.print("pinned {state.numbers().count(number => state.protects(number))}")
  print_pins(state.pins)
  fail_if_damaged(state)
}

fn print_pins(held: Pins) {
  for pin in held.all { Console.print("pin {pin}") }
}

// What was printed is only what could be salvaged.
data Incomplete { reason: store.Unusable }

fn fail_if_damaged(state: Ring) {
  if state.damage() is some(damage) { fail damage }
}

// In a damaged ring a refusal is still reported, but the damage decides the exit code.
fn let_damage_outrank(state: Ring, refusal: Str) {
  damage = state.damage() else return
  warn(refusal)
  fail damage
}

fn warn(message: Str) { Log.line("ringlog: {system.unquoted_line(message)}") }

fn report(exit_code: u8, message: Str) -> u8 {
  io.report(exit_code, "ringlog: {system.unquoted_line(message)}")
}

fn main() -> u8 {
  command = cli.read<Command>("ringlog", reject_repeats: true) catch e { return cli.report(e) }
  run(command) catch e {
    return match e {
      ring.Refusal(reason) => report(exit_refused, "{reason}")
      pins.PinRefusal(reason) => report(exit_refused, "{reason}")
      inquiry.Refusal(reason) => report(exit_refused, "{reason}")
      store.NotHeld(refusal) =>
        report(exit_refused, "nothing was pinned, since the ring doesn't hold {refusal.missing}")
      feed.BadLine(line) => report(exit_failed, "line {line.number}: {line.problem.message}")
      cli.Error(error) => cli.report(error)
      io.Error(error) => report(exit_failed, error.unquoted())
      ring.Damage(damage) => report(exit_damaged, "{damage}")
      store.Unusable(reason) => report(exit_damaged, "the file can't be used: {reason}")
      Incomplete(output) =>
        report(exit_damaged, "the file can't be used: {output.reason}. Events may be missing")
    }
  }

  0
}
