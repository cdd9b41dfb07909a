// Mixes damage to slots with power cuts and disk errors, on generated steps, and checks after each
// that no harm was done beyond the damage itself. Each event's payload says which step logged it.
// The rules and the headings that comments cite are in NOTES.md.
import io
import random
import ./disks { garbling_disk }
import ./events { Entry }
import ./filters { Filter }
import ./inquiry
import ./pins { Pin, PinName, Pins, Stretch }
import ./ring { Ring }
import ./ring_file { scribble_on_slot, slot_at }
import ./slots { Number, Payload, Record, SlotIndex }
import ./store

with Fs, Disk, FileInfo, FileControl = garbling_disk()

// What the store shows, and the bytes behind it.
data View { events: List<Entry>, lost: List<Stretch>, state: Ring, spare: Int, bytes: List<u8> }

fn look() -> View {
  (state, events) = store.read("ring", _ => true)
  bytes = io.read("ring")
  View { events, lost: state.lost(), state, spare: state.position.spare, bytes }
}

fn View.holds(self, number: Int) -> Bool { @events.any(event => event.number == number) }
fn View.calls_lost(self, number: Int) -> Bool { @lost.any(stretch => stretch.has(number)) }
fn View.slot_count(self) -> Int { (@bytes.size - slot_at(0)) / 512 }
fn View.slot(self, index: Int) -> [u8] { @bytes[slot_at(index)..slot_at(index + 1)] }
fn View.record(self, index: Int) -> Record? { slots.decode(@slot(index), SlotIndex(index)) }

fn View.has_lost_a_pinned_event(self) -> Bool {
  not @state.openings.broken.is_empty()
    or @state.pins.all.any(pin => any number in pin.stretch.first..=pin.stretch.last {
      not @holds(number)
    })
}

// An append that finishes leaves the end marker, and none of the blanks that it wrote.
fn View.has_unfinished_append(self) -> Bool {
  @record(@spare) is not some(:end(_))
    or any index in 0..@slot_count() { @record(index) is some(:blank(at)) and at.newest > 0 }
}

// Whether any whole slot shows that the log has reached this number.
fn View.records(self, number: Int) -> Bool {
  any index in 0..@slot_count() {
    @record(index) is some(:blank(at) | :event(at, _) | :end(at)) and at.newest >= number
  }
}

// Drawing a command, and running it.

type Command =
  | append(Payload)
  | pin(Pin)
  | incident(PinName, on: Number?)
  | rename(PinName, to: PinName)
  | release(PinName)

// `after` is how many changes to the disk go through first.
type Fault = no_fault | power_cut(after: Int) | disk_error(after: Int)

// A refusal counts as finished. The model's tests check those.
type Outcome = logged(Entry) | finished | interrupted

data Attempt { command: Command, fault: Fault, outcome: Outcome, before: View, after: View }

fn draw_fault(edit rng: random.Rng) -> Fault {
  match rng.below(6) {
    0 | 1 => :power_cut(rng.below(10))
    2 => :disk_error(rng.below(10))
    else => :no_fault
  }
}

fn draw_command(edit rng: random.Rng, events: [Entry], step: Int) -> Command {
  name = PinName("pin{rng.below(2)}")
  new_name = PinName("pin{rng.below(2)}")
  match rng.below(8) {
    0 if not events.is_empty() => {
      first = events[rng.below(events.size)].number
      :pin(Pin { name, stretch: Stretch { first, last: first + rng.below(2) } })
    }
    1 => :release(name)
    2 => :incident(name, rng.choice(events)?.number)
    3 => :rename(name, new_name)
    else => :append("noon signal S{rng.below(3)} step-{step}".into_bytes())
  }
}

fn perform(command: Command) -> Outcome {
  match command {
    :append(payload) => return :logged(Entry { number: store.append("ring", payload), payload })
    :pin(pin) => store.pin("ring", pin)
    :incident(name, number) => _ = store.incident("ring", name, Filter { from: number, to: number })
    :rename(name, new_name) => store.rename("ring", name, new_name)
    :release(name) => store.release("ring", name)
  }

  :finished
}

fn run_a_command(edit rng: random.Rng, step: Int) -> Attempt {
  before = look()
  fault = draw_fault(edit rng)
  command = draw_command(edit rng, before.events, step)
  match fault {
    :no_fault => {}
    :power_cut(after) => Disk.power_loss_after = after
    :disk_error(after) => Disk.failing_changes = [after]
  }

  outcome = perform(command) catch e {
    match e {
      io.Error(_) => :interrupted
      store.Unusable(reason) => panic("{reason}")
      else => :finished
    }
  }

  Disk.failing_changes = []
  if fault is :power_cut(_) { Disk.restart(rng.below(256)) }
  Attempt { command, fault, outcome, before, after: look() }
}

// What the store has promised so far.
data Promises {
  events: List<Entry> = [],  // acknowledged, and not yet given up
  newest: Number = 0,
  overwritten: Number = 0,
  seen: Map<Number, Entry> = Map(),          // every event that the ring has ever shown
  incidents: List<(Pin, List<Entry>)> = [],  // each with its opening events as it was made
  undoable: Undoable? = none,
  excused: Set<Undone> = Set(),  // what a power cut has undone during a rename
}

// What each command is held to.

fn Promises.check_command(edit self, attempt: Attempt) {
  if attempt.outcome is :interrupted { expect attempt.fault is not :no_fault }
  if attempt.outcome is :logged(event) { @check_number_is_new(event) }

  are_pins_undone = @follow_undone_pins(attempt)
  if attempt.command is :rename(name, new_name) {
    @check_rename_keeps_the_events(attempt)
    @check_rename_frees_nothing(attempt, are_pins_undone)
    if not are_pins_undone { @follow_rename(attempt, name, new_name) }
  }

  @check_only_the_oldest_goes(attempt)
  check_remains_are_kept(attempt)
  if @may_have_garbled_the_last_record(attempt) { @forget_unrecorded(attempt.after) }
}

// Rule 2.
fn Promises.check_number_is_new(edit self, event: Entry) {
  expect event.number > @newest
  @newest = event.number
  @events.push(event)
}

// Rule 7: a rename removes no acknowledged event, and adds none.
fn Promises.check_rename_keeps_the_events(edit self, attempt: Attempt) {
  Attempt { before, after, .. } = attempt
  expect before.events.all(event => after.events.has(event) or not @events.has(event))
  for event in after.events.filter(event => not before.events.has(event)) {
    @excused.add(@undone_to_bring_back(event, attempt) else panic("a rename added an event"))
  }
}

// Rules 5 and 7: the same events are pinned after a rename.
fn Promises.check_rename_frees_nothing(edit self, attempt: Attempt, are_pins_undone: Bool) {
  Attempt { before, after, .. } = attempt
  for event in before.events {
    if after.state.protects(event.number) != before.state.protects(event.number) {
      expect are_pins_undone
      @excused.add(:change_to_pins)
    }
  }
}

// Rule 6: an incident is held to the same promises under its new name.
fn Promises.follow_rename(edit self, attempt: Attempt, name: PinName, new_name: PinName) {
  if attempt.after.state.pins == attempt.before.state.pins { return }
  @incidents.retain(((pin, _)) => pin.name != new_name)
  for edit incident in @incidents {
    if incident.0.name == name { incident.0.name = new_name }
  }
}

// Rules 3 and 4: of the acknowledged and the pinned events, at most one goes, and it's the oldest
// that wasn't pinned.
fn Promises.check_only_the_oldest_goes(edit self, attempt: Attempt) {
  Attempt { before, after, .. } = attempt
  oldest = before.events.first_where(event => not before.state.protects(event.number))
  gone = before.events.filter(
    event => not after.events.has(event)
      and (@events.has(event) or before.state.protects(event.number))
  )
  if gone.first() is some(event) {
    expect gone.size == 1 and event == oldest
    @events.retain(other => other != event)
  }

  if oldest is some(event) and not after.holds(event.number) {
    @overwritten = max(@overwritten, event.number)
  }
}

// "Damage": while a pinned event is lost, no damaged slot is written but the end marker's.
fn check_remains_are_kept(attempt: Attempt) {
  Attempt { before, after, .. } = attempt
  if not (before.has_lost_a_pinned_event() and after.has_lost_a_pinned_event()) { return }
  for index in 0..before.slot_count() {
    if before.record(index) is none and index != before.spare {
      expect after.slot(index) == before.slot(index)
    }
  }
}

// The exceptions to those promises.

// "Interrupted commands": a second crash can undo what an interrupted command did.
type Undone = append | end_marker | change_to_pins

// An append that's undone may bring back the event that it had given up, in the slot that was the
// spare. If damage has taken its own event, it's the end marker that's undone. Returns none if
// neither explains this event.
fn Promises.undone_to_bring_back(self, event: Entry, attempt: Attempt) -> Undone? {
  Attempt { fault, before, after, .. } = attempt
  newest = before.state.position.newest
  is_undone = fault is :power_cut(_) and newest > @newest and not after.holds(newest)
  was_given_up =
    @seen.get(event.number) == event and after.state.slots[before.spare] == :event(event.number)
  if not (is_undone and was_given_up) { return none }
  if before.holds(newest) { :append } else { :end_marker }
}

// How things stood before an interrupted change to the pins.
data Undoable { pins: Pins, incidents: List<(Pin, List<Entry>)> }

// A power cut can bring back just those pins, until a command has finished. Returns whether it has,
// and their incidents are then held to their old promises.
fn Promises.follow_undone_pins(edit self, attempt: Attempt) -> Bool {
  Attempt { fault, outcome, before, after, .. } = attempt
  if outcome is not :interrupted {
    @undoable = none
    return false
  }

  if after.state.pins == before.state.pins { return false }
  earlier = replace(edit @undoable, Undoable { pins: before.state.pins, incidents: @incidents })
  undoable = earlier else return false
  if fault is not :power_cut(_) or after.state.pins != undoable.pins { return false }
  @incidents = undoable.incidents
  true
}

// "Limits": a number that no whole slot records may be given out again.
fn Promises.forget_unrecorded(edit self, view: View) {
  while @newest > 0 and not view.records(@newest) { @newest -= 1 }
  newest = @newest
  @events.retain(event => event.number <= newest)
}

// The same limit: a power cut can take the end marker after damage has taken the newest event. But
// a blank takes that record over, unless damaged slots are being kept, or an earlier append was
// interrupted too.
fn Promises.may_have_garbled_the_last_record(self, attempt: Attempt) -> Bool {
  Attempt { fault, before, .. } = attempt
  has_no_blank = before.has_lost_a_pinned_event() or before.has_unfinished_append()
  fault is :power_cut(_) and has_no_blank and not before.holds(@newest)
}

// What the ring is held to after every step.

// Rules 1 and 3: each acknowledged event reads back, or is named as lost until its turn has passed.
fn Promises.check_events(self, view: View) {
  for event in @events {
    has_had_its_turn = event.number <= @overwritten and not view.state.protects(event.number)
    expect view.events.has(event)
      or (not view.holds(event.number) and (view.calls_lost(event.number) or has_had_its_turn))
  }

  expect view.events.all(event => not view.calls_lost(event.number))
  expect every i in 1..view.events.size { view.events[i - 1].number < view.events[i].number }
}

// Rule 6: an incident shows only its own opening events, and is called broken just if one is gone.
fn Promises.check_incidents(edit self, view: View) {
  @incidents.retain(((pin, _)) => view.state.pins.all.has(pin))
  for pin in view.state.pins.all {
    shown = inquiry.kept_by(view.state, pin, view.events)
      .filter(event => not pin.stretch.has(event.number))
    if @incidents.first_where(((other, _)) => other == pin) is some((_, opening)) {
      left = opening.filter(event => view.events.has(event))
      expect left.all(event => view.state.protects(event.number))
      expect view.state.openings.broken.has(pin.name) == (left != opening)
      expect if left == opening { shown == opening } else { shown.all(event => left.has(event)) }
    } else {
      expect shown.size == (pin.opening?.count else 0)
      @incidents.push((pin, shown))
    }
  }
}

// Rule 11: no state shows an event that a later one had replaced, even if that one is gone.
fn Promises.check_states(edit self, view: View) {
  for event in view.events { @seen[event.number] = event }
  for last in view.events {
    for shown in inquiry.state_of(view.state, view.events, Filter { to: last.number }) {
      for number in shown.number + 1..=last.number {
        expect @seen.get(number) is some(later) and later.subject() != shown.subject()
      }
    }
  }
}

// Returns what had to be excused.
fn check_steps(seed: u16) -> Set<Undone> {
  var rng = random.new(seed), promises = Promises {}
  store.create("ring", 1 + rng.below(10))
  created = look()
  for step in 0..100 {
    if rng.below(6) == 0 {
      index = rng.below(created.slot_count())
      scribble_on_slot(index, offset: rng.below(500))
      promises.forget_unrecorded(look())
    } else {
      promises.check_command(run_a_command(edit rng, step))
    }

    view = look()
    promises.check_events(view)
    promises.check_incidents(view)
    promises.check_states(view)
    expect view.bytes.size == created.bytes.size  // Rule 8.
  }

  promises.excused
}

test "damage, power cuts and disk errors together take only what was damaged" (seed: u16) {
  _ = check_steps(seed)
}

// Few seeds reach these. If the draws change, new ones have to be found.
test "a power cut during a rename undoes only what a disk error had interrupted" {
  (seed, undone) = each<(u16, Undone)>((41, :append), (721, :change_to_pins), (50614, :end_marker))
  expect check_steps(seed).has(undone)
}
