// Mixes damage to slots with power cuts and disk errors, on generated steps, and checks after each
// that no harm was done beyond the damage itself. Each event's payload says which step logged it.
import io
import random
import ./disks { garbling_disk }
import ./events { Entry }
import ./filters { Filter }
import ./inquiry
import ./pins { Pin, PinName, Pins, Stretch }
import ./ring { Ring }
import ./ring_file { scribble_on_slot, slot_at }
import ./slots { Number, Record, SlotIndex }
import ./store

with Fs, Disk, FileInfo, FileControl = garbling_disk()

// What the store shows, and the bytes behind it.
data View { events: List<Entry>, lost: List<Stretch>, state: Ring, spare: Int, bytes: List<u8> }

fn look() -> View {
  (state, events) = store.read("ring", _ => true)
  bytes = io.read("ring")
  View { events, lost: state.lost(), state, spare: state.position.spare, bytes }
}

fn View.holds(self, number: Int) -> Bool { @events.any(event => event.number == number) }
fn View.calls_lost(self, number: Int) -> Bool { @lost.any(stretch => stretch.has(number)) }
fn View.slot_count(self) -> Int { (@bytes.size - slot_at(0)) / 512 }
fn View.slot(self, index: Int) -> [u8] { @bytes[slot_at(index)..slot_at(index + 1)] }
fn View.record(self, index: Int) -> Record? { slots.decode(@slot(index), SlotIndex(index)) }

fn View.has_lost_a_pinned_event(self) -> Bool {
  not @state.openings.broken.is_empty()
    or @state.pins.all.any(pin => any number in pin.stretch.first..=pin.stretch.last {
      not @holds(number)
    })
}

// An append that finishes leaves the end marker, and none of the blanks that it wrote.
fn View.has_unfinished_append(self) -> Bool {
  @record(@spare) is not some(:end(_))
    or any index in 0..@slot_count() { @record(index) is some(:blank(at)) and at.newest > 0 }
}

// Whether any whole slot shows that the log has reached this number.
fn View.records(self, number: Int) -> Bool {
  any index in 0..@slot_count() {
    @record(index) is some(:blank(at) | :event(at, _) | :end(at)) and at.newest >= number
  }
}

// What the store has promised so far.
data Promises {
  events: List<Entry> = [],  // acknowledged, and not yet given up
  newest: Number = 0,
  overwritten: Number = 0,
  seen: Map<Number, Entry> = Map(),          // every event that the ring has ever shown
  incidents: List<(Pin, List<Entry>)> = [],  // each with its opening events as it was made
  undoable: Undoable? = none,
}

// How things stood before an interrupted change to the pins. A power cut can bring that back, until
// a command has finished.
data Undoable { pins: Pins, incidents: List<(Pin, List<Entry>)> }

// Returns whether this command's power cut has undone such a change.
fn Promises.follow_undo(edit self, before: View, after: View, has_lost_power: Bool) -> Bool {
  if after.state.pins == before.state.pins { return false }
  earlier = replace(edit @undoable, Undoable { pins: before.state.pins, incidents: @incidents })
  undoable = earlier else return false
  if not has_lost_power or after.state.pins != undoable.pins { return false }
  @incidents = undoable.incidents
  true
}

// An incident shows only its own opening events, and is called broken just if one of them is gone.
fn Promises.check_incidents(edit self, view: View) {
  @incidents.retain(((pin, _)) => view.state.pins.all.has(pin))
  for pin in view.state.pins.all {
    shown = inquiry.kept_by(view.state, pin, view.events)
      .filter(event => not pin.stretch.has(event.number))
    if @incidents.first_where(((other, _)) => other == pin) is some((_, opening)) {
      left = opening.filter(event => view.events.has(event))
      expect left.all(event => view.state.protects(event.number))
      expect view.state.openings.broken.has(pin.name) == (left != opening)
      expect if left == opening { shown == opening } else { shown.all(event => left.has(event)) }
    } else {
      expect shown.size == (pin.opening?.count else 0)
      @incidents.push((pin, shown))
    }
  }
}

// A rename adds and removes no event, though a power cut may undo an unacknowledged append. The
// event which that had given up can then come back, in the slot that was the spare.
fn Promises.check_events_across_rename(self, before: View, after: View) {
  newest = before.state.position.newest
  is_undone = newest > @newest and not after.holds(newest)
  for event in after.events.filter(event => not before.events.has(event)) {
    expect is_undone
      and @seen.get(event.number) == event
      and after.state.slots[before.spare] == :event(event.number)
  }

  expect before.events.all(event => after.events.has(event) or not @events.has(event))
}

// A rename frees no event, and an incident is held to the same promises under its new name.
fn Promises.check_rename(edit self, before: View, after: View, name: PinName, new_name: PinName) {
  for event in before.events {
    expect after.state.protects(event.number) == before.state.protects(event.number)
  }

  if after.state.pins == before.state.pins { return }
  @incidents.retain(((pin, _)) => pin.name != new_name)
  for edit incident in @incidents {
    if incident.0.name == name { incident.0.name = new_name }
  }
}

// No state shows an event that a later one had replaced, even if that one is gone.
fn Promises.check_states(edit self, view: View) {
  for event in view.events { @seen[event.number] = event }
  for last in view.events {
    for shown in inquiry.state_of(view.state, view.events, Filter { to: last.number }) {
      for number in shown.number + 1..=last.number {
        expect @seen.get(number) is some(later) and later.subject() != shown.subject()
      }
    }
  }
}

// Every event that was acknowledged reads back, or is named as lost until its turn has passed.
fn Promises.check(self, view: View) {
  for event in @events {
    has_had_its_turn = event.number <= @overwritten and not view.state.protects(event.number)
    expect view.events.has(event)
      or (not view.holds(event.number) and (view.calls_lost(event.number) or has_had_its_turn))
  }

  expect view.events.all(event => not view.calls_lost(event.number))
  expect every i in 1..view.events.size { view.events[i - 1].number < view.events[i].number }
}

// The one limit that NOTES.md gives: a number that no whole slot records may be used again.
fn Promises.forget_unrecorded(edit self, view: View) {
  while @newest > 0 and not view.records(@newest) { @newest -= 1 }
  newest = @newest
  @events.retain(event => event.number <= newest)
}

fn spoil_a_slot(edit rng: random.Rng, edit promises: Promises, before: View) {
  index = rng.below(before.slot_count())
  scribble_on_slot(index, offset: rng.below(500))
  promises.forget_unrecorded(look())
}

fn run_a_command(edit rng: random.Rng, edit promises: Promises, before: View, step: Int) {
  fault = rng.below(6)
  if fault < 2 { Disk.power_loss_after = rng.below(10) }
  if fault == 2 { Disk.failing_changes = [rng.below(10)] }

  name = PinName("pin{rng.below(2)}")
  new_name = PinName("pin{rng.below(2)}")
  action = rng.below(8)
  var is_interrupted = false
  {
    if action == 0 and not before.events.is_empty() {
      first = before.events[rng.below(before.events.size)].number
      store.pin("ring", Pin { name, stretch: Stretch { first, last: first + rng.below(2) } })
    } else if action == 1 {
      store.release("ring", name)
    } else if action == 2 {
      number = rng.choice(before.events)?.number
      _ = store.incident("ring", name, Filter { from: number, to: number })
    } else if action == 3 {
      store.rename("ring", name, new_name)
    } else {
      payload = slots.Payload("noon signal S{rng.below(3)} step-{step}".into_bytes())
      number = store.append("ring", payload)
      expect number > promises.newest
      promises.newest = number
      promises.events.push(Entry { number, payload })
    }
  } catch e {
    match e {
      io.Error(_) => {
        expect fault <= 2
        is_interrupted = true
      }
      store.Unusable(reason) => panic("{reason}")
      else => {}  // The model's tests check the refusals.
    }
  }

  Disk.failing_changes = []
  if fault < 2 { Disk.restart(rng.below(256)) }
  after = look()
  if not is_interrupted { promises.undoable = none }
  are_pins_undone = is_interrupted and promises.follow_undo(before, after, fault < 2)
  if action == 3 {
    promises.check_events_across_rename(before, after)
    if not are_pins_undone { promises.check_rename(before, after, name, new_name) }
  }

  // At most one event has gone, and it's the oldest that wasn't pinned.
  oldest = before.events.first_where(event => not before.state.protects(event.number))
  gone = before.events.filter(
    event => not after.events.has(event)
      and (promises.events.has(event) or before.state.protects(event.number))
  )
  if gone.first() is some(event) {
    expect gone.size == 1 and event == oldest
    promises.events.retain(other => other != event)
  }

  if oldest is some(event) and not after.holds(event.number) {
    promises.overwritten = max(promises.overwritten, event.number)
  }

  if before.has_lost_a_pinned_event() and after.has_lost_a_pinned_event() {
    for index in 0..before.slot_count() {
      if before.record(index) is none and index != before.spare {
        expect after.slot(index) == before.slot(index)
      }
    }
  }

  // A power cut can garble the last record of an event that was already lost. But a blank takes
  // that record over, unless damaged slots are being kept, or an earlier append was interrupted
  // too.
  has_no_blank = before.has_lost_a_pinned_event() or before.has_unfinished_append()
  if fault < 2 and has_no_blank and not before.holds(promises.newest) {
    promises.forget_unrecorded(after)
  }
}

fn check_steps(seed: u16) {
  var rng = random.new(seed), promises = Promises {}
  store.create("ring", 1 + rng.below(10))
  size = look().bytes.size
  for step in 0..100 {
    if rng.below(6) == 0 {
      spoil_a_slot(edit rng, edit promises, look())
    } else {
      run_a_command(edit rng, edit promises, look(), step)
    }

    view = look()
    promises.check(view)
    promises.check_incidents(view)
    promises.check_states(view)
    expect view.bytes.size == size
  }
}

test "damage, power cuts and disk errors together take only what was damaged" (seed: u16) {
  check_steps(seed)
}

test "a power cut during a rename undoes only what a disk error had interrupted" {
  check_steps(each(41, 721, 50614))  // These undo an append, an incident and an end marker.
}
