// Compares the store with a plain list of events, written from the spec's words, on generated
// steps. Any step may be hit by a fault, after which the file has to match the model from before
// the step or from after it.
import io
import random
import ./disks { garbling_disk }
import ./filters { Filter }
import ./inquiry
import ./pins { Pin, PinName, Stretch }
import ./slots
import ./store

with Fs, Disk, FileInfo, FileControl = garbling_disk()

type Name = a | b | c
type Small = Int where 0 <= it <= 3
type Operation = Int where 0 <= it <= 8

// A pin ends `age` events before the newest, and covers `more` events before that too. A feed
// appends through one Appender for the whole run, which remembers the ring while others change it.
// An incident looks among the same events as a pin, for those that are no later than `until`.
type Action =
  | append
  | feed
  | pin(Name, age: Small, more: Small)
  | incident(Name, age: Small, more: Small, until: Small)
  | rename(Name, to: Name)
  | release(Name)

type Fault = no_fault | power_cut(after: Operation, seed: u8) | disk_error(after: Operation)
data Step { action: Action, fault: Fault }
type Steps = List<Step> where it.size <= 40

// An event's number decides its time and its equipment. Times go back and forth, and some equipment
// seldom changes. The subjects are in the order that a state lists them.
const subjects: List<Text> = ["signal A", "signal B", "points A", "points C"]

fn second_of(number: Int) -> Int { number * number % 7 % 4 }
fn subject_of(number: Int) -> Int { [0, 2, 0, 0, 1, 2, 2, 0, 3, 0, 2][number % 11] }

fn payload_of(number: Int) -> slots.Payload {
  "{Moment.from_seconds(second_of(number))} {subjects[subject_of(number)]} {number}".into_bytes()
}

data ModelPin { name: Text, first: Int, last: Int, opening: List<Int>? = none }
data Model { events: List<Int> = [], newest: Int = 0, pins: List<ModelPin> = [] }

fn Model.is_pinned(self, number: Int) -> Bool {
  @pins.any(pin => pin.first <= number <= pin.last or pin.opening?.has(number) == true)
}

// The events that count when looking back from this one.
fn Model.behind(self, number: Int) -> List<Int> {
  var counted = List<Int>(), at = number
  while @events.has(at) {
    counted.push(at)
    for pin in @pins {
      if pin.first == at and pin.opening is some(opening) { counted.extend(opening) }
    }

    at -= 1
  }

  counted
}

fn latest_of(numbers: [Int]) -> List<Int> {
  [0, 1, 2, 3].filter_map(subject => numbers.filter(number => subject_of(number) == subject).max())
}

// Returns none if it has to be refused.
fn Model.state(self, to: Int, until: Int) -> List<Int>? {
  last = try @events.filter(number => number <= to and second_of(number) <= until).max()
  if last + 1 <= min(to, @newest) and not @events.has(last + 1) { return none }
  shown = latest_of(@behind(last))
  if shown.any(number => second_of(number) > until) { none } else { shown }
}

fn Model.stretch(self, age: Int, more: Int) -> (Int, Int) {
  (max(@newest - age - more, 1), max(@newest - age, 1))
}

// Returns the state after the action, or none if it has to be refused.
fn Model.after(self, action: Action, capacity: Int) -> Model? {
  var next = copy self
  match action {
    :append | :feed => {
      if @events.size == capacity {
        next.events.remove(try @events.find_where(number => not @is_pinned(number)))
      }

      next.newest += 1
      next.events.push(next.newest)
    }
    :pin(name, age, more) => {
      (first, last) = @stretch(age, more)
      if @events.count(number => first <= number <= last) != last - first + 1 { return none }
      if @pins.has(ModelPin { name: name.name, first, last }) { return next }
      if @pins.any(pin => pin.name == name.name) { return none }
      next.pins.push(ModelPin { name: name.name, first, last })
    }
    :incident(name, age, more, until) => {
      (from, to) = @stretch(age, more)
      matching = @events.filter(number => from <= number <= to and second_of(number) <= until)
      (first, last) = (try matching.min(), try matching.max())
      if @events.count(number => first <= number <= last) != last - first + 1 { return none }
      if @pins.first_where(pin => pin.name == name.name) is some(other) {
        is_repeat = other.opening is not none and (other.first, other.last) == (first, last)
        return if is_repeat { next } else { none }
      }

      opening = latest_of(@behind(first).filter(number => number < first)).sorted()
      next.pins.push(ModelPin { name: name.name, first, last, opening })
    }
    :rename(name, to) => {
      renamed = try @pins.first_where(pin => pin.name == name.name)
      if @pins.first_where(pin => pin.name == to.name) is some(other) {
        if (other.first, other.last) != (renamed.first, renamed.last) { return none }
        if other.opening?.any(number => renamed.opening?.has(number) != true) == true {
          return none
        }
      }

      next.pins = @pins
        .filter(pin => pin == renamed or pin.name != to.name)
        .map(pin => if pin == renamed { ModelPin { ..pin, name: to.name } } else { pin })
    }
    :release(name) => next.pins.remove(try @pins.find_where(pin => pin.name == name.name))
  }

  next
}

fn perform(action: Action, model: Model, edit appender: store.Appender) {
  match action {
    :append => {
      number = store.append("ring", payload_of(model.newest + 1))
      expect number == model.newest + 1
    }
    :feed => {
      numbers = appender.append("ring", [payload_of(model.newest + 1)])
      expect numbers == [model.newest + 1]
    }
    :pin(name, age, more) => {
      (first, last) = model.stretch(age, more)
      store.pin("ring", Pin { name: name.name, stretch: Stretch { first, last } })
    }
    :incident(name, age, more, until) => {
      (from, to) = model.stretch(age, more)
      _ = store.incident("ring", name.name, Filter { from, to, until: Moment.from_seconds(until) })
    }
    :rename(name, to) => store.rename("ring", name.name, to.name)
    :release(name) => store.release("ring", name.name)
  }
}

fn observed() -> Model {
  (state, entries) = store.read("ring", _ => true)
  expect entries.all(entry => entry.payload == payload_of(entry.number))
  expect not state.slots.has(:damaged) and state.lost() == [] and state.openings.broken == []
  Model {
    events: entries.map(entry => Int(entry.number)),
    newest: state.position.newest,
    pins: state.pins.all.map(pin => {
      Stretch { first, last } = pin.stretch
      kept = inquiry.kept_by(state, pin, entries).map(entry => Int(entry.number))
      before = kept.filter(number => number < first)
      expect before.size == (pin.opening?.count else 0)
        and kept.size == before.size + last - first + 1
      ModelPin { name: pin.name, first, last, opening: pin.opening.map(_ => copy before) }
    }),
  }
}

fn check_states(model: Model) {
  (state, entries) = store.read("ring", _ => true)
  for to in model.events + model.events.map(number => number + 1) {
    for until in [1, 3] {
      filter = Filter { to, until: Moment.from_seconds(until) }
      shown = some(inquiry.state_of(state, entries, filter)) catch _ { none }
      expect shown?.map(entry => Int(entry.number)) == model.state(to, until)
    }
  }
}

type Outcome = done | refused | interrupted

fn outcome_of(step: Step, model: Model, edit appender: store.Appender) -> Outcome {
  match step.fault {
    :no_fault => {}
    :power_cut(after, _) => Disk.power_loss_after = after
    :disk_error(after) => Disk.failing_changes = [after]
  }

  var outcome: Outcome = :done
  perform(step.action, model, edit appender) catch e {
    outcome = match e {
      io.Error(_) => :interrupted
      store.Unusable(reason) => panic("{reason}")
      else => :refused
    }
  }

  Disk.failing_changes = []
  if step.fault is :power_cut(_, seed) { Disk.restart(seed) }
  outcome
}

// Makes the store finish what an interrupted step left, which decides that step for good.
fn settle() {
  expect store.release("ring", "no-such-pin") fails pins.PinRefusal.unknown(_)
}

fn check_against_model(capacity: Int, steps: [Step]) {
  store.create("ring", capacity)
  var model = Model {}, appender = store.Appender()
  for step in steps {
    next = model.after(step.action, capacity)
    outcome = outcome_of(step, model, edit appender)
    found = observed()
    match outcome {
      :done => expect found == next
      :refused => expect next is none and found == model
      :interrupted => {
        expect step.fault is not :no_fault and (found == model or found == next)
        settle()
        expect observed() == found
      }
    }

    model = found
    check_states(model)
  }

  Disk.restart(0)
  expect observed() == model
}

test "the store agrees with a plain list" (size: Small, steps: Steps) {
  check_against_model(size + 1, steps)
}

// Generated lists are short, and seldom lap the ring between a pin and its release.
test "the store agrees with a plain list over many laps" (seed: u8) {
  var rng = random.new(seed)
  steps = List.filled_by(150, _ => {
    name = Name.all[rng.below(3)]
    action: Action = match rng.below(11) {
      0 | 1 => :pin(name, rng.below(4), rng.below(4))
      2 => :release(name)
      3 | 4 | 5 => :feed
      6 | 7 => :incident(name, rng.below(4), rng.below(4), rng.below(4))
      8 => :rename(name, Name.all[rng.below(3)])
      else => :append
    }

    fault: Fault = match rng.below(6) {
      0 => :power_cut(rng.below(9), u8(rng.below(256)))
      1 => :disk_error(rng.below(9))
      else => :no_fault
    }

    Step { action, fault }
  })

  check_against_model(1 + rng.below(12), steps)
}

// Generated pins seldom share a stretch.
test "the store agrees with a plain list as pins on one stretch are renamed" (fault: Fault) {
  appends: List<Action> = List.filled(6, :append)
  actions = appends
    + [each<Action>(:pin(:a, 0, 1), :incident(:a, 0, 1, 3))]
    + [:pin(:c, 0, 0)]
    + [each<Action>(:pin(:b, 0, 1), :incident(:b, 0, 1, 3))]
    + appends
    + [each<Action>(:rename(:a, :b), :rename(:b, :a))]
    + appends
  check_against_model(7, actions.map(action => Step {
    action,
    fault: if action is :rename(_, _) { fault } else { :no_fault },
  }))
}
