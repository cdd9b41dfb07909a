// Compares the store with a plain list of events, written from the spec's words, on generated
// steps. Any step may be hit by a fault, after which the file has to match the model from before
// the step or from after it.
import io
import random
import ./disks { garbling_disk }
import ./pins { Pin, PinName, Stretch }
import ./slots
import ./store

with Fs, Disk, FileInfo, FileControl = garbling_disk()

type Name = a | b | c
type Small = Int where 0 <= it <= 3
type Operation = Int where 0 <= it <= 8

// A pin ends `age` events before the newest, and covers `more` events before that too. A feed
// appends through one Appender for the whole run, which remembers the ring while others change it.
type Action = append | feed | pin(Name, age: Small, more: Small) | release(Name)
type Fault = no_fault | power_cut(after: Operation, seed: u8) | disk_error(after: Operation)
data Step { action: Action, fault: Fault }
type Steps = List<Step> where it.size <= 40

data Model { events: List<Int> = [], newest: Int = 0, pins: List<(Text, Int, Int)> = [] }

fn Model.is_pinned(self, number: Int) -> Bool {
  @pins.any(((_, first, last)) => first <= number <= last)
}

fn Model.stretch(self, age: Int, more: Int) -> (Int, Int) {
  (max(@newest - age - more, 1), max(@newest - age, 1))
}

// Returns the state after the action, or none if it has to be refused.
fn Model.after(self, action: Action, capacity: Int) -> Model? {
  var next = copy self
  match action {
    :append | :feed => {
      if @events.size == capacity {
        next.events.remove(try @events.find_where(number => not @is_pinned(number)))
      }

      next.newest += 1
      next.events.push(next.newest)
    }
    :pin(name, age, more) => {
      (first, last) = @stretch(age, more)
      if @events.count(number => first <= number <= last) != last - first + 1 { return none }
      if @pins.has((name.name, first, last)) { return next }
      if @pins.any(pin => pin.0 == name.name) { return none }
      next.pins.push((name.name, first, last))
    }
    :release(name) => next.pins.remove(try @pins.find_where(pin => pin.0 == name.name))
  }

  next
}

fn perform(action: Action, model: Model, edit appender: store.Appender) {
  match action {
    :append => {
      number = store.append("ring", "{model.newest + 1}".into_bytes())
      expect number == model.newest + 1
    }
    :feed => {
      numbers = appender.append("ring", [slots.Payload("{model.newest + 1}".into_bytes())])
      expect numbers == [model.newest + 1]
    }
    :pin(name, age, more) => {
      (first, last) = model.stretch(age, more)
      store.pin("ring", Pin { name: name.name, stretch: Stretch { first, last } })
    }
    :release(name) => store.release("ring", name.name)
  }
}

fn observed() -> Model {
  (state, entries) = store.read("ring", _ => true)
  expect entries.all(entry => entry.payload == "{entry.number}".bytes)
  expect not state.slots.has(:damaged) and state.lost() == []
  Model {
    events: entries.map(entry => Int(entry.number)),
    newest: state.position.newest,
    pins: state.pins.all.map(
      pin => (Text(pin.name), Int(pin.stretch.first), Int(pin.stretch.last))
    ),
  }
}

type Outcome = done | refused | interrupted

fn outcome_of(step: Step, model: Model, edit appender: store.Appender) -> Outcome {
  match step.fault {
    :no_fault => {}
    :power_cut(after, _) => Disk.power_loss_after = after
    :disk_error(after) => Disk.failing_changes = [after]
  }

  var outcome: Outcome = :done
  perform(step.action, model, edit appender) catch e {
    outcome = match e {
      io.Error(_) => :interrupted
      store.Unusable(reason) => panic("{reason}")
      else => :refused
    }
  }

  Disk.failing_changes = []
  if step.fault is :power_cut(_, seed) { Disk.restart(seed) }
  outcome
}

// Makes the store finish what an interrupted step left, which decides that step for good.
fn settle() {
  expect store.release("ring", "no-such-pin") fails pins.PinRefusal.unknown(_)
}

fn check_against_model(capacity: Int, steps: [Step]) {
  store.create("ring", capacity)
  var model = Model {}, appender = store.Appender()
  for step in steps {
    next = model.after(step.action, capacity)
    outcome = outcome_of(step, model, edit appender)
    found = observed()
    match outcome {
      :done => expect found == next
      :refused => expect next is none and found == model
      :interrupted => {
        expect step.fault is not :no_fault and (found == model or found == next)
        settle()
        expect observed() == found
      }
    }

    model = found
  }

  Disk.restart(0)
  expect observed() == model
}

test "the store agrees with a plain list" (size: Small, steps: Steps) {
  check_against_model(size + 1, steps)
}

// Generated lists are short, and seldom lap the ring between a pin and its release.
test "the store agrees with a plain list over many laps" (seed: u8) {
  var rng = random.new(seed)
  steps = List.filled_by(150, _ => {
    name = Name.all[rng.below(3)]
    action: Action = match rng.below(8) {
      0 | 1 => :pin(name, rng.below(4), rng.below(4))
      2 => :release(name)
      3 | 4 | 5 => :feed
      else => :append
    }

    fault: Fault = match rng.below(6) {
      0 => :power_cut(rng.below(9), u8(rng.below(256)))
      1 => :disk_error(rng.below(9))
      else => :no_fault
    }

    Step { action, fault }
  })

  check_against_model(1 + rng.below(12), steps)
}
