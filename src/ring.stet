// Works out the state of a ring from its slots, and decides where each event goes. It uses no
// ports.
//
// A ring has one more slot than it holds events. The extra one is the spare, and the next event is
// written there, so a write that's cut short never takes an event with it. Each event names the
// slot that becomes the spare after it.
import ./pins { Pins, Stretch }
import ./slots { Number, Position, Record, SlotIndex, max_number }

pub type Slot = spare | blank | damaged | event(Number)

// How the last run left the log, which shows in what the spare slot holds.
pub type Ending =
  | marked  // the end marker: the run finished
  | torn  // a write that was cut short, which only began once the newest event was on the disk
  | unconfirmed  // what it held before: the newest event is whole, but may not be on the disk yet

pub type Refusal = full | out_of_numbers

pub Refusal is Shown {
  fn text(self) -> Text {
    match self {
      :full => "the ring is full: every event in it is pinned. Release a pin to make room"
      :out_of_numbers => "the ring has used its last event number"
    }
  }
}

// The slots are whole, but no run could have left them and the pins like this.
pub data Inconsistent {}

// An empty ring's position.
pub const start = Position { newest: 0, overwritten: 0, spare: 0 }

// What a pass over the file has found so far. `latest` is the furthest position in any whole slot.
pub type Survey {
  pub readonly slots: List<Slot> = [],
  pub readonly latest: Position = start,
  is_marked: Bool = false,
}
  // No whole event is newer than the one that the log carries on from.
  claim every slot in @slots {
    if slot is :event(number) { number <= @latest.newest }
  }

pub fn Survey.new() -> Survey { Survey {} }

// Takes in the next slot's record, or none if it has no whole one.
pub fn Survey.add(edit self, record: Record?) {
  match record {
    some(:blank) => @slots.push(:blank)
    some(:event(position, _)) if position.newest > 0 => {
      if position.newest > @latest.newest { (@latest, @is_marked) = (position, false) }
      @slots.push(:event(position.newest))
    }
    some(:end(position)) if position.spare == @slots.size => {
      if position.newest >= @latest.newest { (@latest, @is_marked) = (position, true) }
      @slots.push(:damaged)  // Unless it turns out to be the latest, it shouldn't be there.
    }
    else => @slots.push(:damaged)
  }
}

// `queue` has the slots that may be reused, in the order that they will be.
pub type Ring {
  pub readonly pins: Pins,
  pub readonly position: Position,
  pub readonly slots: List<Slot>,
  queue: Deque<SlotIndex>,
}

pub fn recover(take survey: Survey, pins: Pins) -> (Ring, Ending) fails Inconsistent {
  var position = survey.latest, slots = take survey.slots
  found = slots.get(position.spare) else fail Inconsistent {}
  if found is :event(number) and (number == position.newest or pins.protects(number)) {
    fail Inconsistent {}
  }

  var ending: Ending = if survey.is_marked {
    :marked
  } else if found is :damaged or position.newest == 0 {
    :torn
  } else {
    :unconfirmed
  }

  // If damage has taken both the newest event and the marker, a pin may still show that it existed.
  for pin in pins.all {
    if pin.stretch.last > position.newest { (position.newest, ending) = (pin.stretch.last, :torn) }
  }

  slots[position.spare] = :spare
  queue = reuse_order(slots, pins)
  (Ring { pins, position, slots, queue: Deque.of(queue) }, ending)
}

fn reuse_order(slots: [Slot], pins: Pins) -> List<SlotIndex> {
  // While a pinned event is lost, any damaged slot may hold what's left of it.
  keeps_damaged = slots.has(:damaged) and not missing_from(slots, pins.stretches()).is_empty()

  var order = List<SlotIndex>()
  for index, slot in slots {
    is_reusable = match slot {
      :spare => false
      :blank => true
      :damaged => not keeps_damaged
      :event(number) => not pins.protects(number)
    }

    if is_reusable { order.push(SlotIndex(index)) }
  }

  order.sort_by_int(index => turn(slots[index]))
  order
}

// Slots with a lower turn are reused first.
fn turn(slot: Slot) -> Int {
  match slot {
    :spare | :blank => -1
    :damaged => 0
    :event(number) => number
  }
}

// Puts the next event in the spare slot, and makes the next slot in the queue the spare. Returns
// what that slot held.
pub fn Ring.advance(edit self) -> Slot fails Refusal {
  if @position.newest == max_number { fail :out_of_numbers }
  spare = @queue.pop_front() else fail :full
  given_up = @slots[spare]
  newest = @position.newest + 1

  @slots[@position.spare] = :event(newest)
  @queue.push_back(@position.spare)
  @slots[spare] = :spare
  overwritten = max(@position.overwritten, if given_up is :event(number) { number } else { 0 })
  @position = Position { newest, overwritten, spare }
  given_up
}

// Returns the numbers of the events that the ring holds, in order.
pub fn Ring.numbers(self) -> List<Number> { numbers_in(@slots) }

// Returns the first part of the stretch that the ring doesn't hold, or none if it holds it all.
pub fn Ring.first_gap(self, stretch: Stretch) -> Stretch? { gaps(@numbers(), stretch).first() }

// Returns the events that damage has taken. Events are overwritten oldest first, so all those after
// the last to be overwritten should be here, as should all that are pinned.
pub fn Ring.lost(self) -> List<Stretch> {
  var expected = @pins.stretches()
  if @position.overwritten < @position.newest {
    expected.push(Stretch { first: @position.overwritten + 1, last: @position.newest })
  }

  missing_from(@slots, expected)
}

// Returns the parts of the stretches that no slot holds, in order and with none repeated.
fn missing_from(slots: [Slot], stretches: [Stretch]) -> List<Stretch> {
  numbers = numbers_in(slots)
  var missing = List<Stretch>(), checked: Number = 0
  for stretch in stretches.sorted_by(stretch => stretch.first) {
    if stretch.last <= checked { continue }
    missing.append(gaps(numbers, Stretch { ..stretch, first: max(stretch.first, checked + 1) }))
    checked = stretch.last
  }

  missing
}

fn numbers_in(slots: [Slot]) -> List<Number> {
  var numbers = List<Number>()
  for slot in slots {
    if slot is :event(number) { numbers.push(number) }
  }

  numbers.sort_by_int(number => number)
  numbers
}

// Returns the parts of the stretch that aren't among the sorted numbers.
fn gaps(numbers: [Number], stretch: Stretch) -> List<Stretch> {
  var missing = List<Stretch>(), next: Int = stretch.first
  for number in numbers[numbers.partition_point(number => number < stretch.first)..] {
    if number > stretch.last { break }
    if number > next { missing.push(Stretch { first: next, last: number - 1 }) }
    next = number + 1
  }

  if next <= stretch.last { missing.push(Stretch { first: next, last: stretch.last }) }
  missing
}
