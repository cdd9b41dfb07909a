// Works out the state of a ring from its slots, and decides where each event goes. It uses no
// ports.
//
// A ring has one more slot than it holds events. The extra one is the spare, and the next event is
// written there, so a write that's cut short never takes an event with it. Each event names the
// slot that becomes the spare after it.
import splitmix
import ./history { History }
import ./openings { Openings }
import ./pins { PinName, Pins, Stretch }
import ./slots { Number, Position, Record, SlotIndex, max_number }

pub type Slot = spare | blank | damaged | event(Number)

// How the last run left the log.
pub type Ending =
  | marked  // the spare slot has the end marker: the run finished
  | torn  // the marker is missing, but a later write shows that the newest event reached the disk
  | unconfirmed  // the newest event is whole, but may not be on the disk yet

pub type Refusal = full | out_of_numbers

pub Refusal is Shown {
  fn text(self) -> Text {
    match self {
      :full => "the ring is full: every event in it is pinned. Release a pin to make room"
      :out_of_numbers => "the ring has used its last event number"
    }
  }
}

// The slots are whole, but no run could have left them and the pins like this.
pub data Inconsistent {}

// An empty ring's position.
pub const start = Position { newest: 0, overwritten: 0, spare: 0 }

// What a pass over the file has found so far. `latest` is the furthest position in any whole slot.
pub type Survey {
  pub readonly slots: List<Slot> = [],
  pub readonly latest: Position = start,
  is_marked: Bool = false,
}
  // No whole event is newer than the one that the log carries on from.
  claim every slot in @slots {
    if slot is :event(number) { 1 <= number <= @latest.newest }
  }

pub fn Survey.new() -> Survey { Survey {} }

// Takes in the next slot's record, or none if it has no whole one.
pub fn Survey.add(edit self, record: Record?) {
  claim @slots.size == old @slots.size + 1 and @slots[..old @slots.size] == old @slots
  claim @latest.newest >= old @latest.newest

  // A slot counts as an event just if it has a whole one, and only a whole slot moves the log on.
  claim if record is some(:event(position, _)) and position.newest > 0 {
    @slots[old @slots.size] == :event(position.newest)
  } else {
    @slots[old @slots.size] is not :event(_)
  }

  claim @latest == old @latest
    or record is some(:blank(position) | :event(position, _) | :end(position))
      and @latest == position

  // The log carries on from no earlier than any whole record, unless that's a misplaced marker.
  claim match record {
    some(:blank(position) | :event(position, _)) => @latest.newest >= position.newest
    some(:end(position)) => position.spare != old @slots.size or @latest.newest >= position.newest
    none => @slots[old @slots.size] is :damaged
  }

  claim (@slots[old @slots.size] is :blank) == (record is some(:blank(_)))

  match record {
    some(:blank(position)) => {
      if position.newest > @latest.newest { (@latest, @is_marked) = (position, false) }
      @slots.push(:blank)
    }
    some(:event(position, _)) if position.newest > 0 => {
      if position.newest > @latest.newest { (@latest, @is_marked) = (position, false) }
      @slots.push(:event(position.newest))
    }
    some(:end(position)) if position.spare == @slots.size => {
      if position.newest >= @latest.newest { (@latest, @is_marked) = (position, true) }
      @slots.push(:damaged)  // Unless it turns out to be the latest, it shouldn't be there.
    }
    else => @slots.push(:damaged)
  }
}

// `queue` has the slots that may be reused, in the order that they will be. `fingerprint` is a hash
// of the slots and the opening events, by which two feeds can tell that they see the same ring
// (see store/appender.stet).
pub type Ring {
  pub readonly pins: Pins,
  pub readonly openings: Openings,
  pub readonly position: Position,
  pub readonly slots: List<Slot>,
  pub readonly fingerprint: u64,
  queue: Deque<SlotIndex>,
}
  // The slot that's written next holds no event.
  claim @position.spare < @slots.size and @slots[@position.spare] is :spare

  // The next number is new, and isn't pinned.
  claim every slot in @slots {
    if slot is :event(number) { 1 <= number <= @position.newest }
  }
  claim every pin in @pins.all { pin.stretch.last <= @position.newest }
  claim every number: Number {
    if @openings.all.has(number) { number < @position.newest }
  }

  // The queue has each event that isn't pinned once, oldest first, and none that's pinned.
  claim has_only_reusable(@queue.into_list(), @slots, @pins, @openings)
  claim has_no_repeats(@queue.into_list())
  claim is_in_reuse_order(@queue.into_list(), @slots)
  claim has_all_reusable(@queue.into_list(), @slots, @pins, @openings)

  // It has every damaged slot too, unless a pinned event is lost, and then it has none.
  claim if lacks_pinned(@slots, @pins, @openings) {
    has_no_damaged(@queue.into_list(), @slots)
  } else {
    has_all_damaged(@queue.into_list(), @slots)
  }

spec fn has_only_reusable(
  queue: [SlotIndex],
  slots: [Slot],
  pins: Pins,
  openings: Openings,
) -> Bool {
  every index in queue {
    index < slots.size
      and slots[index] is not :spare
      and not is_pinned(slots[index], pins, openings)
  }
}

spec fn has_no_repeats(queue: [SlotIndex]) -> Bool {
  every i in 0..queue.size {
    every j in 0..i { queue[j] != queue[i] }
  }
}

spec fn is_in_reuse_order(queue: [SlotIndex], slots: [Slot]) -> Bool {
  every i in 0..queue.size {
    every j in 0..i {
      queue[i] < slots.size
        and queue[j] < slots.size
        and reuse_rank(slots[queue[j]]) <= reuse_rank(slots[queue[i]])
    }
  }
}

spec fn has_all_reusable(
  queue: [SlotIndex],
  slots: [Slot],
  pins: Pins,
  openings: Openings,
) -> Bool {
  every index, slot in slots {
    if slot is :blank or is_unpinned(slot, pins, openings) {
      any queued in queue { queued == index }
    }
  }
}

spec fn has_no_damaged(queue: [SlotIndex], slots: [Slot]) -> Bool {
  every index in queue { index < slots.size and slots[index] is not :damaged }
}

spec fn has_all_damaged(queue: [SlotIndex], slots: [Slot]) -> Bool {
  every index, slot in slots {
    if slot is :damaged {
      any queued in queue { queued == index }
    }
  }
}

// Whether a pinned event is lost.
pub spec fn lacks_pinned(slots: [Slot], pins: Pins, openings: Openings) -> Bool {
  not openings.broken.is_empty()
    or any number: Number { is_in_a_stretch(number, pins) and not holds(slots, number) }
}

pub spec fn is_pinned(slot: Slot, pins: Pins, openings: Openings) -> Bool {
  slot is :event(number) and (is_in_a_stretch(number, pins) or openings.all.has(number))
}

spec fn is_in_a_stretch(number: Int, pins: Pins) -> Bool {
  any pin in pins.all { pin.stretch.first <= number <= pin.stretch.last }
}

spec fn is_unpinned(slot: Slot, pins: Pins, openings: Openings) -> Bool {
  slot is :event(_) and not is_pinned(slot, pins, openings)
}

// The history has the surveyed events, as far as the pins' incidents need them.
pub fn recover(take survey: Survey, pins: Pins, take history: History) -> (Ring, Ending)
    fails Inconsistent {
  claim if succeeds {
    result.0.position.newest >= old survey.latest.newest
      and result.0.position.overwritten == old survey.latest.overwritten
      and result.0.position.spare == old survey.latest.spare
  }

  // No number is skipped unless a pin names it, or the marker is missing and a slot is damaged.
  claim if succeeds and result.0.position.newest > old survey.latest.newest {
    is_in_a_stretch(result.0.position.newest, pins)
      or (not old survey.is_marked and (old survey.slots).has(:damaged))
  }

  // Recovery keeps the pins, and gives up no slot but the spare, which never has a pinned event.
  claim if succeeds {
    result.0.pins == pins and result.0.slots.size == (old survey.slots).size
  }

  claim if succeeds {
    every index, slot in old survey.slots {
      result.0.slots[index] == slot
        or (index == old survey.latest.spare and not is_pinned(slot, pins, result.0.openings))
    }
  }

  // An unconfirmed event is written again, so it has to be whole, and must never be a pinned one.
  claim if succeeds and result.1 == :unconfirmed {
    result.0.slots.has(:event(result.0.position.newest))
      and not is_pinned(:event(result.0.position.newest), pins, result.0.openings)
  }

  var position = survey.latest, slots = take survey.slots
  found = slots.get(position.spare) else fail Inconsistent {}
  if found is :event(number) and (number == position.newest or pins.has_in_a_stretch(number)) {
    fail Inconsistent {}
  }

  var ending: Ending = if survey.is_marked {
    :marked
  } else if found is :damaged or not slots.has(:event(position.newest)) {
    :torn
  } else {
    :unconfirmed
  }

  slots[position.spare] = :spare

  // The newest events sit beside the marker, so one bad block of the disk can take them all. Any
  // damaged slot may then have held one, and a pin may name one. Their numbers aren't used again.
  if ending == :torn {
    position.newest = min(position.newest + slots.count(slot => slot is :damaged), max_number)
  }

  for pin in pins.all {
    if pin.stretch.last > position.newest { (position.newest, ending) = (pin.stretch.last, :torn) }
  }

  // An event is only pinned once it's on the disk, though its marker may have failed to get there.
  if ending == :unconfirmed and pins.has_in_a_stretch(position.newest) { ending = :torn }

  if found is :event(given_up) { history.remove(given_up) }
  openings = Openings(history, pins)
  queue = reuse_order(slots, pins, openings)
  fingerprint = fingerprint_of(slots, openings)
  (Ring { pins, openings, position, slots, fingerprint, queue: Deque.of(queue) }, ending)
}

// It's a sum, so that `advance` can change one slot's part of it.
fn fingerprint_of(slots: [Slot], openings: Openings) -> u64 {
  var sum: u64 = 0
  for index, slot in slots { sum +%= slot_hash(index, slot) }
  for number in openings.all { sum +%= splitmix.mix(u64(number)) }
  sum
}

fn slot_hash(index: Size, slot: Slot) -> u64 {
  if slot is :spare | :blank { return 0 }
  splitmix.mix(splitmix.mix(u64(index + 1)) ^ u64(reuse_rank(slot)))
}

fn reuse_order(slots: [Slot], pins: Pins, openings: Openings) -> List<SlotIndex> {
  claim has_only_reusable(result, slots, pins, openings)
    and has_all_reusable(result, slots, pins, openings)
  claim has_no_repeats(result) and is_in_reuse_order(result, slots)
  claim if lacks_pinned(slots, pins, openings) {
    has_no_damaged(result, slots)
  } else {
    has_all_damaged(result, slots)
  }

  // While a pinned event is lost, any damaged slot may hold what's left of it.
  keeps_damaged = slots.has(:damaged) and has_lost_pinned(slots, pins, openings)

  var order = List<SlotIndex>()
  for index, slot in slots {
    invariant every queued in order { queued < index }
    invariant has_only_reusable(order, slots, pins, openings) and has_no_repeats(order)
    invariant has_all_reusable(order, slots[..index], pins, openings)
    invariant if keeps_damaged {
      has_no_damaged(order, slots)
    } else {
      has_all_damaged(order, slots[..index])
    }

    is_reusable = match slot {
      :spare => false
      :blank => true
      :damaged => not keeps_damaged
      :event(number) => not pins.has_in_a_stretch(number) and not openings.all.has(number)
    }

    if is_reusable { order.push(SlotIndex(index)) }
  }

  order.sort_by_int(index => reuse_rank(slots[index]))
  order
}

fn has_lost_pinned(slots: [Slot], pins: Pins, openings: Openings) -> Bool {
  claim result == lacks_pinned(slots, pins, openings)

  not openings.broken.is_empty() or not missing_from(slots, pins.stretches()).is_empty()
}

// Slots with a lower rank are reused first.
fn reuse_rank(slot: Slot) -> Int {
  match slot {
    :spare | :blank => -1
    :damaged => 0
    :event(number) => number
  }
}

// Puts the next event in the spare slot, and makes the next slot in the queue the spare. Returns
// what that slot held.
pub fn Ring.advance(edit self) -> Slot fails Refusal {
  claim @pins == old @pins and identical(@openings, old @openings)
  claim @slots.size == old @slots.size
  claim if fails { @slots == old @slots and @position == old @position }

  // A pinned event is never overwritten.
  claim every index, slot in old @slots {
    if is_pinned(slot, @pins, @openings) { @slots[index] == slot }
  }

  // The new event has the next number, and only one other slot changes.
  claim if succeeds {
    @position.newest == old @position.newest + 1
      and @slots[old @position.spare] == :event(@position.newest)
      and result == (old @slots)[@position.spare]
  }

  claim if succeeds {
    every index, slot in old @slots {
      @slots[index] == slot or index == old @position.spare or index == @position.spare
    }
  }

  // An event is given up only if no slot is blank, and no older event could go instead.
  claim if succeeds and result is :event(given_up) {
    every slot in old @slots {
      slot is not :blank
        and if slot is :event(number) and number < given_up { is_pinned(slot, @pins, @openings) }
    }
  }

  // While a pinned event is lost, no damaged slot is reused. Otherwise they go before any event.
  claim lacks_pinned(@slots, @pins, @openings) == lacks_pinned(old @slots, @pins, old @openings)
  claim if lacks_pinned(old @slots, @pins, old @openings) {
    if succeeds { result is not :damaged }
  } else if fails Refusal.full or (succeeds and result is :event(_)) {
    not (old @slots).has(:damaged)
  }

  // The event that's given up is the only one that counts as overwritten, and isn't taken for lost.
  claim if succeeds {
    @position.overwritten
      == if result is :event(number) and number > old @position.overwritten {
        number
      } else {
        old @position.overwritten
      }
  }

  claim every number: Number {
    if is_lost(self, number) { is_lost(old self, number) }
  }

  // It's refused as full only if there's no blank slot, and every event is pinned.
  claim if fails Refusal.full {
    every slot in @slots {
      slot is not :blank and not is_unpinned(slot, @pins, @openings)
    }
  }

  claim if fails Refusal.out_of_numbers { @position.newest == max_number }

  if @position.newest == max_number { fail :out_of_numbers }
  spare = @queue.pop_front() else fail :full
  given_up = @slots[spare]
  newest = @position.newest + 1

  @slots[@position.spare] = :event(newest)
  @queue.push_back(@position.spare)
  @slots[spare] = :spare
  @fingerprint +%= slot_hash(@position.spare, :event(newest)) -% slot_hash(spare, given_up)
  overwritten = max(@position.overwritten, if given_up is :event(number) { number } else { 0 })
  @position = Position { newest, overwritten, spare }
  given_up
}

// Whether a pin keeps this event, in its stretch or as an opening event.
pub fn Ring.protects(self, number: Number) -> Bool {
  claim result == is_pinned(:event(number), @pins, @openings)

  @pins.has_in_a_stretch(number) or @openings.all.has(number)
}

// Returns the numbers of the events that the ring holds, in order.
pub fn Ring.numbers(self) -> List<Number> {
  claim result.is_sorted()
  claim every number: Number { result.has(number) == holds(@slots, number) }

  numbers_in(@slots)
}

// Returns the first part of the stretch that the ring doesn't hold, or none if it holds it all.
pub fn Ring.first_gap(self, stretch: Stretch) -> Stretch? {
  claim every number: Number {
    if result is some(gap) {
      if gap.has(number) { stretch.has(number) and not holds(@slots, number) }
    } else {
      if stretch.has(number) { holds(@slots, number) }
    }
  }

  gaps(@numbers(), stretch).first()
}

pub spec fn holds(slots: [Slot], number: Number) -> Bool { slots.has(:event(number)) }

spec fn covers(stretches: [Stretch], number: Int) -> Bool {
  any stretch in stretches { stretch.first <= number <= stretch.last }
}

// Whether the ring should have this event, and doesn't.
spec fn is_lost(ring: Ring, number: Number) -> Bool {
  (ring.position.overwritten < number <= ring.position.newest or is_in_a_stretch(number, ring.pins))
    and not holds(ring.slots, number)
}

// Returns the events that damage has taken. Events are overwritten oldest first, so all those after
// the last to be overwritten should be here, as should all in a pin's stretch. An older opening
// event's number goes with it, so that loss only shows in `openings`.
pub fn Ring.lost(self) -> List<Stretch> {
  claim every number: Number { covers(result, number) == is_lost(self, number) }

  var expected = @pins.stretches()
  if @position.overwritten < @position.newest {
    expected.push(Stretch { first: @position.overwritten + 1, last: @position.newest })
  }

  missing_from(@slots, expected)
}

// `broken` has the incidents that have lost an opening event.
pub data Damage { slots: Int, lost: List<Stretch>, broken: List<PinName> }

pub Damage is Shown {
  fn text(self) -> Text {
    losses = @lost.map(stretch => "{stretch}")
      + @broken.map(name => "at least one opening event of {name}")
    lost = if losses.is_empty() { "none known" } else { losses.join(", ") }
    "the ring is damaged. Unreadable slots: {@slots}. Lost events: {lost}"
  }
}

// Returns none if there's no damage to report.
pub fn Ring.damage(self) -> Damage? {
  damage = Damage {
    slots: @slots.count(slot => slot is :damaged),
    lost: @lost(),
    broken: @openings.broken,
  }

  if damage.slots == 0 and damage.lost.is_empty() and damage.broken.is_empty() { return none }
  damage
}

// Returns the parts of the stretches that no slot holds, in order and with none repeated.
fn missing_from(slots: [Slot], stretches: [Stretch]) -> List<Stretch> {
  claim every number: Number {
    covers(result, number) == (covers(stretches, number) and not holds(slots, number))
  }

  numbers = numbers_in(slots)
  in_order = stretches.sorted_by(stretch => stretch.first)
  var missing = List<Stretch>(), checked: Number = 0
  for i, stretch in in_order {
    // `checked` is the furthest that any stretch so far has reached.
    invariant every done in in_order[..i] { done.last <= checked }
    invariant checked == 0 or any done in in_order[..i] { done.last == checked }
    invariant every number: Number {
      covers(missing, number) == (covers(in_order[..i], number) and not numbers.has(number))
    }

    if stretch.last <= checked { continue }
    missing.append(gaps(numbers, Stretch { ..stretch, first: max(stretch.first, checked + 1) }))
    checked = stretch.last
  }

  missing
}

fn numbers_in(slots: [Slot]) -> List<Number> {
  claim result.is_sorted()
  claim every number: Number { result.has(number) == holds(slots, number) }

  var numbers = List<Number>()
  for slot in slots {
    if slot is :event(number) { numbers.push(number) }
  }

  numbers.sort_by_int(number => number)
  numbers
}

// Returns the parts of the stretch that aren't among the sorted numbers.
fn gaps(numbers: [Number], stretch: Stretch) -> List<Stretch> {
  proved require numbers.is_sorted()
  claim every number: Number {
    covers(result, number) == (stretch.has(number) and not numbers.has(number))
  }

  var missing = List<Stretch>(), next: Int = stretch.first
  below = numbers.partition_point(number => number < stretch.first)
  for i in below..numbers.size {
    invariant next == if i == below { stretch.first } else { numbers[i - 1] + 1 }
    invariant stretch.first <= next <= stretch.last + 1
    invariant every other: Number {
      covers(missing, other) == (stretch.first <= other < next and not numbers.has(other))
    }

    number = numbers[i]
    if number > stretch.last { break }
    if number > next { missing.push(Stretch { first: next, last: number - 1 }) }
    next = number + 1
  }

  if next <= stretch.last { missing.push(Stretch { first: next, last: stretch.last }) }
  missing
}
