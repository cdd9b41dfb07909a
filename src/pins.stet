// The pins of one ring. Each protects a stretch of events, under a name.
import ./slots { Number }
import ./words

// The pins are kept in the ring file, whose size is fixed, so there has to be a limit. An
// incident counts as two.
pub const max_pins = 100
pub const max_name_bytes = 60

pub type PinName = Text
  where it.size <= max_name_bytes and words.is_word(it), "must be one word of at most 60 bytes"

// The events from first to last, including both.
pub data Stretch { first: Number, last: Number } where 1 <= first <= last

pub Stretch is Shown {
  fn text(self) -> Text {
    if @first == @last { "{@first}" } else { "{@first}-{@last}" }
  }
}

pub fn Stretch.has(self, number: Int) -> Bool { @first <= number <= @last }

// An incident's opening events are too many to list in the header, so it has how to find them: each
// is a piece of equipment's latest event from `from` up to the stretch. Their count and the sum of
// their numbers show whether they're all still there (see openings.stet).
pub data Opening { from: Number, count: Number, sum: u64 }

// A pin that has an opening is an incident.
pub data Pin { name: PinName, stretch: Stretch, opening: Opening? = none }

pub Pin is Shown {
  fn text(self) -> Text {
    opening = @opening else return "{@name} {@stretch}"
    "{@name} {@stretch} opening {opening.count}"
  }
}

// How many of the header's places these pins take.
pub fn places(all: [Pin]) -> Int { all.size + all.count(pin => pin.opening is not none) }

pub type PinRefusal =
  | name_taken(Pin)
  | full_of_plain_pins       // every place has a pin, and none is an incident
  | full_counting_incidents  // there are fewer pins than places, but an incident takes two
  | unknown(PinName)
  | would_lose_opening(PinName)

pub PinRefusal is Shown {
  fn text(self) -> Text {
    match self {
      :name_taken(pin) => "there's already a pin named {pin.name}, on {pin.stretch}"
      :full_of_plain_pins =>
        "there are already {max_pins} pins, which is all that a ring has room for"
      :full_counting_incidents =>
        "there's no room: a ring has {max_pins} places for pins, and an incident takes two"
      :unknown(name) => "there's no pin named {name}"
      :would_lose_opening(name) =>
        "the incident {name} would lose its opening events. Release the pin that isn't needed"
    }
  }
}

pub type Pins { pub readonly all: List<Pin> = [] } where places(all) <= max_pins
  // No two pins share a name.
  claim every i in 0..@all.size {
    every j in 0..i { @all[j].name != @all[i].name }
  }

pub Pins is Equal

pub fn Pins.new() -> Pins { Pins {} }

// Opening events are pinned too, but only the ring knows them: see `Ring.protects`.
pub fn Pins.has_in_a_stretch(self, number: Int) -> Bool {
  claim result == any pin in @all { pin.stretch.first <= number <= pin.stretch.last }

  @all.any(pin => pin.stretch.has(number))
}

pub fn Pins.stretches(self) -> List<Stretch> { @all.map(pin => pin.stretch) }

pub fn Pins.named(self, name: PinName) -> Pin fails PinRefusal {
  @all.first_where(pin => pin.name == name) else fail :unknown(name)
}

// Adding the same pin again succeeds, so that it's safe to repeat a command whose answer was lost.
pub fn Pins.add(edit self, pin: Pin) fails PinRefusal {
  claim if succeeds { @all.has(pin) } else { @all == old @all }
  claim every earlier in old @all { @all.has(earlier) }
  claim @all == old @all or @all == old @all + [pin]

  // A new name is always taken in, if there's room.
  claim if places(old @all) + places([pin]) <= max_pins
      and every other in old @all { other.name != pin.name } {
    succeeds and @all == old @all + [pin]
  }

  if @all.first_where(other => other.name == pin.name) is some(other) {
    if other == pin { return }
    fail :name_taken(other)
  }

  if @all.size == max_pins { fail :full_of_plain_pins }
  if places(@all) + places([pin]) > max_pins { fail :full_counting_incidents }
  @all.push(pin)
}

// The pins after a rename, in the same order. Any other that had the new name is gone.
spec fn renamed(all: [Pin], old_name: PinName, new_name: PinName) -> List<Pin> {
  all
    .filter(pin => pin.name == old_name or pin.name != new_name)
    .map(pin => if pin.name == old_name { Pin { ..pin, name: new_name } } else { pin })
}

spec fn can_rename(all: [Pin], old_name: PinName, new_name: PinName) -> Bool {
  any pin in all {
    pin.name == old_name and every other in all {
      if other.name == new_name {
        other.stretch == pin.stretch
          and ((other.opening?.count else 0) == 0 or other.opening == pin.opening)
      }
    }
  }
}

pub spec fn is_renamed(earlier: [Pin], later: [Pin], old_name: PinName, new_name: PinName) -> Bool {
  can_rename(earlier, old_name, new_name) and later == renamed(earlier, old_name, new_name)
}

// If a pin on the same stretch has the new name, that one goes, unless opening events would go too.
pub fn Pins.rename(edit self, old_name: PinName, new_name: PinName) fails PinRefusal {
  claim succeeds == can_rename(old @all, old_name, new_name)
  claim @all == if succeeds { renamed(old @all, old_name, new_name) } else { old @all }
  claim if succeeds {
    any pin in @all { pin.name == new_name }
  }

  // Every name but the old one still has its stretch, and its opening events.
  claim every earlier in old @all {
    any pin in @all {
      pin.name == (if succeeds and earlier.name == old_name { new_name } else { earlier.name })
        and pin.stretch == earlier.stretch
        and if earlier.opening is some(opening) and opening.count > 0 { pin.opening == opening }
    }
  }

  var at = @all.find_where(pin => pin.name == old_name) else fail :unknown(old_name)
  if new_name == old_name { return }
  if @all.find_where(pin => pin.name == new_name) is some(other_at) {
    other = @all[other_at]
    if other.stretch != @all[at].stretch { fail :name_taken(other) }
    if other.opening is some(opening) and opening.count > 0 and @all[at].opening != opening {
      fail :would_lose_opening(new_name)
    }

    @all.remove(other_at)
    if other_at < at { at -= 1 }
  }

  @all[at].name = new_name
}

pub fn Pins.release(edit self, name: PinName) fails PinRefusal {
  claim succeeds == (old @all).any(pin => pin.name == name)
  claim @all == (old @all).filter(pin => pin.name != name)

  if not @all.any(pin => pin.name == name) { fail :unknown(name) }
  @all.retain(pin => pin.name != name)
}
