// A pass over the file, which finds the ring's state and its events.
part of store

// Reads every slot, and works out from them where the log stands. It also returns each whole event
// that's wanted, with its slot.
fn scan(
  file: io.File,
  header: Header,
  is_wanted: fn(Entry) -> Bool,
) -> (Ring, Ending, List<(SlotIndex, Entry)>) {
  claim never uses files except [files.read, is_wanted]
  claim if succeeds {
    result.0.slots.size == header.capacity + 1 and result.0.pins == header.pins
  }

  claim if succeeds and result.1 == :unconfirmed { not is_newest_pinned(result.0) }
  claim if succeeds { has_only_wanted(result.2, result.0.slots.size, is_wanted) }
  claim every contents: List<u8> {
    if succeeds and io.holds(file.name, contents) {
      is_ring_of(contents, result.0)
        and has_all_wanted(contents, result.0.slots.size, result.2, is_wanted)
        and every (index, entry) in result.2 { is_stored(contents, index, entry) }
    }
  }

  slot_count = header.capacity + 1
  history_end = openings.history_end(header.pins)
  var survey = Survey(), history = History(), found = List<(SlotIndex, Entry)>()
  var buffer = List.filled(min(slots_per_read, slot_count) * slot_size, u8(0))
  for first in 0..slot_count by slots_per_read {
    invariant survey.slots.size == first
    invariant has_only_wanted(found, first, is_wanted)
    invariant every contents: List<u8> {
      if io.holds(file.name, contents) {
        agrees(contents, survey, found) and has_all_wanted(contents, first, found, is_wanted)
      }
    }

    count = min(slots_per_read, slot_count - first)
    edit piece = buffer[..count * slot_size]
    if file.read_at(slot_offset(first), edit piece) < piece.size { fail file.error(:changed) }
    for i in 0..count {
      invariant survey.slots.size == first + i
      invariant has_only_wanted(found, first + i, is_wanted)
      invariant every contents: List<u8> {
        if io.holds(file.name, contents) {
          agrees(contents, survey, found) and has_all_wanted(contents, first + i, found, is_wanted)
        }
      }

      index = SlotIndex(first + i)
      record = slots.decode(piece[i * slot_size..(i + 1) * slot_size], index)
      prove every contents: List<u8> {
        if io.holds(file.name, contents) { record_in(contents, index) == record }
      }

      survey.add(record)
      if take record is some(:event(position, payload)) {
        entry = Entry { number: position.newest, payload }
        if entry.number < history_end { history.add(entry) }
        if is_wanted(entry) { found.push((index, entry)) }
      }
    }
  }

  (state, ending) = ring.recover(survey, header.pins, history) catch _ {
    fail Unusable.inconsistent
  }

  (state, ending, found)
}

// The spare slot may still have an event that has been given up.
fn held_in_order(take found: List<(SlotIndex, Entry)>, held: [Slot]) -> List<Entry> {
  claim every entry in result {
    any (index, other) in old found { other == entry and held.get(index) == :event(entry.number) }
  }

  claim every (index, entry) in old found {
    if held.get(index) == :event(entry.number) { result.has(entry) }
  }

  claim every i in 1..result.size { result[i - 1].number <= result[i].number }

  var entries = List<Entry>()
  for i, (index, entry) in take found {
    invariant every (at, other) in (old found)[..i] {
      if held.get(at) == :event(other.number) { entries.has(other) }
    }

    if held[index] == :event(entry.number) { entries.push(entry) }
  }

  entries.sort_by_int(entry => entry.number)
  entries
}

spec fn is_newest_pinned(state: Ring) -> Bool {
  ring.is_pinned(:event(state.position.newest), state.pins, state.openings)
}

// The number of the whole event in a slot, or 0 if it has none.
spec fn number_in(contents: [u8], index: Int) -> Int {
  if record_in(contents, index) is some(:event(position, _)) { position.newest } else { 0 }
}

// How far a slot shows that the log had got. A marker only counts in the slot that it names.
spec fn reached_in(contents: [u8], index: Int) -> Int {
  match record_in(contents, index) {
    some(:blank(position) | :event(position, _)) => position.newest
    some(:end(position)) if position.spare == index => position.newest
    else => 0
  }
}

spec fn number_of(slot: Slot) -> Int {
  if slot is :event(number) { number } else { 0 }
}

// Whether the ring has just the file's whole events, but for one in the spare slot, and carries on
// from no earlier than any whole slot shows.
spec fn is_ring_of(contents: [u8], state: Ring) -> Bool {
  every index, slot in state.slots {
    reached_in(contents, index) <= state.position.newest
      and (index == state.position.spare or number_of(slot) == number_in(contents, index))
  }
}

// Whether `found` has only wanted events, from the first `count` slots.
spec fn has_only_wanted(
  found: [(SlotIndex, Entry)],
  count: Int,
  is_wanted: fn(Entry) -> Bool,
) -> Bool {
  every (index, entry) in found { index < count and is_wanted(entry) }
}

// Whether `found` has each wanted event that's whole in the first `count` slots.
spec fn has_all_wanted(
  contents: [u8],
  count: Int,
  found: [(SlotIndex, Entry)],
  is_wanted: fn(Entry) -> Bool,
) -> Bool {
  every index in 0..count {
    if entry_in(contents, index) is some(entry) and is_wanted(entry) {
      any (at, other) in found { at == index and other == entry }
    }
  }
}

// Whether what the scan has gathered so far is what the file has.
spec fn agrees(contents: [u8], survey: Survey, found: [(SlotIndex, Entry)]) -> Bool {
  (every index, slot in survey.slots {
    number_of(slot) == number_in(contents, index)
      and reached_in(contents, index) <= survey.latest.newest
  }) and (every (index, entry) in found { is_stored(contents, index, entry) })
}
