// A feed remembers the ring between its turns, only to save time. So whatever has happened to the
// file meanwhile, its turn has to do just what a fresh command would.
import file_details
import io
import random
import system { FakeDisk }
import tasks
import ./filters { Filter }
import ./inquiry
import ./pins { Pin, PinName, Stretch }
import ./ring
import ./ring_file { slot_at, with_slot_spoiled }
import ./slots { Number, Payload, SlotIndex }
import ./store { Appender }

with Fs, Disk, FileInfo, FileControl = FakeDisk.new()

type Change = nothing | append | pin | incident | rename | release | damage | rearrange | restore

// Either writes over the file, or puts a new one in its place.
fn put_in_place(edit rng: random.Rng, bytes: [u8]) {
  if rng.below(2) == 0 {
    io.open_to_write("ring").write_at(0, bytes)
  } else {
    io.save("ring", bytes)
  }
}

// The same records in other slots make a ring that only a look at those slots can tell apart.
fn with_slots_swapped(bytes: [u8], a: SlotIndex, b: SlotIndex) -> List<u8> {
  var swapped = copy bytes
  for (from, to) in [(a, b), (b, a)] {
    record = slots.decode(bytes[slot_at(from)..slot_at(from + 1)], from) else return bytes
    swapped[slot_at(to)..slot_at(to + 1)].copy_from(slots.encode(record, to))
  }

  swapped
}

fn change_the_file(edit rng: random.Rng, earlier: [List<u8>], edit is_rearranged: Bool) {
  (state, events) = store.read("ring", _ => true)
  bytes = io.read("ring")
  (a, b) = (rng.below(state.slots.size), rng.below(state.slots.size))
  name = PinName("pin{rng.below(2)}")
  match Change.all[rng.below(Change.all.size)] {
    :nothing => {}
    :append => _ = store.append("ring", "someone else".bytes)
    :pin => if rng.choice(events) is some(event) {
      store.pin("ring", Pin { name, stretch: Stretch { first: event.number, last: event.number } })
    }
    :incident => {
      number = rng.choice(events)?.number
      _ = store.incident("ring", name, Filter { from: number, to: number })
    }
    :rename => store.rename("ring", name, "pin{rng.below(2)}")
    :release => store.release("ring", name)
    :damage => put_in_place(edit rng, with_slot_spoiled(bytes, a))
    :rearrange => if state.slots[a] is :event(_) and state.slots[b] is :event(_) {
      if state.slots.all(slot => slot is not :damaged) {
        put_in_place(edit rng, with_slots_swapped(bytes, SlotIndex(a), SlotIndex(b)))
        is_rearranged = true
      }
    }
    :restore => put_in_place(edit rng, earlier[rng.below(earlier.size)])
  }
}

type Outcome = logged(List<Number>) | refused | inconsistent

// Returns how the turn ended, and what the file then holds.
fn turn(edit appender: Appender, path: Path, payloads: [Payload]) -> (Outcome, List<u8>) {
  outcome = Outcome.logged(appender.append(path, payloads)) catch e {
    match e {
      ring.Refusal(_) => :refused
      store.Unusable(:inconsistent) => :inconsistent
      else => panic("{e}")
    }
  }

  (outcome, io.read(path))
}

// The feeds take turns at random, and the file is changed before about one turn in `feed_count`.
fn check_feeds(seed: u16, feed_count: Size, changes_at_once: Int) {
  var rng = random.new(seed), feeds = List.filled_by(feed_count, _ => Appender())
  store.create("ring", 1 + rng.below(6 * feed_count))
  var earlier: List<List<u8>> = [io.read("ring")], is_rearranged = false
  for step in 0..40 {
    _ = tasks.sleep(1s)
    if rng.below(feed_count) == 0 {
      for _ in 0..changes_at_once {
        change_the_file(edit rng, earlier, edit is_rearranged) catch e {
          expect e is ring.Refusal(_) | pins.PinRefusal(_) | inquiry.Refusal(_)
            or (is_rearranged and e is store.SalvagedEvents { reason: :inconsistent, .. })
        }
      }
    }

    payloads = List.filled_by(
      1 + rng.below(3),
      i => Payload("noon signal S{step % 3} {step}.{i}".into_bytes()),
    )
    io.copy_file("ring", "twin")
    var fresh = Appender()
    edit feed = feeds[rng.below(feed_count)]
    ended = turn(edit feed, "ring", payloads)
    expect ended == turn(edit fresh, "twin", payloads)

    // No run leaves events in swapped slots, and damage can bring that to light.
    if ended.0 is :inconsistent {
      expect is_rearranged
      return
    }

    earlier.push(io.read("ring"))
  }
}

test "whatever happens to the file between its turns, a feed acts as a fresh command would" (
  seed: u16,
) {
  check_feeds(seed, feed_count: 1, changes_at_once: 1)
}

test "a feed acts as a fresh command would, even if other feeds log before and after a change" (
  seed: u16,
) {
  check_feeds(seed, feed_count: 3, changes_at_once: 2)
}

test "a feed refuses a file that has come to contradict itself, as a fresh command would" {
  check_feeds(647, feed_count: 1, changes_at_once: 1)
}

test "a feed notices another command that's too quick to change the file's time" {
  store.create("ring", 3)
  var feed = Appender()
  _ = feed.append("ring", [Payload("first".bytes)])
  time = io.open("ring").stat().modified

  is_pin = each(true, false)
  if is_pin {
    store.pin("ring", Pin { name: "a", stretch: Stretch { first: 1, last: 1 } })
  } else {
    _ = store.append("ring", "someone else".bytes)
  }

  file_details.set_times("ring", time, time)
  _ = feed.append("ring", List.filled(3, Payload("more".bytes)))
  held = store.read("ring", _ => true).1.map(event => event.number)
  expect held == if is_pin { [1, 3, 4] } else { [3, 4, 5] }
}
