// Appends for a running feed, which remembers the ring between its turns to save a pass over the
// file. It may trust what it remembers if both of these hold, which `Remembered.confirm` decides:
//
// 1. Nobody else has written, or only other feeds have. The file's identity and time show the
//    first. For the second, it follows those feeds' events. They can't show that nothing else has
//    changed, so a feed also has to vouch that it left just the resulting ring in this file.
// 2. The header and the end marker agree with the ring. A command can be too quick to change the
//    file's time, but it can't change the pins or the events without overwriting one of those.
part of store

// It holds the file's lock only during a call.
pub type Appender {
  known: Remembered? = none,
  // Nothing reads this. It's a lock that other feeds look for, and it lasts while it's kept here.
  voucher: io.File? = none,
  // How long its last call took before it could write, in waiting and in reading the file.
  pub readonly delay: Duration = 0s,
}

// The ring as a turn left it, and the identity and time that its file had then.
data Remembered { state: Ring, stat: io.Stat }

pub fn Appender.new() -> Appender { Appender {} }

// Returns the events' numbers, once they're all on the disk. If it fails, the first few may be
// there.
pub fn Appender.append(edit self, path: Path, payloads: [Payload]) -> List<Number> {
  claim if succeeds { has_synced_every_write() }

  claim if succeeds {
    Writer.write_event.calls.size == payloads.size and result.size == payloads.size
  }

  // Each payload is logged in turn, and is answered with its own number.
  claim before Writer.write_event(_, payload) {
    payloads.get(Writer.write_event.calls.size) == payload
  }

  claim if succeeds {
    every i, call in Writer.write_event.calls { call.result == result[i] }
  }

  // The end marker comes last, and confirms the last of them.
  claim if succeeds and result.last() is some(newest) { has_ended_with_marker(newest) }

  // A header that it repairs has the pins that it found.
  claim before Writer.write_header(_, saved) {
    last read_header returned found and saved == found.header.pins
  }

  began = Clock.monotonic()
  var writer = Writer.resume(lock_to_write(path), @known.take()), numbers = List<Number>()
  @delay = Clock.monotonic() - began
  for payload in payloads {
    invariant if numbers.last() is some(newest) { newest == writer.state.position.newest }

    numbers.push(writer.write_event(payload))
  }

  writer.write_end()
  stat = writer.file.stat()
  @voucher = turns.vouch(path, voucher_hash(stat, writer.state))
  @known = Remembered { state: take writer.state, stat }
  numbers
}

// Carries on from the remembered ring if that can be trusted, and otherwise opens the file afresh.
fn Writer.resume(take locked: Locked, take known: Remembered?) -> Writer {
  claim if succeeds { result.is_settled() }
  claim if succeeds { has_synced_every_write() }

  // It goes by the header that was found, even with a ring that was remembered.
  claim if succeeds { result.goes_by(old locked.current) }

  // The ring is the one that it has just scanned, unless the remembered one was confirmed.
  claim if succeeds {
    (any Remembered.confirm returned confirmed { identical(some(result.state), confirmed) })
      or any scan returned scanned { identical(result.state, scanned.0) }
  }

  claim before Writer.write_header(writer, saved) {
    saved == old locked.current.header.pins and writer.current == old locked.current
  }

  if take known is some(remembered) and take remembered.confirm(locked) is some(state) {
    return Writer { file: take locked.file, current: locked.current, state }
  }

  Writer.open(locked)
}

// Returns the ring as it is now, or none if only a pass over the file can tell.
fn Remembered.confirm(take self, locked: Locked) -> Ring? {
  claim never uses files except [files.read]
  claim if succeeds and result is some(confirmed) {
    (identical(confirmed, old @state) and last io.File.stat returned seen and seen == old @stat)
      or turns.is_vouched_for returned true
  }

  claim if succeeds and result is not none { agrees_with_header_and_marker returned true }

  var state = take @state
  followed = try follow_events(locked.file, edit state)
  stat = locked.file.stat()
  is_untouched = followed == 0 and stat == @stat
  is_accounted_for = is_untouched or turns.is_vouched_for(locked.file, voucher_hash(stat, state))
  if is_accounted_for and agrees_with_header_and_marker(locked, state) { state } else { none }
}

// Takes in the events that have been logged since, each of which names the next one's slot, and
// returns how many there were. Returns none if they can't be followed, and `state` is then spoiled.
fn follow_events(file: io.File, edit state: Ring) -> Int? {
  // It's about ten times slower to read slots one at a time, so after this many, a pass is better.
  most = slots_per_read + state.slots.size / 10
  var followed = 0
  while read_slot(file, state.position.spare) is some(:event(position, _)) {
    _ = state.advance() catch _ { return none }
    followed += 1
    if state.position != position or followed > most { return none }
  }

  followed
}

// What a feed vouches for: that the file with this identity and time holds this ring. The ring's
// fingerprint stands for its slots and its opening events.
fn voucher_hash(stat: io.Stat, state: Ring) -> u64 {
  xxh.xxh64("{stat.device} {stat.inode} {stat.modified}", seed: state.fingerprint)
}

fn agrees_with_header_and_marker(locked: Locked, state: Ring) -> Bool {
  locked.current.is_mirrored
    and locked.current.header.pins == state.pins
    and locked.current.header.capacity + 1 == state.slots.size
    and read_slot(locked.file, state.position.spare) == :end(state.position)
}
