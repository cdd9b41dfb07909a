// Appends for a running feed, which remembers the ring between its turns.
part of store

// Appends events, and holds the lock only while it does. It remembers the ring from one call to the
// next, and reads the whole file again only if it has been changed, other than by a running feed.
pub type Appender {
  known: Remembered? = none,
  voucher: io.File? = none,
  // How long its last call took before it could write, in waiting and in reading the file.
  pub readonly delay: Duration = 0s,
}

// The ring as a turn left it, and the identity and time that its file had then.
data Remembered { state: Ring, stat: io.Stat }

// What a feed vouches for: that the file with this identity and time holds this ring.
fn hash_of(stat: io.Stat, state: Ring) -> u64 {
  xxh.xxh64("{stat.device} {stat.inode} {stat.modified}", seed: state.fingerprint)
}

pub fn Appender.new() -> Appender { Appender {} }

// Returns the events' numbers, once they're all on the disk. If it fails, the first few may be
// there.
pub fn Appender.append(edit self, path: Path, payloads: [Payload]) -> List<Number> {
  claim if succeeds { has_synced_every_write() }

  claim if succeeds {
    Writer.write_event.calls.size == payloads.size and result.size == payloads.size
  }

  // Each payload is logged in turn, and is answered with its own number.
  claim before Writer.write_event(_, payload) {
    payloads.get(Writer.write_event.calls.size) == payload
  }

  claim if succeeds {
    every i, call in Writer.write_event.calls { call.result == result[i] }
  }

  // The end marker comes last, and confirms the last of them.
  claim if succeeds and result.last() is some(newest) {
    last Writer.write_slot(_, target, record) returned _
      and record is :end(position)
      and position.newest == newest
      and position.spare == target
  }

  // A header that it repairs has the pins that it found.
  claim before Writer.write_header(_, saved) {
    last read_header returned found and saved == found.header.pins
  }

  began = Clock.monotonic()
  var writer = Writer.resume(lock_to_write(path), @known.take()), numbers = List<Number>()
  @delay = Clock.monotonic() - began
  for payload in payloads {
    invariant if numbers.last() is some(newest) { newest == writer.state.position.newest }

    numbers.push(writer.write_event(payload))
  }

  writer.write_end()
  stat = writer.file.stat()
  @voucher = turns.vouch(path, hash_of(stat, writer.state))
  @known = Remembered { state: take writer.state, stat }
  numbers
}

// Carries on from the remembered ring if that can be trusted, and otherwise opens the file afresh.
fn Writer.resume(take locked: Locked, take known: Remembered?) -> Writer {
  claim if succeeds { result.is_settled() and has_synced_every_write() }

  // The ring is the one that it has just scanned, unless the remembered one seems unchanged.
  claim if succeeds {
    is_unchanged returned true or any scan returned scanned { identical(result.state, scanned.0) }
  }

  // It goes by the header that was found, even with a ring that was remembered.
  claim if succeeds {
    result.goes_by(old locked.current.header)
      and (old locked.current.is_mirrored or Writer.write_header returned _)
  }

  if edit known is some(behind) and not behind.catch_up(locked.file) { known = none }
  if take known is some(remembered) and is_unchanged(locked.file, locked.current, remembered) {
    return Writer { file: take locked.file, current: locked.current, state: take remembered.state }
  }

  Writer.open(locked)
}

// Takes in the events that other feeds have logged since, each of which names the next one's slot.
// They can't show that nothing else has changed, so they only count if a feed vouches that it left
// just this ring in the file. Returns false if they don't, and the ring is then of no use.
fn Remembered.catch_up(edit self, file: io.File) -> Bool {
  claim never uses files except [files.read]
  claim if succeeds and result {
    identical(self, old self) or turns.is_vouched_for returned true
  }

  // It's about ten times slower to read slots one at a time, so after this many, a pass is better.
  most = slots_per_read + @state.slots.size / 10
  var followed = 0
  while read_slot(file, @state.position.spare) is some(:event(position, _)) {
    _ = @state.advance() catch _ { return false }
    followed += 1
    if @state.position != position or followed > most { return false }
  }

  stat = file.stat()
  if not turns.is_vouched_for(file, hash_of(stat, @state)) { return followed == 0 }
  @stat = stat
  true
}

// The stat shows that the file has been replaced or edited, unless an edit came within a tick of
// the disk's clock. Another command can be that quick, but it can't change the events or the pins
// without overwriting the end marker or a header.
fn is_unchanged(file: io.File, current: Current, remembered: Remembered) -> Bool {
  Remembered { state, stat } = remembered
  file.stat() == stat
    and current.is_mirrored
    and current.header.pins == state.pins
    and current.header.capacity + 1 == state.slots.size
    and read_slot(file, state.position.spare) == :end(state.position)
}
