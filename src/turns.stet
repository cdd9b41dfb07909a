// Locks a ring's file, for commands in the order that they asked. Readers share the lock, and a
// writer has it alone.
//
// The system hands out that lock in no order, and readers that overlap would keep it for good. So a
// command first takes a numbered place in a line, and waits for the earlier ones that it can't
// share with. It holds its place by a second kind of lock, on the byte that stands for it. Those
// are all shared, so taking one never waits and needs no right to write, and the system drops them
// when the file is closed, even by a kill.
//
// The line only decides the order. Two commands that come at once may take the same place, and the
// file's lock still keeps them apart.
//
// A voucher is a lock on one more byte, which stands for a hash, and keeps no command waiting.
// store/appender.stet says what feeds vouch for, and when they trust one another.
import io
import tasks

pub type Role = reader | writer

// Places start again from 0 whenever the line is empty, so they don't run out.
const places = 1 << 48

// Everyone has a place in the first lane, and a writer has the same place in the second. Both lie
// beyond the end of the largest ring.
table Lane | offset: Int {
  everyone | places
  writers  | 2 * places
}

// Looking at the line takes processor time from the command that has the turn. So a command rests
// between looks by how far it is from the front, and a crowd costs little more than a few do.
const rest_per_place = 1ms
const furthest = 750  // Those ahead may all be killed at once, so no rest is very long.

const patience = 10s

// The turn lasts until the file is closed. If there's no place to be had, it goes without one.
pub fn wait_for_turn(file: io.File, role: Role) {
  claim never uses files except [files.read, Disk.lock, io.File.lock]
  claim if succeeds {
    last io.File.lock(_, _, is_shared) returned _ and is_shared == (role == :reader)
  }

  joined = join_line(file, role) catch io.Error { reason: :unsupported | :busy, .. } { none }
  if joined is some(place) { wait_in_line(file, role, place) }
  file.lock(shared: role == :reader)
}

// Takes the place after the last one that's taken. Returns none if there's no such place, as when
// another program has locked all of the file's bytes.
fn join_line(file: io.File, role: Role) -> Int? {
  // It searches from the front, since a look that finds nobody goes through the whole line.
  var low = 0, high = 0
  while is_taken(file, :everyone, high, places) {
    (low, high) = (high + 1, min(2 * high + 1, places))
  }

  while low < high {
    middle = (low + high) / 2
    if is_taken(file, :everyone, middle, places) { low = middle + 1 } else { high = middle }
  }

  if low == places { return none }
  if role == :writer { hold(file, :writers, low) }
  hold(file, :everyone, low)
  low
}

fn wait_in_line(file: io.File, role: Role, place: Int) {
  ahead: Lane = if role == :reader { :writers } else { :everyone }
  var remark_at: MonotonicTime? = Clock.monotonic() + patience
  var distance = furthest
  loop {
    // The front only ever comes nearer, and it's enough to know within half how far it is.
    while distance > 0 and not is_taken(file, ahead, 0, place - distance + 1) { distance /= 2 }
    if distance == 0 { return }

    if remark_at is some(time) and Clock.monotonic() >= time {
      Log.line("still waiting for an earlier command to finish with {file.name}")
      remark_at = none
    }

    if tasks.sleep(rest_per_place * distance) != :woke { fail file.error(:canceled) }
  }
}

// The voucher lasts until the result is dropped. Returns none if it can't be had, which only costs
// other feeds a pass over the file.
pub fn vouch(path: Path, hash: u64) -> io.File? {
  claim never uses files except [files.read, Disk.lock]

  file = io.open(path) catch _ { return none }
  if Disk.lock(file.handle, voucher_offset(hash), 1, :shared) is :done { file } else { none }
}

pub fn is_vouched_for(file: io.File, hash: u64) -> Bool {
  // No voucher has the next byte, so a lock on both is another program's.
  Disk.is_locked(file.handle, voucher_offset(hash), 1) is :locked
    and Disk.is_locked(file.handle, voucher_offset(hash) + 1, 1) is :unlocked
}

// An even offset beyond the lanes.
fn voucher_offset(hash: u64) -> Int { 3 * places + 2 * Int(hash >> 4) }

fn hold(file: io.File, lane: Lane, place: Int) {
  if Disk.lock(file.handle, lane.offset + place, 1, :shared) is :failed(reason) {
    fail file.error(reason)
  }
}

// Whether another command has a place in `from..to`.
fn is_taken(file: io.File, lane: Lane, from: Int, to: Int) -> Bool {
  from < to and match Disk.is_locked(file.handle, lane.offset + from, to - from) {
    :locked => true
    :unlocked => false
    :failed(reason) => fail file.error(reason)
  }
}
