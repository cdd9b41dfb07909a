# Notes

## Rules that must always hold
1. A half-written or damaged event is never shown, and damage to one part of the file never hides a
   whole event that's still in its place.
2. After any crash, the log carries on from the newest complete event. Each event gets its own
   number, and an acknowledged number is never given out again. Damage can defeat this, in the one
   way that's under Limits.
3. An acknowledged event stays until it's the oldest one that isn't pinned, and its space is needed.
4. A pinned event, which may be an opening event, is never overwritten. When every event is pinned,
   a new one is refused plainly, and nothing is lost. What damage has left of a pinned event can be
   overwritten (see Limits).
5. An acknowledged pin or rename survives any crash. A pin lasts until it's released, or a renamed
   pin on the same stretch takes over its name.
6. Short of damage, an acknowledged incident reads the same until it's released, through any crash
   and any amount of logging. If an opening event is lost, the others stay pinned, and no older
   event is shown in its place.
7. A rename logs no event and removes none. It never frees opening events, and never turns a plain
   pin into an incident.
8. The file never changes size, and no command changes a file that it has found unusable.
9. However many commands wait, read or feed at once, these rules hold and logging keeps moving. Busy
   feeds can't keep a reader out, and a killed command leaves nobody waiting.
10. `read`, `state` and `status` show the ring as it stood at one moment.
11. `state` never shows a state that a missing event may have changed, and `state --until` never
    prints an event with a later time.

## Limits
The owner has accepted these, and those in README.md.
- A number can only be given out again if no whole slot records it. Damage can take both the newest
  event and the end marker, or a power cut can take one after damage has taken the other. With a
  ring of 4 that has 1 to 3 pinned and has reached 50, damage to the other two slots makes `read`
  name only 4 as lost, and the next event is 5.
- After that loss, even a command that's refused puts the end marker over the remains of one lost
  event, if it's a command that may write.
- A lost event is named while it's pinned, or until a newer one has been overwritten.
- On a Mac, NFS or SMB, a command that writes may wait for good. Commands line up by locks on bytes
  of the ring, and only Linux on a local disk keeps those apart from the lock on the whole file.
- On a disk with 4,096-byte sectors, a power cut during a write may spoil seven other slots, even
  pinned ones. That would be reported as damage.
- A pin may have any length, and a name of up to 60 bytes.
- Any one word of up to 200 bytes is taken as a name or a state. Nothing checks that the
  interlocking's changes were safe.
- A pin is refused if any of its events is overwritten, lost or still to come. To keep a stretch
  that has a gap, pin each side.

## Other rules
### Events and times
- A time is only a label, and is shown in UTC. One outside the years 0 to 9999 is refused. Times are
  kept to the microsecond, and `--at`, `--since` and `--until` drop anything finer.
- `--name` matches both a signal and points of that name.
- `feed` skips blank lines. It stops at a refusal or a bad line, having logged the lines before it.
  A last line with no line break is bad, and so is one of over 4,096 bytes.

### Pins, incidents and states
- Pins may overlap. A name can't be reused for another stretch until it's released or renamed.
- A released event is overwritten by its age, so an old one is usually the next to go.
- A malformed name for a pin exits with 2, even as the OLD of a rename.
- Repeating a pin succeeds, unless one of its events has been lost. Repeating a release or a rename
  that took effect is refused.
- A repeated `incident` works out its stretch afresh, so it's refused if its options now match
  another stretch. Its line, there and in `status`, has the count of opening events that it was made
  with, even if some have been lost.
- An incident with `opening 0` has no opening events to lose, so any pin on its stretch can take
  over its name.
- `state` only counts an incident that begins at or before the event that it stops at.
- If the next event is gone and a state would also show one from after `--until`, the refusal gives
  the first reason. Of several events from after `--until`, it names the one that was logged first.

### Interrupted commands
- Any command that may write first finishes an interrupted write, even if it's then refused or has
  nothing to change. `read`, `state` and `status` never change the file.
- An interrupted event may be in the log though it wasn't acknowledged, and sending it again logs it
  twice. An interrupted pin, incident, rename or release may show in `status`, and should be
  repeated.
- A second crash can undo any of those, until the next command that writes has finished. An event
  that's undone frees its number, and the one that it had given up may come back.
- `create` never replaces a file that has anything in it. If it's interrupted, it may leave an empty
  one, and a hidden `.saving~` file beside it. The next `create` takes over both. Until a `create`
  has finished, other commands say that the file isn't a ring.

### Damage
- `read`, `state` and `status` report damage to any slot but the spare. Damage there, or to one copy
  of the header, looks like an interrupted write, and the next write mends it. Apart from
  `incident`, the commands that write carry on past damaged slots without a word.
- A damaged slot is reused after the blank ones and before any event, but none is while a pinned
  event is lost. The exception is the slot where the end marker seems to belong, which is always
  written.
- If the end marker is unreadable and other slots are too, a number is skipped for each of those,
  since it may have held a newer event. That's a guess, so the list of lost events can then be too
  long, and `state` treats a skipped number as a gap. The list can also be too short, and numbers
  repeat, if those slots held one event after another.
- The report of a lost opening event only gives the event's number while it would for some other
  reason.
- After that loss, the opening events that `read --pin`, `state` and a new incident still count are
  those that an unbroken run or a whole incident vouches for. An older event of the lost one's
  equipment can't be told from an opening event, so it's kept too, and counts in `pinned`.
- In an unusable file, `read` goes by each slot's checksum alone. So it may show an event that had
  just been given up, and it misses those that have been shifted. An event counts as whole if the
  file is cut off in the zeros after its text. Only the first fault that's found is named.
- A file that isn't a ring can't be told from one that has lost both headers, so `read` searches all
  of it, and gives the same warning.
- The system may fail a read of a whole page, usually eight slots, for one bad sector. `read` can
  only show what the system gives it.

### Running feeds, and waiting for a turn
- A running `feed` reads the file again once it has been replaced or changed, other than by the
  events of another running `feed`. Until then it may not notice decay on the disk, or another
  program's edit that leaves the file's time as it was or comes during a feed's turn.
- A running `feed` keeps the ring open between its turns, with a shared lock on one byte beyond its
  end. That holds up no command.
- A `feed` logs waiting events 64 to a turn. After it has waited for other commands or read the file
  again, its next turn makes up for the time in which nothing was logged, up to a second, so that it
  catches up with a backlog. A turn takes no more than one read of its input, of about 64 KB.
- If the commands ahead of one are killed, it may take a millisecond for each of them to notice, but
  under a second in all.
- A command that's suspended, as by Ctrl-Z, holds up later ones if it has its turn or is waiting for
  it. A command says so on standard error once it has waited for 10 s.
- Commands still exclude one another, but go in no order, if the disk can't lock a file's bytes or
  another program has locked them all.

### Earlier releases
- A release from before incidents refuses to write to a ring while it has one, as if it had no
  header. So its `feed` stops, and doesn't overwrite the opening events. Its rings can take
  incidents, once `feed` has been restarted with this release.
- A release from before commands took turns doesn't wait in line, but is still kept apart from them.
