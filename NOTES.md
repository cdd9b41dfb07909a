# Notes

## Open questions
None.

## Rules that must always hold
1. A half-written or damaged event is never shown.
2. After any crash, the log carries on from the newest complete event, and an acknowledged number is
   never given out again. Damage can defeat this, in the one way that's under Limits.
3. An acknowledged event stays until it's the oldest one that isn't pinned, and its space is needed.
4. A pinned event is never overwritten. What damage has left of one can be (see Limits).
5. An acknowledged pin survives any crash, and lasts until it's released, or a renamed pin on the
   same stretch takes over its name.
6. When every event is pinned, a new one is refused plainly, and nothing is lost.
7. The file never changes size.
8. Damage to one part of the file never hides a whole event that's still in its place.
9. No command changes a file that it has found unusable: one that has the wrong size, has lost both
   headers, contradicts itself, or has a part that the disk fails to read.
10. However many commands wait, read or feed at once, logging keeps moving, each event gets its own
    number, and every pin is honored. Busy feeds can't keep a reader out, and a killed command
    leaves nobody waiting.
11. `read`, `state` and `status` show the ring as it stood at one moment.
12. `state` never shows a state that a missing event may have changed, and `state --until` never
    prints an event with a later time.
13. Short of damage, an acknowledged incident reads the same until it's released, through any crash
    and any amount of logging. Its opening events are pinned like any other.
14. If an opening event is lost, the others stay pinned, and no older event is shown in its place.
15. A rename logs no event and removes none. It never frees opening events, and never turns a plain
    pin into an incident.
16. Once a rename is acknowledged, the pin has its new name, through any crash.

## Limits
The owner has accepted these.
- The ring has to be written on Linux, on a local disk. Commands line up by locks on bytes of the
  ring, which Linux keeps apart from the lock on the whole file. A Mac, NFS and SMB don't, so there a
  command that writes may wait for good.
- Damage can make an acknowledged number be given out again, if no whole slot records it. That takes
  the loss of both the newest event and the end marker. Damage can take both, or a power cut can
  take one after damage has taken the other. With a ring of 4 that has 1 to 3 pinned and has reached
  50, damage to the other two slots makes `read` name only 4 as lost, and the next event is 5. It
  needs no pins if a block of the disk goes bad again before the log has moved past it, since
  damaged slots are reused first.
- After that loss, the next command that may write, even one that's refused, puts the marker over
  the remains of one lost event, even a pinned one. So copy a damaged file first.
- A lost event is named while it's pinned, or until a newer one has been overwritten. An old one
  that has been released is only counted as an unreadable slot, and once that's reused, `read`
  leaves it out and exits with 0.
- The disk has to have 512-byte sectors. With 4,096-byte ones, a power cut during a write may spoil
  seven other slots, even pinned ones. That would be reported as damage.
- There are 100 places for pins, and an incident takes two. A pin may have any length, and a name of
  up to 60 bytes.
- Any one word of up to 200 bytes is taken as a name or a state. Nothing checks that the
  interlocking's changes were safe.
- A released event's turn goes by its age, so an old one is usually the next to go.
- A pin is refused if any of its events is overwritten, lost or still to come. To keep a stretch
  that has a gap, pin each side.

## Other rules
- Events are numbered from 1, and ordered by number. A time is only a label, and is shown in UTC.
  One outside the years 0 to 9999 is refused.
- An event that was interrupted may be in the log though it wasn't acknowledged. Sending it again
  logs it twice. A second crash can take it away again, and free its number, until the next command
  that writes has finished.
- A running `feed` reads the file again once it has been replaced or changed, other than by the
  events of another running `feed`. Until then it may not notice decay on the disk, or another
  program's edit that leaves the file's time as it was or comes during a feed's turn.
- A running `feed` keeps the ring open between its turns, with a shared lock on one byte beyond its
  end. That holds up no command.
- A pin, a release or a rename that was interrupted may show in `status`, and still be undone by a
  second crash, until the next command that writes. Repeat it. Repeating a pin succeeds, unless one
  of its events has been lost, and repeating a release or a rename that took effect is refused.
- Pins may overlap. A name can't be reused for another stretch until it's released or renamed.
- Like any command that writes, a rename first finishes an interrupted write, even if it's refused
  or is to the same name.
- A rename exits with 2 if OLD isn't well formed, as `release` does.
- An incident with `opening 0` has no opening events to lose, so any pin on its stretch can take
  over its name.
- Times are kept to the microsecond. `--since` and `--until` drop anything finer, as `--at` does.
- `--name` matches both a signal and points of that name.
- `state` only counts an incident that begins at or before the event that it stops at.
- If the next event is gone and a state would also show one from after `--until`, the refusal gives
  the first reason. Of several events from after `--until`, it names the one that was logged first.
- A repeated `incident` works out its stretch afresh, so it's refused if its options now match
  another stretch. Its line, there and in `status`, has the count of opening events that it was made
  with, even if some have been lost.
- A lost opening event is damage until its incident is released. `read`, `state` and `status` name
  the incident, but only give the event's number while they would for some other reason.
- After that loss, `read --pin`, `state` and a new incident leave out the incident's opening events,
  but for those that an unbroken run or a whole incident vouches for. `incident` warns of that. They
  all stay pinned, and plain `read` shows them. An older event of the lost one's equipment can't be
  told from them, so it's kept too, and counts in `pinned`.
- An earlier release refuses to write to a ring while it has an incident, as if it had no header. So
  a `feed` of that release stops, and doesn't overwrite the opening events.
- `create` never replaces a file that has anything in it. If it's interrupted, it may leave an empty
  one, and a hidden `.saving~` file beside it. The next `create` takes over both. Until a `create`
  has finished, other commands say that the file isn't a ring.
- `feed` skips blank lines. It stops at a refusal or a bad line, having logged the lines before it.
  A last line with no line break is bad, and so is one of over 4,096 bytes.
- `read`, `state` and `status` never change the file, and report damage to any slot but the spare.
  Damage there, or to one copy of the header, looks like an interrupted write, and the next write
  mends it. `incident` gives the same report as a warning, and the other commands carry on past
  damaged slots without a word.
- A damaged slot is reused after the blank ones and before any event, but none is while a pinned
  event is lost. The exception is the slot where the end marker seems to belong, which is always
  written.
- If the end marker is unreadable and other slots are too, a number is skipped for each of those,
  since it may have held a newer event. That's a guess, so the list of lost events can then be too
  long. It can also be too short, and numbers repeat, if those slots held one event after another.
- In an unusable file, `read` goes by each slot's checksum alone. So it may show an event that had
  just been given up, and it misses those that have been shifted. An event counts as whole if the
  file is cut off in the zeros after its text. Only the first fault that's found is named.
- A file that isn't a ring can't be told from one that has lost both headers, so `read` searches all
  of it, and gives the same warning.
- The system may fail a read of a whole page, usually eight slots, for one bad sector. `read` can
  only show what the system gives it.
- A `feed` logs waiting events 64 to a turn. After it has waited for other commands or read the file
  again, its next turn makes up for the time in which nothing was logged, up to a second, so that it
  catches up with a backlog. A turn takes no more than one read of its input, of about 64 KB.
- If the commands ahead of one are killed, it may take a millisecond for each of them to notice, but
  under a second in all.
- A command that's suspended, as by Ctrl-Z, holds up later ones if it has its turn or is waiting for
  it. A command says so on standard error once it has waited for 10 s.
- Commands still exclude one another, but go in no order, if the disk can't lock a file's bytes or
  another program has locked them all. An earlier release doesn't wait in line either.
