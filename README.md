# ringlog

Logs an interlocking's signal and points changes in one circular file of fixed size. It recovers
from a kill or a power cut by itself, and never overwrites events that are pinned for an inquiry.

Build it with `stet build -o ringlog`. Then:

    ./ringlog create junction.ring --events 100000
    ./ringlog append junction.ring signal S12 green
    ./ringlog append junction.ring points P4 reverse --at 2027-01-06T09:30:00Z
    printf 'signal S12 red\nsignal S14 yellow\n' | ./ringlog feed junction.ring
    ./ringlog pin junction.ring inquiry-7 2 3
    ./ringlog read junction.ring --from 2 --to 3
    ./ringlog status junction.ring
    ./ringlog rename junction.ring inquiry-7 ref-41
    ./ringlog release junction.ring ref-41

`append` and `feed` acknowledge an event by printing its number, once it's on the disk. `pin`,
`rename` and `release` acknowledge by exiting with 0. `feed` takes lines of
`[TIME] signal|points NAME STATE`, and can stay running while others read and pin. `read` prints
`NUMBER TIME EQUIPMENT NAME STATE`.

| Exit code | Meaning |
|-|-|
| 1 | Refused: every event is pinned, or a pin, incident, rename, release, state or `--pin` can't be honored |
| 2 | A wrong command line, as with an option that's given twice, or a wrong input line, or the file couldn't be read or written |
| 3 | The file is damaged. `read` still prints the whole events, and names the lost ones if it can. For `read` and `state`, this outranks 1 |
| 101 | The output couldn't be written, for which `feed` gives 2. An event may still have been logged |

A file is unusable if it has the wrong size, has lost both headers, contradicts itself or has a part
that the disk fails to read. `read` then prints every whole event that's still in its place, and
`status` just the pins, if a header is whole. Both exit with 3, and warn that events may be missing.
`read --pin` gives only the stretch, and `state` prints nothing and exits with 3. The commands that
write leave it alone, and exit with 3, or with 2 if the disk failed.

## Working an incident

    ./ringlog read junction.ring --since 2027-01-06T09:20:00Z --name S12
    ./ringlog incident junction.ring spad-7 --since 2027-01-06T09:30:00Z --until 2027-01-06T09:31:00Z
    ./ringlog read junction.ring --pin spad-7
    ./ringlog state junction.ring --until 2027-01-06T09:30:30Z

`read` takes `--from`, `--to`, `--since`, `--until`, `--name` and `--pin`. The bounds are inclusive,
and an event has to meet every option.

`incident` takes at least one of the first four. It pins the stretch from the first to the last
event that they match, and its *opening events*: each piece of equipment's latest event before that.
It acknowledges with a line like `pin spad-7 5-7 opening 3`, and `release` frees it. **An incident
uses two of the 100 places for pins.** Existing rings can take incidents, but earlier releases won't
write to a ring while it has one, so restart `feed` with this release first.

An incident that may keep less than was asked still exits with 0, and warns on standard error, even
when it's repeated. It says so if:
- the event just before its stretch is gone, or an incident that it builds on has lost an opening
  event;
- the event just after its stretch is gone, and isn't beyond `--to`;
- that event is still to come, `--to` or `--until` is given, and each that's given lies beyond the
  stretch's last event;
- the ring is damaged, in the words that `read` would use.

`state` takes `--to` and `--until`, and prints each piece of equipment's latest event as of the last
event that they match. It looks back to the first missing number, and at the opening events of any
incident that begins in that run. Other equipment is left out. It's refused if the next event is
gone and isn't beyond `--to`, so use `--to` for the state at the very end of an old incident.

**States go by the order of logging.** An event that was logged late can't be told from a clock that
was set back. So if a state would show an event from after `--until`, it's refused, and you can use
`--to` instead. **A late entry that has been overwritten can't be noticed.**

If damage takes an opening event, `read`, `state` and `status` name its incident and exit with 3,
until that's released. `read --pin` and `state` then leave out the opening events that they can't
vouch for, which may be all of them. They're still pinned, and plain `read` shows them.

## Renaming a pin
`rename FILE OLD NEW` gives a pin or an incident another name, and frees the old one. It keeps its
position in `status`, needs no free place, and works even if some of its events are lost.

If NEW names a pin on the same stretch, the renamed one takes over from it. If it names one on
another stretch, the rename is refused. **It's also refused if NEW is an incident with opening
events, unless OLD is an incident with the same opening,** since they would go with it. Release the
one that isn't needed. Two incidents on one stretch have the same opening, unless an opening event
was lost before the second was made.

## How it works
The file has two copies of a header, which holds the pins, and then a 512-byte slot for each event
and one to spare. Everything has a CRC-32C. src/headers.stet and src/slots.stet give the layouts.

An event is written to the spare slot, and names the slot that's spare after it: a blank one, or the
oldest event that isn't pinned. So a torn write harms nothing, even as the ring wraps around. An end
marker then goes in the new spare, which lets damage to the newest event be told from a torn write.
Opening the file reads every slot, and carries on from the highest number that's whole.

A pin, a rename or a release writes each copy of the header, and then the first again to show that
both are on the disk. Until that's so, no event is written.

The header doesn't list an incident's opening events. It has where they start, their count and the
sum of their numbers, and each pass over the file finds them again. src/openings.stet says why that
works.

It relies on the disk to honor a sync, and not to spoil one 512-byte sector as it writes another.

Each event costs a sync, and each command but `feed` a pass over the file. With a million events
(512 MB) in the system's cache, a command took 0.1 to 0.25 s, and reading them all took 140 MB.
`state`, `incident` and `read --pin` can take as much memory, and took 0.4 to 0.8 s. A pass is slower
while the ring still has the events from before an incident. With a million of those, from 5,000
pieces of equipment, `status` took 0.45 s with one incident and 0.6 s with 50. A running `feed`
makes one such pass after an incident is made, as it does after a pin.

## Taking turns
Commands get the file in the order that they asked for it. Readers share a turn, and a command that
writes has its own, so it waits only for those that were already under way. Each holds its place by
a lock that the system drops if it's killed. There's no helper file, so a ring can be copied alone,
and read where nothing may be written. The ring has to be written on Linux, on a local disk.

A crowd takes about as long as its commands would in a row. On a ring of 100,000 and 4 cores, 800
`append`s took 21 s in a row and 20 s at once. With thousands, the system's list of locks starts to
cost: 5,000 at once on a ring of 100 took 27 s, against about 10 s. test/crowd.py measures that.

Running feeds follow one another's events, with no pass over the file. On a ring of a million, a
backlog of 30,000 took 2.4 s alone, and 2.7 s beside a slow feed, whose events waited at most 0.34 s.
Two backlogs at once took 5.2 s. test/feeds.py measures that. A feed still makes a pass after any
other command has written, or a feed that has since ended, and then takes a longer turn.

These were the longest waits over 30 events each from `feed` and `append`, with loops of `status`
running. The ring had a million events, in the system's cache, and the machine had 4 cores. One
`status` alone took 0.2 s, and they slow one another once they outnumber the cores. The times for
`append` and `status` include their own pass over the file. test/busy.py measures them.

| Loops of `status` | An event in a running `feed` | `append` | `status` |
|-|-|-|-|
| 1 | 0.13 s | 0.31 s | 0.37 s |
| 3 | 0.17 s | 0.32 s | 0.46 s |
| 6 | 0.28 s | 0.49 s | 0.63 s |
| 24 | 1.1 s | 1.4 s | 2.3 s |

While a `feed` worked through a backlog of 20,000 events among three loops, no `status` took over
0.51 s.

## What's proved
Each proof is about one command's reads and writes, given that nothing else changes the file
meanwhile. None says what a disk holds after a crash, or covers what the command prints. The *spare*
is the slot that the next event goes in. An event that's still there has been given up.

Reading:
- A read gives just the events that it was asked for, in order of number, each from a slot whose
  checksum is right. It writes nothing.
- It passes over no whole event but one in the spare, and that's never in a pin's stretch.
- From an unusable file too, it gives only such events, in order. Unless the disk fails a read, it
  misses none whose slot is whole and in place.
- The next number is higher than any whole event's, or the end marker's.
- The pins come from the only whole copy of the header, or the later of two.
- The events named as lost are just the missing ones that are in a pin's stretch, or that come after
  the last one overwritten and no later than the newest known.
- A slot or a header reads back as it was written, and is rejected if its checksum is wrong. No
  bytes in a slot can make its decoder panic.

States and incidents:
- A state never shows an event that a later one in the ring had replaced by then.
- Nor is any event missing between one that it shows and where it stops, unless an incident's
  opening events stand in for that part, and no loss of one has been noticed.
- A state never shows an event whose time is after `--until`.
- A state is refused if nothing matches, or the next event is gone and isn't beyond `--to`.
  Otherwise it's only refused over an event from after `--until` that was its equipment's latest.
- The rule for opening events picks each piece of equipment's latest, from where the incident says
  that they start up to its stretch. It picks the same ones whichever others are overwritten.

Writing:
- An append writes each event with the next number, and answers with that number. It writes the end
  marker last.
- No write lands on a whole event that's in a pin's stretch, or that was found to be an opening
  event. A new event only goes in the spare.
- An event is given up only when no slot is blank and every older one is pinned. Damaged slots go
  before any event, but while a pinned event is lost, none is reused but the spare.
- An append is refused as full only when no slot is blank, every event is pinned, and any damaged
  slots are being kept. An append never adds to the lost events.
- A pin or an incident succeeds only if the ring holds its whole stretch, and then it's in both
  copies of the header. After a release, neither copy has it.
- A rename succeeds only if OLD exists, and any pin named NEW is on the same stretch and would lose
  no opening events. Both copies then have the pin under NEW, in the same order, with its stretch
  and its record of any opening events. It logs no event, and only writes a slot to finish an
  interrupted write.
- No other pin is dropped or changed, even by a repair, but for one whose name a rename takes over.
  The only whole copy of the header is never overwritten first.
- Every write stays inside the file, and only `create` can resize, replace or remove one. It only
  saves over a file that it has found to be empty.
- An append, a pin, an incident, a rename or a release locks the file before reading it, and
  succeeds only after all that it wrote has been synced.

## Where the proofs stop
These are only tested:
- Surviving kills, power cuts and failed syncs, and that an acknowledged number isn't used again.
- That what a running `feed` remembers still matches the file's slots, even once it has followed
  another feed's events. The rules for writing rely on that.
- That an incident gets the right stretch and opening events, that later commands find all of those
  again, and that the loss of one is noticed. So it isn't proved that every opening event is kept,
  or that `read --pin` shows the right ones.
- That a valid file, event, pin, incident, rename or release is accepted, and that `create` makes a
  valid file.
- That the log reads the same after a rename.
- That an unusable file is salvaged at all, which pins it shows, which events are found when the
  disk fails a read, and that the commands which write leave it alone.
- That no event is listed twice. The rules for states rely on that.
- Which events the options match, which equipment an event is about, how its time is read, and that
  a state leaves out nothing that it should show, and is in order.
- Which warnings an incident gives.
- That commands which run at once take turns, in order and in good time, and that a killed one holds
  nobody up.
- How the command line and `feed`'s input are read, all that's printed, and the exit codes.

The tests put faults at each file operation of a simulated disk, compare the store with a plain
list, mix damage with those faults, start commands in any mix, and kill the built program at random.
Sectors that can't be read are only simulated. Checksums are checked on every read, and miss about
one random change in four billion.

## What damage can hide
If the newest event and the end marker are both unreadable, the file may not show how far the log
had got. `read` then names too few lost events, and **an acknowledged number can be given out
again**. That's likeliest when the same block of the disk goes bad twice, or nearly every event is
pinned. The next write also goes over what's left of one lost event, even a pinned one, so copy a
damaged file first. And an old event that has been released isn't named if it's lost, and the damage
is only reported until its slot is reused. NOTES.md has these limits in full.
