# ringlog

An interlocking is the railway equipment that keeps signals and points from being set in conflict.
ringlog records each change that it makes, so that an inquiry can later see what happened.

Each change is an *event*, and events are numbered from 1 in the order that they're logged. They go
in a *ring*, which is one file of fixed size. Once the ring is full, each new event overwrites the
oldest. If the program is killed or the power fails, the next command carries on by itself, and no
event that was acknowledged is lost.

There are two ways to keep events from being overwritten:
- A *pin* gives a name to a *stretch* of events, such as numbers 4 to 5, and keeps them until you
  release it. New events are written around them.
- An *incident* is a pin that also keeps how the signals and points stood when its stretch began.
  To do that, it pins each piece of equipment's latest event from before the stretch. Those are its
  *opening events*.

## An example
Build the program with `stet build -o ringlog`. It has to run on Linux, with the ring on a local
disk. In what follows, the lines that begin with `$` are commands, and the others are their output.

Make a ring that holds six events, and fill it. `feed` logs each line of its input, and `append`
logs one event. Both print an event's number once it's safely on the disk.

```console
$ ./ringlog create junction.ring --events 6
$ ./ringlog feed junction.ring <<END
2027-01-06T09:00:00Z points P4 normal
2027-01-06T09:05:00Z signal S12 green
2027-01-06T09:20:00Z signal S12 red
2027-01-06T09:30:00Z points P4 reverse
2027-01-06T09:30:40Z signal S14 yellow
END
1
2
3
4
5
$ ./ringlog append junction.ring signal S12 green --at 2027-01-06T09:45:00Z
6
```

Suppose that a train passed S12 at red between 09:30 and 09:31. Make an incident of that minute. It
pins events 4 and 5, and two opening events: 1 for P4 and 3 for S12.

```console
$ ./ringlog incident junction.ring spad-7 --since 2027-01-06T09:30:00Z --until 2027-01-06T09:31:00Z
pin spad-7 4-5 opening 2
```

The ring is full, so the next event overwrites the oldest one that isn't pinned, which is 2.

```console
$ ./ringlog append junction.ring signal S14 red --at 2027-01-06T09:50:00Z
7
$ ./ringlog read junction.ring
1 2027-01-06T09:00:00.000Z points P4 normal
3 2027-01-06T09:20:00.000Z signal S12 red
4 2027-01-06T09:30:00.000Z points P4 reverse
5 2027-01-06T09:30:40.000Z signal S14 yellow
6 2027-01-06T09:45:00.000Z signal S12 green
7 2027-01-06T09:50:00.000Z signal S14 red
```

The inquiry can read just what the incident keeps, and ask how things stood at a time within it.

```console
$ ./ringlog read junction.ring --pin spad-7
1 2027-01-06T09:00:00.000Z points P4 normal
3 2027-01-06T09:20:00.000Z signal S12 red
4 2027-01-06T09:30:00.000Z points P4 reverse
5 2027-01-06T09:30:40.000Z signal S14 yellow
$ ./ringlog state junction.ring --until 2027-01-06T09:30:30Z
3 2027-01-06T09:20:00.000Z signal S12 red
4 2027-01-06T09:30:00.000Z points P4 reverse
```

When the inquiry is over, release the incident, so that its events can be overwritten.

```console
$ ./ringlog release junction.ring spad-7
$ ./ringlog status junction.ring
capacity 6
events 6
next 8
pinned 0
```

## The commands
| Command | What it does |
|-|-|
| `create FILE --events COUNT` | Makes an empty ring. Each event takes 512 bytes. |
| `append FILE signal\|points NAME STATE` | Logs an event, at the time that `--at` gives, or else now. |
| `feed FILE` | Logs each input line of `[TIME] signal\|points NAME STATE`. A line with no time gets the clock's. |
| `read FILE` | Prints events in order, as `NUMBER TIME EQUIPMENT NAME STATE`. |
| `state FILE` | Prints each piece of equipment's latest event. |
| `pin FILE NAME FIRST LAST` | Pins the events from number FIRST to number LAST. |
| `incident FILE NAME` | Pins the stretch that its options find, with its opening events. |
| `rename FILE OLD NEW` | Gives a pin or an incident another name. |
| `release FILE NAME` | Removes a pin or an incident. |
| `status FILE` | Shows how much the ring holds, and lists its pins. |

In service, you would leave `feed` running on the interlocking's output, and use the other commands
beside it. A change is *acknowledged* once it's on the disk. `append` and `feed` then print the
event's number, `incident` prints its line, and `pin`, `rename` and `release` exit with 0.

| Exit code | Meaning |
|-|-|
| 1 | The command was refused. Every event is pinned, or a pin, incident, rename, release, state or `--pin` can't be honored. |
| 2 | The command line or an input line is wrong, as when an option is given twice, or the file couldn't be read or written. |
| 3 | The file is damaged. For `read` and `state`, this outranks 1. |
| 101 | The output couldn't be written, for which `feed` gives 2. An event may still have been logged. |

### Reading events
`read` takes `--from` and `--to` for numbers, `--since` and `--until` for times, `--name` for a
piece of equipment and `--pin` for a pin. The bounds are inclusive, and an event has to meet every
option.

### Making an incident
`incident` takes at least one of `--from`, `--to`, `--since` and `--until`. Its stretch runs from
the first to the last event that they match. A ring has 100 places for pins, and an incident uses
two.

**An incident with no lower bound can pin the whole ring.** A running `feed` then stops at its next
event, and has to be started again after the release. So give `--from` or `--since`.

An incident that may keep less than was asked still exits with 0, and warns on standard error, even
when it's repeated. It warns in these cases:
- The event just before its stretch is gone, or an earlier incident that it takes opening events
  from has lost one.
- The event just after its stretch is gone, and isn't beyond `--to`.
- That event is still to come, `--to` or `--until` is given, and each that's given lies beyond the
  stretch's last event.
- The ring is damaged. It reports that in the words that `read` would use.

### Asking how things stood
`state` takes `--to` and `--until`, and shows how things stood as of the last event that they match.
It looks back from there as far as the first *gap*, where an event has been overwritten or lost. It
also counts the opening events of any incident that begins after that gap.

**`state` leaves out equipment from before a gap without a warning,** even if an older pinned event
of it is still there, since a missing event may have changed it.

It's refused if the next event is gone and isn't beyond `--to`. So use `--to` for the state at the
very end of an old incident.

States go by the order of logging, since an event that was logged late can't be told from a clock
that was set back. If a state would show an event from after `--until`, it's refused, and you can
use `--to` instead. **A late entry that has been overwritten can't be noticed.**

### Renaming a pin
A rename frees the old name. The pin keeps its position in `status` and needs no free place, and it
can be renamed even if some of its events are lost.

If NEW already names a pin on the same stretch, the renamed one takes over from it. If it names one
on another stretch, the rename is refused. It's also refused if NEW is an incident with opening
events, unless OLD is an incident with the same ones, since they would no longer be pinned. Release
the one that isn't needed. Two incidents on one stretch have the same opening events, unless one was
lost before the second incident was made.

## If the file is damaged
`read` still prints the whole events, names the lost ones if it can, and exits with 3. **Copy a
damaged file before you write to it,** since a write can go over what's left of a lost event, even a
pinned one.

If damage takes an opening event, `read`, `state` and `status` name its incident and exit with 3,
until that's released. `read --pin` and `state` then leave out the opening events that they can't be
sure of, which may be all of them. Those are still pinned, and plain `read` shows them.

A file is *unusable* if it has the wrong size, has lost both copies of the header that holds its
pins, contradicts itself or has a part that the disk fails to read. `read` then prints every whole
event that's still in its place, and `status` prints just the pins, if a header is whole. Both exit
with 3, and warn that events may be missing. `read --pin` gives only the stretch, and `state` prints
nothing and exits with 3. The commands that write leave the file alone, and exit with 3, or with 2
if the disk failed.

Damage can hide two things, and NOTES.md has the details:
- If the newest event and the marker after it are both unreadable, the file may not show how far the
  log had got. `read` then names too few lost events, and **an acknowledged number can be given out
  again**. That's likeliest when the same block of the disk goes bad twice, since damaged space is
  reused first, or when nearly every event is pinned.
- An old event that has been released isn't named if it's lost, and the damage is only reported
  until its space is reused.

## Speed and memory
Each event costs a sync of the disk, and each command reads the whole file once. A running `feed`
only reads it again after something other than a running feed has written to it.

On 4 cores, with a million events (512 MB) in the system's cache, a command took 0.1 to 0.8 s, and
a `feed` logged a backlog of 30,000 in about 4 s. With six loops of `status` running, no event in a
`feed` waited over 0.4 s. A crowd of 800 `append`s took no longer at once than in a row, but a crowd
of 5,000 took nearly three times as long. The scripts in test/ measure these.

Reading a million short events took 140 MB, and `state` and `incident` can take as much. With events
of about 400 bytes, `read` took 620 MB and `state` 700 MB.

## How it works
The file has two copies of a header, which holds the pins, and then a 512-byte *slot* for each event
and one to spare. Each has a CRC-32C checksum. src/headers.stet and src/slots.stet give the layouts.

An event is written to the *spare* slot, and names the slot that's spare after it. That's a blank
one, or the oldest event that isn't pinned, which is then *given up*. So a write that's cut short
harms nothing, even as the ring wraps around. An *end marker* then goes in the new spare, which lets
damage to the newest event be told from such a write. Opening the file reads every slot, and carries
on from the highest number that's whole. This relies on the disk to honor a sync, and not to spoil
one 512-byte sector as it writes another.

A change to the pins writes each copy of the header, and then the first again to show that both are
on the disk. Until that's so, no event is written. The header doesn't list an incident's opening
events. They're found again whenever the file is read, and src/openings.stet says why that works.

Commands get the file in the order that they asked for it. Readers share a turn, and a command that
writes has its own, so it waits only for those that were already under way. Each holds its place by
a lock that the system drops if it's killed. There's no helper file, so a ring can be copied alone,
and read where nothing may be written.

To find your way in the code, start at src/main.stet, which reads the command line and prints.
src/store.stet has what each command does to the file, with its parts in src/store/. src/ring.stet
decides where events go, and src/inquiry.stet works out states and incidents.

## What's proved
`stet prove --thorough` proves what follows for every input. Each proof is about one command's reads
and writes, given that nothing else changes the file meanwhile. None says what a disk holds after a
crash, or covers what the command prints.

Reading:
- A read gives just the events that it was asked for, in order of number, each from a slot whose
  checksum is right. It writes nothing.
- It passes over no whole event but one in the spare, and that's never in a pin's stretch.
- From an unusable file too, it gives only such events, in order. Unless the disk fails a read, it
  misses none whose slot is whole and in place.
- The next number is higher than any whole event's, or the end marker's.
- The pins come from the only whole copy of the header, or the later of two.
- The events named as lost are just the missing ones that are in a pin's stretch, or that come after
  the last one overwritten and no later than the newest known.
- A slot or a header reads back as it was written, and is rejected if its checksum is wrong. No
  bytes in a slot can make its decoder panic.

States and incidents:
- A state never shows an event that a later one in the ring had replaced by then.
- Nor is any event missing between one that it shows and where it stops, unless an incident's
  opening events stand in for that part, and no loss of one has been noticed.
- A state never shows an event whose time is after `--until`.
- A state is refused if nothing matches, or the next event is gone and isn't beyond `--to`.
  Otherwise it's only refused over an event from after `--until` that was its equipment's latest.
- The rule for opening events picks each piece of equipment's latest, from where the incident says
  that they start up to its stretch. It picks the same ones whichever others are overwritten.

Writing:
- An append writes each event with the next number, and answers with that number. It writes the end
  marker last.
- No write lands on a whole event that's in a pin's stretch, or that was found to be an opening
  event. A new event only goes in the spare.
- An event is given up only when no slot is blank and every older one is pinned. Damaged slots go
  before any event, but while a pinned event is lost, none is reused but the spare.
- An append is refused as full only when no slot is blank, every event is pinned, and any damaged
  slots are being kept. An append never adds to the lost events.
- A pin or an incident succeeds only if the ring holds its whole stretch, and then it's in both
  copies of the header. After a release, neither copy has it.
- A rename succeeds only if OLD exists, and any pin named NEW is on the same stretch and would lose
  no opening events. Both copies then have the pin under NEW, in the same order, with its stretch
  and its record of any opening events. It logs no event, and only writes a slot to finish an
  interrupted write.
- No other pin is dropped or changed, even by a repair, but for one whose name a rename takes over.
  The only whole copy of the header is never overwritten first.
- Every write stays inside the file, and only `create` can resize, replace or remove one. It only
  saves over a file that it has found to be empty.
- An append, a pin, an incident, a rename or a release locks the file before reading it, and
  succeeds only after all that it wrote has been synced.

## What's only tested
`stet test --thorough --scripts` runs the tests. These things are tested, and aren't proved:
- Surviving kills, power cuts and failed syncs, and that an acknowledged number isn't used again.
- That what a running `feed` remembers still matches the file's slots, even once it has followed
  another feed's events. The rules for writing rely on that.
- That an incident gets the right stretch and opening events, that later commands find all of those
  again, and that the loss of one is noticed. So it isn't proved that every opening event is kept,
  or that `read --pin` shows the right ones.
- That a valid file, event, pin, incident, rename or release is accepted, and that `create` makes a
  valid file.
- That the log reads the same after a rename.
- That an unusable file is salvaged at all, which pins it shows, which events are found when the
  disk fails a read, and that the commands which write leave it alone.
- That no event is listed twice. The rules for states rely on that.
- Which events the options match, which equipment an event is about, how its time is read, and that
  a state leaves out nothing that it should show, and is in order.
- Which warnings an incident gives.
- That commands which run at once take turns, in order and in good time, and that a killed one holds
  nobody up.
- How the command line and `feed`'s input are read, all that's printed, and the exit codes.

The tests put faults at each file operation of a simulated disk, compare the store with a plain
list, mix damage with those faults, start commands in any mix, and kill the built program at random.
They also run the example above. Sectors that can't be read are only simulated. Checksums are
checked on every read, and miss about one random change in four billion.
