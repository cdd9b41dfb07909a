# ringlog

Logs an interlocking's signal and points changes in one circular file of fixed size. It recovers
from a kill or a power cut by itself, and never overwrites events that are pinned for an inquiry.

Build it with `stet build -o ringlog`. Then:

    ./ringlog create junction.ring --events 100000
    ./ringlog append junction.ring signal S12 green
    ./ringlog append junction.ring points P4 reverse --at 2027-01-06T09:30:00Z
    printf 'signal S12 red\nsignal S14 yellow\n' | ./ringlog feed junction.ring
    ./ringlog pin junction.ring inquiry-7 2 3
    ./ringlog read junction.ring --from 2 --to 3
    ./ringlog status junction.ring
    ./ringlog release junction.ring inquiry-7

`append` and `feed` acknowledge an event by printing its number, once it's on the disk. `pin` and
`release` acknowledge by exiting with 0. `feed` takes lines of `[TIME] signal|points NAME STATE`,
and can stay running while others read and pin. `read` prints `NUMBER TIME EQUIPMENT NAME STATE`.

| Exit code | Meaning |
|-|-|
| 1 | Refused: every event is pinned, or the pin or release can't be honored |
| 2 | A wrong command line or input line, or the file couldn't be read or written |
| 3 | The file is damaged. `read` still prints the whole events, if it can, and names the lost ones |

## How it works
The file has two copies of a header, which holds the pins, and then a 512-byte slot for each event
and one to spare. Everything has a CRC-32C. src/headers.stet and src/slots.stet give the layouts.

An event is written to the spare slot, and names the slot that's spare after it: a blank one, or the
oldest event that isn't pinned. So a torn write harms nothing, even as the ring wraps around. An end
marker then goes in the new spare, which lets damage to the newest event be told from a torn write.
Opening the file reads every slot, and carries on from the highest number that's whole.

It relies on the disk to honor a sync, and not to spoil one 512-byte sector as it writes another.

Each event costs a sync, and each command but `feed` a pass over the file. With a million events
(512 MB) in the system's cache, a command took 0.1 to 0.25 s, and reading them all took 140 MB.

## What's proved
These hold for every state of the ring, as it's worked out from the slots that read back whole:
- An append never gives up a pinned event, and a new event is never written over one that's held.
- An event is given up only when no slot is blank and every older one is pinned.
- An append is refused as full only when no slot is blank and every event is pinned.
- Recovery keeps every whole event but the one in the spare slot, which is never a pinned one. The
  next number is higher than any whole event's.
- A slot's bytes decode to what was encoded, and no bytes make that decoder panic.
- Adding a pin drops no other, and a release drops only the one that it names.
- An append, a pin or a release succeeds only after all that it wrote has been synced.

## What's only tested
That the file on the disk matches that state is only tested. So are surviving kills, power cuts and
failed syncs, noticing torn or damaged bytes, the header's format, the file's fixed size, commands
that run at once, and all that the command reads and prints. The tests put faults at each file
operation of a simulated disk, compare the store with a plain list, and kill the built program at
random. Checksums are checked on every read, and miss about one random change in four billion.
