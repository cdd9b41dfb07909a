# Notes

## Open questions
- **Is it acceptable that damage can make an acknowledged number be given out again?** It happens
  only if no whole slot records that number, which takes the loss of both the newest event and the
  end marker. Damage can take both, or a power cut can take one after damage has taken the other.
  The file then can't show how far the log had got. With a ring of 4 that has 1 to 3 pinned and has
  reached 50, damage to the other two slots makes `read` name only 4 as lost, and the next event is
  5. Ruling that out would take another record of the number, and another write for each event.
- **How many pins are needed?** They live in the fixed-size file, so there has to be a limit. It's
  100 at once, each of any length, with names of up to 60 bytes.
- **Which states are valid?** The spec lists none, so any one word of up to 200 bytes is taken as a
  name or a state. Nothing checks that the interlocking's changes were safe.
- **When is a released event's turn?** It's taken to be by age, wherever the event is in the file.
  So an old one that's released is usually the next to go.
- **May a pin reach beyond what the ring holds?** It's refused if any of its events is overwritten,
  lost or still to come. To keep a stretch that has a gap, pin each side.

## Rules that must always hold
1. A half-written or damaged event is never shown.
2. After any crash, the log carries on from the newest complete event, and an acknowledged number is
   never given out again. Damage can defeat this, in the one way that's given above.
3. An acknowledged event stays until it's the oldest one that isn't pinned, and its space is needed.
4. A pinned event is never overwritten.
5. An acknowledged pin survives any crash, and lasts until it's released.
6. When every event is pinned, a new one is refused plainly, and nothing is lost.
7. The file never changes size.

## Other rules
- Events are numbered from 1, and ordered by number. A time is only a label, and is shown in UTC.
- An event that was interrupted may be in the log though it wasn't acknowledged. Sending it again
  logs it twice. A second crash can take it away again, and free its number, until the next command
  that writes has finished.
- A running `feed` reads the file again once it has been replaced or changed. Until then it doesn't
  notice decay on the disk, or another program's edit that leaves the file's time as it was.
- A pin or a release that was interrupted may show in `status`, and still be undone by a second
  crash, until the next command that writes. Repeat it. Repeating a pin succeeds, and repeating a
  release that took effect is refused.
- Pins may overlap. A name can't be reused for another stretch until it's released.
- `create` never replaces a file that has anything in it. If it's interrupted, it may leave an empty
  one, which the next `create` takes over.
- `feed` skips blank lines. It stops at a refusal or a bad line, having logged the lines before it.
  A last line with no line break is bad, and so is one of over 4,096 bytes.
- `read` and `status` never change the file, and report damage to any slot but the spare. Damage
  there, or to one copy of the header, looks like an interrupted write, and the next write mends it.
  The other commands carry on past damaged slots without a word.
- A damaged slot is reused after the blank ones and before any event, but none is while a pinned
  event is lost. The exception is the slot where the end marker seems to belong, which is always
  written. If the marker was lost along with the newest events, that slot held one of them.
- A lost event is named while it's pinned, or until a newer one has been overwritten. So an old one
  that has been released is only counted as an unreadable slot.
- If the end marker is unreadable and other slots are too, a number is skipped for each of those,
  since it may have held a newer event. That's a guess, so the list of lost events can then be too
  long. It can also be too short, and numbers repeat, if those slots held one event after another.
- Nothing is read or written if both headers are damaged, if the file has the wrong size, or if the
  disk fails a read.
