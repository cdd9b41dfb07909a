# Reviews

## 2027-01-06, at 2b681d9
One bug, of speed. I saw no lost event or pin and no wrong answer, beyond the stated limits.

### Bug: a feed's backlog takes minutes while a second feed is running
On an ext4 disk, with the ring in the system's cache:

    ringlog create big.ring --events 1000000
    seq 30000 | sed 's/.*/signal S1 red/' > backlog
    for i in $(seq 1000); do echo 'points P1 normal'; sleep 0.2; done | ringlog feed big.ring >/dev/null &
    time ringlog feed big.ring < backlog >/dev/null

- **The right answer:** seconds. Alone, that backlog takes about 4 s, and the other feed adds only
  five events a second. Nothing limits a ring to one feed, and NOTES.md says that a feed which has
  waited for other commands "catches up with a backlog".
- **What it did:** it took 134 s. Two such backlogs took 110 s when fed at once, and 7 to 9 s when
  fed one after the other. Those 60,000 events each got a number of their own, but they wait that
  long to reach the disk.

### For the owner to decide
These follow the tickets or NOTES.md, but could hurt an inquiry. I saw each one. To spoil a slot, I
changed one of its bytes.

1. **`incident` says nothing when damage has cut it short.** Log ten events, one a second, and spoil
   event 7. An incident from 5's time to 7's prints `pin i 5-6 opening 4`, and exits with 0. With
   event 5 spoiled instead, and each event about another signal, an incident on 8 to 9 prints
   `opening 2`, and leaves the whole events 1 to 4 to be overwritten. Once the log has wrapped,
   `read --pin` exits with 0 for both. Should `incident` warn when the ring is damaged?
2. **`state` leaves out equipment without a word.** In a ring of 4, log `points P1 reverse`, pin it,
   and log seven signals. `state` shows three signals and exits with 0, though P1's event is still
   there. Should it say how far back it looked?
3. **An event that never existed can cut off `state`.** Log 12 events, with 1 to 2 pinned and 1
   spoiled, and then spoil the end marker, as a power cut may. Event 13 is named as lost, and after
   the next append, `state` shows only event 14. One lost pinned event keeps its slot damaged, so
   any such power cut can do this until the pin is released.
4. **A plain pin can't take over an incident's name.** After `incident r ref --from 3 --to 4` and
   `pin r w 3 4`, `rename r w ref` is refused with 1. This is the open question in NOTES.md.

The limits that the owner has accepted are as NOTES.md gives them: a number was given out again (5,
after 50), a refused `release` wrote over the remains of a pinned event, and a released event was
lost without being named.

### What I tried
- About 1,000 random histories of 120 steps in the built program, against a model of my own: `feed`,
  `pin`, `incident`, `rename` and `release` on rings of 1 to 30, cut off or torn at a random write,
  and half of them with spoiled slots. After each step I checked `read`, `read --pin`, `status` and
  `state`. A second crash can undo a change that wasn't acknowledged, as NOTES.md says.
- Times at the years 0 and 9999, leap seconds, offsets and nanoseconds. Names with dashes and
  invisible characters, CRLF, NUL, lines around 4,096 bytes, and all 100 places taken.
- Links, long and non-UTF-8 paths, pipes, closed or full output, and `read` piped into `feed`.
- Files cut short or doubled, and errors injected into reads, writes and syncs.
- A ring replaced by `mv` while a `feed` and a `pin` waited for their turns. Neither acknowledged
  anything. The feed stopped, and both said "no such file or folder", though the new file was there.
- A million events of about 400 bytes, from 200,000 signals, with 50 incidents. `status`, `state`
  and `read --pin` each took under 2 s. `read` took about 620 MB and `state` 700 MB, so README.md's
  140 MB is for short events.

I didn't try real power cuts, 4,096-byte sectors, or decay on the disk under a running `feed`.
