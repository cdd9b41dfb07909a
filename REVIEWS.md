# Reviews

## 2027-01-06, at 2b681d9
One bug, of speed. I saw no lost event or pin and no wrong answer, beyond the stated limits.

### Bug: a feed's backlog takes minutes while a second feed is running
On an ext4 disk, with the ring in the system's cache:

    ringlog create big.ring --events 1000000
    seq 30000 | sed 's/.*/signal S1 red/' > backlog
    for i in $(seq 1000); do echo 'points P1 normal'; sleep 0.2; done | ringlog feed big.ring >/dev/null &
    time ringlog feed big.ring < backlog >/dev/null

- **The right answer:** seconds. Alone, that backlog takes about 4 s, and the other feed adds only
  five events a second. Nothing limits a ring to one feed, and NOTES.md says that a feed which has
  waited for other commands "catches up with a backlog".
- **What it did:** it took 134 s. Two such backlogs took 110 s when fed at once, and 7 to 9 s when
  fed one after the other. Those 60,000 events each got a number of their own, but they wait that
  long to reach the disk.

### For the owner to decide
These follow the tickets or NOTES.md, but could hurt an inquiry. I saw each one. To spoil a slot, I
changed one of its bytes.

1. **`incident` says nothing when damage has cut it short.** Log ten events, one a second, and spoil
   event 7. An incident from 5's time to 7's prints `pin i 5-6 opening 4`, and exits with 0. With
   event 5 spoiled instead, and each event about another signal, an incident on 8 to 9 prints
   `opening 2`, and leaves the whole events 1 to 4 to be overwritten. Once the log has wrapped,
   `read --pin` exits with 0 for both. Should `incident` warn when the ring is damaged?
2. **`state` leaves out equipment without a word.** In a ring of 4, log `points P1 reverse`, pin it,
   and log seven signals. `state` shows three signals and exits with 0, though P1's event is still
   there. Should it say how far back it looked?
3. **An event that never existed can cut off `state`.** Log 12 events, with 1 to 2 pinned and 1
   spoiled, and then spoil the end marker, as a power cut may. Event 13 is named as lost, and after
   the next append, `state` shows only event 14. One lost pinned event keeps its slot damaged, so
   any such power cut can do this until the pin is released.
4. **A plain pin can't take over an incident's name.** After `incident r ref --from 3 --to 4` and
   `pin r w 3 4`, `rename r w ref` is refused with 1. This is the open question in NOTES.md.

The limits that the owner has accepted are as NOTES.md gives them: a number was given out again (5,
after 50), a refused `release` wrote over the remains of a pinned event, and a released event was
lost without being named.

### What I tried
- About 1,000 random histories of 120 steps in the built program, against a model of my own: `feed`,
  `pin`, `incident`, `rename` and `release` on rings of 1 to 30, cut off or torn at a random write,
  and half of them with spoiled slots. After each step I checked `read`, `read --pin`, `status` and
  `state`. A second crash can undo a change that wasn't acknowledged, as NOTES.md says.
- Times at the years 0 and 9999, leap seconds, offsets and nanoseconds. Names with dashes and
  invisible characters, CRLF, NUL, lines around 4,096 bytes, and all 100 places taken.
- Links, long and non-UTF-8 paths, pipes, closed or full output, and `read` piped into `feed`.
- Files cut short or doubled, and errors injected into reads, writes and syncs.
- A ring replaced by `mv` while a `feed` and a `pin` waited for their turns. Neither acknowledged
  anything. The feed stopped, and both said "no such file or folder", though the new file was there.
- A million events of about 400 bytes, from 200,000 signals, with 50 incidents. `status`, `state`
  and `read --pin` each took under 2 s. `read` took about 620 MB and `state` 700 MB, so README.md's
  140 MB is for short events.

I didn't try real power cuts, 4,096-byte sectors, or decay on the disk under a running `feed`.

## 2027-01-06, again, at c896786
One more bug, of speed, which can all but stop the logging. The one above is still open.

### Bug: a long line of `append`s hardly moves
On 4 cores and an ext4 disk, with the ring in the system's cache:

    ringlog create r --events 100000
    time (for i in $(seq 800); do ringlog append r signal S$i red >/dev/null & done; wait)

- **The right answer:** about 15 s, which is what those 800 take one after another. README.md says
  that a command that writes "waits only for those that were already under way", and sets no limit
  on how many may wait.
- **What it did:** it took 465 s, with every core busy. Each event got a number of its own. 200 at
  once were no slower than in a row, and 400 took 22 s against 8.

One pause is enough to make such a line. I started an `append` for each event, 20 a second, on a
ring of that size, and none took over 0.04 s. Then I did it again, with one `status` suspended for
the first 30 s, as by Ctrl-Z.

- **The right answer:** the 600 that were held up are logged once `status` resumes, and the line is
  gone in about 20 s, since this ring takes over 50 a second.
- **What it did:** in the next 47 s only 35 finished, and the line grew to 1,500, where I stopped
  it. The waiting events weren't on the disk, so a power cut would have lost them all.

### For the owner to decide
These follow the tickets, and need no damage. I saw each one.

1. **An event that's logged late misleads `state --until`.** In a ring of 8, log `signal S1 red` at
   09:00, `points P1 normal` at 09:10 and `signal S1 green` at 10:00, and pin them. Then log
   `points P1 reverse` with `--at` 09:20. The state until 09:30 now has S1 green, from 10:00. Five
   events later, event 4 is overwritten, and the same command has S1 red and P1 normal. Both exit
   with 0. So "never shows a state that a missing event may have changed" holds by number, and not
   by time. Should README.md say so?
2. **`incident` says nothing when the end of its stretch is overwritten or still to come.** With 1
   to 4 pinned and 5 to 8 overwritten, `--from 3 --to 8` pins 3-4 and exits with 0, where `pin` is
   refused. With 20 the newest, `--from 20 --to 30` pins only 20. Should it warn, as it does when
   earlier events are gone?
3. **One `incident` can end a running `feed`.** On a ring that has wrapped, give `--until` a time
   after the newest event, and forget `--since`. That pins everything, and exits with 0 without
   saying that the ring is now full. The feed exits at its next event, and has to be started again
   after the release.
4. **A repeated option drops the earlier one.** `read r --name S1 --name S2` prints only S2's
   events, and exits with 0, as if S1 had never changed.

### What I tried
- A ring of 9 million events (4.6 GB, on a disk in memory), with an incident of 5,000 opening events
  beyond the first 4 GiB. It read the same after 9.5 million more events and a rename, and `read`
  gave all 9 million in order, each with its own text.
- Six `create`s of one name racing with six `append`s, 100 times. `create` through a dangling link,
  over an empty file or a pipe, past a limit on file size, and with two names of 255 bytes at once.
- Commands that were waiting for their turns, given SIGTERM, SIGINT, SIGHUP or SIGSTOP, or kept
  waiting for over 10 s with standard error closed or full.
- 800 `status`es in line behind an `append`. They slowed it from 0.03 s to 1.7 s.
- Non-blocking input and output, a `read` and a `state` whose output nobody took, and a feed whose
  input was closed, a folder or the ring itself.
- 500 copies by `cp` of a small ring under a busy feed, which all read whole, and a ring with 50,000
  spoiled slots.

I didn't try real power cuts, 4,096-byte sectors, or decay under a running `feed` either.
