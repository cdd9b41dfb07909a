# Notes

## Open questions
None yet.

## Rules that must always hold
1. A half-written or damaged event is never shown.
2. After any crash, the log carries on from the newest complete event, and an acknowledged number is never given out again.
3. An acknowledged event stays until it's the oldest one that isn't pinned, and its space is needed.
4. A pinned event is never overwritten.
5. An acknowledged pin survives any crash, and lasts until it's released.
6. When every event is pinned, a new one is refused plainly, and nothing is lost.
7. The file never changes size.
