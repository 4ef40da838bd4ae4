# Notes

## Rules that must always hold
These are in a student's words. A state is what a report or a density matrix shows. Comments on the claims use the names in bold.

1. **The sphere.** The state that I'm shown is physically possible: it's inside the unit sphere, or on it.
2. **Unknown.** A direction that I never measured in this preparation is shown as unknown, and never as zero.
3. **Moving** and **once.** A count that I took while the filter was moving, even for a moment, is left out. Each of my other counts is used exactly once, and never for the wrong preparation. That holds however records were lost, repeated, reordered or refused, so long as the bench gave each move a new number. But a count that got `ERR overlap` is never used, and never keeps a good count out.
4. A record that the server has acknowledged is never lost or changed, so long as the data folder isn't replaced while in use.
5. **Apart.** No other bench's or session's counts get into my result. Another preparation's counts reach my state only through the detectors' ratio, and a change between preparations never passes for drift or for unequal detectors.
6. Unequal detectors and background light don't mislead me, and the errors are honest however many preparations there are, within the limits that README.md gives.
7. **The background.** I'm never shown a state without a warning while the background is unchecked.
8. **The same state.** My density matrix is of the same preparation, and from the same counts, as the report that I'd get at that moment. Asking for it changes nothing.
9. **Drift.** Drift that the server has found never reaches my state without a warning.
10. `one-pair` never goes for a pair that can't show the detectors' ratio, while `detectors` shows a number.

## Other rules

### What becomes of a count
- The filter's events go by their times, and numbers only settle a tie. That also decides which SET is the latest.
- A count covers its start but not its end. It may begin in the millisecond of a SET, and end in that of a MOVE.
- A SET to a new setting or preparation with no MOVE before it is an instant move. A SET that repeats both isn't a move.
- A count of light is used for the setting and preparation of the SET that's in force, and is `unset` before the filter is first touched. A background check needs no setting, but is left out during a move like any count.
- A count doesn't wait for higher numbers than its own. So if a move is numbered after the count that it spoiled, the count is used until the move arrives, and is then taken back.
- A missing record holds up the counts after it only until the next SET or MOVE. If it never arrives, those counts wait for good, so a bench can limit the loss by repeating its SET.
- A number under which a count got `ERR overlap` holds up nothing, but a lower one that never came is missing. If a move takes the refused number, the counts are judged again by their times, and a count that takes it changes no other's fate. A refusal from before the server saved them isn't known, so its number is missing until the bench sends that record again.

### The estimate
- An axis is known once all of its used counts together are three standard errors above the background, which takes at least ten clicks.
- The detectors' ratio is taken to be fixed for the session. Until the counts show otherwise, it's taken to be 1, give or take a factor of 1.65.
- Once two or more preparations have pairs, `detectors` is `unknown` until the pairs together show light in both detectors at both settings, by three standard errors. That takes a little more than in one preparation, so a new pair can turn `detectors` back to `unknown`.
- The source's brightness isn't taken to be steady.
- The state is the average over all of a preparation's counts, even if it drifted, and its errors don't allow for the drift.
- A target whose length is within 0.01 of 1 is taken as a pure state, and a longer one is refused.
- The same records and refusals always give the same report.

### Warnings and advice
- A pair that saw light at both settings gets a warning if it's five standard errors from the ratio in use, and also four from the ratio that fits all of the session's pairs best. The best is chosen from the one in use and those within a factor of three. The warning is `weak-detector` if one detector may have under a twentieth of the other's light at both settings, and otherwise `pairs-disagree`, even with just one pair. So counts that fit a steady state, and detectors within a factor of three, get neither, even while `detectors` is `unknown`.
- `one-pair` is given just when `detectors` shows a number, and fewer than two of the session's pairs have light in both detectors at both settings. Each of those four must stand out as a known axis does. So the warning goes if `detectors` turns `unknown`.
- `background-changed` is given just when, at some boundary between the used background checks in time order, a detector's rate over all those before differs from its rate over all those after by more than five standard errors. That error is the larger of two: the one from each side's own clicks, and the one that a steady rate would give.
- No warning changes a number, and only those named below change `next`.
- `next` goes by the preparation's own counts, and is the first of these that applies:
  1. With `weak-detector`, it's `REPAIR weak-detector`.
  2. An axis with no used count, and then an unchecked background, are `unmeasured`.
  3. With `outside-sphere` or `pairs-disagree`, the first of H, V, D, A, R and L that has no used count is `unmeasured`.
  4. An unknown axis is `faint`. That asks for DARK if the background has had less time than the axis, and otherwise for whichever of the axis's two settings has had less time, or H, D or R on a tie.
  5. Otherwise it's whatever should do most for `precision`.

### The server
- A SET with no preparation is the same record as one with 1, also in data that was saved before there were preparations.
- A bench's latest session is the one whose first record arrived last.
- A session with no SET yet is reported as preparation 1. But no SET names that, so asking for it by number gets `ERR no-data`, and `PREPS` lists nothing.
- If a session's saved counts were ever found to overlap, a student who asked for its report or its matrix would be disconnected, and the fault logged.
- Anyone who can reach the students' port may read every bench.
- A key is refused at startup if it's over 501 bytes, since even the shortest MOVE couldn't hold it. A shorter one may still leave too little room for a bench's other records.
- Data is kept for good. Nothing removes a session.
- A datagram that's too long, or doesn't begin with one of the four verbs, gets no reply.
- A student's connection is closed after 30 idle minutes.
