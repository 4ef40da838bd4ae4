# Notes

## Open questions about the spec
- Should `one-pair` outlast the `detectors` number? If the first pair is dim, a pure pair in another preparation can turn `detectors` back to `unknown`. `one-pair` then goes too, since it's given just when there's a number. Rule 14 is taken to allow that, because no state rests on the first pair's ratio any more, and the errors widen.

## Rules that must always hold
1. The state that I'm shown is physically possible: it's inside the unit sphere, or on it.
2. A direction that I never measured is shown as unknown, and never as zero.
3. A count that I took while the filter was moving, even for a moment, is left out, whatever was refused, so long as the bench gave the move a new number.
4. Each of my other counts is used exactly once, however its datagram was repeated or reordered. But a count that the server refused with `ERR overlap` is never used, and never keeps a good count out.
5. A record that the server has acknowledged is never lost or changed, so long as the data folder isn't replaced while in use.
6. Unequal detectors and background light don't mislead me, and the uncertainty is honest, within the limits that README.md gives.
7. No other bench's or session's counts get into my result.
8. I'm never shown a state without a warning while the background is unchecked.
9. Another preparation's counts reach my state only through the detectors' ratio, so a direction that I didn't measure in this preparation is unknown.
10. Each good count is used for exactly one preparation, and never the wrong one, however records were lost, repeated or reordered, so long as the bench gave each move a new number.
11. A change between preparations never passes for drift or for unequal detectors, and the errors stay honest however many preparations there are.
12. My density matrix is of the same preparation, and from the same counts, as the report that I'd get at that moment. Asking for it changes nothing.
13. Drift that the server has found never reaches my state or my matrix without a warning.
14. `one-pair` never goes for a pair that can't show the detectors' ratio, while `detectors` shows a number.

## Other rules
- A bench has just the six settings H, V, D, A, R and L. Other wave-plate angles aren't accepted.
- The filter's events go by their times, and numbers only settle a tie. So a move that's reported late takes back a count that had been used.
- A count doesn't wait for higher numbers than its own. So if a move is numbered after the count that it spoiled, the count is used until the move arrives.
- A count that comes before any setting isn't used. It's reported apart, as `unset`.
- A count covers its start but not its end. It may begin in the millisecond of a SET, and end in that of a MOVE.
- A SET to a new setting or a new preparation with no MOVE before it is an instant move. A SET that repeats both isn't a move.
- A SET with no preparation is the same record as one with 1, also in data that was saved before there were preparations.
- A used count belongs to the preparation of the SET that it's used under. A bench may return to an earlier one.
- A request that names no preparation gets that of the session's latest SET, by time and then by number.
- A session with no SET yet is reported as preparation 1. But no SET names that, so asking for it by number gets `ERR no-data`, and `PREPS` lists nothing.
- A background check is left out during a move, like any count, but it needs no setting.
- A missing record holds up the counts after it only until the next SET or MOVE. If it never arrives, those counts wait for good, so a bench can limit the loss by repeating its SET.
- A number under which a count got `ERR overlap` stands refused until a record takes it. It isn't missing, and holds up nothing. A lower number that never came is missing, even if only a refused one follows it.
- A record that got `ERR syntax` isn't refused in that sense. It's missing, like a lost one.
- Nothing waits for a move that reuses a number. If a MOVE or SET takes a refused number, the counts are judged again by their times, as with any late move. A count that takes one changes no other's fate.
- A refusal from before the server saved them isn't known, so its number is missing until the bench sends that record again.
- A bench's latest session is the one whose first record arrived last.
- An axis is known once its clicks are three standard errors above the background, which takes at least ten. That goes by all of its used counts together, so those with the source off blur it, even back to `unknown`.
- The background is taken to be steady. All of a session's background checks are pooled, and correct all of its counts, in every preparation, including earlier ones.
- `background-changed` is given just when, at some boundary between the used background checks in time order, a detector's rate over all those before differs from its rate over all those after by more than five standard errors. It appears for every preparation, and changes neither a number nor `next`.
- That standard error is the larger of two: the one from each side's own clicks, and the one that a steady rate would give. So a very short check doesn't set it off by chance.
- The detectors' ratio is learned from all of a session's pairs, and is taken to be fixed for the session. A pair is an axis's two settings within one preparation, so one axis in two preparations makes two pairs.
- Once two or more preparations have pairs, `detectors` is `unknown` until the pairs together show light in both detectors at both settings, by three standard errors. That takes a little more than in one preparation.
- Until the counts show otherwise, the detectors' ratio is taken to be 1, give or take a factor of 1.65.
- The source isn't taken to be steady. So with just one pair of opposite settings, a change of state between the two can pass for unequal detectors. With any number of pairs, it can look like a weak detector.
- A pair that saw light at both settings gets a warning if it's five standard errors from the ratio in use, and also four from the ratio that fits all of the session's pairs best. The best is chosen from the one in use and those within a factor of three. The warning is `weak-detector` if one detector may have under a twentieth of the other's light at both, and otherwise `pairs-disagree`, even with just one pair.
- So counts that fit a steady state, and detectors within a factor of three, get neither warning, even while `detectors` is `unknown`. But chance gives `pairs-disagree` in about 1% of sessions of 99 preparations.
- `no-background` is given just when the background is unknown and some axis is known.
- `one-pair` is given just when `detectors` shows a number, and fewer than two of the session's pairs have light in both detectors at both settings. Each of those four must be three standard errors above its background, reckoned as for a known axis.
- `pairs-disagree`, `weak-detector` and `one-pair` judge all of the session's pairs, and appear for every preparation. `outside-sphere` and `no-background` go by the preparation's own counts.
- `drift` is given just when the report shows a drift, or the report of another preparation that has a pair shows one, on any axis. `none` and `unknown` aren't drifts. It's the last warning, and doesn't change `next`.
- No warning changes a number.
- `next` goes by the preparation's own counts, and is the first of these that applies:
  1. With `weak-detector`, it's `REPAIR weak-detector`.
  2. An axis with no used count, and then an unchecked background, are `unmeasured`.
  3. With `outside-sphere` or `pairs-disagree`, the first of H, V, D, A, R and L that has no used count is `unmeasured`.
  4. An unknown axis is `faint`. That asks for DARK if the background has had less time than the axis, and otherwise for whichever of the axis's two settings has had less time, or H, D or R on a tie.
  5. Whatever should do most for `precision`.
- The state is the average over all of a preparation's counts, even if it drifted. Its errors don't allow for the drift. A short excursion may show no drift.
- A density matrix is a state that's shown, so rules 1, 2, 6 and 8 hold for it too:
  - An entry that falls between two last digits is rounded toward the unpolarized state, and not to the nearest. So the matrix, as printed, never has a negative eigenvalue.
  - An entry is `unknown` just when its axis is in the report.
  - All of the report's `warning` lines follow the four entries, in the same order.
- The fidelity's error allows for errors that the axes share, such as the doubt about the detectors. So near the sphere's surface, it can be wider than the axes' own errors would suggest. For pure light against a mixed target, it's somewhat narrow.
- A target whose length is within 0.01 of 1 is taken as a pure state, and a longer one is refused.
- If a session's saved counts were ever found to overlap, a student who asked for its report or its matrix would be disconnected, and the fault logged.
- The same records and refusals always give the same report.
- A bench needs its key to send. Anyone who can reach the students' port may read every bench.
- A key is refused at startup if it's over 501 bytes, since even the shortest MOVE couldn't hold it. A shorter one may still leave too little room for a bench's other records.
- Data is kept for good. Nothing removes a session.
- A datagram that's too long, or doesn't begin with one of the four verbs, gets no reply.
- A student's connection is closed after 30 idle minutes.
