# Notes

## Open questions about the spec
- **Which settings are there?** It doesn't say. A bench has the six usual ones (H, V, D, A, R and L), and two detectors behind a polarizing beam splitter. Other wave-plate angles aren't accepted.
- **How are unequal detectors known?** Benches don't send efficiencies, so the server learns their ratio from opposite settings, such as H and V, which swap the detectors' roles. It takes that ratio to be fixed for a session.
- **May the source be taken as steady?** It isn't. So with just one pair of opposite settings, a change of state between the two can pass for unequal detectors. That misleads on every axis, with no warning and no drift, until a second pair is measured. Assuming a steady source would catch it, but a fading one would then raise false alarms.
- **How unequal can working detectors be?** They're assumed to be within a factor of two or three. If one has a tenth of the other's efficiency and has seen only a few clicks, the assumption still outweighs the counts, and an axis can be five errors out with no warning. A wider assumption would widen every error until a pair is measured.
- **Does the background change?** It's taken to be steady. All of a session's background checks are pooled, and correct all of its counts, including earlier ones.
- **Should a state be shown before the background is checked?** It is, beside `background unknown`, and its errors don't allow for any. A background of 1% can then put the state and the detectors' ratio many errors out, pass for light when the source is off, or pass for drift when it fades. The alternative is to show nothing, or a warning, until there's a DARK.
- **Should a record that never arrives hold up good counts for good?** It does, up to the next SET or MOVE, since it might have been a move. That includes a count refused as an `overlap`, even by a millisecond. A bench can limit the loss by repeating its SET, or by sending a corrected record under that number.
- **What about a count that comes before any setting?** Nothing says what it measured, so it can't be used. It's reported apart, as `unset`.
- **What if a bench numbers a move after the count that it spoiled?** The count is taken back once the move arrives. Until then it's used, since waiting for every later number would let one loss hold up all the earlier counts.
- **Who may do what?** A bench needs its key to send. Anyone who can reach the students' port may read every bench.
- **How long is data kept?** For good. Nothing removes a session.

## Rules that must always hold
1. The state that I'm shown is physically possible: it's inside the unit sphere, or on it.
2. A direction that I never measured is shown as unknown, and never as zero.
3. A count that I took while the filter was moving, even for a moment, is left out.
4. Each of my other counts is used exactly once, however its datagram was repeated or reordered.
5. A record that the server has acknowledged is never lost or changed.
6. Unequal detectors and background light don't mislead me, and the uncertainty is honest.
7. No other bench's or session's counts get into my result.

## Other rules
- The filter's events go by their times, and numbers only settle a tie. So a move that's reported late takes back a count that had been used.
- A count covers its start but not its end. It may begin in the millisecond of a SET, and end in that of a MOVE.
- A SET to a new setting with no MOVE before it is an instant move. A SET that repeats the current setting isn't a move.
- A background check is left out during a move, like any count, but it needs no setting.
- A missing record holds up the counts after it only until the next SET or MOVE. If it never arrives, those counts wait for good. A refused record is missing until its number is used.
- A bench's latest session is the one whose first record arrived last.
- An axis is known once its clicks are three standard errors above the background, which takes at least ten.
- Until the counts show otherwise, the detectors' ratio is taken to be 1, give or take a factor of 1.65.
- Opposite settings that both saw light get a warning if they're five standard errors from the ratio in use. That's `weak-detector` if one detector may have under a twentieth of the other's light at both, and otherwise `pairs-disagree`, even with just one pair.
- The state is the average over the whole session, even if it drifted. Its errors don't allow for the drift.
- A target whose length is within 0.01 of 1 is taken as a pure state, and a longer one is refused.
- If a session's saved counts were ever found to overlap, a student who asked for its report would be disconnected, and the fault logged.
- The same records always give the same report.
- A datagram that's too long, or doesn't begin with one of the four verbs, gets no reply.
- A student's connection is closed after 30 idle minutes.
