# Notes

## Open questions about the spec
- **Which settings are there?** It doesn't say. A bench has the six usual ones (H, V, D, A, R and L), and two detectors behind a polarizing beam splitter. Other wave-plate angles aren't accepted.
- **How are unequal detectors known?** Benches don't send efficiencies, so the server learns their ratio from opposite settings, such as H and V, which swap the detectors' roles. It takes that ratio to be fixed for a session.
- **Does the background change?** It's taken to be steady. All of a session's background checks are pooled, and correct all of its counts, including earlier ones.
- **What about a count that comes before any setting?** Nothing says what it measured, so it can't be used. It's reported apart, as `unset`.
- **Who may do what?** A bench needs its key to send. Anyone who can reach the students' port may read every bench.
- **How long is data kept?** For good. Nothing removes a session.

## Rules that must always hold
1. The state that I'm shown is physically possible: it's inside the unit sphere, or on it.
2. A direction that I never measured is shown as unknown, and never as zero.
3. A count that I took while the filter was moving, even for a moment, is left out.
4. Each of my other counts is used exactly once, however its datagram was repeated or reordered.
5. A record that the server has acknowledged is never lost or changed.
6. Unequal detectors and background light don't mislead me, and the uncertainty is honest.
7. No other bench's or session's counts get into my result.
