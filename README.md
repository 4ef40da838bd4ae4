# A quantum state from clicks

A server for a teaching lab. Benches stream their filter settings and detector counts to it over UDP. Students connect over TCP, and read the polarization state at their bench, its uncertainty, its density matrix, its closeness to their target, any drift, and what to measure next. A session can hold several prepared states, which share one calibration.

## Running it

    stet build
    KEY=$(od -An -N16 -tx1 /dev/urandom | tr -d ' ')
    BENCH_KEYS=north:$KEY tmp/main --benches 127.0.0.1:9000 --students 127.0.0.1:9000 &

`BENCH_KEYS` lists the benches, as `name:key,name:key`. A key has to be one word of a datagram. If it's empty, has white space in it, or is too long for any record, the server names its bench and exits with 2. Records are saved in the folder that `DATA` names, or in ./data. A build from before there were preparations won't start on a folder that this one has opened, so copy it first if you may go back. Keys travel unencrypted and guesses aren't slowed, so use random ones, on the lab's own network.

Once it prints `ready`, play a bench and a student from bash:

    exec 3<>/dev/udp/127.0.0.1/9000
    send() { echo "$1 $KEY monday ${*:2}" >&3; head -n 1 <&3; }
    send DARK  1 0 10000 1000 400
    send SET   2 10000 H
    send COUNT 3 10000 1000 8100 1040
    send COUNT 4 11000 1000 8130 1025
    send MOVE  5 12500
    send COUNT 6 12000 1000 6000 2000
    send SET   7 13000 V
    send COUNT 8 13000 2000 4200 8080

    exec 4<>/dev/tcp/127.0.0.1/9000
    echo "STATE north H" >&4; sed '/^END/q' <&4

The student gets this:

    session north/monday
    records 8 missing 0
    counts used 3 dark 1 moving 1 unset 0 waiting 0
    background 100.00 40.00
    detectors 0.4980 +- 0.0078
    s1 0.6015 +- 0.0049
    s2 unknown
    s3 unknown
    fidelity 0.8008 +- 0.0025
    drift s1 none
    drift s2 unknown
    drift s3 unknown
    warning one-pair
    next D unmeasured
    END

The student turns a wave plate to get nearer to H, and measures this second preparation. It keeps the session's background and the detectors' ratio, so one count is enough:

    send MOVE  9 15000
    send SET   10 40000 H 2
    send COUNT 11 40000 1000 9600 290

    echo "PREPS north H" >&4; sed '/^END/q' <&4

That lists both. `STATE north` now reports on the second, and `STATE north/monday/1` on the first.

    prep 1 used 3 warnings 1 fidelity 0.8008 +- 0.0025
    prep 2 used 1 warnings 1 fidelity 0.9498 +- 0.0035
    END

## What benches send
A bench has a filter, and detectors A and B behind a polarizing beam splitter. The filter's setting is H, V, D, A, R or L, and sends that polarization to detector A and the opposite one to B. Each datagram is one record, of at most 512 bytes:

    MOVE  key session number time                  the filter began to move
    SET   key session number time setting [prep]   it came to rest
    COUNT key session number start duration a b    A and B clicked this many times
    DARK  key session number start duration a b    the same with the beam blocked

- A session is one experiment with one background and one pair of detectors, and begins with its first record. Its name, like a bench's, is 1 to 64 letters, digits, `-`, `_` or `.`. Start a new one if the bench's clock restarts.
- `prep` numbers the state that's prepared, from 1 to 99. **Leaving it off means 1,** and not the current one, so give it in every SET. A count belongs to the preparation of the SET that it's used under, and a bench may return to an earlier one.
- **Send MOVE when a student begins to adjust the state,** and a SET with the new preparation once they've finished. A SET that changes the preparation is an instant move, so without the MOVE, the counts taken during the adjustment go to the old one.
- Number a session's records from 1, up to 200,000, in the order that they happen. A count happens when it ends.
- Times are whole milliseconds on the bench's clock, up to 10¹⁴. A count lasts up to a day, and has up to 10¹² clicks in each detector.
- Send each record again until it's answered. There's no need to wait before sending the next.

| Reply | Meaning |
|-|-|
| `OK session number` | The record is on disk. A repeat gets this too. |
| `ERR retry session number` | It may not have been saved, so send it again. |
| `ERR conflict session number` | A different record has that number. |
| `ERR overlap session number` | Another count covers some of that time, so these clicks are never used. The refusal is on disk, and holds up no other count. The number is still free for any record. |
| `ERR key session number` | No bench has that key. |
| `ERR syntax` | A field is missing, extra or out of range. |

## What students ask
A request is one line, and its answer ends with the line `END`. A refusal is the one line `ERR no-data`, `ERR retry` or `ERR syntax`, and the last of those closes the connection.

    BENCHES                                  the benches' names
    SESSIONS bench                           its latest 100 sessions, newest first
    STATE bench[/session[/prep]] [target]    a report on one preparation
    MATRIX bench[/session[/prep]]            that preparation's density matrix
    PREPS bench[/session] [target]           a line for each preparation, in number order

The session is by default the bench's latest, and the preparation is that of the session's latest SET. One that no SET names gets `ERR no-data`. A line of `PREPS` has the preparation's `used` counts, how many `warnings` its report has, and with a target, that report's fidelity.

A target is a setting's letter, or three Stokes parameters such as `0.6 0 -0.8`. In a report, `+-` gives one standard error. Apart from a drift's, it comes from 1,000 resamplings.

| Line | What it says |
|-|-|
| `session` | The bench and the session, and also the preparation once any SET names one other than 1. The state, fidelity, drift and advice go by that preparation's own counts. |
| `records` | How many have arrived, and how many with lower numbers are `missing`. It ends in `refused N` if N numbers got `ERR overlap` and no record has taken them since. Those are neither arrived nor missing, and aren't in the `counts` line. |
| `counts` | How many were `used` for this preparation, or as `dark` background checks. Those left out were taken while the filter was `moving`, or while it was still `unset`, or are `waiting` for a missing record that might be a move. It ends in `other N` if N were used for other preparations. All but `used` and `other` are the session's. |
| `background` | A's and B's clicks a second with the beam blocked, over the whole session. While it's `unknown`, nothing is subtracted, and the errors don't allow for it. |
| `detectors` | B's efficiency over A's, for the whole session. It's learned from every pair, which is two opposite settings such as H and V within one preparation. While it's `unknown`, the estimate leans on their being about equal, and the errors are wider. |
| `s1` `s2` `s3` | The state: H is +1 and V is −1 on `s1`, and likewise D and A on `s2`, and R and L on `s3`. An axis is `unknown` unless its counts, taken together, show light. A fit outside the sphere is moved to the nearest point on it, weighed by the errors. |
| `fidelity` | The closeness to the target, from 0 to 1. It's `unknown` if it depends on an unknown axis. Its error allows for the doubt that the axes share, so don't work it out from theirs. |
| `drift` | For each axis, the clearest change between earlier and later counts at one setting, and the bench's time `at` which it came. It's `none` under five standard errors of the counts, and `unknown` until a setting has been counted twice. The error that's shown also has the doubt about the detectors and the background. |
| `warning` | A reason not to trust the estimate yet. They come in the order of the table below. `outside-sphere` and `no-background` are about this preparation, and so is `drift` if the one that drifted has no pair. The others appear for every one. |
| `next` | The setting to try, or `DARK`. That's because it's `unmeasured`, or an axis's light was too `faint`, or it should do most for `precision`. A faint axis gets `DARK` if the background has had less time than the axis, and otherwise whichever of its two settings has had less. After `outside-sphere` or `pairs-disagree`, it asks for each setting that has no used count, to find the cause. With a `weak-detector`, it's `REPAIR weak-detector`, since more counting won't help. |

| Warning | What it means | What to do |
|-|-|-|
| `outside-sphere` | The counts point far outside the sphere. | Count the settings that `next` asks for, which may show the cause. |
| `pairs-disagree` | Opposite settings don't fit one ratio for the detectors. That's how drift shows if it comes between a setting and its opposite. | Count the settings that `next` asks for. If the bench was knocked, steady it and start a new session. |
| `weak-detector A` or `B` | That detector sees little or none of the light. | Check its cable, power and alignment, and then start a new session. |
| `no-background` | A state is shown, but the background is unknown. Even 1% of it can put the state many errors out. | Block the beam and take a DARK. It corrects the earlier counts too. |
| `one-pair` | The `detectors` number rests on at most one pair of opposite settings with light in both detectors at both. A knock between the two would pass for unequal detectors, and mislead on every axis. | Count a second pair, in any preparation, with the source on. Choose an axis whose value is near 0, such as D and A in H light, so that both detectors see light at both settings. In dim light, count for longer, until the warning goes. If there was a knock, you should then get `pairs-disagree`. |
| `background-changed` | A detector's rate with the beam blocked was over five standard errors higher or lower after some time than before it. The checks are still pooled, so every state in the session may be many errors out. | Find what changed, such as the room lights, a door or a screen, and keep it steady. Then start a new session, with a DARK before and after the counts. More DARKs won't mend this one. |
| `drift` | This report shows a drift, so its state is an average that the light may never have had. Or the report of another preparation that has a pair shows one. That can pass for unequal detectors, and put every state in the session many errors out. | Read each preparation's `drift` lines to see which changed, and when. Steady the bench. If that preparation has a pair, start a new session, and otherwise measure it again under a new number. More counts won't mend it. |

### The density matrix
`MATRIX` gives the state that `STATE` would report, as a matrix in the H, V basis. For a state of 0.6, 0.2 and −0.4, `MATRIX north` gets this:

    session north/m
    hh 0.8000 +- 0.0036
    vv 0.2000 +- 0.0036
    hv-real 0.1000 +- 0.0043
    hv-imag 0.2000 +- 0.0044
    END

| Line | Entry |
|-|-|
| `hh` | The top left, (1 + s1) / 2. |
| `vv` | The bottom right, (1 − s1) / 2. |
| `hv-real` | The real part of the top right, s2 / 2. |
| `hv-imag` | Its imaginary part, −s3 / 2. |

Textbooks differ on the sign of s3. Here R has s3 = +1, so its top right is −i/2. The bottom left is the conjugate of the top right, and isn't printed.

- An entry's error is half of its axis's in the report, rounded up.
- Half a last digit is rounded toward unpolarized light. So as printed, `hh` and `vv` add up to exactly 1, and no eigenvalue is negative.
- If an axis is unknown, so are its entries, as in `hv-imag unknown`. Measure it before you work out eigenvalues, and don't take it for zero.
- The report's `warning` lines, if it has any, come between the entries and `END`. A drift's size and the advice are only in the report.

## Limits
- A very weak or dead detector with few clicks can mislead with no warning. Detectors are assumed to be within a factor of three, and it takes one pair with enough clicks to rule that out. For a dead one, 1,000 photons a second over a background of 100 are enough, but a few dozen clicks may not be, nor light that's much fainter than the background. If one has a tenth of the other's efficiency, an axis can be five errors out. Count for longer, at opposite settings.
- Drift that no report shows can still pass for unequal detectors, with no `drift` warning. It shows only at a setting that was counted both before and after it, so end by counting your first settings again.
- After a DARK of only a few clicks, background alone can pass for light, and an axis is then shown as known with the source off. Make the DARK long enough to see plenty of clicks.
- A pair along a pure state, such as H and V in pure H, shows nothing of the detectors, however often it's repeated. If `detectors` stays `unknown`, count both settings of another axis. A nearly pure pair can clear `one-pair`, but it's a weak check, and may miss a knock.
- A short excursion may show no drift, since all earlier counts are compared with all later ones.
- A change of state between opposite settings can look like a weak detector, as when H light is turned to V within one preparation.
- Counts with the source off are used like any others. They blur an axis, even to `unknown`.
- For pure light against a mixed target, the fidelity's error is somewhat narrow.
- Chance gives `pairs-disagree` in about 1% of sessions of 99 preparations.
- A record that got `ERR syntax` is missing, like a lost one. Counts may wait for it until a good record takes its number.
- Nothing waits for a move that reuses a number, so give each move a new one.
- The data folder mustn't be replaced while in use. Stop the server first, or records that got `OK` may be lost.

## How sure you can be
The proofs cover calls that return. They trust the libraries for the store, the network and the keys. They show which counts are used, and that the state is a possible one. That it's near the true state, and that its errors are honest, is only tested. The limits above say where the errors and the warnings can mislead.

### Proved
**What a student reads** (talk.stet, promises.stet). A report is made from all of the saved records and refusals of the session that it names, at the bench that was asked for, and from no others. It's on the preparation that was asked for, or if none was, on that of the latest SET. Its first line names it as described above. In the lines that are sent:
- The three coordinates, as printed, are within the unit sphere.
- An axis and its drift are `unknown` if neither of its settings has a count that was used for this preparation.
- The fidelity is `unknown` just if it depends on an axis that's shown as unknown. Otherwise no value of an unknown axis could change it, beyond rounding (target.stet).
- If any coordinate is shown and no background check was used, there's a `warning no-background`.
- The `counts` line tallies each count once, under what became of it, and as `used` only if it was used for this preparation.
- The state is estimated from each of this preparation's used counts once, and each used background check once. The counts that were left out make no difference to it.
- Other preparations' used counts reach the state only through the session's calibration (calibration.stet). That this carries nothing but the detectors' ratio and the background is only tested.
- With no background check, an axis whose used counts have 100 clicks is known (estimate.stet). Telling light from background once there's a check, as when the source is off, is only tested.

`MATRIX` chooses its preparation from the same records by the same rule, and has the same first line. In the lines that are sent (promises.stet, density.stet):
- The entries are of the very point that a report on those records prints. Each is within 0.00005 of the table's value, and is `unknown` just if its axis is.
- As printed, `hh` and `vv` add up to 1, and no eigenvalue is negative. If some entries are unknown, that holds with those of unpolarized light in their place.
- If any entry is shown and no background check was used, there's a `warning no-background`.

If the report on a preparation that a SET names shows a drift, that report and its matrix have a `warning drift`. If that preparation has a pair, so do every other's report and matrix (report.stet). Finding drifts and pairs is only tested, and so is that the warning isn't given otherwise.

`PREPS` is made from the same records. It has one line for each preparation that a SET names, in number order, with the right number of `used` counts.

**What becomes of a count** (timeline.stet). A count's fate is to be used, left out or kept waiting. It gets exactly the fate that NOTES.md gives it, as written out in fates.stet, even with ties, missing records and refusals. In particular:
- A count is used for at most one setting and one preparation, and only if the saved records put the bench at both from the count's start to its end. If no record is missing and they do put it there, the count is used.
- A background check is left out if it begins during a move, or a move begins during it. If no record is missing, one that ends before the filter is first touched is used.
- A count is held back while a missing record might be its move. So one that isn't `waiting` keeps its fate, including its preparation, whatever arrives later under a missing or a higher number. If no record is missing, no count waits.
- A count that takes a number which got `ERR overlap` changes no other count's fate, whatever its time.

Counts are sure to wait for a move only if the bench gives it a new number, in the order that things happen, and the server doesn't check that. A number that got `ERR overlap` isn't missing, so nothing waits for a MOVE or SET that reuses it, nor for one that got `ERR conflict`. Until such a move is saved, the counts during and after it can be used for the old setting and preparation.

**What's saved** (collector.stet, state.stet).
- A record is saved only under the bench that owns its key, and under its own session and number.
- It's acknowledged just when the store says that it's on disk. No change edits or removes a saved record.
- It's refused as a `conflict` just if a different record has its number, and as an `overlap` only if a saved count of its session really overlaps it.
- `ERR overlap` is sent just when the store says that the refusal is on disk. Only its number is saved, and not its time or its clicks. Nothing else marks a number as refused.
- A count that overlaps a saved one is refused, if the store's index finds the count that starts last before its end. The prover can't see into an index on disk, so that one search is only tested.
- No datagram can make its parser panic.

### Checked as the server runs
- Before each report, no two of its session's counts overlap. So a fault in that search would stop the report, and no click would be used twice. The check itself is proved right.
- Before it's rounded, the estimate is within the sphere. That it always is, and so that a report is given at all, is only tested.
- On every write, no saved record is changed or removed.

### Only tested
- The rest of the floating-point work, which is the corrections, the errors, and the values of the state, the fidelity, drift, the other warnings and advice. Those tests use a simulated bench, and no real one has been tried.
- That other preparations affect a state only through the ratio that their pairs show, and that the errors stay honest with many of them (calibration.tests, pool.tests).
- That the warnings and the fidelity in `PREPS` are those of each report, and that all reports have the same `background` and `detectors`.
- The matrix's labels, their order and its errors, that it has all of the report's warnings, and that asking for it changes nothing.
- That a record is read back from its saved form, and that an older SET is in preparation 1.
- The check of the keys at startup.
- Reading the fields of datagrams and requests, and that a good one gets an answer.
- The list of sessions, and which is the latest.
- Printing the rest of a report, including the `records` line, and joining its lines.
- That acknowledged records and refusals survive crashes and power failures.

src/main.tests compares the whole server with a plain list of records. test/run.stet sends the largest session through the built server, test/refusals.stet one that's nearly all refused, and test/preps.stet one with 99 preparations.
