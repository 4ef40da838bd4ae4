# A quantum state from clicks

This is a server for a teaching lab in which students measure the polarization of light. Each bench sends it filter settings and detector counts over UDP. Students connect over TCP, and read the state of their light, its uncertainty, its closeness to their target, any drift, and what to measure next.

A bench has a filter, and two detectors, A and B, behind a polarizing beam splitter. The filter has just six *settings*: H, V, D, A, R and L. Each sends that polarization to detector A, and the opposite one to B. The *state* is a point in the unit sphere. H is +1 and V is −1 on its axis `s1`, and likewise D and A on `s2`, and R and L on `s3`.

- A *count* is the clicks of both detectors over some time. One with the beam blocked is a *background check*, and the server subtracts the rate that those show.
- A *session* is one experiment, with one background and the same two detectors.
- A *preparation* is one of the states that a student makes in a session. Each has a number.
- A *pair* is two opposite settings, such as H and V, that were both counted in one preparation. They swap the detectors' roles, so the server learns from pairs how unequal the detectors are.

## Running it
Build the server and start it, in bash, with one bench called north:

    stet build
    KEY=$(od -An -N16 -tx1 /dev/urandom | tr -d ' ')
    BENCH_KEYS=north:$KEY tmp/main --benches 127.0.0.1:9000 --students 127.0.0.1:9000 &

Once it prints `ready`, play the bench. It checks the background, counts at H, moves the filter during a count, and counts at V. Then ask, as a student, how close the light is to H:

    exec 3<>/dev/udp/127.0.0.1/9000
    send() { echo "$1 $KEY monday ${*:2}" >&3; head -n 1 <&3; }
    send DARK  1 0 10000 1000 400
    send SET   2 10000 H
    send COUNT 3 10000 1000 8100 1040
    send COUNT 4 11000 1000 8130 1025
    send MOVE  5 12500
    send COUNT 6 12000 1000 6000 2000
    send SET   7 13000 V
    send COUNT 8 13000 2000 4200 8080

    exec 4<>/dev/tcp/127.0.0.1/9000
    echo "STATE north H" >&4; sed '/^END/q' <&4

Each record gets an `OK`, and the student gets this report:

    session north/monday
    records 8 missing 0
    counts used 3 dark 1 moving 1 unset 0 waiting 0
    background 100.00 40.00
    detectors 0.4980 +- 0.0078
    s1 0.6015 +- 0.0049
    s2 unknown
    s3 unknown
    fidelity 0.8008 +- 0.0025
    drift s1 none
    drift s2 unknown
    drift s3 unknown
    warning one-pair
    next D unmeasured
    END

The student turns a wave plate to get nearer to H, and measures this second preparation. It shares the session's background and detectors, so one count is enough:

    send MOVE  9 15000
    send SET   10 40000 H 2
    send COUNT 11 40000 1000 9600 290

    echo "PREPS north H" >&4; sed '/^END/q' <&4

That lists both preparations:

    prep 1 used 3 warnings 1 fidelity 0.8008 +- 0.0025
    prep 2 used 1 warnings 1 fidelity 0.9498 +- 0.0035
    END

`BENCH_KEYS` lists the benches, as `name:key,name:key`. If a key is empty, has white space in it, or is too long for any record, the server names its bench and exits with 2. Keys travel unencrypted and guesses aren't slowed, so use random ones, on the lab's own network.

Records are saved in the folder that `DATA` names, or in ./data. Stop the server before you replace that folder, or records that got `OK` may be lost. A build from before there were preparations won't start on a folder that this one has opened, so copy it first if you may go back.

## What benches send
Each datagram is one record, of at most 512 bytes:

    MOVE  key session number time                  the filter began to move
    SET   key session number time setting [prep]   it came to rest
    COUNT key session number start duration a b    A and B clicked this many times
    DARK  key session number start duration a b    the same with the beam blocked

- A session begins with its first record. Its name, like a bench's, is 1 to 64 letters, digits, `-`, `_` or `.`. Start a new one if the bench's clock restarts.
- Number a session's records from 1, up to 200,000, in the order that they happen. A count happens when it ends.
- Times are whole milliseconds on the bench's clock, up to 10¹⁴. A count lasts from a millisecond to a day, and has up to 10¹² clicks in each detector.
- `prep` is the preparation, from 1 to 99, for the counts that follow. A bench may return to an earlier one. **Leaving it off means 1,** so give it in every SET.
- **Send MOVE when a student begins to adjust the state,** and a SET with the new preparation once they've finished. Without the MOVE, the counts taken meanwhile go to the old one.
- Send each record again until it's answered. There's no need to wait before sending the next.

| Reply | Meaning |
|-|-|
| `OK session number` | The record is on disk. A repeat gets this too. |
| `ERR retry session number` | It may not have been saved, so send it again. |
| `ERR conflict session number` | A different record has that number. |
| `ERR overlap session number` | Another count covers some of that time. |
| `ERR key session number` | No bench has that key. |
| `ERR syntax` | A field is missing, extra or out of range. |

The clicks of a count that got `ERR overlap` are never used. The refusal is saved and holds up no other count, and its number is still free for any record.

## What students ask
A request is one line, and its answer ends with the line `END`. A refusal is the one line `ERR no-data`, `ERR retry` or `ERR syntax`, and the last of those closes the connection.

    BENCHES                                  the benches' names
    SESSIONS bench                           its latest 100 sessions, newest first
    STATE bench[/session[/prep]] [target]    a report on one preparation
    MATRIX bench[/session[/prep]]            that preparation's density matrix
    PREPS bench[/session] [target]           a line for each preparation, in number order

The session is by default the bench's latest, and the preparation is that of its latest SET. One that no SET names gets `ERR no-data`. A target is a setting's letter, or a state such as `0.6 0 -0.8`.

### The report
`+-` gives one standard error. Apart from a drift's, it comes from 1,000 resamplings.

- `session` names the bench and the session. It adds the preparation once any SET names one other than 1.
- `records` says how many have arrived, and how many with lower numbers are `missing`. It ends in `refused N` if N numbers got `ERR overlap` and no record has taken them since. Those are counted nowhere else.
- `counts` gives the *fate* of the session's counts, which is what became of each. It's `used` for this preparation, or as a `dark` check. Or it's left out, because the filter was `moving` or still `unset`, or it's `waiting` for a missing record that might be a move. The line ends in `other N` if N were used for other preparations.
- `background` is A's and B's clicks a second, from all of the session's checks. While it's `unknown`, nothing is subtracted, and the errors don't allow for it.
- `detectors` is B's efficiency over A's, from all of the session's pairs. While it's `unknown`, the estimate leans on their being about equal, and the errors are wider.
- `s1`, `s2` and `s3` are the state. An axis is `unknown` unless this preparation's counts along it show light. A fit outside the sphere is moved to the nearest point on it, weighed by the errors.
- `fidelity` is the closeness to the target, from 0 to 1, and is `unknown` if it depends on an unknown axis. Its error allows for doubt that the axes share, so it can be wider than theirs would suggest.
- `drift` is each axis's clearest change between earlier and later counts at one setting, and the bench's time `at` which it came. It's `none` under five standard errors of the counts, and `unknown` until a setting has been counted twice. The error that's shown adds the doubt about the detectors and the background.
- `warning` gives a reason not to trust the estimate yet.
- `next` is the setting to try, or `DARK`. The reason is that it's `unmeasured`, that an axis's light was too `faint`, or that it should do most for `precision`. It's `REPAIR weak-detector` when more counting won't help.

### What to do about a warning
Warnings come in the order below. `outside-sphere` and `no-background` are about one preparation, and so is `drift` if the one that drifted has no pair. The others appear for every preparation.

**`outside-sphere`** means that the counts point far outside the sphere. Count the settings that `next` asks for, which may show the cause.

**`pairs-disagree`** means that the pairs don't fit one ratio for the detectors, as when the state changed between a setting and its opposite. Count the settings that `next` asks for. If the bench was knocked, steady it and start a new session.

**`weak-detector A`** or **`B`** means that this detector sees little or none of the light. Check its cable, power and alignment, and then start a new session.

**`no-background`** means that a state is shown while the background is unknown. Even 1% of it can put the state many errors out. Block the beam and take a DARK, which corrects the earlier counts too.

**`one-pair`** means that the `detectors` number rests on at most one good pair. A knock between its two settings would pass for unequal detectors, and mislead on every axis. Count a second pair, in any preparation, with the source on. Choose an axis whose value is near 0, such as D and A in H light, so that both detectors see light at both settings. In dim light, count until the warning goes. If there was a knock, you should then get `pairs-disagree`.

**`background-changed`** means that the background checks disagree. They're still pooled, so every state in the session may be many errors out, and more DARKs won't mend it. Find what changed, such as the room lights or a door, and keep it steady. Then start a new session, with a DARK before and after the counts.

**`drift`** is given if this report shows a drift, so that its state is an average that the light may never have had. It's also given if another preparation that has a pair shows one, since that can pass for unequal detectors and put every state many errors out. More counts won't mend it. Read each preparation's `drift` lines to see which changed, and steady the bench. If that preparation has a pair, start a new session, and otherwise measure it again under a new number.

### The density matrix
`MATRIX` gives the state that `STATE` would report, in the H, V basis, and then that report's warnings. After the example above, `MATRIX north/monday/1` gets this:

    session north/monday/1
    hh 0.8007 +- 0.0025
    vv 0.1993 +- 0.0025
    hv-real unknown
    hv-imag unknown
    warning one-pair
    END

`hh` is the top left, (1 + s1) / 2, and `vv` is the bottom right, (1 − s1) / 2. The top right has the real part `hv-real`, s2 / 2, and the imaginary part `hv-imag`, −s3 / 2. The bottom left is its conjugate. Textbooks differ on the sign of s3, and here R has a top right of −i/2.

An entry's error is half of its axis's, rounded up. Half a last digit is rounded toward unpolarized light, so that the printed matrix is a possible one. An entry is `unknown` just if its axis is. Measure it before you work out eigenvalues, and don't take it for zero.

## Limits
- A very weak or dead detector with few clicks can mislead with no warning. Detectors are assumed to be within a factor of three, and it takes one pair with enough clicks to rule that out. For a dead one, 1,000 photons a second over a background of 100 are enough, but a few dozen clicks may not be, nor light that's much fainter than the background. If one has a tenth of the other's efficiency, an axis can be five errors out. Count for longer, at opposite settings.
- Drift that no report shows can still pass for unequal detectors, with no `drift` warning. It shows only at a setting that was counted both before and after it, so end by counting your first settings again.
- A short excursion may show no drift, since all earlier counts are compared with all later ones.
- After a DARK of only a few clicks, background alone can pass for light, and an axis is then shown as known with the source off. Make the DARK long enough to see plenty of clicks.
- A pair along a pure state, such as H and V in pure H, shows nothing of the detectors, however often it's repeated. If `detectors` stays `unknown`, count both settings of another axis. A nearly pure pair can clear `one-pair`, but it's a weak check, and may miss a knock.
- A change of state between opposite settings can look like a weak detector, as when H light is turned to V within one preparation.
- Counts with the source off are used like any others. They blur an axis, even to `unknown`.
- For pure light against a mixed target, the fidelity's error is too narrow. About one session in twenty is over three errors out.
- Chance gives `pairs-disagree` in about 1% of sessions of 99 preparations.
- A record that got `ERR syntax` is missing, like a lost one. Counts may wait for it until a good record takes its number.
- Nothing waits for a MOVE or SET that reuses a number, whether after `ERR overlap` or with `ERR conflict`. Until such a move is saved, counts can be used for the old setting and preparation. So give each move a new number, in the order that things happen. The server doesn't check that.

## How sure you can be
The proofs show which counts are used, and that the state is a possible one. That it's near the true state, and that its errors are honest, is only tested, on a simulated bench. No real one has been tried. The proofs cover calls that return, and trust the libraries for the store, the network and the keys.

### Proved
These are proved of what a student reads:
- An answer about a session is made from all of that session's saved records and refusals, and from no others. A report or a matrix is on the right preparation, and names it.
- The printed state is within the unit sphere. An axis and its drift are `unknown` if this preparation has no used count along it. With no background check, 100 clicks make an axis known.
- The state is estimated from each of this preparation's used counts and each used background check, once. Other preparations reach it only through the *calibration* that the session shares, and counts that were left out make no difference.
- The `counts` line tallies each count once, under its fate. `PREPS` lists each preparation once, with the right number of `used` counts.
- The fidelity is `unknown` just if it depends on an unknown axis.
- The matrix is of the state that the report prints, to within 0.00005. As printed, `hh` and `vv` add up to 1, and no eigenvalue is negative, with unpolarized light's entries in place of unknown ones.
- A report or a matrix that shows a state with no background check has `warning no-background`.
- If a report shows a drift, it and its matrix have `warning drift`. If that preparation has a pair, so do all the others. Finding drifts and pairs is only tested.

Each count is proved to get the fate that NOTES.md gives it, even with ties, missing records and refusals:
- A count is used for at most one setting and preparation, and only if the saved records put the bench at both from its start to its end. If they do, and none is missing, it's used.
- A background check that overlaps a move is left out.
- If the bench numbers its records in order, a count that isn't `waiting` keeps its fate when missing or later records arrive. If none is missing, no count waits.

These are proved of what's saved:
- A record is saved only under the bench that owns its key, and under its own session and number. No change edits or removes it.
- `OK` and `ERR overlap` are sent just when the store says that the record or the refusal is on disk.
- A record gets `ERR conflict` just if a different one has its number, and `ERR overlap` only if a saved count really overlaps it. Finding that count in the store's index is only tested.
- No datagram can make its parser panic.

### Checked as the server runs
Before each report, the server checks that no two of the session's counts overlap, and that the estimate is within the sphere before it's rounded. A fault would stop the report, and that none arises is only tested. On every write, it checks that no saved record is changed or removed.

### Only tested
- The values of the state, the fidelity, drift and their errors are tested, as are the other warnings, the advice, and telling light from background.
- Tests show that the calibration carries only the detectors' ratio and the background, that `MATRIX` has all of a report's warnings and half of its errors, and that `PREPS` has its fidelity and its number of warnings.
- Reading datagrams, requests, keys and saved records is tested. So are the list of sessions, and printing the rest of an answer.
- Tests show that acknowledged records and refusals survive crashes and power failures, and that asking changes nothing.

`stet prove` checks the proofs, and `stet test --scripts` runs the tests. Those compare the whole server with a plain list of records, and send the largest sessions through the built program.
