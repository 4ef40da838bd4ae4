# A quantum state from clicks

A server for a teaching lab. Benches stream their filter settings and detector counts to it over UDP. Students connect over TCP, and read the polarization state at their bench, its uncertainty, its closeness to their target, any drift, and what to measure next.

## Running it

    stet build
    KEY=$(od -An -N16 -tx1 /dev/urandom | tr -d ' ')
    BENCH_KEYS=north:$KEY tmp/main --benches 127.0.0.1:9000 --students 127.0.0.1:9000 &

`BENCH_KEYS` lists the benches, as `name:key,name:key`. Records are saved in the folder that `DATA` names, or in ./data. Keys travel unencrypted and guesses aren't slowed, so use random ones, on the lab's own network.

Once it prints `ready`, play a bench and a student from bash:

    exec 3<>/dev/udp/127.0.0.1/9000
    send() { echo "$1 $KEY monday ${*:2}" >&3; head -n 1 <&3; }
    send DARK  1 0 10000 1000 400
    send SET   2 10000 H
    send COUNT 3 10000 1000 8100 1040
    send COUNT 4 11000 1000 8130 1025
    send MOVE  5 12500
    send COUNT 6 12000 1000 6000 2000
    send SET   7 13000 V
    send COUNT 8 13000 2000 4200 8080

    exec 4<>/dev/tcp/127.0.0.1/9000
    echo "STATE north H" >&4; sed '/^END/q' <&4

The student gets this:

    session north/monday
    records 8 missing 0
    counts used 3 dark 1 moving 1 unset 0 waiting 0
    background 100.00 40.00
    detectors 0.4980 +- 0.0078
    s1 0.6015 +- 0.0049
    s2 unknown
    s3 unknown
    fidelity 0.8008 +- 0.0025
    drift s1 none
    drift s2 unknown
    drift s3 unknown
    next D unmeasured
    END

## What benches send
A bench has a filter, and detectors A and B behind a polarizing beam splitter. The filter's setting is H, V, D, A, R or L, and sends that polarization to detector A and the opposite one to B. Each datagram is one record, of at most 512 bytes:

    MOVE  key session number time                  the filter began to move
    SET   key session number time setting          it came to rest
    COUNT key session number start duration a b    A and B clicked this many times
    DARK  key session number start duration a b    the same with the beam blocked

- A session is one experiment on one state, and begins with its first record. Its name, like a bench's, is 1 to 64 letters, digits, `-`, `_` or `.`. Start a new one if the bench's clock restarts.
- Number a session's records from 1, up to 200,000, in the order that they happen. A count happens when it ends.
- Times are whole milliseconds on the bench's clock, up to 10¹⁴. A count lasts up to a day, and has up to 10¹² clicks in each detector.
- Send each record again until it's answered. There's no need to wait before sending the next.

| Reply | Meaning |
|-|-|
| `OK session number` | The record is on disk. A repeat gets this too. |
| `ERR retry session number` | It may not have been saved, so send it again. |
| `ERR conflict session number` | A different record has that number. |
| `ERR overlap session number` | Another count covers some of that time. The number is still free. |
| `ERR key session number` | No bench has that key. |
| `ERR syntax` | A field is missing, extra or out of range. |

## What students ask
A request is one line, and its answer ends with the line `END`. A refusal is the one line `ERR no-data`, `ERR retry` or `ERR syntax`, and the last of those closes the connection.

    BENCHES                           the benches' names
    SESSIONS bench                    its latest 100 sessions, newest first
    STATE bench[/session] [target]    a report, by default on the latest session

A target is a setting's letter, or three Stokes parameters such as `0.6 0 -0.8`. In a report, `+-` gives one standard error, from 1,000 resamplings.

| Line | What it says |
|-|-|
| `records` | How many have arrived, and how many with lower numbers haven't. |
| `counts` | How many were `used` for the state, or as `dark` background checks. Those left out were taken while the filter was `moving`, or while it was still `unset`, or are `waiting` for a missing record that might be a move. |
| `background` | A's and B's clicks a second with the beam blocked. Nothing is subtracted while it's `unknown`. |
| `detectors` | B's efficiency over A's, which opposite settings such as H and V reveal. While it's `unknown`, the detectors are taken to be about equal, and the errors are wider. |
| `s1` `s2` `s3` | The state: H is +1 and V is −1 on `s1`, and likewise D and A on `s2`, and R and L on `s3`. An axis is `unknown` until light has been seen along it. A fit outside the sphere is moved to the nearest point on it, weighed by the errors. |
| `fidelity` | The closeness to the target, from 0 to 1. It's `unknown` if it depends on an unknown axis. |
| `drift` | For each axis, the clearest change between earlier and later counts at one setting, and the bench's time `at` which it came. It's `none` under five standard errors, and `unknown` until a setting has been counted twice. |
| `warning` | The estimate shouldn't be trusted: the counts point far `outside-sphere`, or `pairs-disagree` on the detectors' ratio, or there's a `weak-detector`. |
| `next` | The setting to try, or `DARK`. That's because it's `unmeasured`, or an axis's light was too `faint`, or it should do most for `precision`. |

## How sure you can be
**Proved,** for calls that return:
- The three coordinates of a state, at the four decimals that are shown, are within the unit sphere (sphere.stet).
- An axis is unknown if neither of its settings has a used count (estimate.stet).
- A count is used for a setting only if the saved records put the filter there from the count's start to its end. If no record is missing and they do put it there, the count is used. No move begins during a background check that's used (timeline.stet).
- Each of a session's counts is given one fate, and goes once into the total for that fate (timeline.stet, tally.stet).
- Adding a record reports it saved exactly when it's stored under its number, and never replaces or touches another record (state.stet). This trusts the store's library.
- No datagram can make its parser panic.

**Checked on every write:** no saved record is changed or removed.

**Only tested:** all the floating-point work, which is the corrections, the errors, the fidelity, drift, warnings and advice. Those tests use a simulated bench, and no real one has been tried. Also only tested are reading a session back and passing it from one proved step to the next, the printing of reports, that good records are accepted and measured axes become known, waiting for missing records, refusing overlaps, keeping benches and sessions apart, and that acknowledged records survive crashes and power failures. test/run.stet sends the largest session through the built server.
