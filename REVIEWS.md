# Reviews
Each review is of the commit that it names. Bugs 1 to 4 have since been fixed, and the owner has settled the questions. README.md gives the limits that remain.

## 2027-01-09, of 06004fc
"H/2 5100 2600" is a SET to H in preparation 2, and then a count of one second with those clicks in A and B. Each count begins as the one before it ends, and each case has a new session.

### Bugs, worst first
**1. Doing what README.md says about `one-pair` can remove the warning, and leave the wrong state.**
- **Input.** The detectors are equal, s2 and s3 are 0 throughout, and a knock between H and V takes s1 from 0 to 0.8. Send a DARK of ten seconds with 1000 1000, and H/1 5100 5100, V/1 1100 9100, D/1 5100 5100 and R/1 5100 5100. That rightly gets `warning one-pair`. The student then tunes to pure H, and counts both settings: H/2 10100 100 and V/2 100 10100. Ask for preparation 1.
- **Right answer.** A warning. README.md says to count both settings "of any axis in another preparation, with the source on. If there was a knock, you should then get `pairs-disagree`." And `detectors` still rests on the one knocked pair, so rule 6 needs at least `one-pair`.
- **What it did.** It gave `detectors 2.9949 +- 0.0624`, `s2 0.4994 +- 0.0108` and `s3 0.4994 +- 0.0105`, each over 30 errors out, with no warning in STATE or MATRIX, and `warnings 0` in PREPS. With random clicks, none of 200 such sessions got a warning.
- The warning also goes if the second pair is D/1 and then A/1 100 100, with the source off.
- The program follows NOTES.md's line on `one-pair`, which comes from a ticket. So that line is at odds with rule 6 and README.md.

**2. A steady bench with working detectors is told to repair one.**
- **Input.** B has 0.4 of A's efficiency, with 400 photons a second and no noise at all. Send a DARK of one second with 100 100, H/1 300 180 and V/1 300 180. That gives `detectors 0.4374 +- 0.0701`. Then send H/2 420 132 and V/2 180 228, which fit 0.4 exactly too.
- **Right answer.** No warning, and `next D unmeasured`. README.md allows detectors "within a factor of two or three", and says that `weak-detector` means that one "sees little or none of the light". Here both pairs agree, and B has 40% of A's light.
- **What it did.** It gave `detectors unknown`, `warning weak-detector B` and `next REPAIR weak-detector`. Both preparations have the warning, and README.md then has the student abandon the session.
- With random clicks, 270 of 500 such sessions got a false `weak-detector` or `pairs-disagree`. With a ratio of 0.5 it was 74 of 500, and with 0.7 and 300 photons a second, none.
- It's rare with one preparation, but happens. A simulated steady bench with a ratio of 2.06 gave DARK 903 1241 (10 s), H 908 849 (5 s), V 34 173 (0.5 s), D 86 92 (0.5 s) and R 758 1097 (5 s), and got `pairs-disagree`.
- NOTES.md's "five standard errors from the ratio in use" allows this, if the ratio in use may be the assumed 1 and its doubt is ignored. I count it since the student is told something false.

### For the owner to decide
- **Should a count that got `ERR syntax` hold up good ones?** After `SET 2 10000 H`, send `COUNT 3 10000 0 0 0`, whose duration is out of range, and then two good counts. They stay `waiting` until something takes number 3, and the reply doesn't name the number. Rule 4 says that a refused count never keeps a good one out, but its ticket spoke only of `ERR overlap`.
- **Should a move whose number was reused be allowed to go unnoticed?** Rules 3 and 10 say "whatever was refused" and "however records were lost". In both of these, the last count is used for H in preparation 1, and the report has `missing 0`:
  - `SET 1 0 H`, `COUNT 2 0 1001 800 200`, `COUNT 3 1000 1000 800 200` (`ERR overlap`), then a MOVE or SET that reuses 3 and is lost, and `COUNT 4 3000 1000 200 800`.
  - `SET 1 0 H`, `COUNT 2 0 1000 800 200`, `MOVE 2 1500` (`ERR conflict`) and `COUNT 3 1000 1000 200 800`.
- **Should MATRIX and PREPS show that the state drifted?** After a DARK with no clicks, H 8000 2000, D 5000 5000, R 5000 5000 and H 2000 8000, the report has `drift s1 -1.2000 +- 0.0498`. MATRIX gives the matrix of unpolarized light with no warning, and PREPS says `warnings 0`. A student who hands in just the matrix would get the entropy of a state that the light never had.
- **Is the fidelity's error honest enough for pure light and a mixed target?** With pure H, 5,000 photons a second, 100 of background, all six settings and the target `0.9 0 0`, 30 of 600 sessions were over three errors out, and 4 were over five. Normal errors would give about 2 and none. The target `0 0 0` was much the same.
- **Two limits that README.md gives still mislead with no warning.** After a DARK of one second with 0 0, ten seconds of background alone at H, with 30 30, gives `s1 0.0000 +- 0.3651` and not `unknown`. And few clicks can mislead even with a ratio near 2. At 2.2, after a DARK with no clicks, half a second at D with 5 593 gave `s2 -0.9833 +- 0.0158` for a true -0.8777. Misses of five errors on an axis were 3 in 70,000 sessions.

### What else was tried, and held
- 70,000 simulated steady sessions, of 1 to 8 preparations, with ratios of 0.4 to 2.5 and 30 to a million photons a second. An axis was over three errors out 0.2% of the time. Following `next` for 24 counts reached each of four states.
- 15,000 sessions with extreme clicks and times. None panicked or printed a NaN or a negative zero, and MATRIX always agreed with STATE.
- The edges of datagrams, requests, targets and keys, a stranger's key, a repeat, and one session name at two benches.
- 200,000 shuffled records, in 1 and in 99 preparations. Each request took under 0.2 s, and 40 students at once took 1.7 s without holding up a bench.
- A kill while busy, and a second server on the same folder or port. No acknowledged record was lost. With its journal cut short or removed, the server exits with 4.

## 2027-01-09, of aca3452
A second review of the same code, where the first didn't look. Its two bugs are still open. Cases are written as above, and each begins with a DARK of ten seconds with 1000 1000.

### Bugs, worst first
**3. Drift in one preparation makes a steady one wrong, and nothing in its report says so.**
- **Input.** The detectors are equal. Send H/1 5100 5100 and D/1 5100 5100. A knock then takes s1 and s2 from 0 to 0.6: H/1 8100 2100, D/1 8100 2100, V/1 2100 8100 and A/1 2100 8100. The student prepares a new, steady state with an s3 of 0, and counts R/2 5100 5100. Ask for preparation 2, with the target R.
- **Right answer.** An s3 within a few errors of 0, or else a warning (rule 6). The server has the evidence, since it reports drift on both axes of preparation 1, by about 40 errors. NOTES.md excuses only the errors of the state that drifted, and README.md says that drift between opposite settings shows as `pairs-disagree`, in every preparation.
- **What it did.** It gave `detectors 1.4674 +- 0.0154`, `s3 0.1894 +- 0.0112` and `fidelity 0.5947 +- 0.0056` for a true 1, 0 and 0.5. The last two are 17 errors out. The report and MATRIX have no warning and no drift, and PREPS has `warnings 0` for both preparations.
- With the four counts after the knock sent as preparation 3, it gives `s3 0.0000 +- 0.0120`.
- A slow slide does it too. Count H, D, R, V, A and L twice round, at 10,000 photons a second, with every axis rising from 0 by 0.04 a count, and then R/2 of unpolarized light. With random clicks, s3 was over five errors out with no warning in 404 of 500 sessions.

**4. The fidelity's error can be over ten times too small while `detectors` is `unknown`.**
- **Input.** The light is pure and one degree from H, at 0.99985, -0.01234 and 0.01234. B has half of A's efficiency, with 100,000 photons a second and no noise. Send the three counts that `next` asks for first: H/1 100092 104, D/1 49483 25409 and R/1 50717 24791. Ask with the pure target `0.8 0.42 -0.42`.
- **Right answer.** An error that covers the true 0.8962 (rule 6). README.md allows these detectors, and says that while they're `unknown`, "the errors are wider". Its limit about few clicks doesn't apply.
- **What it did.** It gave `fidelity 0.9012 +- 0.0004`, which is 12 errors out, with no warning. One more count, A/1 50717 24791, gives `0.8962 +- 0.0011`, so the error was narrower with less known.
- The target `0 0.71 -0.71` got `0.4996 +- 0.0006` for a true 0.4913, in STATE and PREPS. With random clicks, that target was over five errors out in 500 of 500 sessions, and in 420 with a ratio of 0.8. At 10,000 photons a second and three degrees from H, it was 0.02 out, and over five errors in 300.
- It takes nearly pure light close to an axis, and a target off that axis. The axes' own errors held here, as did the targets H and D. With random states and targets it was 8 in 79,000 sessions.

### For the owner to decide
- **Should a short excursion count as drift?** SPEC.md promises "any drift during the session". In an hour of H 900 300, five seconds in the middle with 300 900 take s1 from 0.6 to -0.6 and back, and the report has `drift s1 none`. That fits README.md's test of earlier against later counts, and the average hardly moves.
- **Should a change of state be able to get `next REPAIR`?** Send D 5100 5100, A 5100 5100, H 10100 100, V 10100 100, R 5100 5100 and L 5100 5100, as when the light is turned from H to V and the SET leaves off its preparation. That gets `detectors 1.0000 +- 0.0103` with `weak-detector B`, and no `pairs-disagree`, though B saw half of the light before and after. A loose cable could look the same, but README.md names only the detector.
- **Should counts with the source off be able to undo a measurement?** H 8100 1100, V 2100 4100, D 5100 2600 and A 5100 2600 give `s1 0.6000 +- 0.0071`. If the bench then counts an hour at H with the laser off, 360000 360000, it's `s1 unknown`. README.md says that an axis is unknown only "until light has been seen along it".
- **Does rule 5 cover a data folder that's replaced while in use?** After it was moved away and an older copy put in its place, two records still got `OK`, and were only in the moved folder. Twelve seconds later the store had noticed, logged it, and the reply was `ERR retry`.

### What else was tried, and held
- Drift. In 60,000 steady sessions with counts of 1 ms to 1 s, and a source that faded or went off, one drift was false. Of 328,000 drifts after a knock, with each setting counted on both sides of it, none was five errors out.
- 12,000 steady sessions of 20 to 99 preparations. No axis or ratio was five errors out. About 0.5% got a false warning, and those that I read were like bug 2.
- Following `next` for 25 counts, in 7,000 sessions, some with other preparations. It always found the ratio. Its errors were typically 8% smaller than from taking the settings in turn, and at worst 21% larger.
- Odd lists of keys, IPv6, senders that vanish, and requests that are pipelined, end in CRLF or are followed by a half-close. A last request with no newline gets no answer.
- A data folder reached through a link, writes that fail and then recover, and a folder from the build before preparations, killed and then opened by this one. No acknowledged record was lost.
- Two million records in ten sessions. Saving didn't slow, and a restart took 0.2 s. 200 students at once were answered in 7 s, within 220 MB, while a bench waited at most 11 ms.
