# Reviews

## 2027-01-08, at 83ceb8a
Four bugs. None gives out a clashing number or restarts an area's last live radio.

### What was tried
All with the built program, against a stand-in controller that checked the rules itself.
- 12,700 random factories of 3 to 30 radios: `plan` with no window, an endless one and a short one, then
  `apply`. They had areas, `--idle`, and spares that were missing or in use.
- 500 factories with four runs each, mixing kills, windows, `--settle`, lost, late and refused requests,
  lists cut short, rollbacks, slow radios and other people's restarts. There was no clash, overlap,
  uncovered area, early or late request or false success, and a last run with no faults always finished.
- A connection dropped after a change was accepted, redirects, 408, 429, 500 and 503, addresses with
  paths and queries, damaged and linked journals, a linked state folder, two runs at once, `nohup`,
  Ctrl-C and extreme lengths of time.
- Grids of up to 2,025 radios, with random and patterned numberings.

### Bugs, worst first
**1. A window ends with a radio on its spare, though every change was confirmed within `--restart-time`.**
- Input: the neighbors x and y are on 1 and 2 and trade numbers, with the spare 900 and no areas. A restart
  takes 8.5 s, and the controller takes 1 s to answer `GET /radios`, with the state at the end of that
  second. Run `apply --timeout 20s --restart-time 9500ms`, with `--until` 41.5 s from now.
- Right: the circle is either finished or never begun, by rule 11 of NOTES.md. README.md has
  `--restart-time` run "from its request until it's confirmed", and here that's 9.0 s each time.
- Seen: x's loan was requested at 2.0 s and confirmed at 11.0 s. y's change was requested at 12.0 s and
  confirmed at 21.0 s. Then `x: 900 -> 2` was `not sent, because the window is closing`, and the run
  exited with 1, with x on 900.

**2. A request in doubt isn't sent again once it has been unsafe for one poll, and its radio counts as lost.**
- Input: a, b and c go from 1, 2 and 3 to 7, 8 and 9, with no neighbors. a and b cover a working area.
  The first request gets a 502 and does nothing. b reads as `down` for the next 1.5 s, and then as `live`.
  Run `apply --timeout 20s --poll 1s --max-lost 1`.
- Right: a's request is repeated at about 2 s, and the run finishes. NOTES.md says that it's "sent again at
  each poll until the timeout, if it's still safe", and it's safe at every poll but the first. If b stays
  live, the run finishes in 4 s.
- Seen: no second request. After 21 s it printed `Stopped, because 1 radio didn't return.` and exited
  with 1, having changed nothing. a was live throughout. By default, that wait would take 10 minutes.

**3. The report says that a circle needs a spare when the site has enough.**
- Input: a and b go from 1 and 2 to 7 and 8, with no neighbors. The neighbors x and y trade 1 and 2. The
  spares 900 and 901 are unused. a never returns. Run `apply --timeout 1s --poll 50ms --max-lost 1`.
- Right: x and y remain because the run stopped before their turn, as b does. The run's own plan of 5
  changes included them. Rule 6 promises the reason, and README.md says "if the report says that a circle
  needs a spare, add more", which wouldn't help.
- Seen: `x: is on 1 and needs 2, but waits for y, in a circle that needs a spare`, and likewise for y.
  Ctrl-C during a wait to settle gives the same lines. In one random factory, so did `plan` with a short
  window, though a longer window finished with the same spares.

**4. Ctrl-C during a long search for a plan gives no report.**
- Input: a grid of 45 by 45 radios, each a neighbor of the four beside it. The one at (x, y) goes from
  (x + 2y) mod 5 to (2x + y) mod 5, with one spare, 900. Press Ctrl-C a second into `apply`.
- Right: "Ctrl-C reports what remains", as NOTES.md says.
- Seen: after 5 s it ended, having printed only `stopped: the grace period after a signal ran out` and
  `waits: cores not shown, because they're blocked: 1`. Left alone, that search took 30 to 45 s on a busy
  machine, and found no change to make.

### Gaps for the owner to decide
Each was seen, and most are deliberate, but could hurt a user.
1. **Radios that die just after they're confirmed don't stop the run, and it reports success.** Four of
   an area's five radios were changed, and three went `down` as they settled. Even with `--max-lost 1`,
   the run went on to the next each time. It ended with `Every radio has its new number.` and exit code
   0, and never mentioned the three that it had read as down.
2. **Someone else's change can end in a clash.** a read as `down` while it was being moved to 8. Its
   neighbor b was given 8, the run exited with 0, and both ended up live on 8. They also both ended on 8
   when a was `restarting`, with an older change of its own still in the journal.
3. **A request in doubt outlives an `--idle` window.** One for an area's only radio was accepted after
   the window had ended. The report does list the unconfirmed change.
4. **A loan in doubt is repeated when its circle no longer fits.** After a run of 502s that did nothing,
   a repeat moved x to its spare, and the window closed with it there.
5. **Two kinds of return get no time to settle.** With `--settle 5s`, a request went out 1 ms after the
   reading that showed a radio back which had been given up on. With `--settle 30s`, a run that was
   killed and started again sent its request 0.3 s after the last return.
6. **Renaming a radio hides its unconfirmed change, with no warning.** A run was killed while a was
   restarting, shown as `down`, and a was renamed in the site file and the controller. The next run
   restarted its neighbor at once. The old name's entry stayed in the journal, and wasn't reported.
7. **A rollback between runs isn't reported.** A run was killed, and its radio came back on the old
   number. The next run restarted it at once. NOTES.md says that such a radio isn't restarted "in the run
   that sees it, even if an earlier run asked for the change", which may or may not mean this case.
8. **A controller that refuses everything doesn't stop the run.** With a 403 for every change, as a
   read-only token might get, a run on 2,025 radios sent 704 requests over 156 s before it ended.

## 2027-01-08, second review, at 6512e04
One more bug. It gives out no clashing number, and restarts no area's last live radio. The code hasn't
changed since the review above, so its findings still stand.

### What was tried
All with the built program and a stand-in controller, on cases that the first review doesn't list.
- 40,000 factories of 4 to 26 radios, some beginning on a spare or due to get one. Each plan with a loan
  was cut short after every change and made again, with and without a window. No borrower was left on
  its spare, and neither a cut nor an extra spare cost a radio its new number.
- 16,000 tangled factories with existing clashes, repeated spares, idle areas, and radios that were down,
  restarting or pending. Every plan was safe, and no window left out a change that would fit. The minutes
  to book were exact, and `apply` made the plan's changes, whatever the order of the controller's list.
- Radios that fail between a plan and its loan, and several runs in a row with the same stuck radios.
- Site files that were cut short, doubled, linked, piped or in UTF-16, with repeated keys, odd numbers
  and names in other scripts. Odd offsets and dates for `--until`, and output to a full disk.
- TLS, bad tokens, dropped keep-alive connections, cut-off answers, control characters in a refusal, odd
  extra fields, lists of up to 70 MB, revisions up to 2^63 − 1, and signals during a request.
- 500 radios that are all neighbors, 1,000 separate swaps, and uneven floors of up to 1,000 radios. Each
  was planned in about a second or less.

### The bug
**A spare is lent after its circle is seen to be unbreakable, and the borrower is left on it.**
- Input: a, b, c, d, e, f and z are live on 900, 3, 2, 0, 1, 2 and 5, and a restart takes 50 ms. Run
  `apply --timeout 5s --poll 50ms --settle 2s` on the site below. From 1 s on, while z is settling, a
  reads as `down`.

      {"neighbors": {"a": ["b"], "b": ["c", "d"], "c": [], "d": ["e"], "e": ["f"], "f": [], "z": []},
       "areas": {}, "spares": [900],
       "numbering": {"a": 3, "b": 1, "c": 0, "d": 2, "e": 0, "f": 1, "z": 6}}

- Right: only z is changed. e can't reach its new number unless a leaves the spare for c to borrow, and
  the list that's read just before e's loan shows a as down. NOTES.md says that a loan is called off if
  its circle "can't be broken … by the time that it would be sent", and rule 5 asks the same. If a goes
  down a little earlier, during z's restart, the program does change only z.
- Seen: `e: 1 -> 900 (spare)` was sent at 2.1 s. The run changed b and f, and exited with 1, reporting
  `e: is on 900 and needs 0, but waits for d`. The next run planned 0 changes, and left e there.
- The same happens with no z and no `--settle`, with or without `--until`, if the controller answers the
  loan with 429 for the first 2 s.

### Gaps for the owner to decide
Each was seen. None is ruled out by the documents, but each could hurt a user.
1. **Radios that come back on a wrong number can fill the floor with clashes.** Five neighbors each came
   back on 0, as they might after a reset to their defaults. Even with `--max-lost 1`, the run restarted
   all five, though it had read two of them clashing before the third. The report never says "clash".
2. **Radios that are stuck `restarting` use up every later window.** Each run waits a whole timeout for
   each of them in turn, though an earlier run already has. With three of them and a window of 3.5
   timeouts, `plan` listed 2 other changes, and `apply` made none, twice running. By default, that's the
   first 30 minutes of every run.
3. **Ordinary windows may never finish a floor.** Circles that overlap have to fit as one. An uneven floor
   of 300 radios, with tightly reused numbers and two spares, had a "circle" of 234 changes. That's
   nearly 12 hours at 3 minutes each, so a 4-hour window skips all of it.
4. **One unclear answer makes a refused change permanent.** A request for 700 got a 502, and then 422 at
   each repeat. With the site file corrected to 7, each run still asked for 700, waited out the timeout,
   and changed neither that radio nor its area's other one. A reset of the controller's revisions blocks
   them likewise. The cure, editing the journal, is in NOTES.md, but not in the report or README.md.
5. **`--restart-time` may be longer than `--timeout`, with no warning.** With 3 s and 2 s, `plan` listed
   all 5 changes and exited with 0. With restarts of 2.5 s, `apply` then gave up on each radio, restarted
   the next before it was back, and stopped after three, the last of them on its way to a spare.
6. **`--idle` can cost an area every radio, even one that didn't need to be idle.** The first of its two
   radios didn't return, and the run restarted the second, which didn't either. The report lists both,
   but doesn't say that the area will go back to work with no coverage.
7. **Replacing the state folder with a copy during a run lets a second `apply` in.** The two then
   restarted two radios at once, and both exited with 0.
8. **The token is printed if the controller quotes it in a refusal,** as in
   `status 401 {"error": "bad Bearer …"}`.
9. **`--timeout` doesn't cover a run's first reading.** With 503s for the first 3 s, `apply --timeout 30s`
   exited with 3 after 0.4 s, which would cost an unattended window. A list that takes 11 s, or has
   20 MB, can't be read at all. README.md names neither limit.
