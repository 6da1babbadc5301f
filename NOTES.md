# Notes

## Open questions
None.

## Rules that must always hold
1. No change gives a radio the same number as a neighbor or a neighbor's neighbor.
2. A change that isn't confirmed keeps both its old and its new number reserved, even if the command
   is killed and run again.
3. A working area's last live radio is never restarted. `--idle` lets only the named areas lose
   coverage, and only in that run.
4. Radios are restarted one at a time. The next waits until the last is back, or has run out of time,
   even if the command is killed and run again.
5. A spare number is only borrowed to break a circular wait, by a radio that the plan then takes on
   to its new number.
6. The command reports success only if every radio is confirmed on its new number. Otherwise it says
   which ones remain, and why.
7. No change, new or repeated, is sent to a radio near one that's restarting onto an unknown number:
   one that's `restarting`, with no `pending_number` and no change in the journal.
8. A run that has lost its limit of radios, in any of the three ways, sends no further request.
9. A change recorded for one controller is never sent to another, or dropped on another's word.
10. No request, new or repeated, is sent with less than the timeout left in the window.
11. If every change is confirmed within `--restart-time`, and nobody else interferes, the window never
    ends with a spare that this run lent. That holds with any `--settle` and a slow controller, but not
    with a slow disk or a controller that gets slower.
12. Once `apply` has seen a radio that it was waiting for come back from its change, it sends no
    request, new or repeated, for `--settle`.
13. A run that saw a radio go down after confirming its planned change never reports success.
14. A spare is only lent if the list read just before shows a way on to the borrower's new number,
    unless that loan is already in doubt.

## Other rules
- A run stops if the controller's radios aren't exactly those of the neighbor map. A clash that's
  already there doesn't stop it, since the new numbering may be its cure.
- A radio that isn't live is never restarted, but keeps its number and still links its neighbors. One
  that's `restarting` counts as having an unconfirmed change, whoever began it.
- A radio that's refused a number, comes back on another or loses it later isn't restarted again until
  the next run. That includes a resumed change, unless its radio was back before the run began.
- A run begins by seeing earlier unconfirmed changes through, even one that the site file no longer
  asks for, since its request might still arrive. It skips a radio that's `down` only if the journal
  says that a run has already waited at least this run's timeout for it.
- A restart's time counts from the first reading that shows it has begun. If that's after its request
  was given up on, it's waited for again before the next request.
- A request that's in doubt, or that the controller is too busy for, is repeated at each poll until the
  timeout, if it's still safe and the window allows it. One in doubt that rule 7 holds up is repeated
  later in the run, and other changes only go ahead of it once it has had its timeout. **Known fault:**
  one in doubt that's unsafe at a single poll for another reason may not be repeated in that run, and
  its radio then counts as lost.
- Rule 4 is only about this program's restarts. Someone else's is only waited for if its return could
  let a nearby radio change, even one that it leaves as an area's last. Of several near a radio, the
  report names the first by name.
- A spare isn't lent to a radio if a nearby one is due to get that number. That and rule 5 hold even
  where lending more freely would finish the job. A new loan is called off, and the run replans, if its
  circle has gone, can't be broken as planned or no longer fits the window by the time that it would be
  sent. A loan in doubt is repeated so long as the timeout is left, since the earlier request may arrive
  anyway. For rule 11, it's that earlier request that lent the spare.
- A circle is measured by the first way that's found to break it, which includes taking another radio
  off a spare that it can't be broken without. The slowest reading may be the one just before the loan.
  A reading's time includes any quick retries within it, and one that fails doesn't count.
- In a window, the changes that a radio of the first two groups waits for go first even if that radio
  then won't fit. Within its group, the radio itself goes as soon as it can.
- The count after `Plan:` in `apply` is what `plan` would list then, so the run may go on to make more
  or fewer. It says that the window is closing if that left a new change unsent, kept it from repeating
  a request in doubt, or ended its wait for someone else's restart.
- A radio can be lost even if its request never had a clear answer. A planned change that ends after
  it was given up on counts as confirmed for rule 13. A borrower that went down and has recovered is
  still taken on to its new number. If a radio that went down has an unconfirmed change when the run
  ends, the report gives that reason.
- A return is on a wrong number unless it's on one of the two in its change's line, even if the radio
  was seen on a third while its request was in doubt. Its clashes are named even if the change was
  resumed, and a nearby radio that's down counts as one. A return on the old number names none.
- At the limit, the run waits for the change in hand, even one whose request is in doubt, but not for
  one that it had already given up on. The count that it prints may then be above the limit. It says
  that it reached the limit even if it had nothing more to send.
- For rule 12, a run is waiting for the radio in hand and for any other that rule 4 holds the next
  request for, but not for one that was back at its first reading or that it has given up on. Other
  waits count toward `--settle`. The rest is only waited for, and the last radio that was seen back only
  named, if the latest reading and the window would then allow a request. The radios may change
  meanwhile, so the run may still send nothing more.
- The report takes a circle's reason from the run's latest plan, and makes no search of its own, so
  before the first plan every circle's turn "hasn't come". `apply` doesn't say that a circle needs a
  spare if one that it skipped may be what's keeping a nearby radio on a spare. `plan` finds out, and
  says so if no window would do.
- Ctrl-C reports what remains, and doesn't stop a restart that has begun. **Known fault:** during a long
  search for a plan, it ends the run with no report.
