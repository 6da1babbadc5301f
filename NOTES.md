# Notes

## Open questions
None.

## Rules that must always hold
1. No change gives a radio the same number as a neighbor or a neighbor's neighbor.
2. A change that isn't confirmed keeps both its old and its new number reserved, even if the command
   is killed and run again.
3. A working area's last live radio is never restarted. `--idle` lets only the named areas lose
   coverage, and only in that run.
4. Radios are restarted one at a time. The next waits until the last is back, or has run out of time,
   even if the command is killed and run again.
5. A spare number is only borrowed to break a circular wait, by a radio that the plan then takes on
   to its new number.
6. The command reports success only if every radio is confirmed on its new number. Otherwise it says
   which ones remain, and why.
7. No change, new or repeated, is sent to a radio near one that's restarting onto an unknown number:
   one that's `restarting`, with no `pending_number` and no change in the journal.
8. A run that has lost its limit of radios, in any of the three ways, sends no further request.
9. A change recorded for one controller is never sent to another, or dropped on another's word.
10. No request, new or repeated, is sent with less than the timeout left in the window.
11. If every change is confirmed within `--restart-time`, and nobody else interferes, the window never
    ends with a spare that this run lent. That holds with any `--settle` and a slow controller, but not
    with a slow disk or a controller that gets slower.
12. Once `apply` has seen a radio that it was waiting for come back from its change, it sends no
    request, new or repeated, for `--settle`.
13. A run that saw a radio go down after confirming its planned change never reports success.
14. A spare is only lent if the list read just before shows a way on to the borrower's new number,
    unless that loan is already in doubt.

## Other rules
- The controller's API is the one in README.md. Any other controller needs an adapter.
- The numbers are 5G's physical cell identities, 0 to 1007, which include LTE's.
- An area is working unless the site file or `--idle` says that it isn't. The file is read once, so if
  production starts in an idle area before any `--until`, the run has to be stopped or its last radio
  may restart.
- A run stops if the controller's radios aren't exactly those of the neighbor map.
- A clash that's already there doesn't stop a run, since the new numbering may be its cure.
- A radio that's `restarting` counts as having an unconfirmed change, whoever began it.
- A change in the journal vouches for any later restart of its radio, since the revision may rise by
  any amount. So if someone else restarts a radio before a run has seen it back, only the journal's
  numbers are held, and a nearby radio could be given the one that it takes.
- Someone else's restart holds up no radio beyond rule 7, the numbers that it holds and the areas
  that it covers. Rule 4 is only about this program's restarts.
- A restart onto an unknown number is only waited for if its return could let a nearby radio change,
  even one that it leaves as an area's last. Of several near a radio, the report names the first by name.
- A radio that isn't live is never restarted. It keeps its number, and still links its neighbors.
- A radio with an unconfirmed change doesn't count as an area's live radio, even while it looks live.
- The only radio of a working area can't be renumbered until the area is marked as not working, or is
  named by `--idle`.
- A spare isn't lent to a radio if a nearby one is due to get that number. That and rule 5 hold even
  where lending more freely would finish the job.
- A loan is called off if its circle has gone, can't be broken in the way that was planned or no longer
  fits the window by the time that it would be sent, unless an earlier request for it is in doubt. The
  run then replans, and may find another way.
- A loan that's in doubt is sent again so long as the timeout is left, even if its circle no longer fits
  the window, since the earlier request may arrive anyway. It's taken to be the earlier request that
  lent the spare. So a window can end with that radio on its spare.
- A radio that's refused a number, comes back on another or loses it later isn't restarted again in
  the run that sees it, even if an earlier run asked for the change. The next run tries it again.
- If a radio is seen on another number while its request is in doubt, that number is reserved too,
  by a second entry in the journal.
- A request with no clear answer, or one that the controller is too busy for, is sent again at each
  poll until the timeout, if it's still safe and the window allows it.
- A request in doubt that rule 7 holds up is sent again later in the run, if that becomes safe. Other
  changes only go ahead of it once it has had its timeout, as rule 4 requires.
- A run begins by seeing earlier unconfirmed changes through, even one that the site file no longer
  asks for, since its request might still arrive. It skips a radio that's `down` only if the journal
  says that a run has already waited at least this run's timeout for it.
- A restart's time counts from the first reading that shows it has begun. If that's after its request
  was given up on, it's waited for again before the next request.
- A reservation never expires. If its radio can't reach a later revision, as when the controller's
  revisions were reset, remove its entries from journal.json once no request can still be on its way.
- A radio that's on its new number, with no unconfirmed change, counts as done even if it's down,
  unless rule 13 applies. That may hide someone else's change.
- A planned change that ends after it was given up on counts as confirmed for rule 13.
- A borrower that went down and has recovered is still taken on to its new number. A radio that went
  down is reported as having an unconfirmed change, if it has one when the run ends.
- At the limit, the run waits for the change in hand, even one whose request is in doubt, but not for
  one that it had already given up on. The count that it prints may then be above the limit.
- A radio is lost even if its request never had a clear answer, since that change isn't confirmed in
  time either. A run that reaches its limit says so even if it had nothing more to send.
- A return is on a wrong number unless it's on one of the two in its change's line, even if the radio
  was seen on a third while its request was in doubt. Its clashes are named even if the change was
  resumed, and a nearby radio that's down counts as one. A return on the old number names none.
- A controller is known by the whole of its address as it's spelled, apart from one final slash. So
  another scheme, path or query, or another name for the same host, is another controller.
- `CONTROLLER_URL` mustn't hold a secret, even in its path or query. All of it is saved in the journal
  and printed on a mismatch.
- With `--until`, radios that are on a spare go first, then those that only `--idle` lets restart, each
  with the changes that they wait for. Those changes go first even if the radio itself then won't fit.
  Within either group, the radio itself goes as soon as it can.
- A circle's changes all have to fit before its spare is lent, and no other change comes between them.
  They include taking another radio off a spare, if the circle can't be broken without that spare.
- A reading's time includes any quick retries within it, and one that fails doesn't count as the slowest.
  Each of a circle's loans is measured by the slowest so far, including the one just before it.
- A circle is measured by the first way that's found to break it. A shorter way isn't looked for.
- `apply` says that the window is closing if that kept it from repeating a request in doubt, or ended
  its wait for someone else's restart, as well as when it left a new change unsent.
- The count after `Plan:` in `apply` is what `plan` would list then, with no time for readings. It may
  go on to make more or fewer.
- A run that's waiting for a radio is also waiting for any other that rule 4 holds the next request for.
  A radio that's already back at a run's first reading wasn't waited for, and starts no wait to settle.
- A radio that returns after the run has given up on it starts no wait to settle, so the next request
  may follow at once.
- `--restart-time` doesn't include `--settle`, so a window allows both for each change but the last.
- Time spent on other waits counts toward `--settle`. Only what's left of it is waited for, and
  `Waiting for a to settle` is only printed if some is. It names the last radio that was seen back.
- A run only waits to settle for a request that it could then send, by its latest reading and the window.
  If the radios change during the wait, it may still end with nothing more sent.
- The report takes a circle's reason from the run's latest plan, and makes no search of its own. So if
  Ctrl-C comes before the first plan, every circle's turn "hasn't come".
- `apply` doesn't say that a circle needs a spare if one that it skipped may be what's keeping a nearby
  radio on a spare. `plan` finds out, and says so if no window would do.
- Ctrl-C reports what remains, and doesn't stop a restart that has begun.
