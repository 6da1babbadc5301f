# renumber
Changes the identity numbers of a factory's cellular radios, one at a time, through their HTTP
controller. It orders the changes so that nearby radios never share a number, borrows spare numbers
to break circular waits, and keeps working areas covered. If a radio fails to return, it replans from
the actual state and reports what remains.

## Try it
Build it with `stet release -o out/renumber`, and keep the files in out/ together. The demo's
controller needs Python, and stops by itself after ten minutes. Here its radio `store` won't return.

    python3 demo/controller.py 8040 store &
    export CONTROLLER_URL=http://127.0.0.1:8040
    mkdir -p tmp/state
    out/renumber check demo/site.json
    out/renumber plan demo/site.json --state tmp/state
    out/renumber apply demo/site.json --state tmp/state --timeout 5s --poll 500ms

`check` only reads the site file, and `plan` prints the changes without making them, starting with any
that an earlier run left unconfirmed. `apply` prints:

    Plan: 6 changes
    store: 5 -> 6
      not confirmed in time, so both numbers stay reserved
    Replanned from the actual state: 3 changes
    press-1: 1 -> 900 (spare)
      confirmed
    press-2: 2 -> 1
      confirmed
    press-1: 900 -> 2
      confirmed
    Remaining:
      paint-1: is on 3 and needs 4, but waits for paint-2
      paint-2: is on 4 and needs 5, but waits for store
      store: is on 5 and needs 6, but has an unconfirmed change, which reserves 5 and 6

You can stop `apply` at any point, and run it again to carry on.

| Setting | Meaning |
|-|-|
| `CONTROLLER_URL` | The controller's address. It's saved in the journal and may be printed, so put no secret in it |
| `CONTROLLER_TOKEN` | A bearer token, if it needs one. The address then has to be https, or on this machine |
| `--state FOLDER` | An existing folder for the journal of unconfirmed changes. **Use the same one for every run against a controller,** since a fresh one knows of no reservation. It also keeps a second `apply` out |
| `--timeout 10m` | How long to wait for a radio to return, or for a controller that has stopped answering |
| `--poll 2s` | How often to ask the controller meanwhile |
| `--settle 30s` | How long `apply` sends no request after it sees a radio back, so that devices can find it again. The default is `0s`. `plan` never waits, but counts it in a window |
| `--max-lost 3` | How many radios `apply` may lose before it stops, from 1 up |
| `--until TIME` | When the maintenance window ends by this machine's clock, in RFC 3339 with its offset. The next three need it |
| `--from TIME` | When the window starts, for `plan`, if that isn't now. `apply` always starts now |
| `--restart-time 3m` | How long a change usually takes, from its request until it's confirmed, without `--settle`. The default is `--timeout` |
| `--idle AREA` | Counts an area as not working, for this run only. It may be repeated |

The time is checked between calls, so a long `--poll`, or a Retry-After from the controller, may
overrun `--timeout`. A controller that stops answering during a wait gets a `--timeout` of its own.

It exits with 0 if every radio has its new number (for `plan`, would have), 1 if some remain, 2 for a
bad option, setting or site file, and 3 if it couldn't use the controller or the state folder.

## Letting the floor settle
With `--settle 30s`, once `apply` sees a radio back that it was waiting for, it sends no request for 30
seconds. That goes for any number that the radio comes back on, and for a change that was resumed.

    store: 5 -> 6
      confirmed
    Waiting for store to settle
    paint-2: 4 -> 5

A refusal, a radio that doesn't return in time and someone else's restart start no wait. A run with
nothing more to send, or no window left to send it in, ends at once. **Nothing is carried from one run
to the next,** so let the floor settle yourself before you start another.

## A maintenance window
    out/renumber plan demo/site.json --state tmp/state --timeout 10m --restart-time 3m \
      --from 2099-01-01T05:10:00+01:00 --until 2099-01-01T05:30:00+01:00

Before the demo's `apply`, that prints:

    Plan: 3 changes
      store: 5 -> 6
      paint-2: 4 -> 5
      paint-1: 3 -> 4
    Would remain:
      press-1: is on 1 and needs 2, but waits for press-2, in a circle whose 3 changes don't fit the window
      press-2: is on 2 and needs 1, but waits for press-1, in a circle whose 3 changes don't fit the window
    All 6 changes would need 25 minutes.

**No request, new or repeated, is sent with less than `--timeout` left.** So the next n changes fit if
(n − 1) × (`--restart-time` + `--settle`) + `--timeout` is at most the time left. `plan` counts that way
from the start, leaving out resumed changes. If time cuts it short, it ends with the length of window to
book for all that can be done with the same idle areas. Before each change, `apply` goes by the time
that will really be left once the floor has settled. If lack of time leaves one unsent, it prints
`Stopped, because the window is closing.`, then what remains, and exits with 1. A run that also reached
`--max-lost` gives that reason alone.

A spare is only lent if all of its circle's changes fit, and no other change comes between them. A
circle that doesn't fit is skipped. Since the radios are read before each request, `apply` allows each
of a circle's changes but the last as much extra time as this run's slowest reading took. `plan` doesn't.
**A borrower can still be left on its spare** by restarts that are slower than `--restart-time`, a slow
disk, or a controller that gets slower. After any resumed changes, the order is:
1. Radios that are on a spare, with the changes that they wait for.
2. Radios that only `--idle` lets restart, with the changes that they wait for.
3. The rest.

**The run itself can outlast the window.** The wait for someone else's restart ends once nothing more
could be sent, but other waits keep their whole timeout, even past the end. A request in doubt that
can't be sent again stays reserved, and **may still arrive late,** even after an idle area is back at
work. So if the report has an unconfirmed change, look at that radio before production starts.

## When radios are lost
A radio is lost when a change that this run planned:
- isn't confirmed in time, even if the radio returns later.
- brings it back on neither its old number nor the one requested. Its line names any nearby radios on
  that number: `failed: it came back on 0, which clashes with a and b`.
- is confirmed, and any later reading shows the radio `down` with no unconfirmed change. Even if it
  recovers, the run exits with 1 and lists it: `a: is on 11, but went down after its change`.

Each radio counts once. A refusal, a return on the old number and a change resumed from an earlier run
don't count. Once `--max-lost` radios are lost, the run sends nothing more, and even a borrower stays on
its spare for the next run to take on. It waits for a restart that's under way, prints
`Stopped, because 3 radios were lost.`, then what remains, and exits with 1. Each run counts afresh, so
find the cause before you run it again.

**The run doesn't wait to see whether a radio goes down,** so it misses one that does so after its last
reading, as the last radio to be changed would. A later run counts a radio on its new number as done,
even if it's down.

## When someone else restarts a radio
A radio that's `restarting`, with no `pending_number` and no change in the journal, may come back on
any number. So no change, new or repeated, is sent to its neighbors or their neighbors. `apply` makes
the other changes first. If a radio is still held up, it then waits, for at most `--timeout` in all,
and replans as such radios return. `plan` doesn't wait. Unless the radio has an obstacle of its own,
both report:

    c: is on 3 and needs 7, but waits for a, which is restarting onto an unknown number

**A radio that's `down` holds only its known numbers,** so that a dead one can't freeze its
neighborhood. So does one that has a change in the journal. If someone else is in fact moving such a
radio, with no `pending_number`, a nearby one may be given the number that it comes back on.

## When the controller's address changes
journal.json, in the state folder, records the controller's address, and never its token. If it has
unconfirmed changes and `CONTROLLER_URL` differs, apart from a final slash, `plan` and `apply` call no
controller, leave the journal alone, name both addresses and exit with 3. A journal with no unconfirmed
changes works with any address. So does an older one with no address, which gains one when next saved.

- For another controller, such as a lab's, use another state folder.
- If the same controller really has moved, and has kept its radios' revisions, make sure that no run
  is at work. Then change `"controller"` in journal.json to the new address, and run again. Don't
  delete the journal or start a fresh folder, which would free numbers that are still reserved.

## The site file
[demo/site.json](demo/site.json) is a whole example.
- `neighbors` has an entry for every radio. A pair need only be listed on one side.
- `areas` lists the radios that cover each area. Add `"working": false` to one that may lose coverage.
- `numbering` gives every radio's new number, from 0 to 1007, even if it's the one that it has now.
- `spares` lists the numbers that may be borrowed, in order of preference. The search for an order
  isn't exhaustive, so if the report says that a circle needs a spare, add more. It only says that
  where the spares were tried. Any other circle doesn't fit the window, or its `turn hasn't come`.

## The controller
`GET /radios` lists every radio as it is now, never from a cache. Other fields are ignored.

    {"radios": {"press-1": {"number": 1, "state": "live", "revision": 7}}}

`state` is `live`, `restarting` or `down`. A radio that's being changed may also have a
`pending_number`.

`POST /changes` asks for one restart, and a 2xx status says that it's accepted.

    {"radio": "press-1", "number": 900, "revision": 7}

The rules rely on the controller for three things:
- It refuses a change, with 409, unless `revision` is the radio's current one, and raises the revision
  when it accepts. So a late or repeated request can't restart a radio twice.
- From then until the restart is over, the radio isn't `live`, or has a `pending_number`. Its `number`
  may be the old one or the new.
- A 4xx status other than 408, or a 503 or 507 with Retry-After, means that the request did nothing.

## What's proved, and what's tested
Proved of every request that's sent, going by the journal and the controller's list as read just before:
- The list has every radio of the site. No neighbor or neighbor's neighbor has the new number, has it
  as its `pending_number`, or has it as the old or new number of a change in the journal.
- No neighbor or neighbor's neighbor is `restarting` onto an unknown number.
- Each of the radio's working areas has another radio that's live and has no unconfirmed change.
- The change is saved in the journal first, with both its old and its new number. It stays there until
  its radio is seen live at a later revision, or the controller answers that the request did nothing.
- Radios restart one at a time: any other radio of the site that has a change in the journal is marked
  there as out of time. If its restart has begun, it ran out of time after that.
- The run has counted fewer lost radios than its limit, and a radio that's counted stays so. The count
  has each radio whose planned change was found to be out of time or on a wrong number, and each whose
  planned change was confirmed and that the list shows `down` with no unconfirmed change. Telling how a
  change ended is only tested.
- If it lends a spare, and isn't a repeat of a loan in doubt, there's a way on to the borrower's new
  number. That's checked on every loan, by trying the planned changes against the list. That the check
  judges those changes rightly is only tested.
- Any window had at least the timeout left when it was last checked. That this check comes after the
  journal is saved, just before the request, is only tested.
- The time to settle has passed since the return that the run has on record. A return is recorded
  whenever a change that the run was waiting for is over. Three things are only tested: which changes
  it waits for, that it keeps the record until the next request, and that no such return first shows in
  the list that's read just before a request.

Also proved:
- A numbering that would leave a clash is refused.
- Marking areas as idle leaves every other area as it was. That a later run doesn't inherit them is
  only tested.
- `apply` keeps every change that it finds in the journal, except those whose radio is back. If it sees
  a radio on another number while its request is in doubt, that number is reserved too.
- `apply` only counts as finished if every radio was read on its new number, not `restarting`, and
  with no change pending or in the journal, and none was counted as having gone down after its change.
  **Other radios may still be `down` then.**
- If the journal has unconfirmed changes and an address, no controller at another address is called,
  and the journal isn't written.
- `plan` sends no change and doesn't write the journal.
- A plan takes each radio that borrows a spare on to its new number. That holds because the planner
  checks it on every call. It isn't proved that a plan breaks any circle.
- A window has room for just as many changes as the formula above gives, and a plan for that room has
  no more.
- A circle that fits the window when its spare is lent goes on fitting, so long as its requests are at
  most `--restart-time`, `--settle` and the time allowed for a reading apart. Timing the readings, and
  that `apply` then finishes the circle, are only tested.

The proofs stop at the options, the files and the HTTP messages. It isn't proved that the timeout,
window, time to settle, limit, idle areas and address in these rules are the ones that you gave. Nor is
it proved that any change is made: a program that sent nothing would meet them.

The rest is only tested, against a simulated controller with lost and late requests, kills and disk
faults. It shows a restart as `restarting`, `down`, `live` with a `pending_number`, or each in turn,
and on the old number or the new. Tested:
- Reading and writing the files and the messages, which includes telling which answers mean that
  nothing was done, and that the journal survives a kill or a power cut.
- That each wait lasts the whole timeout, and that the lock keeps a second `apply` out.
- The wait for someone else's restart, and that the changes which it held up are made afterward.
- That a wait to settle is no longer than it has to be, and is left out if nothing could follow it.
- That changes are made, the replanning, the report's words and the exit codes. That includes the
  clashes that are named, and that a spare is only asked for where a whole plan would leave the radio.
- What goes first in a window, that nothing comes between a circle's changes, that a plan leaves out
  nothing that would fit, and the minutes that everything would need.
- That a spare is only lent to a radio in a circular wait, and never if a nearby one is due to get it.
- That wherever a plan is cut short, the next takes every borrower off its spare. That's tried with
  spares that no radio began on.
- How much the plan finishes. With enough unused spares, it only leaves a radio that can't restart, or
  that waits for one that can't. One unused spare is enough where whole numbers trade places, as
  when every radio on 1 goes to 2 and every radio on 2 goes to 1.

With too few spares, **the plan can miss an order that exists.** On 1,000 small factories with areas
and up to two spares, it finished the same 630 as a full search that keeps the rules on lending, and
a search that ignores them finished 10 more. A test has a factory where it misses an order that keeps
them. It's also tried on 2,025 radios, but how often it misses one in a large factory isn't known.

**Let nobody else change radios during a run.** Nothing can prevent a radio from failing by itself, or
being changed by someone else, after the list was read. A request that was given up on may also arrive
during another radio's restart. Its numbers and its areas are still safe from this program then.
