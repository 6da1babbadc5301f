# renumber
Each radio in a factory's private cellular network broadcasts an identity number, which has to differ
from those of the radios near it. Changing a radio's number restarts it. `renumber` takes a factory to a
new numbering, one radio at a time, through the radios' HTTP controller.

It never gives a radio the number of a neighbor or a neighbor's neighbor, and never restarts a working
area's last live radio. Where radios wait for each other's numbers in a *circle*, it lends one of them a
spare number. If a radio fails to return, it plans again from the actual state and reports what remains.
Read the [known limits](#known-limits) before you use it on a real factory.

## Try it
These commands build the program, and run it against a stand-in controller with five radios. That needs
Python, and stops by itself after ten minutes. Here its radio `store` won't return from its restart.

    stet release -o out/renumber
    python3 demo/controller.py 8040 store &
    sleep 1
    export CONTROLLER_URL=http://127.0.0.1:8040
    mkdir -p tmp/state
    out/renumber check demo/site.json
    out/renumber plan demo/site.json --state tmp/state
    out/renumber apply demo/site.json --state tmp/state --timeout 5s --poll 500ms

The last of them prints:

    Plan: 6 changes
    store: 5 -> 6
      not confirmed in time, so both numbers stay reserved
    Replanned from the actual state: 3 changes
    press-1: 1 -> 900 (spare)
      confirmed
    press-2: 2 -> 1
      confirmed
    press-1: 900 -> 2
      confirmed
    Remaining:
      paint-1: is on 3 and needs 4, but waits for paint-2
      paint-2: is on 4 and needs 5, but waits for store
      store: is on 5 and needs 6, but has an unconfirmed change, which reserves 5 and 6

To try it again, restart the controller and empty tmp/state. To install the program elsewhere, keep the
files in out/ together.

## The site file
The site file describes the factory in JSON. [demo/site.json](demo/site.json) is a whole example.
- `neighbors` lists each radio's neighbors. Every radio has an entry, but a pair need only be listed on
  one side.
- `areas` lists the radios that cover each area. An area is working unless it has `"working": false`,
  which lets it lose coverage. A working area's only radio can't be renumbered.
- `numbering` gives every radio's new number, even if it's the one that it has now. The numbers are 5G's
  physical cell identities, from 0 to 1007, which include LTE's.
- `spares` lists the numbers that may be borrowed, in order of preference.

## Commands and options
- `check SITE` says whether the site file is valid, without calling the controller.
- `plan SITE` prints the changes without making them, starting with any that an earlier run left
  unconfirmed.
- `apply SITE` makes the changes. You can stop it at any point, and run it again to carry on.

A change is *unconfirmed* from its request until its radio is seen live again, and both its old and its
new number are reserved meanwhile. Its request is *in doubt* if the controller gave no clear answer, so
that it may yet arrive. The *journal*, journal.json in the state folder, keeps these changes between runs.

| Setting | Meaning |
|-|-|
| `CONTROLLER_URL` | The controller's address |
| `CONTROLLER_TOKEN` | A bearer token, if it needs one. The address then has to be https, or on this machine |
| `--state FOLDER` | An existing folder for the journal. Use the same one for every run against a controller. It also keeps a second `apply` out |
| `--timeout 10m` | How long to wait for a radio to return, or for a controller that has stopped answering |
| `--poll 2s` | How often `apply` asks the controller meanwhile |
| `--settle 30s` | How long `apply` sends no request after it sees a radio back, so that devices can find it again. The default is `0s`. `plan` never waits, but counts it in a window |
| `--max-lost 3` | How many radios `apply` may lose before it stops, from 1 up |
| `--until TIME` | When the maintenance window ends by this machine's clock, in RFC 3339 with its offset. The next three need it |
| `--from TIME` | When the window starts, for `plan`, if that isn't now. `apply` always starts now |
| `--restart-time 3m` | How long a change usually takes, from its request until it's confirmed, without `--settle`. The default is `--timeout` |
| `--idle AREA` | An area to count as not working, for this run only. It may be repeated |

The program exits with 0 if every radio has its new number (for `plan`, would have), 1 if some remain,
2 for a bad option, setting or site file, and 3 if it couldn't use the controller or the state folder.

The report gives a reason for each radio that remains. It only says that a circle needs a spare where
the spares were tried. Any other circle doesn't fit the window, or its `turn hasn't come`.

## The controller
The program makes two calls, so a controller with another API needs an adapter.

`GET /radios` lists every radio as it is now, never from a cache. Other fields are ignored.

    {"radios": {"press-1": {"number": 1, "state": "live", "revision": 7}}}

`state` is `live`, `restarting` or `down`. A radio that's being changed may also have a
`pending_number`.

`POST /changes` asks for one restart, and a 2xx status says that it's accepted.

    {"radio": "press-1", "number": 900, "revision": 7}

The rules rely on the controller for three things:
- It refuses a change, with 409, unless `revision` is the radio's current one, and raises the revision
  when it accepts. So a late or repeated request can't restart a radio twice.
- From then until the restart is over, the radio isn't `live`, or has a `pending_number`. Its `number`
  may be the old one or the new.
- A 4xx status other than 408, or a 503 or 507 with Retry-After, means that the request did nothing.

## How a run goes
### In a maintenance window
Run before the demo's `apply`, this shows what would fit in 20 minutes:

    out/renumber plan demo/site.json --state tmp/state --timeout 10m --restart-time 3m \
      --from 2099-01-01T05:10:00+01:00 --until 2099-01-01T05:30:00+01:00

It prints:

    Plan: 3 changes
      store: 5 -> 6
      paint-2: 4 -> 5
      paint-1: 3 -> 4
    Would remain:
      press-1: is on 1 and needs 2, but waits for press-2, in a circle whose 3 changes don't fit the window
      press-2: is on 2 and needs 1, but waits for press-1, in a circle whose 3 changes don't fit the window
    All 6 changes would need 25 minutes.

No request, new or repeated, is sent with less than `--timeout` left. So the next n changes fit if
(n − 1) × (`--restart-time` + `--settle`) + `--timeout` is at most the time left. `plan` counts that way
from the start, leaving out resumed changes. If time cuts it short, it ends with the length of window to
book for all that can be done with the same idle areas.

Before each change, `apply` goes by the time that will really be left once the floor has settled. It
only waits for someone else's restart while something could still be sent. If lack of time leaves a
change unsent, it prints `Stopped, because the window is closing.`, then what remains, and exits with 1.
A run that also reached `--max-lost` gives that reason alone.

A spare is only lent if all of its circle's changes fit, and no other change comes between them. A
circle that doesn't fit is skipped. Since the radios are read before each request, `apply` allows each
of a circle's changes but the last as much extra time as this run's slowest reading took. `plan` doesn't.

After any resumed changes, the radios go in three groups:
1. Radios that are on a spare, with the changes that they wait for.
2. Radios that only `--idle` lets restart, with the changes that they wait for.
3. The rest.

### Letting the floor settle
With `--settle 30s`, once `apply` sees a radio back that it was waiting for, it sends no request for 30
seconds. That goes for any number that the radio comes back on, and for a change that was resumed.

    store: 5 -> 6
      confirmed
    Waiting for store to settle
    paint-2: 4 -> 5

A refusal, a radio that doesn't return in time and someone else's restart start no wait. A run with
nothing more to send, or no window left to send it in, ends at once.

### When radios are lost
A radio is lost when a change that this run planned:
- isn't confirmed in time, even if the radio returns later.
- brings it back on neither its old number nor the one requested. Its line names any nearby radios on
  that number: `failed: it came back on 0, which clashes with a and b`.
- is confirmed, and any later reading shows the radio `down` with no unconfirmed change. Even if it
  recovers, the run exits with 1 and lists it: `a: is on 11, but went down after its change`.

Each radio counts once. A refusal, a return on the old number and a change resumed from an earlier run
don't count. Once `--max-lost` radios are lost, the run sends nothing more, and even a borrower stays on
its spare for the next run to take on. It waits for a restart that's under way, prints
`Stopped, because 3 radios were lost.`, then what remains, and exits with 1. Each run counts afresh, so
find the cause before you run it again.

### When someone else restarts a radio
A radio that's `restarting`, with no `pending_number` and no change in the journal, may come back on
any number. So no change, new or repeated, is sent to its neighbors or their neighbors. `apply` makes
the other changes first. If a radio is still held up, it then waits, for at most `--timeout` in all,
and replans as such radios return. `plan` doesn't wait. Unless the radio has an obstacle of its own,
both report:

    c: is on 3 and needs 7, but waits for a, which is restarting onto an unknown number

### When the controller's address changes
The journal records the controller's address as it's spelled, and never its token. If it has unconfirmed
changes and `CONTROLLER_URL` differs, apart from a final slash, `plan` and `apply` call no controller,
leave the journal alone, name both addresses and exit with 3. A journal with no unconfirmed changes
works with any address. So does an older one with no address, which gains one when next saved.

For another controller, such as a lab's, use another state folder. If the same controller really has
moved, and has kept its radios' revisions, make sure that no run is at work. Then change `"controller"`
in journal.json to the new address, and run again.

## Known limits
### Two known faults
- A request in doubt that was unsafe at one poll may not be repeated in that run, so its radio counts as
  lost. Run `apply` again, which resumes it.
- Ctrl-C during a long search for a plan gives no report. The journal is intact, so run `plan` to see
  what remains.

### Radios
- Nothing can prevent a radio from failing, or being changed by someone else, after the list was read.
  And one that's `down` or has a change in the journal holds only its known numbers, so that a dead one
  can't freeze its neighborhood. If someone else is moving it, with no `pending_number`, a nearby radio
  may be given the number that it comes back on. Let nobody else change radios during a run.
- A run misses a radio that goes down after its last reading, and a later run counts a radio on its new
  number as done, even if it's down. Check that the radios are live afterward.
- Radios that are stuck `restarting` after a change cost a timeout each, in every run. Repair them first.
- A request in doubt may arrive late, during another radio's restart or after an idle area is back at
  work. Its numbers stay reserved, and no area is left to rely on its radio. If the report has an
  unconfirmed change, look at that radio before production starts.
- The time to settle isn't carried from one run to the next. Let the floor settle before you start another.

### Plans and windows
- With too few spares, the search can be slow, and can miss an order that exists. If the report says
  that a circle needs a spare, add more.
- Overlapping circles have to fit a window as one, which can take hundreds of changes. Book the window
  that `plan` asks for, or split the new numbering into smaller steps.
- A window can end with a borrower on its spare, if restarts take longer than `--restart-time`, the disk
  is slow, the controller gets slower or a loan in doubt is repeated. Allow a generous `--restart-time`.
  The next window takes that radio first.
- A run can outlast its window, since the wait for a radio keeps its whole timeout. Leave some time
  between `--until` and the start of production.
- `--restart-time` may exceed `--timeout`, with no warning, and then the run gives up on radios that are
  on time. Keep the timeout well above it.
- `--idle` can cost an area every radio, if they fail to return. Use `--max-lost 1`, and only name the
  areas that need it.
- The site file is read once. If production starts early in an area that isn't working, stop the run.

### The controller's answers
- A controller that refuses everything, as it might for a read-only token, doesn't stop the run. Watch
  the first changes, and press Ctrl-C if they're refused.
- `--timeout` doesn't cover a run's first reading, and each call has 10 seconds. Check with `plan` that
  the controller answers in time, and have an unattended job try again after exit code 3.
- The time is checked between calls, so a long `--poll` or a Retry-After may overrun `--timeout`. A
  controller that stops answering during a wait gets a `--timeout` of its own. Keep `--poll` short.
- A token that the controller quotes in a refusal is printed, so check the output before you share it.
  `CONTROLLER_URL` is saved and may be printed whole, so put no secret in it.

### The state folder
- A fresh folder knows of no reservation, so don't start one, or delete the journal, to get past an error.
- A reservation never expires, so an unclear answer followed by refusals, or a reset of the controller's
  revisions, needs the journal edited. Once no run is at work and no request can still be on its way,
  remove that radio's entries from journal.json.
- Renaming a radio hides its unconfirmed change. Only rename one that has none.
- Replacing the state folder during a run lets a second `apply` in. Only move or restore it between runs.

## What's proved, and what's only tested
`stet prove --thorough` checks the proofs, and `stet test --thorough --scripts` runs the tests.

### Proved
The compiler proves these of every request that's sent, going by the journal and by the controller's
list as it was read just before:
- The list has every radio of the site. No neighbor or neighbor's neighbor has the new number, has it
  as its `pending_number`, or has it as the old or new number of a change in the journal.
- No neighbor or neighbor's neighbor is `restarting` onto an unknown number.
- Each of the radio's working areas has another radio that's live and has no unconfirmed change.
- The change is saved in the journal first, with both its old and its new number. It stays there until
  its radio is seen live at a later revision, or the controller answers that the request did nothing.
- Radios restart one at a time: any other radio of the site that has a change in the journal is marked
  there as out of time. If its restart has begun, it ran out of time after that.
- The run has counted fewer lost radios than its limit, and a radio that's counted stays so. The count
  has each radio whose planned change was found to be out of time or on a wrong number, and each whose
  planned change was confirmed and that the list shows `down` with no unconfirmed change. Telling how a
  change ended is only tested.
- If it lends a spare, and isn't a repeat of a loan in doubt, there's a way on to the borrower's new
  number. That's checked on every loan, by trying the planned changes against the list. That the check
  judges those changes rightly is only tested.
- Any window had at least the timeout left when it was last checked. That this check comes after the
  journal is saved, just before the request, is only tested.
- The time to settle has passed since the return that the run has on record. A return is recorded
  whenever a change that the run was waiting for is over. Three things are only tested: which changes
  it waits for, that it keeps the record until the next request, and that no such return first shows in
  the list that's read just before a request.

These are proved too:
- A numbering that would leave a clash is refused.
- Marking areas as idle leaves every other area as it was. That a later run doesn't inherit them is
  only tested.
- `apply` keeps every change that it finds in the journal, except those whose radio is back. If it sees
  a radio on another number while its request is in doubt, that number is reserved too.
- `apply` only counts as finished if every radio was read on its new number, not `restarting`, and
  with no change pending or in the journal, and none was counted as having gone down after its change.
  Other radios may still be `down` then.
- If the journal has unconfirmed changes and an address, no controller at another address is called,
  and the journal isn't written.
- `plan` sends no change and doesn't write the journal.
- A plan takes each radio that borrows a spare on to its new number. That holds because the planner
  checks it on every call. It isn't proved that a plan breaks any circle.
- A window has room for just as many changes as the formula for a window gives, and a plan for that room has
  no more.
- A circle that fits the window when its spare is lent goes on fitting, so long as its requests are at
  most `--restart-time`, `--settle` and the time allowed for a reading apart. Timing the readings, and
  that `apply` then finishes the circle, are only tested.

The proofs stop at the options, the files and the HTTP messages. It isn't proved that the timeout,
window, time to settle, limit, idle areas and address in these rules are the ones that you gave. Nor is
it proved that any change is made: a program that sent nothing would meet them.

### Only tested
The rest is only tested, against a simulated controller with lost and late requests, kills and disk
faults. It shows a restart as `restarting`, `down`, `live` with a `pending_number`, or each in turn,
and on the old number or the new. The tests cover:
- Reading and writing the files and the messages, which includes telling which answers mean that
  nothing was done, and that the journal survives a kill or a power cut.
- That each wait lasts the whole timeout, and that the lock keeps a second `apply` out.
- The wait for someone else's restart, and that the changes which it held up are made afterward.
- That a wait to settle is no longer than it has to be, and is left out if nothing could follow it.
- That changes are made, the replanning, the report's words and the exit codes. That includes the
  clashes that are named, and that a spare is only asked for where a whole plan would leave the radio.
- What goes first in a window, that nothing comes between a circle's changes, that a plan leaves out
  nothing that would fit, and the minutes that everything would need.
- That a spare is only lent to a radio in a circular wait, and never if a nearby one is due to get it.
- That wherever a plan is cut short, the next takes every borrower off its spare. That's tried with
  spares that no radio began on.
- How much the plan finishes. With enough unused spares, it only leaves a radio that can't restart, or
  that waits for one that can't. One unused spare is enough where whole numbers trade places, as
  when every radio on 1 goes to 2 and every radio on 2 goes to 1.

On 1,000 small factories with areas and up to two spares, the plan finished the same 630 as a full search
that keeps the rules on lending, and a search that ignores them finished 10 more. A test has a factory
where it misses an order that keeps them. It's also tried on 2,025 radios, but how often it misses one in
a large factory isn't known.
