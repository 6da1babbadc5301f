// Makes the planned changes one by one, and plans again whenever things turn out differently.
import tasks
import ./controller { Answer, Unreadable }
import ./journal { Entry }
import ./losses { Losses }
import ./planner { Findings, Schedule }
import ./report
import ./safety { Change, Radio, Radios }
import ./session { Request, Session }
import ./site { Number }
import ./window { Count, Window }

pub data Timing { timeout: Duration, poll: Duration, settle: Duration, window: Window? }

pub data Interrupted {}

// A radio that the run was waiting for, and saw back from its change.
data Return { radio: Text, seen_at: MonotonicTime }

// `attempts` has the number that each radio was last asked to take, by this run or by a change that
// it found in the journal. `postponed` has the requests in doubt that are still to be sent again,
// because a nearby radio was restarting onto an unknown number or the window was closing.
pub type Rollout {
  pub readonly session: Session,
  timing: Timing,
  attempts: Map<Text, Number> = Map(),
  postponed: Map<Text, Entry> = Map(),
  time_held_up: Duration = 0s,  // How long this run has waited for restarts onto unknown numbers.
  is_cut_short: Bool = false,  // The window's end kept it from a planned change, or from that wait.
  findings: Findings = Map(),  // From the latest plan, so that the report needs no search.
  in_hand: Text? = none,  // The radio whose change is being carried out.
  last_return: Return? = none,
}
  claim every method { @session.losses.keeps((old @session).losses) }

pub fn Rollout.new(take session: Session, timing: Timing) -> Rollout {
  attempts = Map.of(session.to_resume(), entry => (entry.radio, entry.to))
  Rollout { session, timing, attempts }
}

type Outcome =
  | confirmed
  | rolled_back(Number)
  | astray(number: Number, clashes: List<Text>)  // It's on neither its old number nor the new one.
  | unconfirmed
  | not_taken(reason: Text)
  | overtaken  // It wasn't sent, because the radios had changed since it was planned.
  | too_late   // It wasn't sent, because the window was closing.

pub fn Rollout.run(edit self) {
  @resume()

  var title = "Plan"
  loop {
    @resume_postponed()
    if @session.losses.is_at_limit() { break }
    went_as_planned = @plan_and_follow(title)
    if went_as_planned and @next_to_resend() is none and not @await_unknown_restarts() { break }
    title = "Replanned from the actual state"
  }

  if @session.losses.is_at_limit() {
    lost = @session.losses.lost.size.with_noun("radio was", "radios were")
    Console.print("Stopped, because {lost} lost.")
    if @timing.window is some(window) { _ = @estimate(@room_in(window)) }
  } else if @is_cut_short or @postponed.any((_, entry) => @session.may_send(entry)) {
    Console.print("Stopped, because the window is closing.")
  }
}

pub fn Rollout.remaining(self) -> List<Text> {
  claim if result.is_empty() { @session.is_done() }

  report.remaining(
    @session.site,
    @session.radios(),
    @failed(),
    @session.losses.went_down,
    @findings,
  )
}

// A radio that didn't take its number, or didn't keep it, isn't restarted again in this run.
fn Rollout.failed(self) -> Set<Text> {
  var failed = Set<Text>()
  for radio, number in @attempts {
    if @session.reading(radio).number != number { failed.add(radio) }
  }

  failed
}

// Sees an earlier run's changes through.
fn Rollout.resume(edit self) {
  for earlier in @session.to_resume() {
    entry = @session.as_seen(earlier)
    if not @session.is_open(entry) { continue }

    // A radio that's down, or can't be asked yet, isn't worth a second whole wait.
    if not @session.is_awaited(entry, @timing.timeout) {
      if @session.reading(entry.radio).state is :down or @postpone_if_held_up(entry) { continue }
    }

    Console.print("Resuming a change from an earlier run")
    _ = @carry_out(Request { entry })
  }
}

fn Rollout.postpone(edit self, entry: Entry) { @postponed[entry.radio] = entry }

fn Rollout.postpone_if_held_up(edit self, entry: Entry) -> Bool {
  if @session.restarts_holding_up(entry).is_empty() { return false }
  @postpone(entry)
  true
}

fn Rollout.next_to_resend(self) -> Entry? {
  if not @has_room(1) { return none }
  @postponed.values().first_where(entry => @session.may_send(entry))
}

fn Rollout.resume_postponed(edit self) {
  while @next_to_resend() is some(entry) {
    _ = @postponed.swap_remove(entry.radio)
    Console.print("Resuming a change that was held up")
    _ = @carry_out(Request { entry: @session.as_seen(entry) })
  }
}

// Returns false if it's time to plan again.
fn Rollout.plan_and_follow(edit self, title: Str) -> Bool {
  window = @timing.window else {
    plan = planner.plan(@session.site, @session.radios(), @failed())
    @findings = plan.findings
    Console.print("{title}: {report.count_changes(plan.changes)}")
    return @follow(plan.changes)
  }

  // The count is what plan would list, so it allows no time for readings.
  Console.print("{title}: {report.count_changes(@estimate(window.room_at(@settled_at())))}")
  var schedule = @schedule()
  while schedule.next(@session.site, @room_in(window)) is some(batch) {
    for name, finding in schedule.findings { @findings[name] = finding }
    if not @follow(batch) { return false }
  }

  (@findings, @is_cut_short) = (schedule.findings, schedule.is_cut_short)
  true
}

// Returns how many changes fit, if the first is requested as soon as the floor has settled. Each
// later request also has to wait for a reading of the radios.
fn Rollout.room_in(self, window: Window) -> Int {
  window.slowed_by(@session.slowest_reading).room_at(@settled_at())
}

fn Rollout.settled_at(self) -> Moment { Clock.now() + @time_to_settle() }

fn Rollout.has_room(self, changes: Count) -> Bool {
  if @timing.window is some(window) { changes <= @room_in(window) } else { true }
}

fn Rollout.schedule(self) -> Schedule { Schedule(@session.site, @session.radios(), @failed()) }

// Returns the changes that would fit this room, and keeps the findings in case the run stops early.
fn Rollout.estimate(edit self, room: Int) -> List<Change> {
  var schedule = @schedule()
  plan = schedule.fill(@session.site, room)
  @findings = plan.findings
  plan.changes
}

// Each change that ran out of time or went astray is counted, and each that's confirmed is watched.
spec fn records_outcomes(losses: Losses) -> Bool {
  every Rollout.carry_out(_, request) returned outcome {
    (if outcome is :unconfirmed | :astray(_, _) { losses.lost.has(request.entry.radio) })
      and if outcome is :confirmed { losses.watched.has(request.entry.radio) }
  }
}

// Records what a planned change's outcome means for the rest of the run.
fn Rollout.record(edit self, change: Change, outcome: Outcome) {
  if outcome is not :overtaken | :too_late { @attempts[change.radio] = change.to }
  if outcome is :unconfirmed | :astray(_, _) { @session.count_as_lost(change.radio) }
  if outcome is :confirmed { @session.watch(change.radio) }
}

// Makes these changes in order. Returns false if it's time to plan again.
fn Rollout.follow(edit self, changes: [Change]) -> Bool {
  claim before Rollout.carry_out(rollout, _) { records_outcomes(rollout.session.losses) }
  claim records_outcomes(@session.losses)

  var expected = @session.radios(), went_as_planned = true
  for at, change in changes {
    request = @request_for_first(changes[at..])
    if not @has_room(request.room_needed) { return false }

    outcome = @carry_out(request)
    @record(change, outcome)
    expected[change.radio] = Radio { number: change.to }
    match @course_after(outcome, expected, changes[at + 1..]) {
      :as_planned => {}
      :finish_batch(actual) => (expected, went_as_planned) = (actual, false)
      :leave_plan => return false
    }
  }

  went_as_planned
}

// What to do after a planned change.
type Course =
  | as_planned
  | finish_batch(actual: Radios)  // The radios aren't as expected, but the batch can still be made.
  | leave_plan

// In a window, the `rest` of the changes are one batch. That's seen through before the run plans
// again, if it can be, so that nothing comes between a circle's changes.
fn Rollout.course_after(self, outcome: Outcome, expected: Radios, rest: [Change]) -> Course {
  if outcome is :unconfirmed | :astray(_, _) or @session.losses.is_at_limit() { return :leave_plan }

  actual = @session.radios()
  if actual == expected { return :as_planned }
  if @timing.window is none or outcome is not :confirmed { return :leave_plan }
  if planner.can_make(@session.site, actual, rest) { :finish_batch(actual) } else { :leave_plan }
}

// Returns the request for the first of these changes. A loan needs room for the rest of them too.
fn Rollout.request_for_first(self, changes: [Change]) -> Request {
  change = changes[0]
  revision = @session.reading(change.radio).revision
  Request {
    entry: Entry { radio: change.radio, from: change.from, to: change.to, revision },
    room_needed: if planner.is_loan(@session.site, change) { changes.size } else { 1 },
    way_on: planner.way_on(@session.site, changes),
  }
}

// Sees a change through, and prints it and how it ended.
fn Rollout.carry_out(edit self, request: Request) -> Outcome {
  // This wait comes first, so that it's printed between the two changes that it separates.
  @let_settle(request)
  Console.print(report.describe(@session.site, request.entry.change()))
  @in_hand = request.entry.radio
  outcome = @deliver(request)
  @in_hand = none
  Console.print("  {describe(outcome)}")
  outcome
}

// The time for asking only starts when it's this change's turn.
fn Rollout.deliver(edit self, request: Request) -> Outcome {
  is_in_doubt = @session.is_open(request.entry)
  @await_turn(request)

  now = Clock.monotonic()
  deadline = now + @timing.timeout
  if is_in_doubt { @repeat(request, now, deadline) } else { @ask(request, deadline) }
}

// Asks for a new change, and again until the deadline while the controller is busy. Nothing can
// have come of it yet, so it may still be called off.
fn Rollout.ask(edit self, request: Request, deadline: MonotonicTime) -> Outcome {
  loop {
    answer = @send(request) else {
      return if @has_room(request.room_needed) { :overtaken } else { :too_late }
    }

    now = Clock.monotonic()
    match answer {
      :accepted => break
      :busy(_) if now < deadline => pause(@timing)
      :busy(reason) | :refused(reason) => return :not_taken(reason)
      :unknown(reason) => {
        Console.print("  no clear answer from the controller: {reason}")
        if now >= deadline { break }
        pause(@timing)
        return @repeat(request, now, deadline)
      }
    }
  }

  @await_return(request.entry)
}

// Repeats a request in doubt until the deadline. It may arrive at any time, so it's never called
// off. Asking twice can't restart the radio twice, because the revision is the same.
fn Rollout.repeat(
  edit self,
  original: Request,
  in_doubt_since: MonotonicTime,
  deadline: MonotonicTime,
) -> Outcome {
  // A loan may arrive anyway, so it's repeated even if the rest of its circle no longer fits.
  request = Request { ..original, room_needed: 1 }
  var asked_at = in_doubt_since
  loop {
    answer = @send(request) else {
      if not @has_room(1) { @postpone(request.entry) }
      if not @postpone_if_held_up(request.entry) { break }

      // No other radio may restart until the last request has had its time, so keep trying.
      if Clock.monotonic() - asked_at >= @timing.timeout { return @give_up_on(request.entry) }
      @pause_while_held_up(request)
      continue
    }

    asked_at = Clock.monotonic()
    match answer {
      :busy(_) | :unknown(_) if asked_at < deadline => pause(@timing)
      :accepted | :unknown(_) => break
      :busy(reason) | :refused(reason) => {
        Console.print("  the controller didn't take it again: {reason}")
        break
      }
    }
  }

  @await_return(request.entry)
}

// The next `send` reads the radios, which is enough if nothing has to settle. Otherwise they're
// read here too: `send` reads nothing while the floor settles, and if its own reading were the
// first to show an earlier change's return, the request would follow that at once.
fn Rollout.pause_while_held_up(edit self, request: Request) {
  if @timing.settle == 0s { return pause(@timing) }
  @poll()
  @await_turn(request)
}

// Returns none if the change wasn't sent.
fn Rollout.send(edit self, request: Request) -> Answer? {
  claim before Session.request(_, _, _, _) {
    last Rollout.time_to_settle returned left and left == 0s
  }

  claim after Session.request(_, _, _, _) returned _ { notes_returns_since(old self) }

  if @time_to_settle() > 0s { return none }
  awaited = @awaited()
  answer = patiently(@timing, () => @session.request(request, @timing.timeout, @timing.window))
  @note_returns(awaited)
  if answer is not none { _ = @postponed.swap_remove(request.entry.radio) }
  answer
}

// Returns how much longer no request may be sent.
fn Rollout.time_to_settle(self) -> Duration {
  claim if @last_return is some(back) {
    last Clock.monotonic returned now and (result == 0s) == (now - back.seen_at >= @timing.settle)
  }

  back = @last_return else return 0s
  max(@timing.settle - (Clock.monotonic() - back.seen_at), 0s)
}

// Waits for the floor to settle, but only if this change could be sent next.
fn Rollout.let_settle(self, request: Request) {
  back = @last_return else return
  if @time_to_settle() == 0s or not @has_room(request.room_needed) { return }
  if @session.change_ahead_of(request.entry.radio, @timing.timeout) is not none { return }
  if not @session.may_send(request.entry) { return }

  Console.print("Waiting for {back.radio} to settle")
  sleep(@time_to_settle())
}

// Returns the changes that the run is waiting for, which the next reading may show to be over.
fn Rollout.awaited(self) -> List<Entry> {
  @session.open.filter(
    entry => entry.radio == @in_hand or @session.is_awaited(entry, @timing.timeout)
  )
}

spec fn notes_returns_since(earlier: Rollout) -> Bool {
  any Rollout.note_returns(_, awaited) returned _ { awaited == earlier.awaited() }
}

fn Rollout.note_returns(edit self, awaited: [Entry]) {
  // The time starts again if one of these has left the journal, and otherwise runs on.
  claim if every entry in awaited { @session.is_open(entry) } {
    @last_return == old @last_return
  } else {
    last Clock.monotonic returned now and @last_return is some(back) and back.seen_at == now
  }

  if awaited.last_where(entry => not @session.is_open(entry)) is some(back) {
    @last_return = Return { radio: back.radio, seen_at: Clock.monotonic() }
  }
}

// Waits for the other radios' changes that are ahead of this one, and then for any of those radios
// that came back to settle.
fn Rollout.await_turn(edit self, request: Request) {
  while @session.change_ahead_of(request.entry.radio, @timing.timeout) is some(earlier) {
    Console.print("  waiting for an earlier change to {earlier.radio}")
    _ = @await_return(earlier)
  }

  @let_settle(request)
}

// The time starts again when the restart is first seen to have begun.
fn Rollout.await_return(edit self, entry: Entry) -> Outcome {
  var since = Clock.monotonic(), has_begun = @session.has_begun(entry)
  while @session.is_open(entry) {
    if not has_begun and @session.has_begun(entry) {
      (since, has_begun) = (Clock.monotonic(), true)
    }

    if Clock.monotonic() - since >= @timing.timeout { return @give_up_on(entry) }
    @poll()
  }

  number = @session.reading(entry.radio).number
  if number == entry.to { return :confirmed }
  if number == entry.from { return :rolled_back(number) }
  :astray(number, @session.clashes_with(entry.radio))
}

fn Rollout.give_up_on(edit self, entry: Entry) -> Outcome {
  @session.give_up_on(entry.radio, @timing.timeout)
  :unconfirmed
}

// Waits while a restart onto an unknown number holds up a change, for one timeout in the whole run,
// and only while a change could still be sent. Returns true as soon as the radios have changed, and
// false if there's no more to wait for.
fn Rollout.await_unknown_restarts(edit self) -> Bool {
  radios = @session.radios()
  var restarting = Set.of(planner.restarts_in_the_way(@session.site, radios, @failed()))
  for _, entry in @postponed { restarting.extend(@session.restarts_holding_up(entry)) }
  if restarting.is_empty() or @time_held_up >= @timing.timeout { return false }

  if @has_room(1) {
    Console.print("Waiting for {restarting.keys().sorted().join(" and ")} to return")
  }

  while @has_room(1) {
    since = Clock.monotonic()
    @poll()
    @time_held_up += Clock.monotonic() - since
    if @session.radios() != radios { return true }
    if @time_held_up >= @timing.timeout { return false }
  }

  @is_cut_short = true
  false
}

fn Rollout.poll(edit self) {
  claim after Session.refresh(_) returned _ { notes_returns_since(old self) }

  pause(@timing)
  awaited = @awaited()
  patiently(@timing, () => @session.refresh())
  @note_returns(awaited)
}

// Rides out a controller that can't be read for a while.
fn patiently<T: Owned, E>(timing: Timing, action: fn() -> T fails Unreadable | E) -> T {
  deadline = Clock.monotonic() + timing.timeout
  loop {
    return action() catch Unreadable(e) {
      if Clock.monotonic() >= deadline { fail e }
      pause(timing)
      continue
    }
  }
}

fn pause(timing: Timing) { sleep(timing.poll) }

fn sleep(time: Duration) {
  if tasks.sleep(time) is not :woke { fail Interrupted {} }
}

fn describe(outcome: Outcome) -> Text {
  match outcome {
    :confirmed => "confirmed"
    :rolled_back(number) | :astray(number, []) => "failed: it came back on {number}"
    :astray(number, clashes) =>
      "failed: it came back on {number}, which clashes with {clashes.join(" and ")}"
    :unconfirmed => "not confirmed in time, so both numbers stay reserved"
    :not_taken(reason) => "failed: the controller didn't take it: {reason}"
    :overtaken => "not sent, because the radios have changed"
    :too_late => "not sent, because the window is closing"
  }
}
