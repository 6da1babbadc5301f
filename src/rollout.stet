// Makes the planned changes one by one, and plans again whenever things turn out differently.
part delivery, settling

import tasks
import ./controller { Answer, Unreadable }
import ./journal { Entry }
import ./losses { Losses }
import ./planner { Findings, Plan, Schedule }
import ./report
import ./safety { Change, Radio, Radios }
import ./session { Request, Session }
import ./site { Number }
import ./timing { Count, Timing }

pub data Interrupted {}

// `attempts` has the number that each radio was last asked to take, by this run or by a change that
// it found in the journal. `postponed` has the requests in doubt that are still to be sent again,
// because a nearby radio was restarting onto an unknown number or the window was closing.
pub type Rollout {
  pub readonly session: Session,
  timing: Timing,
  poll_interval: Duration,
  attempts: Map<Text, Number> = Map(),
  postponed: Map<Text, Entry> = Map(),
  time_held_up: Duration = 0s,  // How long this run has waited for restarts onto unknown numbers.
  was_stopped_by_window: Bool = false,  // Its end kept the run from a planned change, or that wait.
  findings: Findings = Map(),  // From the latest plan, so that the report needs no search.
  in_hand: Text? = none,  // The radio whose change is being carried out.
  last_return: Return? = none,
}
  claim every method { @session.losses.remembers_all_of((old @session).losses) }

pub fn Rollout.new(take session: Session, timing: Timing, poll_interval: Duration) -> Rollout {
  attempts = Map.of(session.to_resume(), entry => (entry.radio, entry.to))
  Rollout { session, timing, poll_interval, attempts }
}

pub fn Rollout.run(edit self) {
  @resume()

  var title = "Plan"
  loop {
    @resume_postponed()
    if @session.losses.is_at_limit() { break }
    went_as_planned = @plan_and_follow(title)
    if went_as_planned and @next_to_resend() is none and not @await_unknown_restarts() { break }
    title = "Replanned from the actual state"
  }

  if @session.losses.is_at_limit() {
    lost = @session.losses.lost.size.with_noun("radio was", "radios were")
    Console.print("Stopped, because {lost} lost.")

    // The report measures the circles against what's left of the window now.
    if @timing.has_window() { @findings = @plan_within(@room_once_settled()).findings }
  } else if @was_stopped_by_window or @postponed.any((_, entry) => @session.may_send(entry)) {
    Console.print("Stopped, because the window is closing.")
  }
}

pub fn Rollout.remaining(self) -> List<Text> {
  claim if result.is_empty() { @session.is_done() }

  report.remaining(
    @session.site,
    @session.radios(),
    @failed(),
    @session.losses.went_down,
    @findings,
  )
}

// A radio that didn't take its number, or didn't keep it, isn't restarted again in this run.
fn Rollout.failed(self) -> Set<Text> {
  var failed = Set<Text>()
  for radio, number in @attempts {
    if @session.reading(radio).number != number { failed.add(radio) }
  }

  failed
}

// Sees an earlier run's changes through.
fn Rollout.resume(edit self) {
  for earlier in @session.to_resume() {
    entry = @session.as_seen(earlier)
    if not @session.is_open(entry) { continue }

    // A radio that's down, or can't be asked yet, isn't worth a second whole wait.
    if not @session.is_awaited(entry, @timing.timeout) {
      if @session.reading(entry.radio).state is :down or @postpone_if_held_up(entry) { continue }
    }

    Console.print("Resuming a change from an earlier run")
    _ = @carry_out(Request { entry })
  }
}

fn Rollout.postpone(edit self, entry: Entry) { @postponed[entry.radio] = entry }

fn Rollout.postpone_if_held_up(edit self, entry: Entry) -> Bool {
  if @session.restarts_holding_up(entry).is_empty() { return false }
  @postpone(entry)
  true
}

fn Rollout.next_to_resend(self) -> Entry? {
  if not @fits_once_settled(1) { return none }
  @postponed.values().first_where(entry => @session.may_send(entry))
}

fn Rollout.resume_postponed(edit self) {
  while @next_to_resend() is some(entry) {
    _ = @postponed.swap_remove(entry.radio)
    Console.print("Resuming a change that was held up")
    _ = @carry_out(Request { entry: @session.as_seen(entry) })
  }
}

// Returns false if it's time to plan again.
fn Rollout.plan_and_follow(edit self, title: Str) -> Bool {
  plan = @plan()
  @findings = plan.findings
  Console.print("{title}: {report.count_changes(plan.changes)}")
  if @timing.has_window() { @follow_schedule(plan.findings) } else { @follow(plan.changes) }
}

// Returns what the `plan` command would list now, so it allows no time for readings.
fn Rollout.plan(self) -> Plan {
  if @timing.has_window() { return @plan_within(@timing.room_at(@settled_at())) }
  planner.plan(@session.site, @session.radios(), @failed())
}

fn Rollout.plan_within(self, room: Int) -> Plan {
  var schedule = Schedule(@session.site, @session.radios(), @failed())
  schedule.fill(@session.site, room)
}

// In a window the plan is only a forecast, and each batch is chosen by the time that's really left.
// Returns false if it's time to plan again.
fn Rollout.follow_schedule(edit self, forecast: Findings) -> Bool {
  var schedule = Schedule(@session.site, @session.radios(), @failed(), forecast)
  loop {
    next = schedule.next(@session.site, @room_once_settled())
    @findings = schedule.findings()
    batch = next else break
    if not @follow(batch) { return false }
  }

  @was_stopped_by_window = schedule.has_left_out_batch
  true
}

// Returns how many changes fit the window, if the first is requested as soon as the floor has
// settled.
fn Rollout.room_once_settled(self) -> Int {
  @session.allow_for_readings(@timing).room_at(@settled_at())
}

fn Rollout.fits_once_settled(self, changes: Count) -> Bool { changes <= @room_once_settled() }

// Each change that ran out of time or went astray is counted, and each that's confirmed is watched.
spec fn records_outcomes(losses: Losses) -> Bool {
  every Rollout.carry_out(_, request) returned outcome {
    (if outcome is :unconfirmed | :astray(_, _) { losses.lost.has(request.entry.radio) })
      and if outcome is :confirmed { losses.watched.has(request.entry.radio) }
  }
}

// Records what a planned change's outcome means for the rest of the run.
fn Rollout.record(edit self, change: Change, outcome: Outcome) {
  if outcome is not :overtaken | :too_late { @attempts[change.radio] = change.to }
  if outcome is :unconfirmed | :astray(_, _) { @session.record_lost(change.radio) }
  if outcome is :confirmed { @session.record_confirmed(change.radio) }
}

// Makes these changes in order. Returns false if it's time to plan again.
fn Rollout.follow(edit self, changes: [Change]) -> Bool {
  claim before Rollout.carry_out(rollout, _) { records_outcomes(rollout.session.losses) }
  claim records_outcomes(@session.losses)

  var expected = @session.radios(), went_as_planned = true
  for at, change in changes {
    request = @request_for_first(changes[at..])
    if not @fits_once_settled(request.room_needed) { return false }

    outcome = @carry_out(request)
    @record(change, outcome)
    expected[change.radio] = Radio { number: change.to }
    match @course_after(outcome, expected, changes[at + 1..]) {
      :as_planned => {}
      :finish_batch(actual) => (expected, went_as_planned) = (actual, false)
      :leave_plan => return false
    }
  }

  went_as_planned
}

// What to do after a planned change.
type Course =
  | as_planned
  | finish_batch(actual: Radios)  // The radios aren't as expected, but the batch can still be made.
  | leave_plan

// In a window, the `rest` of the changes are one batch. That's seen through before the run plans
// again, if it can be, so that nothing comes between a circle's changes.
fn Rollout.course_after(self, outcome: Outcome, expected: Radios, rest: [Change]) -> Course {
  if outcome is :unconfirmed | :astray(_, _) or @session.losses.is_at_limit() { return :leave_plan }

  actual = @session.radios()
  if actual == expected { return :as_planned }
  if not @timing.has_window() or outcome is not :confirmed { return :leave_plan }
  if planner.can_make(@session.site, actual, rest) { :finish_batch(actual) } else { :leave_plan }
}

// Returns the request for the first of these changes. A loan needs room for the rest of them too.
fn Rollout.request_for_first(self, changes: [Change]) -> Request {
  change = changes[0]
  revision = @session.reading(change.radio).revision
  Request {
    entry: Entry { radio: change.radio, from: change.from, to: change.to, revision },
    room_needed: if planner.is_loan(@session.site, change) { changes.size } else { 1 },
    way_on: planner.way_on(@session.site, changes),
  }
}

// Waits while a restart onto an unknown number holds up a change, for one timeout in the whole run,
// and only while a change could still be sent. Returns true as soon as the radios have changed, and
// false if there's no more to wait for.
fn Rollout.await_unknown_restarts(edit self) -> Bool {
  radios = @session.radios()
  var restarting = Set.of(planner.restarts_in_the_way(@session.site, radios, @failed()))
  for _, entry in @postponed { restarting.extend(@session.restarts_holding_up(entry)) }
  if restarting.is_empty() or @time_held_up >= @timing.timeout { return false }

  if @fits_once_settled(1) {
    Console.print("Waiting for {restarting.keys().sorted().join(" and ")} to return")
  }

  while @fits_once_settled(1) {
    since = Clock.monotonic()
    @poll()
    @time_held_up += Clock.monotonic() - since
    if @session.radios() != radios { return true }
    if @time_held_up >= @timing.timeout { return false }
  }

  @was_stopped_by_window = true
  false
}

fn Rollout.poll(edit self) {
  claim after Session.refresh(_) returned _ { notes_returns_since(old self) }

  @pause()
  awaited = @awaited()
  patiently(@timing.timeout, @poll_interval, () => @session.refresh())
  @note_returns(awaited)
}

// Rides out a controller that can't be read for a while.
fn patiently<T: Owned, E>(
  timeout: Duration,
  poll_interval: Duration,
  action: fn() -> T fails Unreadable | E,
) -> T {
  deadline = Clock.monotonic() + timeout
  loop {
    return action() catch Unreadable(e) {
      if Clock.monotonic() >= deadline { fail e }
      sleep(poll_interval)
      continue
    }
  }
}

fn Rollout.pause(self) { sleep(@poll_interval) }

fn sleep(time: Duration) {
  if tasks.sleep(time) is not :woke { fail Interrupted {} }
}
