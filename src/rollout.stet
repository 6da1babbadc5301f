// Makes the planned changes one by one, and plans again whenever things turn out differently.
import tasks
import ./controller { Unreadable }
import ./journal { Entry }
import ./planner { Plan }
import ./report
import ./safety { Radio }
import ./session { Session }
import ./site { Number }

pub data Timing { timeout: Duration, poll: Duration }

pub data Interrupted {}

// `attempts` has the number that each radio was last asked to take, by this run or by a change that
// it found in the journal.
pub type Rollout {
  pub readonly session: Session,
  timing: Timing,
  attempts: Map<Text, Number> = Map(),
}

pub fn Rollout.new(take session: Session, timing: Timing) -> Rollout {
  attempts = Map.of(session.to_resume(), entry => (entry.radio, entry.to))
  Rollout { session, timing, attempts }
}

type Outcome =
  | confirmed
  | came_back_on(Number)
  | unconfirmed
  | not_taken(reason: Text)
  | overtaken  // It wasn't sent, because the radios had changed since it was planned.

pub fn Rollout.run(edit self) {
  @resume()

  var title = "Plan"
  loop {
    plan = planner.plan(@session.site, @session.radios(), @failed())
    Console.print("{title}: {report.count_changes(plan.changes)}")
    if @follow(plan) { return }
    title = "Replanned from the actual state"
  }
}

pub fn Rollout.remaining(self) -> List<Text> {
  claim if result.is_empty() { @session.is_done() }

  report.remaining(@session.site, @session.radios(), @failed())
}

// A radio that didn't take its number, or didn't keep it, isn't restarted again in this run.
fn Rollout.failed(self) -> Set<Text> {
  var failed = Set<Text>()
  for radio, number in @attempts {
    if @session.reading(radio).number != number { failed.add(radio) }
  }

  failed
}

// Sees an earlier run's changes through.
fn Rollout.resume(edit self) {
  for earlier in @session.to_resume() {
    entry = @session.as_seen(earlier)
    if not @session.is_open(entry) { continue }

    // A radio that's down isn't worth a second whole wait.
    is_down = @session.reading(entry.radio).state is :down
    if is_down and not @session.is_awaited(entry, @timing.timeout) { continue }

    Console.print("Resuming a change from an earlier run")
    _ = @carry_out(entry)
  }
}

// Returns false as soon as any radio isn't as the plan expects.
fn Rollout.follow(edit self, plan: Plan) -> Bool {
  var expected = @session.radios()
  for change in plan.changes {
    revision = @session.reading(change.radio).revision
    entry = Entry { radio: change.radio, from: change.from, to: change.to, revision }
    if @carry_out(entry) is not :overtaken { @attempts[change.radio] = change.to }

    expected[change.radio] = Radio { number: change.to }
    if @session.radios() != expected { return false }
  }

  true
}

fn Rollout.carry_out(edit self, entry: Entry) -> Outcome {
  Console.print(report.describe(@session.site, entry.change()))
  outcome = @deliver(entry) else @await_return(entry)
  Console.print("  {describe(outcome)}")
  outcome
}

// Asks for the change until the controller answers or time runs out. Returns none if it may have
// been accepted. Asking twice can't restart the radio twice, because the revision is the same.
fn Rollout.deliver(edit self, entry: Entry) -> Outcome? {
  var is_in_doubt = @session.is_open(entry)
  @await_turn(entry.radio)

  deadline = Clock.monotonic() + @timing.timeout
  loop {
    answer = patiently(@timing, () => @session.request(entry, @timing.timeout))
      else return if is_in_doubt { none } else { :overtaken }
    is_late = Clock.monotonic() >= deadline
    match answer {
      :accepted => return none
      :unknown(reason) => {
        if not is_in_doubt {
          Console.print("  no clear answer from the controller: {reason}")
        }

        is_in_doubt = true
        if is_late { return none }
      }
      :busy(_) if not is_late => {}
      :busy(reason) | :refused(reason) => {
        if not is_in_doubt { return :not_taken(reason) }
        Console.print("  the controller didn't take it again: {reason}")
        return none
      }
    }

    pause(@timing)
  }
}

fn Rollout.await_turn(edit self, radio: Text) {
  while @session.change_ahead_of(radio, @timing.timeout) is some(earlier) {
    Console.print("  waiting for an earlier change to {earlier.radio}")
    _ = @await_return(earlier)
  }
}

// The time starts again when the restart is first seen to have begun.
fn Rollout.await_return(edit self, entry: Entry) -> Outcome {
  var since = Clock.monotonic(), has_begun = @session.has_begun(entry)
  while @session.is_open(entry) {
    if not has_begun and @session.has_begun(entry) {
      (since, has_begun) = (Clock.monotonic(), true)
    }

    if Clock.monotonic() - since >= @timing.timeout {
      @session.give_up_on(entry.radio, @timing.timeout)
      return :unconfirmed
    }

    pause(@timing)
    patiently(@timing, () => @session.refresh())
  }

  number = @session.reading(entry.radio).number
  if number == entry.to { :confirmed } else { :came_back_on(number) }
}

// Rides out a controller that can't be read for a while.
fn patiently<T: Owned, E>(timing: Timing, action: fn() -> T fails Unreadable | E) -> T {
  deadline = Clock.monotonic() + timing.timeout
  loop {
    return action() catch Unreadable(e) {
      if Clock.monotonic() >= deadline { fail e }
      pause(timing)
      continue
    }
  }
}

fn pause(timing: Timing) {
  if tasks.sleep(timing.poll) is not :woke { fail Interrupted {} }
}

fn describe(outcome: Outcome) -> Text {
  match outcome {
    :confirmed => "confirmed"
    :came_back_on(number) => "failed: it came back on {number}"
    :unconfirmed => "not confirmed in time, so both numbers stay reserved"
    :not_taken(reason) => "failed: the controller didn't take it: {reason}"
    :overtaken => "not sent, because the radios have changed"
  }
}
