// Makes the planned changes one by one, and plans again whenever things turn out differently.
import tasks
import ./journal { Entry }
import ./planner { Plan }
import ./report
import ./safety { Change, Radio }
import ./session { Session }
import ./site { Number }

pub data Timing { timeout: Duration, poll: Duration }

pub data Interrupted {}

// `attempts` has the number that this run last tried to give each radio.
pub type Rollout { session: Session, timing: Timing, attempts: Map<Text, Number> = Map() }

pub fn Rollout.new(take session: Session, timing: Timing) -> Rollout { Rollout { session, timing } }

type Outcome =
  | confirmed
  | came_back_on(Number)
  | unconfirmed
  | not_taken(reason: Text)
  | overtaken  // It wasn't sent, because the radios had changed since it was planned.

pub fn Rollout.run(edit self) {
  var title = "Plan"
  loop {
    plan = planner.plan(@session.site, @session.radios(), @failed())
    Console.print("{title}: {report.count_changes(plan.changes)}")
    if @follow(plan) { return }
    title = "Replanned from the actual state"
  }
}

pub fn Rollout.remaining(self) -> List<Text> {
  report.remaining(@session.site, @session.radios(), @failed())
}

// A radio that didn't take its number, or didn't keep it, isn't restarted again in this run.
fn Rollout.failed(self) -> Set<Text> {
  Set.of(@attempts.filter_map((radio, number) => if @session.reading(radio).number != number {
    radio
  } else {
    none
  }))
}

// Returns false as soon as any radio isn't as the plan expects.
fn Rollout.follow(edit self, plan: Plan) -> Bool {
  var expected = @session.radios()
  for change in plan.changes {
    revision = @session.reading(change.radio).revision
    entry = Entry { radio: change.radio, from: change.from, to: change.to, revision }
    if @carry_out(entry) is not :overtaken { @attempts[change.radio] = change.to }

    expected[change.radio] = Radio { number: change.to }
    if @session.radios() != expected { return false }
  }

  true
}

fn Rollout.carry_out(edit self, entry: Entry) -> Outcome {
  change = Change { radio: entry.radio, from: entry.from, to: entry.to }
  Console.print(report.describe(@session.site, change))
  outcome: Outcome = match @session.request(entry) {
    some(:accepted) | some(:unknown(_)) => @await_return(entry)
    some(:busy(reason)) | some(:refused(reason)) => :not_taken(reason)
    none => :overtaken
  }

  Console.print("  {describe(outcome)}")
  outcome
}

fn Rollout.await_return(edit self, entry: Entry) -> Outcome {
  deadline = Clock.monotonic() + @timing.timeout
  while @session.open.has(entry) {
    if Clock.monotonic() >= deadline { return :unconfirmed }
    pause(@timing)
    @session.refresh()
  }

  number = @session.reading(entry.radio).number
  if number == entry.to { :confirmed } else { :came_back_on(number) }
}

fn pause(timing: Timing) {
  if tasks.sleep(timing.poll) is not :woke { fail Interrupted {} }
}

fn describe(outcome: Outcome) -> Text {
  match outcome {
    :confirmed => "confirmed"
    :came_back_on(number) => "failed: it came back on {number}"
    :unconfirmed => "not confirmed in time, so both numbers stay reserved"
    :not_taken(reason) => "failed: the controller didn't take it: {reason}"
    :overtaken => "not sent, because the radios have changed"
  }
}
