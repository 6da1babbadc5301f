// renumber check SITE
// renumber plan SITE --state FOLDER [TIMES] [WINDOW [--from TIME]]
// renumber apply SITE --state FOLDER [TIMES] [--poll 2s] [--max-lost 3] [WINDOW]
//
// TIMES is [--timeout 10m] [--settle 0s]
// WINDOW is --until TIME [--restart-time 3m] [--idle AREA]...
//
// CONTROLLER_URL says where the controller is, and CONTROLLER_TOKEN is its token if it needs one.
import cli
import client
import io
import sockets
import system
import tasks
import ./controller { Controller, Unreadable }
import ./journal
import ./losses { LossLimit }
import ./planner { Plan, Schedule }
import ./report
import ./reservations
import ./rollout { Interrupted, Rollout }
import ./session { Session }
import ./site { Site }
import ./timing { Delay, Interval, Timing, endless }

// Every change and every save goes through the functions whose claims cover it.
claim never uses Controller.request_change except [Session.request]
claim never uses Session.request except [Rollout.send]
claim never uses Session.refresh except [Session.new, Rollout.send, Rollout.poll]
claim never uses network except [Controller.read, Controller.request_change]
claim never uses journal.save except [Session.request, Session.refresh, Session.give_up_on]
claim never uses files except [files.read, journal.save, journal.lock]

// A controller is only called once the journal has been loaded for its address, and every save
// records that address.
spec fn is_loaded_for(address: Text) -> Bool {
  last journal.load(_, loaded_for) returned _ and loaded_for == address
}

claim before Controller.read(controller, _) { is_loaded_for(controller.address) }
claim before Controller.request_change(controller, _, _, _) { is_loaded_for(controller.address) }
claim before journal.save(_, address, _) { is_loaded_for(address) }

// Changes the identity numbers of a factory's radios, one at a time.
type Command =
  | check(site: cli.File)                // check a site file, without calling the controller
  | plan(site: cli.File, PlanOptions)    // print the changes that would be made now
  | apply(site: cli.File, ApplyOptions)  // make the changes

data PlanOptions {
  state: cli.File,          // the folder that keeps this factory's unconfirmed changes
  timeout: Interval = 10m,  // how long apply would wait for a radio to return
  settle: Delay = 0s,       // how long apply would send nothing after a radio has returned
  from: Moment?,            // when the maintenance window starts, if that isn't now
  until: Moment?,           // when it ends, such as 2099-01-01T05:30:00+01:00
  restart_time: Interval?,  // how long a change usually takes, if not the whole timeout
  idle: List<Text>,         // an area that isn't working during the window
}
  where from is none or until is not none, "--from needs --until",
    restart_time is none or until is not none, "--restart-time needs --until",
    idle.is_empty() or until is not none, "--idle needs --until"

data ApplyOptions {
  state: cli.File,          // the folder that keeps this factory's unconfirmed changes
  timeout: Interval = 10m,  // how long to wait for a radio to return, or for the controller
  poll: Interval = 2s,      // how often to ask the controller meanwhile
  settle: Delay = 0s,       // how long to send nothing after a radio has returned
  max_lost: LossLimit = 3,  // stop once this many radios are lost
  until: Moment?,           // when the maintenance window ends, such as 2099-01-01T05:30:00+01:00
  restart_time: Interval?,  // how long a change usually takes, if not the whole timeout
  idle: List<Text>,         // an area that isn't working during the window
}
  where restart_time is none or until is not none, "--restart-time needs --until",
    idle.is_empty() or until is not none, "--idle needs --until"

Command is cli.Cli

PlanOptions is cli.Cli {
  state as "--state FOLDER", from as "--from TIME", until as "--until TIME", idle as "--idle AREA"
}

ApplyOptions is cli.Cli {
  state as "--state FOLDER", until as "--until TIME", idle as "--idle AREA"
}

table Exit     | code: u8 {
  finished     | 0
  work_remains | 1
  bad_input    | 2
  stopped      | 3
}

data BadInput { message: Text }

fn load_site(path: Path, idle: [Text]) -> Site {
  source = io.read(path) catch e { fail BadInput { message: "{e}" } }
  var loaded = site.parse(source) catch e {
    fail BadInput { message: "the site file is invalid: {e.reason}" }
  }

  if idle.first_where(name => not loaded.areas.has(name)) is some(name) {
    fail BadInput { message: "--idle names \"{name}\", which isn't an area of the site file" }
  }

  loaded.set_idle(idle)
  loaded
}

fn timing_from(
  start: Moment,
  until: Moment?,
  timeout: Interval,
  restart_time: Interval?,
  settle: Delay,
) -> Timing {
  if until is some(end) and end <= start {
    fail BadInput { message: "--until has to be after the window's start" }
  }

  Timing { timeout, restart_time: restart_time else timeout, settle, until }
}

fn connect() -> Controller {
  controller.from_settings() catch e { fail BadInput { message: "{e}" } }
}

fn check(site: Site) -> Exit {
  radios = site.numbering.size.with_noun("radio", "radios")
  Console.print("The site file is valid, and has {radios}.")
  :finished
}

fn preview(
  site: Site,
  start: Moment,
  timing: Timing,
  controller: Controller,
  folder: Path,
) -> Exit {
  claim never uses Controller.request_change
  claim never uses journal.save

  entries = journal.load(folder, controller.address)
  readings = controller.read(site)
  open = reservations.reconcile(entries, readings)
  earlier =
    reservations.to_resume(open, readings).map(entry => report.describe(site, entry.change()))
  if not earlier.is_empty() {
    title = "apply would first resume these, which may restart their radios and alter the plan:"
    Console.print(report.section(title, earlier))
  }

  radios = reservations.radios_from(readings, open)
  if not timing.has_window() { return print_plan(site, planner.plan(site, radios, Set())) }

  var schedule = Schedule(site, radios, Set()), unlimited = copy schedule
  var plan = schedule.fill(site, timing.room_at(start))
  if not schedule.has_left_out_batch { return print_plan(site, plan) }

  // The whole plan also knows about the circles that a skipped one left in doubt.
  whole = unlimited.fill(site, endless)
  plan.findings = planner.filled_in(plan.findings, whole.findings)
  exit = print_plan(site, plan)
  Console.print(report.time_needed(timing, whole.changes))
  exit
}

fn print_plan(site: Site, plan: Plan) -> Exit {
  steps = plan.changes.map(change => report.describe(site, change))
  Console.print(report.section("Plan: {report.count_changes(plan.changes)}", steps))

  remaining = report.remaining(site, plan.after, Set(), Set(), plan.findings)
  if remaining.is_empty() { return :finished }
  Console.print(report.section("Would remain:", remaining))
  :work_remains
}

fn renumber(
  take site: Site,
  timing: Timing,
  take controller: Controller,
  options: ApplyOptions,
) -> Exit {
  claim before journal.load(_, _) { journal.lock returned _ }
  claim if succeeds { last print_remaining returned exit and result == exit }

  folder = options.state.path()
  _lock = journal.lock(folder)
  var rollout = Rollout(Session(site, controller, folder, options.max_lost), timing, options.poll)
  rollout.run() catch e {
    _ = print_remaining(rollout, "Stopped early. Remaining, as last seen:")
    fail e
  }

  print_remaining(rollout, "Remaining:")
}

fn print_remaining(rollout: Rollout, title: Str) -> Exit {
  claim if result is :finished { rollout.session.is_done() }

  remaining = rollout.remaining()
  if remaining.is_empty() {
    Console.print("Every radio has its new number.")
    return :finished
  }

  Console.print(report.section(title, remaining))
  :work_remains
}

fn run(command: Command) -> Exit {
  match command {
    :check(file) => check(load_site(file.path(), []))
    :plan(file, options) => {
      start = options.from else Clock.now()
      timing =
        timing_from(start, options.until, options.timeout, options.restart_time, options.settle)
      preview(load_site(file.path(), options.idle), start, timing, connect(), options.state.path())
    }
    :apply(file, options) => {
      timing = timing_from(
        Clock.now(),
        options.until,
        options.timeout,
        options.restart_time,
        options.settle,
      )
      renumber(load_site(file.path(), options.idle), timing, connect(), options)
    }
  }
}

fn complain(exit: Exit, message: Str) -> u8 {
  io.report(exit.code, "renumber: {system.unquoted_line(message)}")
}

fn run_and_report(command: Command) -> u8 {
  run(command).code catch failure {
    // A signal makes whichever wait it interrupts fail, and that isn't the real cause.
    if tasks.is_canceled() { return complain(:stopped, "interrupted") }
    match failure {
      BadInput(e) => complain(:bad_input, e.message)
      journal.Unusable(e) => complain(:stopped, "can't use the state folder: {e.reason}")
      Interrupted(_) => complain(:stopped, "interrupted")
      Unreadable(e) => complain(:stopped, "can't use the controller: {e.reason}")
    }
  }
}

fn main() -> u8 {
  command = cli.read<Command>("renumber") catch e { return cli.report(e) }
  with Http = client.new_pool(quiet: true) {
    (code, received) = sockets.until_signal([:int, :term, :hup], 5s, () => run_and_report(command))
    if received is some(signal) { Signals.exit_with_signal(signal) }
    code
  }
}
