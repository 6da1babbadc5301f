// renumber check SITE
// renumber plan SITE --state FOLDER
//
// CONTROLLER_URL says where the controller is, and CONTROLLER_TOKEN is its token if it needs one.
import cli
import client
import io
import system
import ./controller { Controller, Unreadable }
import ./journal
import ./planner
import ./report
import ./reservations
import ./site { Site }

// Changes the identity numbers of a factory's radios, one at a time.
type Command =
  | check(site: cli.File)              // check a site file, without calling the controller
  | plan(site: cli.File, PlanOptions)  // print the changes that would be made now

data PlanOptions {
  state: cli.File,  // the folder that keeps this factory's unconfirmed changes
}

Command is cli.Cli
PlanOptions is cli.Cli { state as "--state FOLDER" }

table Exit     | code: u8 {
  finished     | 0
  work_remains | 1
  bad_input    | 2
  stopped      | 3
}

data BadInput { message: Text }

fn load_site(path: Path) -> Site {
  source = io.read(path) catch e { fail BadInput { message: "{e}" } }
  site.parse(source) catch e {
    fail BadInput { message: "the site file is invalid: {e.reason}" }
  }
}

fn connect() -> Controller {
  controller.from_settings() catch e { fail BadInput { message: "{e}" } }
}

fn check(site: Site) -> Exit {
  radios = site.numbering.size.with_noun("radio", "radios")
  Console.print("The site file is valid, and has {radios}.")
  :finished
}

fn preview(site: Site, controller: Controller, folder: Path) -> Exit {
  entries = journal.load(folder)
  readings = controller.read(site)
  radios = reservations.radios_from(readings, reservations.still_open(entries, readings))
  plan = planner.plan(site, radios, Set())
  steps = plan.changes.map(change => report.describe(site, change))
  Console.print(report.section("Plan: {report.count_changes(plan.changes)}", steps))

  remaining = report.remaining(site, plan.after, Set())
  if remaining.is_empty() { return :finished }
  Console.print(report.section("Would remain:", remaining))
  :work_remains
}

fn run(command: Command) -> Exit {
  match command {
    :check(file) => check(load_site(file.path()))
    :plan(file, options) => preview(load_site(file.path()), connect(), options.state.path())
  }
}

fn complain(exit: Exit, message: Str) -> u8 {
  io.report(exit.code, "renumber: {system.unquoted_line(message)}")
}

fn main() -> u8 {
  command = cli.read<Command>("renumber") catch e { return cli.report(e) }
  with Http = client.new_pool(quiet: true) {
    run(command).code catch failure {
      match failure {
        BadInput(e) => complain(:bad_input, e.message)
        journal.Unusable(e) => complain(:stopped, "can't use the state folder: {e.reason}")
        Unreadable(e) => complain(:stopped, "can't use the controller: {e.reason}")
      }
    }
  }
}
