// What the tests in this folder share. They run the real main on a simulated machine, by
// `in_factory` in ../main.tests, against the fake controller in ../factory.tests.
import server/scenarios {
  Behavior, CommandResult, Peers, run_command, set_peer_behavior, start_command, wait, write_file,
}
import ../factory { Factory, Fate }
import ../worlds { Area, World }

with scenarios
with Peers = Factory {}

// ## Command lines

pub const plan = "plan site.json --state state"

pub const apply = "apply site.json --state state --poll 30s"

pub fn plan_within(length: Duration) -> Text {
  start = Moment.epoch() + 24h
  "{plan} --restart-time 3m --from {start} --until {start + length}"
}

// Returns an apply whose window has this much time left. The fake controller fails the test at any
// request that comes with less than the timeout left.
pub fn apply_within(left: Duration) -> Text {
  until = Clock.now() + left
  Peers.until = until
  "{apply} --restart-time 3m --until {until}"
}

// Returns the option for the next run. The fake controller fails the test at any request that comes
// sooner than this after it has listed one of that run's radios as back.
pub fn settling(time: Duration) -> Text {
  Peers.begin_run(time)
  "--settle {time}"
}

// ## Running

// Runs apply with restarts of two minutes. Returns its result, and the seconds into the run at
// which each request came and at which it ended.
pub fn timed_apply(options: Str) -> (CommandResult, List<Int>) {
  Peers.restarts_take = 2m
  Peers.asked_at.clear()
  began = Clock.now()
  run = run_command("apply site.json --state state --timeout 10m {options}")
  (run, (Peers.asked_at + [Clock.now()]).map(time => (time - began).seconds()))
}

pub fn run_and_kill(command: Str, after: Duration) {
  process = start_command(command)
  wait(after)
  process.signal(:kill)
  _ = process.wait_for_exit(1m)
}

// Starts a run, and kills it just after its first request.
pub fn kill_during_first_restart() {
  run_and_kill(apply, after: 1s)
  expect Peers.changes.size == 1
}

// ## The journal

pub fn entry(radio: Str, from: Int, to: Int) -> Text {
  "\{\"radio\": \"{radio}\", \"from\": {from}, \"to\": {to}, \"revision\": 0\}"
}

// The entry of a change that a run has waited the default timeout for.
pub fn given_up_entry(radio: Str, from: Int, to: Int, had_begun: Bool) -> Text {
  waited = "\"waited\": \{\"ms\": 600000, \"had_begun\": {had_begun}\}"
  "{entry(radio, from, to).trim_suffix("\}")}, {waited}\}"
}

pub fn write_journal(entries: [Text]) {
  write_file("state/journal.json", "\{\"unconfirmed\": [{entries.join(", ")}]\}")
}

// Writes the journal of a run that asked for one change and then ended.
pub fn leave_unconfirmed(radio: Str, from: Int, to: Int) { write_journal([entry(radio, from, to)]) }

pub fn empty_journal(address: Str) -> Text {
  "\{\"controller\":\"{address}\",\"unconfirmed\":[]\}\n"
}

// ## The controller and its radios

pub fn changes_made() -> Text { Peers.changes.join(" ") }

pub fn set_changes_response(response: scenarios.PeerResponse) {
  set_peer_behavior("controller", Behavior { path: "/changes", response })
}

// The controller answers with the state at the end of this time.
pub fn let_readings_take(time: Duration) {
  set_peer_behavior("controller", Behavior { path: "/radios", response: :slow(time) })
}

pub type Position = Int where 0 <= it < 10

// No radio is made to forget its number, since that can clash whatever the program does.
pub fn give_fates(fates: [(Position, Fate)]) {
  for (radio, fate) in fates {
    if radio < Peers.radios.size and fate is not :forgets { Peers.radios[radio].fate = fate }
  }
}

// ## Generated times and idle areas

pub type Minutes = Int where 1 <= it <= 60

pub type Seconds = Int where 1 <= it <= 900

// Returns options that name these areas as idle. The fake controller fails the test at any restart
// that takes away another working area's coverage.
pub fn idling(world: World, names: [Text]) -> Text {
  Peers.world = world
  for edit area in Peers.world.areas {
    if area.name is some(name) and names.has(name) { area.working = false }
  }

  names.map(name => "--idle {name}").join(" ")
}

// Returns a generated factory, and the names of the areas to count as idle.
pub fn with_idle_areas(seed: u64, is_idle: (Bool, Bool)) -> (World, List<Text>) {
  var world = worlds.generated(seed), idle = List<Text>()
  for at, edit area in world.areas {
    area.name = "Area{at}"
    if (if at == 0 { is_idle.0 } else { is_idle.1 }) { idle.push("Area{at}") }
  }

  (world, idle)
}

// ## What a run prints

pub fn lines(texts: [Str]) -> Text { texts.map(text => "{text}\n").join("") }

pub const closing = "Stopped, because the window is closing.\n"

pub fn skipped_swap() -> Text {
  lines([
    "  a: is on 1 and needs 2, but waits for b, in a circle whose 3 changes don't fit the window",
    "  b: is on 2 and needs 1, but waits for a, in a circle whose 3 changes don't fit the window",
  ])
}

pub fn printed_changes(run: CommandResult) -> List<Text> {
  run.stdout.lines().filter(line => line.contains(" -> ")).map(line => "{line.trim()}")
}

pub fn lines_on_settling(run: CommandResult) -> List<Text> {
  run.stdout.lines().filter(line => line.contains("settle")).map(line => "{line}")
}
