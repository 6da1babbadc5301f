// Runs the real main on a simulated machine, against a fake controller. The tests here are of the
// command line and the site file, and runs/ has the others by subject.
import server/scenarios { CommandResult, Peers, peer_address, run_command, write_file }
import ./factory { Factory }
import ./worlds { Area, World, row }
import ./runs/helpers { apply, changes_made, plan }
import ./runs/sites { four_in_a_row, store_world, swap_world }

with scenarios
with Peers = Factory {}

// Tells the story on a machine that has this world's site.json, an empty state folder and the fake
// controller's address.
pub fn in_factory(world: World, story: fn()) {
  Peers.install(world)
  settings: [Str] = ["CONTROLLER_URL={peer_address("controller")}"]
  scenarios.run(main, autostart: false, settings: settings, files: [("state/keep", "")], () => {
    write_file("site.json", world.site_file())
    story()
  })
}

test "check accepts a valid site file, and says what's wrong with another" {
  scenarios.run(main, autostart: false, () => {
    write_file("site.json", `{"neighbors": {"a": []}, "areas": {}, "numbering": {"a": 1}}`)
    expect run_command("check site.json")
      == CommandResult { stdout: "The site file is valid, and has 1 radio.\n" }

    write_file("site.json", `{"neighbors": {"a": []}, "areas": {}, "numbering": {}}`)
    expect run_command("check site.json") == CommandResult {
      exit_code: 2,
      stderr: "renumber: the site file is invalid: the numbering leaves out a\n",
    }

    expect run_command("check missing.json").exit_code == 2
  })
}

// Runs a command on this site file, on a machine with no controller.
fn run_on_site(command: Str, site_file: Str) -> CommandResult {
  var result = CommandResult {}
  scenarios.run(main, autostart: false, () => {
    write_file("site.json", site_file)
    result = run_command(command)
  })

  result
}

const one_radio = `{"neighbors": {"a": []}, "areas": {}, "numbering": {"a": 1007}}`

test "check accepts the highest number, and spares that are repeated or due to a radio" {
  four_radios = `
    {
      "neighbors": {"a": ["b"], "b": ["a", "c"], "c": ["d"], "d": []},
      "areas": {"Press": {"radios": ["a", "b"], "working": false}},
      "numbering": {"a": 0, "b": 1, "c": 2, "d": 0},
      "spares": [0, 900, 900]
    }
    `
  (site_file, radios) = each((one_radio, "1 radio"), (four_radios, "4 radios"))
  expect run_on_site("check site.json", site_file)
    == CommandResult { stdout: "The site file is valid, and has {radios}.\n" }
}

test "a mistake in the site file is named before the controller's settings are looked at" {
  (command, site_file, named) = each(
    ("check site.json", `{"neighbors": {"a": []}, "areas": {}, "numbering": {"a": 1008}}`, "1007"),
    (
      "check site.json",
      `{"neighbors": {"a": []}, "areas": {"Press": {"radios": []}}, "numbering": {"a": 1}}`,
      "Press",
    ),
    (
      "check site.json",
      `{"neighbors": {"a": []}, "areas": {}, "numbering": {"a": 1}, "spare": [900]}`,
      "spares",
    ),
    (
      "plan site.json --state .",
      `{"neighbors": {"a": [], "dock": []}, "areas": {}, "numbering": {"a": 1}}`,
      "dock",
    ),
  )
  run = run_on_site(command, site_file)
  expect run.exit_code == 2 and run.stdout == "" and run.stderr.contains(named)
}

test "--restart-time needs a window, but may be longer than the timeout" {
  (command, options, named) = each(
    ("plan", "", "--until"),
    ("apply", "--timeout 2m --until 2099-01-01T05:30:00Z", "CONTROLLER_URL"),
  )
  run = run_on_site("{command} site.json --state . --restart-time 3m {options}", one_radio)
  expect run.exit_code == 2 and run.stdout == "" and run.stderr.lines()[0].contains(named)
}

test "the controller's address is required, and its token is sent if there is one" {
  in_factory(swap_world(), () => {
    expect run_command("CONTROLLER_URL= {plan}")
      == CommandResult { exit_code: 2, stderr: "renumber: CONTROLLER_URL isn't set\n" }

    Peers.token = "placeholder"
    expect run_command(plan).exit_code == 3
    expect run_command("CONTROLLER_TOKEN=placeholder {plan}").exit_code == 0
  })
}

test "apply needs a state folder that exists, and times above zero" {
  in_factory(swap_world(), () => {
    expect run_command("apply site.json").exit_code == 2
    expect run_command("apply site.json --state state {each("--poll", "--timeout")} 0s").exit_code
      == 2
    expect run_command("apply site.json --state stat").exit_code == 3
    expect changes_made() == ""
  })
}

test "--max-lost is a whole number from 1 up, and only for apply" {
  in_factory(four_in_a_row(), () => {
    expect run_command("check site.json")
      == CommandResult { stdout: "The site file is valid, and has 4 radios.\n" }

    (command, value) =
      each((apply, "0"), (apply, "-1"), (apply, "1.5"), (apply, "many"), (plan, "3"))
    run = run_command("{command} --max-lost {value}")
    expect run.exit_code == 2 and run.stdout == "" and run.stderr.lines()[0].contains("--max-lost")
  })
}

test "a mistake in the window is named before the controller's settings are looked at" {
  until = "--until 2099-01-01T05:30:00+01:00"
  (command, named) = each(
    ("{apply} --until 2099-01-01T05:30:00", "--until"),
    ("{apply} --until 2099-01-01", "--until"),
    ("{apply} --until 2020-01-01T05:30:00Z", "--until"),
    ("{plan} --until 2020-01-01T05:30:00Z", "--until"),
    ("{plan} --from 2099-01-01T04:30:00Z {until}", "--until"),
    ("{plan} --from 2099-01-01T04:00:00 {until}", "--from"),
    ("{plan} --from 2099-01-01T02:00:00Z", "--from needs --until"),
    ("{plan} --restart-time 3m", "--restart-time needs --until"),
    ("{apply} --restart-time 3m", "--restart-time needs --until"),
    ("{plan} --idle Store", "--idle needs --until"),
    ("{apply} --idle Store", "--idle needs --until"),
    ("{plan} {until} --idle Attic", "Attic"),
    ("{apply} {until} --idle Store --idle Attic", "Attic"),
    ("{plan} {until} --restart-time 0s", "--restart-time"),
    ("{apply} {until} --restart-time 0s", "--restart-time"),
    ("{plan} {until} --timeout 0s", "--timeout"),
    ("{apply} {until} --from 2099-01-01T02:00:00Z", "--from"),
  )
  in_factory(store_world(), () => {
    run = run_command("CONTROLLER_URL= {command}")
    expect run.exit_code == 2 and run.stdout == "" and run.stderr.lines()[0].contains(named)
  })
}

test "--settle is a length of time from 0s up, and is checked before the controller's settings" {
  (value, named) = each(
    ("30s", "CONTROLLER_URL"),
    ("0s", "CONTROLLER_URL"),
    ("1m30s", "CONTROLLER_URL"),
    ("30", "--settle"),
    ("-1s", "--settle"),
    ("soon", "--settle"),
  )
  in_factory(World { ..row([1, 2], [7, 8], [900]), areas: [Area { radios: [0, 1] }] }, () => {
    run = run_command("CONTROLLER_URL= {each(plan, apply)} --settle {value}")
    expect run.exit_code == 2 and run.stdout == "" and run.stderr.lines()[0].contains(named)
  })
}
