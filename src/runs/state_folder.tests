// The state folder: its lock, a damaged journal, and a journal that's another controller's.
import tasks
import server/scenarios {
  CommandResult, Peers, peer_address, read_file, run_command, start_command, wait, write_file,
}
import ../factory { Factory, FakeRadio, Fate }
import ../main { in_factory }
import ../worlds { row }
import ./helpers { apply, changes_made, empty_journal, entry, plan, run_and_kill }
import ./sites { swap_world }

with scenarios
with Peers = Factory {}

test "a missing state folder or a damaged journal isn't taken for an empty one" {
  in_factory(swap_world(), () => {
    expect run_command("plan site.json --state stat") == CommandResult {
      exit_code: 3,
      stderr: "renumber: can't use the state folder: \"stat\": no such file or folder\n",
    }

    write_file("state/journal.json", each("", "\{\}", `{"unconfirmed": [`))
    run = run_command(plan)
    expect run.exit_code == 3 and run.stderr.contains("journal.json is damaged")
  })
}

test "a second run is refused while the first is at work" {
  in_factory(swap_world(), () => {
    first = start_command(apply)
    wait(45s)
    expect run_command(apply) == CommandResult {
      exit_code: 3,
      stderr: "renumber: can't use the state folder: another run is using it\n",
    }

    expect first.wait_for_exit(1h) == 0 and changes_made() == "a9 b1 a2"
  })
}

test "two runs that start together make each change once" {
  in_factory(swap_world(), () => {
    runs = simulate(only: [], () => tasks.map_index(2, _ => run_command(apply)))
    expect runs.map(run => run.exit_code).sorted() == [0, 3] and changes_made() == "a9 b1 a2"
  })
}

// ## Another controller's journal

// One fake answers at every address, so a test installs the radios that each controller has.
fn run_at(address: Str, command: Str) -> CommandResult {
  run_command("CONTROLLER_URL={address} {command}")
}

test "a rehearsal's change is resumed in the lab, and never in the real factory" {
  (lab, real) = (peer_address("lab"), peer_address("controller"))
  in_factory(row([1], [5]), () => {
    Peers.radios[0].fate = :is_held_up
    expect run_at(lab, apply).exit_code == 1

    Peers.install(row([1], [1]))
    write_file("real.json", row([1], [1]).site_file())
    (saved, calls) = (read_file("state/journal.json"), Peers.calls)
    run = run_at(real, "apply real.json --state state --poll 30s")
    expect changes_made() == ""
    expect run == CommandResult {
      exit_code: 3,
      stderr: "renumber: can't use the state folder: its unconfirmed changes are for the "
        + "controller at {lab}, but CONTROLLER_URL is {real}\n",
    }

    expect Peers.calls == calls and read_file("state/journal.json") == saved

    expect run_at(lab, apply).stdout
      .starts_with("Resuming a change from an earlier run\na: 1 -> 5\n  confirmed\n")

    Peers.install(row([1], [1]))
    expect run_at(real, "apply real.json --state state").exit_code == 0 and changes_made() == "a5"
  })
}

test "however a change was left, no other address is called, and the journal is left alone" {
  lab = peer_address("lab")
  in_factory(row([1, 2], [5, 6]), () => {
    // The journal was last saved for a request, a wait that ran out, a confirmation or a refusal.
    Peers.radios[0].fate = each(Fate.is_held_up, :never_returns)
    Peers.radios[1].fate = each(Fate.returns, :never_returns, :is_refused)
    run_and_kill("CONTROLLER_URL={lab} {apply}", after: each(1s, 1h))

    (saved, calls) = (read_file("state/journal.json"), Peers.calls)
    others: List<Text> = [
      peer_address("controller"),
      lab.replace("http:", "https:"),
      "{lab}/real",
      "{lab}//",
      "{lab}?site=real",
    ]
    for other in others {
      for revision in 0..3 {
        Peers.radios = List.filled_by(2, radio => FakeRadio { number: radio + 1, revision })
        for command in [plan, apply] {
          run = run_at(other, command)
          expect Peers.calls == calls and read_file("state/journal.json") == saved
          expect run.exit_code == 3 and run.stdout == ""
          expect run.stderr.contains(" {lab},") and run.stderr.ends_with(" {other}\n")
        }
      }
    }
  })
}

test "a final slash makes no difference to an address" {
  lab = peer_address("lab")
  in_factory(row([1], [5]), () => {
    Peers.radios[0].fate = :is_held_up
    expect run_at(lab + each("", "/"), apply).exit_code == 1

    Peers.radios[0].fate = :returns
    expect run_at(lab + each("", "/"), apply).exit_code == 0 and changes_made() == "a5"
  })
}

test "a journal with no changes, or no address, works with any, and gains it but not the token" {
  real = peer_address("controller")
  in_factory(row([1], [5]), () => {
    saved = each(empty_journal(peer_address("lab")), "\{\"unconfirmed\": [{entry("a", 1, 5)}]\}")
    write_file("state/journal.json", saved)
    expect run_command(plan).stdout.contains("a: 1 -> 5")
    expect read_file("state/journal.json") == saved

    Peers.token = "placeholder"
    expect run_command("CONTROLLER_TOKEN=placeholder {apply}").exit_code == 0
    expect read_file("state/journal.json") == empty_journal(real)
  })
}

test "a controller that has moved carries on once the journal's address is edited" {
  (before, now) = (peer_address("lab"), peer_address("controller"))
  in_factory(row([1], [5]), () => {
    Peers.radios[0].fate = :is_held_up
    expect run_at(before, apply).exit_code == 1

    Peers.radios[0].fate = :returns
    saved = read_file("state/journal.json") else panic("the change was saved")
    write_file("state/journal.json", saved.replace(before, now))
    expect run_at(now, apply).exit_code == 0 and changes_made() == "a5"
  })
}
