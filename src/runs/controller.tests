// A controller that fails, is busy or gives no clear answer.
import server/scenarios {
  Behavior, CommandResult, FakeResponse, Peers, peer_address, read_file, run_command, set_peer,
  set_peer_behavior, start_command, wait, write_file,
}
import ../factory { Drift, Factory, FakeRadio, each_display }
import ../main { in_factory }
import ../worlds { Area, World, row }
import ./helpers { apply, changes_made, empty_journal, lines, plan, set_changes_response }
import ./sites { swap_world }

with scenarios
with Peers = Factory {}

// ## Reading the radios

test "the controller's radios have to be those of the neighbor map" {
  in_factory(swap_world(), () => {
    Peers.radios.push(FakeRadio { number: 9 })
    expect run_command(plan) == CommandResult {
      exit_code: 3,
      stderr: "renumber: can't use the controller: its radio \"d\" isn't in the neighbor map\n",
    }

    Peers.radios.truncate(2)
    expect run_command(plan) == CommandResult {
      exit_code: 3,
      stderr: "renumber: can't use the controller: it doesn't list the radio c\n",
    }
  })
}

test "a controller that fails or talks nonsense gets no plan" {
  in_factory(swap_world(), () => {
    set_peer_behavior(
      "controller",
      each(
        Behavior { response: :down },
        Behavior { response: :status(500) },
        Behavior { body: "<html>" },
        Behavior { body: `{"radios": {"a": {"number": 1, "state": "asleep", "revision": 0}}}` },
      ),
    )
    run = run_command(plan)
    expect run.exit_code == 3 and run.stdout == "" and run.stderr.lines().size == 1
  })
}

test "a list of radios that's incomplete or ambiguous isn't acted on" {
  in_factory(row([1], [2]), () => {
    valid = `"a": {"number": 1, "state": "live", "revision": 0}`
    radios = each(
      "{valid}, {valid.replace("1", "3")}",
      valid.replace(`"number": 1, `, ""),
      valid.replace(`"state": "live", `, ""),
      valid.replace(`, "revision": 0`, ""),
      valid.replace("1", "1008"),
      valid.replace("0", `0, "pending_number": "2"`),
    )
    set_peer_behavior("controller", Behavior {
      path: "/radios",
      body: "\{\"radios\": \{{radios}\}\}",
    })

    run = run_command(apply)
    expect run.exit_code == 3 and run.stderr.contains("its list of radios is invalid")
    expect changes_made() == ""
  })
}

test "a controller that's away or busy for a few minutes only delays the run" {
  in_factory(swap_world(), () => {
    process = start_command(apply)
    wait(45s)
    set_peer_behavior(
      "controller",
      each(
        Behavior { response: :down },
        Behavior { response: :stall },
        Behavior { path: "/changes", response: :status(429) },
        Behavior { path: "/changes", response: :status(500) },
        Behavior { path: "/changes", response: :drop },
      ),
    )
    wait(5m)
    set_peer("controller", :ok)
    expect process.wait_for_exit(1h) == 0 and changes_made() == "a9 b1 a2"
  })
}

test "a controller that stays away ends the run with a report, and the next run carries on" {
  in_factory(swap_world(), () => {
    process = start_command(apply)
    wait(45s)
    set_peer("controller", :down)
    expect process.wait_for_exit(1h) == 3
    expect process.stderr().starts_with("renumber: can't use the controller: ")
    expect process.stdout().ends_with(lines([
      "Stopped early. Remaining, as last seen:",
      "  a: is on 1 and needs 2, but has an unconfirmed change, which reserves 1 and 9",
      "  b: is on 2 and needs 1, but waits for a",
    ]))

    set_peer("controller", :ok)
    expect run_command(apply).exit_code == 0 and changes_made() == "a9 b1 a2"
  })
}

// ## Answers to a request

test "a change that the controller is always too busy for reserves nothing" {
  in_factory(row([1], [2]), () => {
    set_changes_response(:status(429))
    run = run_command(apply)
    expect run.exit_code == 1 and run.stdout.contains("didn't take it: status 429")
    expect read_file("state/journal.json") == empty_journal(peer_address("controller"))
  })
}

test "a change stays reserved after any answer that doesn't rule it out" {
  in_factory(row([1, 2], [5, 1]), () => {
    status = each(0, 200, 204, 301, 303, 307, 408, 500, 501, 502, 503, 504, 507)  // 0 hangs up.
    Peers.acceptance = FakeResponse { status, headers: [("location", "/elsewhere")] }
    Peers.display.shows_new_number = true
    Peers.radios[0].fate = :never_returns
    run = run_command(apply)
    expect run.exit_code == 1 and changes_made() == "a5"
    expect run.stdout.contains("has an unconfirmed change, which reserves 1 and 5")
  })
}

test "a change reserves nothing after an answer that rules it out" {
  in_factory(row([1], [2]), () => {
    status = each(400, 403, 404, 409, 422, 429, 503, 507)
    headers: List<(Text, Text)> = if status > 500 { [("retry-after", "1")] } else { [] }
    set_peer_behavior("controller", Behavior {
      path: "/changes",
      response: :status(status),
      headers,
    })

    run = run_command(apply)
    expect run.exit_code == 1 and run.stdout.contains("didn't take it: status {status}")
    expect read_file("state/journal.json") == empty_journal(peer_address("controller"))
  })
}

// ## A request that arrives late

test "a restart that begins after its request was given up on is waited for" {
  in_factory(row([1, 2, 3], [4, 5, 6]), () => {
    Peers.display = each_display()
    Peers.radios[0].fate = :is_held_up
    process = start_command(apply)
    while changes_made() == "" { wait(10s) }

    // The request for a arrives while b is restarting, which no program can prevent.
    wait(45s)
    Peers.restart(0, 4, Clock.now())
    expect process.wait_for_exit(1h) == 0 and changes_made() == "b5 a4 c6"
  })
}

test "a restart that begins late in its wait gets the whole timeout" {
  in_factory(row([1, 2], [4, 5]), () => {
    Peers.display.look = :down
    Peers.radios[0].fate = :is_held_up
    process = start_command(apply)
    wait(19m + 30s)
    Peers.restart(0, 4, Clock.now())
    expect process.wait_for_exit(1h) == 0 and changes_made() == "a4 b5"
  })
}

test "a request that arrives hours late still finds its number and its area safe" {
  world = World { ..row([1, 2, 3], [7, 5, 3]), areas: [Area { radios: [0, 1] }] }
  in_factory(world, () => {
    set_changes_response(:late(3h))
    expect run_command(apply).exit_code == 1

    // The engineers now want 7 for c. The controller turns down every new request for a.
    set_peer("controller", :ok)
    write_file("site.json", World { ..world, numbering: [1, 5, 7] }.site_file())
    Peers.radios[0].fate = :is_refused
    stdout = lines([
      "Resuming a change from an earlier run",
      "a: 1 -> 7",
      "  the controller didn't take it again: status 422 it's locked",
      "  not confirmed in time, so both numbers stay reserved",
      "Plan: 0 changes",
      "Remaining:",
      "  a: is on 1 and needs 1, but has an unconfirmed change, which reserves 1 and 7",
      "  b: is on 2 and needs 5, but is the last live radio in the working area Hall0",
      "  c: is on 3 and needs 7, but waits for a",
    ])
    expect run_command(apply) == CommandResult { exit_code: 1, stdout }

    Peers.radios[0].fate = :returns
    wait(4h)
    expect run_command(apply).exit_code == 0 and changes_made() == "a7 a1 b5 c7"
  })
}

test "a number that a radio takes while its request is in doubt is reserved too" {
  in_factory(row([1, 2], [5, 2]), () => {
    Peers.display.shows_new_number = true
    Peers.radios[0].fate = :is_held_up
    Peers.drift = Drift { after_reads: 3, radio: 0, number: 3 }
    expect run_command(apply).exit_code == 1

    // The request arrives at last, and takes a off 3 for good.
    Peers.radios[0].fate = :never_returns
    Peers.restart(0, 5, Clock.now())
    write_file("site.json", row([1, 2], [5, each(1, 3)]).site_file())
    run = run_command(apply)
    expect run.exit_code == 1 and changes_made() == "a5"
    expect run.stdout.contains("which reserves 1 and 5 and 3\n")
  })
}
