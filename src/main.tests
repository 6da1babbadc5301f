// These tests run the real main on a simulated machine.
import server/scenarios { CommandResult, run_command, write_file }

with scenarios

test "check accepts a valid site file, and says what's wrong with another" {
  scenarios.run(main, autostart: false, () => {
    write_file("site.json", `{"neighbors": {"a": []}, "areas": {}, "numbering": {"a": 1}}`)
    expect run_command("check site.json")
      == CommandResult { stdout: "The site file is valid, and has 1 radio.\n" }

    write_file("site.json", `{"neighbors": {"a": []}, "areas": {}, "numbering": {}}`)
    expect run_command("check site.json") == CommandResult {
      exit_code: 2,
      stderr: "renumber: the site file is invalid: the numbering leaves out a\n",
    }

    expect run_command("check missing.json").exit_code == 2
  })
}
