// renumber check SITE
import cli
import io
import system
import ./site { Site }

// Changes the identity numbers of a factory's radios, one at a time.
type Command =
  | check(site: cli.File)  // check a site file, without calling the controller

Command is cli.Cli

data BadInput { message: Text }

fn load_site(path: Path) -> Site {
  source = io.read(path) catch e { fail BadInput { message: "{e}" } }
  site.parse(source) catch e {
    fail BadInput { message: "the site file is invalid: {e.reason}" }
  }
}

fn run(command: Command) -> u8 {
  match command {
    :check(file) => {
      radios = load_site(file.path()).numbering.size.with_noun("radio", "radios")
      Console.print("The site file is valid, and has {radios}.")
      0
    }
  }
}

fn main() -> u8 {
  command = cli.read<Command>("renumber") catch e { return cli.report(e) }
  run(command) catch e { io.report(2, "renumber: {system.unquoted_line(e.message)}") }
}
