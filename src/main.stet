// The command line, and all the reading and writing of files.
import cli
import io
import system
import ./scenario/scenario

// Rebuilds call stacks from crash dumps and symbol files.
data Options { command: Command }

type Command =
  | make(scenario: cli.File, Destination)  // create the files that a text scenario describes

data Destination {
  out: cli.File,  // the folder to write to, which is created if it's missing
}

Options is cli.Cli { command as "COMMAND" }
Destination is cli.Cli { out as "-o --out FOLDER" }

// Ends the run.
data Failure { message: Text }

const exit_ok: u8 = 0
const exit_failed: u8 = 1

// Nothing is written unless the whole scenario is valid.
fn make(source: cli.File, out: cli.File) {
  text = io.read_text(source.path())
  files = scenario.parse(text).files() catch mistake {
    fail Failure { message: "{source.text()}: {mistake}" }
  }

  io.make_folders(out.path())
  for file in files {
    if io.is_same_file("{out.path()}/{file.name}", source.path()) {
      fail Failure { message: "{file.name} would replace the scenario" }
    }
  }

  for file in files {
    io.save("{out.path()}/{file.name}", file.contents)
    Console.print("wrote {file.name}")
  }
}

fn complain(message: Str) { io.print_error("crashdump: {system.unquoted_line(message)}") }

fn run(command: Command) -> u8 {
  match command {
    :make(source, destination) => make(source, destination.out)
  }

  exit_ok
}

fn main() -> u8 {
  options = cli.read<Options>("crashdump") catch e { return cli.report(e) }
  run(options.command) catch e {
    match e {
      Failure(failure) => complain(failure.message)
      io.Error(error) => complain("{error.unquoted()}")
    }

    exit_failed
  }
}
