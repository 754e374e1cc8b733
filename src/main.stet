// The command line, and the commands.
must only panic explicitly

import cli
import io
import ./groups
import ./inputs { Inputs }
import ./output { complain, print_line }
import ./report
import ./scenario/scenario

// Rebuilds call stacks from crash dumps and symbol files.
data Options { command: Command }

type Command =
  | make(scenario: cli.File, Destination)  // create the files that a text scenario describes
  | show(dumps: Dumps, Lookup, Layout)     // print the calls of every thread
  | group(dumps: Dumps, Lookup)            // list the dumps that failed in each place

type Dumps = List<cli.File> where it.size > 0

data Destination {
  out: cli.File,  // the folder to write to, which is created if it's missing
}

data Lookup {
  symbols: List<cli.File>,  // a symbol file, or a folder of .sym files
  // a list of shared routines, whose callers are blamed for failures in them
  shared: List<cli.File>,
}

data Layout {
  fold: Bool,  // print calls that repeat only once
}

Options is cli.Cli { command as "COMMAND" }
Destination is cli.Cli { out as "-o --out FOLDER" }
Lookup is cli.Cli { symbols as "-s --symbols PATH", shared as "--shared FILE" }

// Ends the run.
data Failure { message: Text }

const exit_ok: u8 = 0
const exit_failed: u8 = 1

// Nothing is written unless the whole scenario is valid.
fn make(source: cli.File, out: cli.File) -> u8 {
  text = io.read_text(source.path())
  files = scenario.parse(text).files() catch mistake {
    fail Failure { message: "{source.text()}: {mistake}" }
  }

  io.make_folders(out.path())
  for file in files {
    if io.is_same_file("{out.path()}/{file.name}", source.path()) {
      fail Failure { message: "{file.name} would replace the scenario" }
    }
  }

  for file in files {
    io.save("{out.path()}/{file.name}", file.contents)
    Console.print("wrote {file.name}")
  }

  exit_ok
}

fn show(files: [cli.File], lookup: Lookup, layout: Layout) -> u8 {
  claim never panics

  options = report.Options { shared: inputs.read_lists(lookup.shared), folds: layout.fold }
  var input = Inputs.with_symbols(lookup.symbols), is_first = true
  for file in files {
    dump = input.read_dump(file) else continue
    if not is_first { Console.print("") }
    is_first = false
    report.write(file.text(), dump, input.library, options, print_line)
  }

  if input.has_skipped { exit_failed } else { exit_ok }
}

fn group(files: [cli.File], lookup: Lookup) -> u8 {
  claim never panics

  shared = inputs.read_lists(lookup.shared)
  var input = Inputs.with_symbols(inputs.distinct_paths(lookup.symbols))
  var crashes = List<groups.Crash>()
  for file in inputs.distinct_paths(files) {
    dump = input.read_dump(file) else continue
    crashes.push(groups.crash_of(file.text(), dump, input.library, shared))
  }

  groups.write(crashes, print_line)
  if input.has_skipped { exit_failed } else { exit_ok }
}

fn run(command: Command) -> u8 {
  match command {
    :make(source, destination) => make(source, destination.out)
    :show(dumps, lookup, layout) => show(dumps, lookup, layout)
    :group(dumps, lookup) => group(dumps, lookup)
  }
}

fn main() -> u8 {
  options = cli.read<Options>("crashdump") catch e { return cli.report(e) }
  run(options.command) catch e {
    match e {
      Failure(failure) => complain(failure.message)
      inputs.BadList(list) => complain("{list.name}: {list.mistake}")
      inputs.Disagreement(files) =>
        complain("{files.first} and {files.second} disagree about build {files.build}")
      io.Error(error) => complain("{error.unquoted()}")
    }

    exit_failed
  }
}
