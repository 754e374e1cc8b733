// Reads the dumps and symbol files that the command line names. One that can't be read is reported
// and skipped, so that it doesn't hold up the rest.
import cli
import io
import system
import ./dump { Dump }
import ./envelope
import ./library { Library }
import ./symbols { Build }

pub type Inputs { pub readonly library: Library, pub readonly has_skipped: Bool = false }

pub data Disagreement { build: Build, first: Text, second: Text }

// Each of `sources` is a symbol file, or a folder whose .sym files are wanted.
pub fn Inputs.with_symbols(sources: [cli.File]) -> Inputs {
  var inputs = Inputs { library: Library.new() }, origins = Map<Build, Text>()
  for source in sources {
    files = symbol_files(source)
    if files.is_empty() {
      io.print_error("crashdump: {system.unquoted_line(source.text())} has no .sym files")
    }

    for (name, path) in files {
      found = symbols.decode(read_file(:symbols, path)) catch e {
        inputs.skip(name, match e {
          io.Error(error) => "{error.reason}"
          envelope.Unreadable(reason) => "{reason}"
        })

        continue
      }

      build = found.build
      first = copy origins.get_or_insert(build, name)
      inputs.library.add(found) catch _ { fail Disagreement { build, first, second: name } }
    }
  }

  inputs
}

fn symbol_files(source: cli.File) -> List<(Text, Path)> {
  found = io.stat(source.path()) else fail io.error(source.path(), :missing)
  if found.kind is not :folder { return [(source.text(), source.path())] }

  var files = List<(Text, Path)>()
  for name in io.list_names(source.path()) {
    if name.ends_with(".sym") {
      files.push(("{source.text().trim_suffix("/")}/{name}", "{source.path()}/{name}"))
    }
  }

  files
}

// Returns none if the file was skipped.
pub fn Inputs.read_dump(edit self, file: cli.File) -> Dump? {
  dump.decode(read_file(:dump, file.path())) catch e {
    @skip(file.text(), match e {
      io.Error(error) => "{error.reason}"
      envelope.Unreadable(reason) => "{reason}"
    })

    return none
  }
}

// A file of another kind may be too large for memory, so it's refused by its first bytes.
fn read_file(kind: envelope.Kind, path: Path) -> List<u8> {
  var reader = io.reader(path)
  _ = reader.fill(envelope.magic_size)
  envelope.check_kind(kind, reader.buffered())
  reader.read_all()
}

fn Inputs.skip(edit self, name: Str, reason: Str) {
  io.print_error("crashdump: skipped {system.unquoted_line("{name}: {reason}")}")
  @has_skipped = true
}
