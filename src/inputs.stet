// Reads the lists, symbol files and dumps that the command line names. A dump or a symbol file that
// can't be read is reported and skipped, so that it doesn't hold up the rest.
import cli
import io
import system
import ./dump { Dump }
import ./envelope { Unreadable }
import ./library { Library }
import ./output { complain }
import ./routines { Routines }
import ./statement { Mistake }
import ./symbols { Build }

pub type Inputs { pub readonly library: Library, pub readonly has_skipped: Bool = false }

// These two end the run.
pub data BadList { name: Text, mistake: Mistake }
pub data Disagreement { build: Build, first: Text, second: Text }

// Keeps each path where it first comes. Paths that aren't UTF-8 can be printed alike, so it's their
// bytes that are compared.
pub fn distinct_paths(files: [cli.File]) -> List<cli.File> {
  var seen = Set<List<u8>>(), firsts = List<cli.File>()
  for file in files {
    if seen.add(file.setting().exact_bytes()) { firsts.push(file) }
  }

  firsts
}

// Returns none if there are no lists, which isn't the same as empty ones.
pub fn read_lists(lists: [cli.File]) -> Routines? {
  if lists.is_empty() { return none }

  var shared = Routines.new()
  for list in lists {
    text = io.read_text(list.path())
    shared.add_list(text) catch mistake { fail BadList { name: list.text(), mistake } }
  }

  shared
}

// Each of `sources` is a symbol file, or a folder whose .sym files are wanted.
pub fn Inputs.with_symbols(sources: [cli.File]) -> Inputs {
  var inputs = Inputs { library: Library.new() }, origins = Map<Build, Text>()
  for source in sources {
    files = symbol_files(source)
    if files.is_empty() { complain("{source.text()} has no .sym files") }

    for (name, path) in files {
      found = inputs.read_or_skip(:symbols, name, path, symbols.decode) else continue
      build = found.build
      first = copy origins.get_or_insert(build, name)
      inputs.library.add(found) catch _ { fail Disagreement { build, first, second: name } }
    }
  }

  inputs
}

fn symbol_files(source: cli.File) -> List<(Text, Path)> {
  found = io.stat(source.path()) else fail io.error(source.path(), :missing)
  if found.kind is not :folder { return [(source.text(), source.path())] }

  var files = List<(Text, Path)>()
  for name in io.list_names(source.path()) {
    if name.ends_with(".sym") {
      files.push(("{source.text().trim_suffix("/")}/{name}", "{source.path()}/{name}"))
    }
  }

  files
}

// Returns none if the file was skipped.
pub fn Inputs.read_dump(edit self, file: cli.File) -> Dump? {
  @read_or_skip(:dump, file.text(), file.path(), dump.decode)
}

fn Inputs.read_or_skip<T: Owned>(
  edit self,
  kind: envelope.Kind,
  name: Str,
  path: Path,
  decode: fn([u8]) -> T fails Unreadable,
) -> T? {
  decode(read_file(kind, path)) catch e {
    reason = match e {
      io.Error(error) => "{error.reason}"
      Unreadable(unreadable) => "{unreadable}"
    }

    // The name is escaped as it would be at the start of a complaint, where `{"` is escaped too.
    complain("skipped {system.unquoted_line("{name}: {reason}")}")
    @has_skipped = true
    return none
  }
}

// A file of another kind may be too large for memory, so it's refused by its first bytes.
fn read_file(kind: envelope.Kind, path: Path) -> List<u8> {
  var reader = io.reader(path)
  _ = reader.fill(envelope.magic_size)
  envelope.check_kind(kind, reader.buffered())
  reader.read_all()
}
