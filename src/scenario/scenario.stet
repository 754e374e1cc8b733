// Turns a text scenario into the files that it describes.
import /src/symbols { Build, Symbols }
import ./modules { Definition }
import ./statement

pub data Scenario { symbols: List<Symbols> }
pub data File { name: Text, contents: List<u8> }

pub fn parse(text: Str) -> Scenario {
  (leading, sections) = statement.sections(statement.parse(text), ["module"])
  if leading.first() is some(stray) { fail stray.out_of_place("module") }

  var definitions = Map<Build, Definition>()
  for section in sections {
    definition = modules.parse(section)
    build = definition.symbols.build
    if definitions.has(build) {
      fail section.head.mistake("build {build} is already defined")
    }

    definitions[build] = definition
  }

  Scenario {
    symbols: definitions.values().filter(each => each.has_symbol_file()).map(each => each.symbols),
  }
}

pub fn Scenario.files(self) -> List<File> {
  @symbols.map(each => File {
    name: "{each.module_name}-{each.build}.sym",
    contents: each.encode(),
  })
}
