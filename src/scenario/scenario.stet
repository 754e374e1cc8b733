// Turns a text scenario into the files that it describes.
import /src/dump { Dump }
import /src/statement
import /src/symbols { Build, Symbols }
import ./dumps
import ./modules { Definition }

pub data Scenario { symbols: List<Symbols>, dumps: Map<Text, Dump> }
pub data File { name: Text, contents: List<u8> }

pub fn parse(text: Str) -> Scenario {
  (leading, sections) = statement.sections(statement.parse(text), ["module", "dump"])
  if leading.first() is some(stray) { fail stray.out_of_place("module or dump") }

  var scenario = Scenario { symbols: [], dumps: Map() }
  var definitions = Map<Build, Frozen<Definition>>()
  for section in sections {
    if section.head.keyword == "module" {
      definition = modules.parse(section)
      build = definition.symbols.build
      if definitions.has(build) {
        fail section.head.mistake("build {build} is already defined")
      }

      if definition.has_symbol_file() { scenario.symbols.push(definition.symbols) }
      definitions[build] = Frozen.of(definition)
    } else {
      (name, parsed) = dumps.parse(section, definitions)
      if scenario.dumps.has(name) { fail section.head.mistake("there's already a dump {name}") }
      scenario.dumps[name] = parsed
    }
  }

  scenario
}

pub fn Scenario.files(self) -> List<File> {
  symbol_files = @symbols.map(each => {
    File { name: "{each.module_name}-{each.build}.sym", contents: each.encode() }
  })

  symbol_files + @dumps.map((name, each) => File { name: "{name}.dump", contents: each.encode() })
}
