// Where an instruction is, in terms that don't depend on where its module was loaded.
import ./dump { Dump, Module }
import ./library { Library }
import ./machine { Word }
import ./symbols { SourceLine }

pub type Place =
  | source(module_name: Text, function: Text?, line: SourceLine)
  | code(module: Module, function: Text?, offset: Word)  // in a module, on no known line
  | outside(Word)                                        // in no module

pub fn of(dump: Dump, library: Library, address: Word) -> Place {
  location = library.locate(dump.modules, address) else return :outside(address)
  if location.line() is some(line) {
    :source(location.module.name, location.function(), line)
  } else {
    :code(location.module, location.function(), location.offset)
  }
}

pub Place is Shown {
  fn text(self) -> Text {
    match self {
      :source(module, some(function), line) => "{function} at {line.file}:{line.number} in {module}"
      :source(module, none, line) => "{line.file}:{line.number} in {module}"
      :code(module, some(function), offset) => "{function} in {module.name}+0x{offset.hex(1)}"
      :code(module, none, offset) => "{module.name}+0x{offset.hex(1)}"
      :outside(address) => "{machine.word_text(address)}, outside every module"
    }
  }
}
