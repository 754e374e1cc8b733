// Where an instruction is, in terms that don't depend on where its module was loaded.
import ./dump { Dump, Module }
import ./library { Library }
import ./machine { Word }
import ./symbols { SourceLine }

pub type Place =
  | source(module_name: Text, function: Text?, line: SourceLine)
  | code(module: Module, function: Text?, offset: Word)  // in a module, on no known line
  | outside(Word)                                        // in no module

pub fn of(dump: Dump, library: Library, address: Word) -> Place {
  // Nothing is named without symbols for the module's own build.
  claim every loaded in dump.modules.entries {
    if loaded.range.has(address) and not library.has(loaded.value.build) {
      result == :code(loaded.value, none, address - loaded.range.start)
    }
  }

  location = library.locate(dump.modules, address) else return :outside(address)
  if location.line() is some(line) {
    :source(location.module.name, location.function(), line)
  } else {
    :code(location.module, location.function(), location.offset)
  }
}

// One instruction of one module is one place, wherever the module was loaded. Modules with
// different names never share a place.
pub proof fn places_agree(library: Library, a: Dump, in_a: Word, b: Dump, in_b: Word) {
  claim every x in a.modules.entries {
    every y in b.modules.entries {
      if x.range.has(in_a) and y.range.has(in_b) {
        is_same = of(a, library, in_a) == of(b, library, in_b)
        (is_same or x.value != y.value or in_a - x.range.start != in_b - y.range.start)
          and (not is_same or x.value.name == y.value.name)
      }
    }
  }
}

pub Place is Shown {
  fn text(self) -> Text {
    match self {
      :source(module, some(function), line) => "{function} at {line.file}:{line.number} in {module}"
      :source(module, none, line) => "{line.file}:{line.number} in {module}"
      :code(module, some(function), offset) => "{function} in {module.name}+0x{offset.hex(1)}"
      :code(module, none, offset) => "{module.name}+0x{offset.hex(1)}"
      :outside(address) => "{machine.word_text(address)}, outside every module"
    }
  }
}
