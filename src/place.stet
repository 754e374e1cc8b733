// Where an instruction is, in terms that don't depend on where its module was loaded.
import ./dump { Dump, Module }
import ./library { Library }
import ./machine { Word }
import ./symbols { Name, SourceLine }

pub type Place =
  | source(module_name: Name, function: Name?, line: SourceLine)
  | code(module: Module, function: Name?, offset: Word)  // in a module, on no known line
  | outside(Word)                                        // in no module

pub fn of(dump: Dump, library: Library, address: Word) -> Place {
  // Nothing is named without symbols for the module's own build.
  claim every loaded in dump.modules.entries {
    if loaded.range.has(address) and not library.has(loaded.value.build) {
      result == :code(loaded.value, none, address - loaded.range.start)
    }
  }

  // The function and the line are those whose ranges have the address.
  claim every loaded in dump.modules.entries {
    if loaded.range.has(address) {
      result.is_place_of(library, loaded.value, address - loaded.range.start)
    }
  }

  claim (result == :outside(address)) == is_outside(dump, address)

  location = library.locate(dump.modules, address) else return :outside(address)
  if location.line() is some(line) {
    :source(location.module.name, location.function(), line)
  } else {
    :code(location.module, location.function(), location.offset)
  }
}

spec fn Place.is_place_of(self, library: Library, module: Module, offset: Int) -> Bool {
  function = library.function_at(module.build, offset)
  line = library.line_at(module.build, offset)
  match self {
    :source(name, named, on_line) => name == module.name and named == function and line == on_line
    :code(own, named, at) => own == module and named == function and at == offset and line is none
    :outside(_) => false
  }
}

spec fn is_outside(dump: Dump, address: Int) -> Bool {
  every loaded in dump.modules.entries { not loaded.range.start <= address < loaded.range.end }
}

// Two addresses are one place exactly when README.md says so, wherever their modules were loaded.
pub proof fn places_agree(library: Library, a: Dump, in_a: Word, b: Dump, in_b: Word) {
  claim every x in a.modules.entries {
    every y in b.modules.entries {
      if x.range.has(in_a) and y.range.has(in_b) {
        (of(a, library, in_a) == of(b, library, in_b))
          == is_same_code(library, x.value, in_a - x.range.start, y.value, in_b - y.range.start)
      }
    }
  }

  claim if is_outside(a, in_a) {
    (of(a, library, in_a) == of(b, library, in_b)) == (is_outside(b, in_b) and in_a == in_b)
  }
}

spec fn is_same_code(library: Library, a: Module, in_a: Int, b: Module, in_b: Int) -> Bool {
  if a.name != b.name { return false }

  line = library.line_at(a.build, in_a) else return a.build == b.build and in_a == in_b
  library.line_at(b.build, in_b) == line
    and library.function_at(a.build, in_a) == library.function_at(b.build, in_b)
}

pub Place is Shown {
  fn text(self) -> Text {
    match self {
      :source(module, some(function), line) => "{function} at {line.file}:{line.number} in {module}"
      :source(module, none, line) => "{line.file}:{line.number} in {module}"
      :code(module, some(function), offset) => "{function} in {module.name}+0x{offset.hex(1)}"
      :code(module, none, offset) => "{module.name}+0x{offset.hex(1)}"
      :outside(address) => "{machine.word_text(address)}, outside every module"
    }
  }
}

// An offset only means something in one build, and two groups may differ in nothing else.
pub fn Place.text_with_build(self) -> Text {
  if self is :code(module, _, _) { "{self}, build {module.build}" } else { "{self}" }
}
