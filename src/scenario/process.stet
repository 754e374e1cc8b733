// The modules that a scenario's dump has loaded, which give meaning to addresses like `app+0x10`.
import /src/dump { Module }
import /src/machine { Range, Word }
import /src/range_map { Entry, RangeMap }
import /src/statement { Statement }
import /src/symbols { Build, FrameShape }
import ./modules { Definition }

pub type Process { bases: Map<Text, Word>, loaded: RangeMap<Frozen<Definition>> }

// Each of `loads` is `load NAME BUILD at ADDRESS`.
pub fn load(
  head: Statement,
  loads: [Statement],
  definitions: Map<Build, Frozen<Definition>>,
) -> Process {
  var bases = Map<Text, Word>(), entries = List<Entry<Frozen<Definition>>>()
  for each_load in loads {
    var line = each_load
    name = line.name()
    build = modules.read_build(edit line)
    line.require_word("at")
    base = line.number("an address")
    line.finish()

    unknown = line.mistake("the scenario has no module {name} with build {build}")
    definition = definitions.get(build) else fail unknown
    if definition.symbols.module_name != name { fail unknown }
    if bases.has(name) { fail line.mistake("{name} is already loaded") }
    if not machine.is_aligned(base) { fail line.mistake("a module loads at a multiple of 4") }

    range = Range.between(base, base + definition.size)
      else fail line.mistake("{name} goes past the end of the address space")

    bases[name] = base
    entries.push(Entry { range, value: definition })
  }

  loaded = RangeMap.of(entries) catch overlap { fail head.overlap("modules", overlap) }
  Process { bases, loaded }
}

pub fn Process.modules(self) -> RangeMap<Module> {
  @loaded.map(each => Module {
    name: Frozen.of(each.symbols.module_name),
    build: each.symbols.build,
  })
}

pub fn Process.frame_shape(self, address: Word) -> FrameShape? {
  module = try @loaded.at(address)
  module.value.symbols.frames.at(address - module.range.start)?.value
}

// Reads NUMBER, MODULE+NUMBER or, if there's an `sp`, $sp+NUMBER.
pub fn Process.read_value(self, edit line: Statement, sp: Int? = none) -> Word {
  what = "a number, or a loaded module or $sp plus an offset"
  line.value(what, word => Word.of(try @evaluate(word, sp)))
}

pub fn Process.read_range(self, edit line: Statement, sp: Int) -> Range {
  what = "a range such as $sp+4..$sp+8"
  line.value(what, word => statement.parse_range(word, end => @evaluate(end, sp)))
}

fn Process.evaluate(self, word: Str, sp: Int?) -> Int? {
  (name, some(offset)) = word.cut('+') else return statement.parse_number(word)
  base: Int = if name == "$sp" { try sp } else { try @bases.get(name) }
  base.checked_add(try statement.parse_number(offset))
}
