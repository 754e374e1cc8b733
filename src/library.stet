// The symbol files at hand. A `Location` is the only way to reach their contents, and it can't pair
// a module with another build's symbols.
import ./dump { Module }
import ./machine { Word }
import ./range_map { RangeMap }
import ./symbols { Build, FrameShape, Name, SourceLine, Symbols }

pub type Library {
  by_build: Map<Build, Symbols> = Map(),
  builds_by_name: Map<Text, List<Build>> = Map(),
  longest_id: Size = 0,
}
  claim every build, symbols in @by_build { symbols.build == build }
  claim every build, _ in @by_build { build.id.size <= @longest_id }
  claim every name, builds in @builds_by_name {
    every build in builds { @by_build.get(build)?.module_name == name }
  }
  claim every build, symbols in @by_build {
    @builds_by_name.get(symbols.module_name) is some(builds) and builds.has(build)
  }

// Two symbol files say different things about one build, so one of them is wrong.
pub data Conflict { build: Build }

pub fn Library.new() -> Library { Library {} }

pub fn Library.add(edit self, take symbols: Symbols) {
  claim fails == ((old @by_build).get(old symbols.build) is some(had) and had != old symbols)
  claim if succeeds { @by_build.get(old symbols.build) == old symbols }
  claim every build, had in old @by_build { @by_build.get(build) == had }
  claim every build, _ in @by_build { (old @by_build).has(build) or build == old symbols.build }

  build = symbols.build
  if @by_build.get(build) is some(had) {
    if had != symbols { fail Conflict { build } }
    return
  }

  @builds_by_name.get_or_insert(symbols.module_name, []).push(build)
  @longest_id = max(@longest_id, build.id.size)
  @by_build[build] = symbols
}

// This runs for every frame, so it doesn't hash an identifier that's too long to match.
fn Library.symbols_of(self, build: Build) -> read Symbols? {
  claim result == @by_build.get(build)

  if build.id.size > @longest_id { none } else { @by_build.get(build) }
}

pub fn Library.has(self, build: Build) -> Bool { @by_build.has(build) }

// What this build's own symbols say about an offset.
pub spec fn Library.function_at(self, build: Build, offset: Int) -> Name? {
  (try @by_build.get(build)).functions.value_at(offset)
}

pub spec fn Library.line_at(self, build: Build, offset: Int) -> SourceLine? {
  (try @by_build.get(build)).lines.value_at(offset)
}

// Lets a report explain why a module's symbols weren't used. They're in the order that they were
// added.
pub fn Library.builds_of(self, module_name: Str) -> List<Build> {
  claim every build in result { @by_build.get(build)?.module_name == module_name }
  claim every build, symbols in @by_build {
    if symbols.module_name == module_name { result.has(build) }
  }

  @builds_by_name.get(module_name) else []
}

// A position inside a loaded module.
pub type Location {
  pub readonly module: read Module,
  pub readonly offset: Word,
  symbols: read Symbols?,
}
  claim if @symbols is some(symbols) { symbols.build.id == @module.build.id }

// Returns none if no module has this address.
pub fn Library.locate(self, modules: RangeMap<Module>, address: Int) -> Location? {
  claim (result is not none) == any loaded in modules.entries { loaded.range.has(address) }
  claim if result is some(location) {
    location.symbols == @by_build.get(location.module.build) and any loaded in modules.entries {
      loaded.range.has(address)
        and location.module == loaded.value
        and location.offset == address - loaded.range.start
    }
  }

  loaded = try modules.at(address)
  Location {
    module: loaded.value,
    offset: address - loaded.range.start,
    symbols: @symbols_of(loaded.value.build),
  }
}

pub fn Location.has_symbols(self) -> Bool { @symbols is not none }

pub fn Location.function(self) -> read Name? {
  claim if @symbols is some(own) { own.functions.gives(@offset, result) } else { result is none }

  (try @symbols).functions.at(@offset)?.value
}

pub fn Location.line(self) -> SourceLine? {
  claim if @symbols is some(own) { own.lines.gives(@offset, result) } else { result is none }

  (try @symbols).lines.at(@offset)?.value
}

pub fn Location.frame_shape(self) -> FrameShape? {
  claim if @symbols is some(own) { own.frames.gives(@offset, result) } else { result is none }

  (try @symbols).frames.at(@offset)?.value
}
