import ./scenario/scenario

fn symbols_of(name: Str, build: Str, function: Str = "main") -> Symbols {
  scenario.parse("""
    module {name} {build} size 0x100
      function 0x10..0x20 {function}
      line 0x10..0x18 main.c:3
      frame 0x14..0x20 8
    """).symbols[0]
}

// Build 00a1 of app is loaded at 0x1000.
fn app_loaded() -> RangeMap<Module> {
  module = Module { name: Frozen.of("app"), build: Build { id: Frozen.of([0x00, 0xa1]) } }
  RangeMap.of([
    range_map.Entry { range: machine.Range { start: 0x1000, end: 0x1100 }, value: module },
  ])
}

test "an address is looked up by its offset in the module" {
  var library = Library.new()
  library.add(symbols_of("app", "00a2", "other"))
  library.add(symbols_of(each("app", "renamed"), "00A1"))

  modules = app_loaded()
  location = try library.locate(modules, 0x1014)
  expect location.offset == 0x14 and location.function() == Frozen.of("main")
  expect location.line()?.number == 3 and location.frame_shape()?.size == 8
  expect (try library.locate(modules, 0x1020)).function() is none
  expect library.locate(modules, each(0xfff, 0x1100)) is none
}

test "symbols for a build that nearly matches aren't used" {
  var library = Library.new()
  other = each("00a2", "a1", "00", "00a100", "0000a1", "a100")
  library.add(symbols_of("app", other))

  modules = app_loaded()
  location = try library.locate(modules, 0x1014)
  expect location.function() is none and location.line() is none and location.frame_shape() is none
  expect library.builds_of("app").map(build => "{build}") == [other]
}

test "a second file for a build has to say the same" {
  var library = Library.new()
  library.add(symbols_of("app", "a1"))
  library.add(symbols_of("app", "a1"))
  expect library.add(symbols_of("app", "a1", "other")) fails Conflict { .. }
}

table Added   | module: Str | build: Str {
  app         | "app"       | "a2"
  earlier_app | "app"       | "a1"
  later_app   | "app"       | "a3"
  other       | "App"       | "b1"
  conflicting | "App"       | "a1"
}

test "a module's builds are listed once each, in the order that they came" (files: List<Added>) {
  var library = Library.new(), kept = List<Added>()
  for file in files {
    library.add(symbols_of(file.module, file.build)) catch Conflict { .. } { continue }
    kept.push_unique(file)
  }

  name = each("app", "App", "ap")
  expect library.builds_of(name).map(build => "{build}")
    == kept.filter(file => file.module == name).map(file => "{file.build}")
}
