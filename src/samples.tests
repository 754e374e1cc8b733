// Scenarios that the tests of several modules share.
import ./dump { Dump }
import ./library { Library }
import ./routines { Routines }
import ./scenario/scenario

// `render` sizes its frame at run time, `fail` ends with a call, and nobody has `codec`'s symbols.
pub const modules = """
  module app a1 size 0x1000
    function 0x100..0x200 main
    line 0x100..0x114 main.c:10
    line 0x114..0x200 main.c:11
    frame 0x100..0x200 8 linked
    function 0x200..0x300 load
    line 0x200..0x300 load.c:20
    frame 0x200..0x208 0
    frame 0x208..0x300 16 linked
    function 0x300..0x400 render
    line 0x300..0x400 render.c:30
    function 0x400..0x500 fail
    frame 0x400..0x500 4 linked
    function 0x500..0x600 copy
    line 0x500..0x600 copy.c:50
    frame 0x500..0x600 12
  module codec c1 size 0x1000

  """

pub const usual_stack = "0x8000..0x9000"

// Returns a dump's section. Its one thread has these lines, with `;` between them.
pub fn dump_text(name: Str, lines: Str, stack: Str = usual_stack) -> Text {
  """
    dump {name}
      load app a1 at 0x10000
      load codec c1 at 0x20000
      thread 1 stack {stack}
        {lines.replace(";", "\n")}
        fault bad read

    """
}

pub data Sample { dump: Dump, library: Library }

pub fn sample(lines: Str) -> Sample { from_scenario(modules + dump_text("d", lines)) }

// Takes the scenario's first dump, and all of its symbols.
pub fn from_scenario(text: Str) -> Sample {
  made = scenario.parse(text)
  Sample { dump: made.dumps.values()[0], library: library_of(made) }
}

pub fn library_of(made: scenario.Scenario) -> Library {
  var library = Library.new()
  for symbols in made.symbols { library.add(symbols) }
  library
}

pub fn listed(text: Str) -> Routines {
  var shared = Routines.new()
  shared.add_list(text)
  shared
}
