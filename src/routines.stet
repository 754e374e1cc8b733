// The shared routines, such as abort, that many unrelated bugs pass through.
import ./output { as_printed }
import ./place { Place }
import ./statement
import ./symbols { Name }

pub type Routines { modules: Patterns = Patterns {}, functions: Patterns = Patterns {} }

// Every frame may be looked up among thousands of these, so a name is only tried once for each size
// of prefix.
type Patterns {
  names: Set<List<u8>> = Set(),
  prefixes: Set<List<u8>> = Set(),
  prefix_sizes: Set<Size> = Set(),
}
  claim every prefix in @prefixes { @prefix_sizes.has(prefix.size) }

pub fn Routines.new() -> Routines { Routines {} }

// Each line is `module NAME` or `function NAME`.
pub fn Routines.add_list(edit self, text: Str) {
  for each_statement in statement.parse(text) {
    var line = copy each_statement
    match line.keyword {
      "module" => @modules.add(as_printed(line.remainder("a module's name")))
      "function" => @functions.add(as_printed(line.remainder("a function's name")))
      else => fail line.out_of_place("module or function")
    }
  }
}

pub fn Routines.has(self, at: Place) -> Bool {
  claim terminates
  claim if at is :outside(_) { not result }

  match at {
    :source(module_name, function, _) => @has_either(module_name, function)
    :code(module, function, _) => @has_either(module.name, function)
    :outside(_) => false
  }
}

// A name that's copied from a report has to match, even if it had a control character.
fn Routines.has_either(self, module_name: Str, function: Name?) -> Bool {
  @modules.has(as_printed(module_name))
    or (function is some(name) and @functions.has(as_printed(name)))
}

fn Patterns.add(edit self, pattern: [u8]) {
  claim every name: List<u8> {
    @covers(name) == ((old self).covers(name) or is_match(pattern, name))
  }

  if pattern.strip_suffix("*") is some(prefix) {
    @prefixes.add(prefix)
    @prefix_sizes.add(prefix.size)
  } else {
    @names.add(pattern)
  }
}

fn Patterns.has(self, name: [u8]) -> Bool {
  claim result == @covers(name)

  @names.has(name) or @prefix_sizes.any(size => size <= name.size and @prefixes.has(name[..size]))
}

spec fn Patterns.covers(self, name: [u8]) -> Bool {
  @names.has(name) or any prefix in @prefixes { prefix.is_prefix_of(name) }
}

spec fn is_match(pattern: [u8], name: [u8]) -> Bool {
  if pattern.last() == '*' {
    pattern[..pattern.size - 1].is_prefix_of(name)
  } else {
    pattern == name
  }
}
