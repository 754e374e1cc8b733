import ./samples { listed }
import ./symbols { SourceLine }

fn in_function(name: Str) -> Place {
  :source(Frozen.of("app"), Frozen.of(name), SourceLine { file: Frozen.of("a.c"), number: 1 })
}

test "a name matches whole, and only a final star matches any ending" {
  (pattern, name, is_shared) = each(
    ("abort", "abort", true),
    ("abort", "Abort", false),
    ("abort", "abort2", false),
    ("abort", "abor", false),
    ("bort", "abort", false),
    ("check_*", "check_size", true),
    ("check_*", "check_", true),
    ("check_*", "check", false),
    ("*", "abort", true),
    ("*t", "abort", false),
    ("a*t", "a*t", true),
    ("operator**", "operator*=", true),
    ("operator**", "operator+", false),
    ("a*", "é", false),
    ("operator new", "operator new", true),
    ("operator new", "operator  new", false),
    ("operator *", "operator", false),
    ("a#b # c", "a#b", true),
    ("a\tb", "a\tb", true),
    ("a\u{fffd}b", "a\tb", true),
  )

  expect listed("function {pattern}").has(in_function(name)) == is_shared
}

test "a frame with no function name can only match by module" {
  made = samples.sample("stop app+0x110")
  (list, expected) = each(
    ("", [false, false, false, false, false]),
    ("function *", [true, true, false, false, false]),
    ("module *", [true, true, true, true, false]),
    ("module app", [true, true, true, false, false]),
    ("module co*\nfunction fail", [false, true, false, true, false]),
    ("module main\nfunction app\nfunction codec", [false, false, false, false, false]),
  )

  // These are on a line, on no line, in no function, without symbols, and outside every module.
  places = [0x10110, 0x10410, 0x10710, 0x20010, 0].map(at => place.of(made.dump, made.library, at))
  expect places.map(at => listed(list).has(at)) == expected
}

test "lists add up, and are laid out like scenarios" {
  var routines = listed("# ours\r\n\r\n\t function \t first  # why\r\n")
  routines.add_list("")
  routines.add_list("function second")
  expect ["first", "second", "third"].map(name => routines.has(in_function(name)))
    == [true, true, false]
}

test "any other line is a mistake" {
  (line, message) = each(
    ("routine abort", "expected module or function, but found 'routine'"),
    ("Module libc", "expected module or function, but found 'Module'"),
    ("module", "expected a module's name"),
    ("function #abort", "expected a function's name"),
  )

  expect listed("module libc\n\n{line}\nwrong") fails statement.Mistake { line: 3, message }
}
