// Describes one dump: why it failed, its modules, and each thread's calls. Names from the files
// appear as they are, so a line has to be made safe before it goes to a terminal.
import ./blame
import ./dump { Dump, Module, Registers }
import ./fold { Run }
import ./library { Library }
import ./machine { word_text }
import ./place
import ./routines { Routines }
import ./unwind { Call, Frame, Gap, Method, Trace }
import ./warning

pub data Options { shared: Routines? = none, folds: Bool = false }

// Every frame repeats its names, so a small dump can have a report that wouldn't fit in memory.
pub fn write(name: Str, dump: Dump, library: Library, options: Options, add_line: fn(Str)) {
  add_line("{name}: {dump.reason}, in thread {dump.failed_thread().id}")
  if not dump.modules.entries.is_empty() {
    add_line("")
    add_line("Modules")
  }

  for loaded in dump.modules.entries {
    add_line("  {word_text(loaded.range.start)}  {module_text(loaded.value, library)}")
  }

  // The thread that failed comes first, since it's the one that the reader is looking for.
  write_thread(dump, library, options, dump.failed_index, add_line)
  for index in 0..dump.threads.size {
    if index != dump.failed_index { write_thread(dump, library, options, index, add_line) }
  }
}

fn module_text(module: Module, library: Library) -> Text {
  title = "{module.name}, build {module.build}"
  if library.has(module.build) { return "{title}: symbols match" }

  others = library.builds_of(module.name).map(build => "{build}")
  if others.is_empty() { return "{title}: no symbols" }

  "{title}: no symbols (ignored those for build {others.join(", ")})"
}

fn write_thread(dump: Dump, library: Library, options: Options, index: Size, add_line: fn(Str)) {
  thread = dump.threads[index]
  title = if index == dump.failed_index {
    "Thread {thread.id} (failed)"
  } else {
    "Thread {thread.id}"
  }

  add_line("")
  add_line(title)
  add_line("  {registers_text(thread.registers)}")

  trace = unwind.walk(dump, thread, library)
  if options.folds {
    for run in folded(dump, library, trace.calls) {
      for number in run.start..run.repeats {
        write_call(dump, library, number, trace.calls[number], add_line)
      }

      if run.repeats < run.end { add_line(fold_line(run)) }
    }
  } else {
    for number, call in trace.calls { write_call(dump, library, number, call, add_line) }
  }

  add_line(if trace.is_complete { "  end of the stack" } else { "  no caller could be found" })
  if index == dump.failed_index and options.shared is some(listed) {
    add_line("  blamed: #{blame.of(dump, library, listed, trace.calls).frame_number()}")
  }
}

fn write_call(dump: Dump, library: Library, number: Int, call: Call, add_line: fn(Str)) {
  add_line(frame_line(number, call.frame, "{place.of(dump, library, call.frame.address)}"))
  for gap in call.gaps {
    add_line(warning.line("       ", warning.gap_text(dump, library, gap)))
  }
}

fn folded(dump: Dump, library: Library, calls: [Call]) -> List<Run> {
  claim fold.are_consecutive(result, calls.size)
  claim every run in result { run.end <= calls.size }

  // A fold never hides an address, a method, a guess or a warning that the round before lacks.
  claim every run in result {
    every i in run.repeats..run.end {
      shown = calls[i - run.round_size()]
      calls[i].frame.address == shown.frame.address
        and calls[i].frame.found_by == shown.frame.found_by
        and calls[i].frame.is_guess == shown.frame.is_guess
        and calls[i].gaps.size == shown.gaps.size
        and every j, gap in calls[i].gaps {
          warning.gap_wording(dump, library, gap)
            == warning.gap_wording(dump, library, shown.gaps[j])
        }
    }
  }

  fold.runs(calls.size, (a, b) => are_alike(dump, library, calls[a], calls[b]))
}

pub proof fn the_blamed_frame_is_never_replaced(dump: Dump, library: Library, shared: Routines) {
  spec calls = unwind.walk(dump, dump.failed_thread(), library).calls
  spec blamed = blame.of(dump, library, shared, calls).frame_number()
  claim every run in folded(dump, library, calls) { not run.repeats <= blamed < run.end }
}

// Whether two frames are printed alike, but for their numbers. How they were found counts too, or
// a guess could pass for a repeat of a frame that isn't one.
fn are_alike(dump: Dump, library: Library, a: Call, b: Call) -> Bool {
  a.frame.address == b.frame.address
    and a.frame.found_by == b.frame.found_by
    and a.frame.is_guess == b.frame.is_guess
    and are_printed_alike(dump, library, a.gaps, b.gaps)
}

// A link can have thousands of warnings that each repeat a long name, so their text isn't kept.
fn are_printed_alike(dump: Dump, library: Library, a: [Gap], b: [Gap]) -> Bool {
  if a.size != b.size { return false }

  for i, gap in a {
    if gap != b[i]
        and warning.gap_wording(dump, library, gap) != warning.gap_wording(dump, library, b[i]) {
      return false
    }
  }

  true
}

fn fold_line(run: Run) -> Text {
  round = if run.round_size() == 1 { "#{run.start}" } else { "#{run.start} to #{run.repeats - 1}" }
  "  ... #{run.repeats} to #{run.end - 1} repeat {round} ({run.rounds()} rounds in all)"
}

fn registers_text(registers: Registers) -> Text {
  var text =
    "pc={word_text(registers.pc)} sp={word_text(registers.sp)} fp={word_text(registers.fp)}"
  for number, value in registers.general { text.add(" r{number}={word_text(value)}") }
  text
}

// The method comes before any name, so that a name can't hide it or pass for it.
fn frame_line(number: Int, frame: Frame, place_text: Str) -> Text {
  label = "#{number}".pad_end(4)
  method = method_column(frame.found_by, frame.is_guess)
  "  {label} {word_text(frame.address)}  {method}  {place_text}"
}

table method_column(method: Method, is_guess: Bool) -> Str {
  :registers  | _     => "registers         "
  :frame_size | false => "frame size        "
  :frame_size | true  => "frame size (guess)"
  :frame_link | false => "frame link        "
  :frame_link | true  => "frame link (guess)"
  :scan       | _     => "scan (guess)      "
}

claim every method: Method, is_guess: Bool {
  method_column(method, is_guess).contains("(guess)")
    == (method is :scan or (is_guess and method is not :registers))
}

claim every method: Method, is_guess: Bool {
  method_column(method, is_guess).starts_with(match method {
    :registers => "registers"
    :frame_size => "frame size"
    :frame_link => "frame link"
    :scan => "scan"
  })
}
