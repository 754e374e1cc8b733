import ./samples

// Sums up the walk of a thread with these lines, as in "copy registers, main frame_size, end".
fn walked(lines: Str) -> Text {
  made = samples.sample(lines)
  trace = walk(made.dump, made.dump.failed_thread(), made.library)
  var parts = List<Text>()
  for call in trace.calls {
    location = made.library.locate(made.dump.modules, call.frame.address)
    name: Text = location?.function()?.value else call.frame.address.hex(1)
    parts.push("{name} {call.frame.found_by.name}")
    parts.extend(call.gaps.map(gap_text))
  }

  parts.push(if trace.is_complete { "end" } else { "lost" })
  parts.join(", ")
}

fn gap_text(gap: Gap) -> Text {
  match gap {
    :outside_stack => "(outside)"
    :missing_memory(at) => "(missing {at.hex(1)})"
    :not_code(slot, value) => "({value.hex(1)} at {slot.hex(1)})"
  }
}

test "frame sizes lead to the outermost frame, past a stale return address" {
  expect walked("call app+0x110; call app+0x210; stop app+0x510; write $sp+4 app+0x314")
    == "copy registers, load frame_size, main frame_size, end"
}

test "a function's frame may not be there yet" {
  expect walked("call app+0x110; stop app+0x204") == "load registers, main frame_size, end"
}

test "a call at the very end of a function belongs to that function" {
  expect walked("call app+0x110; call app+0x4fc; stop app+0x510")
    == "copy registers, fail frame_size, main frame_size, end"
}

test "the outermost zero has to be in the dump" {
  expect walked("stop app+0x110; omit 0x8fff..0x9000") == "main registers, (missing 8ffc), lost"
}

test "a zero that isn't at the top of the stack doesn't end it" {
  expect walked("call app+0x110; stop app+0x510; write $sp+12 0; register fp 0")
    == "copy registers, (0 at 8ff0), lost"
}

test "a frame size isn't followed out of the stack" {
  expect walked("stop app+0x210 frame 4") == "load registers, (outside), lost"
}
