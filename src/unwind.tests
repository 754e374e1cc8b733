import ./samples

// Sums up the walk of a thread with these lines, as in "copy registers, main frame_size, end".
// A guess has a question mark.
fn walked(lines: Str, stack: Str = samples.usual_stack) -> Text {
  made = samples.from_scenario(samples.modules + samples.dump_text("d", lines, stack))
  trace = walk(made.dump, made.dump.failed_thread(), made.library)
  var parts = List<Text>()
  for call in trace.calls {
    location = made.library.locate(made.dump.modules, call.frame.address)
    name: Text = location?.function() else call.frame.address.hex(1)
    mark = if call.frame.is_guess { "?" } else { "" }
    parts.push("{name} {call.frame.found_by.name}{mark}")
    parts.extend(call.gaps.map(gap_text))
  }

  parts.push(if trace.is_complete { "end" } else { "lost" })
  parts.join(", ")
}

fn gap_text(gap: Gap) -> Text {
  match gap {
    :outside_stack => "(outside)"
    :missing_memory(at) => "(missing {at.hex(1)})"
    :not_code(slot, value) => "({value.hex(1)} at {slot.hex(1)})"
    :link_passes(call) => "(past {call.hex(1)})"
    :scan_passes(call) => "(scanned past {call.hex(1)})"
  }
}

test "frame sizes lead to the outermost frame, past a stale return address" {
  expect walked("call app+0x110; call app+0x210; stop app+0x510; write $sp+4 app+0x314")
    == "copy registers, load frame_size, main frame_size, end"
}

test "a function's frame may not be there yet" {
  expect walked("call app+0x110; stop app+0x204") == "load registers, main frame_size, end"
}

test "a call at the very end of a function belongs to that function" {
  expect walked("call app+0x110; call app+0x4fc; stop app+0x510")
    == "copy registers, fail frame_size, main frame_size, end"
}

test "the outermost zero has to be in the dump" {
  expect walked("stop app+0x110; omit 0x8fff..0x9000") == "main registers, (missing 8ffc), lost"
}

test "a zero that isn't at the top of the stack doesn't end it" {
  expect walked("call app+0x110; stop app+0x510; write $sp+12 0; register fp 0")
    == "copy registers, (0 at 8ff0), lost"
}

test "a frame size isn't followed out of the stack" {
  expect walked("stop app+0x210 frame 4") == "load registers, (outside), lost"
}

test "a scanned frame is a guess, and so is all that follows it" {
  expect walked("call app+0x110; call app+0x210; stop codec+0x10 frame 8; register fp 0")
    == "20010 registers, load scan?, main frame_size?, end"
}

test "a scan passes over what can't be a return address" {
  junk = "write $sp+0 0 app+0x212 app+0x804 app+0 codec+0x1004"
  expect walked("call app+0x110; stop codec+0x10 frame 20; {junk}; register fp 0")
    == "20010 registers, (scanned past 10800), main scan?, end"
}

test "a scan that finds nothing still names the first call that it passed" {
  expect walked("call app+0x720 frame 0; call app+0x710 frame 0; stop 0 frame 0")
    == "0 registers, (scanned past 10710), lost"
}

test "a wrong guess doesn't hide the frames under its supposed locals" {
  expect walked("call app+0x110; stop codec+0x10 frame 8; write $sp+0 app+0x514; register fp 0")
    == "20010 registers, copy scan?, (0 at 8ff8), main scan?, end"
}

test "after a call to a null pointer, the caller is on top of the stack" {
  expect walked("call app+0x110; call app+0x210; stop 0 frame 0")
    == "0 registers, load scan?, main frame_size?, end"
}

test "a scan says when it crosses missing memory" {
  calls = "call app+0x110; call app+0x510; stop codec+0x10 frame 8; register fp 0"
  expect walked("{calls}; omit $sp+5..$sp+13") == "20010 registers, (missing 8fdc), main scan?, end"
}

test "after an overwritten return address, the scan starts above the frame" {
  calls = "call app+0x110; call app+0x510; stop app+0x510; register fp 0"
  expect walked("{calls}; write $sp+8 app+0x214 0x41414141")
    == "copy registers, (41414141 at 8fe0), main scan?, end"
}

test "a scan stays inside the thread's own stack" {
  made = samples.from_scenario(
    samples.modules + """
      dump d
        load app a1 at 0x10000
        memory 0x7ffc 14010100
        memory 0x9000 14010100
        thread 1 stack 0x8000..0x9000
          stop 0 frame 0
          register sp 0x7ffc
          fault bad jump
      """
  )

  expect walk(made.dump, made.dump.failed_thread(), made.library).calls.size == 1
}

test "a link is followed where there's no frame size, and sizes take over again" {
  calls = "call app+0x110; call app+0x510; call app+0x310 frame 40 linked"
  expect walked("{calls}; stop codec+0x10 frame 8 linked")
    == "20010 registers, render frame_link, copy frame_link, main frame_size, end"
}

test "a frame size restores fp for a later link" {
  calls = "call codec+0x10 frame 4 linked; call app+0x310 frame 40 linked; call app+0x210"
  expect walked("{calls}; stop app+0x510; register fp 0")
    == "copy registers, load frame_size, render frame_size, 20010 frame_link, end"
}

test "a link that skips a call says so" {
  expect walked("call app+0x110; call app+0x210; stop codec+0x10 frame 8")
    == "20010 registers, (past 10210), main frame_link, end"
}

test "a link that skips a call in no function says so" {
  calls = "call app+0x710 frame 8 linked; stop codec+0x10 frame 8"
  expect walked("call app+0x110; {calls}") == "20010 registers, (past 10710), main frame_link, end"
  expect walked(calls) == "20010 registers, (past 10710), end"
}

test "an address in no function doesn't hide a likelier call that a link skips" {
  expect walked("call app+0x110; call app+0x210; stop codec+0x10 frame 8; write $sp+0 app+0x714")
    == "20010 registers, (past 10710), (past 10210), main frame_link, end"
}

// This is one of README.md's caveats.
test "a call from outside every module looks like data to a link that passes it" {
  expect walked("call app+0x110; call 0x50000 frame 8 linked; stop codec+0x10 frame 8")
    == "20010 registers, main frame_link, end"
}

test "a link that crosses missing memory says so" {
  expect walked("call app+0x110; call app+0x210; stop codec+0x10 frame 8; omit $sp+8..$sp+12")
    == "20010 registers, (missing 8fdc), main frame_link, end"
}

test "a link picks up the walk after a missing return address" {
  expect walked("call app+0x110; call app+0x210; stop app+0x210; omit $sp+16..$sp+17")
    == "load registers, (missing 8fdc), main frame_link, end"
}

test "a link that can't be right is left for a scan" {
  damage = each(
    "register fp $sp+5",
    "register fp 0x8000",
    "register fp 0xfffffffc",
    "write $sp+4 $sp+4",
    "write $sp+4 0x9000",
  )

  expect walked("call app+0x110; stop codec+0x10 frame 8 linked; {damage}")
    == "20010 registers, main scan?, end"
}

test "a missing link isn't taken for the zero that ends the chain" {
  expect walked("call app+0x110; stop codec+0x10 frame 8 linked; omit $sp+4..$sp+8")
    == "20010 registers, (missing 8fec), main scan?, end"
}

test "an fp of zero isn't a link, even in a stack that starts at zero" {
  lines = "stop codec+0x10 frame 12; write 0 0 app+0x114"
  expect walked(lines, stack: "0..16") == "20010 registers, main scan?, (outside), lost"
}

test "a link still works when sp is garbage" {
  expect walked("call app+0x110; stop app+0x210; register sp " + each("0", "0xffffffff"))
    == "load registers, (outside), (missing 8000), main frame_link, end"
}

test "a frame whose locals overflowed the stack still leads to its caller" {
  (stop, expected) = each(
    ("app+0x210 frame 4 linked", "load registers, main frame_size, end"),
    ("codec+0x10 frame 4 linked", "20010 registers, main frame_link, end"),
  )

  // The frame's link is the stack's last word, and its other 12 bytes are below that.
  expect walked("call app+0x110; stop {stop}; register sp 0x7ff4", stack: "0x8000..0x8014")
    == expected
}

table Local       | value: Int | is_call: Bool | is_held: Bool {
  in_a_function   | 0x10214    | true          | true
  on_its_line     | 0x10218    | true          | true
  in_no_function  | 0x10714    | true          | true
  also_in_none    | 0x10724    | true          | true
  without_symbols | 0x20024    | true          | true
  unaligned       | 0x10216    | false         | true
  outside         | 0x50004    | false         | true
  missing         | 0x10514    | false         | false
}

type Locals = List<Local> where it.size <= 10

test "a link warns of its first missing word, and then of each possible call once, in order" (
  locals: Locals,
) {
  // codec has no frame size. `load`'s is zero here, so it leads to an extra word below the locals.
  (stop, size, about_size) = each(
    ("codec+0x10", 0, ""),
    ("app+0x204", 4, "(a5a5a5a5 at {(0x8fec - 4 * locals.size).hex(1)}), "),
  )

  var lines = "call app+0x110; stop {stop} frame {size + 4 * locals.size};"
  var holes = List<Text>(), calls = List<Text>()
  for index, local in locals {
    slot = 0x8ff0 - 4 * (locals.size - index)
    lines.add("write {slot} {local.value};")
    if local.is_call { calls.push_unique("(past {(local.value - 4).hex(1)}), ") }
    if not local.is_held {
      lines.add("omit {slot + 1}..{slot + 2};")
      holes.push("(missing {slot.hex(1)}), ")
    }
  }

  // The link is main's, so it passes main's own call too.
  warnings = about_size + holes.first_items(1).join("") + calls.join("") + "(past 10110), "
  expect walked(lines).cut_text("registers, ").1 == "{warnings}end"
}

// The tests below compare a walk with the calls that were really made.

type Code = sized | sized_at_run_time | in_no_function | without_symbols
type LocalCount = Int where 0 <= it <= 4
type Distance = Int where 0 <= it <= 120

data RealCall { code: Code, locals: LocalCount, is_linked: Bool, has_stale_address: Bool }
type RealCalls = List<RealCall> where 1 <= it.size <= 12

// Each call has a function of its own. This is its address, for the call at that depth.
fn real_address(depth: Int, call: RealCall) -> Int {
  if call.code is :without_symbols { 0x20000 + 16 * depth } else { 0x10000 + 16 * depth }
}

// `calls` starts with the outermost. Each of `holes` is a byte, counted from sp, that's left out.
fn make_real(calls: [RealCall], holes: [Distance]) -> samples.Sample {
  var tables = "function 0x800..0x900 returned\nframe 0x800..0x900 8\n", lines = "", damage = ""
  var sp = 0x9000
  for depth, call in calls {
    size = 4 * call.locals + if call.is_linked { 4 } else { 0 }
    shape = "{size} {if call.is_linked { "linked" } else { "" }}"
    range = "{16 * depth}..{16 * depth + 4}"
    if call.code is :sized | :sized_at_run_time { tables.add("function {range} f{depth}\n") }
    if call.code is :sized { tables.add("frame {range} {shape}\n") }

    keyword = if depth == calls.size - 1 { "stop" } else { "call" }
    lines.add("{keyword} {real_address(depth, call)} frame {shape};")
    sp -= 4 + size
    if call.has_stale_address and call.locals > 0 { damage.add("write {sp} app+0x814;") }
  }

  for hole in holes { damage.add("omit $sp+{hole}..$sp+{hole + 1};") }
  modules = "module codec c1 size 0x1000\nmodule app a1 size 0x1000\n{tables}"
  samples.from_scenario(modules + samples.dump_text("d", lines + damage))
}

fn walk_real(calls: [RealCall], holes: [Distance]) -> Trace {
  made = make_real(calls, holes)
  walk(made.dump, made.dump.failed_thread(), made.library)
}

// Starts with the innermost, as a walk does.
fn real_addresses(calls: [RealCall]) -> List<Int> {
  List.filled_by(calls.size, depth => real_address(depth, calls[depth])).reversed()
}

test "if every frame has a size or a link, the walk is exact" (drawn: RealCalls) {
  calls =
    drawn.map(call => RealCall { ..call, is_linked: call.is_linked or call.code is not :sized })
  trace = walk_real(calls, [])
  expect trace.is_complete
  expect trace.calls.map(call => Int(call.frame.address)) == real_addresses(calls)

  for index, callee in calls.reversed()[..calls.size - 1] {
    caller = trace.calls[index + 1].frame
    expect caller.found_by == if callee.code is :sized { :frame_size } else { :frame_link }
    expect not caller.is_guess
    expect callee.code is not :sized or trace.calls[index].gaps.is_empty()
  }
}

test "a frame that isn't a guess is a real call, and none is skipped in silence" (
  calls: RealCalls,
  holes: List<Distance>,
) {
  real = real_addresses(calls)
  trace = walk_real(calls, holes.first_items(each(0, 1, 3)))
  var next = 0, may_skip = false
  for call in trace.calls {
    if call.frame.is_guess { return }

    position = try real.find(call.frame.address)
    expect position == next or (position > next and may_skip)
    next = position + 1
    may_skip = not call.gaps.is_empty()
  }

  expect not trace.is_complete or next == real.size or may_skip
}

test "a real call that a link skips is named, unless the dump is said to lack memory" (
  calls: RealCalls,
  holes: List<Distance>,
) {
  real = real_addresses(calls)
  trace = walk_real(calls, holes.first_items(each(0, 1)))
  for index, call in trace.calls {
    caller = trace.calls.get(index + 1)?.frame
    if caller?.is_guess == true or (caller is none and not trace.is_complete) { return }

    end = if caller is some(found) { try real.find(found.address) } else { real.size }
    for skipped in real[1 + (try real.find(call.frame.address))..end] {
      expect call.gaps.any(gap => gap is :missing_memory(_) or gap == :link_passes(skipped))
    }
  }
}

test "with no links and no stale addresses, scanning finds every plausible call" (
  drawn: RealCalls,
) {
  calls = drawn.map(call => RealCall { ..call, is_linked: false, has_stale_address: false })

  // A call in no function isn't plausible, so only its callee's frame size can lead to it.
  var expected = List<Int>()
  for depth, call in reverse calls {
    needs_scan = calls.get(depth + 1) is some(callee) and callee.code is not :sized
    if call.code is :in_no_function and needs_scan { continue }
    expected.push(real_address(depth, call))
  }

  expect walk_real(calls, []).calls.map(call => Int(call.frame.address)) == expected
}

type CodeOffset = Int where 0 <= it < 0x100
type Misalignment = Int where 1 <= it <= 3

test "a wild jump has the same callers wherever it lands, and they're all guesses" (
  calls: RealCalls,
  holes: List<Distance>,
  offset: CodeOffset,
  misalignment: Misalignment,
) {
  made = make_real(calls, holes.first_items(each(0, 2)))
  landed = walk_from(made, each(0x10000, 0x10800, 0x20000) + offset / 4 * 4 + misalignment)
  outside = walk_from(made, 0)
  expect landed.calls[1..].all(call => call.frame.is_guess)
  expect landed.calls[1..] == outside.calls[1..] and landed.is_complete == outside.is_complete
  expect landed.calls[0].gaps == outside.calls[0].gaps
}

fn walk_from(made: samples.Sample, pc: Word) -> Trace {
  thread = made.dump.failed_thread()
  walk(
    made.dump,
    Thread { ..thread, registers: Registers { ..thread.registers, pc } },
    made.library,
  )
}

data RealStack { dump: Dump, library: Library, frames: List<RealFrame> }

// The proofs in unwind_truth.stet would be empty if no stack met their premises.
fn real_stack(calls: RealCalls, holes: [Distance]) -> RealStack {
  tested claim succeeds and result.meets_premises()
  tested claim if succeeds and holes.is_empty() {
    result.is_whole() == calls.all(call => call.code is :sized or call.is_linked)
  }

  var frames = List<RealFrame>(), sp = 0x9000, fp = 0
  for depth, call in calls {
    if call.is_linked { fp = sp - 8 }
    size = 4 * call.locals + if call.is_linked { 4 } else { 0 }
    sp -= 4 + size
    shape = FrameShape { size, is_linked: call.is_linked }
    frames.push(RealFrame { address: real_address(depth, call), sp, fp, shape })
  }

  made = make_real(calls, holes)
  RealStack { dump: made.dump, library: made.library, frames: frames.reversed() }
}

spec fn RealStack.meets_premises(self) -> Bool {
  are_real_calls(@dump, @dump.failed_thread(), @library, @frames)
}

spec fn RealStack.is_whole(self) -> Bool {
  every frame in @frames {
    Walker.new(@dump, @dump.failed_thread(), @library).can_unwind(frame)
  }
}

test "the stacks that scenarios make are the ones that the proofs are about" (
  calls: RealCalls,
  holes: List<Distance>,
) {
  made = real_stack(calls, holes.first_items(each(0, 3)))
  expect made.frames[0].sp == made.dump.failed_thread().registers.sp
}
