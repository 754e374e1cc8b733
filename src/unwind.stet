// Rebuilds a thread's call stack, from the innermost frame outward.
must not panic

import ./dump { Dump, Registers, Thread }
import ./library { Library, Location }
import ./machine { Boundary, Range, Word, word_size }
import ./symbols { FrameShape }

part unwind_rules, unwind_truth

pub type Method = registers | frame_size | frame_link | scan

// `address` is where the thread stopped, or for a caller, its call instruction. The return address
// won't do, since it may be on the next line or in the next function. `fp` is none if it was saved
// in memory that's missing. A frame is a guess if it, or any frame on the way to it, was scanned.
pub data Frame { address: Word, sp: Boundary, fp: Word?, found_by: Method, is_guess: Bool }

// A reason that calls may be missing between a frame and the next one that was found. It's what
// README.md calls a frame's warning, and its addresses only mean something in this one dump. To be
// compared with another dump's, it's turned into a `warning.Warning`.
pub type Gap =
  | outside_stack  // the frame size leads out of the thread's stack
  | missing_memory(Word)  // a return address may be here, but the dump doesn't have it
  | not_code(slot: Word, value: Word)  // what should be the return address isn't one
  | link_passes(Word)  // a frame link led past a possible return address for this call
  | scan_passes(Word)  // a scan passed one, because this call is in none of its module's functions

// A frame, and the trouble that there was in finding its caller.
pub data Call { frame: Frame, gaps: List<Gap> }

// It's complete if the walk reached the zero that marks the outermost frame.
pub data Trace { calls: List<Call>, is_complete: Bool }

type Outcome = caller(Frame) | outermost | lost
data Step { outcome: Outcome, gaps: List<Gap> = [] }

// What a word of the stack says, if it's taken as a return address.
type Slot = call_at(Word) | outermost | unusable(Gap)

// The return addresses that a search stops at. A possible one comes right after an instruction in a
// module. For a plausible one, that's also in a function if the module has symbols.
type Wanted = possible | plausible

// `candidate` is a slot and the call that it would return from. `first_missing` is the first word
// on the way there that the dump doesn't hold. `first_unlikely` is the first call that was passed
// only because no function covers it.
data Search { candidate: (Word, Word)?, first_missing: Word?, first_unlikely: Word? }

// What a link passes. `calls` has each possible call once, from the innermost outward.
data Crossing { calls: List<Word>, first_missing: Word? }

type Walker { dump: read Dump, library: read Library, stack: Range }
  claim @stack.end % word_size == 0

fn Walker.new(dump: Dump, thread: Thread, library: Library) -> Walker {
  claim result.stack == thread.stack

  Walker { dump, library, stack: thread.stack }
}

pub fn walk(dump: Dump, thread: Thread, library: Library) -> Trace {
  claim terminates
  claim result.calls.size > 0 and is_innermost(result.calls[0].frame, thread.registers)
  claim every i in 1..result.calls.size {
    is_caller(dump, library, thread.stack, result.calls[i - 1].frame, result.calls[i].frame)
  }

  // Each frame leads to its caller, or to the end of the stack, by the first method that works, and
  // reports its gaps. The walk gives up only if no method works.
  claim every i in 0..result.calls.size {
    Walker.new(dump, thread, library).is_right_step(result.calls[i], result.outcome(i))
  }

  // A guess is never passed off as a fact, or a fact as a guess.
  claim every i in 0..result.calls.size {
    result.calls[i].frame.is_guess == any j in 0..i + 1 { result.calls[j].frame.found_by is :scan }
  }

  // No instruction starts at such a pc, so nothing is known of the frame that the thread was in.
  claim if thread.registers.pc % 4 != 0 {
    every i in 1..result.calls.size { result.calls[i].frame.is_guess }
  }

  claim if result.is_complete { dump.memory.word(thread.stack.end - 4) == 0 }

  walker = Walker.new(dump, thread, library)
  var calls = List<Call>(), frame = innermost(thread.registers)
  loop {
    decreases thread.stack.end - walker.floor(frame)
    invariant every i in 0..calls.size {
      walker.is_right_step(
        calls[i],
        :caller(if i + 1 < calls.size { calls[i + 1].frame } else { frame }),
      )
    }

    step = walker.step(frame)
    calls.push(Call { frame, gaps: step.gaps })
    match step.outcome {
      :caller(caller) => frame = caller
      :outermost => return Trace { calls, is_complete: true }
      :lost => return Trace { calls, is_complete: false }
    }
  }
}

fn innermost(registers: Registers) -> Frame {
  Frame {
    address: registers.pc,
    sp: registers.sp,
    fp: registers.fp,
    found_by: :registers,
    is_guess: false,
  }
}

// Finds the frame's caller by its size if it can, and otherwise falls back.
fn Walker.step(self, frame: Frame) -> Step {
  claim @is_right_step(Call { frame, gaps: result.gaps }, result.outcome)

  // An address with no instruction is usually a wild jump, which has made no frame and saved no
  // link. A frame size, or an fp that's still its caller's, would skip the call that matters most.
  location = @instruction_at(frame.address) else return @scan(frame, @floor(frame), frame.fp, [])
  shape = location.frame_shape() else return @fall_back(frame, @floor(frame), frame.fp, [])

  slot = frame.sp + shape.size
  fp = @restored_fp(frame, shape)
  match @read_slot(slot) {
    :call_at(call) => Step { outcome: frame.called_from(call, slot, fp, :frame_size) }
    :outermost => Step { outcome: :outermost }

    // Any return address among this frame's locals is stale, so go on from above them. But a guess
    // may be wrong about where they end.
    :unusable(gap) if gap is not :outside_stack and not frame.is_guess =>
      @fall_back(frame, slot + word_size, fp, [gap])
    :unusable(gap) => @fall_back(frame, @floor(frame), frame.fp, [gap])
  }
}

// Here and below, the caller's return address is at or above `floor`, and `gaps` are those so far.
fn Walker.fall_back(self, frame: Frame, floor: Boundary, fp: Word?, gaps: [Gap]) -> Step {
  proved require @falls_back_with(frame, floor, fp, gaps) and @is_instruction(frame.address)
  claim @is_right_step(Call { frame, gaps: result.gaps }, result.outcome)

  @follow_link(frame, floor, fp, gaps) else @scan(frame, floor, fp, gaps)
}

// Returns none unless `fp` points to a link to an older frame, with a return address above it.
fn Walker.follow_link(self, frame: Frame, floor: Boundary, fp: Word?, gaps: [Gap]) -> Step? {
  proved require @falls_back_with(frame, floor, fp, gaps) and @is_instruction(frame.address)
  claim match result {
    some(step) => @is_right_step(Call { frame, gaps: step.gaps }, step.outcome)
    none => @good_link(frame) is none
  }

  // Zero means that no frame has saved a link, though the stack may have a word at that address.
  link = try fp
  if link == 0 or link < floor or not machine.is_aligned(link) { return none }

  older = try @dump.memory.word(link)
  if older != 0 and not link < older < @stack.end { return none }

  slot = link + word_size
  outcome: Outcome = match @read_slot(slot) {
    :call_at(call) => frame.called_from(call, slot, older, :frame_link)
    :outermost => :outermost
    :unusable(_) => return none
  }

  // A function that saves no link leaves fp alone, so this link may belong to an older frame. The
  // frame that it leads to won't be marked as a guess, so even an unlikely call is reported.
  passed = @cross(floor, link)
  named = passed.calls.map(call => Gap.link_passes(call))
  Step { outcome, gaps: with_missing(gaps, passed.first_missing) + named }
}

fn Walker.scan(self, frame: Frame, floor: Boundary, fp: Word?, gaps: [Gap]) -> Step {
  proved require @falls_back_with(frame, floor, fp, gaps) and @good_link(frame) is none
  claim @is_right_step(Call { frame, gaps: result.gaps }, result.outcome)

  found = @search(floor, @stack.end, :plausible)
  var all_gaps = with_missing(gaps, found.first_missing)
  if found.first_unlikely is some(call) { all_gaps.push(:scan_passes(call)) }

  (slot, call) = found.candidate else return Step { outcome: :lost, gaps: all_gaps }
  Step { outcome: frame.called_from(call, slot, fp, :scan), gaps: all_gaps }
}

// A frame size may already have led to the same missing word.
fn with_missing(gaps: [Gap], first_missing: Word?) -> List<Gap> {
  var all = copy gaps
  if first_missing is some(address) { all.push_unique(:missing_memory(address)) }
  all
}

fn Frame.called_from(self, call: Word, slot: Word, fp: Word?, found_by: Method) -> Outcome {
  require slot + word_size <= machine.address_space_size

  is_guess = @is_guess or found_by is :scan
  :caller(Frame { address: call, sp: slot + word_size, fp, found_by, is_guess })
}

// Returns the lowest address at which the frame's return address could be. After an overflow, or if
// sp was overwritten, that's anywhere in the stack.
fn Walker.floor(self, frame: Frame) -> Boundary {
  if @stack.start <= frame.sp <= @stack.end { frame.sp } else { @stack.start }
}

// Gathers every possible call from `start` up to `end`.
fn Walker.cross(self, start: Boundary, end: Word) -> Crossing {
  claim terminates
  claim every at in start..end - 3 { @is_noted(at, result.calls, result.first_missing) }
  claim every call in result.calls { @has_call_between(start, end, call) }
  claim if result.first_missing is some(at) { start <= at < end and @word_at(at) is none }

  var next = start, calls = Set<Word>(), first_missing: Word? = none
  while next <= end - word_size {
    decreases end - next
    invariant next >= start
    invariant if first_missing is some(at) { start <= at < min(next, end) and @word_at(at) is none }
    invariant every at in start..next { @is_noted(at, calls.keys(), first_missing) }

    found = @search(next, end, :possible)
    first_missing = first_missing else found.first_missing
    (slot, call) = found.candidate else break
    calls.add(call)
    next = slot + word_size
  }

  Crossing { calls: calls.into_list(), first_missing }
}

// Steps over the aligned words and the holes from `start` up to `end`, to the first return address
// that's wanted.
fn Walker.search(self, start: Boundary, end: Boundary, wanted: Wanted) -> Search {
  claim terminates
  claim if result.candidate is some((slot, call)) {
    start <= slot <= end - 4
      and @dump.memory.word(slot) == call + 4
      and slot % 4 == 0
      and @has_wanted_call(slot, wanted)
  }

  claim every at in start..(result.candidate?.0 else end - 3) {
    @is_rightly_passed(at, wanted, result.first_missing, result.first_unlikely)
  }

  claim if result.first_missing is some(at) {
    start <= at < (result.candidate?.0 else end) and @word_at(at) is none
  }

  claim if result.first_unlikely is some(call) {
    @has_call_between(start, result.candidate?.0 else end, call)
  }

  var slot: Int = start.round_up(word_size)
  var first_missing: Word? = none, first_unlikely: Word? = none
  while slot <= end - word_size {
    invariant slot % 4 == 0 and slot >= start
    invariant if first_missing is some(missing) {
      start <= missing < min(slot, end) and @word_at(missing) is none
    }

    invariant if first_unlikely is some(call) { @has_call_between(start, min(slot, end), call) }
    invariant every at in start..slot {
      @is_rightly_passed(at, wanted, first_missing, first_unlikely)
    }

    if @dump.memory.word(slot) is some(value) {
      call = value - word_size
      if @instruction_at(call) is some(location) {
        if wanted is :possible or not location.has_symbols() or location.function() is not none {
          return Search { candidate: (slot, call), first_missing, first_unlikely }
        }

        first_unlikely = first_unlikely else call
      }

      slot += word_size
    } else {
      first_missing = first_missing else slot
      slot = @slot_after_hole(slot) else break
    }
  }

  Search { candidate: none, first_missing, first_unlikely }
}

// A hole can be gigabytes long, so it's crossed in one jump. Returns none if the dump holds no
// more.
fn Walker.slot_after_hole(self, missing: Word) -> Int? {
  require missing % word_size == 0

  Int(try @dump.memory.next_held(missing + 1)).round_up(word_size)
}

// Returns the value that fp had in this frame's caller.
fn Walker.restored_fp(self, frame: Frame, shape: FrameShape) -> Word? {
  if not shape.is_linked { return frame.fp }

  @dump.memory.word(try Word.of(frame.sp + shape.size - word_size))
}

fn Walker.read_slot(self, slot: Int) -> Slot {
  top = @stack.end - word_size
  if not @stack.start <= slot <= top { return :unusable(:outside_stack) }

  value = @dump.memory.word(slot) else return :unusable(:missing_memory(slot))

  // A zero anywhere else is damage, and mustn't pass for the end of the stack.
  if value == 0 and slot == top { return :outermost }

  call = value - word_size
  if @instruction_at(call) is none { :unusable(:not_code(slot, value)) } else { :call_at(call) }
}

// Returns none unless one of a module's instructions can start at this address.
fn Walker.instruction_at(self, address: Int) -> Location? {
  if machine.is_aligned(address) { @library.locate(@dump.modules, address) } else { none }
}
