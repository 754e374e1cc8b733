// Proves that a walk is true to the calls that were really made. It starts from README.md's account
// of the machine, so it would catch a mistake that the walk's rules and its code had in common.
part of unwind

// A call that was in progress, with the registers that it had and the frame that it really made.
pub data RealFrame { address: Word, sp: Word, fp: Word, shape: FrameShape }

// Whatever symbols or memory are missing, and whatever the locals hold, a frame that isn't a guess
// is a real call. Unless it reports a gap, no call is skipped on the way to the next such frame, or
// to the end of the stack.
pub proof fn no_call_is_invented_or_hidden(
  dump: Dump,
  thread: Thread,
  library: Library,
  real: [RealFrame],
) {
  require are_real_calls(dump, thread, library, real)

  claim walk(dump, thread, library).is_true_to(real)

  walker = Walker.new(dump, thread, library)
  trace = walk(dump, thread, library)
  prove every i in 0..trace.calls.size {
    trace.calls[i].frame.is_guess or any depth in 0..real.size { trace.is_true_at(i, real, depth) }
  } by {
    stays_true(walker, trace, real, i)
  }
}

// If pc is a multiple of 4, the stack is all there, and each frame has a known size or a link, the
// walk gives exactly the calls that were made, with no guesses, and reaches the end of the stack.
pub proof fn a_whole_stack_is_walked_exactly(
  dump: Dump,
  thread: Thread,
  library: Library,
  real: [RealFrame],
) {
  require are_real_calls(dump, thread, library, real)
  require every frame in real { Walker.new(dump, thread, library).can_unwind(frame) }

  spec trace = walk(dump, thread, library)
  claim trace.is_complete and trace.calls.size == real.size
  claim every depth in 0..real.size { trace.calls[depth].frame.is_exactly(real[depth]) }

  walker = Walker.new(dump, thread, library)
  stays_exact(walker, trace, real, real.size - 1)
}

// Up to a frame that isn't a guess, and has no gap before it, the walk gives exactly the real
// calls.
pub proof fn a_walk_is_exact_until_in_doubt(
  dump: Dump,
  thread: Thread,
  library: Library,
  real: [RealFrame],
  last: Int,
) {
  require are_real_calls(dump, thread, library, real)

  spec trace = walk(dump, thread, library)
  claim if trace.is_sure_up_to(last) {
    last < real.size and every i in 0..last + 1 { trace.calls[i].frame.address == real[i].address }
  }

  if trace.is_sure_up_to(last) {
    stays_in_step(Walker.new(dump, thread, library), trace, real, last)
  }
}

// What all of these proofs suppose.
pub spec fn are_real_calls(
  dump: Dump,
  thread: Thread,
  library: Library,
  real: [RealFrame],
) -> Bool {
  Walker.new(dump, thread, library).is_left_by(real)
    and innermost(thread.registers).is_exactly(real[0])
}

spec fn Trace.is_sure_up_to(self, last: Int) -> Bool {
  0 <= last < @calls.size
    and not @calls[last].frame.is_guess
    and every i in 0..last { @calls[i].gaps.size == 0 }
}

spec fn Walker.can_unwind(self, frame: RealFrame) -> Bool {
  frame.address % 4 == 0
    and @library.locate(@dump.modules, frame.address) is some(location)
    and (location.frame_shape() is not none or (frame.shape.is_linked and frame.fp != 0))
    and @word_at(frame.return_slot()) is not none
    and (not frame.shape.is_linked or @word_at(frame.fp) is not none)
}

spec fn Trace.is_true_to(self, real: [RealFrame]) -> Bool {
  every i in 0..@calls.size {
    @calls[i].frame.is_guess or any depth in 0..real.size { @is_true_at(i, real, depth) }
  }
}

spec fn Trace.is_true_at(self, index: Int, real: [RealFrame], depth: Int) -> Bool {
  0 <= index < @calls.size
    and 0 <= depth < real.size
    and @calls[index].frame.matches(real[depth])
    and (@calls[index].gaps.size > 0 or is_at_depth(@outcome(index), real, depth + 1))
}

// A guess, or giving up, promises nothing.
spec fn is_at_depth(outcome: Outcome, real: [RealFrame], depth: Int) -> Bool {
  match outcome {
    :caller(caller) => caller.is_guess or (0 <= depth < real.size and caller.matches(real[depth]))
    :outermost => depth == real.size
    :lost => true
  }
}

// The walk may have lost track of fp, but it never has a wrong one.
spec fn Frame.matches(self, real: RealFrame) -> Bool {
  @address == real.address and @sp == real.sp and (@fp is none or @fp == real.fp)
}

spec fn Frame.is_exactly(self, real: RealFrame) -> Bool {
  @matches(real) and @fp is not none and not @is_guess
}

// Whether these calls, innermost first, left this stack. Each was made from a module, and nothing
// has overwritten a return address or a link. Any symbols give the frames' real shapes. After an
// overflow, the innermost frame's locals may reach below the stack.
spec fn Walker.is_left_by(self, real: [RealFrame]) -> Bool {
  real.size > 0 and every depth in 0..real.size { @is_laid_out(real, depth) }
}

spec fn Walker.is_laid_out(self, real: [RealFrame], depth: Int) -> Bool {
  frame = real.get(depth) else return false
  slot = frame.return_slot()
  caller = real.get(depth + 1)
  return_address = if caller is some(known) { known.address + 4 } else { 0 }
  callers_fp = caller?.fp else 0
  @stack.start <= (if frame.shape.is_linked { slot - 4 } else { slot })
    and frame.sp % 4 == 0
    and slot + 4 == (if caller is some(known) { known.sp } else { @stack.end })
    and (caller is none or (return_address % 4 == 0 and @is_in_module(return_address - 4)))
    and @has_or_lacks(slot, return_address)
    and (@library.locate(@dump.modules, frame.address)?.frame_shape() else frame.shape)
      == frame.shape
    and if frame.shape.is_linked {
      frame.fp == slot - 4 and @has_or_lacks(slot - 4, callers_fp)
    } else {
      frame.fp == callers_fp
    }
}

spec fn RealFrame.return_slot(self) -> Int { @sp + @shape.size }

spec fn Walker.has_or_lacks(self, address: Int, value: Int) -> Bool {
  @word_at(address) is none or @word_at(address) == value
}

// The rest of this file is the proof.

proof fn stays_true(walker: Walker, trace: Trace, real: [RealFrame], index: Int) {
  require walker.is_left_by(real), 0 <= index < trace.calls.size
  require trace.calls[0].frame.matches(real[0])
  require every i in 0..trace.calls.size { walker.is_right_step(trace.calls[i], trace.outcome(i)) }

  claim trace.calls[index].frame.is_guess
    or any depth in 0..real.size { trace.is_true_at(index, real, depth) }
  decreases index

  if not trace.calls[index].frame.is_guess {
    if index == 0 {
      step_is_true(walker, real, 0, trace.calls[0], trace.outcome(0))
    } else {
      stays_true(walker, trace, real, index - 1)
      callee = trace.calls[index - 1]
      prove every depth in 0..real.size {
        if trace.is_true_at(index - 1, real, depth) {
          trace.is_true_at(index, real, walker.next_depth(real, depth, callee.frame))
        }
      } by {
        step_is_true(walker, real, depth, callee, trace.outcome(index - 1))
        step_is_true(
          walker,
          real,
          walker.next_depth(real, depth, callee.frame),
          trace.calls[index],
          trace.outcome(index),
        )
      }
    }
  }
}

proof fn stays_in_step(walker: Walker, trace: Trace, real: [RealFrame], last: Int) {
  require walker.is_left_by(real), trace.is_sure_up_to(last)
  require trace.calls[0].frame.matches(real[0])
  require every i in 0..trace.calls.size { walker.is_right_step(trace.calls[i], trace.outcome(i)) }

  claim last < real.size
  claim every i in 0..last + 1 { trace.calls[i].frame.matches(real[i]) }
  decreases last

  if last > 0 {
    stays_in_step(walker, trace, real, last - 1)
    step_is_true(walker, real, last - 1, trace.calls[last - 1], trace.outcome(last - 1))
  }
}

proof fn stays_exact(walker: Walker, trace: Trace, real: [RealFrame], depth: Int) {
  require walker.is_left_by(real), 0 <= depth < real.size
  require every frame in real { walker.can_unwind(frame) }
  require trace.calls.size > 0, trace.calls[0].frame.is_exactly(real[0])
  require every i in 0..trace.calls.size { walker.is_right_step(trace.calls[i], trace.outcome(i)) }

  claim depth < trace.calls.size
  claim every i in 0..depth + 1 { trace.calls[i].frame.is_exactly(real[i]) }
  claim is_exactly_at(trace.outcome(depth), real, depth + 1)
  decreases depth

  if depth > 0 { stays_exact(walker, trace, real, depth - 1) }
  step_is_exact(walker, real, depth, trace.calls[depth], trace.outcome(depth))
}

spec fn is_exactly_at(outcome: Outcome, real: [RealFrame], depth: Int) -> Bool {
  frame = real.get(depth) else return outcome is :outermost
  outcome is :caller(caller) and caller.is_exactly(frame)
}

proof fn step_is_exact(
  walker: Walker,
  real: [RealFrame],
  depth: Int,
  call: Call,
  outcome: Outcome,
) {
  require walker.is_left_by(real), 0 <= depth < real.size
  require call.frame.is_exactly(real[depth]), walker.can_unwind(real[depth])
  require walker.is_right_step(call, outcome)

  claim is_exactly_at(outcome, real, depth + 1)

  prove walker.is_laid_out(real, depth)

  if depth + 1 < real.size { fp_is_nearest_link(walker, real, depth + 1) }

  slot = real[depth].return_slot()
  prove walker.leads_anywhere(slot)
}

// A frame size leads to the next call, and a link to the caller of the frame that saved it.
spec fn Walker.next_depth(self, real: [RealFrame], depth: Int, frame: Frame) -> Int {
  slot = @slot_by_size(frame) else return first_linked(real, depth) + 1
  if @leads_anywhere(slot) { depth + 1 } else { first_linked(real, depth + 1) + 1 }
}

proof fn step_is_true(walker: Walker, real: [RealFrame], depth: Int, call: Call, outcome: Outcome) {
  require walker.is_left_by(real), 0 <= depth < real.size
  require call.frame.matches(real[depth]), not call.frame.is_guess
  require walker.is_right_step(call, outcome)

  claim is_at_depth(outcome, real, walker.next_depth(real, depth, call.frame))
  claim call.gaps.size > 0 or is_at_depth(outcome, real, depth + 1)

  fp_is_nearest_link(walker, real, depth)
  prove walker.is_laid_out(real, depth)
  if depth + 1 < real.size { fp_is_nearest_link(walker, real, depth + 1) }
  owner = walker.next_depth(real, depth, call.frame) - 1
  prove if owner < real.size { walker.is_laid_out(real, owner) }
}

// The depth of the first linked frame from this one outward, or `real.size` if there's none.
spec fn first_linked(real: [RealFrame], depth: Int) -> Int {
  decreases max(real.size - depth, 0)

  if not 0 <= depth < real.size { return real.size }
  if real[depth].shape.is_linked { depth } else { first_linked(real, depth + 1) }
}

proof fn fp_is_nearest_link(walker: Walker, real: [RealFrame], depth: Int) {
  require walker.is_left_by(real), 0 <= depth < real.size

  spec owner = first_linked(real, depth)
  claim depth <= owner <= real.size
  claim real[depth].return_slot() + 4 <= walker.stack.end and real[depth].fp < walker.stack.end
  claim if owner == real.size {
    real[depth].fp == 0
  } else {
    real[owner].shape.is_linked
      and real[depth].fp == real[owner].return_slot() - 4
      and (owner == depth or real[depth].return_slot() < real[depth].fp)
  }

  decreases real.size - depth

  if depth + 1 < real.size { fp_is_nearest_link(walker, real, depth + 1) }
}
