// Rebuilds a thread's call stack, from the innermost frame outward.
import ./dump { Dump, Registers, Thread }
import ./library { Library, Location }
import ./machine { Boundary, Range, Word, word_size }
import ./symbols { FrameShape }

pub type Method = registers | frame_size

// `address` is where the thread stopped, or for a caller, its call instruction. The return address
// won't do, since it may be on the next line or in the next function. `fp` is none if it was saved
// in memory that's missing.
pub data Frame { address: Word, sp: Boundary, fp: Word?, found_by: Method }

// A reason that calls may be missing between a frame and the next one that was found.
pub type Gap =
  | outside_stack                      // the frame size leads out of the thread's stack
  | missing_memory(Word)               // a return address may be here, but the dump doesn't have it
  | not_code(slot: Word, value: Word)  // what should be the return address isn't one

// A frame, and the trouble that there was in finding its caller.
pub data Call { frame: Frame, gaps: List<Gap> }

// It's complete if the walk reached the zero that marks the outermost frame.
pub data Trace { calls: List<Call>, is_complete: Bool }

type Outcome = caller(Frame) | outermost | lost
data Step { outcome: Outcome, gaps: List<Gap> = [] }

// What a word of the stack says, if it's taken as a return address.
type Slot = call_at(Word) | outermost | unusable(Gap)

type Walker { dump: read Dump, library: read Library, stack: Range }

pub fn walk(dump: Dump, thread: Thread, library: Library) -> Trace {
  walker = Walker { dump, library, stack: thread.stack }
  var calls = List<Call>(), frame = innermost(thread.registers)
  loop {
    step = walker.step(frame)
    calls.push(Call { frame, gaps: step.gaps })
    match step.outcome {
      :caller(caller) => frame = caller
      :outermost => return Trace { calls, is_complete: true }
      :lost => return Trace { calls, is_complete: false }
    }
  }
}

fn innermost(registers: Registers) -> Frame {
  Frame { address: registers.pc, sp: registers.sp, fp: registers.fp, found_by: :registers }
}

fn Walker.step(self, frame: Frame) -> Step {
  shape = @locate(frame.address)?.frame_shape() else return Step { outcome: :lost }
  slot = frame.sp + shape.size
  match @read_slot(slot) {
    :call_at(address) => {
      fp = @restored_fp(frame, shape)
      Step { outcome: :caller(Frame { address, sp: slot + word_size, fp, found_by: :frame_size }) }
    }
    :outermost => Step { outcome: :outermost }
    :unusable(gap) => Step { outcome: :lost, gaps: [gap] }
  }
}

// Returns the value that fp had in this frame's caller.
fn Walker.restored_fp(self, frame: Frame, shape: FrameShape) -> Word? {
  if not shape.is_linked { return frame.fp }

  @dump.memory.word(try Word.of(frame.sp + shape.size - word_size))
}

fn Walker.read_slot(self, slot: Int) -> Slot {
  top = @stack.end - word_size
  if not @stack.start <= slot <= top { return :unusable(:outside_stack) }

  value = @dump.memory.word(slot) else return :unusable(:missing_memory(slot))

  // A zero anywhere else is damage, and mustn't pass for the end of the stack.
  if value == 0 and slot == top { return :outermost }

  call = value - word_size
  if machine.is_aligned(call) and @locate(call) is not none {
    :call_at(call)
  } else {
    :unusable(:not_code(slot, value))
  }
}

fn Walker.locate(self, address: Int) -> Location? { @library.locate(@dump.modules, address) }
