// What each step of a walk has to do, in the terms that its claims use. These look only at the
// dump and the symbols, and call none of the walk's own code, so that one slip can't change both.
part of unwind

spec fn is_innermost(frame: Frame, registers: Registers) -> Bool {
  frame.found_by is :registers
    and frame.address == registers.pc
    and frame.sp == registers.sp
    and frame.fp == registers.fp
}

// What the walk found from the frame at this index.
spec fn Trace.outcome(self, index: Int) -> Outcome {
  if 0 <= index + 1 < @calls.size { return :caller(@calls[index + 1].frame) }
  if @is_complete { :outermost } else { :lost }
}

spec fn Walker.is_right_step(self, call: Call, outcome: Outcome) -> Bool {
  @is_right_outcome(call.frame, outcome)
    and @are_right_gaps(call.frame, outcome, call.gaps)
    and match outcome {
      :caller(caller) => is_caller(@dump, @library, @stack, call.frame, caller)
      :outermost | :lost => true
    }
}

// The frame size decides if it leads anywhere, then a good link, and only then a scan.
spec fn Walker.is_right_outcome(self, frame: Frame, outcome: Outcome) -> Bool {
  if @slot_by_size(frame) is some(slot) and @leads_anywhere(slot) {
    return @arrives_at(slot, :frame_size, outcome)
  }

  if @good_link(frame) is some(link) { return @arrives_at(link + 4, :frame_link, outcome) }

  match outcome {
    :caller(caller) => caller.found_by is :scan
      and caller.fp == @fallback_fp(frame)
      and caller.sp - 4 >= @fallback_floor(frame)
      and caller.sp % 4 == 0
      and @has_plausible_call(caller.sp - 4)
      and @has_nothing_plausible(@fallback_floor(frame), caller.sp - 4)
    :lost => @has_nothing_plausible(@fallback_floor(frame), @stack.end)
    :outermost => false
  }
}

spec fn Walker.arrives_at(self, slot: Int, method: Method, outcome: Outcome) -> Bool {
  match outcome {
    :caller(caller) => caller.sp == slot + 4 and caller.found_by == method
    :outermost => @has_final_zero(slot)
    :lost => false
  }
}

// A frame size that leads somewhere leaves no gaps. Otherwise the gaps say why it didn't, and warn
// of whatever was crossed that may hide a call. They report nothing that isn't so.
spec fn Walker.are_right_gaps(self, frame: Frame, outcome: Outcome, gaps: [Gap]) -> Bool {
  if @slot_by_size(frame) is some(slot) {
    if @leads_anywhere(slot) { return gaps.size == 0 }
    if gaps.size == 0 or not @explains(gaps[0], slot) { return false }
  }

  end = @crossing_end(frame, outcome)
  (every gap in gaps { @is_true_gap(frame, end, gap) })
    and every slot in @fallback_floor(frame)..end { slot % 4 != 0 or @may_cross(frame, slot, gaps) }
}

// A link or a scan crosses the words from the fallback's floor up to this address.
spec fn Walker.crossing_end(self, frame: Frame, outcome: Outcome) -> Int {
  if @good_link(frame) is some(link) { return link }
  if outcome is :caller(caller) { caller.sp - 4 } else { @stack.end }
}

// The first missing word that's crossed is reported, and no possible call is passed in silence. A
// link names each one, while a scan, whose frame is marked as a guess, needs to name only one.
spec fn Walker.may_cross(self, frame: Frame, slot: Int, gaps: [Gap]) -> Bool {
  value = @word_at(slot) else return any gap in gaps {
    gap is :missing_memory(at) and @fallback_floor(frame) <= at <= slot
  }

  if not @has_call(slot) { return true }
  if @good_link(frame) is none {
    return any gap in gaps { gap is :scan_passes(_) }
  }

  any gap in gaps { gap is :link_passes(call) and call + 4 == value }
}

// A link notes each possible call that it passes, and each missing word or an earlier one.
spec fn Walker.is_noted(self, slot: Int, calls: [Word], first_missing: Word?) -> Bool {
  if slot % 4 != 0 or not 0 <= slot < machine.address_space_size { return true }

  match @dump.memory.word(slot) {
    some(value) => not @has_call(slot) or any call in calls { call + 4 == value }
    none => first_missing is some(missing) and missing <= slot
  }
}

// A search passes nothing that's wanted, and no hole or unlikely call unless it reports that one or
// an earlier one.
spec fn Walker.is_rightly_passed(
  self,
  slot: Int,
  wanted: Wanted,
  first_missing: Word?,
  first_unlikely: Word?,
) -> Bool {
  if slot % 4 != 0 or not 0 <= slot < machine.address_space_size { return true }

  match @dump.memory.word(slot) {
    some(_) =>
      not @has_wanted_call(slot, wanted) and (first_unlikely is not none or not @has_call(slot))
    none => first_missing is some(missing) and missing <= slot
  }
}

spec fn Walker.is_true_gap(self, frame: Frame, end: Int, gap: Gap) -> Bool {
  if @slot_by_size(frame) is some(slot) and @explains(gap, slot) { return true }

  start = @fallback_floor(frame)
  match gap {
    :missing_memory(at) => start <= at < end and @word_at(at) is none
    :link_passes(call) => @good_link(frame) is not none and @has_call_between(start, end, call)
    :scan_passes(call) => @good_link(frame) is none and @has_call_between(start, end, call)
    :outside_stack | :not_code(_, _) => false
  }
}

// Whether the gap gives the reason that this slot leads nowhere.
spec fn Walker.explains(self, gap: Gap, slot: Int) -> Bool {
  match gap {
    :outside_stack => not @is_in_stack(slot)
    :missing_memory(at) => @is_in_stack(slot) and at == slot and @word_at(slot) is none
    :not_code(at, value) => @is_in_stack(slot) and at == slot and @word_at(slot) == value
    :link_passes(_) | :scan_passes(_) => false
  }
}

spec fn Walker.has_call_between(self, start: Int, end: Int, call: Int) -> Bool {
  any slot in start..end { @has_call(slot) and @word_at(slot) == call + 4 }
}

spec fn Walker.shape_of(self, frame: Frame) -> FrameShape? {
  if not @is_instruction(frame.address) { return none }

  @library.locate(@dump.modules, frame.address)?.frame_shape()
}

// Where the symbols say that the frame's return address is.
spec fn Walker.slot_by_size(self, frame: Frame) -> Int? { frame.sp + (try @shape_of(frame)).size }

// Even if the return address is unusable, the shape still says where the frame ends, unless the
// frame is a guess or would end outside the stack.
spec fn Walker.trusted_shape(self, frame: Frame) -> FrameShape? {
  shape = try @shape_of(frame)
  if not frame.is_guess and @is_in_stack(frame.sp + shape.size) { shape } else { none }
}

// The lowest address that a link or a scan may use.
spec fn Walker.fallback_floor(self, frame: Frame) -> Int {
  if @trusted_shape(frame) is some(shape) { return frame.sp + shape.size + 4 }
  if @stack.start <= frame.sp <= @stack.end { frame.sp } else { @stack.start }
}

spec fn Walker.fallback_fp(self, frame: Frame) -> Word? {
  if @trusted_shape(frame) is some(shape) { fp_above(@dump, frame, shape) } else { frame.fp }
}

// The frame size leads nowhere, and this is what a link or a scan is to go on from.
spec fn Walker.falls_back_with(self, frame: Frame, floor: Int, fp: Word?, gaps: [Gap]) -> Bool {
  floor == @fallback_floor(frame) and fp == @fallback_fp(frame) and match @slot_by_size(frame) {
    some(slot) => not @leads_anywhere(slot) and gaps.size == 1 and @explains(gaps[0], slot)
    none => gaps.size == 0
  }
}

// The address of the link that's to be followed from this frame, if there's one to trust.
spec fn Walker.good_link(self, frame: Frame) -> Int? {
  link = try @fallback_fp(frame)
  is_good = @is_instruction(frame.address)
    and link != 0
    and link % 4 == 0
    and link >= @fallback_floor(frame)
    and @word_at(link) is some(older)
    and (older == 0 or link < older < @stack.end)
    and @leads_anywhere(link + 4)

  if is_good { link } else { none }
}

spec fn Walker.leads_anywhere(self, slot: Int) -> Bool {
  @is_in_stack(slot) and (@has_call(slot) or @has_final_zero(slot))
}

spec fn Walker.has_final_zero(self, slot: Int) -> Bool {
  slot == @stack.end - 4 and @word_at(slot) == 0
}

// A return address is a multiple of 4, and comes right after an instruction in a module.
spec fn Walker.has_call(self, slot: Int) -> Bool {
  @word_at(slot) is some(value) and value % 4 == 0 and @is_in_module(value - 4)
}

// For a scan, that instruction also has to be in a function if the module has symbols.
spec fn Walker.has_plausible_call(self, slot: Int) -> Bool {
  @word_at(slot) is some(value)
    and value % 4 == 0
    and @library.locate(@dump.modules, value - 4) is some(location)
    and (not @library.has(location.module.build) or location.function() is not none)
}

spec fn Walker.has_wanted_call(self, slot: Int, wanted: Wanted) -> Bool {
  match wanted {
    :possible => @has_call(slot)
    :plausible => @has_plausible_call(slot)
  }
}

spec fn Walker.has_nothing_plausible(self, start: Int, end: Int) -> Bool {
  every slot in start..end { slot % 4 != 0 or not @has_plausible_call(slot) }
}

// Only a thread that stopped at one of these is taken to have a frame size or a link.
spec fn Walker.is_instruction(self, address: Int) -> Bool {
  address % 4 == 0 and @is_in_module(address)
}

spec fn Walker.is_in_module(self, address: Int) -> Bool {
  any loaded in @dump.modules.entries { loaded.range.start <= address < loaded.range.end }
}

spec fn Walker.is_in_stack(self, slot: Int) -> Bool { @stack.start <= slot <= @stack.end - 4 }

spec fn Walker.word_at(self, address: Int) -> Word? {
  if 0 <= address < machine.address_space_size { @dump.memory.word(address) } else { none }
}

// What it means for `caller` to have been found from `frame`, in the way that it says.
spec fn is_caller(dump: Dump, library: Library, stack: Range, frame: Frame, caller: Frame) -> Bool {
  slot = caller.sp - 4
  shape = library.locate(dump.modules, frame.address)?.frame_shape()
  stack.start <= slot < caller.sp <= stack.end
    and (frame.sp > stack.end or frame.sp <= slot)
    and dump.memory.word(slot) == caller.address + 4
    and (any loaded in dump.modules.entries { loaded.range.has(caller.address) })
    and caller.is_guess == (frame.is_guess or caller.found_by is :scan)
    and match caller.found_by {
      :registers => false
      :frame_size => shape is some(known)
        and slot == frame.sp + known.size
        and caller.fp == fp_above(dump, frame, known)
      :frame_link => slot >= 4
        and caller.fp == dump.memory.word(slot - 4)
        and (frame.fp == slot - 4
          or (shape is some(known) and fp_above(dump, frame, known) == slot - 4))
      :scan => true
    }
}

// A linked frame has its caller's fp in its top word, and any other frame leaves fp alone.
spec fn fp_above(dump: Dump, frame: Frame, shape: FrameShape) -> Word? {
  top_word = frame.sp + shape.size - 4
  if not shape.is_linked { return frame.fp }
  if 0 <= top_word < machine.address_space_size { dump.memory.word(top_word) } else { none }
}
