// Reads a scenario's `thread` section.
import /src/dump { Registers, Thread }
import /src/machine { Range, Word }
import /src/memory { Piece }
import /src/statement { Section, Statement }
import ./modules
import ./process { Process }
import ./stack { Stack }

pub data Captured { thread: Thread, pieces: List<Piece>, faults: List<Text> }

// thread ID stack RANGE
pub fn parse(section: Section, process: Process) -> Captured {
  var head = section.head
  id = head.number("a thread's number")
  head.require_word("stack")
  range = head.range()
  head.finish()
  if not machine.is_aligned(range.start) or not machine.is_aligned(range.end) {
    fail head.mistake("a stack starts and ends at multiples of 4")
  }

  stop_index = section.body.find_where(line => line.keyword == "stop")
    else fail head.mistake("thread {id} has no stop")

  var stack = Stack.new(range)
  pc = run_calls(edit stack, section.body[..stop_index + 1], process)
  sp = Word.of(stack.sp()) else panic("the stop has pushed a return address")

  var registers = Registers { pc, sp, fp: stack.fp, general: [0; dump.general_register_count] }
  var omitted = List<Range>(), faults = List<Text>()
  for each_line in section.body[stop_index + 1..] {
    var line = each_line
    match line.keyword {
      "fault" => faults.push(line.remainder("a reason"))
      "register" => set_register(edit registers, edit line, process, sp)
      "write" => write_words(edit stack, edit line, process)
      "omit" => omitted.push(process.read_range(edit line, sp))
      else => fail line.out_of_place("fault, register, write or omit")
    }

    line.finish()
  }

  Captured { thread: Thread { id, registers, stack: range }, pieces: stack.pieces(omitted), faults }
}

// Each of `lines` is `call ADDRESS [frame SIZE [linked]]`, but for the last, which says `stop`.
// Returns the address of the stop.
fn run_calls(edit stack: Stack, lines: [Statement], process: Process) -> Word {
  var return_address: Word = 0, pc: Word = 0
  for each_line in lines {
    var line = each_line
    if line.keyword is not "call" | "stop" { fail line.out_of_place("call or stop") }

    pc = process.read_value(edit line)
    given = if line.accept("frame") { some(modules.read_shape(edit line)) } else { none }
    line.finish()

    shape = given
      else process.frame_shape(pc)
      else fail line.mistake("no frame size is known here, so add `frame SIZE`")

    if not stack.enter(return_address, shape) { fail line.mistake("the stack is too small") }
    if line.keyword == "call" { return_address = address_after_call(line, pc) }
  }

  pc
}

fn address_after_call(line: Statement, call: Word) -> Word {
  if not machine.is_aligned(call) { fail line.mistake("a call has to be at a multiple of 4") }

  Word.of(call + machine.word_size) else fail line.mistake("this call has nowhere to return to")
}

// register NAME VALUE
fn set_register(edit registers: Registers, edit line: Statement, process: Process, sp: Int) {
  name = line.word("a register's name")
  value = process.read_value(edit line, sp)
  match name {
    "pc" => registers.pc = value
    "sp" => registers.sp = value
    "fp" => registers.fp = value
    "r0" => registers.general[0] = value
    "r1" => registers.general[1] = value
    "r2" => registers.general[2] = value
    "r3" => registers.general[3] = value
    else => fail line.mistake("there's no register called '{name}'")
  }
}

// write ADDRESS VALUE...
fn write_words(edit stack: Stack, edit line: Statement, process: Process) {
  var address: Int = process.read_value(edit line, stack.sp())
  loop {
    if not stack.write(address, process.read_value(edit line, stack.sp())) {
      fail line.mistake("0x{address.hex(1)} isn't a word in this thread's frames")
    }

    if not line.has_more() { return }
    address += machine.word_size
  }
}
