// A crash dump: the state of a process at the moment when one of its threads failed.
import bytes { Bytes }
import ./envelope
import ./machine { Range, Word }
import ./memory { Memory }
import ./range_map { Entry, Overlap, RangeMap }
import ./symbols { Build, Name }

pub const general_register_count = 4

pub data Registers { pc: Word, sp: Word, fp: Word, general: [Word; general_register_count] }

// `stack` is all the space that was set aside for the stack. The dump may hold any part of it.
pub data Thread { id: Word, registers: Registers, stack: Range }
  where stack.start % machine.word_size == 0, stack.end % machine.word_size == 0

pub data Module { name: Name, build: Build }

pub data Dump {
  modules: RangeMap<Module>,
  threads: List<Thread>,
  memory: Memory,
  failed_index: Size,
  reason: Text,
} where failed_index < threads.size

// Threads on one stack would be given each other's calls, and each would walk all of it again.
pub fn overlapping_stacks(threads: [Thread]) -> Overlap? {
  stacks = threads.map(thread => Entry { range: thread.stack, value: thread.id })
  _ = RangeMap.of(stacks) catch overlap { return overlap }
  none
}

pub Dump is Bytes { is_saved = true }

pub fn Dump.failed_thread(self) -> Thread { @threads[@failed_index] }

pub fn Dump.encode(self) -> List<u8> { envelope.wrap(:dump, bytes.encode(self)) }

pub fn decode(file: [u8]) -> Dump {
  claim terminates

  contents = envelope.unwrap(:dump, file)
  dump = bytes.try_decode<Dump>(contents) else fail envelope.Unreadable.bad_contents(:dump)
  if overlapping_stacks(dump.threads) is not none { fail envelope.Unreadable.bad_contents(:dump) }

  dump
}
