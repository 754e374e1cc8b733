// Lays out a thread's stack as the machine would have, one call at a time.
import /src/machine { Range, Word, word_size }
import /src/memory { Piece }
import /src/symbols { FrameShape }

// What a frame's local variables hold. It's odd, so it can't be taken for a return address.
const filler: u32 = 0xa5a5_a5a5

// `words` is in the order that they were pushed, so the first has the highest address.
pub type Stack { range: Range, words: List<u32> = [], pub readonly fp: Word = 0 }

pub fn Stack.new(range: Range) -> Stack { Stack { range } }

pub fn Stack.sp(self) -> Int { @range.end - @words.size * word_size }

// Pushes a return address and then a frame. Returns false if they don't fit.
pub fn Stack.enter(edit self, return_address: Word, shape: FrameShape) -> Bool {
  new_sp = @sp() - word_size - shape.size
  if new_sp < @range.start { return false }

  @words.push(u32(return_address))
  if shape.is_linked {
    @words.push(u32(@fp))
    @fp = @sp()
  }

  @words.grow_by((@sp() - new_sp) / word_size, filler)
  true
}

// Returns false unless there's a word of some frame at this address.
pub fn Stack.write(edit self, address: Int, word: Word) -> Bool {
  if not (@sp() <= address < @range.end and machine.is_aligned(address)) { return false }

  @words[(@range.end - address) / word_size - 1] = u32(word)
  true
}

// Returns the part that's in use, less the omitted ranges.
pub fn Stack.pieces(self, omitted: [Range]) -> List<Piece> {
  var bytes = List<u8>()
  for word in reverse @words { bytes.put_le32(word) }

  sp = @sp()
  kept_ranges(sp, @range.end, omitted).map(((start, end)) => {
    memory.piece_at(start, copy bytes[start - sp..end - sp]) else panic("a kept range isn't empty")
  })
}

// The omitted ranges may overlap, and reach outside `start..end`.
fn kept_ranges(start: Int, end: Int, omitted: [Range]) -> List<(Int, Int)> {
  var kept = List<(Int, Int)>(), next = start
  for hole in omitted.sorted_by(range => range.start) {
    if next < min(hole.start, end) { kept.push((next, min(hole.start, end))) }
    next = max(next, hole.end)
  }

  if next < end { kept.push((next, end)) }
  kept
}
