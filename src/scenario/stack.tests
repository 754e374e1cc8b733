import /src/memory { Memory }

fn three_frames() -> Stack {
  var stack = Stack.new(Range { start: 0xd8, end: 0x100 })
  expect stack.enter(0, FrameShape { size: 8, is_linked: true })
  expect stack.enter(0x1004, FrameShape { size: 4, is_linked: false })
  expect stack.enter(0x2004, FrameShape { size: 12, is_linked: true })
  stack
}

test "frames are laid out as the machine does it" {
  stack = three_frames()
  expect stack.sp() == 0xdc and stack.fp == 0xe4

  held = Memory.of(stack.pieces([]))
  expected: List<Int> = [filler, filler, 0xf8, 0x2004, filler, 0x1004, filler, 0, 0]
  for index, word in expected { expect held.word(0xdc + 4 * index) == word }
  expect held.byte(0xdb) is none
}

test "a frame has to fit" {
  var stack = three_frames()
  expect not stack.enter(0x3004, FrameShape { size: 4, is_linked: false })
  expect stack.enter(0x3004, FrameShape { size: 0, is_linked: false })
}

test "only a word of a frame can be written" {
  var stack = three_frames()
  expect not stack.write(each(0xd8, 0xde, 0x100), 7)
  expect stack.write(0xdc, 7) and stack.write(0xfc, 8)

  held = Memory.of(stack.pieces([]))
  expect held.word(0xdc) == 7 and held.word(0xfc) == 8
}

type Near = Int where 0xd0 <= it <= 0x108
type Length = Int where 1 <= it <= 20

test "just the omitted bytes are left out" (holes: List<(Near, Length)>) {
  omitted = holes.map(((start, length)) => Range { start, end: start + length })
  whole = Memory.of(three_frames().pieces([]))
  held = Memory.of(three_frames().pieces(omitted))
  for address in 0xd0..0x110 {
    is_omitted = omitted.any(hole => hole.has(address))
    expect held.byte(address) == if is_omitted { none } else { whole.byte(address) }
  }
}
