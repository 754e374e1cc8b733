# A stack overflow in two functions that call each other.

module parser 3c07 size 0x300
  function 0x000..0x100 main
  line     0x000..0x100 main.c:10
  frame    0x000..0x100 8 linked

  function 0x100..0x200 value
  line     0x100..0x200 value.c:20
  frame    0x100..0x200 8 linked

  function 0x200..0x300 list
  line     0x200..0x300 list.c:30
  frame    0x200..0x300 8 linked

dump overflow
  load parser 3c07 at 0x20000
  thread 1 stack 0x8f88..0x9000
    call parser+0x10
    call parser+0x110
    call parser+0x210
    call parser+0x110
    call parser+0x210
    call parser+0x110
    call parser+0x210
    call parser+0x110
    call parser+0x210
    stop parser+0x120
    fault stack overflow
