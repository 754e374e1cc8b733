# Five crashes of a picture viewer.

module viewer 5f3a91c2 size 0x1000
  function 0x100..0x180 main
  line     0x100..0x140 main.c:12
  line     0x140..0x180 main.c:15
  frame    0x100..0x180 16 linked

  function 0x200..0x280 open_picture
  line     0x200..0x240 picture.c:31
  line     0x240..0x280 picture.c:38
  frame    0x200..0x208 0            # the prologue hasn't made the frame yet
  frame    0x208..0x280 32 linked

  function 0x300..0x380 scale_rows   # sizes its frame at run time, so it has no `frame`
  line     0x300..0x380 scale.c:54

  function 0x400..0x440 copy_pixels
  line     0x400..0x440 pixels.c:9
  frame    0x400..0x440 8

# The customers run build 77aa01, but the only symbols are for 77aa02.
module codec 77aa01 size 0x800
module codec 77aa02 size 0x800
  function 0x000..0x800 decode
  frame    0x000..0x800 64

dump monday
  load viewer 5f3a91c2 at 0x400000
  load codec 77aa01 at 0x500000
  thread 1 stack 0x70000..0x80000
    call viewer+0x120
    call viewer+0x250
    call viewer+0x330 frame 96 linked
    stop viewer+0x410
    fault bad write at 0x0
  thread 2 stack 0x60000..0x70000
    call codec+0x40 frame 12
    call viewer+0x410
    stop codec+0x1c8 frame 24

# The same bug, with the viewer loaded elsewhere, and part of the stack lost.
dump tuesday
  load viewer 5f3a91c2 at 0x810000
  thread 1 stack 0x70000..0x80000
    call viewer+0x150
    call viewer+0x220
    stop viewer+0x418
    fault bad write at 0x4
    omit $sp+8..$sp+16

dump wednesday
  load viewer 5f3a91c2 at 0x400000
  load codec 77aa01 at 0x500000
  thread 1 stack 0x70000..0x80000
    call viewer+0x120
    call viewer+0x220
    stop codec+0x2a0 frame 40 linked
    fault division by zero

# A call to a null pointer.
dump thursday
  load viewer 5f3a91c2 at 0x400000
  thread 1 stack 0x70000..0x80000
    call viewer+0x120
    call viewer+0x260
    stop 0 frame 0
    fault bad jump

# A buffer overflow has reached the return address.
dump friday
  load viewer 5f3a91c2 at 0x400000
  thread 1 stack 0x70000..0x80000
    call viewer+0x120
    call viewer+0x250
    stop viewer+0x420
    fault bad read at 0x41414141
    register r0 0x41414141
    write $sp+0 0x41414141 0x41414141 0x41414141
