wrote viewer-5f3a91c2.sym
wrote codec-77aa02.sym
wrote monday.dump
wrote tuesday.dump
wrote wednesday.dump
wrote thursday.dump
wrote friday.dump
demo/friday.dump: bad read at 0x41414141, in thread 1

Modules
  0x00400000  viewer, build 5f3a91c2: symbols match

Thread 1 (failed)
  pc=0x00400420 sp=0x0007ffbc fp=0x0007ffe4 r0=0x41414141 r1=0x00000000 r2=0x00000000 r3=0x00000000
  #0   0x00400420  registers           copy_pixels at pixels.c:9 in viewer
       calls may be missing: 0x41414141, at 0x0007ffc4, isn't a return address
  #1   0x00400120  frame link          main at main.c:12 in viewer
  end of the stack

demo/monday.dump: bad write at 0x0, in thread 1

Modules
  0x00400000  viewer, build 5f3a91c2: symbols match
  0x00500000  codec, build 77aa01: no symbols (ignored those for build 77aa02)

Thread 1 (failed)
  pc=0x00400410 sp=0x0007ff58 fp=0x0007ffc0 r0=0x00000000 r1=0x00000000 r2=0x00000000 r3=0x00000000
  #0   0x00400410  registers           copy_pixels at pixels.c:9 in viewer
  #1   0x00400330  frame size          scale_rows at scale.c:54 in viewer
  #2   0x00400250  frame link          open_picture at picture.c:38 in viewer
  #3   0x00400120  frame size          main at main.c:12 in viewer
  end of the stack

Thread 2
  pc=0x005001c8 sp=0x0006ffc8 fp=0x00000000 r0=0x00000000 r1=0x00000000 r2=0x00000000 r3=0x00000000
  #0   0x005001c8  registers           codec+0x1c8
  #1   0x00400410  scan (guess)        copy_pixels at pixels.c:9 in viewer
  #2   0x00500040  frame size (guess)  codec+0x40
  no caller could be found

demo/thursday.dump: bad jump, in thread 1

Modules
  0x00400000  viewer, build 5f3a91c2: symbols match

Thread 1 (failed)
  pc=0x00000000 sp=0x0007ffc4 fp=0x0007ffe4 r0=0x00000000 r1=0x00000000 r2=0x00000000 r3=0x00000000
  #0   0x00000000  registers           0x00000000, outside every module
  #1   0x00400260  scan (guess)        open_picture at picture.c:38 in viewer
  #2   0x00400120  frame size (guess)  main at main.c:12 in viewer
  end of the stack

demo/tuesday.dump: bad write at 0x4, in thread 1

Modules
  0x00810000  viewer, build 5f3a91c2: symbols match

Thread 1 (failed)
  pc=0x00810418 sp=0x0007ffbc fp=0x0007ffe4 r0=0x00000000 r1=0x00000000 r2=0x00000000 r3=0x00000000
  #0   0x00810418  registers           copy_pixels at pixels.c:9 in viewer
       calls may be missing: the dump lacks the stack word at 0x0007ffc4
       calls may be missing: the dump lacks the stack word at 0x0007ffc8
  #1   0x00810150  frame link          main at main.c:15 in viewer
  end of the stack

demo/wednesday.dump: division by zero, in thread 1

Modules
  0x00400000  viewer, build 5f3a91c2: symbols match
  0x00500000  codec, build 77aa01: no symbols (ignored those for build 77aa02)

Thread 1 (failed)
  pc=0x005002a0 sp=0x0007ff9c fp=0x0007ffc0 r0=0x00000000 r1=0x00000000 r2=0x00000000 r3=0x00000000
  #0   0x005002a0  registers           codec+0x2a0
  #1   0x00400220  frame link          open_picture at picture.c:31 in viewer
  #2   0x00400120  frame size          main at main.c:12 in viewer
  end of the stack
3 dumps: copy_pixels at pixels.c:9 in viewer
  demo/friday.dump: bad read at 0x41414141
  demo/monday.dump: bad write at 0x0
  demo/tuesday.dump: bad write at 0x4

1 dump: 0x00000000, outside every module
  caller, by scan (guess): open_picture at picture.c:38 in viewer
  demo/thursday.dump: bad jump

1 dump: codec+0x2a0, build 77aa01
  demo/wednesday.dump: division by zero
1 dump: scale_rows at scale.c:54 in viewer
  demo/monday.dump: bad write at 0x0
    stopped: copy_pixels at pixels.c:9 in viewer

1 dump: main at main.c:12 in viewer
  calls may be missing: a frame size leads nowhere
  demo/friday.dump: bad read at 0x41414141
    stopped: copy_pixels at pixels.c:9 in viewer
wrote parser-3c07.sym
wrote overflow.dump
parser/overflow.dump: stack overflow, in thread 1

Modules
  0x00020000  parser, build 3c07: symbols match

Thread 1 (failed)
  pc=0x00020120 sp=0x00008f88 fp=0x00008f8c r0=0x00000000 r1=0x00000000 r2=0x00000000 r3=0x00000000
  #0   0x00020120  registers           value at value.c:20 in parser
  #1   0x00020210  frame size          list at list.c:30 in parser
  #2   0x00020110  frame size          value at value.c:20 in parser
  ... #3 to #8 repeat #1 to #2 (4 rounds in all)
  #9   0x00020010  frame size          main at main.c:10 in parser
  end of the stack
